import ./logbook { Event }
import ./weather { Sky }
import ./body

// Red and Blue, at the first of three daily calls, on a known mountain where the sky never changes.
fn new_game(sky: Sky = :clear) -> Game {
  setup = Setup { seed: 1, schedule: Schedule { days: 10, calls: [6, 12, 18] } }
  var log = Log {}
  var game = Game(setup, Stock { food: 50, fuel: 50, batteries: 20 }, ["Red", "Blue"], edit log)
  game.weather.spells = game.weather.spells.map(_ => sky)
  game.peak = Mountain {
    name: "Test Ri",
    altitudes: [5_000, 5_600, 6_200, 6_800, 7_400],
    terrain: [:glacier; 4],
    shadow: mountain.Shadow { from: 6_700, to: 6_900 },
  }

  for edit rope in game.ropes { rope.team = Team(game.peak) }
  game
}

// Puts Red at a camp, with an order to stay there and these batteries.
fn Game.put_red_at(edit self, camp: Camp, batteries: supplies.Count) {
  @repack(0, Stock { food: 4, fuel: 4, batteries })
  edit red = @ropes[0].team
  red.altitude = @peak.altitude(camp)
  red.body.adjusted_to = red.altitude
  red.order = Order { goal: camp, turn_around: 200, return_to: :base }
}

fn Game.next_call(edit self) -> Log {
  var log = Log {}
  @advance(edit log)
  log
}

fn Game.order_red(edit self, goal: mountain.Place, turn_around: Hour, return_to: Camp = :base) {
  var log = Log {}
  @send_to_team(0, "", Order { goal, turn_around, return_to }, edit log)
}

fn events_of(log: Log, station: Station) -> List<Event> {
  log.entries.filter_map(((owner, entry)) => if owner == station {
    some(entry.event)
  } else {
    none
  })
}

test "supplies can't be reached from between camps" {
  var game = new_game()
  game.ropes[0].team.altitude = 5_001
  expect game.repack(0, Stock { food: 1 }) fails Refusal.not_in_camp
}

test "a game ends at its last call, with a snapshot of each call before it" {
  var game = new_game(), log = Log {}
  while not game.is_over() { game.advance(edit log) }
  expect game.now == 24 * 9 + 18 and log.snapshots.size == 29
  expect log.snapshots.first()?.at == 6 and log.snapshots.last()?.at == 24 * 9 + 12
  expect game.outcome() == :safe_retreat
}

test "a summit counts as a success only once everyone is home and well" {
  var game = new_game()
  game.put_red_at(:camp_1, batteries: 0)
  game.ropes[1].team.has_summited = true
  expect not game.is_over() and game.outcome() == :summit_at_a_cost
  game.ropes[0].team.altitude = 5_000
  expect game.is_over() and game.outcome() == :success
  game.ropes[0].team.body.is_spent = true
  expect game.outcome() == :summit_at_a_cost
}

test "a game ends in failure when every team has come home exhausted" {
  var game = new_game()
  game.ropes[0].team.body.is_spent = true
  expect not game.is_over()
  game.ropes[1].team.body.is_spent = true
  expect game.is_over() and game.outcome() == :failure
}

test "a team that hasn't adjusted can't reach the summit, even with every camp stocked" {
  var game = new_game()
  for camp in mountain.camps {
    game.supplies.repack(0, :base, Stock { food: 4, fuel: 8 })
    game.supplies.repack(0, camp, Stock {})
  }

  game.set_fallback(0, Fallback { after_missed_calls: 1, action: :carry_on })
  game.order_red(:summit, 200)
  for _ in 0..9 { _ = game.next_call() }
  expect game.ropes[0].team
    is Team { has_summited: false, body: body.Body { is_spent: true, .. }, .. }
}

type Few = Int where 0 <= it <= 4
type Pair = Int where 0 <= it <= 1

type Move =
  | advance
  | order(team: Pair, goal: mountain.Place, half_days: Few)
  | reply(team: Pair)
  | listen(team: Pair, morning: Bool, evening: Bool)
  | pack(team: Pair, food: Few, batteries: Few)
  | plan(team: Pair, ceiling: mountain.Place, drop: Few)

fn Game.make(edit self, move: Move, edit log: Log) {
  match move {
    :advance => {}
    :order(number, goal, half_days) => {
      order = Order { goal, turn_around: @now + 1 + 12 * half_days, return_to: :base }
      @send_to_team(number, "{log.entries.size}", order, edit log)
    }
    :reply(number) => @send_to_base(number, "{log.entries.size}", edit log)
    :listen(number, morning, evening) => {
      hours: List<clock.HourOfDay> = [6, 18]
      @listen_at(:team(number), hours.filter(hour => if hour == 6 { morning } else { evening }))
    }
    :pack(number, food, batteries) => @repack(number, Stock { food, fuel: food, batteries })
    :plan(number, ceiling, food) => @set_plan(number, Plan { ceiling, drop: Stock { food } })
  }
}

// Plays the moves on a generated mountain, with a call after each, and checks the game at each
// call.
fn play_out(seed: Seed, moves: [Move], check: fn(Game, Log)) {
  var log = Log {}
  setup = Setup { seed, schedule: Schedule { days: 12, calls: [6, 12, 18] } }
  var game = Game(setup, usual_supplies(12, 2), ["Red", "Blue"], edit log)
  for move in moves {
    game.make(move, edit log) catch _ {}  // A refused move changes nothing.
    if game.is_over() { return }
    game.advance(edit log)
    check(game, log)
  }
}

type HoursAhead = Int where 1 <= it <= 16

// What's settled for one team at a call. Its times are short, so that many of them come due.
data Briefing {
  order: (mountain.Place, HoursAhead?, Camp)?,  // With no hours, it's due at the next call.
  ceiling: mountain.Place?,
  skips_next_call: Bool,
  postponed_by: HoursAhead?,
}

fn Game.brief(edit self, number: TeamNumber, briefing: Briefing, edit log: Log) {
  if briefing.order is some((goal, hours, camp)) {
    return_to: Camp = if Int(camp) <= Int(goal) { camp } else { :base }
    next_call = @schedule.call_after(@now) else panic("the game isn't over")
    order = Order { goal, turn_around: hours.map(it => @now + it) else next_call, return_to }
    @send_to_team(number, "", order, edit log) catch :too_many_waiting {}
  }

  if briefing.postponed_by is some(hours) {
    _ = @postpone(number, hours, edit log) catch :too_many_waiting { false }
  }

  @set_plan(number, Plan { ceiling: briefing.ceiling else :summit })
  @listen_at(:team(number), if briefing.skips_next_call { [] } else { @schedule.calls })
}

// Red and Blue, with full packs and four calls a day.
fn packed_game(seed: Seed, edit log: Log, hazards: [Hazard] = []) -> Game {
  setup = Setup { seed, schedule: Schedule { days: 30, calls: [4, 8, 12, 18] }, hazards }
  var game = Game(setup, usual_supplies(30, 2), ["Red", "Blue"], edit log)
  for number in 0..2 {
    game.repack(number, Stock { food: 3, fuel: 4, batteries: 10 })
  }

  game
}

fn logbook_of(log: Log, number: TeamNumber) -> List<logbook.Entry> {
  log.entries.filter(((owner, _)) => owner == :team(number)).map(((_, entry)) => entry)
}
