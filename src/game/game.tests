import ./logbook { Event }
import ./weather { Sky }
import ./body

// Red and Blue, at the first of three daily calls, on a known mountain where the sky never changes.
fn new_game(sky: Sky = :clear) -> Game {
  setup = Setup { seed: 1, schedule: Schedule { days: 10, calls: [6, 12, 18] } }
  var log = Log {}
  var game = Game(setup, Stock { food: 50, fuel: 50, batteries: 20 }, ["Red", "Blue"], edit log)
  game.weather.spells = game.weather.spells.map(_ => sky)
  game.peak = Mountain {
    name: "Test Ri",
    altitudes: [5_000, 5_600, 6_200, 6_800, 7_400],
    terrain: [:glacier; 4],
    shadow: mountain.Shadow { from: 6_700, to: 6_900 },
  }

  for edit rope in game.ropes { rope.team = Team(game.peak) }
  game
}

// Puts Red at a camp, with an order to stay there and these batteries.
fn Game.put_red_at(edit self, camp: Camp, batteries: supplies.Count) {
  @repack(0, Stock { food: 4, fuel: 4, batteries })
  edit red = @ropes[0].team
  red.altitude = @peak.altitude(camp)
  red.body.adjusted_to = red.altitude
  red.order = Order { goal: camp, turn_around: 200, return_to: :base }
}

fn Game.next_call(edit self) -> Log {
  var log = Log {}
  @advance(edit log)
  log
}

fn Game.order_red(edit self, goal: mountain.Place, turn_around: Hour, return_to: Camp = :base) {
  var log = Log {}
  @send_to_team(0, "", Order { goal, turn_around, return_to }, edit log)
}

fn events_of(log: Log, station: Station) -> List<Event> {
  log.entries.filter_map(((owner, entry)) => if owner == station {
    some(entry.event)
  } else {
    none
  })
}

fn texts_received(log: Log, station: Station) -> List<Text> {
  events_of(log, station).filter_map(event => {
    :received(message) = event else return none
    some(Text(message.text))
  })
}

fn Game.open_links(self) -> List<Bool> { @ropes.map(rope => rope.link.is_open) }

test "the clock stops at each call, and teams at base camp talk for free in any weather" {
  var game = new_game(:storm)
  for hour in [12, 18, 30] {
    _ = game.next_call()
    expect game.now == hour and game.open_links() == [true, true]
  }

  expect game.supplies.used == Stock { food: 4, fuel: 4 }
}

test "a radio call costs each end a battery" {
  var game = new_game()
  game.put_red_at(:camp_1, batteries: 1)
  _ = game.next_call()
  expect game.open_links() == [true, true] and game.supplies.used.batteries == 2
  _ = game.next_call()
  expect game.open_links() == [false, true] and game.supplies.used.batteries == 3
}

test "a call is missed if either end isn't listening" {
  var game = new_game()
  game.put_red_at(:camp_1, batteries: 5)
  game.listen_at(each(Station.base, Station.team(0)), [18])
  _ = game.next_call()
  expect not game.ropes[0].link.is_open and game.ropes[0].team.missed_calls == 1
  _ = game.next_call()
  expect game.ropes[0].link.is_open and game.ropes[0].team.missed_calls == 0
}

test "a call is missed in a storm or in the radio shadow" {
  (sky, camp) = each((Sky.storm, mountain.Place.camp_1), (Sky.clear, mountain.Place.camp_3))
  var game = new_game(sky)
  game.put_red_at(camp, batteries: 5)
  _ = game.next_call()
  expect game.open_links() == [false, true]
}

test "a call is missed if base camp has no batteries left" {
  var game = new_game()
  game.repack(1, Stock { batteries: 15 })
  game.put_red_at(:camp_1, batteries: 5)
  _ = game.next_call()
  expect game.open_links() == [false, true]
}

test "when two teams share a camp's last battery, the one that joined first gets the call" {
  var game = new_game()
  game.put_red_at(:camp_1, batteries: 1)
  game.repack(0, Stock {})
  game.ropes[1].team = game.ropes[0].team
  _ = game.next_call()
  expect game.open_links() == [true, false]
}

test "a load that arrives at mealtime feeds the team that's waiting, whichever joined first" {
  (waiter, carrier) = each((1, 0), (0, 1))
  var log = Log {}
  setup = Setup { seed: 11, schedule: Schedule { days: 3, calls: [5, 12, 20] } }
  var game = Game(setup, usual_supplies(3, 2), ["Red", "Blue"], edit log)
  to_camp_1 = Order { goal: :camp_1, turn_around: 53, return_to: :base }
  for number in 0..2 {
    game.set_fallback(number, Fallback { after_missed_calls: 9, action: :carry_on })
  }

  game.send_to_team(waiter, "", to_camp_1, edit log)
  _ = game.next_call()
  load = Stock { food: 6, fuel: 6 }
  game.repack(carrier, load)
  game.set_plan(carrier, Plan { drop: load })
  game.send_to_team(carrier, "", to_camp_1, edit log)

  evening = game.next_call()
  expect logbook_of(evening, carrier)[0] == logbook.Entry { at: 20, event: :reached(:camp_1) }
  expect not events_of(evening, :team(waiter)).has(:went_hungry)
  expect game.supplies.cache(:camp_1) == Stock { food: 4, fuel: 4 }
}

test "a team that hears nothing follows its fallback, which it can no longer change" {
  var game = new_game()
  game.set_fallback(0, Fallback { after_missed_calls: 2, action: :return_to_base })
  game.put_red_at(:camp_1, batteries: 0)
  _ = game.next_call()
  expect game.set_fallback(0, Fallback {
    after_missed_calls: 9,
    action: :carry_on,
  }) fails :out_of_contact

  _ = game.next_call()
  expect game.camp_of(0) is some(:camp_1)
  _ = game.next_call()
  expect game.is_at_base(0)
}

test "supplies can't be reached from between camps" {
  var game = new_game()
  game.ropes[0].team.altitude = 5_001
  expect game.repack(0, Stock { food: 1 }) fails Refusal.not_in_camp
}

test "a radio can only be set to scheduled calls" {
  var game = new_game()
  expect game.listen_at(:base, [6, 7]) fails :not_a_call
}

test "an order given during an open call is in force at once, for that team alone" {
  var game = new_game()
  game.order_red(:camp_1, 14)
  log = game.next_call()
  expect game.camp_of(0) is some(:camp_1) and game.is_at_base(1)
  expect events_of(log, :team(0)) == [:reached(:camp_1), :heard_nothing(:base)]
  expect events_of(log, :team(1)) == []
}

test "messages wait in both directions until a call gets through, and arrive once, in order" {
  var game = new_game(), log = Log {}
  game.put_red_at(:camp_1, batteries: 5)
  game.listen_at(:team(0), [6])
  game.advance(edit log)
  game.send_to_team(0, "one", none, edit log)
  game.send_to_base(0, "two", edit log)
  game.advance(edit log)
  game.send_to_team(0, "three", none, edit log)
  expect texts_received(log, :team(0)) == [] and texts_received(log, :base) == []

  for _ in 0..4 { game.advance(edit log) }
  expect texts_received(log, :team(0)) == ["one", "three"]
  expect texts_received(log, :base) == ["two"] and texts_received(log, :team(1)) == []
}

test "a team turns around at its time, unless the order to stay has reached it" {
  is_listening = each(true, false)
  var game = new_game()
  game.repack(0, Stock { batteries: 3 })
  game.order_red(:camp_1, 19)
  game.set_fallback(0, Fallback { after_missed_calls: 9, action: :carry_on })
  game.listen_at(:team(0), if is_listening { [18] } else { [] })
  _ = game.next_call()
  game.order_red(:camp_1, 60)
  _ = game.next_call()
  log = game.next_call()
  expect game.camp_of(0) == if is_listening { some(:camp_1) } else { some(:base) }
  expect events_of(log, :team(0)).has(:turned_around) == not is_listening
}

test "an order that arrives after its own turn-around time doesn't send a team up" {
  var game = new_game()
  game.listen_at(:team(0), [6])
  _ = game.next_call()
  game.order_red(:camp_2, 20, return_to: :camp_1)
  for _ in 0..3 { _ = game.next_call() }
  expect game.ropes[0].team.order?.turn_around == 20 and game.is_at_base(0)
}

test "a late order is a turn-around if it arrives just at its time, and not if that has passed" {
  turn_around = each(17, 18)
  var game = new_game(), log = Log {}
  game.put_red_at(:camp_1, batteries: 5)
  game.listen_at(:team(0), [18])
  game.advance(edit log)
  game.order_red(:camp_1, turn_around)
  for _ in 0..2 { game.advance(edit log) }
  expect game.is_at_base(0)
  expect events_of(log, :team(0)).has(:turned_around) == (turn_around == 18)
}

test "a team that's still going down as a call begins doesn't turn around at that call's time" {
  var game = new_game(:storm)
  game.put_red_at(:camp_2, batteries: 0)
  game.order_red(:base, 12)
  _ = game.next_call()
  expect game.camp_of(0) is none
  expect not events_of(game.next_call(), :team(0)).has(:turned_around)
}

test "between calls, a turn-around is noted before that hour's short meal" {
  var game = new_game()
  game.repack(0, Stock { batteries: 3 })
  game.order_red(:camp_1, 20)
  for _ in 0..2 { _ = game.next_call() }
  expect events_of(game.next_call(), :team(0)) == [:turned_around, :went_hungry, :reached(:base)]
}

test "an order needs a turn-around time that's still to come, and a way down" {
  var game = new_game()
  expect game.order_red(:camp_1, each(6, 24 * 9 + 19)) fails :bad_turn_around
  expect game.order_red(:camp_1, 7, return_to: :camp_2) fails :return_above_goal
  expect game == new_game()
}

test "each end may have 50 messages waiting" {
  var game = new_game(), log = Log {}
  game.listen_at(:base, [])
  game.advance(edit log)
  for _ in 0..50 { game.send_to_team(0, "hello", none, edit log) }
  expect game.send_to_team(0, "hello", none, edit log) fails :too_many_waiting
  game.send_to_base(0, "hello", edit log)
}

fn Game.reds_time(self) -> Hour? { @ropes[0].team.order?.turn_around }

test "a postponement during an open call is in force at once, with a line at each end" {
  var game = new_game(), log = Log {}
  game.order_red(:camp_1, 20)
  expect game.postpone(0, 7, edit log) and not game.postpone(1, 7, edit log)
  expect game.reds_time() == 27 and log.entries.size == 2
  expect events_of(log, :base) == [:postponed(:team(0), 27)]
  expect events_of(log, :team(0)) == [:was_postponed(27)]
}

// It's 12:00. Red is at camp 1, and won't listen until 18:00.
fn game_with_red_silent(turn_around: Hour) -> Game {
  var game = new_game()
  game.repack(0, Stock { food: 4, fuel: 4, batteries: 3 })
  game.order_red(:camp_1, turn_around)
  game.listen_at(:team(0), [18])
  _ = game.next_call()
  game
}

test "a postponement waits for a call, and then moves only a time that hasn't passed" {
  (time, moved_to) = each((17, 17), (18, 48), (19, 49))
  var game = game_with_red_silent(time), log = Log {}
  expect game.postpone(0, 30, edit log) and game.reds_time() == time
  expect events_of(log, :base) == [:sent(radio.postponement(0, 12, 30))] and log.entries.size == 1

  evening = game.next_call()
  expect game.ropes[0].link.waiting.is_empty()
  expect events_of(evening, :team(0)).has(:was_postponed(moved_to)) == (moved_to != time)
  expect events_of(evening, :base).has(:postponed(:team(0), moved_to)) == (moved_to != time)
  for _ in 0..3 { _ = game.next_call() }
  expect game.reds_time() == moved_to
}

test "waiting orders and postponements take effect in the order that they were sent" {
  var game = game_with_red_silent(20), log = Log {}
  expect game.postpone(0, 50, edit log)
  game.order_red(:camp_2, 40, return_to: :camp_1)
  expect game.postpone(0, 3, edit log) and game.postpone(0, 4, edit log)
  _ = game.next_call()
  expect game.ropes[0].team.order == Order { goal: :camp_2, turn_around: 47, return_to: :camp_1 }
}

test "no postponement waits for a team whose time can't move, unless a new order is waiting" {
  var game = game_with_red_silent(each(11, 24 * 9 + 18)), log = Log {}
  before = copy game
  expect not game.postpone(0, 5, edit log) and game == before and log.entries.is_empty()
  game.order_red(:camp_1, 30)
  expect game.postpone(0, 5, edit log)
  _ = game.next_call()
  expect game.reds_time() == 35
}

test "base camp's picture of a silent team goes stale, and a call brings it up to date" {
  var game = new_game()
  game.repack(0, Stock { food: 5, batteries: 1 })
  game.set_plan(0, Plan { drop: Stock { food: 3 } })
  game.listen_at(:team(0), [18])
  game.order_red(:camp_1, 60)
  _ = game.next_call()
  expect game.knowledge_of(:team(0)).cache(:camp_1).stock.food == 3
  for station in [Station.base, Station.team(1)] {
    known = game.knowledge_of(station)
    expect known.teams[0].at == 6 and known.teams[0].team.altitude == 5_000
    expect known.cache(:camp_1).stock.food == 0
  }

  _ = game.next_call()
  for station in [Station.base, Station.team(1)] {
    known = game.knowledge_of(station)
    expect known.teams[0].at == 18 and known.teams[0].team.altitude == 5_600
    expect known.cache(:camp_1).stock.food == 3
  }
}

test "what a team does during an open call is known at once, and otherwise isn't" {
  is_open = each(true, false)
  var game = new_game()
  game.put_red_at(:camp_1, batteries: if is_open { 1 } else { 0 })
  _ = game.next_call()
  game.repack(0, Stock {})
  expect game.knowledge_of(:team(1)).cache(:camp_1).stock.food == if is_open { 4 } else { 0 }
}

test "a team has only the forecast that it last heard" {
  var game = new_game()
  game.put_red_at(:camp_1, batteries: 0)
  _ = game.next_call()
  expect game.knowledge_of(:base).forecast[0].from == 12
  expect game.knowledge_of(:team(0)).forecast[0].from == 6
}

test "a game ends at its last call, with a snapshot of each call before it" {
  var game = new_game(), log = Log {}
  while not game.is_over() { game.advance(edit log) }
  expect game.now == 24 * 9 + 18 and log.snapshots.size == 29
  expect log.snapshots.first()?.at == 6 and log.snapshots.last()?.at == 24 * 9 + 12
  expect game.outcome() == :safe_retreat
}

test "a summit counts as a success only once everyone is home and well" {
  var game = new_game()
  game.put_red_at(:camp_1, batteries: 0)
  game.ropes[1].team.has_summited = true
  expect not game.is_over() and game.outcome() == :summit_at_a_cost
  game.ropes[0].team.altitude = 5_000
  expect game.is_over() and game.outcome() == :success
  game.ropes[0].team.body.is_spent = true
  expect game.outcome() == :summit_at_a_cost
}

test "a game ends in failure when every team has come home exhausted" {
  var game = new_game()
  game.ropes[0].team.body.is_spent = true
  expect not game.is_over()
  game.ropes[1].team.body.is_spent = true
  expect game.is_over() and game.outcome() == :failure
}

test "a team that hasn't adjusted can't reach the summit, even with every camp stocked" {
  var game = new_game()
  for camp in mountain.camps {
    game.supplies.repack(0, :base, Stock { food: 4, fuel: 8 })
    game.supplies.repack(0, camp, Stock {})
  }

  game.set_fallback(0, Fallback { after_missed_calls: 1, action: :carry_on })
  game.order_red(:summit, 200)
  for _ in 0..9 { _ = game.next_call() }
  expect game.ropes[0].team
    is Team { has_summited: false, body: body.Body { is_spent: true, .. }, .. }
}

type Few = Int where 0 <= it <= 4
type Pair = Int where 0 <= it <= 1

type Move =
  | advance
  | order(team: Pair, goal: mountain.Place, half_days: Few)
  | reply(team: Pair)
  | listen(team: Pair, morning: Bool, evening: Bool)
  | pack(team: Pair, food: Few, batteries: Few)
  | plan(team: Pair, ceiling: mountain.Place, drop: Few)

fn Game.make(edit self, move: Move, edit log: Log) {
  match move {
    :advance => {}
    :order(number, goal, half_days) => {
      order = Order { goal, turn_around: @now + 1 + 12 * half_days, return_to: :base }
      @send_to_team(number, "{log.entries.size}", order, edit log)
    }
    :reply(number) => @send_to_base(number, "{log.entries.size}", edit log)
    :listen(number, morning, evening) => {
      hours: List<clock.HourOfDay> = [6, 18]
      @listen_at(:team(number), hours.filter(hour => if hour == 6 { morning } else { evening }))
    }
    :pack(number, food, batteries) => @repack(number, Stock { food, fuel: food, batteries })
    :plan(number, ceiling, food) => @set_plan(number, Plan { ceiling, drop: Stock { food } })
  }
}

// Plays the moves on a generated mountain, with a call after each, and checks the game at each
// call.
fn play_out(seed: Seed, moves: [Move], check: fn(Game, Log)) {
  var log = Log {}
  setup = Setup { seed, schedule: Schedule { days: 12, calls: [6, 12, 18] } }
  var game = Game(setup, usual_supplies(12, 2), ["Red", "Blue"], edit log)
  for move in moves {
    game.make(move, edit log) catch _ {}  // A refused move changes nothing.
    if game.is_over() { return }
    game.advance(edit log)
    check(game, log)
  }
}

test "an order that hasn't arrived makes no difference to anyone" (seed: Seed, moves: List<Move>) {
  play_out(seed, moves, (game, _) => {
    if game.ropes[0].link.is_open or game.is_over() { return }
    var plain = copy game, ordered = copy game
    ordered.order_red(:summit, ordered.schedule.last_call())
    for _ in 0..4 {
      _ = (plain.next_call(), ordered.next_call())
      expect ordered.supplies == plain.supplies
      expect ordered.ropes[0].team.altitude == plain.ropes[0].team.altitude
      if plain.ropes[0].link.is_open or plain.is_over() { return }
      expect ordered.ropes[0].team == plain.ropes[0].team
      expect plain.stations().all(it => ordered.knowledge_of(it) == plain.knowledge_of(it))
    }
  })
}

test "each message has arrived once, at a call, or is still waiting" (
  seed: Seed,
  moves: List<Move>,
) {
  play_out(seed, moves, (game, log) => {
    for (_, sending) in log.entries {
      :sent(message) = sending.event else continue
      arrivals = log.entries.filter(((_, entry)) => entry.event == :received(message))
      expect arrivals.size + game.ropes.sum(rope => rope.link.waiting.count(it => it == message))
        == 1
      expect arrivals.all(((owner, entry)) => owner == message.to and entry.at % 24 is 6 | 12 | 18)
    }
  })
}

// What was seen in passing is left out, since that was just before the call.
test "what a player knows of a call was true at that call" (seed: Seed, moves: List<Move>) {
  play_out(seed, moves, (game, log) => {
    for snapshot in log.snapshots + [game.snapshot()] {
      for mind in snapshot.minds {
        for number, sighting in mind.knowledge.teams {
          expect sighting.at <= snapshot.at
          if sighting.at == snapshot.at and not sighting.in_passing {
            expect sighting == snapshot.teams[number]
          }
        }

        for number, sighting in mind.knowledge.caches {
          if sighting.at == snapshot.at and not sighting.in_passing {
            expect sighting.stock == snapshot.caches[number]
          }
        }
      }
    }
  })
}

type HoursAhead = Int where 1 <= it <= 16

// What's settled for one team at a call. Its times are short, so that many of them come due.
data Briefing {
  order: (mountain.Place, HoursAhead?, Camp)?,  // With no hours, it's due at the next call.
  ceiling: mountain.Place?,
  skips_next_call: Bool,
  postponed_by: HoursAhead?,
}

fn Game.brief(edit self, number: TeamNumber, briefing: Briefing, edit log: Log) {
  if briefing.order is some((goal, hours, camp)) {
    return_to: Camp = if Int(camp) <= Int(goal) { camp } else { :base }
    next_call = @schedule.call_after(@now) else panic("the game isn't over")
    order = Order { goal, turn_around: hours.map(it => @now + it) else next_call, return_to }
    @send_to_team(number, "", order, edit log) catch :too_many_waiting {}
  }

  if briefing.postponed_by is some(hours) {
    _ = @postpone(number, hours, edit log) catch :too_many_waiting { false }
  }

  @set_plan(number, Plan { ceiling: briefing.ceiling else :summit })
  @listen_at(:team(number), if briefing.skips_next_call { [] } else { @schedule.calls })
}

// Red and Blue, with full packs and four calls a day.
fn packed_game(seed: Seed, edit log: Log, hazards: [Hazard] = []) -> Game {
  setup = Setup { seed, schedule: Schedule { days: 30, calls: [4, 8, 12, 18] }, hazards }
  var game = Game(setup, usual_supplies(30, 2), ["Red", "Blue"], edit log)
  for number in 0..2 {
    game.repack(number, Stock { food: 3, fuel: 4, batteries: 10 })
  }

  game
}

// What an onlooker makes of one team, by watching it hour by hour.
data Watch { went_down: Bool = false, turned_at: List<Int> = [] }

fn Watch.follow_to_next_call(edit self, take game: Game, number: TeamNumber) {
  var log = Log {}
  for hour in game.now..(game.schedule.call_after(game.now) else game.now) {
    team = copy game.ropes[number].team
    game.pass_hour(edit log)
    goes_down = game.ropes[number].team.altitude < team.altitude
    if team.order is some(order) and order.turn_around == hour {
      may_stay = mountain.camps.any(camp => {
        Int(camp) <= Int(order.return_to) and game.peak.altitude(camp) == team.altitude
      })

      expect may_stay or goes_down
      if not may_stay and not @went_down { @turned_at.push(hour) }
    }

    @went_down = goes_down
  }
}

fn logbook_of(log: Log, number: TeamNumber) -> List<logbook.Entry> {
  log.entries.filter(((owner, _)) => owner == :team(number)).map(((_, entry)) => entry)
}

test "a logbook has one line for each time that its team was seen to turn around, and no other" (
  seed: Seed,
  calls: List<(Briefing, Briefing)>,
) {
  var log = Log {}, watches = [Watch {}, Watch {}]
  var game = packed_game(seed, edit log)
  for (red, blue) in calls {
    if game.is_over() or game.now + 16 > game.schedule.last_call() { return }
    for number, briefing in [red, blue] { game.brief(number, briefing, edit log) }
    for number, edit watch in watches { watch.follow_to_next_call(game, number) }
    game.advance(edit log)

    for number, watch in watches {
      lines = logbook_of(log, number)
      expect lines.filter(it => it.event is :turned_around).map(it => Int(it.at)) == watch.turned_at

      // The report finds each call's lines by their times, so they have to be in order.
      expect lines.map(it => it.at).is_sorted()
      for at, line in lines {
        if line.event is :turned_around and game.schedule.is_call(line.at) {
          expect lines[at + 1..].all(later => later.at > line.at)
        }
      }
    }
  }
}

// The game as it's read if it was saved before a rope had `is_going_down`.
fn Game.as_saved_by_old_version(self) -> Game {
  ropes = @ropes.map(rope => Rope { ..rope, is_going_down: false })
  Game { ..self, ropes, needs_upgrade: true }
}

test "an upgrade finds which teams were going down, unless the old version has noted a turn-around" (
  seed: Seed,
  calls: List<(Briefing, Briefing)>,
) {
  var log = Log {}
  var game = packed_game(seed, edit log)
  for (red, blue) in calls {
    if game.is_over() or game.now + 16 > game.schedule.last_call() { return }
    for number, briefing in [red, blue] { game.brief(number, briefing, edit log) }
    orders = game.ropes.map(rope => rope.team.order)
    game.advance(edit log)

    var upgraded = game.as_saved_by_old_version(), expected = copy game
    upgraded.upgrade(log.snapshots.last())
    for number, edit rope in expected.ropes {
      order = orders[number] else continue
      if order.turn_around == game.now
          and rope.team.altitude > game.peak.altitude(order.return_to) {
        rope.is_going_down = true
      }
    }

    expect upgraded == expected
  }
}

test "a game that the old version saved at the turn-around time ends up with one line" {
  // That version had written the line by now only for a team above its `return_to`.
  (return_to, was_written) = each((mountain.Place.base, true), (mountain.Place.camp_2, false))
  var game = new_game(), before = Log {}
  game.order_red(:camp_2, 12, return_to)
  game.advance(edit before)

  var saved = game.as_saved_by_old_version()
  saved.upgrade(before.snapshots.last())
  expect events_of(saved.next_call(), :team(0)).has(:turned_around) == not was_written
}

data Danger { above: Camp, warned: HoursAhead, notice: Few, length: HoursAhead }

fn Danger.hazard(self) -> Hazard {
  from = 2 * @warned + @notice
  Hazard { above: @above, warned: 2 * @warned, from, until: from + 2 * @length }
}

test "a hazard makes no difference to the teams until one hears of it, or is caught by it" (
  seed: Seed,
  secret: Danger,
  other: Danger,
  calls: List<(Briefing, Briefing)>,
) {
  var log = Log {}, plain_log = Log {}
  var game = packed_game(seed, edit log, [secret.hazard(), other.hazard()])
  var plain = packed_game(seed, edit plain_log, [other.hazard()])
  for (red, blue) in calls {
    is_known = (logbook_of(log, 0) + logbook_of(log, 1)).any(
      line => line.event is :warned(it) | :caught(it) and it == secret.hazard()
    )
    if is_known { return }

    expect game.ropes == plain.ropes and game.supplies == plain.supplies
    for number in 0..2 {
      expect logbook_of(log, number) == logbook_of(plain_log, number)
    }

    if game.is_over() or game.now + 16 > game.schedule.last_call() { return }

    // The teams stop listening in time to miss the warning, or few games would get far.
    is_near = game.schedule.call_after(game.now) is some(next) and next >= secret.hazard().warned
    for number, drawn in [red, blue] {
      briefing = Briefing { ..drawn, skips_next_call: drawn.skips_next_call or is_near }
      game.brief(number, briefing, edit log)
      plain.brief(number, briefing, edit plain_log)
    }

    game.advance(edit log)
    plain.advance(edit plain_log)
  }
}

// A plain model of one team's turn-around time. Every postponement waits in it, even a useless one.
type Instruction = until(Int) | later_by(hours: ExtraHours, was_useless: Bool)

data Timekeeper {
  time: Int? = none,
  unheard: List<Instruction> = [],
  lines: List<(Station, logbook.Entry)> = [],  // on what became of the postponements
}

fn Timekeeper.note(edit self, at: Hour, for_base: Event, for_team: Event) {
  @lines.push((:base, logbook.Entry { at, event: for_base }))
  @lines.push((:team(0), logbook.Entry { at, event: for_team }))
}

fn Timekeeper.hear_all(edit self, now: Hour, last_call: Int) {
  for instruction in replace(edit @unheard, []) {
    match instruction {
      :until(time) => @time = time
      :later_by(hours, was_useless) => {
        time = @time else continue
        if time >= now and time != last_call {
          later = min(time + hours, last_call)
          @time = later
          @note(now, :postponed(:team(0), later), :was_postponed(later))
        } else if time < now and not was_useless {
          @note(now, :postponed_too_late(:team(0), hours), :was_postponed_too_late(hours))
        }
      }
    }
  }
}

fn Timekeeper.postpone(edit self, hours: ExtraHours, now: Hour, last_call: Int) {
  var if_heard = copy self
  if_heard.hear_all(now, last_call)
  could_move = if_heard.time is some(time) and time >= now and time != last_call
  @unheard.push(:later_by(hours, not could_move))
}

// The hours to the turn-around of a new order, the postponements after it, and whether Red will
// skip the next call.
type Exchanges = [(HoursAhead?, (HoursAhead?, ExtraHours?), Bool); 14]

test "a team's time, and both logbooks, follow just the orders and postponements that it has heard" (
  seed: Seed,
  calls: Exchanges,
) {
  var log = Log {}, model = Timekeeper {}, sent = 0
  (schedule, last_call) = (Schedule { days: 5, calls: [6, 12, 18] }, 24 * 4 + 18)
  var game = Game(Setup { seed, schedule }, usual_supplies(5, 2), ["Red", "Blue"], edit log)
  game.repack(0, Stock { food: 3, fuel: 4, batteries: 10 })
  for (ahead, (short, long), skips_next_call) in calls {
    if game.is_over() { return }
    if ahead is some(hours) {
      game.order_red(:camp_1, min(game.now + hours, last_call))
      model.unheard.push(:until(min(game.now + hours, last_call)))
    }

    postponements: List<ExtraHours?> = [short, long]
    for postponement in postponements {
      hours = postponement else continue
      if game.postpone(0, hours, edit log) { sent += 1 }
      model.postpone(hours, game.now, last_call)
    }

    if game.ropes[0].link.is_open { model.hear_all(game.now, last_call) }
    expect game.reds_time() == model.time
    expect model.lines == log.entries.filter(((_, entry)) => {
      entry.event is :postponed(_, _) | :was_postponed(_)
        or entry.event is :postponed_too_late(_, _) | :was_postponed_too_late(_)
    })

    // Each one that was sent has moved the time, has come too late, or is still waiting.
    waiting = game.ropes[0].link.waiting.count(it => it.postpone_hours is not none)
    expect sent == model.lines.size / 2 + waiting

    game.listen_at(:team(0), if skips_next_call { [] } else { schedule.calls })
    game.advance(edit log)
  }
}

// A plain model of what the players know. Each has a memory of every team, and then of every camp.
data Memory { at: Int, team: Team?, stock: Stock }

data Memories {
  of_players: List<List<(Int, Memory)>>,  // Of two memories, the later has the higher number.
  count: Int = 0,
}

fn memories_in(known: Knowledge) -> List<Memory> {
  known.teams.map(it => Memory { at: it.at, team: it.team, stock: it.pack })
    + known.caches.map(it => Memory { at: it.at, team: none, stock: it.stock })
}

fn Memories.see_team(edit self, game: Game, seat: Int, number: Int) {
  (team, stock) = (game.ropes[number].team, game.supplies.packs[number])
  @count += 1
  @of_players[seat][number] = (@count, Memory { at: game.now, team, stock })
}

fn Memories.see_spot(edit self, game: Game, seat: Int, altitude: Int) {
  for number, rope in game.ropes {
    if rope.team.altitude != altitude { continue }
    @see_team(game, seat, number)
    if seat > 0 { @see_team(game, number + 1, seat - 1) }
  }

  camp = game.peak.camp_at(altitude) else return
  @count += 1
  @of_players[seat][game.ropes.size + Int(camp)] =
    (@count, Memory { at: game.now, team: none, stock: game.supplies.cache(camp) })
}

// Everyone looks around, and those in contact talk. The game has to agree on what they then know.
fn Memories.share_and_compare(edit self, game: Game) {
  var in_contact: List<Int> = [0]
  @see_spot(game, 0, game.peak.altitude(:base))
  for number, rope in game.ropes {
    @see_spot(game, number + 1, rope.team.altitude)
    if rope.link.is_open { in_contact.push(number + 1) }
  }

  for thing in 0..@of_players[0].size {
    told = in_contact.map(seat => @of_players[seat][thing])
    latest = told.max_by(it => it.0) else panic("base camp is there")
    for seat in in_contact { @of_players[seat][thing] = latest }
  }

  for seat, station in game.stations() {
    expect memories_in(game.knowledge_of(station)) == @of_players[seat].map(it => it.1)
  }
}

// What one team does in an hour, and at the call after it, if there is one.
data Errand { goes_down: Bool, listens: Bool, keeps_food: Few }

// Three teams begin so many steps of 150 m above camp 1.
fn expect_true_memories(seed: Seed, steps_up: [Few; 3], hours: [[Errand; 3]; 4]) {
  var log = Log {}
  schedule = Schedule { days: 2, calls: [6, 7, 9, 10] }
  brought = Stock { food: 20, batteries: 20 }
  var game = Game(Setup { seed, schedule }, brought, ["Red", "Blue", "Green"], edit log)
  for number in 0..3 { game.repack(number, Stock { food: 4, batteries: 3 }) }
  var model = Memories {
    of_players: List.filled(4, memories_in(game.base_knowledge).map(it => (0, it))),
  }

  for number, edit rope in game.ropes {
    rope.team.altitude = game.peak.altitude(:camp_1) + 150 * steps_up[number]
    rope.team.order = Order { goal: :camp_1, turn_around: 30, return_to: :base }
  }

  for errands in hours {
    starts = game.ropes.map(rope => rope.team.altitude)
    for number, edit rope in game.ropes {
      rope.team.plan.ceiling = if errands[number].goes_down { :base } else { :camp_1 }
      rope.radio.hours = if errands[number].listens { schedule.calls } else { [] }
    }

    game.pass_hour(edit log)
    for number, rope in game.ropes {
      (start, end) = (starts[number], rope.team.altitude)
      for altitude in min(start, end) + 1..max(start, end) {
        if game.peak.camp_at(altitude) is not none { model.see_spot(game, number + 1, altitude) }
      }
    }

    model.share_and_compare(game)
    if not schedule.is_call(game.now) { continue }
    game.open_call(edit log)
    for number, errand in errands {
      game.repack(number, Stock {
        ..game.supplies.packs[number],
        food: errand.keeps_food,
      }) catch :not_in_camp | :not_in_stock {}
    }

    model.share_and_compare(game)
  }
}

test "players know just the latest that they've seen, in camp or on their way, or been told" (
  seed: Seed,
  steps_up: [Few; 3],
  hours: [[Errand; 3]; 4],
) {
  expect_true_memories(seed, steps_up, hours)
}

test "what a team saw in passing doesn't hide what was done in that camp during the call" {
  (stays, leaves) = (
    Errand { goes_down: false, listens: false, keeps_food: 0 },
    Errand { goes_down: true, listens: false, keeps_food: 0 },
  )

  // Red reports an empty camp at 07:00, as Blue unloads there. Blue then leaves, and calls later.
  calls = Errand { ..leaves, listens: true }
  hours = [[calls, stays, leaves], [leaves; 3], [calls; 3], [calls; 3]]
  expect_true_memories(7, [1, 0, 0], hours)
}
