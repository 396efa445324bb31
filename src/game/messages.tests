fn texts_received(log: Log, station: Station) -> List<Text> {
  events_of(log, station).filter_map(event => {
    :received(message) = event else return none
    some(Text(message.text))
  })
}

test "an order given during an open call is in force at once, for that team alone" {
  var game = new_game()
  game.order_red(:camp_1, 14)
  log = game.next_call()
  expect game.camp_of(0) is some(:camp_1) and game.is_at_base(1)
  expect events_of(log, :team(0)) == [:reached(:camp_1), :heard_nothing(:base)]
  expect events_of(log, :team(1)) == []
}

test "messages wait in both directions until a call gets through, and arrive once, in order" {
  var game = new_game(), log = Log {}
  game.put_red_at(:camp_1, batteries: 5)
  game.listen_at(:team(0), [6])
  game.advance(edit log)
  game.send_to_team(0, "one", none, edit log)
  game.send_to_base(0, "two", edit log)
  game.advance(edit log)
  game.send_to_team(0, "three", none, edit log)
  expect texts_received(log, :team(0)) == [] and texts_received(log, :base) == []

  for _ in 0..4 { game.advance(edit log) }
  expect texts_received(log, :team(0)) == ["one", "three"]
  expect texts_received(log, :base) == ["two"] and texts_received(log, :team(1)) == []
}

test "a team turns around at its time, unless the order to stay has reached it" {
  is_listening = each(true, false)
  var game = new_game()
  game.repack(0, Stock { batteries: 3 })
  game.order_red(:camp_1, 19)
  game.set_fallback(0, Fallback { after_missed_calls: 9, action: :carry_on })
  game.listen_at(:team(0), if is_listening { [18] } else { [] })
  _ = game.next_call()
  game.order_red(:camp_1, 60)
  _ = game.next_call()
  log = game.next_call()
  expect game.camp_of(0) == if is_listening { some(:camp_1) } else { some(:base) }
  expect events_of(log, :team(0)).has(:turned_around) == not is_listening
}

test "an order that arrives after its own turn-around time doesn't send a team up" {
  var game = new_game()
  game.listen_at(:team(0), [6])
  _ = game.next_call()
  game.order_red(:camp_2, 20, return_to: :camp_1)
  for _ in 0..3 { _ = game.next_call() }
  expect game.ropes[0].team.order?.turn_around == 20 and game.is_at_base(0)
}

test "an order needs a turn-around time that's still to come, and a way down" {
  var game = new_game()
  expect game.order_red(:camp_1, each(6, 24 * 9 + 19)) fails :bad_turn_around
  expect game.order_red(:camp_1, 7, return_to: :camp_2) fails :return_above_goal
  expect game == new_game()
}

test "each end may have 50 messages waiting" {
  var game = new_game(), log = Log {}
  game.listen_at(:base, [])
  game.advance(edit log)
  for _ in 0..50 { game.send_to_team(0, "hello", none, edit log) }
  expect game.send_to_team(0, "hello", none, edit log) fails :too_many_waiting
  game.send_to_base(0, "hello", edit log)
}

fn Game.reds_time(self) -> Hour? { @ropes[0].team.order?.turn_around }

test "a postponement during an open call is in force at once, with a line at each end" {
  var game = new_game(), log = Log {}
  game.order_red(:camp_1, 20)
  expect game.postpone(0, 7, edit log) and not game.postpone(1, 7, edit log)
  expect game.reds_time() == 27 and log.entries.size == 2
  expect events_of(log, :base) == [:postponed(:team(0), 27)]
  expect events_of(log, :team(0)) == [:was_postponed(27)]
}

// It's 12:00. Red is at camp 1, and won't listen until 18:00.
fn game_with_red_silent(turn_around: Hour) -> Game {
  var game = new_game()
  game.repack(0, Stock { food: 4, fuel: 4, batteries: 3 })
  game.order_red(:camp_1, turn_around)
  game.listen_at(:team(0), [18])
  _ = game.next_call()
  game
}

test "a postponement waits for a call, and then moves only a time that hasn't passed" {
  (time, moved_to) = each((17, 17), (18, 48), (19, 49))
  var game = game_with_red_silent(time), log = Log {}
  expect game.postpone(0, 30, edit log) and game.reds_time() == time
  expect events_of(log, :base) == [:sent(radio.postponement(0, 12, 30))] and log.entries.size == 1

  evening = game.next_call()
  expect game.ropes[0].link.waiting.is_empty()
  expect events_of(evening, :team(0)).has(:was_postponed(moved_to)) == (moved_to != time)
  expect events_of(evening, :base).has(:postponed(:team(0), moved_to)) == (moved_to != time)
  for _ in 0..3 { _ = game.next_call() }
  expect game.reds_time() == moved_to
}

test "waiting orders and postponements take effect in the order that they were sent" {
  var game = game_with_red_silent(20), log = Log {}
  expect game.postpone(0, 50, edit log)
  game.order_red(:camp_2, 40, return_to: :camp_1)
  expect game.postpone(0, 3, edit log) and game.postpone(0, 4, edit log)
  _ = game.next_call()
  expect game.ropes[0].team.order == Order { goal: :camp_2, turn_around: 47, return_to: :camp_1 }
}

test "no postponement waits for a team whose time can't move, unless a new order is waiting" {
  var game = game_with_red_silent(each(11, 24 * 9 + 18)), log = Log {}
  before = copy game
  expect not game.postpone(0, 5, edit log) and game == before and log.entries.is_empty()
  game.order_red(:camp_1, 30)
  expect game.postpone(0, 5, edit log)
  _ = game.next_call()
  expect game.reds_time() == 35
}

test "an order that hasn't arrived makes no difference to anyone" (seed: Seed, moves: List<Move>) {
  play_out(seed, moves, (game, _) => {
    if game.ropes[0].link.is_open or game.is_over() { return }
    var plain = copy game, ordered = copy game
    ordered.order_red(:summit, ordered.schedule.last_call())
    for _ in 0..4 {
      _ = (plain.next_call(), ordered.next_call())
      expect ordered.supplies == plain.supplies
      expect ordered.ropes[0].team.altitude == plain.ropes[0].team.altitude
      if plain.ropes[0].link.is_open or plain.is_over() { return }
      expect ordered.ropes[0].team == plain.ropes[0].team
      expect plain.stations().all(it => ordered.knowledge_of(it) == plain.knowledge_of(it))
    }
  })
}

test "each message has arrived once, at a call, or is still waiting" (
  seed: Seed,
  moves: List<Move>,
) {
  play_out(seed, moves, (game, log) => {
    for (_, sending) in log.entries {
      :sent(message) = sending.event else continue
      arrivals = log.entries.filter(((_, entry)) => entry.event == :received(message))
      expect arrivals.size + game.ropes.sum(rope => rope.link.waiting.count(it => it == message))
        == 1
      expect arrivals.all(((owner, entry)) => owner == message.to and entry.at % 24 is 6 | 12 | 18)
    }
  })
}

// A plain model of one team's turn-around time. Every postponement waits in it, even a useless one.
type Instruction = until(Int) | later_by(hours: ExtraHours, was_useless: Bool)

data Timekeeper {
  time: Int? = none,
  unheard: List<Instruction> = [],
  lines: List<(Station, logbook.Entry)> = [],  // on what became of the postponements
}

fn Timekeeper.note(edit self, at: Hour, for_base: logbook.Event, for_team: logbook.Event) {
  @lines.push((:base, logbook.Entry { at, event: for_base }))
  @lines.push((:team(0), logbook.Entry { at, event: for_team }))
}

fn Timekeeper.hear_all(edit self, now: Hour, last_call: Int) {
  for instruction in replace(edit @unheard, []) {
    match instruction {
      :until(time) => @time = time
      :later_by(hours, was_useless) => {
        time = @time else continue
        if time >= now and time != last_call {
          later = min(time + hours, last_call)
          @time = later
          @note(now, :postponed(:team(0), later), :was_postponed(later))
        } else if time < now and not was_useless {
          @note(now, :postponed_too_late(:team(0), hours), :was_postponed_too_late(hours))
        }
      }
    }
  }
}

fn Timekeeper.postpone(edit self, hours: ExtraHours, now: Hour, last_call: Int) {
  var if_heard = copy self
  if_heard.hear_all(now, last_call)
  could_move = if_heard.time is some(time) and time >= now and time != last_call
  @unheard.push(:later_by(hours, not could_move))
}

// The hours to the turn-around of a new order, the postponements after it, and whether Red will
// skip the next call.
type Exchanges = [(HoursAhead?, (HoursAhead?, ExtraHours?), Bool); 14]

test "a team's time, and both logbooks, follow just the orders and postponements that it has heard" (
  seed: Seed,
  calls: Exchanges,
) {
  var log = Log {}, model = Timekeeper {}, sent = 0
  (schedule, last_call) = (Schedule { days: 5, calls: [6, 12, 18] }, 24 * 4 + 18)
  var game = Game(Setup { seed, schedule }, usual_supplies(5, 2), ["Red", "Blue"], edit log)
  game.repack(0, Stock { food: 3, fuel: 4, batteries: 10 })
  for (ahead, (short, long), skips_next_call) in calls {
    if game.is_over() { return }
    if ahead is some(hours) {
      game.order_red(:camp_1, min(game.now + hours, last_call))
      model.unheard.push(:until(min(game.now + hours, last_call)))
    }

    postponements: List<ExtraHours?> = [short, long]
    for postponement in postponements {
      hours = postponement else continue
      if game.postpone(0, hours, edit log) { sent += 1 }
      model.postpone(hours, game.now, last_call)
    }

    if game.ropes[0].link.is_open { model.hear_all(game.now, last_call) }
    expect game.reds_time() == model.time
    expect model.lines == log.entries.filter(((_, entry)) => {
      entry.event is :postponed(_, _) | :was_postponed(_)
        or entry.event is :postponed_too_late(_, _) | :was_postponed_too_late(_)
    })

    // Each one that was sent has moved the time, has come too late, or is still waiting.
    waiting = game.ropes[0].link.waiting.count(it => it.postpone_hours is not none)
    expect sent == model.lines.size / 2 + waiting

    game.listen_at(:team(0), if skips_next_call { [] } else { schedule.calls })
    game.advance(edit log)
  }
}
