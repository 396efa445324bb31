// The steps that the proofs in privacy.stet rest on.
part of privacy

import ./game/logbook
import ./game/rope
import ./situation

proof fn wait_for_the_same(a: [Player], b: [Player]) {
  about are_as_ready(a, b)

  require are_as_ready(a, b)

  claim if expedition.names_of_unready(a) returns one {
    if expedition.names_of_unready(b) returns other { one == other }
  }

  if a.size > 0 { wait_for_the_same(a[..a.size - 1], b[..b.size - 1]) }
}

spec fn show_the_same(a: Expedition, b: Expedition, seat: SeatNumber) -> Bool {
  one = situation_in(a, seat) else return true
  other = situation_in(b, seat) else return true
  identical(one, other)
}

proof fn situations_agree(a: Expedition, b: Expedition, seat: SeatNumber) {
  require look_alike(a, b, seat)
  claim show_the_same(a, b, seat)

  if a.game_if_started() is some(one) and b.game_if_started() is some(other) {
    situation.links_agree(one, other, station_of(seat))
    situation.listeners_agree(one, other, station_of(seat))
    prove one.is_over() == other.is_over()
      and one.now == other.now
      and one.schedule == other.schedule
    prove one.names() == other.names()
    prove one.knowledge_of(station_of(seat)) == other.knowledge_of(station_of(seat))
  }
}

spec fn is_kept_secret(a: Expedition, b: Expedition, seat: SeatNumber, move: Move) -> Bool {
  one = after_move(a, seat, move) else return true
  other = after_move(b, seat, move) else return true
  clock_stood = call_of(one.expedition) == call_of(a) and call_of(other.expedition) == call_of(b)
  identical(one.refusal, other.refusal)
    and (not clock_stood or look_alike(one.expedition, other.expedition, seat))
}

proof fn replies_agree(a: Expedition, b: Expedition, seat: SeatNumber, move: Move, now: Moment) {
  require look_alike(a, b, seat), a.is_settled(), b.is_settled()
  claim if after_move(a, seat, move) is some(one) and after_move(b, seat, move) is some(other) {
    identical(one.refusal, other.refusal)
      and if with_deadline(one.expedition, now) is some(next_a)
          and with_deadline(other.expedition, now) is some(next_b) {
            call_of(next_a) != call_of(a)
              or call_of(next_b) != call_of(b)
              or show_the_same(next_a, next_b, seat)
          }
  }

  every_move_keeps_secrets(a, b, seat, move)
  if after_move(a, seat, move) is some(one) and after_move(b, seat, move) is some(other) {
    if with_deadline(one.expedition, now) is some(next_a)
        and with_deadline(other.expedition, now) is some(next_b) {
      prove call_of(next_a) == call_of(one.expedition)
        and call_of(next_b) == call_of(other.expedition)
      if call_of(next_a) == call_of(a) and call_of(next_b) == call_of(b) {
        deadlines_agree(one.expedition, other.expedition, seat, now)
        situations_agree(next_a, next_b, seat)
      }
    }
  }
}

proof fn every_move_keeps_secrets(a: Expedition, b: Expedition, seat: SeatNumber, move: Move) {
  require look_alike(a, b, seat), a.is_settled(), b.is_settled()
  claim is_kept_secret(a, b, seat, move)

  match move {
    :plan(_) | :fallback(_) | :pack(_) => team_move_keeps_secrets(a, b, seat, move)
    :send(to, text, order) => message_keeps_secrets(a, b, seat, to, text, order)
    :postpone(to, hours) => postponement_keeps_secrets(a, b, seat, to, hours)
    :start => prove is_kept_secret(a, b, seat, :start)
    :call_off => prove is_kept_secret(a, b, seat, :call_off)
    :ready(call) => prove is_kept_secret(a, b, seat, :ready(call))
    :note(text) => prove is_kept_secret(a, b, seat, :note(text))
    :listen_at(hours) => prove is_kept_secret(a, b, seat, :listen_at(hours))
  }
}

proof fn team_move_keeps_secrets(a: Expedition, b: Expedition, seat: SeatNumber, move: Move) {
  require look_alike(a, b, seat), a.is_settled(), b.is_settled()
  require move is :plan(_) | :fallback(_) | :pack(_)
  claim is_kept_secret(a, b, seat, move)

  if a.game_if_started() is some(game_a) and b.game_if_started() is some(game_b) and seat > 0 {
    views.team_at_hand_is_known(game_a, game_b, station_of(seat), seat - 1)
    if after_move(a, seat, move) is some(one) and after_move(b, seat, move) is some(other) {
      prove identical(one.refusal, other.refusal) by { cases move }
      if one.refusal is none
          and one.expedition.game_if_started() is some(next_a)
          and other.expedition.game_if_started() is some(next_b) {
        prove views.is_local_change(game_a, next_a, seat - 1) by { cases move }
        prove views.is_local_change(game_b, next_b, seat - 1) by { cases move }
        if move is :pack(wanted) and game_a.camp_of(seat - 1) is some(camp) {
          prove game_b.camp_of(seat - 1) == some(camp)
          prove supplies.is_repacked(game_a.supplies, next_a.supplies, seat - 1, camp)
            and next_a.supplies.packs[seat - 1] == wanted
          prove supplies.is_repacked(game_b.supplies, next_b.supplies, seat - 1, camp)
            and next_b.supplies.packs[seat - 1] == wanted
          prove next_a.supplies.cache(camp) == next_b.supplies.cache(camp)
        }

        prove views.agree_on_team(next_a, next_b, seat - 1) by { cases move }
        views.stay_alike(game_a, next_a, game_b, next_b, station_of(seat), seat - 1)
      }
    }
  }
}

proof fn message_keeps_secrets(
  a: Expedition,
  b: Expedition,
  seat: SeatNumber,
  to: Text,
  text: radio.Words,
  order: team.Order?,
) {
  require look_alike(a, b, seat), a.is_settled(), b.is_settled()
  claim is_kept_secret(a, b, seat, :send(to, text, order))

  move = Move.send(to, text, order)
  prove a.player_names() == b.player_names()
  if after_move(a, seat, move) is some(one) and after_move(b, seat, move) is some(other) {
    if a.game_if_started() is some(game_a)
        and b.game_if_started() is some(game_b)
        and expedition.seat_named(a.player_names(), to) is some(listener) {
      number = max(seat, listener) - 1
      views.team_at_hand_is_known(game_a, game_b, station_of(seat), number)
      prove game_a.is_over() == game_b.is_over()
        and game_a.now == game_b.now
        and game_a.schedule == game_b.schedule
      prove if (seat == 0) != (listener == 0) and number < game_a.ropes.size {
        views.links_look_alike(game_a, game_b, number, station_of(seat))
      }

      prove identical(one.refusal, other.refusal)
      if one.refusal is none {
        stay_alike_after_message(
          a, one.expedition, b, other.expedition, seat, listener, text, order,
        )
      }
    }
  }
}

proof fn stay_alike_after_message(
  a: Expedition,
  a2: Expedition,
  b: Expedition,
  b2: Expedition,
  seat: SeatNumber,
  listener: SeatNumber,
  text: radio.Words,
  order: team.Order?,
) {
  require look_alike(a, b, seat), a.is_settled(), b.is_settled()
  require expedition.has_sent(a, a2, seat, listener, text, order)
  require expedition.has_sent(b, b2, seat, listener, text, order)
  claim look_alike(a2, b2, seat)

  if a.game_if_started() is some(game_a)
      and a2.game_if_started() is some(next_a)
      and b.game_if_started() is some(game_b)
      and b2.game_if_started() is some(next_b) {
    message = radio.Message(station_of(seat), station_of(listener), game_a.now, text, order)

    views.stay_alike_after_message(game_a, next_a, game_b, next_b, max(seat, listener) - 1, message)
  }
}

proof fn postponement_keeps_secrets(
  a: Expedition,
  b: Expedition,
  seat: SeatNumber,
  to: Text?,
  hours: team.ExtraHours,
) {
  require look_alike(a, b, seat), a.is_settled(), b.is_settled()
  claim is_kept_secret(a, b, seat, :postpone(to, hours))

  prove a.player_names() == b.player_names()

  if with_postponement_accepted(a, logbook.Log {}, seat, to) is some((one, teams))
      and with_postponement_accepted(b, logbook.Log {}, seat, to) is some((other, other_teams)) {
    prove identical(one.refusal, other.refusal)
    prove other_teams == teams
    if one.refusal is none { stay_alike_for_teams(one, other, teams, hours) }
  }
}

spec fn look_alike_to_base(a: Played, b: Played) -> Bool {
  identical(a.refusal, b.refusal)
    and look_alike(a.expedition, b.expedition, 0)
    and a.expedition.is_settled()
    and b.expedition.is_settled()
}

proof fn stay_alike_for_teams(
  a: Played,
  b: Played,
  teams: [radio.TeamNumber],
  hours: team.ExtraHours,
) {
  require look_alike_to_base(a, b)
  claim if with_teams_postponed(a, teams, hours) is some(one)
      and with_teams_postponed(b, teams, hours) is some(other) {
    look_alike_to_base(one, other)
  }

  if teams.first() is some(number)
      and a.refusal is none
      and with_team_postponed(a, number, hours) is some(one)
      and with_team_postponed(b, number, hours) is some(other) {
    stay_alike_for_team(a, b, number, hours)
    stay_alike_for_teams(one, other, teams[1..], hours)
  }
}

proof fn stay_alike_for_team(
  a: Played,
  b: Played,
  number: radio.TeamNumber,
  hours: team.ExtraHours,
) {
  require look_alike_to_base(a, b), a.refusal is none
  claim if with_team_postponed(a, number, hours) is some(one)
      and with_team_postponed(b, number, hours) is some(other) {
    look_alike_to_base(one, other)
  }

  if with_team_postponed(a, number, hours) is some(one)
      and with_team_postponed(b, number, hours) is some(other)
      and a.expedition.game_if_started() is some(game_a)
      and b.expedition.game_if_started() is some(game_b) {
    prove game_a.is_over() == game_b.is_over() and game_a.now == game_b.now
    prove if number < game_a.ropes.size { views.links_look_alike(game_a, game_b, number, :base) }
    is_sent = views.expects_time_to_move(game_a, number)
    prove views.expects_time_to_move(game_b, number) == is_sent
    prove identical(one.refusal, other.refusal)
    if is_sent
        and one.refusal is none
        and one.expedition.game_if_started() is some(next_a)
        and other.expedition.game_if_started() is some(next_b) {
      message = radio.postponement(number, game_a.now, hours)
      views.stay_alike_after_message(game_a, next_a, game_b, next_b, number, message)
    }
  }
}

proof fn deadlines_agree(a: Expedition, b: Expedition, seat: SeatNumber, now: Moment) {
  require look_alike(a, b, seat)
  claim if with_deadline(a, now) is some(one) and with_deadline(b, now) is some(other) {
    look_alike(one, other, seat)
  }
}

spec fn leaves_no_trace(
  before: Expedition,
  mover: SeatNumber,
  move: Move,
  watcher: SeatNumber,
) -> Bool {
  after = after_move(before, mover, move) else return true
  call_of(after.expedition) != call_of(before)
    or (look_alike(before, after.expedition, watcher)
      and every line in after.log.entries { line.0 != station_of(watcher) })
}

proof fn team_move_leaves_no_trace(
  before: Expedition,
  mover: SeatNumber,
  move: Move,
  watcher: SeatNumber,
) {
  require before.is_settled(), watcher < before.players.size
  require before.game_if_started() is some(game) and is_out_of_reach(game, mover, watcher)
  require move is :plan(_) | :fallback(_) | :pack(_)
  claim leaves_no_trace(before, mover, move, watcher)

  if after_move(before, mover, move) is some(after)
      and after.refusal is none
      and before.game_if_started() is some(game)
      and after.expedition.game_if_started() is some(next) {
    prove mover > 0
        and views.is_local_change(game, next, mover - 1)
        and next.ropes[mover - 1].link == game.ropes[mover - 1].link by {
      cases move
    }

    views.unseen_change_looks_alike(game, next, station_of(watcher), mover - 1)
  }
}

proof fn message_leaves_no_trace(
  before: Expedition,
  mover: SeatNumber,
  to: Text,
  text: radio.Words,
  order: team.Order?,
  watcher: SeatNumber,
) {
  require before.is_settled(), watcher < before.players.size
  require before.game_if_started() is some(game) and is_out_of_reach(game, mover, watcher)
  claim leaves_no_trace(before, mover, :send(to, text, order), watcher)

  if after_move(before, mover, :send(to, text, order)) is some(after)
      and after.refusal is none
      and before.game_if_started() is some(game)
      and after.expedition.game_if_started() is some(next)
      and expedition.seat_named(before.player_names(), to) is some(listener) {
    prove expedition.has_sent(before, after.expedition, mover, listener, text, order)
    number = max(mover, listener) - 1
    message = radio.Message(station_of(mover), station_of(listener), game.now, text, order)

    views.unheard_message_looks_alike(game, next, station_of(watcher), number, message)
    prove watcher != listener or not game.ropes[number].link.is_open
    prove rope.receipts(
      game.ropes[number].team.order,
      [message],
      game.now,
      game.schedule.last_call(),
    ) == [(message.to, logbook.Entry { at: game.now, event: :received(message) })]
    prove every line in after.log.entries { line.0 != station_of(watcher) }
  }
}

proof fn postponement_leaves_no_trace(
  before: Expedition,
  mover: SeatNumber,
  to: Text?,
  hours: team.ExtraHours,
  watcher: SeatNumber,
) {
  require before.is_settled(), watcher < before.players.size
  require before.game_if_started() is some(game) and is_out_of_reach(game, mover, watcher)
  claim leaves_no_trace(before, mover, :postpone(to, hours), watcher)

  if with_postponement_accepted(before, logbook.Log {}, mover, to) is some((accepted, teams))
      and accepted.refusal is none {
    stays_unaware_for_teams(before, accepted, watcher, teams, hours)
  }
}

// The watcher has noticed nothing since `before`, and is still out of base camp's reach.
spec fn is_unaware(before: Expedition, played: Played, watcher: SeatNumber) -> Bool {
  played.expedition.is_settled()
    and played.expedition.game_if_started() is some(game)
    and is_out_of_reach(game, 0, watcher)
    and look_alike(before, played.expedition, watcher)
    and every line in played.log.entries { line.0 != station_of(watcher) }
}

proof fn stays_unaware_for_teams(
  before: Expedition,
  played: Played,
  watcher: SeatNumber,
  teams: [radio.TeamNumber],
  hours: team.ExtraHours,
) {
  require is_unaware(before, played, watcher)
  claim if with_teams_postponed(played, teams, hours) is some(after) {
    is_unaware(before, after, watcher)
  }

  if teams.first() is some(number)
      and played.refusal is none
      and with_team_postponed(played, number, hours) is some(next) {
    stays_unaware_for_team(before, played, watcher, number, hours)
    stays_unaware_for_teams(before, next, watcher, teams[1..], hours)
  }
}

proof fn stays_unaware_for_team(
  before: Expedition,
  played: Played,
  watcher: SeatNumber,
  number: radio.TeamNumber,
  hours: team.ExtraHours,
) {
  require is_unaware(before, played, watcher), played.refusal is none
  claim if with_team_postponed(played, number, hours) is some(after) {
    is_unaware(before, after, watcher)
  }

  if with_team_postponed(played, number, hours) is some(after)
      and after.refusal is none
      and played.expedition.game_if_started() is some(game)
      and after.expedition.game_if_started() is some(next)
      and views.expects_time_to_move(game, number) {
    message = radio.postponement(number, game.now, hours)
    views.unheard_message_looks_alike(game, next, station_of(watcher), number, message)
    prove watcher != number + 1 or not game.ropes[number].link.is_open
    prove every line in after.log.entries { line.0 != station_of(watcher) }
  }
}
