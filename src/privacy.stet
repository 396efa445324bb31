// Proves that a reply tells a member only what they may know, by making the same request in two
// worlds that look alike to them. Nothing calls this code.
part privacy_lemmas

import server/saved_state { Tx }
import ./expedition {
  Expedition, Move, Player, SeatNumber, station_of, with_postponement_accepted, with_team_postponed,
  with_teams_postponed,
}
import ./game/game { Game }
import ./game/mountain
import ./game/radio
import ./game/specs/news
import ./game/specs/views
import ./game/supplies
import ./game/team
import ./journal
import ./lobby
import ./play
import ./report
import ./specs/moves { Played, after_move, answer_of, situation_in, with_deadline }
import ./state { State }

// All that the player in one seat may know of an expedition. That leaves out the seed, and for a
// leader, the invitation and who else is ready.
spec fn look_alike(a: Expedition, b: Expedition, seat: SeatNumber) -> Bool {
  a.name == b.name
    and a.settings.setup.schedule == b.settings.setup.schedule
    and mountain.generate(a.settings.setup.seed) == mountain.generate(b.settings.setup.seed)
    and a.settings.seconds_per_call == b.settings.seconds_per_call
    and a.deadline == b.deadline
    and a.players.size == b.players.size
    and (every at in 0..a.players.size { a.players[at].name == b.players[at].name })
    and seat < a.players.size
    and a.players[seat] == b.players[seat]
    and (seat != 0 or (a.invitation == b.invitation and are_as_ready(a.players, b.players)))
    and match (a.game_if_started(), b.game_if_started()) {
      (some(one), some(other)) => views.look_alike(one, other, station_of(seat))
      (none, none) => true
      else => false
    }
}

// Base camp is shown who it's waiting for, and so can tell who is ready, and who has left.
spec fn are_as_ready(a: [Player], b: [Player]) -> Bool {
  a.size == b.size and every at in 0..a.size {
    (a[at].name, a[at].is_ready, a[at].member is none)
      == (b[at].name, b[at].is_ready, b[at].member is none)
  }
}

// To a stranger, any two worlds look alike, even if the expedition exists in only one of them.
spec fn worlds_look_alike(a: State, b: State, member: Str, id: Str) -> Bool {
  match (a.place_of(member, id), b.place_of(member, id)) {
    (some((one, seat)), some((other, other_seat))) =>
      seat == other_seat and look_alike(one, other, seat) and a.has_same_logbook(b, id, seat)
    (none, none) => true
    else => false
  }
}

pub fn briefing_gives_nothing_away(a: State, b: State, member: Str, id: Str) -> ProofOnly<Bool>
    fails nothing {
  claim result

  one = answer_of(() => lobby.briefing_for(a, member, id))
  other = answer_of(() => lobby.briefing_for(b, member, id))
  proof_only(not worlds_look_alike(a, b, member, id) or identical(one, other))
}

pub fn situation_gives_nothing_away(a: State, b: State, member: Str, id: Str) -> ProofOnly<Bool>
    fails nothing {
  claim result

  one = answer_of(() => play.situation_for(a, member, id))
  other = answer_of(() => play.situation_for(b, member, id))
  proof {
    if a.place_of(member, id) is some((first, seat))
        and b.place_of(member, id) is some((second, _))
        and worlds_look_alike(a, b, member, id) {
      situations_agree(first, second, seat)
      prove situation_in(first, seat) == some(one)
      prove situation_in(second, seat) == some(other)
    }
  }

  proof_only(not worlds_look_alike(a, b, member, id) or identical(one, other))
}

pub fn report_gives_nothing_away(a: State, b: State, member: Str, id: Str) -> ProofOnly<Bool>
    fails nothing {
  claim result

  one = answer_of(() => report.report_for(a, member, id))
  other = answer_of(() => report.report_for(b, member, id))
  spec is_over = a.place_of(member, id) is some((planned, _)) and planned.stage() is :over
  proof_only(is_over or not worlds_look_alike(a, b, member, id) or identical(one, other))
}

pub fn logbook_gives_nothing_away(
  a: State,
  b: State,
  member: Str,
  id: Str,
  from: Size,
) -> ProofOnly<Bool> fails nothing {
  claim result

  one = answer_of(() => journal.page_for(a, member, id, from))
  other = answer_of(() => journal.page_for(b, member, id, from))
  proof_only(not worlds_look_alike(a, b, member, id) or identical(one, other))
}

spec fn call_of(expedition: Expedition) -> Int? {
  expedition.game_if_started().map(it => Int(it.now))
}

// Every expedition is settled, as its type claims. This leaves out one that an older version saved,
// until its first change upgrades it.
spec fn is_current(state: State, member: Str, id: Str) -> Bool {
  (expedition, _) = state.place_of(member, id) else return true
  expedition.is_settled() and not expedition.needs_upgrade()
}

spec fn call_in(state: State, id: Str) -> Int? {
  expedition = state.row_of(id) else return none
  call_of(expedition)
}

// A move is refused in the same words in both worlds, or in neither. Its reply is the same too,
// unless it starts the game or ends a call, when there's something new to see.
pub fn move_gives_nothing_away(a: State, b: State, tx: Tx, id: Str, move: Move) -> ProofOnly<Bool>
    fails nothing {
  claim result

  member = tx.user_id
  var after_a = copy a, after_b = copy b

  // allow(lost-edit): only the proof reads it.
  one = answer_of(() => play.situation_after(edit after_a, tx, id, move))

  // allow(lost-edit): only the proof reads it.
  other = answer_of(() => play.situation_after(edit after_b, tx, id, move))
  spec is_new_call = one is :replied(_)
    and other is :replied(_)
    and (call_in(after_a, id) != call_in(a, id) or call_in(after_b, id) != call_in(b, id))
  spec were_alike =
    worlds_look_alike(a, b, member, id) and is_current(a, member, id) and is_current(b, member, id)
  proof {
    if were_alike
        and a.place_of(member, id) is some((first, seat))
        and b.place_of(member, id) is some((second, _)) {
      replies_agree(first, second, seat, move, tx.now)
      if after_move(first, seat, move) is some(played) and played.refusal is none {
        if after_a.row_of(id) is some(next_a) and after_b.row_of(id) is some(next_b) {
          prove situation_in(next_a, seat) == some(one)
          prove situation_in(next_b, seat) == some(other)
          prove next_a.game_if_started() is not none and next_b.game_if_started() is not none
          prove one is :replied(_) and other is :replied(_)
          prove is_new_call or show_the_same(next_a, next_b, seat)
        }
      }
    }
  }

  proof_only(not were_alike or is_new_call or identical(one, other))
}

// The watcher can't see the mover's team, and nor can anyone that they're in contact with. Base
// camp is out of reach of a team that's on its own, unless a team beside it is in contact.
spec fn is_out_of_reach(game: Game, mover: SeatNumber, watcher: SeatNumber) -> Bool {
  if mover == watcher or max(mover, watcher) > game.ropes.size { return false }
  if mover > 0 {
    return not news.is_in_view(game, station_of(watcher), game.ropes[mover - 1].team.altitude)
  }

  every rope in game.ropes {
    not rope.link.is_open or rope.team.altitude != game.ropes[watcher - 1].team.altitude
  }
}

// Nobody can tell what a player who's out of reach has done, unless it ends the call or the game.
// The exception is that base camp is shown who is ready.
pub proof fn unseen_move_leaves_no_trace(
  before: Expedition,
  mover: SeatNumber,
  move: Move,
  watcher: SeatNumber,
) {
  require before.is_settled(), watcher < before.players.size
  require before.game_if_started() is some(game) and is_out_of_reach(game, mover, watcher)
  require move is not :call_off, watcher != 0 or move is not :ready(_)
  claim if after_move(before, mover, move) is some(after)
      and call_of(after.expedition) == call_of(before) {
    look_alike(before, after.expedition, watcher)
      and every line in after.log.entries { line.0 != station_of(watcher) }
  }

  match move {
    :plan(_) | :fallback(_) | :pack(_) => team_move_leaves_no_trace(before, mover, move, watcher)
    :send(to, text, order) => message_leaves_no_trace(before, mover, to, text, order, watcher)
    :postpone(to, hours) => postponement_leaves_no_trace(before, mover, to, hours, watcher)
    :start | :call_off => prove leaves_no_trace(before, mover, :start, watcher)
    :ready(call) => prove leaves_no_trace(before, mover, :ready(call), watcher)
    :note(text) => prove leaves_no_trace(before, mover, :note(text), watcher)
    :listen_at(hours) => prove leaves_no_trace(before, mover, :listen_at(hours), watcher)
  }
}
