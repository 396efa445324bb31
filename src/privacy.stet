// Proves that a reply tells a member only what they may know, by making the same request in two
// worlds that look alike to them. Nothing calls this code.
import error
import ./expedition { Expedition, SeatNumber, station_of }
import ./game/mountain
import ./game/specs/views
import ./lobby { Briefing }
import ./play
import ./report { Report }
import ./state { State }
import ./journal

// All that the player in one seat may know of an expedition. That leaves out the seed, and for a
// leader, the invitation and who else is ready.
spec fn look_alike(a: Expedition, b: Expedition, seat: SeatNumber) -> Bool {
  a.name == b.name
    and a.settings.setup.schedule == b.settings.setup.schedule
    and mountain.generate(a.settings.setup.seed) == mountain.generate(b.settings.setup.seed)
    and a.settings.seconds_per_call == b.settings.seconds_per_call
    and a.deadline == b.deadline
    and a.players.map(it => it.name) == b.players.map(it => it.name)
    and seat < a.players.size
    and a.players[seat] == b.players[seat]
    and (seat != 0 or (a.invitation == b.invitation and a.waiting_for() == b.waiting_for()))
    and match (a.game_if_started(), b.game_if_started()) {
      (some(one), some(other)) => views.look_alike(one, other, station_of(seat))
      (none, none) => true
      else => false
    }
}

// To a stranger, any two worlds look alike, even if the expedition exists in only one of them.
spec fn worlds_look_alike(a: State, b: State, member: Str, id: Str) -> Bool {
  match (a.place_of(member, id), b.place_of(member, id)) {
    (some((one, seat)), some((other, other_seat))) =>
      seat == other_seat and look_alike(one, other, seat) and a.has_same_logbook(b, id, seat)
    (none, none) => true
    else => false
  }
}

type Outcome<T> = replied(T) | refused(error.Error)

fn outcome<T>(reply: fn() -> T fails error.Error) -> Outcome<T> {
  :replied(reply() catch refusal { return :refused(refusal) })
}

pub fn briefing_gives_nothing_away(a: State, b: State, member: Str, id: Str) -> ProofOnly<Bool>
    fails nothing {
  claim result

  one = outcome(() => lobby.briefing_for(a, member, id))
  other = outcome(() => lobby.briefing_for(b, member, id))
  proof_only(not worlds_look_alike(a, b, member, id) or identical(one, other))
}

pub fn situation_gives_nothing_away(a: State, b: State, member: Str, id: Str) -> ProofOnly<Bool>
    fails nothing {
  claim result

  one = outcome(() => play.situation_for(a, member, id))
  other = outcome(() => play.situation_for(b, member, id))
  proof_only(not worlds_look_alike(a, b, member, id) or identical(one, other))
}

pub fn report_gives_nothing_away(a: State, b: State, member: Str, id: Str) -> ProofOnly<Bool>
    fails nothing {
  claim result

  one = outcome(() => report.report_for(a, member, id))
  other = outcome(() => report.report_for(b, member, id))
  spec is_over = a.place_of(member, id) is some((planned, _)) and planned.stage() is :over
  proof_only(is_over or not worlds_look_alike(a, b, member, id) or identical(one, other))
}

pub fn logbook_gives_nothing_away(
  a: State,
  b: State,
  member: Str,
  id: Str,
  from: Size,
) -> ProofOnly<Bool> fails nothing {
  claim result

  one = outcome(() => journal.page_for(a, member, id, from))
  other = outcome(() => journal.page_for(b, member, id, from))
  proof_only(not worlds_look_alike(a, b, member, id) or identical(one, other))
}
