// The steps of a postponement, in a form that claims can name. To a proof, each is none if it
// doesn't return.
part of expedition

import /src/specs/moves { Played }

// A postponement has gone to the team, unless base camp could tell that it would move nothing. One
// that gets through takes back the leader's "ready".
pub spec fn has_postponed(
  before: Expedition,
  after: Expedition,
  number: TeamNumber,
  hours: ExtraHours,
) -> Bool {
  game = before.game else return false
  next = after.game else return false
  rope = game.ropes.get(number) else return false
  if not views.expects_time_to_move(game, number) { return identical(after, before) }
  views.carries(game, next, number, radio.postponement(number, game.now, hours))
    and after == Expedition { ..before, game: next, players: after.players }
    and after.players.size == before.players.size
    and every at, was in before.players {
      has_heard = at == number + 1 and rope.link.is_open
      after.players[at] == Player { ..was, is_ready: was.is_ready and not has_heard }
    }
}

pub fn with_postponement_accepted(
  before: Expedition,
  log: Log,
  seat: SeatNumber,
  to: Text?,
) -> (Played, List<TeamNumber>)? {
  var next = copy before
  teams = next.accept_postponement(seat, to) catch refusal {
    return (Played { expedition: before, log, refusal }, [])
  }

  (Played { expedition: next, log, refusal: none }, teams)
}

pub fn with_team_postponed(played: Played, number: TeamNumber, hours: ExtraHours) -> Played? {
  var next = copy played
  next.expedition.postpone_team(number, hours, edit next.log) catch refusal {
    return Played { ..played, refusal }
  }

  next
}

// Each of the teams has its turn, as far as the first refusal.
pub spec fn with_teams_postponed(
  played: Played,
  teams: [TeamNumber],
  hours: ExtraHours,
) -> Played? {
  if teams.is_empty() or played.refusal is not none { return played }
  next = with_team_postponed(played, teams[0], hours) else return none
  with_teams_postponed(next, teams[1..], hours)
}

pub spec fn after_postponing(
  before: Expedition,
  log: Log,
  seat: SeatNumber,
  to: Text?,
  hours: ExtraHours,
) -> Played? {
  (accepted, teams) = with_postponement_accepted(before, log, seat, to) else return none
  with_teams_postponed(accepted, teams, hours)
}
