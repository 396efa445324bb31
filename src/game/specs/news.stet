// How a player comes to know things, as a Game's claims say it. Base camp and the teams
// whose links are open make up the net, and every other team is on its own.
import ../game { Game }
import ../knowledge { CacheSighting, Knowledge, TeamSighting }
import ../mountain { Camp }
import ../radio { Station }
import ../team { Team }

// It has one sighting of each team and each camp, and none is from the future.
pub spec fn is_sound(known: Knowledge, teams: Int, now: Int) -> Bool {
  known.teams.size == teams
    and known.caches.size == 4
    and (every sighting in known.teams { sighting.at <= now })
    and every sighting in known.caches { sighting.at <= now }
}

pub spec fn team_now(game: Game, number: Int) -> TeamSighting {
  TeamSighting { at: game.now, team: game.ropes[number].team, pack: game.supplies.packs[number] }
}

pub spec fn cache_now(game: Game, camp: Camp) -> CacheSighting {
  CacheSighting { at: game.now, stock: game.supplies.cache(camp) }
}

// `after` has the present truth about the teams and the cache at `spot`, and is otherwise `before`.
pub spec fn sees_from(game: Game, spot: Int, before: Knowledge, after: Knowledge) -> Bool {
  after.forecast == before.forecast
    and after.warnings == before.warnings
    and (every number in 0..game.ropes.size {
      is_here = game.ropes[number].team.altitude == spot
      after.teams[number] == if is_here { team_now(game, number) } else { before.teams[number] }
    })
    and every camp: Camp {
      is_here = game.peak.altitude(camp) == spot
      after.cache(camp) == if is_here { cache_now(game, camp) } else { before.cache(camp) }
    }
}

// Whether base camp, or one of the first `teams` teams that's on the net, is at `spot`.
pub spec fn is_seen_by_net(game: Game, teams: Int, spot: Int) -> Bool {
  spot == game.peak.altitude(:base) or any number in 0..teams {
    game.ropes[number].link.is_open and game.ropes[number].team.altitude == spot
  }
}

// `pooled` has the present truth about whatever someone on the net can see. Of everything else, it
// has the newest sighting that any of them had in `before`. Only the first `teams` teams count.
pub spec fn pools_news(before: Game, game: Game, teams: Int, pooled: Knowledge) -> Bool {
  (every number in 0..game.ropes.size {
    (known, at_base) = (pooled.teams[number], before.base_knowledge.teams[number])
    if is_seen_by_net(game, teams, game.ropes[number].team.altitude) {
      known == team_now(game, number)
    } else {
      known.recency() >= at_base.recency()
        and (every teller in 0..teams {
          not game.ropes[teller].link.is_open
            or known.recency() >= before.ropes[teller].knowledge.teams[number].recency()
        })
        and (known == at_base or any teller in 0..teams {
          game.ropes[teller].link.is_open
            and known == before.ropes[teller].knowledge.teams[number]
            and known.recency() > at_base.recency()
        })
    }
  })
    and every camp: Camp {
      (known, at_base) = (pooled.cache(camp), before.base_knowledge.cache(camp))
      if is_seen_by_net(game, teams, game.peak.altitude(camp)) {
        known == cache_now(game, camp)
      } else {
        known.recency() >= at_base.recency()
          and (every teller in 0..teams {
            not game.ropes[teller].link.is_open
              or known.recency() >= before.ropes[teller].knowledge.cache(camp).recency()
          })
          and (known == at_base or any teller in 0..teams {
            game.ropes[teller].link.is_open
              and known == before.ropes[teller].knowledge.cache(camp)
              and known.recency() > at_base.recency()
          })
      }
    }
}

// A team on its own learns just what's at its own spot, and everyone on the net learns just what
// they have between them.
pub spec fn looks_and_shares(before: Game, after: Game) -> Bool {
  opaque
  after.ropes.size == before.ropes.size
    and pools_news(before, after, after.ropes.size, after.base_knowledge)
    and every number in 0..after.ropes.size {
      rope = after.ropes[number]
      if rope.link.is_open {
        rope.knowledge == after.base_knowledge
      } else {
        sees_from(after, rope.team.altitude, before.ropes[number].knowledge, rope.knowledge)
      }
    }
}

// Whether there's a camp at `spot`, and the team was on its other side an hour ago.
spec fn has_passed(game: Game, hour_ago: [Team], number: Int, spot: Int) -> Bool {
  (start, end) = (hour_ago[number].altitude, game.ropes[number].team.altitude)
  (end < spot < start or start < spot < end) and any camp: Camp { game.peak.altitude(camp) == spot }
}

// `after` is `before`, with the present truth about each camp that the team has passed, the teams
// in those, and the teams that have passed its own camp.
pub spec fn sees_in_passing(
  game: Game,
  hour_ago: [Team],
  own: Int,
  before: Knowledge,
  after: Knowledge,
) -> Bool {
  after.forecast == before.forecast
    and after.warnings == before.warnings
    and (every other in 0..game.ropes.size {
      have_met = has_passed(game, hour_ago, own, game.ropes[other].team.altitude)
        or has_passed(game, hour_ago, other, game.ropes[own].team.altitude)
      seen = TeamSighting { ..team_now(game, other), in_passing: true }
      after.teams[other] == if have_met { seen } else { before.teams[other] }
    })
    and every camp: Camp {
      is_passed = has_passed(game, hour_ago, own, game.peak.altitude(camp))
      seen = CacheSighting { ..cache_now(game, camp), in_passing: true }
      after.cache(camp) == if is_passed { seen } else { before.cache(camp) }
    }
}

// In an hour, each player learns just what's at the spot where they end it, and what they've passed
// or been passed by in a camp. All of that is as the hour ends, and nobody is told anything.
pub spec fn sees_all_on_the_way(before: Game, hour_ago: [Team], after: Game) -> Bool {
  opaque
  after.ropes.size == before.ropes.size
    and hour_ago.size == after.ropes.size
    and sees_from(after, after.peak.altitude(:base), before.base_knowledge, after.base_knowledge)
    and every own in 0..after.ropes.size {
      (knew, known) = (before.ropes[own].knowledge, after.ropes[own].knowledge)
      here = after.ropes[own].team.altitude
      (known.forecast, known.warnings) == (knew.forecast, knew.warnings)
        and (every other in 0..after.ropes.size {
          there = after.ropes[other].team.altitude
          is_seen = there == here
            or has_passed(after, hour_ago, own, there)
            or has_passed(after, hour_ago, other, here)
          seen = TeamSighting { ..team_now(after, other), in_passing: there != here }
          known.teams[other] == if is_seen { seen } else { knew.teams[other] }
        })
        and every camp: Camp {
          there = after.peak.altitude(camp)
          is_seen = there == here or has_passed(after, hour_ago, own, there)
          seen = CacheSighting { ..cache_now(after, camp), in_passing: there != here }
          known.cache(camp) == if is_seen { seen } else { knew.cache(camp) }
        }
    }
}

pub spec fn has_no_news(before: Game, after: Game) -> Bool {
  after.base_knowledge == before.base_knowledge
    and after.ropes.size == before.ropes.size
    and every number in 0..after.ropes.size {
      after.ropes[number].knowledge == before.ropes[number].knowledge
    }
}

pub spec fn known_by(game: Game, station: Station) -> Knowledge {
  if station is :team(number) and number < game.ropes.size {
    game.ropes[number].knowledge
  } else {
    game.base_knowledge
  }
}

// Whether the player, or someone who's in contact with them, is at `spot`.
pub spec fn is_in_view(game: Game, station: Station, spot: Int) -> Bool {
  if station is :team(number) and game.ropes.get(number) is some(rope) and not rope.link.is_open {
    spot == rope.team.altitude
  } else {
    is_seen_by_net(game, game.ropes.size, spot)
  }
}

// The player has the present truth about all that's in view, and of the rest, what's in `before`.
pub spec fn has_seen_changes(game: Game, station: Station, before: Knowledge) -> Bool {
  known = known_by(game, station)
  known.forecast == before.forecast
    and known.warnings == before.warnings
    and (every number in 0..game.ropes.size {
      is_seen = is_in_view(game, station, game.ropes[number].team.altitude)
      known.teams[number] == if is_seen { team_now(game, number) } else { before.teams[number] }
    })
    and every camp: Camp {
      is_seen = is_in_view(game, station, game.peak.altitude(camp))
      known.cache(camp) == if is_seen { cache_now(game, camp) } else { before.cache(camp) }
    }
}

// Nothing is left to pass over an open link, and nobody is behind on what's in view.
pub spec fn is_settled(game: Game) -> Bool {
  opaque
  (every rope in game.ropes {
    not rope.link.is_open
      or (rope.link.waiting.is_empty() and rope.knowledge == game.base_knowledge)
  }) and every station: Station { has_seen_changes(game, station, known_by(game, station)) }
}

pub spec fn teams_have_same_warnings(a: Game, b: Game) -> Bool {
  a.ropes.size == b.ropes.size and every number in 0..a.ropes.size {
    a.ropes[number].knowledge.warnings == b.ropes[number].knowledge.warnings
  }
}

pub spec fn shows_only_changes_in_view(before: Game, after: Game) -> Bool {
  opaque
  (every station: Station { has_seen_changes(after, station, known_by(before, station)) })
    and teams_have_same_warnings(before, after)
}

// With the clock and the links as they were, nothing is newer than what the net already had.
pub proof fn settles_again(before: Game, after: Game) {
  require looks_and_shares(before, after), after.now == before.now, after.peak == before.peak
  require after.ropes.size == before.ropes.size
  require after.base_knowledge.forecast == before.base_knowledge.forecast
  require after.base_knowledge.warnings == before.base_knowledge.warnings
  require every number, was in before.ropes {
    after.ropes[number].link == was.link and after.ropes[number].team.altitude == was.team.altitude
  }

  claim if is_settled(before) {
    is_settled(after) and shows_only_changes_in_view(before, after)
  }
}
