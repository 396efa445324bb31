// What an hour does to each team, and what holds partway through one, for `Game.pass_hour`.
import ../game { Game }
import ../logbook { Log }
import ../mountain { Camp }
import ../rope { Rope }
import ../team { Team }
import ./dangers { is_caught_just_in_danger, notes_new_catches }
import ./lines { adds_only_own_news }
import ./stock

// The team keeps every rule of moving, in the hour that begins with `game`.
pub spec fn moves_by_the_rules(game: Game, before: Rope, after: Rope) -> Bool {
  (peak, now, warnings) = (game.peak, game.now, before.knowledge.warnings)
  team.keeps_turn_around(before.team, after.team, peak, now)
    and team.climbs_only_as_ordered(before.team, after.team, peak)
    and team.follows_fallback(before.team, after.team, peak)
    and team.heads_for_its_limit(before.team, after.team, peak, game.weather.at(now), now, warnings)
    and team.summits_only_at_the_top(before.team, after.team, peak)
}

// The first few teams have moved to `altitudes` and left their drops. The rest are still to move.
pub spec fn have_moved(before: Game, game: Game, altitudes: [Int]) -> Bool {
  (was, stores) = (before.supplies, game.supplies)
  (every done in 0..altitudes.size { altitudes[done] == game.ropes[done].team.altitude })
    and stock.shows_drops(before, stores, altitudes)
    and stock.is_never_picked_up(was, stores)
    and stores.used == was.used
    and (every camp: Camp {
      stores.cache(camp) == was.cache(camp) or any done in 0..altitudes.size {
        game.ropes[done].team.altitude == game.peak.altitude(camp)
      }
    })
    and every next in altitudes.size..game.ropes.size { stores.packs[next] == was.packs[next] }
}

// Since they moved, nothing has changed about the teams but their bodies, and what has caught them.
pub spec fn stay_put(moved: [Rope], ropes: [Rope]) -> Bool {
  every at, was in moved {
    (body, caught_by) = (ropes[at].team.body, ropes[at].caught_by)
    ropes[at] == Rope { ..was, team: Team { ..was.team, body }, caught_by }
  }
}

// The first `count` teams have had their meal, if the hour ends with one.
pub spec fn have_eaten(before: Game, game: Game, altitudes: [Int], count: Int) -> Bool {
  (was, stores) = (before.supplies, game.supplies)
  stock.shows_drops_and_meals(before, stores, altitudes, count)
    and stock.is_never_picked_up(was, stores)
    and stock.uses_only_meals(was, stores, count, before.now, before.now + 1)
    and if (before.now + 1) % 24 is 4 | 20 {
      every done in 0..count { stock.goes_short_only_when_out(game, done) }
    }
}

// The first `count` teams have met any avalanche, and they alone have new lines in their logbooks.
pub spec fn have_noted_the_hour(before: Game, game: Game, was: Log, log: Log, count: Int) -> Bool {
  adds_only_own_news(game, before.now + 1, was, log)
    and (every at in was.entries.size..log.entries.size {
      log.entries[at].0 is :team(done) and done < count
    })
    and (every done in 0..count {
      is_caught_just_in_danger(before, before.ropes[done], game.ropes[done])
    })
    and notes_new_catches(before, game, was, log)
}
