// Who is warned of a hazard, and who is caught by one, as a Game's claims say it.
import ../game { Game }
import ../hazard { Hazard }
import ../logbook { Log }
import ../mountain { Mountain }
import ../radio
import ../rope { Rope }

// Base camp, and each team that's in contact, has just the warnings that have been given by now and
// haven't ended.
pub spec fn net_has_due_warnings(game: Game) -> Bool {
  game.base_knowledge.warnings == game.hazards.filter(it => it.warned <= game.now < it.until)
    and every rope in game.ropes {
      not rope.link.is_open or rope.knowledge.warnings == game.base_knowledge.warnings
    }
}

// The hour is dangerous, and the move and the stretch have some of their length in common.
pub spec fn moves_in_danger(
  hazard: Hazard,
  peak: Mountain,
  hour: Int,
  start: Int,
  end: Int,
) -> Bool {
  (foot, top) = (peak.altitudes[Int(hazard.above)], peak.altitudes[Int(hazard.above) + 1])
  hazard.from <= hour < hazard.until and max(min(start, end), foot) < min(max(start, end), top)
}

// The team is caught by just the hazards that it moves through, and each of those exhausts it.
pub spec fn is_caught_just_in_danger(game: Game, before: Rope, after: Rope) -> Bool {
  every hazard: Hazard {
    is_hit = game.hazards.has(hazard)
      and moves_in_danger(hazard, game.peak, game.now, before.team.altitude, after.team.altitude)
    after.caught_by.has(hazard) == (before.caught_by.has(hazard) or is_hit)
      and (not is_hit or (after.team.body.is_spent and after.team.body.fatigue_percent() == 100))
  }
}

// A team's logbook gets a line for just those hazards that have caught it for the first time.
pub spec fn notes_new_catches(before: Game, after: Game, was: Log, log: Log) -> Bool {
  every number: radio.TeamNumber {
    every hazard: Hazard {
      is_new = after.ropes.get(number) is some(rope)
        and before.ropes.get(number) is some(earlier)
        and rope.caught_by.has(hazard)
        and not earlier.caught_by.has(hazard)
      logbook.has_catch_since(log, was.entries.size, :team(number), hazard) == is_new
    }
  }
}
