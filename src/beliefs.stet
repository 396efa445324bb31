// Sets what one player knew at a call beside what was true.
import ./game/clock { Hour, Time, time_of }
import ./game/game { Game }
import ./game/knowledge { Knowledge, Snapshot }
import ./game/team { Team }
import ./journal { describe_order }
import ./game/mountain
import ./game/weather

pub data Belief {
  about: Text,
  believed: Text,
  as_of: Time?,  // when it was seen, unless it's a forecast or a warning
  actual: Text,
  was_right: Bool,
}

fn belief(about: Str, as_of: Hour?, believed: Str, actual: Str) -> Belief {
  Belief {
    about,
    believed,
    as_of: as_of.map(hour => time_of(hour)),
    actual,
    was_right: believed == actual,
  }
}

// This is coarse, so that a belief isn't called wrong over a point or two of fatigue.
fn condition_of(team: Team) -> Text {
  if team.body.is_spent { return "exhausted" }
  percent = team.body.fatigue_percent()
  strength = if percent < 30 { "fresh" } else if percent < 65 { "tired" } else { "very tired" }
  if team.body.is_hungry { "{strength} and hungry" } else { strength }
}

fn order_of(team: Team) -> Text { describe_order(team.order else return "none") }

fn summit_of(team: Team) -> Text {
  if team.has_summited { "reached" } else { "not reached" }
}

pub fn compare(game: Game, known: Knowledge, truth: Snapshot) -> List<Belief> {
  var beliefs = List<Belief>()
  for number, seen in known.teams {
    (name, real) = (game.ropes[number].name, truth.teams[number])
    for (about, believed, actual) in [
      ("position", game.peak.describe(seen.team.altitude), game.peak.describe(real.team.altitude)),
      ("condition", condition_of(seen.team), condition_of(real.team)),
      ("pack", seen.pack.describe(), real.pack.describe()),
      ("order", order_of(seen.team), order_of(real.team)),
    ] {
      beliefs.push(belief("{name}'s {about}", seen.at, believed, actual))
    }

    if real.team.has_summited {
      beliefs.push(belief("{name}'s summit", seen.at, summit_of(seen.team), summit_of(real.team)))
    }
  }

  for camp in mountain.camps {
    (seen, real) = (known.cache(camp), truth.caches[Int(camp)])
    beliefs.push(belief("stock at {camp.title}", seen.at, seen.stock.describe(), real.describe()))
  }

  // No forecast covers a spell that begins after the last call, so nobody is held to one.
  next_spell = (truth.at / weather.spell_hours + 1) * weather.spell_hours
  last_call = game.schedule.last_call()
  if next_spell <= last_call {
    expected = known.shown_forecast(truth.at, last_call).first_where(it => it.from == next_spell)
    actual = game.weather.at(next_spell).name
    beliefs.push(
      belief("weather in six hours", none, expected?.sky.name else "no forecast", actual)
    )
  }

  at_base = truth.minds[0].knowledge
  for warning in at_base.warnings {
    believed = if known.warnings.has(warning) { "warned" } else { "no warning" }
    beliefs.push(belief("avalanches {warning.describe()}", none, believed, "warned"))
  }

  beliefs
}
