// When a call gets through, as a Game's claims say it.
import ../game { Game }

pub spec fn is_home(game: Game, number: Int) -> Bool {
  game.ropes[number].team.altitude == game.peak.altitude(:base)
}

// Whether the team has a battery in its pack, or at the camp where it stands.
pub spec fn has_battery(game: Game, number: Int) -> Bool {
  game.supplies.packs[number].batteries > 0
    or (game.peak.camp_at(game.ropes[number].team.altitude) is some(camp)
      and game.supplies.cache(camp).batteries > 0)
}

// Base camp's radio is on just if it listens, a team is away, and it had a battery.
pub spec fn powers_base_radio(before: Game, after: Game) -> Bool {
  after.base_radio.is_on
    == (after.base_radio.hours.has(after.now % 24)
      and before.supplies.cache(:base).batteries > 0
      and not every number in 0..after.ropes.size { is_home(after, number) })
}

// A team's radio is on only if the team listens, is away, and had a battery. If it listens and is
// away, it's off only when no battery is left, since a team at the same camp may take the last.
pub spec fn powers_radio(before: Game, after: Game, number: Int) -> Bool {
  radio = after.ropes[number].radio
  needs_power = radio.hours.has(after.now % 24) and not is_home(after, number)
  if radio.is_on {
    needs_power and has_battery(before, number)
  } else {
    not (needs_power and has_battery(after, number))
  }
}

// A call gets through just when both ends listen, and either the team is at base camp, or both
// radios are on, the team is out of the shadow, and the air carries a signal.
pub spec fn connects_when_it_should(game: Game, number: Int) -> Bool {
  (rope, hour, shadow) = (game.ropes[number], game.now % 24, game.peak.shadow)
  has_signal = (rope.team.altitude < shadow.from or rope.team.altitude > shadow.to)
    and u8.of(number) is some(team)
    and game.weather.carries_signal(game.now, team)

  rope.link.is_open
    == (game.base_radio.hours.has(hour)
      and rope.radio.hours.has(hour)
      and (is_home(game, number) or (game.base_radio.is_on and rope.radio.is_on and has_signal)))
}
