// How a team's climbers tire, recover and adjust to thin air.
import json { Json }
import ./mountain { Altitude, Camp, Terrain }
import ./weather { Sky }

const max_fatigue = 1_000

pub type Fatigue = Int where 0 <= it <= max_fatigue

// `speed` is in percent, and `effort` is the fatigue of an hour's climbing.
pub table Pace | speed: Int | effort: Int {
  steady       | 100        | 18
  fast         | 130        | 36
}

pub Pace is Json

pub data Body {
  adjusted_to: Altitude,  // Up to here, the air does no harm.
  fatigue: Fatigue = 0,
  is_hungry: Bool = false,  // Its last meal was short, so resting does it no good.
  is_spent: Bool = false,   // Its fatigue once reached the limit, and it won't climb again.
}

pub type Activity = resting(Camp) | climbing(Pace) | descending

// The fatigue that an hour's rest takes away.
table recovery(camp: Camp) -> Int {
  :base   => 20
  :camp_1 => 14
  :camp_2 => 11
  else    => 7
}

pub fn Body.fatigue_percent(self) -> Int { 100 * @fatigue / max_fatigue }

// How far this altitude is above what the climbers are used to.
fn Body.shortfall(self, altitude: Altitude) -> Int { max(altitude - @adjusted_to, 0) }

// The meters that an hour's climbing gains.
pub fn Body.climb_rate(
  self,
  altitude: Altitude,
  terrain: Terrain,
  sky: Sky,
  pace: Pace,
  load_kg: Int,
) -> Int {
  percents = [
    sky.speed,
    pace.speed,
    100 - load_kg,
    100 - @fatigue_percent() / 2,
    100 - min(@shortfall(altitude) / 30, 60),
  ]

  var rate = terrain.climb_rate
  for percent in percents { rate = rate * percent / 100 }
  max(rate, 1)
}

// The meters that an hour's descent loses. Nothing stops a team from going down.
pub fn Body.descent_rate(self, sky: Sky) -> Int {
  claim result > 0

  (if @is_spent { 200 } else { 400 }) * sky.speed / 100
}

pub fn Body.spend_hour(
  edit self,
  activity: Activity,
  altitude: Altitude,
  sky: Sky,
  is_dark: Bool,
  load_kg: Int,
) {
  exposure = sky.exposure + if is_dark { 12 } else { 0 }
  effort = match activity {
    :resting(camp) => if @is_hungry { 0 } else { -recovery(camp) }
    :climbing(pace) => pace.effort + load_kg / 3 + exposure
    :descending => 6 + exposure
  }

  shortfall = @shortfall(altitude)
  @tire(effort + max(shortfall - 400, 0) / 22)
  @adjusted_to += min(shortfall.ceil_div(24), 16)
}

// A meal is one food, and fuel to melt snow with: one, or two above camp 1.
pub fn Body.eat(edit self, has_food: Bool, has_fuel: Bool) {
  @is_hungry = not (has_food and has_fuel)
  if not has_food { @tire(160) }
  if not has_fuel { @tire(160) }
}

pub fn Body.exhaust(edit self) { @tire(max_fatigue) }

fn Body.tire(edit self, amount: Int) {
  @fatigue = (@fatigue + amount).clamp(0, max_fatigue)
  if @fatigue == max_fatigue { @is_spent = true }
}
