// The mountain: one route from base camp to the summit, by way of three camps. A position on it is
// just an altitude.
import json { Json }
import random

// The same seed gives the same mountain and the same weather. JavaScript can read any of these.
pub type Seed = Int where 0 <= it <= max_seed

pub const max_seed = 999_999_999_999_999

pub type Altitude = Int where 0 <= it <= 9_000  // in meters

pub table Place | title: Str {
  base          | "base camp"
  camp_1        | "camp 1"
  camp_2        | "camp 2"
  camp_3        | "camp 3"
  summit        | "the summit"
}

pub Place is Json

// A place with tents, where a team can rest and supplies can be left.
pub type Camp = Place where it is not :summit, "must be a camp"

pub const camps: List<Camp> = [:base, :camp_1, :camp_2, :camp_3]

// `climb_rate` is the meters that a fresh team with empty packs gains in an hour.
pub table Terrain | climb_rate: Int {
  glacier         | 200
  snow_slope      | 180
  ridge           | 165
  icefall         | 150
  couloir         | 150
  rock_band       | 135
}

pub Terrain is Json

// A stretch of the route from which base camp's radio can't be heard.
pub data Shadow is Json { from: Altitude, to: Altitude }

pub data Mountain {
  name: Text,
  altitudes: [Altitude; 5],  // of each Place
  terrain: [Terrain; 4],     // above each Camp
  shadow: Shadow,
} where altitudes[0] < altitudes[1] < altitudes[2] < altitudes[3] < altitudes[4]

const first_names: List<Text> = [
  "Kang", "Chomo", "Nanga", "Dorje", "Shisha", "Lang", "Tashi", "Yala",
]

const last_names: List<Text> = ["Ri", "Kangri", "Himal", "Tse", "Sar", "Parbat"]

pub fn generate(seed: Seed) -> Mountain {
  var rng = random.stream(seed, 0)
  first_name = first_names[rng.below(first_names.size)]
  name = "{first_name} {last_names[rng.below(last_names.size)]}"

  var altitudes: [Altitude; 5] = [4_600 + 10 * rng.below(41); 5]
  for leg in 0..4 {
    altitudes[leg + 1] = altitudes[leg] + 550 + 10 * rng.below(21)
  }

  low: [Terrain; 3] = [:glacier, :icefall, :snow_slope]
  high: [Terrain; 4] = [:snow_slope, :ridge, :couloir, :rock_band]
  terrain = [low[rng.below(3)], low[rng.below(3)], high[rng.below(4)], high[rng.below(4)]]

  // The shadow lies on one of the upper legs, and on some mountains takes in the camp above it.
  leg = 1 + rng.below(3)
  from = altitudes[leg] + 100 + 10 * rng.below(31)
  shadow = Shadow { from, to: min(from + 400, altitudes[4]) }
  Mountain { name, altitudes, terrain, shadow }
}

pub fn Mountain.altitude(self, place: Place) -> Altitude { @altitudes[Int(place)] }

// The camp at this altitude, or else the nearest one below it.
pub fn Mountain.camp_below(self, altitude: Altitude) -> Camp {
  claim result is :base or @altitude(result) <= altitude
  claim every camp: Camp {
    @altitude(camp) > altitude or @altitude(camp) <= @altitude(result)
  }

  if altitude >= @altitude(:camp_3) { return :camp_3 }
  if altitude >= @altitude(:camp_2) { return :camp_2 }
  if altitude >= @altitude(:camp_1) { :camp_1 } else { :base }
}

pub fn Mountain.camp_at(self, altitude: Altitude) -> Camp? {
  claim every camp: Camp { (result == some(camp)) == (@altitude(camp) == altitude) }

  camp = @camp_below(altitude)
  if @altitude(camp) == altitude { camp } else { none }
}

// Whether there's a camp at `altitude`, and a move from `start` to `end` goes through it.
pub fn Mountain.is_camp_between(self, altitude: Altitude, start: Altitude, end: Altitude) -> Bool {
  min(start, end) < altitude < max(start, end) and @camp_at(altitude) is not none
}

pub table place_above(camp: Camp) -> Place {
  :base   => :camp_1
  :camp_1 => :camp_2
  :camp_2 => :camp_3
  else    => :summit
}

pub fn Mountain.terrain_above(self, camp: Camp) -> Terrain { @terrain[Int(camp)] }

pub fn Mountain.is_in_shadow(self, altitude: Altitude) -> Bool {
  @shadow.from <= altitude <= @shadow.to
}

// Such as "camp 1", or "5420 m, above camp 1".
pub fn Mountain.describe(self, altitude: Altitude) -> Text {
  if altitude == @altitude(:summit) { return Place.summit.title }
  if @camp_at(altitude) is some(camp) { return camp.title }
  "{altitude} m, above {@camp_below(altitude).title}"
}
