// The weather, which is the same all over the mountain and changes every six hours.
import json { Json }
import random
import ./clock { Hour }
import ./mountain { Seed }

// `speed` is how fast a team moves, and `signal` is the chance that a call gets through, both in
// percent. `exposure` is the fatigue of an hour out in it.
pub table Sky | speed: Int | signal: Int | exposure: Int {
  clear       | 100        | 100         | 0
  cloud       | 95         | 95          | 0
  snow        | 65         | 55          | 12
  storm       | 45         | 0           | 40
}

pub Sky is Json

pub const spell_hours = 6
const spell_count = 4 * (clock.max_days + 3) + 1
const forecast_spells = 8

// Each use of the seed has its own range of streams. The mountain has stream 0, and hazards have 2.
const weather_stream = 1
const forecast_streams = 1_000
const signal_streams = 10_000

pub data Weather { seed: Seed, spells: List<Sky> } where spells.size == spell_count

// The chance, in percent, that the next spell is one step better, or one step worse.
table drift(sky: Sky) -> (Int, Int) {
  :clear => (0, 18)
  :cloud => (33, 30)
  :snow  => (42, 30)
  :storm => (45, 0)
}

fn Sky.shifted(self, steps: Int) -> Sky { Sky.all[(Int(self) + steps).clamp(0, Sky.all.size - 1)] }

pub fn generate(seed: Seed) -> Weather {
  var rng = random.stream(seed, weather_stream), spells = List<Sky>(), sky = Sky.clear
  for _ in 0..spell_count {
    spells.push(sky)
    (better, worse) = drift(sky)
    roll = rng.below(100)
    if roll < better {
      sky = sky.shifted(-1)
    } else if roll < better + worse {
      sky = sky.shifted(1)
    }
  }

  Weather { seed, spells }
}

pub fn Weather.at(self, hour: Hour) -> Sky { @spells[hour / spell_hours] }

// The sky that's expected for six hours from `from`.
pub data Outlook { from: Hour, sky: Sky }

// Returns the two days from `now`. The present spell is right, and each one after it is likelier to
// be a step out.
pub fn Weather.forecast(self, now: Hour) -> List<Outlook> {
  var rng = random.stream(@seed, forecast_streams + now)
  List.filled_by(forecast_spells, ahead => {
    from = (now / spell_hours + ahead) * spell_hours
    miss = if rng.below(100) < 6 * ahead { 2 * rng.below(2) - 1 } else { 0 }
    Outlook { from, sky: @at(from).shifted(miss) }
  })
}

// Whether the air carries a signal between base camp and one team at this hour.
pub fn Weather.carries_signal(self, now: Hour, team: u8) -> Bool {
  claim if @at(now) is :storm { not result }
  claim if @at(now) is :clear { result }

  var rng = random.stream(@seed, signal_streams + 256 * now + team)
  rng.below(100) < @at(now).signal
}
