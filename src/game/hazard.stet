// Avalanche hazards, each of which makes one stretch of the route dangerous for a time.
import random
import ./clock { Hour, Schedule }
import ./mountain { Altitude, Camp, Mountain, Seed }

pub const max_hazards = 12

// Even with one call a day, this leaves room for the earliest warning and the longest danger.
pub const min_days_to_draw = 4

const hours_heeded_ahead = 12
const hazard_stream = 2  // weather.stet lists the seed's other streams.

// The stretch runs from the camp `above` up to the next place. It's dangerous in each hour that
// begins at or after `from`, and before `until`.
pub data Hazard { above: Camp, warned: Hour, from: Hour, until: Hour }

pub fn Hazard.fits(self, schedule: Schedule) -> Bool {
  @warned <= @from < @until <= schedule.last_call()
}

// Whether base camp has the warning, if there's a call at this hour.
pub fn Hazard.is_announced(self, now: Hour) -> Bool { @warned <= now < @until }

// Whether a team that has heard the warning stays in the camp below, in the hour that begins at
// `now`.
pub fn Hazard.is_heeded(self, now: Hour) -> Bool { @from - hours_heeded_ahead <= now < @until }

// Whether it catches a team that moves from `start` to `end` in the hour that begins at `now`. The
// places at the ends of the stretch aren't part of it.
pub fn Hazard.catches(self, peak: Mountain, now: Hour, start: Altitude, end: Altitude) -> Bool {
  @from <= now < @until
    and max(start, end) > peak.altitude(@above)
    and min(start, end) < peak.altitude(mountain.place_above(@above))
}

// Such as "above camp 1 from day 2, 05:00 until day 2, 10:00".
pub fn Hazard.describe(self) -> Text {
  "above {@above.title} from {clock.describe(@from)} until {clock.describe(@until)}"
}

// Every list of hazards or warnings that a player sees is in this order.
pub fn in_order(hazards: [Hazard]) -> List<Hazard> {
  hazards.sorted_by(it => (it.from, Int(it.above)))
}

pub fn draw(seed: Seed, schedule: Schedule, count: Size) -> List<Hazard> {
  require count == 0 or schedule.days >= min_days_to_draw

  var rng = random.stream(seed, hazard_stream)
  List.filled_by(count, _ => {
    above = mountain.camps[rng.below(mountain.camps.size)]
    (notice, length) = (24 + rng.below(13), 12 + rng.below(13))
    spare_hours = schedule.last_call() - schedule.first_call() - notice - length
    warned = schedule.first_call() + rng.below(spare_hours + 1)
    Hazard { above, warned, from: warned + notice, until: warned + notice + length }
  })
}
