// Avalanche hazards, each of which makes one stretch of the route dangerous for a time.
import ./clock { Hour, Schedule }
import ./mountain { Camp }

pub const max_hazards = 12

// The stretch runs from the camp `above` up to the next place. It's dangerous in each hour that
// begins at or after `from`, and before `until`.
pub data Hazard { above: Camp, warned: Hour, from: Hour, until: Hour }

pub fn Hazard.fits(self, schedule: Schedule) -> Bool {
  @warned <= @from < @until <= schedule.last_call()
}

// Every list of hazards or warnings that a player sees is in this order.
pub fn in_order(hazards: [Hazard]) -> List<Hazard> {
  hazards.sorted_by(it => (it.from, Int(it.above)))
}
