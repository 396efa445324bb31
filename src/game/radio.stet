// Radios, and the link between base camp and one team.
import server/store
import ./clock { Hour, HourOfDay }

pub type ListenHours = List<HourOfDay> where it.size <= 4, "must have at most 4 hours"

pub data Radio {
  hours: ListenHours,   // the calls that its player listens to
  is_on: Bool = false,  // A battery was spent on the present call.
}

pub fn Radio.listens_at(self, now: Hour) -> Bool { @hours.has(now % 24) }

pub type Link { pub readonly is_open: Bool = false }
pub Link is store.Row

pub fn Link.new() -> Link { Link {} }

pub fn Link.set_open(edit self, is_open: Bool) { @is_open = is_open }
