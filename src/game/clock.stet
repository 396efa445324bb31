// The game's time, which moves in whole hours and has nothing to do with the real clock.
import json { Json }

pub const max_days = 30

// Hours since the midnight that begins day 1. A forecast looks a little past the last day.
pub type Hour = Int where 0 <= it <= 24 * (max_days + 3)

pub type HourOfDay = Int where 0 <= it <= 23
pub type Day = Int where 1 <= it <= max_days

// An Hour, as players write it.
pub data Time is Json { day: Day, hour: HourOfDay }

pub fn Time.to_hour(self) -> Hour { 24 * (@day - 1) + @hour }

pub fn time_of(hour: Hour) -> Time { Time { day: hour / 24 + 1, hour: hour % 24 } }

// Such as "day 2, 06:00".
pub fn describe(hour: Hour) -> Text { "day {hour / 24 + 1}, {(hour % 24).zero_pad(2)}:00" }

pub type CallHours = List<HourOfDay>
  where 1 <= it.size <= 4 and (every at in 1..it.size { it[at - 1] < it[at] }),
    "must have 1 to 4 different hours, in order"

// How long an expedition has, and when its radio calls are. It begins at the first call of day 1,
// and ends by the last call of its last day.
pub data Schedule { days: Day, calls: CallHours }

pub fn Schedule.is_call(self, hour: Hour) -> Bool { @calls.has(hour % 24) }

pub fn Schedule.first_call(self) -> Hour { @calls[0] }

pub fn Schedule.last_call(self) -> Hour { 24 * (@days - 1) + @calls[@calls.size - 1] }

// Returns none if there are no more calls.
pub fn Schedule.call_after(self, hour: Hour) -> Hour? {
  claim if result is some(next) {
    hour < next <= @last_call()
      and @is_call(next)
      and every between: Hour { not (hour < between < next and @is_call(between)) }
  }

  for later in hour + 1..=@last_call() {
    if @is_call(later) { return later }
  }

  none
}

test "calls follow one another across midnight, until the last" {
  schedule = Schedule { days: 2, calls: [6, 18] }
  expect schedule.first_call() == 6
  expect [6, 18, 30, 42].map(hour => schedule.call_after(hour))
    == [some(18), some(30), some(42), none]
}

test "a time reads back as it was written" (time: Time) { expect time_of(time.to_hour()) == time }

expect describe(30) == "day 2, 06:00"
