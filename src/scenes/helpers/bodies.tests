// The JSON that scenes send, and expect back.
import json
import /src/game/clock
import /src/game/mountain { Place }

pub const first_call = `{"day":1,"hour":6}`
pub const noon_call = `{"day":1,"hour":12}`

pub fn time_json(on_day: Int, hour: Int) -> Text { "\{\"day\":{on_day},\"hour\":{hour}}" }

// The team is to turn around at this `hour` of `until_day`.
pub fn order_json(
  to: Str,
  goal: Place,
  until_day: Int,
  hour: Int,
  return_to: Place = :base,
  text: Str? = none,
) -> Text {
  order = json.object()
    .put("to", to)
    .put("goal", goal.name)
    .put("turn_around", clock.Time { day: until_day, hour })
    .put("return_to", return_to.name)
  (if text is some(words) { order.put("text", words) } else { order }).finish()
}

pub const red_to_camp_1 = order_json("Red", :camp_1, 1, 19)
pub const red_stays_up = order_json("Red", :camp_1, 3, 6, text: "Stay up")

// Each time is a day and an hour.
pub fn hazard_json(above: Str, warned: (Int, Int), from: (Int, Int), until: (Int, Int)) -> Text {
  times = [("warned", warned), ("from", from), ("until", until)].map(
    ((name, at)) => "\"{name}\":{time_json(at.0, at.1)}"
  )
  "\{\"above\":\"{above}\",{times.join(",")}}"
}

// The setting that lists these hazards.
pub fn with_hazards(hazards: [Text]) -> Text { "\"hazards\":[{hazards.join(",")}]" }
