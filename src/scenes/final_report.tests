// What the final report says of particular games, in both of its forms.
import json
import server/scenarios
import ../game/mountain { Place }
import ./helpers/bodies { red_stays_up }
import ./helpers/observer
import ./helpers/party { Party, start_with, start_with_noon_call, usual_start }
import ./helpers/server { with_server }

test "the final report sets what each player believed beside what was happening" with scenarios {
  with_server(() => {
    party = start_with_noon_call()
    party.send_red_up_in_silence()
    _ = party.post(party.base, "orders", red_stays_up)
    _ = party.post(party.base, "notes", `{"text":"Red must be at camp 1"}`)
    party.next_call()
    expect party.get(party.red(), "report").text_at("error") == "not_over"
    expect party.get(party.red(), "report.txt").status() == 409
    party.call_off()

    report = party.get(party.blue(), "report")
    expect report.text_at("outcome") == "failure" and report.int_at("seed") == 3
    expect report.int_at("calls.size") == 3 and report.json_at("calls.2.in_contact") == `["Blue"]`
    expect report.text_at("never_delivered.0.text") == "Stay up"
    expect report.text_at("calls.1.players.0.logbook.2.text") == `Noted: "Red must be at camp 1"`
    expect report.int_at("calls.2.players.1.unheard_messages") == 1
    expect report.json_at("calls.2.players.0.beliefs.0")
      == `{"about":"Red's position","believed":"base camp","as_of":{"day":1,"hour":6},"actual":"camp 1","was_right":false}`

    expect report.text_at("calls.2.players.1.beliefs.0.believed") == "camp 1"
    expect report.text_at("calls.0.players.0.beliefs.0.actual") == "base camp"
    text = party.get(party.base, "report.txt").body
    expect text.lines()
      .any(line => line.contains("believed: base camp") and line.contains("actual: camp 1"))
    missed = `camp 1 until day 3, 06:00, then base camp. "Stay up"`
    expect text.contains("day 1, 12:00, order from Base camp to Red: {missed}")
    for item in ["food", "fuel", "batteries"] {
      left = List.filled_by(6, at => report.int_at("supplies.left.{at}.stock.{item}")).sum()
      expect left + report.int_at("supplies.used.{item}")
        == report.int_at("supplies.brought.{item}")
    }
  })
}

test "the text report says what an undelivered order was" with scenarios {
  with_server(() => {
    (text, ending) = each(("", ""), ("Go on up.", `. "Go on up."`))
    party = usual_start()
    party.listen_at(party.red(), [6])
    party.next_call()
    party.order("Red", :camp_1, 3, 6, text: text)
    party.call_off()
    line = "day 1, 18:00, order from Base camp to Red: camp 1 until day 3, 06:00, then base camp"
    expect party.get(party.red(), "report.txt").body
      .ends_with("Never delivered\n  {line}{ending}\n")
  })
}

// Red waits for a morning when it's rested, and climbs with as much of this load as its camp has.
fn Party.lead_red_up(self, place: Place, food: Int = 4, fuel: Int = 7) {
  loop {
    seen = @seen_by(@red())
    if seen.int_at("now.hour") == 6 and seen.int_at("teams.0.fatigue_percent") < 35 { break }
    @next_call()
  }

  (unpacked, stock) = (@put(@red(), "pack", `{}`), "camps.{Int(place) - 1}.stock")
  load = json.object()
    .put("food", min(food, unpacked.int_at("{stock}.food")))
    .put("fuel", min(fuel, unpacked.int_at("{stock}.fuel")))
  @set(@red(), "pack", load.finish())
  @lead_red_to(place)
}

// A team doesn't stay on the summit, so it's already on its way down when this returns.
fn Party.lead_red_to(self, place: Place) {
  @set(@red(), "plan", json.object().put("ceiling", place.name).finish())
  (field, wanted) = if place is :summit {
    ("has_summited", "true")
  } else {
    ("position", "\"{place.title}\"")
  }

  while @seen_by(@red()).json_at("teams.0.{field}") != wanted { @next_call() }
}

fn Party.ferry_with_red(self, from: Place, to: Place) {
  @lead_red_up(to)
  @set(@red(), "pack", `{}`)
  @lead_red_to(from)
}

test "both forms of the report say how a climb to the summit ended, and who made it"
    with scenarios {
  with_server(() => {
    party = start_with(`"days":24`, seed: 20)
    party.order("Red", :summit, 23, 0)
    party.set(party.red(), "fallback", `{"after_missed_calls":1,"action":"carry_on"}`)
    for _ in 0..2 { party.ferry_with_red(:base, :camp_1) }
    party.lead_red_up(:camp_1)
    party.ferry_with_red(:camp_1, :camp_2)
    party.lead_red_up(:camp_2)
    party.lead_red_up(:camp_3)
    party.lead_red_up(:summit, food: 2, fuel: 2)

    (outcome, verdict) = if each(true, false) {
      party.lead_red_to(:base)
      ("success", "Success: the summit was reached, and everyone came home well.")
    } else {
      party.call_off()
      (
        "summit_at_a_cost",
        "The summit was reached, but a team was exhausted or left on the mountain.",
      )
    }

    report = party.get(party.blue(), "report")
    expect report.json_at("summited") == `["Red"]` and report.text_at("outcome") == outcome
    expect party.get(party.blue(), "report.txt").body.lines()[1] == verdict
  })
}

// What each player believed of the weather at one call, or nothing if the report leaves that out.
fn weather_beliefs(call: observer.Call) -> List<(Text, Bool)> {
  call.players
    .flat_map(player => player.beliefs.filter(it => it.about == "weather in six hours"))
    .map(it => (it.believed, it.was_right))
}

fn Party.play_to_the_end(self) -> List<observer.Call> {
  while @seen_by(@base).json_at("is_over") == "false" { @next_call() }
  json.decode<observer.Report>(@get(@base, "report").body).calls
}

test "the report has no belief about weather that begins after the last call" with scenarios {
  with_server(() => {
    (hours, sky) = each(("[6,18]", "snow"), ("[6,20,22]", "snow"), ("[17,19]", "cloud"))
    party = start_with("\"days\":1,\"calls\":{hours}", seed: 11)
    calls = party.play_to_the_end()
    shown = party.seen_by(party.red())
    expect shown.int_at("forecast.size") == 1 and shown.int_at("forecast.0.from.hour") == 18

    expect weather_beliefs(calls[0]) == List.filled(3, (Text(sky), true))
    expect calls[1..].flat_map(call => weather_beliefs(call)) == []
    expect not party.get(party.red(), "report.txt").contains("no forecast")
  })
}

test "a team that has missed its calls still has no forecast in the report" with scenarios {
  with_server(() => {
    party = start_with(`"days":8,"calls":[6,18]`, seed: 11)
    party.listen_at(party.red(), [])
    calls = party.play_to_the_end()
    expect calls.size == 16 and weather_beliefs(calls[15]) == []
    for call in calls[..15] {
      expect weather_beliefs(call).map(it => it == ("no forecast", false))
        == [false, call.at.day >= 3, false]
    }
  })
}

test "a game that's called off keeps its last call's weather belief" with scenarios {
  with_server(() => {
    party = start_with(`"days":24`, seed: 11)
    party.call_off()
    expect party.play_to_the_end().flat_map(call => weather_beliefs(call))
      == List.filled(3, (Text("snow"), true))
  })
}

test "a team's name can't put a line in another player's part of the report" with scenarios {
  with_server(() => {
    forgery = `  06:00 Noted: "My fault"`
    party = usual_start(teams: [forgery])
    for player in party.players() { _ = party.post(player, "notes", `{"text":"All well"}`) }
    party.call_off()

    lines = party.get(party.base, "report.txt").body.lines().map(line => Text(line))
    expect lines.has(`  06:00 Noted: "All well"`) and not lines.has(forgery)
  })
}

test "the text report quotes each team's name in its heading, and among those in contact"
    with scenarios {
  with_server(() => {
    names = each(
      ["Red", "Supplies", "nobody"],
      ["Red", "No summit, but everyone came home well.", "Base camp\u{2800}"],
    ).map(name => Text(name))

    party = usual_start(teams: names)
    for player in party.players() { _ = party.post(player, "notes", `{"text":"All well"}`) }
    party.call_off()

    quoted = names.map(name => "\"{name}\"")
    parts = ([Text("Base camp")] + quoted).map(it => "{it}\n  06:00 Noted: \"All well\"\n")
    expect party.get(party.base, "report.txt").body
      .ends_with("In contact: {quoted.join(", ")}\n{parts.join("")}")

    call = json.decode<observer.Report>(party.get(party.base, "report").body).calls[0]
    expect call.in_contact == names
    expect call.players[1..].map(it => it.name) == call.in_contact
  })
}
