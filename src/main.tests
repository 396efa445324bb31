// These tests run the real server on a simulated network, disk and clock.
import json
import server/access_test { Customer }
import server/request_search
import server/scenarios { TestClient }
import ./game/clock { CallHours, Schedule }
import ./game/mountain { Place, Seed }
import ./game/team { ExtraHours }
import ./game/weather
import ./scenes/helpers/bodies { hazard_json, red_stays_up, with_hazards }
import ./scenes/helpers/observer { Page, Shown }
import ./scenes/helpers/party {
  Party, noon_call_too, start_with, start_with_noon_call, usual_start,
}
import ./scenes/helpers/server { with_server }

test "the final report sets what each player believed beside what was happening" with scenarios {
  with_server(() => {
    party = start_with_noon_call()
    party.send_red_up_in_silence()
    _ = party.post(party.base, "orders", red_stays_up)
    _ = party.post(party.base, "notes", `{"text":"Red must be at camp 1"}`)
    party.next_call()
    expect party.get(party.red(), "report").text_at("error") == "not_over"
    expect party.get(party.red(), "report.txt").status() == 409
    party.call_off()

    report = party.get(party.blue(), "report")
    expect report.text_at("outcome") == "failure" and report.int_at("seed") == 3
    expect report.int_at("calls.size") == 3 and report.json_at("calls.2.in_contact") == `["Blue"]`
    expect report.text_at("never_delivered.0.text") == "Stay up"
    expect report.text_at("calls.1.players.0.logbook.2.text") == `Noted: "Red must be at camp 1"`
    expect report.int_at("calls.2.players.1.unheard_messages") == 1
    expect report.json_at("calls.2.players.0.beliefs.0")
      == `{"about":"Red's position","believed":"base camp","as_of":{"day":1,"hour":6},"actual":"camp 1","was_right":false}`

    expect report.text_at("calls.2.players.1.beliefs.0.believed") == "camp 1"
    expect report.text_at("calls.0.players.0.beliefs.0.actual") == "base camp"
    text = party.get(party.base, "report.txt").body
    expect text.lines()
      .any(line => line.contains("believed: base camp") and line.contains("actual: camp 1"))
    missed = `camp 1 until day 3, 06:00, then base camp. "Stay up"`
    expect text.contains("day 1, 12:00, order from Base camp to Red: {missed}")
    for item in ["food", "fuel", "batteries"] {
      left = List.filled_by(6, at => report.int_at("supplies.left.{at}.stock.{item}")).sum()
      expect left + report.int_at("supplies.used.{item}")
        == report.int_at("supplies.brought.{item}")
    }
  })
}

test "the text report says what an undelivered order was" with scenarios {
  with_server(() => {
    (text, ending) = each(("", ""), ("Go on up.", `. "Go on up."`))
    party = usual_start()
    party.listen_at(party.red(), [6])
    party.next_call()
    party.order("Red", :camp_1, 3, 6, text: text)
    party.call_off()
    line = "day 1, 18:00, order from Base camp to Red: camp 1 until day 3, 06:00, then base camp"
    expect party.red()
      .get("{party.path}/report.txt").body
      .ends_with("Never delivered\n  {line}{ending}\n")
  })
}

// Red waits for a morning when it's rested, and climbs with as much of this load as its camp has.
fn Party.lead_red_up(self, place: Place, food: Int = 4, fuel: Int = 7) {
  loop {
    seen = @seen_by(@red())
    if seen.int_at("now.hour") == 6 and seen.int_at("teams.0.fatigue_percent") < 35 { break }
    @next_call()
  }

  (unpacked, stock) = (@put(@red(), "pack", `{}`), "camps.{Int(place) - 1}.stock")
  load = json.object()
    .put("food", min(food, unpacked.int_at("{stock}.food")))
    .put("fuel", min(fuel, unpacked.int_at("{stock}.fuel")))
  @set(@red(), "pack", load.finish())
  @lead_red_to(place)
}

// A team doesn't stay on the summit, so it's already on its way down when this returns.
fn Party.lead_red_to(self, place: Place) {
  @set(@red(), "plan", json.object().put("ceiling", place.name).finish())
  (field, wanted) = if place is :summit {
    ("has_summited", "true")
  } else {
    ("position", "\"{place.title}\"")
  }

  while @seen_by(@red()).json_at("teams.0.{field}") != wanted { @next_call() }
}

fn Party.ferry_with_red(self, from: Place, to: Place) {
  @lead_red_up(to)
  @set(@red(), "pack", `{}`)
  @lead_red_to(from)
}

test "both forms of the report say how a climb to the summit ended, and who made it"
    with scenarios {
  with_server(() => {
    party = start_with(`"days":24`, seed: 20)
    party.order("Red", :summit, 23, 0)
    party.set(party.red(), "fallback", `{"after_missed_calls":1,"action":"carry_on"}`)
    for _ in 0..2 { party.ferry_with_red(:base, :camp_1) }
    party.lead_red_up(:camp_1)
    party.ferry_with_red(:camp_1, :camp_2)
    party.lead_red_up(:camp_2)
    party.lead_red_up(:camp_3)
    party.lead_red_up(:summit, food: 2, fuel: 2)

    (outcome, verdict) = if each(true, false) {
      party.lead_red_to(:base)
      ("success", "Success: the summit was reached, and everyone came home well.")
    } else {
      party.call_off()
      (
        "summit_at_a_cost",
        "The summit was reached, but a team was exhausted or left on the mountain.",
      )
    }

    report = party.get(party.blue(), "report")
    expect report.json_at("summited") == `["Red"]` and report.text_at("outcome") == outcome
    expect party.get(party.blue(), "report.txt").body.lines()[1] == verdict
  })
}

// What each player believed of the weather at one call, or nothing if the report leaves that out.
fn weather_beliefs(call: observer.Call) -> List<(Text, Bool)> {
  call.players
    .flat_map(player => player.beliefs.filter(it => it.about == "weather in six hours"))
    .map(it => (it.believed, it.was_right))
}

fn Party.play_to_the_end(self) -> List<observer.Call> {
  while @seen_by(@base).json_at("is_over") == "false" { @next_call() }
  json.decode<observer.Report>(@get(@base, "report").body).calls
}

test "the report has no belief about weather that begins after the last call" with scenarios {
  with_server(() => {
    (hours, sky) = each(("[6,18]", "snow"), ("[6,20,22]", "snow"), ("[17,19]", "cloud"))
    party = start_with("\"days\":1,\"calls\":{hours}", seed: 11)
    calls = party.play_to_the_end()
    shown = party.seen_by(party.red())
    expect shown.int_at("forecast.size") == 1 and shown.int_at("forecast.0.from.hour") == 18

    expect weather_beliefs(calls[0]) == List.filled(3, (Text(sky), true))
    expect calls[1..].flat_map(call => weather_beliefs(call)) == []
    expect not party.get(party.red(), "report.txt").contains("no forecast")
  })
}

test "a team that has missed its calls still has no forecast in the report" with scenarios {
  with_server(() => {
    party = start_with(`"days":8,"calls":[6,18]`, seed: 11)
    party.listen_at(party.red(), [])
    calls = party.play_to_the_end()
    expect calls.size == 16 and weather_beliefs(calls[15]) == []
    for call in calls[..15] {
      expect weather_beliefs(call).map(it => it == ("no forecast", false))
        == [false, call.at.day >= 3, false]
    }
  })
}

test "a game that's called off keeps its last call's weather belief" with scenarios {
  with_server(() => {
    party = start_with(`"days":24`, seed: 11)
    party.call_off()
    expect party.play_to_the_end().flat_map(call => weather_beliefs(call))
      == List.filled(3, (Text("snow"), true))
  })
}

test "a team's name can't put a line in another player's part of the report" with scenarios {
  with_server(() => {
    forgery = `  06:00 Noted: "My fault"`
    party = usual_start(teams: [forgery])
    for player in party.players() { _ = party.post(player, "notes", `{"text":"All well"}`) }
    party.call_off()

    lines = party.get(party.base, "report.txt").body.lines().map(line => Text(line))
    expect lines.has(`  06:00 Noted: "All well"`) and not lines.has(forgery)
  })
}

test "the text report quotes each team's name in its heading, and among those in contact"
    with scenarios {
  with_server(() => {
    names = each(
      ["Red", "Supplies", "nobody"],
      ["Red", "No summit, but everyone came home well.", "Base camp\u{2800}"],
    ).map(name => Text(name))

    party = usual_start(teams: names)
    for player in party.players() { _ = party.post(player, "notes", `{"text":"All well"}`) }
    party.call_off()

    quoted = names.map(name => "\"{name}\"")
    parts = ([Text("Base camp")] + quoted).map(it => "{it}\n  06:00 Noted: \"All well\"\n")
    expect party.get(party.base, "report.txt").body
      .ends_with("In contact: {quoted.join(", ")}\n{parts.join("")}")

    call = json.decode<observer.Report>(party.get(party.base, "report").body).calls[0]
    expect call.in_contact == names
    expect call.players[1..].map(it => it.name) == call.in_contact
  })
}

type Few = Int where 0 <= it <= 4

// What one leader does at a call, and what base camp sends them.
data Turn {
  order: (Place, Few)?,  // the goal, and the days until the turn-around
  pack: (Few, Few)?,     // the meals and the batteries
  drop: Few,
  is_silent: Bool,
  writes: Bool,
  postponed_by: ExtraHours? = none,
}

type Turns = List<(Turn, Turn)> where 1 <= it.size <= 6

// A team can pack only at a camp, and only what is there.
fn Party.take_turn(self, schedule: Schedule, leader: TestClient, name: Str, turn: Turn) {
  now = json.decode<clock.Time>(@now())
  words = "{name} at {now.day} {now.hour}"
  if turn.pack is some((meals, batteries)) {
    load = json.object().put("food", meals).put("fuel", meals).put("batteries", batteries)
    expect @put(leader, "pack", load.finish()).status() is 200 | 409
  }

  if turn.order is some((goal, days)) {
    evening = 24 * (now.day - 1 + days) + 19
    until = clock.time_of(evening.clamp(now.to_hour() + 1, schedule.last_call()))
    @order(name, goal, until.day, until.hour, text: words)
  }

  if turn.postponed_by is some(hours) {
    _ = @postpone(json.object().put("to", name).put("hours", hours).finish())
  }

  plan = json.object().object("drop", json.object().put("food", turn.drop)).finish()
  @set(leader, "plan", plan)
  @listen_at(leader, if turn.is_silent { [] } else { schedule.calls })
  if turn.writes {
    message = json.object().put("to", "Base camp").put("text", words).finish()
    expect @post(leader, "messages", message).status() == 200
    expect @post(leader, "notes", json.object().put("text", words).finish()).status() == 200
  }
}

// Plays these turns over and over for 15 calls, and expects each player's report to be just what
// an observer makes of all their situations and logbooks. Returns the report's text.
fn expect_a_true_report(
  seed: Seed,
  turns: [(Turn, Turn)],
  schedule: Schedule = Schedule { days: 24, calls: [6, 12, 18] },
  hazards: Str = `"hazards":[]`,
) -> Text {
  settings = "\"days\":{schedule.days},\"calls\":{json.encode(schedule.calls)}"
  party = start_with("{settings},{hazards}", seed)
  var shown = List<List<Shown>>()
  for call in 0..15 {
    if call > 0 { party.next_call() }
    is_over = party.seen_by(party.base).json_at("is_over") == "true"
    if not is_over {
      (red, blue) = turns[call % turns.size]
      party.take_turn(schedule, party.red(), "Red", red)
      party.take_turn(schedule, party.blue(), "Blue", blue)
    }

    shown.push(party.players().map(player => json.decode<Shown>(party.seen_by(player).body)))
    if is_over { break }
  }

  _ = party.post(party.base, "call-off", "")  // It may be over already.
  logbooks = party.players().map(it => json.decode<Page>(party.get(it, "logbook").body))
  body = party.get(party.red(), "report").body
  report = json.decode<observer.Report>(body)
  expect report.calls.size == shown.size and report.lists_as_undelivered(shown[shown.size - 1])

  last_call = observer.When { day: schedule.days, hour: schedule.calls[schedule.calls.size - 1] }
  var previous_call = -1, lines = List<Text>()
  for at, everyone in shown {
    now = everyone[0].now.hours()
    later_sky = weather.generate(seed).at(now + 6).name
    expected =
      observer.expected_call(shown[..at + 1], logbooks, previous_call, later_sky, last_call)
    expect report.calls[at] == expected
    report.expect_warnings_shown(everyone)
    lines.append(expected.text_lines())
    previous_call = now
  }

  // Whoever has just had the forecast can't be blamed for lacking one.
  for call in report.calls {
    informed = call.players.filter(it => it.name == "Base camp" or call.in_contact.has(it.name))
    expect not informed.any(player => player.beliefs.any(it => it.believed == "no forecast"))
  }

  report.expect_hazards_noted(logbooks)
  for seat, logbook in logbooks {
    expect report.calls.flat_map(call => call.players[seat].logbook) == logbook.lines
  }

  text = party.get(party.red(), "report.txt").body
  expect observer.lines_about_calls(text) == lines

  // Everyone gets the same report, and it keeps what a player wrote after they've left.
  expect party.red().delete("{party.path}/seat").status() == 204
  expect [party.base, party.blue()].all(player => party.get(player, "report").body == body)
  text
}

test "the report has what each player was shown, beside the truth, and their whole logbook" (
  seed: Seed,
  turns: Turns,
) with scenarios {
  set_time_limit(120s)
  with_server(() => _ = expect_a_true_report(seed, turns))
}

type ShortSeason = Int where 1 <= it <= 3

test "the report is true up to the last call, whenever the calls are" (
  seed: Seed,
  turns: Turns,
  days: ShortSeason,
  calls: CallHours,
) with scenarios {
  set_time_limit(120s)
  with_server(() => _ = expect_a_true_report(seed, turns, Schedule { days, calls }))
}

test "the report is true of a game in which much goes wrong" with scenarios {
  with_server(() => {
    push = Turn { order: (:summit, 4), pack: (1, 4), drop: 0, is_silent: true, writes: true }
    ferry = Turn { order: (:camp_1, 0), pack: (4, 1), drop: 3, is_silent: true, writes: true }
    quiet = Turn { order: none, pack: none, drop: 3, is_silent: true, writes: false }
    listen = Turn { ..quiet, is_silent: false }
    text =
      expect_a_true_report(3, [(push, ferry), (quiet, listen), (quiet, quiet), (listen, quiet)])
    for words in [
      "h late", "Turned around", "Ran short", "fallback", "Didn't know", "believed: fresh",
      "stock at camp 1",
    ] {
      expect text.contains(words)
    }
  })
}

// Its times are in steps of five hours, so that many are the same, and some are at a call.
data Danger { above: mountain.Camp, warned: Few, notice: Few, length: Few }

type Dangers = List<Danger> where 1 <= it.size <= 8

fn Danger.as_json(self) -> Text {
  times = [@warned, @warned + @notice, @warned + @notice + @length + 1].map(
    steps => (1 + 5 * steps / 24, 5 * steps % 24)
  )
  hazard_json(@above.name, times[0], times[1], times[2])
}

test "the report agrees with the warnings that each player was shown, and with their logbooks" (
  seed: Seed,
  turns: Turns,
  dangers: Dangers,
  drawn: Few,
) with scenarios {
  set_time_limit(120s)
  hazards = "\"drawn_hazards\":{drawn},{with_hazards(dangers.map(it => it.as_json()))}"
  schedule = Schedule { days: 4, calls: [6, 10, 20] }
  with_server(() => _ = expect_a_true_report(seed, turns, schedule, hazards))
}

test "hazards that are alike each have their own warning, and each catch a team once"
    with scenarios {
  with_server(() => {
    twin = hazard_json("base", (1, 7), (1, 8), (2, 8))
    hazards = with_hazards([twin, hazard_json("base", (1, 8), (1, 8), (2, 8)), twin])
    climb = Turn { order: (:camp_1, 4), pack: (4, 4), drop: 0, is_silent: true, writes: false }
    stay = Turn { ..climb, order: none, is_silent: false }
    text = expect_a_true_report(7, [(climb, stay)], hazards: hazards)
    expect text.count("09:00 Caught in") == 3 and text.count("Caught in") == 3
    expect text.count("Warned of") == 6 and text.count("never heard") == 3
  })
}

test "a call that has no belief about the weather still has those about warnings" with scenarios {
  with_server(() => {
    hazards = with_hazards([hazard_json("base", (1, 7), (1, 21), (1, 22))])
    silent = Turn { order: none, pack: none, drop: 0, is_silent: true, writes: false }
    schedule = Schedule { days: 1, calls: [6, 20, 22] }
    text = expect_a_true_report(7, [(silent, silent)], schedule, hazards)
    expect text.count("believed: no warning") == 2
  })
}

// The next two tests find each route by themselves. If they can't make a request work, send that
// route one here.
fn set_up_customer(name: Str) -> Customer {
  hazards = mountain.camps.map(camp => hazard_json(camp.name, (1, 12), (1, 19), (2, 3)))
  party = start_with("{noon_call_too},{with_hazards(hazards)}", seed: 3, host: name)
  party.send_red_up_in_silence()
  _ = party.post(party.base, "messages", json.object().put("to", "Red").put("text", name).finish())
  for camp in mountain.camps[1..] {
    party.order("Red", camp, 3, 6, return_to: camp, text: "Stay up")
  }

  _ = party.postpone(`{"hours":7,"to":"Red"}`)
  _ = party.post(party.red(), "notes", json.object().put("text", name).finish())
  _ = party.base.post("/expeditions", json.object().put("name", "{name}'s next climb").finish())
  leavers = [(party.blue(), party.blue().new_request("DELETE", "{party.path}/seat", ""))]
  Customer { people: [party.base, party.red()], leavers }
}

test "each route keeps expeditions apart" with scenarios {
  set_time_limit(5m)
  access_test.run(with_server, set_up_customer, [:shared_input("POST /teams", "invitation")])
}

test "no sequence of requests breaks a rule" (seed: request_search.Seed) with scenarios {
  request_search.run(with_server, seed, set_up_customer)
}
