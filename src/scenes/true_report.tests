// Plays whole games, and compares the report with what an observer makes of them.
import json
import server/scenarios { TestClient }
import ../game/clock { CallHours, Schedule }
import ../game/mountain { Place, Seed }
import ../game/team { ExtraHours }
import ../game/weather
import ./helpers/bodies { hazard_json, with_hazards }
import ./helpers/observer { Page, Shown }
import ./helpers/party { Party, start_with }
import ./helpers/server { with_server }

type Few = Int where 0 <= it <= 4

// What one leader does at a call, and what base camp sends them.
data Turn {
  order: (Place, Few)?,  // the goal, and the days until the turn-around
  pack: (Few, Few)?,     // the meals and the batteries
  drop: Few,
  is_silent: Bool,
  writes: Bool,
  postponed_by: ExtraHours? = none,
}

type Turns = List<(Turn, Turn)> where 1 <= it.size <= 6

// A team can pack only at a camp, and only what is there.
fn Party.take_turn(self, schedule: Schedule, leader: TestClient, name: Str, turn: Turn) {
  now = json.decode<clock.Time>(@now())
  words = "{name} at {now.day} {now.hour}"
  if turn.pack is some((meals, batteries)) {
    load = json.object().put("food", meals).put("fuel", meals).put("batteries", batteries)
    expect @put(leader, "pack", load.finish()).status() is 200 | 409
  }

  if turn.order is some((goal, days)) {
    evening = 24 * (now.day - 1 + days) + 19
    until = clock.time_of(evening.clamp(now.to_hour() + 1, schedule.last_call()))
    @order(name, goal, until.day, until.hour, text: words)
  }

  if turn.postponed_by is some(hours) {
    _ = @postpone(json.object().put("to", name).put("hours", hours).finish())
  }

  plan = json.object().object("drop", json.object().put("food", turn.drop)).finish()
  @set(leader, "plan", plan)
  @listen_at(leader, if turn.is_silent { [] } else { schedule.calls })
  if turn.writes {
    message = json.object().put("to", "Base camp").put("text", words).finish()
    expect @post(leader, "messages", message).status() == 200
    expect @post(leader, "notes", json.object().put("text", words).finish()).status() == 200
  }
}

// Plays these turns over and over for 15 calls, and expects each player's report to be just what
// an observer makes of all their situations and logbooks. Returns the report's text.
fn expect_a_true_report(
  seed: Seed,
  turns: [(Turn, Turn)],
  schedule: Schedule = Schedule { days: 24, calls: [6, 12, 18] },
  hazards: Str = `"hazards":[]`,
) -> Text {
  settings = "\"days\":{schedule.days},\"calls\":{json.encode(schedule.calls)}"
  party = start_with("{settings},{hazards}", seed)
  var shown = List<List<Shown>>()
  for call in 0..15 {
    if call > 0 { party.next_call() }
    is_over = party.seen_by(party.base).json_at("is_over") == "true"
    if not is_over {
      (red, blue) = turns[call % turns.size]
      party.take_turn(schedule, party.red(), "Red", red)
      party.take_turn(schedule, party.blue(), "Blue", blue)
    }

    shown.push(party.players().map(player => json.decode<Shown>(party.seen_by(player).body)))
    if is_over { break }
  }

  _ = party.post(party.base, "call-off", "")  // It may be over already.
  logbooks = party.players().map(it => json.decode<Page>(party.get(it, "logbook").body))
  body = party.get(party.red(), "report").body
  report = json.decode<observer.Report>(body)
  expect report.calls.size == shown.size and report.lists_as_undelivered(shown[shown.size - 1])

  last_call = observer.When { day: schedule.days, hour: schedule.calls[schedule.calls.size - 1] }
  var previous_call = -1, lines = List<Text>()
  for at, everyone in shown {
    now = everyone[0].now.hours()
    later_sky = weather.generate(seed).at(now + 6).name
    expected =
      observer.expected_call(shown[..at + 1], logbooks, previous_call, later_sky, last_call)
    expect report.calls[at] == expected
    report.expect_warnings_shown(everyone)
    lines.append(expected.text_lines())
    previous_call = now
  }

  // Whoever has just had the forecast can't be blamed for lacking one.
  for call in report.calls {
    informed = call.players.filter(it => it.name == "Base camp" or call.in_contact.has(it.name))
    expect not informed.any(player => player.beliefs.any(it => it.believed == "no forecast"))
  }

  report.expect_hazards_noted(logbooks)
  for seat, logbook in logbooks {
    expect report.calls.flat_map(call => call.players[seat].logbook) == logbook.lines
  }

  text = party.get(party.red(), "report.txt").body
  expect observer.lines_about_calls(text) == lines

  // Everyone gets the same report, and it keeps what a player wrote after they've left.
  expect party.red().delete("{party.path}/seat").status() == 204
  expect [party.base, party.blue()].all(player => party.get(player, "report").body == body)
  text
}

test "the report has what each player was shown, beside the truth, and their whole logbook" (
  seed: Seed,
  turns: Turns,
) with scenarios {
  set_time_limit(120s)
  with_server(() => _ = expect_a_true_report(seed, turns))
}

type ShortSeason = Int where 1 <= it <= 3

test "the report is true up to the last call, whenever the calls are" (
  seed: Seed,
  turns: Turns,
  days: ShortSeason,
  calls: CallHours,
) with scenarios {
  set_time_limit(120s)
  with_server(() => _ = expect_a_true_report(seed, turns, Schedule { days, calls }))
}

test "the report is true of a game in which much goes wrong" with scenarios {
  with_server(() => {
    push = Turn { order: (:summit, 4), pack: (1, 4), drop: 0, is_silent: true, writes: true }
    ferry = Turn { order: (:camp_1, 0), pack: (4, 1), drop: 3, is_silent: true, writes: true }
    quiet = Turn { order: none, pack: none, drop: 3, is_silent: true, writes: false }
    listen = Turn { ..quiet, is_silent: false }
    text =
      expect_a_true_report(3, [(push, ferry), (quiet, listen), (quiet, quiet), (listen, quiet)])
    for words in [
      "h late", "Turned around", "Ran short", "fallback", "Didn't know", "believed: fresh",
      "stock at camp 1",
    ] {
      expect text.contains(words)
    }
  })
}

// Its times are in steps of five hours, so that many are the same, and some are at a call.
data Danger { above: mountain.Camp, warned: Few, notice: Few, length: Few }

type Dangers = List<Danger> where 1 <= it.size <= 8

fn Danger.as_json(self) -> Text {
  times = [@warned, @warned + @notice, @warned + @notice + @length + 1].map(
    steps => (1 + 5 * steps / 24, 5 * steps % 24)
  )
  hazard_json(@above.name, times[0], times[1], times[2])
}

test "the report agrees with the warnings that each player was shown, and with their logbooks" (
  seed: Seed,
  turns: Turns,
  dangers: Dangers,
  drawn: Few,
) with scenarios {
  set_time_limit(120s)
  hazards = "\"drawn_hazards\":{drawn},{with_hazards(dangers.map(it => it.as_json()))}"
  schedule = Schedule { days: 4, calls: [6, 10, 20] }
  with_server(() => _ = expect_a_true_report(seed, turns, schedule, hazards))
}

test "hazards that are alike each have their own warning, and each catch a team once"
    with scenarios {
  with_server(() => {
    twin = hazard_json("base", (1, 7), (1, 8), (2, 8))
    hazards = with_hazards([twin, hazard_json("base", (1, 8), (1, 8), (2, 8)), twin])
    climb = Turn { order: (:camp_1, 4), pack: (4, 4), drop: 0, is_silent: true, writes: false }
    stay = Turn { ..climb, order: none, is_silent: false }
    text = expect_a_true_report(7, [(climb, stay)], hazards: hazards)
    expect text.count("09:00 Caught in") == 3 and text.count("Caught in") == 3
    expect text.count("Warned of") == 6 and text.count("never heard") == 3
  })
}

test "a call that has no belief about the weather still has those about warnings" with scenarios {
  with_server(() => {
    hazards = with_hazards([hazard_json("base", (1, 7), (1, 21), (1, 22))])
    silent = Turn { order: none, pack: none, drop: 0, is_silent: true, writes: false }
    schedule = Schedule { days: 1, calls: [6, 20, 22] }
    text = expect_a_true_report(7, [(silent, silent)], schedule, hazards)
    expect text.count("believed: no warning") == 2
  })
}
