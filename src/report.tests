import ./expedition { Name, seat_named }
import ./game/game { Names }
import ./game/radio { Message, Words }
import ./game/team { Order }

const bare_report = Report {
  mountain: "Test Ri",
  seed: 1,
  outcome: :failure,
  summited: [],
  supplies: Accounts { brought: Stock {}, used: Stock {}, left: [] },
  never_delivered: [],
  hazards: [],
  calls: [],
}

test "both forms of a report give the same outcome" {
  report = Report { ..bare_report, outcome: each(Outcome.all) }
  expect report.as_text().lines()[1] == match json.parse(json.encode(report)).at("outcome").text() {
    "success" => "Success: the summit was reached, and everyone came home well."
    "summit_at_a_cost" =>
      "The summit was reached, but a team was exhausted or left on the mountain."
    "safe_retreat" => "No summit, but everyone came home well."
    "failure" => "No summit, and a team was exhausted or left on the mountain."
    else => panic("there are four outcomes")
  }
}

test "whatever was written and never delivered reads as it does in its sender's logbook" (
  text: Words,
  ordered: (mountain.Place, Time, Camp)?,
) {
  order =
    ordered.map(((goal, at, return_to)) => Order { goal, turn_around: at.to_hour(), return_to })
  message = Message(from: :base, to: :team(0), sent_at: 6, text, order)
  names = Names { teams: ["Red"] }
  written = line_of(names, Entry { at: 6, event: :sent(message) }).text.trim_prefix("Wrote")
  report = Report { ..bare_report, never_delivered: [view_message(names, message)] }
  expect report.as_text().ends_with("from Base camp{written}\n")
}

// The lines that a reader sees from the first call on, if the only team has this name.
fn lines_seen(team: Str) -> List<Text> {
  at = Time { day: 1, hour: 6 }
  names: List<Text> = ["Base camp", team]
  players = names.map(name => PlayerAtCall {
    name,
    logbook: [Line { at, text: "Reached camp 1.", message: none }],
    unheard_messages: 1,
    beliefs: [Belief { about: "a", believed: "b", as_of: none, actual: "c", was_right: false }],
  })

  report = Report {
    ..bare_report,
    never_delivered: [
      MessageView { from: "A", to: "B", sent_at: at, text: "", order: none, postpone_hours: none },
    ],
    calls: [Call { at, sky: :clear, in_contact: [], players }],
  }

  lines = report.as_text().lines().map(line => as_seen(line))
  copy lines[lines.find_where(line => line.starts_with("== ")) else panic("there's a call")..]
}

const spaces: List<Text> = [" ", "\u{a0}", "\u{3164}"]

fn as_seen(line: Str) -> Text {
  var seen = line.replace("\u{200b}", "")
  for space in spaces { seen = seen.replace(space, " ") }
  Text(seen.trim_end())
}

test "no team's name passes for another line of the text report" {
  honest = lines_seen("Red")
  line = honest[each(0..honest.size)]
  name = each("", "\u{200b}") + line.replace(" ", each(spaces)) + each("", " ", "\u{200b}")
  if seat_named(["Base camp"], name) is not none or line == `"Red"` { return }
  expect lines_seen(name).count(it => it == line) == honest.count(it => it == line)
}

test "any team's name is quoted in its heading, in a hazard's row and among those in contact" (
  team: Name,
) {
  at = Time { day: 1, hour: 6 }
  names: List<Text> = ["Base camp", team]
  players = names.map(name => PlayerAtCall { name, logbook: [], unheard_messages: 1, beliefs: [] })
  teams = [TeamAtRisk { name: team, heard: none, caught: none }]
  report = Report {
    ..bare_report,
    hazards: [HazardStory { above: :base, warned: at, from: at, until: at, teams }],
    calls: [Call { at, sky: :clear, in_contact: [team], players }],
  }

  quoted = json.quote(team)
  expect report.as_text().lines()[8..].map(line => Text(line)) == [
    "  {quoted}  never heard the warning  not caught",
    "",
    "== day 1, 06:00, clear. In contact: {quoted}",
    "Base camp",
    "  Didn't know of 1 message waiting.",
    quoted,
    "  Didn't know of 1 message waiting.",
  ]
}

test "an ordinary name heads its part as it was typed, between quotes" {
  name = each("Red", "2nd rope", "Åsa's team (B)", "赤")
  expect lines_seen(name).has("\"{name}\"")
}

test "the text has each hazard between the supplies and the first call" {
  (noon, evening) = (Time { day: 1, hour: 12 }, Time { day: 1, hour: 18 })
  (from, until) = (Time { day: 2, hour: 5 }, Time { day: 2, hour: 10 })
  teams = [
    TeamAtRisk { name: "Red", heard: evening, caught: none },
    TeamAtRisk { name: "Red  heard", heard: none, caught: Time { day: 2, hour: 6 } },
  ]

  report = Report {
    ..bare_report,
    hazards: [HazardStory { above: :camp_1, warned: noon, from, until, teams }],
    calls: [Call { at: evening, sky: :clear, in_contact: [], players: [] }],
  }

  expect report.as_text().lines()[6..] == [
    "",
    "Avalanches above camp 1 from day 2, 05:00 until day 2, 10:00, warned on day 1, 12:00",
    `  "Red"         heard the warning on day 1, 18:00  not caught`,
    `  "Red  heard"  never heard the warning            caught on day 2, 06:00`,
    "",
    "== day 1, 18:00, clear. In contact: nobody",
  ]
}
