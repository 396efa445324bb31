// Works out what the final report should say, from nothing but what each player was shown during
// the game. It shares no code with the report, and reads only the replies' JSON.
import json { Json }

pub data When { day: Int, hour: Int }
data Load { food: Int, fuel: Int, batteries: Int }
data ShownOrder { goal: Text, turn_around: When, return_to: Text }
data ShownCamp { camp: Text, as_of: When, stock: Load }
data ShownOutlook { from: When, sky: Text }
data ShownWarning { above: Text, from: When, until: When, heard_by: List<Text>? }
data ShownMessage { from: Text, to: Text, sent_at: When, text: Text }
data ShownRadio { in_contact_with: List<Text>, waiting: List<ShownMessage> }

data ShownTeam {
  name: Text,
  as_of: When,
  position: Text,
  fatigue_percent: Int,
  is_hungry: Bool,
  is_exhausted: Bool,
  has_summited: Bool,
  pack: Load,
  order: ShownOrder?,
}

// One player's situation as a call ended.
pub data Shown is Json {
  you: Text,
  now: When,
  sky: Text,
  forecast: List<ShownOutlook>,
  warnings: List<ShownWarning>,
  radio: ShownRadio,
  teams: List<ShownTeam>,
  camps: List<ShownCamp>,
}

pub data Line { at: When, text: Text }
pub data Page is Json { lines: List<Line> }

pub data Belief { about: Text, believed: Text, as_of: When?, actual: Text, was_right: Bool }
pub data Player { name: Text, logbook: List<Line>, unheard_messages: Int, beliefs: List<Belief> }
pub data Call { at: When, sky: Text, in_contact: List<Text>, players: List<Player> }
data TeamAtRisk { name: Text, heard: When?, caught: When? }
data Hazard { above: Text, warned: When, from: When, until: When, teams: List<TeamAtRisk> }

pub data Report is Json {
  hazards: List<Hazard>,
  calls: List<Call>,
  never_delivered: List<ShownMessage>,
}

pub fn When.hours(self) -> Int { 24 * (@day - 1) + @hour }
fn When.words(self) -> Text { "day {@day}, {@hour.zero_pad(2)}:00" }

fn Load.words(self) -> Text {
  "{@food} food, {@fuel} fuel, {@batteries} {if @batteries == 1 { "battery" } else { "batteries" }}"
}

fn title(place: Str) -> Text {
  match place {
    "base" => "base camp"
    "summit" => "the summit"
    else => place.replace("_", " ")
  }
}

fn ShownTeam.condition(self) -> Text {
  if @is_exhausted { return "exhausted" }
  strength = match @fatigue_percent {
    0..=29 => "fresh"
    30..=64 => "tired"
    else => "very tired"
  }

  strength + if @is_hungry { " and hungry" } else { "" }
}

fn ShownTeam.facts(self) -> List<(Text, Text)> {
  order = @order.map(it => {
    "{title(it.goal)} until {it.turn_around.words()}, then {title(it.return_to)}"
  })

  [
    ("position", @position),
    ("condition", @condition()),
    ("pack", @pack.words()),
    ("order", order else "none"),
    ("summit", if @has_summited { "reached" } else { "not reached" }),
  ]
}

fn belief(about: Str, believed: Str, as_of: When?, actual: Str) -> Belief {
  Belief { about, believed, as_of, actual, was_right: believed == actual }
}

// A camp changes only while someone is there to see, so the truth about it is the newest that
// anyone has seen. If that was at a call, a team that spent the call there saw it after any that
// passed.
fn true_stock(calls: [List<Shown>], camp: Int) -> Load {
  sightings = calls[calls.size - 1].map(it => it.camps[camp])
  newest = sightings.max_by(it => it.as_of.hours()) else panic("there are players")
  everyone = calls.first_where(it => it[0].now == newest.as_of) else return newest.stock
  for number, leader in everyone[1..] {
    if leader.teams[number].position == title(newest.camp) { return leader.camps[camp].stock }
  }

  newest.stock
}

// A leader knows the truth about their own team.
fn beliefs_of(
  player: Shown,
  calls: [List<Shown>],
  later_sky: Str,
  last_call: When,
) -> List<Belief> {
  var beliefs = List<Belief>()
  for number, seen in player.teams {
    real = calls[calls.size - 1][number + 1].teams[number]
    for at, (topic, believed) in seen.facts() {
      if topic == "summit" and not real.has_summited { continue }
      beliefs.push(belief("{seen.name}'s {topic}", believed, seen.as_of, real.facts()[at].1))
    }
  }

  for number, seen in player.camps {
    about = "stock at {title(seen.camp)}"
    beliefs.push(belief(about, seen.stock.words(), seen.as_of, true_stock(calls, number).words()))
  }

  spell = (player.now.hours() + 6) / 6
  if spell > last_call.hours() / 6 { return beliefs }
  expected = player.forecast.first_where(it => it.from.hours() / 6 == spell)?.sky
  beliefs + [belief("weather in six hours", expected else "no forecast", none, later_sky)]
}

fn ShownWarning.words(self) -> Text {
  "avalanches above {title(@above)} from {@from.words()} until {@until.words()}"
}

fn beliefs_about_warnings(player: Shown, base: Shown) -> List<Belief> {
  base.warnings.map(it => {
    has_heard = player == base or it.heard_by?.has(player.you) == some(true)
    belief(it.words(), if has_heard { "warned" } else { "no warning" }, none, "warned")
  })
}

// `calls` ends with this one, and each begins with base camp. `logbooks` are the whole game's, in
// the same order.
pub fn expected_call(
  calls: [List<Shown>],
  logbooks: [Page],
  previous_call: Int,
  later_sky: Str,
  last_call: When,
) -> Call {
  everyone = calls[calls.size - 1]
  base = everyone[0]
  players = List.filled_by(everyone.size, seat => Player {
    name: everyone[seat].you,
    logbook: logbooks[seat].lines.filter(it => previous_call < it.at.hours() <= base.now.hours()),
    unheard_messages: waiting(everyone).count(it => it.to == everyone[seat].you),
    beliefs: beliefs_of(everyone[seat], calls, later_sky, last_call)
      + beliefs_about_warnings(everyone[seat], base),
  })

  Call { at: base.now, sky: base.sky, in_contact: base.radio.in_contact_with, players }
}

fn waiting(everyone: [Shown]) -> List<ShownMessage> { everyone.flat_map(it => it.radio.waiting) }

pub fn Report.lists_as_undelivered(self, at_the_end: [Shown]) -> Bool {
  @never_delivered.map(it => "{it}").sorted() == waiting(at_the_end).map(it => "{it}").sorted()
}

// The first call at which base camp had the warning, and could tell this player.
fn Report.first_chance(self, hazard: Hazard, player: Str) -> When? {
  @calls.first_where(call => {
    hazard.warned.hours() <= call.at.hours() < hazard.until.hours()
      and (player == "Base camp" or call.in_contact.has(player))
  })?.at
}

fn Report.has_heard(self, hazard: Hazard, player: Shown) -> Bool {
  @first_chance(hazard, player.you) is some(at) and at.hours() <= player.now.hours()
}

// Each player was shown just the warnings that had reached them and hadn't ended.
pub fn Report.expect_warnings_shown(self, everyone: [Shown]) {
  for seat, player in everyone {
    standing =
      @hazards.filter(it => @has_heard(it, player) and player.now.hours() < it.until.hours())
    expect player.warnings == standing.map(it => {
      teams = everyone[1..].filter(team => @has_heard(it, team)).map(team => team.you)
      heard_by = if seat == 0 { some(teams) } else { none }
      ShownWarning { above: it.above, from: it.from, until: it.until, heard_by }
    })
  }
}

// A logbook has one line for each warning that reached it and each catch in the report, and no
// more.
pub fn Report.expect_hazards_noted(self, logbooks: [Page]) {
  for seat, logbook in logbooks {
    name = @calls[0].players[seat].name
    var warned = List<Line>(), caught = List<Line>()
    for it in @hazards {
      heard = @first_chance(it, name)
      warning = ShownWarning { above: it.above, from: it.from, until: it.until, heard_by: none }
      if heard is some(at) {
        warned.push(Line { at, text: "Warned of {warning.words()}." })
      }

      if seat == 0 { continue }
      team = it.teams[seat - 1]
      expect team.name == name and team.heard == heard
      if team.caught is some(at) {
        caught.push(Line { at, text: "Caught in an avalanche above {title(it.above)}." })
      }
    }

    for (start, lines) in [("Warned", warned), ("Caught", caught)] {
      expect logbook.lines.filter(it => it.text.starts_with(start))
        == lines.sorted_by(it => it.at.hours())
    }
  }
}

// The lines that the text report has for this call, with single spaces between their words.
pub fn Call.text_lines(self) -> List<Text> {
  heard = if @in_contact.is_empty() { "nobody" } else { "\"{@in_contact.join(`", "`)}\"" }
  var lines: List<Text> = ["== {@at.words()}, {@sky}. In contact: {heard}"]
  for player in @players {
    var own = player.logbook.map(line => "{line.at.hour.zero_pad(2)}:00 {line.text}")
    if player.unheard_messages > 0 {
      own.push("Didn't know of {player.unheard_messages.with_noun("message", "messages")} waiting.")
    }

    for it in player.beliefs {
      if not it.was_right {
        own.push("{it.about} believed: {it.believed} actual: {it.actual}")
      }
    }

    heading = if player.name == "Base camp" { player.name } else { "\"{player.name}\"" }
    if not own.is_empty() { lines.append([heading] + own) }
  }

  lines
}

// The part of a text report that's about the calls, in the form that `text_lines` gives.
pub fn lines_about_calls(report: Str) -> List<Text> {
  (body, _) = report.cut_text("\nNever delivered\n")
  lines =
    body.lines().map(line => line.words().list().join(" ")).filter(line => not line.is_empty())
  copy lines[lines.find_where(line => line.starts_with("== ")) else lines.size..]
}
