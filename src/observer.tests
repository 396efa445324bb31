// Works out what the final report should say, from nothing but what each player was shown during
// the game. It shares no code with the report, and reads only the replies' JSON.
import json { Json }

pub data When { day: Int, hour: Int }
data Load { food: Int, fuel: Int, batteries: Int }
data ShownOrder { goal: Text, turn_around: When, return_to: Text }
data ShownCamp { camp: Text, as_of: When, stock: Load }
data ShownOutlook { from: When, sky: Text }
data ShownMessage { from: Text, to: Text, sent_at: When, text: Text }
data ShownRadio { in_contact_with: List<Text>, waiting: List<ShownMessage> }

data ShownTeam {
  name: Text,
  as_of: When,
  position: Text,
  fatigue_percent: Int,
  is_hungry: Bool,
  is_exhausted: Bool,
  has_summited: Bool,
  pack: Load,
  order: ShownOrder?,
}

// One player's situation as a call ended.
pub data Shown is Json {
  you: Text,
  now: When,
  sky: Text,
  forecast: List<ShownOutlook>,
  radio: ShownRadio,
  teams: List<ShownTeam>,
  camps: List<ShownCamp>,
}

pub data Line { at: When, text: Text }
pub data Page is Json { lines: List<Line> }

pub data Belief { about: Text, believed: Text, as_of: When?, actual: Text, was_right: Bool }
pub data Player { name: Text, logbook: List<Line>, unheard_messages: Int, beliefs: List<Belief> }
pub data Call { at: When, sky: Text, in_contact: List<Text>, players: List<Player> }
pub data Report is Json { calls: List<Call>, never_delivered: List<ShownMessage> }

pub fn When.hours(self) -> Int { 24 * (@day - 1) + @hour }
fn When.words(self) -> Text { "day {@day}, {@hour.zero_pad(2)}:00" }

fn Load.words(self) -> Text {
  "{@food} food, {@fuel} fuel, {@batteries} {if @batteries == 1 { "battery" } else { "batteries" }}"
}

fn title(place: Str) -> Text {
  match place {
    "base" => "base camp"
    "summit" => "the summit"
    else => place.replace("_", " ")
  }
}

fn ShownTeam.condition(self) -> Text {
  if @is_exhausted { return "exhausted" }
  strength = match @fatigue_percent {
    0..=29 => "fresh"
    30..=64 => "tired"
    else => "very tired"
  }

  strength + if @is_hungry { " and hungry" } else { "" }
}

fn ShownTeam.facts(self) -> List<(Text, Text)> {
  order = @order.map(it => {
    "{title(it.goal)} until {it.turn_around.words()}, then {title(it.return_to)}"
  })

  [
    ("position", @position),
    ("condition", @condition()),
    ("pack", @pack.words()),
    ("order", order else "none"),
    ("summit", if @has_summited { "reached" } else { "not reached" }),
  ]
}

fn belief(about: Str, believed: Str, as_of: When?, actual: Str) -> Belief {
  Belief { about, believed, as_of, actual, was_right: believed == actual }
}

// A leader knows the truth about their own team. A camp changes only while someone is there to see,
// so the truth about it is the newest that anyone has seen.
fn beliefs_of(player: Shown, everyone: [Shown], later_sky: Str, last_call: When) -> List<Belief> {
  var beliefs = List<Belief>()
  for number, seen in player.teams {
    real = everyone[number + 1].teams[number]
    for at, (topic, believed) in seen.facts() {
      if topic == "summit" and not real.has_summited { continue }
      beliefs.push(belief("{seen.name}'s {topic}", believed, seen.as_of, real.facts()[at].1))
    }
  }

  for number, seen in player.camps {
    sightings = everyone.map(it => it.camps[number])
    real = sightings.max_by(it => it.as_of.hours()) else panic("there are players")
    about = "stock at {title(seen.camp)}"
    beliefs.push(belief(about, seen.stock.words(), seen.as_of, real.stock.words()))
  }

  spell = (player.now.hours() + 6) / 6
  if spell > last_call.hours() / 6 { return beliefs }
  expected = player.forecast.first_where(it => it.from.hours() / 6 == spell)?.sky
  beliefs + [belief("weather in six hours", expected else "no forecast", none, later_sky)]
}

// `everyone` begins with base camp. `logbooks` are the whole game's, in the same order.
pub fn expected_call(
  everyone: [Shown],
  logbooks: [Page],
  previous_call: Int,
  later_sky: Str,
  last_call: When,
) -> Call {
  base = everyone[0]
  players = List.filled_by(everyone.size, seat => Player {
    name: everyone[seat].you,
    logbook: logbooks[seat].lines.filter(it => previous_call < it.at.hours() <= base.now.hours()),
    unheard_messages: waiting(everyone).count(it => it.to == everyone[seat].you),
    beliefs: beliefs_of(everyone[seat], everyone, later_sky, last_call),
  })

  Call { at: base.now, sky: base.sky, in_contact: base.radio.in_contact_with, players }
}

fn waiting(everyone: [Shown]) -> List<ShownMessage> { everyone.flat_map(it => it.radio.waiting) }

pub fn Report.lists_as_undelivered(self, at_the_end: [Shown]) -> Bool {
  @never_delivered.map(it => "{it}").sorted() == waiting(at_the_end).map(it => "{it}").sorted()
}

// The lines that the text report has for this call, with single spaces between their words.
pub fn Call.text_lines(self) -> List<Text> {
  heard = if @in_contact.is_empty() { "nobody" } else { @in_contact.join(", ") }
  var lines: List<Text> = ["== {@at.words()}, {@sky}. In contact: {heard}"]
  for player in @players {
    var own = player.logbook.map(line => "{line.at.hour.zero_pad(2)}:00 {line.text}")
    if player.unheard_messages > 0 {
      own.push("Didn't know of {player.unheard_messages.with_noun("message", "messages")} waiting.")
    }

    for it in player.beliefs {
      if not it.was_right {
        own.push("{it.about} believed: {it.believed} actual: {it.actual}")
      }
    }

    if not own.is_empty() { lines.append([player.name] + own) }
  }

  lines
}

// The part of a text report that's about the calls, in the form that `text_lines` gives.
pub fn lines_about_calls(report: Str) -> List<Text> {
  (body, _) = report.cut_text("\nNever delivered\n")
  lines =
    body.lines().map(line => line.words().list().join(" ")).filter(line => not line.is_empty())
  copy lines[lines.find_where(line => line.starts_with("== ")) else lines.size..]
}
