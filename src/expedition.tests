import ./game/clock { Schedule }

fn planned() -> Expedition {
  setup = Setup { seed: 1, schedule: Schedule { days: 2, calls: [6] } }
  Expedition("Spring", "ann", "", Settings { setup, supplies: none, seconds_per_call: none })
}

// What a reader can tell apart in a name.
type Mark = plain_e | accented_e | cyrillic_e | gap | invisible

// There are many ways to type each of those.
fn spellings(mark: Mark) -> List<Text> {
  match mark {
    :plain_e => ["e", "E"]
    :accented_e => ["\u{e9}", "\u{c9}", "e\u{301}", "E\u{200d}\u{301}"]
    :cyrillic_e => ["\u{435}", "\u{415}"]
    :gap => [" ", "  ", "\u{a0}", "\u{2003}", "\u{3000}", " \u{200b} "]
    :invisible => ["\u{200b}", "\u{ad}", "\u{34f}", "\u{3164}", "\u{fe0f}", "\u{feff}", "\u{e0041}"]
  }
}

// Each mark has a number that picks its spelling.
type Typing = List<(Mark, u8)> where it.size <= 4
type Typings = List<(Typing, Typing)> where 2 <= it.size <= max_teams

fn as_typed(typing: Typing) -> Text {
  typing.map(((mark, pick)) => spellings(mark)[pick % spellings(mark).size]).join("")
}

fn as_read(typing: Typing) -> Text {
  typing
    .map(((mark, _)) => match mark {
      :gap => " "
      :invisible => ""
      else => mark.name
    })
    .join("")
}

test "a team joins just if its name reads differently from the others, and that name reaches it" (
  typings: Typings,
) {
  var expedition = planned(), readings = Set<Text>()
  for number, (start, end) in typings {
    name = "{as_typed(start)}R{as_typed(end)}"
    if readings.add("{as_read(start)}R{as_read(end)}".words().list().join(" ")) {
      expedition.join("leader{number}", name)
      expect expedition.players[readings.size].name == name
      expect seat_named(expedition.player_names(), name) == readings.size
    } else {
      expect expedition.join("leader{number}", name) fails error.Error { status: 409, .. }
    }
  }
}

// U+0345 is an accent whose other case is a letter. Without the U+200B, these two would differ.
test "names that an order can't tell apart always clash" {
  var expedition = planned()
  expedition.join("bo", "\u{3b1}\u{345}\u{200b}\u{301}")
  expect expedition.join("cy", "\u{3b1}\u{3b9}\u{200b}\u{301}") fails error.Error {
    status: 409,
    ..,
  }
}
