// When a logbook says that its team turned around.
import server/scenarios
import ../game/mountain { Place }
import ./helpers/party { Party, dated_lines, start_with }
import ./helpers/server { with_server }

// Red is the only team. At the first call, it packs and is ordered to camp 1. Left alone, it gets
// there at 12:00.
fn send_red_up_alone(turn_around_hour: Int, return_to: Place = :base) -> Party {
  party = start_with("", seed: 11, teams: ["Red"])
  party.set(party.red(), "pack", `{"food":4,"fuel":6,"batteries":4}`)
  party.order("Red", :camp_1, 1, turn_around_hour, return_to)
  party
}

fn Party.reds_position(self) -> Text { @seen_by(@red()).text_at("teams.0.position") }

// Calls the expedition off, and expects this story in Red's logbook and in both forms of the
// report.
fn Party.expect_ending(self, story: [Text]) {
  @call_off()
  expect @story(@red()) == story

  report = @get(@red(), "report")
  by_call = List.filled_by(report.int_at("calls.size"), at => {
    dated_lines(report, "calls.{at}.players.1.logbook")
  })

  expect by_call.flat_map(lines => lines)[1..] == story

  text = @get(@red(), "report.txt").body
  expect story.all(line => text.contains(line[2..]))
  expect text.count("Turned around") == story.count(line => line.contains("Turned around"))
}

test "a team whose time is extended at the call hasn't turned around" with scenarios {
  with_server(() => {
    party = send_red_up_alone(18)
    party.next_call()
    party.order("Red", :camp_1, 3, 6)
    party.next_call()
    expect party.reds_position() == "camp 1"
    party.expect_ending([
      "1 12:00 Reached camp 1.",
      "1 18:00 Heard from Base camp: camp 1 until day 3, 06:00, then base camp",
    ])
  })
}

test "a turn-around at a call's time is written once that call has ended" with scenarios {
  with_server(() => {
    party = send_red_up_alone(18)
    party.next_call()
    expect party.story(party.red()) == ["1 12:00 Reached camp 1."]
    party.next_call()
    party.expect_ending([
      "1 12:00 Reached camp 1.",
      "1 18:00 Turned around at the agreed time.",
      "1 20:00 Reached base camp.",
    ])
  })
}

test "a team that misses the extension turns around, after that call's other lines" with scenarios {
  with_server(() => {
    party = send_red_up_alone(18)
    party.listen_at(party.red(), [6])
    party.next_call()
    party.order("Red", :camp_1, 3, 6)
    party.next_call()
    party.expect_ending([
      "1 12:00 Reached camp 1.",
      "1 18:00 Heard nothing from Base camp.",
      "1 18:00 Turned around at the agreed time.",
      "1 20:00 Reached base camp.",
      "2 06:00 Heard from Base camp, 12 h late: camp 1 until day 3, 06:00, then base camp",
    ])
  })
}

test "a team that's caught between camps turns around, even below its return_to" with scenarios {
  with_server(() => {
    party = send_red_up_alone(9, return_to: :camp_1)
    party.next_call()
    party.expect_ending(["1 09:00 Turned around at the agreed time.", "1 10:00 Reached base camp."])
  })
}

test "a team that's already at its return_to doesn't turn around" with scenarios {
  with_server(() => {
    party = send_red_up_alone(14, return_to: :camp_1)
    party.next_call()
    expect party.reds_position() == "camp 1"
    party.expect_ending(["1 12:00 Reached camp 1."])
  })
}

test "a team that its leader has already sent down doesn't turn around" with scenarios {
  with_server(() => {
    party = send_red_up_alone(19)
    party.next_call()
    party.set(party.red(), "plan", `{"ceiling":"base"}`)
    party.next_call()
    party.expect_ending(["1 12:00 Reached camp 1.", "1 20:00 Reached base camp."])
  })
}

test "a team that its fallback has already sent down doesn't turn around" with scenarios {
  with_server(() => {
    party = send_red_up_alone(19)
    party.listen_at(party.red(), [6])
    party.set(party.red(), "fallback", `{"after_missed_calls":1,"action":"turn_back"}`)
    for _ in 0..2 { party.next_call() }
    party.expect_ending([
      "1 12:00 Reached camp 1.",
      "1 18:00 Heard nothing from Base camp.",
      "1 18:00 Switched to the fallback plan.",
      "1 20:00 Reached base camp.",
    ])
  })
}

test "an expedition that ends at the turn-around time has no turn-around" with scenarios {
  with_server(() => {
    party = send_red_up_alone(18)
    party.next_call()
    party.expect_ending(["1 12:00 Reached camp 1."])
  })
}
