// Orders, plans, packing and notes, and the logbook that records them.
import json
import tasks
import server/scenarios { kill, start }
import ./helpers/bodies { first_call, order_json, red_stays_up, red_to_camp_1 }
import ./helpers/party { start_with, start_with_noon_call, usual_start }
import ./helpers/server { with_server }

test "an order to stay up goes unheard, so the team turns around at its time" with scenarios {
  with_server(() => {
    party = start_with_noon_call()
    party.send_red_up_in_silence()
    expect party.post(party.base, "orders", red_stays_up).text_at("radio.waiting.0.text")
      == "Stay up"
    party.next_call()
    kill()
    start([])

    (red, base) = (party.seen_by(party.red()), party.seen_by(party.base))
    expect red.text_at("teams.0.position") == "camp 1" and red.int_at("camps.1.stock.food") == 4
    expect red.int_at("teams.0.order.turn_around.hour") == 19 and not red.contains("Stay up")
    expect base.json_at("teams.0.as_of") == first_call and base.int_at("camps.1.stock.food") == 0
    expect base.json_at("radio.in_contact_with") == `["Blue"]`

    party.next_call()
    morning = party.seen_by(party.base)
    expect morning.text_at("teams.0.position") == "base camp"
    expect morning.int_at("camps.1.stock.food") == 4 and morning.int_at("radio.waiting.size") == 0
  })
}

test "a new order takes back its leader's ready" with scenarios {
  with_server(() => {
    party = start_with_noon_call()
    _ = (party.ready(party.red(), first_call), party.ready(party.blue(), first_call))
    expect party.post(party.base, "orders", red_to_camp_1).json_at("waiting_for")
      == `["Base camp","Red"]`
  })
}

test "an order's `to` ignores case and outer spaces, but not invisible characters" with scenarios {
  with_server(() => {
    party = usual_start(teams: ["Red\u{200b}"])
    refusal = party.post(party.base, "orders", red_to_camp_1)
    expect refusal.status() == 400 and refusal.text_at("field") == "to"
    party.order(" RED\u{200b}", :camp_1)
  })
}

test "what a new plan leaves out goes back to its default" with scenarios {
  with_server(() => {
    party = usual_start()
    party.set(party.red(), "plan", `{"ceiling":"camp_1","drop":{"food":2}}`)
    expect party.put(party.red(), "plan", `{"pace":"fast"}`).json_at("teams.0.plan")
      == `{"ceiling":"summit","pace":"fast","drop":{"food":0,"fuel":0,"batteries":0}}`
  })
}

test "a move that isn't the player's to make, or breaks the rules, is refused" with scenarios {
  with_server(() => {
    party = start_with_noon_call()
    (base, red) = (party.base, party.red())
    for (reply, code) in [
      (party.post(red, "orders", red_to_camp_1), "base_only"),
      (party.put(base, "pack", `{"food":1}`), "leaders_only"),
      (party.post(red, "messages", `{"to":"Blue","text":"Hello"}`), "no_such_link"),
      (party.put(red, "pack", `{"food":13}`), "too_heavy"),
      (party.put(red, "radio", `{"listen_at":[7]}`), "not_a_call"),
      (party.post(base, "orders", order_json("Red", :camp_1, 1, 6)), "bad_turn_around"),
      (party.post(base, "orders", order_json("Red", :camp_1, 1, 19, :camp_2)), "return_above_goal"),
    ] {
      expect reply.text_at("error") == code
    }

    expect party.post(base, "orders", order_json("Green", :camp_1, 1, 19)).text_at("field") == "to"
    expect party.post(base, "orders", order_json("Red", :camp_1, 1, 19, :summit)).status() == 400
    expect party.post(red, "notes", `{"text":"\u001b[2J"}`).status() == 400
    expect party.put(red, "pack", `{"food":-1}`).status() == 400
  })
}

test "when two teams reach for the last of the food, only one gets it" with scenarios {
  with_server(() => {
    party = start_with(`"supplies":{"food":5}`, seed: 3)
    statuses = simulate(only: [], () => {
      tasks.map_index(2, at => party.put(party.players()[at + 1], "pack", `{"food":4}`).status())
    })

    expect statuses.sorted() == [200, 409]
    expect party.seen_by(party.base).int_at("camps.0.stock.food") == 1
  })
}

test "a logbook has what its player did and heard, when they heard it" with scenarios {
  with_server(() => {
    party = start_with_noon_call()
    party.send_red_up_in_silence()
    _ = party.post(party.base, "messages", `{"to":"Red","text":"Well done"}`)
    _ = party.post(party.red(), "notes", `{"text":"Heavy loads"}`)
    for _ in 0..2 { party.next_call() }
    expect party.logbook(party.red()) == [
      "Heard from Base camp: camp 1 until day 1, 19:00, then base camp",
      "Reached camp 1.",
      "Heard nothing from Base camp.",
      `Noted: "Heavy loads"`,
      "Heard nothing from Base camp.",
      "Turned around at the agreed time.",
      "Reached base camp.",
      `Heard from Base camp, 18 h late: "Well done"`,
    ]

    expect party.logbook(party.red(), from: 7).size == 1 and party.logbook(party.blue()) == []
  })
}

test "a player may write 1,000 times, and reads it all back 200 lines at a time" with scenarios {
  with_server(() => {
    party = start_with_noon_call()
    notes = List.filled_by(1_001, at => json.object().put("text", "{at}").finish())
    expect notes[..1_000].all(note => party.post(party.red(), "notes", note).status() == 200)
    expect party.post(party.red(), "notes", notes[1_000]).text_at("error") == "too_much_written"
    expect party.post(party.blue(), "notes", notes[1_000]).status() == 200

    for (from, next) in [(0, 200), (200, 400), (950, 1_000), (1_000, 1_000), (5_000, 5_000)] {
      expect party.get(party.red(), "logbook?from={from}").int_at("next") == next
      expect party.logbook(party.red(), from)
        == List.filled_by(next - from, at => "Noted: \"{from + at}\"")
    }
  })
}
