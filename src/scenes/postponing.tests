// Postponing a turn-around, for teams in contact and for those that have to wait.
import json
import tasks
import server/scenarios { Reply, TestClient, kill, start }
import ./helpers/bodies { first_call, hazard_json, order_json, time_json, with_hazards }
import ./helpers/observer
import ./helpers/party { Party, usual_start }
import ./helpers/server { sign_up, with_server }

fn turn_around_in(situation: Reply, number: Int) -> Text {
  situation.json_at("teams.{number}.order.turn_around")
}

// Both teams are sent to camp 1, and are to turn around at these hours of day 1.
fn send_both_up_until(red_hour: Int, blue_hour: Int, hazards: [Text] = []) -> Party {
  party = usual_start(with_hazards(hazards))
  party.order("Red", :camp_1, 1, red_hour)
  party.order("Blue", :camp_1, 1, blue_hour)
  party
}

test "one request postpones every team's turn-around" with scenarios {
  with_server(() => {
    party = send_both_up_until(20, 22)
    party.next_call()
    reply = party.postpone(`{"hours":7}`)
    for number, hour in [3, 5] {
      expect reply.json_at("teams.{number}.order")
        == "\{\"goal\":\"camp_1\",\"turn_around\":{time_json(2, hour)},\"return_to\":\"base\"}"
    }

    for _ in 0..2 { party.next_call() }
    expect party.story(party.base)[2..] == [
      "1 18:00 Postponed Red's turn-around to day 2, 03:00.",
      "1 18:00 Postponed Blue's turn-around to day 2, 05:00.",
    ]

    for (leader, turns, is_home) in [
      (party.red(), "03:00", "05:00"),
      (party.blue(), "05:00", "07:00"),
    ] {
      expect party.story(leader) == [
        "1 12:00 Reached camp 1.",
        "1 18:00 Turn-around postponed to day 2, {turns}.",
        "2 {turns} Turned around at the agreed time.",
        "2 {is_home} Reached base camp.",
      ]
    }

    calls = json.decode<observer.Report>(party.final_report().body).calls
    text = party.get(party.red(), "report.txt").body
    for seat, player in party.players() {
      expect calls.flat_map(call => call.players[seat].logbook.map(it => it.text))
        == party.logbook(player)
      expect party.story(player).all(line => text.contains(line[2..]))
    }
  })
}

test "a postponement whose `to` is null is for every team" with scenarios {
  with_server(() => {
    reply = send_both_up_until(20, 22).postpone(`{"hours":7,"to":null}`)
    expect turn_around_in(reply, 0) == time_json(2, 3)
    expect turn_around_in(reply, 1) == time_json(2, 5)
  })
}

test "a postponement for one team takes back its leader's ready, and keeps it out of danger"
    with scenarios {
  with_server(() => {
    party = send_both_up_until(20, 22, [hazard_json("base", (1, 12), (1, 19), (2, 3))])
    party.next_call()
    for leader in [party.red(), party.blue()] { _ = party.ready(leader, party.now()) }
    expect party.postpone(`{"hours":7,"to":"red"}`).json_at("waiting_for") == `["Base camp","Red"]`
    for player in [party.base, party.red()] { _ = party.ready(player, party.now()) }
    expect party.story(party.red())[2..] == [
      "1 18:00 Turn-around postponed to day 2, 03:00.",
      "2 03:00 Turned around at the agreed time.",
      "2 05:00 Reached base camp.",
    ]

    expect party.story(party.blue())[2..4] == [
      "1 22:00 Turned around at the agreed time.",
      "1 23:00 Caught in an avalanche above base camp.",
    ]
  })
}

test "postponements add up and outlast a restart, and a new order replaces them" with scenarios {
  with_server(() => {
    party = usual_start()
    party.order("Red", :camp_1, 1, 20)
    _ = (party.postpone(`{"hours":3}`), party.postpone(`{"hours":4}`))
    expect party.story(party.red()) == [
      "1 06:00 Turn-around postponed to day 1, 23:00.",
      "1 06:00 Turn-around postponed to day 2, 03:00.",
    ]

    kill()
    start([])
    expect turn_around_in(party.seen_by(party.red()), 0) == time_json(2, 3)
    party.next_call()
    party.order("Red", :camp_1, 1, 19)
    party.next_call()
    expect party.story(party.red()).last() == "1 21:00 Reached base camp."
  })
}

test "postponing leaves a team as it is if its time has passed, or it has no order" with scenarios {
  with_server(() => {
    party = usual_start(teams: ["Red", "Blue", "Green"])
    (base, red, blue, green) = (party.base, party.red(), party.blue(), party.leaders[2])
    party.order("Red", :camp_1, 1, 14)
    party.order("Blue", :camp_1, 1, 18)
    party.next_call()
    _ = party.ready(green, first_call)
    for leader in [red, blue, green] { _ = party.ready(leader, party.now()) }
    reply = party.postpone(`{"hours":12}`)
    expect turn_around_in(reply, 0) == time_json(1, 14)
    expect not reply.json_at("teams.2").contains("order")
    expect reply.json_at("waiting_for") == `["Base camp","Blue"]`
    for _ in 0..2 {
      call = party.now()
      for player in [red, blue, green, base] { _ = party.ready(player, call) }
    }

    expect party.story(base)[2..] == ["1 18:00 Postponed Blue's turn-around to day 2, 06:00."]
    expect party.story(green) == []
    expect party.story(red)[1..]
      == ["1 14:00 Turned around at the agreed time.", "1 16:00 Reached base camp."]
    expect party.story(blue)[1..] == [
      "1 18:00 Turn-around postponed to day 2, 06:00.",
      "2 06:00 Turned around at the agreed time.",
      "2 08:00 Reached base camp.",
    ]
  })
}

test "a turn-around is postponed no further than the last call" with scenarios {
  with_server(() => {
    party = usual_start()
    party.order("Red", :camp_1, 24, 12)
    for _ in 0..2 {
      expect turn_around_in(party.postpone(`{"hours":72}`), 0) == time_json(24, 18)
      expect party.logbook(party.base, from: 1) == ["Postponed Red's turn-around to day 24, 18:00."]
      expect party.logbook(party.red(), from: 1) == ["Turn-around postponed to day 24, 18:00."]
    }
  })
}

fn Party.expect_refused_postponement(self, sender: TestClient, body: Str, status: Int) -> Reply {
  before = @everything_shown()
  reply = @post(sender, "postpone", body)
  expect reply.status() == status and @everything_shown() == before
  reply
}

test "a postponement is refused for bad hours, or as an order would be, and changes nothing"
    with scenarios {
  with_server(() => {
    (party, seven) = (send_both_up_until(20, 22), `{"hours":7}`)
    for body in [`{}`, `{"hours":0}`, `{"hours":-1}`, `{"hours":73}`, `{"hours":1.5}`] {
      expect party.expect_refused_postponement(party.base, body, 400).text_at("field") == "hours"
    }

    for to in ["Nobody", "Base camp", ""] {
      body = json.object().put("hours", 7).put("to", to).finish()
      expect party.expect_refused_postponement(party.base, body, 400).body
        == party.post(party.base, "orders", order_json(to, :camp_1, 1, 19)).body
    }

    expect party.expect_refused_postponement(party.red(), seven, 403).text_at("error")
      == "base_only"
    _ = party.expect_refused_postponement(sign_up("dee"), seven, 404)
    party.call_off()
    expect party.expect_refused_postponement(party.base, seven, 409).text_at("error") == "over"

    id = party.base.post("/expeditions", `{"name":"Autumn"}`).text_at("id")
    expect party.base.post("/expeditions/{id}/postpone", seven).text_at("error") == "not_started"
  })
}

test "a request to postpone is one of base camp's 1,000 writings, however many teams it moves"
    with scenarios {
  with_server(() => {
    party = send_both_up_until(20, 22)
    for _ in 0..998 {
      expect party.post(party.base, "postpone", `{"hours":72}`).status() == 200
    }

    for (what, body) in [("postpone", `{"hours":1}`), ("notes", `{"text":"Hello"}`)] {
      expect party.post(party.base, what, body).text_at("error") == "too_much_written"
    }
  })
}

// It's the evening call, and both teams are at camp 1. Red won't listen until the morning.
fn camp_with_red_silent(red_until_day: Int) -> Party {
  party = usual_start()
  party.order("Red", :camp_1, red_until_day, 20)
  party.order("Blue", :camp_1, 1, 22)
  party.listen_at(party.red(), [6])
  party.next_call()
  party
}

test "a team that misses a postponement turns around at its old time, and then stays home"
    with scenarios {
  with_server(() => {
    party = camp_with_red_silent(1)
    _ = party.ready(party.red(), party.now())
    reply = party.postpone(`{"hours":48}`)
    expect turn_around_in(reply, 0) == time_json(1, 20)
    expect turn_around_in(reply, 1) == time_json(3, 22)
    expect reply.json_at("waiting_for") == `["Base camp","Blue"]`
    expect reply.json_at("radio.waiting")
      == `[{"from":"Base camp","to":"Red","sent_at":{"day":1,"hour":18},"text":"","postpone_hours":48}]`

    for player in [party.base, party.blue()] { _ = party.ready(player, party.now()) }
    expect party.seen_by(party.base).json_at("radio.waiting") == "[]"
    expect party.story(party.base)[2..] == [
      "1 18:00 Heard nothing from Red.",
      "1 18:00 Wrote to Red: turn around 48 h later",
      "1 18:00 Postponed Blue's turn-around to day 3, 22:00.",
      "2 06:00 Too late to postpone Red's turn-around by 48 h.",
    ]

    party.next_call()
    expect party.story(party.red())[1..] == [
      "1 18:00 Heard nothing from Base camp.",
      "1 20:00 Turned around at the agreed time.",
      "1 22:00 Reached base camp.",
      "2 06:00 Too late to postpone the turn-around by 48 h.",
      "2 18:00 Heard nothing from Base camp.",
    ]
  })
}

test "a waiting postponement outlasts a restart, and is noted at the call that brings it"
    with scenarios {
  with_server(() => {
    party = camp_with_red_silent(2)
    _ = party.postpone(`{"hours":7,"to":"Red"}`)
    kill()
    start([])
    party.next_call()
    expect turn_around_in(party.seen_by(party.base), 0) == time_json(3, 3)
    expect party.story(party.base).last() == "2 06:00 Postponed Red's turn-around to day 3, 03:00."
    expect party.story(party.red()).last() == "2 06:00 Turn-around postponed to day 3, 03:00."
  })
}

test "a waiting postponement's line has its message, and the line for its arrival has none"
    with scenarios {
  with_server(() => {
    party = usual_start()
    party.order("Red", :camp_1, 2, 20)
    party.listen_at(party.red(), [6])
    party.next_call()
    _ = party.postpone(`{"hours":7}`)
    party.next_call()

    page = party.get(party.base, "logbook")
    expect page.text_at("lines.2.text") == "Wrote to Red: turn around 7 h later"
    expect page.json_at("lines.2.message")
      == `{"from":"Base camp","to":"Red","sent_at":{"day":1,"hour":18},"text":"","postpone_hours":7}`
    expect page.json_at("lines.3")
      == `{"at":{"day":2,"hour":6},"text":"Postponed Red's turn-around to day 3, 03:00."}`
  })
}

// Base camp's, and then Red's.
fn Party.too_late_lines(self) -> List<Text> {
  (@story(@base) + @story(@red())).filter(line => line.contains("Too late"))
}

test "both logbooks and both forms of the report say that a postponement came too late"
    with scenarios {
  with_server(() => {
    party = usual_start()
    party.order("Red", :camp_1, 2, 12)
    party.set(party.red(), "fallback", `{"after_missed_calls":2,"action":"carry_on"}`)
    party.listen_at(party.red(), [])
    party.next_call()
    _ = party.postpone(`{"hours":24}`)
    party.next_call()
    party.listen_at(party.red(), [6, 18])
    party.next_call()

    lines = party.too_late_lines()
    expect lines == [
      "2 18:00 Too late to postpone Red's turn-around by 24 h.",
      "2 18:00 Too late to postpone the turn-around by 24 h.",
    ]

    expect party.story(party.red()).has("2 14:00 Reached base camp.")
    expect party.seen_by(party.base).json_at("radio.waiting") == "[]"
    expect turn_around_in(party.seen_by(party.red()), 0) == time_json(2, 12)
    for form in [party.final_report(), party.get(party.red(), "report.txt")] {
      expect lines.all(line => form.contains(line[8..])) and form.body.count("Too late") == 2
    }
  })
}

test "late postponements outlast a restart, and keep their place among a call's messages"
    with scenarios {
  with_server(() => {
    party = usual_start()
    party.order("Red", :camp_1, 3, 12)
    party.listen_at(party.red(), [6])
    party.next_call()
    party.order("Red", :camp_1, 2, 4)
    _ = (party.postpone(`{"hours":12}`), party.postpone(`{"hours":2}`))
    kill()
    start([])
    for _ in 0..2 { party.next_call() }
    expect party.story(party.red())[2..] == [
      "2 06:00 Heard from Base camp, 12 h late: camp 1 until day 2, 04:00, then base camp",
      "2 06:00 Too late to postpone the turn-around by 12 h.",
      "2 06:00 Too late to postpone the turn-around by 2 h.",
      "2 08:00 Reached base camp.",
      "2 18:00 Heard nothing from Base camp.",
    ]
  })
}

test "a postponement is in time at the team's very hour, and waits even if no call comes by then"
    with scenarios {
  with_server(() => {
    (party, is_in_time) = (usual_start(), each(true, false))
    if is_in_time { party.order("Red", :camp_1, 2, 6) } else { party.order("Red", :camp_1, 1, 20) }
    party.listen_at(party.red(), [6])
    party.next_call()
    expect party.postpone(`{"hours":7}`).int_at("radio.waiting.0.postpone_hours") == 7
    party.next_call()
    if is_in_time {
      expect turn_around_in(party.seen_by(party.red()), 0) == time_json(2, 13)
      expect party.too_late_lines() == []
    } else {
      expect party.too_late_lines() == [
        "2 06:00 Too late to postpone Red's turn-around by 7 h.",
        "2 06:00 Too late to postpone the turn-around by 7 h.",
      ]
    }
  })
}

test "both forms of the report list a postponement that never got through" with scenarios {
  with_server(() => {
    party = camp_with_red_silent(1)
    _ = party.postpone(`{"hours":7}`)
    expect party.final_report().int_at("never_delivered.0.postpone_hours") == 7
    expect party.get(party.red(), "report.txt").body
      .ends_with("Never delivered\n  day 1, 18:00, postponement from Base camp to Red: 7 h\n")
  })
}

test "if a postponement has no room to wait for one team, no team gets it" with scenarios {
  with_server(() => {
    party = send_both_up_until(20, 22)
    party.listen_at(party.blue(), [6])
    party.next_call()
    for _ in 0..50 { _ = party.postpone(`{"hours":1}`) }
    expect party.expect_refused_postponement(party.base, `{"hours":1}`, 409).text_at("error")
      == "too_many_waiting"
    _ = party.postpone(`{"hours":1,"to":"Red"}`)
  })
}

test "postponements that are sent at once, and sent again, each count once, whatever fails"
    with scenarios {
  with_server(() => {
    party = send_both_up_until(20, 22)
    senders = ["a", "b", "c"].map(key => party.base.with_header("idempotency-key", key))
    _ = simulate(() => tasks.map_index(3, at => party.post(senders[at], "postpone", `{"hours":2}`)))
    for sender in senders {
      expect party.post(sender, "postpone", `{"hours":2}`).status() == 200
    }

    expect turn_around_in(party.seen_by(party.red()), 0) == time_json(2, 2)
    expect party.story(party.red()).size == 3
  })
}
