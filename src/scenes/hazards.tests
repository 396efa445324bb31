// Planning and drawing hazards, being warned of them, and being caught by them.
import json
import server/scenarios { kill, start }
import ../game/clock
import ./helpers/bodies { first_call, hazard_json, time_json, with_hazards }
import ./helpers/observer
import ./helpers/party { Party, start_with, usual_start }
import ./helpers/server { sign_up, with_server }

fn expect_planning(refused: [Text], accepted: [Text]) {
  ann = sign_up("ann")
  for settings in refused {
    expect ann.post("/expeditions", "\{\"name\":\"Spring\",{settings}}").status() == 400
  }

  expect ann.get("/expeditions").int_at("expeditions.size") == 0
  for settings in accepted {
    expect ann.post("/expeditions", "\{\"name\":\"Spring\",{settings}}").status() == 201
  }
}

test "an expedition lists up to 12 hazards, each above a camp and with its times in order"
    with scenarios {
  with_server(() => {
    longest = hazard_json("camp_3", (1, 0), (1, 0), (24, 18))
    expect_planning(
      refused: [
        with_hazards([hazard_json("summit", (1, 6), (1, 12), (1, 18))]),
        with_hazards([hazard_json("base", (1, 13), (1, 12), (1, 18))]),
        with_hazards([hazard_json("base", (1, 6), (1, 12), (1, 12))]),
        with_hazards([longest, hazard_json("base", (1, 6), (1, 12), (24, 19))]),
        with_hazards([`{"above":"base"}`]),
        with_hazards(List.filled(13, longest)),
        "\"days\":23,{with_hazards([longest])}",
      ],
      accepted: [with_hazards([]), with_hazards([longest]), with_hazards(List.filled(12, longest))],
    )
  })
}

test "drawing hazards needs four days, and they count toward the 12" with scenarios {
  with_server(() => {
    listed = hazard_json("base", (1, 6), (1, 12), (1, 18))
    expect_planning(
      refused: [
        "\"drawn_hazards\":8,{with_hazards(List.filled(5, listed))}",
        `"drawn_hazards":-1`,
        `"drawn_hazards":13`,
        `"drawn_hazards":1,"days":3`,
      ],
      accepted: [
        "\"drawn_hazards\":8,{with_hazards(List.filled(4, listed))}",
        `"drawn_hazards":12,"days":4`,
        `"drawn_hazards":0,"days":1`,
      ],
    )
  })
}

test "the report lists hazards by when they begin, and then from the lowest up" with scenarios {
  with_server(() => {
    hazards: List<Text> = [
      hazard_json("camp_3", (2, 4), (2, 4), (9, 0)),
      hazard_json("base", (2, 0), (2, 5), (8, 0)),
      hazard_json("camp_2", (1, 0), (2, 5), (7, 0)),
    ]

    party = start_with(with_hazards(hazards.reversed()), seed: 3)
    report = party.final_report()
    expect report.int_at("hazards.size") == 3
    for at, listed in hazards {
      heard = if at == 2 { ",\"heard\":{first_call}" } else { "" }
      teams = ["Red", "Blue"].map(name => "\{\"name\":\"{name}\"{heard}}").join(",")
      expect report.json_at("hazards.{at}") == "{listed[..listed.size - 1]},\"teams\":[{teams}]}"
    }
  })
}

test "a seed draws the same hazards each time, and nothing shows them before they're warned"
    with scenarios {
  with_server(() => {
    plain = start_with(`"drawn_hazards":0`, seed: 7, host: "ann")
    party = start_with(`"drawn_hazards":8`, seed: 7, host: "bob")
    again = start_with(`"drawn_hazards":8`, seed: 7, host: "cat")
    planned = plain.base.post("/expeditions", `{"name":"Spring","seed":7,"drawn_hazards":8}`)
    for briefing in [planned, party.base.get(party.path)] {
      expect briefing.json_at("mountain") == plain.base.get(plain.path).json_at("mountain")
      expect not briefing.contains("hazard") and not briefing.contains("hour")
    }

    for _ in 0..8 {
      (shown, without) = (again.seen_by(again.base), plain.seen_by(plain.base))
      expect ["sky", "forecast"].all(field => shown.json_at(field) == without.json_at(field))
      for it in [again, plain] { it.next_call() }
    }

    report = party.final_report()
    expect report.int_at("hazards.size") == 8
    for at in 0..8 {
      times = ["warned", "from", "until"].map(
        field => json.decode<clock.Time>(report.json_at("hazards.{at}.{field}")).to_hour()
      )
      expect 6 <= times[0] and times[2] <= 24 * 23 + 18
      expect 24 <= times[1] - times[0] <= 36 and 12 <= times[2] - times[1] <= 24
    }

    expect start_with(`"drawn_hazards":8`, seed: 7, host: "dan").final_report().json_at("hazards")
      == report.json_at("hazards")
  })
}

fn Party.warnings(self) -> List<Text> { @players().map(it => @seen_by(it).json_at("warnings")) }

const no_warnings: List<Text> = ["[]", "[]", "[]"]

// Both teams go to camp 1, on their way to camp 2. Only Red listens to the evening call.
fn camp_below_a_hazard() -> Party {
  party = usual_start(with_hazards([hazard_json("camp_1", (1, 12), (2, 5), (2, 10))]))
  for (name, leader) in [("Red", party.red()), ("Blue", party.blue())] {
    party.order(name, :camp_2)
    party.set(leader, "plan", `{"ceiling":"camp_1"}`)
  }

  party.listen_at(party.blue(), [6])
  expect party.warnings() == no_warnings
  party.next_call()
  for number, leader in [party.red(), party.blue()] {
    expect party.put(leader, "plan", `{}`).text_at("teams.{number}.position") == "camp 1"
  }

  party
}

test "a warning reaches a team at a call that gets through, and not from the team beside it"
    with scenarios {
  with_server(() => {
    party = camp_below_a_hazard()
    warning = `{"above":"camp_1","from":{"day":2,"hour":5},"until":{"day":2,"hour":10}`
    heard = "[{warning}}]"
    expect party.warnings() == ["[{warning},\"heard_by\":[\"Red\"]}]", heard, "[]"]
    party.next_call()
    expect party.warnings() == ["[{warning},\"heard_by\":[\"Red\",\"Blue\"]}]", heard, heard]

    // Blue misses this call, but can tell that the warning has ended.
    party.next_call()
    expect party.warnings() == no_warnings
    for player in party.players() {
      expect party.logbook(player).filter(line => line.contains("Warned"))
        == ["Warned of avalanches above camp 1 from day 2, 05:00 until day 2, 10:00."]
    }
  })
}

test "base camp has a warning without listening, from the call at `warned` to the one before `until`"
    with scenarios {
  with_server(() => {
    party = usual_start(with_hazards([hazard_json("base", (1, 18), (2, 0), (2, 18))]))
    expect party.put(party.base, "radio", `{"listen_at":[]}`).json_at("warnings") == "[]"
    for _ in 0..2 {
      party.next_call()
      expect party.seen_by(party.base).json_at("warnings.0.heard_by") == "[]"
      expect party.warnings()[1..] == no_warnings[1..]
    }

    party.next_call()
    expect party.warnings() == no_warnings
  })
}

test "a warning outlasts a restart, and a team that never listens can't tell that there was one"
    with scenarios {
  with_server(() => {
    party = usual_start(with_hazards([hazard_json("camp_3", (1, 12), (2, 0), (3, 0))]))
    plain = usual_start(host: "bob")
    for it in [party, plain] { it.listen_at(it.blue(), []) }

    for call in 0..6 {
      expect party.seen_by(party.red()).int_at("warnings.size") == if call is 1..=3 { 1 } else { 0 }
      for what in ["situation", "logbook"] {
        expect party.get(party.blue(), what).body == plain.get(plain.blue(), what).body
      }

      (briefing, without) = (party.blue().get(party.path), plain.blue().get(plain.path))
      expect briefing.body.replace(briefing.text_at("id"), "").replace("ann's", "bob's")
        == without.body.replace(without.text_at("id"), "")

      for it in [party, plain] { it.next_call() }
      kill()
      start([])
    }
  })
}

test "a warned team waits in camp until the danger has passed, and then takes up its order"
    with scenarios {
  with_server(() => {
    party = usual_start(with_hazards([hazard_json("base", (1, 6), (1, 18), (2, 8))]))
    party.order("Red", :camp_1)
    for _ in 0..3 {
      shown = party.seen_by(party.red())
      expect shown.text_at("teams.0.position") == "base camp" and shown.int_at("warnings.size") == 1
      party.next_call()
    }

    expect party.story(party.red()) == [
      "1 06:00 Warned of avalanches above base camp from day 1, 18:00 until day 2, 08:00.",
      "2 14:00 Reached camp 1.",
    ]
  })
}

test "a team sets out 13 hours ahead of the danger, and is safe in the camp above" with scenarios {
  with_server(() => {
    party = usual_start(with_hazards([hazard_json("base", (1, 6), (1, 19), (2, 8))]))
    party.order("Red", :camp_1)
    for _ in 0..3 { party.next_call() }
    expect party.story(party.red()) == [
      "1 06:00 Warned of avalanches above base camp from day 1, 19:00 until day 2, 08:00.",
      "1 12:00 Reached camp 1.",
    ]
  })
}

test "the team that missed the warning is caught, while the one beside it waits" with scenarios {
  with_server(() => {
    party = camp_below_a_hazard()
    party.next_call()
    blue = party.seen_by(party.blue())
    expect blue.int_at("teams.1.altitude") == 5_897
      and blue.int_at("teams.1.fatigue_percent") == 100
    expect blue.json_at("teams.1.pack") == `{"food":2,"fuel":3,"batteries":5}`

    party.next_call()
    warned = "Warned of avalanches above camp 1 from day 2, 05:00 until day 2, 10:00."
    expect party.story(party.red())
      == ["1 12:00 Reached camp 1.", "1 18:00 {warned}", "2 18:00 Reached camp 2."]
    expect party.story(party.blue()) == [
      "1 12:00 Reached camp 1.",
      "1 18:00 Heard nothing from Base camp.",
      "2 06:00 Caught in an avalanche above camp 1.",
      "2 06:00 Too exhausted to climb again.",
      "2 06:00 {warned}",
      "2 11:00 Reached base camp.",
      "2 18:00 Heard nothing from Base camp.",
    ]

    report = party.final_report()
    expect report.json_at("hazards.0.teams.0") == `{"name":"Red","heard":{"day":1,"hour":18}}`
    expect report.json_at("hazards.0.teams.1")
      == `{"name":"Blue","heard":{"day":2,"hour":6},"caught":{"day":2,"hour":6}}`

    of_blue = json.decode<observer.Report>(report.body).calls.map(call => {
      call.players[2].beliefs.filter(it => it.about.contains("avalanches")).map(it => it.was_right)
    })

    expect of_blue == [[], [false], [true], []]
  })
}

// It's the evening call. Red is at camp 1, and due to go down into danger at 20:00.
fn camp_above_a_hazard(red_listens_at: [Int]) -> Party {
  party = usual_start(with_hazards([hazard_json("base", (1, 12), (1, 19), (2, 3))]))
  party.order("Red", :camp_1, 1, 20)
  party.listen_at(party.red(), red_listens_at)
  party.next_call()
  party
}

const caught_going_down: List<Text> = [
  "1 20:00 Turned around at the agreed time.",
  "1 21:00 Caught in an avalanche above base camp.",
  "1 21:00 Too exhausted to climb again.",
  "1 23:00 Reached base camp.",
]

test "a warned team turns around into danger, unless a new order keeps it up" with scenarios {
  with_server(() => {
    (party, is_extended) = (camp_above_a_hazard([6, 18]), each(false, true))
    if is_extended { party.order("Red", :camp_1, 2, 3) }
    party.next_call()
    story = party.story(party.red())
    expect story[1].starts_with("1 18:00 Warned of avalanches")
    expect story[2..]
      == if is_extended {
        [
          "1 18:00 Heard from Base camp: camp 1 until day 2, 03:00, then base camp",
          "2 03:00 Turned around at the agreed time.",
          "2 05:00 Reached base camp.",
        ]
      } else {
        caught_going_down
      }
  })
}

test "a team that misses the warning and the new order is caught going down" with scenarios {
  with_server(() => {
    party = camp_above_a_hazard([6])
    party.order("Red", :camp_1, 2, 3)
    party.next_call()
    expect party.story(party.red())[2..6] == caught_going_down
    expect not party.story(party.red()).any(line => line.contains("Warned"))
    expect party.final_report().json_at("hazards.0.teams.0")
      == `{"name":"Red","caught":{"day":1,"hour":21}}`
    expect party.get(party.red(), "report.txt").contains(`"Red"   never heard the warning`)
  })
}

test "a team is caught in the hour that it reaches a camp, but not in the next" with scenarios {
  with_server(() => {
    from = each(11, 12)
    party = usual_start(with_hazards([hazard_json("base", (1, from), (1, from), (1, 14))]))
    party.order("Red", :camp_1)
    for _ in 0..2 {
      expect party.warnings() == no_warnings
      party.next_call()
    }

    story: List<Text> = [
      "1 12:00 Reached camp 1.",
      "1 12:00 Caught in an avalanche above base camp.",
      "1 12:00 Too exhausted to climb again.",
      "1 16:00 Reached base camp.",
    ]

    expect party.story(party.red()) == story[..if from == 11 { 4 } else { 1 }]
    expect party.final_report().int_at("hazards.0.from.hour") == from
  })
}

test "a team that's caught as it arrives leaves its drop, and takes the rest home" with scenarios {
  with_server(() => {
    party = usual_start(with_hazards([hazard_json("base", (1, 11), (1, 11), (1, 14))]))
    party.order("Red", :camp_1)
    party.set(party.red(), "plan", `{"drop":{"food":3}}`)
    party.next_call()
    home = party.seen_by(party.red())
    expect home.text_at("teams.0.position") == "base camp"
    expect home.int_at("camps.1.stock.food") == 3 and home.int_at("teams.0.pack.food") == 1
  })
}

test "a team that goes down past a camp is caught on both sides of it" with scenarios {
  with_server(() => {
    party = usual_start(with_hazards([
      hazard_json("camp_1", (1, 14), (1, 14), (1, 16)),
      hazard_json("base", (1, 14), (1, 14), (1, 15)),
    ]))

    party.order("Red", :camp_2, 1, 14)
    party.next_call()
    expect party.story(party.red()) == [
      "1 12:00 Reached camp 1.",
      "1 14:00 Turned around at the agreed time.",
      "1 15:00 Caught in an avalanche above base camp.",
      "1 15:00 Caught in an avalanche above camp 1.",
      "1 15:00 Too exhausted to climb again.",
      "1 18:00 Reached base camp.",
    ]

    report = party.final_report()
    expect report.text_at("hazards.0.above") == "base"
    for at in 0..2 {
      expect report.json_at("hazards.{at}.teams.0.caught") == time_json(1, 15)
    }
  })
}
