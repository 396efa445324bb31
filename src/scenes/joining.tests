// Planning an expedition, joining it, starting it and leaving it.
import tasks
import server/scenarios { kill, start, wait }
import ./helpers/bodies { first_call, noon_call }
import ./helpers/party { dated_lines, start_with, start_with_noon_call, usual_start }
import ./helpers/server { join, sign_up, with_server }

test "an expedition is planned once for each idempotency key, even across a crash" with scenarios {
  with_server(() => {
    ann = sign_up("ann").with_header("idempotency-key", "k")
    id = ann.post("/expeditions", `{"name":"Spring"}`).text_at("id")
    kill()
    start([])
    expect ann.post("/expeditions", `{"name":"Spring"}`).text_at("id") == id
  })
}

test "an expedition needs a name that can be shown" with scenarios {
  with_server(() => {
    ann = sign_up("ann")
    for body in ["\{}", `{"name":" "}`, `{"name":"a\nb"}`] {
      expect ann.post("/expeditions", body).status() == 400
    }
  })
}

test "leaders join by invitation, once each, under different names" with scenarios {
  with_server(() => {
    (ann, bo, cy) = (sign_up("ann"), sign_up("bo"), sign_up("cy"))
    planned = ann.post("/expeditions", `{"name":"Spring","seed":7}`)
    (path, invitation) = ("/expeditions/{planned.text_at("id")}", planned.text_at("invitation"))
    expect bo.get(path).status() == 404 and join(bo, "a guess", "Red").status() == 404
    expect join(bo, invitation, "Red").text_at("you") == "Red"
    expect join(bo, invitation, "Blue").text_at("error") == "already_joined"
    expect join(cy, invitation, each("red ", "base camp")).text_at("error") == "name_taken"

    shown = bo.get(path)
    expect shown.json_at("teams") == `["Red"]` and not shown.contains(invitation)
    expect shown.json_at("mountain") == planned.json_at("mountain")
    expect bo.get("/expeditions").text_at("expeditions.0.name") == "Spring"
  })
}

test "a team can't join under a name that looks the same as another's, or like none"
    with scenarios {
  with_server(() => {
    (ann, cy) = (sign_up("ann"), sign_up("cy"))
    invitation = ann.post("/expeditions", `{"name":"Spring"}`).text_at("invitation")
    expect join(sign_up("bo"), invitation, "Red").status() == 201
    for name in ["Red\u{200b}", "R\u{200d}ed", "Base  camp", "Base\u{a0}camp"] {
      refusal = join(cy, invitation, name)
      expect refusal.status() == 409 and refusal.text_at("error") == "name_taken"
    }

    for name in ["\u{200b}", "\u{200b} \u{3164}"] {
      refusal = join(cy, invitation, name)
      expect refusal.status() == 400 and refusal.text_at("field") == "name"
    }

    for number, name in ["Red 2", "Re d", "R\u{435}d", " Dark\u{a0} Bl\u{200b}ue"] {
      expect join(sign_up("leader{number}"), invitation, name).text_at("you") == name
    }
  })
}

test "when seven leaders join at once, six get in" with scenarios {
  with_server(() => {
    invitation = sign_up("ann").post("/expeditions", `{"name":"Spring"}`).text_at("invitation")
    leaders = List.filled_by(7, number => sign_up("leader{number}"))
    statuses = simulate(only: [], () => {
      tasks.map_index(7, number => join(leaders[number], invitation, "Team {number}").status())
    })

    expect statuses.sorted() == [201, 201, 201, 201, 201, 201, 409]
  })
}

test "base camp starts the climb once a team has joined, and then nobody else can join"
    with scenarios {
  with_server(() => {
    (ann, bo) = (sign_up("ann"), sign_up("bo"))
    planned = ann.post("/expeditions", `{"name":"Spring","supplies":{"food":9}}`)
    (path, invitation) = ("/expeditions/{planned.text_at("id")}", planned.text_at("invitation"))
    expect ann.post("{path}/start", "").text_at("error") == "no_teams"
    expect ann.get("{path}/situation").text_at("error") == "not_started"
    _ = join(bo, invitation, "Red")
    expect bo.post("{path}/start", "").status() == 403
    expect ann.post("{path}/start", "").json_at("camps.0.stock")
      == `{"food":9,"fuel":0,"batteries":0}`
    expect ann.post("{path}/start", "").text_at("error") == "started"
    expect join(sign_up("cy"), invitation, "Blue").text_at("error") == "started"
  })
}

test "unless supplies are given, they go by the number of days and teams" with scenarios {
  with_server(() => {
    (settings, stock) = each(
      ("", `{"food":104,"fuel":156,"batteries":108}`),
      (`"days":1`, `{"food":12,"fuel":18,"batteries":4}`),
    )

    party = start_with(settings, seed: 7)
    expect party.seen_by(party.base).json_at("camps.0.stock") == stock
  })
}

test "before the start, a leader may leave, and base camp's leaving cancels it all" with scenarios {
  with_server(() => {
    (ann, bo) = (sign_up("ann"), sign_up("bo"))
    planned = ann.post("/expeditions", `{"name":"Spring"}`)
    (path, invitation) = ("/expeditions/{planned.text_at("id")}", planned.text_at("invitation"))
    _ = join(bo, invitation, "Red")
    expect bo.delete("{path}/seat").status() == 204
    expect bo.get(path).status() == 404 and ann.get(path).int_at("teams.size") == 0

    _ = join(bo, invitation, "Red")
    expect ann.delete("/me").status() == 204
    wait(1m)
    expect bo.get(path).status() == 404 and join(bo, invitation, "Red").status() == 404
  })
}

test "nobody waits for a leader who has left, and base camp's leaving ends the game"
    with scenarios {
  with_server(() => {
    party = start_with_noon_call()
    _ = (party.ready(party.base, first_call), party.ready(party.red(), first_call))
    expect party.blue().delete("{party.path}/seat").status() == 204
    expect party.now() == noon_call and party.seen_by(party.blue()).status() == 404
    expect party.post(party.red(), "call-off", "").status() == 403
    expect party.base.delete("{party.path}/seat").status() == 204
    expect party.red().get(party.path).text_at("stage") == "over"
    expect party.ready(party.red(), noon_call).text_at("error") == "over"
  })
}

test "a team goes on without its leader, who can't come back or read the report" with scenarios {
  with_server(() => {
    party = usual_start(teams: ["Red"])
    party.order("Red", :camp_1, 1, 20)
    expect party.red().delete("{party.path}/seat").status() == 204
    refusal = join(party.red(), party.invitation, "Red")
    expect refusal.status() == 409 and refusal.text_at("error") == "started"

    for _ in 0..2 { expect party.ready(party.base, party.now()).status() == 200 }
    party.call_off()
    report = party.get(party.base, "report")
    expect dated_lines(report, "calls.1.players.1.logbook") == ["1 12:00 Reached camp 1."]
    expect dated_lines(report, "calls.2.players.1.logbook")
      == ["1 20:00 Turned around at the agreed time.", "1 22:00 Reached base camp."]
    expect party.get(party.red(), "report").status() == 404
  })
}
