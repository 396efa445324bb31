// What strangers, and players who are out of contact, can't tell.
import server/scenarios { anonymous }
import server/two_worlds
import ./helpers/bodies { first_call, red_stays_up, red_to_camp_1 }
import ./helpers/party { start_with_noon_call }
import ./helpers/server { join, sign_up, with_server }

// The proofs in privacy.stet leave out the list of expeditions, and planning or joining one.
test "a stranger can't tell that an expedition was planned, or how it's going" with scenarios {
  set_time_limit(120s)
  is_planning = each(true, false)

  // Whoever has the invitation is no stranger, so the scene tries to join with a guess instead.
  two_worlds.run(except: ["POST /teams"], play: with_server, scene: worlds => {
    (party, stranger) = (start_with_noon_call(), sign_up("dee"))
    _ = stranger.post("/expeditions", `{"name":"Autumn"}`)
    _ = worlds.secretly(owner: party.base, outsiders: [stranger, anonymous()], () => {
      if is_planning {
        party.base.post("/expeditions", `{"name":"Summer"}`)
      } else {
        party.post(party.base, "call-off", "")
      }
    })

    _ = stranger.post("/expeditions", `{"name":"Winter"}`)
    _ = join(stranger, "a guess", "Red")
    for outsider in [stranger, anonymous()] {
      for (what, body) in [
        ("call-off", ""),
        ("ready", first_call),
        ("orders", red_to_camp_1),
        ("postpone", `{"hours":7}`),
        ("messages", `{"to":"Red","text":"Hello"}`),
        ("notes", `{"text":"Hello"}`),
      ] {
        _ = party.post(outsider, what, body)
      }

      _ = party.put(outsider, "radio", `{"listen_at":[6]}`)
    }
  })
}

test "a team can't tell what base camp has written until it gets through" with scenarios {
  two_worlds.run(with_server, worlds => {
    party = start_with_noon_call()
    party.send_red_up_in_silence()
    _ = worlds.secretly(
      owner: party.base,
      outsiders: [party.red(), party.blue(), anonymous()],
      () => party.post(party.base, "orders", red_stays_up),
    )

    party.next_call()
  })
}

test "nobody can tell what a silent team is doing" with scenarios {
  two_worlds.run(except: ["POST /expeditions/:id/call-off"], play: with_server, scene: worlds => {
    party = start_with_noon_call()
    party.send_red_up_in_silence()
    _ = worlds.secretly(
      owner: party.red(),
      outsiders: [party.base, party.blue()],
      () => party.put(party.red(), "pack", `{"food":3}`),
    )

    party.next_call()
  })
}
