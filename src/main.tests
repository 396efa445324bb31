// Tests of every route at once. Those about one subject are in scenes/.
import json
import server/access_test { Customer }
import server/request_search
import server/scenarios
import ./game/mountain
import ./scenes/helpers/bodies { hazard_json, with_hazards }
import ./scenes/helpers/party { noon_call_too, start_with }
import ./scenes/helpers/server { with_server }

// The next two tests find each route by themselves. If they can't make a request work, send that
// route one here.
fn set_up_customer(name: Str) -> Customer {
  hazards = mountain.camps.map(camp => hazard_json(camp.name, (1, 12), (1, 19), (2, 3)))
  party = start_with("{noon_call_too},{with_hazards(hazards)}", seed: 3, host: name)
  party.send_red_up_in_silence()
  _ = party.post(party.base, "messages", json.object().put("to", "Red").put("text", name).finish())
  for camp in mountain.camps[1..] {
    party.order("Red", camp, 3, 6, return_to: camp, text: "Stay up")
  }

  _ = party.postpone(`{"hours":7,"to":"Red"}`)
  _ = party.post(party.red(), "notes", json.object().put("text", name).finish())
  _ = party.base.post("/expeditions", json.object().put("name", "{name}'s next climb").finish())
  leavers = [(party.blue(), party.blue().new_request("DELETE", "{party.path}/seat", ""))]
  Customer { people: [party.base, party.red()], leavers }
}

test "each route keeps expeditions apart" with scenarios {
  set_time_limit(5m)
  access_test.run(with_server, set_up_customer, [:shared_input("POST /teams", "invitation")])
}

test "no sequence of requests breaks a rule" (seed: request_search.Seed) with scenarios {
  request_search.run(with_server, seed, set_up_customer)
}
