// These tests run the real server on a simulated network, disk and clock.
import json
import tasks
import server/access_test { Customer }
import server/request_search
import server/scenarios { Reply, TestClient, anonymous, as_user, day, kill, start, wait }

fn with_server(scenario: fn()) { scenarios.run(main, scenario) }

fn sign_up(name: Str) -> TestClient {
  as_user(name).with_login(anonymous().post("/join", "name={name}&password={name}+password", :form))
}

fn log_in(name: Str) -> TestClient {
  as_user(name)
    .with_login(anonymous().post("/login", "name={name}&password={name}+password", :form))
}

test "an expedition is planned once for each idempotency key, even across a crash" with scenarios {
  with_server(() => {
    ann = sign_up("ann").with_header("idempotency-key", "k")
    id = ann.post("/expeditions", `{"name":"Spring"}`).text_at("id")
    kill()
    start([])
    expect ann.post("/expeditions", `{"name":"Spring"}`).text_at("id") == id
  })
}

test "an expedition needs a name that can be shown" with scenarios {
  with_server(() => {
    ann = sign_up("ann")
    for body in ["\{}", `{"name":" "}`, `{"name":"a\nb"}`] {
      expect ann.post("/expeditions", body).status() == 400
    }
  })
}

fn join(leader: TestClient, invitation: Str, name: Str) -> Reply {
  leader.post("/teams", json.object().put("invitation", invitation).put("name", name).finish())
}

test "leaders join by invitation, once each, under different names" with scenarios {
  with_server(() => {
    (ann, bo, cy) = (sign_up("ann"), sign_up("bo"), sign_up("cy"))
    planned = ann.post("/expeditions", `{"name":"Spring","seed":7}`)
    (path, invitation) = ("/expeditions/{planned.text_at("id")}", planned.text_at("invitation"))
    expect bo.get(path).status() == 404 and join(bo, "a guess", "Red").status() == 404
    expect join(bo, invitation, "Red").text_at("you") == "Red"
    expect join(bo, invitation, "Blue").text_at("error") == "already_joined"
    expect join(cy, invitation, each("red ", "base camp")).text_at("error") == "name_taken"

    shown = bo.get(path)
    expect shown.json_at("teams") == `["Red"]` and not shown.contains(invitation)
    expect shown.json_at("mountain") == planned.json_at("mountain")
    expect bo.get("/expeditions").text_at("expeditions.0.name") == "Spring"
  })
}

test "when seven leaders join at once, six get in" with scenarios {
  with_server(() => {
    invitation = sign_up("ann").post("/expeditions", `{"name":"Spring"}`).text_at("invitation")
    leaders = List.filled_by(7, number => sign_up("leader{number}"))
    statuses = simulate(only: [], () => {
      tasks.map_index(7, number => join(leaders[number], invitation, "Team {number}").status())
    })

    expect statuses.sorted() == [201, 201, 201, 201, 201, 201, 409]
  })
}

test "before the start, a leader may leave, and base camp's leaving cancels it all" with scenarios {
  with_server(() => {
    (ann, bo) = (sign_up("ann"), sign_up("bo"))
    planned = ann.post("/expeditions", `{"name":"Spring"}`)
    (path, invitation) = ("/expeditions/{planned.text_at("id")}", planned.text_at("invitation"))
    _ = join(bo, invitation, "Red")
    expect bo.delete("{path}/seat").status() == 204
    expect bo.get(path).status() == 404 and ann.get(path).int_at("teams.size") == 0

    _ = join(bo, invitation, "Red")
    expect ann.delete("/me").status() == 204
    wait(1m)
    expect bo.get(path).status() == 404 and join(bo, invitation, "Red").status() == 404
  })
}

// The next two tests find each route by themselves. If they can't make a request work, send that
// route one here.
fn set_up_customer(name: Str) -> Customer {
  (owner, spare) = (sign_up(name), log_in(name))
  leader = sign_up("{name}2")
  planned = owner.post("/expeditions", json.object().put("name", "{name}'s climb").finish())
  _ = join(leader, planned.text_at("invitation"), "{name}'s team")
  Customer { people: [owner, leader], leavers: [(spare, spare.new_request("POST", "/logout", ""))] }
}

test "each route keeps expeditions apart" with scenarios {
  set_time_limit(5m)
  access_test.run(with_server, set_up_customer, [:shared_input("POST /teams", "invitation")])
}

test "no sequence of requests breaks a rule" (seed: request_search.Seed) with scenarios {
  request_search.run(with_server, seed, set_up_customer)
}

test "an old session needs the password to delete the account" with scenarios {
  with_server(() => {
    ann = sign_up("ann")
    wait(day)
    expect ann.delete("/me").status() == 403
    expect ann.call("DELETE", "/me", `{"password":"ann password"}`).status() == 204
  })
}
