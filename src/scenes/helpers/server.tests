// Runs the real server on a simulated network, disk and clock, and gets members into it.
import json
import server/scenarios { Reply, TestClient, anonymous, as_user }
import /src/main

pub fn with_server(scenario: fn()) { scenarios.run(main.main, scenario) }

pub fn sign_up(name: Str) -> TestClient {
  as_user(name).with_login(anonymous().post("/join", "name={name}&password={name}+password", :form))
}

pub fn join(leader: TestClient, invitation: Str, name: Str) -> Reply {
  leader.post("/teams", json.object().put("invitation", invitation).put("name", name).finish())
}
