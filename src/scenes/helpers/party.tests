// Starts an expedition, makes its players' moves, and reads what they're shown.
import json
import server/scenarios { Reply, TestClient }
import /src/game/mountain { Place, Seed }
import ./bodies { order_json, red_to_camp_1 }
import ./server { join, sign_up }

// The players of an expedition that has started.
pub data Party { path: Text, invitation: Text, base: TestClient, leaders: List<TestClient> }

pub fn Party.red(self) -> TestClient { @leaders[0] }
pub fn Party.blue(self) -> TestClient { @leaders[1] }
pub fn Party.players(self) -> List<TestClient> { [@base] + @leaders }

const two_teams: List<Text> = ["Red", "Blue"]

// Starts an expedition whose teams have empty packs. `settings` has more fields for its plan, such
// as `"days":3`. `host` runs base camp, so a scene's second expedition needs another.
pub fn start_with(
  settings: Str,
  seed: Seed,
  teams: [Text] = two_teams,
  host: Str = "ann",
) -> Party {
  base = sign_up(host)
  more = if settings.is_empty() { "" } else { ",{settings}" }
  planned = base.post("/expeditions", "\{\"name\":\"{host}'s climb\",\"seed\":{seed}{more}}")
  (path, invitation) = ("/expeditions/{planned.text_at("id")}", planned.text_at("invitation"))
  leaders = List.filled_by(teams.size, number => sign_up("{host}{number + 2}"))
  for number, name in teams {
    expect join(leaders[number], invitation, name).status() == 201
  }

  expect base.post("{path}/start", "").status() == 200
  Party { path, invitation, base, leaders }
}

// Each team has packed, and the calls are at 06:00 and 18:00. Base camp is at 4,940 m and camp 1 at
// 5,690 m. The first days are clear, and a team that sets out at once reaches camp 1 at 12:00.
pub fn usual_start(settings: Str = "", teams: [Text] = two_teams, host: Str = "ann") -> Party {
  party = start_with(settings, 7, teams, host)
  for leader in party.leaders {
    party.set(leader, "pack", `{"food":4,"fuel":5,"batteries":6}`)
  }

  party
}

pub const noon_call_too = `"calls":[6,12,18]`

// Nobody has packed, and the first days are fine.
pub fn start_with_noon_call() -> Party { start_with(noon_call_too, seed: 3) }

pub fn Party.get(self, player: TestClient, what: Str) -> Reply { player.get("{@path}/{what}") }

pub fn Party.post(self, player: TestClient, what: Str, body: Str) -> Reply {
  player.post("{@path}/{what}", body)
}

pub fn Party.put(self, player: TestClient, what: Str, body: Str) -> Reply {
  player.put("{@path}/{what}", body)
}

// A PUT that has to succeed.
pub fn Party.set(self, player: TestClient, what: Str, body: Str) {
  expect @put(player, what, body).status() == 200
}

pub fn Party.ready(self, player: TestClient, call: Str) -> Reply { @post(player, "ready", call) }

// Everyone says that they're ready.
pub fn Party.next_call(self) {
  call = @now()
  for player in @players() { expect @ready(player, call).status() == 200 }
}

pub fn Party.call_off(self) { expect @post(@base, "call-off", "").status() == 200 }

pub fn Party.listen_at(self, player: TestClient, hours: [Int]) {
  @set(player, "radio", json.object().put("listen_at", hours).finish())
}

// An order that has to be accepted. By default, its time is later than most scenes last.
pub fn Party.order(
  self,
  to: Str,
  goal: Place,
  until_day: Int = 5,
  hour: Int = 6,
  return_to: Place = :base,
  text: Str? = none,
) {
  expect @post(@base, "orders", order_json(to, goal, until_day, hour, return_to, text)).status()
    == 200
}

// A postponement that has to be accepted, and to reply with base camp's situation.
pub fn Party.postpone(self, body: Str) -> Reply {
  reply = @post(@base, "postpone", body)
  expect reply.status() == 200 and reply.body == @seen_by(@base).body
  reply
}

// Red sets off for camp 1 with a load to leave there, and won't listen again until the morning.
pub fn Party.send_red_up_in_silence(self) {
  @set(@red(), "pack", `{"food":5,"fuel":5,"batteries":1}`)
  @set(@red(), "plan", `{"drop":{"food":4,"fuel":4}}`)
  @set(@red(), "fallback", `{"after_missed_calls":3,"action":"turn_back"}`)
  @listen_at(@red(), [6])
  expect @post(@base, "orders", red_to_camp_1).status() == 200
  @next_call()
}

pub fn Party.seen_by(self, player: TestClient) -> Reply { @get(player, "situation") }
pub fn Party.now(self) -> Text { @seen_by(@base).json_at("now") }

pub fn Party.logbook(self, player: TestClient, from: Int = 0) -> List<Text> {
  page = @get(player, "logbook?from={from}")
  List.filled_by(page.int_at("lines.size"), at => page.text_at("lines.{at}.text"))
}

// Each is written as "1 18:00 Reached camp 1.", beginning with the day.
pub fn dated_lines(reply: Reply, list: Str) -> List<Text> {
  List.filled_by(reply.int_at("{list}.size"), at => {
    (on_day, hour) = (reply.int_at("{list}.{at}.at.day"), reply.int_at("{list}.{at}.at.hour"))
    "{on_day} {hour.zero_pad(2)}:00 {reply.text_at("{list}.{at}.text")}"
  })
}

// A player's dated lines, apart from any message that they heard at the first call.
pub fn Party.story(self, player: TestClient) -> List<Text> {
  dated_lines(@get(player, "logbook"), "lines")
    .filter(line => not line.starts_with("1 06:00 Heard from"))
}

// Every player's situation and logbook.
pub fn Party.everything_shown(self) -> List<Text> {
  @players().map(it => @seen_by(it).body + @get(it, "logbook").body)
}

// Calls the expedition off first.
pub fn Party.final_report(self) -> Reply {
  @call_off()
  @get(@red(), "report")
}
