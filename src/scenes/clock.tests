// When a call ends: once all are ready, or its time is up and no 507 holds it.
import json
import tasks
import server/scenarios { Reply, kill, set_disk_fault, start, wait }
import ./helpers/bodies { first_call, noon_call, order_json, time_json }
import ./helpers/party { Party, start_with, start_with_noon_call, usual_start }
import ./helpers/server { with_server }

test "the clock moves when all are ready, and a repeated request doesn't move it again"
    with scenarios {
  with_server(() => {
    party = start_with_noon_call()
    _ = (party.ready(party.red(), first_call), party.ready(party.red(), first_call))
    expect party.ready(party.base, first_call).json_at("waiting_for") == `["Blue"]`
    expect party.ready(party.blue(), first_call).json_at("now") == noon_call
    expect party.ready(party.blue(), first_call).text_at("error") == "wrong_call"
    expect party.seen_by(party.base).int_at("waiting_for.size") == 3
  })
}

test "players who are all ready at once move the clock one call, whatever fails" with scenarios {
  with_server(() => {
    party = start_with_noon_call()
    _ = simulate(() => tasks.map_index(3, at => party.ready(party.players()[at], first_call)))
    for player in party.players() { _ = party.ready(player, first_call) }
    expect party.now() == noon_call
  })
}

fn call_ends_by(situation: Reply) -> Moment {
  json.decode<Moment>(situation.json_at("call_ends_by"))
}

// The call began between `since` and now.
fn expect_a_call_of_600_seconds(situation: Reply, since: Moment) {
  expect since + 600s <= call_ends_by(situation) <= Clock.now() + 600s
}

test "a situation says when a timed call ends and the next begins, until the game is over"
    with scenarios {
  with_server(() => {
    planned_at = Clock.now()
    party = usual_start(`"seconds_per_call":600`)
    morning = party.seen_by(party.base)
    expect_a_call_of_600_seconds(morning, planned_at)
    expect morning.json_at("next_call") == time_json(1, 18)

    wait(3s)
    noted = party.post(party.base, "notes", `{"text":"Hello"}`)
    expect ["call_ends_by", "next_call"].all(
      field => noted.json_at(field) == morning.json_at(field)
    )

    ready_at = Clock.now()
    party.next_call()
    evening = party.seen_by(party.base)
    expect_a_call_of_600_seconds(evening, ready_at)
    expect evening.json_at("next_call") == time_json(2, 6)

    party.call_off()
    over = party.seen_by(party.base)
    expect not ["call_ends_by", "next_call", "waiting_for"].any(field => over.contains(field))
  })
}

test "a call ends when its time is up, and downtime costs only one call" with scenarios {
  with_server(() => {
    party = start_with(`"days":3,"calls":[6,12,18],"seconds_per_call":600`, seed: 3)
    wait(9m)
    _ = party.ready(party.red(), first_call)
    expect party.now() == first_call
    wait(2m)
    expect party.now() == noon_call

    kill()
    wait(5h)
    start([])
    wait(1m)
    expect party.now() == `{"day":1,"hour":18}`

    wait(2h)
    expect party.get(party.red(), "report").int_at("calls.size") == 9
  })
}

test "when the time runs out just as the last player is ready, the clock moves one call"
    with scenarios {
  with_server(() => {
    party = start_with(`"calls":[6,12,18],"seconds_per_call":60`, seed: 3)
    _ = (party.ready(party.base, first_call), party.ready(party.red(), first_call))
    wait(each(59s, 59.9s, 60s, 61s))
    _ = simulate(only: [], () => party.ready(party.blue(), first_call))
    wait(10s)
    expect party.now() == noon_call
  })
}

const red_stays_home = order_json("Red", :base, 24, 6)

table AnyMove | seat: Int | method: Str | route: Str | body: Str {
  order       | 0         | "POST"      | "orders"   | red_stays_home
  postpone    | 0         | "POST"      | "postpone" | `{"hours":7}`
  call_off    | 0         | "POST"      | "call-off" | ""
  message     | 1         | "POST"      | "messages" | `{"to":"Base camp","text":"Hello"}`
  note        | 1         | "POST"      | "notes"    | `{"text":"Hello"}`
  radio       | 1         | "PUT"       | "radio"    | `{"listen_at":[6]}`
  plan        | 2         | "PUT"       | "plan"     | `{"pace":"fast"}`
  fallback    | 2         | "PUT"       | "fallback" | `{"after_missed_calls":1,"action":"carry_on"}`
  pack        | 2         | "PUT"       | "pack"     | `{"food":1}`
  ready       | 2         | "POST"      | "ready"    | ""
}

fn Party.attempt(self, move: AnyMove) -> Reply {
  body = if move is :ready { @now() } else { Text(move.body) }
  @players()[move.seat].call(move.method, "{@path}/{move.route}", body)
}

// The disk is full just while this move is tried.
fn Party.refuse(self, move: AnyMove) {
  set_disk_fault(:full)
  expect @attempt(move).status() == 507
  set_disk_fault(:ok)
}

test "a call doesn't run out until a whole time has passed since a move got 507" with scenarios {
  with_server(() => {
    party = start_with(`"calls":[6,12,18],"seconds_per_call":60`, seed: 3)
    wait(50s)
    party.refuse(:order)
    wait(59s)
    expect party.now() == first_call
    wait(4s)
    expect party.now() == noon_call
  })
}

test "a call that's held still ends when all are ready, and stays held after a restart"
    with scenarios {
  with_server(() => {
    party = start_with(`"calls":[6,12,18],"seconds_per_call":60`, seed: 3)
    wait(50s)
    party.refuse(:order)
    wait(20s)
    kill()
    start([])
    wait(30s)
    expect party.now() == first_call
    party.next_call()
    expect party.now() == noon_call
  })
}

test "a held call doesn't show who was refused, what they tried, or even in which game"
    with scenarios {
  with_server(() => {
    parties = ["ann", "bob"].map(name => start_with(`"seconds_per_call":60`, seed: 3, host: name))
    wait(50s)
    parties[0].refuse(each(AnyMove.all))
    wait(20s)
    expect parties[0].now() == first_call
    expect parties[0].everything_shown() == parties[1].everything_shown()
  })
}

// While others' writes keep failing, the store refuses even a change that needs no room.
test "moves that get 507 in a crowd hold the call too" with scenarios {
  with_server(() => {
    party = start_with(`"calls":[6,12,18],"seconds_per_call":60`, seed: 3)
    wait(59s)
    set_disk_fault(:full)
    tasks.map_index(12, number => {
      wait(13ms * number)
      for _ in 0..20 { expect party.attempt(:note).status() == 507 }
    })

    set_disk_fault(:ok)
    wait(59s)
    expect party.now() == first_call
  })
}

// Watches the calls of a game that gives each 20 seconds.
data Stopwatch {
  party: Party,
  call: Text,
  since: Moment,  // The call began soon after this, or one of its moves got 507 then.
}

fn Stopwatch.wait(edit self, seconds: Int) {
  for _ in 0..seconds {
    before = Clock.now()
    wait(1s)
    call = @party.now()
    if call != @call {
      expect Clock.now() >= @since + 20s
      self = Stopwatch { ..self, call, since: before }
    }
  }
}

type Seconds = Int where 0 <= it <= 30
type AtOnce = List<AnyMove> where 1 <= it.size <= 3

// After a time with room, the disk is full for a time, at the end of which these moves are tried.
data Shortage { after: Seconds, lasts: Seconds, moves: AtOnce }

type Shortages = List<Shortage> where 1 <= it.size <= 4

test "whichever moves get 507, a call runs out only after a whole time in which none did" (
  shortages: Shortages,
) with scenarios {
  set_time_limit(120s)
  with_server(() => {
    since = Clock.now()
    party = start_with(`"seconds_per_call":20,"calls":[6,12,18]`, seed: 3)
    var watch = Stopwatch { party, call: first_call, since }
    for shortage in shortages {
      watch.wait(shortage.after)
      set_disk_fault(:full)
      watch.wait(shortage.lasts)
      expect tasks.map(shortage.moves, it => party.attempt(it)).all(it => it.status() == 507)
      watch.since = Clock.now()
      set_disk_fault(:ok)
    }

    held = copy watch.call
    watch.wait(25)
    expect watch.call != held
  })
}
