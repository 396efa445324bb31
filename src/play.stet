// The routes for playing. Each write replies with the caller's situation after it.
import error
import json { Json }
import server/http { Request, Response, SignedIn }
import server/saved_state { Tx }
import server/verbs { Verbs }
import ./expedition { Move }
import ./game/clock { Time }
import ./game/mountain { Camp, Place }
import ./game/radio { ListenHours, Words }
import ./game/supplies { Stock }
import ./game/team { ExtraHours, Fallback, Order, Plan }
import ./situation { Situation, situation_of }
import ./specs/moves { after_move, situation_in, with_deadline }
import ./state { State, database, hold_calls }

pub fn add_routes(edit router: http.Router<Text>) {
  router.read("GET /expeditions/:id/situation", show)
  router.write("POST /expeditions/:id/start", start)
  router.write("POST /expeditions/:id/ready", ready)
  router.write("POST /expeditions/:id/call-off", call_off)
  router.write("POST /expeditions/:id/orders", send_order)
  router.write("POST /expeditions/:id/postpone", postpone)
  router.write("POST /expeditions/:id/messages", send_message)
  router.write("POST /expeditions/:id/notes", write_note)
  router.write("PUT /expeditions/:id/radio", set_radio)
  router.write("PUT /expeditions/:id/plan", set_plan)
  router.write("PUT /expeditions/:id/fallback", set_fallback)
  router.write("PUT /expeditions/:id/pack", repack)
}

pub fn situation_for(state: State, member: Str, id: Str) -> Situation {
  seat = state.seat(member, id)
  situation_of(state.expedition(seat), seat.number)
}

fn show(caller: SignedIn<Text>, request: Request, id: Str) -> Situation {
  database.read(request, state => situation_for(state, caller.id, id))
}

pub fn situation_after(edit state: State, tx: Tx, id: Str, move: Move) -> Situation {
  // It's the caller's own move, and the reply is their own situation after it.
  claim if (old state).place_of(tx.user_id, id) is some((before, own)) {
    before.needs_upgrade()
      or (after_move(before, own, move) is some(played) and match played.refusal {
        some(refusal) => fails refusal
        none => state.row_of(id) is some(after)
          and with_deadline(played.expedition, tx.now) == some(after)
          and match situation_in(after, own) {
            some(:replied(shown)) => succeeds and result == shown
            some(:refused(refusal)) => fails refusal
            none => false
          }
      })
  } else {
    fails error.not_found()
  }

  seat = state.seat(tx.user_id, id)
  state.play(tx, seat, move)
  situation_of(state.expedition(seat), seat.number)
}

// Makes one move for the caller, in one change.
fn play(caller: SignedIn<Text>, request: Request, id: Str, move: Move) -> Response {
  database.write(request, caller, (state, tx) => {
    http.json_of(200, situation_after(edit state, tx, id, move))
  }) catch failure {
    if failure.status == 507 { hold_calls() }
    fail failure
  }
}

fn start(caller: SignedIn<Text>, request: Request, id: Str) -> Response {
  play(caller, request, id, :start)
}

// The body names the call, so that a late or repeated request can't skip the next one.
fn ready(caller: SignedIn<Text>, request: Request, id: Str, call: Time) -> Response {
  play(caller, request, id, :ready(call.to_hour()))
}

fn call_off(caller: SignedIn<Text>, request: Request, id: Str) -> Response {
  play(caller, request, id, :call_off)
}

data NewOrder is Json {
  to: Text,
  goal: Place,
  turn_around: Time,
  return_to: Camp,
  text: Words = "",
}

fn send_order(caller: SignedIn<Text>, request: Request, id: Str, new: NewOrder) -> Response {
  order = Order { goal: new.goal, turn_around: new.turn_around.to_hour(), return_to: new.return_to }
  play(caller, request, id, :send(new.to, new.text, order))
}

data Postponement is Json { hours: ExtraHours, to: Text? }

fn postpone(caller: SignedIn<Text>, request: Request, id: Str, new: Postponement) -> Response {
  play(caller, request, id, :postpone(new.to, new.hours))
}

data NewMessage is Json { to: Text, text: Words }

fn send_message(caller: SignedIn<Text>, request: Request, id: Str, new: NewMessage) -> Response {
  play(caller, request, id, :send(new.to, new.text, none))
}

data NewNote is Json { text: Words }

fn write_note(caller: SignedIn<Text>, request: Request, id: Str, new: NewNote) -> Response {
  play(caller, request, id, :note(new.text))
}

data RadioSetting is Json { listen_at: ListenHours }

fn set_radio(caller: SignedIn<Text>, request: Request, id: Str, new: RadioSetting) -> Response {
  play(caller, request, id, :listen_at(new.listen_at))
}

fn set_plan(caller: SignedIn<Text>, request: Request, id: Str, plan: Plan) -> Response {
  play(caller, request, id, :plan(plan))
}

fn set_fallback(caller: SignedIn<Text>, request: Request, id: Str, fallback: Fallback) -> Response {
  play(caller, request, id, :fallback(fallback))
}

fn repack(caller: SignedIn<Text>, request: Request, id: Str, wanted: Stock) -> Response {
  play(caller, request, id, :pack(wanted))
}
