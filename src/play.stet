// The routes for playing. Each write replies with the caller's situation after it.
import error
import json { Json }
import server/http { Request, Response, SignedIn }
import server/verbs { Verbs }
import ./expedition { Expedition, SeatNumber }
import ./game/clock { Time }
import ./game/logbook { Log }
import ./game/mountain { Camp, Place }
import ./game/radio { ListenHours, Words }
import ./game/supplies { Stock }
import ./game/team { Fallback, Order, Plan }
import ./situation { Situation, situation_of }
import ./state { database }

pub fn add_routes(edit router: http.Router<Text>) {
  router.read("GET /expeditions/:id/situation", show)
  router.write("POST /expeditions/:id/start", start)
  router.write("POST /expeditions/:id/ready", ready)
  router.write("POST /expeditions/:id/call-off", call_off)
  router.write("POST /expeditions/:id/orders", send_order)
  router.write("POST /expeditions/:id/messages", send_message)
  router.write("POST /expeditions/:id/notes", write_note)
  router.write("PUT /expeditions/:id/radio", set_radio)
  router.write("PUT /expeditions/:id/plan", set_plan)
  router.write("PUT /expeditions/:id/fallback", set_fallback)
  router.write("PUT /expeditions/:id/pack", repack)
}

fn show(caller: SignedIn<Text>, request: Request, id: Str) -> Situation {
  database.read(request, state => {
    seat = state.seat(caller.id, id)
    situation_of(state.expedition(seat), seat.number)
  })
}

// Makes one move for the caller, in one change.
fn play(
  caller: SignedIn<Text>,
  request: Request,
  id: Str,
  move: pure fn(edit Expedition, SeatNumber, edit Log) fails error.Error,
) -> Response {
  database.write(request, caller, (state, tx) => {
    seat = state.seat(tx.user_id, id)
    state.play(tx, seat, (expedition, log) => move(edit expedition, seat.number, edit log))
    http.json_of(200, situation_of(state.expedition(seat), seat.number))
  })
}

fn start(caller: SignedIn<Text>, request: Request, id: Str) -> Response {
  play(caller, request, id, (expedition, seat, log) => expedition.start(seat, edit log))
}

// The body names the call, so that a late or repeated request can't skip the next one.
fn ready(caller: SignedIn<Text>, request: Request, id: Str, call: Time) -> Response {
  play(caller, request, id, (expedition, seat, log) => {
    expedition.set_ready(seat, call.to_hour(), edit log)
  })
}

fn call_off(caller: SignedIn<Text>, request: Request, id: Str) -> Response {
  play(caller, request, id, (expedition, seat, _) => expedition.call_off(seat))
}

data NewOrder is Json {
  to: Text,
  goal: Place,
  turn_around: Time,
  return_to: Camp,
  text: Words = "",
}

fn send_order(caller: SignedIn<Text>, request: Request, id: Str, new: NewOrder) -> Response {
  order = Order { goal: new.goal, turn_around: new.turn_around.to_hour(), return_to: new.return_to }
  play(caller, request, id, (expedition, seat, log) => {
    expedition.send(seat, new.to, new.text, order, edit log)
  })
}

data NewMessage is Json { to: Text, text: Words }

fn send_message(caller: SignedIn<Text>, request: Request, id: Str, new: NewMessage) -> Response {
  play(caller, request, id, (expedition, seat, log) => {
    expedition.send(seat, new.to, new.text, none, edit log)
  })
}

data NewNote is Json { text: Words }

fn write_note(caller: SignedIn<Text>, request: Request, id: Str, new: NewNote) -> Response {
  play(
    caller,
    request,
    id,
    (expedition, seat, log) => expedition.write_note(seat, new.text, edit log),
  )
}

data RadioSetting is Json { listen_at: ListenHours }

fn set_radio(caller: SignedIn<Text>, request: Request, id: Str, new: RadioSetting) -> Response {
  play(caller, request, id, (expedition, seat, _) => expedition.listen_at(seat, new.listen_at))
}

fn set_plan(caller: SignedIn<Text>, request: Request, id: Str, plan: Plan) -> Response {
  play(caller, request, id, (expedition, seat, _) => expedition.set_plan(seat, plan))
}

fn set_fallback(caller: SignedIn<Text>, request: Request, id: Str, fallback: Fallback) -> Response {
  play(caller, request, id, (expedition, seat, _) => expedition.set_fallback(seat, fallback))
}

fn repack(caller: SignedIn<Text>, request: Request, id: Str, wanted: Stock) -> Response {
  play(caller, request, id, (expedition, seat, _) => expedition.repack(seat, wanted))
}
