// The routes for playing. Each write replies with the caller's situation after it.
import error
import server/http { Request, Response, SignedIn }
import server/verbs { Verbs }
import ./expedition { Expedition, SeatNumber }
import ./game/clock { Time }
import ./game/logbook { Log }
import ./situation { Situation, situation_of }
import ./state { database }

pub fn add_routes(edit router: http.Router<Text>) {
  router.read("GET /expeditions/:id/situation", show)
  router.write("POST /expeditions/:id/start", start)
  router.write("POST /expeditions/:id/ready", ready)
  router.write("POST /expeditions/:id/call-off", call_off)
}

fn show(caller: SignedIn<Text>, request: Request, id: Str) -> Situation {
  database.read(request, state => {
    seat = state.seat(caller.id, id)
    situation_of(state.expedition(seat), seat.number)
  })
}

// Makes one move for the caller, in one change.
fn play(
  caller: SignedIn<Text>,
  request: Request,
  id: Str,
  move: pure fn(edit Expedition, SeatNumber, edit Log) fails error.Error,
) -> Response {
  database.write(request, caller, (state, tx) => {
    seat = state.seat(tx.user_id, id)
    state.play(seat, (expedition, log) => move(edit expedition, seat.number, edit log))
    http.json_of(200, situation_of(state.expedition(seat), seat.number))
  })
}

fn start(caller: SignedIn<Text>, request: Request, id: Str) -> Response {
  play(caller, request, id, (expedition, seat, log) => expedition.start(seat, edit log))
}

// The body names the call, so that a late or repeated request can't skip the next one.
fn ready(caller: SignedIn<Text>, request: Request, id: Str, call: Time) -> Response {
  play(caller, request, id, (expedition, seat, log) => {
    expedition.set_ready(seat, call.to_hour(), edit log)
  })
}

fn call_off(caller: SignedIn<Text>, request: Request, id: Str) -> Response {
  play(caller, request, id, (expedition, seat, _) => expedition.call_off(seat))
}
