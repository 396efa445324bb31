// The routes for planning an expedition and gathering its players.
import codec
import error
import json { Json }
import server/http { Created, Reply, Request, Response, SignedIn }
import server/verbs { Verbs }
import ./expedition { CallSeconds, Expedition, Name, NewTeamName, Settings, Stage }
import ./game/clock { CallHours, Day, Schedule, Time }
import ./game/game { Setup }
import ./game/hazard { Hazard, max_hazards }
import ./game/mountain { Camp, Mountain, Place, Seed, Shadow, Terrain }
import ./game/supplies { Stock }
import ./state { Seat, State, database }

pub fn add_routes(edit router: http.Router<Text>) {
  router.write("POST /expeditions", create)
  router.read("GET /expeditions", list)
  router.read("GET /expeditions/:id", show)
  router.write("POST /teams", join)
  router.write("DELETE /expeditions/:id/seat", leave)
}

data RouteStop { place: Place, altitude: Int, terrain_above: Terrain? }
data RouteMap { name: Text, route: List<RouteStop>, radio_shadow: Shadow }

fn map_of(peak: Mountain) -> RouteMap {
  route = Place.all.map(place => RouteStop {
    place,
    altitude: peak.altitude(place),
    terrain_above: if place is :summit { none } else { some(peak.terrain_above(place)) },
  })

  RouteMap { name: peak.name, route, radio_shadow: peak.shadow }
}

// What all of an expedition's players know from the outset. It leaves out the hazards, and the
// seed, which would give away the weather.
pub data Briefing is Json {
  id: Text,
  name: Text,
  stage: Stage,
  you: Text,
  invitation: Text?,
  teams: List<Text>,
  days: Int,
  calls: CallHours,
  seconds_per_call: Int?,
  mountain: RouteMap,
}

fn briefing(state: State, seat: Seat) -> Briefing {
  expedition = state.expedition(seat)
  Briefing {
    id: seat.expedition_id,
    name: expedition.name,
    stage: expedition.stage(),
    you: expedition.players[seat.number].name,
    invitation: if seat.number == 0 { some(expedition.invitation) } else { none },
    teams: expedition.players[1..].map(player => Text(player.name)),
    days: expedition.settings.setup.schedule.days,
    calls: expedition.settings.setup.schedule.calls,
    seconds_per_call: expedition.settings.seconds_per_call,
    mountain: map_of(mountain.generate(expedition.settings.setup.seed)),
  }
}

type HazardCount = Int where 0 <= it <= max_hazards

data NewHazard { above: Camp, warned: Time, from: Time, until: Time }

data NewExpedition is Json {
  name: Name,
  days: Day = 24,
  calls: CallHours = [6, 18],
  seed: Seed?,
  supplies: Stock?,
  seconds_per_call: CallSeconds?,
  hazards: List<NewHazard> = [],
  drawn_hazards: HazardCount = 0,
}

fn hazards_for(new: NewExpedition, seed: Seed, schedule: Schedule) -> List<Hazard> {
  error.check(
    new.hazards.size + new.drawn_hazards <= max_hazards,
    "An expedition has at most {max_hazards} hazards.",
    code: "too_many_hazards",
  )

  error.check(
    new.drawn_hazards == 0 or schedule.days >= hazard.min_days_to_draw,
    "Drawing hazards needs at least {hazard.min_days_to_draw} days.",
    code: "too_few_days",
  )

  listed = new.hazards.map(it => Hazard {
    above: it.above,
    warned: it.warned.to_hour(),
    from: it.from.to_hour(),
    until: it.until.to_hour(),
  })

  error.check(
    listed.all(it => it.fits(schedule)),
    "A hazard has to be warned by the time that it begins, and end after that, by the last call.",
    code: "bad_hazard_times",
  )

  listed + hazard.draw(seed, schedule, new.drawn_hazards)
}

fn create(caller: SignedIn<Text>, request: Request, new: NewExpedition) -> Response {
  seed = new.seed else Random.below(mountain.max_seed + 1)
  schedule = Schedule { days: new.days, calls: new.calls }
  setup = Setup { seed, schedule, hazards: hazards_for(new, seed, schedule) }
  settings = Settings { setup, supplies: new.supplies, seconds_per_call: new.seconds_per_call }
  invitation = codec.hex(Random.bytes(16))
  database.write(request, caller, (state, tx) => {
    planned = Expedition(new.name, tx.user_id, invitation, settings)
    seat = state.plan(edit tx, planned)
    Created(briefing(state, seat)).respond()
  })
}

data Briefings is Json { expeditions: List<Briefing> }

fn list(caller: SignedIn<Text>, request: Request) -> Briefings {
  database.read(request, state => Briefings {
    expeditions: state.seats(caller.id).map(seat => briefing(state, seat)),
  })
}

pub fn briefing_for(state: State, member: Str, id: Str) -> Briefing {
  briefing(state, state.seat(member, id))
}

fn show(caller: SignedIn<Text>, request: Request, id: Str) -> Briefing {
  database.read(request, state => briefing_for(state, caller.id, id))
}

data NewTeam is Json { invitation: Text, name: NewTeamName }

fn join(caller: SignedIn<Text>, request: Request, new: NewTeam) -> Response {
  database.write(request, caller, (state, tx) => {
    seat = state.join(tx, new.invitation, new.name)
    Created(briefing(state, seat)).respond()
  })
}

fn leave(caller: SignedIn<Text>, request: Request, id: Str) -> Response {
  database.write(request, caller, (state, tx) => {
    state.leave(tx, state.seat(tx.user_id, id))
    http.empty(204)
  })
}
