// What one player is shown of a game in progress. Other teams, the camps and the forecast come from
// the player's own knowledge, and never from the truth.
import json { Json }
import ./expedition { Expedition, SeatNumber, station_of }
import ./game/clock { Hour, Time, time_of }
import ./game/game { Game, Names }
import ./game/hazard { Hazard }
import ./game/knowledge { Knowledge, TeamSighting }
import ./game/mountain { Camp, Mountain, Place }
import ./game/radio { Link, ListenHours, Message, MessageKind, Station }
import ./game/supplies { Stock }
import ./game/team { Fallback, Order, Plan }
import ./game/weather { Sky }
import ./game/specs/views

pub data OrderView { goal: Place, turn_around: Time, return_to: Camp }

fn view_order(order: Order) -> OrderView {
  OrderView {
    goal: order.goal,
    turn_around: time_of(order.turn_around),
    return_to: order.return_to,
  }
}

pub data MessageView {
  from: Text,
  to: Text,
  sent_at: Time,
  text: Text,
  order: OrderView? = none,
  postpone_hours: Int? = none,
  kind: MessageKind = :just_words,  // for the text report
}

pub MessageView is Json { skip kind }

pub fn view_message(names: Names, message: Message) -> MessageView {
  var view = MessageView {
    from: names.of(message.from),
    to: names.of(message.to),
    sent_at: time_of(message.sent_at),
    text: message.text,
    kind: message.kind(),
  }

  match view.kind {
    :just_words => {}
    :order(order) => view.order = view_order(order)
    :postponement(hours) => view.postpone_hours = hours
  }

  view
}

data TeamView {
  name: Text,
  as_of: Time,
  position: Text,
  altitude: Int,
  adjusted_to: Int,
  fatigue_percent: Int,
  is_hungry: Bool,
  is_exhausted: Bool,
  has_summited: Bool,
  pack: Stock,
  order: OrderView?,
  plan: Plan,
  fallback: Fallback,
  missed_calls: Int,
}

fn view_team(name: Str, peak: Mountain, sighting: TeamSighting) -> TeamView {
  seen = sighting.team
  TeamView {
    name,
    as_of: time_of(sighting.at),
    position: peak.describe(seen.altitude),
    altitude: seen.altitude,
    adjusted_to: seen.body.adjusted_to,
    fatigue_percent: seen.body.fatigue_percent(),
    is_hungry: seen.body.is_hungry,
    is_exhausted: seen.body.is_spent,
    has_summited: seen.has_summited,
    pack: sighting.pack,
    order: seen.order.map(order => view_order(order)),
    plan: seen.plan,
    fallback: seen.fallback,
    missed_calls: seen.missed_calls,
  }
}

data CampView { camp: Place, as_of: Time, stock: Stock }
data OutlookView { from: Time, sky: Sky }
data RadioView { listen_at: ListenHours, in_contact_with: List<Text>, waiting: List<MessageView> }

// What one end of a link can tell of it. `waiting` has only this end's own messages.
data LinkEnd { other_end: Station, is_open: Bool, waiting: List<Message> }

fn link_ends(game: Game, station: Station) -> List<LinkEnd> {
  match station {
    :base => List.filled_by(game.ropes.size, number => {
      link_end(game.ropes[number].link, station, :team(number))
    })
    :team(number) => [link_end(game.ropes[number].link, station, :base)]
  }
}

pub proof fn links_agree(a: Game, b: Game, station: Station) {
  require views.look_alike(a, b, station)
  claim if link_ends(a, station) returns one {
    if link_ends(b, station) returns other { one == other }
  }
}

fn link_end(link: Link, station: Station, other_end: Station) -> LinkEnd {
  LinkEnd { other_end, is_open: link.is_open, waiting: link.waiting_from(station) }
}

fn view_radio(names: Names, listen_at: ListenHours, ends: [LinkEnd]) -> RadioView {
  RadioView {
    listen_at,
    in_contact_with: ends.filter(end => end.is_open).map(end => names.of(end.other_end)),
    waiting: ends.flat_map(end => end.waiting.map(message => view_message(names, message))),
  }
}

fn view_teams(names: Names, peak: Mountain, known: Knowledge) -> List<TeamView> {
  List.filled_by(
    names.teams.size,
    number => view_team(names.teams[number], peak, known.teams[number]),
  )
}

fn view_camps(known: Knowledge) -> List<CampView> {
  mountain.camps.map(camp => {
    CampView { camp, as_of: time_of(known.cache(camp).at), stock: known.cache(camp).stock }
  })
}

fn view_forecast(known: Knowledge, now: Hour, last_call: Hour) -> List<OutlookView> {
  known.shown_forecast(now, last_call)
    .map(outlook => OutlookView { from: time_of(outlook.from), sky: outlook.sky })
}

// Only base camp gets `heard_by`, since it alone knows whom it has told.
data WarningView { above: Place, from: Time, until: Time, heard_by: List<Text>? }

data Listener { name: Text, warnings: List<Hazard> }

fn listeners_known_to(game: Game, station: Station) -> List<Listener>? {
  if station is not :base { return none }
  game.ropes.map(rope => Listener { name: rope.name, warnings: rope.knowledge.warnings })
}

pub proof fn listeners_agree(a: Game, b: Game, station: Station) {
  require views.look_alike(a, b, station)
  claim if listeners_known_to(a, station) returns one {
    if listeners_known_to(b, station) returns other { one == other }
  }
}

fn view_warnings(known: Knowledge, now: Hour, listeners: List<Listener>?) -> List<WarningView> {
  known.warnings.filter(warning => now < warning.until).map(warning => WarningView {
    above: warning.above,
    from: time_of(warning.from),
    until: time_of(warning.until),
    heard_by: listeners.map(all => all.filter(it => it.warnings.has(warning)).map(it => it.name)),
  })
}

pub data Situation is Json {
  you: Text,
  now: Time,
  is_over: Bool,
  next_call: Time?,
  call_ends_by: Moment?,  // by the real clock
  is_ready: Bool,
  // Only base camp gets this, since a team could tell from it that an order had reached another.
  waiting_for: List<Text>?,
  sky: Sky,
  forecast: List<OutlookView>,
  warnings: List<WarningView>,
  radio: RadioView,
  teams: List<TeamView>,
  camps: List<CampView>,
}

pub fn situation_of(expedition: Expedition, seat: SeatNumber) -> Situation {
  game = expedition.started_game()
  station = station_of(seat)
  (names, known) = (game.names(), game.knowledge_of(station))
  listen_at = match station {
    :base => game.base_radio.hours
    :team(number) => game.ropes[number].radio.hours
  }

  Situation {
    you: names.of(station),
    now: time_of(game.now),
    is_over: game.is_over(),
    next_call: if game.is_over() {
      none
    } else {
      game.schedule.call_after(game.now).map(hour => time_of(hour))
    },
    call_ends_by: expedition.deadline?.at,
    is_ready: expedition.players[seat].is_ready,
    waiting_for: if station is :base and not game.is_over() {
      some(expedition.waiting_for())
    } else {
      none
    },
    sky: game.weather.at(game.now),
    forecast: view_forecast(known, game.now, game.schedule.last_call()),
    warnings: view_warnings(known, game.now, listeners_known_to(game, station)),
    radio: view_radio(names, listen_at, link_ends(game, station)),
    teams: view_teams(names, game.peak, known),
    camps: view_camps(known),
  }
}
