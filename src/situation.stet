// What one player is shown of a game in progress. Other teams, the camps and the forecast come from
// the player's own knowledge, and never from the truth.
import json { Json }
import ./expedition { Expedition, SeatNumber, station_of }
import ./game/clock { Time, time_of }
import ./game/game { Game }
import ./game/knowledge { TeamSighting }
import ./game/mountain { Mountain, Place }
import ./game/radio { ListenHours, Message, Station }
import ./game/supplies { Stock }
import ./game/team { Fallback, Order, Plan }
import ./game/weather { Sky }

pub data OrderView { goal: Place, turn_around: Time, return_to: Place }

fn view_order(order: Order) -> OrderView {
  OrderView {
    goal: order.goal,
    turn_around: time_of(order.turn_around),
    return_to: order.return_to,
  }
}

pub data MessageView { from: Text, to: Text, sent_at: Time, text: Text, order: OrderView? }

pub fn view_message(game: Game, message: Message) -> MessageView {
  MessageView {
    from: game.name_of(message.from),
    to: game.name_of(message.to),
    sent_at: time_of(message.sent_at),
    text: message.text,
    order: message.order.map(order => view_order(order)),
  }
}

data TeamView {
  name: Text,
  as_of: Time,
  position: Text,
  altitude: Int,
  adjusted_to: Int,
  fatigue_percent: Int,
  is_hungry: Bool,
  is_exhausted: Bool,
  has_summited: Bool,
  pack: Stock,
  order: OrderView?,
  plan: Plan,
  fallback: Fallback,
  missed_calls: Int,
}

fn view_team(name: Str, peak: Mountain, sighting: TeamSighting) -> TeamView {
  seen = sighting.team
  TeamView {
    name,
    as_of: time_of(sighting.at),
    position: peak.describe(seen.altitude),
    altitude: seen.altitude,
    adjusted_to: seen.body.adjusted_to,
    fatigue_percent: seen.body.fatigue_percent(),
    is_hungry: seen.body.is_hungry,
    is_exhausted: seen.body.is_spent,
    has_summited: seen.has_summited,
    pack: sighting.pack,
    order: seen.order.map(order => view_order(order)),
    plan: seen.plan,
    fallback: seen.fallback,
    missed_calls: seen.missed_calls,
  }
}

data CampView { camp: Place, as_of: Time, stock: Stock }
data OutlookView { from: Time, sky: Sky }
data RadioView { listen_at: ListenHours, in_contact_with: List<Text>, waiting: List<MessageView> }

fn view_radio(game: Game, station: Station) -> RadioView {
  var in_contact_with = List<Text>(), waiting = List<MessageView>()
  for number, rope in game.ropes {
    if station is :team(own) and own != number { continue }
    if rope.link.is_open {
      in_contact_with.push(game.name_of(if station is :base { :team(number) } else { :base }))
    }

    waiting.append(rope.link.waiting_from(station).map(message => view_message(game, message)))
  }

  listen_at = match station {
    :base => game.base_radio.hours
    :team(number) => game.ropes[number].radio.hours
  }

  RadioView { listen_at, in_contact_with, waiting }
}

pub data Situation is Json {
  you: Text,
  now: Time,
  is_over: Bool,
  next_call: Time?,
  call_ends_by: Moment?,  // by the real clock
  is_ready: Bool,
  // Only base camp gets this, since a team could tell from it that an order had reached another.
  waiting_for: List<Text>?,
  sky: Sky,
  forecast: List<OutlookView>,
  radio: RadioView,
  teams: List<TeamView>,
  camps: List<CampView>,
}

pub fn situation_of(expedition: Expedition, seat: SeatNumber) -> Situation {
  game = expedition.started_game()
  station = station_of(seat)
  known = game.knowledge_of(station)
  forecast = known.forecast.filter(
    it => game.now < it.from + weather.spell_hours and it.from <= game.schedule.last_call()
  )
  Situation {
    you: game.name_of(station),
    now: time_of(game.now),
    is_over: game.is_over(),
    next_call: if game.is_over() {
      none
    } else {
      game.schedule.call_after(game.now).map(hour => time_of(hour))
    },
    call_ends_by: expedition.deadline?.at,
    is_ready: expedition.players[seat].is_ready,
    waiting_for: if station is :base and not game.is_over() {
      some(expedition.waiting_for())
    } else {
      none
    },
    sky: game.weather.at(game.now),
    forecast: forecast.map(outlook => OutlookView {
      from: time_of(outlook.from),
      sky: outlook.sky,
    }),
    radio: view_radio(game, station),
    teams: List.filled_by(game.ropes.size, number => {
      view_team(game.ropes[number].name, game.peak, known.teams[number])
    }),
    camps: mountain.camps.map(camp => {
      CampView { camp, as_of: time_of(known.cache(camp).at), stock: known.cache(camp).stock }
    }),
  }
}
