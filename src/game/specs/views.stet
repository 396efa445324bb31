// All that one player may know of a game. privacy.stet proves that nothing else reaches them.
import ../game { Game }
import ../mountain { Camp }
import ../radio { ListenHours, Message, Station }
import ../rope { Rope, order_after }
import ../supplies { only_within_reach }
import ../team { Order, Team }
import ./news { is_in_view, is_settled, known_by, shows_only_changes_in_view, team_now }

// The two games may differ in anything that isn't named here: where the other teams really are,
// what the camps really hold, what others know or have written, the weather to come, and the
// hazards whose warnings haven't reached this player. Base camp knows which it has passed on.
pub spec fn look_alike(a: Game, b: Game, station: Station) -> Bool {
  opaque
  a.schedule == b.schedule
    and a.peak == b.peak
    and a.now == b.now
    and a.is_over() == b.is_over()
    and a.weather.at(a.now) == b.weather.at(b.now)
    and a.ropes.size == b.ropes.size
    and (every number in 0..a.ropes.size { a.ropes[number].name == b.ropes[number].name })
    and match station {
      :base => a.base_knowledge == b.base_knowledge
        and a.base_radio.hours == b.base_radio.hours
        and news.teams_have_same_warnings(a, b)
        and every number in 0..a.ropes.size { links_look_alike(a, b, number, station) }
      :team(number) => number < a.ropes.size
        and a.ropes[number].knowledge == b.ropes[number].knowledge
        and a.ropes[number].radio.hours == b.ropes[number].radio.hours
        and links_look_alike(a, b, number, station)
    }
}

// Each end of a link knows whether it's open, and which of its own messages are waiting.
pub spec fn links_look_alike(a: Game, b: Game, number: Int, end: Station) -> Bool {
  (one, other) = (a.ropes[number].link, b.ropes[number].link)
  one.is_open == other.is_open
    and one.waiting.filter(it => it.from == end) == other.waiting.filter(it => it.from == end)
}

// Apart from the supplies and what players know, nothing has changed but one team and what's
// waiting on its link.
pub spec fn touches_only(before: Game, after: Game, number: Int) -> Bool {
  (after.schedule, after.peak, after.weather, after.now, after.base_radio)
      == (before.schedule, before.peak, before.weather, before.now, before.base_radio)
    and after.is_over() == before.is_over()
    and after.ropes.size == before.ropes.size
    and every at in 0..after.ropes.size {
      (was, rope) = (before.ropes[at], after.ropes[at])
      (rope.name, rope.radio, rope.link.is_open, rope.team.altitude)
          == (was.name, was.radio, was.link.is_open, was.team.altitude)
        and (at == number or (rope.team == was.team and rope.link == was.link))
    }
}

// Nothing has changed but the calls that this player listens to.
pub spec fn tunes_radio(before: Game, after: Game, station: Station, hours: ListenHours) -> Bool {
  (after.schedule, after.peak, after.weather, after.now, after.base_knowledge)
      == (before.schedule, before.peak, before.weather, before.now, before.base_knowledge)
    and after.is_over() == before.is_over()
    and after.base_radio.hours == (if station is :base { hours } else { before.base_radio.hours })
    and after.ropes.size == before.ropes.size
    and every number, was in before.ropes {
      rope = after.ropes[number]
      is_own = station is :team(own) and own == number
      rope == Rope { ..was, radio: rope.radio }
        and rope.radio.hours == if is_own { hours } else { was.radio.hours }
    }
}

// A message has gone onto one link of a settled game. If that's open, it has taken effect.
pub spec fn carries(before: Game, after: Game, number: Int, message: Message) -> Bool {
  opaque
  was = before.ropes.get(number) else return false
  rope = after.ropes.get(number) else return false
  touches_only(before, after, number)
    and shows_only_changes_in_view(before, after)
    and after.supplies == before.supplies
    and if was.link.is_open {
      order = order_after(was.team.order, [message], before.now, before.schedule.last_call())
      rope.link == was.link and rope.team == Team { ..was.team, order }
    } else {
      rope.link.waiting == was.link.waiting + [message] and rope.team == was.team
    }
}

// The team's order, going by what base camp has seen of it and has since sent it.
pub spec fn expected_order(game: Game, number: Int) -> Order? {
  rope = game.ropes.get(number) else return none
  seen = game.base_knowledge.teams.get(number) else return none
  unheard = rope.link.waiting.filter(it => it.from == :base)
  order_after(seen.team.order, unheard, game.now, game.schedule.last_call())
}

pub spec fn expects_time_to_move(game: Game, number: Int) -> Bool {
  expected_order(game, number) is some(order)
    and game.now <= order.turn_around < game.schedule.last_call()
}

// Whether the player can see this team, or is base camp and in contact with it.
spec fn is_at_hand(game: Game, station: Station, number: Int) -> Bool {
  0 <= number < game.ropes.size and match station {
    :base => game.ropes[number].link.is_open
    :team(own) => own == number
  }
}

// The team, its pack and the cache where it stands are the same in both games.
pub spec fn agree_on_team(a: Game, b: Game, number: Int) -> Bool {
  team_now(a, number) == team_now(b, number) and every camp: Camp {
    a.peak.altitude(camp) != a.ropes[number].team.altitude
      or a.supplies.cache(camp) == b.supplies.cache(camp)
  }
}

pub proof fn team_at_hand_is_known(a: Game, b: Game, station: Station, number: Int) {
  require look_alike(a, b, station), is_settled(a), is_settled(b)
  claim if is_at_hand(a, station, number) { agree_on_team(a, b, number) }

  prove known_by(a, station) == known_by(b, station)
}

// A move that changes only one team, and the supplies that it can reach.
pub spec fn is_local_change(before: Game, after: Game, number: Int) -> Bool {
  0 <= number < before.ropes.size
    and touches_only(before, after, number)
    and only_within_reach(
      before.supplies,
      after.supplies,
      number,
      before.peak.camp_at(before.ropes[number].team.altitude),
    )
    and shows_only_changes_in_view(before, after)
}

spec fn changes_no_team(before: Game, after: Game, number: Int) -> Bool {
  after.supplies == before.supplies and after.ropes[number].team == before.ropes[number].team
}

// What a player knows after a move depends only on what they knew, and on what the move did.
pub proof fn stay_alike(a: Game, a2: Game, b: Game, b2: Game, station: Station, number: Int) {
  require look_alike(a, b, station), is_settled(a), is_settled(b)
  require is_local_change(a, a2, number), is_local_change(b, b2, number)
  require station is :base or is_at_hand(a, station, number)
  require links_look_alike(a2, b2, number, station)
  require if is_at_hand(a, station, number) {
    agree_on_team(a2, b2, number)
  } else {
    changes_no_team(a, a2, number) and changes_no_team(b, b2, number)
  }

  claim look_alike(a2, b2, station)

  brings_no_warning(a, a2)
  brings_no_warning(b, b2)
  sees_only_local_change(a, a2, station, number)
  sees_only_local_change(b, b2, station, number)
  prove known_by(a, station) == known_by(b, station)
  prove known_by(a2, station).teams == known_by(b2, station).teams
  prove every camp: Camp {
    known_by(a2, station).cache(camp) == known_by(b2, station).cache(camp)
  }
}

proof fn brings_no_warning(before: Game, after: Game) {
  require shows_only_changes_in_view(before, after), after.ropes.size == before.ropes.size
  claim news.teams_have_same_warnings(before, after)
}

proof fn sees_only_local_change(before: Game, after: Game, station: Station, number: Int) {
  require is_settled(before), is_local_change(before, after, number)
  require is_at_hand(before, station, number) or changes_no_team(before, after, number)
  claim known_by(after, station).forecast == known_by(before, station).forecast
  claim known_by(after, station).warnings == known_by(before, station).warnings
  claim every at in 0..after.ropes.size {
    is_new = at == number and is_at_hand(before, station, number)
    known_by(after, station).teams[at]
      == if is_new { team_now(after, at) } else { known_by(before, station).teams[at] }
  }

  claim every camp: Camp {
    is_new = after.peak.altitude(camp) == after.ropes[number].team.altitude
      and is_at_hand(before, station, number)
    known_by(after, station).cache(camp)
      == if is_new { news.cache_now(after, camp) } else { known_by(before, station).cache(camp) }
  }

  prove news.has_seen_changes(before, station, known_by(before, station))
  prove news.has_seen_changes(after, station, known_by(before, station))
  prove every spot: Int {
    is_in_view(after, station, spot) == is_in_view(before, station, spot)
  }
}

pub proof fn stay_alike_after_message(
  a: Game,
  a2: Game,
  b: Game,
  b2: Game,
  number: Int,
  message: Message,
) {
  require look_alike(a, b, message.from), is_settled(a), is_settled(b)
  require radio.belongs_on_link(message, number)
  require carries(a, a2, number, message), carries(b, b2, number, message)
  claim look_alike(a2, b2, message.from)
    and a.ropes.get(number)?.link.is_open == b.ropes.get(number)?.link.is_open

  team_at_hand_is_known(a, b, message.from, number)
  prove links_look_alike(a, b, number, message.from)
  stay_alike(a, a2, b, b2, message.from, number)
}

pub proof fn unseen_change_looks_alike(before: Game, after: Game, station: Station, number: Int) {
  require is_settled(before), is_local_change(before, after, number)
  require if station is :team(own) { own < before.ropes.size }
  require changes_no_team(before, after, number)
    or not is_in_view(before, station, before.ropes[number].team.altitude)
  require links_look_alike(before, after, number, station)
  claim look_alike(before, after, station)

  brings_no_warning(before, after)
  (known, knew) = (known_by(after, station), known_by(before, station))
  prove news.has_seen_changes(before, station, knew)
  prove news.has_seen_changes(after, station, knew)
  prove every spot: Int {
    is_in_view(after, station, spot) == is_in_view(before, station, spot)
  }

  prove known.teams == knew.teams
  prove known.cache(:base) == knew.cache(:base) and known.cache(:camp_1) == knew.cache(:camp_1)
  prove known.cache(:camp_2) == knew.cache(:camp_2) and known.cache(:camp_3) == knew.cache(:camp_3)
  prove known.caches == knew.caches
}

pub proof fn unheard_message_looks_alike(
  before: Game,
  after: Game,
  station: Station,
  number: Int,
  message: Message,
) {
  require is_settled(before), carries(before, after, number, message), message.from != station
  require if station is :team(own) { own < before.ropes.size }
  require if before.ropes.get(number) is some(rope) and rope.link.is_open {
    not is_in_view(before, station, rope.team.altitude)
  }

  claim look_alike(before, after, station) and 0 <= number < before.ropes.size

  unseen_change_looks_alike(before, after, station, number)
}
