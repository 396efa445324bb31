// A team together with its end of the radio. This is the only place where a team gets an order.
import server/store
import ./clock { Hour, Schedule }
import ./hazard { Hazard }
import ./knowledge { Knowledge }
import ./logbook { Entry, Log, has_catch_since, is_true_of }
import ./mountain { Mountain, Place }
import ./radio { Link, Message, Radio, Station, TeamNumber }
import ./team { Order, Team }

pub data Rope {
  name: Text,
  team: Team,
  radio: Radio,
  link: Link,
  knowledge: Knowledge,
  skips_turn_around_line: Bool = false,  // If its time is the present hour, that gets no line.
  caught_by: List<Hazard> = [],
}

pub Rope is store.Row { skips_turn_around_line as "is_going_down" }

// The last order among the messages, or else the one that was held, with each postponement that
// came after it.
pub spec fn order_after(held: Order?, messages: [Message], at: Hour, last_call: Hour) -> Order? {
  // However many postponements arrive, and however late, they only make the time later.
  claim if (every message in messages { message.order is none }) and result != held {
    held is some(was)
      and result is some(order)
      and was.turn_around < order.turn_around <= last_call
      and at <= was.turn_around
      and (order.goal, order.return_to) == (was.goal, was.return_to)
  }

  last = messages.last() else return held
  earlier = order_after(held, messages[..messages.size - 1], at, last_call)
  hours = last.postpone_hours else return last.order else earlier
  order = earlier else return none
  order.postponed(hours, at, last_call) else order
}

// A line for each message, in the logbook of the player that it's for. A postponement instead has
// one at each end, which has the team's new time if it moved, and otherwise says that it's too
// late.
pub spec fn receipts(
  held: Order?,
  messages: [Message],
  at: Hour,
  last_call: Hour,
) -> [(Station, Entry)] {
  last = messages.last() else return []
  ahead = messages[..messages.size - 1]
  earlier = receipts(held, ahead, at, last_call)
  hours =
    last.postpone_hours else return earlier + [(last.to, Entry { at, event: :received(last) })]
  if order_after(held, messages, at, last_call) is some(order)
      and order_after(held, ahead, at, last_call) != some(order) {
    return earlier
      + [(Station.base, Entry { at, event: :postponed(last.to, order.turn_around) })]
      + [(last.to, Entry { at, event: :was_postponed(order.turn_around) })]
  }

  earlier
    + [(Station.base, Entry { at, event: :postponed_too_late(last.to, hours) })]
    + [(last.to, Entry { at, event: :was_postponed_too_late(hours) })]
}

// Hands over whatever is waiting, if the link is open. Orders and postponements take effect in the
// order that they were sent.
pub fn Rope.deliver(edit self, now: Hour, last_call: Hour, edit log: Log) {
  claim self == Rope { ..old self, link: @link, team: Team { ..old @team, order: @team.order } }
  claim @link.is_open == (old @link).is_open
  claim if @link.is_open {
    (held, queue) = (old @team.order, (old @link).waiting)
    @link.waiting.is_empty()
      and @team.order == order_after(held, queue, now, last_call)
      and log.entries == (old log).entries + receipts(held, queue, now, last_call)
  } else {
    self == old self and log == old log
  }

  arrived = @link.deliver()
  for done, message in arrived {
    // The messages so far have taken effect.
    invariant @team.order == order_after(old @team.order, arrived[..done], now, last_call)

    // Each has its lines.
    invariant log.entries
      == (old log).entries + receipts(old @team.order, arrived[..done], now, last_call)

    new = message.new_order(@team.order, now, last_call)
    if new is some(order) { @team.order = order }
    log.add_arrival(message, now, new)
  }
}

pub fn Rope.miss_call(edit self, number: TeamNumber, now: Hour, edit log: Log) {
  @team.missed_calls += 1
  log.add(:team(number), now, :heard_nothing(:base))
  if @team.missed_calls == @team.fallback.after_missed_calls {
    log.add(:team(number), now, :began_fallback)
  }
}

// Any avalanche exhausts the team. Returns those of `hazards` that hadn't caught it before.
pub fn Rope.suffer(edit self, hazards: [Hazard]) -> List<Hazard> {
  claim self
    == Rope { ..old self, team: Team { ..old @team, body: @team.body }, caught_by: @caught_by }
  claim if hazards.is_empty() {
    self == old self
  } else {
    @team.body.is_spent and @team.body.fatigue_percent() == 100
  }

  claim every it: Hazard {
    @caught_by.has(it) == (hazards.has(it) or (old @caught_by).has(it))
      and result.has(it) == (hazards.has(it) and not (old @caught_by).has(it))
  }

  if not hazards.is_empty() { @team.body.exhaust() }
  new = hazards.filter(it => not @caught_by.has(it))
  @caught_by.extend(new)
  new
}

// This alone decides whether a logbook says that its team turned around, in the hour that begins at
// `now`.
pub fn Rope.note_turn_around(self, number: TeamNumber, peak: Mountain, now: Hour, edit log: Log) {
  if @team.has_to_turn_around(peak, now) and not @skips_turn_around_line {
    log.add(:team(number), now, :turned_around)
  }
}

// Records what the team's leader would note of the hour that ends at `now`.
pub fn Rope.note_hour(
  self,
  number: TeamNumber,
  now: Hour,
  schedule: Schedule,
  peak: Mountain,
  hour_ago: Team,
  newly_caught_by: [Hazard],
  edit log: Log,
) {
  claim log.snapshots == (old log).snapshots and (old log).entries.is_prefix_of(log.entries)
  claim every at in (old log).entries.size..log.entries.size {
    (whose, entry) = log.entries[at]
    whose == :team(number) and entry.at == now and is_true_of(entry, @team, newly_caught_by, peak)
  }

  claim every avalanche in newly_caught_by {
    has_catch_since(log, (old log).entries.size, :team(number), avalanche)
  }

  owner = Station.team(number)
  if @team.altitude != hour_ago.altitude {
    for place in Place.all {
      if peak.altitude(place) == @team.altitude { log.add(owner, now, :reached(place)) }
    }
  }

  // A call may still bring a new order, so at a call's time this waits for `Game.close_call`.
  if not schedule.is_call(now) { @note_turn_around(number, peak, now, edit log) }
  if @team.body.is_hungry and not hour_ago.body.is_hungry { log.add(owner, now, :went_hungry) }
  for avalanche in newly_caught_by { log.add(owner, now, :caught(avalanche)) }
  if @team.body.is_spent and not hour_ago.body.is_spent { log.add(owner, now, :exhausted) }
}
