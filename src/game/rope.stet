// A team together with its end of the radio. This is the only place where a team gets an order.
import ./clock { Hour }
import ./hazard { Hazard }
import ./knowledge { Knowledge }
import ./logbook { Entry, Log }
import ./radio { Link, Message, Radio, Station, TeamNumber }
import ./team { Order, Team }

pub data Rope {
  name: Text,
  team: Team,
  radio: Radio,
  link: Link,
  knowledge: Knowledge,
  is_going_down: Bool = false,  // It lost height in the last hour.
  caught_by: List<Hazard> = [],
}

// The last order among the messages, or else the one that was held.
pub spec fn order_after(held: Order?, messages: [Message]) -> Order? {
  last = messages.last() else return held
  last.order else order_after(held, messages[..messages.size - 1])
}

// A line for each message, in the logbook of the player that it's for.
pub spec fn receipts(messages: [Message], at: Hour) -> [(Station, Entry)] {
  messages.map(message => (message.to, Entry { at, event: :received(message) }))
}

// Hands over whatever is waiting, if the link is open. The last order that's sent is the one that
// stands.
pub fn Rope.deliver(edit self, now: Hour, edit log: Log) {
  claim self == Rope { ..old self, link: @link, team: Team { ..old @team, order: @team.order } }
  claim @link.is_open == (old @link).is_open
  claim if @link.is_open {
    @link.waiting.is_empty()
      and @team.order == order_after(old @team.order, (old @link).waiting)
      and log.entries == (old log).entries + receipts((old @link).waiting, now)
  } else {
    self == old self and log == old log
  }

  for message in @link.deliver() {
    if message.order is some(order) { @team.order = order }
    log.add(message.to, now, :received(message))
  }
}

pub fn Rope.miss_call(edit self, number: TeamNumber, now: Hour, edit log: Log) {
  @team.missed_calls += 1
  log.add(:team(number), now, :heard_nothing(:base))
  if @team.missed_calls == @team.fallback.after_missed_calls {
    log.add(:team(number), now, :began_fallback)
  }
}

// Any avalanche exhausts the team. Returns those of `hazards` that hadn't caught it before.
pub fn Rope.suffer(edit self, hazards: [Hazard]) -> List<Hazard> {
  claim self
    == Rope { ..old self, team: Team { ..old @team, body: @team.body }, caught_by: @caught_by }
  claim if hazards.is_empty() {
    self == old self
  } else {
    @team.body.is_spent and @team.body.fatigue_percent() == 100
  }

  claim every it: Hazard {
    @caught_by.has(it) == (hazards.has(it) or (old @caught_by).has(it))
      and result.has(it) == (hazards.has(it) and not (old @caught_by).has(it))
  }

  if not hazards.is_empty() { @team.body.exhaust() }
  new = hazards.filter(it => not @caught_by.has(it))
  @caught_by.extend(new)
  new
}
