// A team together with its end of the radio. This is the only place where a team gets an order.
import ./clock { Hour }
import ./knowledge { Knowledge }
import ./logbook { Log }
import ./radio { Link, Radio, TeamNumber }
import ./team { Team }

pub data Rope { name: Text, team: Team, radio: Radio, link: Link, knowledge: Knowledge }

// Hands over whatever is waiting, if the link is open. The last order that's sent is the one that
// stands.
pub fn Rope.deliver(edit self, now: Hour, edit log: Log) {
  for message in @link.deliver() {
    if message.order is some(order) { @team.order = order }
    log.add(message.to, now, :received(message))
  }
}

pub fn Rope.miss_call(edit self, number: TeamNumber, now: Hour, edit log: Log) {
  @team.missed_calls += 1
  log.add(:team(number), now, :heard_nothing(:base))
  if @team.missed_calls == @team.fallback.after_missed_calls {
    log.add(:team(number), now, :began_fallback)
  }
}
