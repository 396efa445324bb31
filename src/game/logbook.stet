// Each player's logbook, which has only what that player did, saw or heard.
import ./clock { Hour }
import ./hazard { Hazard }
import ./knowledge { Snapshot }
import ./mountain { Mountain, Place }
import ./radio { Message, Station, Words }
import ./team { ExtraHours, Order, Team }

pub type Event =
  | sent(Message)
  | received(Message)
  | note(Words)
  | heard_nothing(Station)
  | reached(Place)
  | turned_around
  | began_fallback
  | went_hungry
  | exhausted
  | warned(Hazard)
  | caught(Hazard)
  | postponed(team: Station, to: Hour)
  | was_postponed(to: Hour)
  | postponed_too_late(team: Station, hours: ExtraHours)
  | was_postponed_too_late(hours: ExtraHours)

pub data Entry { at: Hour, event: Event }

// Whether this is something that a team could notice about itself, and is so.
pub spec fn is_true_of(entry: Entry, team: Team, caught_by: [Hazard], peak: Mountain) -> Bool {
  match entry.event {
    :reached(place) => team.altitude == peak.altitude(place)
    :turned_around => team.order?.turn_around == some(entry.at)
    :went_hungry => team.body.is_hungry
    :exhausted => team.body.is_spent
    :caught(avalanche) => caught_by.has(avalanche)
    else => false
  }
}

// What a step of the game adds to the logbooks, and to the record for the final report. A Game
// doesn't keep these, since they only grow.
pub data Log { entries: List<(Station, Entry)> = [], snapshots: List<Snapshot> = [] }

pub fn Log.add(edit self, owner: Station, at: Hour, take event: Event) {
  @entries.push((owner, Entry { at, event }))
}

// A postponement that gets through at once has just the lines for its arrival.
pub fn Log.add_sending(edit self, message: Message, has_to_wait: Bool) {
  if has_to_wait or message.kind() is not :postponement(_) {
    @add(message.from, message.sent_at, :sent(message))
  }
}

// `new_order` is the one that the message gave its team, if any.
pub fn Log.add_arrival(edit self, message: Message, at: Hour, new_order: Order?) {
  match message.kind() {
    :just_words | :order(_) => @add(message.to, at, :received(message))
    :postponement(hours) => if new_order is some(order) {
      @add(:base, at, :postponed(message.to, order.turn_around))
      @add(message.to, at, :was_postponed(order.turn_around))
    } else {
      // None is sent unless there's a time that it could move, so that has since passed.
      @add(:base, at, :postponed_too_late(message.to, hours))
      @add(message.to, at, :was_postponed_too_late(hours))
    }
  }
}

pub spec fn warning_lines(
  owner: Station,
  at: Hour,
  warnings: [Hazard],
  heard: [Hazard],
) -> [(Station, Entry)] {
  warnings.filter(it => not heard.has(it)).map(it => (owner, Entry { at, event: :warned(it) }))
}

// Records each of `warnings` that the player hadn't already heard.
pub fn Log.add_warnings(edit self, owner: Station, at: Hour, warnings: [Hazard], heard: [Hazard]) {
  claim @entries == old @entries + warning_lines(owner, at, warnings, heard)

  for warning in warnings.filter(it => not heard.has(it)) { @add(owner, at, :warned(warning)) }
}

pub spec fn has_catch_since(log: Log, from: Size, owner: Station, avalanche: Hazard) -> Bool {
  any at in from..log.entries.size {
    log.entries[at].0 == owner and log.entries[at].1.event == :caught(avalanche)
  }
}
