// Radios, and the link between base camp and one team.
import server/store
import ./clock { Hour, HourOfDay }
import ./team { ExtraHours, Order }

pub const max_teams = 6

pub type TeamNumber = Int where 0 <= it < max_teams

// A player's end of the radio.
pub type Station = base | team(TeamNumber)

pub type ListenHours = List<HourOfDay> where it.size <= 4, "must have at most 4 hours"

pub data Radio {
  hours: ListenHours,   // the calls that its player listens to
  is_on: Bool = false,  // A battery was spent on the present call.
}

pub fn Radio.listens_at(self, now: Hour) -> Bool { @hours.has(now % 24) }

pub type Words = Text where is_words(it), "must have at most 500 bytes, and no control characters"

fn is_words(text: Str) -> Bool {
  text.size <= 500 and text.char_list().all(char => char == '\n' or not char.is_unsafe_to_print())
}

pub data Message {
  from: Station,
  to: Station,
  sent_at: Hour,
  text: Words,
  order: Order? = none,
  postpone_hours: ExtraHours? = none,  // A message that has this has no text or order.
}

pub fn postponement(number: TeamNumber, sent_at: Hour, hours: ExtraHours) -> Message {
  Message { from: :base, to: :team(number), sent_at, text: "", postpone_hours: hours }
}

// The order that a team has once this reaches it, or none if it keeps the one that it holds.
pub fn Message.new_order(self, held: Order?, now: Hour, last_call: Hour) -> Order? {
  hours = @postpone_hours else return @order
  (try held).postponed(hours, now, last_call)
}

pub spec fn belongs_on_link(message: Message, team: Int) -> Bool {
  match (message.from, message.to) {
    (:base, :team(number)) | (:team(number), :base) => number == team
    else => false
  }
}

// Messages in both directions wait here, in the order that they were sent, until the link is open.
pub type Link { pub readonly is_open: Bool = false, pub readonly waiting: List<Message> = [] }
pub Link is store.Row

pub fn Link.new() -> Link { Link {} }

pub fn Link.set_open(edit self, is_open: Bool) { @is_open = is_open }

pub fn Link.waiting_from(self, sender: Station) -> List<Message> {
  @waiting.filter(message => message.from == sender)
}

pub fn Link.post(edit self, take message: Message) { @waiting.push(message) }

// Returns the messages that get through now.
pub fn Link.deliver(edit self) -> List<Message> {
  claim @is_open == old @is_open and result + @waiting == old @waiting
  claim if @is_open { @waiting.is_empty() } else { result.is_empty() }

  if @is_open { replace(edit @waiting, []) } else { [] }
}
