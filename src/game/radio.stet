// Radios, and the link between base camp and one team.
import server/store
import ./clock { Hour, HourOfDay }
import ./team { ExtraHours, Order }

pub const max_teams = 6

pub type TeamNumber = Int where 0 <= it < max_teams

// A player's end of the radio.
pub type Station = base | team(TeamNumber)

pub type ListenHours = List<HourOfDay> where it.size <= 4, "must have at most 4 hours"

pub data Radio {
  hours: ListenHours,   // the calls that its player listens to
  is_on: Bool = false,  // A battery was spent on the present call.
}

pub fn Radio.listens_at(self, now: Hour) -> Bool { @hours.has(now % 24) }

pub type Words = Text where is_words(it), "must have at most 500 bytes, and no control characters"

fn is_words(text: Str) -> Bool {
  text.size <= 500 and text.char_list().all(char => char == '\n' or not char.is_unsafe_to_print())
}

// The last two fields are how a message's kind is saved. Code should ask `kind` instead.
pub type Message {
  pub readonly from: Station,
  pub readonly to: Station,
  pub readonly sent_at: Hour,
  pub readonly text: Words,
  pub readonly order: Order? = none,
  pub readonly postpone_hours: ExtraHours? = none,
}
  claim @postpone_hours is none or (@order is none and @text.is_empty())

pub Message is store.Row

pub fn Message.new(
  from: Station,
  to: Station,
  sent_at: Hour,
  text: Words,
  order: Order? = none,
) -> Message {
  // Other claims name a message by calling this.
  claim result == Message { from, to, sent_at, text, order, postpone_hours: none }

  Message { from, to, sent_at, text, order }
}

pub fn postponement(number: TeamNumber, sent_at: Hour, hours: ExtraHours) -> Message {
  Message { from: :base, to: :team(number), sent_at, text: "", postpone_hours: hours }
}

pub type MessageKind = just_words | order(Order) | postponement(ExtraHours)

pub fn Message.kind(self) -> MessageKind {
  if @postpone_hours is some(hours) { return :postponement(hours) }
  if @order is some(order) { :order(order) } else { :just_words }
}

// The order that a team has once this reaches it, or none if it keeps the one that it holds.
pub fn Message.new_order(self, held: Order?, now: Hour, last_call: Hour) -> Order? {
  match @kind() {
    :just_words => none
    :order(order) => order
    :postponement(hours) => (try held).postponed(hours, now, last_call)
  }
}

pub spec fn belongs_on_link(message: Message, team: Int) -> Bool {
  match (message.from, message.to) {
    (:base, :team(number)) | (:team(number), :base) => number == team
    else => false
  }
}

// Messages in both directions wait here, in the order that they were sent, until the link is open.
pub type Link { pub readonly is_open: Bool = false, pub readonly waiting: List<Message> = [] }
pub Link is store.Row

pub fn Link.new() -> Link { Link {} }

pub fn Link.set_open(edit self, is_open: Bool) { @is_open = is_open }

pub fn Link.waiting_from(self, sender: Station) -> List<Message> {
  @waiting.filter(message => message.from == sender)
}

pub fn Link.post(edit self, take message: Message) { @waiting.push(message) }

// Returns the messages that get through now.
pub fn Link.deliver(edit self) -> List<Message> {
  claim @is_open == old @is_open and result + @waiting == old @waiting
  claim if @is_open { @waiting.is_empty() } else { result.is_empty() }

  if @is_open { replace(edit @waiting, []) } else { [] }
}
