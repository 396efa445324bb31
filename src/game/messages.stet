// Sending messages, orders and postponements. rope.stet has what they do when they arrive.
part of game

const max_waiting_messages = 50

// Base camp writes to a team, with or without a new order.
pub fn Game.send_to_team(edit self, number: TeamNumber, text: Words, order: Order?, edit log: Log) {
  claim if succeeds {
    message = Message(from: :base, to: :team(number), @now, text, order)
    posts(message, (old @ropes)[number], @ropes[number], @schedule.last_call(), old log, log)
      and (not is_settled(old self) or carries(old self, self, number, message))
  }

  if order is some(new) {
    if not (@now < new.turn_around <= @schedule.last_call()) { fail Refusal.bad_turn_around }
    if Int(new.return_to) > Int(new.goal) { fail Refusal.return_above_goal }
  }

  @send(number, Message(from: :base, to: :team(number), @now, text, order), edit log)
}

pub fn Game.send_to_base(edit self, number: TeamNumber, text: Words, edit log: Log) {
  claim if succeeds {
    message = Message(from: :team(number), to: :base, @now, text)
    posts(message, (old @ropes)[number], @ropes[number], @schedule.last_call(), old log, log)
      and (not is_settled(old self) or carries(old self, self, number, message))
  }

  @send(number, Message(from: :team(number), to: :base, @now, text), edit log)
}

// Base camp tells a team to turn around later. Returns false if that would move nothing, and then
// sends nothing.
pub fn Game.postpone(edit self, number: TeamNumber, hours: ExtraHours, edit log: Log) -> Bool {
  claim if not views.expects_time_to_move(old self, number) {
    succeeds and not result and identical(self, old self) and log == old log
  } else if (old @ropes)[number].link.waiting_from(:base).size < max_waiting_messages {
    sent = radio.postponement(number, @now, hours)
    succeeds
      and result
      and posts(sent, (old @ropes)[number], @ropes[number], @schedule.last_call(), old log, log)
      and (not is_settled(old self) or carries(old self, self, number, sent))
  } else {
    fails Refusal.too_many_waiting
  }

  // A team that's in contact is never passed over.
  claim if is_settled(old self) and (old @ropes)[number].link.is_open {
    held = (old @ropes)[number].team.order
    succeeds
      and @ropes[number].team.order
        == (held?.postponed(hours, @now, @schedule.last_call()) else held)
  }

  prove if is_settled(self) { news.has_seen_changes(self, :base, @base_knowledge) }
  message = radio.postponement(number, @now, hours)
  if message.new_order(@expected_order(number), @now, @schedule.last_call()) is none {
    return false
  }

  @send(number, message, edit log)
  true
}

// The order that the team would hold if it heard base camp now. This reads only what base camp
// knows, since base camp can tell whether a postponement was sent.
fn Game.expected_order(self, number: TeamNumber) -> Order? {
  claim result == views.expected_order(self, number)

  var order = @base_knowledge.teams[number].team.order
  for message in @ropes[number].link.waiting_from(:base) {
    order = message.new_order(order, @now, @schedule.last_call()) else order
  }

  order
}

fn Game.send(edit self, number: TeamNumber, message: Message, edit log: Log) {
  proved require radio.belongs_on_link(message, number), message.sent_at == @now
  claim if (old @ropes)[number].link.waiting_from(message.from).size < max_waiting_messages {
    succeeds
  } else {
    fails Refusal.too_many_waiting
  }

  claim if succeeds and is_settled(old self) { carries(old self, self, number, message) }
  claim if succeeds {
    posts(message, (old @ropes)[number], @ropes[number], @schedule.last_call(), old log, log)
  }

  edit rope = @ropes[number]

  // Each end has its own limit, or it would learn how many messages were waiting for it.
  if rope.link.waiting_from(message.from).size >= max_waiting_messages {
    fail Refusal.too_many_waiting
  }

  log.add_sending(message, has_to_wait: not rope.link.is_open)
  rope.link.post(message)
  rope.deliver(@now, @schedule.last_call(), edit log)
  @look_and_share()
}
