// A player's logbook, as they read it.
import json { Json }
import server/http { Request, SignedIn }
import server/verbs { Verbs }
import ./game/clock { Time, time_of }
import ./game/game { Names }
import ./game/logbook { Entry }
import ./game/radio { Message, MessageKind }
import ./game/team { Order }
import ./situation { MessageView, view_message }
import ./state { State, database }

pub fn add_routes(edit router: http.Router<Text>) {
  router.read("GET /expeditions/:id/logbook", show)
}

pub data Line { at: Time, text: Text, message: MessageView? }

pub fn line_of(names: Names, entry: Entry) -> Line {
  text = match entry.event {
    :sent(message) => "Wrote to {names.of(message.to)}: {describe_message(message)}"
    :received(message) => {
      delay = if message.sent_at < entry.at { ", {entry.at - message.sent_at} h late" } else { "" }
      "Heard from {names.of(message.from)}{delay}: {describe_message(message)}"
    }
    :note(words) => "Noted: {json.quote(words)}"
    :heard_nothing(station) => "Heard nothing from {names.of(station)}."
    :reached(place) => "Reached {place.title}."
    :turned_around => "Turned around at the agreed time."
    :began_fallback => "Switched to the fallback plan."
    :went_hungry => "Ran short of food or fuel."
    :exhausted => "Too exhausted to climb again."
    :warned(hazard) => "Warned of avalanches {hazard.describe()}."
    :caught(hazard) => "Caught in an avalanche above {hazard.above.title}."
    :postponed(team, to) => "Postponed {names.of(team)}'s turn-around to {clock.describe(to)}."
    :was_postponed(to) => "Turn-around postponed to {clock.describe(to)}."
    :postponed_too_late(team, hours) =>
      "Too late to postpone {names.of(team)}'s turn-around by {hours} h."
    :was_postponed_too_late(hours) => "Too late to postpone the turn-around by {hours} h."
  }

  message = match entry.event {
    :sent(it) | :received(it) => some(view_message(names, it))
    else => none
  }

  Line { at: time_of(entry.at), text, message }
}

fn describe_message(message: Message) -> Text { describe_contents(message.kind(), message.text) }

// A player's words are quoted, so that they can't pass for another line of the report.
pub fn describe_contents(kind: MessageKind, text: Str) -> Text {
  match kind {
    :just_words => json.quote(text)
    :order(order) if text.is_empty() => describe_order(order)
    :order(order) => "{describe_order(order)}. {json.quote(text)}"
    :postponement(hours) => "turn around {hours} h later"
  }
}

pub fn describe_order(order: Order) -> Text {
  "{order.goal.title} until {clock.describe(order.turn_around)}, then {order.return_to.title}"
}

const page_size = 200

data Wanted is http.Query { from: Size = 0 }

// `next` is the `from` that asks for the lines after these, which may not be written yet.
pub data Page is Json { lines: List<Line>, next: Int }

pub fn page_for(state: State, member: Str, id: Str, from: Size) -> Page {
  seat = state.seat(member, id)
  expedition = state.expedition(seat)
  names = expedition.started_game().names()
  lines = state.logbook(seat, from, page_size).map(entry => line_of(names, entry))
  Page { lines, next: from + lines.size }
}

fn show(caller: SignedIn<Text>, request: Request, id: Str, wanted: Wanted) -> Page {
  database.read(request, state => page_for(state, caller.id, id, wanted.from))
}
