// What a move makes of an expedition, in a form that claims can name. To a proof, each of these is
// none if its step doesn't return.
import error
import ../expedition { Expedition, Move, SeatNumber }
import ../game/logbook { Log }
import ../situation { Situation, situation_of }

pub type Answer<T> = replied(T) | refused(error.Error)

pub fn answer_of<T>(reply: fn() -> T fails error.Error) -> Answer<T> {
  :replied(reply() catch refusal { return :refused(refusal) })
}

// A move that's refused leaves the expedition as it was.
pub data Played { expedition: Expedition, log: Log, refusal: error.Error? }

pub fn after_move(expedition: Expedition, seat: SeatNumber, move: Move) -> Played? {
  var next = copy expedition, log = Log {}
  next.make(seat, move, edit log) catch refusal {
    return Played { expedition, log: Log {}, refusal }
  }

  Played { expedition: next, log, refusal: none }
}

pub fn with_deadline(expedition: Expedition, now: Moment) -> Expedition? {
  var next = copy expedition
  next.update_deadline(now)
  next
}

pub fn situation_in(expedition: Expedition, seat: SeatNumber) -> Answer<Situation>? {
  answer_of(() => situation_of(expedition, seat))
}
