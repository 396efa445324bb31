// Keeps timed calls from running out while a full server answers moves with 507. No call runs out
// until it has had its whole time since the last one. There's one such time for all expeditions, so
// that a call that waits doesn't show whose move it was.
part of state

import tasks
import server/rules

// The time goes here first, since a full disk can fail any change. It's copied to `State.last_507`,
// which outlasts a restart, at once if there's room, and always before a call can run out.
pub type Last507 { at: Moment = Moment.epoch() }

pub locked port Holds = Last507 { note, time }

const noted = tasks.Notify.new()

pub fn Last507.new() -> Last507 { Last507 {} }

fn Last507.time(self) -> Moment { @at }

fn Last507.note(edit self, at: Moment) {
  @at = max(@at, at)
  noted.wake_all()
}

fn State.note_507(edit self, at: Moment) { @last_507 = max(@last_507, at) }

// Gives every timed call its whole time again. Call this before replying to a move with 507.
pub fn hold_calls() {
  // This allows for the reply's journey. It's rounded, so that it changes at most once a second.
  at = (Clock.now() + 500ms).round_up(1s)
  Holds.note(at)

  // If this fails, the time is saved with the next work that falls due.
  database.change(rules.no_caller(), (state, tx) => {
    tx.allow_when_full()
    state.note_507(at)
  }) catch _ {}
}

// Runs `act_when_due` for each expedition as it falls due. A job's step can't call a port, so the
// job starts again with each new time.
pub fn run_due_work() {
  while not tasks.is_canceled() {
    at = Holds.time()
    _ = tasks.race(
      () => jobs.when_due(
        database,
        state => state.expeditions.times(it => it.due),
        (state, tx, id) => {
          state.note_507(at)
          act_when_due(edit state, edit tx, id)
        },
      ),
      () => noted.wait_until(forever, () => Holds.time() != at),
    )
  }
}

// Ends a call whose deadline has come, or if a move got 507 within its time, moves the deadline.
fn State.end_or_hold_call(edit self, id: Str, now: Moment) {
  last_507 = @last_507
  @change(id, now, (expedition, log) => {
    seconds = expedition.settings.seconds_per_call else panic("only a timed call runs out")
    held_until = last_507 + Duration.from_seconds(seconds)
    if held_until <= now {
      expedition.advance(edit log)
    } else {
      expedition.extend_call(held_until)
    }
  })
}
