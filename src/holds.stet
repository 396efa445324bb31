// Keeps timed calls from running out while a full server refuses moves. There's one hold for all
// expeditions, so that a call that waits doesn't show who was refused.
import tasks
import server/rules
import ./state { database }

// The time is kept outside the store as well, since a full disk can fail any change.
pub type Last507 { at: Moment = Moment.epoch() }

pub locked port Holds = Last507 { note, time }

const noted = tasks.Notify.new()

pub fn Last507.new() -> Last507 { Last507 {} }

fn Last507.time(self) -> Moment { @at }

fn Last507.note(edit self, at: Moment) {
  @at = max(@at, at)
  noted.wake_all()
}

// Gives every timed call its whole time again. Call this before replying to a move with 507.
pub fn hold_calls() {
  // This allows for the reply's journey. It's rounded, so that it changes at most once a second.
  at = (Clock.now() + 500ms).round_up(1s)
  Holds.note(at)

  // If this fails, the time is saved with the next work that falls due.
  database.change(rules.no_caller(), (saved, tx) => {
    tx.allow_when_full()
    saved.note_507(at)
  }) catch _ {}
}

// A job's step can't call a port, so the job starts again with each new time.
pub fn run_due_work() {
  while not tasks.is_canceled() {
    at = Holds.time()
    _ = tasks.race(
      () => state.run_due_work(at),
      () => noted.wait_until(forever, () => Holds.time() != at),
    )
  }
}
