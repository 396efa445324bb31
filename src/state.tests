// These tests break each rule in `State.rules` on purpose. The routes never do, so nothing else
// would notice if a rule were weakened or removed.
import ./expedition
import ./game/clock
import ./game/game

const empty_snapshot = Snapshot { at: 6, teams: [], caches: [], in_contact: [], minds: [] }

// Returns whether the rules let `member` make this edit to a State in which Ann has expedition "0".
fn is_allowed(member: Str, make_edit: fn(edit State)) -> Bool {
  var before = State {}
  plan(edit before, "ann", 0)
  before.logbooks.insert(("0", 0, 0), Entry { at: 6, event: :note("All well") })
  before.snapshots.insert(("0", 6), empty_snapshot)
  var after = copy before, tx = saved_state.fake_tx(member, Moment.epoch())
  make_edit(edit after)
  saved_state.run_rules(before, after, edit tx)
  tx.broken_rule is none
}

fn plan(
  edit state: State,
  member: Str,
  number: Int,
  seconds_per_call: expedition.CallSeconds? = none,
) {
  setup = game.Setup { seed: 1, schedule: clock.Schedule { days: 2, calls: [6] } }
  state.expeditions.put(
    "{number}",
    Expedition("Spring", member, "invitation {number}", expedition.Settings {
      setup,
      supplies: none,
      seconds_per_call,
    }),
  )
}

test "only its players change an expedition" {
  expect is_allowed("ann", state => _ = state.expeditions.update("0", it => it.join("cy", "Red")))
  expect not is_allowed(
    "bo",
    state => _ = state.expeditions.update("0", it => it.join("cy", "Red")),
  )
  expect not is_allowed("bo", state => plan(edit state, "ann", 1))
}

test "a stranger can take a seat only before the start" {
  has_started = each(false, true)
  var before = State {}, log = Log {}, tx = saved_state.fake_tx("bo", Moment.epoch())
  plan(edit before, "ann", 0)
  _ = before.expeditions.update("0", it => {
    it.join("cy", "Red")
    if has_started { it.make(0, :start, edit log) }
  })

  var after = copy before
  plan(edit after, "bo", 0)
  saved_state.run_rules(before, after, edit tx)
  expect (tx.broken_rule is none) == not has_started
}

test "only its players end a call that hasn't had its whole time since a 507" {
  (member, second) = (each("", "cy"), each(109, 110))
  var before = State {}, log = Log {}, tx = saved_state.fake_tx(member, Moment.from_seconds(second))
  plan(edit before, "ann", 0, seconds_per_call: 60)
  before.change("0", Moment.epoch(), (it, lines) => {
    it.join("cy", "Red")
    it.make(0, :start, edit lines)
  })

  before.note_507(Moment.from_seconds(50))
  var after = copy before
  _ = after.expeditions.update("0", it => it.advance(edit log))
  saved_state.run_rules(before, after, edit tx)
  expect (tx.broken_rule is none) == (member == "cy" or second == 110)
}

test "nobody erases an expedition that still has a player" {
  expect not is_allowed(each("ann", "bo"), state => state.expeditions.remove("0"))
}

test "a member is in at most 100 expeditions" {
  expect is_allowed("ann", state => for number in 1..100 { plan(edit state, "ann", number) })
  expect not is_allowed("ann", state => for number in 1..101 { plan(edit state, "ann", number) })
}

test "an expedition's history is never rewritten" {
  entry = Entry { at: 6, event: :note("I knew it") }
  expect is_allowed("ann", state => state.logbooks.put(("0", 0, 1), entry))
  expect not is_allowed("ann", state => state.logbooks.put(("0", 0, 0), entry))
  expect not is_allowed("ann", state => state.snapshots.remove(("0", 6)))
  expect not is_allowed("ann", state => state.erase_some("0", Moment.epoch()))
}

test "a removed member's expedition is erased in full, and nobody else's is" {
  var state = State {}, tx = saved_state.fake_tx("ann", Moment.epoch())
  for number, member in ["ann", "bo"] {
    plan(edit state, member, number)
    state.logbooks.insert(("{number}", 0, 0), Entry { at: 6, event: :note("All well") })
    state.snapshots.insert(("{number}", 6), empty_snapshot)
  }

  expect state.leave_any(tx)
  expect state.join(tx, "invitation 0", "Red") fails error.Error { status: 404, .. }
  for second in 0..2 {
    var job = saved_state.fake_tx("", Moment.from_seconds(second))
    act_when_due(edit state, edit job, "0")
  }

  expect state.expeditions.all().keys() == ["1"]
  expect state.logbooks.size() == 1 and state.snapshots.size() == 1
}

type Lines = Int where 0 <= it <= 3_000
type Calls = Int where 0 <= it <= 120
type Histories = List<(Lines, Calls)> where it.size <= 3

fn State.with_history(self, number: Int, lines: Lines, calls: Calls) -> State {
  var state = copy self
  for line in 0..lines {
    state.logbooks.insert(("{number}", line % 3, line / 3), Entry { at: 6, event: :exhausted })
  }

  for call in 0..calls { state.snapshots.insert(("{number}", call), empty_snapshot) }
  state
}

// When memory is full, the store stops a change that needs more than a little of it.
fn expect_a_small_change(before: State, after: State) {
  ids = before.expeditions.all().keys()
  expect ids.count(id => after.expeditions.get(id) != before.expeditions.get(id)) <= 1
  expect before.logbooks.size() - after.logbooks.size() <= 500
}

test "all that a removed member had is erased in small changes, however much it is" (
  histories: Histories,
) {
  var others = State {}, tx = saved_state.fake_tx("ann", Moment.epoch())
  plan(edit others, "bo", 9)
  others = others.with_history(9, 5, 5)
  var state = copy others
  for number, (lines, calls) in histories {
    plan(edit state, "ann", number)
    state = state.with_history(number, lines, calls)
  }

  for _ in histories {
    before = copy state
    expect state.leave_any(tx)
    expect_a_small_change(before, state)
  }

  expect not state.leave_any(tx)
  for second in 0..100 {
    var job = saved_state.fake_tx("", Moment.from_seconds(second))
    for id in state.expeditions.all().keys() {
      due = state.expeditions.get(id)?.due() else continue
      before = copy state
      act_when_due(edit state, edit job, id)
      expect_a_small_change(before, state)

      // The library saves a step only if it keeps the rules, and moves its row's time.
      saved_state.run_rules(before, state, edit job)
      expect job.broken_rule is none and state.expeditions.get(id)?.due() != some(due)
    }
  }

  expect state.expeditions.all().keys() == ["9"]
  expect state.logbooks.all().keys() == others.logbooks.all().keys()
  expect state.snapshots.all().keys() == others.snapshots.all().keys()
}
