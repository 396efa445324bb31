// The stored data, and the rules that every change to it follows.
part holds

import error
import server/jobs
import server/saved_state { Tx }
import server/store
import ./expedition { Expedition, Move, Name, SeatNumber, not_started, seat_at }
import ./game/game { Game }
import ./game/knowledge { Snapshot }
import ./game/logbook { Entry, Log }
import ./game/radio
import ./specs/moves

const max_expeditions_per_member = 100
const lines_erased_at_once = 500

data ExpeditionIndexes { member: store.Index<Text>, invitation: store.Index<Text>, due: store.Due }

ExpeditionIndexes is store.Indexes<Text, Expedition> {
  fn add_keys(edit self, _id: Text, expedition: Expedition) {
    for player in expedition.players {
      if player.member is some(member) { @member.add(member) }
    }

    if not expedition.is_deserted() { @invitation.add_unique(expedition.invitation) }
    @due.add(expedition.due())
  }
}

// The tables are private, so that a route can reach an expedition only through a Seat in it.
pub type State {
  expeditions: store.Table<Text, Expedition, store.InMemory, ExpeditionIndexes> = store.Table(),
  logbooks: store.Table<(Text, Int, Int), Entry> = store.Table(),  // by expedition, seat and line
  snapshots: store.Table<(Text, Int), Snapshot> = store.Table(),  // by expedition and hour
  last_507: Moment = Moment.epoch(),  // when any move last got 507. See holds.stet.
}

pub State is store.Tables { last_507 as "last_refusal" }

pub const database = saved_state.Database<State>.new()

// A member's place in one expedition.
pub check Seat { pub readonly expedition_id: Text, pub readonly number: SeatNumber }

pub spec fn State.row_of(self, id: Str) -> Expedition? {
  if id.size <= Size.max_items() { @expeditions.row(id) } else { none }
}

// The expedition and the member's seat in it, if they have one.
pub spec fn State.place_of(self, member: Str, id: Str) -> (Expedition, SeatNumber)? {
  expedition = @row_of(id) else return none
  seat =
    expedition.players.find_where(it => it.member is some(own) and own == member) else return none
  if seat <= radio.max_teams { (expedition, seat) } else { none }
}

// Whether one seat's logbook is the same in both states, whatever the others have.
pub spec fn State.has_same_logbook(self, other: State, id: Str, seat: SeatNumber) -> Bool {
  if id.size > Size.max_items() { return true }
  @logbooks.count_in(:under((id, seat))) == other.logbooks.count_in(:under((id, seat)))
    and every line: Int {
      @logbooks.row((id, seat, line)) == other.logbooks.row((id, seat, line))
    }
}

// To anyone who isn't in it, an expedition doesn't exist.
pub fn State.seat(self, member: Str, id: Str) -> Seat {
  claim match @place_of(member, id) {
    some((_, number)) => succeeds and result.expedition_id == id and result.number == number
    none => fails error.not_found()
  }

  number = error.found(@expeditions.read(id, expedition => expedition.seat_of(member)) else none)
  Seat { expedition_id: id, number }
}

pub fn State.seats(self, member: Str) -> List<Seat> {
  @expeditions.all_with_key(it => it.member, member).keys().map(id => @seat(member, id))
}

pub fn State.expedition(self, seat: Seat) -> Expedition {
  @expeditions.get(seat.expedition_id) else panic("a seat's expedition exists")
}

// Returns at most `limit` lines of the seat's own logbook, counting from 0.
pub fn State.logbook(self, seat: Seat, from: Size, limit: Size) -> List<Entry> {
  (id, number) = (seat.expedition_id, seat.number)
  size = (@logbooks.count_under((id, number)) - from).clamp(0, limit)
  List.filled_by(size, at => {
    @logbooks.get((id, number, from + at)) else panic("a logbook has no gaps")
  })
}

// All that happened, with every player's logbook, and a snapshot of each call up to the last.
pub data History { game: Game, logbooks: List<List<Entry>>, snapshots: List<Snapshot> }

fn not_over() -> error.Error {
  error.conflict("The report is written when the expedition is over.", code: "not_over")
}

// This is the only way to the snapshots, or to another player's logbook.
pub fn State.history(self, seat: Seat) -> History {
  claim if succeeds { result.game.is_over() }
  claim if @row_of(seat.expedition_id) is some(expedition) {
    match expedition.stage() {
      :gathering => fails not_started()
      :climbing => fails not_over()
      :over => succeeds and identical(expedition.game_if_started(), some(result.game))
    }
  }

  (id, expedition) = (seat.expedition_id, @expedition(seat))
  game = expedition.started_game()
  if not game.is_over() { fail not_over() }

  History {
    game,
    logbooks: game.stations().map(it => @logbooks.all().under((id, seat_at(it))).values()),
    snapshots: @snapshots.all().under(id).values() + [game.snapshot()],
  }
}

pub fn State.plan(edit self, edit tx: Tx, take expedition: Expedition) -> Seat {
  id = tx.new_id()
  @expeditions.insert(id, expedition)
  @seat(tx.user_id, id)
}

pub fn State.join(edit self, tx: Tx, invitation: Str, team_name: Name) -> Seat {
  (id, _) = error.found(@expeditions.find(it => it.invitation, invitation))
  _ = @expeditions.update(id, expedition => expedition.join(tx.user_id, team_name))
  @seat(tx.user_id, id)
}

pub fn State.play(edit self, tx: Tx, seat: Seat, move: Move) {
  claim @expeditions.differs_only_at(old @expeditions, seat.expedition_id)
  claim if (old self).row_of(seat.expedition_id) is some(before) and not before.needs_upgrade() {
    moves.after_move(before, seat.number, move) is some(played) and match played.refusal {
      some(refusal) => fails refusal
      none =>
        succeeds and @row_of(seat.expedition_id) == moves.with_deadline(played.expedition, tx.now)
    }
  }

  @change(
    seat.expedition_id,
    tx.now,
    (expedition, log) => expedition.make(seat.number, move, edit log),
  )
}

type Step = fn(edit Expedition, edit Log) fails error.Error

// Changes an expedition, and files what that adds to its log.
fn State.change(edit self, id: Str, now: Moment, step: Step) {
  var log = Log {}
  _ = @expeditions.update(id, expedition => {
    expedition.upgrade_if_needed(
      () => @snapshots.all().under(id).reversed().limit(1).values().first()
    )
    step(edit expedition, edit log)
    expedition.update_deadline(now)
  })

  @file(id, log)
}

fn State.file(edit self, id: Str, log: Log) {
  // A line goes into its owner's logbook, and no other.
  claim every key: (Text, Int, Int) {
    @logbooks.row(key) == (old @logbooks).row(key) or any line in log.entries {
      key.0 == id and key.1 == seat_at(line.0) and @logbooks.row(key) == some(line.1)
    }
  }

  for (owner, entry) in log.entries {
    number = seat_at(owner)
    @logbooks.insert((id, number, @logbooks.count_under((id, number))), entry)
  }

  for snapshot in log.snapshots { @snapshots.insert((id, snapshot.at), snapshot) }
}

pub fn State.leave(edit self, tx: Tx, seat: Seat) {
  @change(seat.expedition_id, tx.now, (expedition, log) => expedition.leave(seat.number, edit log))
}

fn act_when_due(edit state: State, edit tx: Tx, id: Str) {
  (is_deserted, due) =
    state.expeditions.read(id, it => (it.is_deserted(), it.due())) else panic("a due row exists")
  if not (due is some(at) and at <= tx.now) { panic("the library calls this only when it's due") }
  if is_deserted { state.erase_some(id, tx.now) } else { state.end_or_hold_call(id, tx.now) }
}

// Erasing is what frees memory when it's full, and the store then allows only small changes.
fn State.erase_some(edit self, id: Str, now: Moment) {
  // A new table has to be listed here.
  State { expeditions: _, logbooks: _, snapshots: _, last_507: _ } = self
  if @logbooks.count_under(id) > 0 {
    _ = @logbooks.remove_range(:under(id), limit: lines_erased_at_once)
    _ = @expeditions.update(id, expedition => expedition.pause_erasing(now))
  } else {
    _ = @snapshots.remove_range(:under(id))
    @expeditions.remove(id)
  }
}

// Takes a removed member out of one expedition. Returns false if they weren't in any.
pub fn State.leave_any(edit self, tx: Tx) -> Bool {
  ids = @expeditions.all_with_key(it => it.member, tx.user_id).limit(1).keys()
  id = ids.first() else return false
  @leave(tx, @seat(tx.user_id, id))
  true
}

fn State.is_deserted(self, id: Str) -> Bool {
  @expeditions.read(id, expedition => expedition.is_deserted()) == some(true)
}

pub State is saved_state.Stored {
  keeps_members = true

  fn rules(before: State, after: State, edit tx: Tx) {
    // A new table won't compile until it's listed here. Give it a rule, or write `name: _`.
    State { expeditions, logbooks, snapshots, last_507 } = after

    by_a_player = expeditions.all_changes(before.expeditions, (_, was, now) => {
      was?.seat_of(tx.user_id) is not none
        or (now?.seat_of(tx.user_id) is not none and was?.stage() is none | some(:gathering))
        or (was?.due() is some(due) and due <= tx.now)
    })

    kept_to_players =
      tx.keeps_rule("only its players, or its time running out, change an expedition", by_a_player)
    proved require kept_to_players

    waits_for_moves = last_507 >= before.last_507
      and expeditions.all_changes(before.expeditions, (_, was, now) => {
        (from, to) = (was else return true, now else return true)
        from.present_call() == to.present_call()
          or from.seat_of(tx.user_id) is not none
          or (from.settings.seconds_per_call is some(seconds)
            and last_507 + Duration.from_seconds(seconds) <= tx.now)
      })

    kept_waiting =
      tx.keeps_rule("a call runs out only when it has had its time since a 507", waits_for_moves)
    proved require kept_waiting

    outlasts_players = expeditions.all_changes(before.expeditions, (id, _, now) => {
      now is not none or before.is_deserted(id)
    })

    kept_until_deserted =
      tx.keeps_rule("an expedition is erased only once everyone has left", outlasts_players)
    proved require kept_until_deserted

    is_history_kept = logbooks.all_changes(before.logbooks, ((id, _, _), was, now) => {
      was is none or (now is none and before.is_deserted(id))
    })
      and snapshots.all_changes(before.snapshots, ((id, _), was, now) => {
        was is none or (now is none and before.is_deserted(id))
      })

    kept_history = tx.keeps_rule("an expedition's history is never rewritten", is_history_kept)
    proved require kept_history

    tx.guard_rule(
      "a member is in at most 100 expeditions",
      expeditions.count_by(it => it.member, tx.user_id) <= max_expeditions_per_member,
      message: "You're in too many expeditions. Leave one first.",
    )
  }
}
