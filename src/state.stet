// The stored data, and the rules that every change to it follows.
import server/saved_state { Tx }
import server/store
import ./expedition { Expedition }

const max_expeditions_per_member = 100

data ExpeditionIndexes { member: store.Index<Text> }

ExpeditionIndexes is store.Indexes<Text, Expedition> {
  fn add_keys(edit self, _id: Text, expedition: Expedition) {
    for player in expedition.players {
      if player.member is some(member) { @member.add(member) }
    }
  }
}

pub type State {
  expeditions: store.Table<Text, Expedition, store.InMemory, ExpeditionIndexes> = store.Table(),
}

pub State is store.Tables

pub const database = saved_state.Database<State>.new()

// Returns the new expedition's id.
pub fn State.add_expedition(edit self, edit tx: Tx, take expedition: Expedition) -> Text {
  id = tx.new_id()
  @expeditions.insert(id, expedition)
  id
}

// The library calls this as the member whose account was removed.
pub fn State.remove_member(edit self, edit tx: Tx, _member_id: Str) {
  State { expeditions: _ } = self  // A new table won't compile until it's listed here.
  for id in @expeditions.all_with_key(it => it.member, tx.user_id).keys() {
    @expeditions.remove(id)
  }
}

pub State is saved_state.Stored {
  keeps_members = true

  fn rules(before: State, after: State, edit tx: Tx) {
    // A new table won't compile until it's listed here. Give it a rule, or write `name: _`.
    State { expeditions } = after

    by_a_player = expeditions.all_changes(before.expeditions, (_, was, now) => {
      was?.seat_of(tx.user_id) is not none or now?.seat_of(tx.user_id) is not none
    })

    tx.guard_rule("only its players change an expedition", by_a_player)

    tx.guard_rule(
      "a member is in at most 100 expeditions",
      expeditions.count_by(it => it.member, tx.user_id) <= max_expeditions_per_member,
      message: "You're in too many expeditions. Leave one first.",
    )
  }
}
