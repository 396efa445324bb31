// An expedition, and the members who play in it.

import server/store

pub const max_teams = 6

// 0 is base camp, and the rope teams follow in the order that they joined.
pub type SeatNumber = Int where 0 <= it <= max_teams

pub type Name = Text where is_name(it), "must have 1 to 40 characters, on one line"

fn is_name(text: Str) -> Bool {
  not text.is_blank()
    and text.char_count() <= 40
    and not text.char_list().any(char => char.is_unsafe_to_print())
}

pub data Player { member: Text?, name: Name }

pub type Expedition { pub readonly name: Name, pub readonly players: List<Player> }
pub Expedition is store.Row

// The member who plans an expedition runs its base camp.
pub fn Expedition.new(name: Name, member: Str) -> Expedition {
  Expedition { name, players: [Player { member, name: "Base camp" }] }
}

pub fn Expedition.seat_of(self, member: Str) -> SeatNumber? {
  try @players.find_where(player => player.member is some(id) and id == member)
}
