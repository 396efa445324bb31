// An expedition, and the members who play in it.
import error
import unicode
import server/store
import ./game/game { Setup, base_name }
import ./game/radio { max_teams }

// 0 is base camp, and the rope teams follow in the order that they joined.
pub type SeatNumber = Int where 0 <= it <= max_teams

pub type Name = Text where is_name(it), "must have 1 to 40 characters, on one line"

fn is_name(text: Str) -> Bool {
  not unicode.trim(text).is_empty()
    and text.char_count() <= 40
    and not text.char_list().any(char => char.is_unsafe_to_print())
}

pub data Player { member: Text, name: Name }

pub type Expedition {
  pub readonly name: Name,
  pub readonly invitation: Text,
  pub readonly setup: Setup,
  pub readonly players: List<Player>,
}

pub Expedition is store.Row

// The member who plans an expedition runs its base camp.
pub fn Expedition.new(name: Name, member: Str, invitation: Str, setup: Setup) -> Expedition {
  Expedition { name, invitation, setup, players: [Player { member, name: base_name }] }
}

pub fn Expedition.seat_of(self, member: Str) -> SeatNumber? {
  try @players.find_where(player => player.member == member)
}

fn Expedition.seat_named(self, name: Str) -> SeatNumber? {
  key = unicode.name_key(name)
  try @players.find_where(player => unicode.name_key(player.name) == key)
}

pub fn Expedition.join(edit self, member: Str, name: Name) {
  if @seat_of(member) is not none {
    fail error.conflict("You're already in this expedition.", code: "already_joined")
  }

  if @players.size > max_teams {
    fail error.conflict("An expedition has at most {max_teams} teams.", code: "expedition_full")
  }

  if @seat_named(name) is not none {
    fail error.conflict("That name is taken in this expedition.", code: "name_taken")
  }

  @players.push(Player { member, name })
}

// If base camp leaves, everyone does.
pub fn Expedition.leave(edit self, seat: SeatNumber) {
  if seat == 0 { @players.clear() } else { _ = @players.remove(seat) }
}

pub fn Expedition.is_deserted(self) -> Bool { @players.is_empty() }
