// An expedition, and the members who play in it.
import error
import unicode
import server/store
import ./game/clock { Hour }
import ./game/game { Game, Setup, base_name }
import ./game/logbook { Log }
import ./game/radio { Station, max_teams }
import ./game/supplies { Stock }

// 0 is base camp, and the rope teams follow in the order that they joined.
pub type SeatNumber = Int where 0 <= it <= max_teams

pub fn station_of(seat: SeatNumber) -> Station {
  if seat == 0 { :base } else { :team(seat - 1) }
}

pub fn seat_at(station: Station) -> SeatNumber {
  match station {
    :base => 0
    :team(number) => number + 1
  }
}

pub type Name = Text where is_name(it), "must have 1 to 40 characters, on one line"

fn is_name(text: Str) -> Bool {
  not unicode.trim(text).is_empty()
    and text.char_count() <= 40
    and not text.char_list().any(char => char.is_unsafe_to_print())
}

pub data Player {
  member: Text?,  // none if they left after the start
  name: Name,
  is_ready: Bool = false,
}

pub data Settings {
  setup: Setup,
  supplies: Stock?,  // none for the usual amount, which depends on how many teams join
}

pub type Expedition {
  pub readonly name: Name,
  pub readonly invitation: Text,
  pub readonly settings: Settings,
  pub readonly players: List<Player>,
  game: Game? = none,  // none until the start
}

pub Expedition is store.Row

// The member who plans an expedition runs its base camp.
pub fn Expedition.new(name: Name, member: Str, invitation: Str, settings: Settings) -> Expedition {
  Expedition { name, invitation, settings, players: [Player { member, name: base_name }] }
}

pub fn Expedition.seat_of(self, member: Str) -> SeatNumber? {
  try @players.find_where(player => player.member is some(id) and id == member)
}

fn Expedition.seat_named(self, name: Str) -> SeatNumber? {
  key = unicode.name_key(name)
  try @players.find_where(player => unicode.name_key(player.name) == key)
}

pub fn Expedition.join(edit self, member: Str, name: Name) {
  @refuse_if_started()
  if @seat_of(member) is not none {
    fail error.conflict("You're already in this expedition.", code: "already_joined")
  }

  if @players.size > max_teams {
    fail error.conflict("An expedition has at most {max_teams} teams.", code: "expedition_full")
  }

  if @seat_named(name) is not none {
    fail error.conflict("That name is taken in this expedition.", code: "name_taken")
  }

  @players.push(Player { member, name })
}

// Before the start, a team just drops out, and if base camp leaves, everyone does. After it, a team
// goes on without its leader, and if base camp leaves, the game is called off.
pub fn Expedition.leave(edit self, seat: SeatNumber, edit log: Log) {
  if @game is none {
    if seat == 0 { @players.clear() } else { _ = @players.remove(seat) }
    return
  }

  @players[seat].member = none
  if @stage() is :over { return }
  if seat == 0 { @call_off(seat) } else { @advance_if_all_are_ready(edit log) }
}

pub fn Expedition.is_deserted(self) -> Bool { @players.all(player => player.member is none) }

pub type Stage = gathering | climbing | over

pub fn Expedition.stage(self) -> Stage {
  started = @game else return :gathering
  if started.is_over() { :over } else { :climbing }
}

fn Expedition.refuse_if_started(self) {
  if @game is not none {
    fail error.conflict("The expedition has started.", code: "started")
  }
}

fn not_started() -> error.Error {
  error.conflict("The expedition hasn't started.", code: "not_started")
}

pub fn Expedition.started_game(self) -> read Game { @game else fail not_started() }

fn Expedition.game_in_play(edit self) -> edit Game fails error.Error {
  edit started = @game else fail not_started()
  if started.is_over() { fail error.conflict("The expedition is over.", code: "over") }
  started
}

fn only_base(seat: SeatNumber) {
  if seat != 0 {
    fail error.forbidden("Only base camp can do that.", code: "base_only")
  }
}

pub fn Expedition.start(edit self, seat: SeatNumber, edit log: Log) {
  only_base(seat)
  @refuse_if_started()
  teams = @players[1..].map(player => Text(player.name))
  if teams.is_empty() {
    fail error.conflict("No team has joined yet.", code: "no_teams")
  }

  setup = @settings.setup
  brought = @settings.supplies else game.usual_supplies(setup.schedule.days, teams.size)
  @game = Game(setup, brought, teams, edit log)
}

pub fn Expedition.call_off(edit self, seat: SeatNumber) {
  only_base(seat)
  @game_in_play().call_off()
}

pub fn Expedition.set_ready(edit self, seat: SeatNumber, call: Hour, edit log: Log) {
  if @game_in_play().now != call {
    fail error.conflict("That isn't the present call.", code: "wrong_call")
  }

  @players[seat].is_ready = true
  @advance_if_all_are_ready(edit log)
}

// The names of the players who aren't yet ready to leave the present call.
pub fn Expedition.waiting_for(self) -> List<Text> {
  @players.filter(it => it.member is not none and not it.is_ready).map(it => Text(it.name))
}

fn Expedition.advance_if_all_are_ready(edit self, edit log: Log) {
  if not @waiting_for().is_empty() { return }
  @game_in_play().advance(edit log)
  for edit player in @players { player.is_ready = false }
}
