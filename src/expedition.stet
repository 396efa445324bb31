// An expedition, and the members who play in it.
part specs/postponing

import error
import unicode
import server/store
import ./game/clock { Hour }
import ./game/game { Game, Setup, base_name }
import ./game/knowledge { Snapshot }
import ./game/logbook { Entry, Log }
import ./game/refusal { Refusal }
import ./game/radio { ListenHours, Message, Station, TeamNumber, Words, max_teams }
import ./game/supplies { Stock }
import ./game/team { ExtraHours, Fallback, Order, Plan }
import ./game/specs/news
import ./game/specs/views

const max_writings = 1_000

// 0 is base camp, and the rope teams follow in the order that they joined.
pub type SeatNumber = Int where 0 <= it <= max_teams

pub fn station_of(seat: SeatNumber) -> Station {
  claim match result {
    :base => seat == 0
    :team(number) => seat == number + 1
  }

  if seat == 0 { :base } else { :team(seat - 1) }
}

pub fn seat_at(station: Station) -> SeatNumber {
  claim station_of(result) == station

  match station {
    :base => 0
    :team(number) => number + 1
  }
}

pub type Name = Text where is_name(it), "must have 1 to 40 characters, on one line"

fn is_name(text: Str) -> Bool {
  not unicode.trim(text).is_empty()
    and text.char_count() <= 40
    and not text.char_list().any(char => char.is_unsafe_to_print())
}

// A saved team's name may have nothing visible, so only a new one is held to this.
pub type NewTeamName = Name where not visible_key(it).is_empty(), "must have a visible character"

// Two names have the same key if they differ only in case, spacing or invisible characters.
fn visible_key(name: Str) -> Text {
  visible = unicode.split_where(name, char => unicode.is_default_ignorable(char)).join("")
  unicode.name_key(unicode.words(visible).join(" "))
}

pub data Player {
  member: Text?,  // none if they left after the start
  name: Name,
  is_ready: Bool = false,
  writings: Size = 0,  // messages, orders, postponements and notes
}

pub type CallSeconds = Int where 1 <= it <= 30 * 86_400

pub data Settings {
  setup: Setup,
  supplies: Stock?,  // none for the usual amount, which depends on how many teams join
  seconds_per_call: CallSeconds?,  // none to wait for every player, however long they take
}

// When, by the real clock, a call ends even if someone isn't ready.
pub data Deadline { call: Hour, at: Moment }

pub type Expedition {
  pub readonly name: Name,
  pub readonly invitation: Text,
  pub readonly settings: Settings,
  pub readonly players: List<Player>,
  pub readonly deadline: Deadline? = none,
  game: Game? = none,  // none until the start
  resume_erasing_at: Moment? = none,
}
  claim every method except [game_in_play] {
    if (old self).is_settled() { @is_settled() }
  }

pub Expedition is store.Row

// No news is still on its way. Every expedition begins so, and stays so.
pub spec fn Expedition.is_settled(self) -> Bool {
  if @game is some(started) { news.is_settled(started) }
}

// The member who plans an expedition runs its base camp.
pub fn Expedition.new(name: Name, member: Str, invitation: Str, settings: Settings) -> Expedition {
  claim result.is_settled()

  Expedition { name, invitation, settings, players: [Player { member, name: base_name }] }
}

pub fn Expedition.seat_of(self, member: Str) -> SeatNumber? {
  try @players.find_where(player => player.member is some(id) and id == member)
}

pub fn Expedition.player_names(self) -> List<Text> { @players.map(player => Text(player.name)) }

// This doesn't use `visible_key`, since a saved expedition may have two teams that share one.
pub fn seat_named(names: [Text], name: Str) -> SeatNumber? {
  key = unicode.name_key(name)
  try names.find_where(it => unicode.name_key(it) == key)
}

pub fn Expedition.join(edit self, member: Str, name: Name) {
  // Whatever is sent to this name reaches the new team.
  claim if succeeds and seat_named(@player_names(), name) returns seat {
    seat is some(number) and number == (old @players).size
  }

  @refuse_if_started()
  if @seat_of(member) is not none {
    fail error.conflict("You're already in this expedition.", code: "already_joined")
  }

  if @players.size > max_teams {
    fail error.conflict("An expedition has at most {max_teams} teams.", code: "expedition_full")
  }

  has_twin = @players.any(player => visible_key(player.name) == visible_key(name))
  if has_twin or seat_named(@player_names(), name) is not none {
    fail error.conflict("That name is taken in this expedition.", code: "name_taken")
  }

  @players.push(Player { member, name })
}

// Before the start, a team just drops out, and if base camp leaves, everyone does. After it, a team
// goes on without its leader, and if base camp leaves, the game is called off.
pub fn Expedition.leave(edit self, seat: SeatNumber, edit log: Log) {
  claim succeeds

  if @game is none {
    if seat == 0 { @players.clear() } else { _ = @players.remove(seat) }
    return
  }

  @players[seat].member = none
  if @stage() is :over { return }
  if seat == 0 { @call_off(seat) } else { @advance_if_all_are_ready(edit log) }
}

pub fn Expedition.is_deserted(self) -> Bool { @players.all(player => player.member is none) }

pub type Stage = gathering | climbing | over

pub fn Expedition.stage(self) -> Stage {
  started = @game else return :gathering
  if started.is_over() { :over } else { :climbing }
}

pub fn Expedition.present_call(self) -> Hour? { @game?.now }

fn Expedition.refuse_if_started(self) {
  if @game is not none {
    fail error.conflict("The expedition has started.", code: "started")
  }
}

pub fn not_started() -> error.Error {
  error.conflict("The expedition hasn't started.", code: "not_started")
}

pub spec fn Expedition.game_if_started(self) -> Game? { @game }

pub fn Expedition.started_game(self) -> read Game { @game else fail not_started() }

fn Expedition.game_in_play(edit self) -> edit Game fails error.Error {
  edit started = @game else fail not_started()
  if started.is_over() { fail error.conflict("The expedition is over.", code: "over") }
  started
}

pub spec fn Expedition.needs_upgrade(self) -> Bool { @game?.needs_upgrade == some(true) }

pub fn Expedition.upgrade_if_needed(edit self, previous_call: fn() -> Snapshot?) {
  claim (old self).needs_upgrade() or identical(self, old self)

  if edit @game is some(started) and started.needs_upgrade { started.upgrade(previous_call()) }
}

fn only_base(seat: SeatNumber) {
  if seat != 0 {
    fail error.forbidden("Only base camp can do that.", code: "base_only")
  }
}

fn own_team(seat: SeatNumber) -> TeamNumber {
  if seat == 0 {
    fail error.forbidden("Only a team's leader can do that.", code: "leaders_only")
  }

  seat - 1
}

// All that a player can do in an expedition, short of leaving it.
pub type Move =
  | start
  | call_off
  | ready(call: Hour)
  | send(to: Text, text: Words, order: Order?)
  | postpone(to: Text?, hours: ExtraHours)
  | note(Words)
  | listen_at(ListenHours)
  | plan(Plan)
  | fallback(Fallback)
  | pack(Stock)

pub fn Expedition.make(edit self, seat: SeatNumber, move: Move, edit log: Log) {
  claim if succeeds { @game is not none }

  match move {
    :start => @start(seat, edit log)
    :call_off => @call_off(seat)
    :ready(call) => @set_ready(seat, call, edit log)
    :send(to, text, order) => @send(seat, to, text, order, edit log)
    :postpone(to, hours) => @postpone(seat, to, hours, edit log)
    :note(text) => @write_note(seat, text, edit log)
    :listen_at(hours) => @listen_at(seat, hours)
    :plan(plan) => @set_plan(seat, plan)
    :fallback(fallback) => @set_fallback(seat, fallback)
    :pack(wanted) => @repack(seat, wanted)
  }
}

fn Expedition.start(edit self, seat: SeatNumber, edit log: Log) {
  only_base(seat)
  @refuse_if_started()
  teams = @players[1..].map(player => Text(player.name))
  if teams.is_empty() {
    fail error.conflict("No team has joined yet.", code: "no_teams")
  }

  setup = @settings.setup
  brought = @settings.supplies else game.usual_supplies(setup.schedule.days, teams.size)
  @game = Game(setup, brought, teams, edit log)
}

fn Expedition.call_off(edit self, seat: SeatNumber) {
  only_base(seat)
  @game_in_play().call_off()
}

fn Expedition.set_ready(edit self, seat: SeatNumber, call: Hour, edit log: Log) {
  claim if succeeds and @game?.now == (old @game)?.now {
    ready = Player { ..(old @players)[seat], is_ready: true }
    self == Expedition { ..old self, players: (old @players).with_item_at(seat, ready) }
      and log == old log
  }

  if @game_in_play().now != call {
    fail error.conflict("That isn't the present call.", code: "wrong_call")
  }

  @players[seat].is_ready = true
  @advance_if_all_are_ready(edit log)
}

// The names of the players who aren't yet ready to leave the present call.
pub fn Expedition.waiting_for(self) -> List<Text> { names_of_unready(@players) }

pub fn names_of_unready(players: [Player]) -> List<Text> {
  players.filter(it => it.member is not none and not it.is_ready).map(it => Text(it.name))
}

fn Expedition.advance_if_all_are_ready(edit self, edit log: Log) {
  if @waiting_for().is_empty() { @advance(edit log) }
}

pub fn Expedition.advance(edit self, edit log: Log) {
  claim if (old self).stage() is :climbing { succeeds and @game?.now != (old @game)?.now }

  @game_in_play().advance(edit log)
  for edit player in @players { player.is_ready = false }
}

pub fn Expedition.extend_call(edit self, until: Moment) {
  @deadline = Deadline { call: @started_game().now, at: until }
}

// A new call gets its whole time from `now`, so a server that was down doesn't rush through the
// calls that it missed.
pub fn Expedition.update_deadline(edit self, now: Moment) {
  seconds = @settings.seconds_per_call else return
  started = @game else return
  if started.is_over() {
    @deadline = none
  } else if @deadline?.call != started.now {
    @deadline = Deadline { call: started.now, at: now + Duration.from_seconds(seconds) }
  }
}

// When the server has to act by itself: at once to erase what everyone has left, or else to end a
// call.
pub fn Expedition.due(self) -> Moment? {
  if @is_deserted() { @resume_erasing_at else Moment.epoch() } else { @deadline?.at }
}

pub fn Expedition.pause_erasing(edit self, now: Moment) { @resume_erasing_at = now + 1ms }

spec fn Expedition.with_writing(self, seat: Int) -> Expedition {
  player = @players.get(seat) else return self
  if player.writings >= max_writings { return self }
  Expedition {
    ..self,
    players: @players.with_item_at(seat, Player { ..player, writings: player.writings + 1 }),
  }
}

fn Expedition.count_writing(edit self, seat: SeatNumber) {
  if @players[seat].writings >= max_writings {
    fail error.conflict("A player may write {max_writings} times in all.", code: "too_much_written")
  }

  @players[seat].writings += 1
}

// The message goes from this player to the listener. An order that gets through takes back the
// leader's "ready".
pub spec fn has_sent(
  before: Expedition,
  after: Expedition,
  seat: SeatNumber,
  listener: SeatNumber,
  text: Words,
  order: Order?,
) -> Bool {
  game = before.game else return false
  next = after.game else return false
  number = max(seat, listener) - 1
  is_heard = order is not none and game.ropes.get(number)?.link.is_open == some(true)
  message = Message(station_of(seat), station_of(listener), game.now, text, order)

  radio.belongs_on_link(message, number)
    and views.carries(game, next, number, message)
    and after == Expedition { ..before, game: next, players: after.players }
    and after.players.size == before.players.size
    and every at in 0..before.players.size {
      (was, player) = (before.players[at], after.players[at])
      (player.member, player.name) == (was.member, was.name)
        and player.is_ready == (was.is_ready and not (at == listener and is_heard))
        and player.writings == was.writings + if at == seat { 1 } else { 0 }
    }
}

fn Expedition.send(
  edit self,
  seat: SeatNumber,
  to: Str,
  text: Words,
  order: Order?,
  edit log: Log,
) {
  claim if succeeds and (old self).is_settled() {
    seat_named((old self).player_names(), to) is some(listener)
      and has_sent(old self, self, seat, listener, text, order)
  }

  if order is not none { only_base(seat) }
  listener = @listener_named(to)
  @count_writing(seat)
  match (station_of(seat), station_of(listener)) {
    (:base, :team(number)) => {
      @apply(game => game.send_to_team(number, text, order, edit log))
      if order is not none { @take_back_ready_if_heard(number) }
    }
    (:team(number), :base) => @apply(game => game.send_to_base(number, text, edit log))
    else => fail no_such_link()
  }
}

// A leader who has just had a new order or a new time needs the chance to pack for it.
fn Expedition.take_back_ready_if_heard(edit self, number: TeamNumber) {
  if @started_game().ropes[number].link.is_open {
    @players[seat_at(:team(number))].is_ready = false
  }
}

fn Expedition.listener_named(self, to: Str) -> SeatNumber {
  error.check_field("to", seat_named(@player_names(), to), "isn't in this expedition")
}

fn no_such_link() -> error.Error {
  error.bad_request("A message goes between base camp and a team.", code: "no_such_link")
}

fn Expedition.postpone(edit self, seat: SeatNumber, to: Text?, hours: ExtraHours, edit log: Log) {
  claim if succeeds { @game is not none }

  // It takes no step but these, so their claims cover all that it does.
  spec expected = after_postponing(old self, old log, seat, to, hours)
  claim expected is some(after) and match after.refusal {
    some(refusal) => fails refusal
    none => succeeds and identical(self, after.expedition) and log == after.log
  }

  teams = @accept_postponement(seat, to)
  for done, number in teams {
    invariant identical(
      with_teams_postponed(Played { expedition: self, log, refusal: none }, teams[done..], hours),
      expected,
    )

    @postpone_team(number, hours, edit log)
  }
}

// Checks and counts the request as `send` does an order. Returns the teams that it's for.
fn Expedition.accept_postponement(edit self, seat: SeatNumber, to: Text?) -> List<TeamNumber> {
  claim if succeeds { seat == 0 and identical(self, (old self).with_writing(0)) }

  only_base(seat)
  listener = to.map(name => @listener_named(name))
  @count_writing(seat)
  if listener == 0 { fail no_such_link() }
  team_count = @game_in_play().ropes.size
  if listener is some(named) { return [named - 1] }
  List.filled_by(team_count, number => number)
}

fn Expedition.postpone_team(edit self, number: TeamNumber, hours: ExtraHours, edit log: Log) {
  claim if succeeds and (old self).is_settled() { has_postponed(old self, self, number, hours) }

  edit started = @game_in_play()
  is_sent = started.postpone(number, hours, edit log) catch why { fail why.error() }
  if is_sent { @take_back_ready_if_heard(number) }
}

fn Expedition.write_note(edit self, seat: SeatNumber, text: Words, edit log: Log) {
  claim if succeeds {
    self == (old self).with_writing(seat)
      and @game is some(started)
      and log.entries
        == (old log).entries + [(station_of(seat), Entry { at: started.now, event: :note(text) })]
  }

  now = @game_in_play().now
  @count_writing(seat)
  log.add(station_of(seat), now, :note(text))
}

fn Expedition.listen_at(edit self, seat: SeatNumber, hours: ListenHours) {
  @apply(game => game.listen_at(station_of(seat), hours))
}

fn Expedition.set_plan(edit self, seat: SeatNumber, plan: Plan) {
  number = own_team(seat)
  @game_in_play().set_plan(number, plan)
}

fn Expedition.set_fallback(edit self, seat: SeatNumber, fallback: Fallback) {
  number = own_team(seat)
  @apply(game => game.set_fallback(number, fallback))
}

fn Expedition.repack(edit self, seat: SeatNumber, wanted: Stock) {
  number = own_team(seat)
  @apply(game => game.repack(number, wanted))
}

// Makes a move that the game's rules may refuse.
fn Expedition.apply(edit self, move: fn(edit Game) fails Refusal) {
  edit started = @game_in_play()
  move(edit started) catch why { fail why.error() }
}
