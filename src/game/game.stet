// A game in progress: everything that's true on the mountain. It stands still at a scheduled call
// while the players talk and plan, and `advance` runs it on to the next.
import server/store
import ./clock { Hour, Schedule }
import ./knowledge { CacheSighting, Knowledge, Mind, Snapshot, TeamSighting }
import ./logbook { Log }
import ./mountain { Altitude, Camp, Mountain, Seed }
import ./radio { Link, ListenHours, Message, Radio, Station, TeamNumber, Words, max_teams }
import ./rope { Rope }
import ./supplies { Stock, Supplies }
import ./team { Fallback, Order, Plan, Team }
import ./weather { Weather }

pub const base_name = "Base camp"

const max_waiting_messages = 50

pub data Setup { seed: Seed, schedule: Schedule }

pub type Game {
  pub readonly schedule: Schedule,
  pub readonly peak: Mountain,
  pub readonly weather: Weather,
  pub readonly now: Hour,
  pub readonly supplies: Supplies,
  pub readonly base_radio: Radio,
  pub readonly base_knowledge: Knowledge,
  pub readonly ropes: List<Rope>,
  is_called_off: Bool = false,
}

pub Game is store.Row

pub type Refusal =
  | not_in_camp
  | out_of_contact
  | not_a_call
  | bad_turn_around
  | return_above_goal
  | too_many_waiting

// Enough food and fuel for every meal and a little more, but batteries for only some of the calls.
pub fn usual_supplies(days: clock.Day, teams: Size) -> Stock {
  require teams <= max_teams

  meals = (2 * days + 4) * teams
  Stock { food: meals, fuel: 3 * meals / 2, batteries: 3 * days * (teams + 1) / 2 }
}

pub fn Game.new(setup: Setup, brought: Stock, team_names: [Text], edit log: Log) -> Game {
  require team_names.size <= max_teams

  (peak, now) = (mountain.generate(setup.seed), setup.schedule.first_call())
  stores = Supplies(brought, team_names.size)
  radio = Radio { hours: setup.schedule.calls }
  knowledge = Knowledge {
    teams: stores.packs.map(pack => TeamSighting { at: now, team: Team(peak), pack }),
    caches: stores.caches.map(stock => CacheSighting { at: now, stock }),
    forecast: [],
  }

  var game = Game {
    schedule: setup.schedule,
    peak,
    weather: weather.generate(setup.seed),
    now,
    supplies: stores,
    base_radio: radio,
    base_knowledge: knowledge,
    ropes: team_names.map(name => Rope { name, team: Team(peak), radio, link: Link(), knowledge }),
  }

  game.open_call(edit log)
  game
}

pub fn Game.camp_of(self, number: TeamNumber) -> Camp? {
  @peak.camp_at(@ropes[number].team.altitude)
}

pub fn Game.is_at_base(self, number: TeamNumber) -> Bool { @camp_of(number) is some(:base) }

pub fn Game.is_everyone_at_base(self) -> Bool {
  @ropes.all(rope => rope.team.altitude == @peak.altitude(:base))
}

// The game ends when time is up, or when every team is home and there's nothing left to try for.
pub fn Game.is_over(self) -> Bool {
  is_decided = @has_summited() or @ropes.all(rope => rope.team.body.is_spent)
  @is_called_off or @now >= @schedule.last_call() or (is_decided and @is_everyone_at_base())
}

fn Game.has_summited(self) -> Bool { @ropes.any(rope => rope.team.has_summited) }

pub fn Game.call_off(edit self) { @is_called_off = true }

// Everyone wins or loses together. A team that's exhausted, or still up there, is a cost.
pub type Outcome = success | summit_at_a_cost | safe_retreat | failure

pub fn Game.outcome(self) -> Outcome {
  is_safe = @is_everyone_at_base() and not @ropes.any(rope => rope.team.body.is_spent)
  match (@has_summited(), is_safe) {
    (true, true) => :success
    (true, false) => :summit_at_a_cost
    (false, true) => :safe_retreat
    (false, false) => :failure
  }
}

// Every player's station, beginning with base camp.
pub fn Game.stations(self) -> List<Station> {
  [Station.base] + List.filled_by(@ropes.size, number => Station.team(number))
}

pub fn Game.name_of(self, station: Station) -> Text {
  match station {
    :base => base_name
    :team(number) => @ropes[number].name
  }
}

pub fn Game.snapshot(self) -> Snapshot {
  Snapshot {
    at: @now,
    teams: List.filled_by(@ropes.size, number => @sighting_of(number)),
    caches: @supplies.caches,
    in_contact: @ropes.map(rope => rope.link.is_open),
    minds: @stations().map(station => Mind {
      knowledge: @knowledge_of(station),
      unheard_messages: @ropes.sum(rope => rope.link.waiting.count(it => it.to == station)),
    }),
  }
}

// Closes the present call, runs the clock on to the next, and opens that.
pub fn Game.advance(edit self, edit log: Log) {
  require not @is_over()

  log.snapshots.push(@snapshot())
  next_call = @schedule.call_after(@now) else panic("a game that isn't over has another call")
  while @now < next_call { @pass_hour(edit log) }
  @open_call(edit log)
}

fn Game.pass_hour(edit self, edit log: Log) {
  sky = @weather.at(@now)
  for number, edit rope in @ropes {
    rope.link.set_open(false)
    before = rope.team
    rope.team.spend_hour(number, edit @supplies, @peak, sky, @now)
    log.add_hour(:team(number), @now, @peak, before, rope.team)
  }

  @now += 1
  @share_news()
}

// Each end that's listening spends a battery, whether or not it hears anything. A team at base camp
// needs none, since it can walk over.
fn Game.open_call(edit self, edit log: Log) {
  @base_radio.is_on = @base_radio.listens_at(@now)
    and not @is_everyone_at_base()
    and @supplies.use_from_cache(:base, :battery)

  for number in 0..@ropes.size {
    @ropes[number].radio.is_on = @ropes[number].radio.listens_at(@now)
      and not @is_at_base(number)
      and @supplies.use_for(number, @camp_of(number), :battery)

    is_open = @can_talk(number)
    edit rope = @ropes[number]
    rope.link.set_open(is_open)
    if is_open {
      rope.team.missed_calls = 0
      rope.deliver(@now, edit log)
    } else {
      rope.miss_call(number, @now, edit log)
      log.add(:base, @now, :heard_nothing(:team(number)))
    }
  }

  @base_knowledge.forecast = @weather.forecast(@now)
  @share_news()
}

fn Game.can_talk(self, number: TeamNumber) -> Bool {
  rope = @ropes[number]
  if not (@base_radio.listens_at(@now) and rope.radio.listens_at(@now)) { return false }
  if @is_at_base(number) { return true }
  @base_radio.is_on
    and rope.radio.is_on
    and not @peak.is_in_shadow(rope.team.altitude)
    and @weather.carries_signal(@now, u8(number))
}

// Base camp writes to a team, with or without a new order.
pub fn Game.send_to_team(edit self, number: TeamNumber, text: Words, order: Order?, edit log: Log) {
  if order is some(new) {
    if not (@now < new.turn_around <= @schedule.last_call()) { fail Refusal.bad_turn_around }
    if Int(new.return_to) > Int(new.goal) { fail Refusal.return_above_goal }
  }

  @send(number, Message { from: :base, to: :team(number), sent_at: @now, text, order }, edit log)
}

pub fn Game.send_to_base(edit self, number: TeamNumber, text: Words, edit log: Log) {
  @send(number, Message { from: :team(number), to: :base, sent_at: @now, text }, edit log)
}

fn Game.send(edit self, number: TeamNumber, message: Message, edit log: Log) {
  edit rope = @ropes[number]

  // Each end has its own limit, or it would learn how many messages were waiting for it.
  if rope.link.waiting_from(message.from).size >= max_waiting_messages {
    fail Refusal.too_many_waiting
  }

  log.add(message.from, @now, :sent(message))
  rope.link.post(message)
  rope.deliver(@now, edit log)
  @share_news()
}

// This takes effect at the next call.
pub fn Game.listen_at(edit self, station: Station, hours: ListenHours) {
  if not hours.all(hour => @schedule.calls.has(hour)) { fail Refusal.not_a_call }
  match station {
    :base => @base_radio.hours = hours
    :team(number) => @ropes[number].radio.hours = hours
  }
}

pub fn Game.set_plan(edit self, number: TeamNumber, plan: Plan) {
  @ropes[number].team.plan = plan
  @share_news()
}

// A fallback is settled while base camp can hear it, so it can't be changed once it's needed.
pub fn Game.set_fallback(edit self, number: TeamNumber, fallback: Fallback) {
  if not @ropes[number].link.is_open { fail Refusal.out_of_contact }
  @ropes[number].team.fallback = fallback
  @share_news()
}

pub fn Game.repack(edit self, number: TeamNumber, wanted: Stock) {
  camp = @camp_of(number) else fail Refusal.not_in_camp
  @supplies.repack(number, camp, wanted)
  @share_news()
}

pub fn Game.knowledge_of(self, station: Station) -> read Knowledge {
  match station {
    :base => @base_knowledge
    :team(number) => @ropes[number].knowledge
  }
}

// Every player looks around them. Then each team whose link is open tells base camp all that it
// knows, and hears all that base camp knows.
fn Game.share_news(edit self) {
  var pooled = @seen_from(@peak.altitude(:base), @base_knowledge)
  for number in 0..@ropes.size {
    altitude = @ropes[number].team.altitude
    @ropes[number].knowledge = @seen_from(altitude, copy @ropes[number].knowledge)
    if @ropes[number].link.is_open {
      pooled.learn_from(@ropes[number].knowledge)

      // What a team sees may have changed within the hour, and so not count as newer.
      pooled = @seen_from(altitude, pooled)
    }
  }

  for edit rope in @ropes {
    if rope.link.is_open { rope.knowledge = pooled }
  }

  @base_knowledge = pooled
}

// Returns `knowledge`, brought up to date about the teams and the cache at one spot.
fn Game.seen_from(self, altitude: Altitude, take knowledge: Knowledge) -> Knowledge {
  for number, rope in @ropes {
    if rope.team.altitude == altitude { knowledge.teams[number] = @sighting_of(number) }
  }

  if @peak.camp_at(altitude) is some(camp) {
    knowledge.caches[Int(camp)] = CacheSighting { at: @now, stock: @supplies.cache(camp) }
  }

  knowledge
}

fn Game.sighting_of(self, number: TeamNumber) -> TeamSighting {
  TeamSighting { at: @now, team: @ropes[number].team, pack: @supplies.packs[number] }
}
