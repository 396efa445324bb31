// A game in progress: everything that's true on the mountain. It stands still at a scheduled call
// while the players talk and plan, and `advance` runs it on to the next.
part messages, seeing, specs/steps

import server/store
import ./clock { Hour, Schedule }
import ./hazard { Hazard }
import ./knowledge { CacheSighting, Knowledge, Mind, Snapshot, TeamSighting }
import ./logbook { Log }
import ./mountain { Altitude, Camp, Mountain, Seed }
import ./radio { Link, ListenHours, Message, Radio, Station, TeamNumber, Words, max_teams }
import ./refusal { Refusal }
import ./rope { Rope, order_after }
import ./specs/calls { connects_when_it_should, powers_base_radio, powers_radio }
import ./specs/dangers { is_caught_just_in_danger, net_has_due_warnings, notes_new_catches }
import ./specs/lines { adds_only_own_news, call_lines, lines_for_warnings, posts, roll_call_lines }
import ./specs/news { has_no_news, is_settled, is_sound, looks_around, pools_news, spreads_news }
import ./specs/stock { on_air_at, shows_batteries_spent, shows_drops_and_meals }
import ./specs/views { carries, touches_only }
import ./supplies { Stock, Supplies }
import ./team { ExtraHours, Fallback, Order, Plan, Team }
import ./weather { Weather }

pub const base_name = "Base camp"

pub data Setup { seed: Seed, schedule: Schedule, hazards: List<Hazard> = [] }

pub type Game {
  pub readonly schedule: Schedule,
  pub readonly peak: Mountain,
  pub readonly weather: Weather,
  pub readonly now: Hour,
  pub readonly supplies: Supplies,
  pub readonly base_radio: Radio,
  pub readonly base_knowledge: Knowledge,
  pub readonly ropes: List<Rope>,
  is_called_off: Bool = false,
  pub readonly needs_upgrade: Bool = true,  // It was saved before a rope had `is_going_down`.
  pub readonly hazards: List<Hazard> = [],
}
  claim @ropes.size == @supplies.packs.size
  claim every rope in @ropes { rope.team.altitude >= @peak.altitude(:base) }
  // A link is only ever open at a scheduled call.
  claim every rope in @ropes { not rope.link.is_open or @schedule.is_call(@now) }
  // What waits on a link is between base camp and that team.
  claim every number, rope in @ropes {
    every message in rope.link.waiting { radio.belongs_on_link(message, number) }
  }
  claim is_sound(@base_knowledge, @ropes.size, @now)
  claim every rope in @ropes { is_sound(rope.knowledge, @ropes.size, @now) }
  claim every method {
    @ropes.size == (old @ropes).size
      and @supplies.brought == (old @supplies).brought
      and every number in 0..@ropes.size {
        // Unless its link is open, a team keeps its order, its fallback and its warnings, and no
        // message leaves the queue.
        @ropes[number].link.is_open or hears_nothing((old @ropes)[number], @ropes[number])
      }
  }
  // Even while its link is open, only a message changes a team's order, and only its leader changes
  // its fallback, its ceiling or its pace.
  claim every method except [
    advance,
    open_call,
    call_team,
    send,
    send_to_team,
    send_to_base,
    postpone,
  ] {
    every number, was in old @ropes { @ropes[number].team.order == was.team.order }
  }
  claim every method except [set_fallback] {
    every number, was in old @ropes { @ropes[number].team.fallback == was.team.fallback }
  }
  claim every method except [set_plan] {
    every number, was in old @ropes {
      plan = @ropes[number].team.plan
      plan == Plan { ..was.team.plan, drop: plan.drop }
    }
  }
  // Only sending a message puts one in a queue, so none can be made up or doubled.
  claim every method except [send, send_to_team, send_to_base, postpone] {
    every number in 0..@ropes.size {
      link = @ropes[number].link
      link.waiting == (old @ropes)[number].link.waiting
        or (link.is_open and link.waiting.is_empty())
    }
  }
  claim every method {
    (@schedule, @peak, @weather) == (old @schedule, old @peak, old @weather)
      and @hazards == old @hazards
  }
  // While the clock stands still, nobody moves, and only someone at a camp can touch its cache.
  claim every method {
    @now != old @now
      or (caches_change_only_by_hand(old @supplies, self) and every number in 0..@ropes.size {
        @ropes[number].team.altitude == (old @ropes)[number].team.altitude
      })
  }
  // Only an hour tires a team, rests it, catches it in an avalanche or gives it the summit.
  claim every method except [advance, pass_hour] {
    every number, was in old @ropes {
      (@ropes[number].team.body, @ropes[number].team.has_summited)
          == (was.team.body, was.team.has_summited)
        and @ropes[number].caught_by == was.caught_by
    }
  }
  // Only packing, an hour and a call touch the supplies, and each claims just what it does to them.
  claim every method except [repack, advance, pass_hour, open_call, call_team] {
    @supplies == old @supplies
  }
  // Only meals use up food and fuel, and only a call uses up batteries.
  claim every method {
    stock.uses_only_meals(old @supplies, @supplies, @ropes.size, old @now, @now)
  }
  claim every method except [advance, open_call, call_team] {
    @supplies.used.batteries == (old @supplies).used.batteries
  }
  // Nothing is picked up from a camp unless a leader packs it.
  claim every method except [repack] { stock.is_never_picked_up(old @supplies, @supplies) }
  // Only `listen_at` changes which calls a player listens to.
  claim every method except [listen_at] {
    @base_radio.hours == (old @base_radio).hours and every number in 0..@ropes.size {
      @ropes[number].radio.hours == (old @ropes)[number].radio.hours
    }
  }
  // Only the start of a call opens a link, or changes the count of missed calls.
  claim every method except [advance, open_call, call_team] {
    every number in 0..@ropes.size {
      ((old @ropes)[number].link.is_open or not @ropes[number].link.is_open)
        and @ropes[number].team.missed_calls == (old @ropes)[number].team.missed_calls
    }
  }
  // Players learn only what they see or are told. An hour claims for itself what they see in it.
  claim every method except [advance, pass_hour, look_around] {
    has_no_news(old self, self) or spreads_news(old self, self)
  }
  // During a call, a player learns of a change just if it's in view.
  claim every method except [advance, pass_hour, open_call, call_team, look_around, share_news] {
    if is_settled(old self) {
      is_settled(self) and news.shows_only_changes_in_view(old self, self)
    }
  }
  // Base camp gets a new forecast or new warnings only as a call begins.
  claim every method except [advance, open_call] {
    @base_knowledge.forecast == (old @base_knowledge).forecast
      and @base_knowledge.warnings == (old @base_knowledge).warnings
  }

pub Game is store.Row

spec fn hears_nothing(before: Rope, after: Rope) -> Bool {
  after.team.order == before.team.order
    and after.team.fallback == before.team.fallback
    and after.knowledge.warnings == before.knowledge.warnings
    and after.link.waiting.size >= before.link.waiting.size
    and after.link.waiting[..before.link.waiting.size] == before.link.waiting
}

// A camp's cache has changed only if someone is there. Base camp always has its own player.
spec fn caches_change_only_by_hand(before: Supplies, after: Game) -> Bool {
  every camp: Camp {
    camp is :base
      or after.supplies.cache(camp) == before.cache(camp)
      or any rope in after.ropes { rope.team.altitude == after.peak.altitude(camp) }
  }
}

// Two days' spare food, extra fuel for the high camps, and batteries for a call or two a day.
pub fn usual_supplies(days: clock.Day, teams: Size) -> Stock {
  require teams <= max_teams

  meals = (2 * days + 4) * teams
  Stock { food: meals, fuel: 3 * meals / 2, batteries: 3 * days * (teams + 1) / 2 }
}

pub fn Game.new(setup: Setup, brought: Stock, team_names: [Text], edit log: Log) -> Game {
  require team_names.size <= max_teams
  claim is_settled(result)
  claim net_has_due_warnings(result)
  claim every rope in result.ropes { rope.link.is_open or rope.knowledge.warnings.is_empty() }
  claim result.supplies.brought == brought and result.supplies.cache(:base) == brought
  claim every rope in result.ropes {
    rope.team.order is none
      and rope.team.altitude == result.peak.altitude(:base)
      and rope.caught_by.is_empty()
  }

  (peak, now) = (mountain.generate(setup.seed), setup.schedule.first_call())
  stores = Supplies(brought, team_names.size)
  radio = Radio { hours: setup.schedule.calls }
  knowledge = Knowledge {
    teams: stores.packs.map(pack => TeamSighting { at: now, team: Team(peak), pack }),
    caches: stores.caches.map(stock => CacheSighting { at: now, stock }),
    forecast: [],
  }

  var game = Game {
    schedule: setup.schedule,
    peak,
    weather: weather.generate(setup.seed),
    now,
    supplies: stores,
    base_radio: radio,
    base_knowledge: knowledge,
    ropes: team_names.map(name => Rope { name, team: Team(peak), radio, link: Link(), knowledge }),
    needs_upgrade: false,
    hazards: hazard.in_order(setup.hazards),
  }

  game.open_call(edit log)
  game
}

// Works out `is_going_down` for a game that was saved without it, by replaying the hours since the
// previous call, if there was one.
pub fn Game.upgrade(edit self, previous_call: Snapshot?) {
  @needs_upgrade = false
  previous = previous_call else return
  var teams = previous.teams.map(it => it.team)
  var stores = Supplies.laid_out(previous.caches, previous.teams.map(it => it.pack))
  for hour in previous.at..@now - 1 {
    // In such a game, each team ate before the next had moved.
    for number, edit it in teams {
      it.spend_hour(number, edit stores, @peak, @weather.at(hour), hour, warnings: [])
      it.eat_if_mealtime(number, edit stores, @peak, hour + 1)
    }
  }

  for number, edit rope in @ropes {
    (hour_ago, altitude) = (teams[number], rope.team.altitude)

    // Such a game noted these turn-arounds before the call, and they mustn't be noted again.
    is_noted = hour_ago.order is some(order)
      and order.turn_around == @now
      and altitude > @peak.altitude(order.return_to)

    rope.is_going_down = altitude < hour_ago.altitude or is_noted
  }
}

pub fn Game.camp_of(self, number: TeamNumber) -> Camp? {
  @peak.camp_at(@ropes[number].team.altitude)
}

pub fn Game.is_at_base(self, number: TeamNumber) -> Bool { @camp_of(number) is some(:base) }

pub fn Game.is_everyone_at_base(self) -> Bool {
  @ropes.all(rope => rope.team.altitude == @peak.altitude(:base))
}

// The game ends when time is up, or when every team is home and there's nothing left to try for.
pub fn Game.is_over(self) -> Bool {
  is_decided = @has_summited() or @ropes.all(rope => rope.team.body.is_spent)
  @is_called_off or @now >= @schedule.last_call() or (is_decided and @is_everyone_at_base())
}

fn Game.has_summited(self) -> Bool { @ropes.any(rope => rope.team.has_summited) }

pub fn Game.call_off(edit self) { @is_called_off = true }

// Everyone wins or loses together. A team that's exhausted, or still up there, is a cost.
pub type Outcome = success | summit_at_a_cost | safe_retreat | failure

pub fn Game.outcome(self) -> Outcome {
  is_safe = @is_everyone_at_base() and not @ropes.any(rope => rope.team.body.is_spent)
  match (@has_summited(), is_safe) {
    (true, true) => :success
    (true, false) => :summit_at_a_cost
    (false, true) => :safe_retreat
    (false, false) => :failure
  }
}

// Every player's station, beginning with base camp.
pub fn Game.stations(self) -> List<Station> {
  [Station.base] + List.filled_by(@ropes.size, number => Station.team(number))
}

// What the players are called. Code that words a reply takes this and not the Game, so that it has
// no secret to give away.
pub data Names { teams: List<Text> }

pub fn Game.names(self) -> Names { Names { teams: @ropes.map(rope => rope.name) } }

pub fn Names.of(self, station: Station) -> Text {
  match station {
    :base => base_name
    :team(number) => @teams[number]
  }
}

pub fn Game.snapshot(self) -> Snapshot {
  claim result.at == @now and result.caches == @supplies.caches
  claim result.teams.size == @ropes.size and result.minds.size == @ropes.size + 1
  claim result.minds[0].knowledge == @base_knowledge and every number, rope in @ropes {
    result.teams[number] == news.team_now(self, number)
      and result.minds[number + 1].knowledge == rope.knowledge
  }

  Snapshot {
    at: @now,
    teams: List.filled_by(@ropes.size, number => @sighting_of(number)),
    caches: @supplies.caches,
    in_contact: @ropes.map(rope => rope.link.is_open),
    minds: @stations().map(station => Mind {
      knowledge: @knowledge_of(station),
      unheard_messages: @ropes.sum(rope => rope.link.waiting.count(it => it.to == station)),
    }),
  }
}

// Closes the present call, runs the clock on to the next, and opens that.
pub fn Game.advance(edit self, edit log: Log) {
  require not @is_over()
  claim is_settled(self)
  claim net_has_due_warnings(self)

  // However many hours pass, a team whose time was already up ends no higher than it began.
  claim every number in 0..@ropes.size {
    before = (old @ropes)[number].team
    not (before.order is some(order) and old @now >= order.turn_around)
      or @ropes[number].team.altitude <= before.altitude
  }

  // No call is skipped, and each team hears the next one if it can, or else counts it as missed.
  claim @now > old @now and @schedule.is_call(@now)
  claim every hour: Hour { not (old @now < hour < @now and @schedule.is_call(hour)) }
  claim every number in 0..@ropes.size {
    (before, after) = ((old @ropes)[number], @ropes[number])
    connects_when_it_should(self, number)
      and takes_call(before, after, @base_radio, @now, @schedule.last_call())
  }

  claim stock.gains_only_where_ordered(old self, @supplies)
  claim @supplies.used.batteries - (old @supplies).used.batteries
    == @ropes.count(rope => rope.radio.is_on) + if @base_radio.is_on { 1 } else { 0 }

  // It takes no step but these, so their claims cover all that happens between two calls.
  claim at_next_call(Story { game: old self, log: old log }, @now - old @now)
    == some(Story { game: self, log })

  spec start = Story { game: self, log }
  @close_call(edit log)
  next_call = @schedule.call_after(@now) else panic("a game that isn't over has another call")
  while @now < next_call {
    invariant stock.gains_only_where_ordered(old self, @supplies)
    invariant stock.is_never_picked_up(old @supplies, @supplies)
    invariant stock.uses_only_meals(old @supplies, @supplies, @ropes.size, old @now, @now)
    invariant news.teams_have_same_warnings(old self, self)

    invariant hours_after_call(start, @now - old @now) == some(Story { game: self, log })

    @pass_hour(edit log)
  }

  spec before_call = @supplies
  @open_call(edit log)
  prove supplies.only_shrinks(before_call, @supplies)
}

fn Game.close_call(self, edit log: Log) {
  claim log.snapshots == (old log).snapshots + [@snapshot()]
  claim adds_only_own_news(self, @now, old log, log)

  log.snapshots.push(@snapshot())
  for number, rope in @ropes {
    if rope.team.turns_around(@peak, @now, rope.is_going_down) {
      log.add(:team(number), @now, :turned_around)
    }
  }
}

fn Game.pass_hour(edit self, edit log: Log) {
  claim news.sees_all_on_the_way(old self, (old @ropes).map(rope => rope.team), self)
  claim adds_only_own_news(self, @now, old log, log)
  claim notes_new_catches(old self, self, old log, log)
  claim @now == old @now + 1 and caches_change_only_by_hand(old @supplies, self)
  claim every number in 0..@ropes.size {
    (before, after) = ((old @ropes)[number], @ropes[number])
    team.keeps_turn_around(before.team, after.team, @peak, old @now)
      and team.climbs_only_as_ordered(before.team, after.team, @peak)
      and team.follows_fallback(before.team, after.team, @peak)
      and team.heads_for_its_limit(
        before.team,
        after.team,
        @peak,
        @weather.at(old @now),
        old @now,
        before.knowledge.warnings,
      )
      and team.summits_only_at_the_top(before.team, after.team, @peak)
      and is_caught_just_in_danger(old self, before, after)
      and not after.link.is_open
      and after.knowledge.warnings == before.knowledge.warnings
  }

  claim shows_drops_and_meals(
    old self,
    @supplies,
    @ropes.map(rope => Int(rope.team.altitude)),
    @ropes.size,
  )
  claim if @now % 24 is 4 | 20 {
    every number in 0..@ropes.size { stock.goes_short_only_when_out(self, number) }
  }

  claim stock.gains_only_where_ordered(old self, @supplies)

  // Every team moves and unloads before any eats, so that a load that comes at mealtime feeds all.
  (sky, hour_ago) = (@weather.at(@now), @ropes.map(rope => rope.team))
  spec var altitudes: [Int] = []
  for number, edit rope in @ropes {
    invariant altitudes.size == number
    invariant every done in 0..number { altitudes[done] == @ropes[done].team.altitude }
    invariant stock.shows_drops(old self, @supplies, altitudes)
    invariant stock.gains_only_where_ordered(old self, @supplies)
    invariant stock.is_never_picked_up(old @supplies, @supplies)
    invariant @supplies.used == (old @supplies).used
    invariant every camp: Camp {
      @supplies.cache(camp) == (old @supplies).cache(camp)
        or any done in 0..number { @ropes[done].team.altitude == @peak.altitude(camp) }
    }

    invariant every next in number..@ropes.size {
      @supplies.packs[next] == (old @supplies).packs[next]
    }

    rope.link.set_open(false)
    rope.team.spend_hour(number, edit @supplies, @peak, sky, @now, rope.knowledge.warnings)
    rope.is_going_down = rope.team.altitude < hour_ago[number].altitude
    spec altitudes = altitudes + [rope.team.altitude]
  }

  spec moved = @ropes
  for number, edit rope in @ropes {
    invariant adds_only_own_news(self, @now + 1, old log, log)
    invariant every at in (old log).entries.size..log.entries.size {
      log.entries[at].0 is :team(done) and done < number
    }

    invariant every at, was in moved {
      (body, caught_by) = (@ropes[at].team.body, @ropes[at].caught_by)
      @ropes[at] == Rope { ..was, team: Team { ..was.team, body }, caught_by }
    }

    invariant every done in 0..number {
      is_caught_just_in_danger(old self, (old @ropes)[done], @ropes[done])
    }

    invariant notes_new_catches(old self, self, old log, log)
    invariant shows_drops_and_meals(old self, @supplies, altitudes, number)
    invariant caches_change_only_by_hand(old @supplies, self)
    invariant stock.gains_only_where_ordered(old self, @supplies)
    invariant stock.is_never_picked_up(old @supplies, @supplies)
    invariant stock.uses_only_meals(old @supplies, @supplies, number, @now, @now + 1)
    invariant if (@now + 1) % 24 is 4 | 20 {
      every done in 0..number { stock.goes_short_only_when_out(self, done) }
    }

    rope.team.eat_if_mealtime(number, edit @supplies, @peak, @now + 1)
    (start, end) = (hour_ago[number].altitude, rope.team.altitude)
    newly_caught_by = rope.suffer(@hazards.filter(it => it.catches(@peak, @now, start, end)))
    log.add_hour(
      :team(number),
      @now,
      @schedule,
      @peak,
      hour_ago[number],
      rope.team,
      newly_caught_by,
    )
  }

  @now += 1
  @look_around(hour_ago)
  prove altitudes == @ropes.map(rope => Int(rope.team.altitude))
}

// What a call does to one team. It gets through only if both ends listen, and then nothing is left
// waiting. Otherwise it counts as missed.
spec fn takes_call(
  before: Rope,
  after: Rope,
  base_radio: Radio,
  now: Hour,
  last_call: Hour,
) -> Bool {
  if after.link.is_open {
    base_radio.hours.has(now % 24)
      and before.radio.hours.has(now % 24)
      and after.link.waiting.is_empty()
      and after.team.order == order_after(before.team.order, before.link.waiting, now, last_call)
      and after.team.missed_calls == 0
  } else {
    hears_nothing(before, after) and after.team.missed_calls == before.team.missed_calls + 1
  }
}

// Each end that's listening spends a battery, whether or not it hears anything. A team at base camp
// needs none, since it can walk over.
fn Game.open_call(edit self, edit log: Log) {
  require @schedule.is_call(@now)
  claim caches_change_only_by_hand(old @supplies, self)
  claim every number in 0..@ropes.size {
    takes_call((old @ropes)[number], @ropes[number], @base_radio, @now, @schedule.last_call())
      and powers_radio(old self, self, number)
      and connects_when_it_should(self, number)
  }

  claim is_settled(self)
  claim spreads_news(old self, self) and @base_knowledge.forecast == @weather.forecast(@now)
  claim log.entries
    == (old log).entries
      + roll_call_lines(old self, @ropes.map(rope => rope.link.is_open))
      + lines_for_warnings(
        old self,
        @base_knowledge.warnings,
        @ropes.map(rope => rope.link.is_open),
      )
  claim net_has_due_warnings(self)
  claim powers_base_radio(old self, self) and supplies.only_shrinks(old @supplies, @supplies)
  claim shows_batteries_spent(old @supplies, self, @ropes.map(rope => on_air_at(rope)))

  @base_radio.is_on = @base_radio.listens_at(@now)
    and not @is_everyone_at_base()
    and @supplies.use_from_cache(:base, :battery)

  spec var on_air: [Int?] = []
  spec var open_links: [Bool] = []
  for number in 0..@ropes.size {
    invariant every done in 0..number {
      takes_call((old @ropes)[done], @ropes[done], @base_radio, @now, @schedule.last_call())
        and powers_radio(old self, self, done)
        and connects_when_it_should(self, done)
        and @ropes[done].team.altitude == (old @ropes)[done].team.altitude
    }

    invariant supplies.only_shrinks(old @supplies, @supplies)
    invariant open_links.size == number
    invariant every done in 0..number { open_links[done] == @ropes[done].link.is_open }
    invariant log.entries == (old log).entries + roll_call_lines(old self, open_links)
    invariant on_air.size == number
    invariant every done in 0..number { on_air[done] == on_air_at(@ropes[done]) }
    invariant shows_batteries_spent(old @supplies, self, on_air)

    invariant every next in number..@ropes.size { @ropes[next] == (old @ropes)[next] }
    invariant caches_change_only_by_hand(old @supplies, self)

    @call_team(number, edit log)
    spec open_links = open_links + [@ropes[number].link.is_open]
    spec on_air = on_air + [on_air_at(@ropes[number])]
  }

  warnings = @hazards.filter(it => it.is_announced(@now))
  @note_warnings(warnings, edit log)
  proof lines.same_lines_for_warnings(old self, self, warnings, open_links)
  prove open_links == @ropes.map(rope => rope.link.is_open)
  @base_knowledge.warnings = warnings
  @base_knowledge.forecast = @weather.forecast(@now)
  @share_news()
  prove open_links == @ropes.map(rope => rope.link.is_open)
  prove on_air == @ropes.map(rope => on_air_at(rope))
}

// Base camp and the teams that are in contact each note the warnings that are new to them.
fn Game.note_warnings(self, warnings: [Hazard], edit log: Log) {
  spec open_links = @ropes.map(rope => rope.link.is_open)
  claim log.entries == (old log).entries + lines_for_warnings(self, warnings, open_links)

  log.add_warnings(:base, @now, warnings, @base_knowledge.warnings)
  for number, rope in @ropes {
    if rope.link.is_open {
      log.add_warnings(:team(number), @now, warnings, rope.knowledge.warnings)
    }
  }
}

fn Game.call_team(edit self, number: TeamNumber, edit log: Log) {
  require @schedule.is_call(@now), number < @ropes.size
  claim takes_call((old @ropes)[number], @ropes[number], @base_radio, @now, @schedule.last_call())
  claim has_no_news(old self, self)
  claim log.entries
    == (old log).entries + call_lines(
      (old @ropes)[number],
      number,
      @ropes[number].link.is_open,
      @now,
      @schedule.last_call(),
    )
  claim powers_radio(old self, self, number) and connects_when_it_should(self, number)
  claim supplies.only_shrinks(old @supplies, @supplies)
  claim every other in 0..@ropes.size { other == number or @ropes[other] == (old @ropes)[other] }
  claim supplies.only_within_reach(old @supplies, @supplies, number, @camp_of(number))
  claim if @ropes[number].radio.is_on {
    supplies.uses_one(old @supplies, @supplies, number, @camp_of(number), :battery)
  } else {
    @supplies == old @supplies
  }

  @ropes[number].radio.is_on = @ropes[number].radio.listens_at(@now)
    and not @is_at_base(number)
    and @supplies.use_for(number, @camp_of(number), :battery)

  is_open = @can_talk(number)
  edit rope = @ropes[number]
  rope.link.set_open(is_open)
  if is_open {
    rope.team.missed_calls = 0
    rope.deliver(@now, @schedule.last_call(), edit log)
  } else {
    rope.miss_call(number, @now, edit log)
    log.add(:base, @now, :heard_nothing(:team(number)))
  }
}

fn Game.can_talk(self, number: TeamNumber) -> Bool {
  rope = @ropes[number]
  if not (@base_radio.listens_at(@now) and rope.radio.listens_at(@now)) { return false }
  if @is_at_base(number) { return true }
  @base_radio.is_on
    and rope.radio.is_on
    and not @peak.is_in_shadow(rope.team.altitude)
    and @weather.carries_signal(@now, u8(number))
}

// This takes effect at the next call.
pub fn Game.listen_at(edit self, station: Station, hours: ListenHours) {
  claim if hours.all(hour => @schedule.calls.has(hour)) {
    succeeds
  } else {
    fails Refusal.not_a_call
  }

  claim if succeeds { views.tunes_radio(old self, self, station, hours) }

  if not hours.all(hour => @schedule.calls.has(hour)) { fail Refusal.not_a_call }
  match station {
    :base => @base_radio.hours = hours
    :team(number) => @ropes[number].radio.hours = hours
  }
}

pub fn Game.set_plan(edit self, number: TeamNumber, plan: Plan) {
  claim touches_only(old self, self, number) and @ropes[number].link == (old @ropes)[number].link
  claim @ropes[number].team == Team { ..(old @ropes)[number].team, plan }

  @ropes[number].team.plan = plan
  @share_news()
  proof news.settles_again(old self, self)
}

// A fallback is settled while base camp can hear it, so it can't be changed once it's needed.
pub fn Game.set_fallback(edit self, number: TeamNumber, fallback: Fallback) {
  claim if (old @ropes)[number].link.is_open {
    succeeds and @ropes[number].team == Team { ..(old @ropes)[number].team, fallback }
  } else {
    fails Refusal.out_of_contact
  }

  claim touches_only(old self, self, number) and @ropes[number].link == (old @ropes)[number].link

  if not @ropes[number].link.is_open { fail Refusal.out_of_contact }
  @ropes[number].team.fallback = fallback
  @share_news()
}

pub fn Game.repack(edit self, number: TeamNumber, wanted: Stock) {
  claim match (old self).camp_of(number) {
    none => fails Refusal.not_in_camp
    some(camp) => if wanted.kg() > supplies.max_load_kg {
      fails Refusal.too_heavy
    } else if supplies.is_in_stock(old @supplies, number, camp, wanted) {
      succeeds and supplies.is_repacked(old @supplies, @supplies, number, camp)
    } else {
      fails Refusal.not_in_stock
    }
  }

  claim touches_only(old self, self, number) and @ropes[number].link == (old @ropes)[number].link
  claim @ropes[number].team == (old @ropes)[number].team
  claim if succeeds {
    @camp_of(number) is some(camp)
      and supplies.only_within_reach(old @supplies, @supplies, number, camp)
      and @supplies.packs[number] == wanted
      and @supplies.used == (old @supplies).used
  } else {
    @supplies == old @supplies
  }

  camp = @camp_of(number) else fail Refusal.not_in_camp
  @supplies.repack(number, camp, wanted)
  @share_news()
  proof news.settles_again(old self, self)
}
