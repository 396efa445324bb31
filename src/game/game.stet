// A game in progress: everything that's true on the mountain. It stands still at a scheduled call
// while the players talk and plan, and `advance` runs it on to the next. The parts have its steps.
part calls, hours, messages, seeing, specs/steps, upgrades/first_game

import server/store
import ./clock { Hour, Schedule }
import ./hazard { Hazard }
import ./knowledge { CacheSighting, Knowledge, Mind, Snapshot, TeamSighting }
import ./logbook { Log }
import ./mountain { Altitude, Camp, Mountain, Seed }
import ./radio { Link, ListenHours, Message, Radio, Station, TeamNumber, Words, max_teams }
import ./refusal { Refusal }
import ./rope { Rope, order_after }
import ./specs/calls { connects_when_it_should, powers_base_radio, powers_radio }
import ./specs/dangers { is_caught_just_in_danger, net_has_due_warnings, notes_new_catches }
import ./specs/hours { have_eaten, have_moved, have_noted_the_hour, moves_by_the_rules, stay_put }
import ./specs/lines { adds_only_own_news, call_lines, lines_for_warnings, posts, roll_call_lines }
import ./specs/news { has_no_news, is_settled, is_sound, sees_from, pools_news, looks_and_shares }
import ./specs/stock { on_air_at, shows_batteries_spent, shows_drops_and_meals }
import ./specs/views { carries, touches_only }
import ./supplies { Stock, Supplies }
import ./team { ExtraHours, Fallback, Order, Plan, Team }
import ./weather { Weather }

pub const base_name = "Base camp"

pub data Setup { seed: Seed, schedule: Schedule, hazards: List<Hazard> = [] }

pub type Game {
  pub readonly schedule: Schedule,
  pub readonly peak: Mountain,
  pub readonly weather: Weather,
  pub readonly now: Hour,
  pub readonly supplies: Supplies,
  pub readonly base_radio: Radio,
  pub readonly base_knowledge: Knowledge,
  pub readonly ropes: List<Rope>,
  is_called_off: Bool = false,
  pub readonly needs_upgrade: Bool = true,  // The first version saved it.
  pub readonly hazards: List<Hazard> = [],
}
  claim @ropes.size == @supplies.packs.size
  claim every rope in @ropes { rope.team.altitude >= @peak.altitude(:base) }
  // A link is only ever open at a scheduled call.
  claim every rope in @ropes { not rope.link.is_open or @schedule.is_call(@now) }
  // What waits on a link is between base camp and that team.
  claim every number, rope in @ropes {
    every message in rope.link.waiting { radio.belongs_on_link(message, number) }
  }
  claim is_sound(@base_knowledge, @ropes.size, @now)
  claim every rope in @ropes { is_sound(rope.knowledge, @ropes.size, @now) }
  claim every method {
    @ropes.size == (old @ropes).size
      and @supplies.brought == (old @supplies).brought
      and every number in 0..@ropes.size {
        // Unless its link is open, a team keeps its order, its fallback and its warnings, and no
        // message leaves the queue.
        @ropes[number].link.is_open or hears_nothing((old @ropes)[number], @ropes[number])
      }
  }
  // Even while its link is open, only a message changes a team's order, and only its leader changes
  // its fallback, its ceiling or its pace.
  claim every method except [
    advance,
    open_call,
    call_team,
    send,
    send_to_team,
    send_to_base,
    postpone,
  ] {
    every number, was in old @ropes { @ropes[number].team.order == was.team.order }
  }
  claim every method except [set_fallback] {
    every number, was in old @ropes { @ropes[number].team.fallback == was.team.fallback }
  }
  claim every method except [set_plan] {
    every number, was in old @ropes {
      plan = @ropes[number].team.plan
      plan == Plan { ..was.team.plan, drop: plan.drop }
    }
  }
  // Only sending a message puts one in a queue, so none can be made up or doubled.
  claim every method except [send, send_to_team, send_to_base, postpone] {
    every number in 0..@ropes.size {
      link = @ropes[number].link
      link.waiting == (old @ropes)[number].link.waiting
        or (link.is_open and link.waiting.is_empty())
    }
  }
  claim every method {
    (@schedule, @peak, @weather) == (old @schedule, old @peak, old @weather)
      and @hazards == old @hazards
  }
  // While the clock stands still, nobody moves, and only someone at a camp can touch its cache.
  claim every method {
    @now != old @now
      or (caches_change_only_by_hand(old @supplies, self) and every number in 0..@ropes.size {
        @ropes[number].team.altitude == (old @ropes)[number].team.altitude
      })
  }
  // Only an hour tires a team, rests it, catches it in an avalanche or gives it the summit.
  claim every method except [advance, pass_hour] {
    every number, was in old @ropes {
      (@ropes[number].team.body, @ropes[number].team.has_summited)
          == (was.team.body, was.team.has_summited)
        and @ropes[number].caught_by == was.caught_by
    }
  }
  // Only packing, an hour and a call touch the supplies, and each claims just what it does to them.
  claim every method except [repack, advance, pass_hour, open_call, call_team] {
    @supplies == old @supplies
  }
  // Only meals use up food and fuel, and only a call uses up batteries.
  claim every method {
    stock.uses_only_meals(old @supplies, @supplies, @ropes.size, old @now, @now)
  }
  claim every method except [advance, open_call, call_team] {
    @supplies.used.batteries == (old @supplies).used.batteries
  }
  // Nothing is picked up from a camp unless a leader packs it.
  claim every method except [repack] { stock.is_never_picked_up(old @supplies, @supplies) }
  // Only `listen_at` changes which calls a player listens to.
  claim every method except [listen_at] {
    @base_radio.hours == (old @base_radio).hours and every number in 0..@ropes.size {
      @ropes[number].radio.hours == (old @ropes)[number].radio.hours
    }
  }
  // Only the start of a call opens a link, or changes the count of missed calls.
  claim every method except [advance, open_call, call_team] {
    every number in 0..@ropes.size {
      ((old @ropes)[number].link.is_open or not @ropes[number].link.is_open)
        and @ropes[number].team.missed_calls == (old @ropes)[number].team.missed_calls
    }
  }
  // Players learn only what they see or are told. An hour claims for itself what they see in it.
  claim every method except [advance, pass_hour, see_all_on_the_way] {
    has_no_news(old self, self) or looks_and_shares(old self, self)
  }
  // During a call, a player learns of a change just if it's in view.
  claim every method except [
    advance,
    pass_hour,
    open_call,
    call_team,
    see_all_on_the_way,
    look_and_share,
  ] {
    if is_settled(old self) {
      is_settled(self) and news.shows_only_changes_in_view(old self, self)
    }
  }
  // Base camp gets a new forecast or new warnings only as a call begins.
  claim every method except [advance, open_call] {
    @base_knowledge.forecast == (old @base_knowledge).forecast
      and @base_knowledge.warnings == (old @base_knowledge).warnings
  }

pub Game is store.Row

spec fn hears_nothing(before: Rope, after: Rope) -> Bool {
  after.team.order == before.team.order
    and after.team.fallback == before.team.fallback
    and after.knowledge.warnings == before.knowledge.warnings
    and after.link.waiting.size >= before.link.waiting.size
    and after.link.waiting[..before.link.waiting.size] == before.link.waiting
}

// A camp's cache has changed only if someone is there. Base camp always has its own player.
spec fn caches_change_only_by_hand(before: Supplies, after: Game) -> Bool {
  every camp: Camp {
    camp is :base
      or after.supplies.cache(camp) == before.cache(camp)
      or any rope in after.ropes { rope.team.altitude == after.peak.altitude(camp) }
  }
}

// Two days' spare food, extra fuel for the high camps, and batteries for a call or two a day.
pub fn usual_supplies(days: clock.Day, teams: Size) -> Stock {
  require teams <= max_teams

  meals = (2 * days + 4) * teams
  Stock { food: meals, fuel: 3 * meals / 2, batteries: 3 * days * (teams + 1) / 2 }
}

pub fn Game.new(setup: Setup, brought: Stock, team_names: [Text], edit log: Log) -> Game {
  require team_names.size <= max_teams
  claim is_settled(result)
  claim net_has_due_warnings(result)
  claim every rope in result.ropes { rope.link.is_open or rope.knowledge.warnings.is_empty() }
  claim result.supplies.brought == brought and result.supplies.cache(:base) == brought
  claim every rope in result.ropes {
    rope.team.order is none
      and rope.team.altitude == result.peak.altitude(:base)
      and rope.caught_by.is_empty()
  }

  (peak, now) = (mountain.generate(setup.seed), setup.schedule.first_call())
  stores = Supplies(brought, team_names.size)
  radio = Radio { hours: setup.schedule.calls }
  knowledge = Knowledge {
    teams: stores.packs.map(pack => TeamSighting { at: now, team: Team(peak), pack }),
    caches: stores.caches.map(stock => CacheSighting { at: now, stock }),
    forecast: [],
  }

  var game = Game {
    schedule: setup.schedule,
    peak,
    weather: weather.generate(setup.seed),
    now,
    supplies: stores,
    base_radio: radio,
    base_knowledge: knowledge,
    ropes: team_names.map(name => Rope { name, team: Team(peak), radio, link: Link(), knowledge }),
    needs_upgrade: false,
    hazards: hazard.in_order(setup.hazards),
  }

  game.open_call(edit log)
  game
}

pub fn Game.camp_of(self, number: TeamNumber) -> Camp? {
  @peak.camp_at(@ropes[number].team.altitude)
}

pub fn Game.is_at_base(self, number: TeamNumber) -> Bool { @camp_of(number) is some(:base) }

pub fn Game.is_everyone_at_base(self) -> Bool {
  @ropes.all(rope => rope.team.altitude == @peak.altitude(:base))
}

// The game ends when time is up, or when every team is home and there's nothing left to try for.
pub fn Game.is_over(self) -> Bool {
  is_decided = @has_summited() or @ropes.all(rope => rope.team.body.is_spent)
  @is_called_off or @now >= @schedule.last_call() or (is_decided and @is_everyone_at_base())
}

fn Game.has_summited(self) -> Bool { @ropes.any(rope => rope.team.has_summited) }

pub fn Game.call_off(edit self) { @is_called_off = true }

// Everyone wins or loses together. A team that's exhausted, or still up there, is a cost.
pub type Outcome = success | summit_at_a_cost | safe_retreat | failure

pub fn Game.outcome(self) -> Outcome {
  is_safe = @is_everyone_at_base() and not @ropes.any(rope => rope.team.body.is_spent)
  match (@has_summited(), is_safe) {
    (true, true) => :success
    (true, false) => :summit_at_a_cost
    (false, true) => :safe_retreat
    (false, false) => :failure
  }
}

// Every player's station, beginning with base camp.
pub fn Game.stations(self) -> List<Station> {
  [Station.base] + List.filled_by(@ropes.size, number => Station.team(number))
}

// What the players are called. Code that words a reply takes this and not the Game, so that it has
// no secret to give away.
pub data Names { teams: List<Text> }

pub fn Game.names(self) -> Names { Names { teams: @ropes.map(rope => rope.name) } }

pub fn Names.of(self, station: Station) -> Text {
  match station {
    :base => base_name
    :team(number) => @teams[number]
  }
}

pub fn Game.snapshot(self) -> Snapshot {
  claim result.at == @now and result.caches == @supplies.caches
  claim result.teams.size == @ropes.size and result.minds.size == @ropes.size + 1
  claim result.minds[0].knowledge == @base_knowledge and every number, rope in @ropes {
    result.teams[number] == news.team_now(self, number)
      and result.minds[number + 1].knowledge == rope.knowledge
  }

  Snapshot {
    at: @now,
    teams: List.filled_by(@ropes.size, number => @sighting_of(number)),
    caches: @supplies.caches,
    in_contact: @ropes.map(rope => rope.link.is_open),
    minds: @stations().map(station => Mind {
      knowledge: @knowledge_of(station),
      unheard_messages: @ropes.sum(rope => rope.link.waiting.count(it => it.to == station)),
    }),
  }
}

// Closes the present call, runs the clock on to the next, and opens that.
pub fn Game.advance(edit self, edit log: Log) {
  require not @is_over()
  claim is_settled(self)
  claim net_has_due_warnings(self)

  // However many hours pass, a team whose time was already up ends no higher than it began.
  claim every number in 0..@ropes.size {
    before = (old @ropes)[number].team
    not (before.order is some(order) and old @now >= order.turn_around)
      or @ropes[number].team.altitude <= before.altitude
  }

  // No call is skipped, and each team hears the next one if it can, or else counts it as missed.
  claim @now > old @now and @schedule.is_call(@now)
  claim every hour: Hour { not (old @now < hour < @now and @schedule.is_call(hour)) }
  claim every number in 0..@ropes.size {
    (before, after) = ((old @ropes)[number], @ropes[number])
    connects_when_it_should(self, number)
      and takes_call(before, after, @base_radio, @now, @schedule.last_call())
  }

  claim stock.gains_only_where_ordered(old self, @supplies)
  claim @supplies.used.batteries - (old @supplies).used.batteries
    == @ropes.count(rope => rope.radio.is_on) + if @base_radio.is_on { 1 } else { 0 }

  // It takes no step but these, so their claims cover all that happens between two calls.
  claim at_next_call(Story { game: old self, log: old log }, @now - old @now)
    == some(Story { game: self, log })

  spec start = Story { game: self, log }
  @close_call(edit log)
  next_call = @schedule.call_after(@now) else panic("a game that isn't over has another call")
  while @now < next_call {
    invariant stock.gains_only_where_ordered(old self, @supplies)
    invariant stock.is_never_picked_up(old @supplies, @supplies)
    invariant stock.uses_only_meals(old @supplies, @supplies, @ropes.size, old @now, @now)
    invariant news.teams_have_same_warnings(old self, self)

    invariant hours_after_call(start, @now - old @now) == some(Story { game: self, log })

    @pass_hour(edit log)
  }

  spec before_call = @supplies
  @open_call(edit log)
  prove supplies.only_shrinks(before_call, @supplies)
}

pub fn Game.set_plan(edit self, number: TeamNumber, plan: Plan) {
  claim touches_only(old self, self, number) and @ropes[number].link == (old @ropes)[number].link
  claim @ropes[number].team == Team { ..(old @ropes)[number].team, plan }

  @ropes[number].team.plan = plan
  @look_and_share()
  proof news.settles_again(old self, self)
}

// A fallback is settled while base camp can hear it, so it can't be changed once it's needed.
pub fn Game.set_fallback(edit self, number: TeamNumber, fallback: Fallback) {
  claim if (old @ropes)[number].link.is_open {
    succeeds and @ropes[number].team == Team { ..(old @ropes)[number].team, fallback }
  } else {
    fails Refusal.out_of_contact
  }

  claim touches_only(old self, self, number) and @ropes[number].link == (old @ropes)[number].link

  if not @ropes[number].link.is_open { fail Refusal.out_of_contact }
  @ropes[number].team.fallback = fallback
  @look_and_share()
}

pub fn Game.repack(edit self, number: TeamNumber, wanted: Stock) {
  claim match (old self).camp_of(number) {
    none => fails Refusal.not_in_camp
    some(camp) => if wanted.kg() > supplies.max_load_kg {
      fails Refusal.too_heavy
    } else if supplies.is_in_stock(old @supplies, number, camp, wanted) {
      succeeds and supplies.is_repacked(old @supplies, @supplies, number, camp)
    } else {
      fails Refusal.not_in_stock
    }
  }

  claim touches_only(old self, self, number) and @ropes[number].link == (old @ropes)[number].link
  claim @ropes[number].team == (old @ropes)[number].team
  claim if succeeds {
    @camp_of(number) is some(camp)
      and supplies.only_within_reach(old @supplies, @supplies, number, camp)
      and @supplies.packs[number] == wanted
      and @supplies.used == (old @supplies).used
  } else {
    @supplies == old @supplies
  }

  camp = @camp_of(number) else fail Refusal.not_in_camp
  @supplies.repack(number, camp, wanted)
  @look_and_share()
  proof news.settles_again(old self, self)
}
