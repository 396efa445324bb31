// A rope team, and what it does with each hour. It decides from its own state, the sky above it and
// the warnings that it has heard. Nothing here can see a message, so only an order that was handed
// to the team can move it.
import json { Json }
import ./body { Activity, Body, Pace }
import ./clock { Hour }
import ./hazard { Hazard }
import ./mountain { Altitude, Camp, Mountain, Place }
import ./supplies { Item, Stock, Supplies, only_within_reach }
import ./weather { Sky }

// Go to `goal` and stay there. At `turn_around`, wherever you are, go down to `return_to`.
pub data Order { goal: Place, turn_around: Hour, return_to: Camp }

pub type ExtraHours = Int where 1 <= it <= 72

// Returns none if the time can't move, because it has passed or is already the last call.
pub fn Order.postponed(self, hours: ExtraHours, now: Hour, last_call: Hour) -> Order? {
  claim (result is not none) == (now <= @turn_around < last_call)
  claim if result is some(later) { later.turn_around == min(@turn_around + hours, last_call) }

  // No team is sent down sooner, kept up past the end or sent anywhere else.
  claim if result is some(later) {
    @turn_around < later.turn_around <= last_call
      and Order { ..later, turn_around: @turn_around } == self
  }

  if @turn_around < now or @turn_around >= last_call { return none }
  Order { ..self, turn_around: min(@turn_around + hours, last_call) }
}

// What the leader decides. The team goes no higher than `ceiling`, whatever it's ordered to do, and
// leaves `drop` at the next camp that it's ordered up to.
pub data Plan is Json { ceiling: Place = :summit, pace: Pace = :steady, drop: Stock = Stock {} }

pub type FallbackAction = carry_on | wait_in_camp | turn_back | return_to_base
pub type MissedCalls = Int where 1 <= it <= 4 * clock.max_days

// What the team does once it has heard nothing at this many calls in a row, until it hears again.
pub data Fallback is Json { after_missed_calls: MissedCalls, action: FallbackAction }

pub data Team {
  altitude: Altitude,
  body: Body,
  order: Order? = none,  // the last one that reached it
  plan: Plan = Plan {},
  fallback: Fallback = Fallback { after_missed_calls: 2, action: :turn_back },
  missed_calls: Size = 0,
  has_summited: Bool = false,
}

pub fn Team.new(peak: Mountain) -> Team {
  altitude = peak.altitude(:base)
  Team { altitude, body: Body { adjusted_to: altitude } }
}

pub fn Team.is_on_fallback(self) -> Bool { @missed_calls >= @fallback.after_missed_calls }

// The order's time is up, or it was for the summit and the team has been there.
pub fn Team.has_turned_around(self, now: Hour) -> Bool {
  @order is some(order) and (now >= order.turn_around or (order.goal is :summit and @has_summited))
}

// Whether the team's time comes at `now`, and finds it where it can't stay.
pub fn Team.has_to_turn_around(self, peak: Mountain, now: Hour) -> Bool {
  order = @order else return false
  has_to_go_down = peak.camp_at(@altitude) is none or @altitude > peak.altitude(order.return_to)
  now == order.turn_around and has_to_go_down
}

fn lower(a: Place, b: Place) -> Place {
  if Int(a) <= Int(b) { a } else { b }
}

fn is_time_to_set_out(now: Hour) -> Bool { 4 <= now % 24 < 14 }
fn is_dark(now: Hour) -> Bool { not (4 <= now % 24 < 19) }
fn is_mealtime(now: Hour) -> Bool { now % 24 is 4 | 20 }

// Where the team is making for. Its order names a place, and everything else can only lower that.
pub fn Team.heading(self, peak: Mountain, sky: Sky, now: Hour, warnings: [Hazard]) -> Place {
  order = @order else return :base
  if @body.is_spent { return :base }

  shelter = peak.camp_below(@altitude)
  way_back = lower(shelter, order.return_to)
  var place = lower(order.goal, @plan.ceiling)
  if @has_turned_around(now) { place = lower(place, way_back) }
  if @is_on_fallback() {
    place = match @fallback.action {
      :carry_on => place
      :wait_in_camp => lower(place, shelter)
      :turn_back => lower(place, way_back)
      :return_to_base => :base
    }
  }

  is_in_camp = peak.camp_at(@altitude) is not none
  may_set_out =
    is_time_to_set_out(now) and not warnings.any(it => it.above == shelter and it.is_heeded(now))
  if sky is :storm or (is_in_camp and not may_set_out) { place = lower(place, shelter) }
  place
}

// Moves for an hour toward the team's heading. On the way up, it ends the hour at any camp that it
// comes to.
fn Team.move(
  edit self,
  peak: Mountain,
  sky: Sky,
  now: Hour,
  warnings: [Hazard],
  load_kg: Int,
) -> Activity {
  target = peak.altitude(@heading(peak, sky, now, warnings))
  shelter = peak.camp_below(@altitude)
  if target == @altitude { return :resting(shelter) }
  if target < @altitude {
    @altitude = max(@altitude - @body.descent_rate(sky), target)
    return :descending
  }

  gain = @body.climb_rate(@altitude, peak.terrain_above(shelter), sky, @plan.pace, load_kg)
  @altitude = min(@altitude + gain, peak.altitude(mountain.place_above(shelter)))
  if @altitude == peak.altitude(:summit) { @has_summited = true }
  :climbing(@plan.pace)
}

// From the agreed time on, the team never gains height, and loses some in every hour that it's
// between camps, or above the camp that it has to return to.
pub spec fn keeps_turn_around(before: Team, after: Team, peak: Mountain, now: Int) -> Bool {
  if before.order is some(order) and now >= order.turn_around {
    may_stay = peak.camp_at(before.altitude) is not none
      and before.altitude <= peak.altitude(order.return_to)

    after.altitude < before.altitude or (may_stay and after.altitude == before.altitude)
  } else {
    true
  }
}

// The team climbs only toward the goal of the order that it holds, and never past it.
pub spec fn climbs_only_as_ordered(before: Team, after: Team, peak: Mountain) -> Bool {
  after.order == before.order
    and (after.altitude <= before.altitude
      or (before.order is some(order) and after.altitude <= peak.altitude(order.goal)))
}

pub spec fn summits_only_at_the_top(before: Team, after: Team, peak: Mountain) -> Bool {
  after.has_summited
    == (before.has_summited
      or (before.altitude < after.altitude and after.altitude == peak.altitude(:summit)))
}

// Once it has missed enough calls, the team stops climbing and makes for where its fallback says,
// unless that says to carry on.
pub spec fn follows_fallback(before: Team, after: Team, peak: Mountain) -> Bool {
  is_in_camp = peak.camp_at(before.altitude) is not none
  has_arrived = match before.fallback.action {
    :carry_on => return true
    :wait_in_camp => is_in_camp
    :turn_back =>
      is_in_camp and before.altitude <= peak.altitude(before.order?.return_to else :base)
    :return_to_base => before.altitude <= peak.altitude(:base)
  }

  before.missed_calls < before.fallback.after_missed_calls
    or after.altitude < before.altitude
    or (has_arrived and after.altitude == before.altitude)
}

// The altitude that the team has to keep to or below in this hour. It's the lowest that any rule
// names.
spec fn height_limit(team: Team, peak: Mountain, sky: Sky, now: Int, warnings: [Hazard]) -> Int {
  (base, shelter) = (peak.altitude(:base), peak.altitude(peak.camp_below(team.altitude)))
  order = team.order else return base
  way_back = min(shelter, peak.altitude(order.return_to))
  var limit: Int = min(peak.altitude(order.goal), peak.altitude(team.plan.ceiling))
  if team.body.is_spent { limit = base }
  if now >= order.turn_around or (order.goal is :summit and team.has_summited) {
    limit = min(limit, way_back)
  }

  if sky is :storm or (team.altitude == shelter and not (4 <= now % 24 < 14)) {
    limit = min(limit, shelter)
  }

  is_warned_off = any warning in warnings {
    team.altitude == peak.altitude(warning.above) and warning.from - 12 <= now < warning.until
  }

  if is_warned_off { limit = min(limit, team.altitude) }
  if team.missed_calls < team.fallback.after_missed_calls { return limit }
  match team.fallback.action {
    :carry_on => limit
    :wait_in_camp => min(limit, shelter)
    :turn_back => min(limit, way_back)
    :return_to_base => base
  }
}

// The team climbs whenever nothing holds it back, and goes down no further than something sends it.
pub spec fn heads_for_its_limit(
  before: Team,
  after: Team,
  peak: Mountain,
  sky: Sky,
  now: Int,
  warnings: [Hazard],
) -> Bool {
  limit = height_limit(before, peak, sky, now, warnings)
  before.altitude < after.altitude <= limit
    or before.altitude > after.altitude >= limit
    or (before.altitude == limit and after.altitude == limit)
}

// What a team at this altitude needs as the clock reaches `hour`.
pub spec fn meal(item: Item, altitude: Int, peak: Mountain, hour: Int) -> Int {
  if hour % 24 != 4 and hour % 24 != 20 { return 0 }
  match item {
    :food => 1
    :fuel => if altitude > peak.altitude(:camp_1) { 2 } else { 1 }
    :battery => 0
  }
}

// What a team leaves at `altitude`: nothing, unless it has just climbed to the camp in its order.
pub spec fn dropped(item: Item, before: Team, pack: Stock, altitude: Int, peak: Mountain) -> Int {
  order = before.order else return 0
  if order.goal is :summit or altitude != peak.altitude(order.goal) { return 0 }
  if altitude > before.altitude { min(before.plan.drop.count(item), pack.count(item)) } else { 0 }
}

// The team's drop has gone from its pack to the camp that it has come to.
spec fn leaves_its_drop(
  team: Team,
  altitude: Altitude,
  number: Int,
  before: Supplies,
  after: Supplies,
  peak: Mountain,
) -> Bool {
  after.used == before.used and every item: Item {
    left = dropped(item, team, before.packs[number], altitude, peak)
    after.packs[number].count(item) == before.packs[number].count(item) - left
      and if peak.camp_at(altitude) is some(camp) {
        after.cache(camp).count(item) == before.cache(camp).count(item) + left
      }
  }
}

// Spends the hour that begins at `now`. `number` is the team's place among the packs in `supplies`.
pub fn Team.spend_hour(
  edit self,
  number: Size,
  edit supplies: Supplies,
  peak: Mountain,
  sky: Sky,
  now: Hour,
  warnings: [Hazard],
) {
  require number < supplies.packs.size, @altitude >= peak.altitude(:base)
  claim @altitude >= peak.altitude(:base)
  claim keeps_turn_around(old self, self, peak, now)
  claim if (old self).has_to_turn_around(peak, now) { @altitude < old @altitude }
  claim climbs_only_as_ordered(old self, self, peak)
  claim summits_only_at_the_top(old self, self, peak)
  claim follows_fallback(old self, self, peak)
  claim @altitude != old @altitude or any place: Place { @altitude == peak.altitude(place) }
  claim heads_for_its_limit(old self, self, peak, sky, now, warnings)
  claim only_within_reach(old supplies, supplies, number, peak.camp_at(@altitude))
  claim leaves_its_drop(old self, @altitude, number, old supplies, supplies, peak)

  load_kg = supplies.packs[number].kg()
  activity = @move(peak, sky, now, warnings, load_kg)
  @body.spend_hour(activity, @altitude, sky, is_dark(now), load_kg)

  at = peak.camp_at(@altitude)
  if activity is :climbing(_) and at is some(camp) and @order?.goal == some(camp) {
    supplies.unload(number, camp, @plan.drop)
    @plan.drop = Stock {}
  }
}

// Unless the team would have set out upward from a camp, its hour is the same with any warnings as
// with none. Nothing calls this.
pub fn warnings_only_stop_setting_out(
  team: Team,
  number: Size,
  stores: Supplies,
  peak: Mountain,
  sky: Sky,
  now: Hour,
  warnings: [Hazard],
) -> Bool {
  require number < stores.packs.size, team.altitude >= peak.altitude(:base)
  claim result

  var unwarned = copy team, its_stores = copy stores
  var warned = copy team, other_stores = copy stores
  unwarned.spend_hour(number, edit its_stores, peak, sky, now, [])
  warned.spend_hour(number, edit other_stores, peak, sky, now, warnings)
  would_set_out = peak.camp_at(team.altitude) is not none and unwarned.altitude > team.altitude
  would_set_out or (warned == unwarned and other_stores == its_stores)
}

// The team's meal has come from the camp's stock before its own.
spec fn takes_its_meal(
  altitude: Altitude,
  number: Int,
  before: Supplies,
  after: Supplies,
  peak: Mountain,
  hour: Int,
) -> Bool {
  every item: Item {
    (pack, needed) = (before.packs[number].count(item), meal(item, altitude, peak, hour))
    at = peak.camp_at(altitude)
    held = if at is some(camp) { before.cache(camp).count(item) } else { 0 }
    after.packs[number].count(item) == max(pack - max(needed - held, 0), 0)
      and after.used.count(item) - before.used.count(item) == min(needed, held + pack)
      and if at is some(camp) { after.cache(camp).count(item) == max(held - needed, 0) }
  }
}

pub fn Team.eat_if_mealtime(
  edit self,
  number: Size,
  edit supplies: Supplies,
  peak: Mountain,
  hour: Hour,
) {
  require number < supplies.packs.size
  claim self == Team { ..old self, body: @body }
  claim only_within_reach(old supplies, supplies, number, peak.camp_at(@altitude))
  claim takes_its_meal(@altitude, number, old supplies, supplies, peak, hour)

  // It's hungry just if its meal was short.
  claim if hour % 24 is 4 | 20 {
    (was, used) = ((old supplies).used, supplies.used)
    @body.is_hungry
      == (used.food == was.food or used.fuel - was.fuel < meal(:fuel, @altitude, peak, hour))
  }

  if not is_mealtime(hour) { return }
  at = peak.camp_at(@altitude)
  has_food = supplies.use_for(number, at, :food)
  is_high = @altitude > peak.altitude(:camp_1)
  has_fuel =
    supplies.use_for(number, at, :fuel) and (not is_high or supplies.use_for(number, at, :fuel))
  @body.eat(has_food, has_fuel)
}
