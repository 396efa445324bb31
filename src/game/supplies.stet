// Where every unit of food, fuel and battery is. Only this module can change a count, and it can
// only move a unit or use it up.
part upgrades/first_supplies

import json { Json }
import server/store
import ./mountain { Camp }
import ./refusal { Refusal }

pub type Count = Int where 0 <= it <= 10_000

pub type Item = food | fuel | battery

pub data Stock is Json { food: Count = 0, fuel: Count = 0, batteries: Count = 0 }

pub const max_load_kg = 24

pub fn Stock.kg(self) -> Int { 2 * @food + 2 * @fuel + @batteries }

pub fn Stock.count(self, item: Item) -> Count {
  match item {
    :food => @food
    :fuel => @fuel
    :battery => @batteries
  }
}

pub fn Stock.describe(self) -> Text {
  "{@food} food, {@fuel} fuel, {@batteries.with_noun("battery", "batteries")}"
}

fn Stock.add(edit self, item: Item, amount: Int) {
  match item {
    :food => @food += amount
    :fuel => @fuel += amount
    :battery => @batteries += amount
  }
}

pub type Supplies {
  pub readonly brought: Stock,
  pub readonly used: Stock,
  pub readonly caches: List<Stock>,  // at each Camp
  pub readonly packs: List<Stock>,   // of each team
}
  claim @caches.size == 4
  // What's left and what was used add up to what was brought.
  claim @brought.food == @used.food + @caches.sum(it => it.food) + @packs.sum(it => it.food)
  claim @brought.fuel == @used.fuel + @caches.sum(it => it.fuel) + @packs.sum(it => it.fuel)
  claim @brought.batteries
    == @used.batteries + @caches.sum(it => it.batteries) + @packs.sum(it => it.batteries)
  claim every pack in @packs { pack.kg() <= max_load_kg }

pub Supplies is store.Row

// Everything starts at base camp.
pub fn Supplies.new(brought: Stock, teams: Size) -> Supplies {
  claim result.brought == brought and result.caches[0] == brought and result.packs.size == teams

  empty = Stock {}
  Supplies {
    brought,
    used: empty,
    caches: [brought, empty, empty, empty],
    packs: List.filled(teams, empty),
  }
}

pub fn Supplies.cache(self, camp: Camp) -> Stock { @caches[Int(camp)] }

// Whether `after` differs from `before` in nothing but this team's pack, the cache at the camp
// where it stands, and what has been used.
pub spec fn only_within_reach(before: Supplies, after: Supplies, team: Int, at: Camp?) -> Bool {
  after.brought == before.brought
    and after.packs.size == before.packs.size
    and (every other in 0..before.packs.size {
      if other != team { after.packs[other] == before.packs[other] }
    })
    and (every camp: Camp {
      if at != some(camp) { after.cache(camp) == before.cache(camp) }
    })
}

pub spec fn is_within(part: Stock, whole: Stock) -> Bool {
  part.food <= whole.food and part.fuel <= whole.fuel and part.batteries <= whole.batteries
}

// No pack and no cache has gained anything.
pub spec fn only_shrinks(before: Supplies, after: Supplies) -> Bool {
  after.packs.size == before.packs.size
    and (every team in 0..before.packs.size { is_within(after.packs[team], before.packs[team]) })
    and every camp: Camp { is_within(after.cache(camp), before.cache(camp)) }
}

spec fn is_one_more(more: Stock, less: Stock, item: Item) -> Bool {
  more.food == less.food + (if item is :food { 1 } else { 0 })
    and more.fuel == less.fuel + (if item is :fuel { 1 } else { 0 })
    and more.batteries == less.batteries + (if item is :battery { 1 } else { 0 })
}

// One unit was used: the camp's if it had any, and otherwise the team's own.
pub spec fn uses_one(before: Supplies, after: Supplies, team: Int, at: Camp?, item: Item) -> Bool {
  is_one_more(after.used, before.used, item)
    and if at is some(camp) and before.cache(camp).count(item) > 0 {
      is_one_more(before.cache(camp), after.cache(camp), item) and after.packs == before.packs
    } else {
      is_one_more(before.packs[team], after.packs[team], item) and after.caches == before.caches
    }
}

// Whether the team's pack and the camp's cache have `wanted` between them.
pub spec fn is_in_stock(stores: Supplies, team: Int, camp: Camp, wanted: Stock) -> Bool {
  (cache, pack) = (stores.cache(camp), stores.packs[team])
  wanted.food <= cache.food + pack.food
    and wanted.fuel <= cache.fuel + pack.fuel
    and wanted.batteries <= cache.batteries + pack.batteries
}

// What the pack gained the cache lost, and the other way around.
pub spec fn is_repacked(before: Supplies, after: Supplies, team: Int, camp: Camp) -> Bool {
  (cache, pack) = (after.cache(camp), after.packs[team])
  (old_cache, old_pack) = (before.cache(camp), before.packs[team])
  cache.food + pack.food == old_cache.food + old_pack.food
    and cache.fuel + pack.fuel == old_cache.fuel + old_pack.fuel
    and cache.batteries + pack.batteries == old_cache.batteries + old_pack.batteries
}

// Moves supplies between a team's pack and a camp's cache, until the pack holds `wanted`.
pub fn Supplies.repack(edit self, team: Size, camp: Camp, wanted: Stock) {
  require team < @packs.size
  claim only_within_reach(old self, self, team, camp) and @used == old @used
  claim if succeeds { @packs[team] == wanted } else { self == old self }
  claim if wanted.kg() > max_load_kg {
    fails Refusal.too_heavy
  } else if is_in_stock(old self, team, camp, wanted) {
    succeeds and is_repacked(old self, self, team, camp)
  } else {
    fails Refusal.not_in_stock
  }

  if wanted.kg() > max_load_kg { fail Refusal.too_heavy }
  (cache, pack) = (@cache(camp), @packs[team])
  food = cache.food + pack.food - wanted.food
  fuel = cache.fuel + pack.fuel - wanted.fuel
  batteries = cache.batteries + pack.batteries - wanted.batteries
  if food < 0 or fuel < 0 or batteries < 0 { fail Refusal.not_in_stock }
  @caches[Int(camp)] = Stock { food, fuel, batteries }
  @packs[team] = wanted
}

// Leaves as much of `load` at a camp as the team still has.
pub fn Supplies.unload(edit self, team: Size, camp: Camp, load: Stock) {
  require team < @packs.size
  claim only_within_reach(old self, self, team, camp) and @used == old @used

  pack = @packs[team]
  kept = Stock {
    food: max(pack.food - load.food, 0),
    fuel: max(pack.fuel - load.fuel, 0),
    batteries: max(pack.batteries - load.batteries, 0),
  }

  @repack(team, camp, kept) catch _ { panic("a team can always carry less") }
}

// Uses one unit from a camp's cache. Returns false if there's none.
pub fn Supplies.use_from_cache(edit self, camp: Camp, item: Item) -> Bool {
  claim only_within_reach(old self, self, -1, camp)
  claim result == ((old self).cache(camp).count(item) > 0)
  claim @used.count(item) == (old @used).count(item) + if result { 1 } else { 0 }

  if @cache(camp).count(item) == 0 { return false }
  @caches[Int(camp)].add(item, -1)
  @used.add(item, 1)
  true
}

// Uses one unit for a team: from the camp that it's at, if any, and otherwise from its pack.
// Returns false if there's none within reach.
pub fn Supplies.use_for(edit self, team: Size, at: Camp?, item: Item) -> Bool {
  require team < @packs.size
  claim only_within_reach(old self, self, team, at)
  claim if result { uses_one(old self, self, team, at, item) } else { self == old self }
  claim @used.count(item) == (old @used).count(item) + if result { 1 } else { 0 }

  if at is some(camp) and @use_from_cache(camp, item) { return true }
  if @packs[team].count(item) == 0 { return false }
  @packs[team].add(item, -1)
  @used.add(item, 1)
  true
}
