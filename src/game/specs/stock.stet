// What an hour and a call do to the supplies, as a Game's claims say it.
import ../game { Game }
import ../mountain { Camp }
import ../rope { Rope }
import ../supplies { Item, Stock, Supplies }
import ../team { dropped, meal }

spec fn dropped_by(before: Game, number: Int, altitude: Int, item: Item) -> Int {
  rope = before.ropes.get(number) else return 0
  pack = before.supplies.packs.get(number) else return 0
  dropped(item, rope.team, pack, altitude, before.peak)
}

spec fn is_a_goal(game: Game, camp: Camp) -> Bool {
  any number in 0..game.ropes.size { game.ropes[number].team.order?.goal == some(camp) }
}

// What a camp holds once the teams that end the hour at `altitudes` have left their drops.
spec fn cache_with_drops(before: Game, altitudes: [Int], camp: Camp, item: Item) -> Int {
  claim result <= before.supplies.cache(camp).count(item) or is_a_goal(before, camp)
  claim result == before.supplies.cache(camp).count(item)
    or altitudes.has(before.peak.altitude(camp))

  altitude = altitudes.last() else return before.supplies.cache(camp).count(item)
  number = altitudes.size - 1
  held = cache_with_drops(before, altitudes[..number], camp, item)
  if altitude != before.peak.altitude(camp) { return held }
  held + dropped_by(before, number, altitude, item)
}

pub spec fn shows_drops(before: Game, after: Supplies, altitudes: [Int]) -> Bool {
  every item: Item {
    (every camp: Camp {
      after.cache(camp).count(item) == cache_with_drops(before, altitudes, camp, item)
    })
      and every number in 0..altitudes.size {
        after.packs.get(number) is some(pack)
          and pack.count(item) == pack_after_drop(before, number, altitudes[number], item)
      }
  }
}

spec fn pack_after_drop(before: Game, number: Int, altitude: Int, item: Item) -> Int {
  pack = before.supplies.packs.get(number) else return 0
  pack.count(item) - dropped_by(before, number, altitude, item)
}

// What a camp holds after every drop, and then the meals of the first `fed` teams.
spec fn cache_after_meals(before: Game, altitudes: [Int], fed: Int, camp: Camp, item: Item) -> Int {
  claim result <= before.supplies.cache(camp).count(item) or is_a_goal(before, camp)
  claim result == before.supplies.cache(camp).count(item)
    or altitudes.has(before.peak.altitude(camp))

  if fed <= 0 or fed > altitudes.size { return cache_with_drops(before, altitudes, camp, item) }
  (altitude, held) = (altitudes[fed - 1], cache_after_meals(before, altitudes, fed - 1, camp, item))
  if altitude != before.peak.altitude(camp) { return held }
  max(held - meal(item, altitude, before.peak, before.now + 1), 0)
}

// A team eats from its pack only what its camp lacks when its turn comes.
spec fn pack_after_meal(before: Game, altitudes: [Int], number: Int, item: Item) -> Int {
  altitude = altitudes.get(number) else return 0
  held = match mountain.camps.first_where(camp => before.peak.altitude(camp) == altitude) {
    some(camp) => cache_after_meals(before, altitudes, number, camp, item)
    none => 0
  }

  lacking = max(meal(item, altitude, before.peak, before.now + 1) - held, 0)
  max(pack_after_drop(before, number, altitude, item) - lacking, 0)
}

// `after` is just what's left when the teams that are now at `altitudes` have all left their drops,
// and the first `fed` of them have eaten.
pub spec fn shows_drops_and_meals(
  before: Game,
  after: Supplies,
  altitudes: [Int],
  fed: Int,
) -> Bool {
  every item: Item {
    (every camp: Camp {
      after.cache(camp).count(item) == cache_after_meals(before, altitudes, fed, camp, item)
    })
      and every number in 0..altitudes.size {
        after.packs.get(number) is some(pack)
          and pack.count(item)
            == if number < fed {
              pack_after_meal(before, altitudes, number, item)
            } else {
              pack_after_drop(before, number, altitudes[number], item)
            }
      }
  }
}

// A team that's hungry after a meal has no food left within reach, or no fuel.
pub spec fn goes_short_only_when_out(game: Game, number: Int) -> Bool {
  (team, pack) = (game.ropes[number].team, game.supplies.packs[number])
  cache = match game.peak.camp_at(team.altitude) {
    some(camp) => game.supplies.cache(camp)
    none => Stock {}
  }

  not team.body.is_hungry or cache.food + pack.food == 0 or cache.fuel + pack.fuel == 0
}

// How many mealtimes have come by this hour. They're at 04:00 and 20:00.
spec fn meals_by(hour: Int) -> Int { (hour + 20) / 24 + (hour + 4) / 24 }

// No more food and fuel were used than the teams eat between these hours, and nothing comes back.
// This doesn't use `meal`, so it would catch a mistake that the exact claims share with the code.
pub spec fn uses_only_meals(
  before: Supplies,
  after: Supplies,
  teams: Int,
  from: Int,
  to: Int,
) -> Bool {
  meals = teams * (meals_by(to) - meals_by(from))
  supplies.is_within(before.used, after.used)
    and after.used.food - before.used.food <= meals
    and after.used.fuel - before.used.fuel <= 2 * meals
}

// No pack has gained anything, and no camp has lost more than was used up. Each exact claim is
// about one step, while this holds from one call to the next, whatever steps are added.
pub spec fn is_never_picked_up(before: Supplies, after: Supplies) -> Bool {
  (every team in 0..before.packs.size {
    after.packs.get(team) is some(pack) and supplies.is_within(pack, before.packs[team])
  })
    and every camp: Camp {
      every item: Item {
        before.cache(camp).count(item) - after.cache(camp).count(item)
          <= after.used.count(item) - before.used.count(item)
      }
    }
}

// A camp has gained something only if a team held an order to go there. For one hour, this follows
// from `shows_drops_and_meals`. `Game.advance` claims it of all the hours between two calls.
pub spec fn gains_only_where_ordered(before: Game, after: Supplies) -> Bool {
  every camp: Camp {
    supplies.is_within(after.cache(camp), before.supplies.cache(camp)) or is_a_goal(before, camp)
  }
}

// Where the team's radio is, if it's on.
pub spec fn on_air_at(rope: Rope) -> Int? {
  if rope.radio.is_on { Int(rope.team.altitude) } else { none }
}

// One battery has gone for each radio that's on, from the camp where it is or else from its own
// team's pack, and nothing else was used. `on_air` has each team's `on_air_at`.
pub spec fn shows_batteries_spent(before: Supplies, after: Game, on_air: [Int?]) -> Bool {
  (stores, by_base) = (after.supplies, if after.base_radio.is_on { 1 } else { 0 })
  stores.used.food == before.used.food
    and stores.used.fuel == before.used.fuel
    and stores.used.batteries
      == before.used.batteries + by_base + on_air.count(at => at is not none)
    and (every number in 0..before.packs.size {
      may_lose = if number < on_air.size and on_air[number] is not none { 1 } else { 0 }
      stores.packs[number].batteries >= before.packs[number].batteries - may_lose
    })
    and every camp: Camp {
      by_teams = on_air.count(at => at == some(Int(after.peak.altitude(camp))))
      wanted = by_teams + if camp is :base { by_base } else { 0 }
      stores.cache(camp).batteries == max(before.cache(camp).batteries - wanted, 0)
    }
}
