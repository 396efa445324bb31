const test_peak = Mountain {
  ..mountain.generate(1),
  altitudes: [5_000, 5_600, 6_200, 6_800, 7_400],
  terrain: [:glacier; 4],
}

// A team that's used to any altitude, and so gains about 200 m an hour.
fn strong_team(altitude: Altitude, goal: Place, turn_around: Hour, return_to: Camp) -> Team {
  Team {
    altitude,
    body: Body { adjusted_to: 7_400 },
    order: Order { goal, turn_around, return_to },
  }
}

// Returns its altitude at the end of each hour.
fn track(
  take team: Team,
  from: Hour,
  hours: Int,
  sky: Sky = :clear,
  warnings: [Hazard] = [],
) -> List<Int> {
  var stores = Supplies(Stock {}, 1), altitudes = List<Int>()
  for now in from..from + hours {
    team.spend_hour(0, edit stores, test_peak, sky, now, warnings)
    team.eat_if_mealtime(0, edit stores, test_peak, now + 1)
    altitudes.push(team.altitude)
  }

  altitudes
}

test "a team with no order stays at base camp" {
  expect track(Team(test_peak), 6, 3) == [5_000, 5_000, 5_000]
}

test "a team climbs to its goal, waits there, and goes down at its time" {
  expect track(strong_team(5_000, :camp_1, 11, :base), 6, 8)
    == [5_200, 5_400, 5_598, 5_600, 5_600, 5_200, 5_000, 5_000]
}

test "a team turns around at its time, even two meters short of its goal" {
  expect track(strong_team(5_000, :camp_1, 9, :camp_1), 6, 5) == [5_200, 5_400, 5_598, 5_198, 5_000]
}

test "a team turns around at night and in a storm" {
  expect track(strong_team(6_200, :camp_2, 23, :camp_1), 22, 3, :storm) == [6_200, 6_020, 5_840]
}

test "a team comes straight down from the summit" {
  expect track(strong_team(7_300, :summit, 20, :camp_3), 6, 4) == [7_400, 7_000, 6_800, 6_800]
}

test "a team leaves camp only by day, and a storm drives it back to the camp below" {
  expect track(strong_team(5_000, :camp_1, 99, :base), 14, 2) == [5_000, 5_000]
  expect track(strong_team(5_700, :camp_2, 99, :base), 6, 2, :storm) == [5_600, 5_600]
}

test "a leader's ceiling, or exhaustion, brings a team down before its time" {
  var team = strong_team(6_200, :summit, 99, :camp_2)
  team.plan.ceiling = :camp_1
  expect track(team, 6, 3) == [5_800, 5_600, 5_600]
  team.body.is_spent = true
  expect track(team, 6, 7).last() == 5_000
}

test "each fallback applies once enough calls were missed" {
  (action, ends_at) = each(
    (FallbackAction.carry_on, 6_800),
    (FallbackAction.wait_in_camp, 6_200),
    (FallbackAction.turn_back, 5_600),
    (FallbackAction.return_to_base, 5_000),
  )

  var team = strong_team(6_300, :camp_3, 99, :camp_1)
  team.fallback = Fallback { after_missed_calls: 2, action }
  expect track(Team { ..team, missed_calls: 1 }, 6, 6).last() == 6_800
  expect track(Team { ..team, missed_calls: 2 }, 6, 6).last() == ends_at
}

test "a team that has to turn back between camps goes down, even below its return_to" {
  team = Team { ..strong_team(5_900, :camp_3, 99, :camp_2), missed_calls: 2 }
  expect track(team, 6, 2) == [5_600, 5_600]
}

test "a team leaves its drop at its goal, and not at a camp on the way" {
  var team = strong_team(5_000, :camp_2, 99, :base), stores = Supplies(Stock { food: 5 }, 1)
  stores.repack(0, :base, Stock { food: 5 })
  team.plan.drop = Stock { food: 3 }
  for now in 5..15 { team.spend_hour(0, edit stores, test_peak, :clear, now, []) }
  expect stores.caches.map(it => it.food) == [0, 0, 3, 0]
  expect stores.packs[0].food == 2 and team.plan.drop == Stock {}
}

test "a meal takes one food, and one fuel, or two above camp 1" {
  (altitude, camp, fuel) = each((5_600, Place.camp_1, 1), (6_200, Place.camp_2, 2))
  var team = strong_team(altitude, camp, 99, :base)
  var stores = Supplies(Stock { food: 5, fuel: 5 }, 1)
  stores.repack(0, :base, stores.brought)
  team.eat_if_mealtime(0, edit stores, test_peak, 20)
  expect stores.used == Stock { food: 1, fuel } and not team.body.is_hungry
}

fn warning(above: Camp, from: Hour, until: Hour) -> Hazard {
  Hazard { above, warned: 0, from, until }
}

test "a warned team doesn't set out from 12 hours before the danger until it ends" {
  team = strong_team(5_000, :camp_1, 99, :base)
  expect track(team, 6, 2, warnings: [warning(:base, 18, 20)]) == [5_000, 5_000]
  expect track(team, 6, 2, warnings: [warning(:base, 19, 20)]) == [5_200, 5_400]
  expect track(team, 6, 3, warnings: [warning(:base, 5, 8)]) == [5_000, 5_000, 5_200]
}

test "a warned team goes on along its stretch, and stops at the camp below the next danger" {
  warnings = [warning(:base, 0, 99), warning(:camp_1, 0, 99)]
  expect track(strong_team(5_300, :camp_2, 99, :base), 6, 3, :clear, warnings)
    == [5_500, 5_600, 5_600]
}

test "a warning holds up no descent" {
  up = strong_team(6_200, :camp_3, 99, :base)
  team = each(
    strong_team(6_200, :camp_3, 6, :base),
    Team { ..up, missed_calls: 2 },
    Team { ..up, plan: Plan { ceiling: :base } },
  )

  everywhere = mountain.camps.map(camp => warning(camp, 0, 99))
  expect track(team, 6, 3, :clear, everywhere) == [5_800, 5_400, 5_000]
}

test "an order can be postponed until its time has passed, and as far as the last call" {
  for (time, moved_to) in [(17, none), (18, some(25)), (35, some(42)), (41, some(42)), (42, none)] {
    order = Order { goal: :camp_2, turn_around: time, return_to: :camp_1 }
    expect order.postponed(7, now: 18, last_call: 42)
      == moved_to.map(it => Order { goal: :camp_2, turn_around: it, return_to: :camp_1 })
  }
}
