fn two_teams() -> Supplies { Supplies(Stock { food: 20, fuel: 4, batteries: 1 }, 2) }

test "a load leaves one camp and arrives at another" {
  var supplies = two_teams()
  supplies.repack(1, :base, Stock { food: 10, fuel: 2 })
  supplies.unload(1, :camp_1, Stock { food: 8, fuel: 9 })
  expect supplies.cache(:base) == Stock { food: 10, fuel: 2, batteries: 1 }
  expect supplies.cache(:camp_1) == Stock { food: 8, fuel: 2 }
  expect supplies.packs == [Stock {}, Stock { food: 2 }]
}

test "a team can't pack what isn't there, or more than it can lift" {
  var supplies = two_teams()
  expect supplies.repack(0, :camp_1, Stock { food: 1 }) fails :not_in_stock
  expect supplies.repack(0, :base, Stock { fuel: 5 }) fails :not_in_stock
  expect supplies.repack(0, :base, Stock { food: 12, batteries: 1 }) fails :too_heavy
  expect supplies == two_teams()
  supplies.repack(0, :base, Stock { food: 12 })
}

test "a team uses the camp's stock before its own, and never another team's" {
  var supplies = two_teams()
  supplies.repack(0, :base, Stock { fuel: 3, batteries: 1 })
  expect supplies.use_for(0, :base, :fuel) and supplies.packs[0].fuel == 3
  expect supplies.use_for(0, :base, :fuel) and supplies.packs[0].fuel == 2
  expect not supplies.use_for(1, :base, :battery)
  expect not supplies.use_for(0, none, :food)
  expect supplies.used == Stock { fuel: 2 }
}
