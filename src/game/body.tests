fn rested(take body: Body, hours: Int, camp: Camp, altitude: Altitude) -> Body {
  for _ in 0..hours { body.spend_hour(:resting(camp), altitude, :clear, false, 0) }
  body
}

test "days at a camp adjust a team to it, and no higher" {
  body = rested(Body { adjusted_to: 5_000, fatigue: 300 }, 120, :camp_1, 5_600)
  expect body.adjusted_to == 5_600 and body.fatigue == 0
}

test "thin air outweighs rest from the heights that README.md gives" {
  (camp, height) =
    each((mountain.Place.camp_1, 730), (mountain.Place.camp_2, 664), (mountain.Place.camp_3, 576))

  body = Body { adjusted_to: 5_000, fatigue: 300 }
  expect rested(body, 1, camp, 5_000 + height).fatigue > 300
  expect rested(body, 1, camp, 5_000 + height - 1).fatigue == 300
}

test "sleeping far above its adjustment wears a team out, for good" {
  body = rested(Body { adjusted_to: 5_000 }, 24, :camp_3, 7_000)
  expect body.is_spent
  expect rested(body, 100, :base, 5_000) is Body { fatigue: 0, is_spent: true, .. }
}

test "a short meal tires a team, and it can't recover until it has a full one" {
  var body = Body { adjusted_to: 5_000 }
  body.eat(has_food: true, has_fuel: false)
  body = rested(body, 10, :base, 5_000)
  expect body.fatigue == 160
  body.eat(has_food: true, has_fuel: true)
  expect rested(body, 10, :base, 5_000).fatigue == 0
}

test "load, weather, fatigue and thin air each slow a climb, and a fast pace speeds it" {
  fresh = Body { adjusted_to: 6_000 }
  expect fresh.climb_rate(6_000, :glacier, :clear, :steady, 0) == 200
  expect fresh.climb_rate(6_000, :glacier, :clear, :steady, 30) == 140
  expect fresh.climb_rate(6_000, :glacier, :snow, :steady, 0) == 130
  expect Body { ..fresh, fatigue: 500 }.climb_rate(6_000, :glacier, :clear, :steady, 0) == 150
  expect fresh.climb_rate(6_600, :glacier, :clear, :steady, 0) == 160
  expect fresh.climb_rate(6_000, :glacier, :clear, :fast, 0) == 260
}
