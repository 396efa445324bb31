import ./clock { Time }

test "a forecast is right about the present, and never more than a step out" (
  seed: Seed,
  now: Time,
) {
  weather = generate(seed)
  forecast = weather.forecast(now.to_hour())
  expect forecast[0].sky == weather.at(now.to_hour())
  expect forecast.all(outlook => (Int(outlook.sky) - Int(weather.at(outlook.from))).abs() <= 1)
}

test "forecasts are sometimes wrong" {
  weather = generate(1)
  expect any hour in 0..40 {
    weather.forecast(hour).any(it => it.sky != weather.at(it.from))
  }
}

test "most of a season is fit to climb in, and some of it is storm" {
  var counts = [0; 4]
  for seed in 0..100 {
    for sky in generate(seed).spells { counts[Int(sky)] += 1 }
  }

  total = counts.sum()
  expect total / 20 < counts[Int(Sky.storm)] < total / 5
  expect counts[Int(Sky.clear)] + counts[Int(Sky.cloud)] > total * 6 / 10
}

test "a storm stops every call, and a clear sky stops none" (seed: Seed, now: Hour, team: u8) {
  weather = generate(seed)
  if weather.at(now) is :storm { expect not weather.carries_signal(now, team) }
  if weather.at(now) is :clear { expect weather.carries_signal(now, team) }
}

test "a little over half of the calls in snow get through, and nearly all in cloud" {
  (sky, low, high) = each((Sky.snow, 50, 60), (Sky.cloud, 92, 98))
  weather = Weather { seed: 1, spells: List.filled(spell_count, sky) }
  heard = List.filled_by(1_000, at => weather.carries_signal(at / 2, u8(at % 2))).count(it => it)
  expect low <= heard / 10 <= high
}
