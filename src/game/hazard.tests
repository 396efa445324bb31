import ./clock { CallHours }

type LongSeason = Int where 4 <= it <= 30

test "drawn hazards fall between the first and last calls" (
  seed: Seed,
  days: LongSeason,
  calls: CallHours,
) {
  drawn = draw(seed, Schedule { days, calls }, 12)
  expect drawn.size == 12
  for it in drawn {
    expect calls[0] <= it.warned and it.until <= 24 * (days - 1) + calls[calls.size - 1]
  }
}

test "hazards are drawn on every stretch, with 24 to 36 hours' warning, for 12 to 24 hours" {
  schedule = Schedule { days: 4, calls: [6] }
  drawn = List.filled_by(50, seed => draw(seed, schedule, 12)).flat_map(it => it)
  expect Set.of(drawn.map(it => Int(it.above))).size == 4
  expect Set.of(drawn.map(it => it.from - it.warned)) == Set.of(List.filled_by(13, at => 24 + at))
  expect Set.of(drawn.map(it => it.until - it.from)) == Set.of(List.filled_by(13, at => 12 + at))
  expect drawn.any(it => it.warned == 6) and drawn.any(it => it.until == 78)
}
