test "every seed gives a high mountain with a radio shadow above camp 1" (seed: Seed) {
  peak = generate(seed)
  expect 6_800 <= peak.altitude(:summit) <= 8_000
  expect peak.altitude(:camp_1) < peak.shadow.from < peak.shadow.to <= peak.altitude(:summit)
}

test "a seed always gives the same mountain, and other seeds give others" {
  expect generate(7) == generate(7)
  expect generate(7) != generate(8)
}

test "a position is named by its camp" {
  peak = Mountain { ..generate(1), altitudes: [5_000, 5_600, 6_200, 6_800, 7_400] }
  expect peak.describe(5_000) == "base camp"
  expect peak.describe(6_199) == "6199 m, above camp 1"
  expect peak.describe(6_200) == "camp 2"
  expect peak.describe(7_400) == "the summit"
  expect peak.camp_at(7_400) is none and peak.camp_below(7_400) == :camp_3
}
