import ./weather { Sky }

// Red and Blue, at the first of three daily calls, on a known mountain where the sky never changes.
fn new_game(sky: Sky = :clear) -> Game {
  setup = Setup { seed: 1, schedule: Schedule { days: 10, calls: [6, 12, 18] } }
  var game = Game(setup, Stock { food: 50, fuel: 50, batteries: 20 }, ["Red", "Blue"])
  game.weather.spells = game.weather.spells.map(_ => sky)
  game.peak = Mountain {
    name: "Test Ri",
    altitudes: [5_000, 5_600, 6_200, 6_800, 7_400],
    terrain: [:glacier; 4],
    shadow: mountain.Shadow { from: 6_700, to: 6_900 },
  }

  for edit rope in game.ropes { rope.team = Team(game.peak) }
  game
}

// Puts Red at a camp, with an order to stay there and these batteries.
fn Game.put_red_at(edit self, camp: Camp, batteries: supplies.Count) {
  @repack(0, Stock { food: 4, fuel: 4, batteries })
  edit red = @ropes[0].team
  red.altitude = @peak.altitude(camp)
  red.body.adjusted_to = red.altitude
  red.order = team.Order { goal: camp, turn_around: 200, return_to: :base }
}

fn Game.open_links(self) -> List<Bool> { @ropes.map(rope => rope.link.is_open) }

test "the clock stops at each call, and teams at base camp talk for free in any weather" {
  var game = new_game(:storm)
  for hour in [12, 18, 30] {
    game.advance()
    expect game.now == hour and game.open_links() == [true, true]
  }

  expect game.supplies.used == Stock { food: 4, fuel: 4 }
}

test "a radio call costs each end a battery" {
  var game = new_game()
  game.put_red_at(:camp_1, batteries: 1)
  game.advance()
  expect game.open_links() == [true, true] and game.supplies.used.batteries == 2
  game.advance()
  expect game.open_links() == [false, true] and game.supplies.used.batteries == 3
}

test "a call is missed if either end isn't listening" {
  var game = new_game()
  game.put_red_at(:camp_1, batteries: 5)
  game.listen_at(each(Station.base, Station.team(0)), [18])
  game.advance()
  expect not game.ropes[0].link.is_open and game.ropes[0].team.missed_calls == 1
  game.advance()
  expect game.ropes[0].link.is_open and game.ropes[0].team.missed_calls == 0
}

test "a call is missed in a storm or in the radio shadow" {
  (sky, camp) = each((Sky.storm, mountain.Place.camp_1), (Sky.clear, mountain.Place.camp_3))
  var game = new_game(sky)
  game.put_red_at(camp, batteries: 5)
  game.advance()
  expect game.open_links() == [false, true]
}

test "a call is missed if base camp has no batteries left" {
  var game = new_game()
  game.repack(1, Stock { batteries: 15 })
  game.put_red_at(:camp_1, batteries: 5)
  game.advance()
  expect game.open_links() == [false, true]
}

test "a team that hears nothing follows its fallback, which it can no longer change" {
  var game = new_game()
  game.set_fallback(0, Fallback { after_missed_calls: 2, action: :return_to_base })
  game.put_red_at(:camp_1, batteries: 0)
  game.advance()
  expect game.set_fallback(0, Fallback {
    after_missed_calls: 9,
    action: :carry_on,
  }) fails :out_of_contact

  game.advance()
  expect game.camp_of(0) is some(:camp_1)
  game.advance()
  expect game.is_at_base(0)
}

test "supplies can't be reached from between camps" {
  var game = new_game()
  game.ropes[0].team.altitude = 5_001
  expect game.repack(0, Stock { food: 1 }) fails Refusal.not_in_camp
}

test "a radio can only be set to scheduled calls" {
  var game = new_game()
  expect game.listen_at(:base, [6, 7]) fails :not_a_call
}
