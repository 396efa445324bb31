fn Game.open_links(self) -> List<Bool> { @ropes.map(rope => rope.link.is_open) }

test "the clock stops at each call, and teams at base camp talk for free in any weather" {
  var game = new_game(:storm)
  for hour in [12, 18, 30] {
    _ = game.next_call()
    expect game.now == hour and game.open_links() == [true, true]
  }

  expect game.supplies.used == Stock { food: 4, fuel: 4 }
}

test "a radio call costs each end a battery" {
  var game = new_game()
  game.put_red_at(:camp_1, batteries: 1)
  _ = game.next_call()
  expect game.open_links() == [true, true] and game.supplies.used.batteries == 2
  _ = game.next_call()
  expect game.open_links() == [false, true] and game.supplies.used.batteries == 3
}

test "a call is missed if either end isn't listening" {
  var game = new_game()
  game.put_red_at(:camp_1, batteries: 5)
  game.listen_at(each(Station.base, Station.team(0)), [18])
  _ = game.next_call()
  expect not game.ropes[0].link.is_open and game.ropes[0].team.missed_calls == 1
  _ = game.next_call()
  expect game.ropes[0].link.is_open and game.ropes[0].team.missed_calls == 0
}

test "a call is missed in a storm or in the radio shadow" {
  (sky, camp) =
    each((weather.Sky.storm, mountain.Place.camp_1), (weather.Sky.clear, mountain.Place.camp_3))
  var game = new_game(sky)
  game.put_red_at(camp, batteries: 5)
  _ = game.next_call()
  expect game.open_links() == [false, true]
}

test "a call is missed if base camp has no batteries left" {
  var game = new_game()
  game.repack(1, Stock { batteries: 15 })
  game.put_red_at(:camp_1, batteries: 5)
  _ = game.next_call()
  expect game.open_links() == [false, true]
}

test "when two teams share a camp's last battery, the one that joined first gets the call" {
  var game = new_game()
  game.put_red_at(:camp_1, batteries: 1)
  game.repack(0, Stock {})
  game.ropes[1].team = game.ropes[0].team
  _ = game.next_call()
  expect game.open_links() == [true, false]
}

test "a team that hears nothing follows its fallback, which it can no longer change" {
  var game = new_game()
  game.set_fallback(0, Fallback { after_missed_calls: 2, action: :return_to_base })
  game.put_red_at(:camp_1, batteries: 0)
  _ = game.next_call()
  expect game.set_fallback(0, Fallback {
    after_missed_calls: 9,
    action: :carry_on,
  }) fails :out_of_contact

  _ = game.next_call()
  expect game.camp_of(0) is some(:camp_1)
  _ = game.next_call()
  expect game.is_at_base(0)
}

test "a radio can only be set to scheduled calls" {
  var game = new_game()
  expect game.listen_at(:base, [6, 7]) fails :not_a_call
}
