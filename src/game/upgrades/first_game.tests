// The game as it's read if the first version saved it.
fn Game.as_saved_by_old_version(self) -> Game {
  ropes = @ropes.map(rope => Rope { ..rope, skips_turn_around_line: false })
  Game { ..self, ropes, needs_upgrade: true }
}

test "an upgrade finds which teams were going down, unless the old version has noted a turn-around" (
  seed: Seed,
  calls: List<(Briefing, Briefing)>,
) {
  var log = Log {}
  var game = packed_game(seed, edit log)
  for (red, blue) in calls {
    if game.is_over() or game.now + 16 > game.schedule.last_call() { return }
    for number, briefing in [red, blue] { game.brief(number, briefing, edit log) }
    orders = game.ropes.map(rope => rope.team.order)
    game.advance(edit log)

    var upgraded = game.as_saved_by_old_version(), expected = copy game
    upgraded.upgrade(log.snapshots.last())
    for number, edit rope in expected.ropes {
      order = orders[number] else continue
      if order.turn_around == game.now
          and rope.team.altitude > game.peak.altitude(order.return_to) {
        rope.skips_turn_around_line = true
      }
    }

    expect upgraded == expected
  }
}

test "a game that the old version saved at the turn-around time ends up with one line" {
  // That version had written the line by now only for a team above its `return_to`.
  (return_to, was_written) = each((mountain.Place.base, true), (mountain.Place.camp_2, false))
  var game = new_game(), before = Log {}
  game.order_red(:camp_2, 12, return_to)
  game.advance(edit before)

  var saved = game.as_saved_by_old_version()
  saved.upgrade(before.snapshots.last())
  expect events_of(saved.next_call(), :team(0)).has(:turned_around) == not was_written
}
