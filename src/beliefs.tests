import ./game/clock { Schedule }
import ./game/game { Setup }
import ./game/logbook { Log }
import ./game/supplies { Stock }

// No drawn game lasts long enough to reach the summit.
test "once a team has summited, the report says who knew" {
  var log = Log {}
  setup = Setup { seed: 1, schedule: Schedule { days: 2, calls: [6] } }
  play = Game(setup, Stock {}, ["Red", "Blue"], edit log)
  var truth = play.snapshot(), known = copy play.base_knowledge
  has_heard = each(false, true)
  truth.teams[1].team.has_summited = true
  known.teams[1].team.has_summited = has_heard

  expect compare(play, known, truth).filter(it => it.about.contains("summit")) == [
    Belief {
      about: "Blue's summit",
      believed: if has_heard { "reached" } else { "not reached" },
      as_of: Time { day: 1, hour: 6 },
      actual: "reached",
      was_right: has_heard,
    },
  ]
}
