// Plays whole games with one team, to show that success depends on ferrying, on adjusting and,
// among hazards, on hearing the calls.
import ./clock { Schedule }
import ./game { Game, Outcome, Setup }
import ./hazard
import ./logbook { Log }
import ./mountain { Place }
import ./radio { ListenHours }
import ./supplies { Stock }
import ./team { Fallback, Order, Plan }

// Go to a place, perhaps leave the whole pack there, and stay for at least this many calls.
data Leg { to: Place, unloads: Bool = false, stay: Int = 0 }

const full_load = Stock { food: 4, fuel: 7, batteries: 2 }

fn ferry(from: Place, to: Place) -> List<Leg> { [Leg { to, unloads: true }, Leg { to: from }] }

// Takes as much of `wanted` as the camp has, leaving the rest of its pack there.
fn pack_up(edit play: Game, wanted: Stock) {
  camp = play.camp_of(0) else return
  (cache, pack) = (play.supplies.cache(camp), play.supplies.packs[0])
  play.repack(0, Stock {
    food: min(wanted.food, cache.food + pack.food),
    fuel: min(wanted.fuel, cache.fuel + pack.fuel),
    batteries: min(wanted.batteries, cache.batteries + pack.batteries),
  })
}

// The leader waits until the team is rested and its own forecast is fair.
fn is_good_to_climb(play: Game) -> Bool {
  soon = play.knowledge_of(:team(0)).forecast.filter(it => play.now <= it.from < play.now + 12)
  play.now % 24 == 6
    and play.ropes[0].team.body.fatigue < 350
    and not soon.any(it => it.sky is :storm)
}

// Base camp gives one order for the whole climb, and the leader takes it a leg at a time.
fn climb(seed: Int, legs: [Leg], hazards: Size, listen_at: ListenHours) -> Outcome {
  var log = Log {}
  schedule = Schedule { days: 24, calls: [6, 18] }
  setup = Setup { seed, schedule, hazards: hazard.draw(seed, schedule, hazards) }
  var play = Game(setup, game.usual_supplies(24, 1), ["Red"], edit log), done = 0, wait = 0
  order = Order { goal: :summit, turn_around: 24 * 22, return_to: :base }
  play.send_to_team(0, "", order, edit log)
  play.set_fallback(0, Fallback { after_missed_calls: 1, action: :carry_on })
  play.listen_at(:team(0), listen_at)
  play.set_plan(0, Plan { ceiling: :base })
  while not play.is_over() {
    if legs.get(done) is some(leg) and play.camp_of(0) == some(leg.to) {
      if leg.unloads { pack_up(edit play, Stock {}) }
      (done, wait) = (done + 1, leg.stay)
    }

    if wait > 0 {
      wait -= 1
    } else if legs.get(done) is some(next) and play.camp_of(0) is some(camp) {
      is_up = Int(next.to) > Int(camp)
      is_going = not is_up or is_good_to_climb(play)
      if is_up and is_going {
        pack_up(edit play, if next.to is :summit { Stock { food: 2, fuel: 2 } } else { full_load })
      }

      play.set_plan(0, Plan { ceiling: if is_going { next.to } else { camp } })
    }

    play.advance(edit log)
  }

  play.outcome()
}

const mountains = 40

fn wins(legs: [Leg], hazards: Size = 0, listen_at: ListenHours = [6]) -> Int {
  List
    .filled_by(mountains, seed => climb(seed, legs, hazards, listen_at))
    .count(outcome => outcome is :success)
}

const summit_push: List<Leg> = [Leg { to: :camp_3 }, Leg { to: :summit }]

fn careful_climb() -> List<Leg> {
  stock_camp_1 = ferry(:base, :camp_1) + ferry(:base, :camp_1) + ferry(:base, :camp_1)
  move_up = [Leg { to: :camp_1, unloads: true }] + ferry(:camp_1, :camp_2)
  stock_camp_1 + move_up + [Leg { to: :camp_2, stay: 2 }] + summit_push
}

test "a team that stocks its camps and sleeps at each wins on most mountains, but not on all" {
  expect mountains / 2 < wins(careful_climb()) < mountains
}

test "among drawn hazards, a team that listens wins far more often than one that doesn't" {
  (listening, deaf) = (wins(careful_climb(), 12), wins(careful_climb(), 12, listen_at: []))
  expect 2 * listening > 3 * deaf
}

test "a team that adjusts but ferries nothing never wins" {
  visit: List<Leg> = [Leg { to: :camp_1 }, Leg { to: :camp_2, stay: 1 }, Leg { to: :base }]
  approach: List<Leg> = [Leg { to: :camp_1 }, Leg { to: :camp_2 }]
  first_visit: List<Leg> = [Leg { to: :camp_1, stay: 3 }, Leg { to: :base }]
  expect wins(first_visit + visit + visit + visit + approach + summit_push) == 0
}

test "a team that goes straight for the summit never wins" {
  expect wins([Leg { to: :summit }]) == 0
}
