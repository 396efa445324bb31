test "a load that arrives at mealtime feeds the team that's waiting, whichever joined first" {
  (waiter, carrier) = each((1, 0), (0, 1))
  var log = Log {}
  setup = Setup { seed: 11, schedule: Schedule { days: 3, calls: [5, 12, 20] } }
  var game = Game(setup, usual_supplies(3, 2), ["Red", "Blue"], edit log)
  to_camp_1 = Order { goal: :camp_1, turn_around: 53, return_to: :base }
  for number in 0..2 {
    game.set_fallback(number, Fallback { after_missed_calls: 9, action: :carry_on })
  }

  game.send_to_team(waiter, "", to_camp_1, edit log)
  _ = game.next_call()
  load = Stock { food: 6, fuel: 6 }
  game.repack(carrier, load)
  game.set_plan(carrier, Plan { drop: load })
  game.send_to_team(carrier, "", to_camp_1, edit log)

  evening = game.next_call()
  expect logbook_of(evening, carrier)[0] == logbook.Entry { at: 20, event: :reached(:camp_1) }
  expect not events_of(evening, :team(waiter)).has(:went_hungry)
  expect game.supplies.cache(:camp_1) == Stock { food: 4, fuel: 4 }
}

test "a late order is a turn-around if it arrives just at its time, and not if that has passed" {
  turn_around = each(17, 18)
  var game = new_game(), log = Log {}
  game.put_red_at(:camp_1, batteries: 5)
  game.listen_at(:team(0), [18])
  game.advance(edit log)
  game.order_red(:camp_1, turn_around)
  for _ in 0..2 { game.advance(edit log) }
  expect game.is_at_base(0)
  expect events_of(log, :team(0)).has(:turned_around) == (turn_around == 18)
}

test "a team that's still going down as a call begins doesn't turn around at that call's time" {
  var game = new_game(:storm)
  game.put_red_at(:camp_2, batteries: 0)
  game.order_red(:base, 12)
  _ = game.next_call()
  expect game.camp_of(0) is none
  expect not events_of(game.next_call(), :team(0)).has(:turned_around)
}

test "between calls, a turn-around is noted before that hour's short meal" {
  var game = new_game()
  game.repack(0, Stock { batteries: 3 })
  game.order_red(:camp_1, 20)
  for _ in 0..2 { _ = game.next_call() }
  expect events_of(game.next_call(), :team(0)) == [:turned_around, :went_hungry, :reached(:base)]
}

// What an onlooker makes of one team, by watching it hour by hour.
data Watch { went_down: Bool = false, turned_at: List<Int> = [] }

fn Watch.follow_to_next_call(edit self, take game: Game, number: TeamNumber) {
  var log = Log {}
  for hour in game.now..(game.schedule.call_after(game.now) else game.now) {
    team = copy game.ropes[number].team
    game.pass_hour(edit log)
    goes_down = game.ropes[number].team.altitude < team.altitude
    if team.order is some(order) and order.turn_around == hour {
      may_stay = mountain.camps.any(camp => {
        Int(camp) <= Int(order.return_to) and game.peak.altitude(camp) == team.altitude
      })

      expect may_stay or goes_down
      if not may_stay and not @went_down { @turned_at.push(hour) }
    }

    @went_down = goes_down
  }
}

test "a logbook has one line for each time that its team was seen to turn around, and no other" (
  seed: Seed,
  calls: List<(Briefing, Briefing)>,
) {
  var log = Log {}, watches = [Watch {}, Watch {}]
  var game = packed_game(seed, edit log)
  for (red, blue) in calls {
    if game.is_over() or game.now + 16 > game.schedule.last_call() { return }
    for number, briefing in [red, blue] { game.brief(number, briefing, edit log) }
    for number, edit watch in watches { watch.follow_to_next_call(game, number) }
    game.advance(edit log)

    for number, watch in watches {
      lines = logbook_of(log, number)
      expect lines.filter(it => it.event is :turned_around).map(it => Int(it.at)) == watch.turned_at

      // The report finds each call's lines by their times, so they have to be in order.
      expect lines.map(it => it.at).is_sorted()
      for at, line in lines {
        if line.event is :turned_around and game.schedule.is_call(line.at) {
          expect lines[at + 1..].all(later => later.at > line.at)
        }
      }
    }
  }
}

data Danger { above: Camp, warned: HoursAhead, notice: Few, length: HoursAhead }

fn Danger.hazard(self) -> Hazard {
  from = 2 * @warned + @notice
  Hazard { above: @above, warned: 2 * @warned, from, until: from + 2 * @length }
}

test "a hazard makes no difference to the teams until one hears of it, or is caught by it" (
  seed: Seed,
  secret: Danger,
  other: Danger,
  calls: List<(Briefing, Briefing)>,
) {
  var log = Log {}, plain_log = Log {}
  var game = packed_game(seed, edit log, [secret.hazard(), other.hazard()])
  var plain = packed_game(seed, edit plain_log, [other.hazard()])
  for (red, blue) in calls {
    is_known = (logbook_of(log, 0) + logbook_of(log, 1)).any(
      line => line.event is :warned(it) | :caught(it) and it == secret.hazard()
    )
    if is_known { return }

    expect game.ropes == plain.ropes and game.supplies == plain.supplies
    for number in 0..2 {
      expect logbook_of(log, number) == logbook_of(plain_log, number)
    }

    if game.is_over() or game.now + 16 > game.schedule.last_call() { return }

    // The teams stop listening in time to miss the warning, or few games would get far.
    is_near = game.schedule.call_after(game.now) is some(next) and next >= secret.hazard().warned
    for number, drawn in [red, blue] {
      briefing = Briefing { ..drawn, skips_next_call: drawn.skips_next_call or is_near }
      game.brief(number, briefing, edit log)
      plain.brief(number, briefing, edit plain_log)
    }

    game.advance(edit log)
    plain.advance(edit plain_log)
  }
}
