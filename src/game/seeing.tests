test "base camp's picture of a silent team goes stale, and a call brings it up to date" {
  var game = new_game()
  game.repack(0, Stock { food: 5, batteries: 1 })
  game.set_plan(0, Plan { drop: Stock { food: 3 } })
  game.listen_at(:team(0), [18])
  game.order_red(:camp_1, 60)
  _ = game.next_call()
  expect game.knowledge_of(:team(0)).cache(:camp_1).stock.food == 3
  for station in [Station.base, Station.team(1)] {
    known = game.knowledge_of(station)
    expect known.teams[0].at == 6 and known.teams[0].team.altitude == 5_000
    expect known.cache(:camp_1).stock.food == 0
  }

  _ = game.next_call()
  for station in [Station.base, Station.team(1)] {
    known = game.knowledge_of(station)
    expect known.teams[0].at == 18 and known.teams[0].team.altitude == 5_600
    expect known.cache(:camp_1).stock.food == 3
  }
}

test "what a team does during an open call is known at once, and otherwise isn't" {
  is_open = each(true, false)
  var game = new_game()
  game.put_red_at(:camp_1, batteries: if is_open { 1 } else { 0 })
  _ = game.next_call()
  game.repack(0, Stock {})
  expect game.knowledge_of(:team(1)).cache(:camp_1).stock.food == if is_open { 4 } else { 0 }
}

test "a team has only the forecast that it last heard" {
  var game = new_game()
  game.put_red_at(:camp_1, batteries: 0)
  _ = game.next_call()
  expect game.knowledge_of(:base).forecast[0].from == 12
  expect game.knowledge_of(:team(0)).forecast[0].from == 6
}

// What was seen in passing is left out, since that was just before the call.
test "what a player knows of a call was true at that call" (seed: Seed, moves: List<Move>) {
  play_out(seed, moves, (game, log) => {
    for snapshot in log.snapshots + [game.snapshot()] {
      for mind in snapshot.minds {
        for number, sighting in mind.knowledge.teams {
          expect sighting.at <= snapshot.at
          if sighting.at == snapshot.at and not sighting.in_passing {
            expect sighting == snapshot.teams[number]
          }
        }

        for number, sighting in mind.knowledge.caches {
          if sighting.at == snapshot.at and not sighting.in_passing {
            expect sighting.stock == snapshot.caches[number]
          }
        }
      }
    }
  })
}

// A plain model of what the players know. Each has a memory of every team, and then of every camp.
data Memory { at: Int, team: Team?, stock: Stock }

data Memories {
  of_players: List<List<(Int, Memory)>>,  // Of two memories, the later has the higher number.
  count: Int = 0,
}

fn memories_in(known: Knowledge) -> List<Memory> {
  known.teams.map(it => Memory { at: it.at, team: it.team, stock: it.pack })
    + known.caches.map(it => Memory { at: it.at, team: none, stock: it.stock })
}

fn Memories.see_team(edit self, game: Game, seat: Int, number: Int) {
  (team, stock) = (game.ropes[number].team, game.supplies.packs[number])
  @count += 1
  @of_players[seat][number] = (@count, Memory { at: game.now, team, stock })
}

fn Memories.see_spot(edit self, game: Game, seat: Int, altitude: Int) {
  for number, rope in game.ropes {
    if rope.team.altitude != altitude { continue }
    @see_team(game, seat, number)
    if seat > 0 { @see_team(game, number + 1, seat - 1) }
  }

  camp = game.peak.camp_at(altitude) else return
  @count += 1
  @of_players[seat][game.ropes.size + Int(camp)] =
    (@count, Memory { at: game.now, team: none, stock: game.supplies.cache(camp) })
}

// Everyone looks around, and those in contact talk. The game has to agree on what they then know.
fn Memories.share_and_compare(edit self, game: Game) {
  var in_contact: List<Int> = [0]
  @see_spot(game, 0, game.peak.altitude(:base))
  for number, rope in game.ropes {
    @see_spot(game, number + 1, rope.team.altitude)
    if rope.link.is_open { in_contact.push(number + 1) }
  }

  for thing in 0..@of_players[0].size {
    told = in_contact.map(seat => @of_players[seat][thing])
    latest = told.max_by(it => it.0) else panic("base camp is there")
    for seat in in_contact { @of_players[seat][thing] = latest }
  }

  for seat, station in game.stations() {
    expect memories_in(game.knowledge_of(station)) == @of_players[seat].map(it => it.1)
  }
}

// What one team does in an hour, and at the call after it, if there is one.
data Errand { goes_down: Bool, listens: Bool, keeps_food: Few }

// Three teams begin so many steps of 150 m above camp 1.
fn expect_true_memories(seed: Seed, steps_up: [Few; 3], hours: [[Errand; 3]; 4]) {
  var log = Log {}
  schedule = Schedule { days: 2, calls: [6, 7, 9, 10] }
  brought = Stock { food: 20, batteries: 20 }
  var game = Game(Setup { seed, schedule }, brought, ["Red", "Blue", "Green"], edit log)
  for number in 0..3 { game.repack(number, Stock { food: 4, batteries: 3 }) }
  var model = Memories {
    of_players: List.filled(4, memories_in(game.base_knowledge).map(it => (0, it))),
  }

  for number, edit rope in game.ropes {
    rope.team.altitude = game.peak.altitude(:camp_1) + 150 * steps_up[number]
    rope.team.order = Order { goal: :camp_1, turn_around: 30, return_to: :base }
  }

  for errands in hours {
    starts = game.ropes.map(rope => rope.team.altitude)
    for number, edit rope in game.ropes {
      rope.team.plan.ceiling = if errands[number].goes_down { :base } else { :camp_1 }
      rope.radio.hours = if errands[number].listens { schedule.calls } else { [] }
    }

    game.pass_hour(edit log)
    for number, rope in game.ropes {
      (start, end) = (starts[number], rope.team.altitude)
      for altitude in min(start, end) + 1..max(start, end) {
        if game.peak.camp_at(altitude) is not none { model.see_spot(game, number + 1, altitude) }
      }
    }

    model.share_and_compare(game)
    if not schedule.is_call(game.now) { continue }
    game.open_call(edit log)
    for number, errand in errands {
      game.repack(number, Stock {
        ..game.supplies.packs[number],
        food: errand.keeps_food,
      }) catch :not_in_camp | :not_in_stock {}
    }

    model.share_and_compare(game)
  }
}

test "players know just the latest that they've seen, in camp or on their way, or been told" (
  seed: Seed,
  steps_up: [Few; 3],
  hours: [[Errand; 3]; 4],
) {
  expect_true_memories(seed, steps_up, hours)
}

test "what a team saw in passing doesn't hide what was done in that camp during the call" {
  (stays, leaves) = (
    Errand { goes_down: false, listens: false, keeps_food: 0 },
    Errand { goes_down: true, listens: false, keeps_food: 0 },
  )

  // Red reports an empty camp at 07:00, as Blue unloads there. Blue then leaves, and calls later.
  calls = Errand { ..leaves, listens: true }
  hours = [[calls, stays, leaves], [leaves; 3], [calls; 3], [calls; 3]]
  expect_true_memories(7, [1, 0, 0], hours)
}
