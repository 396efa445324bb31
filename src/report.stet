// The final report, which every player may read once the game is over.
import json { Json }
import server/http { Request, SignedIn }
import server/verbs { Verbs }
import ./beliefs { Belief }
import ./expedition { seat_at }
import ./game/clock { Time, time_of }
import ./game/game { Game, Outcome }
import ./game/supplies { Stock }
import ./game/weather { Sky }
import ./journal { Line, line_of }
import ./situation { MessageView, view_message }
import ./state { History, database }
import ./game/mountain

pub fn add_routes(edit router: http.Router<Text>) {
  router.read("GET /expeditions/:id/report", show)
}

data Leftover { place: Text, stock: Stock }
data Accounts { brought: Stock, used: Stock, left: List<Leftover> }

data PlayerAtCall {
  name: Text,
  logbook: List<Line>,  // since the call before
  unheard_messages: Int,
  beliefs: List<Belief>,
}

data Call { at: Time, sky: Sky, in_contact: List<Text>, players: List<PlayerAtCall> }

data Report is Json {
  mountain: Text,
  seed: Int,
  outcome: Outcome,
  summited: List<Text>,
  supplies: Accounts,
  never_delivered: List<MessageView>,
  calls: List<Call>,
}

fn accounts_of(game: Game) -> Accounts {
  stores = game.supplies
  var left = mountain.camps.map(camp => Leftover { place: camp.title, stock: stores.cache(camp) })
  for number, rope in game.ropes {
    left.push(Leftover { place: "{rope.name}'s pack", stock: stores.packs[number] })
  }

  Accounts { brought: stores.brought, used: stores.used, left }
}

fn calls_of(history: History) -> List<Call> {
  game = history.game
  var calls = List<Call>(), previous_call = -1
  for snapshot in history.snapshots {
    players = game.stations().map(station => {
      (mind, logbook) = (snapshot.minds[seat_at(station)], history.logbooks[seat_at(station)])
      from = logbook.partition_point(entry => entry.at <= previous_call)
      to = logbook.partition_point(entry => entry.at <= snapshot.at)
      PlayerAtCall {
        name: game.name_of(station),
        logbook: logbook[from..to].map(entry => line_of(game, entry)),
        unheard_messages: mind.unheard_messages,
        beliefs: beliefs.compare(game, mind.knowledge, snapshot),
      }
    })

    var in_contact = List<Text>()
    for number, rope in game.ropes {
      if snapshot.in_contact[number] { in_contact.push(rope.name) }
    }

    calls.push(Call {
      at: time_of(snapshot.at),
      sky: game.weather.at(snapshot.at),
      in_contact,
      players,
    })

    previous_call = snapshot.at
  }

  calls
}

fn report_of(history: History) -> Report {
  game = history.game
  Report {
    mountain: game.peak.name,
    seed: game.weather.seed,
    outcome: game.outcome(),
    summited: game.ropes.filter(rope => rope.team.has_summited).map(rope => rope.name),
    supplies: accounts_of(game),
    never_delivered: game.ropes.flat_map(
      rope => rope.link.waiting.map(it => view_message(game, it))
    ),
    calls: calls_of(history),
  }
}

fn show(caller: SignedIn<Text>, request: Request, id: Str) -> http.Response {
  body = database.read(request, state => {
    json.encode(report_of(state.history(state.seat(caller.id, id))))
  })

  http.json(200, body)
}
