// The final report, which every player may read once the game is over.
import json { Json }
import unicode
import server/http { Request, SignedIn }
import server/verbs { Verbs }
import ./beliefs { Belief }
import ./expedition { seat_at }
import ./game/clock { Time, time_of }
import ./game/game { Game, Outcome }
import ./game/logbook { Entry, Event }
import ./game/supplies { Stock }
import ./game/weather { Sky }
import ./journal { Line, describe_contents, line_of }
import ./situation { MessageView, view_message }
import ./state { History, State, database }
import ./game/mountain { Camp }

pub fn add_routes(edit router: http.Router<Text>) {
  router.read("GET /expeditions/:id/report", show)
  router.read("GET /expeditions/:id/report.txt", show_text)
}

data Leftover { place: Text, stock: Stock }
data Accounts { brought: Stock, used: Stock, left: List<Leftover> }

data PlayerAtCall {
  name: Text,
  logbook: List<Line>,  // since the call before, in words alone
  unheard_messages: Int,
  beliefs: List<Belief>,
}

data Call { at: Time, sky: Sky, in_contact: List<Text>, players: List<PlayerAtCall> }

data TeamAtRisk { name: Text, heard: Time?, caught: Time? }
data HazardStory { above: Camp, warned: Time, from: Time, until: Time, teams: List<TeamAtRisk> }

pub data Report is Json {
  mountain: Text,
  seed: Int,
  outcome: Outcome,
  summited: List<Text>,
  supplies: Accounts,
  never_delivered: List<MessageView>,
  hazards: List<HazardStory>,
  calls: List<Call>,
}

fn accounts_of(game: Game) -> Accounts {
  stores = game.supplies
  var left = mountain.camps.map(camp => Leftover { place: camp.title, stock: stores.cache(camp) })
  for number, rope in game.ropes {
    left.push(Leftover { place: "{rope.name}'s pack", stock: stores.packs[number] })
  }

  Accounts { brought: stores.brought, used: stores.used, left }
}

fn first_noted(logbook: [Entry], event: Event) -> Time? {
  logbook.first_where(entry => entry.event == event).map(entry => time_of(entry.at))
}

// The teams' times are read from their logbooks, so that the two can't disagree.
fn hazards_of(history: History) -> List<HazardStory> {
  ropes = history.game.ropes
  history.game.hazards.map(it => HazardStory {
    above: it.above,
    warned: time_of(it.warned),
    from: time_of(it.from),
    until: time_of(it.until),
    teams: List.filled_by(ropes.size, number => {
      logbook = history.logbooks[seat_at(:team(number))]
      TeamAtRisk {
        name: ropes[number].name,
        heard: first_noted(logbook, :warned(it)),
        caught: first_noted(logbook, :caught(it)),
      }
    }),
  })
}

fn calls_of(history: History) -> List<Call> {
  (game, names) = (history.game, history.game.names())
  var calls = List<Call>(), previous_call = -1
  for snapshot in history.snapshots {
    players = game.stations().map(station => {
      (mind, logbook) = (snapshot.minds[seat_at(station)], history.logbooks[seat_at(station)])
      from = logbook.partition_point(entry => entry.at <= previous_call)
      to = logbook.partition_point(entry => entry.at <= snapshot.at)
      PlayerAtCall {
        name: names.of(station),
        logbook: logbook[from..to].map(entry => Line { ..line_of(names, entry), message: none }),
        unheard_messages: mind.unheard_messages,
        beliefs: beliefs.compare(game, mind.knowledge, snapshot),
      }
    })

    var in_contact = List<Text>()
    for number, rope in game.ropes {
      if snapshot.in_contact[number] { in_contact.push(rope.name) }
    }

    calls.push(Call {
      at: time_of(snapshot.at),
      sky: game.weather.at(snapshot.at),
      in_contact,
      players,
    })

    previous_call = snapshot.at
  }

  calls
}

// It names just the teams that reached the top. Its outcome says whether any did, and whether all
// came home well.
spec fn tells_how_it_ended(report: Report, game: Game) -> Bool {
  at_the_top = game.ropes.filter(rope => rope.team.has_summited)
  all_are_well = every rope in game.ropes {
    rope.team.altitude == game.peak.altitude(:base) and not rope.team.body.is_spent
  }

  report.summited == at_the_top.map(rope => rope.name)
    and (report.outcome is :success | :summit_at_a_cost) == (report.summited.size > 0)
    and (report.outcome is :success | :safe_retreat) == all_are_well
}

pub fn report_for(state: State, member: Str, id: Str) -> Report {
  claim if succeeds {
    state.row_of(id) is some(expedition)
      and expedition.game_if_started() is some(played)
      and tells_how_it_ended(result, played)
  }

  history = state.history(state.seat(member, id))
  (game, names) = (history.game, history.game.names())
  Report {
    mountain: game.peak.name,
    seed: game.weather.seed,
    outcome: game.outcome(),
    summited: game.ropes.filter(rope => rope.team.has_summited).map(rope => rope.name),
    supplies: accounts_of(game),
    never_delivered: game.ropes.flat_map(
      rope => rope.link.waiting.map(it => view_message(names, it))
    ),
    hazards: hazards_of(history),
    calls: calls_of(history),
  }
}

fn show(caller: SignedIn<Text>, request: Request, id: Str) -> http.Response {
  body = database.read(request, state => json.encode(report_for(state, caller.id, id)))
  http.json(200, body)
}

table verdict(outcome: Outcome) -> Str {
  :success          => "Success: the summit was reached, and everyone came home well."
  :summit_at_a_cost => "The summit was reached, but a team was exhausted or left on the mountain."
  :safe_retreat     => "No summit, but everyone came home well."
  :failure          => "No summit, and a team was exhausted or left on the mountain."
}

// The report for a person to read, which leaves out the beliefs that were right. A team's name is
// quoted wherever it stands alone, so that it can't pass for the report's own words.
fn Report.as_text(self) -> Text {
  var out = "{@mountain} (seed {@seed})\n{verdict(@outcome)}\n\nSupplies\n"
  totals = [
    Leftover { place: "brought", stock: @supplies.brought },
    Leftover { place: "used", stock: @supplies.used },
  ]

  add_table(edit out, (totals + @supplies.left).map(it => [it.place, it.stock.describe()]))
  for hazard in @hazards { add_hazard(edit out, hazard) }
  for call in @calls {
    in_contact = call.in_contact.map(name => json.quote(name))
    heard = if in_contact.is_empty() { "nobody" } else { in_contact.join(", ") }
    out.add("\n== {in_words(call.at)}, {call.sky.name}. In contact: {heard}\n")
    for seat, player in call.players {
      add_player(edit out, if seat == 0 { player.name } else { json.quote(player.name) }, player)
    }
  }

  if not @never_delivered.is_empty() { out.add("\nNever delivered\n") }
  for message in @never_delivered { add_undelivered(edit out, message) }
  out
}

fn add_hazard(edit out: Text, hazard: HazardStory) {
  period = "from {in_words(hazard.from)} until {in_words(hazard.until)}"
  out.add("\nAvalanches above {hazard.above.title} {period}, warned on {in_words(hazard.warned)}\n")
  add_table(edit out, hazard.teams.map(it => [
    json.quote(it.name),
    it.heard.map(at => "heard the warning on {in_words(at)}") else "never heard the warning",
    it.caught.map(at => "caught on {in_words(at)}") else "not caught",
  ]))
}

fn add_undelivered(edit out: Text, message: MessageView) {
  (kind, contents) = match message.kind {
    :just_words => ("message", describe_contents(message.kind, message.text))
    :order(_) => ("order", describe_contents(message.kind, message.text))
    :postponement(hours) => ("postponement", "{hours} h")
  }

  sent_at = in_words(message.sent_at)
  out.add("  {sent_at}, {kind} from {message.from} to {message.to}: {contents}\n")
}

fn in_words(time: Time) -> Text { clock.describe(time.to_hour()) }

fn add_player(edit out: Text, heading: Str, player: PlayerAtCall) {
  mistakes = player.beliefs.filter(belief => not belief.was_right)
  if player.logbook.is_empty() and mistakes.is_empty() and player.unheard_messages == 0 { return }
  out.add("{heading}\n")
  for line in player.logbook { out.add("  {line.at.hour.zero_pad(2)}:00 {line.text}\n") }
  if player.unheard_messages > 0 {
    out.add(
      "  Didn't know of {player.unheard_messages.with_noun("message", "messages")} waiting.\n"
    )
  }

  add_table(edit out, mistakes.map(it => [
    it.about,
    "believed: {it.believed}",
    "actual: {it.actual}",
  ]))
}

fn add_table(edit out: Text, rows: [List<Text>]) {
  for line in unicode.format_table(rows, []).lines() { out.add("  {line}\n") }
}

fn show_text(caller: SignedIn<Text>, request: Request, id: Str) -> http.Response {
  body = database.read(request, state => report_for(state, caller.id, id).as_text())
  http.text(200, body)
}
