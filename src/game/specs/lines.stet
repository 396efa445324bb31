// What each step of a game writes in the logbooks, as a Game's claims say it.
import ../clock { Hour }
import ../game { Game }
import ../hazard { Hazard }
import ../logbook { Entry, Log, warning_lines }
import ../radio { Message, Station, max_teams }
import ../rope { Rope, receipts }
import ./news { has_no_news }

// The message is handed over at once if the link is open, and otherwise waits. The sender notes it,
// unless it's a postponement that doesn't have to wait.
pub spec fn posts(
  message: Message,
  before: Rope,
  after: Rope,
  last_call: Hour,
  was: Log,
  log: Log,
) -> Bool {
  sent = was.entries + [(message.from, Entry { at: message.sent_at, event: :sent(message) })]
  queue = before.link.waiting + [message]
  if before.link.is_open {
    noted = if message.postpone_hours is none { sent } else { was.entries }
    after.link.waiting.is_empty()
      and log.entries == noted + receipts(before.team.order, queue, message.sent_at, last_call)
  } else {
    after.link.waiting == queue and log.entries == sent
  }
}

// A call that gets through hands over each waiting message once, in order. One that doesn't tells
// the two ends only that.
pub spec fn call_lines(
  before: Rope,
  number: Int,
  is_open: Bool,
  at: Hour,
  last_call: Hour,
) -> [(Station, Entry)] {
  if is_open {
    return receipts(before.team.order, before.link.waiting, at, last_call)
  }

  if not (0 <= number < max_teams) { return [] }
  team = Station.team(number)
  begins_fallback = before.team.missed_calls + 1 == before.team.fallback.after_missed_calls
  [(team, Entry { at, event: :heard_nothing(:base) })]
    + (if begins_fallback { [(team, Entry { at, event: :began_fallback })] } else { [] })
    + [(Station.base, Entry { at, event: :heard_nothing(team) })]
}

// The lines of a call at which the teams' links are as `open_links` says.
pub spec fn roll_call_lines(before: Game, open_links: [Bool]) -> [(Station, Entry)] {
  is_open = open_links.last() else return []
  number = open_links.size - 1
  rope = before.ropes.get(number) else return []
  roll_call_lines(before, open_links[..number])
    + call_lines(rope, number, is_open, before.now, before.schedule.last_call())
}

// The lines for the warnings that are new to base camp, and to each team whose link is open.
pub spec fn lines_for_warnings(
  before: Game,
  warnings: [Hazard],
  open_links: [Bool],
) -> [(Station, Entry)] {
  is_open = open_links.last()
    else return warning_lines(:base, before.now, warnings, before.base_knowledge.warnings)
  number = open_links.size - 1
  earlier = lines_for_warnings(before, warnings, open_links[..number])
  if not (is_open and number < max_teams and number < before.ropes.size) { return earlier }
  earlier
    + warning_lines(:team(number), before.now, warnings, before.ropes[number].knowledge.warnings)
}

pub proof fn same_lines_for_warnings(a: Game, b: Game, warnings: [Hazard], open_links: [Bool]) {
  require has_no_news(a, b), a.now == b.now
  claim lines_for_warnings(a, warnings, open_links) == lines_for_warnings(b, warnings, open_links)

  if open_links.size > 0 {
    same_lines_for_warnings(a, b, warnings, open_links[..open_links.size - 1])
  }
}

// Each line that was added is a team's own, and says something that's true of it at `now`.
pub spec fn adds_only_own_news(game: Game, now: Int, was: Log, log: Log) -> Bool {
  was.entries.is_prefix_of(log.entries) and every at in was.entries.size..log.entries.size {
    (owner, entry) = log.entries[at]
    owner is :team(number)
      and game.ropes.get(number) is some(rope)
      and entry.at == now
      and logbook.is_true_of(entry, rope.team, rope.caught_by, game.peak)
  }
}
