// All that one player may know of a game. privacy.stet proves that nothing else reaches them.
import ../game { Game }
import ../radio { Station }

// The two games may differ in anything that isn't named here: where the other teams really are,
// what the camps really hold, what others know or have written, and the weather to come.
pub spec fn look_alike(a: Game, b: Game, station: Station) -> Bool {
  a.schedule == b.schedule
    and a.peak == b.peak
    and a.now == b.now
    and a.is_over() == b.is_over()
    and a.weather.at(a.now) == b.weather.at(b.now)
    and a.ropes.size == b.ropes.size
    and (every number in 0..a.ropes.size { a.ropes[number].name == b.ropes[number].name })
    and match station {
      :base => a.base_knowledge == b.base_knowledge
        and a.base_radio.hours == b.base_radio.hours
        and every number in 0..a.ropes.size { links_look_alike(a, b, number, station) }
      :team(number) => number < a.ropes.size
        and a.ropes[number].knowledge == b.ropes[number].knowledge
        and a.ropes[number].radio.hours == b.ropes[number].radio.hours
        and links_look_alike(a, b, number, station)
    }
}

// Each end of a link knows whether it's open, and which of its own messages are waiting.
spec fn links_look_alike(a: Game, b: Game, number: Int, end: Station) -> Bool {
  (one, other) = (a.ropes[number].link, b.ropes[number].link)
  one.is_open == other.is_open
    and one.waiting.filter(it => it.from == end) == other.waiting.filter(it => it.from == end)
}
