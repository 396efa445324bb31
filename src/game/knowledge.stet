// What one player has seen or been told. It can be out of date, but it was true at the time, apart
// from the forecast.
import ./clock { Hour }
import ./hazard { Hazard }
import ./mountain { Camp }
import ./supplies { Stock }
import ./team { Team }
import ./weather { Outlook }

pub data TeamSighting { at: Hour, team: Team, pack: Stock, in_passing: Bool = false }
pub data CacheSighting { at: Hour, stock: Stock, in_passing: Bool = false }

// What's seen in passing is seen just as the hour ends. If a call follows, those who are still on
// the spot see what it changes, so their sighting of that hour is the newer.
fn recency_of(at: Hour, in_passing: Bool) -> Int {
  2 * at + if in_passing { 0 } else { 1 }
}

pub fn TeamSighting.recency(self) -> Int { recency_of(@at, @in_passing) }
pub fn CacheSighting.recency(self) -> Int { recency_of(@at, @in_passing) }

pub data Knowledge {
  teams: List<TeamSighting>,
  caches: List<CacheSighting>,  // at each Camp
  forecast: List<Outlook>,
  // Those that base camp had when this player was last in contact. They aren't part of a Team,
  // since whoever meets a team sees all of that.
  warnings: List<Hazard> = [],
}

pub fn Knowledge.cache(self, camp: Camp) -> CacheSighting { @caches[Int(camp)] }

// The part of the forecast that the player is shown, which runs from `now` to the last call.
pub fn Knowledge.shown_forecast(self, now: Hour, last_call: Hour) -> List<Outlook> {
  @forecast.filter(it => now < it.from + weather.spell_hours and it.from <= last_call)
}

// Takes whichever of another player's sightings are newer.
pub fn Knowledge.learn_from(edit self, other: Knowledge) {
  require other.teams.size == @teams.size, other.caches.size == @caches.size
  claim @forecast == old @forecast
  claim @teams.size == other.teams.size and every number in 0..@teams.size {
    (mine, theirs) = ((old @teams)[number], other.teams[number])
    @teams[number] == if theirs.recency() > mine.recency() { theirs } else { mine }
  }

  claim @caches.size == other.caches.size and every number in 0..@caches.size {
    (mine, theirs) = ((old @caches)[number], other.caches[number])
    @caches[number] == if theirs.recency() > mine.recency() { theirs } else { mine }
  }

  for number, edit sighting in @teams {
    if other.teams[number].recency() > sighting.recency() { sighting = other.teams[number] }
  }

  for number, edit sighting in @caches {
    if other.caches[number].recency() > sighting.recency() { sighting = other.caches[number] }
  }
}

pub data Mind { knowledge: Knowledge, unheard_messages: Int }

// What was true as a call ended, and what each player made of it.
pub data Snapshot {
  at: Hour,
  teams: List<TeamSighting>,
  caches: List<Stock>,
  in_contact: List<Bool>,  // for each team
  minds: List<Mind>,       // for base camp, and then each team
}
