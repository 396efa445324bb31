// What the players see for themselves, and what those in contact tell each other.
part of game

pub fn Game.knowledge_of(self, station: Station) -> read Knowledge {
  match station {
    :base => @base_knowledge
    :team(number) => @ropes[number].knowledge
  }
}

// As an hour ends, the players take in what they've passed in it, and what's around them.
fn Game.see_all_on_the_way(edit self, hour_ago: [Team]) {
  proved require hour_ago.size == @ropes.size, every rope in @ropes { not rope.link.is_open }
  claim identical(self, Game { ..old self, base_knowledge: @base_knowledge, ropes: @ropes })
  claim every number in 0..@ropes.size {
    @ropes[number] == Rope { ..(old @ropes)[number], knowledge: @ropes[number].knowledge }
  }

  claim news.sees_all_on_the_way(old self, hour_ago, self)

  for number in 0..@ropes.size {
    invariant every next in number..@ropes.size { @ropes[next] == (old @ropes)[next] }
    invariant every done in 0..number {
      (before, known) = ((old @ropes)[done], @ropes[done].knowledge)
      @ropes[done] == Rope { ..before, knowledge: known }
        and is_sound(known, @ropes.size, @now)
        and news.sees_in_passing(old self, hour_ago, done, before.knowledge, known)
    }

    @ropes[number].knowledge = @seen_in_passing(number, hour_ago)
  }

  @look_and_share()
}

// Returns a team's knowledge, brought up to date about any camp that it has just passed, the teams
// that are there, and any team that has just passed its own camp.
fn Game.seen_in_passing(self, own: TeamNumber, hour_ago: [Team]) -> Knowledge {
  proved require own < @ropes.size, hour_ago.size == @ropes.size
  claim is_sound(result, @ropes.size, @now)
  claim news.sees_in_passing(self, hour_ago, own, @ropes[own].knowledge, result)

  var known = copy @ropes[own].knowledge
  (start, here) = (hour_ago[own].altitude, @ropes[own].team.altitude)
  for number, rope in @ropes {
    there = rope.team.altitude
    if @peak.is_camp_between(there, start, here)
        or @peak.is_camp_between(here, hour_ago[number].altitude, there) {
      known.teams[number] = TeamSighting { ..@sighting_of(number), in_passing: true }
    }
  }

  for camp in mountain.camps {
    if @peak.is_camp_between(@peak.altitude(camp), start, here) {
      stock = @supplies.cache(camp)
      known.caches[Int(camp)] = CacheSighting { at: @now, stock, in_passing: true }
    }
  }

  known
}

// Every player looks around them. Then each team whose link is open tells base camp all that it
// knows, and hears all that base camp knows.
fn Game.look_and_share(edit self) {
  claim identical(self, Game { ..old self, base_knowledge: @base_knowledge, ropes: @ropes })
  claim every number in 0..@ropes.size {
    @ropes[number] == Rope { ..(old @ropes)[number], knowledge: @ropes[number].knowledge }
  }

  claim looks_and_shares(old self, self)

  var pooled = @seen_from(@peak.altitude(:base), @base_knowledge)
  for number in 0..@ropes.size {
    invariant is_sound(pooled, @ropes.size, @now) and pooled.forecast == @base_knowledge.forecast
    invariant pooled.warnings == @base_knowledge.warnings
    invariant pools_news(old self, old self, number, pooled)
    invariant every next in number..@ropes.size { @ropes[next] == (old @ropes)[next] }
    invariant every done in 0..number {
      before = (old @ropes)[done]
      @ropes[done] == Rope { ..before, knowledge: @ropes[done].knowledge }
        and is_sound(@ropes[done].knowledge, @ropes.size, @now)
        and sees_from(old self, before.team.altitude, before.knowledge, @ropes[done].knowledge)
    }

    altitude = @ropes[number].team.altitude
    @ropes[number].knowledge = @seen_from(altitude, copy @ropes[number].knowledge)
    if @ropes[number].link.is_open {
      pooled.learn_from(@ropes[number].knowledge)

      // What a team sees may have changed within the hour, and so not count as newer.
      pooled = @seen_from(altitude, pooled)
    }
  }

  for edit rope in @ropes {
    if rope.link.is_open { rope.knowledge = pooled }
  }

  @base_knowledge = pooled
}

// Returns `knowledge`, brought up to date about the teams and the cache at one spot.
fn Game.seen_from(self, altitude: Altitude, take knowledge: Knowledge) -> Knowledge {
  proved require is_sound(knowledge, @ropes.size, @now)
  claim is_sound(result, @ropes.size, @now) and sees_from(self, altitude, old knowledge, result)

  for number, rope in @ropes {
    if rope.team.altitude == altitude { knowledge.teams[number] = @sighting_of(number) }
  }

  if @peak.camp_at(altitude) is some(camp) {
    knowledge.caches[Int(camp)] = CacheSighting { at: @now, stock: @supplies.cache(camp) }
  }

  knowledge
}

fn Game.sighting_of(self, number: TeamNumber) -> TeamSighting {
  TeamSighting { at: @now, team: @ropes[number].team, pack: @supplies.packs[number] }
}
