// An hour on the mountain, in which the teams move, eat and may be caught.
part of game

fn Game.pass_hour(edit self, edit log: Log) {
  claim news.sees_all_on_the_way(old self, (old @ropes).map(rope => rope.team), self)
  claim adds_only_own_news(self, @now, old log, log)
  claim notes_new_catches(old self, self, old log, log)
  claim @now == old @now + 1 and caches_change_only_by_hand(old @supplies, self)
  claim every number in 0..@ropes.size {
    (before, after) = ((old @ropes)[number], @ropes[number])
    team.keeps_turn_around(before.team, after.team, @peak, old @now)
      and team.climbs_only_as_ordered(before.team, after.team, @peak)
      and team.follows_fallback(before.team, after.team, @peak)
      and team.heads_for_its_limit(
        before.team,
        after.team,
        @peak,
        @weather.at(old @now),
        old @now,
        before.knowledge.warnings,
      )
      and team.summits_only_at_the_top(before.team, after.team, @peak)
      and is_caught_just_in_danger(old self, before, after)
      and not after.link.is_open
      and after.knowledge.warnings == before.knowledge.warnings
  }

  claim shows_drops_and_meals(
    old self,
    @supplies,
    @ropes.map(rope => Int(rope.team.altitude)),
    @ropes.size,
  )
  claim if @now % 24 is 4 | 20 {
    every number in 0..@ropes.size { stock.goes_short_only_when_out(self, number) }
  }

  claim stock.gains_only_where_ordered(old self, @supplies)

  // Every team moves and unloads before any eats, so that a load that comes at mealtime feeds all.
  (sky, hour_ago) = (@weather.at(@now), @ropes.map(rope => rope.team))
  spec var altitudes: [Int] = []
  for number, edit rope in @ropes {
    invariant altitudes.size == number
    invariant every done in 0..number { altitudes[done] == @ropes[done].team.altitude }
    invariant stock.shows_drops(old self, @supplies, altitudes)
    invariant stock.gains_only_where_ordered(old self, @supplies)
    invariant stock.is_never_picked_up(old @supplies, @supplies)
    invariant @supplies.used == (old @supplies).used
    invariant every camp: Camp {
      @supplies.cache(camp) == (old @supplies).cache(camp)
        or any done in 0..number { @ropes[done].team.altitude == @peak.altitude(camp) }
    }

    invariant every next in number..@ropes.size {
      @supplies.packs[next] == (old @supplies).packs[next]
    }

    rope.link.set_open(false)
    rope.team.spend_hour(number, edit @supplies, @peak, sky, @now, rope.knowledge.warnings)

    // A team that's already on its way down doesn't turn around.
    rope.skips_turn_around_line = rope.team.altitude < hour_ago[number].altitude
    spec altitudes = altitudes + [rope.team.altitude]
  }

  spec moved = @ropes
  for number, edit rope in @ropes {
    invariant adds_only_own_news(self, @now + 1, old log, log)
    invariant every at in (old log).entries.size..log.entries.size {
      log.entries[at].0 is :team(done) and done < number
    }

    invariant every at, was in moved {
      (body, caught_by) = (@ropes[at].team.body, @ropes[at].caught_by)
      @ropes[at] == Rope { ..was, team: Team { ..was.team, body }, caught_by }
    }

    invariant every done in 0..number {
      is_caught_just_in_danger(old self, (old @ropes)[done], @ropes[done])
    }

    invariant notes_new_catches(old self, self, old log, log)
    invariant shows_drops_and_meals(old self, @supplies, altitudes, number)
    invariant caches_change_only_by_hand(old @supplies, self)
    invariant stock.gains_only_where_ordered(old self, @supplies)
    invariant stock.is_never_picked_up(old @supplies, @supplies)
    invariant stock.uses_only_meals(old @supplies, @supplies, number, @now, @now + 1)
    invariant if (@now + 1) % 24 is 4 | 20 {
      every done in 0..number { stock.goes_short_only_when_out(self, done) }
    }

    rope.team.eat_if_mealtime(number, edit @supplies, @peak, @now + 1)
    (start, end) = (hour_ago[number].altitude, rope.team.altitude)
    newly_caught_by = rope.suffer(@hazards.filter(it => it.catches(@peak, @now, start, end)))
    rope.note_hour(number, @now + 1, @schedule, @peak, hour_ago[number], newly_caught_by, edit log)
  }

  @now += 1
  @see_all_on_the_way(hour_ago)
  prove altitudes == @ropes.map(rope => Int(rope.team.altitude))
}
