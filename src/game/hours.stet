// An hour on the mountain, in which the teams move, eat and may be caught.
part of game

fn Game.pass_hour(edit self, edit log: Log) {
  claim news.sees_all_on_the_way(old self, (old @ropes).map(rope => rope.team), self)
  claim adds_only_own_news(self, @now, old log, log)
  claim notes_new_catches(old self, self, old log, log)
  claim @now == old @now + 1
  claim every number in 0..@ropes.size {
    (before, after) = ((old @ropes)[number], @ropes[number])
    moves_by_the_rules(old self, before, after)
      and is_caught_just_in_danger(old self, before, after)
      and not after.link.is_open
      and after.knowledge.warnings == before.knowledge.warnings
  }

  claim shows_drops_and_meals(
    old self,
    @supplies,
    @ropes.map(rope => Int(rope.team.altitude)),
    @ropes.size,
  )
  claim if @now % 24 is 4 | 20 {
    every number in 0..@ropes.size { stock.goes_short_only_when_out(self, number) }
  }

  // Every team moves and unloads before any eats, so that a load that comes at mealtime feeds all.
  (sky, hour_ago) = (@weather.at(@now), @ropes.map(rope => rope.team))
  spec var altitudes: [Int] = []
  for number, edit rope in @ropes {
    invariant altitudes.size == number and have_moved(old self, self, altitudes)

    rope.link.set_open(false)
    rope.team.spend_hour(number, edit @supplies, @peak, sky, @now, rope.knowledge.warnings)

    // A team that's already on its way down doesn't turn around.
    rope.skips_turn_around_line = rope.team.altitude < hour_ago[number].altitude
    spec altitudes = altitudes + [rope.team.altitude]
  }

  spec moved = @ropes
  for number, edit rope in @ropes {
    invariant stay_put(moved, @ropes)
    invariant have_eaten(old self, self, altitudes, number)
    invariant have_noted_the_hour(old self, self, old log, log, number)

    rope.team.eat_if_mealtime(number, edit @supplies, @peak, @now + 1)
    (start, end) = (hour_ago[number].altitude, rope.team.altitude)
    newly_caught_by = rope.suffer(@hazards.filter(it => it.catches(@peak, @now, start, end)))
    rope.note_hour(number, @now + 1, @schedule, @peak, hour_ago[number], newly_caught_by, edit log)
  }

  @now += 1
  @see_all_on_the_way(hour_ago)
  prove altitudes == @ropes.map(rope => Int(rope.team.altitude))
}
