// Upgrades a game that the first version saved. No newer game needs any of this.
part of game

// Works out each rope's `skips_turn_around_line`, by replaying the hours since the previous call,
// if there was one.
pub fn Game.upgrade(edit self, previous_call: Snapshot?) {
  @needs_upgrade = false
  previous = previous_call else return
  var teams = previous.teams.map(it => it.team)
  var stores = Supplies.laid_out(previous.caches, previous.teams.map(it => it.pack))
  for hour in previous.at..@now - 1 {
    // In such a game, each team ate before the next had moved.
    for number, edit it in teams {
      it.spend_hour(number, edit stores, @peak, @weather.at(hour), hour, warnings: [])
      it.eat_if_mealtime(number, edit stores, @peak, hour + 1)
    }
  }

  for number, edit rope in @ropes {
    (hour_ago, altitude) = (teams[number], rope.team.altitude)

    // Such a game noted these turn-arounds before the call, and they mustn't be noted again.
    is_noted = hour_ago.order is some(order)
      and order.turn_around == @now
      and altitude > @peak.altitude(order.return_to)

    rope.skips_turn_around_line = altitude < hour_ago.altitude or is_noted
  }
}
