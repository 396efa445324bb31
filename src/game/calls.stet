// The scheduled calls: who listens, what that costs, and whose call gets through.
part of game

// What a call does to one team. It gets through only if both ends listen, and then nothing is left
// waiting. Otherwise it counts as missed.
spec fn takes_call(
  before: Rope,
  after: Rope,
  base_radio: Radio,
  now: Hour,
  last_call: Hour,
) -> Bool {
  if after.link.is_open {
    base_radio.hours.has(now % 24)
      and before.radio.hours.has(now % 24)
      and after.link.waiting.is_empty()
      and after.team.order == order_after(before.team.order, before.link.waiting, now, last_call)
      and after.team.missed_calls == 0
  } else {
    hears_nothing(before, after) and after.team.missed_calls == before.team.missed_calls + 1
  }
}

// Each end that's listening spends a battery, whether or not it hears anything. A team at base camp
// needs none, since it can walk over.
fn Game.open_call(edit self, edit log: Log) {
  require @schedule.is_call(@now)
  claim every number in 0..@ropes.size {
    takes_call((old @ropes)[number], @ropes[number], @base_radio, @now, @schedule.last_call())
      and powers_radio(old self, self, number)
      and connects_when_it_should(self, number)
  }

  claim is_settled(self)
  claim looks_and_shares(old self, self) and @base_knowledge.forecast == @weather.forecast(@now)
  claim log.entries
    == (old log).entries
      + roll_call_lines(old self, @ropes.map(rope => rope.link.is_open))
      + lines_for_warnings(
        old self,
        @base_knowledge.warnings,
        @ropes.map(rope => rope.link.is_open),
      )
  claim net_has_due_warnings(self)
  claim powers_base_radio(old self, self)
  claim shows_batteries_spent(old @supplies, self, @ropes.map(rope => on_air_at(rope)))

  // That doesn't say where the food and fuel are, so these add that they stay put.
  claim supplies.only_shrinks(old @supplies, @supplies)
  claim caches_change_only_by_hand(old @supplies, self)

  @base_radio.is_on = @base_radio.listens_at(@now)
    and not @is_everyone_at_base()
    and @supplies.use_from_cache(:base, :battery)

  spec var on_air: [Int?] = []
  spec var open_links: [Bool] = []
  for number in 0..@ropes.size {
    invariant every done in 0..number {
      takes_call((old @ropes)[done], @ropes[done], @base_radio, @now, @schedule.last_call())
        and powers_radio(old self, self, done)
        and connects_when_it_should(self, done)
        and @ropes[done].team.altitude == (old @ropes)[done].team.altitude
    }

    invariant supplies.only_shrinks(old @supplies, @supplies)
    invariant open_links.size == number
    invariant every done in 0..number { open_links[done] == @ropes[done].link.is_open }
    invariant log.entries == (old log).entries + roll_call_lines(old self, open_links)
    invariant on_air.size == number
    invariant every done in 0..number { on_air[done] == on_air_at(@ropes[done]) }
    invariant shows_batteries_spent(old @supplies, self, on_air)

    invariant every next in number..@ropes.size { @ropes[next] == (old @ropes)[next] }
    invariant caches_change_only_by_hand(old @supplies, self)

    @call_team(number, edit log)
    spec open_links = open_links + [@ropes[number].link.is_open]
    spec on_air = on_air + [on_air_at(@ropes[number])]
  }

  warnings = @hazards.filter(it => it.is_announced(@now))
  @note_warnings(warnings, edit log)
  proof lines.same_lines_for_warnings(old self, self, warnings, open_links)
  prove open_links == @ropes.map(rope => rope.link.is_open)
  @base_knowledge.warnings = warnings
  @base_knowledge.forecast = @weather.forecast(@now)
  @look_and_share()
  prove open_links == @ropes.map(rope => rope.link.is_open)
  prove on_air == @ropes.map(rope => on_air_at(rope))
}

// Base camp and the teams that are in contact each note the warnings that are new to them.
fn Game.note_warnings(self, warnings: [Hazard], edit log: Log) {
  spec open_links = @ropes.map(rope => rope.link.is_open)
  claim log.entries == (old log).entries + lines_for_warnings(self, warnings, open_links)

  log.add_warnings(:base, @now, warnings, @base_knowledge.warnings)
  for number, rope in @ropes {
    if rope.link.is_open {
      log.add_warnings(:team(number), @now, warnings, rope.knowledge.warnings)
    }
  }
}

fn Game.call_team(edit self, number: TeamNumber, edit log: Log) {
  require @schedule.is_call(@now), number < @ropes.size
  claim takes_call((old @ropes)[number], @ropes[number], @base_radio, @now, @schedule.last_call())
  claim has_no_news(old self, self)
  claim log.entries
    == (old log).entries + call_lines(
      (old @ropes)[number],
      number,
      @ropes[number].link.is_open,
      @now,
      @schedule.last_call(),
    )
  claim powers_radio(old self, self, number) and connects_when_it_should(self, number)
  claim supplies.only_shrinks(old @supplies, @supplies)
  claim every other in 0..@ropes.size { other == number or @ropes[other] == (old @ropes)[other] }
  claim supplies.only_within_reach(old @supplies, @supplies, number, @camp_of(number))
  claim if @ropes[number].radio.is_on {
    supplies.uses_one(old @supplies, @supplies, number, @camp_of(number), :battery)
  } else {
    @supplies == old @supplies
  }

  @ropes[number].radio.is_on = @ropes[number].radio.listens_at(@now)
    and not @is_at_base(number)
    and @supplies.use_for(number, @camp_of(number), :battery)

  is_open = @can_talk(number)
  edit rope = @ropes[number]
  rope.link.set_open(is_open)
  if is_open {
    rope.team.missed_calls = 0
    rope.deliver(@now, @schedule.last_call(), edit log)
  } else {
    rope.miss_call(number, @now, edit log)
    log.add(:base, @now, :heard_nothing(:team(number)))
  }
}

fn Game.can_talk(self, number: TeamNumber) -> Bool {
  rope = @ropes[number]
  if not (@base_radio.listens_at(@now) and rope.radio.listens_at(@now)) { return false }
  if @is_at_base(number) { return true }
  @base_radio.is_on
    and rope.radio.is_on
    and not @peak.is_in_shadow(rope.team.altitude)
    and @weather.carries_signal(@now, u8(number))
}

// This takes effect at the next call.
pub fn Game.listen_at(edit self, station: Station, hours: ListenHours) {
  claim if hours.all(hour => @schedule.calls.has(hour)) {
    succeeds
  } else {
    fails Refusal.not_a_call
  }

  claim if succeeds { views.tunes_radio(old self, self, station, hours) }

  if not hours.all(hour => @schedule.calls.has(hour)) { fail Refusal.not_a_call }
  match station {
    :base => @base_radio.hours = hours
    :team(number) => @ropes[number].radio.hours = hours
  }
}

fn Game.close_call(self, edit log: Log) {
  claim log.snapshots == (old log).snapshots + [@snapshot()]
  claim adds_only_own_news(self, @now, old log, log)

  log.snapshots.push(@snapshot())
  for number, rope in @ropes { rope.note_turn_around(number, @peak, @now, edit log) }
}
