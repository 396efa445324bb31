// The steps from one call to the next, in a form that the claim on Game.advance can name. To a
// proof, each is none if its step doesn't return.
part of game

data Story { game: Game, log: Log }

fn with_call_closed(story: Story) -> Story? {
  var next = copy story
  next.game.close_call(edit next.log)
  next
}

fn with_hour_passed(story: Story) -> Story? {
  var next = copy story
  next.game.pass_hour(edit next.log)
  next
}

fn with_call_opened(story: Story) -> Story? {
  if not story.game.schedule.is_call(story.game.now) { return none }
  var next = copy story
  next.game.open_call(edit next.log)
  next
}

spec fn hours_after_call(story: Story, hours: Int) -> Story? {
  if hours <= 0 { return with_call_closed(story) }
  earlier = hours_after_call(story, hours - 1) else return none
  with_hour_passed(earlier)
}

spec fn at_next_call(story: Story, hours: Int) -> Story? {
  arrived = hours_after_call(story, hours) else return none
  with_call_opened(arrived)
}
