# Notes

## Open questions about the spec
None.

## What must always hold
### Messages and orders
1. My team never acts on a message that it hasn't received, or on a warning that no call brought it.
2. A message gets through only at a scheduled call, when both ends are listening. Until then it
   waits, and it's never lost or delivered twice.
3. An order goes to the team that I named.
4. My team turns around at its agreed time, unless a new order or a postponement has reached it.
   Neither a warning nor its fallback delays that.
5. If my team hears nothing, it follows its fallback plan, and no warning delays that.
6. Postponing never makes a turn-around earlier, or later than the last call, and changes nothing
   else in an order.

### On the mountain
7. Supplies are only where someone carried them, and what's left and what was used always add up to
   what was brought.
8. My team is caught exactly when it moves on a dangerous stretch.
9. My team sees every camp that it goes through.
10. Until the report, I learn only what I could see or was told, and so nothing of a hazard that hasn't
    reached me or caught my team. Strangers learn nothing.

### The logbook and the report
11. My logbook says that my team turned around at the agreed time exactly when it did, and says it once.
12. The report shows what I believed at the time, beside what was really happening. It tells the same
    story as my logbook, including when my team was caught.
13. The report names as summited the teams that reached the top, and no others. Both of its forms give
    the same outcome.
14. The report accounts for every postponement that waited, once: it moved the time, came too late,
    or was never delivered.

### The server
15. While a join code is set, nobody gets an account without it, and it never appears in a reply, the
    log or the saved data.
16. A call never runs out within `seconds_per_call` of one of my moves in it getting 507.

## Other rules that a player would notice
These are the ones that neither SPEC.md nor README.md gives.

### Signing up, joining and leaving
- While a join code is set, a sign-up whose body can't be read gets 403 `bad_code` too. A member who
  types the code into a name, a message or a note has it saved and shown like any other text.
- A member has one seat in an expedition.
- The characters that count as invisible in a team's name are Unicode's default-ignorable ones.
- If base camp leaves before the start, the expedition is canceled. A team whose leader leaves
  after the start goes on as it was set. Removing an account leaves all of its expeditions.
- What a player wrote stays in the others' report after they leave. An expedition is erased when its
  last player leaves.

### The clock
- Without `seconds_per_call`, a call waits for ever. With it, a player who hasn't answered keeps
  their settings. After the server has been down, only the overdue call is ended at once.
- After a move's 507, calls are timed afresh from about a second later. A move that gets one just as
  its call runs out holds the next call.
- Base camp sees who is ready, since it has to know whom to chase. That includes teams that are out
  of contact, and so it can tell who has left too. Leaders aren't shown the list.
- The game ends at its last call, when base camp calls it off or leaves, or at a call when every
  team is at base camp and either one has summited or all are exhausted.

### Calls and messages
- Teams don't call each other. Every message is between base camp and one team.
- A `to` ignores case and white space at its ends, but has to have the name's invisible characters
  and inner spacing, since those alone may tell two teams of a saved expedition apart. So an order to
  "Red" gets 400 if the team is "Red" followed by U+200B.
- In each expedition, a player may write 1,000 orders, messages and notes of 500 bytes, with no control
  characters but a newline. 50 may wait each way between base camp and one team.
- Listening costs a battery even if nothing is heard. Base camp spends one for all the teams, and
  none while they're all at base camp.
- Any scheduled call that doesn't get through counts as missed, even one that a team chose to skip.
- A fallback can be changed only during a call that got through, so base camp always knows it. When
  contact returns, a team on its fallback takes up its order again.

### Orders and turning around
- A turn-around time is agreed once its order has reached the team. The leader may stay lower or go
  down sooner, but can't go higher or stay up later.
- An order's turn-around time has to be after the present call, and no later than the last. If it
  has passed when the order arrives, the order still replaces the old one, and the team goes down.
- An order that gets through during a call takes back its leader's "ready".
- A team has "turned around at the agreed time" if it still holds the order as the hour that begins
  then is played, it's between camps or above `return_to`, and it didn't lose height in the hour
  before. So an order that arrives after its time gets no such line.
- That line is dated at the turn-around time. If that's a call's time, it's written once the call has
  ended, after the call's other lines, and not at all if the expedition ends there.

### Postponing
- A postponement applies to the order that the team holds when it arrives, after any that were
  waiting ahead of it. Both logbooks' lines are dated at that call.
- It isn't sent to a team, and gets no line, if it would move nothing were it to arrive at once, after
  what's waiting. Otherwise it's sent, even if no call can bring it in time.
- One that has to wait gets a "Wrote to" line in base camp's logbook, and counts toward the 50 that
  may wait. If one team has no room for it, the whole request gets 409 `too_many_waiting`.
- A `to` of null means every team.

### Climbing and supplies
- A team that's already between camps goes on in the dark, and a team goes down at any hour.
- A team climbs to the summit only once. It treats another order to go there as already carried out.
- Unless `supplies` is given, each team has food for two days more than the expedition lasts, and
  half as much fuel again. There are three batteries for each player for every two days.
- When teams at one camp want more than it has, for a meal or a call, the first to join wins.
  A drop that arrives just at mealtime is there for all of them.

### Seeing
- Base camp sees the teams that are there. Whoever sees a team also sees its order, plan and fallback,
  even if nobody is listening to the radio.
- What's seen in passing at a call's hour is as it was before that call. It counts as older than
  what someone saw by being there during the call, though both have the same `as_of`.

### Avalanches
- A listed hazard's times may be before the first call.
- Hazards may overlap, or be the same. Each has its own warning, logbook lines and place in the
  report. Those with the same `from` and stretch stay as they were listed, ahead of drawn ones.
- A call's warnings come after its messages and missed calls in a logbook. Being caught comes after
  the hour's other lines, apart from exhaustion.
- A team that's already exhausted can still be caught. One that's caught as it reaches a camp or the
  summit has still reached it, and at its ordered camp it still leaves its drop. The report's
  `caught` is the first time that the hazard caught it.

### The report
- A belief is the latest that a player saw or heard of a team, a camp or the weather. One about a
  warning has no `as_of`, and comes after the player's other beliefs.
- No forecast covers a six-hour spell that begins after the last scheduled call, so the report has
  no belief about one. A player who lacks a forecast because they missed calls gets "no forecast".
- The seed is shown only in the report, since it gives away the weather and the drawn hazards.
