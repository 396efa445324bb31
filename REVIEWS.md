# Reviews

## 2027-01-08, at 2167951
One small bug, in the text report. Nothing that I tried broke a rule of SPEC.md, lost data or panicked.

### What I tried
All of it was against the built server.
- 400 random games, of 5,462 calls in all, with up to four teams, odd schedules, hazards, missed calls,
  orders and postponements. Orders and postponement lines matched a separate model. The report matched
  the situations and logbooks, and the supplies added up. None reached the top, so I also played a win.
- Bad and misspelled fields, odd names and messages, the 50 and 1,000 limits, a game with just one call,
  and wrong join codes.
- A stranger, a removed account whose name is used again, eight callers at once, a repeated idempotency
  key, and kills and restarts, also with a time limit running.
- test/largest.py (both reports in 0.3 s) and test/old_data.py.
- Filling servers of 48 and 100 MB with logbooks, waiting messages or idempotency keys. While one was
  full, a report or leaving could get 503, and leaving could get 507. Each recovered as players left.

The cases below use seed 7 and the default settings. A team that climbs packs 4 food, 5 fuel and 6
batteries, and is ordered at the first call to camp 1, returning to base.

### Bugs
**1. The text report lists an undelivered order as empty (minor).**
- Input: at the first call, Red sets `listen_at` to `[6]`. At 18:00, base camp sends
  `{"to":"Red","goal":"camp_1","turn_around":{"day":3,"hour":6},"return_to":"base"}`, and calls the
  expedition off. Then it gets `/report.txt`.
- Right answer: "Never delivered" says what Red missed, which is camp 1 until day 3, 06:00, then base
  camp. The JSON's `never_delivered` has that, and README.md says only that the text leaves out the
  beliefs that were right. A message or a postponement in the same list has its content.
- It gave: `day 1, 18:00, order from Base camp to Red: ""`. The reader has to find the order among base
  camp's earlier "Wrote to" lines.

### For the owner to decide
Each is documented or looks deliberate, but could hurt a player.
1. **A postponement that arrives too late vanishes.** Red is to turn around on day 2 at 12:00, has a
   fallback of `carry_on`, and misses two calls. Base camp sends `{"hours":24}` on day 1 at 18:00. When
   contact returns on day 2 at 18:00, it leaves `radio.waiting`, and neither logbook gets a line. It
   isn't under "Never delivered" either. A late order gets "Heard from Base camp, 12 h late". Should
   the logbooks say that it came too late? This goes with the open question in NOTES.md.
2. **One that can't arrive in time is still accepted.** Red is to turn around at 20:00, and misses the
   18:00 call. `{"hours":7}` gets 200 and is shown as waiting, though the next call is at 06:00, so it
   can never move anything. NOTES.md says that one "isn't sent to a team if base camp can tell that it
   would move nothing". Either that sentence or the behavior should change.
3. **One team's full queue stops the postponement for all.** With 50 messages waiting for Blue,
   `{"hours":7}` gets 409 `too_many_waiting`, and Red, which is in contact, keeps its time. The refusal
   doesn't name Blue.
4. **Postponing can move a turn-around into a known hazard, with no notice.** Red is to turn around at
   14:00, and everyone has been warned of avalanches above base from 19:00 until day 2, 03:00. Left
   alone, it's home at 16:00. After `{"hours":7}`, it's caught at 22:00. Without `to`, that can happen
   to one team while base camp is saving another.
5. **A team that won't stay up is still logged as postponed.** One that had come home exhausted, and one
   that was back from the summit, each got "Turn-around postponed to …".
6. **A small seed gives away the drawn hazards.** With seed 11, as in README.md's example, a leader
   found the seed by planning 12 expeditions. Calling off the last gave them a report with the real
   game's drawn hazards. README.md warns of this.
7. **An old game can keep a turn-around that never happened.** In test/saved/at_turn_around.tgz, the
   older version wrote "Turned around at the agreed time." before the call. After a postponement at
   that call, the logbook has it twice, against rule 8. test/old_data.py expects that.

### What README.md called proved
I read each sentence against its claims, and corrected these.
- "Nobody becomes a player after the start." The rule on stored data only stops a stranger from changing
  a started expedition. It would let a player's request seat someone else, or unseat the others.
- "A team stays in camp" for its warnings. It only doesn't set out upward, and can go down into danger.
- The order in force was said to have "any postponements that came after it". Late ones do nothing.
- No claim says that a game starts with the hazards, supplies or schedule that were planned, and the
  claims on postponing would hold if a request chose no team. Both are only tested.
- That the job which ends a call finds the time is up is checked at run time, and not proved.
