# Reviews

## 2027-01-08, at 2167951
One small bug, in the text report. Nothing that I tried broke a rule of SPEC.md, lost data or panicked.

### What I tried
All of it was against the built server.
- 400 random games, of 5,462 calls in all, with up to four teams, odd schedules, hazards, missed calls,
  orders and postponements. Orders and postponement lines matched a separate model. The report matched
  the situations and logbooks, and the supplies added up. None reached the top, so I also played a win.
- Bad and misspelled fields, odd names and messages, the 50 and 1,000 limits, a game with just one call,
  and wrong join codes.
- A stranger, a removed account whose name is used again, eight callers at once, a repeated idempotency
  key, and kills and restarts, also with a time limit running.
- test/largest.py (both reports in 0.3 s) and test/old_data.py.
- Filling servers of 48 and 100 MB with logbooks, waiting messages or idempotency keys. While one was
  full, a report or leaving could get 503, and leaving could get 507. Each recovered as players left.

The cases below use seed 7 and the default settings. A team that climbs packs 4 food, 5 fuel and 6
batteries, and is ordered at the first call to camp 1, returning to base.

### Bugs
**1. The text report lists an undelivered order as empty (minor).**
- Input: at the first call, Red sets `listen_at` to `[6]`. At 18:00, base camp sends
  `{"to":"Red","goal":"camp_1","turn_around":{"day":3,"hour":6},"return_to":"base"}`, and calls the
  expedition off. Then it gets `/report.txt`.
- Right answer: "Never delivered" says what Red missed, which is camp 1 until day 3, 06:00, then base
  camp. The JSON's `never_delivered` has that, and README.md says only that the text leaves out the
  beliefs that were right. A message or a postponement in the same list has its content.
- It gave: `day 1, 18:00, order from Base camp to Red: ""`. The reader has to find the order among base
  camp's earlier "Wrote to" lines.

### For the owner to decide
Each is documented or looks deliberate, but could hurt a player.
1. **A postponement that arrives too late vanishes.** Red is to turn around on day 2 at 12:00, has a
   fallback of `carry_on`, and misses two calls. Base camp sends `{"hours":24}` on day 1 at 18:00. When
   contact returns on day 2 at 18:00, it leaves `radio.waiting`, and neither logbook gets a line. It
   isn't under "Never delivered" either. A late order gets "Heard from Base camp, 12 h late". Should
   the logbooks say that it came too late? This goes with the open question in NOTES.md.
2. **One that can't arrive in time is still accepted.** Red is to turn around at 20:00, and misses the
   18:00 call. `{"hours":7}` gets 200 and is shown as waiting, though the next call is at 06:00, so it
   can never move anything. NOTES.md says that one "isn't sent to a team if base camp can tell that it
   would move nothing". Either that sentence or the behavior should change.
3. **One team's full queue stops the postponement for all.** With 50 messages waiting for Blue,
   `{"hours":7}` gets 409 `too_many_waiting`, and Red, which is in contact, keeps its time. The refusal
   doesn't name Blue.
4. **Postponing can move a turn-around into a known hazard, with no notice.** Red is to turn around at
   14:00, and everyone has been warned of avalanches above base from 19:00 until day 2, 03:00. Left
   alone, it's home at 16:00. After `{"hours":7}`, it's caught at 22:00. Without `to`, that can happen
   to one team while base camp is saving another.
5. **A team that won't stay up is still logged as postponed.** One that had come home exhausted, and one
   that was back from the summit, each got "Turn-around postponed to …".
6. **A small seed gives away the drawn hazards.** With seed 11, as in README.md's example, a leader
   found the seed by planning 12 expeditions. Calling off the last gave them a report with the real
   game's drawn hazards. README.md warns of this.
7. **An old game can keep a turn-around that never happened.** In test/saved/at_turn_around.tgz, the
   older version wrote "Turned around at the agreed time." before the call. After a postponement at
   that call, the logbook has it twice, against rule 8. test/old_data.py expects that.

### What README.md called proved
I read each sentence against its claims, and corrected these.
- "Nobody becomes a player after the start." The rule on stored data only stops a stranger from changing
  a started expedition. It would let a player's request seat someone else, or unseat the others.
- "A team stays in camp" for its warnings. It only doesn't set out upward, and can go down into danger.
- The order in force was said to have "any postponements that came after it". Late ones do nothing.
- No claim says that a game starts with the hazards, supplies or schedule that were planned, and the
  claims on postponing would hold if a request chose no team. Both are only tested.
- That the job which ends a call finds the time is up is checked at run time, and not proved.

## 2027-01-08, a second review, at 6ff1a88
Two bugs: a timed game is played out while a full server refuses its moves, and some team names pass
for other lines of the text report. Nothing that I tried broke a rule of SPEC.md or panicked.

### What I tried
All of it was against the built server, where the first review hadn't looked.
- 120 games with up to six teams that ferry loads and climb high, with 4,330 calls, 192 summits, 57
  catches, 17 kills and all four outcomes. The endings, the drawn hazards' times, the warnings and
  `heard_by` followed the rules, and the report's beliefs and lines matched what the players were shown.
- 98 timed games at once, through five kills. Each gave the same report as the game played by hand.
- The limit of 100 expeditions, and a kill just after removing the account that ran 99 games.
- Odd JOIN_CODE settings, the code in a form or a query, and huge ids, invitations and logbook offsets.
- Data files that were cut short, changed, removed, linked or replaced in use, a file that couldn't
  grow, and two servers on one folder. Only halving the journal lost lines, and the log said it was torn.

The cases use seed 7, and the default settings unless they say otherwise. Teams pack and get their
orders at the first call, and return to base.

### Bugs
**1. A timed game goes on, and can be lost, while a full server refuses its moves.**
- Input: run with `STET_MEMORY=48M`. Plan a game with `seconds_per_call` of 60, and a hazard above
  base, warned at 12:00, from 19:00 until day 2, 03:00. Red packs 4 food, 5 fuel and 6 batteries, and is
  ordered to camp 1 until 20:00. Seven other members fill the memory with 500-byte messages in their own
  games, and go on sending after the first 507. (Send about 15,000 before planning, so that it fills
  during the first call.) All through the 18:00 call, with Red in contact, base camp sends `{"hours":7}`.
- Right answer: calls don't keep running out while the server refuses the players' moves. No rule says
  so in those words. But README.md warns only that moves get 507 until players leave, and NOTES.md lets
  downtime cost just one call, however long it lasts. A call that has ended can't be played again.
- It gave: 507 to all 294 tries, and then ended the call on time. Red turned around at 20:00 and was
  caught at 21:00, and the report says `failure`. It isn't only one call: in a game with 5 seconds a
  call, 12 in a row ended while every order got 507.

**2. Some team names still pass for other lines of the text report (minor).**
- Input: teams join as `"No summit, but everyone came home well."` and `"Base camp\u2800"`, which ends
  in a blank Braille cell. The first packs as above, and is ordered to camp 1 until day 5, 06:00. The
  second writes the note "My mistake." Base camp calls off at 18:00, and gets `/report.txt`.
- Right answer: both headings are quoted. NOTES.md says "The text report quotes a name that could pass
  for one of its other lines."
- It gave: neither is quoted. The game is a `failure`, but the report also has the verdict of a safe
  retreat, word for word on a line of its own. The leader's note is under a heading that reads as
  "Base camp". `"Supplies"` and `"Never delivered\u2800"` aren't quoted either. And if the only team is
  named `nobody`, a call says `In contact: nobody` whether it got through or not.

### For the owner to decide
1. **A team that goes down through a camp sees nothing there, and isn't seen.** Red packs 1 food and
   1 fuel, and is ordered to camp 2 until 15:00. Blue packs 4 food and 5 fuel, and drops them at camp 1,
   where it stays from 12:00. Red comes down through that camp after 15:00, and is home at 18:00. The
   report then marks Red and base camp wrong for believing that Blue is at base camp and camp 1 is empty.
   NOTES.md says that teams at the same spot see each other, but that holds only on the hour.
2. **The report leaves out the leaders' choices.** It has no ceiling or listening hours, and says
   "Switched to the fallback plan." without saying which. A call that a leader chose to skip gets the
   same "Heard nothing" as one lost for lack of a battery. Should a debrief show those?
3. **A listed hazard can fall wholly between two calls.** One above base, warned at 07:00, from 09:00
   until 17:00, is accepted, and catches a team on its way to camp 1 at 10:00. The report says "warned on
   day 1, 07:00" and "never heard the warning", though not even base camp could have heard it.
4. **Changing the pace lifts the ceiling.** After `{"ceiling":"camp_1"}`, a plan of `{"pace":"fast"}`
   puts the ceiling back to the summit, so a team that was resting may climb. README.md says so.
5. **Leaving can't be undone.** After the start, a leader who leaves gets 409 `started` from the
   invitation, so they can't take their team back, or read its report.
