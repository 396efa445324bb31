# Notes

## Open questions about the spec
- **What makes the clock move?** Here it stops at each scheduled call, and runs on to the next when
  every player is ready, or when the expedition's time limit for a call has passed, if it has one.
- **Who agrees a turn-around time?** Here base camp names it in an order, and it's agreed once the
  order has reached the team. The leader may always stay lower or go down sooner, but can't go
  higher than the order says, or stay up later.
- **Can teams call each other?** Not here. Every message is between base camp and one team.
- **What does a player believe?** Here it's the latest that they have seen or heard of each team,
  each camp and the weather, along with any notes that they wrote in their logbook.

## What must always hold
1. My team never acts on a message that it hasn't received.
2. A message gets through only at a scheduled call, when both ends are listening. Until then it
   waits, and it's never lost or delivered twice.
3. My team turns around at its agreed time, unless a new order has reached it.
4. If my team hears nothing, it follows its fallback plan.
5. Supplies are only where someone carried them, and what's left and what was used always add up to
   what was brought.
6. Until the expedition ends, I learn only what I could see or was told. Strangers learn nothing.
7. The final report shows what I believed at the time, beside what was really happening.
