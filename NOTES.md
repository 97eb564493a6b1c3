# Notes

## Open questions
None.

## Rules that must always hold
1. No work goes missing: work charged equals work paid, forgiven at a cycle's end or still owed, in
   whole units.
2. No producer is asked to help while background credit remains.
3. Consumption that would cross the hard limit is always refused, and nothing else is.
4. A producer is charged in proportion to what it consumes, and never for what another consumes.
5. If producers do the work that they're asked for, a cycle is done by the time space runs out,
   which is when its last unit is consumed. If a request is refused with room left:
   - Any producer that took that room would be charged at least the rest of the worst case.
   - The share of the worst case that's neither done nor owed is at most that room's share of the
     cycle's reserve.
6. The trigger moves earlier when background cleanup needed more room, and later when it needed less.
   A cycle that held up a request, or in which the background fell behind, needed more.
7. A cycle in which the background fell behind never moves the trigger later.
8. Space that's released before a cycle's first consumption is priced as if it had been free from the
   start.
9. However prices were set, the worst case is done or owed by the time the last unit of space is
   consumed.

## Other rules
- The user gives the bound on a cycle's work, `worst_work`. A cycle that takes more may meet the limit.
- Space hasn't run out until its last unit is consumed, and a refusal is free. So a large request can
  be refused while most of the cycle is still to do, and its producer isn't asked to help.
- Rounding is per producer, and may charge more than the worst case. 10,000 producers that take a
  unit each, at any price above 0, are charged at least 10,000.
- A charge that credit covers is still a charge. It counts as charged and as paid, and the producer
  isn't asked to help.
- Background work pays standing debts before any of it becomes credit.
- Credit lapses at a cycle's end, so every cycle begins with none.
- Spare work pays debtors in the order they fell into debt. One that pays for itself keeps its place
  until its turn comes, at the front of the line. If its debt grows there, it goes to the back. Work
  that a producer does beyond its own debt is spare work too.
- Debt never causes a refusal. Only the limit does.
- Prices are fixed by a cycle's first consumption, which a refused request or a request for nothing
  isn't. Once a cycle has consumed all the room that it had then, its worst case has been charged,
  and released space is free.
- A cycle that starts with no room asks nothing of producers until space is released and consumed.
- The first trigger is half the goal, and no trigger is later than 95% of it. After a cycle in which
  producers consumed space and did all the work, the trigger is 0.
- The first completed cycle replaces the guess at the work. After that the estimate rises to a
  longer cycle at once, and falls a quarter of the way to a shorter one. The distance from the
  trigger to the goal rises and falls in the same way.
- A cycle that consumed nothing, or was completed with no work, counts as needing the least room.
- A cycle holds up each request, no larger than the limit, that's refused while it runs or that's
  still short of room when it starts. Whatever else the cycle showed, the trigger then moves earlier
  by at least the largest of them, or to 0.
- The trigger keeps no lasting room for the largest request. Easy cycles move it back, so requests
  larger than the reserve can be refused now and then.
- In judging whether the background fell behind, work reported to `assist` counts on neither side,
  and a charge that credit covers never stood as a debt. The quarter that the trigger then moves by
  is rounded up, and isn't added to any other move.
- The room that the background needed is judged by all that producers consumed during the cycle,
  even space that was released and consumed again.
- An abandoned cycle can only raise the expected work and move the trigger earlier.
- Over the trigger, another cycle is due only if something was consumed since the last one began, or
  that one was abandoned. A cycle may be started when it isn't due.
- A refused request no larger than the limit makes one cycle due, unless room for it is freed first.
