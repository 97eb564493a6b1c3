# Notes

## Open questions
There are none.

## Rules that must always hold
1. No work goes missing: work charged equals work paid, forgiven at a cycle's end or still owed, in
   whole units.
2. No producer is asked to help while background credit remains.
3. The space in use is never over the limit in force. Consumption that would cross it is always
   refused, and nothing else is. A request that waits hasn't consumed yet, and is only turned away
   if it would cross the limit.
4. A producer is charged in proportion to what it consumes, and never for what another consumes.
5. However prices were set and however the limit moves, a consumption that takes a cycle's last unit
   of room leaves the worst case done or owed. So if producers do the work that they're asked for, a
   cycle is done by the time space runs out. The one exception is a cycle that starts with no room,
   or whose limit is set to the space in use. It asks for nothing until there's room again and it's
   consumed. If a request is refused with room left:
   - Any producer that took that room would be charged at least the rest of the worst case.
   - The share of the worst case that's neither done nor owed is at most that room's share of the
     cycle's reserve.
6. The trigger moves earlier when background cleanup needed more room, and later when it needed
   less. A cycle that held up a request, or in which the background fell behind, needed more, and
   never moves it later.
7. Space that's released before a cycle's first consumption is priced as if it had been free from
   the start.
8. Waiting requests are granted in the order they joined, and the one at the front is never left
   waiting when it fits. A grant keeps every rule that consuming keeps.
9. Each request that waits ends in exactly one way: granted, turned away or withdrawn. Once a cycle
   is completed, the request that was at the front when it started is no longer waiting.
10. A limit no lower than the space in use is always accepted, and one that's in force already
    changes nothing. A change of limit leaves the expected work alone. Apart from its grants, it
    charges nothing, and leaves debts and credit as they are.
11. Work that names one cycle never counts in another.

## Other rules
These add to SPEC.md and README.md, and use README.md's terms.

### Debts
- A charge that credit covers counts as charged and as paid.
- Spare work is the background's, and any that a producer does beyond its own debt. It pays debtors
  in the order they fell into debt. One that pays for itself keeps its place until its turn comes,
  at the front of their queue. If its debt grows there, it goes to the back.

### Prices
- A grant fixes a cycle's prices as any consumption does. A refused request, a waiting request or a
  request for nothing doesn't.
- Once a cycle has consumed all the space that its prices cover, any more is free.
- A squeeze gives the reserve the size that it would have in a cycle starting then, except that
  neither the runway nor the reserve grows.
- A spread is over the limit, less what was in use before the first consumption and all that has
  been consumed since. That's divided into runway and reserve as it would be had the cycle started
  under the limit and trigger now in force, except that neither shrinks.
- After a squeeze or a spread, the runway and the reserve each have the work that they had left,
  unless there's no room for a reserve, when the runway has it all. From then on that's the cycle's
  reserve, and the new prices are fixed.

### When a cycle is due
- A cycle is due when none is running and a request waits, a refusal still counts, or the space in
  use is at or over the trigger with something new to clean.
- There's something new to clean if space was consumed or granted since the last cycle began, even
  at its end, or if that cycle was abandoned. Before the first cycle, any space that was ever in use
  counts. A lower limit isn't consumption.
- A refused request no larger than the limit counts until a cycle starts, or until a release, a
  cycle's end or a higher limit makes room for it, even room that a grant takes in the same call. A
  request that was withdrawn or turned away doesn't count.

### What's learned
- Once the guess has been replaced, the expected work rises to a longer cycle at once, and falls a
  quarter of the way to a shorter one, rounded up. The distance from the trigger to the goal rises
  and falls in the same way, from the first cycle on.
- An abandoned cycle can raise the guess, and it's then still the guess.
- The room that the background needed is judged by all that producers consumed during the cycle,
  even space that was released and consumed again.
- A cycle that consumed nothing, or was completed with no work, counts as needing the least room.
  After any other in which the background did no work, the trigger is 0.
- A cycle holds up each request, no larger than the limit, that's refused while it runs or that's
  still short of room when it starts. It also holds up each that's left waiting at the front of the
  line while it runs, even one that's later withdrawn.
- A request isn't held up if it stays further back in the line, if it reaches the front and is
  granted in the same call, or if it only reaches the front as the cycle ends.
- The trigger keeps no lasting room for the largest request. Easy cycles move it back, so requests
  larger than the reserve can be refused now and then.
- In judging whether the background fell behind, producers' work counts on neither side, and a
  charge that credit covers never stood as a debt. The quarter that the trigger then moves by is
  rounded up.

### The line
- A producer that withdraws and asks again has made a new request, at the back of the line.
- A producer may ask again before its last answer is collected, so it can have several answers.
