# Notes

## Open questions
There are none.

## Rules that must always hold
1. No work goes missing: work charged equals work paid, forgiven at a cycle's end or still owed, in
   whole units.
2. No producer is asked to help while background credit remains.
3. The space in use is never over the limit in force. Consumption that would cross it is always
   refused, and nothing else is. A request that waits hasn't consumed yet, and is only turned away if
   it would cross the limit.
4. A producer is charged in proportion to what it consumes, and never for what another consumes.
5. However prices were set and however the limit moves, a consumption that takes a cycle's last unit
   of room leaves the worst case done or owed. So if producers do the work that they're asked for, a
   cycle is done by the time space runs out. The one exception is a cycle that starts with no room,
   or whose limit is set to the space in use. It asks for nothing until there's room again and it's
   consumed. If a request is refused with room left:
   - Any producer that took that room would be charged at least the rest of the worst case.
   - The share of the worst case that's neither done nor owed is at most that room's share of the
     cycle's reserve.
6. The trigger moves earlier when background cleanup needed more room, and later when it needed less.
   A cycle that held up a request, or in which the background fell behind, needed more, and never
   moves it later.
7. Space that's released before a cycle's first consumption is priced as if it had been free from the
   start.
8. Waiting requests are granted in the order they joined, and the one at the front is never left
   waiting when it fits. A grant keeps every rule that consuming keeps.
9. Each request that waits ends in exactly one way: granted, turned away or withdrawn. Once a cycle
   is completed, the request that was at the front when it started is no longer waiting.
10. A limit no lower than the space in use is always accepted, and one that's in force already changes
    nothing. A change of limit leaves the expected work alone. Apart from its grants, it charges
    nothing, and leaves debts and credit as they are.
11. Work that names one cycle never counts in another.

## Other rules
- The user gives the bound on a cycle's work, `worst_work`. A cycle that takes more may meet the limit.
- Space hasn't run out until its last unit is consumed, and a refusal is free. So a large request can
  be refused while most of the cycle is still to do, and its producer isn't asked to help.
- Rounding is per producer, and may charge more than the worst case. 10,000 producers that take a
  unit each, at any price above 0, are charged at least 10,000.
- A charge that credit covers is still a charge. It counts as charged and as paid, and the producer
  isn't asked to help.
- Background work pays standing debts before any of it becomes credit.
- Credit lapses at a cycle's end, so every cycle begins with none.
- Spare work pays debtors in the order they fell into debt. One that pays for itself keeps its place
  until its turn comes, at the front of their queue. If its debt grows there, it goes to the back. Work
  that a producer does beyond its own debt is spare work too.
- Debt never causes a refusal. Only the limit does.
- Prices are fixed by a cycle's first consumption. A grant is one, and a refused request, a waiting
  request or a request for nothing isn't. Once a cycle has consumed all the space that they cover,
  its worst case has been charged, and any more space is free.
- Only a change of limit can unfix prices, and they only follow it at the next consumption. So a limit
  that comes and goes between two consumptions changes no price.
- If a consumption finds less room than the prices still cover, they're first squeezed into that room.
  The reserve is what a cycle starting then would have, except that neither stretch grows.
- If it finds that they cover less than the cycle would have left, had it started under the limit and
  trigger now in force, they're first spread over that space. That's the limit, less what was in use
  before the first consumption and all that has been consumed since, so later releases add nothing.
  It's divided into runway and reserve as it would be in that cycle, except that neither shrinks.
- After a squeeze or a spread, the runway and the reserve each have the work that they had left, and
  nothing is refunded. From then on that's the cycle's reserve, the new prices are fixed, and rounding
  starts afresh.
- A cycle that has consumed nothing is priced as if it had started under the limit in force.
- Room that a higher limit adds counts as released space does for grants and refusals.
- The first trigger is half the goal, and no trigger is later than 95% of it. After a cycle in which
  producers consumed space and did all the work, the trigger is 0.
- A change of limit works the goal out again. The trigger keeps its distance from the goal, but stays
  between 0 and 95% of it. If that alters the distance, the old one is forgotten.
- The first cycle that's completed with some work replaces the guess at the work, given or not, and
  one that's completed with none leaves it. After that the estimate rises to a longer cycle at once,
  and falls a quarter of the way to a shorter one. The distance from the trigger to the goal rises and
  falls in the same way, from the first cycle on.
- An expected work that an abandoned cycle has raised is still the guess, if it was before.
- A cycle that consumed nothing, or was completed with no work, counts as needing the least room.
- A cycle holds up each request, no larger than the limit, that's refused while it runs or that's
  still short of room when it starts. It also holds up each that's left waiting at the front of the
  line while it runs, even one that's later withdrawn. Whatever else the cycle showed, the trigger
  then moves earlier by at least the largest of them, or to 0.
- A request isn't held up if it reaches the front and is granted in the same call, or if it only
  reaches the front as the cycle ends.
- The trigger keeps no lasting room for the largest request. Easy cycles move it back, so requests
  larger than the reserve can be refused now and then.
- In judging whether the background fell behind, producers' work counts on neither side, and a
  charge that credit covers never stood as a debt. The quarter that the trigger then moves by is
  rounded up, and isn't added to any other move.
- The room that the background needed is judged by all that producers consumed during the cycle,
  even space that was released and consumed again.
- An abandoned cycle can only raise the expected work and move the trigger earlier.
- Over the trigger, another cycle is due only if something was consumed since the last one began, or
  that one was abandoned. A grant at a cycle's end counts. A cycle may be started when it isn't due.
- A refused request no larger than the limit makes one cycle due, unless room for it is freed first,
  even room that a grant takes in the same call.
- A refusal is judged by the limit that it was made under, both for making a cycle due and for being
  held up.
- A lower limit isn't consumption. So if nothing was consumed since the last completed cycle began,
  bringing the trigger below the space in use makes none due.
- A waiting request keeps its place even if the limit falls below it, and the usual rules apply to it.
- While anyone waits and no cycle is running, one is due. A request that was withdrawn or turned away
  makes none due.
- A completed cycle turns away a request at the front that doesn't fit, if it was waiting when the
  cycle started and no waiting request has been granted since. A producer that withdraws and asks
  again has made a new request, at the back of the line.
- A producer may ask again before its last answer is collected, so it can have several answers.
