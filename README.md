# pacer

A Stet package that decides when background cleanup should start and how much producers must help,
so that each cycle finishes before space runs out. It suits a garbage collector, a log compactor or
an index sweeper. It only keeps count: your program does the cleanup, and reports what happened.

Add it with `stet add PATH/TO/THIS/FOLDER local/pacer`. Then:

```stet
import local/pacer { Pacer, Settings }

fn main() {
  // There are 1000 units of space. A cycle should take 200 units of work, and can't take over 1000.
  var pacing = Pacer(Settings { limit: 1000, worst_work: 1000, expected_work: 200 })
  writer = 1  // Any Int can name a producer.

  _ = pacing.consume(writer, 500)  // Space is free between cycles.
  if pacing.should_start() { pacing.start_cycle() }

  pacing.background_work(30)
  owed = pacing.consume(writer, 100)  // This costs 50, and credit covers 30.
  Console.print("the writer must do {owed}")  // 20
  pacing.assist(writer, owed)  // Report the work once it's done.

  pacing.background_work(130)
  pacing.end_cycle(:completed, freed: 400)
  Console.print("next: {pacing.expected_work()} of work, starting at {pacing.trigger()}")  // 180, 528
}
```

demo/main.stet is a whole log compactor to start from. `stet build demo/main.stet -o tmp/demo`
builds it.

## Calls
| Call | What it does |
|-|-|
| `consume(producer, amount)` | Consumes space, before you take it. Returns all the work that the producer now owes, or fails with `OverLimit`. It never waits. |
| `ask(producer, amount)` | Consumes space and returns `:owes(work)`, or else joins the line and returns `:waiting`. |
| `collect_answers()` | Returns the answers to requests that waited, oldest first, and each only once. Each has a `producer`, an `amount` and a `verdict`, which is `:granted` or `:turned_away`. |
| `withdraw(producer)` | Takes a request out of the line, and returns whether there was one. |
| `is_waiting(producer)`, `waiting_count()` | Read the line. |
| `should_start()`, `start_cycle()` | Says whether a cycle is due, and reports that one has begun. |
| `cycle_number()` | Returns the number of the latest cycle to start. They're numbered from 1, so it's 0 at first. |
| `background_work(work)` | Reports background work. It pays debts first, and the rest is credit. |
| `assist(producer, work)` | Reports a producer's work, and returns what it still owes. |
| `background_work_in(cycle, work)`, `assist_in(cycle, producer, work)` | The same two reports, for the cycle with that number. If another is running, they fail with `:wrong_cycle`. |
| `end_cycle(outcome, freed)` | Reports that the cycle was `:completed` or `:abandoned`, and forgives all debts. |
| `release(freed)` | Reports space that was freed at any other time. Don't count it again in `end_cycle`. |
| `change_limit(limit)` | Changes the hard limit at once, and keeps what the pacer has learned. |
| `owed_by(producer)`, `credit()`, `work_done()`, `totals()` | Read the books. |
| `used`, `limit`, `room()`, `is_running()`, `trigger()`, `expected_work()` | Read the rest of the state. |

A producer that owes work should do it, or wait until `owed_by` is 0, before it consumes more. A
report that makes no sense, such as work outside a cycle, fails with `BadReport` and changes
nothing.

A report that names no cycle counts in whichever is running, so **a late one becomes credit in the
next cycle,** which can then run out of space with its work undone. Either collect every worker's
report before you end a cycle, or name the cycle. Read `cycle_number()` before the worker takes up
its work, and not when it reports. Drop a report that fails with `:wrong_cycle` or `:no_cycle`.

To share a pacer between tasks or cores, declare `locked port Pacing = Pacer`, and call
`Pacing.consume(…)` and the rest inside `with Pacing = Pacer(settings) { … }`. A port has no
fields, so read `room()` there in place of `used` and `limit`.

Calls take constant time (amortized). Memory grows with the producers seen in the current cycle,
and with the most requests that have waited at once and the answers that you haven't collected.

## Waiting in line
`consume` refuses a request that's larger than the room, even if the cycle has work left, and smaller
ones may then take whatever is freed. Use `ask` to wait for a turn.

- **Asking** is just consuming if the amount is 0, is over the limit, or fits while nobody waits.
  Any other request joins the back of the line, even if it would fit. Waiting takes no space and
  charges nothing. A producer can still consume and assist while it waits, but asking again fails
  with `:already_waiting`.
- **Granting.** Whenever the request at the front fits, it's granted within the same call, and the
  line goes on to the next. A grant is that producer consuming that amount, so the space is in use
  at once, and the producer should look at `owed_by`. A release sets the prices before any grant.
  Grants at a cycle's end come after the cycle is over, so they're free.
- **Turning away.** When a cycle is completed, a request at the front that doesn't fit is turned away
  if it was waiting when that cycle started, and no waiting request has been granted since. The line
  then goes on to the next. An abandoned cycle turns nobody away.
- **Withdrawing** leaves no answer. If `withdraw` returns false, the grant may have come first. Look
  for its answer, and `release` the space if you no longer want it.

`consume` doesn't queue. So **plain consuming can take the room, and get a request turned away that
would have fitted.**

While anyone waits and no cycle is running, one is due. But waiting asks for no work, so **with no
background cleaner, the producer has to do the cleanup itself,** or no room will ever be made. This
is the demo's loop:

```stet
fn Store.get_space(edit self, writer: Producer, amount: Space) -> Work {
  if @pacing.ask(writer, amount) is :owes(work) { return work }
  while @pacing.is_waiting(writer) {
    if not @pacing.is_running() { @start_compaction() }
    @help(writer, budget: Int.max_value())  // This does the rest of the cycle, and ends it.
  }

  [answer] = @pacing.collect_answers() else panic("only one writer waits at a time")
  match answer.verdict {
    :granted => @pacing.owed_by(writer)
    :turned_away => fail OverLimit { wanted: amount, room: @pacing.room() }
  }
}
```

There, `start_compaction` calls `start_cycle`, and `help` reports its work to `assist` and then calls
`end_cycle`. The loop is for one thread. `collect_answers` returns every producer's answers, so if
several can wait at once, as on a shared pacer, whoever collects them has to pass each to its
producer.

To make refusals and waits rare, keep requests small beside the reserve: one for 1% of the cycle's
reserve is only short of room once 99% of the worst case is done or owed. That doesn't hold for a
limit that falls during the cycle, which can leave it short of room at any point.

## Room for a compactor's copies
**The pacer keeps no room for the cleanup itself,** since it can't know what that will need. Space
that a compactor releases can be granted to a waiting request within the same call, or consumed by
any producer. So a compactor that calls `consume` for each copy can be refused, and be unable to go on.

Have it consume its working space in advance, enough for its largest copy, and keep it. It then
makes each copy in that space without telling the pacer, and releases only what the segment gains:

```stet
_ = pacing.consume(compactor, 20)  // Do this once, between cycles, while there's room.

pacing.start_cycle()
for _ in 0..5 {
  // Here the compactor copies the 20 that's live in a segment of 80, and deletes the segment.
  pacing.background_work(40)
  pacing.release(80 - 20)
}

pacing.end_cycle(:completed, freed: 0)  // All that was gained has been released already.
```

The working space counts as in use for as long as it's kept.

## Changing the limit
Call `change_limit` whenever your quota changes, even during a cycle or on a shared pacer.

- **The goal** is worked out again, with the same `reserve_percent`. The trigger keeps its distance
  from the goal, but stays between 0 and 95% of it. If that alters the distance, the old one is
  forgotten.
- **`worst_work`** stays as it is, so give one that's enough for the highest limit you'll set.
- **Room that's gained** goes to waiting requests as released space does, so look for answers afterward.
- **Waiting requests** keep their places, even one that's now over the limit. An earlier refusal is
  judged by the limit that it was made under.
- **Prices.** A cycle that has consumed nothing is priced as if it had started under the new limit.
  In any other, they follow the limit at the next consumption, so a limit that comes and goes before
  then changes none.
  - If there's less room than they cover, the work that's left is *squeezed* into that room, so that
    the cycle still finishes in time. So **a lower limit can make space dearer,** and a single unit of
    room bears all of that work.
  - If they cover less than the cycle would have left, had it started under the limit and trigger now
    in force, the work that's left is *spread* over that space. So space gets cheaper again after a dip.
    Space that was released after the first consumption isn't counted.
  - Nothing is refunded, so **what's consumed during a dip is paid for at the dip's prices.** Each
    squeeze or spread starts the rounding afresh.

A limit below the space in use is a bad report, `:limit_below_used`, and leaves the old limit in
force. Any other is accepted. So **if your quota falls below the space in use, set the limit to the
space in use,** which stops all writes. Debts still stand, but a running cycle asks for nothing more
until there's room again and it's consumed. The rest of its work is then squeezed into that room.

Space that's freed is room again, and a waiting request may be granted it at once. So to get down to
the quota, withdraw those requests, and lower the limit after each release.

## How it paces
The top tenth of the limit is a reserve (`reserve_percent` changes that), and the *goal* is to end
each cycle short of it. When a cycle starts, its expected work is spread evenly over the space up to
the goal, and the rest of the *worst case* over the reserve. That's the price of space. While the
background stays ahead, its credit pays, and producers are asked for nothing.

The worst case is the largest of `worst_work`, the longest cycle so far and twice the expected work.

A cycle that starts past the trigger may borrow from the reserve, so that the expected work is
spread over as much space as was planned, or over half its room if that's less. With just one unit of
room, that unit is charged the whole worst case.

Until something has been consumed in a cycle, each `release` sets its prices again, to what they'd be
had it started with the room that there now is. From the first unit consumed, they're fixed, unless
the limit moves. So **a cycle that consumes its last scraps of room before any release still charges
the worst case for them,** and the space that's released afterward is free.

A producer's total at each of those two prices is rounded up to a whole unit. So choose a small unit
of work, such as a byte scanned and not a file.

After each cycle, the pacer updates the expected work, and sets the trigger so that the background
could do that work alone with a quarter to spare. It believes bad news at once, and good news slowly.
Your guess at the work stands until a cycle is completed with some, so cleaning at startup with
nothing to do doesn't lose it.

If a refused request had to wait for the cycle, or one was left at the front of the line while it ran,
the trigger moves earlier by at least its size. Requests further back don't count.

The background *fell behind* in a cycle if more than half of the work reported as the background's
paid debts that already stood. After such a cycle, completed or abandoned, the trigger moves earlier
by at least a quarter of its distance from the goal, or to 0. Where several of these rules move it,
the one that moves it furthest wins.

## What's proved
These hold for any settings and any series of calls, one at a time.

**The books**
- Work charged equals work paid, forgiven or still owed. Only consuming is charged for, whether at
  once or by a grant. Only a cycle's end forgives, and it forgives just what was owed.
- No producer owes anything while there's credit.
- Producers owe, in all, exactly as much as the cycle's work is behind its charges.
- Cycles are numbered from 1 as they start. Work that names a cycle counts only while that one is
  running, and otherwise changes nothing.
- Spare work pays debtors in turn, each with one place in their queue. A new debtor joins at the back,
  and so does the one at the front if it runs up more debt. Any other keeps its place, even if it
  pays in full and then owes again. So a newer debt can be paid before an older one.

**The limit and the prices**
- Consumption is refused exactly when it would cross the limit, and a refusal charges nothing.
- A cycle starts with the reserve and the two prices described above. One that starts by the trigger
  has the whole reserve, unless the goal is 0.
- Space that's released before a cycle's first consumption is priced as if it had been free from the
  start. Apart from its grants, the release leaves credit, work done and held-up requests alone.
- From the first unit consumed, no call changes the prices, unless the limit has moved. So a release
  alone never spreads them.
- At each price, a producer is charged in proportion to its own total, rounded up. Each squeeze or
  spread starts that total again, so a limit that keeps moving can round up every consumption.
- One producer's consumption never changes another's debt.

**The line for space**
- Asking is just consuming, or a bad report, or joins the back of the line, exactly as described
  above. Joining takes no space and charges nothing.
- Waiting requests are granted in the order they joined, and no call leaves the one at the front
  waiting when it fits.
- A request leaves the line in exactly one way: it's granted or turned away, with one answer, or its
  own producer withdraws it, with none. Each answer is collected once, oldest first.
- Each grant changes the pacer exactly as `consume` would at that moment. A release sets the prices
  first, and grants at a cycle's end are free.
- A call that makes grants changes no debts but those of the producers that leave the line. That it
  charges them for nothing besides their grants is only tested.
- Requests are turned away exactly as described above. Once a cycle is completed, the request that
  was at the front when it started is no longer waiting.

**Changing the limit**
- The space in use is never over the limit in force, which only `change_limit` changes.
- A change is rejected exactly when the limit is below the space in use. One that's rejected, or
  that's to the same limit, changes nothing.
- A change leaves the expected work alone. If it grants nothing, it charges nothing, and leaves debts
  and credit as they are. If it makes grants, the rules for grants above apply.
- The goal and the trigger move as described above. Waiting requests keep their places, unless they're
  granted. A change forgets a refusal only if it makes room for it, and never makes one count.
- A cycle that has consumed nothing is priced for the new limit, before any grant. In any other,
  prices change only when a consumption finds that they cover more than the room, or less than they
  would had the cycle started under this limit. The work that's left is then squeezed or spread,
  exactly as NOTES.md says, and nothing is refunded.
- A limit that comes and goes between two consumptions changes no price.

**Finishing in time**
- If the last of the space is consumed during a cycle, then at least the worst case has been done or
  is owed, however its prices were set and however the limit has moved. That's never less than
  `worst_work`.
- A request can be refused before then, with room left. Any producer that took that room would be
  charged at least the rest of the worst case.
- The less room a refusal leaves, the less work can be missing. If the room is a tenth of the cycle's
  reserve, at most a tenth of the worst case is neither done nor owed, and so on for any other room
  above 0. A lower limit can shrink the reserve to fit the room, so just after one, nearly all the work
  may be missing.
- The proof stops at what's owed. It can't make producers do the work, or know that `worst_work` is
  enough. A cycle that starts with no room, or whose limit is set to the space in use, asks for
  nothing more until there's room again and it's consumed.

**When a cycle is due**
- Consuming up to the trigger between cycles makes one due. So does a refused request no larger than
  the limit, until a cycle starts or there's room for it, whatever else is refused meanwhile.
- While anyone waits and no cycle is running, one is due.
- Apart from those refusals and waits, a cycle is due only if usage is at or over the trigger and
  there's something new to clean. After a completed cycle, that means space was consumed or granted
  since it began. So a lower limit makes none due in a program that has been quiet since then.
- A request for nothing, or for more than the limit, changes nothing.

**The trigger**
- Apart from a change of limit, which moves the trigger with the goal, only `end_cycle` changes the
  trigger and the expected work. It does so exactly as NOTES.md says, from the outcome, the work, the
  debts that the background paid, the consumption and the requests that were held up. No work that's
  reported as a producer's counts as background work. The moves below are from where the trigger
  stood just before that call.
- If a refused request no larger than the limit had to wait for the cycle, or a request was left at
  the front of the line while it ran, the trigger moves earlier by at least its size, or else to 0.
- If the background fell behind, the trigger moves earlier by at least a quarter of its distance from
  the goal, or else to 0. It never moves later.
- If the background alone would have needed more room than the trigger left before the goal, the
  trigger moves earlier. It moves far enough that, at the same speeds, the background could do the
  expected work alone, or else to 0.
- If it would have needed less, even with a quarter and a little rounding to spare, and even for the
  expected work, a completed cycle moves the trigger later, up to 95% of the goal. That's unless it
  held up a request or the background fell behind.
- An abandoned cycle never lowers the expected work or moves the trigger later. The expected work is
  never less than the last cycle took.
- A cycle with no work leaves the guess as it is, and takes no more than a quarter, rounded up, off
  an expected work that was learned.
- The room that the background needed is judged by what was consumed. Producers that wait out their
  debts consume less, so the trigger can still move later after a cycle in which they waited for half
  of the background's work, or less.

No arithmetic in the package overflows. While memory lasts, it has no panics but those below.

## What's checked at run time
- A negative amount, or a `reserve_percent` outside 1 to 99, is the caller's mistake, and panics at
  the call.
- A charge panics if the lifetime total is full, which would take 2^64 charges of the largest size.
- Starting a cycle panics if its number wouldn't fit in an Int, which would take 2^63 cycles.

## What's only tested
- Over many cycles, the trigger settles where a steady load needs no help, and follows a load that
  changes. In one such load, whose cycles all start a tenth of the limit late, a producer that waits
  out its debts is stalled for under 2% of the time.
- How much background work a producer that waits has to wait for, in all.
- That a request for half of the limit gets past seven small writers within two cycles.
- That a compactor which keeps its working space has room for every copy.
- Which `BadReport` a bad report gets, the numbers in an `OverLimit`, and their messages.
- That once the limit is back after dips in one cycle, no space costs more than if it had never moved.
  That test has one set of settings, and no releases.
- That a cycle whose limit moves charges no more than its worst case, apart from rounding.
- Sharing a pacer between cores.
- That calls stay quick with 300,000 producers, in debt or in line, or as many changes of limit in
  one cycle. No test measures memory.
- The demo, and its loop for a waiting writer: with or without background work, a write is given up
  only if it wouldn't fit in a compacted log.

tests/model.tests also compares every answer with a slow, plain model, on small numbers.
