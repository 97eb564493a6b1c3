# pacer

This Stet package is for a program whose background cleanup races against the code that makes the
mess, such as a garbage collector, a log compactor or an index sweeper. It decides when cleanup
should start and how much the rest of the program must help, so that cleanup finishes before space
runs out. It only keeps count: your program does the cleanup, and reports what happened.

## Running a cycle
*Producers* consume *space*, up to a hard *limit*, and the space that's left under the limit is the
*room*. One pass of the cleanup is a *cycle*, which takes some *work*. You choose the units of space
and of work.

Space is free between cycles. During one, each producer is *charged* work for the space that it
consumes. Work that the background has done in advance is *credit*, which pays those charges while
it lasts. Whatever credit doesn't cover is the producer's *debt*.

Add the package with `stet add PATH/TO/THIS/FOLDER local/pacer`. This program then runs one cycle:

```stet
import local/pacer { Pacer, Settings }

fn main() {
  // There are 1000 units of space. A cycle should take 200 units of work, and can't take over 1000.
  var pacing = Pacer(Settings { limit: 1000, worst_work: 1000, expected_work: 200 })
  writer = 1  // Any Int can name a producer.

  _ = pacing.consume(writer, 500)  // Space is free between cycles.
  if pacing.should_start() { pacing.start_cycle() }

  pacing.background_work(30)
  owed = pacing.consume(writer, 100)  // This costs 50, and credit covers 30.
  Console.print("the writer must do {owed}")
  pacing.assist(writer, owed)  // Report the work once it's done.

  pacing.background_work(130)
  pacing.end_cycle(:completed, freed: 400)
  Console.print("next: {pacing.expected_work()} of work, starting at {pacing.trigger()}")
}
```

It prints:

```text
the writer must do 20
next: 180 of work, starting at 528
```

Your program takes the same steps:

1. Call `consume` before a producer takes space. It fails with `OverLimit`, and charges nothing, if
   there isn't room. Otherwise it returns all that the producer now owes.
2. When `should_start` is true, call `start_cycle` and begin the cleanup. A cycle is usually due
   once the space in use reaches a level called the *trigger*, or when a request is short of room.
3. Report the background's work to `background_work`. It pays debts first, and the rest is credit.
4. Before a producer that owes work consumes more, have it do that work and report it to `assist`.
   It can instead wait out its debt, until `owed_by` is 0.
5. Call `end_cycle` with the space that was freed. All debts are forgiven, any credit lapses, and
   the pacer learns from the cycle.

demo/main.stet is a whole log compactor to start from. `stet build demo/main.stet -o tmp/demo`
builds it.

## How it paces
The top tenth of the limit is the *reserve*, and `reserve_percent` changes that share. The *goal* is
the limit less the reserve, and the pacer aims to end each cycle by then.

It plans for two amounts of work. The *expected work* is what a cycle should take. It begins as your
guess, `expected_work`, or as `worst_work` if you give none. The *worst case* is the largest of
`worst_work`, the longest cycle so far and twice the expected work. A cycle that takes more than
that may meet the limit.

### What space costs
When a cycle starts, its room is divided in two. The space up to the goal is the *runway*, and the
expected work is shared evenly over it. The rest of the worst case is shared evenly over the
reserve. Those two rates are the cycle's *prices*. In the example, the 400 units of runway cost half
a unit of work each, and the 100 of reserve cost 8 each.

A cycle that starts past the trigger may borrow from the reserve, so that its runway is as long as
was planned, or half its room if that's less. If it has just one unit of room, that unit is charged
the whole worst case.

If your cleanup frees space as it goes, report that to `release`. Until something has been consumed
in a cycle, each release sets its prices again, to what they'd be had it started with the room that
there now is. From the first unit consumed, they're fixed, unless the limit moves. So **a cycle that
consumes its last scraps of room before any release still charges the worst case for them,** and the
space that's released afterward is free.

A producer's total at each price is rounded up to a whole unit, so many producers together can be
charged more than the worst case. Choose a small unit of work, such as a byte scanned and not a
file.

### What it learns
The first trigger is half the goal, and no trigger is later than 95% of it. After each cycle, the
pacer updates the expected work, and sets the trigger so that the background could do that work
alone with a quarter to spare. It believes bad news at once, and good news slowly. A cycle that you
report as `:abandoned` can only raise the expected work and move the trigger earlier.

Your guess at the work stands until a cycle is completed with some, which replaces it. So cleaning
at startup with nothing to do doesn't lose it.

Two signs of trouble move the trigger earlier, however the cycle ended. Where several rules move it,
the one that moves it furthest wins, and it never goes below 0.

- The cycle *held up* a request, which was refused, or left at the front of those that wait for
  room. The trigger moves earlier by at least the size of the largest such request.
- The background *fell behind*, which means that more than half of its work paid debts that already
  stood. The trigger moves earlier by at least a quarter of its distance from the goal.

## Using it well
- **Report background work often.** At three reports a cycle, a producer that waits out its debts
  was stalled for a third of it.
- **Keep requests small beside the reserve.** One for 1% of the cycle's reserve is only short of
  room once 99% of the worst case is done or owed. That doesn't hold for a limit that falls during
  the cycle, which can leave it short of room at any point.
- **If producers wait out their debts, one request from each should add up to less than the
  reserve.** Otherwise they can fill the space before any work is done.
- **The longest cycle is never forgotten,** even if it was abandoned. One huge cycle makes the
  reserve dear for as long as the pacer lasts.
- **A late report of work becomes credit in the next cycle,** which can then run out of space with
  its work undone. Either collect every worker's report before you end a cycle, or name the cycle
  with `background_work_in` and `assist_in`. Read `cycle_number()` before the worker takes up its
  work, and not when it reports. Drop a report that fails with `:wrong_cycle` or `:no_cycle`.
- **A cycle's end can't name its cycle,** so a late one could end the next. Report each end once,
  before the next cycle starts.

## Calls
| Call | What it does |
|-|-|
| `consume(producer, amount)` | Consumes space, and returns all the work that the producer now owes, or fails with `OverLimit`. It never waits. |
| `should_start()`, `start_cycle()` | Says whether a cycle is due, and reports that one has begun. You may start one that isn't due. |
| `background_work(work)` | Reports background work. |
| `assist(producer, work)` | Reports a producer's work, and returns what it still owes. |
| `end_cycle(outcome, freed)` | Reports that the cycle was `:completed` or `:abandoned`, and the space that this freed. |
| `release(freed)` | Reports space that was freed at any other time. Don't count it again in `end_cycle`. |
| `cycle_number()` | Returns the number of the latest cycle to start. They're numbered from 1, so it's 0 at first. |
| `background_work_in(cycle, work)`, `assist_in(cycle, producer, work)` | Report work for the cycle with that number. If another is running, they fail with `:wrong_cycle`. |
| `owed_by(producer)`, `credit()`, `work_done()`, `totals()` | Read the books. |
| `used`, `limit`, `room()`, `is_running()`, `trigger()`, `expected_work()` | Read the rest of the state. |
| `ask(producer, amount)` | Consumes space and returns `:owes(work)`, or else joins a line to wait for it and returns `:waiting`. |
| `collect_answers()` | Returns the answers to requests that waited, oldest first, and each only once. Each has a `producer`, an `amount` and a `verdict`, which is `:granted` or `:turned_away`. |
| `withdraw(producer)` | Takes a request out of the line, and returns whether there was one. |
| `is_waiting(producer)`, `waiting_count()` | Read the line. |
| `change_limit(limit)` | Changes the hard limit at once, and keeps what the pacer has learned. |

A report that makes no sense, such as work outside a cycle, fails with `BadReport` and changes
nothing.

To share a pacer between tasks or cores, declare `locked port Pacing = Pacer`, and call
`Pacing.consume(…)` and the rest inside `with Pacing = Pacer(settings) { … }`. A port has no fields,
so read `room()` there in place of `used` and `limit`.

Calls take constant time (amortized). Memory grows with the producers seen in the current cycle, and
with the most requests that have waited at once and the answers that you haven't collected.

## Waiting in line
`consume` refuses a request that's larger than the room, even if most of the cycle is still to do,
and smaller ones may then take whatever is freed. Use `ask` to wait for a turn.

- **Asking** is just consuming if the amount is 0, is over the limit, or fits while nobody waits.
  Any other request joins the back of the line, even if it would fit. Waiting takes no space and
  charges nothing. A producer can still consume and assist while it waits, but asking again fails
  with `:already_waiting`.
- **A request is granted** as soon as it's at the front and fits, within the same call, and the line
  goes on to the next. A grant is that producer consuming that amount, so the space is in use at
  once, and the producer should look at `owed_by`. A release sets the prices before any grant.
  Grants at a cycle's end come after the cycle is over, so they're free.
- **A request is turned away** if it's at the front and doesn't fit when a cycle is completed,
  provided that it was waiting when that cycle started, and no waiting request has been granted
  since. The line then goes on to the next. An abandoned cycle turns nobody away.
- **Withdrawing** leaves no answer. If `withdraw` returns false, the grant may have come first. Look
  for its answer, and `release` the space if you no longer want it.

There are four things to watch for:

- **Report freed space before a cycle's end or with it,** or a waiting request may be turned away.
- `consume` doesn't wait its turn. So **plain consuming can take the room, and get a request turned
  away that would have fitted.**
- A request outlives its producer. **Whoever collects a grant for a producer that's gone has to
  release it.**
- While anyone waits and no cycle is running, one is due. But waiting asks for no work, so **with no
  background cleaner, the producer has to do the cleanup itself,** or no room will ever be made.

This method from the demo does that cleanup as it waits:

```stet
fn Store.get_space(edit self, writer: Producer, amount: Space) -> Work {
  if @pacing.ask(writer, amount) is :owes(work) { return work }
  while @pacing.is_waiting(writer) {
    if not @pacing.is_running() { @start_compaction() }
    @help(writer, budget: Int.max_value())  // This does the rest of the cycle, and ends it.
  }

  [answer] = @pacing.collect_answers() else panic("only one writer waits at a time")
  match answer.verdict {
    :granted => @pacing.owed_by(writer)
    :turned_away => fail OverLimit { wanted: amount, room: @pacing.room() }
  }
}
```

There, `start_compaction` calls `start_cycle`, and `help` reports its work to `assist` and then
calls `end_cycle`. The loop is for one thread. `collect_answers` returns every producer's answers,
so if several can wait at once, as on a shared pacer, whoever collects them has to pass each to its
producer.

## Room for a compactor's copies
**The pacer keeps no room for the cleanup itself,** since it can't know what that will need. Space
that a compactor releases can be granted to a waiting request within the same call, or consumed by
any producer. So a compactor that calls `consume` for each copy can be refused, and be unable to go
on.

Have it consume its working space in advance, enough for its largest copy, and keep it. It then
makes each copy in that space without telling the pacer, and releases only what the segment gains:

```stet
import local/pacer { Pacer, Settings }

fn main() {
  var pacing = Pacer(Settings { limit: 1000, worst_work: 1000, used: 930 })
  compactor = 0
  _ = pacing.consume(compactor, 20)  // Do this once, between cycles, while there's room.

  pacing.start_cycle()
  for _ in 0..5 {
    // Here the compactor copies the 20 that's live in a segment of 80, and deletes the segment.
    pacing.background_work(40)
    pacing.release(80 - 20)
  }

  pacing.end_cycle(:completed, freed: 0)  // All that was gained has been released already.
}
```

The working space counts as in use for as long as it's kept.

## Changing the limit
Call `change_limit` whenever your quota changes, even during a cycle or on a shared pacer.

- **The goal** is worked out again, with the same `reserve_percent`. The trigger keeps its distance
  from the goal, but stays between 0 and 95% of it. If that alters the distance, the old one is
  forgotten.
- **`worst_work`** stays as it is, so give one that's enough for the highest limit you'll set.
- **Room that's gained** goes to waiting requests as released space does, so look for answers
  afterward.
- **Waiting requests** keep their places, even one that's now over the limit, and the usual rules
  apply to them. An earlier refusal is judged by the limit that it was made under.
- **Prices** in a cycle that has consumed nothing are set as if it had started under the new limit.
  In any other, they follow the limit at the next consumption, so a limit that comes and goes before
  then changes none.
  - If there's less room than they cover, the work that's left is *squeezed* into that room, so that
    the cycle still finishes in time. So **a lower limit can make space dearer,** and a single unit
    of room bears all of that work.
  - If they cover less than the cycle would have left, had it started under the limit and trigger
    now in force, the work that's left is *spread* over that space. So space gets cheaper again
    after a dip. Space that was released after the first consumption isn't counted.
  - Nothing is refunded, so **what's consumed during a dip is paid for at the dip's prices.** Each
    squeeze or spread starts the rounding afresh, so a limit that keeps moving can round up every
    consumption.

A limit below the space in use is a bad report, `:limit_below_used`, and leaves the old limit in
force. Any other is accepted. So **if your quota falls below the space in use, set the limit to the
space in use,** which stops all writes. Debts still stand, but a running cycle asks for nothing more
until there's room again and it's consumed. The rest of its work is then squeezed into that room.

Space that's freed is room again, and a waiting request may be granted it at once. So to get down to
the quota, withdraw those requests, and lower the limit after each release.

## What's proved
These hold for any settings and any series of calls, one at a time. NOTES.md has the finer rules.

- **The books balance.** Work charged equals work paid, forgiven or still owed, and nobody owes
  while there's credit. Only consuming is charged for, and only a cycle's end forgives. Work that
  names a cycle counts in no other. Debtors are paid in turn, though one that pays and then owes
  again can keep its place, so a newer debt can be paid before an older one.
- **The limit holds.** Consumption is refused exactly when it would cross the limit. A new limit is
  rejected exactly when it's below the space in use, and otherwise moves the goal, the trigger and
  the prices as described above. It leaves the expected work alone, and only its grants change the
  books.
- **Prices are as described above,** and one producer's consumption never changes another's debt.
  Charges are in proportion apart from rounding, which each squeeze or spread starts afresh. A cycle
  that starts by the trigger has the whole reserve, unless the goal is 0.
- **A cycle is paid for in time.** When its last unit of room is consumed, the worst case is done or
  owed, however the limit has moved. The proof can't make producers do the work, or know that
  `worst_work` is enough. A cycle that starts with no room, or whose limit is set to the space in
  use, asks for nothing more until there's room again and it's consumed.
- **A refusal with room left can come sooner.** Whoever took that room would be charged the rest of
  the worst case. If the room is a tenth of the cycle's reserve, at most a tenth of the worst case
  is neither done nor owed, and so on for any room above 0. A lower limit can shrink the reserve to
  fit the room, so just after one, nearly all the work may be missing.
- **The line works as described above.** Each request leaves it in exactly one way, and the one at
  the front when a cycle starts isn't waiting once that cycle is completed. Each grant does just
  what `consume` would. A call's grants change no debts but those of the producers that leave the
  line. That it charges them for nothing besides their grants is only tested.
- **Between cycles, one is due** after consuming up to the trigger, after a refusal that cleanup
  could lift, and while anyone waits. Otherwise one is due only at or over the trigger, with
  something new to clean, so a lower limit makes none due in a quiet program. A request for nothing
  or for more than the limit changes nothing.
- **The trigger and the expected work move exactly as this page and NOTES.md say.** If the
  background needed more room, the trigger moves early enough for it to do the expected work alone
  at the same speeds, or else to 0. If it needed less, even for the expected work and with a quarter
  and a little rounding to spare, a completed cycle moves the trigger later, up to 95% of the goal.
  That's unless the cycle held up a request or the background fell behind. The need is judged by
  what was consumed, so the trigger can still move later after a cycle in which producers waited for
  half of the background's work, or less.
- **Nothing overflows.** While memory lasts, the package has no panics but the three below.

## What's checked at run time
- A negative amount, or a `reserve_percent` outside 1 to 99, is the caller's mistake, and panics at
  the call.
- A charge panics if the lifetime total is full, which would take 2^64 charges of the largest size.
- Starting a cycle panics if its number wouldn't fit in an Int, which would take 2^63 cycles.

## What's only tested
- Over many cycles, the trigger settles where a steady load needs no help, and follows a load that
  changes. In one such load, whose cycles all start a tenth of the limit late, a producer that waits
  out its debts is stalled for under 2% of the time.
- A producer that waits out its debt is paid after one turn for each debtor ahead of it.
- A request for half of the limit gets past seven small writers within two cycles.
- A compactor that keeps its working space has room for every copy.
- Each bad report gets the right `BadReport`, and each failure has the right numbers and message.
- Once the limit is back after dips in one cycle, no space costs more than if it had never moved.
  That test has one set of settings, and no releases.
- A cycle whose limit moves charges no more than its worst case, apart from rounding.
- A pacer can be shared between cores.
- Calls stay quick with 300,000 producers, in debt or in line, or as many changes of limit in one
  cycle. No test measures memory.
- With or without background work, the demo gives up a write only if it wouldn't fit in a compacted
  log.

tests/model.tests also compares every answer with a slow, plain model, on small numbers.
