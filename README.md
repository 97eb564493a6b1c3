# pacer

A Stet package that decides when background cleanup should start and how much producers must help,
so that each cycle finishes before space runs out. It suits a garbage collector, a log compactor or
an index sweeper. It only keeps count: your program does the cleanup, and reports what happened.

Add it with `stet add PATH/TO/THIS/FOLDER local/pacer`. Then:

```stet
import local/pacer { Pacer, Settings }

fn main() {
  // There are 1000 units of space. A cycle should take 200 units of work, and can't take over 1000.
  var pacing = Pacer(Settings { limit: 1000, worst_work: 1000, expected_work: 200 })
  writer = 1  // Any Int can name a producer.

  _ = pacing.consume(writer, 500)  // Space is free between cycles.
  if pacing.should_start() { pacing.start_cycle() }

  pacing.background_work(30)
  owed = pacing.consume(writer, 100)  // This costs 50, and credit covers 30.
  Console.print("the writer must do {owed}")  // 20
  pacing.assist(writer, owed)  // Report the work once it's done.

  pacing.background_work(130)
  pacing.end_cycle(:completed, freed: 400)
  Console.print("next: {pacing.expected_work()} of work, starting at {pacing.trigger()}")  // 180, 528
}
```

demo/main.stet is a whole log compactor to start from. `stet build demo/main.stet -o tmp/demo`
builds it.

## Calls
| Call | What it does |
|-|-|
| `consume(producer, amount)` | Asks for space, before you take it. Returns all the work that the producer now owes, or fails with `OverLimit`. |
| `should_start()`, `start_cycle()` | Says whether a cycle is due, and reports that one has begun. |
| `background_work(work)` | Reports background work. It pays debts first, and the rest is credit. |
| `assist(producer, work)` | Reports a producer's work, and returns what it still owes. |
| `end_cycle(outcome, freed)` | Reports that the cycle was `:completed` or `:abandoned`, and forgives all debts. |
| `release(freed)` | Reports space that was freed at any other time. Don't count it again in `end_cycle`. |
| `owed_by(producer)`, `credit()`, `work_done()`, `totals()` | Read the books. |
| `used`, `limit`, `room()`, `is_running()`, `trigger()`, `expected_work()` | Read the rest of the state. |

A producer that owes work should do it, or wait until `owed_by` is 0, before it consumes more. A
report that makes no sense, such as work outside a cycle, fails with `BadReport` and changes
nothing, so collect every worker's report before you end a cycle.

To share a pacer between tasks or cores, declare `locked port Pacing = Pacer`, and call
`Pacing.consume(…)` and the rest inside `with Pacing = Pacer(settings) { … }`.

Calls take constant time (amortized). Memory grows with the producers seen in the current cycle.

## How it paces
The top tenth of the limit is a reserve (`reserve_percent` changes that), and the *goal* is to end
each cycle short of it. When a cycle starts, its expected work is spread evenly over the space up to
the goal, and the rest of `worst_work` over the reserve. That's the price of space. While the
background stays ahead, its credit pays, and producers are asked for nothing.

A producer's total at each of those two prices is rounded up to a whole unit. So choose a small unit
of work, such as a byte scanned and not a file.

After each cycle, the pacer updates the expected work, and sets the trigger so that the background
could do that work alone with a quarter to spare. It believes bad news at once, and good news slowly.

## What's proved
- Work charged equals work paid, forgiven or still owed. A cycle's end forgives just what was owed.
- No producer owes anything while there's credit.
- Consumption is refused exactly when it would cross the limit, and a refusal charges nothing.
- At each price, a producer is charged in proportion to its own total, rounded up. Its consumption
  never changes another's debt.
- Producers owe, in all, exactly as much as the cycle's work is behind its charges.
- If the last of the space is consumed during a cycle, then at least `worst_work` has been done or
  is owed. Doing it is up to the producers, and a large request may be refused before that point.
- The expected work is never less than the last cycle took.
- Consuming up to the trigger between cycles makes one due, as does a refusal that cleanup could lift.
- No arithmetic overflows. A negative amount is the caller's mistake, and panics at the call. The
  one other panic, a check of the lifetime total, would take 2^64 charges of the largest size.

## What's only tested
- The trigger settles where a steady load needs no help, and follows a load that changes.
- Where the reserve begins, and how much of the work is priced into it.
- The order in which background work pays debtors.
- Sharing a pacer between cores.
