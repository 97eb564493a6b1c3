# Reviews

## 2027-01-07, at a7d075b
**No bug found.**

### What I tried
All of it was through a separate program that added the package with `stet add`.
- A second model in Python, written after reading the code. It agreed on every answer in 972,000
  random calls, with limits and work from 0 to the largest Int, and many at the edge of a rule.
- 68,700 cycles under a moving quota, with producers that did as they were asked. None that began
  with room ran out of it.
- Ten patterns of calls with 100,000 and 1,000,000 producers, including rejected calls, a change of
  limit at every step and widely spaced ids. The slowest took 1 s.
- Six tasks on a shared pacer, with 500,000 turns each and a moving limit. Space and work added up.
- The README's first example, the demo, and a negative limit, which panics in the caller and leaves
  a shared pacer usable.

### For the owner to decide
Each follows the rules as they're written, but could hurt a user. The likeliest to hurt is first.
Unless it says otherwise, the limit and `worst_work` are 1,000, and the expected work is 200. "Mid-cycle"
means that a cycle started with 500 in use, and A then consumed 100.

1. **A rejected limit leaves the old one in force.** Mid-cycle, the quota falls to 600.
   `change_limit(600)` is a bad report, and B can then consume 400, all of it over the quota. A limit
   below the space in use goes the same way. So falling back to a limit of `used`, to stop all writes,
   can fail too. This is NOTES.md's open question 2.
2. **`worst_work` doesn't follow the limit, and no call sets it.** Raise the limit to 20,000, consume
   17,100, start a cycle and consume the other 2,900. Just 1,000 is charged. If a fuller disk takes more
   work than that, space runs out first. The user has to give the worst case for the highest limit.
3. **A brief dip sets the prices for the rest of a cycle.** Mid-cycle, change the limit to 602, have B
   consume 1, and change it back to 1,000. C consumes 1 and owes 800, with 398 of room left, which is
   then free. Without the dip, C owes 1. This is part of open question 1.
4. **A limit that drifts down rounds up every consumption.** Under a limit of 1,000,000,000, a cycle
   starts empty and A consumes 1, a thousand times. It's charged 1 in all. If the limit falls by 1
   before each, it's charged 200, the whole expected work, for a millionth of the room.
5. **A dip can leave the trigger much later.** On a new pacer, change the limit to 100 and back to
   1,000. The trigger goes from 450 to 810, and by way of 0 it goes to 855. The ticket asks for this.
6. **A lower limit doesn't wake a quiet program.** With 400 in use, complete a cycle that consumed
   nothing, and change the limit to 400. There's no room and the trigger is 12, but no cycle is due
   until a request is refused or waits.
7. **A producer that paid for itself keeps its place among the debtors.** In a cycle that starts with
   500 in use, A and B consume 20 each, and B assists with its 10. C consumes 20, and then B consumes
   300. The background does 100, of which 90 goes to B's newer debt, and C still waits on its 10.

I also saw these, which earlier tickets settled: a large request refused with nothing asked of anyone,
a cycle's last unit of room bearing the whole worst case, rounding for each producer, and plain
consuming that gets a waiting request turned away.

## 2027-01-07, a second review, at fd7bc03
**No bug found.**

### What I tried
I looked where the review above didn't, again through a separate program.
- Every series of up to 7 calls, from 25 choices, on four tiny pacers: 1.6 billion in all. They
  checked the line, the books and several rules that the README calls only tested. Grants cost just
  what plain consuming does, no cycle overcharged beyond rounding, and refusals had the right numbers.
- Memory, in ten patterns of churn. It was the same after 20,000,000 rounds as after 2,000,000, and a
  million producers took about 75 MB. None of 54 patterns of ids slowed 300,000 producers past 0.5 s.
- 4,000 steady loads of 120 cycles, with late starts and 1 to 50 producers that help or wait. Once
  settled, 49 had refusals, all as in gap 3 below.
- `stet release` of the package and of a caller, which gave the same answers as `stet run`. A task
  that's canceled, or that panics between calls, leaves a shared pacer usable.
- The demo with a log of 2,000,000, about 20% and 95% live, and a background that stops. No write
  was refused.

### For the owner to decide
These are new, and each follows the rules as they're written. The likeliest to hurt is first. Unless
it says otherwise, the limit and `worst_work` are 1,000, and the expected work is 200.

1. **A grant can take the room that the compactor needs for its own copies.** With 950 in use, A asks
   for 100 and waits. Start a cycle. The compactor consumes 20, and releases the old segment of 80.
   A is granted in that call, so the next copy of 20 is refused, and a compactor that needs it can't
   go on. With nobody waiting, it has 110 of room. The README says that `consume` suits such copies.
2. **A late report counts toward the next cycle.** On a shared pacer with 500 in use, start a cycle.
   A consumes 490 and owes 920. The background does 200, the cycle is completed, freeing 100, and the
   next starts. A's report of 920 is accepted as credit, and B takes all the room and owes just 80.
   The README says to collect reports before ending a cycle, but no call says which cycle one is for.
3. **Many producers that wait out their debts can fill the space with no work done.** The limit and
   `worst_work` are 100,000, the expected work is 20,000, and a cycle starts on time. 550 producers
   each consume 100, which is 1% of the reserve as the README advises, and wait. The next is refused.
   In steady loads this recurred only where one request from each added up to more than the reserve.
4. **A background that reports seldom holds producers up, and the trigger stays at its latest.** With
   a limit of 100,000, a cycle takes 30,000 of work at 100 a tick, and A consumes 10 a tick. If the
   background reports every tick, A is never stalled. If it reports three times a cycle, A waits for
   33% of each cycle, or else does 22% of the work. The README doesn't say to report often.
5. **Space that's released just after a cycle ends is too late for the line.** With 900 in use, A asks
   for 300. Start a cycle, complete it freeing nothing, and release 500, as a compactor might once it
   has deleted its old files. A has been turned away. With the release first, it's granted.
6. **One huge cycle sets the reserve's price for good.** Abandon a cycle after 1,000,000 of work, and
   complete a thousand of 200. The expected work is 200 again, but a unit of the reserve costs 9,998,
   where it would have cost 8. Only a new pacer forgets it.
7. **A first cycle with nothing to do discards the user's guess.** Start and complete one on an empty
   store, and the expected work is 0. The next cycle charges nothing until the reserve is reached.
8. **A request outlives its producer.** If a task panics while it waits, its request is still granted,
   and that space stays in use until whoever collects the answer releases it.
