# Reviews

## 2027-01-07, at a7d075b
**No bug found.**

### What I tried
All of it was through a separate program that added the package with `stet add`.
- A second model in Python, written after reading the code. It agreed on every answer in 972,000
  random calls, with limits and work from 0 to the largest Int, and many at the edge of a rule.
- 68,700 cycles under a moving quota, with producers that did as they were asked. None that began
  with room ran out of it.
- Ten patterns of calls with 100,000 and 1,000,000 producers, including rejected calls, a change of
  limit at every step and widely spaced ids. The slowest took 1 s.
- Six tasks on a shared pacer, with 500,000 turns each and a moving limit. Space and work added up.
- The README's first example, the demo, and a negative limit, which panics in the caller and leaves
  a shared pacer usable.

### For the owner to decide
Each follows the rules as they're written, but could hurt a user. The likeliest to hurt is first.
Unless it says otherwise, the limit and `worst_work` are 1,000, and the expected work is 200. "Mid-cycle"
means that a cycle started with 500 in use, and A then consumed 100.

1. **A rejected limit leaves the old one in force.** Mid-cycle, the quota falls to 600.
   `change_limit(600)` is a bad report, and B can then consume 400, all of it over the quota. A limit
   below the space in use goes the same way. So falling back to a limit of `used`, to stop all writes,
   can fail too. This is NOTES.md's open question 2.
2. **`worst_work` doesn't follow the limit, and no call sets it.** Raise the limit to 20,000, consume
   17,100, start a cycle and consume the other 2,900. Just 1,000 is charged. If a fuller disk takes more
   work than that, space runs out first. The user has to give the worst case for the highest limit.
3. **A brief dip sets the prices for the rest of a cycle.** Mid-cycle, change the limit to 602, have B
   consume 1, and change it back to 1,000. C consumes 1 and owes 800, with 398 of room left, which is
   then free. Without the dip, C owes 1. This is part of open question 1.
4. **A limit that drifts down rounds up every consumption.** Under a limit of 1,000,000,000, a cycle
   starts empty and A consumes 1, a thousand times. It's charged 1 in all. If the limit falls by 1
   before each, it's charged 200, the whole expected work, for a millionth of the room.
5. **A dip can leave the trigger much later.** On a new pacer, change the limit to 100 and back to
   1,000. The trigger goes from 450 to 810, and by way of 0 it goes to 855. The ticket asks for this.
6. **A lower limit doesn't wake a quiet program.** With 400 in use, complete a cycle that consumed
   nothing, and change the limit to 400. There's no room and the trigger is 12, but no cycle is due
   until a request is refused or waits.
7. **A producer that paid for itself keeps its place among the debtors.** In a cycle that starts with
   500 in use, A and B consume 20 each, and B assists with its 10. C consumes 20, and then B consumes
   300. The background does 100, of which 90 goes to B's newer debt, and C still waits on its 10.

I also saw these, which earlier tickets settled: a large request refused with nothing asked of anyone,
a cycle's last unit of room bearing the whole worst case, rounding for each producer, and plain
consuming that gets a waiting request turned away.
