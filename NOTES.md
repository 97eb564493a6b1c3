# Notes

## Open questions
- **How can a cycle be sure to finish in time, when its work is only known afterward?** It can't
  without a bound, so the user gives one, `worst_work`. A cycle that takes more may meet the limit.
- **Is a charge that credit covers still a charge?** We say yes. It counts as charged and as paid,
  and the producer isn't asked to help. So "behind" means that charges have outrun the work done.
- **Does background work pay debts that already stand?** We say yes, since otherwise a producer
  would be asked to help while credit remained.

## Rules that must always hold
1. No work goes missing: work charged equals work paid, forgiven at a cycle's end or still owed, in
   whole units.
2. No producer is asked to help while background credit remains.
3. Consumption that would cross the hard limit is always refused, and nothing else is.
4. A producer is charged in proportion to what it consumes, and never for what another consumes.
5. If producers do the work that they're asked for, a cycle is done by the time space runs out.
6. The trigger moves earlier when background cleanup needed more room, and later when it needed less.

## Other rules
