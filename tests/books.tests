// Checks debts, credit and the totals, against counts that a user could keep.

import pacer { OverLimit, Pacer, Settings, Totals, Work }
import ./helpers { Step, Who, ann, bob, cy, debts, in_cycle }

test "nobody is asked to help until the credit is gone" {
  var pacing = in_cycle(used: 500)
  pacing.background_work(60)
  expect pacing.consume(ann, 100) == 0 and pacing.credit() == 10
  expect pacing.consume(bob, 100) == 40 and pacing.credit() == 0
  pacing.background_work(45)
  expect pacing.owed_by(bob) == 0 and pacing.credit() == 5
}

test "a producer's extra work helps the others" {
  var pacing = in_cycle(used: 500)
  expect pacing.consume(ann, 100) == 50 and pacing.consume(bob, 100) == 50
  expect pacing.assist(bob, 20) == 30
  expect pacing.assist(bob, 40) == 0
  expect pacing.owed_by(ann) == 40 and pacing.credit() == 0
}

test "a producer that waits is paid, though the one ahead of it is always back in debt" {
  var pacing = in_cycle(used: 500)
  expect pacing.consume(ann, 20) == 10 and pacing.consume(bob, 10) == 5

  // Ann finishes what the background leaves of each debt before she consumes more.
  for _ in 0..15 {
    pacing.background_work(4)
    pacing.assist(ann, pacing.owed_by(ann))
    _ = pacing.consume(ann, 20)
  }

  expect pacing.owed_by(bob) == 0
}

test "a producer that paid for itself keeps its place among the debtors" {
  var pacing = in_cycle(used: 500)
  expect pacing.consume(ann, 20) == 10 and pacing.consume(bob, 20) == 10
  expect pacing.assist(bob, 10) == 0
  expect pacing.consume(cy, 20) == 10 and pacing.consume(bob, 300) == 150
  pacing.background_work(100)
  expect [ann, bob, cy].map(who => pacing.owed_by(who)) == [0, 60, 10]
}

test "what's owed at a cycle's end is forgiven" {
  var pacing = in_cycle(used: 500)
  expect pacing.consume(ann, 100) == 50
  pacing.assist(ann, 20)
  pacing.end_cycle(:completed, freed: 350)
  expect pacing.totals() == Totals { charged: 50, paid: 20, forgiven: 30, owed: 0 }
  expect pacing.used == 250 and pacing.consume(ann, 100) == 0
}

// Takes the steps, with each number passed through `scale`, and checks the books after each.
fn audit(settings: Settings, steps: [Step], scale: fn(Int) -> Int) {
  var pacing = Pacer(settings), used = settings.used
  var forgiven: i128 = 0, done: i128 = 0, lapsed: i128 = 0
  pacing.start_cycle()
  for step in steps {
    owed_before = debts(pacing)
    {
      match step {
        :consume(who, space) => if scale(space) > settings.limit - used {
          expect pacing.consume(who, scale(space)) fails OverLimit { .. }
        } else {
          used += scale(space)
          owed = pacing.consume(who, scale(space))
          expect owed == pacing.owed_by(who)
        }
        :release(space) => {
          pacing.release(scale(space))
          used -= scale(space)
        }
        :start => pacing.start_cycle()
        :background(work) => {
          pacing.background_work(scale(work))
          done += scale(work)
        }
        :assist(who, work) => {
          pacing.assist(who, scale(work))
          done += scale(work)
        }
        :end(outcome, freed) => {
          credit = pacing.credit()
          pacing.end_cycle(outcome, scale(freed))
          used -= scale(freed)
          forgiven += owed_before
          lapsed += credit
        }
      }
    } catch pacer.BadReport(_) {}  // The counts weren't changed, so the pacer mustn't have been.

    totals = pacing.totals()
    expect pacing.used == used
    expect totals.charged == totals.paid + totals.forgiven + totals.owed
    expect totals.owed == debts(pacing) and totals.forgiven == forgiven
    expect totals.paid == done - lapsed - pacing.credit()
    expect pacing.credit() == 0 or totals.owed == 0
  }
}

test "the books balance with small numbers" (limit: u8, worst: u8, steps: List<Step>) {
  audit(Settings { limit, worst_work: worst }, steps, number => number % 40)
}

test "the books balance with any numbers" (settings: Settings, steps: List<Step>) {
  if settings.used > settings.limit {
    expect Pacer(settings) fails OverLimit { .. }
  } else {
    audit(settings, steps, number => number)
  }
}

// A busy producer pays some of its debt, and then consumes until it owes `debt`.
data Move { who: Who, pays: u8, debt: u8, background: u8 }

test "a producer that waits is paid after one turn for each producer ahead of it" (
  first_moves: List<Move>,
  moves: List<Move>,
  last_move: Move,
  own_debt: u8,
) {
  // Every unit of space costs 1.
  plenty = 1_000_000_000
  settings = Settings {
    limit: 2 * plenty,
    worst_work: 0,
    expected_work: plenty,
    reserve_percent: 50,
  }

  var pacing = Pacer(settings)
  pacing.start_cycle()
  for move in first_moves { _ = play(edit pacing, move) }

  waiter = 3
  _ = pacing.consume(waiter, own_debt)
  var background = 0, turn = 0
  while pacing.owed_by(waiter) > 0 {
    expect background < 3 * Int(u8.max_value()) + own_debt
    background += play(edit pacing, moves.get(turn) else last_move)
    turn += 1
  }
}

// Returns the background work that follows the move.
fn play(edit pacing: Pacer, move: Move) -> Work {
  owed = pacing.assist(move.who, min(move.pays, pacing.owed_by(move.who)))
  _ = pacing.consume(move.who, max(move.debt - owed, 0))
  work = move.background % 8 + 1
  pacing.background_work(work)
  work
}

test "the totals can outgrow an Int" {
  most = Int.max_value()
  var pacing = Pacer(Settings { limit: most, worst_work: most })
  for _ in 0..3 {
    pacing.start_cycle()
    expect pacing.consume(0, most) == most
    pacing.end_cycle(:abandoned, freed: most)
  }

  expect pacing.totals().forgiven == i128(most) * 3
}

// This would run out of time if a call had to look through the other producers.
test "a cycle can have very many debtors" {
  count = 300_000
  settings = Settings { limit: 2 * count, worst_work: 0, expected_work: count, reserve_percent: 50 }
  var pacing = Pacer(settings)
  pacing.start_cycle()
  for who in 0..count { expect pacing.consume(who, 1) == 1 }
  for who in 1..count by 2 { expect pacing.assist(who, 1) == 0 }
  for who in 0..count by 2 {
    expect pacing.owed_by(who) == 1
    pacing.background_work(1)
    expect pacing.owed_by(who) == 0
  }

  expect pacing.totals().paid == count and pacing.credit() == 0
}
