// Checks the rules from outside, against counts that a user could keep.

import pacer { OverLimit, Outcome, Pacer, Settings, Space, Work }

type Who = Int where 0 <= it <= 2

type Step =
  | consume(Who, Space)
  | release(Space)
  | start
  | background(Work)
  | assist(Who, Work)
  | end(Outcome, Space)

// Takes the steps, with each number passed through `scale`, and checks the books after each.
fn audit(settings: Settings, steps: [Step], scale: fn(Int) -> Int) {
  var pacing = Pacer(settings), used = settings.used
  var forgiven: i128 = 0, done: i128 = 0, lapsed: i128 = 0
  pacing.start_cycle()
  for step in steps {
    owed_before = debts(pacing)
    {
      match step {
        :consume(who, space) => if scale(space) > settings.limit - used {
          expect pacing.consume(who, scale(space)) fails OverLimit { .. }
        } else {
          used += scale(space)
          owed = pacing.consume(who, scale(space))
          expect owed == pacing.owed_by(who)
        }
        :release(space) => {
          pacing.release(scale(space))
          used -= scale(space)
        }
        :start => pacing.start_cycle()
        :background(work) => {
          pacing.background_work(scale(work))
          done += scale(work)
        }
        :assist(who, work) => {
          pacing.assist(who, scale(work))
          done += scale(work)
        }
        :end(outcome, freed) => {
          credit = pacing.credit()
          pacing.end_cycle(outcome, scale(freed))
          used -= scale(freed)
          forgiven += owed_before
          lapsed += credit
        }
      }
    } catch pacer.BadReport(_) {}  // The counts weren't changed, so the pacer mustn't have been.

    totals = pacing.totals()
    expect pacing.used == used
    expect totals.charged == totals.paid + totals.forgiven + totals.owed
    expect totals.owed == debts(pacing) and totals.forgiven == forgiven
    expect totals.paid == done - lapsed - pacing.credit()
    expect pacing.credit() == 0 or totals.owed == 0
  }
}

fn debts(pacing: Pacer) -> i128 {
  i128(pacing.owed_by(0)) + pacing.owed_by(1) + pacing.owed_by(2)
}

test "the books balance with small numbers" (limit: u8, worst: u8, steps: List<Step>) {
  audit(Settings { limit, worst_work: worst }, steps, number => number % 40)
}

test "the books balance with any numbers" (settings: Settings, steps: List<Step>) {
  if settings.used > settings.limit {
    expect Pacer(settings) fails OverLimit { .. }
  } else {
    audit(settings, steps, number => number)
  }
}

test "the trigger moves earlier after any cycle that a request had to wait for" (
  used: u8,
  steps: List<Step>,
  wanted: u8,
  is_refused_first: Bool,
  outcome: Outcome,
) {
  var pacing = Pacer(Settings { limit: 300, worst_work: 300, used: max(used, 1) })
  too_much = min(pacing.room() + 1 + wanted, 300)
  if is_refused_first { expect pacing.consume(0, too_much) fails OverLimit { .. } }
  pacing.start_cycle()
  if not is_refused_first { expect pacing.consume(0, too_much) fails OverLimit { .. } }

  // Nothing else that happens in the cycle makes up for it.
  for step in steps {
    match step {
      :consume(who, space) => _ = pacing.consume(who, min(space % 40, pacing.room()))
      :release(space) => pacing.release(min(space, pacing.used))
      :background(work) => pacing.background_work(work % 400)
      :assist(who, work) => pacing.assist(who, work % 40)
      :start | :end(_, _) => {}
    }
  }

  before = pacing.trigger()
  pacing.end_cycle(outcome, freed: 0)
  expect pacing.trigger() < before
}

test "space that's released before any is consumed costs what it would have from the start" (
  room: u8,
  releases: List<(u8, u8)>,  // Each is some space, and the background's work before it.
  expected: u8,
  bites: List<(Who, u8)>,
) {
  freed = releases.sum(((space, _)) => Int(space))
  settings = Settings { limit: room + freed + 100, worst_work: 1000, expected_work: Int(expected) }
  var released = Pacer(Settings { ..settings, used: freed + 100 })
  var free_already = Pacer(Settings { ..settings, used: 100 })
  released.start_cycle()
  free_already.start_cycle()
  for (space, work) in releases {
    expect released.consume(0, released.room() + 1) fails OverLimit { .. }
    expect released.consume(0, 0) == 0
    released.background_work(work)
    free_already.background_work(work)
    released.release(space)
  }

  for (who, bite) in bites {
    amount = min(Int(bite), released.room())
    expect released.consume(who, amount) == free_already.consume(who, amount)
  }

  rest = released.room()
  expect released.consume(1, rest) == free_already.consume(1, rest)
  expect released.totals() == free_already.totals() and released.credit() == free_already.credit()
  if room + freed > 0 { expect released.work_done() + released.totals().owed >= 1000 }
}

// The producer consumes, or waits if it's in debt. Then it helps, and then the background works.
data Tick { who: Who, bite: u8, help: u8?, background: u8 }

test "the trigger moves earlier after any cycle whose background mostly paid debts" (
  used: u8,
  cycles: List<(List<Tick>, Outcome)>,
) {
  goal = 270
  var pacing = Pacer(Settings { limit: 300, worst_work: 3000, used })
  for (ticks, outcome) in cycles {
    pacing.start_cycle()
    var background = 0, debts_paid: i128 = 0
    for tick in ticks {
      if pacing.owed_by(tick.who) == 0 {
        _ = pacing.consume(tick.who, min(tick.bite % 20, pacing.room()))
      }

      pacing.assist(tick.who, tick.help else 0)
      owed_before = debts(pacing)
      pacing.background_work(tick.background)
      background += tick.background
      debts_paid += owed_before - debts(pacing)
    }

    before = pacing.trigger()
    pacing.end_cycle(outcome, freed: max(pacing.used - used, 0))
    if 2 * debts_paid > background {
      expect pacing.trigger() <= max(before - (goal - before).ceil_div(4), 0)
    }
  }
}

// A busy producer pays some of its debt, and then consumes until it owes `debt`.
data Move { who: Who, pays: u8, debt: u8, background: u8 }

test "a producer that waits is paid after one turn for each producer ahead of it" (
  first_moves: List<Move>,
  moves: List<Move>,
  last_move: Move,
  own_debt: u8,
) {
  // Every unit of space costs 1.
  plenty = 1_000_000_000
  settings = Settings {
    limit: 2 * plenty,
    worst_work: 0,
    expected_work: plenty,
    reserve_percent: 50,
  }

  var pacing = Pacer(settings)
  pacing.start_cycle()
  for move in first_moves { _ = play(edit pacing, move) }

  waiter = 3
  _ = pacing.consume(waiter, own_debt)
  var background = 0, turn = 0
  while pacing.owed_by(waiter) > 0 {
    expect background < 3 * Int(u8.max_value()) + own_debt
    background += play(edit pacing, moves.get(turn) else last_move)
    turn += 1
  }
}

// Returns the background work that follows the move.
fn play(edit pacing: Pacer, move: Move) -> Work {
  owed = pacing.assist(move.who, min(move.pays, pacing.owed_by(move.who)))
  _ = pacing.consume(move.who, max(move.debt - owed, 0))
  work = move.background % 8 + 1
  pacing.background_work(work)
  work
}

test "the totals can outgrow an Int" {
  most = Int.max_value()
  var pacing = Pacer(Settings { limit: most, worst_work: most })
  for _ in 0..3 {
    pacing.start_cycle()
    expect pacing.consume(0, most) == most
    pacing.end_cycle(:abandoned, freed: most)
  }

  expect pacing.totals().forgiven == i128(most) * 3
}

// This would run out of time if a call had to look through the other producers.
test "a cycle can have very many debtors" {
  count = 300_000
  settings = Settings { limit: 2 * count, worst_work: 0, expected_work: count, reserve_percent: 50 }
  var pacing = Pacer(settings)
  pacing.start_cycle()
  for who in 0..count { expect pacing.consume(who, 1) == 1 }
  for who in 1..count by 2 { expect pacing.assist(who, 1) == 0 }
  for who in 0..count by 2 {
    expect pacing.owed_by(who) == 1
    pacing.background_work(1)
    expect pacing.owed_by(who) == 0
  }

  expect pacing.totals().paid == count and pacing.credit() == 0
}
