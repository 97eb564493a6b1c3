// Checks what a cycle's end teaches the pacer: the work to expect, and where to put the trigger.

import pacer { Outcome, OverLimit, Pacer, Settings }
import ./helpers { Step, Who, ann, bob, debts, in_cycle, with_no_guess, with_used }

test "help from producers counts as work, but not as background speed" {
  var pacing = in_cycle(used: 500)
  pacing.background_work(100)
  pacing.assist(ann, pacing.consume(ann, 320))
  pacing.end_cycle(:completed, freed: 700)
  expect pacing.expected_work() == 160 and pacing.trigger() == 900 - 640
}

test "a producer's spare work isn't background speed either" {
  var pacing = in_cycle(used: 500)
  pacing.background_work(40)
  pacing.assist(ann, 160)
  expect pacing.consume(ann, 100) == 0
  pacing.end_cycle(:completed, freed: 0)
  expect pacing.expected_work() == 200 and pacing.trigger() == 900 - 625
}

test "space that's released and consumed again counts as room that the background needed" {
  var pacing = with_no_guess(used: 990)
  pacing.start_cycle()
  pacing.background_work(100)
  pacing.release(600)
  _ = pacing.consume(ann, 600)
  pacing.assist(ann, 900)
  pacing.end_cycle(:completed, freed: 0)
  expect pacing.trigger() == 0
}

test "a cycle can consume more space than an Int holds" {
  most = Int.max_value()
  var pacing = Pacer(Settings { limit: most, worst_work: 10 })
  pacing.start_cycle()
  pacing.background_work(20)
  for _ in 0..3 {
    expect pacing.consume(ann, most) == 0
    pacing.release(most)
  }

  pacing.end_cycle(:completed, freed: 0)
  expect pacing.trigger() == 0
}

test "a cycle that a request had to wait for moves the trigger earlier by that request" {
  var pacing = with_no_guess(used: 900)
  is_refused_first = each(false, true)
  if is_refused_first { expect pacing.consume(ann, 150) fails OverLimit { .. } }
  pacing.start_cycle()
  if not is_refused_first { expect pacing.consume(ann, 150) fails OverLimit { .. } }
  pacing.background_work(100)
  pacing.release(800)
  pacing.end_cycle(each(Outcome.all), freed: 0)
  expect pacing.trigger() == 450 - 150
}

test "the trigger moves earlier after any cycle that a request had to wait for" (
  used: u8,
  steps: List<Step>,
  wanted: u8,
  is_refused_first: Bool,
  outcome: Outcome,
) {
  var pacing = Pacer(Settings { limit: 300, worst_work: 300, used: max(used, 1) })
  too_much = min(pacing.room() + 1 + wanted, 300)
  if is_refused_first { expect pacing.consume(0, too_much) fails OverLimit { .. } }
  pacing.start_cycle()
  if not is_refused_first { expect pacing.consume(0, too_much) fails OverLimit { .. } }

  // Nothing else that happens in the cycle makes up for it.
  for step in steps {
    match step {
      :consume(who, space) => _ = pacing.consume(who, min(space % 40, pacing.room()))
      :release(space) => pacing.release(min(space, pacing.used))
      :background(work) => pacing.background_work(work % 400)
      :assist(who, work) => pacing.assist(who, work % 40)
      :start | :end(_, _) => {}
    }
  }

  before = pacing.trigger()
  pacing.end_cycle(outcome, freed: 0)
  expect pacing.trigger() < before
}

// The cycle has started late, and Ann owes 100.
fn with_ann_in_debt() -> Pacer {
  var pacing = with_used(0)
  _ = pacing.consume(ann, 800)
  pacing.start_cycle()
  expect pacing.consume(ann, 50) == 100
  pacing
}

test "a cycle in which a producer waited for all the work moves the trigger earlier" {
  var pacing = with_ann_in_debt()
  pacing.background_work(100)
  expect pacing.consume(ann, 50) == 100
  pacing.background_work(100)
  pacing.end_cycle(:completed, freed: 600)
  expect pacing.trigger() == 337 and pacing.expected_work() == 200
}

test "a background that fell behind moves the trigger earlier even if the cycle is abandoned" {
  var pacing = with_ann_in_debt()
  pacing.background_work(100)
  pacing.end_cycle(:abandoned, freed: 0)
  expect pacing.trigger() == 337
}

test "the background has fallen behind only if more than half of its work paid debts" {
  var pacing = with_ann_in_debt()
  (work, trigger) = each((200, 547), (199, 337))
  pacing.background_work(work)
  pacing.end_cycle(:completed, freed: 600)
  expect pacing.trigger() == trigger
}

test "a debt that a producer's work paid isn't held against the background" {
  var pacing = with_ann_in_debt()
  pacing.assist(each(ann, bob), 100)
  pacing.background_work(100)
  pacing.end_cycle(:completed, freed: 600)
  expect pacing.trigger() == 532
}

test "a refusal and a background that fell behind move the trigger by the larger of their moves" {
  var pacing = with_used(0)
  _ = pacing.consume(ann, 800)
  pacing.start_cycle()
  expect pacing.consume(bob, 300) fails OverLimit { .. }
  for _ in 0..2 { pacing.background_work(pacing.consume(ann, 50)) }
  pacing.end_cycle(:completed, freed: 600)
  expect pacing.trigger() == 150
}

// The producer consumes, or waits if it's in debt. Then it helps, and then the background works.
data Tick { who: Who, bite: u8, help: u8?, background: u8 }

test "the trigger moves earlier after any cycle whose background mostly paid debts" (
  used: u8,
  cycles: List<(List<Tick>, Outcome)>,
) {
  goal = 270
  var pacing = Pacer(Settings { limit: 300, worst_work: 3000, used })
  for (ticks, outcome) in cycles {
    pacing.start_cycle()
    var background = 0, debts_paid: i128 = 0
    for tick in ticks {
      if pacing.owed_by(tick.who) == 0 {
        _ = pacing.consume(tick.who, min(tick.bite % 20, pacing.room()))
      }

      pacing.assist(tick.who, tick.help else 0)
      owed_before = debts(pacing)
      pacing.background_work(tick.background)
      background += tick.background
      debts_paid += owed_before - debts(pacing)
    }

    before = pacing.trigger()
    pacing.end_cycle(outcome, freed: max(pacing.used - used, 0))
    if 2 * debts_paid > background {
      expect pacing.trigger() <= max(before - (goal - before).ceil_div(4), 0)
    }
  }
}

test "a short cycle lowers the forecast only if it was completed" {
  var pacing = in_cycle(used: 500)
  pacing.background_work(10)
  expect pacing.consume(ann, 2) == 0
  (outcome, expected, trigger) = each((Outcome.completed, 10, 552), (Outcome.abandoned, 200, 450))
  pacing.end_cycle(outcome, freed: 0)
  expect pacing.expected_work() == expected and pacing.trigger() == trigger
}

test "an empty first cycle leaves the guess for the first with some work to replace" {
  var pacing = in_cycle(used: 0)
  pacing.end_cycle(:completed, freed: 0)
  expect pacing.expected_work() == 200 and pacing.trigger() == 552

  _ = pacing.consume(ann, 552)
  pacing.start_cycle()
  expect pacing.consume(ann, 174) == 100
  pacing.assist(ann, 100)
  pacing.background_work(20)
  pacing.end_cycle(:completed, freed: 600)
  expect pacing.expected_work() == 120

  pacing.start_cycle()
  pacing.end_cycle(:completed, freed: 0)
  expect pacing.expected_work() == 90
}

test "without a guess, an empty first cycle leaves the next paced for the worst" {
  var pacing = with_no_guess(used: 0)
  pacing.start_cycle()
  pacing.end_cycle(:completed, freed: 0)
  expect pacing.expected_work() == 1000
}

test "an expected work that an abandoned cycle raised is still the guess" {
  var pacing = with_used(0)
  cycles = [(Outcome.abandoned, 600, 600), (:completed, 0, 600), (:completed, 100, 100)]
  for (outcome, work, expected) in cycles {
    pacing.start_cycle()
    pacing.background_work(work)
    pacing.end_cycle(outcome, freed: 0)
    expect pacing.expected_work() == expected
  }
}

test "the longest cycle is never forgotten, even if it was abandoned" {
  var pacing = with_used(0)
  for (outcome, work) in [(Outcome.abandoned, 5000), (:completed, 200)] {
    pacing.start_cycle()
    pacing.background_work(work)
    pacing.end_cycle(outcome, freed: 0)
  }

  expect pacing.expected_work() == 200
  expect pacing.consume(ann, 900) == 0
  pacing.start_cycle()
  expect pacing.consume(ann, 50) == 200 and pacing.consume(bob, 1) == 96
}
