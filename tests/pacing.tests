// Runs whole cycles with producers that do as they're asked, to see that the pacing works.

import pacer { OverLimit, Pacer, Settings }

// In each tick of a cycle, the background does `speed` of work and a producer takes `bite` of
// space. A cycle frees all that was in use at its start, apart from `live`.
data Load { work: Int, speed: Int, bite: Int, live: Int, frees_as_it_goes: Bool = false }

data Run { helped: Int, peak: Int }

// A refusal fails the test, since nothing catches it.
fn run_cycle(edit pacing: Pacer, load: Load) -> Run {
  while not pacing.should_start() { expect pacing.consume(0, load.bite) == 0 }

  pacing.start_cycle()
  garbage = max(pacing.used - load.live, 0)
  var left = load.work, freed = 0, helped = 0, peak = pacing.used, producer = 0
  while left > 0 {
    step = min(load.speed, left)
    pacing.background_work(step)
    left -= step
    if left == 0 { break }

    help = min(pacing.consume(producer, load.bite), left)
    pacing.assist(producer, help)
    left -= help
    helped += help
    peak = max(peak, pacing.used)
    producer = (producer + 1) % 3

    if load.frees_as_it_goes {
      freed_by_now = garbage * (load.work - left) / load.work
      pacing.release(freed_by_now - freed)
      freed = freed_by_now
    }
  }

  pacing.end_cycle(:completed, garbage - freed)
  Run { helped, peak }
}

// Returns the last of enough cycles for the pacer to settle.
fn settle(edit pacing: Pacer, load: Load) -> Run {
  for _ in 0..40 { _ = run_cycle(edit pacing, load) }
  run_cycle(edit pacing, load)
}

const goal = 90_000
const usual = Load { work: 20_000, speed: 200, bite: 100, live: 20_000 }

fn fresh() -> Pacer { Pacer(Settings { limit: 100_000, worst_work: 100_000 }) }

test "a steady load settles with no help, and doesn't start much earlier than it must" {
  var pacing = fresh()
  load = Load { ..usual, speed: each(80, 200, 400) }
  run = settle(edit pacing, load)
  needed = load.work / load.speed * load.bite
  expect run.helped == 0 and run.peak <= goal
  expect needed <= goal - pacing.trigger() <= needed * 5 / 4
}

test "the trigger follows a slower background in one cycle, and comes back" {
  var pacing = fresh()
  _ = settle(edit pacing, usual)
  settled = pacing.trigger()

  slow = Load { ..usual, speed: 80 }
  expect run_cycle(edit pacing, slow).helped > 0
  expect pacing.trigger() < settled
  expect run_cycle(edit pacing, slow).helped == 0

  _ = settle(edit pacing, usual)
  expect pacing.trigger() == settled
}

test "a background that can't keep up doesn't let usage creep into the reserve" {
  var pacing = fresh()
  run = settle(edit pacing, Load {
    ..usual,
    speed: each(0, 5),
    frees_as_it_goes: each(false, true),
  })

  expect run.helped > 0 and run.peak <= goal
}

test "a cycle that starts on time and takes the expected work stays out of the reserve" {
  (reserve_percent, own_goal) = each((10, 90_000), (50, 50_000))
  var pacing = Pacer(Settings { limit: 100_000, worst_work: 100_000, reserve_percent })
  light = Load { ..usual, work: 2000, live: 0 }
  _ = settle(edit pacing, light)
  expect run_cycle(edit pacing, Load { ..light, speed: 0 }).peak <= own_goal
}

test "a worst case that comes as a surprise still ends within the limit" {
  var pacing = fresh()
  _ = run_cycle(edit pacing, Load { ..usual, work: 1 })  // This replaces the guess.
  work = each(0, 1, 20_000)
  _ = settle(edit pacing, Load { ..usual, work })
  expect pacing.expected_work() == work
  run = run_cycle(edit pacing, Load { ..usual, work: 100_000, speed: each(0, 5) })
  expect run.peak > goal
}

test "a load that meets the limit moves the trigger earlier, until it's no longer refused" {
  var pacing = fresh()
  _ = settle(edit pacing, Load { ..usual, speed: usual.work, live: 0 })
  expect pacing.trigger() == 85_500

  // A cycle that starts at this trigger has room for none of these.
  large = Load { work: 2000, speed: 500, bite: 15_000, live: 0 }
  expect refusals_in_cycle(edit pacing, large) > 0
  expect pacing.trigger() < 85_500
  for _ in 0..40 { expect refusals_in_cycle(edit pacing, large) == 0 }
}

// A producer that's refused tries again in the next tick.
fn refusals_in_cycle(edit pacing: Pacer, load: Load) -> Int {
  while not pacing.should_start() { expect pacing.consume(0, load.bite) == 0 }

  pacing.start_cycle()
  var refusals = 0
  while pacing.work_done() < load.work {
    _ = pacing.assist(0, pacing.consume(0, load.bite)) catch OverLimit(_) { refusals += 1 }
    pacing.background_work(load.speed)
  }

  pacing.end_cycle(:completed, pacing.used - load.live)
  refusals
}

test "a producer that waits out its debts is seldom stalled, though every cycle starts late" {
  live = 30_000
  work = 30_000
  settings = Settings { limit: 100_000, worst_work: 100_000, expected_work: work, used: live }
  var pacing = Pacer(settings), cycles = 0, ticks = 0, stalled = 0, due_for = 0, garbage = 0
  while cycles < 40 {
    due_for = if pacing.should_start() { due_for + 1 } else { 0 }
    if due_for >= 1000 {
      pacing.start_cycle()
      garbage = pacing.used - live
    }

    if pacing.is_running() { pacing.background_work(20) }

    // A refusal fails the test, since nothing catches it.
    if pacing.owed_by(0) > 0 { stalled += 1 } else { _ = pacing.consume(0, 10) }
    if pacing.work_done() >= work {
      pacing.end_cycle(:completed, garbage)
      cycles += 1
    }

    ticks += 1
  }

  expect stalled * 100 / ticks < 2
}

type Brief { work: u8, speed: u8 }

test "no cycle that starts with room runs out of it" (limit: u8, cycles: List<Brief>) {
  var pacing = Pacer(Settings { limit: Int(limit) + 2, worst_work: 255 })
  for cycle in cycles {
    _ = run_cycle(edit pacing, Load { work: cycle.work, speed: cycle.speed % 8, bite: 1, live: 0 })
  }
}

type Bite = Int where 1 <= it <= 150

test "a request is only refused as far short of the worst case as its size allows" (
  used: u8,
  expected: u8,
  bites: List<Bite>,
  last_bite: Bite,
) {
  worst = 1000
  reserve = 100
  settings = Settings { limit: 1000, worst_work: worst, expected_work: Int(expected), used }
  var pacing = Pacer(settings), turn = 0
  pacing.start_cycle()
  loop {
    bite = bites.get(turn) else last_bite
    owed = pacing.consume(turn % 3, bite) catch OverLimit(refusal) {
      expect (worst - pacing.work_done()) * reserve < worst * bite
      expect pacing.work_done() + pacing.consume(turn % 3, refusal.room) >= worst
      return
    }

    pacing.assist(turn % 3, owed)
    turn += 1
  }
}
