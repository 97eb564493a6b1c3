// Checks what space costs during a cycle, under a limit that doesn't move.

import pacer { OverLimit, Pacer, Settings }
import ./helpers { Who, ann, bob, cy, di, ed, flo, in_cycle, with_no_guess, with_used }

test "producers are charged in proportion to what they consume" {
  var pacing = in_cycle(used: 500)
  expect pacing.consume(ann, 100) == 50
  expect pacing.consume(bob, 300) == 150
  expect pacing.consume(ann, 10) == 50 + 80
}

test "refused space isn't charged for" {
  var pacing = in_cycle(used: 500)
  expect pacing.consume(ann, 501) fails OverLimit { wanted: 501, room: 500 }
  expect pacing.totals().charged == 0
}

test "a request that's refused with room left leaves the rest of the worst case on that room" {
  var pacing = in_cycle(used: 500)
  pacing.assist(ann, pacing.consume(ann, 400))
  expect pacing.consume(ann, 101) fails OverLimit { wanted: 101, room: 100 }
  expect pacing.work_done() == 200 and pacing.totals().owed == 0
  expect pacing.consume(each(ann, bob), 100) == 800
}

test "producers that wait out their debts can fill the space with no work done" {
  var pacing = in_cycle(used: 500)
  for who in [ann, bob, cy, di] { expect pacing.consume(who, 100) == 50 }
  expect pacing.consume(ed, 100) == 800
  expect pacing.consume(flo, 1) fails OverLimit { wanted: 1, room: 0 }
  expect pacing.work_done() == 0
}

test "a refused producer can finish the cycle unasked, even one that began with no room" {
  var pacing = with_no_guess(used: each(900, 1000))
  pacing.start_cycle()
  expect pacing.consume(ann, 101) fails OverLimit { .. }
  expect pacing.owed_by(ann) == 0
  expect pacing.assist(ann, 1000) == 0
  pacing.end_cycle(:completed, freed: 101)
  expect pacing.consume(ann, 101) == 0
}

test "producers share the cost of space that's released in a cycle that started full" {
  var pacing = in_cycle(used: 1000)
  pacing.background_work(100)
  pacing.release(600)
  expect pacing.consume(ann, 1) == 0 and pacing.credit() == 99
  expect pacing.consume(bob, 599) == 901
  expect pacing.totals().charged == 1001
}

test "each release sets the prices again, until something is consumed" {
  var pacing = in_cycle(used: 1000)
  pacing.release(200)
  pacing.release(400)
  expect pacing.consume(ann, 100) == 40
  pacing.release(300)
  expect pacing.consume(bob, 100) == 40
}

test "a refused request or a request for nothing doesn't fix the prices" {
  var pacing = in_cycle(used: 1000)
  expect pacing.consume(ann, 300) fails OverLimit { .. }
  expect pacing.consume(ann, 0) == 0
  pacing.release(600)
  expect pacing.consume(ann, 100) == 40

  // The request was held up all the same.
  pacing.background_work(200)
  pacing.end_cycle(:completed, freed: 0)
  expect pacing.trigger() == 450 - 300
}

test "a cycle that consumes its last scraps before any release charges the worst case for them" {
  var pacing = in_cycle(used: 998)
  expect pacing.consume(ann, 2) == 1000
  pacing.release(600)
  expect pacing.consume(bob, 600) == 0
}

test "the reserve isn't free once the worst case has proved too low" {
  var pacing = Pacer(Settings { limit: 1000, worst_work: 100, used: 500 })
  pacing.start_cycle()
  pacing.background_work(400)
  pacing.end_cycle(:completed, freed: 0)

  pacing.start_cycle()
  expect pacing.consume(ann, 400) == 400
  expect pacing.consume(bob, 100) == 400
}

test "space that's released before any is consumed costs what it would have from the start" (
  room: u8,
  releases: List<(u8, u8)>,  // Each is some space, and the background's work before it.
  expected: u8,
  bites: List<(Who, u8)>,
) {
  freed = releases.sum(((space, _)) => Int(space))
  settings = Settings { limit: room + freed + 100, worst_work: 1000, expected_work: Int(expected) }
  var released = Pacer(Settings { ..settings, used: freed + 100 })
  var free_already = Pacer(Settings { ..settings, used: 100 })
  released.start_cycle()
  free_already.start_cycle()
  for (space, work) in releases {
    expect released.consume(0, released.room() + 1) fails OverLimit { .. }
    expect released.consume(0, 0) == 0
    released.background_work(work)
    free_already.background_work(work)
    released.release(space)
  }

  for (who, bite) in bites {
    amount = min(Int(bite), released.room())
    expect released.consume(who, amount) == free_already.consume(who, amount)
  }

  rest = released.room()
  expect released.consume(1, rest) == free_already.consume(1, rest)
  expect released.totals() == free_already.totals() and released.credit() == free_already.credit()
  if room + freed > 0 { expect released.work_done() + released.totals().owed >= 1000 }
}
