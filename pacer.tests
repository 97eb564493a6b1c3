// Checks the basics: the hard limit, bad reports, the cycles' numbers and when one is due. Each
// other subject has a file in tests/.

import ./tests/helpers { ann, in_cycle, with_no_guess, with_used }

test "the README's example gives the numbers that it shows" {
  var pacer = Pacer(Settings { limit: 1000, worst_work: 1000, expected_work: 200 })
  expect pacer.consume(ann, 500) == 0 and pacer.should_start()
  pacer.start_cycle()
  pacer.background_work(30)
  expect pacer.consume(ann, 100) == 20
  pacer.assist(ann, 20)
  pacer.background_work(130)
  pacer.end_cycle(:completed, freed: 400)
  expect pacer.expected_work() == 180 and pacer.trigger() == 528
}

test "space can be consumed up to the limit, and no further" {
  var pacer = with_no_guess(used: 400)
  expect pacer.consume(ann, 601) fails OverLimit { wanted: 601, room: 600 }
  expect pacer.consume(ann, Int.max_value()) fails OverLimit { .. }
  expect pacer.consume(ann, 600) == 0
  expect pacer.room() == 0
  expect pacer.consume(ann, 1) fails OverLimit { wanted: 1, room: 0 }
}

test "a pacer can't begin over its limit" {
  expect Pacer(Settings { limit: 10, worst_work: 10, used: 11 }) fails OverLimit {
    wanted: 11,
    room: 10,
  }
}

test "only space that's in use can be released" {
  var pacer = with_no_guess(used: 400)
  expect pacer.release(401) fails :freed_more_than_used
  pacer.release(400)
  expect pacer.room() == 1000
}

test "reports that make no sense are rejected" {
  var pacer = in_cycle(used: 500)
  expect pacer.start_cycle() fails :cycle_running
  expect pacer.end_cycle(:completed, freed: 501) fails :freed_more_than_used
  pacer.background_work(Int.max_value())
  expect pacer.background_work(1) fails :too_much_work
  expect pacer.assist(ann, 1) fails :too_much_work
  pacer.end_cycle(:completed, freed: 500)
  expect pacer.background_work(1) fails :no_cycle
  expect pacer.assist(ann, 1) fails :no_cycle
  expect pacer.end_cycle(:completed, freed: 0) fails :no_cycle
}

test "a report that names a cycle needs one running, then the right one, and then work that fits" {
  var pacer = with_used(0)
  expect pacer.background_work_in(0, 1) fails :no_cycle
  pacer.start_cycle()
  expect pacer.background_work_in(0, 1) fails :wrong_cycle
  pacer.background_work_in(1, Int.max_value())
  expect pacer.background_work_in(2, 1) fails :wrong_cycle
  expect pacer.background_work_in(1, 1) fails :too_much_work
}

test "failures say what was wrong" {
  refusal = OverLimit { wanted: 7, room: 3 }
  expect "{refusal}" == "wanted 7 of space, but the limit leaves room for 3"
  expect BadReport.all.map(report => "{report}") == [
    "no cleanup cycle is running",
    "a cleanup cycle is running already",
    "the work is for another cycle than the one that's running",
    "more space was freed than was in use",
    "the work of one cycle doesn't fit in an Int",
    "the producer is waiting for space already",
    "the limit is less than the space in use",
  ]
}

test "cycles are numbered from 1 as they start, however they end" {
  var pacer = with_no_guess(used: 0)
  expect pacer.cycle_number() == 0
  for number in 1..=3 {
    pacer.start_cycle()
    expect pacer.start_cycle() fails :cycle_running
    expect pacer.cycle_number() == number
    pacer.end_cycle(each(Outcome.all), freed: 0)
    expect pacer.cycle_number() == number
  }
}

test "a cycle is due at the trigger" {
  var pacer = with_no_guess(used: 0)
  _ = pacer.consume(ann, 449)
  expect not pacer.should_start()
  _ = pacer.consume(ann, 1)
  expect pacer.should_start()
  pacer.start_cycle()
  _ = pacer.consume(ann, 1)
  expect not pacer.should_start()
}

test "a cycle that freed nothing isn't repeated until there's a reason" {
  var pacer = with_no_guess(used: 950)
  expect pacer.should_start()
  pacer.start_cycle()
  pacer.end_cycle(:abandoned, freed: 0)
  expect pacer.should_start()
  pacer.start_cycle()
  pacer.end_cycle(:completed, freed: 0)
  expect not pacer.should_start()
  _ = pacer.consume(ann, 1)
  expect pacer.should_start()
}

test "a refusal below the trigger calls for one cycle, if the request could ever fit" {
  var pacer = with_no_guess(used: 0)
  _ = pacer.consume(ann, 100)
  expect pacer.consume(ann, 1001) fails OverLimit { .. }
  expect not pacer.should_start()
  expect pacer.consume(ann, 1000) fails OverLimit { .. }
  expect pacer.should_start()
  pacer.start_cycle()
  pacer.end_cycle(:completed, freed: 0)
  expect not pacer.should_start()
}

test "a refusal during a cycle calls for another, unless this one makes room" {
  var pacer = in_cycle(used: 500)
  expect pacer.consume(ann, 900) fails OverLimit { .. }
  freed = each(399, 400)
  pacer.end_cycle(:completed, freed)
  expect pacer.should_start() == (freed == 399)
}

test "a smaller refusal doesn't hide a larger one that still doesn't fit" {
  var pacer = in_cycle(used: 500)
  for amount in each([900, 600], [600, 900]) {
    expect pacer.consume(ann, amount) fails OverLimit { .. }
  }

  pacer.end_cycle(:completed, freed: 200)
  expect pacer.room() == 700 and not pacer.has_new_mess
  expect pacer.should_start()
  pacer.release(200)
  expect not pacer.should_start()
}

test "a request for nothing gives a quiet program no reason to clean again" {
  var pacer = with_no_guess(used: 950)
  pacer.start_cycle()
  expect pacer.consume(ann, 0) == 0
  pacer.end_cycle(:completed, freed: 0)
  expect pacer.consume(ann, 0) == 0
  expect pacer.used >= pacer.trigger() and not pacer.should_start()
}
