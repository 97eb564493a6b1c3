import ./tests/helpers { ann, bob, in_cycle, with_no_guess, with_used }

test "the README's example gives the numbers that it shows" {
  var pacer = Pacer(Settings { limit: 1000, worst_work: 1000, expected_work: 200 })
  expect pacer.consume(ann, 500) == 0 and pacer.should_start()
  pacer.start_cycle()
  pacer.background_work(30)
  expect pacer.consume(ann, 100) == 20
  pacer.assist(ann, 20)
  pacer.background_work(130)
  pacer.end_cycle(:completed, freed: 400)
  expect pacer.expected_work() == 180 and pacer.trigger() == 528
}

test "space can be consumed up to the limit, and no further" {
  var pacer = with_no_guess(used: 400)
  expect pacer.consume(ann, 601) fails OverLimit { wanted: 601, room: 600 }
  expect pacer.consume(ann, Int.max_value()) fails OverLimit { .. }
  expect pacer.consume(ann, 600) == 0
  expect pacer.room() == 0
  expect pacer.consume(ann, 1) fails OverLimit { wanted: 1, room: 0 }
}

test "a pacer can't begin over its limit" {
  expect Pacer(Settings { limit: 10, worst_work: 10, used: 11 }) fails OverLimit {
    wanted: 11,
    room: 10,
  }
}

test "only space that's in use can be released" {
  var pacer = with_no_guess(used: 400)
  expect pacer.release(401) fails :freed_more_than_used
  pacer.release(400)
  expect pacer.room() == 1000
}

test "producers are charged in proportion to what they consume" {
  var pacer = in_cycle(used: 500)
  expect pacer.consume(ann, 100) == 50
  expect pacer.consume(bob, 300) == 150
  expect pacer.consume(ann, 10) == 50 + 80
}

test "nobody is asked to help until the credit is gone" {
  var pacer = in_cycle(used: 500)
  pacer.background_work(60)
  expect pacer.consume(ann, 100) == 0 and pacer.credit() == 10
  expect pacer.consume(bob, 100) == 40 and pacer.credit() == 0
  pacer.background_work(45)
  expect pacer.owed_by(bob) == 0 and pacer.credit() == 5
}

test "a producer's extra work helps the others" {
  var pacer = in_cycle(used: 500)
  expect pacer.consume(ann, 100) == 50 and pacer.consume(bob, 100) == 50
  expect pacer.assist(bob, 20) == 30
  expect pacer.assist(bob, 40) == 0
  expect pacer.owed_by(ann) == 40 and pacer.credit() == 0
}

test "a producer that waits is paid, though the one ahead of it is always back in debt" {
  var pacer = in_cycle(used: 500)
  expect pacer.consume(ann, 20) == 10 and pacer.consume(bob, 10) == 5

  // Ann finishes what the background leaves of each debt before she consumes more.
  for _ in 0..15 {
    pacer.background_work(4)
    pacer.assist(ann, pacer.owed_by(ann))
    _ = pacer.consume(ann, 20)
  }

  expect pacer.owed_by(bob) == 0
}

test "what's owed at a cycle's end is forgiven" {
  var pacer = in_cycle(used: 500)
  expect pacer.consume(ann, 100) == 50
  pacer.assist(ann, 20)
  pacer.end_cycle(:completed, freed: 350)
  expect pacer.totals() == Totals { charged: 50, paid: 20, forgiven: 30, owed: 0 }
  expect pacer.used == 250 and pacer.consume(ann, 100) == 0
}

test "refused space isn't charged for" {
  var pacer = in_cycle(used: 500)
  expect pacer.consume(ann, 501) fails OverLimit { wanted: 501, room: 500 }
  expect pacer.totals().charged == 0
}

test "a request that's refused with room left leaves the rest of the worst case on that room" {
  var pacer = in_cycle(used: 500)
  pacer.assist(ann, pacer.consume(ann, 400))
  expect pacer.consume(ann, 101) fails OverLimit { wanted: 101, room: 100 }
  expect pacer.work_done() == 200 and pacer.totals().owed == 0
  expect pacer.consume(each(ann, bob), 100) == 800
}

test "a refused producer can finish the cycle unasked, even one that began with no room" {
  var pacer = with_no_guess(used: each(900, 1000))
  pacer.start_cycle()
  expect pacer.consume(ann, 101) fails OverLimit { .. }
  expect pacer.owed_by(ann) == 0
  expect pacer.assist(ann, 1000) == 0
  pacer.end_cycle(:completed, freed: 101)
  expect pacer.consume(ann, 101) == 0
}

test "producers share the cost of space that's released in a cycle that started full" {
  var pacer = in_cycle(used: 1000)
  pacer.background_work(100)
  pacer.release(600)
  expect pacer.consume(ann, 1) == 0 and pacer.credit() == 99
  expect pacer.consume(bob, 599) == 901
  expect pacer.totals().charged == 1001
}

test "each release sets the prices again, until something is consumed" {
  var pacer = in_cycle(used: 1000)
  pacer.release(200)
  pacer.release(400)
  expect pacer.consume(ann, 100) == 40
  pacer.release(300)
  expect pacer.consume(bob, 100) == 40
}

test "a refused request or a request for nothing doesn't fix the prices" {
  var pacer = in_cycle(used: 1000)
  expect pacer.consume(ann, 300) fails OverLimit { .. }
  expect pacer.consume(ann, 0) == 0
  pacer.release(600)
  expect pacer.consume(ann, 100) == 40

  // The request was held up all the same.
  pacer.background_work(200)
  pacer.end_cycle(:completed, freed: 0)
  expect pacer.trigger() == 450 - 300
}

test "a cycle that consumes its last scraps before any release charges the worst case for them" {
  var pacer = in_cycle(used: 998)
  expect pacer.consume(ann, 2) == 1000
  pacer.release(600)
  expect pacer.consume(bob, 600) == 0
}

test "reports that make no sense are rejected" {
  var pacer = in_cycle(used: 500)
  expect pacer.start_cycle() fails :cycle_running
  expect pacer.end_cycle(:completed, freed: 501) fails :freed_more_than_used
  pacer.background_work(Int.max_value())
  expect pacer.background_work(1) fails :too_much_work
  expect pacer.assist(ann, 1) fails :too_much_work
  pacer.end_cycle(:completed, freed: 500)
  expect pacer.background_work(1) fails :no_cycle
  expect pacer.assist(ann, 1) fails :no_cycle
  expect pacer.end_cycle(:completed, freed: 0) fails :no_cycle
}

test "cycles are numbered from 1 as they start, however they end" {
  var pacer = with_no_guess(used: 0)
  expect pacer.cycle_number() == 0
  for number in 1..=3 {
    pacer.start_cycle()
    expect pacer.start_cycle() fails :cycle_running
    expect pacer.cycle_number() == number
    pacer.end_cycle(each(Outcome.all), freed: 0)
    expect pacer.cycle_number() == number
  }
}

test "a cycle is due at the trigger" {
  var pacer = with_no_guess(used: 0)
  _ = pacer.consume(ann, 449)
  expect not pacer.should_start()
  _ = pacer.consume(ann, 1)
  expect pacer.should_start()
  pacer.start_cycle()
  _ = pacer.consume(ann, 1)
  expect not pacer.should_start()
}

test "help from producers counts as work, but not as background speed" {
  var pacer = in_cycle(used: 500)
  pacer.background_work(100)
  pacer.assist(ann, pacer.consume(ann, 320))
  pacer.end_cycle(:completed, freed: 700)
  expect pacer.expected_work() == 160 and pacer.trigger() == 900 - 640
}

test "a cycle that freed nothing isn't repeated until there's a reason" {
  var pacer = with_no_guess(used: 950)
  expect pacer.should_start()
  pacer.start_cycle()
  pacer.end_cycle(:abandoned, freed: 0)
  expect pacer.should_start()
  pacer.start_cycle()
  pacer.end_cycle(:completed, freed: 0)
  expect not pacer.should_start()
  _ = pacer.consume(ann, 1)
  expect pacer.should_start()
}

test "a refusal below the trigger calls for one cycle, if the request could ever fit" {
  var pacer = with_no_guess(used: 0)
  _ = pacer.consume(ann, 100)
  expect pacer.consume(ann, 1001) fails OverLimit { .. }
  expect not pacer.should_start()
  expect pacer.consume(ann, 1000) fails OverLimit { .. }
  expect pacer.should_start()
  pacer.start_cycle()
  pacer.end_cycle(:completed, freed: 0)
  expect not pacer.should_start()
}

test "a refusal during a cycle calls for another, unless this one makes room" {
  var pacer = in_cycle(used: 500)
  expect pacer.consume(ann, 900) fails OverLimit { .. }
  freed = each(399, 400)
  pacer.end_cycle(:completed, freed)
  expect pacer.should_start() == (freed == 399)
}

test "a smaller refusal doesn't hide a larger one that still doesn't fit" {
  var pacer = in_cycle(used: 500)
  for amount in each([900, 600], [600, 900]) {
    expect pacer.consume(ann, amount) fails OverLimit { .. }
  }

  pacer.end_cycle(:completed, freed: 200)
  expect pacer.room() == 700 and not pacer.has_new_mess
  expect pacer.should_start()
  pacer.release(200)
  expect not pacer.should_start()
}

test "a cycle that a request had to wait for moves the trigger earlier by that request" {
  var pacer = with_no_guess(used: 900)
  is_refused_first = each(false, true)
  if is_refused_first { expect pacer.consume(ann, 150) fails OverLimit { .. } }
  pacer.start_cycle()
  if not is_refused_first { expect pacer.consume(ann, 150) fails OverLimit { .. } }
  pacer.background_work(100)
  pacer.release(800)
  pacer.end_cycle(each(Outcome.all), freed: 0)
  expect pacer.trigger() == 450 - 150
}

// The cycle has started late, and Ann owes 100.
fn with_ann_in_debt() -> Pacer {
  var pacer = with_used(0)
  _ = pacer.consume(ann, 800)
  pacer.start_cycle()
  expect pacer.consume(ann, 50) == 100
  pacer
}

test "a cycle in which a producer waited for all the work moves the trigger earlier" {
  var pacer = with_ann_in_debt()
  pacer.background_work(100)
  expect pacer.consume(ann, 50) == 100
  pacer.background_work(100)
  pacer.end_cycle(:completed, freed: 600)
  expect pacer.trigger() == 337 and pacer.expected_work() == 200
}

test "a background that fell behind moves the trigger earlier even if the cycle is abandoned" {
  var pacer = with_ann_in_debt()
  pacer.background_work(100)
  pacer.end_cycle(:abandoned, freed: 0)
  expect pacer.trigger() == 337
}

test "the background has fallen behind only if more than half of its work paid debts" {
  var pacer = with_ann_in_debt()
  (work, trigger) = each((200, 547), (199, 337))
  pacer.background_work(work)
  pacer.end_cycle(:completed, freed: 600)
  expect pacer.trigger() == trigger
}

test "a debt that a producer's work paid isn't held against the background" {
  var pacer = with_ann_in_debt()
  pacer.assist(each(ann, bob), 100)
  pacer.background_work(100)
  pacer.end_cycle(:completed, freed: 600)
  expect pacer.trigger() == 532
}

test "a refusal and a background that fell behind move the trigger by the larger of their moves" {
  var pacer = with_used(0)
  _ = pacer.consume(ann, 800)
  pacer.start_cycle()
  expect pacer.consume(bob, 300) fails OverLimit { .. }
  for _ in 0..2 { pacer.background_work(pacer.consume(ann, 50)) }
  pacer.end_cycle(:completed, freed: 600)
  expect pacer.trigger() == 150
}

test "a request for nothing gives a quiet program no reason to clean again" {
  var pacer = with_no_guess(used: 950)
  pacer.start_cycle()
  expect pacer.consume(ann, 0) == 0
  pacer.end_cycle(:completed, freed: 0)
  expect pacer.consume(ann, 0) == 0
  expect pacer.used >= pacer.trigger() and not pacer.should_start()
}

test "a short cycle lowers the forecast only if it was completed" {
  var pacer = in_cycle(used: 500)
  pacer.background_work(10)
  expect pacer.consume(ann, 2) == 0
  (outcome, expected, trigger) = each((Outcome.completed, 10, 552), (Outcome.abandoned, 200, 450))
  pacer.end_cycle(outcome, freed: 0)
  expect pacer.expected_work() == expected and pacer.trigger() == trigger
}

test "an empty first cycle leaves the guess for the first with some work to replace" {
  var pacer = in_cycle(used: 0)
  pacer.end_cycle(:completed, freed: 0)
  expect pacer.expected_work() == 200 and pacer.trigger() == 552

  _ = pacer.consume(ann, 552)
  pacer.start_cycle()
  expect pacer.consume(ann, 174) == 100
  pacer.assist(ann, 100)
  pacer.background_work(20)
  pacer.end_cycle(:completed, freed: 600)
  expect pacer.expected_work() == 120

  pacer.start_cycle()
  pacer.end_cycle(:completed, freed: 0)
  expect pacer.expected_work() == 90
}

test "without a guess, an empty first cycle leaves the next paced for the worst" {
  var pacer = with_no_guess(used: 0)
  pacer.start_cycle()
  pacer.end_cycle(:completed, freed: 0)
  expect pacer.expected_work() == 1000
}

test "a producer's spare work isn't background speed either" {
  var pacer = in_cycle(used: 500)
  pacer.background_work(40)
  pacer.assist(ann, 160)
  expect pacer.consume(ann, 100) == 0
  pacer.end_cycle(:completed, freed: 0)
  expect pacer.expected_work() == 200 and pacer.trigger() == 900 - 625
}

test "space that's released and consumed again counts as room that the background needed" {
  var pacer = with_no_guess(used: 990)
  pacer.start_cycle()
  pacer.background_work(100)
  pacer.release(600)
  _ = pacer.consume(ann, 600)
  pacer.assist(ann, 900)
  pacer.end_cycle(:completed, freed: 0)
  expect pacer.trigger() == 0
}

test "a cycle can consume more space than an Int holds" {
  most = Int.max_value()
  var pacer = Pacer(Settings { limit: most, worst_work: 10 })
  pacer.start_cycle()
  pacer.background_work(20)
  for _ in 0..3 {
    expect pacer.consume(ann, most) == 0
    pacer.release(most)
  }

  pacer.end_cycle(:completed, freed: 0)
  expect pacer.trigger() == 0
}

test "the reserve isn't free once the worst case has proved too low" {
  var pacer = Pacer(Settings { limit: 1000, worst_work: 100, used: 500 })
  pacer.start_cycle()
  pacer.background_work(400)
  pacer.end_cycle(:completed, freed: 0)

  pacer.start_cycle()
  expect pacer.consume(ann, 400) == 400
  expect pacer.consume(bob, 100) == 400
}

test "failures say what was wrong" {
  refusal = OverLimit { wanted: 7, room: 3 }
  expect "{refusal}" == "wanted 7 of space, but the limit leaves room for 3"
  expect BadReport.all.map(report => "{report}") == [
    "no cleanup cycle is running",
    "a cleanup cycle is running already",
    "the work is for another cycle than the one that's running",
    "more space was freed than was in use",
    "the work of one cycle doesn't fit in an Int",
    "the producer is waiting for space already",
    "the limit is less than the space in use",
  ]
}
