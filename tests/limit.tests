// Checks changes of the limit, as a user sees them.

import pacer { OverLimit, Pacer, Settings, Space }
import ./helpers {
  ann, bob, cy, di, granted, in_cycle, line_up, turned_away, usual, with_prices_fixed, with_used,
}

test "the trigger keeps its distance from the goal, and forgets one that its bounds altered" {
  var pacing = with_used(0)
  _ = pacing.consume(ann, 500)
  pacing.start_cycle()
  pacing.background_work(30)
  pacing.assist(ann, pacing.consume(ann, 100))
  pacing.background_work(130)
  pacing.end_cycle(:completed, freed: 400)
  for (limit, trigger) in [(2000, 1428), (1000, 528), (20_000, 17_100), (1000, 0), (2000, 900)] {
    pacing.change_limit(limit)
    expect pacing.limit == limit and pacing.trigger() == trigger
    expect pacing.expected_work() == 180 and pacing.totals().charged == 50
  }
}

test "the goal is worked out with the reserve from the settings" {
  var pacing = Pacer(Settings { ..usual, reserve_percent: 25 })
  expect pacing.trigger() == 375
  pacing.change_limit(1001)
  expect pacing.trigger() == 375
  pacing.change_limit(2001)
  expect pacing.trigger() == 1125
}

test "the worst work doesn't follow the limit" {
  var pacing = with_used(0)
  pacing.change_limit(20_000)
  expect pacing.trigger() == 17_100
  expect pacing.consume(ann, 17_100) == 0
  pacing.start_cycle()
  expect pacing.consume(ann, 2900) == 1000
}

test "a new limit takes effect at once, unless it's below the space in use" {
  var pacing = with_used(400)
  expect pacing.change_limit(399) fails :limit_below_used
  expect pacing.room() == 600
  pacing.change_limit(800)
  expect pacing.trigger() == 270 and pacing.should_start()
  expect pacing.consume(ann, 401) fails OverLimit { wanted: 401, room: 400 }
  pacing.change_limit(1000)
  expect pacing.trigger() == 450 and not pacing.should_start()
  pacing.change_limit(400)
  expect pacing.room() == 0 and pacing.trigger() == 0
}

test "a higher limit grants waiting requests in order" {
  var pacing = with_used(900)
  line_up(edit pacing, [(ann, 300), (bob, 50), (cy, 200)])
  pacing.change_limit(1250)
  expect pacing.collect_answers() == [granted(ann, 300), granted(bob, 50)]
  expect pacing.is_waiting(cy) and pacing.room() == 0
  expect pacing.trigger() == 675 and pacing.totals().charged == 0
}

test "a higher limit sets the prices before its grants are charged" {
  var pacing = in_cycle(used: 1000)
  pacing.background_work(100)
  expect pacing.ask(ann, 600) == :waiting
  pacing.change_limit(2000)
  expect pacing.collect_answers() == [granted(ann, 600)]
  expect pacing.totals().charged == 150 and pacing.owed_by(ann) == 50
}

test "a higher limit leaves debts as they are and spreads the prices, but a release doesn't" {
  var pacing = with_prices_fixed()
  pacing.change_limit(2000)
  expect pacing.owed_by(ann) == 50 and pacing.trigger() == 1350
  expect pacing.consume(bob, 100) == 13
  pacing.release(300)
  expect pacing.consume(cy, 100) == 13
}

test "fixed prices stay if a higher limit is gone before anything is consumed" {
  var pacing = with_prices_fixed()
  pacing.change_limit(2000)
  expect pacing.consume(bob, 0) == 0
  expect pacing.consume(bob, 1401) fails OverLimit { .. }
  pacing.change_limit(1000)
  expect pacing.consume(bob, 100) == 50
}

test "a cycle that has consumed nothing is priced for a lower limit" {
  var pacing = in_cycle(used: 200)
  pacing.change_limit(600)
  expect pacing.trigger() == 90 and pacing.consume(ann, 170) == 100
}

// Ann waits for more than the limit, and Bob waits behind her.
fn with_ann_over_the_limit() -> Pacer {
  var pacing = with_used(400)
  line_up(edit pacing, [(ann, 700), (bob, 50)])
  pacing.change_limit(600)
  pacing
}

test "a waiting request that's now over the limit is held up and turned away as usual" {
  var pacing = with_ann_over_the_limit()
  expect pacing.waiting_count() == 2 and pacing.collect_answers().is_empty()
  expect pacing.ask(cy, 601) fails OverLimit { wanted: 601, room: 200 }
  pacing.start_cycle()
  pacing.end_cycle(:completed, freed: 100)
  expect pacing.collect_answers() == [turned_away(ann, 700), granted(bob, 50)]
  expect pacing.used == 350 and pacing.trigger() == 0
}

test "a waiting request that was over the limit is granted if the limit rises again" {
  var pacing = with_ann_over_the_limit()
  pacing.change_limit(1100)
  expect pacing.collect_answers() == [granted(ann, 700)] and pacing.is_waiting(bob)
}

test "a refusal that counted still counts under a limit that's too low for it" {
  var pacing = with_used(100)
  expect pacing.consume(ann, 950) fails OverLimit { .. }
  pacing.change_limit(900)
  expect pacing.trigger() == 360 and pacing.should_start()
  pacing.start_cycle()
  pacing.end_cycle(:completed, freed: 0)
  expect pacing.trigger() == 0 and not pacing.should_start()
}

test "a refusal that was over the limit doesn't count under a higher one" {
  var pacing = with_used(100)
  expect pacing.consume(ann, 1050) fails OverLimit { .. }
  pacing.change_limit(1100)
  expect pacing.trigger() == 540 and not pacing.should_start()
  pacing.start_cycle()
  pacing.end_cycle(:completed, freed: 0)
  expect pacing.trigger() == 640
}

test "a lower limit gives a quiet program no reason to clean again" {
  var pacing = in_cycle(used: 400)
  pacing.end_cycle(:completed, freed: 0)
  pacing.change_limit(500)
  expect pacing.used > pacing.trigger() and not pacing.should_start()
}

test "the worst case is owed by the time that a lower limit is reached" {
  var pacing = with_prices_fixed()
  pacing.change_limit(each(601, 602, 700, 999))
  expect pacing.totals().charged == 50
  expect pacing.consume(bob, pacing.room()) == 950
}

test "after a lower limit, the expected work is still charged by the goal" {
  var pacing = with_prices_fixed()
  pacing.change_limit(800)
  expect pacing.consume(bob, 60) == 75 and pacing.consume(cy, 60) == 75
  expect pacing.used == 720 and pacing.owed_by(ann) == 50
  expect pacing.consume(ann, 1) == 50 + 10

  // Under a higher limit, the runway is back with no work left, and the reserve has the other 790.
  pacing.change_limit(2000)
  expect pacing.consume(ann, 1079) == 50 + 10 and pacing.consume(bob, 100) == 75 + 395
}

test "a lower limit makes no space cheaper, even at the end of the runway" {
  var pacing = with_prices_fixed()
  (taken, cost) = each((298, 1 + 8 * 10), (300, 10 * 10), (310, 10 * 9))
  _ = pacing.consume(ann, taken)
  pacing.change_limit(max(pacing.used, 900) + 80)
  expect pacing.consume(bob, 10) == cost
}

test "fixed prices stay if the lost room comes back before anything is consumed" {
  var pacing = with_prices_fixed()
  pacing.change_limit(each(600, 601))
  expect pacing.consume(bob, 0) == 0
  expect pacing.consume(bob, 2) fails OverLimit { .. }
  if each(false, true) { pacing.change_limit(1000) } else { pacing.release(400 - pacing.room()) }
  expect pacing.consume(bob, 100) == 50
}

test "prices come back down after a dip in the limit, and nothing is refunded" {
  var pacing = with_prices_fixed()
  pacing.change_limit(602)
  expect pacing.consume(bob, 1) == 150
  pacing.change_limit(1000)
  expect pacing.consume(cy, 1) == 0 and pacing.consume(cy, 298) == 0
  expect pacing.consume(di, 10) == 80 and pacing.owed_by(bob) == 150
}

test "a cycle that starts during a dip doesn't keep the dip's prices" {
  var pacing = with_used(300)
  pacing.change_limit(320)
  pacing.start_cycle()
  expect pacing.consume(ann, 1) == 20
  pacing.change_limit(1000)
  expect pacing.consume(bob, 19) == 6
}

test "a higher limit spreads the reserve's work too" {
  var pacing = in_cycle(used: 500)
  expect pacing.consume(ann, 450) == 600
  pacing.change_limit(1020)
  expect pacing.consume(bob, 10) == 58
}

test "a grant under a lower limit is charged as consuming would be" {
  var pacing = with_prices_fixed()
  pacing.change_limit(650)
  line_up(edit pacing, [(bob, 120), (cy, 80)])
  pacing.change_limit(800)
  expect pacing.owed_by(bob) == 150 and pacing.owed_by(cy) == 800
}

test "a limit of the space in use stops all writes, even in the middle of a cycle" {
  var pacing = with_prices_fixed()
  expect pacing.change_limit(599) fails :limit_below_used
  pacing.change_limit(600)
  expect pacing.owed_by(ann) == 50
  expect pacing.consume(bob, 400) fails OverLimit { wanted: 400, room: 0 }
  expect pacing.ask(cy, 100) == :waiting

  // The rest of the worst case falls on the room that comes back.
  pacing.release(200)
  expect pacing.collect_answers() == [granted(cy, 100)] and pacing.owed_by(cy) == 108
  expect pacing.consume(bob, 100) == 843
}

test "usage can be brought down to a quota by withdrawing, and lowering the limit after a release" {
  var pacing = with_prices_fixed()
  pacing.change_limit(600)
  line_up(edit pacing, [(cy, 100)])
  expect pacing.withdraw(cy)
  pacing.release(200)
  pacing.change_limit(400)
  expect pacing.consume(bob, 1) fails OverLimit { wanted: 1, room: 0 }
  expect pacing.collect_answers().is_empty()
  pacing.release(100)
  expect pacing.consume(bob, 100) == 950 and pacing.owed_by(ann) == 50
}

test "a cycle whose limit left it no room asks for nothing, and can still be finished" {
  var pacing = with_prices_fixed()
  pacing.change_limit(600)
  expect pacing.consume(bob, 0) == 0 and pacing.ask(cy, 100) == :waiting
  pacing.background_work(200)
  expect pacing.totals().charged == 50 and pacing.credit() == 150
  pacing.end_cycle(:completed, freed: 100)
  expect pacing.collect_answers() == [granted(cy, 100)] and pacing.room() == 0
}

test "a limit can take all the room that was gained after the worst case was owed" {
  var pacing = with_prices_fixed()
  expect pacing.consume(bob, 400) == 950
  pacing.change_limit(2000)
  pacing.change_limit(1000)
  expect pacing.room() == 0 and pacing.totals().owed == 1000
}

test "a limit can take all the room from a cycle that has consumed nothing" {
  var pacing = in_cycle(used: 500)
  pacing.change_limit(500)
  expect pacing.room() == 0
  pacing.change_limit(1000)
  expect pacing.consume(ann, 100) == 50
}

// The limit is set to leave some room, and then a producer takes some of that.
data Turn { room: Space, who: u8, bite: Space }

test "however the limit moves, the worst case is owed when space runs out, and little more" (
  settings: Settings,
  turns: List<Turn>,
  last_room: u8,
) {
  most = Int.max_value()
  var pacing = Pacer(Settings { ..settings, used: 0 })
  worst = min(max(i128(pacing.expected_work()) * 2, settings.worst_work), most)
  pacing.start_cycle()
  for turn in turns + [Turn { room: max(last_room, 1), who: 0, bite: most }] {
    before = pacing.totals()
    pacing.change_limit(pacing.used.saturating_add(turn.room))
    expect pacing.totals() == before
    _ = pacing.consume(turn.who % 3, min(turn.bite, pacing.room()))
    if turn.room > 0 and pacing.room() == 0 { expect pacing.totals().owed >= worst }
  }

  // Each consumption may be rounded up at two prices.
  expect pacing.totals().owed <= worst + 2 * (turns.size + 1)
}

type Portion = Int where 0 <= it <= 1000

// The limit is set to leave this share of the usual room, and a producer takes this share of that.
data Dip { room: Portion, bite: Portion }

test "once the limit is back, no space costs more than if it had never dipped" (
  used: Portion,
  room_at_start: Portion,
  dips: List<Dip>,
  bite: Portion,
) {
  var steady = with_used(used), dipped = with_used(used)
  dipped.change_limit(used + steady.room() * room_at_start / 1000)
  steady.start_cycle()
  dipped.start_cycle()
  for dip in dips {
    dipped.change_limit(dipped.used + steady.room() * dip.room / 1000)
    amount = dipped.room() * dip.bite / 1000
    _ = steady.consume(ann, amount)
    _ = dipped.consume(ann, amount)
  }

  dipped.change_limit(1000)
  amount = steady.room() * bite / 1000
  expect dipped.consume(bob, amount) <= steady.consume(bob, amount)
}

test "a cycle doesn't charge more for having its limit lowered very often" {
  count = 300_000
  var pacing = Pacer(Settings { ..usual, limit: 2 * count })
  pacing.start_cycle()
  for _ in 0..count {
    pacing.change_limit(pacing.limit - 1)
    _ = pacing.consume(ann, 1)
  }

  expect pacing.room() == 0 and pacing.owed_by(ann) == 1000
}

test "a cycle doesn't charge more for having its limit dip and rise very often" {
  count = 300_000
  var pacing = Pacer(Settings { ..usual, limit: count })
  pacing.start_cycle()
  for turn in 0..count {
    pacing.change_limit(if turn % 2 == 0 { (pacing.used + count + 1) / 2 } else { count })
    _ = pacing.consume(ann, 1)
  }

  expect pacing.room() == 0 and pacing.owed_by(ann) == 1000
}
