// The runway is 800 at a half each, and the reserve is 200 at 3 each.
const usual = Plan { room: 1000, lead: 800, reserve: 200, expected: 400, worst: 1000 }

test "the runway pays for the expected work, and the reserve for the rest" {
  var schedule = Schedule(usual)
  expect schedule.consume(1, 100) == 50
  expect schedule.consume(2, 690) == 345
  expect schedule.consume(1, 20) == 5 + 30
  expect schedule.consume(1, 190) == 570
  expect schedule.consume(1, 500) == 0
}

test "producers that take turns share the rounding" {
  var schedule = Schedule(usual), charged = [0, 0]
  for turn in 0..200 { charged[turn % 2] += schedule.consume(turn % 2, 1) }
  expect charged == [50, 50]
}

test "space costs the same in pieces as all at once" (pieces: List<u8>) {
  var in_pieces = Schedule(usual), at_once = Schedule(usual), charged = 0
  for piece in pieces { charged += in_pieces.consume(1, piece) }
  expect charged == at_once.consume(1, pieces.sum(piece => Int(piece)))
}

test "a late start leaves half of the room as runway" {
  var schedule = Schedule(Plan { ..usual, room: 100 })
  expect schedule.consume(1, 1) == 8
  expect schedule.consume(1, 49) == 392
  expect schedule.consume(1, 1) == 12
}

test "a late start borrows no more of the reserve than makes up the lead" {
  var schedule = Schedule(Plan { ..usual, room: 100, lead: 40 })
  expect schedule.consume(1, 40) == 400
  expect schedule.consume(1, 1) == 10
}

test "with no room for a reserve, the first unit pays for the worst case" {
  var schedule = Schedule(Plan { ..usual, room: each(0, 1) })
  expect schedule.consume(1, 0) == 0
  expect schedule.consume(1, 1) == 1000
}

test "a spread doesn't shrink the reserve, though a new schedule would have less" {
  var schedule = Schedule(usual)
  _ = schedule.consume(1, 100)
  schedule.spread(Plan { ..usual, room: 1100, reserve: 50 }, consumed: 100)
  expect schedule.consume(1, 800) == 350 and schedule.consume(1, 100) == 300
}

test "a spread doesn't shrink the runway, though a new schedule would have less" {
  var schedule = Schedule(usual)
  _ = schedule.consume(1, 100)
  schedule.spread(Plan { ..usual, room: 1100, lead: 500, reserve: 500 }, consumed: 100)
  expect schedule.consume(1, 700) == 350 and schedule.consume(1, 100) == 200
}

test "the largest numbers are priced exactly" {
  most = Int.max_value()
  var schedule = Schedule(Plan { room: most, lead: 1, reserve: 1, expected: most - 1, worst: most })
  expect schedule.consume(1, most - 2) == most - 2
  expect schedule.consume(1, 2) == 2
}
