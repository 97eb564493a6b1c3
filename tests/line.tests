// Checks the line in which requests wait for space, as a user sees it.

import pacer { Outcome, OverLimit, Pacer, Settings }
import ./helpers { ann, bob, cy, di, ed, granted, in_cycle, line_up, turned_away, with_used }

test "requests wait their turn even if they fit, and plain consuming doesn't" {
  var pacing = with_used(900)
  line_up(edit pacing, [(ann, 300), (bob, 50)])
  expect pacing.consume(cy, 20) == 0
  pacing.start_cycle()
  pacing.background_work(200)
  pacing.end_cycle(:completed, freed: 400)
  expect pacing.collect_answers() == [granted(ann, 300), granted(bob, 50)]
  expect pacing.collect_answers().is_empty()
  expect pacing.used == 870 and pacing.totals().charged == 0 and pacing.trigger() == 150
}

test "a release sets the prices before its grants are charged" {
  var pacing = in_cycle(used: 1000)
  pacing.background_work(100)
  line_up(edit pacing, [(ann, 1), (bob, 599)])
  pacing.release(600)
  expect pacing.collect_answers() == [granted(ann, 1), granted(bob, 599)]
  expect pacing.owed_by(ann) == 0 and pacing.owed_by(bob) == 901
  expect pacing.totals().charged == 1001
}

test "a cycle is due while anyone waits, and a withdrawal lets the next request through" {
  var pacing = with_used(400)
  expect not pacing.should_start()
  line_up(edit pacing, [(ann, 700)])
  expect pacing.should_start() and pacing.is_waiting(ann)
  expect pacing.withdraw(ann)
  expect not pacing.should_start() and not pacing.is_waiting(ann)

  line_up(edit pacing, [(ann, 700), (bob, 40)])
  expect pacing.waiting_count() == 2
  expect pacing.withdraw(ann)
  expect not pacing.withdraw(bob)
  expect pacing.collect_answers() == [granted(bob, 40)]
  expect pacing.used == 440 and not pacing.should_start()
}

test "asking is just consuming for nothing, for too much, or for what fits while nobody waits" {
  var pacing = in_cycle(used: 800)
  expect pacing.ask(ann, 50) == :owes(100)
  line_up(edit pacing, [(bob, 200)])
  expect pacing.ask(bob, each(10, 0, 1001)) fails :already_waiting
  expect pacing.ask(cy, 0) == :owes(0)
  expect pacing.ask(cy, 1001) fails OverLimit { wanted: 1001, room: 150 }
  line_up(edit pacing, [(cy, 25)])
  expect pacing.withdraw(bob)
  expect pacing.collect_answers() == [granted(cy, 25)] and pacing.owed_by(cy) == 50

  pacing.assist(ann, 100)
  pacing.assist(cy, 50)
  pacing.background_work(50)
  pacing.end_cycle(:completed, freed: 600)
  expect pacing.used == 275 and pacing.trigger() == 250
}

test "a waiting producer may still consume and assist" {
  var pacing = in_cycle(used: 800)
  line_up(edit pacing, [(ann, 300)])
  expect pacing.consume(ann, 50) == 100 and pacing.assist(ann, 100) == 0
  expect pacing.is_waiting(ann) and pacing.used == 850
}

test "a grant at a cycle's end is free, and counts toward the next cycle" {
  var pacing = with_used(1000)
  line_up(edit pacing, [(ann, 1000)])
  pacing.start_cycle()
  pacing.end_cycle(each(Outcome.all), freed: 1000)
  expect pacing.used == 1000 and pacing.totals().charged == 0 and pacing.should_start()
  expect pacing.collect_answers() == [granted(ann, 1000)]
}

test "a report that's rejected grants nothing" {
  var pacing = with_used(900)
  line_up(edit pacing, [(ann, 300)])
  expect pacing.release(901) fails :freed_more_than_used
  expect pacing.end_cycle(:completed, freed: 500) fails :no_cycle
  expect pacing.is_waiting(ann) and pacing.used == 900
}

test "a cycle holds up a request that's left at the front, but not one that passes through" {
  var pacing = in_cycle(used: 950)
  pacing.background_work(2000)
  line_up(edit pacing, [(ann, 60), (bob, 200), (cy, 100)])
  (freed, largest) = each((0, 60), (100, 200), (300, 100), (400, 60))
  pacing.release(freed)
  if freed > 0 { _ = pacing.withdraw(bob) }

  // Whoever reaches the front only now wasn't held up.
  pacing.end_cycle(each(Outcome.all), freed: 10)
  expect pacing.trigger() == 450 - largest
}

test "a completed cycle turns away what doesn't fit, until it grants something" {
  var pacing = with_used(900)
  line_up(edit pacing, [(ann, 500), (bob, 400), (cy, 150), (di, 300)])
  pacing.start_cycle()
  line_up(edit pacing, [(ed, 10)])
  pacing.end_cycle(:completed, freed: 100)
  expect pacing.collect_answers()
    == [turned_away(ann, 500), turned_away(bob, 400), granted(cy, 150)]
  expect pacing.is_waiting(di) and pacing.is_waiting(ed) and pacing.used == 950

  pacing.start_cycle()
  pacing.end_cycle(:abandoned, freed: 0)
  expect pacing.collect_answers().is_empty()

  pacing.start_cycle()
  pacing.end_cycle(:completed, freed: 0)
  expect pacing.collect_answers() == [turned_away(di, 300), granted(ed, 10)]
  expect pacing.used == 960
}

test "a request is only turned away by a cycle that started after it joined" {
  var pacing = in_cycle(used: 900)
  line_up(edit pacing, [(ann, 300), (bob, 400)])
  pacing.background_work(200)
  pacing.end_cycle(:completed, freed: 0)
  expect pacing.waiting_count() == 2 and pacing.should_start() and pacing.trigger() == 150

  expect pacing.withdraw(bob)
  pacing.start_cycle()
  pacing.end_cycle(:completed, freed: 0)
  expect pacing.collect_answers() == [turned_away(ann, 300)]
  expect not pacing.should_start()
}

test "a grant earlier in the cycle spares the rest of the line, even once it's collected" {
  var pacing = with_used(900)
  line_up(edit pacing, [(ann, 150), (bob, 400)])
  pacing.start_cycle()
  pacing.release(50)
  expect pacing.collect_answers() == [granted(ann, 150)]
  pacing.end_cycle(:completed, freed: 0)
  expect pacing.is_waiting(bob)
}

test "plain consuming can get a request turned away that would have fitted" {
  var pacing = with_used(900)
  line_up(edit pacing, [(ann, 300)])
  pacing.start_cycle()
  (taken, answer) = each((0, granted(ann, 300)), (1, turned_away(ann, 300)))
  _ = pacing.consume(bob, taken)
  pacing.end_cycle(:completed, freed: 200)
  expect pacing.collect_answers() == [answer]
}

test "space that's released just after a cycle's end is too late for a waiting request" {
  var pacing = with_used(900)
  line_up(edit pacing, [(ann, 300)])
  pacing.start_cycle()
  pacing.end_cycle(:completed, freed: 0)
  pacing.release(500)
  expect pacing.collect_answers() == [turned_away(ann, 300)] and pacing.used == 400
}

test "space that's released just before a cycle's end is granted, and the end forgives its charge" {
  var pacing = with_used(900)
  line_up(edit pacing, [(ann, 300)])
  pacing.start_cycle()
  pacing.release(500)
  expect pacing.collect_answers() == [granted(ann, 300)] and pacing.owed_by(ann) == 120
  pacing.end_cycle(:completed, freed: 0)
  expect pacing.owed_by(ann) == 0 and pacing.totals().forgiven == 120 and pacing.used == 700
}

test "a request for half of the disk gets past seven small writers within two cycles" {
  live = 300
  large = 0
  var pacing = with_used(live), garbage = 0, cycles_waited = 0, has_asked = false
  asks_at = 7 * each(0..18)
  for tick in 0..1000 {
    if not pacing.is_running() and pacing.should_start() {
      pacing.start_cycle()
      garbage = pacing.used - live
    }

    for writer in 1..=7 {
      if not pacing.is_waiting(writer) { _ = pacing.ask(writer, 2) }
    }

    if tick >= asks_at and pacing.room() < 500 and not has_asked {
      line_up(edit pacing, [(large, 500)])
      has_asked = true
    }

    if pacing.is_running() { pacing.background_work(5) }
    if pacing.work_done() >= 200 {
      if pacing.is_waiting(large) { cycles_waited += 1 }
      pacing.end_cycle(:completed, garbage)
    }
  }

  answers = pacing.collect_answers()
  expect answers.has(granted(large, 500)) and cycles_waited <= 2
}

// This would run out of time if a call had to look through the line.
test "very many producers can wait, and withdraw from anywhere in the line" {
  count = 300_000
  var pacing = Pacer(Settings { limit: count, worst_work: count, used: count })
  for who in 1..=count { expect pacing.ask(who, 1) == :waiting }
  for half in reverse 1..=count / 2 { expect pacing.withdraw(2 * half) }
  for who in 1..count by 2 {
    pacing.release(1)
    expect pacing.collect_answers() == [granted(who, 1)]
  }

  expect pacing.waiting_count() == 0
}
