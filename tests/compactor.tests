// Checks what README.md says about the room for a compactor's copies.

import pacer { OverLimit, Pacer, Settings }
import ./helpers { ann, granted, line_up, with_used }

const compactor = 0

test "a grant can take the room that a compactor needs for its next copy" {
  var pacing = with_used(950)
  line_up(edit pacing, [(ann, 100)])
  pacing.start_cycle()
  _ = pacing.consume(compactor, 20)
  pacing.release(80)
  expect pacing.collect_answers() == [granted(ann, 100)]
  expect pacing.consume(compactor, 20) fails OverLimit { wanted: 20, room: 10 }
}

// This is the README's way out. Each segment is 80, and its copy is 20.
test "a compactor that keeps its working space gets through a cycle while requests wait" {
  var pacing = with_used(930)
  _ = pacing.consume(compactor, 20)
  line_up(edit pacing, [(ann, 100)])
  pacing.start_cycle()
  for segment in 0..5 {
    pacing.background_work(40)
    pacing.release(80 - 20)
    expect pacing.collect_answers() == if segment == 0 { [granted(ann, 100)] } else { [] }
  }

  pacing.end_cycle(:completed, freed: 0)
  expect pacing.used == 750
}

// Before the compactor copies a segment's live part, writers ask for space or just consume it.
data Segment { live: u8, dead: u8, asks: List<u8>, takes: u8 }

test "a compactor that keeps its working space has room on the disk for every copy" (
  segments: List<Segment>,
  room: u8,
) {
  working_space = segments.map(segment => Int(segment.live)).max() else 0
  var on_disk = segments.sum(segment => Int(segment.live) + segment.dead)
  capacity = on_disk + working_space + room
  var pacing = Pacer(Settings { limit: capacity, worst_work: 1000, used: on_disk })
  _ = pacing.consume(compactor, working_space)
  pacing.start_cycle()
  for segment in segments {
    for who, amount in segment.asks {
      if pacing.is_waiting(who) or amount > capacity { continue }
      if pacing.ask(who, amount) is :owes(_) { on_disk += amount }
    }

    taken = min(Int(segment.takes), pacing.room())
    _ = pacing.consume(ann, taken)
    on_disk += taken

    // The copy is made before the segment is deleted.
    expect on_disk + segment.live <= capacity
    on_disk -= segment.dead
    pacing.background_work(segment.live)
    pacing.release(segment.dead)
    on_disk += pacing.collect_answers().sum(answer => answer.amount)
    expect pacing.used == on_disk + working_space
  }
}
