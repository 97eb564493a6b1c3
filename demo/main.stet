// A log compactor that uses the package. Two writers append keys to a log, and a compaction reads
// through the old entries and keeps one for each key. A unit of space is an entry, and a unit of
// work is reading one. Partway through, the background compactor slows down for a while.
import pacer { OverLimit, Pacer, Producer, Settings, Space, Work }
import random

const capacity = 10_000

type Compaction { end: Size, position: Size = 0, kept: Set<Int> = Set(), helped: Int = 0 }
type Store { pacing: Pacer, log: List<Int> = [], compaction: Compaction? = none }

// Fails with OverLimit only if the keys wouldn't fit even in a compacted log.
fn Store.append(edit self, writer: Producer, keys: [Int]) {
  owed = @get_space(writer, keys.size)
  @log.extend(keys)
  if owed > 0 { @help(writer, owed) }
}

// Returns the work that the writer owes for the space. Waiting asks for no work, and there may be
// no background to wait for, so a waiting writer does the cleanup itself.
fn Store.get_space(edit self, writer: Producer, amount: Space) -> Work {
  if @pacing.ask(writer, amount) is :owes(work) { return work }
  while @pacing.is_waiting(writer) {
    if not @pacing.is_running() { @start_compaction() }
    @help(writer, budget: Int.max_value())  // This does the rest of the cycle, and ends it.
  }

  [answer] = @pacing.collect_answers() else panic("only one writer waits at a time")
  match answer.verdict {
    :granted => @pacing.owed_by(writer)
    :turned_away => fail OverLimit { wanted: amount, room: @pacing.room() }
  }
}

fn Store.help(edit self, writer: Producer, budget: Work) {
  edit compaction = @compaction else panic("a writer only helps while a cycle is running")
  done = compaction.advance(@log, budget)
  @pacing.assist(writer, done)
  compaction.helped += done
  @end_if_done()
}

fn Store.run_background(edit self, budget: Work) {
  if @pacing.should_start() { @start_compaction() }

  edit compaction = @compaction else return
  @pacing.background_work(compaction.advance(@log, budget))
  @end_if_done()
}

fn Store.start_compaction(edit self) {
  @pacing.start_cycle()
  @compaction = Compaction { end: @log.size }
}

// Returns the work done, which is less than the budget if the compaction reaches its end.
fn Compaction.advance(edit self, log: [Int], budget: Work) -> Work {
  count = min(budget, @end - @position)
  @kept.extend(log[@position..@position + count])
  @position += count
  count
}

// Whoever does the last of the work ends the cycle, so that nobody is charged for a finished one.
fn Store.end_if_done(edit self) {
  compaction = @compaction else return
  if compaction.position < compaction.end { return }

  peak = @log.size
  @log = compaction.kept.keys() + @log[compaction.end..]
  @pacing.end_cycle(:completed, freed: peak - @log.size)
  row = [compaction.end, peak, compaction.helped, @pacing.trigger()]
  Console.print(row.map(number => "{number}".pad_start(14)).join(""))
  @compaction = none
}

fn main() {
  var store = Store { pacing: Pacer(Settings { limit: capacity, worst_work: capacity }) }
  var rng = random.new(1)
  headings = ["started at", "ended at", "writers' work", "next trigger"]
  Console.print(headings.map(heading => heading.pad_start(14)).join(""))

  for (speed, ticks) in [(20, 8000), (1, 2500), (20, 8000)] {
    Console.print("The background reads {speed} for every 4 written:")
    for _ in 0..ticks {
      store.run_background(speed)
      for (writer, batch) in [(1, 1), (2, 3)] {
        store.append(writer, List.filled_by(batch, _ => rng.below(2000))) catch OverLimit(refusal) {
          Console.print("Writer {writer} gave up, and its write was refused: {refusal}")
        }
      }
    }
  }

  totals = store.pacing.totals()
  Console.print(
    "{totals.charged} charged = {totals.paid} paid + {totals.forgiven} forgiven + {totals.owed} owed"
  )
}
