import system { FakeLog, FakeStdout }

test "no writer is refused, even while the background is slow" {
  var stdout = FakeStdout.new()
  code = with Console = edit stdout, Log = FakeLog.new() { main() }
  expect code == 0
  expect stdout.out.contains(" charged = ") and not stdout.out.contains("refused")
}

with Console = FakeStdout.new()

// The background does no work in the tests below. `run_background(0)` just starts a cycle that's
// due.
fn store_with(take log: List<Int>, limit: Size, worst_work: Work) -> Store {
  Store { pacing: Pacer(Settings { limit, worst_work, used: log.size }), log }
}

// Each prints one row.
fn cycles_ended() -> Int { Console.out.count(byte => byte == '\n') }

test "a writer that waits for a full log compacts it, and gets through" {
  var store = store_with(List.filled(capacity, 0), capacity, worst_work: capacity)
  starts_full = each(false, true)
  if starts_full { store.run_background(0) }
  expect store.pacing.is_running() == starts_full
  store.append(1, [1, 2, 3])
  expect store.log == [0, 1, 2, 3] and cycles_ended() == 1
}

test "a writer is turned away after one cycle of its own that makes no room" {
  var store = store_with(List.filled_by(capacity, key => key), capacity, worst_work: capacity)
  was_running = each(false, true)
  if was_running { store.run_background(0) }
  expect store.append(1, [-1, -2, -3]) fails OverLimit { wanted: 3, room: 0 }
  expect store.log.size == capacity and not store.pacing.is_running()
  expect not store.pacing.should_start()
  expect cycles_ended() == if was_running { 2 } else { 1 }
}

test "a write that's larger than the room gets through, even if it's as large as it can be" {
  var store = store_with(List.filled(60, 0), limit: 100, worst_work: 100)
  if each(false, true) { store.run_background(0) }
  keys = List.filled_by(each(41, 99), key => key + 1)
  store.append(1, keys)
  expect store.log == [0] + keys and cycles_ended() == 1
}

test "a write that's larger than the limit is given up at once" {
  var store = store_with(List.filled(60, 0), limit: 100, worst_work: 100)
  if each(false, true) { store.run_background(0) }
  expect store.append(1, List.filled(101, 1)) fails OverLimit { wanted: 101, room: 40 }
  expect store.log.size == 60 and store.pacing.work_done() == 0 and cycles_ended() == 0
}

test "a write gets through after a cycle has outlasted a worst case that was too low" {
  var store = store_with(List.filled(50, 0), limit: 100, worst_work: 10)
  store.run_background(0)
  for key in 1..=50 { store.append(1, [key]) }
  expect store.pacing.room() == 0 and store.pacing.is_running()
  store.append(1, [51])
  expect store.log == List.filled_by(52, key => key) and cycles_ended() == 1
}

test "a writer runs a second cycle if the garbage is newer than the one that was running" {
  var store = store_with(List.filled_by(50, key => key), limit: 100, worst_work: 10)
  store.run_background(0)
  store.append(1, List.filled(50, 0))
  store.append(1, [50])
  expect store.log == List.filled_by(51, key => key) and cycles_ended() == 2
}

type Key = Int where 0 <= it <= 9
type Limit = Int where 0 <= it <= 16
type Step = write(List<Key>) | background(Limit)

test "a write is lost only if it wouldn't fit even in a compacted log" (
  limit: Limit,
  worst_work: Limit,
  steps: List<Step>,
) {
  var store = store_with([], limit, worst_work), written = Set<Int>()
  for turn, step in steps {
    match step {
      :write(drawn) => {
        keys = drawn.map(key => Int(key))
        if written.size + keys.size <= limit {
          store.append(turn % 2, keys)
          expect store.log.last_items(keys.size) == keys
          written.extend(keys)
        } else {
          expect store.append(turn % 2, keys) fails OverLimit { .. }
        }
      }
      :background(budget) => store.run_background(budget)
    }

    expect Set.of(store.log) == written and store.pacing.used == store.log.size
    expect store.pacing.waiting_count() == 0 and store.pacing.collect_answers().is_empty()
  }
}
