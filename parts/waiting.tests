// Each producer asks for ten times its number.
fn line_of(producers: [Producer]) -> WaitingLine {
  var line = WaitingLine()
  for producer in producers { line.join(producer, 10 * producer) }
  line
}

// Grants everything, and returns the producers in the order of their answers.
fn drain(edit line: WaitingLine) -> List<Producer> {
  while line.count() > 0 { line.grant_first() }
  line.collect_answers().map(answer => answer.producer)
}

test "requests are answered in the order they joined, and each answer is collected once" {
  var line = line_of([3, 1, 2])
  line.give_notice()
  line.turn_away(room: 10)
  line.grant_first()
  expect line.first() == Request { producer: 2, amount: 20 } and line.count() == 1
  expect line.collect_answers() == [
    Answer { producer: 3, amount: 30, verdict: :turned_away },
    Answer { producer: 1, amount: 10, verdict: :granted },
  ]

  expect line.collect_answers().is_empty()
}

test "a request can leave from any place, and its producer rejoins at the back" {
  var line = line_of([1, 2, 3])
  (leaver, order) = each((1, [2, 3, 1]), (2, [1, 3, 2]), (3, [1, 2, 3]))
  line.remove(leaver)
  expect not line.has(leaver) and line.count() == 2
  line.join(leaver, 5)
  expect drain(edit line) == order
}

test "only requests that were given notice are turned away" {
  var line = line_of([1, 2, 3])
  line.give_notice()
  line.join(4, 40)
  leaver = each(1, 2, 3)
  line.remove(leaver)
  line.join(leaver, 50)
  line.turn_away(room: 0)
  expect line.collect_answers().size == 2
  expect drain(edit line) == [4, leaver]
}

test "requests that come and go behind the front leave nothing behind" {
  var line = line_of([1])
  for producer in 2..100 {
    line.join(producer, 5)
    line.remove(producer)
  }

  expect line.stored() == line_of([1]).stored()
  line.remove(1)
  expect line.stored() == WaitingLine().stored()
}

// Every field that exists at run time.
fn WaitingLine.stored(
  self,
) -> (Map<Producer, Place>, Producer?, Producer?, Producer?, List<Answer>) {
  (@places, @front, @back, @last_on_notice, @answers)
}
