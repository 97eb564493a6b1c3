// Keeps the requests that wait for space in the order they joined, and the answers that they get.

import ./units { Producer, Space }

pub data Request { producer: Producer, amount: Space }

pub type Verdict = granted | turned_away

// What became of a request that waited.
pub data Answer { producer: Producer, amount: Space, verdict: Verdict }

// Each place links to its neighbors, so that any request can leave at once without a trace.
type Place { amount: Space, ahead: Producer?, behind: Producer? }

pub type WaitingLine {
  places: Map<Producer, Place> = Map(),
  front: Producer? = none,
  back: Producer? = none,
  // The requests from the front as far as this producer's are on notice, so may be turned away.
  last_on_notice: Producer? = none,
  // The ones that haven't been collected, oldest first.
  pub readonly answers: List<Answer> = [],
}

pub fn WaitingLine.new() -> WaitingLine { WaitingLine {} }

pub fn WaitingLine.count(self) -> Size { @places.size }

pub fn WaitingLine.has(self, producer: Producer) -> Bool { @places.has(producer) }

pub fn WaitingLine.first(self) -> Request? {
  producer = try @front
  Request { producer, amount: @places[producer].amount }
}

pub fn WaitingLine.join(edit self, producer: Producer, amount: Space) {
  require not @has(producer)

  if @back is some(last) { @places[last].behind = producer } else { @front = producer }
  @places[producer] = Place { amount, ahead: @back, behind: none }
  @back = producer
}

// Takes a producer's request out of the line, with no answer.
pub fn WaitingLine.remove(edit self, producer: Producer) {
  require @has(producer)

  Place { ahead, behind, .. } = @places[producer]
  if ahead is some(other) { @places[other].behind = behind } else { @front = behind }
  if behind is some(other) { @places[other].ahead = ahead } else { @back = ahead }
  if @last_on_notice == producer { @last_on_notice = ahead }
  @places.swap_remove(producer)
}

// Puts every request that's waiting now on notice, until the next grant.
pub fn WaitingLine.give_notice(edit self) { @last_on_notice = @back }

// A grant uses room that those behind it might have had, so they get another cycle.
pub fn WaitingLine.grant_first(edit self) {
  require @count() > 0

  @answer_first(:granted)
  @last_on_notice = none
}

// Turns away the request at the front, for as long as it's on notice and doesn't fit.
pub fn WaitingLine.turn_away(edit self, room: Space) {
  while @last_on_notice is not none and @first() is some(request) and request.amount > room {
    @answer_first(:turned_away)
  }
}

fn WaitingLine.answer_first(edit self, verdict: Verdict) {
  require @count() > 0

  Request { producer, amount } = @first() else never
  @remove(producer)
  @answers.push(Answer { producer, amount, verdict })
}

pub fn WaitingLine.collect_answers(edit self) -> List<Answer> { replace(edit @answers, []) }
