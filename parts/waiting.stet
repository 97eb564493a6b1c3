// Keeps the requests that wait for space in the order they joined, and the answers that they get.

import ./units { Producer, Space }

pub data Request { producer: Producer, amount: Space }

pub type Verdict = granted | turned_away

// What became of a request that waited.
pub data Answer { producer: Producer, amount: Space, verdict: Verdict }

// Each place links to its neighbors, so that any request can leave at once without a trace.
type Place { amount: Space, ahead: Producer?, behind: Producer? }

pub type WaitingLine {
  places: Map<Producer, Place> = Map(),
  front: Producer? = none,
  back: Producer? = none,
  // The requests from the front as far as this producer's are on notice, so may be turned away.
  last_on_notice: Producer? = none,
  // The ones that haven't been collected, oldest first.
  pub readonly answers: List<Answer> = [],
  // What the links stand for: the line from front to back, and how many in it are on notice.
  pub readonly requests: ProofOnly<List<Request>> = proof_only([]),
  pub readonly on_notice: ProofOnly<Size> = proof_only(0),
}
  claim @places.size == @requests.size and @on_notice <= @requests.size
  claim @front == producer_at(@requests, 0) and @back == producer_at(@requests, @requests.size - 1)
  claim @last_on_notice == producer_at(@requests, @on_notice - 1)
  claim every at in 0..@requests.size {
    @places.get(@requests[at].producer) is some(place)
      and place.amount == @requests[at].amount
      and place.ahead == producer_at(@requests, at - 1)
      and place.behind == producer_at(@requests, at + 1)
  }

  claim every producer: Producer {
    @places.has(producer) == (position(@requests, producer) >= 0)
  }

  // Nobody has two places.
  claim every later in 0..@requests.size {
    every earlier in 0..later { @requests[earlier].producer != @requests[later].producer }
  }

pub fn WaitingLine.new() -> WaitingLine { WaitingLine {} }

pub fn WaitingLine.count(self) -> Size {
  claim result == @requests.size

  @places.size
}

pub fn WaitingLine.has(self, producer: Producer) -> Bool {
  claim result == (position(@requests, producer) >= 0)

  @places.has(producer)
}

pub fn WaitingLine.first(self) -> Request? {
  claim result == @requests.first()

  producer = try @front
  Request { producer, amount: @places[producer].amount }
}

pub fn WaitingLine.join(edit self, producer: Producer, amount: Space) {
  require not @has(producer)

  claim @requests == old @requests + [Request { producer, amount }]
  claim @answers == old @answers and @on_notice == old @on_notice

  if @back is some(last) { @places[last].behind = producer } else { @front = producer }
  @places[producer] = Place { amount, ahead: @back, behind: none }
  @back = producer
  @requests = proof_only(@requests + [Request { producer, amount }])
}

// Takes a producer's request out of the line, with no answer.
pub fn WaitingLine.remove(edit self, producer: Producer) {
  require @has(producer)

  spec at = position(old @requests, producer)

  claim @requests == (old @requests).without(at) and @answers == old @answers
  claim @on_notice == if at < old @on_notice { old @on_notice - 1 } else { old @on_notice }

  Place { ahead, behind, .. } = @places[producer]
  prove ahead == producer_at(@requests, at - 1) and behind == producer_at(@requests, at + 1)
  if ahead is some(other) { @places[other].behind = behind } else { @front = behind }
  if behind is some(other) { @places[other].ahead = ahead } else { @back = ahead }
  if @last_on_notice == producer { @last_on_notice = ahead }
  @places.swap_remove(producer)
  prove every other in 0..@requests.size {
    other == at
      or (@places.get(@requests[other].producer) is some(place)
        and place.amount == @requests[other].amount
        and place.ahead == producer_at(@requests, if other == at + 1 { at - 1 } else { other - 1 })
        and place.behind
          == producer_at(@requests, if other == at - 1 { at + 1 } else { other + 1 }))
  }

  @requests = proof_only(@requests.without(at))
  prove every other in 0..@requests.size {
    @requests[other] == (old @requests)[if other < at { other } else { other + 1 }]
  }

  @on_notice = proof_only(if at < @on_notice { @on_notice - 1 } else { @on_notice })
}

// Puts every request that's waiting now on notice, until the next grant.
pub fn WaitingLine.give_notice(edit self) {
  claim @on_notice == @requests.size and @requests == old @requests and @answers == old @answers

  @last_on_notice = @back
  @on_notice = proof_only(@places.size)
}

// A grant uses room that those behind it might have had, so they get another cycle.
pub fn WaitingLine.grant_first(edit self) {
  require @count() > 0

  claim @requests == (old @requests)[1..] and @on_notice == 0
  claim @answers == old @answers + [answer_to((old @requests)[0], :granted)]
  claim @granted() == (old self).granted() + (old @requests)[0].amount

  @answer_first(:granted)
  @last_on_notice = none
  @on_notice = proof_only(0)
}

// Turns away the request at the front, for as long as it's on notice and doesn't fit.
pub fn WaitingLine.turn_away(edit self, room: Space) {
  spec count = (old self).due_to_be_turned_away(room)

  claim terminates
  claim @granted() == (old self).granted()
  claim @requests == (old @requests)[count..] and @on_notice == old @on_notice - count
  claim @answers == old @answers + answers_to((old @requests)[..count], :turned_away)

  while @last_on_notice is not none and @first() is some(request) and request.amount > room {
    spec done = (old self).count() - @count()

    decreases @count()
    invariant 0 <= done <= count and @granted() == (old self).granted()
    invariant @requests == (old @requests)[done..] and @on_notice == old @on_notice - done
    invariant @answers == old @answers + answers_to((old @requests)[..done], :turned_away)

    @answer_first(:turned_away)
  }
}

fn WaitingLine.answer_first(edit self, verdict: Verdict) {
  require @count() > 0

  claim @requests == (old @requests)[1..] and @on_notice == max(old @on_notice - 1, 0)
  claim @answers == old @answers + [answer_to((old @requests)[0], verdict)]

  Request { producer, amount } = @first() else never
  @remove(producer)
  @answers.push(Answer { producer, amount, verdict })
}

pub fn WaitingLine.collect_answers(edit self) -> List<Answer> {
  claim result == old @answers and @answers.is_empty()
  claim @requests == old @requests and @on_notice == old @on_notice

  replace(edit @answers, [])
}

// The claims are written in terms of the definitions below, which are never compiled.

spec fn producer_at(requests: [Request], at: Int) -> Producer? {
  if 0 <= at < requests.size { requests[at].producer } else { none }
}

// Where a producer's request is, or -1 if it has none.
pub spec fn position(requests: [Request], producer: Producer) -> Int {
  requests.find_where(request => request.producer == producer) else -1
}

pub spec fn answer_to(request: Request, verdict: Verdict) -> Answer {
  Answer { producer: request.producer, amount: request.amount, verdict }
}

pub spec fn answers_to(requests: [Request], verdict: Verdict) -> [Answer] {
  requests.map(request => answer_to(request, verdict))
}

// How many requests are on notice, and are ahead of the first that fits.
pub spec fn WaitingLine.due_to_be_turned_away(self, room: Int) -> Int {
  min(@on_notice, @requests.find_where(request => request.amount <= room) else @requests.size)
}

// The space in the grants that haven't been collected.
pub spec fn WaitingLine.granted(self) -> Int {
  @answers.sum(answer => if answer.verdict == :granted { answer.amount } else { 0 })
}

// Given these requests and answers, some at the front have been granted in order, and the rest
// wait.
pub spec fn WaitingLine.has_served(self, requests: [Request], answers: [Answer]) -> Bool {
  served = requests.size - @requests.size
  served >= 0
    and @requests == requests[served..]
    and @answers == answers + answers_to(requests[..served], :granted)
}
