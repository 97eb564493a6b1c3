// Spreads a cycle's work over the room that it has, and so puts a price on space.
//
// The room has two stretches. The runway comes first, and pays for the work that's expected. The
// reserve is only reached if that wasn't enough, and pays for the rest of the worst case.

import ./units { Producer, Space, Work }

// All that a new schedule is worked out from.
pub data Plan {
  room: Space,
  // The trigger's distance from the goal, which is the runway of a cycle that starts just on time.
  lead: Space,
  // The space between the goal and the limit.
  reserve: Space,
  expected: Work,
  worst: Work,
}

// A late start borrows from the reserve, or a sliver of runway would bear all the expected work.
fn Plan.reserve_that_fits(self) -> Space {
  if @room == 0 { return 0 }
  least_runway = @lead.clamp(1, @room.ceil_div(2))
  min(@reserve, @room - least_runway)
}

// Some space, and the work that consuming all of it pays for.
type Stretch {
  space: Space,
  work: Work,
  consumed: Space = 0,
  // It's each producer's running total that's rounded to a whole unit of work. Rounding each call
  // would overcharge small ones, and one total for all could put every unit on the same producer.
  takings: Map<Producer, Space> = Map(),
}
  claim @consumed == @takings.values().sum() and @consumed <= @space
  claim @space > 0 or @work == 0

fn Stretch.left(self) -> Space { @space - @consumed }

fn Stretch.taken_by(self, producer: Producer) -> Space {
  claim result <= @consumed

  @takings.get(producer) else 0
}

// Returns the charge for the space.
fn Stretch.consume(edit self, producer: Producer, amount: Space) -> Work {
  require amount <= @left()

  claim @space == old @space and @work == old @work and @consumed == old @consumed + amount
  claim @taken_by(producer) == (old self).taken_by(producer) + amount
  claim every other: Producer {
    other == producer or @taken_by(other) == (old self).taken_by(other)
  }

  claim result == @charged_to(producer) - (old self).charged_to(producer)
  claim result == @charged() - (old self).charged()
  claim @charged_to(producer) <= @work

  if amount == 0 { return 0 }
  before = @taken_by(producer)
  @takings[producer] = before + amount
  @consumed += amount
  price(before + amount, @space, @work) - price(before, @space, @work)
}

// The share of the work that falls on the space that's left.
fn Stretch.work_left(self) -> Work {
  claim result == @work - @work_spent()

  if @left() == 0 { 0 } else { @work - price(@consumed, @space, @work) }
}

// Rounds up, so that the producers' shares never add up to less than the whole.
fn price(taken: Space, space: Space, work: Work) -> Work {
  require taken <= space and space > 0

  claim result == share(taken, space, work)

  work.mul_div(taken, space, :ceiling) else never
}

// What was consumed before the last squeeze or spread, its share of the work, and what it was
// charged.
spec data Past { consumed: Int = 0, work: Int = 0, charged: Int = 0 }

pub type Schedule { runway: Stretch, reserve: Stretch, past: ProofOnly<Past> = proof_only(Past {}) }
  claim @runway.space > 0 or (@past.consumed > 0 and @reserve.space > 0)
  claim @reserve.consumed == 0 or @runway.consumed == @runway.space
  claim @runway.space + @reserve.space <= Int.max_value()
  claim @past.work + @runway.work + @reserve.work <= Int.max_value()
  claim 0 <= @past.work <= @past.charged
  claim @past.consumed > 0 or (@past.consumed == 0 and @past.charged == 0)

pub fn Schedule.new(plan: Plan) -> Schedule {
  require plan.expected <= plan.worst

  claim result.left() == max(plan.room, 1) and result.consumed() == 0
  claim result.work() == plan.worst and result.charged() == 0
  claim result.is_priced_by(plan)
  claim every producer: Producer { result.charged_to(producer) == 0 }

  // The work needs some space to be priced on, even if there's no room to consume it.
  space = max(plan.room, 1)

  held_back = plan.reserve_that_fits()
  runway_work = if held_back == 0 { plan.worst } else { plan.expected }
  Schedule {
    runway: Stretch { space: space - held_back, work: runway_work },
    reserve: Stretch { space: held_back, work: plan.worst - runway_work },
  }
}

// The space that still has a price.
pub fn Schedule.left(self) -> Space { @runway.left() + @reserve.left() }

// Squeezes the work that's left into the plan's room, which is less than it was priced for. That's
// divided as a new schedule's would be, except that neither stretch grows, which would put work
// off.
pub fn Schedule.squeeze(edit self, plan: Plan) {
  require 0 < plan.room < @left()

  claim @is_squeezed_from(old self, plan)
  claim @left() == plan.room and @has_carried_over(old self)
  claim @runway.left() <= (old @runway).left() and @reserve.left() <= (old @reserve).left()

  usual = plan.reserve_that_fits()
  @divide_again(plan.room, held_back: usual.clamp(plan.room - @runway.left(), @reserve.left()))
}

// Spreads the work that's left over the space that a new schedule for the plan would have left
// after `consumed`. That's divided as it would be there, except that neither stretch shrinks.
pub fn Schedule.spread(edit self, plan: Plan, consumed: Space) {
  require @left() < plan.room - consumed

  claim @is_spread_from(old self, plan, consumed)
  claim @left() == plan.room - consumed and @has_carried_over(old self)
  claim @runway.left() >= (old @runway).left() and @reserve.left() >= (old @reserve).left()

  space = plan.room - consumed
  usual = plan.reserve_that_fits()
  @divide_again(space, held_back: usual.clamp(@reserve.left(), space - @runway.left()))
}

// Puts the work that each stretch has left on new space, and so starts the rounding afresh.
fn Schedule.divide_again(edit self, space: Space, held_back: Space) {
  require space > 0 and held_back <= space
  require held_back < space or @runway.left() == 0

  claim @reserve.space == held_back and @left() == space
  claim @has_work_left_by(old self) and @has_carried_over(old self)

  proof nothing_is_charged_at_first(self)
  proof charges_cover_the_work_spent(@runway)
  proof charges_cover_the_work_spent(@reserve)
  spec spent = @past.work + @runway.work_spent() + @reserve.work_spent()

  work = @runway.work_left() + @reserve.work_left()
  reserve_work = if held_back == 0 { 0 } else { @reserve.work_left() }
  self = Schedule {
    runway: Stretch { space: space - held_back, work: work - reserve_work },
    reserve: Stretch { space: held_back, work: reserve_work },
    past: proof_only(Past { consumed: @consumed(), work: spent, charged: @charged() }),
  }
}

// Returns the charge for the space. Space past the end of the reserve is free, since the worst case
// has been charged in full by then.
pub fn Schedule.consume(edit self, producer: Producer, amount: Space) -> Work {
  claim result == (old self).cost(producer, amount)
  claim @has_recorded(old self, producer, amount)
  claim @left() == max((old self).left() - amount, 0) and @work() == (old self).work()
  claim @consumed() + @left() == (old self).consumed() + (old self).left()
  claim result == @charged() - (old self).charged()
  claim result == @charged_to(producer) - (old self).charged_to(producer)
  claim @most_charged_to(producer) <= @work()
  claim every other: Producer {
    other == producer or @charged_to(other) == (old self).charged_to(other)
  }

  on_runway = min(amount, @runway.left())
  in_reserve = min(amount - on_runway, @reserve.left())
  @runway.consume(producer, on_runway) + @reserve.consume(producer, in_reserve)
}

// The claims are written in terms of the definitions below, which are never compiled.

// The work in proportion to the space taken, rounded up.
spec fn share(taken: Int, space: Int, work: Int) -> Int {
  claim if space > 0 { (result - 1) * space < taken * work <= result * space }

  if space > 0 { (taken * work).ceil_div(space) } else { 0 }
}

spec fn Stretch.charged_to(self, producer: Producer) -> Int {
  share(@taken_by(producer), @space, @work)
}

spec fn Stretch.charged(self) -> Int { total_share(@takings.values(), @space, @work) }

spec fn Stretch.work_spent(self) -> Int { share(@consumed, @space, @work) }

spec fn total_share(takings: [Space], space: Int, work: Int) -> Int {
  takings.sum(taken => share(taken, space, work))
}

// How much a producer's share grows if it takes as much of `amount` as the stretch has left.
spec fn Stretch.cost(self, producer: Producer, amount: Int) -> Int {
  share(@taken_by(producer) + min(amount, @left()), @space, @work) - @charged_to(producer)
}

pub spec fn Schedule.cost(self, producer: Producer, amount: Int) -> Int {
  @runway.cost(producer, amount) + @reserve.cost(producer, max(amount - @runway.left(), 0))
}

// The part of the room that has been consumed.
pub spec fn Schedule.consumed(self) -> Int { @past.consumed + @runway.consumed + @reserve.consumed }

pub spec fn Schedule.reserve_space(self) -> Int { @reserve.space }

pub spec fn Schedule.work(self) -> Int { @past.work + @runway.work + @reserve.work }

pub spec fn Schedule.charged(self) -> Int { @past.charged + @runway.charged() + @reserve.charged() }

// What a producer has been charged at these prices.
pub spec fn Schedule.charged_to(self, producer: Producer) -> Int {
  @runway.charged_to(producer) + @reserve.charged_to(producer)
}

// The most that it can have been charged in the whole cycle.
pub spec fn Schedule.most_charged_to(self, producer: Producer) -> Int {
  @past.work + @charged_to(producer)
}

// The reserve of a new schedule.
spec fn Plan.first_reserve(self) -> Int { min(@reserve, max(@room / 2, @room - max(@lead, 1))) }

// The expected work is on the runway, and the rest of the worst case is on the reserve.
pub spec fn Schedule.is_priced_by(self, plan: Plan) -> Bool {
  @reserve.space == plan.first_reserve()
    and @runway.space == max(plan.room, 1) - @reserve.space
    and @runway.work == (if @reserve.space > 0 { plan.expected } else { plan.worst })
    and @reserve.work == plan.worst - @runway.work
}

// The reserve is a new schedule's, as far as neither stretch grows.
spec fn Schedule.is_squeezed_from(self, before: Schedule, plan: Plan) -> Bool {
  usual = plan.first_reserve()
  @reserve.space == min(max(usual, plan.room - before.runway.left()), before.reserve.left())
    and @runway.space == plan.room - @reserve.space
    and @has_work_left_by(before)
}

// The runway is what a new schedule's would have left, as far as neither stretch shrinks.
spec fn Schedule.is_spread_from(self, before: Schedule, plan: Plan, consumed: Int) -> Bool {
  space = plan.room - consumed
  usual = max(plan.room - plan.first_reserve() - consumed, 0)
  @runway.space == min(max(usual, before.runway.left()), space - before.reserve.left())
    and @reserve.space == space - @runway.space
    and @has_work_left_by(before)
}

// Each stretch starts afresh with the work that it had left, unless there's no room for a reserve.
spec fn Schedule.has_work_left_by(self, before: Schedule) -> Bool {
  runway_work = before.runway.work - before.runway.work_spent()
  reserve_work = before.reserve.work - before.reserve.work_spent()
  @runway.consumed == 0
    and @reserve.consumed == 0
    and @reserve.work == (if @reserve.space > 0 { reserve_work } else { 0 })
    and @runway.work == runway_work + reserve_work - @reserve.work
}

// New prices charge nothing, refund nothing and leave the cycle's work as it was.
spec fn Schedule.has_carried_over(self, before: Schedule) -> Bool {
  @work() == before.work()
    and @consumed() == before.consumed()
    and @charged() == before.charged()
    and every producer: Producer {
      @most_charged_to(producer) >= before.most_charged_to(producer)
    }
}

// The prices that hold now, given the plans for a cycle that starts now and for this one's start.
// This is code, since a spec can't edit, but only claims call it. It checks `Cycle.follow_limit`,
// so the two must stay apart.
pub fn Schedule.fitted_to(self, now: Plan, at_start: Plan, consumed: Space) -> Schedule {
  var fitted = copy self
  if 0 < now.room < @left() {
    fitted.squeeze(now)
  } else if @left() < at_start.room - consumed {
    fitted.spread(at_start, consumed)
  }

  fitted
}

pub spec fn Schedule.has_same_prices_as(self, other: Schedule) -> Bool {
  @runway.space == other.runway.space
    and @runway.work == other.runway.work
    and @reserve.space == other.reserve.space
    and @reserve.work == other.reserve.work
}

// The space has gone on this producer's account, runway first, and the prices are as they were.
pub spec fn Schedule.has_recorded(self, before: Schedule, producer: Producer, amount: Int) -> Bool {
  @runway.has_recorded(before.runway, producer, amount)
    and @reserve.has_recorded(before.reserve, producer, max(amount - before.runway.left(), 0))
}

spec fn Stretch.has_recorded(self, before: Stretch, producer: Producer, amount: Int) -> Bool {
  @space == before.space
    and @work == before.work
    and @taken_by(producer) == before.taken_by(producer) + min(amount, before.left())
    and every other: Producer {
      other == producer or @taken_by(other) == before.taken_by(other)
    }
}

// Once the room is gone, the worst case has been charged, however the producers divided it.
pub proof fn covers_the_worst(schedule: Schedule) {
  claim if schedule.left() == 0 { schedule.charged() >= schedule.work() }

  keeps_pace(schedule.runway)
  keeps_pace(schedule.reserve)  // Each stretch covers its own part of the work.
}

// Whoever takes the rest of the room is charged the rest of the worst case.
pub proof fn the_rest_covers_the_worst(schedule: Schedule, producer: Producer, amount: Space) {
  claim if amount >= schedule.left() {
    schedule.charged() + schedule.cost(producer, amount) >= schedule.work()
  }

  the_rest_covers(schedule.runway, producer, amount)

  // The reserve takes whatever the runway has no room for.
  the_rest_covers(schedule.reserve, producer, max(amount - schedule.runway.left(), 0))
}

proof fn the_rest_covers(stretch: Stretch, producer: Producer, amount: Int) {
  claim if amount >= stretch.left() {
    stretch.charged() + stretch.cost(producer, amount) >= stretch.work
  }

  keeps_pace(stretch)
  if amount >= stretch.left() and stretch.space > 0 {
    // Rounding has charged this producer less than one unit in advance.
    prove (stretch.cost(producer, amount) + 1) * stretch.space > stretch.left() * stretch.work
  }
}

// The part of the worst case that's still to be charged is at most the part of the reserve that's
// left.
pub proof fn little_room_leaves_little_work(schedule: Schedule, room: Space) {
  claim if room >= schedule.left() or schedule.left() + schedule.consumed() == 1 {
    (schedule.work() - schedule.charged()) * schedule.reserve_space() <= schedule.work() * room
  }

  keeps_pace(schedule.runway)
  keeps_pace(schedule.reserve)  // The room may end in either stretch.
}

pub proof fn nothing_is_charged_at_first(schedule: Schedule) {
  claim if schedule.consumed() == 0 { schedule.charged() == 0 }

  // The runway is untouched.
  no_shares_of_nothing(
    schedule.runway.takings.values(),
    schedule.runway.space,
    schedule.runway.work,
  )

  // The reserve is untouched too.
  no_shares_of_nothing(
    schedule.reserve.takings.values(),
    schedule.reserve.space,
    schedule.reserve.work,
  )
}

proof fn no_shares_of_nothing(takings: [Space], space: Space, work: Work) {
  claim if takings.sum() == 0 { total_share(takings, space, work) == 0 }

  if takings.size > 0 {
    no_shares_of_nothing(takings[..takings.size - 1], space, work)
  }
}

// The producers together have been charged at least that, and no one of them more.
proof fn charges_cover_the_work_spent(stretch: Stretch) {
  claim 0 <= stretch.work_spent() <= stretch.charged()
  claim every producer: Producer { stretch.charged_to(producer) <= stretch.work_spent() }

  keeps_pace(stretch)
}

proof fn keeps_pace(stretch: Stretch) {
  claim stretch.charged() * stretch.space >= stretch.consumed * stretch.work
  claim if stretch.left() == 0 { stretch.charged() >= stretch.work }

  shares_cover(stretch.takings.values(), stretch.space, stretch.work)
}

proof fn shares_cover(takings: [Space], space: Space, work: Work) {
  claim if space > 0 {
    total_share(takings, space, work) * space >= takings.sum() * work
  } else {
    total_share(takings, space, work) == 0
  }

  if takings.size > 0 { shares_cover(takings[..takings.size - 1], space, work) }
}
