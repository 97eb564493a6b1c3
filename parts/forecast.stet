// Learns from each cycle how much work the next will take, and how early it has to start.

import ./units { Space, Work }

// An abandoned cycle was given up before its work was done.
pub type Outcome = completed | abandoned

pub data Observation {
  outcome: Outcome,
  work: Work,
  background_work: Work,
  // The part of the background's work that paid debts.
  late_work: Work = 0,
  consumed: Space,
  // The largest request that had to wait for the cycle.
  held_up: Space = 0,
}

pub type Forecast {
  // The space in use by which a cycle should be over.
  pub readonly goal: Space,
  // How far short of the goal a cycle should start.
  pub readonly lead: Space,
  pub readonly expected: Work,
  // The user's worst work, or the longest cycle so far if that's more.
  pub readonly worst: Work,
  // The expected work is a guess until a cycle is completed with some.
  pub readonly is_guess: Bool = true,
}
  // The trigger is no later than 95% of the goal.
  claim @lead <= @goal <= 20 * @lead

pub fn Forecast.new(goal: Space, expected: Work, worst: Work) -> Forecast {
  Forecast { goal, lead: goal.ceil_div(2), expected, worst }
}

pub fn Forecast.trigger(self) -> Space { @goal - @lead }

// The trigger keeps its distance from the goal, as far as its bounds allow.
pub fn Forecast.move_goal(edit self, goal: Space) {
  claim @goal == goal and @has_followed_goal(old self)

  @goal = goal
  @lead = @lead.clamp(shortest_lead(goal), goal)
}

// A twentieth of the goal is kept even through a quiet spell, for when the producers wake up.
fn shortest_lead(goal: Space) -> Space { goal.ceil_div(20) }

// The work to have charged by the limit. It's at least twice what's expected, so that the reserve
// isn't free when the user's worst case proves too low. No cycle's work can exceed an Int.
pub fn Forecast.work_to_cover(self) -> Work {
  claim result >= @worst and result >= @expected
  claim result == min(max(@worst, 2 * @expected), Int.max_value())

  max(@worst, @expected + min(@expected, Int.max_value() - @expected))
}

pub fn Forecast.learn(edit self, seen: Observation) {
  claim @has_learned(old self, seen)

  // The estimate covers this cycle, and is never raised past it.
  claim seen.work <= @expected <= max(old @expected, seen.work)

  // If the same cycle comes again, the background can keep up alone, or it starts at once.
  claim seen.work == 0
    or @lead == @goal
    or @lead * seen.background_work >= @expected * seen.consumed

  // A lead that was longer than needed gets shorter, so cleanup doesn't stay too eager.
  claim if (old self).had_room_to_spare(seen) {
    if seen.outcome == :completed and old @lead > @goal.ceil_div(20) {
      @lead < old @lead
    } else {
      @lead == old @lead
    }
  }

  @learn_work(seen)
  usual = follow(@lead, needed_lead(seen, @expected, @goal), seen.outcome)
  @lead = max(usual, @lead_after_delays(seen))
  proof needs_less(old self, seen, @expected)
}

fn Forecast.learn_work(edit self, seen: Observation) {
  @worst = max(@worst, seen.work)
  if not @is_guess or seen.outcome == :abandoned {
    @expected = follow(@expected, seen.work, seen.outcome)
  } else if seen.work > 0 {
    // A cycle with nothing to do would say too little to replace the guess.
    @expected = seen.work
    @is_guess = false
  }
}

// Rises at once, and falls by a quarter of the gap. An estimate that's too low holds producers up,
// while one that's too high only starts cleanup a little early.
fn follow(estimate: Int, sample: Int, outcome: Outcome) -> Int {
  require estimate >= 0 and sample >= 0

  if sample >= estimate { return sample }
  match outcome {
    :completed => estimate - (estimate - sample).ceil_div(4)
    :abandoned => estimate  // This only shows the least that the cycle would have taken.
  }
}

// The least lead after a cycle that delayed producers, or 0 after any other. Those that are
// refused, or that wait out their debts, consume little, which would otherwise look like a quiet
// cycle.
fn Forecast.lead_after_delays(self, seen: Observation) -> Space {
  fell_behind = seen.late_work > seen.background_work / 2
  least_move = max(seen.held_up, if fell_behind { @lead.ceil_div(4) } else { 0 })
  if least_move > 0 { @lead + min(least_move, @trigger()) } else { 0 }
}

// The space that producers would consume while the background did the expected work alone, at the
// speeds that were seen, and a quarter more.
fn needed_lead(seen: Observation, expected: Work, goal: Space) -> Space {
  claim result <= goal and result == ideal_lead(seen, expected, goal)
  claim seen.work == 0
    or result == goal
    or result * seen.background_work >= expected * seen.consumed

  shortest = shortest_lead(goal)
  had_no_work = seen.outcome == :completed and seen.work == 0
  if seen.consumed == 0 or had_no_work { return shortest }
  if seen.background_work == 0 { return goal }

  unaided = (i128(expected) * seen.consumed).div_round(seen.background_work, :ceiling) else never
  Int((unaided + unaided / 4).clamp(shortest, goal))
}

// The claims are written in terms of the definitions below, which are never compiled. They say
// again what README.md and NOTES.md say, and mustn't call the code that they check.

pub spec fn Forecast.has_learned(self, before: Forecast, seen: Observation) -> Bool {
  is_complete = seen.outcome == :completed
  expected = if is_complete and before.is_guess {
    if seen.work > 0 { seen.work } else { before.expected }
  } else {
    moved(before.expected, seen.work, seen.outcome)
  }

  usual = moved(before.lead, ideal_lead(seen, expected, @goal), seen.outcome)
  for_refusals = if seen.held_up > 0 { before.lead + seen.held_up } else { 0 }
  for_debts = if seen.kept_up() { 0 } else { (5 * before.lead).ceil_div(4) }
  @goal == before.goal
    and @worst == max(before.worst, seen.work)
    and @is_guess == (before.is_guess and not (is_complete and seen.work > 0))
    and @expected == expected
    and @lead == min(max(usual, max(for_refusals, for_debts)), @goal)
}

// The trigger is as far from the goal as it was, within its bounds, and nothing else is forgotten.
pub spec fn Forecast.has_followed_goal(self, before: Forecast) -> Bool {
  @goal - @lead == max(min(@goal - before.lead, @goal * 95 / 100), 0)
    and @expected == before.expected
    and @worst == before.worst
    and @is_guess == before.is_guess
}

// No request was held up, and the background kept up. Alone, it could have done this cycle's work,
// or the expected work if that's more, within the lead. That leaves a unit of space for rounding,
// and then a quarter more.
pub spec fn Forecast.had_room_to_spare(self, seen: Observation) -> Bool {
  work = max(seen.work, @expected)
  seen.held_up == 0
    and seen.kept_up()
    and seen.background_work > 0
    and 5 * (work * seen.consumed + seen.background_work) <= 4 * @lead * seen.background_work
}

// At most half of the background's work paid debts.
spec fn Observation.kept_up(self) -> Bool { 2 * @late_work <= @background_work }

// An estimate rises to a sample at once. Only a completed cycle lowers it, by a quarter of the way.
spec fn moved(estimate: Int, sample: Int, outcome: Outcome) -> Int {
  max(sample, if outcome == :completed { (3 * estimate + sample) / 4 } else { estimate })
}

spec fn ideal_lead(seen: Observation, expected: Int, goal: Int) -> Int {
  wanted = if seen.consumed == 0 or (seen.outcome == :completed and seen.work == 0) {
    0
  } else if seen.background_work == 0 {
    goal
  } else {
    (expected * seen.consumed).ceil_div(seen.background_work) * 5 / 4
  }

  min(max(wanted, goal.ceil_div(20)), goal)
}

proof fn needs_less(before: Forecast, seen: Observation, expected: Work) {
  require expected <= max(seen.work, before.expected)

  claim if before.had_room_to_spare(seen) {
    ideal_lead(seen, expected, before.goal) <= max(before.lead - 1, before.goal.ceil_div(20))
  }
}
