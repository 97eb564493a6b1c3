// Learns from each cycle how much work the next will take, and how early it has to start.

import ./units { Space, Work }

// An abandoned cycle was given up before its work was done.
pub type Outcome = completed | abandoned

pub data Observation { outcome: Outcome, work: Work, background_work: Work, consumed: Space }

pub type Forecast {
  // The space in use by which a cycle should be over.
  pub readonly goal: Space,
  // How far short of the goal a cycle should start.
  pub readonly runway: Space,
  pub readonly expected: Work,
  pub readonly worst: Work,
  pub readonly is_guess: Bool = true,
}
  claim @runway <= @goal

pub fn Forecast.new(goal: Space, expected: Work, worst: Work) -> Forecast {
  Forecast { goal, runway: goal.ceil_div(2), expected, worst }
}

pub fn Forecast.trigger(self) -> Space { @goal - @runway }

// The work to have charged by the limit. It's at least twice what's expected, so that the reserve
// isn't free when the user's worst case proves too low. No cycle's work can exceed an Int.
pub fn Forecast.work_to_cover(self) -> Work {
  claim result >= @worst and result >= @expected

  max(@worst, @expected + min(@expected, Int.max_value() - @expected))
}

pub fn Forecast.learn(edit self, seen: Observation) {
  claim @goal == old @goal and @worst == max(old @worst, seen.work)
  claim seen.work <= @expected <= max(old @expected, seen.work)
  claim if seen.outcome == :completed {
    @expected == seen.work or @expected < old @expected
  } else {
    @expected >= old @expected and @runway >= old @runway
  }

  // If the same cycle comes again, the background can keep up alone, or it starts at once.
  claim seen.work == 0
    or @runway == @goal
    or @runway * seen.background_work >= @expected * seen.consumed

  // A runway that was longer than needed gets shorter, so cleanup doesn't stay too eager.
  claim if seen.outcome == :completed {
    @runway == needed_runway(seen, @expected, @goal) or @runway < old @runway
  }

  @worst = max(@worst, seen.work)
  match seen.outcome {
    :completed => {
      @expected = if @is_guess { seen.work } else { follow(@expected, seen.work) }
      @runway = follow(@runway, needed_runway(seen, @expected, @goal))
      @is_guess = false
    }
    // This only shows the least that the cycle would have taken.
    :abandoned => {
      @expected = max(@expected, seen.work)
      @runway = max(@runway, needed_runway(seen, @expected, @goal))
    }
  }
}

// Rises at once, and falls by a quarter of the gap. An estimate that's too low holds producers up,
// while one that's too high only starts cleanup a little early.
fn follow(estimate: Int, sample: Int) -> Int {
  require estimate >= 0 and sample >= 0

  if sample >= estimate { sample } else { estimate - (estimate - sample).ceil_div(4) }
}

// The space that producers would consume while the background did the expected work alone, at the
// speeds that were seen, and a quarter more.
fn needed_runway(seen: Observation, expected: Work, goal: Space) -> Space {
  claim result <= goal
  claim seen.work == 0
    or result == goal
    or result * seen.background_work >= expected * seen.consumed

  // Some runway is kept through a quiet spell, for when the producers wake up.
  shortest = goal.ceil_div(20)
  had_no_work = seen.outcome == :completed and seen.work == 0
  if seen.consumed == 0 or had_no_work { return shortest }
  if seen.background_work == 0 { return goal }

  unaided = (i128(expected) * seen.consumed).div_round(seen.background_work, :ceiling) else never
  Int((unaided + unaided / 4).clamp(shortest, goal))
}
