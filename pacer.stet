// Decides when background cleanup should start and how much producers must help, so that each
// cycle finishes before space runs out.
//
// The pacer only keeps count. It does no cleanup, reads no clock and never waits.
//
// This file has the public types, `Pacer.new` and the calls that only read. The rest of the module
// is in pacer/, and the smaller modules that it's built from are in parts/.

pub module

part pacer/state, pacer/space, pacer/line, pacer/cycles, pacer/terms

// Tasks may share a pacer, and a panic in a shared value ends the whole program.
must only panic explicitly

import ./parts/cycle { Cycle }
import ./parts/forecast { Forecast, Observation }
import ./parts/ledger { Ledger }
import ./parts/schedule { Plan, Schedule }
import ./parts/units
import ./parts/waiting { Request, WaitingLine }

pub type Space = units.Space
pub type Work = units.Work
pub type Producer = units.Producer
pub type Totals = ledger.Totals
pub type Outcome = forecast.Outcome
pub type Answer = waiting.Answer
pub type Verdict = waiting.Verdict

// Either the producer has its space and owes this much work in all, or its request is in the line.
pub type Reply = owes(Work) | waiting

// At 0 there would be no reserve, and at 100 nothing else.
pub type ReservePercent = Int where 1 <= it <= 99

pub data Settings {
  // The hard limit on the space in use, until `change_limit` sets another.
  limit: Space,
  // The most work that one cycle could take, such as scanning a full heap.
  worst_work: Work,
  // A guess at a cycle's work, until one is completed with some. By default it's `worst_work`.
  expected_work: Work? = none,
  // How much of the limit is kept for cycles that take more work than expected.
  reserve_percent: ReservePercent = 10,
  // The space that's in use already.
  used: Space = 0,
}

// There wasn't room under the hard limit.
pub data OverLimit { wanted: Space, room: Space }

OverLimit is Shown {
  fn text(self) -> Text {
    "wanted {@wanted} of space, but the limit leaves room for {@room}"
  }
}

// A report that the pacer can't accept. It changes nothing.
pub type BadReport =
  | no_cycle
  | cycle_running
  | wrong_cycle
  | freed_more_than_used
  | too_much_work
  | already_waiting
  | limit_below_used

BadReport is Shown {
  fn text(self) -> Text {
    match self {
      :no_cycle => "no cleanup cycle is running"
      :cycle_running => "a cleanup cycle is running already"
      :wrong_cycle => "the work is for another cycle than the one that's running"
      :freed_more_than_used => "more space was freed than was in use"
      :too_much_work => "the work of one cycle doesn't fit in an Int"
      :already_waiting => "the producer is waiting for space already"
      :limit_below_used => "the limit is less than the space in use"
    }
  }
}

// Fails if more than the limit is in use already.
pub fn Pacer.new(settings: Settings) -> Pacer fails OverLimit {
  claim fails == (settings.used > settings.limit)
  claim if succeeds {
    result.limit == settings.limit and result.used == settings.used
  }

  claim if succeeds { result.forecast.worst == settings.worst_work }
  claim if succeeds { result.reserve_percent == settings.reserve_percent }
  claim if succeeds {
    result.goal() == settings.limit * (100 - settings.reserve_percent) / 100
      and result.trigger() == result.goal() / 2
      and result.expected_work() == (settings.expected_work else settings.worst_work)
      and result.forecast.is_guess
  }

  claim if succeeds { not result.is_running() and result.totals().charged == 0 }
  claim if succeeds { result.cycle_number() == 0 }
  claim if succeeds {
    result.waiting_count() == 0 and result.line.answers.is_empty() and result.is_settled()
  }

  claim if succeeds {
    result.should_start() == (settings.used >= max(result.trigger(), 1))
  }

  Settings { limit, worst_work, expected_work, reserve_percent, used } = settings
  if used > limit { fail OverLimit { wanted: used, room: limit } }
  Pacer {
    limit,
    used,
    reserve_percent,
    forecast: Forecast(goal_for(limit, reserve_percent), expected_work else worst_work, worst_work),
    has_new_mess: used > 0,
  }
}

// The most that can be consumed now.
pub fn Pacer.room(self) -> Space { @limit - @used }

// The space in use at which the next cycle is due.
pub fn Pacer.trigger(self) -> Space {
  claim result == @goal() - @forecast.lead and result <= @goal() * 95 / 100

  @forecast.trigger()
}

// The work that a cycle is expected to take.
pub fn Pacer.expected_work(self) -> Work { @forecast.expected }

pub fn Pacer.is_running(self) -> Bool { @cycle is not none }

// The number of the latest cycle to start. They're numbered from 1, so it's 0 at first.
pub fn Pacer.cycle_number(self) -> Int { @cycles_started }

pub fn Pacer.is_waiting(self, producer: Producer) -> Bool { @line.has(producer) }

// How many producers are waiting in line.
pub fn Pacer.waiting_count(self) -> Size { @line.count() }

pub fn Pacer.owed_by(self, producer: Producer) -> Work { @books.owed_by(producer) }

// The work that has been done in this cycle and not yet charged to anyone.
pub fn Pacer.credit(self) -> Work { @books.credit }

// The work that has been reported in this cycle, or 0 between cycles.
pub fn Pacer.work_done(self) -> Work { @cycle?.work else 0 }

// The work charged since the pacer was made, and what became of it.
pub fn Pacer.totals(self) -> Totals {
  claim result.charged == result.paid + result.forgiven + result.owed
  claim result.paid >= 0 and result.forgiven >= 0 and result.owed >= 0
  claim result.charged == @books.charged
    and result.paid == @books.paid
    and result.owed == @books.owed

  @books.totals()
}
