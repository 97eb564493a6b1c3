// Keeps what's known about the running cycle: its prices, and all that has been reported in it.

import ./forecast { Forecast, Observation, Outcome }
import ./schedule { Plan, Schedule }
import ./units { Producer, Space, Work }

pub type Cycle {
  pub readonly schedule: Schedule,
  // The space in use before the first consumption. A release after that doesn't lower it.
  pub readonly first_used: Space,
  // The limit under which the cycle last consumed, or 0 if it hasn't yet. This only saves time: the
  // prices are proved to suit that limit still, so `follow_limit` needn't look at them under it.
  pub readonly last_limit: Space = 0,
  pub readonly work: Work = 0,
  pub readonly background_work: Work = 0,
  // The part of the background's work that paid debts, and so came too late to be credit.
  pub readonly late_work: Work = 0,
  // Releases let this outgrow the room that the schedule prices. It stops at the largest Int, which
  // loses nothing, since the forecast treats all amounts from the goal up alike.
  pub readonly consumed: Space = 0,
  // The largest request that had to wait for this cycle, even if there's room for it now. It was
  // either refused, or left at the front of the line.
  pub readonly held_up: Space,
}
  claim @late_work <= @background_work <= @work
  claim (@consumed > 0) == (@schedule.consumed() > 0)

pub fn Cycle.new(forecast: Forecast, limit: Space, used: Space, held_up: Space) -> Cycle {
  proved require used <= limit and forecast.goal <= limit

  Cycle { schedule: Schedule(plan_for(forecast, limit, used)), first_used: used, held_up }
}

// The plan for a cycle that starts with this much space in use. There's no room if the limit has
// since fallen below that.
fn plan_for(forecast: Forecast, limit: Space, used: Space) -> Plan {
  proved require forecast.goal <= limit

  Plan {
    room: max(limit - used, 0),
    lead: forecast.lead,
    reserve: limit - forecast.goal,
    expected: forecast.expected,
    worst: forecast.work_to_cover(),
  }
}

// Prices the cycle as if it were starting now, unless a consumption has fixed its prices.
pub fn Cycle.price_again(edit self, forecast: Forecast, limit: Space, used: Space) {
  proved require used <= limit and forecast.goal <= limit

  claim if (old @schedule).consumed() == 0 { @schedule.charged() == (old @schedule).charged() }

  proof schedule.nothing_is_charged_at_first(@schedule)
  if @consumed > 0 { return }
  @schedule = Schedule(plan_for(forecast, limit, used))
  @first_used = used
}

// Call this just before a consumption. A lower limit may have taken room that the prices counted
// on, and under a higher one the cycle would have had more space to price.
pub fn Cycle.follow_limit(edit self, forecast: Forecast, limit: Space, room: Space) {
  proved require 0 < room <= limit and forecast.goal <= limit

  if limit == @last_limit { return }
  @last_limit = limit
  now = plan_for(forecast, limit, used: limit - room)
  at_start = plan_for(forecast, limit, used: @first_used)
  if @schedule.left() > now.room {
    @schedule.squeeze(now)
  } else if @schedule.left() < at_start.room - @consumed {
    @schedule.spread(at_start, @consumed)
  }
}

// Returns the charge for the space.
pub fn Cycle.consume(edit self, producer: Producer, amount: Space) -> Work {
  @consumed = @consumed.saturating_add(amount)
  @schedule.consume(producer, amount)
}

// Notes that a request for this much has had to wait for the cycle.
pub fn Cycle.hold_up(edit self, amount: Space) { @held_up = max(@held_up, amount) }

// Whether the cycle's work would still fit in an Int.
pub fn Cycle.can_count(self, work: Work) -> Bool { @work.checked_add(work) is not none }

pub fn Cycle.count_assist(edit self, work: Work) {
  proved require @can_count(work)

  @work += work
}

// `owed` is what all the producers owed when the work came.
pub fn Cycle.count_background_work(edit self, work: Work, owed: i128) {
  proved require @can_count(work) and owed >= 0

  @work += work
  @background_work += work
  @late_work += Int(min(owed, work))
}

// What the forecast can learn from the cycle, if it ends now.
pub fn Cycle.observation(self, outcome: Outcome) -> Observation {
  Observation {
    outcome,
    work: @work,
    background_work: @background_work,
    late_work: @late_work,
    consumed: @consumed,
    held_up: @held_up,
  }
}

// The claims are written in terms of the definitions below, which are never compiled.

// The prices cover no more than the room, and no less than they would if the cycle had started
// under this limit.
pub spec fn Cycle.suits(self, limit: Space, room: Int) -> Bool {
  limit - @first_used - @consumed <= @schedule.left() <= room
}

pub spec fn Cycle.has_changed_only_held_up(self, before: Cycle) -> Bool {
  identical(self, Cycle { ..before, held_up: @held_up })
}

pub spec fn Cycle.has_changed_only_prices(self, before: Cycle) -> Bool {
  identical(self, Cycle { ..before, schedule: @schedule, first_used: @first_used })
}
