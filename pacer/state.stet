// The pacer's state, and the rules that hold between calls or of every call. A claim on
// `every pub method` also covers one that's added later. Each call's own claims are with that call.

part of pacer

pub port type Pacer {
  pub readonly limit: Space,
  pub readonly used: Space,
  reserve_percent: ReservePercent,
  forecast: Forecast,
  books: Ledger = Ledger(),
  cycle: Cycle? = none,
  cycles_started: Int = 0,
  // Whether a new cycle would have anything to look at that the last one didn't. Without this, a
  // quiet program that's over its trigger would clean forever.
  has_new_mess: Bool,
  // The largest refused request that's still short of room, and hasn't had a cycle started for it.
  refused: Space = 0,
  line: WaitingLine = WaitingLine(),
}
  // --- The limit and the space in use ---
  // The space in use is within the limit, and the goal is the limit less the reserve.
  claim @used <= @limit and @forecast.goal <= @limit
  claim @goal() == @limit * (100 - @reserve_percent) / 100

  // The limit moves only when it's changed, and space is only taken by consuming or by a grant.
  claim every pub method except [change_limit] { @limit == old @limit }
  claim every pub method except [consume, ask, release, end_cycle] {
    @used == old @used + @granted_since(old self)
  }

  // --- The books ---

  // Nobody owes while there's credit, and neither outlasts a cycle.
  claim every producer: Producer { @credit() == 0 or @owed_by(producer) == 0 }
  claim @is_running() or (@credit() == 0 and @totals().owed == 0)
  claim @credit() <= @work_done()

  // Producers owe exactly as much as the work done is behind the schedule, and none of them more
  // than it was charged.
  claim if @cycle is some(running) {
    @books.owed - @books.credit == running.schedule.charged() - running.work
  }
  claim if @cycle is some(running) {
    every producer: Producer {
      @owed_by(producer) <= running.schedule.most_charged_to(producer)
    }
  }

  // Only consuming is charged for, and only a cycle's end forgives.
  claim every pub method except [consume, ask] {
    @totals().charged == (old self).totals().charged
      or (@is_running() and @granted_since(old self) > 0)
  }
  claim every pub method except [end_cycle] { @totals().forgiven == (old self).totals().forgiven }

  // Nobody can stay at the front of the debtors' queue by running up more debt, so each turn ends.
  // One call can make several grants, and so send everyone to the back. `grant` claims this of
  // each.
  claim every pub method {
    @books.has_not_stretched_a_turn(old @books) or (@is_running() and @granted_since(old self) > 0)
  }

  // --- Cycles and what's learned from them ---

  // Cycles start and end only when that's reported.
  claim every pub method except [start_cycle] { @cycle_number() == (old self).cycle_number() }
  claim every pub method except [start_cycle, end_cycle] {
    @is_running() == (old self).is_running()
  }

  // Only reports of work count as work, and only the background's as the background's.
  claim every pub method except [
    background_work,
    background_work_in,
    assist,
    assist_in,
    end_cycle,
  ] { @work_done() == (old self).work_done() }
  claim every pub method except [background_work, background_work_in, end_cycle] {
    @background_done() == (old self).background_done() and @late_work() == (old self).late_work()
  }

  // A running cycle leaves new mess exactly if it consumes.
  claim if @cycle is some(running) { @has_new_mess == (running.consumed > 0) }

  // Only a cycle's end or a new limit changes the forecast. No call changes the reserve's share, or
  // forgets the longest cycle.
  claim every pub method except [change_limit, end_cycle] { identical(@forecast, old @forecast) }
  claim every pub method {
    @reserve_percent == old @reserve_percent and @forecast.worst >= old @forecast.worst
  }

  // --- Prices ---

  // Until a cycle has consumed something, it's priced for all the room that there is, however that
  // came to be free.
  claim if @consumed_in_cycle() == 0 { @is_priced_for(@room()) }
  claim if @cycle is some(running) and running.consumed == 0 { running.first_used == @used }

  // Once a consumption has fixed the prices, only a change of limit can unfix them.
  claim every pub method except [change_limit] {
    if @has_stale_prices() { (old self).has_stale_prices() }
  }
  claim every pub method except [change_limit] {
    if (old self).has_fixed_prices_that_suit(@limit, (old self).room()) {
      @has_left_prices_alone(old self)
    }
  }

  // These calls aside, only a grant touches the schedule.
  claim every pub method except [consume, ask, release, change_limit, start_cycle, end_cycle] {
    identical(@cycle?.schedule, (old @cycle)?.schedule) or @granted_since(old self) > 0
  }

  // The space that a higher limit spreads prices over is counted from the first consumption, and is
  // never more than the room.
  claim every pub method except [end_cycle] {
    if (old self).consumed_in_cycle() > 0 { @cycle?.first_used == (old @cycle)?.first_used }
  }
  claim if @cycle is some(running) { @used <= running.first_used + running.consumed }

  // Prices still suit the limit of the last consumption, wherever the limit has been since.
  claim if @cycle is some(running) and running.consumed > 0 {
    running.suits(running.last_limit, running.last_limit - @used)
  }
  claim every pub method except [start_cycle, end_cycle] {
    @cycle?.last_limit == (old @cycle)?.last_limit
      or @used > old @used
      or @granted_since(old self) > 0
  }

  // --- Finishing in time ---

  // The prices add up to the worst case.
  claim if @cycle is some(running) { running.schedule.work() == @worst_case() }

  // However the limit has moved, a call that consumes a cycle's last unit of room leaves the worst
  // case done or owed. Only a change of limit can take the room without consuming it.
  claim every pub method {
    if @is_running() and @room() == 0 and (@used > old @used or @granted_since(old self) > 0) {
      @work_unasked() <= 0
    }
  }
  claim every pub method except [change_limit] {
    if @consumed_in_cycle() > 0 and @room() == 0 and @work_unasked() > 0 {
      (old self).consumed_in_cycle() > 0
        and (old self).room() == 0
        and (old self).work_unasked() > 0
    }
  }

  // --- Refusals ---

  // A refusal is remembered until a cycle starts for it or there's room for it, and no longer.
  claim @refused == 0 or @room() < @refused
  claim every pub method except [start_cycle] {
    @refused >= old @refused or old @refused <= @room() + @granted_since(old self)
  }
  claim every pub method except [consume, ask] { @refused <= old @refused }

  // A cycle remembers the requests that it held up, until it ends.
  claim if @is_running() { @held_up() >= @refused }
  claim every pub method except [consume, ask, start_cycle, end_cycle] {
    if (old self).is_settled() { @has_held_up_front(old self) }
  }

  // --- The line ---

  // A request for nothing never waits.
  claim every request in @line.requests { request.amount > 0 }

  // Only these calls make grants, and only these change the line at all.
  claim every pub method except [release, withdraw, change_limit, end_cycle] {
    @granted_since(old self) == 0
  }
  claim every pub method except [
    ask,
    withdraw,
    collect_answers,
    release,
    change_limit,
    start_cycle,
    end_cycle,
  ] { identical(@line, old @line) }

  // The request at the front is never left waiting when it fits. This holds of a new pacer, and so
  // between any two calls. It's broken partway through a release.
  claim every pub method {
    if (old self).is_settled() { @is_settled() }
  }

  // The request that's at the front when a cycle starts stays there on notice, or else leaves.
  claim every pub method except [end_cycle] {
    if old @line.on_notice > 0 and (old @line).first() is some(front) {
      not @is_waiting(front.producer) or (@line.first() == front and @line.on_notice > 0)
    }
  }
