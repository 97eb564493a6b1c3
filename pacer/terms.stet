// The terms in which the claims on Pacer are written. Nothing here runs, and the calls mustn't
// share it, or one slip would change both them and their claims.

part of pacer

// --- The cycle and its work ---

spec fn Pacer.goal(self) -> Space { @forecast.goal }

// The largest of `worst_work`, the longest cycle so far, and twice the expected work.
spec fn Pacer.worst_case(self) -> Int {
  claim result >= @forecast.worst

  min(max(@forecast.worst, 2 * @expected_work()), Int.max_value())
}

// The part of the worst case that's neither done nor owed.
spec fn Pacer.work_unasked(self) -> Int { @worst_case() - @work_done() - @totals().owed }

spec fn Pacer.consumed_in_cycle(self) -> Space { @cycle?.consumed else 0 }

spec fn Pacer.held_up(self) -> Space { @cycle?.held_up else 0 }

spec fn Pacer.background_done(self) -> Work { @cycle?.background_work else 0 }

spec fn Pacer.late_work(self) -> Work { @cycle?.late_work else 0 }

spec fn Pacer.accepts(self, work: Work) -> Bool {
  @is_running() and @work_done() + work <= Int.max_value()
}

// Every unit of the work has paid a debt or become credit, and nobody owes more for it.
spec fn Pacer.has_counted(self, before: Pacer, work: Work) -> Bool {
  @work_done() == before.work_done() + work
    and @consumed_in_cycle() == before.consumed_in_cycle()
    and @totals().charged == before.totals().charged
    and @totals().forgiven == before.totals().forgiven
    and @credit() - @totals().owed == before.credit() - before.totals().owed + work
    and every producer: Producer { @owed_by(producer) <= before.owed_by(producer) }
}

// The work has paid debts in turn, and just what it paid counts as late.
spec fn Pacer.has_counted_background(self, before: Pacer, work: Work) -> Bool {
  @has_counted(before, work)
    and @background_done() == before.background_done() + work
    and @late_work() - before.late_work() == before.totals().owed - @totals().owed
    and @books.has_paid_in_order(before.books, helper: none)
}

// The work has paid the producer's own debt first, and then the others' in turn.
spec fn Pacer.has_counted_assist(self, before: Pacer, producer: Producer, work: Work) -> Bool {
  @has_counted(before, work)
    and @owed_by(producer) == max(before.owed_by(producer) - work, 0)
    and @books.has_paid_in_order(before.books, helper: producer)
}

// --- Prices ---

// The plan for a cycle that starts with this much room.
spec fn Pacer.plan(self, room: Space) -> Plan {
  Plan {
    room,
    lead: @goal() - @trigger(),
    reserve: @limit - @goal(),
    expected: @expected_work(),
    worst: @worst_case(),
  }
}

// The cycle's prices are those of one that starts with this much room.
spec fn Pacer.is_priced_for(self, room: Space) -> Bool {
  running = @cycle else return true
  running.schedule.is_priced_by(@plan(room))
}

// What the next consumption would pay. That's the cycle's own schedule, unless it's stale.
spec fn Pacer.prices(self, running: Cycle) -> Schedule {
  at_start = @plan(room: max(@limit - running.first_used, 0))
  running.schedule.fitted_to(now: @plan(@room()), at_start, running.consumed)
}

spec fn Pacer.cost(self, producer: Producer, amount: Space) -> Int {
  if @cycle is some(running) { @prices(running).cost(producer, amount) } else { 0 }
}

// The limit has moved, so the next consumption will squeeze or spread the prices.
spec fn Pacer.has_stale_prices(self) -> Bool {
  @cycle is some(running) and running.consumed > 0 and not running.suits(@limit, @room())
}

// A consumption has fixed the prices, and they'd need no change under this limit, with this room.
spec fn Pacer.has_fixed_prices_that_suit(self, limit: Space, room: Int) -> Bool {
  @cycle is some(running) and running.consumed > 0 and running.suits(limit, room)
}

// The prices are the same, and the next consumption won't change them either.
spec fn Pacer.has_left_prices_alone(self, before: Pacer) -> Bool {
  now = @cycle else return true
  then = before.cycle else return not @has_stale_prices()
  now.schedule.has_same_prices_as(then.schedule) and not @has_stale_prices()
}

// For a call that leaves this much room before its grants. A cycle that had consumed nothing is
// priced for that room. In any other only a grant changes prices, and only if they don't suit it.
spec fn Pacer.has_priced_before_granting(self, before: Pacer, room: Space) -> Bool {
  if before.consumed_in_cycle() == 0 {
    @is_priced_for(room)
  } else {
    (@granted_since(before) > 0 or identical(@cycle?.schedule, before.cycle?.schedule))
      and (@has_left_prices_alone(before) or not before.has_fixed_prices_that_suit(@limit, room))
  }
}

proof fn the_room_covers_the_rest(pacer: Pacer) {
  claim if pacer.is_running() and pacer.room() > 0 {
    every taker: Producer { pacer.work_unasked() <= pacer.cost(taker, pacer.room()) }
  }

  claim if pacer.room() > 0 and pacer.cycle is some(running) {
    pacer.work_unasked() * pacer.prices(running).reserve_space()
      <= pacer.worst_case() * pacer.room()
  }

  if pacer.cycle is some(running) {
    prices = pacer.prices(running)
    prove every taker: Producer {
      pacer.room() < prices.left()
        or prices.charged() + prices.cost(taker, pacer.room()) >= prices.work()
    } by {
      schedule.the_rest_covers_the_worst(prices, taker, pacer.room())
    }

    schedule.little_room_leaves_little_work(prices, pacer.room())
  }
}

// --- The line and its grants ---

// What `consume` would leave. This is code, since a spec can't edit, but only claims call it.
fn Pacer.after_consuming(self, producer: Producer, amount: Space) -> Pacer {
  var after = copy self
  _ = after.consume(producer, amount) catch OverLimit(_) {}
  after
}

spec fn Pacer.front_amount(self) -> Space { @line.first()?.amount else 0 }

// The request at the front doesn't fit, and a running cycle knows that it has held it up.
spec fn Pacer.is_settled(self) -> Bool {
  front = @line.first() else return true
  front.amount > @room() and (not @is_running() or @held_up() >= front.amount)
}

spec fn Pacer.has_held_up_front(self, before: Pacer) -> Bool {
  @held_up() == if @is_running() { max(before.held_up(), @front_amount()) } else { 0 }
}

// The space that one call has granted to waiting requests.
spec fn Pacer.granted_since(self, before: Pacer) -> Int {
  max(@line.granted() - before.line.granted(), 0)
}

// Nothing has changed but the line, and what the cycle has held up.
spec fn Pacer.has_changed_only_the_line(self, before: Pacer) -> Bool {
  identical(self, Pacer { ..before, line: @line, cycle: @cycle })
    and if @cycle is some(now) and before.cycle is some(then) {
      now.has_changed_only_held_up(then)
    } else {
      @cycle is none and before.cycle is none
    }
}

// Requests have been granted from the front, and have taken just the space that they asked for.
spec fn Pacer.has_only_granted(self, before: Pacer) -> Bool {
  granted = @line.granted() - before.line.granted()
  @line.has_served(before.line.requests, before.line.answers)
    and granted >= before.waiting_count() - @waiting_count()
    and @used == before.used + granted
    and @line.on_notice == (if granted > 0 { 0 } else { before.line.on_notice })
    and (granted > 0 or @has_changed_only_the_line(before))
    and @limit == before.limit
    and @reserve_percent == before.reserve_percent
    and @refused == before.refused
    and identical(@forecast, before.forecast)
    and @is_running() == before.is_running()
    and @cycle_number() == before.cycle_number()
    and (before.has_stale_prices() or @has_left_prices_alone(before))
    and @cycle?.first_used == before.cycle?.first_used
    and @work_done() == before.work_done()
    and @background_done() == before.background_done()
    and @late_work() == before.late_work()
    and @totals().forgiven == before.totals().forgiven
}

// Apart from any withdrawal, requests have only left the line by being granted in order, which
// takes the rest off notice.
spec fn Pacer.has_made_its_grants(self, before: Pacer, withdrawn: Producer?) -> Bool {
  at = if withdrawn is some(producer) {
    waiting.position(before.line.requests, producer)
  } else {
    -1
  }

  requests = if at >= 0 { before.line.requests.without(at) } else { before.line.requests }
  on_notice = if 0 <= at < before.line.on_notice {
    before.line.on_notice - 1
  } else {
    before.line.on_notice
  }

  @line.has_served(requests, before.line.answers)
    and @line.on_notice == (if @granted_since(before) > 0 { 0 } else { on_notice })
    and @has_charged_for_grants(before)
}

// Grants count as consumption, and add only to the debts of producers that have left the line. If
// one takes the last of the space in a cycle, the worst case is done or owed.
spec fn Pacer.has_charged_for_grants(self, before: Pacer) -> Bool {
  granted = @granted_since(before)
  @has_new_mess == (before.has_new_mess or granted > 0)
    and if @is_running() and granted > 0 {
      @consumed_in_cycle() == min(before.consumed_in_cycle() + granted, Int.max_value())
        and (@room() > 0 or @work_unasked() <= 0)
        and every producer: Producer {
          @owed_by(producer) == before.owed_by(producer)
            or (before.is_waiting(producer) and not @is_waiting(producer))
        }
    } else {
      identical(@books, before.books) and @consumed_in_cycle() == before.consumed_in_cycle()
    }
}
