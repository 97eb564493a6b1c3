// The calls that start a cycle, report its work and end it.

part of pacer

// Whether it's time to start a cycle.
pub fn Pacer.should_start(self) -> Bool {
  claim if @is_running() {
    not result
  } else {
    result
      == (@waiting_count() > 0 or @refused > @room() or (@has_new_mess and @used >= @trigger()))
  }

  is_short_of_room = @waiting_count() > 0 or @refused > 0
  not @is_running() and (is_short_of_room or (@has_new_mess and @used >= @trigger()))
}

// Reports that a cycle has begun, whether or not it was due. From here on, space costs work.
pub fn Pacer.start_cycle(edit self) fails BadReport {
  claim fails == (old self).is_running()
  claim if fails { identical(self, old self) }
  claim @is_running() and @used == old @used
  claim if succeeds { @cycle_number() == (old self).cycle_number() + 1 }
  claim if succeeds {
    @refused == 0 and @consumed_in_cycle() == 0 and @background_done() == 0
  }

  claim if succeeds { @held_up() == max(old @refused, @front_amount()) }
  claim @line.requests == old @line.requests and @line.answers == old @line.answers
  claim if succeeds { @line.on_notice == @waiting_count() }

  // A cycle that starts on time has the whole reserve to fall back on.
  claim if succeeds and @used <= @trigger() and @goal() > 0 and @cycle is some(running) {
    running.schedule.reserve_space() == @limit - @goal()
  }

  if @is_running() { fail :cycle_running }
  @cycles_started = @cycles_started.checked_add(1) else panic("it takes 2^63 cycles to fill an Int")
  @cycle = Cycle(@forecast, @limit, @used, held_up: @refused)
  @has_new_mess = false
  @refused = 0
  @line.give_notice()
  @hold_up_front()
}

// Reports work done in the background. It pays producers' debts first, and the rest is credit.
pub fn Pacer.background_work(edit self, work: Work) fails BadReport {
  claim succeeds == (old self).accepts(work)
  claim if succeeds { @has_counted_background(old self, work) } else { identical(self, old self) }

  edit running = @cycle else fail :no_cycle
  if not running.can_count(work) { fail :too_much_work }
  running.count_background_work(work, @books.owed)
  @books.earn(work)
}

// Reports work done by a producer, and returns what it still owes. Work beyond its debt helps the
// others, as background work does.
pub fn Pacer.assist(edit self, producer: Producer, work: Work) -> ignorable Work fails BadReport {
  claim succeeds == (old self).accepts(work)
  claim if succeeds {
    @has_counted_assist(old self, producer, work) and result == @owed_by(producer)
  } else {
    identical(self, old self)
  }

  edit running = @cycle else fail :no_cycle
  if not running.can_count(work) { fail :too_much_work }
  running.count_assist(work)
  spare = @books.pay(producer, work)
  @books.earn(spare)
  @books.owed_by(producer)
}

// Like `background_work`, but only for the cycle with this number. It's a method of its own, since
// a shared pacer's callers can't leave out a parameter that has a default.
pub fn Pacer.background_work_in(edit self, cycle: Int, work: Work) fails BadReport {
  claim succeeds == (cycle == @cycle_number() and (old self).accepts(work))
  claim if succeeds { @has_counted_background(old self, work) } else { identical(self, old self) }

  @check_cycle(cycle)
  @background_work(work)
}

// Like `assist`, but only for the cycle with this number.
pub fn Pacer.assist_in(edit self, cycle: Int, producer: Producer, work: Work) -> ignorable Work
    fails BadReport {
  claim succeeds == (cycle == @cycle_number() and (old self).accepts(work))
  claim if succeeds {
    @has_counted_assist(old self, producer, work) and result == @owed_by(producer)
  } else {
    identical(self, old self)
  }

  @check_cycle(cycle)
  @assist(producer, work)
}

fn Pacer.check_cycle(self, cycle: Int) fails BadReport {
  if not @is_running() { fail :no_cycle }
  if cycle != @cycles_started { fail :wrong_cycle }
}

// Reports that the cycle has ended, and the space that this freed. All debts are forgiven. Waiting
// requests are answered once the cycle is over, so those grants are free.
pub fn Pacer.end_cycle(edit self, outcome: Outcome, freed: Space) fails BadReport {
  claim succeeds == ((old self).is_running() and freed <= old @used)
  claim if fails { identical(self, old self) }
  claim if succeeds {
    not @is_running() and @used == old @used - freed + @granted_since(old self)
  }

  claim if succeeds {
    @totals().forgiven == (old self).totals().forgiven + (old self).totals().owed
  }

  // Some requests at the front may be turned away, and then some may be granted.
  spec room = (old self).room() + freed
  spec requests = old @line.requests
  spec turned_away = if outcome == :completed { (old @line).due_to_be_turned_away(room) } else { 0 }
  claim if succeeds {
    @line.has_served(
      requests[turned_away..],
      old @line.answers + waiting.answers_to(requests[..turned_away], :turned_away),
    )
  }

  // Nobody waits at the front through a whole cycle, or is turned away with room for it.
  claim if succeeds and outcome == :completed and old @line.on_notice > 0 {
    not @is_waiting(requests[0].producer)
  }

  claim every answer in @line.answers[old @line.answers.size..] {
    answer.verdict == :granted or (outcome == :completed and answer.amount > room)
  }

  // Another is due at once only for a request that waits, a refusal that still doesn't fit, or mess
  // that this one didn't deal with.
  spec has_mess = outcome == :abandoned or (old self).consumed_in_cycle() > 0
  claim if succeeds { @has_new_mess == (has_mess or @granted_since(old self) > 0) }
  claim if succeeds {
    @should_start()
      == (@waiting_count() > 0 or old @refused > room or (@has_new_mess and @used >= @trigger()))
  }

  // The forecast learns from just what was reported.
  spec work = (old self).work_done()
  spec background_work = (old self).background_done()
  spec late_work = (old self).late_work()
  spec consumed = (old self).consumed_in_cycle()
  spec held_up = (old self).held_up()
  spec reported = Observation { outcome, work, background_work, late_work, consumed, held_up }
  claim if succeeds { @forecast.has_learned(old @forecast, reported) }

  claim if succeeds { @expected_work() >= work }

  // A cycle with no work is little to go on. It takes at most a quarter off an estimate, and
  // nothing off a guess.
  claim if work == 0 { @expected_work() >= (old self).expected_work() * 3 / 4 }
  claim if work == 0 and old @forecast.is_guess {
    @forecast.is_guess and @expected_work() == (old self).expected_work()
  }

  // Giving up on a cycle never makes the pacer less careful.
  spec old_trigger = (old self).trigger()
  claim if outcome == :abandoned {
    @expected_work() >= (old self).expected_work() and @trigger() <= old_trigger
  }

  // Running out of space is never good news.
  claim if succeeds and held_up > 0 { @trigger() <= max(old_trigger - held_up, 0) }

  // Nor is a background that spent most of its work on debts, however little was consumed.
  claim if succeeds and 2 * late_work > background_work {
    @trigger() == 0 or 4 * (old_trigger - @trigger()) >= @goal() - old_trigger
  }

  // Alone, the background needs `work * consumed / background_work` of space. If that's more than
  // the old trigger left before the goal, the trigger moves earlier, and far enough.
  spec old_lead = (old self).goal() - old_trigger
  claim if succeeds and work * consumed > old_lead * background_work {
    @trigger() < old_trigger or @trigger() == 0
  }

  claim if succeeds and work > 0 and @trigger() > 0 {
    (@goal() - @trigger()) * background_work >= @expected_work() * consumed
  }

  // If it needs less, even with a unit for rounding and a quarter to spare, the trigger moves
  // later.
  claim if succeeds and (old @forecast).had_room_to_spare(reported) {
    if outcome == :completed and old_trigger < @goal() * 95 / 100 {
      @trigger() > old_trigger
    } else {
      @trigger() == old_trigger
    }
  }

  running = @cycle else fail :no_cycle
  seen = running.observation(outcome)
  @free(freed)
  @forecast.learn(seen)
  if outcome == :abandoned { @has_new_mess = true }
  @books.close_cycle()
  @cycle = none
  if outcome == :completed { @line.turn_away(@room()) }
  @serve_line()
}
