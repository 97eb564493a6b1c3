// The calls that change how much room there is.

part of pacer

// Consumes space, ahead of any request that waits, and returns all the work that the producer now
// owes. Call it before taking the space, since it may be refused. The producer should then do that
// work and report it to `assist`, or else wait until `owed_by` is 0.
pub fn Pacer.consume(edit self, producer: Producer, amount: Space) -> Work fails OverLimit {
  spec charge = (old self).cost(producer, amount)

  claim fails == (old @used + amount > @limit)
  claim if fails {
    identical(self, Pacer { ..old self, refused: @refused, cycle: @cycle })
  }

  claim if fails and @cycle is some(now) and old @cycle is some(before) {
    now.has_changed_only_held_up(before)
  }

  claim if succeeds { @used == old @used + amount and result == @owed_by(producer) }
  claim if succeeds { @totals().charged == (old self).totals().charged + charge }
  claim if succeeds {
    result == (old self).owed_by(producer) + max(charge - (old self).credit(), 0)
  }

  claim every other: Producer {
    other == producer or @owed_by(other) == (old self).owed_by(other)
  }

  claim @books.has_queued(old @books, producer)

  claim if succeeds and amount > 0 and @cycle is some(now) and old @cycle is some(before) {
    now.schedule.has_recorded((old self).prices(before), producer, amount)
  }

  claim if succeeds and amount > 0 and @cycle is some(now) { now.last_limit == @limit }
  claim if succeeds and amount > 0 { not @has_stale_prices() }
  claim @cycle?.first_used == (old @cycle)?.first_used

  // Cleanup is called for by reaching the trigger, or by a refusal that it could lift.
  claim if succeeds and amount > 0 and @used >= @trigger() { @is_running() or @should_start() }
  claim if fails and amount <= @limit { @is_running() or @should_start() }
  claim @refused
    == if fails and amount <= @limit { max(old @refused, amount) } else { old @refused }

  claim if @is_running() { @held_up() == max((old self).held_up(), @refused) }

  // No other request calls for it.
  claim if amount == 0 or amount > @limit { identical(self, old self) }
  claim if succeeds and @used < @trigger() { @should_start() == (old self).should_start() }

  claim if succeeds and @is_running() {
    @consumed_in_cycle() == min((old self).consumed_in_cycle() + amount, Int.max_value())
  }

  // By the time the last of the space goes, the worst case is either done or owed.
  claim if succeeds and amount > 0 and @room() == 0 and @is_running() { @work_unasked() <= 0 }

  // A request may be refused before that, with room left. Any producer that took that room would
  // then be charged the rest.
  claim if fails and @is_running() and @room() > 0 {
    every taker: Producer { @work_unasked() <= @cost(taker, @room()) }
  }

  // So a request for a small part of the reserve is only refused when as small a part of the worst
  // case is unasked for.
  claim if fails and @room() > 0 and @cycle is some(running) {
    @work_unasked() * @prices(running).reserve_space() <= @worst_case() * @room()
  }

  room = @room()
  if amount > room {
    if amount <= @limit {
      if edit @cycle is some(running) { running.hold_up(amount) }
      @refused = max(@refused, amount)
    }

    proof the_room_covers_the_rest(self)
    fail OverLimit { wanted: amount, room }
  }

  @used += amount
  if amount > 0 { @has_new_mess = true }
  edit running = @cycle else return 0

  // Prices only follow the limit now, so that one which came and went in the meantime changes none.
  if amount > 0 { running.follow_limit(@forecast, @limit, room) }

  @books.charge(producer, running.consume(producer, amount))
  proof schedule.covers_the_worst(running.schedule)
  @books.owed_by(producer)
}

// Reports space that was freed other than by a cycle's end. A cycle that has consumed nothing yet
// is priced again, for the new room. After that its prices stay as they are, or a cleaner that
// frees as it goes would begin each cycle closer to the limit than the last. Waiting requests
// are then granted.
pub fn Pacer.release(edit self, freed: Space) fails BadReport {
  claim fails == (freed > old @used)
  claim if fails {
    identical(self, old self)
  } else {
    @used == old @used - freed + @granted_since(old self)
  }

  claim @has_made_its_grants(old self, withdrawn: none)
  claim if succeeds {
    @has_priced_before_granting(old self, (old self).room() + freed)
  }

  @free(freed)
  if @waiting_count() > 0 { @serve_line() }  // Most releases can save the call.
}

// All that a release does before any grant.
fn Pacer.free(edit self, freed: Space) fails BadReport {
  if freed > @used { fail :freed_more_than_used }
  @set_room(limit: @limit, used: @used - freed)
}

// Changes the hard limit at once, and keeps what the pacer has learned. The goal follows the limit,
// and the trigger follows the goal. Waiting requests may be granted the room that's gained. Prices
// that a consumption has fixed follow the limit at the next one.
//
// The limit can't be below the space in use. If it leaves a running cycle no room, that cycle asks
// for nothing more until there's room again and it's consumed.
pub fn Pacer.change_limit(edit self, limit: Space) fails BadReport {
  spec room = limit - old @used

  claim succeeds == (limit >= old @used)
  claim if fails or limit == old @limit { identical(self, old self) }
  claim if succeeds {
    @limit == limit and @refused == if old @refused > room { old @refused } else { 0 }
  }

  // Of all that was learned, only the trigger moves.
  claim if succeeds and limit != old @limit { @forecast.has_followed_goal(old @forecast) }
  claim @expected_work() == (old self).expected_work()

  // Only grants change the line and the books.
  claim @has_made_its_grants(old self, withdrawn: none)
  claim if succeeds { @has_priced_before_granting(old self, room) }

  if limit == @limit { return }
  if limit < @used { fail :limit_below_used }
  @set_room(limit, used: @used)
  @serve_line()
}

// Whatever changes the room without consuming comes through here, before it makes any grant.
inline fn Pacer.set_room(edit self, limit: Space, used: Space) {
  proved require used <= @used and used <= limit

  claim identical(self, Pacer {
    ..old self,
    limit,
    used,
    forecast: @forecast,
    refused: @refused,
    cycle: @cycle,
  })

  claim if limit == old @limit { identical(@forecast, old @forecast) }
  claim if (old self).consumed_in_cycle() > 0 { identical(@cycle, old @cycle) }
  claim if @cycle is some(now) and old @cycle is some(before) {
    now.has_changed_only_prices(before)
  }

  if limit != @limit { @forecast.move_goal(goal_for(limit, @reserve_percent)) }
  @limit = limit
  @used = used
  if @refused <= limit - used { @refused = 0 }
  if edit @cycle is some(running) { running.price_again(@forecast, limit, used) }
}

fn goal_for(limit: Space, reserve_percent: ReservePercent) -> Space {
  claim result == limit * (100 - reserve_percent) / 100 and result <= limit

  reserve = limit.mul_div(reserve_percent, 100, :ceiling) else never
  limit - reserve
}
