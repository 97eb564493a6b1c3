// Decides when background cleanup should start and how much producers must help, so that each
// cycle finishes before space runs out.
//
// The pacer only keeps count. It does no cleanup, reads no clock and never waits.

pub module

// Tasks may share a pacer, and a panic in a shared value ends the whole program.
must only panic explicitly

import ./parts/cycle { Cycle }
import ./parts/forecast { Forecast, Observation }
import ./parts/ledger { Ledger }
import ./parts/schedule { Plan, Schedule }
import ./parts/units
import ./parts/waiting { Request, WaitingLine }

pub type Space = units.Space
pub type Work = units.Work
pub type Producer = units.Producer
pub type Totals = ledger.Totals
pub type Outcome = forecast.Outcome
pub type Answer = waiting.Answer
pub type Verdict = waiting.Verdict

// Either the producer has its space and owes this much work in all, or its request is in the line.
pub type Reply = owes(Work) | waiting

// At 0 there would be no reserve, and at 100 nothing else.
pub type ReservePercent = Int where 1 <= it <= 99

pub data Settings {
  // The hard limit on the space in use, until `change_limit` sets another.
  limit: Space,
  // The most work that one cycle could take, such as scanning a full heap.
  worst_work: Work,
  // A guess at a cycle's work, until one is completed with some. By default it's `worst_work`.
  expected_work: Work? = none,
  // How much of the limit is kept for cycles that take more work than expected.
  reserve_percent: ReservePercent = 10,
  // The space that's in use already.
  used: Space = 0,
}

// There wasn't room under the hard limit.
pub data OverLimit { wanted: Space, room: Space }

OverLimit is Shown {
  fn text(self) -> Text {
    "wanted {@wanted} of space, but the limit leaves room for {@room}"
  }
}

// A report that the pacer can't accept. It changes nothing.
pub type BadReport =
  | no_cycle
  | cycle_running
  | wrong_cycle
  | freed_more_than_used
  | too_much_work
  | already_waiting
  | limit_below_used

BadReport is Shown {
  fn text(self) -> Text {
    match self {
      :no_cycle => "no cleanup cycle is running"
      :cycle_running => "a cleanup cycle is running already"
      :wrong_cycle => "the work is for another cycle than the one that's running"
      :freed_more_than_used => "more space was freed than was in use"
      :too_much_work => "the work of one cycle doesn't fit in an Int"
      :already_waiting => "the producer is waiting for space already"
      :limit_below_used => "the limit is less than the space in use"
    }
  }
}

pub port type Pacer {
  pub readonly limit: Space,
  pub readonly used: Space,
  reserve_percent: ReservePercent,
  forecast: Forecast,
  books: Ledger = Ledger(),
  cycle: Cycle? = none,
  cycles_started: Int = 0,
  // Whether a new cycle would have anything to look at that the last one didn't. Without this, a
  // quiet program that's over its trigger would clean forever.
  has_new_mess: Bool,
  // The largest refused request that's still short of room, and hasn't had a cycle started for it.
  refused: Space = 0,
  line: WaitingLine = WaitingLine(),
}
  // --- The limit and the space in use ---
  // The space in use is within the limit, and the goal is the limit less the reserve.
  claim @used <= @limit and @forecast.goal <= @limit
  claim @goal() == @limit * (100 - @reserve_percent) / 100

  // The limit moves only when it's changed, and space is only taken by consuming or by a grant.
  claim every pub method except [change_limit] { @limit == old @limit }
  claim every pub method except [consume, ask, release, end_cycle] {
    @used == old @used + @granted_since(old self)
  }

  // --- The books ---

  // Nobody owes while there's credit, and neither outlasts a cycle.
  claim every producer: Producer { @credit() == 0 or @owed_by(producer) == 0 }
  claim @is_running() or (@credit() == 0 and @totals().owed == 0)
  claim @credit() <= @work_done()

  // Producers owe exactly as much as the work done is behind the schedule, and none of them more
  // than it was charged.
  claim if @cycle is some(running) {
    @books.owed - @books.credit == running.schedule.charged() - running.work
  }
  claim if @cycle is some(running) {
    every producer: Producer {
      @owed_by(producer) <= running.schedule.most_charged_to(producer)
    }
  }

  // Only consuming is charged for, and only a cycle's end forgives.
  claim every pub method except [consume, ask] {
    @totals().charged == (old self).totals().charged
      or (@is_running() and @granted_since(old self) > 0)
  }
  claim every pub method except [end_cycle] { @totals().forgiven == (old self).totals().forgiven }

  // Nobody can stay at the front of the debtors' queue by running up more debt, so each turn ends.
  // One call can make several grants, and so send everyone to the back. `grant` claims this of
  // each.
  claim every pub method {
    @books.has_not_stretched_a_turn(old @books) or (@is_running() and @granted_since(old self) > 0)
  }

  // --- Cycles and what's learned from them ---

  // Cycles start and end only when that's reported.
  claim every pub method except [start_cycle] { @cycle_number() == (old self).cycle_number() }
  claim every pub method except [start_cycle, end_cycle] {
    @is_running() == (old self).is_running()
  }

  // Only reports of work count as work, and only the background's as the background's.
  claim every pub method except [
    background_work,
    background_work_in,
    assist,
    assist_in,
    end_cycle,
  ] { @work_done() == (old self).work_done() }
  claim every pub method except [background_work, background_work_in, end_cycle] {
    @background_done() == (old self).background_done() and @late_work() == (old self).late_work()
  }

  // A running cycle leaves new mess exactly if it consumes.
  claim if @cycle is some(running) { @has_new_mess == (running.consumed > 0) }

  // Only a cycle's end or a new limit changes the forecast. No call changes the reserve's share, or
  // forgets the longest cycle.
  claim every pub method except [change_limit, end_cycle] { identical(@forecast, old @forecast) }
  claim every pub method {
    @reserve_percent == old @reserve_percent and @forecast.worst >= old @forecast.worst
  }

  // --- Prices ---

  // Until a cycle has consumed something, it's priced for all the room that there is, however that
  // came to be free.
  claim if @consumed_in_cycle() == 0 { @is_priced_for(@room()) }
  claim if @cycle is some(running) and running.consumed == 0 { running.first_used == @used }

  // Once a consumption has fixed the prices, only a change of limit can unfix them.
  claim every pub method except [change_limit] {
    if @has_stale_prices() { (old self).has_stale_prices() }
  }
  claim every pub method except [change_limit] {
    if (old self).has_fixed_prices_that_suit(@limit, (old self).room()) {
      @has_left_prices_alone(old self)
    }
  }

  // These calls aside, only a grant touches the schedule.
  claim every pub method except [consume, ask, release, change_limit, start_cycle, end_cycle] {
    identical(@cycle?.schedule, (old @cycle)?.schedule) or @granted_since(old self) > 0
  }

  // The space that a higher limit spreads prices over is counted from the first consumption, and is
  // never more than the room.
  claim every pub method except [end_cycle] {
    if (old self).consumed_in_cycle() > 0 { @cycle?.first_used == (old @cycle)?.first_used }
  }
  claim if @cycle is some(running) { @used <= running.first_used + running.consumed }

  // Prices still suit the limit of the last consumption, wherever the limit has been since.
  claim if @cycle is some(running) and running.consumed > 0 {
    running.suits(running.last_limit, running.last_limit - @used)
  }
  claim every pub method except [start_cycle, end_cycle] {
    @cycle?.last_limit == (old @cycle)?.last_limit
      or @used > old @used
      or @granted_since(old self) > 0
  }

  // --- Finishing in time ---

  // The prices add up to the worst case.
  claim if @cycle is some(running) { running.schedule.work() == @worst_case() }

  // However the limit has moved, a call that consumes a cycle's last unit of room leaves the worst
  // case done or owed. Only a change of limit can take the room without consuming it.
  claim every pub method {
    if @is_running() and @room() == 0 and (@used > old @used or @granted_since(old self) > 0) {
      @work_unasked() <= 0
    }
  }
  claim every pub method except [change_limit] {
    if @has_run_out_early() { (old self).has_run_out_early() }
  }

  // --- Refusals ---

  // A refusal is remembered until a cycle starts for it or there's room for it, and no longer.
  claim @refused == 0 or @room() < @refused
  claim every pub method except [start_cycle] {
    @refused >= old @refused or old @refused <= @room() + @granted_since(old self)
  }
  claim every pub method except [consume, ask] { @refused <= old @refused }

  // A cycle remembers the requests that it held up, until it ends.
  claim if @is_running() { @held_up() >= @refused }
  claim every pub method except [consume, ask, start_cycle, end_cycle] {
    if (old self).is_settled() { @has_held_up_front(old self) }
  }

  // --- The line ---

  // A request for nothing never waits.
  claim every request in @line.requests { request.amount > 0 }

  // Only these calls make grants, and only these change the line at all.
  claim every pub method except [release, withdraw, change_limit, end_cycle] {
    @granted_since(old self) == 0
  }
  claim every pub method except [
    ask,
    withdraw,
    collect_answers,
    release,
    change_limit,
    start_cycle,
    end_cycle,
  ] { identical(@line, old @line) }

  // The request at the front is never left waiting when it fits. This holds of a new pacer, and so
  // between any two calls. It's broken partway through a release.
  claim every pub method {
    if (old self).is_settled() { @is_settled() }
  }

  // The request that's at the front when a cycle starts stays there on notice, or else leaves.
  claim every pub method except [end_cycle] {
    if old @line.on_notice > 0 and (old @line).first() is some(front) {
      not @is_waiting(front.producer) or (@line.first() == front and @line.on_notice > 0)
    }
  }

// Fails if more than the limit is in use already.
pub fn Pacer.new(settings: Settings) -> Pacer fails OverLimit {
  claim fails == (settings.used > settings.limit)
  claim if succeeds {
    result.limit == settings.limit and result.used == settings.used
  }

  claim if succeeds { result.forecast.worst == settings.worst_work }
  claim if succeeds { result.reserve_percent == settings.reserve_percent }
  claim if succeeds {
    result.goal() == settings.limit * (100 - settings.reserve_percent) / 100
      and result.trigger() == result.goal() / 2
      and result.expected_work() == (settings.expected_work else settings.worst_work)
      and result.forecast.is_guess
  }

  claim if succeeds { not result.is_running() and result.totals().charged == 0 }
  claim if succeeds { result.cycle_number() == 0 }
  claim if succeeds {
    result.waiting_count() == 0 and result.line.answers.is_empty() and result.is_settled()
  }

  claim if succeeds {
    result.should_start() == (settings.used >= max(result.trigger(), 1))
  }

  Settings { limit, worst_work, expected_work, reserve_percent, used } = settings
  if used > limit { fail OverLimit { wanted: used, room: limit } }
  Pacer {
    limit,
    used,
    reserve_percent,
    forecast: Forecast(goal_for(limit, reserve_percent), expected_work else worst_work, worst_work),
    has_new_mess: used > 0,
  }
}

fn goal_for(limit: Space, reserve_percent: ReservePercent) -> Space {
  claim result == limit * (100 - reserve_percent) / 100 and result <= limit

  reserve = limit.mul_div(reserve_percent, 100, :ceiling) else never
  limit - reserve
}

// Consumes space, ahead of any request that waits, and returns all the work that the producer now
// owes. Call it before taking the space, since it may be refused. The producer should then do that
// work and report it to `assist`, or else wait until `owed_by` is 0.
pub fn Pacer.consume(edit self, producer: Producer, amount: Space) -> Work fails OverLimit {
  spec charge = (old self).cost(producer, amount)

  claim fails == (old @used + amount > @limit)
  claim if fails {
    identical(self, Pacer { ..old self, refused: @refused, cycle: @cycle })
  }

  claim if fails and @cycle is some(now) and old @cycle is some(before) {
    now.has_changed_only_held_up(before)
  }

  claim if succeeds { @used == old @used + amount and result == @owed_by(producer) }
  claim if succeeds { @totals().charged == (old self).totals().charged + charge }
  claim if succeeds {
    result == (old self).owed_by(producer) + max(charge - (old self).credit(), 0)
  }

  claim every other: Producer {
    other == producer or @owed_by(other) == (old self).owed_by(other)
  }

  claim @books.has_queued(old @books, producer)

  claim if succeeds and amount > 0 and @cycle is some(now) and old @cycle is some(before) {
    now.schedule.has_recorded((old self).prices(before), producer, amount)
  }

  claim if succeeds and amount > 0 and @cycle is some(now) { now.last_limit == @limit }
  claim if succeeds and amount > 0 { not @has_stale_prices() }
  claim @cycle?.first_used == (old @cycle)?.first_used

  // Cleanup is called for by reaching the trigger, or by a refusal that it could lift.
  claim if succeeds and amount > 0 and @used >= @trigger() { @is_running() or @should_start() }
  claim if fails and amount <= @limit { @is_running() or @should_start() }
  claim @refused
    == if fails and amount <= @limit { max(old @refused, amount) } else { old @refused }

  claim if @is_running() { @held_up() == max((old self).held_up(), @refused) }

  // No other request calls for it.
  claim if amount == 0 or amount > @limit { identical(self, old self) }
  claim if succeeds and @used < @trigger() { @should_start() == (old self).should_start() }

  claim if succeeds and @is_running() {
    @consumed_in_cycle() == min((old self).consumed_in_cycle() + amount, Int.max_value())
  }

  // By the time the last of the space goes, the worst case is either done or owed.
  claim if succeeds and amount > 0 and @room() == 0 and @is_running() { @work_unasked() <= 0 }

  // A request may be refused before that, with room left. Any producer that took that room would
  // then be charged the rest.
  claim if fails and @is_running() and @room() > 0 {
    every taker: Producer { @work_unasked() <= @cost(taker, @room()) }
  }

  // So a request for a small part of the reserve is only refused when as small a part of the worst
  // case is unasked for.
  claim if fails and @room() > 0 and @cycle is some(running) {
    @work_unasked() * @prices(running).reserve_space() <= @worst_case() * @room()
  }

  room = @room()
  if amount > room {
    if amount <= @limit {
      if edit @cycle is some(running) { running.hold_up(amount) }
      @refused = max(@refused, amount)
    }

    proof the_room_covers_the_rest(self)
    fail OverLimit { wanted: amount, room }
  }

  @used += amount
  if amount > 0 { @has_new_mess = true }
  edit running = @cycle else return 0

  // Prices only follow the limit now, so that one which came and went in the meantime changes none.
  if amount > 0 {
    running.follow_limit(@forecast, @limit, used: @used - amount)
  }

  @books.charge(producer, running.consume(producer, amount))
  proof schedule.covers_the_worst(running.schedule)
  @books.owed_by(producer)
}

// Like `consume`, but a request that doesn't fit, or that would pass another, waits in line. One
// for nothing or for more than the limit never waits. The answer comes from `collect_answers`.
pub fn Pacer.ask(edit self, producer: Producer, amount: Space) -> Reply
    fails OverLimit | BadReport {
  spec was_waiting = (old self).is_waiting(producer)
  spec is_blocked = amount > (old self).room() or (old self).waiting_count() > 0

  claim if was_waiting {
    fails BadReport.already_waiting and identical(self, old self)
  } else if 0 < amount <= @limit and is_blocked {
    succeeds
      and result == :waiting
      and @line.requests == old @line.requests + [Request { producer, amount }]
      and @has_changed_only_the_line(old self)
      and @has_held_up_front(old self)
  } else {
    identical(self, (old self).after_consuming(producer, amount))
      and if amount > @limit {
        fails OverLimit
      } else {
        succeeds and result == :owes(@owed_by(producer))
      }
  }

  claim @line.answers == old @line.answers and @line.on_notice == old @line.on_notice

  if @is_waiting(producer) { fail BadReport.already_waiting }
  if amount == 0 or amount > @limit or (amount <= @room() and @waiting_count() == 0) {
    return :owes(@consume(producer, amount))
  }

  @line.join(producer, amount)
  @hold_up_front()
  :waiting
}

// Takes a producer's request out of the line, and returns whether it had one there. If it hadn't,
// the request may have been granted already, and then its space is in use.
pub fn Pacer.withdraw(edit self, producer: Producer) -> Bool {
  claim result == (old self).is_waiting(producer) and not @is_waiting(producer)
  claim if not result { identical(self, old self) }
  claim @has_made_its_grants(old self, withdrawn: producer)
  claim if @granted_since(old self) == 0 { @has_changed_only_the_line(old self) }
  claim if not (old self).has_stale_prices() { @has_left_prices_alone(old self) }

  if not @is_waiting(producer) { return false }
  @line.remove(producer)
  @serve_line()
  true
}

// Returns the answers that haven't been collected yet, oldest first. They're for all producers.
// A grant in a cycle is charged for, so its producer should look at `owed_by`.
pub fn Pacer.collect_answers(edit self) -> List<Answer> {
  claim result == old @line.answers and @line.answers.is_empty()
  claim @line.requests == old @line.requests and @line.on_notice == old @line.on_notice
  claim identical(self, Pacer { ..old self, line: @line })

  @line.collect_answers()
}

// Grants the request at the front, for as long as it fits.
fn Pacer.serve_line(edit self) {
  claim terminates
  claim @is_settled() and @has_held_up_front(old self)
  claim @has_only_granted(old self) and @has_charged_for_grants(old self)

  while @line.first() is some(request) and request.amount <= @room() {
    decreases @waiting_count()
    invariant @held_up() == (old self).held_up()
    invariant @has_only_granted(old self) and @has_charged_for_grants(old self)

    @grant(request)
  }

  @hold_up_front()
}

fn Pacer.grant(edit self, request: Request) {
  proved require @line.first() == request and request.amount <= @room()

  // A grant is exactly that producer consuming that amount, so `consume`'s claims hold of it.
  spec consumed = (old self).after_consuming(request.producer, request.amount)
  claim identical(self, Pacer { ..consumed, line: @line })
  claim @books.has_not_stretched_a_turn(old @books)

  _ = @consume(request.producer, request.amount) catch OverLimit(_) { never }
  @line.grant_first()
}

// Call this whenever a running cycle may have a new request at the front of the line.
fn Pacer.hold_up_front(edit self) {
  request = @line.first() else return
  if edit @cycle is some(running) { running.hold_up(request.amount) }
}

// Reports space that was freed other than by a cycle's end. A cycle that has consumed nothing yet
// is priced again, for the new room. After that its prices stay as they are, or a cleaner that
// frees as it goes would begin each cycle closer to the limit than the last. Waiting requests
// are then granted.
pub fn Pacer.release(edit self, freed: Space) fails BadReport {
  claim fails == (freed > old @used)
  claim if fails {
    identical(self, old self)
  } else {
    @used == old @used - freed + @granted_since(old self)
  }

  claim @has_made_its_grants(old self, withdrawn: none)
  claim if succeeds {
    @has_priced_before_granting(old self, (old self).room() + freed)
  }

  @free(freed)
  if @waiting_count() > 0 { @serve_line() }  // Most releases can save the call.
}

// All that a release does before any grant.
fn Pacer.free(edit self, freed: Space) fails BadReport {
  if freed > @used { fail :freed_more_than_used }
  @set_room(limit: @limit, used: @used - freed)
}

// Whatever changes the room without consuming comes through here, before it makes any grant.
fn Pacer.set_room(edit self, limit: Space, used: Space) {
  proved require used <= @used and used <= limit

  claim identical(self, Pacer {
    ..old self,
    limit,
    used,
    forecast: @forecast,
    refused: @refused,
    cycle: @cycle,
  })

  claim if limit == old @limit { identical(@forecast, old @forecast) }
  claim if (old self).consumed_in_cycle() > 0 { identical(@cycle, old @cycle) }
  claim if @cycle is some(now) and old @cycle is some(before) {
    now.has_changed_only_prices(before)
  }

  if limit != @limit { @forecast.move_goal(goal_for(limit, @reserve_percent)) }
  @limit = limit
  @used = used
  if @refused <= limit - used { @refused = 0 }
  if edit @cycle is some(running) { running.price_again(@forecast, limit, used) }
}

// Changes the hard limit at once, and keeps what the pacer has learned. The goal follows the limit,
// and the trigger follows the goal. Waiting requests may be granted the room that's gained. Prices
// that a consumption has fixed follow the limit at the next one.
//
// The limit can't be below the space in use. If it leaves a running cycle no room, that cycle asks
// for nothing more until there's room again and it's consumed.
pub fn Pacer.change_limit(edit self, limit: Space) fails BadReport {
  spec room = limit - old @used

  claim succeeds == (limit >= old @used)
  claim if fails or limit == old @limit { identical(self, old self) }
  claim if succeeds {
    @limit == limit and @refused == if old @refused > room { old @refused } else { 0 }
  }

  // Of all that was learned, only the trigger moves.
  claim if succeeds and limit != old @limit { @forecast.has_followed_goal(old @forecast) }
  claim @expected_work() == (old self).expected_work()

  // Only grants change the line and the books.
  claim @has_made_its_grants(old self, withdrawn: none)
  claim if succeeds { @has_priced_before_granting(old self, room) }

  if limit == @limit { return }
  if limit < @used { fail :limit_below_used }
  @set_room(limit, used: @used)
  @serve_line()
}

// Whether it's time to start a cycle.
pub fn Pacer.should_start(self) -> Bool {
  claim if @is_running() {
    not result
  } else {
    result
      == (@waiting_count() > 0 or @refused > @room() or (@has_new_mess and @used >= @trigger()))
  }

  is_short_of_room = @waiting_count() > 0 or @refused > 0
  not @is_running() and (is_short_of_room or (@has_new_mess and @used >= @trigger()))
}

// Reports that a cycle has begun, whether or not it was due. From here on, space costs work.
pub fn Pacer.start_cycle(edit self) fails BadReport {
  claim fails == (old self).is_running()
  claim if fails { identical(self, old self) }
  claim @is_running() and @used == old @used
  claim if succeeds { @cycle_number() == (old self).cycle_number() + 1 }
  claim if succeeds {
    @refused == 0 and @consumed_in_cycle() == 0 and @background_done() == 0
  }

  claim if succeeds { @held_up() == max(old @refused, @front_amount()) }
  claim @line.requests == old @line.requests and @line.answers == old @line.answers
  claim if succeeds { @line.on_notice == @waiting_count() }

  // A cycle that starts on time has the whole reserve to fall back on.
  claim if succeeds and @used <= @trigger() and @goal() > 0 and @cycle is some(running) {
    running.schedule.reserve_space() == @limit - @goal()
  }

  if @is_running() { fail :cycle_running }
  @cycles_started = @cycles_started.checked_add(1) else panic("it takes 2^63 cycles to fill an Int")
  @cycle = Cycle(@forecast, @limit, @used, held_up: @refused)
  @has_new_mess = false
  @refused = 0
  @line.give_notice()
  @hold_up_front()
}

// Reports work done in the background. It pays producers' debts first, and the rest is credit.
pub fn Pacer.background_work(edit self, work: Work) fails BadReport {
  claim succeeds == (old self).accepts(work)
  claim if succeeds { @has_counted_background(old self, work) } else { identical(self, old self) }

  edit running = @cycle else fail :no_cycle
  if not running.can_count(work) { fail :too_much_work }
  running.count_background_work(work, @books.owed)
  @books.earn(work)
}

// Reports work done by a producer, and returns what it still owes. Work beyond its debt helps the
// others, as background work does.
pub fn Pacer.assist(edit self, producer: Producer, work: Work) -> ignorable Work fails BadReport {
  claim succeeds == (old self).accepts(work)
  claim if succeeds {
    @has_counted_assist(old self, producer, work) and result == @owed_by(producer)
  } else {
    identical(self, old self)
  }

  edit running = @cycle else fail :no_cycle
  if not running.can_count(work) { fail :too_much_work }
  running.count_assist(work)
  spare = @books.pay(producer, work)
  @books.earn(spare)
  @books.owed_by(producer)
}

// Like `background_work`, but only for the cycle with this number. It's a method of its own, since
// a shared pacer's callers can't leave out a parameter that has a default.
pub fn Pacer.background_work_in(edit self, cycle: Int, work: Work) fails BadReport {
  claim succeeds == (cycle == @cycle_number() and (old self).accepts(work))
  claim if succeeds { @has_counted_background(old self, work) } else { identical(self, old self) }

  @check_cycle(cycle)
  @background_work(work)
}

// Like `assist`, but only for the cycle with this number.
pub fn Pacer.assist_in(edit self, cycle: Int, producer: Producer, work: Work) -> ignorable Work
    fails BadReport {
  claim succeeds == (cycle == @cycle_number() and (old self).accepts(work))
  claim if succeeds {
    @has_counted_assist(old self, producer, work) and result == @owed_by(producer)
  } else {
    identical(self, old self)
  }

  @check_cycle(cycle)
  @assist(producer, work)
}

fn Pacer.check_cycle(self, cycle: Int) fails BadReport {
  if not @is_running() { fail :no_cycle }
  if cycle != @cycles_started { fail :wrong_cycle }
}

// Reports that the cycle has ended, and the space that this freed. All debts are forgiven. Waiting
// requests are answered once the cycle is over, so those grants are free.
pub fn Pacer.end_cycle(edit self, outcome: Outcome, freed: Space) fails BadReport {
  claim succeeds == ((old self).is_running() and freed <= old @used)
  claim if fails { identical(self, old self) }
  claim if succeeds {
    not @is_running() and @used == old @used - freed + @granted_since(old self)
  }

  claim if succeeds {
    @totals().forgiven == (old self).totals().forgiven + (old self).totals().owed
  }

  // Some requests at the front may be turned away, and then some may be granted.
  spec room = (old self).room() + freed
  spec requests = old @line.requests
  spec turned_away = if outcome == :completed { (old @line).due_to_be_turned_away(room) } else { 0 }
  claim if succeeds {
    @line.has_served(
      requests[turned_away..],
      old @line.answers + waiting.answers_to(requests[..turned_away], :turned_away),
    )
  }

  // Nobody waits at the front through a whole cycle, or is turned away with room for it.
  claim if succeeds and outcome == :completed and old @line.on_notice > 0 {
    not @is_waiting(requests[0].producer)
  }

  claim every answer in @line.answers[old @line.answers.size..] {
    answer.verdict == :granted or (outcome == :completed and answer.amount > room)
  }

  // Another is due at once only for a request that waits, a refusal that still doesn't fit, or mess
  // that this one didn't deal with.
  spec has_mess = outcome == :abandoned or (old self).consumed_in_cycle() > 0
  claim if succeeds { @has_new_mess == (has_mess or @granted_since(old self) > 0) }
  claim if succeeds {
    @should_start()
      == (@waiting_count() > 0 or old @refused > room or (@has_new_mess and @used >= @trigger()))
  }

  // The forecast learns from just what was reported.
  spec work = (old self).work_done()
  spec background_work = (old self).background_done()
  spec late_work = (old self).late_work()
  spec consumed = (old self).consumed_in_cycle()
  spec held_up = (old self).held_up()
  spec reported = Observation { outcome, work, background_work, late_work, consumed, held_up }
  claim if succeeds { @forecast.has_learned(old @forecast, reported) }

  claim if succeeds { @expected_work() >= work }

  // A cycle with no work is little to go on. It takes at most a quarter off an estimate, and
  // nothing off a guess.
  claim if work == 0 { @expected_work() >= (old self).expected_work() * 3 / 4 }
  claim if work == 0 and old @forecast.is_guess {
    @forecast.is_guess and @expected_work() == (old self).expected_work()
  }

  // Giving up on a cycle never makes the pacer less careful.
  spec old_trigger = (old self).trigger()
  claim if outcome == :abandoned {
    @expected_work() >= (old self).expected_work() and @trigger() <= old_trigger
  }

  // Running out of space is never good news.
  claim if succeeds and held_up > 0 { @trigger() <= max(old_trigger - held_up, 0) }

  // Nor is a background that spent most of its work on debts, however little was consumed.
  claim if succeeds and 2 * late_work > background_work {
    @trigger() == 0 or 4 * (old_trigger - @trigger()) >= @goal() - old_trigger
  }

  // Alone, the background needs `work * consumed / background_work` of space. If that's more than
  // the old trigger left before the goal, the trigger moves earlier, and far enough.
  spec old_lead = (old self).goal() - old_trigger
  claim if succeeds and work * consumed > old_lead * background_work {
    @trigger() < old_trigger or @trigger() == 0
  }

  claim if succeeds and work > 0 and @trigger() > 0 {
    (@goal() - @trigger()) * background_work >= @expected_work() * consumed
  }

  // If it needs less, even with a unit for rounding and a quarter to spare, the trigger moves
  // later.
  claim if succeeds and (old @forecast).had_room_to_spare(reported) {
    if outcome == :completed and old_trigger < @goal() * 95 / 100 {
      @trigger() > old_trigger
    } else {
      @trigger() == old_trigger
    }
  }

  running = @cycle else fail :no_cycle
  seen = running.observation(outcome)
  @free(freed)
  @forecast.learn(seen)
  if outcome == :abandoned { @has_new_mess = true }
  @books.close_cycle()
  @cycle = none
  if outcome == :completed { @line.turn_away(@room()) }
  @serve_line()
}

// The most that can be consumed now.
pub fn Pacer.room(self) -> Space { @limit - @used }

// The space in use at which the next cycle is due.
pub fn Pacer.trigger(self) -> Space {
  claim result == @goal() - @forecast.lead and result <= @goal() * 95 / 100

  @forecast.trigger()
}

// The work that a cycle is expected to take.
pub fn Pacer.expected_work(self) -> Work { @forecast.expected }

pub fn Pacer.is_running(self) -> Bool { @cycle is not none }

// The number of the latest cycle to start. They're numbered from 1, so it's 0 at first.
pub fn Pacer.cycle_number(self) -> Int { @cycles_started }

pub fn Pacer.is_waiting(self, producer: Producer) -> Bool { @line.has(producer) }

// How many producers are waiting in line.
pub fn Pacer.waiting_count(self) -> Size { @line.count() }

pub fn Pacer.owed_by(self, producer: Producer) -> Work { @books.owed_by(producer) }

// The work that has been done in this cycle and not yet charged to anyone.
pub fn Pacer.credit(self) -> Work { @books.credit }

// The work that has been reported in this cycle, or 0 between cycles.
pub fn Pacer.work_done(self) -> Work { @cycle?.work else 0 }

// The work charged since the pacer was made, and what became of it.
pub fn Pacer.totals(self) -> Totals {
  claim result.charged == result.paid + result.forgiven + result.owed
  claim result.paid >= 0 and result.forgiven >= 0 and result.owed >= 0
  claim result.charged == @books.charged
    and result.paid == @books.paid
    and result.owed == @books.owed

  @books.totals()
}

// The claims are written in terms of the definitions below, which are never compiled.

spec fn Pacer.cost(self, producer: Producer, amount: Space) -> Int {
  if @cycle is some(running) { @prices(running).cost(producer, amount) } else { 0 }
}

// What the next consumption would pay. That's the cycle's own schedule, unless it's stale.
spec fn Pacer.prices(self, running: Cycle) -> Schedule {
  at_start = @plan(room: max(@limit - running.first_used, 0))
  running.schedule.fitted_to(now: @plan(@room()), at_start, running.consumed)
}

// The plan for a cycle that starts with this much room.
spec fn Pacer.plan(self, room: Space) -> Plan {
  Plan {
    room,
    lead: @goal() - @trigger(),
    reserve: @limit - @goal(),
    expected: @expected_work(),
    worst: @worst_case(),
  }
}

// The limit has moved, so the next consumption will squeeze or spread the prices.
spec fn Pacer.has_stale_prices(self) -> Bool {
  @cycle is some(running) and running.consumed > 0 and not running.suits(@limit, @room())
}

spec fn Pacer.goal(self) -> Space { @forecast.goal }

// The largest of `worst_work`, the longest cycle so far, and twice the expected work.
spec fn Pacer.worst_case(self) -> Int {
  claim result >= @forecast.worst

  min(max(@forecast.worst, 2 * @expected_work()), Int.max_value())
}

// The part of the worst case that's neither done nor owed.
spec fn Pacer.work_unasked(self) -> Int { @worst_case() - @work_done() - @totals().owed }

// The cycle has consumed space and has no room left, but hasn't asked for all of the worst case.
spec fn Pacer.has_run_out_early(self) -> Bool {
  @consumed_in_cycle() > 0 and @room() == 0 and @work_unasked() > 0
}

spec fn Pacer.consumed_in_cycle(self) -> Space { @cycle?.consumed else 0 }

spec fn Pacer.held_up(self) -> Space { @cycle?.held_up else 0 }

spec fn Pacer.background_done(self) -> Work { @cycle?.background_work else 0 }

spec fn Pacer.late_work(self) -> Work { @cycle?.late_work else 0 }

spec fn Pacer.accepts(self, work: Work) -> Bool {
  @is_running() and @work_done() + work <= Int.max_value()
}

// The cycle's prices are those of one that starts with this much room.
spec fn Pacer.is_priced_for(self, room: Space) -> Bool {
  running = @cycle else return true
  running.schedule.is_priced_by(@plan(room))
}

// A consumption has fixed the prices, and they'd need no change under this limit, with this room.
spec fn Pacer.has_fixed_prices_that_suit(self, limit: Space, room: Int) -> Bool {
  @cycle is some(running) and running.consumed > 0 and running.suits(limit, room)
}

// The prices are the same, and the next consumption won't change them either.
spec fn Pacer.has_left_prices_alone(self, before: Pacer) -> Bool {
  now = @cycle else return true
  then = before.cycle else return not @has_stale_prices()
  now.schedule.has_same_prices_as(then.schedule) and not @has_stale_prices()
}

// For a call that leaves this much room before its grants. A cycle that had consumed nothing is
// priced for that room. In any other only a grant changes prices, and only if they don't suit it.
spec fn Pacer.has_priced_before_granting(self, before: Pacer, room: Space) -> Bool {
  if before.consumed_in_cycle() == 0 {
    @is_priced_for(room)
  } else {
    (@granted_since(before) > 0 or identical(@cycle?.schedule, before.cycle?.schedule))
      and (@has_left_prices_alone(before) or not before.has_fixed_prices_that_suit(@limit, room))
  }
}

// What `consume` would leave. This is code, since a spec can't edit, but only claims call it.
fn Pacer.after_consuming(self, producer: Producer, amount: Space) -> Pacer {
  var after = copy self
  _ = after.consume(producer, amount) catch OverLimit(_) {}
  after
}

spec fn Pacer.front_amount(self) -> Space { @line.first()?.amount else 0 }

// The request at the front doesn't fit, and a running cycle knows that it has held it up.
spec fn Pacer.is_settled(self) -> Bool {
  front = @line.first() else return true
  front.amount > @room() and (not @is_running() or @held_up() >= front.amount)
}

spec fn Pacer.has_held_up_front(self, before: Pacer) -> Bool {
  @held_up() == if @is_running() { max(before.held_up(), @front_amount()) } else { 0 }
}

// The space that one call has granted to waiting requests.
spec fn Pacer.granted_since(self, before: Pacer) -> Int {
  max(@line.granted() - before.line.granted(), 0)
}

// Nothing has changed but the line, and what the cycle has held up.
spec fn Pacer.has_changed_only_the_line(self, before: Pacer) -> Bool {
  identical(self, Pacer { ..before, line: @line, cycle: @cycle })
    and if @cycle is some(now) and before.cycle is some(then) {
      now.has_changed_only_held_up(then)
    } else {
      @cycle is none and before.cycle is none
    }
}

// Requests have been granted from the front, and have taken just the space that they asked for.
spec fn Pacer.has_only_granted(self, before: Pacer) -> Bool {
  granted = @line.granted() - before.line.granted()
  @line.has_served(before.line.requests, before.line.answers)
    and granted >= before.waiting_count() - @waiting_count()
    and @used == before.used + granted
    and @line.on_notice == (if granted > 0 { 0 } else { before.line.on_notice })
    and (granted > 0 or @has_changed_only_the_line(before))
    and @limit == before.limit
    and @reserve_percent == before.reserve_percent
    and @refused == before.refused
    and identical(@forecast, before.forecast)
    and @is_running() == before.is_running()
    and @cycle_number() == before.cycle_number()
    and (before.has_stale_prices() or @has_left_prices_alone(before))
    and @cycle?.first_used == before.cycle?.first_used
    and @work_done() == before.work_done()
    and @background_done() == before.background_done()
    and @late_work() == before.late_work()
    and @totals().forgiven == before.totals().forgiven
}

// Apart from any withdrawal, requests have only left the line by being granted in order, which
// takes the rest off notice.
spec fn Pacer.has_made_its_grants(self, before: Pacer, withdrawn: Producer?) -> Bool {
  at = if withdrawn is some(producer) {
    waiting.position(before.line.requests, producer)
  } else {
    -1
  }

  requests = if at >= 0 { before.line.requests.without(at) } else { before.line.requests }
  on_notice = if 0 <= at < before.line.on_notice {
    before.line.on_notice - 1
  } else {
    before.line.on_notice
  }

  @line.has_served(requests, before.line.answers)
    and @line.on_notice == (if @granted_since(before) > 0 { 0 } else { on_notice })
    and @has_charged_for_grants(before)
}

// Grants count as consumption, and add only to the debts of producers that have left the line. If
// one takes the last of the space in a cycle, the worst case is done or owed.
spec fn Pacer.has_charged_for_grants(self, before: Pacer) -> Bool {
  granted = @granted_since(before)
  @has_new_mess == (before.has_new_mess or granted > 0)
    and if @is_running() and granted > 0 {
      @consumed_in_cycle() == min(before.consumed_in_cycle() + granted, Int.max_value())
        and (@room() > 0 or @work_unasked() <= 0)
        and every producer: Producer {
          @owed_by(producer) == before.owed_by(producer)
            or (before.is_waiting(producer) and not @is_waiting(producer))
        }
    } else {
      identical(@books, before.books) and @consumed_in_cycle() == before.consumed_in_cycle()
    }
}

// Every unit of the work has paid a debt or become credit, and nobody owes more for it.
spec fn Pacer.has_counted(self, before: Pacer, work: Work) -> Bool {
  @work_done() == before.work_done() + work
    and @consumed_in_cycle() == before.consumed_in_cycle()
    and @totals().charged == before.totals().charged
    and @totals().forgiven == before.totals().forgiven
    and @credit() - @totals().owed == before.credit() - before.totals().owed + work
    and every producer: Producer { @owed_by(producer) <= before.owed_by(producer) }
}

// The work has paid debts in turn, and just what it paid counts as late.
spec fn Pacer.has_counted_background(self, before: Pacer, work: Work) -> Bool {
  @has_counted(before, work)
    and @background_done() == before.background_done() + work
    and @late_work() - before.late_work() == before.totals().owed - @totals().owed
    and @books.has_paid_in_order(before.books, helper: none)
}

// The work has paid the producer's own debt first, and then the others' in turn.
spec fn Pacer.has_counted_assist(self, before: Pacer, producer: Producer, work: Work) -> Bool {
  @has_counted(before, work)
    and @owed_by(producer) == max(before.owed_by(producer) - work, 0)
    and @books.has_paid_in_order(before.books, helper: producer)
}

proof fn the_room_covers_the_rest(pacer: Pacer) {
  claim if pacer.is_running() and pacer.room() > 0 {
    every taker: Producer { pacer.work_unasked() <= pacer.cost(taker, pacer.room()) }
  }

  claim if pacer.room() > 0 and pacer.cycle is some(running) {
    pacer.work_unasked() * pacer.prices(running).reserve_space()
      <= pacer.worst_case() * pacer.room()
  }

  if pacer.cycle is some(running) {
    prices = pacer.prices(running)
    prove every taker: Producer {
      pacer.room() < prices.left()
        or prices.charged() + prices.cost(taker, pacer.room()) >= prices.work()
    } by {
      schedule.the_rest_covers_the_worst(prices, taker, pacer.room())
    }

    schedule.little_room_leaves_little_work(prices, pacer.room())
  }
}
