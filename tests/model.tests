// Compares the pacer with a slow, plain version of the rules in README.md and NOTES.md. The model
// shares no code with the package, and must stay that way.

import pacer { Answer, BadReport, Outcome, OverLimit, Pacer, ReservePercent, Settings, Totals }
import random

type Who = Int where 0 <= it <= 2
type Age = Int where -1 <= it <= 2  // How many cycles before the latest a report is for.
type Limit = Int where 0 <= it <= 6000

type Step =
  | consume(Who, u8)
  | release(u8)
  | start
  | background(u8)
  | assist(Who, u8)
  | background_in(Age, u8)
  | assist_in(Age, Who, u8)
  | end(Outcome, u8)
  | ask(Who, u8)
  | withdraw(Who)
  | collect
  | change_limit(Limit)
  | leave_room(u8)  // This changes the limit too, to that much over the space in use.

type Response =
  | done
  | owes(Int)
  | refused(OverLimit)
  | rejected(BadReport)
  | waiting
  | had_request(Bool)
  | collected(List<Answer>)

type Request { who: Who, amount: Int, has_seen_start: Bool = false }

// Some units of the cycle's consumption, by their positions, and the work that they pay for.
type Band { from: Int, size: Int, work: Int }

type Cycle {
  // Who took each unit of space, in order.
  takers: List<Who> = [],
  // The space that was in use when the first of them came.
  first_used: Int = 0,
  // The runway and the reserve, once a consumption has set the prices.
  bands: List<Band> = [],
  held_up: List<Int> = [],
  background: Int = 0,
  paid_by_background: Int = 0,
  assisted: Int = 0,
  credit: Int = 0,
  debts: [Int; 3] = [0; 3],
  debtors: List<Who> = [],
}

type Model {
  limit: Int,
  reserve_percent: Int,
  goal: Int,
  used: Int,
  trigger: Int,
  worst: Int,
  expected: Int,
  has_mess: Bool,
  has_completed_work: Bool = false,
  refusals: List<Int> = [],
  waiting: List<Request> = [],
  answers: List<Answer> = [],
  has_granted_since_start: Bool = false,
  cycle: Cycle? = none,
  starts: Int = 0,
  charged: Int = 0,
  paid: Int = 0,
  forgiven: Int = 0,
}

fn Model.new(settings: Settings) -> Model {
  goal = settings.limit * (100 - settings.reserve_percent) / 100
  Model {
    limit: settings.limit,
    reserve_percent: settings.reserve_percent,
    goal,
    used: settings.used,
    trigger: goal / 2,
    worst: settings.worst_work,
    expected: settings.expected_work else settings.worst_work,
    has_mess: settings.used > 0,
  }
}

// The line moves after every step, whatever that was.
fn Model.follow(edit self, step: Step) -> Response {
  response = @respond(step)
  has_completed_cycle = step is :end(:completed, _) and response == :done
  while @waiting.first() is some(front) {
    if @used + front.amount <= @limit {
      _ = @consume(front.who, front.amount)
      @answers.push(Answer { producer: front.who, amount: front.amount, verdict: :granted })
      @has_granted_since_start = true
    } else if has_completed_cycle and front.has_seen_start and not @has_granted_since_start {
      @answers.push(Answer { producer: front.who, amount: front.amount, verdict: :turned_away })
    } else {
      break
    }

    _ = @waiting.remove(0)
  }

  if edit @cycle is some(cycle) and @waiting.first() is some(front) {
    cycle.held_up.push(front.amount)
  }

  response
}

fn Model.is_waiting(self, who: Who) -> Bool { @waiting.any(request => request.who == who) }

fn Model.respond(edit self, step: Step) -> Response {
  match step {
    :consume(who, amount) => return @consume(who, amount)
    :release(freed) => {
      if freed > @used { return :rejected(:freed_more_than_used) }
      @free(freed)
    }
    :start => {
      if @cycle is not none { return :rejected(:cycle_running) }
      @cycle = Cycle { held_up: @refusals }
      @starts += 1
      @has_mess = false
      @refusals.clear()
      @has_granted_since_start = false
      for edit request in @waiting { request.has_seen_start = true }
    }
    :background(work) => {
      edit cycle = @cycle else return :rejected(:no_cycle)
      cycle.background += work
      for _ in 0..work {
        payment = cycle.spend_unit()
        @paid += payment
        cycle.paid_by_background += payment
      }
    }
    :assist(who, work) => {
      edit cycle = @cycle else return :rejected(:no_cycle)
      cycle.assisted += work
      own = min(Int(work), cycle.debts[who])
      cycle.debts[who] -= own
      @paid += own
      for _ in own..work { @paid += cycle.spend_unit() }
      return :owes(cycle.debts[who])
    }
    :background_in(age, work) => return @respond_if_current(age, :background(work))
    :assist_in(age, who, work) => return @respond_if_current(age, :assist(who, work))
    :end(outcome, freed) => {
      cycle = @cycle else return :rejected(:no_cycle)
      if freed > @used { return :rejected(:freed_more_than_used) }
      @free(freed)
      @learn(cycle, outcome)
      @forgiven += cycle.debts.sum()
      if outcome == :abandoned { @has_mess = true }
      @cycle = none
    }
    :ask(who, amount) => {
      if @is_waiting(who) { return :rejected(:already_waiting) }
      if amount == 0 or amount > @limit { return @consume(who, amount) }
      if @used + amount <= @limit and @waiting.is_empty() { return @consume(who, amount) }
      @waiting.push(Request { who, amount })
      return :waiting
    }
    :withdraw(who) => {
      had_request = @is_waiting(who)
      @waiting.retain(request => request.who != who)
      return :had_request(had_request)
    }
    :collect => return :collected(replace(edit @answers, []))
    :change_limit(limit) => return @change_limit(limit)
    :leave_room(room) => return @change_limit(@used + room)
  }

  :done
}

fn Model.respond_if_current(edit self, age: Age, report: Step) -> Response {
  if age == 0 or @cycle is none { @respond(report) } else { :rejected(:wrong_cycle) }
}

fn Model.change_limit(edit self, limit: Int) -> Response {
  if limit < @used { return :rejected(:limit_below_used) }
  distance = @goal - @trigger
  @limit = limit
  @goal = limit * (100 - @reserve_percent) / 100
  @trigger = (@goal - distance).clamp(0, @goal * 95 / 100)
  @free(0)
  :done
}

fn Model.consume(edit self, who: Who, amount: Int) -> Response {
  if @used + amount > @limit {
    if amount <= @limit {
      @refusals.push(amount)
      if edit @cycle is some(running) { running.held_up.push(amount) }
    }

    return :refused(OverLimit { wanted: amount, room: @limit - @used })
  }

  @used += amount
  if amount > 0 { @has_mess = true }
  var cycle = @cycle else return :owes(0)
  if amount > 0 { @set_prices(edit cycle, room: @limit - @used + amount) }
  before = cycle.bill(who)
  cycle.takers.grow_by(amount, who)
  for _ in before..cycle.bill(who) {
    @charged += 1
    if cycle.credit > 0 {
      cycle.credit -= 1
      @paid += 1
    } else {
      cycle.debts[who] += 1
      if cycle.debtors.first() == who { _ = cycle.debtors.remove(0) }
      cycle.debtors.push_unique(who)
    }
  }

  @cycle = cycle
  :owes(cycle.debts[who])
}

// Prices are set by the first consumption, by any that finds less room than they cover, and by any
// that finds they cover less than they would if the cycle had started under this limit.
fn Model.set_prices(self, edit cycle: Cycle, room: Int) {
  now = cycle.takers.size
  if now == 0 { cycle.first_used = @limit - room }
  var space = room, runway = @first_runway(room)
  var works = [@expected, max(@worst, 2 * @expected) - @expected]
  if cycle.bands is [first, second] {
    if first.left(now) + second.left(now) > room {
      while runway > first.left(now) { runway -= 1 }
      while space - runway > second.left(now) { runway += 1 }
    } else {
      first_room = @limit - cycle.first_used
      space = first_room - now
      if first.left(now) + second.left(now) >= space { return }
      runway = max(@first_runway(first_room) - now, 0)
      while runway < first.left(now) { runway += 1 }
      while space - runway < second.left(now) { runway -= 1 }
    }

    for at, band in cycle.bands { works[at] = band.work * band.left(now) / max(band.size, 1) }
  }

  if runway == space { works = [works.sum(), 0] }
  cycle.bands = [
    Band { from: now, size: runway, work: works[0] },
    Band { from: now + runway, size: space - runway, work: works[1] },
  ]
}

// The runway of a cycle that starts with this much room.
fn Model.first_runway(self, room: Int) -> Int {
  var runway = max(room - (@limit - @goal), 1)
  while runway < @goal - @trigger and 2 * runway < room { runway += 1 }
  runway
}

fn Band.left(self, now: Int) -> Int { (@from + @size - now).clamp(0, @size) }

// All that a producer has been charged since the prices were set, worked out afresh.
fn Cycle.bill(self, who: Who) -> Int {
  @bands.sum(band => {
    from = min(band.from, @takers.size)
    taken = @takers[from..].first_items(band.size).count(taker => taker == who)
    if taken == 0 { 0 } else { (taken * band.work).ceil_div(band.size) }
  })
}

// Spends one unit of spare work, and returns how much debt it paid.
fn Cycle.spend_unit(edit self) -> Int {
  while @debtors.first() is some(first) {
    payment = min(@debts[first], 1)
    @debts[first] -= payment
    if @debts[first] == 0 { _ = @debtors.remove(0) }
    if payment > 0 { return payment }
  }

  @credit += 1
  0
}

fn Model.free(edit self, freed: Int) {
  @used -= freed
  room = @limit - @used
  @refusals.retain(amount => amount > room)
}

fn Model.learn(edit self, cycle: Cycle, outcome: Outcome) {
  work = cycle.background + cycle.assisted
  is_complete = outcome == :completed
  @worst = max(@worst, work)
  if is_complete and not @has_completed_work {
    if work > 0 {
      @expected = work
      @has_completed_work = true
    }
  } else {
    @expected = moved(@expected, work, outcome)
  }

  needed = if cycle.takers.is_empty() or (is_complete and work == 0) {
    0
  } else if cycle.background == 0 {
    @goal
  } else {
    (@expected * cycle.takers.size).ceil_div(cycle.background) * 5 / 4
  }

  wanted_trigger = (@goal - needed).clamp(0, @goal * 95 / 100)
  old_trigger = @trigger
  @trigger = @goal - moved(@goal - @trigger, @goal - wanted_trigger, outcome)
  for amount in cycle.held_up { @trigger = min(@trigger, max(old_trigger - amount, 0)) }
  if 2 * cycle.paid_by_background > cycle.background {
    while @trigger > 0 and 4 * (old_trigger - @trigger) < @goal - old_trigger { @trigger -= 1 }
  }
}

fn moved(estimate: Int, seen: Int, outcome: Outcome) -> Int {
  max(seen, if outcome == :completed { (3 * estimate + seen) / 4 } else { estimate })
}

fn call(edit pacing: Pacer, step: Step) -> Response {
  {
    match step {
      :consume(who, amount) => return :owes(pacing.consume(who, amount))
      :release(freed) => pacing.release(freed)
      :start => pacing.start_cycle()
      :background(work) => pacing.background_work(work)
      :assist(who, work) => return :owes(pacing.assist(who, work))
      :background_in(age, work) => pacing.background_work_in(pacing.cycle_number() - age, work)
      :assist_in(age, who, work) =>
        return :owes(pacing.assist_in(pacing.cycle_number() - age, who, work))
      :end(outcome, freed) => pacing.end_cycle(outcome, freed)
      :ask(who, amount) => return match pacing.ask(who, amount) {
        :owes(work) => :owes(work)
        :waiting => :waiting
      }
      :withdraw(who) => return :had_request(pacing.withdraw(who))
      :collect => return :collected(pacing.collect_answers())
      :change_limit(limit) => pacing.change_limit(limit)
      :leave_room(room) => pacing.change_limit(pacing.used + room)
    }
  } catch failure {
    return match failure {
      OverLimit(refusal) => :refused(refusal)
      BadReport(report) => :rejected(report)
    }
  }

  :done
}

fn expect_alike(pacing: Pacer, model: Model) {
  cycle = model.cycle else Cycle {}
  is_short_of_room = not model.refusals.is_empty() or not model.waiting.is_empty()
  is_called_for = is_short_of_room or (model.has_mess and model.used >= model.trigger)
  expect pacing.used == model.used and pacing.room() == model.limit - model.used
  expect pacing.is_running() == (model.cycle is not none) and pacing.cycle_number() == model.starts
  expect pacing.should_start() == (model.cycle is none and is_called_for)
  expect pacing.trigger() == model.trigger and pacing.expected_work() == model.expected
  expect pacing.work_done() == cycle.background + cycle.assisted
  expect pacing.credit() == cycle.credit
  for who, debt in cycle.debts { expect pacing.owed_by(who) == debt }
  for who in 0..3 { expect pacing.is_waiting(who) == model.is_waiting(who) }
  expect pacing.waiting_count() == model.waiting.size
  expect pacing.totals() == Totals {
    charged: model.charged,
    paid: model.paid,
    forgiven: model.forgiven,
    owed: cycle.debts.sum(),
  }
}

data Setup { room: u8, used: u8, worst: u8, expected: u8?, reserve_percent: ReservePercent }

fn compare(setup: Setup, steps: [Step]) {
  settings = Settings {
    limit: Int(setup.room) + setup.used,
    used: setup.used,
    worst_work: setup.worst,
    expected_work: setup.expected.map(work => Int(work)),
    reserve_percent: setup.reserve_percent,
  }

  var pacing = Pacer(settings), model = Model(settings)
  expect_alike(pacing, model)
  for step in steps {
    expect call(edit pacing, step) == model.follow(step)
    expect_alike(pacing, model)
  }
}

test "the pacer agrees with a plain model" (setup: Setup, steps: List<Step>) {
  compare(setup, steps + [:collect])
}

// Generated lists are short, and seldom get through several cycles with debts and refusals in them.
test "the pacer agrees with a plain model over long runs" (setup: Setup, seed: u32) {
  var rng = random.new(seed)
  compare(setup, List.filled_by(400, _ => any_step(edit rng)))
}

test "the pacer agrees with a plain model over long runs with a line" (setup: Setup, seed: u32) {
  var rng = random.new(seed)
  compare(setup, List.filled_by(400, _ => any_step_with_line(edit rng)))
}

test "the pacer agrees with a plain model as the limit changes" (setup: Setup, seed: u32) {
  var rng = random.new(seed)
  compare(setup, List.filled_by(400, _ => any_step_with_limit(edit rng)))
}

fn any_step_with_limit(edit rng: random.Rng) -> Step {
  match rng.below(12) {
    0 => :change_limit(rng.below([300, 600, 6001][rng.below(3)]))
    1 => :leave_room(any_amount(edit rng))
    else => any_step_with_line(edit rng)
  }
}

fn any_step_with_line(edit rng: random.Rng) -> Step {
  who = rng.below(3)
  match rng.below(12) {
    0..=3 => :ask(who, any_amount(edit rng))
    4 => :withdraw(who)
    5 => :collect
    else => any_step(edit rng)
  }
}

fn any_step(edit rng: random.Rng) -> Step {
  who = rng.below(3)
  amount = any_amount(edit rng)
  age = [0, 0, 0, 1, 2, -1][rng.below(6)]
  match rng.below(18) {
    0..=5 => :consume(who, amount)
    6 | 7 => :release(amount)
    8 | 9 => :start
    10 | 11 => :background(amount)
    12 | 13 => :assist(who, amount)
    14 => :background_in(age, amount)
    15 => :assist_in(age, who, amount)
    16 => :end(:completed, amount)
    else => :end(if who == 0 { :abandoned } else { :completed }, amount)
  }
}

// Tiny, small and large amounts are equally likely. An even draw from all of them would seldom give
// a 0 or an exact fit, and would fill the model's small limits in a step or two.
fn any_amount(edit rng: random.Rng) -> u8 {
  bound = [3, 30, 256][rng.below(3)]
  u8(rng.below(bound))
}
