// Checks a pacer that several tasks share through a port.

import cores
import pacer { Answer, OverLimit, Pacer, Producer, Settings }
import ./helpers { ann, bob, cy, usual, with_no_guess, with_prices_fixed, with_used }

locked port Pacing = Pacer

test "producers and a cleaner can share a pacer between cores" {
  simulate(only: [], () => {
    // Every unit of space costs 1: 500 over the runway, and 500 over the reserve.
    settings = Settings { ..usual, expected_work: 500, reserve_percent: 50 }
    with Pacing = Pacer(settings) {
      Pacing.start_cycle()
      taken = cores.map([0, 1, 2, 3], who => if who == 0 {
        work_in_background()
      } else {
        consume_and_assist(who)
      })

      expect taken.sum() == 1000 and Pacing.room() == 0

      totals = Pacing.totals()
      expect totals.charged == 1000 and totals.paid == 1000 and totals.owed == 0
      expect Pacing.work_done() == 1000 + Pacing.credit()
    }
  })
}

// Each of these returns the space that it got. The three producers ask for 1200 in all.
fn consume_and_assist(who: Int) -> Int {
  var taken = 0
  for _ in 0..4 {
    owed = Pacing.consume(who, 100) catch OverLimit(_) { continue }
    expect Pacing.assist(who, owed) == 0
    taken += 100
  }

  taken
}

fn work_in_background() -> Int {
  for _ in 0..4 { Pacing.background_work(70) }
  0
}

test "on a shared pacer, a late report doesn't pay for the next cycle" {
  with Pacing = with_used(500) {
    expect Pacing.cycle_number() == 0
    Pacing.start_cycle()
    expect Pacing.consume(ann, 490) == 920
    Pacing.background_work_in(1, 200)
    Pacing.end_cycle(:completed, freed: 100)
    expect Pacing.cycle_number() == 1
    expect Pacing.assist_in(each(1, 2), ann, 920) fails :no_cycle

    Pacing.start_cycle()
    expect Pacing.assist_in(1, ann, 920) fails :wrong_cycle
    for cycle in [1, 3] {
      expect Pacing.background_work_in(cycle, 50) fails :wrong_cycle
    }

    expect Pacing.credit() == 0 and Pacing.work_done() == 0
    expect Pacing.consume(bob, 110) == 1000
    expect Pacing.assist_in(2, bob, 100) == 900 and Pacing.assist(bob, 100) == 800
  }
}

test "while workers race to turn cycles over, a cycle counts only the work that names it" {
  simulate(only: [], () => {
    with Pacing = with_no_guess(used: 0) {
      Pacing.start_cycle()
      named = cores.map([0, 1, 2], who => if who == 0 { turn_over() } else { report(who) })
      expect Pacing.cycle_number() == 3
      expect Pacing.work_done() == 10 * named.sum(cycles => cycles.count(cycle => cycle == 3))
    }
  })
}

// Each of these returns the cycles that its reports named, if they were accepted.
fn turn_over() -> List<Int> {
  for _ in 0..2 {
    Pacing.end_cycle(:completed, freed: 0)
    Pacing.start_cycle()
  }

  []
}

fn report(who: Int) -> List<Int> {
  var named = List<Int>()
  for _ in 0..3 {
    cycle = Pacing.cycle_number()
    {
      if who == 1 {
        Pacing.background_work_in(cycle, 10)
      } else {
        _ = Pacing.assist_in(cycle, who, 10)
      }

      named.push(cycle)
    } catch :wrong_cycle | :no_cycle {}
  }

  named
}

data CycleTally { held: Int = 0, started: Int = 0, ended: Int = 0 }

test "workers that race to start and end cycles each get a true answer" {
  simulate(only: [], () => {
    with Pacing = with_no_guess(used: 500) {
      tallies = cores.map([1, 2, 3], who => produce_and_clean(who))
      started = tallies.sum(tally => tally.started)
      expect started > 0 and started == tallies.sum(tally => tally.ended)
      expect Pacing.room() == 500 - tallies.sum(tally => tally.held)
      expect not Pacing.is_running() and Pacing.credit() == 0

      totals = Pacing.totals()
      expect totals.owed == 0 and totals.charged == totals.paid + totals.forgiven
    }
  })
}

// Another worker may start or end the cycle between any two of these calls.
fn produce_and_clean(who: Int) -> CycleTally {
  var tally = CycleTally {}
  for _ in 0..2 {
    {
      _ = Pacing.consume(who, 200)
      tally.held += 200
    } catch OverLimit(_) {}

    if not Pacing.should_start() { continue }
    {
      Pacing.start_cycle()
      tally.started += 1
    } catch :cycle_running {}

    {
      _ = Pacing.assist(who, Pacing.owed_by(who))
      Pacing.end_cycle(:completed, freed: 50)
      tally.ended += 1
      tally.held -= 50
    } catch :no_cycle {}
  }

  tally
}

// `taken` is the space that a worker got at once, less what it freed.
data LineTally { taken: Int = 0, waits: Int = 0, withdrawals: Int = 0, answers: List<Answer> = [] }

test "on a shared pacer, each request that waits ends in exactly one way" {
  simulate(only: [], () => {
    with Pacing = with_used(900) {
      tallies = cores.map([0, ann, bob, cy], who => if who == 0 {
        run_two_cycles()
      } else {
        ask_and_withdraw(who)
      })

      answers = tallies.flat_map(tally => tally.answers) + Pacing.collect_answers()
      for who, tally in tallies {
        still_waiting = if Pacing.is_waiting(who) { 1 } else { 0 }
        answered = answers.count(answer => answer.producer == who)
        expect tally.waits == answered + tally.withdrawals + still_waiting
      }

      grants = answers.filter(answer => answer.verdict == :granted).sum(answer => answer.amount)
      expect Pacing.room() == 100 - grants - tallies.sum(tally => tally.taken)
      expect Pacing.waiting_count() == [ann, bob, cy].count(who => Pacing.is_waiting(who))
    }
  })
}

// A grant may come between any two of these calls, and anyone may collect it.
fn ask_and_withdraw(who: Producer) -> LineTally {
  var tally = LineTally {}
  for _ in 0..2 {
    if Pacing.withdraw(who) { tally.withdrawals += 1 }
    match Pacing.ask(who, 70 * who) {
      :owes(_) => tally.taken += 70 * who
      :waiting => tally.waits += 1
    }

    tally.answers.append(Pacing.collect_answers())
  }

  tally
}

fn run_two_cycles() -> LineTally {
  for _ in 0..2 {
    Pacing.start_cycle()
    Pacing.release(60)
    Pacing.end_cycle(:completed, freed: 40)
  }

  LineTally { taken: -200 }
}

test "the limit of a shared pacer can change while producers ask for space" {
  simulate(only: [], () => {
    with Pacing = with_prices_fixed() {
      gains = cores.map([0, ann, bob, cy], who => if who == 0 {
        move_limit()
      } else {
        ask_until_waiting(who)
      })

      grants = Pacing.collect_answers().sum(answer => answer.amount)
      expect Pacing.room() == 400 + gains.sum() - grants
      expect Pacing.waiting_count() == 0 or Pacing.room() < 100

      // The limit may have taken the last of the room, and then the cycle needs some to charge for.
      if Pacing.room() == 0 { Pacing.release(1) }
      _ = Pacing.consume(ann, Pacing.room())
      expect Pacing.totals().owed >= 1000 and Pacing.expected_work() == 200
    }
  })
}

// Each of these returns the room that it added, apart from grants.
fn move_limit() -> Int {
  var in_force = 1000
  for limit in [700, 1100, 900] {
    Pacing.change_limit(limit) catch :limit_below_used { continue }
    in_force = limit
  }

  in_force - 1000
}

fn ask_until_waiting(who: Producer) -> Int {
  var taken = 0
  for _ in 0..2 {
    if Pacing.ask(who, 100) == :waiting { break }
    taken += 100
  }

  -taken
}
