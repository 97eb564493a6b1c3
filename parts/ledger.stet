// Keeps the books: who owes work, and how much credit there is to draw on.

import ./units { Producer, Work }

// These add up every cycle so far, so they may outgrow an Int.
pub data Totals { charged: i128, paid: i128, forgiven: i128, owed: i128 }

pub type Ledger {
  pub readonly charged: i128 = 0,
  pub readonly paid: i128 = 0,
  pub readonly forgiven: i128 = 0,
  pub readonly owed: i128 = 0,
  pub readonly credit: Work = 0,
  // A producer has an entry for as long as it's in the queue, even if it has paid in full.
  debts: Map<Producer, Work> = Map(),
  // The order in which spare work pays debts. It's first come, first served, so that a producer
  // that waits for the background isn't passed by newer ones forever.
  queue: Deque<Producer> = Deque(),
}
  claim @charged == @paid + @forgiven + @owed
  claim @paid >= 0 and @forgiven >= 0
  claim @owed == @debts.values().sum()
  claim @credit == 0 or @owed == 0
  // Every debtor has a place in the queue, and nobody has two.
  claim every producer: Producer {
    @queue.items().count_of(producer) == if @debts.has(producer) { 1 } else { 0 }
  }

pub fn Ledger.new() -> Ledger { Ledger {} }

pub fn Ledger.owed_by(self, producer: Producer) -> Work {
  claim result <= @owed
  claim result == if @debts.has(producer) { @debts[producer] } else { 0 }

  @debts.get(producer) else 0
}

pub fn Ledger.totals(self) -> Totals {
  Totals { charged: @charged, paid: @paid, forgiven: @forgiven, owed: @owed }
}

// Charges a producer. Credit pays what it can, and the producer owes the rest.
pub fn Ledger.charge(edit self, producer: Producer, work: Work) {
  require work <= Int.max_value() - @owed_by(producer)

  spec shortfall = max(work - old @credit, 0)

  claim never panics except [total_is_full]
  claim @charged == old @charged + work and @forgiven == old @forgiven
  claim @credit == max(old @credit - work, 0) and @owed == old @owed + shortfall
  claim @owed_by(producer) == (old self).owed_by(producer) + shortfall
  claim every other: Producer {
    other == producer or @owed_by(other) == (old self).owed_by(other)
  }

  claim @has_queued(old self, producer) and @has_not_stretched_a_turn(old self)

  covered = min(work, @credit)
  @charged = @charged.checked_add(work) else total_is_full()
  @credit -= covered
  @paid += covered
  if covered == work { return }

  // New debt at the front would be paid ahead of everyone who's waiting, again and again.
  is_first = @queue.first() == producer
  if is_first {
    @queue.pop_front()
    prove @queue.first() != producer  // Nobody has two places.
  }

  if is_first or not @debts.has(producer) { @queue.push_back(producer) }
  @debts.get_or_insert(producer, 0) += work - covered
  @owed += work - covered
}

fn total_is_full() -> never { panic("it takes 2^64 charges to fill an i128") }

// Pays a producer's own debt with work that it did, and returns the work that's left over.
pub fn Ledger.pay(edit self, producer: Producer, work: Work) -> Work {
  spec applied = min(work, (old self).owed_by(producer))

  claim never panics
  claim @queue.items() == (old @queue).items()
  claim result == work - applied and @owed == old @owed - applied
  claim @charged == old @charged and @forgiven == old @forgiven and @credit == old @credit
  claim @owed_by(producer) == (old self).owed_by(producer) - applied
  claim every other: Producer {
    other == producer or @owed_by(other) == (old self).owed_by(other)
  }

  edit debt = @debts.get(producer) else return work
  payment = min(work, debt)
  debt -= payment
  @owed -= payment
  @paid += payment
  work - payment
}

// Takes in work that's for everyone. It pays the debts in turn, and only the rest becomes credit.
pub fn Ledger.earn(edit self, work: Work) {
  require work <= Int.max_value() - @credit

  claim terminates
  claim @credit - @owed == old @credit - old @owed + work
  claim @charged == old @charged and @forgiven == old @forgiven
  claim every producer: Producer {
    0 <= (old self).owed_by(producer) - @owed_by(producer) <= work
  }

  claim @has_paid_in_order(old self, helper: none)

  var left = work
  while left > 0 and @queue.first() is some(first) {
    decreases @queue.size + left
    invariant every producer: Producer {
      0 <= (old self).owed_by(producer) - @owed_by(producer) <= work - left
    }

    invariant @has_paid_in_order(old self, helper: none)

    left = @pay(first, left)
    if @owed_by(first) == 0 {
      @debts.swap_remove(first)
      @queue.pop_front()
    }
  }

  @credit += left
}

// Forgives every debt. Credit lapses too, since work on one cycle does nothing for the next.
pub fn Ledger.close_cycle(edit self) {
  claim @forgiven == old @forgiven + old @owed and @charged == old @charged
  claim @owed == 0 and @credit == 0

  self = Ledger { charged: @charged, paid: @paid, forgiven: @forgiven + @owed }
}

// The claims are written in terms of the definitions below, which are never compiled.

// A producer whose debt grows goes to the back of the queue, unless it's still waiting for its
// turn.
pub spec fn Ledger.has_queued(self, before: Ledger, producer: Producer) -> Bool {
  queue = before.queue.items()
  owes_more = @owed_by(producer) > before.owed_by(producer)
  if owes_more and before.queue.first() == producer {
    @queue.items() == queue[1..] + [producer]
  } else if owes_more and not before.queue.has(producer) {
    @queue.items() == queue + [producer]
  } else {
    @queue.items() == queue
  }
}

// Producers have left only from the front of the queue, and only when paid in full. Nobody behind
// the new front has been paid anything, apart from a helper that paid for itself.
pub spec fn Ledger.has_paid_in_order(self, before: Ledger, helper: Producer?) -> Bool {
  served = before.queue.size - @queue.size
  served >= 0 and @queue.items() == before.queue.items()[served..] and every producer: Producer {
    not @debts.has(producer)
      or @queue.first() == producer
      or helper == producer
      or @owed_by(producer) == before.owed_by(producer)
  }
}

// If others are waiting behind it, the producer at the front owes no more than it did.
pub spec fn Ledger.has_not_stretched_a_turn(self, before: Ledger) -> Bool {
  first = @queue.first() else return true
  before.queue.size <= 1 or @owed_by(first) <= before.owed_by(first)
}
