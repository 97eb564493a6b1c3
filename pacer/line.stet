// The calls for requests that wait for space, and the grants that other calls make to them.

part of pacer

// Like `consume`, but a request that doesn't fit, or that would pass another, waits in line. One
// for nothing or for more than the limit never waits. The answer comes from `collect_answers`.
pub fn Pacer.ask(edit self, producer: Producer, amount: Space) -> Reply
    fails OverLimit | BadReport {
  spec was_waiting = (old self).is_waiting(producer)
  spec is_blocked = amount > (old self).room() or (old self).waiting_count() > 0

  claim if was_waiting {
    fails BadReport.already_waiting and identical(self, old self)
  } else if 0 < amount <= @limit and is_blocked {
    succeeds
      and result == :waiting
      and @line.requests == old @line.requests + [Request { producer, amount }]
      and @has_changed_only_the_line(old self)
      and @has_held_up_front(old self)
  } else {
    identical(self, (old self).after_consuming(producer, amount))
      and if amount > @limit {
        fails OverLimit
      } else {
        succeeds and result == :owes(@owed_by(producer))
      }
  }

  claim @line.answers == old @line.answers and @line.on_notice == old @line.on_notice

  if @is_waiting(producer) { fail BadReport.already_waiting }
  if amount == 0 or amount > @limit or (amount <= @room() and @waiting_count() == 0) {
    return :owes(@consume(producer, amount))
  }

  @line.join(producer, amount)
  @hold_up_front()
  :waiting
}

// Takes a producer's request out of the line, and returns whether it had one there. If it hadn't,
// the request may have been granted already, and then its space is in use.
pub fn Pacer.withdraw(edit self, producer: Producer) -> Bool {
  claim result == (old self).is_waiting(producer) and not @is_waiting(producer)
  claim if not result { identical(self, old self) }
  claim @has_made_its_grants(old self, withdrawn: producer)
  claim if @granted_since(old self) == 0 { @has_changed_only_the_line(old self) }
  claim if not (old self).has_stale_prices() { @has_left_prices_alone(old self) }

  if not @is_waiting(producer) { return false }
  @line.remove(producer)
  @serve_line()
  true
}

// Returns the answers that haven't been collected yet, oldest first. They're for all producers.
// A grant in a cycle is charged for, so its producer should look at `owed_by`.
pub fn Pacer.collect_answers(edit self) -> List<Answer> {
  claim result == old @line.answers and @line.answers.is_empty()
  claim @line.requests == old @line.requests and @line.on_notice == old @line.on_notice
  claim identical(self, Pacer { ..old self, line: @line })

  @line.collect_answers()
}

// Grants the request at the front, for as long as it fits.
fn Pacer.serve_line(edit self) {
  claim terminates
  claim @is_settled() and @has_held_up_front(old self)
  claim @has_only_granted(old self) and @has_charged_for_grants(old self)

  while @line.first() is some(request) and request.amount <= @room() {
    decreases @waiting_count()
    invariant @held_up() == (old self).held_up()
    invariant @has_only_granted(old self) and @has_charged_for_grants(old self)

    @grant(request)
  }

  @hold_up_front()
}

fn Pacer.grant(edit self, request: Request) {
  proved require @line.first() == request and request.amount <= @room()

  // A grant is exactly that producer consuming that amount, so `consume`'s claims hold of it.
  spec consumed = (old self).after_consuming(request.producer, request.amount)
  claim identical(self, Pacer { ..consumed, line: @line })
  claim @books.has_not_stretched_a_turn(old @books)

  _ = @consume(request.producer, request.amount) catch OverLimit(_) { never }
  @line.grant_first()
}

// Call this whenever a running cycle may have a new request at the front of the line.
fn Pacer.hold_up_front(edit self) {
  request = @line.first() else return
  if edit @cycle is some(running) { running.hold_up(request.amount) }
}
