// The producers, pacers and answers that the tests share.

import pacer { Answer, Outcome, Pacer, Producer, Settings, Space, Work }

pub const ann = 1
pub const bob = 2
pub const cy = 3
pub const di = 4
pub const ed = 5
pub const flo = 6

// The goal is 900, and the first trigger is 450.
pub const usual = Settings { limit: 1000, worst_work: 1000, expected_work: 200 }

pub fn with_used(used: Space) -> Pacer { Pacer(Settings { ..usual, used }) }

// The same, except that it expects a cycle to take the worst work.
pub fn with_no_guess(used: Space) -> Pacer {
  Pacer(Settings { ..usual, expected_work: none, used })
}

// With 500 in use, the first 400 of space cost a half each, and the last 100 cost 8 each.
pub fn in_cycle(used: Space) -> Pacer {
  var pacing = with_used(used)
  pacing.start_cycle()
  pacing
}

// 600 is in use. The next 300 of space cost a half each, and the last 100 cost 8 each.
pub fn with_prices_fixed() -> Pacer {
  var pacing = in_cycle(used: 500)
  expect pacing.consume(ann, 100) == 50
  pacing
}

// Each of these asks in turn, and has to wait.
pub fn line_up(edit pacing: Pacer, requests: [(Producer, Space)]) {
  for (producer, amount) in requests { expect pacing.ask(producer, amount) == :waiting }
}

pub fn granted(producer: Producer, amount: Space) -> Answer {
  Answer { producer, amount, verdict: :granted }
}

pub fn turned_away(producer: Producer, amount: Space) -> Answer {
  Answer { producer, amount, verdict: :turned_away }
}

// One of three producers, for a test that generates its calls.
pub type Who = Int where 0 <= it <= 2

pub type Step =
  | consume(Who, Space)
  | release(Space)
  | start
  | background(Work)
  | assist(Who, Work)
  | end(Outcome, Space)

// What every `Who` owes, in all.
pub fn debts(pacing: Pacer) -> i128 {
  i128(pacing.owed_by(0)) + pacing.owed_by(1) + pacing.owed_by(2)
}
