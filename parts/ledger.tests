test "a charge draws on credit before it becomes a debt" {
  var ledger = Ledger()
  ledger.earn(10)
  ledger.charge(1, 7)
  expect ledger.owed_by(1) == 0 and ledger.credit == 3
  ledger.charge(2, 7)
  expect ledger.owed_by(2) == 4 and ledger.credit == 0
  expect ledger.totals() == Totals { charged: 14, paid: 10, forgiven: 0, owed: 4 }
}

test "spare work pays debtors in the order they came, before any becomes credit" {
  var ledger = Ledger()
  for producer in [30, 10, 20] { ledger.charge(producer, 5) }
  ledger.earn(7)
  expect [30, 10, 20].map(producer => ledger.owed_by(producer)) == [0, 3, 5]

  ledger.charge(30, 5)  // It goes to the back of the queue.
  ledger.earn(9)
  expect [30, 10, 20].map(producer => ledger.owed_by(producer)) == [4, 0, 0]
  expect ledger.credit == 0

  ledger.earn(6)
  expect ledger.owed == 0 and ledger.credit == 2
}

test "a producer pays its own debt, wherever it is in the queue" {
  var ledger = Ledger()
  for producer in [1, 2] { ledger.charge(producer, 5) }
  expect ledger.pay(2, 8) == 3
  expect ledger.pay(3, 8) == 8
  expect ledger.owed_by(1) == 5 and ledger.owed_by(2) == 0
}

test "a producer that owes and pays over and over holds one place in the queue" {
  var ledger = Ledger()
  for _ in 0..100 {
    ledger.charge(1, 5)
    expect ledger.pay(1, 5) == 0
  }

  expect ledger.queue.size == 1
}

test "a cycle's end forgives debts and drops credit" {
  var ledger = Ledger()
  ledger.earn(10)
  ledger.close_cycle()
  ledger.charge(1, 4)
  expect ledger.owed_by(1) == 4
  ledger.close_cycle()
  expect ledger.owed_by(1) == 0
  expect ledger.totals() == Totals { charged: 4, paid: 0, forgiven: 4, owed: 0 }
}
