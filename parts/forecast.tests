fn fresh() -> Forecast { Forecast(goal: 1000, expected: 500, worst: 900) }

fn completed(work: Work, background_work: Work, consumed: Space) -> Observation {
  Observation { outcome: :completed, work, background_work, consumed }
}

test "some completed work replaces the guess, and then the estimate rises at once and falls slowly" {
  var forecast = fresh()
  for (work, expected) in [(100, 100), (300, 300), (100, 250), (100, 212)] {
    forecast.learn(completed(work, work, 0))
    expect forecast.expected == expected
  }
}

test "cycles with no work leave the guess, even one that an abandoned cycle has raised" {
  var forecast = fresh()
  (work, guess) = each((10, 500), (600, 600))
  forecast.learn(Observation { outcome: :abandoned, work, background_work: work, consumed: 0 })
  for _ in 0..3 { forecast.learn(completed(0, 0, 10)) }
  expect forecast.expected == guess
  forecast.learn(completed(1, 1, 0))
  expect forecast.expected == 1
}

test "a cycle that needed help moves the trigger earlier" {
  var forecast = fresh()
  expect forecast.trigger() == 500
  forecast.learn(completed(work: 300, background_work: 200, consumed: 400))
  expect forecast.trigger() == 1000 - 750
}

test "a background that fell behind moves the trigger by a quarter, unless it needed more" {
  var forecast = fresh()
  (consumed, trigger) = each((1, 500 - 125), (600, 1000 - 750))
  forecast.learn(Observation { ..completed(300, 300, consumed), late_work: 151 })
  expect forecast.trigger() == trigger
}

test "a background that keeps falling behind moves the trigger to 0" {
  var forecast = fresh()
  for trigger in [375, 218, 22, 0, 0] {
    forecast.learn(Observation { ..completed(300, 300, 1), late_work: 300 })
    expect forecast.trigger() == trigger
  }
}

test "cycles with room to spare move the trigger later, until it fits" {
  var forecast = fresh()
  easy = completed(work: 300, background_work: 300, consumed: 80)
  forecast.learn(easy)
  expect forecast.trigger() == 600
  for _ in 0..30 { forecast.learn(easy) }
  expect forecast.trigger() == 900
}

test "with no background work, the next cycle starts at once" {
  var forecast = fresh()
  forecast.learn(completed(work: 300, background_work: 0, consumed: 1))
  expect forecast.trigger() == 0
}

test "cycles with no work or no consumption leave a twentieth of the goal as the lead" {
  var forecast = fresh()
  quiet = each(completed(0, 0, 10), completed(300, 300, 0))
  for _ in 0..30 { forecast.learn(quiet) }
  expect forecast.trigger() == 950
}

test "an abandoned cycle can only make the forecast more careful" {
  var forecast = fresh()
  forecast.learn(Observation { outcome: :abandoned, work: 10, background_work: 10, consumed: 1 })
  expect forecast == fresh()
  forecast.learn(Observation {
    outcome: :abandoned,
    work: 600,
    background_work: 600,
    consumed: 600,
  })

  expect forecast.expected == 600 and forecast.trigger() == 250
}

test "a worst case that was too low is raised for good" {
  var forecast = fresh()
  forecast.learn(completed(2000, 2000, 0))
  expect forecast.work_to_cover() == 4000
  for _ in 0..30 { forecast.learn(completed(10, 10, 0)) }
  expect forecast.work_to_cover() == 2000
}
