import ./samples

test "a slow primary stretches the batch and not the sleep" {
  plan = Plan { batch: Batch { rows: 1, micros: 125_000, log: 1 }, sleep_ms: 250, pause_above: 1 }
  expect Plan { ..plan, sleep_ms: 0 }.pace(100) == 8 * one_cycle
  expect plan.pace(50) == 2 * one_cycle
  expect plan.pace(0) == 0
}

test "every plan has a pace, which is no faster on a slower primary" (plan: Plan, speed: Percent) {
  expect plan.pace(speed) <= plan.pace(100) and plan.pace(100) > 0
}

test "round sizes are costed from the measurements on each side" {
  measured = [
    Batch { rows: 100, micros: 1000, log: 900 },
    Batch { rows: 400, micros: 2000, log: 600 },
    Batch { rows: 1000, micros: 8000, log: 1200 },
  ]

  expect batches(measured) == [
    measured[0],
    Batch { rows: 200, micros: 1334, log: 800 },
    measured[1],
    Batch { rows: 500, micros: 3000, log: 700 },
    measured[2],
  ]

  expect batches(measured).all(batch => batch_of(measured, batch.rows) == batch)
  expect batch_of(measured, 401) == Batch { rows: 401, micros: 2010, log: 601 }
  expect batch_of(measured, each(99, 1001)) is none
}

test "the widest range of sizes and the highest costs don't overflow" {
  most = Batch { rows: 1_000_000_000, micros: 86_400_000_000, log: 100_000_000_000 }
  all = batches([Batch { ..most, rows: 1 }, most])
  expect all.size == 28 and all.all(batch => batch.micros == most.micros and batch.log == most.log)
}

test "sleeps spread the job over the time before the deadline" {
  // There are 100 batches of 500ms, and 100 seconds.
  scenario = samples.small()
  expect sleeps(scenario, scenario.measured[0]) == [0, 100, 200, 300, 350, 400, 450]
}

test pause_thresholds {
  1   => [1]
  4   => [1, 4]
  5   => [1, 5]
  600 => [1, 5, 15, 30, 60, 120, 300, 600]
}

test "every sleep is tried with every pause rule that's within the lag limit" {
  plans = candidates(samples.small())
  expect plans.size == 7 * 3
  expect plans[..4].map(plan => (Int(plan.sleep_ms), Int(plan.pause_above)))
    == [(0, 1), (0, 5), (0, 15), (100, 1)]
}

test "a job that can't fit still has plans to rehearse" {
  scenario = Scenario { ..samples.small(), table_rows: 1_000_000, max_lag: 1 }
  expect candidates(scenario) == [Plan { batch: scenario.measured[0], sleep_ms: 0, pause_above: 1 }]
}
