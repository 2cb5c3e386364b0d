// Every number here was worked out by hand.
import ./samples
import ./scenario { Batch, Replica, Slowdowns, Traffic, Window }

const flat_out = Plan { batch: samples.small().measured[0], sleep_ms: 0, pause_above: 15 }
const calm = Night { changes: [] }
const stalling = Slowdowns { ..samples.halving, speed: 0 }

fn slowed(server: Server, from: Second, to: Second) -> Night {
  Night {
    changes: [
      Change { at: from, server, is_slow: true },
      Change { at: to, server, is_slow: false },
    ],
  }
}

fn outcome_of(scenario: Scenario, plan: Plan, night: Night) -> Outcome {
  rehearse(scenario, plan, [night]).outcomes[0]
}

fn rows_by_second(scenario: Scenario, plan: Plan, night: Night, seconds: Second) -> List<Int> {
  var run = Run.new(scenario, plan, night), rows = List<Int>()
  for second in 1..=seconds {
    run.advance_to(second)
    rows.push(run.progress.finished)
  }

  rows
}

test "a calm night goes at the measured speed" {
  rehearsal = rehearse(samples.small(), flat_out, [calm])
  expect rehearsal.peak_lag == 0
  expect rehearsal.outcomes[0] is Outcome { finished_at: some(50), peak_log: 210, .. }
}

test "a cycle longer than a second commits only as it ends" {
  plan = Plan { ..flat_out, sleep_ms: 2500 }
  expect rows_by_second(samples.small(), plan, calm, 7) == [0, 0, 10, 10, 10, 20, 20]
}

test "the last batch takes only the rows that remain" {
  outcome = outcome_of(Scenario { ..samples.small(), table_rows: 25 }, flat_out, calm)
  expect outcome.progress.finished == 25 and outcome.progress.remaining == 0
  expect outcome.finished_at == 2
}

test "the job may finish at the deadline, and does no work after it" {
  plan = Plan { ..flat_out, sleep_ms: 500 }
  expect outcome_of(samples.small(), plan, calm).finished_at == 100

  late = outcome_of(Scenario { ..samples.small(), table_rows: 1001 }, plan, calm)
  expect late.finished_at is none and late.progress.remaining == 1
}

test "twenty seconds of a primary at half speed cost ten" {
  expect outcome_of(samples.small(), flat_out, slowed(:primary, 10, 30)).finished_at == 60
}

test "a stalled replica keeps the log, and falls behind by the time that it's stalled" {
  scenario = Scenario {
    ..samples.small(),
    replicas: [
      Replica { applies_per_second: 9000, slowdowns: stalling },
      Replica { applies_per_second: 9000, slowdowns: stalling },
    ],
  }

  at_limit = rehearse(scenario, flat_out, [slowed(:replica(1), 10, 25)])
  expect at_limit.peak_lag == 15
  expect at_limit.outcomes[0].peak_log == 16 * 210 and not at_limit.outcomes[0].was_too_far_behind
  expect outcome_of(scenario, flat_out, slowed(:replica(0), 10, 26)).was_too_far_behind
}

test "a pause lets the cycle under way end, and lasts until the replica catches up" {
  scenario = Scenario {
    ..samples.small(),
    replicas: [Replica { applies_per_second: 9000, slowdowns: stalling }],
  }

  // Cycles take 0.8s. The lag passes 2s at second 3, while the fourth is under way.
  plan = Plan { ..flat_out, sleep_ms: 300, pause_above: 2 }
  expect rows_by_second(scenario, plan, slowed(:replica(0), 0, 6), 9)
    == [10, 20, 30, 40, 40, 40, 40, 50, 60]
}

test "lag that the last batch causes after the window closes still counts" {
  // The one batch commits as the window closes, and takes 100 seconds to apply.
  scenario = Scenario {
    ..samples.small(),
    table_rows: 10,
    window: Window { opens: 0, length: 10, rollback: 0 },
    traffic: [Traffic { from: 0, log_per_second: 0 }],
  }

  plan = Plan { ..flat_out, batch: Batch { rows: 10, micros: 10_000_000, log: 21_000 } }
  expect outcome_of(scenario, plan, calm)
    is Outcome { finished_at: some(10), was_too_far_behind: true, .. }
}
