import ./samples

test "the deadline leaves the rollback time" {
  expect Window { opens: 0, length: 7 * 3600, rollback: 45 * 60 }.deadline() == 22_500
  expect Window { opens: 0, length: 60, rollback: 0 }.deadline() == 60
}

test "a rehearsal lasts until the last batch could be too old" {
  expect samples.small().horizon() == 120
  expect Scenario { ..samples.small(), max_lag: 60 }.horizon() == 161
}

test "traffic follows the clock across midnight" {
  scenario = Scenario {
    ..samples.small(),
    traffic: [
      Traffic { from: 3600, log_per_second: 1 },
      Traffic { from: 5 * 3600, log_per_second: 2 },
      Traffic { from: 23 * 3600 + 30, log_per_second: 3 },
    ],
  }

  moments: List<Second> = [0, 29, 30, 3600, 7199, 7200, 6 * 3600, 24 * 3600 + 30]
  expect moments.map(second => Int(scenario.traffic_at(second))) == [2, 2, 3, 3, 3, 1, 2, 3]
  expect moments.map(second => Int(scenario.traffic_lasts_until(second)))
    == [30, 30, 7200, 7200, 7200, 6 * 3600, 24 * 3600 + 30, 26 * 3600]
}

test "a slowed replica keeps its share of its speed" {
  replica = Replica { applies_per_second: 211, slowdowns: samples.halving }
  expect replica.speed(false) == 211 and replica.speed(true) == 105
}

test "a backlog was written evenly, with each total rounded up to a byte" {
  backlog = Backlog { lag: 3, unmarked_bytes: 10 }
  expect [-4, -3, -2, -1, 0].map(t => backlog.written_by(t)) == [0, 0, 4, 7, 10]
  expect Backlog { lag: 86_400, unmarked_bytes: 1 }.written_by(-86_399) == 1
  expect Backlog { lag: 86_400, unmarked_bytes: 86_400 * max_log_bytes }.written_by(-1)
    == 86_399 * max_log_bytes
}

test "a backlog that only a marked replica is too slow for doesn't spoil the night" {
  ignore_lag = each(true, false)
  slow = Replica { applies_per_second: 1, slowdowns: samples.halving, ignore_lag }
  scenario = Scenario {
    ..samples.small(),
    replicas: samples.small().replicas + [slow],
    backlog: Backlog { lag: 5, unmarked_bytes: 500 },
  }

  expect scenario.starts_too_far_behind() == not ignore_lag
}
