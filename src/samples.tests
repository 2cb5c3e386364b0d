// Scenarios, plans and nights that the tests share. To keep them quick, a backlog is waited for a
// few minutes, and not for a day.
import random
import ./nights { Change, Night, Server }
import ./plans { Plan }
import ./scenario { Backlog, Batch, Replica, Scenario, Second, Slowdowns, Traffic, Window }

pub const halving = Slowdowns { gap: 30, longest: 10, speed: 50 }
pub const stalling = Slowdowns { ..halving, speed: 0 }

// Small enough to follow by hand: 100 seconds to rewrite 1,000 rows, in batches of 10 that take
// half a second and write 100 bytes. The replica has just enough speed for that and the traffic.
pub fn small() -> Scenario {
  Scenario {
    table_rows: 1000,
    window: Window { opens: 23 * 3600, length: 120, rollback: 20 },
    measured: [Batch { rows: 10, micros: 500_000, log: 100 }],
    traffic: [Traffic { from: 0, log_per_second: 10 }],
    log_space: 100_000,
    max_lag: 15,
    primary_slowdowns: halving,
    replicas: [Replica { applies_per_second: 210, slowdowns: halving }],
    longest_watch: 600,
  }
}

// The small scenario's batch, with no sleep, and no pause until the lag limit.
pub const flat_out = Plan { batch: small().measured[0], sleep_ms: 0, pause_above: 15 }

// It stops while it's slow, and then is quick enough to catch up in a second.
pub const stalling_replica = Replica { applies_per_second: 9000, slowdowns: stalling }

pub fn small_with_stalls() -> Scenario { Scenario { ..small(), replicas: [stalling_replica] } }

pub const calm = Night { changes: [] }

// A night on which one server is slow from the start of each span until its end.
pub fn slowed(server: Server, spans: [(Second, Second)]) -> Night {
  Night {
    changes: spans.flat_map(((from, to)) => [
      Change { at: from, server, is_slow: true },
      Change { at: to, server, is_slow: false },
    ]),
  }
}

fn any_slowdowns(edit rng: random.Rng) -> Slowdowns {
  Slowdowns {
    gap: rng.between(1, 60),
    longest: rng.between(1, 20),
    speed: [0, 30, 50, 99, 100][rng.below(5)],
  }
}

// A night of a minute or two, in which the job, the traffic and the replicas are of about the same
// speed. So some plans finish, some are late, some pause and some fill the disk.
pub fn contested(seed: Int) -> Scenario {
  var rng = random.new(seed)
  length = rng.between(20, 90)
  opens = 86_400 - rng.between(1, 40)
  rows = rng.between(1, 20)
  micros = [1000, 70_000, 250_000, 1_000_000, 1_700_000, 3_000_000][rng.below(6)]
  Scenario {
    table_rows: rng.between(1, length * rows * 1_000_000 / micros),
    window: Window { opens, length, rollback: rng.below(length / 3) },
    measured: [Batch { rows, micros, log: rng.between(1, micros / 1000) }],
    traffic: [
      Traffic { from: rng.below(30), log_per_second: rng.below(400) },
      Traffic { from: 86_390, log_per_second: rng.below(2) * 200 },
    ],
    log_space: rng.between(500, 12_000),
    max_lag: rng.between(1, 30),
    primary_slowdowns: any_slowdowns(edit rng),
    replicas: List.filled_by(rng.between(1, 3), _ => Replica {
      applies_per_second: rng.between(300, 1500),
      slowdowns: any_slowdowns(edit rng),
    }),
    longest_watch: rng.between(20, 400),
  }
}

// The same night with its amounts of log multiplied, and then nudged so that they share no factor.
pub fn magnified(scenario: Scenario, factor: Int) -> Scenario {
  Scenario {
    ..scenario,
    measured: scenario.measured.map(batch => Batch { ..batch, log: batch.log * factor + 1 }),
    traffic: scenario.traffic.map(entry => Traffic {
      ..entry,
      log_per_second: entry.log_per_second * factor,
    }),
    log_space: scenario.log_space * factor,
    replicas: scenario.replicas.map(replica => Replica {
      ..replica,
      applies_per_second: replica.applies_per_second * factor,
    }),
  }
}

// A night of ten to twenty minutes with rarer slowdowns, so that it has long uneventful stretches,
// and a job that often leaves most of the window to normal traffic.
pub fn leisurely(seed: Int) -> Scenario {
  var rng = random.new(seed)
  scenario = contested(seed)
  rarer = Slowdowns {
    gap: rng.between(50, 900),
    longest: rng.between(1, 90),
    speed: rng.below(101),
  }

  Scenario {
    ..scenario,
    table_rows: scenario.table_rows * 10,
    window: Window { ..scenario.window, length: rng.between(600, 1200) },
    traffic: [
      scenario.traffic[0],
      Traffic { from: rng.between(30, 1200), log_per_second: rng.below(500) },
    ],
    max_lag: rng.between(1, 150),
    primary_slowdowns: Slowdowns { ..rarer, speed: scenario.primary_slowdowns.speed },
    replicas: scenario.replicas.map(replica => Replica { ..replica, slowdowns: rarer }),
    longest_watch: rng.between(600, 2500),
  }
}

// The same night with replicas that start behind, by up to twice the lag limit. The log that's
// waiting may be less than a byte for each second, or as much as a replica applies in that time.
// Marked replicas often have more or less of their own, and then the others may be caught up.
pub fn behind(scenario: Scenario, seed: Int) -> Scenario {
  var rng = random.stream(seed, 1)
  lag = rng.between(1, 2 * scenario.max_lag)
  rate = [1, scenario.replicas[0].applies_per_second][min(rng.below(4), 1)]
  alike = Backlog { lag, unmarked_bytes: rng.between(1, lag * rate) }
  if not scenario.has_marks() { return Scenario { ..scenario, backlog: alike } }

  marked = rng.below(3 * alike.unmarked_bytes)
  backlogs = [alike, Backlog { ..alike, marked_bytes: marked }, Backlog { marked_bytes: marked }]
  Scenario { ..scenario, backlog: backlogs[rng.below(3)] }
}

// The same night with the lag of some replicas ignored. A reporting replica joins them, which is
// often the slowest, and may never catch up.
pub fn with_marks(scenario: Scenario, seed: Int) -> Scenario {
  var rng = random.stream(seed, 2), replicas = copy scenario.replicas
  unmarked = rng.below(replicas.size)
  for index, edit replica in replicas {
    replica.ignore_lag = index != unmarked and rng.below(2) == 0
  }

  reporting = Replica {
    applies_per_second: replicas[unmarked].applies_per_second * rng.between(10, 120) / 100,
    slowdowns: replicas[unmarked].slowdowns,
    ignore_lag: true,
  }

  replicas.insert(rng.below(replicas.size + 1), reporting)
  Scenario { ..scenario, replicas }
}

// The same night with traffic that's about all that the first replica can apply, or more, for most
// of the watch. The disk may have room for what piles up.
pub fn outpaced(scenario: Scenario, seed: Int) -> Scenario {
  var rng = random.stream(seed, 3), traffic = copy scenario.traffic
  traffic[0].log_per_second = scenario.replicas[0].applies_per_second * rng.between(70, 130) / 100
  Scenario { ..scenario, traffic, log_space: scenario.log_space * rng.between(1, 10) }
}

// The same night with marks, with replicas that start behind, with both or with neither.
pub fn varied(scenario: Scenario, seed: Int, has_marks: Bool, is_behind: Bool) -> Scenario {
  caught_up = if has_marks { with_marks(scenario, seed) } else { scenario }
  if is_behind { behind(caught_up, seed) } else { caught_up }
}

// One of the plans that the command would try.
pub fn some_plan(scenario: Scenario, choice: Size) -> Plan {
  tried = plans.candidates(scenario)
  tried[choice % tried.size]
}
