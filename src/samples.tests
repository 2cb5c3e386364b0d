// Scenarios that the tests share.
import ./scenario { Batch, Replica, Scenario, Slowdowns, Traffic, Window }

pub const halving = Slowdowns { gap: 30, longest: 10, speed: 50 }

// Small enough to follow by hand: 100 seconds to rewrite 1,000 rows, in batches of 10 that take
// half a second and write 100 bytes. The replica has just enough speed for that and the traffic.
pub fn small() -> Scenario {
  Scenario {
    table_rows: 1000,
    window: Window { opens: 23 * 3600, length: 120, rollback: 20 },
    measured: [Batch { rows: 10, micros: 500_000, log: 100 }],
    traffic: [Traffic { from: 0, log_per_second: 10 }],
    log_space: 100_000,
    max_lag: 15,
    primary_slowdowns: halving,
    replicas: [Replica { applies_per_second: 210, slowdowns: halving }],
  }
}
