// The plain run against nights worked out by hand, and then against a job that's acted out.
import ./nights as weather
import ./samples { calm, flat_out, slowed, stalling, stalling_replica }
import ./scenario { Backlog, Batch, Replica, Traffic, Window }

fn outcome_of(scenario: Scenario, plan: Plan, night: Night) -> Outcome {
  rehearse(scenario, plan, [night]).outcomes[0]
}

fn rows_by_second(scenario: Scenario, plan: Plan, night: Night, seconds: Second) -> List<Int> {
  var run = Run.new(scenario, plan, night), rows = List<Int>()
  for second in 1..=seconds {
    run.advance_to(second)
    rows.push(run.progress.finished)
  }

  rows
}

test "a calm night goes at the measured speed" {
  rehearsal = rehearse(samples.small(), flat_out, [calm])
  expect rehearsal.peak_lag == 0
  expect rehearsal.outcomes[0] is Outcome { finished_at: some(50), peak_log: 210, .. }
}

test "a cycle longer than a second commits only as it ends" {
  plan = Plan { ..flat_out, sleep_ms: 2500 }
  expect rows_by_second(samples.small(), plan, calm, 7) == [0, 0, 10, 10, 10, 20, 20]
}

test "the last batch takes only the rows that remain" {
  outcome = outcome_of(Scenario { ..samples.small(), table_rows: 25 }, flat_out, calm)
  expect outcome.progress.finished == 25 and outcome.progress.remaining == 0
  expect outcome.finished_at == 2
}

test "the job may finish at the deadline, and does no work after it" {
  plan = Plan { ..flat_out, sleep_ms: 500 }
  expect outcome_of(samples.small(), plan, calm).finished_at == 100

  late = outcome_of(Scenario { ..samples.small(), table_rows: 1001 }, plan, calm)
  expect late.finished_at is none and late.progress.remaining == 1
}

test "twenty seconds of a primary at half speed cost ten" {
  expect outcome_of(samples.small(), flat_out, slowed(:primary, [(10, 30)])).finished_at == 60
}

test "a stalled replica keeps the log, and falls behind by the time that it's stalled" {
  scenario = Scenario { ..samples.small(), replicas: [stalling_replica, stalling_replica] }
  at_limit = rehearse(scenario, flat_out, [slowed(:replica(1), [(10, 25)])])
  expect at_limit.peak_lag == 15
  expect at_limit.outcomes[0].peak_log == 16 * 210 and not at_limit.outcomes[0].was_too_far_behind
  expect outcome_of(scenario, flat_out, slowed(:replica(0), [(10, 26)])).was_too_far_behind
}

test "a pause lets the cycle under way end, and lasts until the replica catches up" {
  scenario = samples.small_with_stalls()

  // Cycles take 0.8s. The lag passes 2s at second 3, while the fourth is under way.
  plan = Plan { ..flat_out, sleep_ms: 300, pause_above: 2 }
  expect rows_by_second(scenario, plan, slowed(:replica(0), [(0, 6)]), 9)
    == [10, 20, 30, 40, 40, 40, 40, 50, 60]
}

test "lag that the last batch causes after the window closes still counts" {
  // The one batch commits as the window closes, and takes 100 seconds to apply.
  scenario = Scenario {
    ..samples.small(),
    table_rows: 10,
    window: Window { opens: 0, length: 10, rollback: 0 },
    traffic: [Traffic { from: 0, log_per_second: 0 }],
  }

  plan = Plan { ..flat_out, batch: Batch { rows: 10, micros: 10_000_000, log: 21_000 } }
  expect outcome_of(scenario, plan, calm)
    is Outcome { finished_at: some(10), was_too_far_behind: true, .. }
}

test "a backlog clears in the first second that leaves none, from the one in which the job stops" {
  // The job stops at second 50. From the next on, traffic is more than the replica can ever apply.
  opens = samples.small().window.opens
  scenario = Scenario {
    ..samples.small(),
    traffic: [
      Traffic { from: opens, log_per_second: 10 },
      Traffic { from: opens + 50, log_per_second: 211 },
    ],
  }

  expect outcome_of(scenario, flat_out, calm).watched_until == 120
  expect outcome_of(scenario, flat_out, slowed(:replica(0), [(49, 50)])).watched_until == 600
}

test "a job that doesn't finish stops at the deadline" {
  // It's never behind before the deadline, at second 100. A stall from then on leaves 10 bytes a
  // second waiting, and one that starts a second sooner has to be waited for.
  scenario = Scenario { ..samples.small_with_stalls(), table_rows: 9000 }
  expect outcome_of(scenario, flat_out, slowed(:replica(0), [(100, 200)]))
    is Outcome { watched_until: 120, peak_log: 210, .. }
  expect outcome_of(scenario, flat_out, slowed(:replica(0), [(99, 200)]))
    is Outcome { watched_until: 201, peak_log: 1220, .. }
}

test "log that was already waiting pauses the job at once, and counts in the peaks" {
  // The replica applies a second of it each second, so it stays 16s behind until second 17.
  scenario = Scenario { ..samples.small(), backlog: Backlog { lag: 16, unmarked_bytes: 16 * 210 } }
  rehearsal = rehearse(scenario, flat_out, [calm])
  expect rehearsal.peak_lag == 16
  expect rehearsal.outcomes[0] is Outcome { peak_log: 3370, was_too_far_behind: true, .. }
  expect rows_by_second(scenario, flat_out, calm, 18).last_items(2) == [0, 20]
  expect rows_by_second(scenario, Plan { ..flat_out, pause_above: 16 }, calm, 1) == [20]
}

test "the lag that's given counts, even if it's gone in a second" {
  scenario = Scenario { ..samples.small(), backlog: Backlog { lag: 900, unmarked_bytes: 1 } }
  expect rehearse(scenario, flat_out, [calm]).peak_lag == 900
  expect rows_by_second(scenario, flat_out, calm, 2) == [0, 20]
}

// The small night, with a marked replica that applies 100 of the 210 bytes that a second writes.
fn with_reporting() -> Scenario {
  reporting = Replica { applies_per_second: 100, slowdowns: stalling, ignore_lag: true }
  Scenario { ..samples.small(), replicas: [reporting, stalling_replica] }
}

test "a marked replica causes no pause and no lag, but keeps the log and is waited for" {
  // It's 5,500 bytes behind as the job ends. A stall adds 1,000, and then it gains 90 a second.
  night = slowed(:replica(0), [(50, 150)])
  rehearsal = rehearse(with_reporting(), Plan { ..flat_out, pause_above: 1 }, [night])
  expect rehearsal.peak_lag == 0
  expect rehearsal.outcomes[0] is Outcome {
    finished_at: some(50),
    was_too_far_behind: false,
    peak_log: 6510,
    watched_until: 223,
    ..,
  }
}

test "an unmarked replica is held to the limit while it's waited for, and not for a marked one" {
  // The job stops at second 50, and the horizon is at 120. The marked one is waited for until 223.
  (from, to, lag): (Second, Second, Int) = each((200, 216, 0), (105, 216, 15), (49, 216, 167))
  changes = slowed(:replica(0), [(50, 150)]).changes + slowed(:replica(1), [(from, to)]).changes
  night = Night { changes: changes.sorted_by(change => change.at) }
  rehearsal = rehearse(with_reporting(), flat_out, [night])
  expect rehearsal.peak_lag == lag and rehearsal.outcomes[0].watched_until == 223
  expect rehearsal.outcomes[0].was_too_far_behind == (lag > 15)

  late_stall = slowed(:replica(1), [(200, 216)])
  expect not outcome_of(with_reporting(), flat_out, late_stall).was_too_far_behind
}

test "a marked replica changes neither the job nor the lag, whatever its speed and backlog" (
  seed: Int,
  choice: u8,
  speed: u8,
  marked: u16,
  is_behind: Bool,
) {
  without = samples.varied(samples.contested(seed), seed, has_marks: false, is_behind: is_behind)
  reporting = Replica { applies_per_second: speed, slowdowns: stalling, ignore_lag: true }
  joined = Scenario {
    ..without,
    replicas: without.replicas + [reporting],
    backlog: Backlog { ..without.backlog, marked_bytes: marked },
  }

  plan = samples.some_plan(without, choice)
  nights = weather.draw(without, seed, 1)
  (usual, found) = (rehearse(without, plan, nights), rehearse(joined, plan, nights))
  Outcome { peak_log, watched_until, has_cleared, .. } = found.outcomes[0]
  expect found == Rehearsal {
    outcomes: [Outcome { ..usual.outcomes[0], peak_log, watched_until, has_cleared }],
    peak_lag: usual.peak_lag,
  }
}

// Log that a replica has yet to apply, from the second that starts at `at`.
type Waiting { at: Int, bytes: Int }

fn apply_oldest(edit queue: Deque<Waiting>, bytes: Int) {
  var left = bytes
  while left > 0 and queue.pop_front() is some(oldest) {
    if oldest.bytes > left {
      queue.push_front(Waiting { ..oldest, bytes: oldest.bytes - left })
    }

    left -= oldest.bytes
  }
}

// The first k seconds of the lag hold k/lag of the log, rounded up to a byte.
fn already_waiting(backlog: Backlog, replica: Replica) -> Deque<Waiting> {
  var queue = Deque<Waiting>(), so_far = 0
  if replica.ignore_lag and backlog.marked_bytes is some(bytes) {
    if bytes > 0 { queue.push_back(Waiting { at: -1, bytes }) }
    return queue
  }

  for k in 1..=backlog.lag {
    held = (k * backlog.unmarked_bytes).ceil_div(backlog.lag)
    if held > so_far {
      queue.push_back(Waiting { at: k - 1 - backlog.lag, bytes: held - so_far })
    }

    so_far = held
  }

  queue
}

// A night as README.md and NOTES.md tell it, without the model's paces and running totals. Each
// cycle ends at its own microsecond, and each replica has a queue. The primary keeps one speed.
fn acted_out(scenario: Scenario, plan: Plan, night: Night, cycle_micros: Int) -> Rehearsal {
  var progress = Progress.new(scenario.table_rows), finished_at: Second? = none
  var queues = scenario.replicas.map(replica => already_waiting(scenario.backlog, replica))
  var is_slowed = scenario.replicas.map(_ => false)
  var commit_at: Int? = none, lag: Int = scenario.backlog.lag, peak_lag = lag, peak_log = 0
  var now = 0, has_cleared = false, has_caught_up = false
  while now < scenario.horizon() or (not has_cleared and now < scenario.longest_watch) {
    for change in night.changes {
      if change.at == now and change.server is :replica(r) { is_slowed[r] = change.is_slow }
    }

    var log: Int = scenario.traffic_at(now)
    may_start = lag <= plan.pause_above
    if commit_at is none and may_start { commit_at = now * 1_000_000 + cycle_micros }
    end = min(now + 1, scenario.window.deadline()) * 1_000_000
    while progress.remaining > 0 and commit_at is some(at) and at <= end {
      progress.rewrite(plan.batch.rows)
      log += plan.batch.log
      if progress.remaining == 0 { finished_at = now + 1 }
      commit_at = if may_start { at + cycle_micros } else { none }
    }

    lag = 0
    for r, edit queue in queues {
      if log > 0 { queue.push_back(Waiting { at: now, bytes: log }) }
      peak_log = max(peak_log, queue.map(waiting => waiting.bytes).sum())
      apply_oldest(edit queue, scenario.replicas[r].speed(is_slowed[r]))
      if scenario.replicas[r].ignore_lag { continue }
      if queue.first() is some(oldest) { lag = max(lag, now + 1 - oldest.at) }
    }

    if now < scenario.horizon() or not has_caught_up { peak_lag = max(peak_lag, lag) }
    now += 1
    has_stopped = progress.remaining == 0 or now >= scenario.window.deadline()
    if has_stopped and queues.all(queue => queue.is_empty()) { has_cleared = true }
    if has_stopped and lag == 0 { has_caught_up = true }
  }

  was_too_far_behind = peak_lag > scenario.max_lag
  Rehearsal {
    outcomes: [
      Outcome {
        progress,
        finished_at,
        peak_log,
        was_too_far_behind,
        watched_until: now,
        has_cleared,
      },
    ],
    peak_lag,
  }
}

test "the plain run is what comes of acting the job out" (
  seed: Int,
  choice: u8,
  is_primary_slow: Bool,
  is_behind: Bool,
  has_marks: Bool,
) {
  unmarked = Scenario { ..samples.contested(seed), primary_slowdowns: samples.halving }
  scenario = samples.varied(unmarked, seed, has_marks, is_behind)
  listed = samples.some_plan(scenario, choice)

  // With these odd microseconds, no cycle ends exactly on a second. NOTES.md lets one that does go
  // either way.
  plan = Plan { ..listed, batch: Batch { ..listed.batch, micros: listed.batch.micros + 137 } }
  cycle_micros = plan.batch.micros * (1 + Int(is_primary_slow)) + plan.sleep_ms * 1000
  night = Night {
    changes: [Change { at: 0, server: :primary, is_slow: is_primary_slow }]
      + weather.draw_one(scenario, seed, 0).changes.filter(change => change.server is not :primary),
  }

  expect rehearse(scenario, plan, [night]) == acted_out(scenario, plan, night, cycle_micros)
}
