// The fast rehearsal. Each SIMD lane runs one night, and gives exactly the plain run's answer.
//
// The lanes that run together share a plan. So asking whether a replica is more than n seconds
// behind reads one row of the log's history, where lanes with different plans would need a gather.
//
// The wrapping operators never wrap, and only spare the loop its guards. The largest total is the
// log of 1,000 batches a second for a day and of two days' traffic, at 100GB each: under 2^63.
import cpu/simd512
import ./nights { Night }
import ./outcome { Outcome, Progress, Rehearsal }
import ./plain
import ./plans { Plan, cycle_bits, one_cycle }
import ./scenario { Scenario, Second }

pub const width = 16

type Row = [Int; width]

const zeros: Row = [0; width]

type Follower { applied: Row = zeros, speed: Row }

type Lanes {
  pace: Row,
  phase: Row = zeros,
  batches_left: Row,
  seconds_worked: Row = zeros,
  written: Row = zeros,
  applied: Row = zeros,  // by every replica
  peak_log: Row = zeros,
  overdue: Row = zeros,  // the most log that was older than the lag limit, and not yet applied
}

// Turns each lane's cycles for a second. `must_have` is what the pause rule wants applied by now.
inline fn Lanes.work(edit self, must_have: Row, batch_log: Int) {
  for k in 0..width {
    must_pause = @applied[k] < must_have[k]
    phase = @phase[k] +% @pace[k]
    allowed = min(if must_pause { min(@phase[k], 1) } else { @batches_left[k] }, @batches_left[k])
    batches = min(phase >> cycle_bits, allowed)
    @phase[k] = if must_pause & (batches == allowed) { 0 } else { phase & (one_cycle - 1) }
    @seconds_worked[k] = @seconds_worked[k] +% min(@batches_left[k], 1)
    @batches_left[k] = @batches_left[k] -% batches
    @written[k] = @written[k] +% batches *% batch_log
  }
}

inline fn Lanes.replicate(edit self, edit followers: [Follower], traffic: Int) {
  for k in 0..width {
    @written[k] = @written[k] +% traffic
    @peak_log[k] = max(@peak_log[k], @written[k] -% @applied[k])
  }

  var applied = copy @written
  for edit follower in followers {
    for k in 0..width {
      follower.applied[k] = min(follower.applied[k] +% follower.speed[k], @written[k])
      applied[k] = min(applied[k], follower.applied[k])
    }
  }

  @applied = applied
}

inline fn any_is_below(row: Row, limits: Row) -> Bool {
  var found: u32 = 0
  for k in 0..width {
    found |= if row[k] < limits[k] { u32(1) << k } else { 0 }
  }

  found != 0
}

// What one plan's groups of nights have in common.
type Rehearser {
  scenario: read Scenario,
  plan: Plan,
  traffic: List<Int>,  // for each second
  history: List<Row>,  // all the log so far, at each second of the current group's nights
  peak_lag: Size = 0,
}

// Runs seconds in which no server changes its speed.
simd fn Rehearser.advance(
  edit self,
  edit state: Lanes,
  edit followers: [Follower],
  from: Second,
  to: Second,
) {
  require to < @history.size, to <= @traffic.size

  simd512.enable()
  is_working = from < @scenario.window.deadline() and any_is_below(zeros, state.batches_left)
  (pause_above, batch_log, max_lag) = (@plan.pause_above, @plan.batch.log, @scenario.max_lag)
  traffic = @traffic[..to]
  edit history = @history[..to + 1]

  // A local copy can stay in registers.
  var lanes = copy state, peak_lag = @peak_lag
  for second in from..to {
    if is_working { lanes.work(history[max(second - pause_above, 0)], batch_log) }
    lanes.replicate(edit followers, traffic[second])
    now = second + 1
    history[now] = lanes.written

    // Lag only matters if it's over the limit or sets a record, and one test rules out both.
    if not any_is_below(lanes.applied, history[max(now - min(peak_lag, max_lag), 0)]) { continue }
    must_have = history[max(now - max_lag, 0)]
    for k in 0..width {
      lanes.overdue[k] = max(lanes.overdue[k], must_have[k] -% lanes.applied[k])
    }

    // Lag grows by at most a second each second, so a new record is one more than the old.
    if any_is_below(lanes.applied, history[max(now - peak_lag, 0)]) { peak_lag += 1 }
  }

  state = lanes
  @peak_lag = peak_lag
}

// Runs up to `width` nights side by side. Spare lanes repeat the last night, so they can't set a
// record for lag.
fn Rehearser.run_group(edit self, nights: [Night]) -> Lanes {
  scenario = @scenario
  (deadline, horizon) = (scenario.window.deadline(), scenario.horizon())
  (usual_pace, slow_pace) = (@plan.pace(100), @plan.pace(scenario.primary_slowdowns.speed))
  var lanes = Lanes { pace: [usual_pace; width], batches_left: [@batch_count(); width] }
  var followers =
    scenario.replicas.map(replica => Follower { speed: [Int(replica.speed(false)); width] })

  var next_change = zeros, due_at = zeros, now: Second = 0
  while now < horizon {
    var until = if now < deadline { Int(deadline) } else { Int(horizon) }
    for k in 0..width {
      while due_at[k] <= now {
        changes = nights[min(k, nights.size - 1)].changes[..]
        change = changes.get(next_change[k]) else {
          due_at[k] = horizon
          break
        }

        due_at[k] = change.at
        if change.at > now { break }
        next_change[k] += 1
        match change.server {
          :primary => lanes.pace[k] = if change.is_slow { slow_pace } else { usual_pace }
          :replica(at) => followers[at].speed[k] = scenario.replicas[at].speed(change.is_slow)
        }
      }

      until = min(until, due_at[k])
    }

    @advance(edit lanes, edit followers, now, until)
    now = until
  }

  lanes
}

fn Rehearser.batch_count(self) -> Int { @scenario.table_rows.ceil_div(@plan.batch.rows) }

fn Rehearser.outcome(self, lanes: Lanes, k: Size) -> Outcome {
  var progress = Progress.new(@scenario.table_rows)
  progress.rewrite((@batch_count() - lanes.batches_left[k]) * @plan.batch.rows)
  Outcome {
    progress,
    finished_at: if progress.remaining == 0 { lanes.seconds_worked[k] } else { none },
    peak_log: lanes.peak_log[k],
    was_too_far_behind: lanes.overdue[k] > 0,
  }
}

pub fn rehearse(scenario: Scenario, plan: Plan, nights: [Night]) -> Rehearsal {
  require nights.all(night => night.fits(scenario))
  tested claim same as plain.rehearse
  claim result.outcomes.size == nights.size
  claim every outcome in result.outcomes {
    outcome.progress.finished + outcome.progress.remaining == scenario.table_rows
  }

  horizon = scenario.horizon()
  var rehearser = Rehearser {
    scenario,
    plan,
    traffic: List.filled_by(horizon, second => Int(scenario.traffic_at(second))),
    history: List.filled(horizon + 1, zeros),
  }

  var outcomes = List<Outcome>()
  for group in nights.chunks(width) {
    lanes = rehearser.run_group(group)
    for k in 0..group.size { outcomes.push(rehearser.outcome(lanes, k)) }
  }

  Rehearsal { outcomes, peak_lag: rehearser.peak_lag }
}
