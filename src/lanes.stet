// The fast rehearsal. Each SIMD lane runs one night, and gives exactly the plain run's answer.
import ./groups { Cursor, Group, Lane, of_nights, width }
import ./kernel { Gait, Lanes, Row, Rules, zeros }
import ./nights { Night }
import ./outcome { Outcome, Progress, Rehearsal }
import ./plain
import ./plans { Plan }
import ./scenario { PositiveSeconds, Scenario, Second }

// The most seconds that the kernel runs at a time, and so the most that lag can grow unseen.
const longest_stretch = 200

// One plan's way through one group of nights.
type Trial {
  scenario: read Scenario,
  plan: Plan,
  group: read Group,
  rules: Rules,
  lanes: Lanes,
  job_log: Int,  // all that the job has to write
  log_left: Row,
}

fn Trial.new(scenario: Scenario, plan: Plan, group: Group, known_lag: Second) -> Trial {
  batch_log = plan.batch.log
  var speeds: List<[Int; 2]> = [[0, 0], [0, 1]]
  for replica in scenario.replicas { speeds.push([replica.speed(false), replica.speed(true)]) }
  rules = Rules {
    batch_log,
    usual: Gait(plan.pace(100), batch_log),
    slowed: Gait(plan.pace(scenario.primary_slowdowns.speed), batch_log),
    pause_above: plan.pause_above,
    max_lag: scenario.max_lag,
    speeds,
  }

  lanes = Lanes {
    cursor: Cursor(),
    speeds: rules.speeds.map(speed => [speed[0]; width]),
    applied: List.filled(scenario.replicas.size, zeros),
    history: [zeros],
    peak_lag: known_lag,
  }

  // No night does more than 1,000 batches a second, so this many are as good as any more.
  batches =
    min(scenario.table_rows.ceil_div(plan.batch.rows), 1000 * scenario.window.deadline() + 1)
  job_log = batches * batch_log
  Trial { scenario, plan, group, rules, lanes, job_log, log_left: [job_log; width] }
}

// Makes the history long enough for another stretch. The seconds that it had dropped become zeros,
// which is as good, since every replica has applied them.
fn Trial.extend_history(edit self) {
  needed = max(@rules.pause_above, @lanes.peak_lag + longest_stretch) + 1
  size = @lanes.history.size
  if size >= needed { return }

  var longer = List.filled(1 << (needed - 1).bit_width(), zeros)
  for second in @lanes.now + 1 - size..=@lanes.now {
    longer[second.floor_mod(longer.size)] = @lanes.history[second.floor_mod(size)]
  }

  @lanes.history = longer
}

fn Trial.run_stretch(edit self, limit: Second) {
  (now, deadline) = (@lanes.now, @scenario.window.deadline())
  traffic = @scenario.traffic_at(now)
  to = min(min(limit, now + longest_stretch), @scenario.traffic_lasts_until(now))
  @extend_history()
  @lanes.allowance = if now < deadline { @log_left } else { zeros }
  @lanes.advance(@rules, @group, traffic, to)
  if now < deadline { @log_left = @lanes.allowance }
}

fn Trial.advance_to(edit self, moment: Second) {
  while @lanes.now < moment { @run_stretch(moment) }
}

fn Trial.batches_done(self, lane: Lane) -> Int { (@job_log - @log_left[lane]) / @rules.batch_log }

fn Trial.outcome(self, lane: Lane) -> Outcome {
  var progress = Progress.new(@scenario.table_rows)
  progress.rewrite(@batches_done(lane) * @plan.batch.rows)
  Outcome {
    progress,
    finished_at: if progress.remaining == 0 { @lanes.worked_until[lane] } else { none },
    peak_log: @lanes.peak_log[lane],
    was_too_far_behind: @lanes.overdue[lane] != 0,
  }
}

// The result's `peak_lag` is at least `known_lag`. It's quicker not to look for records below that.
pub fn rehearse_group(
  scenario: Scenario,
  plan: Plan,
  group: Group,
  known_lag: Second,
) -> Rehearsal {
  claim result.outcomes.size == group.size
  claim every outcome in result.outcomes {
    outcome.progress.finished + outcome.progress.remaining == scenario.table_rows
  }

  var trial = Trial(scenario, plan, group, known_lag)
  trial.advance_to(scenario.window.deadline())
  trial.advance_to(scenario.horizon())
  Rehearsal {
    outcomes: List.filled_by(group.size, lane => trial.outcome(lane)),
    peak_lag: trial.lanes.peak_lag,
  }
}

// The batches that each lane has committed, which is at most 1,000 a second for a day.
pub type Tally = [u32; width]

// Gives a tally at each of these times, which are in order, and none of which is past the deadline.
pub fn tallies_at(
  times: [PositiveSeconds],
  scenario: Scenario,
  plan: Plan,
  group: Group,
) -> List<Tally> {
  var trial = Trial(scenario, plan, group, 0), tallies = List<Tally>()
  tallies.reserve(times.size)
  for at in times {
    trial.advance_to(at)
    var tally: Tally = [0; width]
    for lane in 0..width { tally[lane] = u32(trial.batches_done(lane)) }
    tallies.push(tally)
  }

  tallies
}

pub fn rehearse(scenario: Scenario, plan: Plan, nights: [Night]) -> Rehearsal {
  require nights.all(night => night.fits(scenario))
  tested claim same as plain.rehearse
  claim result.outcomes.size == nights.size
  claim every outcome in result.outcomes {
    outcome.progress.finished + outcome.progress.remaining == scenario.table_rows
  }

  var outcomes = List<Outcome>(), peak_lag: Second = 0
  for group in of_nights(scenario, nights) {
    rehearsal = rehearse_group(scenario, plan, group, peak_lag)
    outcomes.extend(rehearsal.outcomes)
    peak_lag = rehearsal.peak_lag
  }

  Rehearsal { outcomes, peak_lag }
}
