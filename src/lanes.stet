// The fast rehearsal. Each SIMD lane runs one night, and gives exactly the plain run's answer.
import ./coasting { outlook }
import ./groups { Group, Lane, first_replica, width }
import ./kernel { Lanes, Row, Rules, Stretch, at_rest, gait, zeros }
import ./nights { Night }
import ./outcome { Outcome, Progress, Rehearsal }
import ./plain
import ./plans { Plan, one_cycle }
import ./scenario { PositiveSeconds, Scenario, Second }
import ./word { Word }

// The kernel runs as many seconds at a time as the history has room for the lag to grow by. It runs
// only this many while a lane may be about to finish.
const careful_stretch = 100

// With room for fewer seconds than this, narrow words would spend their time making more.
const shortest_stretch = 8

// The log that's waiting, or that a few seconds write, is too much for the size of word.
type TooLarge {}

// Peaks that are known from other nights. A rehearsal may report these in place of any lower ones,
// which is quicker than finding out what those are.
pub data Known { lag: Second, log: Int }

// The most bytes that every amount of log is a multiple of. Counting in these keeps numbers small.
fn common_unit(scenario: Scenario, plan: Plan) -> Int {
  var unit: Int = plan.batch.log
  for entry in scenario.traffic { unit = unit.gcd(entry.log_per_second) }
  for replica in scenario.replicas {
    unit = unit.gcd(replica.speed(false)).gcd(replica.speed(true))
  }

  unit
}

// One plan's way through one group of nights. Its amounts of log are in `unit`s.
type Trial<W: Word> {
  scenario: read Scenario,
  plan: Plan,
  group: read Group,
  unit: Int,
  rules: Rules<W>,
  lanes: Lanes<W>,
  job_log: Int,  // all that the job has to write
  log_left: Row<Int>,
  job_rate: Int,  // in n seconds, the job writes at most n times this, and one batch more
  ceiling: Int,   // the most that may be written, with room for that batch and a replica's speed
}

// With nothing `known`, the trial doesn't measure lag at all.
fn start<W: Word>(scenario: Scenario, plan: Plan, group: Group, known: Known?) -> Trial<W> {
  unit = common_unit(scenario, plan)
  batch_log = plan.batch.log / unit
  job_rate = plan.pace(100).mul_div(batch_log, one_cycle, :up) else panic("it's 100TB at most")
  var ceiling = W.most - batch_log
  for replica in scenario.replicas {
    ceiling = min(ceiling, W.most - batch_log - replica.speed(false) / unit)
  }

  if job_rate > ceiling { fail TooLarge {} }

  var speeds: List<[W; 2]> = [[0, 0], [0, W.from_int(1)]]
  for replica in scenario.replicas {
    speeds.push([W.from_int(replica.speed(false) / unit), W.from_int(replica.speed(true) / unit)])
  }

  rules = Rules {
    batch_log: W.from_int(batch_log),
    usual: gait<W>(plan.pace(100), batch_log),
    slowed: gait<W>(plan.pace(scenario.primary_slowdowns.speed), batch_log),
    pause_above: plan.pause_above,
    max_lag: scenario.max_lag,
    watches_lag: known is not none,
    speeds,
  }

  // No night does more than 1,000 batches a second, so this many are as good as any more.
  batches =
    min(scenario.table_rows.ceil_div(plan.batch.rows), 1000 * scenario.window.deadline() + 1)
  job_log = batches * batch_log
  lanes = at_rest(rules, known?.lag else 0)
  Trial {
    scenario,
    plan,
    group,
    unit,
    rules,
    lanes,
    job_log,
    log_left: [job_log; width],
    job_rate,
    ceiling,
  }
}

// Makes the history long enough for another stretch. The seconds that it had dropped become zeros,
// which is as good, since every replica has applied them.
fn Trial.extend_history(edit self) {
  needed = max(@rules.pause_above, @lanes.peak_lag + 2 * careful_stretch) + 1
  size = @lanes.history.size
  if size >= needed { return }

  var longer = List.filled(1 << (needed - 1).bit_width(), zeros<W>())
  for second in @lanes.now + 1 - size..=@lanes.now {
    longer[second.floor_mod(longer.size)] = @lanes.history[second.floor_mod(size)]
  }

  @lanes.history = longer
}

fn Trial.room(self) -> Int {
  var most = 0
  for total in @lanes.written { most = max(most, total.as_int()) }
  @ceiling - most
}

// How many of the next seconds are sure to fit in a word. An Int has room for a whole night: the
// log of 1,000 batches a second for a day and of two days' traffic, at 100GB each, is under 2^63.
fn Trial.seconds_that_fit(edit self, wanted: Size, traffic: Int) -> Size {
  rate = @job_rate + traffic
  if wanted * rate <= @room() { return wanted }

  @lanes.rebase()
  seconds = @room() / rate
  if seconds < min(wanted, shortest_stretch) { fail TooLarge {} }
  min(seconds, wanted)
}

// Sets each lane's allowance, and returns a number of seconds in which no lane can use it up.
fn Trial.allow(edit self) -> Int {
  most = if @lanes.now < @scenario.window.deadline() { W.most } else { 0 }
  var least = most
  for k in 0..width {
    @lanes.allowance[k] = W.from_int(min(@log_left[k], most))
    least = min(least, @log_left[k])
  }

  max(least - @rules.batch_log.as_int() - 1, 0) / @job_rate
}

fn Trial.run_stretch(edit self, limit: Second) {
  now = @lanes.now
  traffic = @scenario.traffic_at(now) / @unit
  @extend_history()
  safe = @allow()
  longest = min(@lanes.history.size - 1 - @lanes.peak_lag, max(safe, careful_stretch))
  until = min(min(limit, now + longest), @scenario.traffic_lasts_until(now))
  seconds = @seconds_that_fit(until - now, traffic)
  may_stop = seconds > safe
  before = copy @lanes.written
  @lanes.advance(@rules, @group, Stretch {
    to: now + seconds,
    traffic: W.from_int(traffic),
    may_stop,
  })

  for k in 0..width {
    @log_left[k] -= @lanes.written[k].as_int() - before[k].as_int() - seconds * traffic
  }
}

fn Trial.advance_to(edit self, moment: Second) {
  while @lanes.now < moment { @run_stretch(moment) }
}

fn Trial.peak_log(self, lane: Lane, known: Known) -> Int {
  max(@lanes.peak_log[lane].as_int() * @unit, known.log)
}

fn Trial.is_quiet(self) -> Bool {
  (@lanes.now >= @scenario.window.deadline() or @log_left.all(left => left == 0))
    and @lanes.applied_everywhere() == @lanes.written
}

// Whether the rest of a quiet night is sure to raise no peak, and to pass no lag limit.
fn Trial.can_coast(self, known: Known) -> Bool {
  ahead = outlook(@scenario, @group, @lanes.cursor, @lanes.now, (replica, lane) => {
    @lanes.speeds[first_replica + replica][lane].as_int() * @unit
  })

  harmless = ahead.traffic * min(@lanes.peak_lag, @rules.max_lag)
  for lane, backlog in ahead.backlog {
    if backlog > harmless or backlog + ahead.traffic > @peak_log(lane, known) { return false }
  }

  true
}

// Runs the night for as long as its outcome can change.
fn Trial.finish(edit self, known: Known) {
  (deadline, horizon) = (@scenario.window.deadline(), @scenario.horizon())
  while @lanes.now < horizon and not @is_quiet() {
    @run_stretch(if @lanes.now < deadline { deadline } else { horizon })
  }

  if not @can_coast(known) { @advance_to(horizon) }
}

fn Trial.batches_done(self, lane: Lane) -> Int {
  (@job_log - @log_left[lane]) / @rules.batch_log.as_int()
}

fn Trial.outcome(self, lane: Lane, known: Known) -> Outcome {
  var progress = Progress.new(@scenario.table_rows)
  progress.rewrite(@batches_done(lane) * @plan.batch.rows)
  Outcome {
    progress,
    finished_at: if progress.remaining == 0 { @lanes.worked_until[lane].as_int() } else { none },
    peak_log: @peak_log(lane, known),
    was_too_far_behind: @lanes.overdue[lane] != 0,
  }
}

fn rehearse_in<W: Word>(scenario: Scenario, plan: Plan, group: Group, known: Known) -> Rehearsal {
  claim if succeeds { result.outcomes.size == group.size }
  claim if succeeds {
    every outcome in result.outcomes {
      outcome.progress.finished + outcome.progress.remaining == scenario.table_rows
    }
  }

  var trial = start<W>(scenario, plan, group, known)
  trial.finish(known)
  Rehearsal {
    outcomes: List.filled_by(group.size, lane => trial.outcome(lane, known)),
    peak_lag: trial.lanes.peak_lag,
  }
}

pub fn rehearse_group(scenario: Scenario, plan: Plan, group: Group, known: Known) -> Rehearsal {
  claim result.outcomes.size == group.size
  claim every outcome in result.outcomes {
    outcome.progress.finished + outcome.progress.remaining == scenario.table_rows
  }

  rehearse_in<u32>(scenario, plan, group, known) catch _ {
    rehearse_in<Int>(scenario, plan, group, known) catch _ { panic("an Int holds any night") }
  }
}

// The batches that each lane has committed, which is at most 1,000 a second for a day.
pub type Tally = [u32; width]

fn tallies_in<W: Word>(
  times: [PositiveSeconds],
  scenario: Scenario,
  plan: Plan,
  group: Group,
) -> List<Tally> {
  var trial = start<W>(scenario, plan, group, none), tallies = List<Tally>()
  tallies.reserve(times.size)
  for at in times {
    trial.advance_to(at)
    var tally: Tally = [0; width]
    for lane in 0..width { tally[lane] = u32(trial.batches_done(lane)) }
    tallies.push(tally)
  }

  tallies
}

// Gives a tally at each of these times, which are in order, and none of which is past the deadline.
pub fn tallies_at(
  times: [PositiveSeconds],
  scenario: Scenario,
  plan: Plan,
  group: Group,
) -> List<Tally> {
  tallies_in<u32>(times, scenario, plan, group) catch _ {
    tallies_in<Int>(times, scenario, plan, group) catch _ { panic("an Int holds any night") }
  }
}

pub fn rehearse(scenario: Scenario, plan: Plan, nights: [Night]) -> Rehearsal {
  require nights.all(night => night.fits(scenario))
  tested claim same as plain.rehearse
  claim result.outcomes.size == nights.size
  claim every outcome in result.outcomes {
    outcome.progress.finished + outcome.progress.remaining == scenario.table_rows
  }

  var outcomes = List<Outcome>(), peak_lag: Second = 0
  for part in nights.chunks(width) {
    group = Group.of(scenario, part)
    rehearsal = rehearse_group(scenario, plan, group, Known { lag: peak_lag, log: 0 })
    outcomes.extend(rehearsal.outcomes)
    peak_lag = rehearsal.peak_lag
  }

  Rehearsal { outcomes, peak_lag }
}
