// The fast rehearsal. Each SIMD lane runs one night, and gives exactly the plain run's answer.
import ./coasting { coasts, is_quiet_at, lane_of, may_coast, outlook }
import ./groups { Group, Lane, first_replica, primary, width }
import ./kernel { Lanes, Row, Rules, Setting, Stretch, at_rest, gait, is_clearing }
import ./model { Case, Unit, is_common_unit, is_rehearsal, night_lag, slower_is_no_faster }
import ./model { worst_lag, worst_lag_joins }
import ./nights { Night, next_stage }
import ./outcome { Outcome, Progress, Rehearsal }
import ./plain
import ./plans { Plan, one_cycle }
import ./scenario { Lag, LogBytes, PositiveSeconds, Scenario, Second, max_second }
import ./word { Word }

part proofs/lanes

// The kernel runs as many seconds at a time as the history has room for the lag to grow by. It runs
// only this many while a lane may be about to finish.
const careful_stretch = 100

// With room for fewer seconds than this, narrow words would spend their time making more.
const shortest_stretch = 8

// The log that's waiting, or that a few seconds write, is too much for the size of word.
type TooLarge {}

// Peaks that are known from other nights. A rehearsal may report these in place of any lower ones,
// which is quicker than finding out what those are.
pub data Known { lag: Lag, log: Int }

// No peak is lower than these, so a rehearsal that's given them reports its own.
pub const no_known_peaks = Known { lag: 0, log: 0 }

// The most bytes that every amount of log is a multiple of. Counting in these keeps numbers small.
fn common_unit(scenario: Scenario, plan: Plan) -> Unit {
  claim is_common_unit(result, scenario, plan)

  // Each second's part of a backlog is rounded to a byte.
  if scenario.backlog.on_disk() > 0 { return 1 }

  var unit: Unit = plan.batch.log
  for entry in scenario.traffic {
    invariant plan.batch.log % unit == 0

    unit = common_factor(unit, entry.log_per_second)
  }

  for replica in scenario.replicas {
    unit = common_factor(common_factor(unit, replica.speed(false)), replica.speed(true))
  }

  unit
}

fn common_factor(unit: Unit, amount: LogBytes) -> Unit {
  claim amount % result == 0
  claim every other: LogBytes {
    if other % unit == 0 { other % result == 0 }
  }

  factor = unit.gcd(amount)

  factor
}

// One plan's way through one group of nights. Its amounts of log are in `unit`s.
type Trial<W: Word> {
  scenario: read Scenario,
  plan: Plan,
  group: read Group,
  unit: Int,
  rules: Rules<W>,
  lanes: Lanes<W>,
  job_log: Int,  // all that the job has to write
  log_left: Row<Int>,
  job_rate: Int,  // in n seconds, the job writes at most n times this, and one batch more
  ceiling: Int,   // the most that may be written, with room for that batch and a replica's speed
}

// The most that any replica applies in a second.
fn top_speed(scenario: Scenario, unit: Unit) -> Int {
  claim result >= 0 and every replica in scenario.replicas { replica.speed(false) / unit <= result }

  var top = 0
  for replica in scenario.replicas { top = max(top, replica.speed(false) / unit) }
  top
}

fn server_speeds<W: Word>(scenario: Scenario, unit: Unit) -> List<[W; 2]> {
  claim result.size == first_replica + scenario.replicas.size
  claim result[primary][0] == 0 and result[primary][1] != 0
  claim every r in 0..scenario.replicas.size {
    speed = result[first_replica + r]
    speed[0].as_int() == scenario.replicas[r].speed(false) / unit
      and speed[1].as_int() == scenario.replicas[r].speed(true) / unit
      and speed[1].as_int() <= speed[0].as_int()
  }

  var speeds: List<[W; 2]> = [[0, 0], [0, W.from_int(1)]]
  for replica in scenario.replicas {
    speeds.push([W.from_int(replica.speed(false) / unit), W.from_int(replica.speed(true) / unit)])
  }

  speeds
}

// The seconds of history that a stretch needs.
fn history_needed(pause_above: Size, peak_lag: Size) -> Size {
  max(pause_above, peak_lag + 2 * careful_stretch) + 1
}

// If `known` is none, the trial doesn't measure lag at all.
fn start<W: Word>(scenario: Scenario, plan: Plan, group: Group, known: Known?) -> Trial<W> {
  claim if succeeds {
    result.is_true()
      and result.is_of(scenario, plan, group)
      and result.lanes.now == 0
      and result.rules.watches_lag == (known is not none)
      and result.lanes.setting.known_lag == (known?.lag else 0)
  }

  unit = common_unit(scenario, plan)
  batch_log = plan.batch.log / unit
  job_rate = plan.pace(100).mul_div(batch_log, one_cycle, :up) else panic("it's 100TB at most")
  headroom = top_speed(scenario, unit)
  ceiling = W.most - batch_log - headroom
  if max(job_rate, scenario.backlog.on_disk()) > ceiling { fail TooLarge {} }

  rules = Rules {
    batch_log: W.from_int(batch_log),
    usual: gait<W>(plan.pace(100), batch_log),
    slowed: gait<W>(plan.pace(scenario.primary_slowdowns.speed), batch_log),
    pause_above: plan.pause_above,
    max_lag: scenario.max_lag,
    watches_lag: known is not none,
    speeds: server_speeds<W>(scenario, unit),
    marks: scenario.replicas.map(replica => replica.ignore_lag),
    has_marks: scenario.has_marks(),
  }

  job_log = plan.capped_batches(scenario) * batch_log
  known_lag = known?.lag else 0
  spec setting = Setting { scenario, plan, group, unit, known_lag, headroom }
  proof slower_is_no_faster(plan, scenario.primary_slowdowns.speed)
  proof one_second_fits<W>(setting, job_log, job_rate, ceiling)
  prove every k in 0..width { setting.lane(k).job_log(0) == 0 }
  peak_lag = if rules.watches_lag { max(known_lag, scenario.backlog.lag) } else { 0 }
  needed = history_needed(plan.pause_above, peak_lag)
  lanes = at_rest(rules, scenario.backlog, peak_lag, needed, proof_only(setting))
  Trial {
    scenario,
    plan,
    group,
    unit,
    rules,
    lanes,
    job_log,
    log_left: [job_log; width],
    job_rate,
    ceiling,
  }
}

// Makes the history long enough for another stretch.
fn Trial.extend_history(edit self) {
  proved require @is_true()
  claim @is_true() and is_long_enough(@lanes.history.size, @rules.pause_above, @lanes.peak_lag)

  needed = history_needed(@rules.pause_above, @lanes.peak_lag)
  if @lanes.history.size < needed { @lanes.lengthen_history(needed) }
}

fn Trial.room(self) -> Int {
  claim @has_room_for(result)

  var most = 0
  for total in @lanes.written { most = max(most, total.as_int()) }
  @ceiling - most
}

// How many of the next seconds are sure to fit in a word. An Int has room for a whole night: the
// log of 1,000 batches a second for a day and of three days' traffic, with the backlog's, at 100GB
// each, is under 2^63.
fn Trial.seconds_that_fit(edit self, wanted: Size, traffic: Int) -> Size {
  proved require @is_true() and wanted >= 1 and traffic >= 0
  claim @is_true() and @lanes.history.size == old @lanes.history.size
  claim if succeeds {
    1 <= result <= wanted and @has_room_for(result * (@job_rate + traffic))
  }

  rate = @job_rate + traffic
  if wanted * rate <= @room() { return wanted }

  @lanes.rebase()
  seconds = @room() / rate
  if seconds < min(wanted, shortest_stretch) { fail TooLarge {} }
  min(seconds, wanted)
}

// Sets each lane's allowance, and returns a number of seconds in which no lane can use it up.
fn Trial.allow(edit self) -> Int {
  proved require @is_true()
  claim @is_true() and @has_allowances(result)

  prove every k in 0..width { @log_left[k] >= 0 } by { @reads_lane(k) }
  most = if @lanes.now < @scenario.window.deadline() { W.most } else { 0 }
  var least = most
  for k in 0..width {
    @lanes.allowance[k] = W.from_int(min(@log_left[k], most))
    least = min(least, @log_left[k])
  }

  safe = max(least - @rules.batch_log.as_int() - 1, 0) / @job_rate
  safe
}

// Runs some seconds toward `limit`. A stretch never crosses the deadline or the horizon.
fn Trial.run_stretch(edit self, limit: Second) {
  proved require @is_true() and @lanes.now < limit
  claim if succeeds { @is_true() and old @lanes.now < @lanes.now <= limit }

  (now, deadline, horizon) = (@lanes.now, @scenario.window.deadline(), @scenario.horizon())
  traffic = @scenario.traffic_at(now) / @unit
  @extend_history()
  safe = @allow()
  longest = min(@lanes.history.size - 1 - @lanes.peak_lag, max(safe, careful_stretch))
  end = min(limit, if now < deadline { deadline } else if now < horizon { horizon } else { limit })
  until = min(min(end, now + longest), @scenario.traffic_lasts_until(now))
  seconds = @seconds_that_fit(until - now, traffic)
  stretch = Stretch {
    to: now + seconds,
    traffic: W.from_int(traffic),
    may_stop: seconds > safe,
    is_overtime: now >= horizon,
  }

  proof @prepares(stretch, safe)
  before = copy @lanes.written
  @lanes.advance(@rules, @group, stretch)
  @log_left = less_spent(@log_left, before, @lanes.written, seconds * traffic)
}

// Takes off the log that the job wrote, which is all that was written apart from the traffic's.
inline fn less_spent<W: Word>(
  left: Row<Int>,
  before: Row<W>,
  after: Row<W>,
  traffic: Int,
) -> Row<Int> {
  claim every k in 0..width {
    result[k] == left[k] - (after[k].as_int() - before[k].as_int() - traffic)
  }

  var rest = copy left
  for k in 0..width { rest[k] -= after[k].as_int() - before[k].as_int() - traffic }
  rest
}

fn Trial.advance_to(edit self, moment: Second) {
  proved require @is_true()
  claim if succeeds { @is_true() and @lanes.now == max(old @lanes.now, moment) }

  while @lanes.now < moment { @run_stretch(moment) }
}

fn Trial.peak_log(self, lane: Lane, known: Known) -> Int {
  spec case = @in_bytes(lane)
  proved require @is_true() and @rules.watches_lag
  claim result == max(case.peak_log(case.watched_until(:disk, @lanes.now)), known.log)

  proof @reads_watch(lane)
  max(@lanes.counted.log[lane].as_int() * @unit, known.log)
}

fn Trial.is_quiet(self) -> Bool {
  proved require @is_true()
  claim if result { @is_all_quiet() }

  is_over = @lanes.now >= @scenario.window.deadline() or @log_left.all(left => left == 0)
  is_quiet = is_over and @lanes.applied_everywhere() == @lanes.written

  prove every k in 0..width {
    if is_quiet { is_quiet_at(@in_bytes(k), @lanes.now) }
  } by {
    @reads_lane(k)
  }

  is_quiet
}

// Each replica's speed in each lane, in bytes.
fn Trial.replica_speeds(self) -> List<Int> {
  proved require @is_true()
  claim result.size == @scenario.replicas.size * width and every at in 0..result.size {
    is_slow = @group.is_slow_before(@lanes.cursor, at % width, first_replica + at / width)
    result[at] == @scenario.replicas[at / width].speed(is_slow)
  }

  List.filled_by(@scenario.replicas.size * width, at => {
    @lanes.speeds[first_replica + at / width][at % width].as_int() * @unit
  })
}

// Whether the rest of a quiet night is sure to raise no peak, and to pass no lag limit.
fn Trial.can_coast(self, known: Known) -> Bool {
  proved require @is_true() and @is_all_quiet() and @lanes.now <= @scenario.horizon()
  proved require @rules.watches_lag
  claim if result { @is_settled(known.log) }

  ahead =
    outlook(@scenario, @group, @lanes.cursor, @lanes.now, @replica_speeds(), proof_only(@plan))
  lag = min(@lanes.counted.lag, @rules.max_lag)
  for lane in 0..width {
    (backlog, peak) = (ahead.backlog[lane], @peak_log(lane, known))
    if backlog > ahead.traffic * lag or backlog + ahead.traffic > peak { return false }
    proof may_coast(@in_bytes(lane), @lanes.now, ahead.traffic, backlog, lag, peak)
  }

  true
}

// Runs the nights for as long as their outcomes can change. Returns false if the group's timeline
// ends before then.
fn Trial.finish(edit self, known: Known) -> Bool {
  proved require @is_true() and @rules.watches_lag and @lanes.now == 0
  claim if succeeds and result { @is_true() and @is_settled(known.log) }

  horizon = @scenario.horizon()
  while @lanes.now < horizon {
    if @is_quiet() {
      if @can_coast(known) { return true }
      @advance_to(horizon)
    } else {
      @run_stretch(horizon)
    }
  }

  while @lanes.now < @scenario.longest_watch and @lanes.cleared_at.disk.any(at => at == 0) {
    if @lanes.now >= @group.until { return false }
    @run_stretch(min(@scenario.longest_watch, @group.until))
  }

  proof @ends_watch(known.log)
  true
}

fn Trial.batches_done(self, lane: Lane) -> Int {
  proved require @is_true()
  claim result == @in_bytes(lane).batches(@lanes.now)

  proof @reads_lane(lane)
  (@job_log - @log_left[lane]) / @rules.batch_log.as_int()
}

// The kernel notes a clearing as the next second starts, so it hasn't seen one in the last second.
fn Trial.is_clear(self, lane: Lane) -> Bool {
  proved require @is_true()
  claim result == @in_bytes(lane).is_clear(:disk, @lanes.now)

  proof @reads_lane(lane)
  has_stopped = @lanes.now >= @scenario.window.deadline() or @log_left[lane] == 0
  has_stopped and @lanes.applied_everywhere()[lane] == @lanes.written[lane]
}

fn Trial.outcome(self, lane: Lane, known: Known) -> Outcome {
  proved require @is_true() and @rules.watches_lag and @is_settled(known.log)
  claim @in_bytes(lane).ends_in(result, known.log)

  proof @reads_lane(lane)
  proof @reads_watch(lane)
  proof @in_bytes(lane).done_means_every_row(@lanes.now)
  var progress = Progress.new(@scenario.table_rows)
  progress.rewrite(@batches_done(lane) * @plan.batch.rows)
  cleared_at = @lanes.cleared_at.disk[lane].as_int()
  Outcome {
    progress,
    finished_at: if progress.remaining == 0 { @lanes.worked_until[lane].as_int() } else { none },
    peak_log: @peak_log(lane, known),
    was_too_far_behind: @lanes.counted.overdue[lane] != 0,
    watched_until: max(@scenario.horizon(), if cleared_at == 0 { @lanes.now } else { cleared_at }),
    has_cleared: cleared_at != 0 or @is_clear(lane),
  }
}

// Returns none if a night has to be watched for longer than the group's timeline lasts.
fn rehearse_in<W: Word>(scenario: Scenario, plan: Plan, group: Group, known: Known) -> Rehearsal? {
  claim if succeeds and result is some(rehearsal) {
    is_rehearsal(rehearsal, scenario, plan, group.nights(), known.lag, known.log)
  }

  var trial = start<W>(scenario, plan, group, known)
  if not trial.finish(known) { return none }
  proof trial.has_worst_lag(known.log)
  var outcomes = List<Outcome>()
  for lane in 0..group.size {
    invariant outcomes.size == lane and every i in 0..lane {
      Case { scenario, plan, night: group.nights()[i] }.ends_in(outcomes[i], known.log)
    }

    outcomes.push(trial.outcome(lane, known))
  }

  Rehearsal { outcomes, peak_lag: trial.lanes.counted.lag }
}

pub fn rehearse_group(scenario: Scenario, plan: Plan, group: Group, known: Known) -> Rehearsal {
  claim is_rehearsal(result, scenario, plan, group.nights(), known.lag, known.log)
  claim result.outcomes.size == group.size
  claim every outcome in result.outcomes {
    outcome.progress.finished + outcome.progress.remaining == scenario.table_rows
  }

  rehearsal = rehearse_in<u32>(scenario, plan, group, known) catch _ {
    rehearse_in<Int>(scenario, plan, group, known) catch _ { panic("an Int holds any night") }
  }

  rehearsal else rehearse_group(scenario, plan, group.lasting(next_stage(group.until)), known)
}

// The batches that each lane has committed, which is at most 1,000 a second for a day.
pub type Tally = [u32; width]

pub spec fn is_tally(tally: Tally, scenario: Scenario, plan: Plan, group: Group, at: Int) -> Bool {
  every lane in 0..width {
    tally[lane] == lane_of(scenario, plan, group, lane).batches(at)
  }
}

fn tallies_in<W: Word>(
  times: [PositiveSeconds],
  scenario: Scenario,
  plan: Plan,
  group: Group,
) -> List<Tally> {
  proved require every i in 1..times.size { times[i - 1] <= times[i] }
  claim if succeeds {
    result.size == times.size
      and every i in 0..times.size { is_tally(result[i], scenario, plan, group, times[i]) }
  }

  var trial = start<W>(scenario, plan, group, none), tallies = List<Tally>()
  tallies.reserve(times.size)
  for done, at in times {
    invariant trial.is_true() and trial.lanes.now == if done == 0 { 0 } else { times[done - 1] }
    invariant tallies.size == done
    invariant every i in 0..done { is_tally(tallies[i], scenario, plan, group, times[i]) }

    trial.advance_to(at)
    var tally: Tally = [0; width]
    for lane in 0..width {
      invariant every k in 0..lane { tally[k] == lane_of(scenario, plan, group, k).batches(at) }

      tally[lane] = u32(trial.batches_done(lane))
    }

    tallies.push(tally)
  }

  tallies
}

// Gives a tally at each of these times.
pub fn tallies_at(
  times: [PositiveSeconds],
  scenario: Scenario,
  plan: Plan,
  group: Group,
) -> List<Tally> {
  claim result.size == times.size
  claim every i in 0..times.size { is_tally(result[i], scenario, plan, group, times[i]) }
  require every i in 1..times.size { times[i - 1] <= times[i] }

  tallies_in<u32>(times, scenario, plan, group) catch _ {
    tallies_in<Int>(times, scenario, plan, group) catch _ { panic("an Int holds any night") }
  }
}

pub fn rehearse(scenario: Scenario, plan: Plan, nights: [Night]) -> Rehearsal {
  require nights.all(night => night.fits(scenario))
  claim is_rehearsal(result, scenario, plan, nights, 0, 0)
  claim result.outcomes.size == nights.size
  claim every outcome in result.outcomes {
    outcome.progress.finished + outcome.progress.remaining == scenario.table_rows
  }

  var outcomes = List<Outcome>(), peak_lag: Lag = 0
  while outcomes.size < nights.size {
    part = nights[outcomes.size..].first_items(width)
    group = Group.of(scenario, part)
    rehearsal = rehearse_group(scenario, plan, group, Known { ..no_known_peaks, lag: peak_lag })
    outcomes.extend(rehearsal.outcomes)
    peak_lag = rehearsal.peak_lag
  }

  Rehearsal { outcomes, peak_lag }
}

// On any nights, the lanes give the plain run's rows, finish, log and lag.
pub proof fn matches_plain_run(scenario: Scenario, plan: Plan, nights: [Night]) {
  require nights.all(night => night.fits(scenario))
  claim if rehearse(scenario, plan, nights) returns fast
      and plain.rehearse(scenario, plan, nights) returns slow {
    fast == slow
  }
}
