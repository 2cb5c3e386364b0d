// A replica can apply only so much log in a night, and traffic takes its share first. So a night
// has a breaking point: an amount of the job's log that's sure to spoil it, however the job is
// paced. With a replica that's slower than the traffic, that may be 0.
import parallel
import ./groups { Group, nights_of }
import ./lanes { Tally, is_tally, no_known_peaks }
import ./model { Case }
import ./nights { Night, is_slow, weather_is_settled }
import ./plans { Plan }
import ./scenario { LogBytes, PositiveSeconds, Scenario, Second, max_second }
import ./verdicts { Record }

part proofs/overload

type Harm = full_disk | too_far_behind

// Whether the log that's waiting at the start does this harm, whatever the job does.
fn Harm.is_unavoidable(self, scenario: Scenario) -> Bool {
  match self {
    :full_disk => scenario.starts_full()
    :too_far_behind => scenario.starts_too_far_behind()
  }
}

// It comes this many seconds after too much log is waiting.
fn Harm.delay(self, scenario: Scenario) -> PositiveSeconds {
  match self {
    :full_disk => 1
    :too_far_behind => scenario.max_lag
  }
}

// The most log that a replica could have applied by each moment up to `until`.
fn capacities(scenario: Scenario, night: Night, replica: Size, until: Second) -> List<Int> {
  claim result.size == until + 1 and are_capacities(result, scenario, night, replica)

  (usual, slowed) =
    (scenario.replicas[replica].speed(false), scenario.replicas[replica].speed(true))
  var totals: List<Int> = [0], total = 0, next: Size = 0, is_slowed = false
  totals.reserve(until)
  for t in 0..until {
    invariant totals.size == t + 1
      and totals[t] == total
      and are_capacities(totals, scenario, night, replica)

    while night.changes.get(next) is some(change) and change.at <= t {
      invariant has_passed(night, next, t, replica, is_slowed)

      if change.server == :replica(replica) { is_slowed = change.is_slow }
      next += 1
    }

    proof weather_is_settled(night, next, t)
    total += if is_slowed { slowed } else { usual }
    totals.push(total)
  }

  totals
}

// One replica, on a night with no job.
type Idle {
  waiting: Int,
  spare: Int = 0,    // the job's log that it could have applied too
  lasting: Int = 0,  // a job that writes this much in all can't have seen its backlog clear yet
}

inline fn Idle.tick(edit self, traffic: Int, speed: Int) {
  claim @follows(old self, traffic, speed)

  left = @waiting + traffic - speed
  @waiting = max(left, 0)
  if left <= 0 {
    @spare -= left
    @lasting = @spare + 1
  }
}

// A scenario with no job: just its traffic, in each second that's looked at.
type Baseline { scenario: read Scenario, traffic: List<LogBytes> }

fn reaches(log: Int, breaking_point: Int?) -> Bool {
  breaking_point is some(point) and log >= point
}

// An amount of the job's log that's sure to do this harm on a lane's night, by way of this replica.
// Returns none if no amount is sure to.
fn Baseline.breaking_point(self, harm: Harm, replica: Size, group: Group, lane: Size) -> Int? {
  spec night = group.night(lane)
  proved require @is_true()
  claim is_breaking_point(result, harm, @scenario, night)

  proof start_spoils_every_job(@scenario, night)
  if harm.is_unavoidable(@scenario) { return 0 }
  is_marked = @scenario.replicas[replica].ignore_lag
  if harm is :too_far_behind and is_marked { return none }

  (horizon, deadline) = (@scenario.horizon(), @scenario.window.deadline())
  delay = harm.delay(@scenario)
  var least: Int? = none
  capacity = capacities(@scenario, group.night_until(lane, @traffic.size), replica, @traffic.size)
  var idle = Idle { waiting: @scenario.backlog.lacked_by(is_marked) }
  proof idle.starts(@scenario, night, replica)
  for t in 0..@traffic.size + 1 - delay {
    // Under every plan, the replica lacks at least as much as it would with no job.
    invariant idle.is_true(@scenario, night, replica, t)

    harmful = match harm {
      :full_disk => @scenario.log_space - @traffic[t]
      :too_far_behind => capacity[t + delay] - capacity[t] + 1
    }

    // Only a backlog that hasn't cleared is watched after the horizon. And a job's log is only sure
    // to have been written by the deadline.
    missing = harmful - idle.waiting
    enough: Int? = if missing <= 0 {
      if t + delay <= horizon { 0 } else { idle.lasting }
    } else if t >= deadline {
      idle.spare.checked_add(missing)  // No job writes more than an Int holds.
    } else {
      none
    }

    if enough is some(log) and not reaches(log, least) {
      proof idle.does_harm(log, harm, @scenario, night, replica, capacity, t)
      least = log
      if log == 0 { break }
    }

    spec earlier = idle
    idle.tick(@traffic[t], capacity[t + 1] - capacity[t])
    proof earlier.goes_on(idle, @scenario, night, replica, capacity, t)
  }

  least
}

// The log of a job that finishes.
fn finished_log(scenario: Scenario, plan: Plan) -> Int {
  plan.capped_batches(scenario) * plan.batch.log
}

// The replica that does this harm most easily on a group's first night, if `log` is enough.
fn Baseline.culprit(self, harm: Harm, group: Group, log: Int) -> Size? {
  proved require @is_true()

  suspects = parallel.filled_by(@scenario.replicas.size, replica => {
    @breaking_point(harm, replica, group, 0).map(point => (point, replica))
  })

  (lowest, weakest) = try suspects.filter_map(suspect => suspect).min()
  if lowest <= log { weakest } else { none }
}

// One night's breaking point for each harm, if it has one.
type BreakingPoints { full_disk: Int? = none, too_far_behind: Int? = none }

// Those of each night in a group, by way of the replica that's given for each harm.
fn Baseline.breaking_points(
  self,
  group: Group,
  for_disk: Size?,
  for_lag: Size?,
) -> List<BreakingPoints> {
  proved require @is_true()
  claim are_breaking_points(result, @scenario, group.nights())

  var all = List<BreakingPoints>()
  for lane in 0..group.size {
    var points = BreakingPoints {}
    if for_disk is some(replica) {
      points.full_disk = @breaking_point(:full_disk, replica, group, lane)
    }

    if for_lag is some(replica) {
      points.too_far_behind = @breaking_point(:too_far_behind, replica, group, lane)
    }

    all.push(points)
  }

  all
}

// Tells which losses a plan is sure to have, from the breaking points of each group's nights.
pub type LossForecast { by_group: List<List<BreakingPoints>> }

// Returns none if no plan seems to reach a breaking point. That guess, like the choice of replicas
// and of how far to look, goes by the first nights. A wrong one only costs time.
pub fn forecast(scenario: Scenario, plans: [Plan], groups: [Group]) -> LossForecast? {
  claim if result is some(found) { found.is_true(scenario, groups) }

  // With one group, there are no later nights to save.
  if groups.size < 2 { return none }
  heaviest =
    try plans.max_by(plan => (finished_log(scenario, plan), -plan.sleep_ms, plan.pause_above))
  probe = lanes.rehearse_group(scenario, heaviest, groups[0], no_known_peaks)
  until = probe.outcomes[0].watched_until
  baseline = Baseline { scenario, traffic: List.filled_by(until, t => scenario.traffic_at(t)) }

  for_disk = baseline.culprit(:full_disk, groups[0], finished_log(scenario, heaviest))
  for_lag = baseline.culprit(:too_far_behind, groups[0], finished_log(scenario, heaviest))
  if for_disk is none and for_lag is none { return none }
  by_group = parallel.map(groups, group => baseline.breaking_points(group, for_disk, for_lag))
  LossForecast { by_group }
}

// Nights on which a plan is sure to fill the disk, and nights that are sure not to go well.
pub data Losses { filled: Size = 0, bad: Size = 0 }

fn group_losses(
  scenario: Scenario,
  plan: Plan,
  group: Group,
  by_night: [BreakingPoints],
  runs_job: Bool,
) -> Losses {
  proved require are_breaking_points(by_night, scenario, group.nights())
  claim result.are_within(Record { scenario, plan, nights: group.nights() })

  (deadline, whole_log) = (scenario.window.deadline(), finished_log(scenario, plan))
  var batches: Tally? = none
  if runs_job {
    batches = lanes.tallies_at([deadline], scenario, plan, group)[0]
  }

  var losses = Losses {}
  for lane, points in by_night {
    invariant losses.are_within(Record { scenario, plan, nights: group.nights()[..lane] })

    done = batches.map(tally => Int(tally[lane]))
    fills = reaches((done else 0) * plan.batch.log, points.full_disk)
    is_late = done is some(count) and count * plan.batch.rows < scenario.table_rows
    is_bad = is_late or reaches(whole_log, points.too_far_behind)
    proof points.judge(Case { scenario, plan, night: group.nights()[lane] })
    proof counts_a_night(scenario, plan, group.nights(), lane)
    losses.filled += Int(fills)
    losses.bad += Int(is_bad)
  }

  losses
}

// More are found if it `runs_job`, which is quick, since that needs no watch on the lag or the log.
pub fn LossForecast.losses(
  self,
  scenario: Scenario,
  plan: Plan,
  groups: [Group],
  runs_job: Bool,
) -> Losses {
  proved require @is_true(scenario, groups)
  claim result.are_within(Record { scenario, plan, nights: nights_of(groups) })

  parts = parallel.filled_by(groups.size, at => {
    group_losses(scenario, plan, groups[at], @by_group[at], runs_job)
  })

  var losses = Losses {}
  for at, part in parts {
    invariant losses.are_within(Record { scenario, plan, nights: nights_of(groups[..at]) })

    losses.filled += part.filled
    losses.bad += part.bad
  }

  losses
}
