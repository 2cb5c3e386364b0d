// A replica can apply only so much log in a night, and traffic takes its share first. So there's an
// amount of the job's log that's sure to spoil the night, however the job is paced. With a replica
// that's slower than the traffic, that may be none at all.
import parallel
import ./groups { Group, nights_of }
import ./lanes { Tally, is_tally, no_known_peaks }
import ./model { Case }
import ./nights { Night, is_slow, weather_is_settled }
import ./plans { Plan }
import ./scenario { LogBytes, Scenario, Second, max_second }
import ./verdicts { Record }

part proofs/overload

type Harm = full_disk | too_far_behind

// The most log that a replica could have applied by each moment up to `until`.
fn capacities(scenario: Scenario, night: Night, replica: Size, until: Second) -> List<Int> {
  claim result.size == until + 1 and are_capacities(result, scenario, night, replica)

  (usual, slowed) =
    (scenario.replicas[replica].speed(false), scenario.replicas[replica].speed(true))
  var totals: List<Int> = [0], total = 0, next: Size = 0, is_slowed = false
  totals.reserve(until)
  for t in 0..until {
    invariant totals.size == t + 1
      and totals[t] == total
      and are_capacities(totals, scenario, night, replica)

    while night.changes.get(next) is some(change) and change.at <= t {
      invariant has_passed(night, next, t, replica, is_slowed)

      if change.server == :replica(replica) { is_slowed = change.is_slow }
      next += 1
    }

    proof weather_is_settled(night, next, t)
    total += if is_slowed { slowed } else { usual }
    totals.push(total)
  }

  totals
}

// One replica, on a night with no job.
type Idle {
  waiting: Int,
  spare: Int = 0,    // the job's log that it could have applied too
  lasting: Int = 0,  // a job that writes this much in all can't have seen its backlog clear yet
}

inline fn Idle.tick(edit self, traffic: Int, speed: Int) {
  claim @follows(old self, traffic, speed)

  left = @waiting + traffic - speed
  @waiting = max(left, 0)
  if left <= 0 {
    @spare -= left
    @lasting = @spare + 1
  }
}

// A scenario, with the traffic of each second that's looked at.
type Load { scenario: read Scenario, traffic: List<LogBytes> }

// An amount of the job's log that's sure to do this harm on a lane's night, by way of this replica.
fn Load.too_much(self, harm: Harm, replica: Size, group: Group, lane: Size) -> Int {
  spec night = group.night(lane)
  proved require @is_true()
  claim is_too_much(result, harm, @scenario, night)

  (horizon, deadline) = (@scenario.horizon(), @scenario.window.deadline())
  is_marked = @scenario.replicas[replica].ignore_lag
  var least = Int.max_value()
  proof bounds_every_job(harm, @scenario, night)

  // The harm comes this long after too much log is waiting.
  delay: Int = match harm {
    :full_disk if @scenario.starts_full() => return 0
    :full_disk => 1
    :too_far_behind if @scenario.starts_too_far_behind() => return 0
    :too_far_behind if is_marked => return least
    :too_far_behind => @scenario.max_lag
  }

  capacity = capacities(@scenario, group.night_until(lane, @traffic.size), replica, @traffic.size)
  var idle = Idle { waiting: @scenario.backlog.on_disk() - @scenario.backlog.applied(is_marked) }
  proof idle.starts(@scenario, night, replica)
  for t in 0..@traffic.size + 1 - delay {
    // Under every plan, the replica lacks at least as much as it would with no job.
    invariant idle.is_true(@scenario, night, replica, t)

    harmful = match harm {
      :full_disk => @scenario.log_space - @traffic[t]
      :too_far_behind => capacity[t + delay] - capacity[t] + 1
    }

    // Only a backlog that hasn't cleared is watched after the horizon. And a job's log is only sure
    // to have been written by the deadline.
    watched = if t + delay <= horizon { 0 } else { idle.lasting }
    missing = harmful - idle.waiting
    spec before = least
    if missing <= 0 {
      least = min(least, watched)
    } else if t >= deadline and missing < least - idle.spare {
      least = idle.spare + missing
    }

    proof if least != before {
      idle.does_harm(least, harm, @scenario, night, replica, capacity, t)
    }

    if least == 0 { break }
    spec earlier = idle
    idle.tick(@traffic[t], capacity[t + 1] - capacity[t])
    proof earlier.goes_on(idle, @scenario, night, replica, capacity, t)
  }

  least
}

// The log of a job that finishes. No night does more than 1,000 batches a second, so that many are
// as good as any more.
fn finished_log(scenario: Scenario, plan: Plan) -> Int {
  batches = min(scenario.table_rows.ceil_div(plan.batch.rows), 1000 * scenario.window.deadline())
  batches * plan.batch.log
}

// The replica that does this harm most easily on a group's first night, if `log` is enough.
fn Load.culprit(self, harm: Harm, group: Group, log: Int) -> Size? {
  proved require @is_true()

  amounts =
    parallel.filled_by(@scenario.replicas.size, replica => @too_much(harm, replica, group, 0))

  weakest = amounts.find_min_by(amount => amount) else panic("there's always a replica")
  if amounts[weakest] <= log { weakest } else { none }
}

// A job that writes this much log on some night is sure to fill the disk, or to be too far behind.
type Limit { full_disk: Int, too_far_behind: Int }

fn Load.limits(self, group: Group, for_disk: Size?, for_lag: Size?) -> List<Limit> {
  proved require @is_true()
  claim are_limits(result, @scenario, group.nights())

  var limits = List<Limit>()
  for lane in 0..group.size {
    spec night = group.night(lane)
    proof bounds_every_job(:full_disk, @scenario, night)
    proof bounds_every_job(:too_far_behind, @scenario, night)
    var limit = Limit { full_disk: Int.max_value(), too_far_behind: Int.max_value() }
    if for_disk is some(replica) {
      limit.full_disk = @too_much(:full_disk, replica, group, lane)
    }

    if for_lag is some(replica) {
      limit.too_far_behind = @too_much(:too_far_behind, replica, group, lane)
    }

    limits.push(limit)
  }

  limits
}

// The limits of each group's nights.
pub type Overload { limits: List<List<Limit>> }

// Returns none if the plans seem to be within the limits. That guess, like the choice of replicas
// and of how far to look, goes by the first nights. A wrong one only costs time.
pub fn find(scenario: Scenario, plans: [Plan], groups: [Group]) -> Overload? {
  claim if result is some(overload) { overload.is_true(scenario, groups) }

  // With one group, there are no later nights to save.
  if groups.size < 2 { return none }
  heaviest =
    try plans.max_by(plan => (finished_log(scenario, plan), -plan.sleep_ms, plan.pause_above))
  probe = lanes.rehearse_group(scenario, heaviest, groups[0], no_known_peaks)
  until = probe.outcomes[0].watched_until
  load = Load { scenario, traffic: List.filled_by(until, t => scenario.traffic_at(t)) }

  for_disk = load.culprit(:full_disk, groups[0], finished_log(scenario, heaviest))
  for_lag = load.culprit(:too_far_behind, groups[0], finished_log(scenario, heaviest))
  if for_disk is none and for_lag is none { return none }
  Overload { limits: parallel.map(groups, group => load.limits(group, for_disk, for_lag)) }
}

// Nights on which a plan is sure to fill the disk, and nights that are sure not to go well.
pub data Losses { filled: Size = 0, bad: Size = 0 }

fn group_losses(
  scenario: Scenario,
  plan: Plan,
  group: Group,
  limits: [Limit],
  runs_job: Bool,
) -> Losses {
  proved require are_limits(limits, scenario, group.nights())
  claim result.are_within(Record { scenario, plan, nights: group.nights() })

  (deadline, whole_log) = (scenario.window.deadline(), finished_log(scenario, plan))
  var batches: Tally? = none
  if runs_job {
    batches = lanes.tallies_at([deadline], scenario, plan, group)[0]
  }

  var losses = Losses {}
  for lane, limit in limits {
    invariant losses.are_within(Record { scenario, plan, nights: group.nights()[..lane] })

    done = batches.map(tally => Int(tally[lane]))
    fills = (done else 0) * plan.batch.log >= limit.full_disk
    is_late = done is some(count) and count * plan.batch.rows < scenario.table_rows
    is_bad = is_late or whole_log >= limit.too_far_behind
    proof limit.judges(Case { scenario, plan, night: group.nights()[lane] })
    proof counts_a_night(scenario, plan, group.nights(), lane)
    losses.filled += Int(fills)
    losses.bad += Int(is_bad)
  }

  losses
}

// More are found if it `runs_job`, which is quick, since that needs no watch on the lag or the log.
pub fn Overload.losses(
  self,
  scenario: Scenario,
  plan: Plan,
  groups: [Group],
  runs_job: Bool,
) -> Losses {
  proved require @is_true(scenario, groups)
  claim result.are_within(Record { scenario, plan, nights: nights_of(groups) })

  parts = parallel.filled_by(groups.size, at => {
    group_losses(scenario, plan, groups[at], @limits[at], runs_job)
  })

  var losses = Losses {}
  for at, part in parts {
    invariant losses.are_within(Record { scenario, plan, nights: nights_of(groups[..at]) })

    losses.filled += part.filled
    losses.bad += part.bad
  }

  losses
}
