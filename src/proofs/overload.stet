// Why no plan does better than a night with no job allows.
part of overload

spec fn suffers(case: Case, harm: Harm) -> Bool {
  match harm {
    :full_disk => case.fills_disk()
    :too_far_behind => case.is_too_far_behind()
  }
}

spec fn all_log(case: Case) -> Int { case.job_log(case.deadline()) }

spec fn is_too_much(log: Int, harm: Harm, scenario: Scenario, night: Night) -> Bool {
  opaque

  every plan: Plan {
    case = Case { scenario, plan, night }
    if all_log(case) >= log { suffers(case, harm) }
  }
}

spec fn is_breaking_point(point: Int?, harm: Harm, scenario: Scenario, night: Night) -> Bool {
  if point is some(log) { is_too_much(log, harm, scenario, night) }
}

proof fn start_spoils_every_job(scenario: Scenario, night: Night) {
  claim if scenario.starts_full() { is_too_much(0, :full_disk, scenario, night) }
  claim if scenario.starts_too_far_behind() { is_too_much(0, :too_far_behind, scenario, night) }

  prove every plan: Plan {
    case = Case { scenario, plan, night }
    (if scenario.starts_full() { case.fills_disk() })
      and if scenario.starts_too_far_behind() { case.is_too_far_behind() }
  } by {
    Case { scenario, plan, night }.is_spoiled()
  }
}

spec fn are_capacities(totals: [Int], scenario: Scenario, night: Night, replica: Size) -> Bool {
  replica < scenario.replicas.size and every t in 0..totals.size - 1 {
    totals[t + 1] - totals[t]
      == scenario.replicas[replica].speed(is_slow(night.changes, :replica(replica), t))
  }
}

// The changes before `next` have come by `t`, and leave the replica at this speed.
spec fn has_passed(night: Night, next: Int, t: Int, replica: Size, is_slowed: Bool) -> Bool {
  0 <= next <= night.changes.size
    and (every i in 0..next { night.changes[i].at <= t })
    and is_slowed == is_slow(night.changes[..next], :replica(replica), max_second)
}

spec fn Baseline.is_true(self) -> Bool {
  @traffic.size <= max(@scenario.horizon(), @scenario.longest_watch)
    and every t in 0..@traffic.size { @traffic[t] == @scenario.traffic_at(t) }
}

// ---- A night with no job

spec fn lacks(case: Case, replica: Int, t: Int) -> Int {
  case.written(t) - case.applied_by(replica, t)
}

spec fn Idle.follows(self, before: Idle, traffic: Int, speed: Int) -> Bool {
  left = before.waiting + traffic - speed
  @waiting == max(left, 0)
    and @spare == before.spare + max(-left, 0)
    and @lasting == if left <= 0 { @spare + 1 } else { before.lasting }
}

// Under a real plan, the replica lacks all that it would with no job, and any log it couldn't spare
// the time for.
spec fn Idle.bounds(self, case: Case, replica: Int, t: Int) -> Bool {
  lacks(case, replica, t) >= @waiting + max(case.job_log(t) - @spare, 0)
    and if all_log(case) >= @lasting {
      case.clearing_until(:disk, t + 1) == t + 1
        and (not case.is_unmarked(replica) or case.clearing_until(:lag, t + 1) == t + 1)
    }
}

spec fn Idle.is_true(self, scenario: Scenario, night: Night, replica: Int, t: Int) -> Bool {
  opaque

  claim if result { @waiting >= 0 and @spare >= 0 and @lasting <= @spare + 1 }

  @waiting >= 0
    and @spare >= 0
    and @lasting <= @spare + 1
    and every plan: Plan { @bounds(Case { scenario, plan, night }, replica, t) }
}

proof fn Idle.starts(self, scenario: Scenario, night: Night, replica: Size) {
  require replica < scenario.replicas.size, @spare == 0, @lasting == 0
  require @waiting == scenario.backlog.lacked_by(scenario.replicas[replica].ignore_lag)
  claim @is_true(scenario, night, replica, 0)

  prove every plan: Plan { @bounds(Case { scenario, plan, night }, replica, 0) } by {
    case = Case { scenario, plan, night }
    case.starts(0)
  }
}

proof fn Idle.bounds_next(self, next: Idle, case: Case, replica: Int, t: Int) {
  require t >= 0, 0 <= replica < case.replicas(), case.unit == 1, @bounds(case, replica, t)
  require @waiting >= 0, @spare >= 0, @lasting <= @spare + 1
  require next.follows(self, case.traffic(t), case.speed(replica, t))
  claim next.bounds(case, replica, t + 1)

  case.writes_a_second(t)
  prove lacks(case, replica, t + 1) >= next.waiting + max(case.job_log(t + 1) - next.spare, 0)

  case.applied_is_least(t + 1)
  case.unmarked_is_least(t + 1)
}

proof fn Idle.goes_on(
  self,
  next: Idle,
  scenario: Scenario,
  night: Night,
  replica: Size,
  capacity: [Int],
  t: Int,
) {
  require 0 <= t < capacity.size - 1, t <= max_second, @is_true(scenario, night, replica, t)
  require are_capacities(capacity, scenario, night, replica)
  require next.follows(self, scenario.traffic_at(t), capacity[t + 1] - capacity[t])
  claim next.is_true(scenario, night, replica, t + 1)

  prove every plan: Plan { next.bounds(Case { scenario, plan, night }, replica, t + 1) } by {
    @bounds_next(next, Case { scenario, plan, night }, replica, t)
  }
}

// A replica that can't apply what it lacks at `from` by `to` doesn't catch up in between.
proof fn stays_behind(case: Case, replica: Size, capacity: [Int], from: Int, to: Int) {
  require 0 <= from <= to < capacity.size, case.unit == 1, case.is_unmarked(replica)
  require are_capacities(capacity, case.scenario, case.night, replica)
  require lacks(case, replica, from) > capacity[to] - capacity[from]
  decreases to - from
  claim case.applied_by(replica, to)
    <= case.applied_by(replica, from) + capacity[to] - capacity[from]
  claim if case.clearing_until(:lag, from + 1) == from + 1 {
    case.clearing_until(:lag, to + 1) == to + 1
  }

  if from < to {
    stays_behind(case, replica, capacity, from, to - 1)
    case.writes_forward(from, to)
    case.unmarked_is_least(to)
  }
}

// When the harm comes, from the log that's waiting at `t`.
spec fn comes_at(harm: Harm, scenario: Scenario, t: Int) -> Int {
  if harm is :full_disk { t + 1 } else { t + scenario.max_lag }
}

// With `log` from the job, so much is waiting at `t` that the harm comes while it's watched for.
spec fn Idle.is_harmful(
  self,
  log: Int,
  harm: Harm,
  scenario: Scenario,
  replica: Size,
  capacity: [Int],
  t: Int,
) -> Bool {
  at = comes_at(harm, scenario, t)
  waiting = @waiting + if t >= scenario.window.deadline() { max(log - @spare, 0) } else { 0 }
  0 <= t
    and at < capacity.size
    and replica < scenario.replicas.size
    and (at <= scenario.horizon() or (at <= scenario.longest_watch and log >= @lasting))
    and match harm {
      :full_disk => waiting + scenario.traffic_at(t) >= scenario.log_space
      :too_far_behind =>
        not scenario.replicas[replica].ignore_lag and waiting > capacity[at] - capacity[t]
    }
}

proof fn Idle.harms_case(
  self,
  log: Int,
  harm: Harm,
  case: Case,
  replica: Size,
  capacity: [Int],
  t: Int,
) {
  scenario = case.scenario

  require case.unit == 1, @bounds(case, replica, t), all_log(case) >= log
  require are_capacities(capacity, scenario, case.night, replica)
  require @is_harmful(log, harm, scenario, replica, capacity, t)

  claim suffers(case, harm)

  at = comes_at(harm, scenario, t)
  if harm is :full_disk {
    if at > scenario.horizon() { case.clears_once(:disk, at, scenario.longest_watch) }
    case.writes_a_second(t)
    prove at <= case.end()
      and case.written(at) - case.applied_by(replica, at - 1) >= scenario.log_space
    case.peak_log_is_true(case.end())
  } else {
    stays_behind(case, replica, capacity, t, at)
    if at > scenario.horizon() { case.clears_once(:lag, at, scenario.longest_watch) }
    case.peak_lag_is_true(case.watch_end(:lag), scenario.max_lag)
  }
}

proof fn Idle.does_harm(
  self,
  log: Int,
  harm: Harm,
  scenario: Scenario,
  night: Night,
  replica: Size,
  capacity: [Int],
  t: Int,
) {
  require @is_true(scenario, night, replica, t), are_capacities(capacity, scenario, night, replica)
  require @is_harmful(log, harm, scenario, replica, capacity, t)
  claim is_too_much(log, harm, scenario, night)

  prove every plan: Plan {
    case = Case { scenario, plan, night }
    if all_log(case) >= log { suffers(case, harm) }
  } by {
    case = Case { scenario, plan, night }
    if all_log(case) >= log { @harms_case(log, harm, case, replica, capacity, t) }
  }
}

// ---- Counting the nights

spec fn BreakingPoints.is_true(self, scenario: Scenario, night: Night) -> Bool {
  is_breaking_point(@full_disk, :full_disk, scenario, night)
    and is_breaking_point(@too_far_behind, :too_far_behind, scenario, night)
}

spec fn are_breaking_points(
  by_night: [BreakingPoints],
  scenario: Scenario,
  nights: [Night],
) -> Bool {
  by_night.size == nights.size
    and every i in 0..nights.size { by_night[i].is_true(scenario, nights[i]) }
}

pub spec fn LossForecast.is_true(self, scenario: Scenario, groups: [Group]) -> Bool {
  @by_group.size == groups.size and every at in 0..groups.size {
    are_breaking_points(@by_group[at], scenario, groups[at].nights())
  }
}

pub spec fn Losses.are_within(self, record: Record) -> Bool {
  @filled <= record.filled() and @bad <= record.nights.size - record.good()
}

proof fn BreakingPoints.judge(self, case: Case) {
  require case.unit == 1, @is_true(case.scenario, case.night)

  batches = case.batches(case.deadline())
  claim if @full_disk is some(point) and batches * case.plan.batch.log >= point {
    case.fills_disk()
  }

  claim if batches * case.plan.batch.rows < case.scenario.table_rows { not case.goes_well() }
  claim if @too_far_behind is some(point) and finished_log(case.scenario, case.plan) >= point {
    not case.goes_well()
  }

  prove all_log(case) == batches * case.plan.batch.log
}

proof fn counts_a_night(scenario: Scenario, plan: Plan, nights: [Night], at: Int) {
  require 0 <= at < nights.size

  before = Record { scenario, plan, nights: nights[..at] }
  after = Record { scenario, plan, nights: nights[..at + 1] }
  case = Case { scenario, plan, night: nights[at] }
  claim after.filled() == before.filled() + Int(case.fills_disk())
  claim after.good() == before.good() + Int(case.goes_well())
}
