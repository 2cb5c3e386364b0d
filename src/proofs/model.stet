// Facts about the model, for the proofs of the code.
part of model

pub spec fn Case.is_at_rest(self) -> Bool {
  @phase(0) == 0
    and @written(0) == @scenario.backlog.on_disk()
    and @job_log(0) == 0
    and @peak_log(0) == 0
    and @lag(0) == @scenario.backlog.lag
    and @peak_lag(0) == @scenario.backlog.lag
    and not @is_done(0)
    and @applied(0) == 0
    and every r in 0..@replicas() {
      @applied_by(r, 0) == @scenario.backlog.applied_by(@scenario.replicas[r].ignore_lag)
    }
}

pub spec fn Case.phase(self, t: Int) -> Int {
  opaque

  @turned(t) % one_cycle
}

pub proof fn Case.starts(self, t: Int) {
  require t <= 0
  claim @turned(t) == 0 and @batches(t) == 0 and @job_log(t) == 0
  claim @written(t)
    == @scenario.backlog.lacked_only_by_marked() + @scenario.backlog.unmarked_share(t)
  claim @applied(t) == 0 and @peak_log(t) == 0
  claim @applied_unmarked(t) == @scenario.backlog.lacked_only_by_marked()

  @applied_is_least(t)
  @unmarked_is_least(t)
}

proof fn Case.first_are_least(self, count: Int, t: Int) {
  claim every replica in 0..count { @applied_by_first(count, t) <= @applied_by(replica, t) }
  claim count <= 0
    or any replica in 0..count { @applied_by_first(count, t) == @applied_by(replica, t) }
}

pub proof fn Case.applied_is_least(self, t: Int) {
  claim every replica in 0..@replicas() { @applied(t) <= @applied_by(replica, t) }
  claim any replica in 0..@replicas() { @applied(t) == @applied_by(replica, t) }

  @first_are_least(@replicas(), t)
}

proof fn Case.first_unmarked_are_least(self, count: Int, t: Int) {
  decreases max(count, 0)

  least = @applied_unmarked_first(count, t)
  claim every r in 0..count { not @is_unmarked(r) or least <= @applied_by(r, t) }
  claim least == @written(t) or any r in 0..count { @is_unmarked(r) and least == @applied_by(r, t) }

  if count > 0 { @first_unmarked_are_least(count - 1, t) }
}

pub proof fn Case.unmarked_is_least(self, t: Int) {
  least = @applied_unmarked(t)
  claim every r in 0..@replicas() { not @is_unmarked(r) or least <= @applied_by(r, t) }
  claim any r in 0..@replicas() { @is_unmarked(r) and least == @applied_by(r, t) }
  claim @applied(t) <= least

  @first_unmarked_are_least(@replicas(), t)
  @applied_is_least(t)
}

proof fn Case.turns_forward(self, from: Int, to: Int) {
  require from <= to
  decreases to - from
  claim @turned(from) <= @turned(to)
  claim @traffic_log(from) <= @traffic_log(to)

  if from < to { @turns_forward(from, to - 1) }
}

pub proof fn Case.writes_forward(self, from: Int, to: Int) {
  require from <= to
  claim @batches(from) <= @batches(to) and @job_log(from) <= @job_log(to)
  claim @written(from) <= @written(to)

  @turns_forward(min(from, @deadline()), min(to, @deadline()))
}

proof fn Case.replica_goes_forward(self, replica: Int, from: Int, to: Int) {
  require from <= to
  decreases to - from
  claim @applied_by(replica, from) <= @applied_by(replica, to)

  if from < to {
    @replica_goes_forward(replica, from, to - 1)
    @writes_forward(to - 1, to)
  }
}

pub proof fn Case.applies_forward(self, from: Int, to: Int) {
  require from <= to
  claim @applied(from) <= @applied(to)

  @applied_is_least(from)
  @applied_is_least(to)
  prove every replica in 0..@replicas() { @applied(from) <= @applied_by(replica, to) } by {
    @replica_goes_forward(replica, from, to)
  }
}

pub proof fn Case.unmarked_go_forward(self, from: Int, to: Int) {
  require from <= to
  claim @applied(from) <= @applied_unmarked(from) <= @applied_unmarked(to)

  @unmarked_is_least(from)
  @unmarked_is_least(to)
  prove every r in 0..@replicas() { @applied_by(r, from) <= @applied_by(r, to) } by {
    @replica_goes_forward(r, from, to)
  }
}

proof fn Case.applied_up_to_is_latest(self, t: Int, latest: Int, moment: Int) {
  first = -@scenario.backlog.lag

  require t >= 0, first <= latest, moment <= latest
  decreases latest + @scenario.backlog.lag

  claim first <= @applied_up_to(t, latest) <= latest
  claim (moment <= @applied_up_to(t, latest)) == (@written(moment) <= @applied_unmarked(t))

  @writes_forward(moment, latest)
  @starts(first)
  @unmarked_go_forward(first, t)
  if latest > first {
    @applied_up_to_is_latest(t, latest - 1, min(moment, latest - 1))
  }
}

// The lag is over some seconds just when log that old is still waiting for an unmarked replica.
pub proof fn Case.lag_is_over(self, t: Int, seconds: Int) {
  require t >= 0, seconds >= 0
  claim 0 <= @lag(t) <= t + @scenario.backlog.lag
  claim (@lag(t) > seconds) == (@applied_unmarked(t) < @written(t - seconds))

  @applied_up_to_is_latest(t, t, t - seconds)
}

pub proof fn Case.opens_at_rest(self) {
  claim @is_at_rest()

  @starts(0)
}

pub proof fn Case.lag_grows_slowly(self, t: Int) {
  require t >= 0
  claim 0 <= @lag(t + 1) <= @lag(t) + 1 and 0 <= @lag(t) <= @peak_lag(t)

  @lag_is_over(t, @lag(t))
  @unmarked_go_forward(t, t + 1)
}

pub proof fn Case.done_means_every_row(self, t: Int) {
  claim @is_done(t) == (@rows(t) == @scenario.table_rows)
  claim @is_done(t) == (@batches(t) * @plan.batch.rows >= @scenario.table_rows)
}

pub proof fn Case.finishes_once(self, t: Int) {
  require t >= 0
  decreases t
  claim 0 <= @busy_until(t) <= t
  claim if @is_done(t) {
    @is_done(@busy_until(t)) and not @is_done(@busy_until(t) - 1) and @busy_until(t) <= @deadline()
  }

  if t > 0 { @finishes_once(t - 1) }
}

// The log of all the job's batches.
pub spec fn Case.whole_job(self) -> Int {
  opaque

  @batches_needed() * @batch_log()
}

// The log of the cycles that end in a second, if the job had no end.
pub spec fn Case.cycle_log(self, t: Int) -> Int {
  opaque

  (@turned(t + 1) / one_cycle - @turned(t) / one_cycle) * @batch_log()
}

pub proof fn Case.writes_a_second(self, t: Int) {
  require t >= 0, @batch_log() >= 1

  job = @job_log(t + 1) - @job_log(t)
  claim @written(t + 1) == @written(t) + job + @traffic(t)
  claim @cycle_log(t) >= 0
  claim job == if t < @deadline() { min(@cycle_log(t), @whole_job() - @job_log(t)) } else { 0 }
}

// ---- How fast the job can go

pub proof fn slower_is_no_faster(plan: Plan, speed: Percent) {
  claim plan.pace(speed) <= plan.pace(100) and plan.pace(100) >= 1

  usual = plan.pace(100)
  (work, sleep) = (plan.batch.micros * 100, plan.sleep_ms * 1000)
  scaling_keeps_order(one_cycle * 1_000_000 * 100, usual * (work + sleep * 100), speed)
}

pub proof fn Case.turns_at_most(self, from: Int, to: Int) {
  require 0 <= from <= to
  decreases to - from
  claim @turned(to) - @turned(from) <= (to - from) * @plan.pace(100)

  if from < to {
    @turns_at_most(from, to - 1)
    slower_is_no_faster(@plan, @scenario.primary_slowdowns.speed)
  }
}

pub proof fn Case.commits_at_most(self, t: Int) {
  claim @batches(t) <= 1000 * @deadline()

  until = min(t, @deadline())
  if until > 0 { @turns_at_most(0, until) }
}

// In n seconds, the job's cycles write less than n times its rate, and one batch more.
pub proof fn Case.cycles_write_at_most(self, rate: Int, from: Int, to: Int) {
  require 0 <= from <= to, rate * one_cycle >= @plan.pace(100) * @batch_log(), @batch_log() >= 1

  ended = @turned(to) / one_cycle - @turned(from) / one_cycle
  claim ended * @batch_log() < (to - from) * rate + @batch_log()

  @turns_at_most(from, to)
  scaling_keeps_order((ended - 1) * one_cycle + 1, (to - from) * @plan.pace(100), @batch_log())
}

pub proof fn Case.job_writes_at_most(self, rate: Int, from: Int, to: Int) {
  require 0 <= from <= to, rate >= 0, rate * one_cycle >= @plan.pace(100) * @batch_log()
  require @batch_log() >= 1
  claim @job_log(to) - @job_log(from) < (to - from) * rate + @batch_log()

  (first, last) = (min(from, @deadline()), min(to, @deadline()))
  @cycles_write_at_most(rate, first, last)
}

pub proof fn Case.steady_traffic(self, traffic: Int, from: Int, to: Int) {
  require 0 <= from <= to, every t in from..to { @traffic(t) == traffic }
  decreases to - from
  claim @traffic_log(to) - @traffic_log(from) == (to - from) * traffic

  if from < to { @steady_traffic(traffic, from, to - 1) }
}

pub proof fn Case.job_is_over(self, from: Int, to: Int) {
  require 0 <= from <= to, from >= @deadline() or @is_done(from)
  decreases to - from
  claim @batches(to) == @batches(from) and @job_log(to) == @job_log(from)
  claim if @is_done(from) { @busy_until(to) == @busy_until(from) }

  if from < to { @job_is_over(from, to - 1) }
}

// ---- When a night ends

// The part of the time up to `t` that's watched, if `t` isn't past the longest watch.
pub spec fn Case.watched_until(self, watch: Watch, t: Int) -> Int {
  max(min(t, @scenario.horizon()), @clearing_until(watch, t))
}

pub proof fn Case.clears_once(self, watch: Watch, from: Int, to: Int) {
  require 0 <= from <= to
  decreases to
  claim @clearing_until(watch, from) == min(@clearing_until(watch, to), from)
  claim @clearing_until(watch, to) == to or @has_cleared(watch, to)
  claim if @has_cleared(watch, from) { @clearing_until(watch, to) == @clearing_until(watch, from) }
  claim if @is_clear(watch, from) { @clearing_until(watch, to) <= from }
  claim if from < @clearing_until(watch, to) { not @is_clear(watch, from) }

  if from < to {
    @clears_once(watch, from, to - 1)
  } else if to > 0 {
    @clears_once(watch, to - 1, to - 1)
  }
}

// The unmarked replicas' backlog has cleared by the time that every replica's has.
pub proof fn Case.lag_clears_first(self, t: Int) {
  require t >= 0
  claim @clearing_until(:lag, t) <= @clearing_until(:disk, t)

  @unmarked_is_least(@clearing_until(:disk, t))
}

// A backlog can't clear before the job stops.
pub proof fn Case.is_still_working(self, watch: Watch, t: Int) {
  require t >= 0, t <= @deadline(), not @is_done(t)
  claim @clearing_until(watch, t) == t
}

// A moment of clearing stays once it has come, and until then keeps up with the time.
pub spec fn Case.has_next_clearing(self, watch: Watch, t: Int) -> Bool {
  (moment, next) = (@clearing_until(watch, t), @clearing_until(watch, t + 1))
  if moment < t or @is_clear(watch, t) { next == moment and moment >= 1 } else { next == t + 1 }
}

pub proof fn Case.clears_in_a_second(self, watch: Watch, t: Int) {
  require t >= 0
  claim @has_next_clearing(watch, t)
}

pub proof fn Case.watch_spares_disk(self) {
  require not @fills_disk()
  claim @spares_disk()

  @peak_log_is_true(@end())
}

// ---- A backlog that no plan can make up for

pub proof fn Case.counts_backlog(self, t: Int) {
  require t >= 1, @unit == 1
  decreases t
  claim @peak_log(t) >= @scenario.backlog.on_disk() + @scenario.traffic_at(0)
  claim @peak_lag(t) >= @scenario.backlog.lag

  if t > 1 { @counts_backlog(t - 1) } else { @starts(0) }
}

proof fn Case.applies_at_most(self, replica: Int, t: Int) {
  require t >= 0, 0 <= replica < @replicas(), @unit == 1
  decreases t
  claim @applied_by(replica, t) - @applied_by(replica, 0)
    <= t * @scenario.replicas[replica].applies_per_second

  if t > 0 { @applies_at_most(replica, t - 1) }
}

pub proof fn Case.is_spoiled(self) {
  require @unit == 1
  claim if @scenario.starts_full() { @fills_disk() }
  claim if @scenario.starts_too_far_behind() { @is_too_far_behind() }

  limit = @scenario.max_lag
  @counts_backlog(@end())
  @counts_backlog(@watch_end(:lag))
  @peak_lag_is_true(@watch_end(:lag), limit)
  prove every r in 0..@replicas() {
    @applied_by(r, limit) - @applied_by(r, 0) <= @scenario.replicas[r].applies_per_second * limit
  } by {
    @applies_at_most(r, limit)
  }
}

// ---- Marked replicas change nothing but the disk

// What more the other night's disk starts with.
spec fn Case.extra_log(self, other: Case) -> Int {
  other.scenario.backlog.on_disk() - @scenario.backlog.on_disk()
}

proof fn Case.inputs_ignore_marked(self, other: Case, replica: Int, t: Int) {
  require @differs_only_in_marked(other)
  claim other.batch_log() == @batch_log() and other.batches_needed() == @batches_needed()
  claim other.traffic(t) == @traffic(t) and other.pace(t) == @pace(t)
  claim other.scenario.backlog.unmarked_share(t) == @scenario.backlog.unmarked_share(t)
  claim other.is_unmarked(replica) == @is_unmarked(replica)
  claim if @is_unmarked(replica) { other.speed(replica, t) == @speed(replica, t) }
}

spec fn Case.unmarked_keep_step(self, other: Case, t: Int) -> Bool {
  other.written(t) == @written(t) + @extra_log(other) and every r in 0..@replicas() {
    not @is_unmarked(r) or other.applied_by(r, t) == @applied_by(r, t) + @extra_log(other)
  }
}

proof fn Case.least_ignores_marked(self, other: Case, count: Int, t: Int) {
  require @differs_only_in_marked(other), 0 <= count <= @replicas(), @unmarked_keep_step(other, t)
  decreases count
  claim other.applied_unmarked_first(count, t)
    == @applied_unmarked_first(count, t) + @extra_log(other)

  if count > 0 { @least_ignores_marked(other, count - 1, t) }
}

proof fn Case.state_ignores_marked(self, other: Case, t: Int) {
  require @differs_only_in_marked(other)
  decreases max(t, 0)

  extra = @extra_log(other)
  claim other.turned(t) == @turned(t) and other.batches(t) == @batches(t)
  claim other.traffic_log(t) == @traffic_log(t) + extra and @unmarked_keep_step(other, t)
  claim other.applied_unmarked(t) == @applied_unmarked(t) + extra

  if t <= 0 {
    // At the start, the state is just the backlog that was given.
    other.starts(t)
  } else {
    @state_ignores_marked(other, t - 1)
    @state_ignores_marked(other, t - 1 - @plan.pause_above)
    @inputs_ignore_marked(other, 0, t - 1)
    if t > @deadline() { @state_ignores_marked(other, @deadline()) }
    prove other.batches(t) == @batches(t)
  }

  prove other.traffic_log(t) == @traffic_log(t) + extra

  @least_ignores_marked(other, @replicas(), t)
}

proof fn Case.lag_ignores_marked(self, other: Case, t: Int) {
  require @differs_only_in_marked(other), t >= 0
  claim other.lag(t) == @lag(t)

  @lag_is_over(t, 0)
  other.lag_is_over(t, 0)
  lower = min(@lag(t), other.lag(t))
  @lag_is_over(t, lower)
  other.lag_is_over(t, lower)
  @state_ignores_marked(other, t)
  @state_ignores_marked(other, t - lower)
}

proof fn Case.figures_ignore_marked(self, other: Case, t: Int) {
  require @differs_only_in_marked(other), t >= 0
  decreases t
  claim other.rows(t) == @rows(t) and other.is_done(t) == @is_done(t)
  claim other.busy_until(t) == @busy_until(t) and other.peak_lag(t) == @peak_lag(t)
  claim other.clearing_until(:lag, t) == @clearing_until(:lag, t)

  @state_ignores_marked(other, t)
  if t > 0 {
    @figures_ignore_marked(other, t - 1)
    @lag_ignores_marked(other, t)
    @state_ignores_marked(other, @clearing_until(:lag, t - 1))
  }
}

// ---- Counting in a larger unit changes nothing

// Every amount of log is a multiple of the unit.
pub spec fn is_common_unit(unit: Int, scenario: Scenario, plan: Plan) -> Bool {
  unit >= 1
    and (unit == 1 or scenario.backlog.on_disk() == 0)
    and plan.batch.log % unit == 0
    and (every entry in scenario.traffic { entry.log_per_second % unit == 0 })
    and every replica in scenario.replicas {
      replica.speed(false) % unit == 0 and replica.speed(true) % unit == 0
    }
}

pub spec fn Case.in_bytes(self) -> Case { Case { scenario: @scenario, plan: @plan, night: @night } }

pub spec fn Case.is_exact(self) -> Bool {
  opaque

  is_common_unit(@unit, @scenario, @plan)
}

pub proof fn Case.inputs_scale(self, replica: Int, t: Int) {
  require @is_exact()

  bytes = @in_bytes()
  claim bytes.batch_log() == @batch_log() * @unit and @batch_log() >= 1
  claim bytes.traffic(t) == @traffic(t) * @unit
  claim bytes.speed(replica, t) == @speed(replica, t) * @unit
  claim bytes.pace(t) == @pace(t) and bytes.batches_needed() == @batches_needed()
}

spec fn Case.writing_scales(self, t: Int) -> Bool {
  bytes = @in_bytes()
  bytes.turned(t) == @turned(t)
    and bytes.batches(t) == @batches(t)
    and bytes.traffic_log(t) == @traffic_log(t) * @unit
    and bytes.written(t) == @written(t) * @unit
}

spec fn Case.replicas_scale(self, t: Int) -> Bool {
  every replica in 0..@replicas() {
    @in_bytes().applied_by(replica, t) == @applied_by(replica, t) * @unit
  }
}

proof fn Case.least_scales(self, count: Int, t: Int) {
  require 0 <= count <= @replicas(), @writing_scales(t), @replicas_scale(t)
  decreases count
  claim @in_bytes().applied_by_first(count, t) == @applied_by_first(count, t) * @unit
  claim @in_bytes().applied_unmarked_first(count, t) == @applied_unmarked_first(count, t) * @unit

  if count > 0 { @least_scales(count - 1, t) }
}

proof fn Case.state_scales(self, t: Int) {
  require @is_exact()
  decreases max(t, 0)

  bytes = @in_bytes()
  claim @writing_scales(t) and @replicas_scale(t) and bytes.applied(t) == @applied(t) * @unit
  claim bytes.applied_unmarked(t) == @applied_unmarked(t) * @unit

  if t <= 0 {
    @starts(t)
    bytes.starts(t)
  } else {
    @state_scales(t - 1)
    @state_scales(t - 1 - @plan.pause_above)
    @inputs_scale(0, t - 1)
    scaling_keeps_order(@applied_unmarked(t - 1), @written(t - 1 - @plan.pause_above), @unit)
    prove bytes.must_pause(t - 1) == @must_pause(t - 1)
    if t > @deadline() { @state_scales(@deadline()) }
    prove bytes.batches(t) == @batches(t)
    prove bytes.traffic_log(t) == @traffic_log(t) * @unit
    prove every replica in 0..@replicas() {
      bytes.applied_by(replica, t) == @applied_by(replica, t) * @unit
    } by {
      @inputs_scale(replica, t - 1)
      scaling_keeps_order(@applied_by(replica, t - 1) + @speed(replica, t - 1), @written(t), @unit)
    }

    @least_scales(@replicas(), t)
  }
}

proof fn Case.lag_scales(self, t: Int) {
  require @is_exact(), t >= 0
  claim @in_bytes().lag(t) == @lag(t)

  bytes = @in_bytes()
  lower = min(@lag(t), bytes.lag(t))
  @lag_is_over(t, lower)
  bytes.lag_is_over(t, lower)
  @state_scales(t)
  @state_scales(t - lower)
}

proof fn Case.clearing_scales(self, watch: Watch, t: Int) {
  require @is_exact(), t >= 0
  decreases t
  claim @in_bytes().clearing_until(watch, t) == @clearing_until(watch, t)

  if t > 0 {
    @clearing_scales(watch, t - 1)
    earlier = @clearing_until(watch, t - 1)
    prove @in_bytes().is_clear(watch, earlier) == @is_clear(watch, earlier) by {
      @state_scales(earlier)
    }
  }
}

// The same night, counted in bytes, has the same figures at `t`.
pub spec fn Case.scales(self, t: Int) -> Bool {
  bytes = @in_bytes()
  bytes.batches(t) == @batches(t)
    and bytes.is_done(t) == @is_done(t)
    and bytes.busy_until(t) == @busy_until(t)
    and bytes.written(t) == @written(t) * @unit
    and bytes.applied(t) == @applied(t) * @unit
    and bytes.peak_log(t) == @peak_log(t) * @unit
    and bytes.peak_lag(t) == @peak_lag(t)
    and bytes.clearing_until(:disk, t) == @clearing_until(:disk, t)
    and bytes.clearing_until(:lag, t) == @clearing_until(:lag, t)
}

pub proof fn Case.figures_scale(self, t: Int) {
  require @is_exact(), t >= 0
  decreases t
  claim @scales(t)

  @state_scales(t)
  if t > 0 {
    @figures_scale(t - 1)
    @lag_scales(t)
    @clearing_scales(:disk, t)
    @clearing_scales(:lag, t)
  }
}

pub proof fn highest_joins<T: Exact>(first: [T], rest: [T], measure: fn(T) -> Int) {
  decreases rest.size
  claim highest(first + rest, measure) == max(highest(first, measure), highest(rest, measure))

  if rest.size > 0 { highest_joins(first, rest[..rest.size - 1], measure) }
}

pub proof fn worst_lag_joins(scenario: Scenario, plan: Plan, first: [Night], rest: [Night]) {
  claim worst_lag(scenario, plan, first + rest)
    == max(worst_lag(scenario, plan, first), worst_lag(scenario, plan, rest))
}
