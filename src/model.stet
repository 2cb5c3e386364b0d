// What a night means, as formulas. Nothing here runs. The plain run and the lanes are each proved
// to give these answers.
import ./nights { Night, Server, is_slow }
import ./outcome { Outcome, Rehearsal }
import ./plans { Plan, one_cycle }
import ./scenario { Backlog, Percent, Scenario, max_second }

part proofs/model

// The number of bytes in which log is counted. Only the lanes count in more than one.
pub type Unit = Int where it >= 1

// One night under one plan. In the methods below, `t` is a number of seconds since the window
// opened, and a speed at `t` is that of the second which starts then.
pub spec data Case { scenario: Scenario, plan: Plan, night: Night, unit: Unit = 1 }

pub spec fn Case.replicas(self) -> Int { @scenario.replicas.size }

// Whether a replica's lag counts.
pub spec fn Case.is_unmarked(self, replica: Int) -> Bool {
  0 <= replica < @replicas() and not @scenario.replicas[replica].ignore_lag
}

pub spec fn Case.deadline(self) -> Int { @scenario.window.length - @scenario.window.rollback }

pub spec fn Case.batches_needed(self) -> Int {
  opaque

  claim result >= 1

  @scenario.table_rows.ceil_div(@plan.batch.rows)
}

pub spec fn Case.batch_log(self) -> Int {
  opaque

  claim result >= 0

  @plan.batch.log / @unit
}

pub spec fn Case.traffic(self, t: Int) -> Int {
  opaque

  claim result >= 0

  if 0 <= t <= max_second { @scenario.traffic_at(t) / @unit } else { 0 }
}

pub spec fn Case.speed(self, replica: Int, t: Int) -> Int {
  opaque

  claim result >= 0

  if replica < 0 or replica >= @replicas() { return 0 }
  @scenario.replicas[replica].speed(is_slow(@night.changes, :replica(replica), t)) / @unit
}

pub spec fn Case.pace(self, t: Int) -> Int {
  opaque

  claim 0 <= result <= 1000 * one_cycle

  @plan.pace(
    if is_slow(@night.changes, :primary, t) { @scenario.primary_slowdowns.speed } else { 100 }
  )
}

// Whether some unmarked replica lacks log that's older than the plan allows.
pub spec fn Case.must_pause(self, t: Int) -> Bool {
  decreases (max(t, 0), 7, 0)

  @applied_unmarked(t) < @written(t - @plan.pause_above)
}

// The cycles that a job with no end would have turned, in fixed point. A pause lets the cycle
// that's under way end.
pub spec fn Case.turned(self, t: Int) -> Int {
  opaque

  decreases (max(t, 0), 0, 0)
  claim result >= 0

  if t <= 0 { return 0 }
  before = @turned(t - 1)
  unpaused = before + @pace(t - 1)
  if @must_pause(t - 1) { min(unpaused, before.ceil_div(one_cycle) * one_cycle) } else { unpaused }
}

// The batches that have been committed.
pub spec fn Case.batches(self, t: Int) -> Int {
  opaque

  decreases (max(t, 0), 1, 0)
  claim 0 <= result <= @batches_needed()

  min(@turned(min(t, @deadline())) / one_cycle, @batches_needed())
}

// All the log that isn't the job's, starting with the backlog. With one of those, the unit is a
// byte.
pub spec fn Case.traffic_log(self, t: Int) -> Int {
  opaque

  claim result >= 0

  if t <= 0 {
    return @scenario.backlog.lacked_only_by_marked() + @scenario.backlog.unmarked_share(t)
  }

  @traffic_log(t - 1) + @traffic(t - 1)
}

pub spec fn Case.job_log(self, t: Int) -> Int {
  opaque

  decreases (max(t, 0), 2, 0)
  claim result >= 0

  @batches(t) * @batch_log()
}

pub spec fn Case.written(self, t: Int) -> Int {
  opaque

  decreases (max(t, 0), 3, 0)
  claim result >= 0

  @job_log(t) + @traffic_log(t)
}

pub spec fn Case.applied_by(self, replica: Int, t: Int) -> Int {
  opaque

  decreases (max(t, 0), 4, 0)
  claim 0 <= result <= @written(t)

  if t <= 0 {
    min(@scenario.backlog.applied_by(not @is_unmarked(replica)), @written(t))
  } else {
    min(@applied_by(replica, t - 1) + @speed(replica, t - 1), @written(t))
  }
}

// The log that all of the first `count` replicas have applied.
pub spec fn Case.applied_by_first(self, count: Int, t: Int) -> Int {
  opaque

  decreases (max(t, 0), 5, max(count, 0))
  claim 0 <= result <= @written(t)

  if count <= 0 { return @written(t) }
  min(@applied_by_first(count - 1, t), @applied_by(count - 1, t))
}

// The log that every replica has applied.
pub spec fn Case.applied(self, t: Int) -> Int {
  opaque

  decreases (max(t, 0), 6, 0)
  claim 0 <= result <= @written(t)

  @applied_by_first(@replicas(), t)
}

// The log that all the unmarked ones among the first `count` replicas have applied.
pub spec fn Case.applied_unmarked_first(self, count: Int, t: Int) -> Int {
  opaque

  decreases (max(t, 0), 5, max(count, 0))
  claim 0 <= result <= @written(t)

  if count <= 0 { return @written(t) }
  others = @applied_unmarked_first(count - 1, t)
  if @is_unmarked(count - 1) { min(others, @applied_by(count - 1, t)) } else { others }
}

// The log that every unmarked replica has applied. Lag goes by this, and the disk by `applied`.
pub spec fn Case.applied_unmarked(self, t: Int) -> Int {
  opaque

  decreases (max(t, 0), 6, 0)
  claim 0 <= result <= @written(t)

  @applied_unmarked_first(@replicas(), t)
}

// The latest moment, up to `latest`, whose log every unmarked replica has applied by `t`.
pub spec fn Case.applied_up_to(self, t: Int, latest: Int) -> Int {
  opaque

  decreases max(latest + @scenario.backlog.lag, 0)

  if latest <= -@scenario.backlog.lag or @written(latest) <= @applied_unmarked(t) { return latest }
  @applied_up_to(t, latest - 1)
}

// The age of the oldest change that some unmarked replica lacks.
pub spec fn Case.lag(self, t: Int) -> Int {
  opaque
  t - @applied_up_to(t, t)
}

pub spec fn Case.peak_lag(self, t: Int) -> Int {
  opaque

  claim result >= 0

  if t <= 0 { @scenario.backlog.lag } else { max(@peak_lag(t - 1), @lag(t)) }
}

// A second's log takes up space before any of it is applied.
pub spec fn Case.peak_log(self, t: Int) -> Int {
  opaque

  claim result >= 0

  if t <= 0 { 0 } else { max(@peak_log(t - 1), @written(t) - @applied(t - 1)) }
}

pub spec fn Case.rows(self, t: Int) -> Int {
  min(@batches(t) * @plan.batch.rows, @scenario.table_rows)
}

pub spec fn Case.is_done(self, t: Int) -> Bool { @batches(t) == @batches_needed() }

// The end of the last second, up to `t`, that began with rows still to rewrite.
pub spec fn Case.busy_until(self, t: Int) -> Int {
  opaque
  if t <= 0 { 0 } else if @is_done(t - 1) { @busy_until(t - 1) } else { t }
}

pub spec fn Case.has_stopped(self, t: Int) -> Bool { t >= @deadline() or @is_done(t) }

// A night has two watches. Each goes on until the backlog of its own replicas has cleared: every
// replica for the disk, and only the unmarked ones for lag.
pub spec type Watch = disk | lag

// The log that all of a watch's replicas have applied.
pub spec fn Case.applied_for(self, watch: Watch, t: Int) -> Int {
  match watch {
    :disk => @applied(t)
    :lag => @applied_unmarked(t)
  }
}

// The job has stopped, and no log is waiting for any of the watch's replicas.
pub spec fn Case.is_clear(self, watch: Watch, t: Int) -> Bool {
  @has_stopped(t) and @applied_for(watch, t) == @written(t)
}

// The disk has room in every second of the window, and in each later one until the backlog has
// cleared. This doesn't go by `end`, so that it can't be met by ending a night too soon.
pub spec fn Case.spares_disk(self) -> Bool {
  every t in 0..max(@scenario.window.length, @scenario.longest_watch) {
    if t < @scenario.window.length or every earlier in 0..=t { not @is_clear(:disk, earlier) } {
      every replica in 0..@replicas() {
        @written(t + 1) - @applied_by(replica, t) < @scenario.log_space
      }
    }
  }
}

// The moment at which the watch's backlog first cleared, or `t` if it hadn't before then.
pub spec fn Case.clearing_until(self, watch: Watch, t: Int) -> Int {
  opaque

  claim 0 <= result <= max(t, 0)

  if t <= 0 { return 0 }
  earlier = @clearing_until(watch, t - 1)
  if @is_clear(watch, earlier) { earlier } else { t }
}

// Whether it has cleared at any moment up to `t`.
pub spec fn Case.has_cleared(self, watch: Watch, t: Int) -> Bool {
  @is_clear(watch, @clearing_until(watch, t))
}

// The moment until which a watch goes on.
pub spec fn Case.watch_end(self, watch: Watch) -> Int {
  max(@scenario.horizon(), @clearing_until(watch, @scenario.longest_watch))
}

// A night ends with its watch on the disk, which is never the shorter of the two.
pub spec fn Case.end(self) -> Int { @watch_end(:disk) }

pub spec fn Case.is_too_far_behind(self) -> Bool { @peak_lag(@watch_end(:lag)) > @scenario.max_lag }

pub spec fn Case.rows_left(self) -> Int { @scenario.table_rows - @rows(@end()) }

pub spec fn Case.is_late(self) -> Bool { @rows_left() > 0 }

pub spec fn Case.goes_well(self) -> Bool { not @is_late() and not @is_too_far_behind() }

// When the job finished, or 0 if it didn't.
pub spec fn Case.finish(self) -> Int {
  if @is_done(@end()) { @busy_until(@end()) } else { 0 }
}

pub spec fn Case.most_log(self) -> Int { @peak_log(@end()) }

pub spec fn Case.fills_disk(self) -> Bool { @most_log() >= @scenario.log_space }

pub spec fn Case.never_clears(self) -> Bool { not @has_cleared(:disk, @end()) }

// Whether an outcome is this night's, with its peak of log raised to `known_log` if it was lower.
pub spec fn Case.ends_in(self, outcome: Outcome, known_log: Int) -> Bool {
  outcome.progress.finished == @rows(@end())
    and outcome.progress.remaining == @scenario.table_rows - @rows(@end())
    and (outcome.finished_at is not none) == @is_done(@end())
    and (if outcome.finished_at is some(at) { at == @busy_until(@end()) })
    and outcome.peak_log == max(@peak_log(@end()), known_log)
    and outcome.was_too_far_behind == @is_too_far_behind()
    and outcome.watched_until == @end()
    and outcome.has_cleared == not @never_clears()
}

// Whether these are the nights' outcomes and their peak of lag, with no peak below a known one.
pub spec fn is_rehearsal(
  rehearsal: Rehearsal,
  scenario: Scenario,
  plan: Plan,
  nights: [Night],
  known_lag: Int,
  known_log: Int,
) -> Bool {
  rehearsal.outcomes.size == nights.size
    and (every i in 0..nights.size {
      Case { scenario, plan, night: nights[i] }.ends_in(rehearsal.outcomes[i], known_log)
    })
    and rehearsal.peak_lag == max(worst_lag(scenario, plan, nights), known_lag)
}

pub spec fn night_lag(scenario: Scenario, plan: Plan, night: Night) -> Int {
  case = Case { scenario, plan, night }
  case.peak_lag(case.watch_end(:lag))
}

pub spec fn worst_lag(scenario: Scenario, plan: Plan, nights: [Night]) -> Int {
  highest(nights, night => night_lag(scenario, plan, night))
}

// The largest measure of any item, and at least 0.
pub spec fn highest<T: Exact>(items: [T], measure: fn(T) -> Int) -> Int {
  claim result >= 0 and every item in items { measure(item) <= result }
  claim result == 0 or any item in items { measure(item) == result }

  last = items.last() else return 0
  max(highest(items[..items.size - 1], measure), measure(last))
}

// Each replica starts with just the log that was given for its kind.
pub proof fn Case.starts_with_own_backlog(self, replica: Int) {
  require 0 <= replica < @replicas()

  backlog = @scenario.backlog
  claim @written(0) - @applied_by(replica, 0)
    == if @scenario.replicas[replica].ignore_lag and backlog.marked_bytes is some(marked) {
      marked
    } else {
      backlog.unmarked_bytes
    }
}

// No row is rewritten after the deadline, and the job writes no log then. A night that's said to
// finish has rewritten every row in time to leave the rollback free.
pub proof fn Case.stops_at_deadline(self, t: Int) {
  require t >= @deadline()
  claim @rows(t) == @rows(@deadline()) and @job_log(t) == @job_log(@deadline())
  claim if @is_done(t) {
    @rows(@busy_until(t)) == @scenario.table_rows
      and @rows(@busy_until(t) - 1) < @scenario.table_rows
      and @busy_until(t) + @scenario.window.rollback <= @scenario.window.length
  }

  @finishes_once(t)
}

// A second after the horizon is watched just if the watch's backlog had never cleared when it
// began, and the longest watch hadn't run out.
pub proof fn Case.watch_end_is_true(self, watch: Watch, t: Int) {
  require t >= @scenario.horizon()
  claim (t < @watch_end(watch))
    == (t < @scenario.longest_watch and every earlier in 0..=t { not @is_clear(watch, earlier) })

  last = @scenario.longest_watch
  prove every earlier in 0..@clearing_until(watch, last) { not @is_clear(watch, earlier) }
}

// A backlog never clears just if some log is waiting at every moment from the job's stop to the end
// of the watch, including both.
pub proof fn Case.never_clears_is_true(self) {
  claim @never_clears() == every t in 0..=@end() { not @is_clear(:disk, t) }

  prove every t in 0..=@end() {
    if @is_clear(:disk, t) { @has_cleared(:disk, @end()) }
  } by {
    @clears_once(:disk, t, @end())
  }
}

// The peak is the most log that was ever written and not yet applied by some replica.
pub proof fn Case.peak_log_is_true(self, end: Int) {
  require end >= 1
  decreases end
  claim every t in 1..=end {
    every replica in 0..@replicas() { @written(t) - @applied_by(replica, t - 1) <= @peak_log(end) }
  }

  claim any t in 1..=end {
    any replica in 0..@replicas() { @written(t) - @applied_by(replica, t - 1) == @peak_log(end) }
  }

  @applied_is_least(end - 1)
  if end > 1 { @peak_log_is_true(end - 1) }
}

// Whether a replica lacks log at `t` that's more than `age` old.
pub spec fn Case.is_behind(self, replica: Int, t: Int, age: Int) -> Bool {
  @applied_by(replica, t) < @written(t - age)
}

// The job pauses just when an unmarked replica is further behind than the plan allows.
pub proof fn Case.pauses_for_unmarked(self, t: Int) {
  claim @must_pause(t) == any r in 0..@replicas() {
    not @scenario.replicas[r].ignore_lag and @is_behind(r, t, @plan.pause_above)
  }

  @unmarked_is_least(t)
}

// The peak of lag passes a limit just when an unmarked replica ever lacked log that was that old.
pub proof fn Case.peak_lag_is_true(self, end: Int, limit: Int) {
  require end >= 0, limit >= 0
  decreases end
  claim (@peak_lag(end) > limit) == any t in 0..=end {
    any r in 0..@replicas() {
      not @scenario.replicas[r].ignore_lag and @is_behind(r, t, limit)
    }
  }

  @unmarked_is_least(end)
  @lag_is_over(end, limit)
  if end > 0 { @peak_lag_is_true(end - 1, limit) }
}

// With no mark, lag goes by the slowest of all the replicas.
pub proof fn Case.counts_every_replica(self, t: Int) {
  require every replica in @scenario.replicas { not replica.ignore_lag }
  claim @applied_unmarked(t) == @applied(t)

  @applied_is_least(t)
  @unmarked_is_least(t)
}

// Whether another night is this one, apart from the marked replicas' speeds and their backlog.
pub spec fn Case.differs_only_in_marked(self, other: Case) -> Bool {
  (ours, theirs) = (@scenario, other.scenario)
  other == Case { ..self, scenario: theirs }
    and theirs == Scenario { ..ours, replicas: theirs.replicas, backlog: theirs.backlog }
    and theirs.backlog == Backlog { ..ours.backlog, marked_bytes: theirs.backlog.marked_bytes }
    and theirs.replicas.size == ours.replicas.size
    and every r in 0..ours.replicas.size {
      theirs.replicas[r] == ours.replicas[r]
        or (theirs.replicas[r].ignore_lag and ours.replicas[r].ignore_lag)
    }
}

// A marked replica's speed and backlog never change a night's finish or lag, or if it goes well.
pub proof fn Case.ignores_marked(self, other: Case) {
  require @unit == 1, @differs_only_in_marked(other)
  claim other.finish() == @finish() and other.goes_well() == @goes_well()
  claim night_lag(other.scenario, @plan, @night) == night_lag(@scenario, @plan, @night)

  @figures_ignore_marked(other, @scenario.longest_watch)
  @figures_ignore_marked(other, @watch_end(:lag))

  // The two watches may end at different times, but the job is over by then.
  @figures_ignore_marked(other, @deadline())
  @job_is_over(@deadline(), @end())
  other.job_is_over(@deadline(), other.end())
}
