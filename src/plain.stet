// The plain run: one night, one second at a time. It's src/model.stet in a form that runs.
import ./model { Case, is_rehearsal }
import ./nights { Change, Night, Server, is_slow, weather_is_settled }
import ./outcome { Outcome, Progress, Rehearsal }
import ./plans { Plan, one_cycle }
import ./scenario { Lag, Scenario, Second, max_second }

part proofs/plain

type Follower { applied: Int, is_slow: Bool = false }

pub type Run {
  scenario: read Scenario,
  plan: Plan,
  night: read Night,
  pub readonly progress: Progress,
  now: Second = 0,
  next_change: Size = 0,
  is_primary_slow: Bool = false,
  followers: List<Follower>,
  phase: Int = 0,      // how much of the current cycle is done, which is 0 between cycles
  written: List<Int>,  // all the log so far, at each second from the backlog's start up to now
  lag: Lag,
  peak_lag: Lag,
  peak_log: Int = 0,
  finished_at: Second? = none,

  // Whether each watch's backlog has cleared, at any time since the job stopped.
  has_disk_cleared: Bool = false,
  has_lag_cleared: Bool = false,
}
  claim @progress.finished + @progress.remaining == @scenario.table_rows

pub fn Run.new(scenario: Scenario, plan: Plan, night: Night) -> Run {
  claim result.case() == Case { scenario, plan, night } and result.now == 0 and result.is_true()

  proof Case { scenario, plan, night }.opens_at_rest()
  backlog = scenario.backlog
  Run {
    scenario,
    plan,
    night,
    progress: Progress.new(scenario.table_rows),
    followers: scenario.replicas.map(replica => Follower {
      applied: backlog.applied_by(replica.ignore_lag),
    }),
    written: List.filled_by(backlog.lag + 1, at => backlog.written_by(at - backlog.lag)),
    lag: backlog.lag,
    peak_lag: backlog.lag,
  }
}

fn Run.apply_changes(edit self) {
  proved require @has_weather()
  claim @has_weather() and @case() == old @case()
  claim @followers.size == old @followers.size
  claim every r in 0..@followers.size { @followers[r].applied == (old @followers)[r].applied }
  claim @is_primary_slow == is_slow(@night.changes, :primary, @now)
  claim every r in 0..@followers.size {
    @followers[r].is_slow == is_slow(@night.changes, :replica(r), @now)
  }

  while @night.changes.get(@next_change) is some(change) and change.at <= @now {
    match change.server {
      :primary => @is_primary_slow = change.is_slow
      :replica(index) => @followers[index].is_slow = change.is_slow
    }

    @next_change += 1
  }

  proof weather_is_settled(@night, @next_change, @now)
}

// Returns the number of cycles that end in this second. A pause doesn't interrupt a cycle, but it
// keeps the next one from starting.
fn Run.turn_cycles(edit self) -> Int {
  spec case = old @case()
  spec t = old @now
  proved require @phase == case.turned(t) % one_cycle and @lag == case.lag(t)
  proved require @is_primary_slow == is_slow(@night.changes, :primary, t)
  claim @phase == case.turned(t + 1) % one_cycle
  claim result == case.turned(t + 1) / one_cycle - case.turned(t) / one_cycle

  proof case.lag_is_over(t, @plan.pause_above)
  proof unfold case.turned(t + 1)
  must_pause = @lag > @plan.pause_above
  if must_pause and @phase == 0 { return 0 }

  @phase += @plan.pace(if @is_primary_slow { @scenario.primary_slowdowns.speed } else { 100 })
  ended = @phase / one_cycle
  if must_pause and ended > 0 {
    @phase = 0
    return 1
  }

  @phase %= one_cycle
  ended
}

// Returns the log that the job writes in this second. A short last batch costs as much as any.
fn Run.work(edit self) -> Int {
  spec case = old @case()
  spec t = old @now
  proved require @has_job(t) and @lag == case.lag(t)
  proved require @is_primary_slow == is_slow(@night.changes, :primary, t)
  claim @has_job(t + 1) and result == case.job_log(t + 1) - case.job_log(t)

  proof job_goes_on(case, t)
  if @progress.remaining == 0 or @now >= @scenario.window.deadline() { return 0 }

  batches = min(@turn_cycles(), @progress.remaining.ceil_div(@plan.batch.rows))
  prove batches == case.batches(t + 1) - case.batches(t)
  @progress.rewrite(batches * @plan.batch.rows)
  if @progress.remaining == 0 { @finished_at = @now + 1 }
  batches * @plan.batch.log
}

fn Run.applied_everywhere(self) -> Int {
  claim every follower in @followers { result <= follower.applied }
  claim any follower in @followers { result == follower.applied }

  @followers.min_by(follower => follower.applied)?.applied else panic("there's always a replica")
}

fn Run.applied_unmarked(self) -> Int {
  spec case = @case()
  proved require @followers.size == case.replicas() and @written.last() == case.written(@now)
  proved require every r in 0..@followers.size { @followers[r].applied == case.applied_by(r, @now) }
  claim result == case.applied_unmarked(@now)

  var least = @written[@written.size - 1]
  for index, replica in @scenario.replicas {
    invariant least == case.applied_unmarked_first(index, @now)

    if not replica.ignore_lag { least = min(least, @followers[index].applied) }
  }

  least
}

// The age of the oldest change that isn't `applied`, which is known to be at most `most`.
fn lag_within(most: Lag, written: [Int], applied: Int, case: ProofOnly<Case>) -> Lag {
  spec end = written.size - 1 - case.scenario.backlog.lag
  proved require end >= 0 and has_written(case, written)
  proved require applied == case.applied_unmarked(end) and case.lag(end) <= most < written.size
  claim result == case.lag(end)

  var lag = most
  while lag > 0 and written[written.size - lag] <= applied { lag -= 1 }

  proof case.lag_is_over(end, max(lag - 1, 0))
  lag
}

fn Run.tick(edit self) {
  spec case = old @case()
  spec t = old @now
  proved require @is_true()
  claim @is_true() and @case() == case and @now == t + 1

  @apply_changes()
  job_log = @work()
  total = @written[@written.size - 1] + job_log + @scenario.traffic_at(@now)
  @written.push(total)
  @now += 1
  prove total == case.written(t + 1)

  proof case.applied_is_least(t)
  proof case.applied_is_least(t + 1)

  // A second's log takes up space before any of it is applied.
  @peak_log = max(@peak_log, total - @applied_everywhere())
  prove @peak_log == case.peak_log(t + 1)
  for index, replica in @scenario.replicas {
    invariant @followers.size == case.replicas() and @has_weather()
    invariant every r in 0..@followers.size {
      @followers[r].applied == case.applied_by(r, if r < index { t + 1 } else { t })
        and @followers[r].is_slow == is_slow(@night.changes, :replica(r), t)
    }

    edit follower = @followers[index]
    follower.applied = min(follower.applied + replica.speed(follower.is_slow), total)
  }

  proof case.lag_grows_slowly(t)
  proof case.lag_is_over(t, 0)
  proof case.clears_once(:lag, t, t)
  proof case.clears_in_a_second(:disk, t)
  proof case.clears_in_a_second(:lag, t)
  unmarked = @applied_unmarked()
  @lag = lag_within(@lag + 1, @written, unmarked, proof_only(case))
  if @now <= @scenario.horizon() or not @has_lag_cleared { @peak_lag = max(@peak_lag, @lag) }

  proof case.done_means_every_row(t + 1)
  has_stopped = @progress.remaining == 0 or @now >= @scenario.window.deadline()
  if has_stopped and @applied_everywhere() == total { @has_disk_cleared = true }
  if has_stopped and unmarked == total { @has_lag_cleared = true }
}

pub fn Run.advance_to(edit self, moment: Second) {
  proved require @is_true()
  claim @is_true() and @case() == old @case() and @now == max(old @now, moment)
  claim @progress.finished == @case().rows(@now)

  while @now < moment { @tick() }
}

fn Run.finish(edit self) {
  proved require @is_true() and @now == 0
  claim @is_true() and @case() == old @case() and @now == @case().end()
  claim @peak_lag == @case().peak_lag(@case().watch_end(:lag))

  @advance_to(@scenario.horizon())
  while not @has_disk_cleared and @now < @scenario.longest_watch {
    proof @case().clears_once(:disk, @now, @scenario.longest_watch)
    @tick()
  }

  proof @case().clears_once(:disk, min(@now, @scenario.longest_watch), @scenario.longest_watch)
  proof @case().lag_clears_first(@scenario.longest_watch)
  proof @case()
    .clears_once(:lag, min(@now, @scenario.longest_watch), max(@now, @scenario.longest_watch))
}

pub fn rehearse(scenario: Scenario, plan: Plan, nights: [Night]) -> Rehearsal {
  require nights.all(night => night.fits(scenario))
  claim every outcome in result.outcomes {
    outcome.progress.finished + outcome.progress.remaining == scenario.table_rows
  }

  claim is_rehearsal(result, scenario, plan, nights, 0, 0)

  var outcomes = List<Outcome>(), peak_lag: Lag = 0
  for done, night in nights {
    // The figures so far are the model's, for the nights so far.
    invariant is_rehearsal(Rehearsal { outcomes, peak_lag }, scenario, plan, nights[..done], 0, 0)

    var run = Run.new(scenario, plan, night)
    run.finish()
    peak_lag = max(peak_lag, run.peak_lag)
    outcomes.push(Outcome {
      progress: run.progress,
      finished_at: run.finished_at,
      peak_log: run.peak_log,
      was_too_far_behind: run.peak_lag > scenario.max_lag,
      watched_until: run.now,
      has_cleared: run.has_disk_cleared,
    })
  }

  Rehearsal { outcomes, peak_lag }
}
