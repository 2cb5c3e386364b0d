// The plain run: one night, one second at a time. It defines what a rehearsal means.
import ./nights { Night }
import ./outcome { Outcome, Progress, Rehearsal }
import ./plans { Plan, one_cycle }
import ./scenario { Scenario, Second }

type Follower { applied: Int = 0, is_slow: Bool = false }

pub type Run {
  scenario: read Scenario,
  plan: Plan,
  night: read Night,
  pub readonly progress: Progress,
  now: Second = 0,
  next_change: Size = 0,
  is_primary_slow: Bool = false,
  followers: List<Follower>,
  phase: Int = 0,            // how much of the current cycle is done, which is 0 between cycles
  written: List<Int> = [0],  // all the log so far, at each second up to now
  lag: Second = 0,
  peak_lag: Second = 0,
  peak_log: Int = 0,
  finished_at: Second? = none,
}
  claim @progress.finished + @progress.remaining == @scenario.table_rows

pub fn Run.new(scenario: Scenario, plan: Plan, night: Night) -> Run {
  Run {
    scenario,
    plan,
    night,
    progress: Progress.new(scenario.table_rows),
    followers: List.filled(scenario.replicas.size, Follower {}),
  }
}

fn Run.apply_changes(edit self) {
  while @night.changes.get(@next_change) is some(change) and change.at <= @now {
    match change.server {
      :primary => @is_primary_slow = change.is_slow
      :replica(index) => @followers[index].is_slow = change.is_slow
    }

    @next_change += 1
  }
}

// Returns the number of cycles that end in this second. A pause doesn't interrupt a cycle, but it
// keeps the next one from starting.
fn Run.turn_cycles(edit self) -> Int {
  must_pause = @lag > @plan.pause_above
  if must_pause and @phase == 0 { return 0 }

  @phase += @plan.pace(if @is_primary_slow { @scenario.primary_slowdowns.speed } else { 100 })
  ended = @phase / one_cycle
  if must_pause and ended > 0 {
    @phase = 0
    return 1
  }

  @phase %= one_cycle
  ended
}

// Returns the log that the job writes in this second. A short last batch costs as much as any.
fn Run.work(edit self) -> Int {
  if @progress.remaining == 0 or @now >= @scenario.window.deadline() { return 0 }

  batches = min(@turn_cycles(), @progress.remaining.ceil_div(@plan.batch.rows))
  @progress.rewrite(batches * @plan.batch.rows)
  if @progress.remaining == 0 { @finished_at = @now + 1 }
  batches * @plan.batch.log
}

fn Run.applied_everywhere(self) -> Int {
  @followers.min_by(follower => follower.applied)?.applied else panic("there's always a replica")
}

fn Run.tick(edit self) {
  @apply_changes()
  job_log = @work()
  total = @written[@now] + job_log + @scenario.traffic_at(@now)
  @written.push(total)
  @now += 1

  // A second's log takes up space before any of it is applied.
  @peak_log = max(@peak_log, total - @applied_everywhere())
  for index, replica in @scenario.replicas {
    edit follower = @followers[index]
    follower.applied = min(follower.applied + replica.speed(follower.is_slow), total)
  }

  // The lag is the age of the oldest change that some replica lacks.
  applied = @applied_everywhere()
  @lag += 1
  while @lag > 0 and @written[@now - @lag + 1] <= applied { @lag -= 1 }
  @peak_lag = max(@peak_lag, @lag)
}

pub fn Run.advance_to(edit self, moment: Second) {
  while @now < moment { @tick() }
}

pub fn rehearse(scenario: Scenario, plan: Plan, nights: [Night]) -> Rehearsal {
  require nights.all(night => night.fits(scenario))
  claim every outcome in result.outcomes {
    outcome.progress.finished + outcome.progress.remaining == scenario.table_rows
  }

  var outcomes = List<Outcome>(), peak_lag: Second = 0
  for night in nights {
    var run = Run.new(scenario, plan, night)
    run.advance_to(scenario.horizon())
    peak_lag = max(peak_lag, run.peak_lag)
    outcomes.push(Outcome {
      progress: run.progress,
      finished_at: run.finished_at,
      peak_log: run.peak_log,
      was_too_far_behind: run.peak_lag > scenario.max_lag,
    })
  }

  Rehearsal { outcomes, peak_lag }
}
