// How a plain run's state stands for the model's.
part of plain

pub spec fn Run.case(self) -> Case { Case { scenario: @scenario, plan: @plan, night: @night } }

// The servers' speeds are those that the changes before `next_change` leave.
spec fn Run.has_weather(self) -> Bool {
  @next_change <= @night.changes.size
    and (every i in 0..@next_change { @night.changes[i].at <= @now })
    and @is_primary_slow == is_slow(@night.changes[..@next_change], :primary, max_second)
    and every r in 0..@followers.size {
      @followers[r].is_slow == is_slow(@night.changes[..@next_change], :replica(r), max_second)
    }
}

spec fn Run.has_job(self, t: Int) -> Bool {
  case = @case()
  @progress.finished == case.rows(t)
    and (case.is_done(t) or t >= case.deadline() or @phase == case.turned(t) % one_cycle)
    and (@finished_at is not none) == case.is_done(t)
    and if @finished_at is some(at) { at == case.busy_until(t) }
}

spec fn has_written(case: Case, written: [Int]) -> Bool {
  every at in 0..written.size { written[at] == case.written(at - case.scenario.backlog.lag) }
}

// Everything in the run is as the model has it.
pub spec fn Run.is_true(self) -> Bool {
  case = @case()
  @has_weather()
    and @has_job(@now)
    and @followers.size == case.replicas()
    and (every r in 0..@followers.size { @followers[r].applied == case.applied_by(r, @now) })
    and @written.size == @scenario.backlog.lag + @now + 1
    and has_written(case, @written)
    and @lag == case.lag(@now)
    and @peak_lag == case.peak_lag(case.watched_until(:lag, @now))
    and @peak_log == case.peak_log(@now)
    and @has_disk_cleared == case.has_cleared(:disk, @now)
    and @has_lag_cleared == case.has_cleared(:lag, @now)
}

// What one second does to the job, in the terms that the plain run uses.
proof fn job_goes_on(case: Case, t: Int) {
  require t >= 0, case.unit == 1

  done = case.batches(t)
  more = case.batches(t + 1) - done
  size = case.plan.batch.rows
  remaining = case.scenario.table_rows - case.rows(t)
  claim case.is_done(t) == (remaining == 0)
  claim case.is_done(t + 1) == (case.rows(t + 1) == case.scenario.table_rows)
  claim if case.is_done(t) or t >= case.deadline() { more == 0 }
  claim remaining.ceil_div(size) == case.batches_needed() - done
  claim case.rows(t + 1) == case.rows(t) + min(more * size, remaining)
  claim case.job_log(t + 1) == case.job_log(t) + more * case.plan.batch.log
  claim case.busy_until(t + 1) == if case.is_done(t) { case.busy_until(t) } else { t + 1 }
}
