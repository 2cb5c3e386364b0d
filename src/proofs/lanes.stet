// Why each stretch that a trial runs is one that the kernel is proved for.
part of lanes

spec fn Trial.lane(self, k: Int) -> Case { @lanes.setting.lane(k) }

// The trial is of these, and its numbers are right, whatever the time.
spec fn Trial.is_of(self, scenario: Scenario, plan: Plan, group: Group) -> Bool {
  @scenario == scenario and @plan == plan and identical(@group, group)
}

spec fn is_sized<W: Word>(setting: Setting, job_log: Int, job_rate: Int, ceiling: Int) -> Bool {
  opaque

  claim if result {
    job_rate >= 1 and setting.batch_log() >= 1 and setting.headroom >= 0
  }

  claim if result { ceiling == W.most - setting.batch_log() - setting.headroom }

  batches = setting.scenario.table_rows.ceil_div(setting.plan.batch.rows)
  is_common_unit(setting.unit, setting.scenario, setting.plan)
    and setting.batch_log() >= 1
    and job_log == min(batches, 1000 * setting.deadline() + 1) * setting.batch_log()
    and job_rate >= 1
    and job_rate * one_cycle >= setting.plan.pace(100) * setting.batch_log()
    and setting.headroom >= 0
    and ceiling == W.most - setting.batch_log() - setting.headroom
}

spec fn has_log_left(setting: Setting, t: Int, job_log: Int, log_left: Row<Int>) -> Bool {
  every k in 0..width { log_left[k] == job_log - setting.lane(k).job_log(t) }
}

// The history reaches back to any log that's waiting, or else won't have to grow.
spec fn Trial.has_reach(self) -> Bool {
  size = @lanes.history.size
  @lanes.peak_lag < size
    and (@rules.watches_lag or is_long_enough(size, @rules.pause_above, @lanes.peak_lag))
}

spec fn is_long_enough(size: Int, pause_above: Int, peak_lag: Int) -> Bool {
  size > max(pause_above, peak_lag + 2 * careful_stretch)
}

spec fn Trial.is_true(self) -> Bool {
  setting = @lanes.setting
  @is_of(setting.scenario, setting.plan, setting.group)
    and @unit == setting.unit
    and is_sized<W>(setting, @job_log, @job_rate, @ceiling)
    and @lanes.is_true(@rules)
    and @lanes.now <= max_second
    and has_log_left(setting, @lanes.now, @job_log, @log_left)
    and @has_reach()
}

proof fn one_second_fits<W: Word>(setting: Setting, job_log: Int, job_rate: Int, ceiling: Int) {
  require is_sized<W>(setting, job_log, job_rate, ceiling), job_rate <= ceiling
  claim setting.fits<W>()

  prove every k in 0..width {
    every t: Size { setting.lane(k).cycle_log(t) <= W.most }
  } by {
    setting.lane(k).cycles_write_at_most(job_rate, t, t + 1)
  }
}

// A lane's count of the log that's left agrees with the model's job, though its total may be lower.
proof fn counts_job<W: Word>(
  setting: Setting,
  job_log: Int,
  job_rate: Int,
  ceiling: Int,
  k: Int,
  t: Int,
) {
  require is_sized<W>(setting, job_log, job_rate, ceiling)

  case = setting.lane(k)
  claim case.is_exact() and case.batch_log() == setting.batch_log()
  claim case.job_log(t) <= job_log <= case.whole_job()
  claim (case.job_log(t) == job_log) == case.is_done(t)
  claim case.job_log(t) / setting.batch_log() == case.batches(t)

  case.commits_at_most(t)
}

// What a stretch can write in one lane.
proof fn bounds_stretch<W: Word>(
  setting: Setting,
  job_log: Int,
  job_rate: Int,
  ceiling: Int,
  traffic: Int,
  k: Int,
  from: Int,
  to: Int,
) {
  require is_sized<W>(setting, job_log, job_rate, ceiling), 0 <= from <= to <= max_second
  require every t in from..to { setting.scenario.traffic_at(t) / setting.unit == traffic }

  case = setting.lane(k)
  job = case.job_log(to) - case.job_log(from)
  claim every t in from..to { case.traffic(t) == traffic }
  claim 0 <= job < (to - from) * job_rate + setting.batch_log()
  claim case.written(to) == case.written(from) + job + (to - from) * traffic
  claim case.job_log(to) <= job_log <= case.whole_job()
  claim (case.job_log(to) == job_log) == case.is_done(to)
  claim if case.is_done(to) { job_log == case.whole_job() }
  claim if from >= setting.deadline() { job == 0 }

  counts_job<W>(setting, job_log, job_rate, ceiling, k, to)
  case.steady_traffic(traffic, from, to)
  case.job_writes_at_most(job_rate, from, to)
  case.writes_forward(from, to)
}

spec fn Trial.has_allowances(self, safe: Int) -> Bool {
  is_early = @lanes.now < @lanes.setting.deadline()
  safe >= 0 and (is_early or safe == 0) and every k in 0..width {
    @lanes.allowance[k].as_int() == (if is_early { min(@log_left[k], W.most) } else { 0 })
      and (safe == 0 or safe * @job_rate + @lanes.setting.batch_log() < @log_left[k])
  }
}

spec fn Trial.has_room_for(self, log: Int) -> Bool {
  every k in 0..width { @lanes.written[k].as_int() + log <= @ceiling }
}

proof fn Trial.prepares(self, stretch: Stretch<W>, safe: Int) {
  (now, setting) = (@lanes.now, @lanes.setting)
  seconds = stretch.to - now
  traffic = stretch.traffic.as_int()

  require @is_true(), @has_allowances(safe), @has_room_for(seconds * (@job_rate + traffic))
  require now < stretch.to <= max_second, stretch.may_stop == (seconds > safe)
  require now >= setting.deadline() or stretch.to <= setting.deadline()
  require stretch.is_overtime == (now >= setting.scenario.horizon())
  require stretch.is_overtime or stretch.to <= setting.scenario.horizon()
  require every t in now..stretch.to { setting.scenario.traffic_at(t) / setting.unit == traffic }

  claim stretch.suits(@lanes.view(), now) and stretch.allows(setting, now, @lanes.allowance)
  claim every k in 0..width {
    case = @lane(k)
    case.written(stretch.to) - case.written(now)
      == case.job_log(stretch.to) - case.job_log(now) + seconds * traffic
  }

  scaling_keeps_order(seconds, safe, @job_rate)
  prove every k in 0..width {
    case = @lane(k)
    job = case.job_log(stretch.to) - case.job_log(now)
    case.written(stretch.to) - @lanes.view().base(k) + setting.headroom <= W.most
      and case.written(stretch.to) - case.written(now) == job + seconds * traffic
      and job <= @lanes.allowance[k].as_int()
      and job < W.most
      and (stretch.may_stop or job < @log_left[k])
      and (job < @log_left[k] or @log_left[k] == case.whole_job() - case.job_log(now))
      and @log_left[k] <= case.whole_job() - case.job_log(now)
      and (stretch.may_stop or not case.is_done(stretch.to))
      and every t in now..stretch.to { case.traffic(t) == traffic }
  } by {
    bounds_stretch<W>(setting, @job_log, @job_rate, @ceiling, traffic, k, now, stretch.to)
  }
}

spec fn Trial.in_bytes(self, k: Int) -> Case { lane_of(@scenario, @plan, @group, k) }

proof fn Trial.reads_lane(self, k: Int) {
  require @is_true(), 0 <= k < width

  (case, now) = (@in_bytes(k), @lanes.now)
  claim (@job_log - @log_left[k]) / @lanes.setting.batch_log() == case.batches(now)
  claim (@log_left[k] == 0) == case.is_done(now) and @log_left[k] >= 0
  claim @lane(k).in_bytes() == case and @lane(k).scales(now) and @lane(k).is_exact()

  counts_job<W>(@lanes.setting, @job_log, @job_rate, @ceiling, k, now)
  @lane(k).figures_scale(now)
}

proof fn Trial.reads_watch(self, k: Int) {
  require @is_true(), @rules.watches_lag, 0 <= k < width

  case = @in_bytes(k)
  (seen, lag_seen) = (case.watched_until(:disk, @lanes.now), case.watched_until(:lag, @lanes.now))
  claim is_clearing(case, :disk, @lanes.now, @lanes.cleared_at.disk[k].as_int())
  claim @lanes.counted.log[k].as_int() * @unit == case.peak_log(seen)
  claim @lanes.setting.counted_lag(k, @lanes.now) == case.peak_lag(lag_seen)
  claim case.peak_lag(lag_seen) <= @lanes.counted.lag
  claim (@lanes.counted.overdue[k] != 0) == (case.peak_lag(lag_seen) > @scenario.max_lag)

  @reads_lane(k)
  prove @lane(k).watched_until(:disk, @lanes.now) == seen
  @lane(k).figures_scale(seen)
  @lane(k).figures_scale(lag_seen)
  unfold @lanes.setting.has_counted(@lanes.now, @lanes.counted)
}

spec fn Trial.is_all_quiet(self) -> Bool {
  every k in 0..width { is_quiet_at(@in_bytes(k), @lanes.now) }
}

// Nothing after `now` would change what's reported, if it has this much lag and log anyway.
spec fn is_settled_at(case: Case, now: Int, lag: Int, known_log: Int) -> Bool {
  (seen, lag_seen, end) =
    (case.watched_until(:disk, now), case.watched_until(:lag, now), case.end())
  end == max(case.scenario.horizon(), case.clearing_until(:disk, now))
    and case.has_cleared(:disk, end) == case.has_cleared(:disk, now)
    and case.batches(end) == case.batches(now)
    and (not case.is_done(now) or case.busy_until(end) == case.busy_until(now))
    and case.peak_lag(lag_seen)
      <= case.peak_lag(case.watch_end(:lag))
      <= max(case.peak_lag(lag_seen), lag)
    and max(case.peak_log(end), known_log) == max(case.peak_log(seen), known_log)
}

spec fn Trial.is_settled(self, known_log: Int) -> Bool {
  every k in 0..width {
    is_settled_at(@in_bytes(k), @lanes.now, min(@lanes.counted.lag, @scenario.max_lag), known_log)
  }
}

// A night is over once its backlog has cleared, or has been waited for as long as any is.
proof fn Trial.ends_watch(self, known_log: Int) {
  (now, horizon) = (@lanes.now, @scenario.horizon())

  require @is_true(), @rules.watches_lag, horizon <= now <= max(horizon, @scenario.longest_watch)
  require now >= @scenario.longest_watch or every k in 0..width { @lanes.cleared_at.disk[k] != 0 }

  claim every k in 0..width {
    is_settled_at(@in_bytes(k), now, min(@lanes.counted.lag, @scenario.max_lag), known_log)
  } by {
    case = @in_bytes(k)
    @reads_watch(k)
    case.clears_once(:disk, min(now, @scenario.longest_watch), max(now, @scenario.longest_watch))
    case.job_is_over(case.end(), now)
    case.clears_once(:disk, case.end(), now)
    case.lag_clears_first(now)
    case.clears_once(:lag, min(now, @scenario.longest_watch), max(now, @scenario.longest_watch))
  }
}

proof fn Trial.has_worst_lag(self, known_log: Int) {
  require @is_true(), @rules.watches_lag, @is_settled(known_log)

  worst = worst_lag(@scenario, @plan, @group.nights())
  claim @lanes.counted.lag == max(worst, @lanes.setting.known_lag)

  prove every k in 0..width {
    case = @in_bytes(k)
    @lanes.setting.counted_lag(k, @lanes.now)
      <= case.peak_lag(case.watch_end(:lag))
      <= @lanes.counted.lag
  } by {
    @reads_watch(k)
  }

  prove every k in 0..width { @in_bytes(k).peak_lag(@in_bytes(k).watch_end(:lag)) <= worst }

  prove every i in 0..@group.size {
    night_lag(@scenario, @plan, @group.nights()[i]) <= @lanes.counted.lag
  }

  unfold @lanes.setting.has_counted(@lanes.now, @lanes.counted)
}
