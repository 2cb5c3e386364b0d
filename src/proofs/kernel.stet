// How the lanes' rows stand for the model's numbers, and why each step keeps that so.
part of kernel

// What the lanes are rehearsing. No replica applies more than `headroom` in a second.
pub spec data Setting {
  scenario: Scenario,
  plan: Plan,
  group: Group,
  unit: Unit,
  known_lag: Int,
  headroom: Int,
}

pub spec fn Setting.lane(self, k: Int) -> Case {
  opaque

  claim result.scenario == @scenario and result.plan == @plan and result.unit == @unit

  Case { scenario: @scenario, plan: @plan, night: @group.night(k), unit: @unit }
}

pub spec fn Setting.batch_log(self) -> Int { @plan.batch.log / @unit }

pub spec fn Setting.deadline(self) -> Int { @scenario.window.length - @scenario.window.rollback }

// The same, with the second from whose applied log each lane counts.
pub spec data View { setting: Setting, origin: Int }

pub spec fn View.base(self, k: Int) -> Int { @setting.lane(k).applied(@origin) }

pub spec fn Lanes.view(self) -> View { View { setting: @setting, origin: @origin } }

// ---- Rows

pub spec fn View.has_written<W: Word>(self, t: Int, row: Row<W>) -> Bool {
  every k in 0..width { row[k].as_int() + @base(k) == @setting.lane(k).written(t) }
}

pub spec fn View.has_applied<W: Word>(self, t: Int, row: Row<W>) -> Bool {
  every k in 0..width { row[k].as_int() + @base(k) == @setting.lane(k).applied(t) }
}

spec fn View.has_applied_by<W: Word>(self, r: Int, t: Int, row: Row<W>) -> Bool {
  every k in 0..width {
    row[k].as_int() + @base(k) == @setting.lane(k).applied_by(r, t)
  }
}

spec fn View.has_reach_of_first<W: Word>(self, count: Int, t: Int, row: Row<W>) -> Bool {
  every k in 0..width {
    case = @setting.lane(k)
    min(row[k].as_int() + @base(k), case.written(t)) == case.applied_by_first(count, t)
  }
}

spec fn View.has_reach<W: Word>(self, t: Int, row: Row<W>) -> Bool {
  every k in 0..width {
    case = @setting.lane(k)
    min(row[k].as_int() + @base(k), case.written(t)) == case.applied(t)
  }
}

spec fn View.has_unmarked_reach<W: Word>(self, t: Int, row: Row<W>) -> Bool {
  every k in 0..width {
    case = @setting.lane(k)
    min(row[k].as_int() + @base(k), case.written(t)) == case.applied_unmarked(t)
  }
}

spec fn View.has_first_unmarked<W: Word>(self, count: Int, t: Int, row: Row<W>) -> Bool {
  every k in 0..width {
    row[k].as_int() + @base(k) == @setting.lane(k).applied_unmarked_first(count, t)
  }
}

// These are the scenario's marks, and it has none unless `has_marks`.
pub spec fn Setting.has_marks(self, marks: [Bool], has_marks: Bool) -> Bool {
  marks.size == @scenario.replicas.size and every r in 0..marks.size {
    marks[r] == @scenario.replicas[r].ignore_lag and (has_marks or not marks[r])
  }
}

// The log at `t` fits in a word, even with a replica's speed on top.
pub spec fn View.has_room<W: Word>(self, t: Int) -> Bool {
  @setting.headroom >= 0 and every k in 0..width {
    @setting.lane(k).written(t) - @base(k) + @setting.headroom <= W.most
  }
}

spec fn Setting.has_phase<W: Word>(self, t: Int, row: Row<W>) -> Bool {
  every k in 0..width { row[k].as_int() == @lane(k).phase(t) }
}

pub spec fn Setting.has_peak_log<W: Word>(self, t: Int, row: Row<W>) -> Bool {
  every k in 0..width { row[k].as_int() == @lane(k).peak_log(t) }
}

spec fn Setting.has_speed<W: Word>(self, r: Int, t: Int, row: Row<W>) -> Bool {
  every k in 0..width {
    row[k].as_int() == @lane(k).speed(r, t) and row[k].as_int() <= @headroom
  }
}

pub spec fn Setting.has_finishes<W: Word>(self, t: Int, row: Row<W>) -> Bool {
  every k in 0..width {
    if @lane(k).is_done(t) { row[k].as_int() == @lane(k).busy_until(t) }
  }
}

pub spec fn Setting.has_peak_lag(self, t: Int, peak: Int) -> Bool {
  peak >= @known_lag
    and (every k in 0..width { @lane(k).peak_lag(t) <= peak })
    and (peak == @known_lag or any k in 0..width { @lane(k).peak_lag(t) == peak })
}

pub spec fn Setting.has_overdue<W: Word>(self, t: Int, row: Row<W>) -> Bool {
  every k in 0..width { (row[k] != 0) == (@lane(k).peak_lag(t) > @scenario.max_lag) }
}

pub spec fn Lanes.has_lag(self, t: Int) -> Bool {
  @setting.has_peak_lag(t, @peak_lag) and @setting.has_overdue(t, @overdue)
}

proof fn View.moves_forward(self, t: Int) {
  require @origin <= t
  claim every k in 0..width {
    case = @setting.lane(k)
    @base(k) <= case.applied(t) <= case.applied_unmarked(t)
      and case.written(t) <= case.written(t + 1)
  } by {
    @setting.lane(k).unmarked_is_least(t)
    @setting.lane(k).applies_forward(@origin, t)
    @setting.lane(k).writes_forward(t, t + 1)
  }
}

proof fn applies(case: Case, r: Int, origin: Int, t: Int) {
  require 0 <= origin <= t, 0 <= r < case.replicas()
  claim case.applied(origin) <= case.applied_by(r, t) <= case.written(t + 1)
  claim case.applied_by(r, t + 1)
    == min(case.applied_by(r, t) + case.speed(r, t), case.written(t + 1))
  claim case.applied_by_first(r + 1, t + 1)
    == min(case.applied_by_first(r, t + 1), case.applied_by(r, t + 1))
  claim case.applied_by_first(0, t + 1) == case.written(t + 1)

  case.writes_forward(t, t + 1)
  case.applied_is_least(t)
}

proof fn rebases_replica<W: Word>(view: View, r: Int, t: Int, row: Row<W>, base: Row<W>) {
  require view.has_applied_by(r, t, row), view.has_applied(t, base)
  require 0 <= r < view.setting.scenario.replicas.size
  claim every k in 0..width { base[k] <= row[k] } by { view.setting.lane(k).applied_is_least(t) }
}

// ---- The history

pub spec fn is_ring_size(size: Int) -> Bool {
  opaque

  claim if result { 1 <= size <= 1 << 48 }

  1 <= size <= 1 << 48 and size & (size - 1) == 0
}

pub spec fn row_at<W: Word>(history: [Row<W>], second: Int) -> Row<W> {
  opaque

  history.get(second & (history.size - 1)) else zeros<W>()
}

pub spec fn is_near(second: Int) -> Bool { -(1 << 60) <= second <= 1 << 60 }

proof fn slots_differ(size: Int, a: Int, b: Int) {
  require is_ring_size(size), is_near(a), is_near(b), a < b < a + size
  claim a & (size - 1) != b & (size - 1)
}

pub proof fn has_slot<W: Word>(history: [Row<W>], second: Int) {
  require is_ring_size(history.size), is_near(second)
  claim 0 <= second & (history.size - 1) < history.size
  claim row_at(history, second) == history[second & (history.size - 1)]
}

// Writing one second's row leaves those of the other seconds that the ring has room for.
pub proof fn writes_slot<W: Word>(history: [Row<W>], second: Int, row: Row<W>) {
  require is_ring_size(history.size), -(1 << 58) <= second <= 1 << 58

  slot = second & (history.size - 1)
  claim 0 <= slot < history.size
  claim every other in second + 1 - history.size..second + history.size {
    row_at(history.with_item_at(slot, row), other)
      == if other == second { row } else { row_at(history, other) }
  } by {
    if other != second {
      slots_differ(history.size, min(other, second), max(other, second))
    }
  }
}

// A row gives what was written by `second`, as far as an unmarked replica still lacks that at `t`.
pub spec fn View.recalls<W: Word>(self, t: Int, second: Int, row: Row<W>) -> Bool {
  every k in 0..width {
    case = @setting.lane(k)
    applied = case.applied_unmarked(t)
    max(row[k].as_int() + @base(k), applied) == max(case.written(second), applied)
  }
}

pub spec fn is_zero<W: Word>(row: Row<W>) -> Bool {
  every k in 0..width { row[k] == 0 }
}

pub spec fn View.has_history<W: Word>(self, t: Int, history: [Row<W>], zeroed_until: Int) -> Bool {
  opaque

  claim if result { is_ring_size(history.size) and 0 <= t <= 1 << 56 }

  is_ring_size(history.size)
    and 0 <= t <= 1 << 56
    and zeroed_until <= t + 1
    and every second in t + 1 - history.size..t + 1 {
      @recalls(t, second, row_at(history, second))
        and (second >= zeroed_until or is_zero(row_at(history, second)))
    }
}

pub spec fn Lanes.has_history(self, t: Int) -> Bool {
  @view().has_history(t, @history, @zeroed_until)
}

// The rows of the lag before `next` are the backlog's, and the rest are zeros.
spec fn is_filled_until<W: Word>(backlog: Backlog, history: [Row<W>], next: Int) -> Bool {
  is_ring_size(history.size) and every second in 1 - history.size..1 {
    every k in 0..width {
      row_at(history, second)[k].as_int()
        == if -backlog.lag < second < next {
          backlog.lacked_only_by_marked() + backlog.unmarked_share(second)
        } else {
          0
        }
    }
  }
}

proof fn View.opens_with<W: Word>(self, history: [Row<W>]) {
  backlog = @setting.scenario.backlog

  require @origin == 0, is_filled_until(backlog, history, 1)

  claim @has_history(0, history, -backlog.lag)

  prove every second in 1 - history.size..1 {
    every k in 0..width {
      @setting.lane(k).written(second)
          == backlog.lacked_only_by_marked() + backlog.unmarked_share(second)
        and @setting.lane(k).applied_unmarked(0) == backlog.lacked_only_by_marked()
        and @base(k) == 0
    }
  } by {
    @setting.lane(k).starts(second)
    @setting.lane(k).starts(0)
  }
}

// Comparing `reach` with the row from some seconds ago says whether the lag is more than that.
proof fn reads_lag<W: Word>(
  view: View,
  t: Int,
  history: [Row<W>],
  zeroed_until: Int,
  reach: Row<W>,
  seconds: Int,
) {
  require view.has_history(t, history, zeroed_until), view.has_unmarked_reach(t, reach)
  require 0 <= seconds < history.size

  slot = (t - seconds) & (history.size - 1)
  claim 0 <= slot < history.size
  claim every k in 0..width {
    case = view.setting.lane(k)
    (reach[k] < history[slot][k]) == (case.applied_unmarked(t) < case.written(t - seconds))
      and (reach[k] < history[slot][k]) == (case.lag(t) > seconds)
  } by {
    view.setting.lane(k).lag_is_over(t, seconds)
  }
}

proof fn records_second<W: Word>(
  view: View,
  t: Int,
  history: [Row<W>],
  zeroed_until: Int,
  total: Row<W>,
) {
  require view.has_history(t, history, zeroed_until), view.has_written(t + 1, total), t < 1 << 56

  slot = (t + 1) & (history.size - 1)
  claim 0 <= slot < history.size
  claim view.has_history(t + 1, history.with_item_at(slot, total), zeroed_until)

  writes_slot(history, t + 1, total)
  prove every k in 0..width {
    view.setting.lane(k).applied_unmarked(t) <= view.setting.lane(k).applied_unmarked(t + 1)
  } by {
    view.setting.lane(k).unmarked_go_forward(t, t + 1)
  }
}

// The rows before `next` count from what's applied at `t`, and the others still from the origin.
spec fn is_rebased_until<W: Word>(
  view: View,
  t: Int,
  history: [Row<W>],
  zeroed_until: Int,
  next: Int,
) -> Bool {
  opaque

  claim if result { is_ring_size(history.size) and 0 <= t <= 1 << 56 }

  is_ring_size(history.size) and 0 <= t <= 1 << 56 and every second in t + 1 - history.size..t + 1 {
    row = row_at(history, second)
    (if second < next { View { ..view, origin: t }.recalls(t, second, row) })
      and (if second >= next { view.recalls(t, second, row) })
      and (second >= zeroed_until or is_zero(row))
  }
}

proof fn rebases_second<W: Word>(
  view: View,
  t: Int,
  history: [Row<W>],
  zeroed: Int,
  zeroed_after: Int,
  second: Int,
  base: Row<W>,
  row: Row<W>,
) {
  require is_rebased_until(view, t, history, zeroed, second), view.has_applied(t, base)
  require t - history.size < second <= t, zeroed <= second
  require zeroed_after == zeroed
    or (zeroed == second and zeroed_after == second + 1 and is_zero(row))

  slot = second & (history.size - 1)

  require 0 <= slot < history.size
  require every k in 0..width {
    row[k].as_int() == max(history[slot][k].as_int() - base[k].as_int(), 0)
  }

  claim is_rebased_until(view, t, history.with_item_at(slot, row), zeroed_after, second + 1)

  writes_slot(history, second, row)
  prove every k in 0..width {
    view.setting.lane(k).applied(t) <= view.setting.lane(k).applied_unmarked(t)
  } by {
    view.setting.lane(k).unmarked_is_least(t)
  }
}

// ---- Lag

proof fn Setting.lag_goes_on(self, t: Int) {
  require t >= 0
  claim every k in 0..width {
    case = @lane(k)
    case.lag(t + 1) <= case.peak_lag(t) + 1
      and case.peak_lag(t + 1) == max(case.peak_lag(t), case.lag(t + 1))
  } by {
    @lane(k).lag_grows_slowly(t)
  }
}

proof fn lag_stays_low(case: Case, from: Int, to: Int, limit: Int) {
  require 0 <= from <= to, limit >= 0, case.applied_unmarked(from) >= case.written(to - limit)
  decreases to - from
  claim case.peak_lag(from) <= case.peak_lag(to) <= max(case.peak_lag(from), limit)

  if from < to {
    case.writes_forward(to - 1 - limit, to - limit)
    lag_stays_low(case, from, to - 1, limit)
    case.unmarked_go_forward(from, to)
    case.lag_is_over(to, limit)
  }
}

// If lag is watched, it's noted up to `t`, and the history has room for any that the stretch could
// bring.
pub spec fn Lanes.watches(self, t: Int, stretch: Stretch<W>, rules: Rules<W>) -> Bool {
  (rules.watches_lag or @peak_lag == @setting.known_lag)
    and if rules.watches_lag {
      @has_lag(t)
        and @peak_lag + stretch.to - t < @history.size
        and @has_both_clearings(t)
        and if stretch.is_overtime {
          @setting.has_counted(t, @counted) and @counted.lag <= @peak_lag
        }
    }
}

// ---- The end of each lane's watch

pub spec fn Setting.has_clearings<W: Word>(self, watch: Watch, t: Int, row: Row<W>) -> Bool {
  every k in 0..width { is_clearing(@lane(k), watch, t, row[k].as_int()) }
}

// Whether `at` is when the watch's backlog cleared, or is 0 because it hadn't before `t`.
pub spec fn is_clearing(case: Case, watch: Watch, t: Int, at: Int) -> Bool {
  until = case.clearing_until(watch, t)
  if at == 0 { until == t } else { until == at and at < t }
}

pub spec fn Lanes.has_both_clearings(self, t: Int) -> Bool {
  @setting.has_clearings(:disk, t, @cleared_at.disk)
    and @setting.has_clearings(:lag, t, @cleared_at.lag)
}

proof fn Setting.clearing_goes_on(self, watch: Watch, t: Int) {
  require t >= 0
  claim every k in 0..width { @lane(k).has_next_clearing(watch, t) }
}

pub spec fn Setting.counted_lag(self, k: Int, t: Int) -> Int {
  @lane(k).peak_lag(@lane(k).watched_until(:lag, t))
}

pub spec fn Setting.has_counted<W: Word>(self, t: Int, peaks: Peaks<W>) -> Bool {
  opaque

  peaks.lag >= @known_lag
    and (every k in 0..width {
      peaks.log[k].as_int() == @lane(k).peak_log(@lane(k).watched_until(:disk, t))
        and (peaks.overdue[k] != 0) == (@counted_lag(k, t) > @scenario.max_lag)
        and @counted_lag(k, t) <= peaks.lag
    })
    and (peaks.lag == @known_lag or any k in 0..width { @counted_lag(k, t) == peaks.lag })
}

// Up to the horizon, everything counts.
proof fn Setting.counts_all<W: Word>(self, t: Int, peaks: Peaks<W>) {
  require 0 <= t <= @scenario.horizon(), @has_peak_log(t, peaks.log)
  require @has_peak_lag(t, peaks.lag), @has_overdue(t, peaks.overdue)
  claim @has_counted(t, peaks)
}

// A second of overtime is watched in the lanes that hadn't cleared when it began.
proof fn Setting.watch_goes_on<W: Word>(self, watch: Watch, t: Int, cleared_at: Row<W>) {
  require t >= @scenario.horizon(), @has_clearings(watch, t + 1, cleared_at)
  claim every k in 0..width {
    case = @lane(k)
    if cleared_at[k] == 0 {
      case.watched_until(watch, t) == t and case.watched_until(watch, t + 1) == t + 1
    } else {
      case.watched_until(watch, t + 1) == case.watched_until(watch, t)
    }
  }
}

proof fn Stretch.tells_stopping(self, view: View, t: Int, allowance: Row<W>) {
  setting = view.setting

  require @suits(view, t), t < @to, @allows(setting, t, allowance)

  claim every k in 0..width { (allowance[k] == 0) == setting.lane(k).has_stopped(t) } by {
    case = setting.lane(k)
    case.writes_forward(t, @to)
  }
}

// ---- Speeds and the job

pub spec fn Gait.is_of(self, pace: Int, batch_log: Int) -> Bool {
  @whole_log.as_int() == pace / one_cycle * batch_log
    and @fraction.as_int() == pace % one_cycle
    and @lingers.as_int() == max(one_cycle - 1 - pace, 0)
}

spec fn Gaits.lane(self, k: Int) -> Gait<W> {
  require 0 <= k < width

  Gait { whole_log: @whole_log[k], fraction: @fraction[k], lingers: @lingers[k] }
}

// A second's turn, by a gait.
proof fn turns<W: Word>(case: Case, t: Int, gait: Gait<W>) {
  require t >= 0, gait.is_of(case.pace(t), case.batch_log())

  phase = case.phase(t)
  sum = phase + gait.fraction.as_int()
  claim 0 <= phase < one_cycle and gait.whole_log.as_int() >= 0
  claim if not case.must_pause(t) {
    case.phase(t + 1) == sum % one_cycle
      and case.cycle_log(t)
        == gait.whole_log.as_int() + if sum >= one_cycle { case.batch_log() } else { 0 }
  }

  claim if case.must_pause(t) {
    if 0 < phase <= gait.lingers.as_int() {
      case.phase(t + 1) == sum and sum < one_cycle and case.cycle_log(t) == 0
    } else {
      case.phase(t + 1) == 0 and case.cycle_log(t) == if phase > 0 { case.batch_log() } else { 0 }
    }
  }

  unfold case.cycle_log(t)
}

// The job's log in one second always fits in a word.
pub spec fn Setting.fits<W: Word>(self) -> Bool {
  opaque

  every k in 0..width {
    @lane(k).batch_log() >= 1 and every t: Size { @lane(k).cycle_log(t) <= W.most }
  }
}

pub spec fn Rules.has_speeds(self, setting: Setting) -> Bool {
  replicas = setting.scenario.replicas
  @speeds.size == first_replica + replicas.size
    and @speeds[primary][0] == 0
    and @speeds[primary][1] != 0
    and every r in 0..replicas.size {
      speed = @speeds[first_replica + r]
      speed[0].as_int() == replicas[r].speed(false) / setting.unit
        and speed[1].as_int() == replicas[r].speed(true) / setting.unit
        and speed[1].as_int() <= speed[0].as_int() <= setting.headroom
    }
}

// The rules are the setting's, in words.
pub spec fn Rules.suit(self, setting: Setting) -> Bool {
  opaque

  claim if result {
    @batch_log.as_int() == setting.batch_log()
      and @pause_above == setting.plan.pause_above
      and @max_lag == setting.scenario.max_lag
      and @speeds.size == first_replica + setting.scenario.replicas.size
      and setting.has_marks(@marks, @has_marks)
      and setting.fits<W>()
  }

  @batch_log.as_int() == setting.batch_log()
    and @usual.is_of(setting.plan.pace(100), setting.batch_log())
    and @slowed.is_of(
      setting.plan.pace(setting.scenario.primary_slowdowns.speed),
      setting.batch_log(),
    )
    and @usual.lingers <= @slowed.lingers
    and @pause_above == setting.plan.pause_above
    and @max_lag == setting.scenario.max_lag
    and @has_speeds(setting)
    and setting.has_marks(@marks, @has_marks)
    and setting.fits<W>()
}

// These are the servers' speeds after the events before the cursor.
pub spec fn Rules.give(self, speeds: [Row<W>], group: Group, cursor: Cursor) -> Bool {
  group.has_place(cursor) and speeds.size == @speeds.size and every server in 0..speeds.size {
    every k in 0..width {
      speeds[server][k] == @speeds[server][Int(group.is_slow_before(cursor, k, server))]
    }
  }
}

spec fn Job.suits(self, setting: Setting, t: Int, can_linger: Bool) -> Bool {
  @pause_above == setting.plan.pause_above and every k in 0..width {
    case = setting.lane(k)
    @batch_log.as_int() == case.batch_log()
      and @gait.lane(k).is_of(case.pace(t), case.batch_log())
      and (can_linger or @gait.lingers[k] == 0)
  }
}

spec fn Setting.has_speeds<W: Word>(self, t: Int, speeds: [Row<W>]) -> Bool {
  speeds.size == first_replica + @scenario.replicas.size
    and every r in 0..@scenario.replicas.size { @has_speed(r, t, speeds[first_replica + r]) }
}

spec fn Lanes.has_speeds(self, t: Int) -> Bool { @setting.has_speeds(t, @speeds) }

spec fn Setting.is_steady<W: Word>(
  self,
  from: Int,
  until: Int,
  speeds: [Row<W>],
  job: Job<W>,
  can_linger: Bool,
) -> Bool {
  every t in from..until { @has_speeds(t, speeds) and job.suits(self, t, can_linger) }
}

// Until the next event, the speeds so far are the model's.
pub proof fn knows_speed<W: Word>(
  setting: Setting,
  rules: Rules<W>,
  speeds: [Row<W>],
  cursor: Cursor,
  r: Int,
  k: Int,
  t: Int,
) {
  require rules.suit(setting), rules.give(speeds, setting.group, cursor)
  require 0 <= t, setting.group.passed(cursor) <= t < cursor.due
  require 0 <= r < setting.scenario.replicas.size, 0 <= k < width
  claim speeds[first_replica + r][k].as_int() == setting.lane(k).speed(r, t)
  claim speeds[first_replica + r][k].as_int() <= setting.headroom

  setting.group.tells_weather(cursor, k, :replica(r), t)
}

proof fn holds_steady<W: Word>(
  setting: Setting,
  rules: Rules<W>,
  speeds: [Row<W>],
  cursor: Cursor,
  job: Job<W>,
  from: Int,
  until: Int,
) {
  require rules.suit(setting), rules.give(speeds, setting.group, cursor)
  require 0 <= from, setting.group.passed(cursor) <= from, until <= cursor.due
  require job.batch_log == rules.batch_log, job.pause_above == rules.pause_above
  require every k in 0..width {
    job.gait.lane(k) == if speeds[primary][k] != 0 { rules.slowed } else { rules.usual }
  }

  claim setting.is_steady(from, until, speeds, job, true)
  claim if rules.slowed.lingers == 0 { setting.is_steady(from, until, speeds, job, false) }

  prove every t in from..until { setting.has_speeds(t, speeds) } by {
    prove every r in 0..setting.scenario.replicas.size {
      every k in 0..width {
        speeds[first_replica + r][k].as_int() == setting.lane(k).speed(r, t)
          and speeds[first_replica + r][k].as_int() <= setting.headroom
      }
    } by {
      knows_speed(setting, rules, speeds, cursor, r, k, t)
    }
  }

  prove every t in from..until {
    every k in 0..width {
      case = setting.lane(k)
      case.batch_log() == setting.batch_log()
        and job.gait.lane(k).is_of(case.pace(t), case.batch_log())
    }
  } by {
    setting.group.tells_weather(cursor, k, :primary, t)
  }
}

// ---- Stretches

pub spec fn Stretch.keeps_side(self, horizon: Int, t: Int) -> Bool {
  if @is_overtime { horizon <= t and @may_stop } else { @to <= horizon }
}

// From `t` on, the stretch has the right traffic, fits in a word, and says if the job may stop.
pub spec fn Stretch.suits(self, view: View, t: Int) -> Bool {
  opaque

  claim if result { 0 <= view.origin <= t <= @to and @to <= max_second }
  claim if result { @keeps_side(view.setting.scenario.horizon(), t) }

  0 <= view.origin <= t <= @to
    and @to <= max_second
    and @keeps_side(view.setting.scenario.horizon(), t)
    and view.has_room<W>(@to)
    and view.setting.fits<W>()
    and (@to <= view.setting.deadline() or (@may_stop and t >= view.setting.deadline()))
    and every k in 0..width {
      case = view.setting.lane(k)
      (@may_stop or not case.is_done(@to))
        and every second in t..@to { case.traffic(second) == @traffic.as_int() }
    }
}

// An allowance covers what the job has yet to write in the stretch, and runs out just as it stops.
pub spec fn Stretch.allows(self, setting: Setting, t: Int, allowance: Row<W>) -> Bool {
  every k in 0..width {
    case = setting.lane(k)
    left = if @to <= setting.deadline() { case.whole_job() - case.job_log(t) } else { 0 }
    allowance[k].as_int() >= case.job_log(@to) - case.job_log(t)
      and (not @may_stop or allowance[k].as_int() <= left)
      and (allowance[k].as_int() > case.job_log(@to) - case.job_log(t)
        or (@may_stop and allowance[k].as_int() == left))
  }
}

spec fn Lanes.has_job(self, t: Int, stretch: Stretch<W>) -> Bool {
  stretch.allows(@setting, t, @allowance) and @setting.has_finishes(t, @worked_until)
}

proof fn Stretch.starts_later(self, view: View, from: Int, t: Int) {
  require @suits(view, from), from <= t <= @to
  claim @suits(view, t)
}

spec fn Stretch.has_second(self, view: View, t: Int, k: Int) -> Bool {
  case = view.setting.lane(k)
  job = case.job_log(t + 1) - case.job_log(t)
  view.base(k) <= case.written(t)
    and case.written(t + 1) == case.written(t) + job + @traffic.as_int()
    and case.written(t + 1) - view.base(k) + view.setting.headroom <= W.most
    and 0 <= @traffic.as_int()
    and 0 <= job <= case.cycle_log(t) <= W.most
    and (@may_stop or job == case.cycle_log(t))
}

proof fn Stretch.goes_on(self, view: View, t: Int) {
  require @suits(view, t), t < @to
  claim view.setting.headroom >= 0
  claim every k in 0..width { @has_second(view, t, k) } by {
    case = view.setting.lane(k)
    case.writes_a_second(t)
    case.writes_forward(t + 1, @to)
    case.applies_forward(view.origin, t)
  }
}

proof fn Stretch.spends(self, view: View, t: Int, allowance: Row<W>) {
  require @suits(view, t), t < @to, @allows(view.setting, t, allowance)
  claim every k in 0..width {
    case = view.setting.lane(k)
    min(case.cycle_log(t), allowance[k].as_int()) == case.job_log(t + 1) - case.job_log(t)
      and if case.is_done(t + 1) {
        (allowance[k] == 0) == case.is_done(t)
          and case.busy_until(t + 1) == if case.is_done(t) { case.busy_until(t) } else { t + 1 }
      }
  } by {
    case = view.setting.lane(k)
    case.writes_a_second(t)
    case.writes_forward(t + 1, @to)
  }
}

// While no lane can stop, the allowances and the finishes need no upkeep.
proof fn Stretch.keeps_job(
  self,
  view: View,
  from: Int,
  until: Int,
  allowance: Row<W>,
  finishes: Row<W>,
) {
  require @suits(view, from), from <= until <= @to, not @may_stop
  require @allows(view.setting, from, allowance)
  claim @allows(view.setting, until, allowance) and view.setting.has_finishes(until, finishes)

  prove every k in 0..width {
    case = view.setting.lane(k)
    case.job_log(from) <= case.job_log(until) and not case.is_done(until)
  } by {
    view.setting.lane(k).writes_forward(from, until)
    view.setting.lane(k).writes_forward(until, @to)
  }
}

// Nor can any lane's backlog clear.
proof fn Stretch.keeps_clearings(
  self,
  view: View,
  watch: Watch,
  from: Int,
  until: Int,
  cleared_at: Row<W>,
) {
  require @suits(view, from), from <= until <= @to, not @may_stop
  claim if view.setting.has_clearings(watch, from, cleared_at) {
    view.setting.has_clearings(watch, until, cleared_at)
  }

  prove every k in 0..width {
    case = view.setting.lane(k)
    case.clearing_until(watch, from) == from and case.clearing_until(watch, until) == until
  } by {
    case = view.setting.lane(k)
    case.writes_forward(until, @to)
    case.is_still_working(watch, until)
    case.clears_once(watch, from, until)
  }
}

// ---- The whole state

spec fn Lanes.has_replicas(self, first: Int, t: Int) -> Bool {
  @applied.size == @setting.scenario.replicas.size
    and every r in max(first, 0)..@applied.size { @view().has_applied_by(r, t, @applied[r]) }
}

pub spec fn Lanes.has_log(self) -> Bool {
  0 <= @origin <= @now and @view().has_written(@now, @written) and @has_replicas(0, @now)
}

spec fn can_hold(held: Int, replicas: Int) -> Bool {
  1 <= held and held == min(replicas, most_held)
}

spec fn Lanes.has_flow<W, held>(self, t: Int, flow: Flow<W, held>) -> Bool {
  0 <= @origin <= t <= max_second
    and can_hold(held, @applied.size)
    and @view().has_written(t, flow.written)
    and @view().has_reach(t, flow.reach)
    and @setting.has_peak_log(t, flow.peak_log)
    and (every r in 0..held { @view().has_applied_by(r, t, flow.applied[r]) })
    and @has_replicas(held, t)
    and @has_history(t)
}

spec fn Lanes.holds_speeds<W, held>(self, speeds: [Row<W>; held]) -> Bool {
  first_replica + held <= @speeds.size
    and every r in 0..held { speeds[r] == @speeds[first_replica + r] }
}

spec fn Lanes.can_write(
  self,
  t: Int,
  phase: Row<W>,
  written: Row<W>,
  reach: Row<W>,
  job: Job<W>,
  stretch: Stretch<W>,
  can_linger: Bool,
) -> Bool {
  stretch.suits(@view(), t)
    and t < stretch.to
    and @setting.has_phase(t, phase)
    and @view().has_written(t, written)
    and @view().has_unmarked_reach(t, reach)
    and @has_history(t)
    and job.suits(@setting, t, can_linger)
    and job.pause_above < @history.size
}

spec fn Lanes.can_run<W, held>(
  self,
  spell: Spell<W, held>,
  stretch: Stretch<W>,
  can_linger: Bool,
) -> Bool {
  stretch.suits(@view(), spell.from)
    and spell.from <= spell.until <= stretch.to
    and @setting.is_steady(spell.from, spell.until, @speeds, spell.job, can_linger)
    and @holds_speeds(spell.speeds)
    and spell.job.pause_above < @history.size
}

pub spec fn Lanes.has_watch(self) -> Bool {
  @has_both_clearings(@now) and @setting.has_counted(@now, @counted) and @counted.lag <= @peak_lag
}

// Between stretches, everything in the lanes is as the model has it.
pub spec fn Lanes.is_true(self, rules: Rules<W>) -> Bool {
  rules.suit(@setting)
    and @has_log()
    and @has_history(@now)
    and @setting.has_phase(@now, @phase)
    and @setting.has_peak_log(@now, @peak_log)
    and @setting.has_finishes(@now, @worked_until)
    and (if rules.watches_lag {
      @has_lag(@now) and @has_watch()
    } else {
      @peak_lag == @setting.known_lag
    })
    and rules.give(@speeds, @setting.group, @cursor)
    and @setting.group.passed(@cursor) <= @now <= @cursor.due
}

// The history has to reach back past the pause threshold, and past any lag that the stretch could
// bring.
pub spec fn Lanes.is_ready(self, rules: Rules<W>, group: Group, stretch: Stretch<W>) -> Bool {
  identical(group, @setting.group)
    and stretch.suits(@view(), @now)
    and stretch.allows(@setting, @now, @allowance)
    and rules.pause_above < @history.size
    and @watches(@now, stretch, rules)
}

// A row of zeros will do for a second that every unmarked replica has applied.
proof fn recalls_old_second<W: Word>(view: View, t: Int, size: Int, second: Int) {
  require 0 <= view.origin <= t, 0 <= size, second <= t - size
  require every k in 0..width { view.setting.lane(k).peak_lag(t) <= size }
  claim every k in 0..width {
    case = view.setting.lane(k)
    view.base(k) <= case.applied_unmarked(t) and case.written(second) <= case.applied_unmarked(t)
  } by {
    case = view.setting.lane(k)
    case.unmarked_go_forward(view.origin, t)
    case.lag_is_over(t, t - second)
  }
}
