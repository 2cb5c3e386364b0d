// The hot loop: a stretch of seconds, for sixteen nights under one plan.
//
// The lanes share a plan. So asking whether a replica is more than n seconds behind reads one row
// of the log's history, where lanes with different plans would need a gather.
//
// Sums of log have no guards here. It's proved that they fit, if the stretch `is_ready`.
import cpu/simd512
import ./groups { Cursor, Group, first_replica, night_in, primary, width }
import ./model { Case, Unit, Watch }
import ./plans { Pace, Plan, cycle_bits, one_cycle }
import ./scenario { Backlog, Scenario, max_second }
import ./word { Word }

part proofs/kernel

pub type Row<W> = [W; width]

pub inline fn zeros<W: Word>() -> Row<W> { [W.from_int(0); width] }

// What the job does in a second, at one speed of the primary.
pub data Gait<W: Word> {
  whole_log: W,  // of the cycles that end in every second
  fraction: W,   // of a cycle, on top of those
  lingers: W,    // a cycle that's under way lasts another second, if its phase is at most this
}

pub fn gait<W: Word>(pace: Pace, batch_log: Int) -> Gait<W> {
  claim result.is_of(pace, batch_log)

  Gait {
    whole_log: W.from_int((pace >> cycle_bits) * batch_log),
    fraction: W.from_int(pace % one_cycle),
    lingers: W.from_int(max(one_cycle - 1 - pace, 0)),
  }
}

pub data Rules<W: Word> {
  batch_log: W,
  usual: Gait<W>,
  slowed: Gait<W>,
  pause_above: Size,
  max_lag: Size,
  watches_lag: Bool,
  speeds: List<[W; 2]>,  // each server's, usually and when it's slow. The primary's are 0 and 1.
  marks: List<Bool>,     // whether each replica's lag is ignored
  has_marks: Bool,
}

// The peaks that count. A lane runs on after its watch has ended if another's hasn't, and then it
// adds nothing to these. Its watch for lag ends sooner, if only marked replicas are waited for.
pub data Peaks<W: Word> { log: Row<W>, overdue: Row<W>, lag: Size }

// When each watch's backlog cleared, if that was before now, and otherwise 0.
pub data Clearings<W: Word> { disk: Row<W>, lag: Row<W> }

pub data Lanes<W: Word> {
  now: Size = 0,
  cursor: Cursor,
  speeds: List<Row<W>>,   // by server
  applied: List<Row<W>>,  // by replica
  history: List<Row<W>>,  // a ring of the last seconds' `written`, whose size is a power of two
  written: Row<W>,
  phase: Row<W>,
  allowance: Row<W>,     // the log that the job may still write
  worked_until: Row<W>,  // the end of the last second that began with some allowance
  peak_log: Row<W>,
  overdue: Row<W>,  // 1 if any log was ever older than the lag limit, and not yet applied
  peak_lag: Size,
  cleared_at: Clearings<W>,
  counted: Peaks<W>,
  zeroed_until: Int,  // the history is all zeros before this second
  setting: ProofOnly<Setting>,
  origin: ProofOnly<Int>,  // each lane's log is counted from what it had applied by this second
}

// A history of at least `needed` seconds, which ends as the window opens.
simd fn opening_history<W: Word>(backlog: Backlog, needed: Size) -> List<Row<W>> {
  proved require needed >= 1
  claim result.size >= needed and is_filled_until(backlog, result, 1)

  simd512.enable()
  var history = List.filled(ring_size(needed), zeros<W>())
  spec size = history.size

  for second in 1 - min(backlog.lag, history.size)..1 {
    invariant history.size == size and is_filled_until(backlog, history, second)

    row = [W.from_int(backlog.written_by(second)); width]
    proof writes_slot(history, second, row)
    history[second & (history.size - 1)] = row
  }

  history
}

// The lanes as the window opens, with a history of at least `needed` seconds.
pub fn at_rest<W: Word>(
  rules: Rules<W>,
  backlog: Backlog,
  peak_lag: Size,
  needed: Size,
  setting: ProofOnly<Setting>,
) -> Lanes<W> {
  proved require rules.suit(setting) and backlog == setting.scenario.backlog and needed >= 1
  proved require peak_lag
    == if rules.watches_lag { max(setting.known_lag, backlog.lag) } else { setting.known_lag }
  claim result.is_true(rules) and result.setting == setting and result.now == 0
  claim result.peak_lag == peak_lag and result.history.size >= needed

  proof setting.group.starts(Cursor())
  prove every k in 0..width { setting.lane(k).is_at_rest() } by { setting.lane(k).opens_at_rest() }
  nothing = zeros<W>()
  overdue = [W.from_int(Int(backlog.lag > rules.max_lag)); width]
  counted = Peaks { log: nothing, overdue, lag: peak_lag }
  proof if rules.watches_lag { setting.counts_all(0, counted) }
  history = opening_history<W>(backlog, needed)
  proof View { setting, origin: 0 }.opens_with(history)
  Lanes {
    cursor: Cursor(),
    speeds: rules.speeds.map(speed => [speed[0]; width]),
    applied: rules.marks.map(is_marked => [W.from_int(backlog.applied_by(is_marked)); width]),
    history,
    written: [W.from_int(backlog.on_disk()); width],
    phase: nothing,
    allowance: nothing,
    worked_until: nothing,
    peak_log: nothing,
    overdue,
    peak_lag,
    cleared_at: Clearings { disk: nothing, lag: nothing },
    counted,
    zeroed_until: -backlog.lag,
    setting,
    origin: proof_only(0),
  }
}

inline fn any_is_below<W: Word>(row: Row<W>, limits: Row<W>) -> Bool {
  claim result == any k in 0..width { row[k] < limits[k] }

  var found: u32 = 0
  for k in 0..width {
    found |= if row[k] < limits[k] { u32(1) << k } else { 0 }
  }

  found != 0
}

inline fn Lanes.written_at(self, second: Int) -> Row<W> { @history[second & (@history.size - 1)] }

inline fn least<W: Word>(row: Row<W>, other: Row<W>) -> Row<W> {
  claim every k in 0..width { result[k] == min(row[k], other[k]) }

  var lower = zeros<W>()
  for k in 0..width { lower[k] = min(row[k], other[k]) }
  lower
}

// What's left of each amount once the base is taken from it, or else 0.
inline fn above<W: Word>(row: Row<W>, base: Row<W>) -> Row<W> {
  proved require every k in 0..width { base[k].as_int() >= 0 }
  claim every k in 0..width {
    result[k].as_int() == max(row[k].as_int() - base[k].as_int(), 0)
  }

  var rest = zeros<W>()
  for k in 0..width { rest[k] = max(row[k], base[k]).minus(base[k]) }
  rest
}

inline fn raised<W: Word>(row: Row<W>, amount: W) -> Row<W> {
  proved require every k in 0..width { 0 <= row[k].as_int() + amount.as_int() <= W.most }
  claim every k in 0..width { result[k].as_int() == row[k].as_int() + amount.as_int() }

  var sum = zeros<W>()
  for k in 0..width { sum[k] = row[k].plus(amount) }
  sum
}

pub inline fn Lanes.applied_everywhere(self) -> Row<W> {
  proved require @has_log()
  claim @view().has_applied(@now, result)

  var lowest = copy @written
  for r, row in @applied {
    invariant every k in 0..width {
      lowest[k].as_int() == @setting.lane(k).applied_by_first(r, @now) - @view().base(k)
    }

    lowest = least(lowest, row)
  }

  lowest
}

// Makes room, by counting each lane's log from what all of its replicas have applied.
pub simd fn Lanes.rebase(edit self) {
  proved require @has_log() and @has_history(@now)
  claim @has_log() and @has_history(@now) and @history.size == old @history.size

  simd512.enable()
  spec before = @view()
  spec after = View { setting: @setting, origin: @now }
  base = @applied_everywhere()
  proof before.moves_forward(@now)
  @written = above(@written, base)
  for r, edit row in @applied {
    invariant every j in 0..r { after.has_applied_by(j, @now, @applied[j]) }

    proof rebases_replica(before, r, @now, row, base)
    row = above(row, base)
  }

  @rebase_history(base)
  @origin = proof_only(@now)
}

inline fn Lanes.rebase_history(edit self, base: Row<W>) {
  spec before = old @view()
  spec after = View { setting: old @setting, origin: old @now }
  proved require @has_history(@now) and before.has_applied(@now, base) and 0 <= @origin <= @now
  claim after.has_history(@now, @history, @zeroed_until) and @history.size == old @history.size

  (now, mask) = (@now, @history.size - 1)
  proof before.moves_forward(now)
  var first = max(@zeroed_until, now - mask)
  while first <= now and not any_is_below(base, @history[first & mask]) {
    // The rows before `first` are zeros, and the rest still count from the old origin.
    invariant is_rebased_until(before, now, @history, first, first)

    proof rebases_second(before, now, @history, first, first + 1, first, base, zeros<W>())
    @history[first & mask] = zeros<W>()
    first += 1
  }

  @zeroed_until = first
  for second in first..now + 1 {
    row = above(@history[second & mask], base)
    proof rebases_second(before, now, @history, first, first, second, base, row)
    @history[second & mask] = row
  }
}

// The seconds that the history had dropped become zeros, which is as good, since every unmarked
// replica has applied them.
pub fn Lanes.lengthen_history(edit self, needed: Size) {
  proved require @has_history(@now) and 0 <= @origin <= @now and @history.size < needed
  proved require @has_lag(@now) and @peak_lag < @history.size
  claim @has_history(@now) and @history.size >= needed

  (now, size) = (@now, @history.size)
  var longer = List.filled(ring_size(needed), zeros<W>())
  spec length = longer.size

  for second in now + 1 - size..now + 1 {
    invariant longer.size == length and every t in now + 1 - length..now + 1 {
      if now - size < t < second {
        row_at(longer, t) == row_at(@history, t)
      } else {
        is_zero(row_at(longer, t))
      }
    }

    proof has_slot(@history, second)
    proof writes_slot(longer, second, @written_at(second))
    longer[second & (longer.size - 1)] = @written_at(second)
  }

  prove every t in now + 1 - length..now + 1 { @view().recalls(now, t, row_at(longer, t)) } by {
    if t <= now - size { recalls_old_second<W>(@view(), now, size, t) }
  }

  @history = longer
}

// The least power of two that's at least `needed`.
fn ring_size(needed: Size) -> Size {
  claim if 1 <= needed <= 1 << 48 { is_ring_size(result) }
  claim result >= needed

  1 << (needed - 1).bit_width()
}

// Notes the lag at `now`, which is a second after it was last noted.
inline fn Lanes.note_lag(edit self, reach: Row<W>, now: Size, max_lag: Size) {
  proved require @has_history(now)
    and @view().has_unmarked_reach(now, reach)
    and @peak_lag < @history.size - 1
  proved require now >= 1 and @has_lag(now - 1) and max_lag == @setting.scenario.max_lag
  claim @has_lag(now) and old @peak_lag <= @peak_lag <= old @peak_lag + 1

  proof reads_lag(@view(), now, @history, @zeroed_until, reach, min(@peak_lag, max_lag))
  proof reads_lag(@view(), now, @history, @zeroed_until, reach, @peak_lag)
  proof @setting.lag_goes_on(now - 1)
  if not any_is_below(reach, @written_at(now - min(@peak_lag, max_lag))) { return }

  // Lag grows by at most a second each second, so a new record is one more than the old.
  if any_is_below(reach, @written_at(now - @peak_lag)) { @peak_lag += 1 }
  prove @setting.has_peak_lag(now, @peak_lag)
  if @peak_lag <= max_lag { return }
  @overdue = flag_overdue(@overdue, reach, @written_at(now - max_lag))
}

// Adds a flag for each lane whose replicas don't `reach` the log that's `due`.
inline fn flag_overdue<W: Word>(overdue: Row<W>, reach: Row<W>, due: Row<W>) -> Row<W> {
  claim every k in 0..width { (result[k] != 0) == (overdue[k] != 0 or reach[k] < due[k]) }

  var flags = zeros<W>()
  for k in 0..width {
    flags[k] = if reach[k] < due[k] { W.from_int(1) } else { overdue[k] }
  }

  flags
}

// Puts `second` in each lane that has no moment yet, if its job has stopped and `reach` covers all
// that's written. A job that has stopped has no allowance.
inline fn Lanes.stamped(
  self,
  moments: Row<W>,
  written: Row<W>,
  reach: Row<W>,
  second: Size,
) -> Row<W> {
  claim every k in 0..width {
    if moments[k] == 0 and @allowance[k] == 0 and reach[k] >= written[k] {
      result[k].as_int() == second
    } else {
      result[k] == moments[k]
    }
  }

  var stamped = zeros<W>()
  moment = W.from_int(second)
  for k in 0..width {
    is_clear = (@allowance[k] == 0) & (reach[k] >= written[k])
    stamped[k] = if is_clear & (moments[k] == 0) { moment } else { moments[k] }
  }

  stamped
}

// Notes, for each watch, the lanes that are clear as a second starts.
inline fn Lanes.note_clearing(
  edit self,
  written: Row<W>,
  reach: Row<W>,
  unmarked: Row<W>,
  second: Size,
) {
  proved require @view().has_written(second, written) and @view().has_reach(second, reach)
  proved require @view().has_unmarked_reach(second, unmarked) and @has_both_clearings(second)
  proved require every k in 0..width {
    (@allowance[k] == 0) == @setting.lane(k).has_stopped(second)
  }

  claim @has_both_clearings(second + 1)

  proof @setting.clearing_goes_on(:disk, second)
  proof @setting.clearing_goes_on(:lag, second)
  @cleared_at.disk = @stamped(@cleared_at.disk, written, reach, second)
  @cleared_at.lag = @stamped(@cleared_at.lag, written, unmarked, second)
}

// Takes `row` in the lanes where a watch goes on, since it has no moment of clearing yet, and
// `others` in the rest.
inline fn where_watched<W: Word>(moments: Row<W>, row: Row<W>, others: Row<W>) -> Row<W> {
  claim every k in 0..width {
    result[k] == if moments[k] == 0 { row[k] } else { others[k] }
  }

  var chosen = zeros<W>()
  for k in 0..width {
    chosen[k] = if moments[k] == 0 { row[k] } else { others[k] }
  }

  chosen
}

// Counts the second of overtime that ends at `now`, in the lanes that are still watched.
inline fn Lanes.count_overtime(edit self, peak_log: Row<W>, reach: Row<W>, now: Size) {
  proved require now > @setting.scenario.horizon() and @setting.has_counted(now - 1, @counted)
  proved require @setting.has_peak_log(now, peak_log) and @has_both_clearings(now)
  proved require @has_history(now) and @view().has_unmarked_reach(now, reach) and @has_lag(now)
  proved require @counted.lag <= @peak_lag < @history.size
  claim @setting.has_counted(now, @counted) and @counted.lag <= @peak_lag

  proof @setting.watch_goes_on(:disk, now - 1, @cleared_at.disk)
  proof @setting.watch_goes_on(:lag, now - 1, @cleared_at.lag)
  proof @setting.lag_goes_on(now - 1)
  proof reads_lag(@view(), now, @history, @zeroed_until, reach, @counted.lag)
  @counted.log = where_watched(@cleared_at.disk, peak_log, @counted.log)
  @counted.overdue = where_watched(@cleared_at.lag, @overdue, @counted.overdue)
  record = @written_at(now - @counted.lag)
  if any_is_below(where_watched(@cleared_at.lag, reach, record), record) { @counted.lag += 1 }
}

inline fn with_lane<W: Word>(row: Row<W>, lane: Int, value: W) -> Row<W> {
  claim every k in 0..width {
    result[k] == if k == lane { value } else { row[k] }
  }

  var changed = zeros<W>()
  chosen = W.from_int(lane)
  for k in 0..width {
    changed[k] = if W.from_int(k) == chosen { value } else { row[k] }
  }

  changed
}

inline fn Lanes.apply_events(
  edit self,
  rules: Rules<W>,
  group: Group,
  edit cursor: Cursor,
  now: Size,
) {
  proved require rules.give(@speeds, group, cursor) and group.passed(cursor) <= now
  claim rules.give(@speeds, group, cursor) and group.passed(cursor) <= now < cursor.due

  while cursor.due <= now {
    event = group.next_event(edit cursor)
    speed = rules.speeds[event.server][Int(event.is_slow)]
    @speeds[event.server] = with_lane(@speeds[event.server], event.lane, speed)
  }
}

// Each lane's Gait.
data Gaits<W: Word> { whole_log: Row<W>, fraction: Row<W>, lingers: Row<W> }

inline fn gaits<W: Word>(is_slow: Row<W>, usual: Gait<W>, slowed: Gait<W>) -> Gaits<W> {
  claim every k in 0..width {
    result.lane(k) == if is_slow[k] != 0 { slowed } else { usual }
  }

  var whole_log = zeros<W>(), fraction = zeros<W>(), lingers = zeros<W>()
  for k in 0..width {
    whole_log[k] = if is_slow[k] != 0 { slowed.whole_log } else { usual.whole_log }
    fraction[k] = if is_slow[k] != 0 { slowed.fraction } else { usual.fraction }
    lingers[k] = if is_slow[k] != 0 { slowed.lingers } else { usual.lingers }
  }

  Gaits { whole_log, fraction, lingers }
}

// What the job goes by, for as long as no lane's primary changes its speed.
data Job<W: Word> { gait: Gaits<W>, batch_log: W, pause_above: Size }

// Turns each lane's cycles for a second, and returns `total` with their log added. A lane pauses
// unless its unmarked replicas `reach` what they must have. It then ends its cycle and starts no
// other.
inline fn Lanes.work(
  self,
  edit phase: Row<W>,
  total: Row<W>,
  reach: Row<W>,
  job: Job<W>,
  second: Size,
  can_linger: Bool,
) -> Row<W> {
  proved require @setting.has_phase(second, phase) and job.suits(@setting, second, can_linger)
  proved require @has_history(second) and @view().has_unmarked_reach(second, reach)
  proved require job.pause_above < @history.size
  proved require every k in 0..width {
    0 <= total[k].as_int() and total[k].as_int() + @setting.lane(k).cycle_log(second) <= W.most
  }

  claim @setting.has_phase(second + 1, phase)
  claim every k in 0..width {
    result[k].as_int() == total[k].as_int() + @setting.lane(k).cycle_log(second)
  }

  must_have = @written_at(second - job.pause_above)
  proof reads_lag(@view(), second, @history, @zeroed_until, reach, job.pause_above)
  var sum = zeros<W>()
  for k in 0..width {
    invariant every j in 0..k {
      phase[j].as_int() == @setting.lane(j).phase(second + 1)
        and sum[j].as_int() == total[j].as_int() + @setting.lane(j).cycle_log(second)
    }

    runs = reach[k] >= must_have[k]
    proof turns(@setting.lane(k), second, job.gait.lane(k))

    // Stepping back by one makes the largest phase out of 0, at which no cycle is under way.
    lingers = can_linger & (phase[k].turn(W.from_int(one_cycle - 1)) < job.gait.lingers[k])
    turned = if runs | lingers { phase[k].turn(job.gait.fraction[k]) } else { 0 }
    with_whole = if runs { total[k].plus(job.gait.whole_log[k]) } else { total[k] }
    sum[k] = if turned < phase[k] { with_whole.plus(job.batch_log) } else { with_whole }
    phase[k] = turned
  }

  sum
}

// Returns `total` with as much of the job's log added as each lane is allowed.
inline fn Lanes.spend(edit self, log: Row<W>, total: Row<W>, now: Int) -> Row<W> {
  spec before = old @allowance
  proved require every k in 0..width {
    spent = min(log[k], before[k]).as_int()
    0 <= spent and 0 <= total[k].as_int() + spent <= W.most
  }

  claim every k in 0..width {
    spent = min(log[k], before[k]).as_int()
    result[k].as_int() == total[k].as_int() + spent
      and @allowance[k].as_int() == before[k].as_int() - spent
      and @worked_until[k].as_int()
        == if before[k] != 0 { now } else { (old @worked_until)[k].as_int() }
  }

  var sum = zeros<W>(), allowance = copy @allowance, worked_until = copy @worked_until
  moment = W.from_int(now)
  for k in 0..width {
    spent = min(log[k], allowance[k])
    worked_until[k] = if allowance[k] != 0 { moment } else { worked_until[k] }
    allowance[k] = allowance[k].minus(spent)
    sum[k] = total[k].plus(spent)
  }

  (@allowance, @worked_until) = (allowance, worked_until)
  sum
}

// Any replicas beyond this many stay in memory.
const most_held = 6

// The rows that change in every second. A local one stays in registers.
data Flow<W: Word, held> {
  written: Row<W>,
  peak_log: Row<W>,
  applied: [Row<W>; held],

  // What every replica would have applied, had there been enough log. A pause is about log from
  // before the last second, so it can go by this, and needn't wait for that second's total.
  reach: Row<W>,
}

// The reach of the unmarked replicas, which lag goes by.
inline fn Lanes.unmarked_reach<W, held>(
  self,
  flow: Flow<W, held>,
  marks: [Bool],
  has_marks: Bool,
  now: Size,
) -> Row<W> {
  proved require @has_flow(now, flow) and @setting.has_marks(marks, has_marks)
  claim @view().has_unmarked_reach(now, result)

  if not has_marks {
    prove every k in 0..width {
      @setting.lane(k).applied_unmarked(now) == @setting.lane(k).applied(now)
    } by {
      @setting.lane(k).counts_every_replica(now)
    }

    return flow.reach
  }

  var lowest = copy flow.written
  for r in 0..held {
    invariant @view().has_first_unmarked(r, now, lowest)

    if not marks[r] { lowest = least(lowest, flow.applied[r]) }
  }

  for r in held..@applied.size {
    invariant @view().has_first_unmarked(r, now, lowest)

    if not marks[r] { lowest = least(lowest, @applied[r]) }
  }

  lowest
}

// The peaks of log, once a second has brought `written` up to `total`.
inline fn Lanes.peaks(
  self,
  peaks: Row<W>,
  written: Row<W>,
  reach: Row<W>,
  total: Row<W>,
  second: Size,
) -> Row<W> {
  proved require @setting.has_peak_log(second, peaks) and @view().has_written(second, written)
  proved require @view().has_reach(second, reach) and @view().has_written(second + 1, total)
  proved require 0 <= @origin <= second
  claim @setting.has_peak_log(second + 1, result)

  proof @view().moves_forward(second)
  var higher = zeros<W>()
  for k in 0..width {
    higher[k] = max(peaks[k], total[k].minus(min(reach[k], written[k])))
  }

  higher
}

// Has replica `r` apply a second's log, and lowers `reach` to what it could have applied.
inline fn Lanes.apply(
  self,
  applied: Row<W>,
  edit reach: Row<W>,
  speed: Row<W>,
  total: Row<W>,
  r: Size,
  second: Size,
) -> Row<W> {
  proved require @view().has_applied_by(r, second, applied) and @setting.has_speed(r, second, speed)
  proved require @view().has_written(second + 1, total) and @view().has_room<W>(second + 1)
  proved require r == 0 or @view().has_reach_of_first(r, second + 1, reach)
  proved require 0 <= @origin <= second and r < @setting.scenario.replicas.size
  claim @view().has_applied_by(r, second + 1, result)
  claim @view().has_reach_of_first(r + 1, second + 1, reach)

  var after = zeros<W>()
  for k in 0..width {
    invariant every j in 0..k {
      case = @setting.lane(j)
      after[j].as_int() + @view().base(j) == case.applied_by(r, second + 1)
        and min(reach[j].as_int() + @view().base(j), case.written(second + 1))
          == case.applied_by_first(r + 1, second + 1)
    }

    proof applies(@setting.lane(k), r, @origin, second)
    could = applied[k].plus(speed[k])
    reach[k] = if r == 0 { could } else { min(reach[k], could) }
    after[k] = min(could, total[k])
  }

  after
}

// The same for the replicas from `first` on, which are in memory.
inline fn Lanes.apply_rest(
  edit self,
  edit reach: Row<W>,
  total: Row<W>,
  first: Size,
  second: Size,
) {
  proved require @has_replicas(first, second) and @has_speeds(second) and 0 < first <= @applied.size
  proved require @view().has_written(second + 1, total) and @view().has_room<W>(second + 1)
  proved require @view().has_reach_of_first(first, second + 1, reach) and 0 <= @origin <= second
  claim @has_replicas(first, second + 1) and @view().has_reach(second + 1, reach)

  for r in first..@applied.size {
    @applied[r] = @apply(@applied[r], edit reach, @speeds[first_replica + r], total, r, second)
  }
}

// Ends a second, by which `total` has been written.
inline fn Lanes.replicate<W, held>(
  edit self,
  edit flow: Flow<W, held>,
  speeds: [Row<W>; held],
  total: Row<W>,
  second: Size,
) {
  proved require @has_flow(second, flow) and @has_speeds(second) and @holds_speeds(speeds)
  proved require second < max_second
  proved require @view().has_written(second + 1, total) and @view().has_room<W>(second + 1)
  claim @has_flow(second + 1, flow) and @history.size == old @history.size

  flow.peak_log = @peaks(flow.peak_log, flow.written, flow.reach, total, second)
  for r in 0..held {
    invariant r == 0 or @view().has_reach_of_first(r, second + 1, flow.reach)

    flow.applied[r] = @apply(flow.applied[r], edit flow.reach, speeds[r], total, r, second)
  }

  if held == most_held { @apply_rest(edit flow.reach, total, held, second) }
  flow.written = total
  proof records_second(@view(), second, @history, @zeroed_until, total)
  @history[(second + 1) & (@history.size - 1)] = total
}

// Seconds in which the traffic doesn't change.
pub data Stretch<W: Word> {
  to: Size,
  traffic: W,
  may_stop: Bool,     // whether any lane could use up its allowance
  is_overtime: Bool,  // whether they come after the horizon
}

// Returns the log that's written by the end of a second in which no lane's job can stop.
inline fn Lanes.write_freely(
  self,
  edit phase: Row<W>,
  written: Row<W>,
  reach: Row<W>,
  job: Job<W>,
  stretch: Stretch<W>,
  second: Size,
  can_linger: Bool,
) -> Row<W> {
  proved require @can_write(second, phase, written, reach, job, stretch, can_linger)
  proved require not stretch.may_stop
  claim @setting.has_phase(second + 1, phase) and @view().has_written(second + 1, result)
  claim @view().has_room<W>(second + 1)

  proof stretch.goes_on(@view(), second)
  @work(edit phase, raised(written, stretch.traffic), reach, job, second, can_linger)
}

// The same for any second.
inline fn Lanes.write_carefully(
  edit self,
  edit phase: Row<W>,
  written: Row<W>,
  reach: Row<W>,
  job: Job<W>,
  stretch: Stretch<W>,
  second: Size,
) -> Row<W> {
  proved require @can_write(second, phase, written, reach, job, stretch, true)
  proved require @has_job(second, stretch)
  claim @setting.has_phase(second + 1, phase) and @view().has_written(second + 1, result)
  claim @view().has_room<W>(second + 1) and @has_job(second + 1, stretch)

  proof stretch.goes_on(@view(), second)
  log = @work(edit phase, zeros<W>(), reach, job, second, true)
  proof stretch.spends(@view(), second, @allowance)
  @spend(log, raised(written, stretch.traffic), second + 1)
}

// Seconds in which no lane's servers change their speed.
data Spell<W: Word, held> { from: Size, until: Size, job: Job<W>, speeds: [Row<W>; held] }

inline fn Lanes.run_quickly<W, held>(
  edit self,
  edit flow: Flow<W, held>,
  edit phase: Row<W>,
  spell: Spell<W, held>,
  stretch: Stretch<W>,
  marks: [Bool],
  has_marks: Bool,
  can_linger: Bool,
) {
  proved require @can_run(spell, stretch, can_linger) and not stretch.may_stop
  proved require @setting.has_marks(marks, has_marks)
  proved require @has_flow(spell.from, flow) and @setting.has_phase(spell.from, phase)
  claim @has_flow(spell.until, flow) and @setting.has_phase(spell.until, phase)
  claim @history.size == old @history.size

  for second in spell.from..spell.until {
    invariant @has_flow(second, flow) and @setting.has_phase(second, phase)

    reach = @unmarked_reach(flow, marks, has_marks, second)
    total = @write_freely(edit phase, flow.written, reach, spell.job, stretch, second, can_linger)
    @replicate(edit flow, spell.speeds, total, second)
  }
}

inline fn Lanes.run_carefully<W, held>(
  edit self,
  edit flow: Flow<W, held>,
  edit phase: Row<W>,
  spell: Spell<W, held>,
  stretch: Stretch<W>,
  rules: Rules<W>,
  has_marks: Bool,
) {
  proved require @can_run(spell, stretch, true) and rules.max_lag == @setting.scenario.max_lag
  proved require @setting.has_marks(rules.marks, has_marks)
  proved require @has_flow(spell.from, flow) and @setting.has_phase(spell.from, phase)
  proved require @has_job(spell.from, stretch) and @watches(spell.from, stretch, rules)
  claim @has_flow(spell.until, flow) and @setting.has_phase(spell.until, phase)
  claim @has_job(spell.until, stretch) and @watches(spell.until, stretch, rules)
  claim @history.size == old @history.size

  (max_lag, watches_lag) = (rules.max_lag, rules.watches_lag)
  var reach = @unmarked_reach(flow, rules.marks, has_marks, spell.from)
  for second in spell.from..spell.until {
    invariant @has_flow(second, flow) and @setting.has_phase(second, phase)

    proof stretch.tells_stopping(@view(), second, @allowance)
    if watches_lag { @note_clearing(flow.written, flow.reach, reach, second) }
    total = @write_carefully(edit phase, flow.written, reach, spell.job, stretch, second)
    @replicate(edit flow, spell.speeds, total, second)
    reach = @unmarked_reach(flow, rules.marks, has_marks, second + 1)
    if watches_lag {
      @note_lag(reach, second + 1, max_lag)
      if stretch.is_overtime { @count_overtime(flow.peak_log, reach, second + 1) }
    }
  }
}

// Lag only matters if it's over the limit or sets a record. It can't do either by `until`, if the
// log that would be that old by then is applied already.
inline fn Lanes.lag_may_matter(self, reach: Row<W>, now: Size, until: Size, max_lag: Size) -> Bool {
  proved require @has_history(now) and @view().has_unmarked_reach(now, reach) and @has_lag(now)
  proved require @peak_lag < @history.size and now <= until and max_lag == @setting.scenario.max_lag
  claim result or @has_lag(until)

  due_by_then = until - min(@peak_lag, max_lag)
  if due_by_then > now { return true }
  proof reads_lag(@view(), now, @history, @zeroed_until, reach, now - due_by_then)
  prove every k in 0..width {
    case = @setting.lane(k)
    if reach[k] >= @written_at(due_by_then)[k] {
      case.peak_lag(now) <= case.peak_lag(until) <= max(case.peak_lag(now), min(@peak_lag, max_lag))
    }
  } by {
    lag_stays_low(@setting.lane(k), now, until, min(@peak_lag, max_lag))
  }

  any_is_below(reach, @written_at(due_by_then))
}

// `any_marked` is 1 if any replica is, and otherwise 0. So a scenario with no mark has loops of its
// own, which never look for one.
simd fn Lanes.run<W, held, any_marked>(
  edit self,
  rules: Rules<W>,
  group: Group,
  stretch: Stretch<W>,
) {
  proved require @is_true(rules)
    and @is_ready(rules, group, stretch)
    and can_hold(held, @applied.size)
    and any_marked == Int(rules.has_marks)
  claim @is_true(rules) and @now == stretch.to and @history.size == old @history.size
  claim not rules.watches_lag or @peak_lag < @history.size

  simd512.enable()
  (batch_log, pause_above, max_lag) = (rules.batch_log, rules.pause_above, rules.max_lag)
  has_marks = any_marked == 1
  var now = @now, cursor = copy @cursor, phase = copy @phase
  var flow = Flow {
    written: @written,
    peak_log: @peak_log,
    applied: first_rows<W, held>(@applied, 0),
    reach: @applied_everywhere(),
  }

  while now < stretch.to {
    invariant @now <= now <= stretch.to and @history.size == old @history.size
    invariant @has_flow(now, flow) and @setting.has_phase(now, phase)
    invariant @has_job(now, stretch) and @watches(now, stretch, rules)
    invariant rules.give(@speeds, group, cursor) and group.passed(cursor) <= now <= cursor.due

    @apply_events(rules, group, edit cursor, now)
    gait = gaits(@speeds[primary], rules.usual, rules.slowed)
    spell = Spell {
      from: now,
      until: min(cursor.due, stretch.to),
      job: Job { gait, batch_log, pause_above },
      speeds: first_rows<W, held>(@speeds, first_replica),
    }

    proof holds_steady(@setting, rules, @speeds, cursor, spell.job, now, spell.until)
    proof stretch.starts_later(@view(), @now, now)
    reach = @unmarked_reach(flow, rules.marks, has_marks, now)
    if stretch.may_stop
        or (rules.watches_lag and @lag_may_matter(reach, now, spell.until, max_lag)) {
      @run_carefully(edit flow, edit phase, spell, stretch, rules, has_marks)
    } else {
      proof stretch.keeps_job(@view(), now, spell.until, @allowance, @worked_until)
      proof stretch.keeps_clearings(@view(), :disk, now, spell.until, @cleared_at.disk)
      proof stretch.keeps_clearings(@view(), :lag, now, spell.until, @cleared_at.lag)
      if rules.slowed.lingers != 0 {
        @run_quickly(edit flow, edit phase, spell, stretch, rules.marks, has_marks, true)
      } else {
        @run_quickly(edit flow, edit phase, spell, stretch, rules.marks, has_marks, false)
      }
    }

    now = spell.until
  }

  for r in 0..held {
    invariant @applied.size == @setting.scenario.replicas.size

    @applied[r] = flow.applied[r]
  }

  (@now, @cursor, @phase) = (now, cursor, phase)
  (@written, @peak_log) = (flow.written, flow.peak_log)
  if not stretch.is_overtime {
    @counted = Peaks { log: @peak_log, overdue: @overdue, lag: @peak_lag }
    proof if rules.watches_lag { @setting.counts_all(now, @counted) }
  }
}

inline fn first_rows<W: Word, held>(rows: [Row<W>], from: Size) -> [Row<W>; held] {
  claim from + held <= rows.size and every r in 0..held { result[r] == rows[from + r] }

  var first = [zeros<W>(); held]
  for r in 0..held { first[r] = rows[from + r] }
  first
}

fn Lanes.run_holding<W, any_marked>(edit self, rules: Rules<W>, group: Group, stretch: Stretch<W>) {
  proved require @is_true(rules) and @is_ready(rules, group, stretch)
  proved require any_marked == Int(rules.has_marks)
  claim @is_true(rules) and @now == stretch.to and @history.size == old @history.size
  claim not rules.watches_lag or @peak_lag < @history.size

  match @applied.size {
    1 => @run<1, any_marked>(rules, group, stretch)
    2 => @run<2, any_marked>(rules, group, stretch)
    3 => @run<3, any_marked>(rules, group, stretch)
    4 => @run<4, any_marked>(rules, group, stretch)
    5 => @run<5, any_marked>(rules, group, stretch)
    else => @run<most_held, any_marked>(rules, group, stretch)
  }
}

pub fn Lanes.advance(edit self, rules: Rules<W>, group: Group, stretch: Stretch<W>) {
  proved require @is_true(rules) and @is_ready(rules, group, stretch)
  claim @is_true(rules) and @now == stretch.to and @history.size == old @history.size
  claim not rules.watches_lag or @peak_lag < @history.size

  if rules.has_marks {
    @run_holding<1>(rules, group, stretch)
  } else {
    @run_holding<0>(rules, group, stretch)
  }
}
