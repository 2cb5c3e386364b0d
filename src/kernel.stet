// The hot loop: a stretch of seconds, for sixteen nights under one plan.
//
// The lanes share a plan. So asking whether a replica is more than n seconds behind reads one row
// of the log's history, where lanes with different plans would need a gather.
//
// Sums of log have no guards here. The caller checks before each stretch that they'll fit.
import cpu/simd512
import ./groups { Cursor, Group, first_replica, primary, width }
import ./plans { Pace, cycle_bits, one_cycle }
import ./word { Word }

pub type Row<W> = [W; width]

pub inline fn zeros<W: Word>() -> Row<W> { [W.from_int(0); width] }

// What the job does in a second, at one speed of the primary.
pub data Gait<W> {
  whole_log: W,  // of the cycles that end in every second
  fraction: W,   // of a cycle, on top of those
  lingers: W,    // a cycle that's under way lasts another second, if its phase is at most this
}

pub fn gait<W: Word>(pace: Pace, batch_log: Int) -> Gait<W> {
  Gait {
    whole_log: W.from_int((pace >> cycle_bits) * batch_log),
    fraction: W.from_int(pace % one_cycle),
    lingers: W.from_int(max(one_cycle - 1 - pace, 0)),
  }
}

pub data Rules<W> {
  batch_log: W,
  usual: Gait<W>,
  slowed: Gait<W>,
  pause_above: Size,
  max_lag: Size,
  watches_lag: Bool,
  speeds: List<[W; 2]>,  // each server's, usually and when it's slow. The primary's are 0 and 1.
}

pub data Lanes<W: Word> {
  now: Size = 0,
  cursor: Cursor,
  speeds: List<Row<W>>,   // by server
  applied: List<Row<W>>,  // by replica
  history: List<Row<W>>,  // a ring of the last seconds' `written`, whose size is a power of two
  written: Row<W>,
  phase: Row<W>,
  allowance: Row<W>,     // the log that the job may still write
  worked_until: Row<W>,  // the end of the last second that began with some allowance
  peak_log: Row<W>,
  overdue: Row<W>,  // 1 if any log was ever older than the lag limit, and not yet applied
  peak_lag: Size,
  zeroed_until: Size = 0,  // the history is all zeros before this second
}

pub fn at_rest<W: Word>(rules: Rules<W>, known_lag: Size) -> Lanes<W> {
  nothing = zeros<W>()
  Lanes {
    cursor: Cursor(),
    speeds: rules.speeds.map(speed => [speed[0]; width]),
    applied: List.filled(rules.speeds.size - first_replica, nothing),
    history: [nothing],
    written: nothing,
    phase: nothing,
    allowance: nothing,
    worked_until: nothing,
    peak_log: nothing,
    overdue: nothing,
    peak_lag: known_lag,
  }
}

inline fn any_is_below<W: Word>(row: Row<W>, limits: Row<W>) -> Bool {
  var found: u32 = 0
  for k in 0..width {
    found |= if row[k] < limits[k] { u32(1) << k } else { 0 }
  }

  found != 0
}

inline fn Lanes.written_at(self, second: Int) -> Row<W> { @history[second & (@history.size - 1)] }

pub inline fn Lanes.applied_everywhere(self) -> Row<W> {
  var least = copy @written
  for row in @applied {
    for k in 0..width { least[k] = min(least[k], row[k]) }
  }

  least
}

// Makes room, by counting each lane's log from what all of its replicas have applied.
pub simd fn Lanes.rebase(edit self) {
  simd512.enable()
  base = @applied_everywhere()
  for k in 0..width { @written[k] = @written[k].minus(base[k]) }
  for edit row in @applied {
    for k in 0..width { row[k] = row[k].minus(base[k]) }
  }

  (now, mask) = (@now, @history.size - 1)
  var first = max(@zeroed_until, now - mask)
  while first <= now and not any_is_below(base, @history[first & mask]) {
    @history[first & mask] = zeros<W>()
    first += 1
  }

  @zeroed_until = first
  for second in first..=now {
    edit row = @history[second & mask]
    for k in 0..width { row[k] = max(row[k], base[k]).minus(base[k]) }
  }
}

inline fn Lanes.note_lag(edit self, applied: Row<W>, now: Size, max_lag: Size) {
  // Lag grows by at most a second each second, so a new record is one more than the old.
  if any_is_below(applied, @written_at(now - @peak_lag)) { @peak_lag += 1 }
  if @peak_lag <= max_lag { return }
  must_have = @written_at(now - max_lag)
  for k in 0..width {
    @overdue[k] = if applied[k] < must_have[k] { W.from_int(1) } else { @overdue[k] }
  }
}

inline fn Lanes.apply_events(
  edit self,
  rules: Rules<W>,
  group: Group,
  edit cursor: Cursor,
  now: Size,
) {
  while cursor.due <= now {
    event = group.next_event(edit cursor)
    speed = rules.speeds[event.server][Int(event.is_slow)]
    lane = W.from_int(event.lane)
    var row = copy @speeds[event.server]
    for k in 0..width {
      row[k] = if W.from_int(k) == lane { speed } else { row[k] }
    }

    @speeds[event.server] = row
  }
}

// Each lane's Gait.
data Gaits<W> { whole_log: Row<W>, fraction: Row<W>, lingers: Row<W> }

inline fn gaits<W: Word>(is_slow: Row<W>, usual: Gait<W>, slowed: Gait<W>) -> Gaits<W> {
  var whole_log = zeros<W>(), fraction = zeros<W>(), lingers = zeros<W>()
  for k in 0..width {
    whole_log[k] = if is_slow[k] != 0 { slowed.whole_log } else { usual.whole_log }
    fraction[k] = if is_slow[k] != 0 { slowed.fraction } else { usual.fraction }
    lingers[k] = if is_slow[k] != 0 { slowed.lingers } else { usual.lingers }
  }

  Gaits { whole_log, fraction, lingers }
}

// Turns each lane's cycles for a second, and returns `total` with their log added. A lane pauses
// unless its replicas `reach` what they `must_have`. It then ends its cycle and starts no other.
inline fn work<W: Word>(
  edit phase: Row<W>,
  total: Row<W>,
  reach: Row<W>,
  must_have: Row<W>,
  gait: Gaits<W>,
  batch_log: W,
  can_linger: Bool,
) -> Row<W> {
  var sum = zeros<W>()
  for k in 0..width {
    runs = reach[k] >= must_have[k]

    // Stepping back by one makes the largest phase out of 0, at which no cycle is under way.
    lingers = can_linger & (phase[k].turn(W.from_int(one_cycle - 1)) < gait.lingers[k])
    turned = if runs | lingers { phase[k].turn(gait.fraction[k]) } else { 0 }
    with_whole = if runs { total[k].plus(gait.whole_log[k]) } else { total[k] }
    sum[k] = if turned < phase[k] { with_whole.plus(batch_log) } else { with_whole }
    phase[k] = turned
  }

  sum
}

inline fn raised<W: Word>(row: Row<W>, amount: W) -> Row<W> {
  var sum = zeros<W>()
  for k in 0..width { sum[k] = row[k].plus(amount) }
  sum
}

// Returns `total` with as much of the job's log added as each lane is allowed.
inline fn Lanes.spend(edit self, log: Row<W>, total: Row<W>, now: Int) -> Row<W> {
  var sum = zeros<W>(), allowance = copy @allowance, worked_until = copy @worked_until
  moment = W.from_int(now)
  for k in 0..width {
    spent = min(log[k], allowance[k])
    worked_until[k] = if allowance[k] != 0 { moment } else { worked_until[k] }
    allowance[k] = allowance[k].minus(spent)
    sum[k] = total[k].plus(spent)
  }

  (@allowance, @worked_until) = (allowance, worked_until)
  sum
}

// Any replicas beyond this many stay in memory.
const most_held = 6

// The rows that change in every second. A local one stays in registers.
data Flow<W, held> {
  written: Row<W>,
  peak_log: Row<W>,
  applied: [Row<W>; held],

  // What every replica would have applied, had there been enough log. A pause is about log from
  // before the last second, so it can go by this, and needn't wait for that second's total.
  reach: Row<W>,
}

// Ends a second, by which `total` has been written.
inline fn Lanes.replicate<W, held>(
  edit self,
  edit flow: Flow<W, held>,
  speeds: [Row<W>; held],
  total: Row<W>,
  now: Int,
) {
  for k in 0..width {
    flow.peak_log[k] = max(flow.peak_log[k], total[k].minus(min(flow.reach[k], flow.written[k])))
  }

  for r in 0..held {
    for k in 0..width {
      could = flow.applied[r][k].plus(speeds[r][k])
      flow.reach[k] = if r == 0 { could } else { min(flow.reach[k], could) }
      flow.applied[r][k] = min(could, total[k])
    }
  }

  if held == most_held {
    for r in held..@applied.size {
      var row = copy @applied[r]
      speed = copy @speeds[first_replica + r]
      for k in 0..width {
        flow.reach[k] = min(flow.reach[k], row[k].plus(speed[k]))
        row[k] = min(row[k].plus(speed[k]), total[k])
      }

      @applied[r] = row
    }
  }

  flow.written = total
  @history[now & (@history.size - 1)] = total
}

// Seconds in which the traffic doesn't change.
pub data Stretch<W> {
  to: Size,
  traffic: W,
  may_stop: Bool,  // whether any lane could use up its allowance
}

simd fn Lanes.run<W, held>(edit self, rules: Rules<W>, group: Group, stretch: Stretch<W>) {
  simd512.enable()
  (batch_log, pause_above, max_lag) = (rules.batch_log, rules.pause_above, rules.max_lag)
  (to, traffic) = (stretch.to, stretch.traffic)
  var now = @now, cursor = copy @cursor, phase = copy @phase
  var speeds = [zeros<W>(); held]
  var flow = Flow {
    written: @written,
    peak_log: @peak_log,
    applied: [zeros<W>(); held],
    reach: @applied_everywhere(),
  }

  for r in 0..held { flow.applied[r] = @applied[r] }

  while now < to {
    @apply_events(rules, group, edit cursor, now)
    for r in 0..held { speeds[r] = @speeds[first_replica + r] }
    gait = gaits(@speeds[primary], rules.usual, rules.slowed)
    until = min(cursor.due, to)

    // Lag only matters if it's over the limit or sets a record. It can't do either before the next
    // event, if the log that would be that old by then is applied already.
    due_by_then = until - min(@peak_lag, max_lag)
    needs_care = stretch.may_stop
      or (rules.watches_lag
        and (due_by_then > now or any_is_below(flow.reach, @written_at(due_by_then))))
    if needs_care {
      for second in now..until {
        must_have = @written_at(second - pause_above)
        log = work(edit phase, zeros<W>(), flow.reach, must_have, gait, batch_log, true)
        total = @spend(log, raised(flow.written, traffic), second + 1)
        @replicate(edit flow, speeds, total, second + 1)
        if rules.watches_lag
            and any_is_below(flow.reach, @written_at(second + 1 - min(@peak_lag, max_lag))) {
          @note_lag(flow.reach, second + 1, max_lag)
        }
      }
    } else if rules.slowed.lingers != 0 {
      for second in now..until {
        must_have = @written_at(second - pause_above)
        total = work(
          edit phase,
          raised(flow.written, traffic),
          flow.reach,
          must_have,
          gait,
          batch_log,
          true,
        )
        @replicate(edit flow, speeds, total, second + 1)
      }
    } else {
      for second in now..until {
        must_have = @written_at(second - pause_above)
        total = work(
          edit phase,
          raised(flow.written, traffic),
          flow.reach,
          must_have,
          gait,
          batch_log,
          false,
        )
        @replicate(edit flow, speeds, total, second + 1)
      }
    }

    now = until
  }

  for r in 0..held { @applied[r] = flow.applied[r] }
  (@now, @cursor, @phase) = (now, cursor, phase)
  (@written, @peak_log) = (flow.written, flow.peak_log)
}

// The history has to reach back past the pause threshold, and past any lag that the stretch could
// bring.
pub fn Lanes.advance(edit self, rules: Rules<W>, group: Group, stretch: Stretch<W>) {
  match @applied.size {
    1 => @run<1>(rules, group, stretch)
    2 => @run<2>(rules, group, stretch)
    3 => @run<3>(rules, group, stretch)
    4 => @run<4>(rules, group, stretch)
    5 => @run<5>(rules, group, stretch)
    else => @run<most_held>(rules, group, stretch)
  }
}
