// The hot loop: a stretch of seconds, for sixteen nights under one plan.
//
// The lanes share a plan. So asking whether a replica is more than n seconds behind reads one row
// of the log's history, where lanes with different plans would need a gather.
//
// Sums of log have no guards here. The caller checks before each stretch that they'll fit.
import cpu/simd512
import ./groups { Cursor, Group, first_replica, primary, width }
import ./plans { Pace, cycle_bits, one_cycle }
import ./word { Word }

pub type Row<W> = [W; width]

pub inline fn zeros<W: Word>() -> Row<W> { [W.from_int(0); width] }

// What the job does in a second, at one speed of the primary.
pub data Gait<W> {
  whole_log: W,  // of the cycles that end in every second
  fraction: W,   // of a cycle, on top of those
  lingers: W,    // a cycle that's under way lasts another second, if its phase is at most this
}

pub fn gait<W: Word>(pace: Pace, batch_log: Int) -> Gait<W> {
  Gait {
    whole_log: W.from_int((pace >> cycle_bits) * batch_log),
    fraction: W.from_int(pace % one_cycle),
    lingers: W.from_int(max(one_cycle - 1 - pace, 0)),
  }
}

pub data Rules<W> {
  batch_log: W,
  usual: Gait<W>,
  slowed: Gait<W>,
  pause_above: Size,
  max_lag: Size,
  speeds: List<[W; 2]>,  // each server's, usually and when it's slow. The primary's are 0 and 1.
}

pub data Lanes<W: Word> {
  now: Size = 0,
  cursor: Cursor,
  speeds: List<Row<W>>,   // by server
  applied: List<Row<W>>,  // by replica
  history: List<Row<W>>,  // a ring of the last seconds' `written`, whose size is a power of two
  written: Row<W>,
  phase: Row<W>,
  allowance: Row<W>,     // the log that the job may still write
  worked_until: Row<W>,  // the end of the last second that began with some allowance
  peak_log: Row<W>,
  overdue: Row<W>,  // 1 if any log was ever older than the lag limit, and not yet applied
  peak_lag: Size,
  zeroed_until: Size = 0,  // the history is all zeros before this second
}

pub fn at_rest<W: Word>(rules: Rules<W>, known_lag: Size) -> Lanes<W> {
  nothing = zeros<W>()
  Lanes {
    cursor: Cursor(),
    speeds: rules.speeds.map(speed => [speed[0]; width]),
    applied: List.filled(rules.speeds.size - first_replica, nothing),
    history: [nothing],
    written: nothing,
    phase: nothing,
    allowance: nothing,
    worked_until: nothing,
    peak_log: nothing,
    overdue: nothing,
    peak_lag: known_lag,
  }
}

inline fn any_is_below<W: Word>(row: Row<W>, limits: Row<W>) -> Bool {
  var found: u32 = 0
  for k in 0..width {
    found |= if row[k] < limits[k] { u32(1) << k } else { 0 }
  }

  found != 0
}

inline fn Lanes.written_at(self, second: Int) -> Row<W> { @history[second & (@history.size - 1)] }

pub inline fn Lanes.applied_everywhere(self) -> Row<W> {
  var least = copy @written
  for row in @applied {
    for k in 0..width { least[k] = min(least[k], row[k]) }
  }

  least
}

// Makes room, by counting each lane's log from what all of its replicas have applied.
pub simd fn Lanes.rebase(edit self) {
  simd512.enable()
  base = @applied_everywhere()
  for k in 0..width { @written[k] = @written[k].minus(base[k]) }
  for edit row in @applied {
    for k in 0..width { row[k] = row[k].minus(base[k]) }
  }

  (now, mask) = (@now, @history.size - 1)
  var first = max(@zeroed_until, now - mask)
  while first <= now and not any_is_below(base, @history[first & mask]) {
    @history[first & mask] = zeros<W>()
    first += 1
  }

  @zeroed_until = first
  for second in first..=now {
    edit row = @history[second & mask]
    for k in 0..width { row[k] = max(row[k], base[k]).minus(base[k]) }
  }
}

inline fn Lanes.note_lag(edit self, applied: Row<W>, now: Size, max_lag: Size) {
  // Lag grows by at most a second each second, so a new record is one more than the old.
  if any_is_below(applied, @written_at(now - @peak_lag)) { @peak_lag += 1 }
  if @peak_lag <= max_lag { return }
  must_have = @written_at(now - max_lag)
  for k in 0..width {
    @overdue[k] = if applied[k] < must_have[k] { W.from_int(1) } else { @overdue[k] }
  }
}

// Keeps the first `held` replicas in registers, and any others in memory.
simd fn Lanes.run<W, held>(edit self, rules: Rules<W>, group: Group, traffic: W, to: Size) {
  simd512.enable()
  (batch_log, pause_above, max_lag) = (rules.batch_log, rules.pause_above, rules.max_lag)
  var now = @now, cursor = copy @cursor
  var written = copy @written, phase = copy @phase, peak_log = copy @peak_log
  var allowance = copy @allowance, worked_until = copy @worked_until
  var applied = [zeros<W>(); held], speeds = [zeros<W>(); held]
  for r in 0..held { applied[r] = @applied[r] }

  // What every replica would have applied, had there been enough log. A pause is about log from
  // before the last second, so it can go by this, and needn't wait for that second's total.
  var reach = @applied_everywhere()

  while now < to {
    while cursor.due <= now {
      event = group.next_event(edit cursor)
      speed = rules.speeds[event.server][Int(event.is_slow)]
      lane = W.from_int(event.lane)
      var row = copy @speeds[event.server]
      for k in 0..width {
        row[k] = if W.from_int(k) == lane { speed } else { row[k] }
      }

      @speeds[event.server] = row
    }

    for r in 0..held { speeds[r] = @speeds[first_replica + r] }
    is_slow = copy @speeds[primary]
    var whole_log = zeros<W>(), fraction = zeros<W>(), lingers = zeros<W>()
    for k in 0..width {
      whole_log[k] = if is_slow[k] != 0 { rules.slowed.whole_log } else { rules.usual.whole_log }
      fraction[k] = if is_slow[k] != 0 { rules.slowed.fraction } else { rules.usual.fraction }
      lingers[k] = if is_slow[k] != 0 { rules.slowed.lingers } else { rules.usual.lingers }
    }

    until = min(cursor.due, to)
    for second in now..until {
      must_have = @written_at(second - pause_above)
      next = W.from_int(second + 1)
      for k in 0..width {
        runs = reach[k] >= must_have[k]
        turns = runs | (phase[k].turn(W.from_int(one_cycle - 1)) < lingers[k])
        turned = if turns { phase[k].turn(fraction[k]) } else { 0 }
        var log = if runs { whole_log[k] } else { 0 }
        log = min(if turned < phase[k] { log.plus(batch_log) } else { log }, allowance[k])
        phase[k] = turned
        worked_until[k] = if allowance[k] != 0 { next } else { worked_until[k] }
        allowance[k] = allowance[k].minus(log)

        total = written[k].plus(traffic).plus(log)
        peak_log[k] = max(peak_log[k], total.minus(min(reach[k], written[k])))
        written[k] = total
      }

      for r in 0..held {
        for k in 0..width {
          could = applied[r][k].plus(speeds[r][k])
          reach[k] = if r == 0 { could } else { min(reach[k], could) }
          applied[r][k] = min(could, written[k])
        }
      }

      for r in held..@applied.size {
        var row = copy @applied[r]
        speed = copy @speeds[first_replica + r]
        for k in 0..width {
          reach[k] = min(reach[k], row[k].plus(speed[k]))
          row[k] = min(row[k].plus(speed[k]), written[k])
        }

        @applied[r] = row
      }

      @history[(second + 1) & (@history.size - 1)] = written

      // Lag only matters if it's over the limit or sets a record, and one test rules out both.
      if any_is_below(reach, @written_at(second + 1 - min(@peak_lag, max_lag))) {
        @note_lag(reach, second + 1, max_lag)
      }
    }

    now = until
  }

  for r in 0..held { @applied[r] = applied[r] }
  (@now, @cursor) = (now, cursor)
  (@written, @phase, @peak_log) = (written, phase, peak_log)
  (@allowance, @worked_until) = (allowance, worked_until)
}

// Runs seconds in which the traffic doesn't change. The history has to reach back past the pause
// threshold, and past any lag that these seconds could bring.
pub fn Lanes.advance(edit self, rules: Rules<W>, group: Group, traffic: W, to: Size) {
  match @applied.size {
    1 => @run<1>(rules, group, traffic, to)
    2 => @run<2>(rules, group, traffic, to)
    3 => @run<3>(rules, group, traffic, to)
    4 => @run<4>(rules, group, traffic, to)
    5 => @run<5>(rules, group, traffic, to)
    else => @run<6>(rules, group, traffic, to)
  }
}
