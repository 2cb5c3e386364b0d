// How one plan did on some nights, and what it takes for a plan to be safe.
import ./model { Case, highest, highest_joins, is_rehearsal, slower_is_no_faster, worst_lag }
import ./model { worst_lag_joins }
import ./nights { Night }
import ./outcome { Outcome, Rehearsal, Rows }
import ./plans { Plan, one_cycle }
import ./scenario { Lag, Scenario, Second }

part proofs/verdicts

// The percentage of nights that have to go well.
pub type Confidence = Int where 1 <= it <= 100

pub data Verdict {
  plan: Plan,
  nights: Size,
  good: Size,  // nights that finished with no replica too far behind
  late: Size,
  too_far_behind: Size,
  filled: Size,
  uncleared: Size,  // nights whose backlog outlasted the watch
  fewest_rows: Rows,
  latest_finish: Second?,  // none if any night was late
  peak_lag: Lag,
  peak_log: Int,
}

// One plan on some nights, by the model.
pub spec data Record { scenario: Scenario, plan: Plan, nights: List<Night> }

pub spec fn Record.cases(self) -> [Case] {
  @nights.map(night => Case { scenario: @scenario, plan: @plan, night })
}

pub spec fn Record.good(self) -> Int { @cases().count(case => case.goes_well()) }

pub spec fn Record.filled(self) -> Int { @cases().count(case => case.fills_disk()) }

pub spec fn Record.is_safe(self, confidence: Int) -> Bool {
  (every night in @nights {
    not Case { scenario: @scenario, plan: @plan, night }.fills_disk()
  }) and 100 * @good() >= confidence * @nights.size
}

pub spec fn Record.is_always_late(self) -> Bool {
  every night in @nights { Case { scenario: @scenario, plan: @plan, night }.is_late() }
}

// Figures that a verdict may have in place of any lower ones.
pub spec data Floors { finish: Int = 0, lag: Int = 0, log: Int = 0 }

// Whether every count and every worst figure is the model's, for its plan on these nights.
pub spec fn Verdict.sums_up(self, scenario: Scenario, nights: [Night], floors: Floors) -> Bool {
  record = Record { scenario, plan: @plan, nights }
  cases = record.cases()
  @nights == nights.size
    and @good == record.good()
    and @filled == record.filled()
    and @uncleared == cases.count(case => case.never_clears())
    and @late == cases.count(case => case.is_late())
    and @too_far_behind == cases.count(case => case.is_too_far_behind())
    and @fewest_rows == scenario.table_rows - highest(cases, case => case.rows_left())
    and (@latest_finish is none) == (@late > 0)
    and (if @latest_finish is some(at) {
      at == max(highest(cases, case => case.finish()), floors.finish)
    })
    and @peak_lag == max(worst_lag(scenario, @plan, nights), floors.lag)
    and @peak_log == max(highest(cases, case => case.most_log()), floors.log)
}

pub fn judge(scenario: Scenario, plan: Plan, rehearsal: Rehearsal) -> Verdict {
  claim result.plan == plan and result.nights == rehearsal.outcomes.size
  claim result.good == rehearsal.outcomes.count(outcome => went_well(outcome))
  claim (result.filled == 0) == never_fills(rehearsal.outcomes, scenario.log_space)
  claim result.adds_up(scenario, rehearsal)

  outcomes = rehearsal.outcomes[..]
  var fewest_rows: Rows = scenario.table_rows, latest_finish: Second = 0, peak_log = 0
  for done, outcome in outcomes {
    invariant fewest_rows
      == scenario.table_rows
        - highest(outcomes[..done], each => scenario.table_rows - each.progress.finished)
    invariant latest_finish == highest(outcomes[..done], each => each.finished_at else 0)
    invariant peak_log == highest(outcomes[..done], each => each.peak_log)

    fewest_rows = min(fewest_rows, outcome.progress.finished)
    peak_log = max(peak_log, outcome.peak_log)
    if outcome.finished_at is some(at) { latest_finish = max(latest_finish, at) }
  }

  late = outcomes.count(outcome => outcome.progress.remaining > 0)
  Verdict {
    plan,
    nights: outcomes.size,
    good: outcomes.count(outcome => went_well(outcome)),
    late,
    too_far_behind: outcomes.count(outcome => outcome.was_too_far_behind),
    filled: outcomes.count(outcome => outcome.peak_log >= scenario.log_space),
    uncleared: outcomes.count(outcome => not outcome.has_cleared),
    fewest_rows,
    latest_finish: if late == 0 { latest_finish } else { none },
    peak_lag: rehearsal.peak_lag,
    peak_log,
  }
}

// A verdict on no nights. It has the finish of a job that's never slowed or paused, which no night
// can beat, so a plan that sleeps too long is out before its first.
pub fn untried(scenario: Scenario, plan: Plan) -> Verdict {
  claim result.plan == plan and result.sums_up(scenario, [], floors_of(scenario, plan))

  cycles = i128(scenario.table_rows.ceil_div(plan.batch.rows)) * one_cycle
  soonest = min(cycles / plan.pace(100), i128(scenario.window.deadline()))
  Verdict {
    ..judge(scenario, plan, Rehearsal { outcomes: [], peak_lag: 0 }),
    latest_finish: Int(soonest),
  }
}

// Adds the same plan's verdict on other nights.
pub fn Verdict.add(edit self, other: Verdict) {
  claim @is_sum(old self, other)

  @nights += other.nights
  @good += other.good
  @late += other.late
  @too_far_behind += other.too_far_behind
  @filled += other.filled
  @uncleared += other.uncleared
  @fewest_rows = min(@fewest_rows, other.fewest_rows)
  @latest_finish = match (@latest_finish, other.latest_finish) {
    (some(ours), some(theirs)) => max(ours, theirs)
    else => none
  }

  @peak_lag = max(@peak_lag, other.peak_lag)
  @peak_log = max(@peak_log, other.peak_log)
}

pub fn went_well(outcome: Outcome) -> Bool {
  claim result == (outcome.progress.remaining <= 0 and not outcome.was_too_far_behind)

  outcome.progress.remaining == 0 and not outcome.was_too_far_behind
}

pub spec fn never_fills(outcomes: [Outcome], log_space: Int) -> Bool {
  every outcome in outcomes { outcome.peak_log < log_space }
}

pub fn Verdict.qualifies(self, confidence: Confidence) -> Bool {
  @filled == 0 and @good * 100 >= confidence * @nights
}

// Whether it has no more full disks than another plan, and if as many, no fewer good nights.
pub spec fn Verdict.beats(self, other: Record) -> Bool {
  @filled < other.filled() or (@filled == other.filled() and @good >= other.good())
}
