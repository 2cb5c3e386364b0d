// Why verdicts on parts of the nights add up to the model's figures for all of them.
part of verdicts

// The verdict is the total of these outcomes.
pub spec fn Verdict.adds_up(self, scenario: Scenario, rehearsal: Rehearsal) -> Bool {
  outcomes = rehearsal.outcomes
  @nights == outcomes.size
    and @good == outcomes.count(outcome => went_well(outcome))
    and @filled == outcomes.count(outcome => outcome.peak_log >= scenario.log_space)
    and @uncleared == outcomes.count(outcome => not outcome.has_cleared)
    and @late == outcomes.count(outcome => outcome.progress.remaining > 0)
    and @too_far_behind == outcomes.count(outcome => outcome.was_too_far_behind)
    and @fewest_rows
      == scenario.table_rows
        - highest(outcomes, each => scenario.table_rows - each.progress.finished)
    and (@latest_finish is none) == (@late > 0)
    and (if @latest_finish is some(at) { at == highest(outcomes, each => each.finished_at else 0) })
    and @peak_lag == rehearsal.peak_lag
    and @peak_log == highest(outcomes, each => each.peak_log)
}

proof fn outcomes_add_up(scenario: Scenario, outcomes: [Outcome], cases: [Case], known_log: Int) {
  require outcomes.size == cases.size, known_log < scenario.log_space
  require every i in 0..cases.size {
    cases[i].scenario == scenario and cases[i].ends_in(outcomes[i], known_log)
  }

  decreases cases.size
  claim outcomes.count(outcome => went_well(outcome)) == cases.count(case => case.goes_well())
  claim outcomes.count(outcome => outcome.peak_log >= scenario.log_space)
    == cases.count(case => case.fills_disk())
  claim outcomes.count(outcome => not outcome.has_cleared)
    == cases.count(case => case.never_clears())
  claim outcomes.count(outcome => outcome.progress.remaining > 0)
    == cases.count(case => case.is_late())
  claim outcomes.count(outcome => outcome.was_too_far_behind)
    == cases.count(case => case.is_too_far_behind())
  claim highest(outcomes, each => scenario.table_rows - each.progress.finished)
    == highest(cases, case => case.rows_left())
  claim highest(outcomes, each => each.finished_at else 0) == highest(cases, case => case.finish())
  claim cases.size == 0
    or highest(outcomes, each => each.peak_log)
      == max(highest(cases, case => case.most_log()), known_log)

  if cases.size > 0 {
    last = cases.size - 1
    outcomes_add_up(scenario, outcomes[..last], cases[..last], known_log)
    prove cases[last].ends_in(outcomes[last], known_log)
  }
}

// A known peak of log changes no count, as long as it's short of a full disk.
pub proof fn Verdict.is_the_models(
  self,
  scenario: Scenario,
  rehearsal: Rehearsal,
  nights: [Night],
  lag: Int,
  log: Int,
) {
  require @adds_up(scenario, rehearsal), is_rehearsal(rehearsal, scenario, @plan, nights, lag, log)
  require nights.size > 0, log < scenario.log_space
  claim @sums_up(scenario, nights, Floors { lag, log })

  outcomes_add_up(
    scenario,
    rehearsal.outcomes,
    Record { scenario, plan: @plan, nights }.cases(),
    log,
  )
}

pub spec fn Verdict.is_sum(self, first: Verdict, second: Verdict) -> Bool {
  @plan == first.plan
    and @nights == first.nights + second.nights
    and @good == first.good + second.good
    and @late == first.late + second.late
    and @too_far_behind == first.too_far_behind + second.too_far_behind
    and @filled == first.filled + second.filled
    and @uncleared == first.uncleared + second.uncleared
    and @fewest_rows == min(first.fewest_rows, second.fewest_rows)
    and (@latest_finish is none) == (first.latest_finish is none or second.latest_finish is none)
    and (if @latest_finish is some(at) {
      at == max(first.latest_finish else 0, second.latest_finish else 0)
    })
    and @peak_lag == max(first.peak_lag, second.peak_lag)
    and @peak_log == max(first.peak_log, second.peak_log)
}

proof fn cases_join(scenario: Scenario, plan: Plan, first: [Night], rest: [Night]) {
  claim Record { scenario, plan, nights: first + rest }.cases()
    == Record { scenario, plan, nights: first }.cases()
      + Record { scenario, plan, nights: rest }.cases()
}

pub proof fn Verdict.joins(
  self,
  first: Verdict,
  second: Verdict,
  scenario: Scenario,
  earlier: [Night],
  later: [Night],
  floors: Floors,
  known: Floors,
) {
  require @is_sum(first, second), first.plan == second.plan
  require first.sums_up(scenario, earlier, floors), second.sums_up(scenario, later, known)
  require known.finish == 0, known.lag <= first.peak_lag, known.log <= first.peak_log
  claim @sums_up(scenario, earlier + later, floors)

  a = Record { scenario, plan: @plan, nights: earlier }.cases()
  b = Record { scenario, plan: @plan, nights: later }.cases()
  cases_join(scenario, @plan, earlier, later)
  highest_joins(a, b, case => case.rows_left())
  highest_joins(a, b, case => case.finish())
  highest_joins(a, b, case => case.most_log())
  worst_lag_joins(scenario, @plan, earlier, later)
}

// More nights never mean fewer full disks, or fewer bad nights.
pub proof fn more_nights_only_hurt(scenario: Scenario, plan: Plan, first: [Night], rest: [Night]) {
  part = Record { scenario, plan, nights: first }
  whole = Record { scenario, plan, nights: first + rest }
  claim part.filled() <= whole.filled()
  claim part.nights.size - part.good() <= whole.nights.size - whole.good()
}

pub proof fn Record.safe_by_counts(self, confidence: Int) {
  claim @is_safe(confidence) == (@filled() == 0 and 100 * @good() >= confidence * @nights.size)
  claim @filled() >= 0
}

pub spec fn floors_of(scenario: Scenario, plan: Plan) -> Floors {
  cycles = scenario.table_rows.ceil_div(plan.batch.rows) * one_cycle
  Floors { finish: min(cycles / max(plan.pace(100), 1), scenario.window.deadline()) }
}

proof fn no_night_is_sooner(case: Case) {
  require not case.is_late()
  claim case.finish() >= floors_of(case.scenario, case.plan).finish

  case.finishes_once(case.end())
  at = case.busy_until(case.end())
  pace = case.plan.pace(100)
  case.turns_at_most(0, at)
  prove case.batches_needed() * one_cycle / pace <= at
}

// After any night at all, an untried plan's finish leaves no trace.
pub proof fn Verdict.forgets_floor(self, scenario: Scenario, nights: [Night]) {
  require @sums_up(scenario, nights, floors_of(scenario, @plan)), nights.size > 0
  claim @sums_up(scenario, nights, Floors {})

  first = Record { scenario, plan: @plan, nights }.cases()[0]
  if @late == 0 { no_night_is_sooner(first) }
}
