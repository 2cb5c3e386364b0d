// Why it makes no difference that the hardest nights go first.
part of planner

proof fn has_every_trial(scenario: Scenario, request: Request, numbers: [u32]) {
  require is_permutation(numbers.map(number => Int(number)), range_list(0, request.nights))

  nights = numbers.map(number => drawn(scenario, request.seed, number))
  claim is_permutation(nights, request.trials(scenario))

  wide = numbers.map(number => Int(number))
  permutation_map(
    wide,
    range_list(0, request.nights),
    number => drawn(scenario, request.seed, number),
  )
  prove nights == wide.map(number => drawn(scenario, request.seed, number))
}

proof fn highest_in_any_order<T: Exact>(items: [T], others: [T], measure: fn(T) -> Int) {
  require is_permutation(items, others)
  claim highest(items, measure) == highest(others, measure)
}

proof fn record_in_any_order(scenario: Scenario, plan: Plan, nights: [Night], others: [Night]) {
  require is_permutation(nights, others)

  (a, b) = (Record { scenario, plan, nights }, Record { scenario, plan, nights: others })
  claim is_permutation(a.cases(), b.cases()) and nights.size == others.size
  claim a.good() == b.good() and a.filled() == b.filled()
}

proof fn verdict_in_any_order(
  verdict: Verdict,
  scenario: Scenario,
  nights: [Night],
  others: [Night],
) {
  require is_permutation(nights, others), verdict.sums_up(scenario, nights, Floors {})
  claim verdict.sums_up(scenario, others, Floors {})

  plan = verdict.plan
  record_in_any_order(scenario, plan, nights, others)
  a = Record { scenario, plan, nights }.cases()
  b = Record { scenario, plan, nights: others }.cases()
  highest_in_any_order(a, b, case => case.rows_left())
  highest_in_any_order(a, b, case => case.finish())
  highest_in_any_order(a, b, case => case.most_log())
  highest_in_any_order(nights, others, night => night_lag(scenario, plan, night))
}

spec fn counts_alike(a: Record, b: Record, confidence: Int) -> Bool {
  a.good() == b.good()
    and a.filled() == b.filled()
    and a.is_safe(confidence) == b.is_safe(confidence)
}

proof fn search_in_any_order(
  found: Search,
  scenario: Scenario,
  plans: [Plan],
  nights: [Night],
  others: [Night],
  confidence: Int,
) {
  require is_permutation(nights, others), found.has_finalists(scenario, plans, nights)
  require found.has_best_safe(scenario, plans, nights, confidence)
  claim found.has_finalists(scenario, plans, others)
  claim found.has_best_safe(scenario, plans, others, confidence)

  prove every plan in plans {
    counts_alike(
      Record { scenario, plan, nights },
      Record { scenario, plan, nights: others },
      confidence,
    )
  }

  prove every finalist in found.finalists { finalist.sums_up(scenario, others, Floors {}) } by {
    verdict_in_any_order(finalist, scenario, nights, others)
  }
}

proof fn schedule_in_any_order(
  schedule: [Checkpoint],
  scenario: Scenario,
  plan: Plan,
  nights: [Night],
  others: [Night],
) {
  a = Record { scenario, plan, nights }.cases()
  b = Record { scenario, plan, nights: others }.cases()

  require is_permutation(nights, others), every checkpoint in schedule { checkpoint.is_true(a) }

  claim every checkpoint in schedule { checkpoint.is_true(b) } by {
    checkpoint.is_true_in_any_order(a, b)
  }
}

proof fn does_no_harm(schedule: [Checkpoint], scenario: Scenario, plan: Plan, request: Request) {
  record = Record { scenario, plan, nights: request.trials(scenario) }

  require record.is_safe(request.confidence)
  require every checkpoint in schedule { checkpoint.is_true(record.cases()) }

  claim every number in 0..request.nights {
    case = Case { scenario, plan, night: drawn(scenario, request.seed, number) }
    not case.fills_disk()
      and case.spares_disk()
      and every checkpoint in schedule { checkpoint.spares(case) }
  } by {
    prove record.cases()[number] == Case { scenario, plan, night: record.nights[number] }
    Case { scenario, plan, night: record.nights[number] }.watch_spares_disk()
  }
}

proof fn starts_within_limits(scenario: Scenario, plan: Plan, request: Request) {
  record = Record { scenario, plan, nights: request.trials(scenario) }

  require record.is_safe(request.confidence)

  claim scenario.backlog.unmarked_bytes < scenario.log_space
  claim (scenario.backlog.marked_bytes else 0) < scenario.log_space
  claim scenario.backlog.lag <= scenario.max_lag

  search.backlog_spoils(record)
  record.safe_by_counts(request.confidence)
}

proof fn own_in_any_order(
  verdict: Verdict,
  scenario: Scenario,
  nights: [Night],
  others: [Night],
  confidence: Confidence,
) {
  require is_permutation(nights, others), verdict.sums_up(scenario, nights, Floors {})

  record = Record { scenario, plan: verdict.plan, nights: others }
  claim verdict.sums_up(scenario, others, Floors {})
  claim verdict.qualifies(confidence) == record.is_safe(confidence)

  verdict_in_any_order(verdict, scenario, nights, others)
  record.safe_by_counts(confidence)
}

proof fn hopeless_in_any_order(
  scenario: Scenario,
  listed: [Plan],
  request: Request,
  nights: [Night],
) {
  trials = request.trials(scenario)

  require is_permutation(nights, trials)

  claim is_hopeless(scenario, listed, request.own, nights)
    == is_hopeless(scenario, listed, request.own, trials)
  claim every plan: Plan {
    if is_hopeless(scenario, listed, request.own, trials)
        and (listed.has(plan) or request.own == plan) {
      every number in 0..request.nights {
        Case { scenario, plan, night: drawn(scenario, request.seed, number) }.is_late()
      }
    }
  }
}
