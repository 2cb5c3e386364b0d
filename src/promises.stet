// What `decide` promises, by subject. Nothing here runs.
part of planner

// ---- The disk

spec fn Findings.spare_disk(self, scenario: Scenario, request: Request) -> Bool {
  :recommend(best, _) = @advice else return true

  // On no night does the recommended plan fill the disk. There's room in the window, and afterwards
  // for as long as the backlog is still clearing.
  has_room = every number in 0..request.nights {
    case = Case { scenario, plan: best.plan, night: drawn(scenario, request.seed, number) }
    not case.fills_disk() and case.spares_disk()
  }

  // Every night on which it never cleared is counted, also for her own settings.
  cases = Record { scenario, plan: best.plan, nights: request.trials(scenario) }.cases()
  counts_uncleared = best.uncleared == cases.count(case => case.never_clears())

  // Nobody is told to carry on with a disk that's full already.
  starts_with_room = scenario.backlog.unmarked_bytes < scenario.log_space
    and (scenario.backlog.marked_bytes else 0) < scenario.log_space

  has_room and counts_uncleared and starts_with_room
}

// ---- The choice of plan

spec fn Findings.choose_well(self, scenario: Scenario, request: Request, tried: [Plan]) -> Bool {
  trials = request.trials(scenario)

  // Every figure is the model's, with each night counted once, and a safe plan is found if any is.
  searches_all = @plans == tried.size
    and @search.has_finalists(scenario, tried, trials)
    and @search.has_best_safe(scenario, tried, trials, request.confidence)

  // Nobody is turned away who could just run a measured batch flat out, up to the lag limit.
  tries_flat_out = every batch in scenario.measured {
    plan = Plan { batch, sleep_ms: 0, pause_above: scenario.max_lag }
    if Record { scenario, plan, nights: trials }.is_safe(request.confidence) {
      @advice is :recommend(_, _)
    }
  }

  // No plan only seems safe because its batches were taken to be cheaper than they are.
  has_true_costs = if @advice is :recommend(best, _) {
    plans.is_backed_by(best.plan.batch, scenario.measured)
  }

  // Nobody is told to carry on with a replica that's too far behind already.
  starts_within_limit = if @advice is :recommend(_, _) { scenario.backlog.lag <= scenario.max_lag }

  searches_all and tries_flat_out and has_true_costs and starts_within_limit
}

// ---- The administrator's own settings

// They're kept if they're safe, and otherwise have no effect on what's recommended.
spec fn Findings.respect_own_settings(self, scenario: Scenario, request: Request) -> Bool {
  trials = request.trials(scenario)
  are_safe = request.own is some(plan)
    and Record { scenario, plan, nights: trials }.is_safe(request.confidence)

  @own?.plan == request.own
    and (if @own is some(own) { own.sums_up(scenario, trials, Floors {}) })
    and @advice.recommended() == if are_safe { @own } else { @search.best_safe }
}

// ---- The checkpoints

spec fn Findings.have_sound_checkpoints(self, scenario: Scenario, request: Request) -> Bool {
  :recommend(best, schedule) = @advice else return true

  // Their figures are the model's.
  cases = Record { scenario, plan: best.plan, nights: request.trials(scenario) }.cases()
  are_true = every checkpoint in schedule { checkpoint.is_true(cases) }

  // On no night does one abandon a job that finishes.
  spare_finishers = every number in 0..request.nights {
    case = Case { scenario, plan: best.plan, night: drawn(scenario, request.seed, number) }
    every checkpoint in schedule { checkpoint.spares(case) }
  }

  // The last abandons any job that hasn't finished, and leaves the rollback time.
  leave_rollback = schedule.last() is some(last)
    and last.abandon_below == scenario.table_rows
    and last.at + scenario.window.rollback == scenario.window.length
    and every checkpoint in schedule { checkpoint.at <= last.at }

  // They come as often as was asked.
  keep_interval = checkpoints.keeps_interval(
    schedule.map(checkpoint => Int(checkpoint.at)),
    request.interval,
    scenario.window.deadline(),
    request.start().elapsed,
  )

  are_true and spare_finishers and leave_rollback and keep_interval
}

// ---- The refusals

// With nothing to recommend, each refusal comes just when it applies.
spec fn Findings.refuse_rightly(self, scenario: Scenario, request: Request, tried: [Plan]) -> Bool {
  :refuse(refusal) = @advice else return true
  if request.standing is none { return refusal == :no_plan_beforehand }

  trials = request.trials(scenario)
  refusal != :no_plan_beforehand
    and (refusal == :abandon) == is_hopeless(scenario, tried, request.own, trials)
    and (refusal == :pause)
      == (scenario.backlog.lag > scenario.max_lag
        and not is_hopeless(scenario, tried, within_limit(scenario, request.own), trials))
}

// The harm that a wrong refusal would do, which is stated without the rule above.
spec fn Findings.refuse_safely(self, scenario: Scenario, request: Request, tried: [Plan]) -> Bool {
  match @advice {
    // Nobody is told to abandon a job that any plan finished on any night.
    :refuse(:abandon) => every plan: Plan {
      if tried.has(plan) or request.own == plan {
        every number in 0..request.nights {
          Case { scenario, plan, night: drawn(scenario, request.seed, number) }.is_late()
        }
      }
    }

    // Nobody is told to wait for the lag limit, unless a job that waits for it can still finish.
    :refuse(:pause) => any plan: Plan {
      plan.pause_above <= scenario.max_lag
        and (tried.has(plan) or request.own == plan)
        and not Record { scenario, plan, nights: request.trials(scenario) }.is_always_late()
    }

    else => true
  }
}
