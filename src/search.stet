// Finds the best plan for each batch size, and the best of those that are safe.
import parallel
import ./groups { Group, nights_of, width }
import ./lanes { Known, Tally, is_tally }
import ./model { Case }
import ./nights { Night }
import ./outcome { Outcome }
import ./overload { Losses, LossForecast }
import ./plans { Plan }
import ./scenario { Scenario }
import ./verdicts { Confidence, Floors, Record, Verdict, floors_of, judge, more_nights_only_hurt }
import ./verdicts { never_fills, untried, went_well }

part proofs/search

pub data Search {
  finalists: List<Verdict>,  // the best plan for each batch size
  best_safe: Verdict?,       // the administrator's own settings aren't among these
}

// Each finalist has its plan's figures on all the nights, and no plan of its batch size did better.
pub spec fn Search.has_finalists(self, scenario: Scenario, plans: [Plan], nights: [Night]) -> Bool {
  (every finalist in @finalists {
    plans.has(finalist.plan) and finalist.sums_up(scenario, nights, Floors {})
  })
    and every plan in plans {
      any finalist in @finalists {
        finalist.plan.batch.rows == plan.batch.rows
          and finalist.beats(Record { scenario, plan, nights })
      }
    }
}

// The best safe plan is safe, and has its true figures. If any plan is safe, there is one, and it
// went well on at least as many nights.
pub spec fn Search.has_best_safe(
  self,
  scenario: Scenario,
  plans: [Plan],
  nights: [Night],
  confidence: Int,
) -> Bool {
  (if @best_safe is some(best) {
    plans.has(best.plan)
      and best.sums_up(scenario, nights, Floors {})
      and Record { scenario, plan: best.plan, nights }.is_safe(confidence)
  })
    and every plan in plans {
      record = Record { scenario, plan, nights }
      if record.is_safe(confidence) { @best_safe is some(best) and best.good >= record.good() }
    }
}

// The shares of the time, the lag limit and the log space that the worst nights used, largest
// first. For a late plan, the time is what its slowest night would have needed at the same pace.
fn strains(verdict: Verdict, scenario: Scenario) -> List<F64> {
  time = match verdict.latest_finish {
    some(at) => F64(at) / F64(scenario.window.deadline())
    none => F64(scenario.table_rows) / F64(verdict.fewest_rows)
  }

  lag = F64(verdict.peak_lag) / F64(scenario.max_lag)
  log = F64(verdict.peak_log) / F64(scenario.log_space)
  [time, lag, log].sorted_by(strain => -strain)
}

type Rank = (Int, Int, List<F64>)

// Lower is better. Among plans that went well as often, the best has the most room under the limit
// that it comes closest to, since the real night won't be quite like the measurements.
//
// No part of a rank falls as nights are added, and `best_of` depends on that.
fn rank(verdict: Verdict, scenario: Scenario) -> Rank {
  claim is_rank_of(result, verdict)

  (verdict.filled, verdict.nights - verdict.good, strains(verdict, scenario))
}

// The place of the first of the best ranks.
fn first_best(ranks: [Rank]) -> Size {
  require ranks.size > 0
  claim result < ranks.size and every other in ranks { is_no_worse(ranks[result], other) }

  var best: Size = 0
  for at in 1..ranks.size {
    if ranks[at] < ranks[best] { best = at }
  }

  best
}

// One of the verdicts that qualify, with the fewest bad nights, if there are any.
spec fn is_choice(choice: Verdict?, verdicts: [Verdict], confidence: Confidence) -> Bool {
  (if choice is some(best) { verdicts.has(best) and best.qualifies(confidence) })
    and every verdict in verdicts {
      if verdict.qualifies(confidence) {
        choice is some(best) and best.nights - best.good <= verdict.nights - verdict.good
      }
    }
}

fn best_safe_of(scenario: Scenario, verdicts: [Verdict], confidence: Confidence) -> Verdict? {
  claim is_choice(result, verdicts, confidence)

  safe = verdicts.filter(verdict => verdict.qualifies(confidence))
  if safe.is_empty() { return none }
  safe[first_best(safe.map(verdict => rank(verdict, scenario)))]
}

spec fn goes_well_enough(outcomes: [Outcome], confidence: Int) -> Bool {
  good = outcomes.count(outcome => went_well(outcome))
  100 * good >= confidence * outcomes.size
}

// Rehearses every plan on every night. This defines what `race` has to find.
pub fn plain_search(
  scenario: Scenario,
  plans: [Plan],
  nights: [Night],
  confidence: Confidence,
) -> Search {
  require nights.size > 0, nights.all(night => night.fits(scenario))
  claim if result.best_safe is some(best) {
    outcomes = lanes.rehearse(scenario, best.plan, nights).outcomes
    never_fills(outcomes, scenario.log_space) and goes_well_enough(outcomes, confidence)
  }

  claim if result.best_safe is none {
    every plan in plans {
      outcomes = lanes.rehearse(scenario, plan, nights).outcomes
      not (never_fills(outcomes, scenario.log_space) and goes_well_enough(outcomes, confidence))
    }
  }

  verdicts =
    parallel.map(plans, plan => judge(scenario, plan, lanes.rehearse(scenario, plan, nights)))
  finalists = verdicts.chunks_by(verdict => verdict.plan.batch.rows).map(alike => {
    alike.min_by(verdict => rank(verdict, scenario)) else panic("a chunk is never empty")
  })

  Search { finalists, best_safe: best_safe_of(scenario, verdicts, confidence) }
}

// A plan, with its verdict on the first few groups of nights.
type Contender {
  verdict: Verdict,
  groups_done: Size = 0,
  sure: Losses,               // over all of the nights
  has_run_job: Bool = false,  // whether that went into `sure`
}

// Its rank, with the losses that are sure to come. Losses that every plan has would otherwise rise
// with each night, so that the plan with the fewest nights led, and none was ever dropped.
fn Contender.rank(self, scenario: Scenario) -> Rank {
  claim @has_rank(result)

  (filled, bad, rest) = rank(@verdict, scenario)
  (max(filled, @sure.filled), max(bad, @sure.bad), rest)
}

// Whether most of its nights so far had a kind of loss that's only known to come on a minority.
fn Contender.loses_unexpectedly(self, nights: Size) -> Bool {
  so_far = @verdict.nights
  (2 * @verdict.filled > so_far and 2 * @sure.filled < nights)
    or (2 * @verdict.good < so_far and 2 * @sure.bad < nights)
}

fn rehearse_part(scenario: Scenario, plan: Plan, group: Group, known: Known) -> Verdict {
  // A known peak mustn't make another night look as if it had filled the disk.
  require known.log < scenario.log_space
  claim result.plan == plan
  claim result.sums_up(scenario, group.nights(), Floors { lag: known.lag, log: known.log })

  rehearsal = lanes.rehearse_group(scenario, plan, group, known)
  verdict = judge(scenario, plan, rehearsal)
  proof verdict.is_the_models(scenario, rehearsal, group.nights(), known.lag, known.log)
  verdict
}

// Rehearses it on as many groups again as it has had.
fn Contender.go_on(edit self, scenario: Scenario, groups: [Group]) {
  spec floors = floors_of(scenario, old @verdict.plan)
  proved require @is_true(scenario, @verdict.plan, groups)
  claim @is_true(scenario, old @verdict.plan, groups)

  plan = @verdict.plan
  done = @groups_done
  next = groups[done..].first_items(max(done, 1))
  known = Known { lag: @verdict.peak_lag, log: min(@verdict.peak_log, scenario.log_space - 1) }
  parts = parallel.map(next, group => rehearse_part(scenario, plan, group, known))
  for at, part in parts {
    // The verdict has each night of the groups so far just once.
    invariant @verdict.sums_up(scenario, nights_of(groups[..done + at]), floors)

    spec before = @verdict
    spec (earlier, later) = (nights_of(groups[..done + at]), groups[done + at].nights())
    @verdict.add(part)
    proof @verdict.joins(before, part, scenario, earlier, later, floors, Floors {
      lag: known.lag,
      log: known.log,
    })
  }

  @groups_done = done + next.size
}

// Gives more nights only to the plan that ranks best so far. More nights can't improve the others,
// so one that's still ahead after its last night is the best.
fn best_of(scenario: Scenario, plans: [Plan], groups: [Group], forecast: LossForecast?) -> Verdict {
  spec nights = nights_of(groups)
  proved require if forecast is some(foreseen) { foreseen.is_true(scenario, groups) }
  require plans.size > 0, groups.size > 0
  claim plans.has(result.plan) and result.sums_up(scenario, nights, Floors {})
  claim every plan in plans { result.beats(Record { scenario, plan, nights }) }

  count = groups.sum(group => group.size)
  var contenders = plans.map(plan => Contender {
    verdict: untried(scenario, plan),
    sure: if forecast is some(foreseen) {
      foreseen.losses(scenario, plan, groups, runs_job: false)
    } else {
      Losses {}
    },
  })

  var ranks = contenders.map(contender => contender.rank(scenario))
  loop {
    invariant contenders.size == plans.size and ranks.size == plans.size
    invariant every i in 0..plans.size {
      contenders[i].is_true(scenario, plans[i], groups) and contenders[i].has_rank(ranks[i])
    }

    at = first_best(ranks)
    if contenders[at].groups_done == groups.size {
      prove every i in 0..plans.size {
        contenders[at].verdict.beats(Record { scenario, plan: plans[i], nights })
      } by {
        leader_beats(contenders[at], contenders[i], ranks[at], ranks[i], scenario, groups)
      }

      proof contenders[at].verdict.forgets_floor(scenario, nights)
      return contenders[at].verdict
    }

    edit leader = contenders[at]
    if forecast is some(foreseen) and not leader.has_run_job and leader.loses_unexpectedly(count) {
      leader.sure = foreseen.losses(scenario, leader.verdict.plan, groups, runs_job: true)
      leader.has_run_job = true
    } else {
      leader.go_on(scenario, groups)
    }

    ranks[at] = leader.rank(scenario)
  }
}

// One plan's verdict on all of the nights.
pub fn verdict_on(scenario: Scenario, plan: Plan, groups: [Group]) -> Verdict {
  require groups.size > 0
  claim result.plan == plan and result.sums_up(scenario, nights_of(groups), Floors {})

  best_of(scenario, [plan], groups, none)
}

pub fn race(scenario: Scenario, plans: [Plan], groups: [Group], confidence: Confidence) -> Search {
  spec nights = nights_of(groups)
  require groups.size > 0
  claim result.has_finalists(scenario, plans, nights)
  claim result.has_best_safe(scenario, plans, nights, confidence)

  sizes = plans.chunks_by(plan => plan.batch.rows).list()
  forecast = overload.forecast(scenario, plans, groups)
  finalists = parallel.map(sizes, alike => best_of(scenario, alike, groups, forecast))
  found = Search { finalists, best_safe: best_safe_of(scenario, finalists, confidence) }
  proof sizes_cover(plans)
  prove every at in 0..sizes.size {
    every plan in sizes[at] {
      found.finalists[at].plan.batch.rows == plan.batch.rows
        and found.finalists[at].beats(Record { scenario, plan, nights })
    }
  }

  proof found.follows_from_finalists(scenario, plans, nights, confidence)
  found
}

fn finishes_in(scenario: Scenario, plan: Plan, group: Group) -> Bool {
  claim result == not Record { scenario, plan, nights: group.nights() }.is_always_late()

  tally = lanes.tallies_at([scenario.window.deadline()], scenario, plan, group)[0]
  proof reads_finishes(tally, scenario, plan, group)
  tally.any(batches => Int(batches) * plan.batch.rows >= scenario.table_rows)
}

// Whether it finishes by the deadline on any night, whatever its lag or log. The race can't say,
// since the plans that it drops may be just the ones that finish.
pub fn ever_finishes(scenario: Scenario, plan: Plan, groups: [Group]) -> Bool {
  claim result == not Record { scenario, plan, nights: nights_of(groups) }.is_always_late()

  proof late_in_every_group(scenario, plan, groups)
  parallel.map(groups, group => finishes_in(scenario, plan, group)).has(true)
}
