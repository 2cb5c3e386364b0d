// Finds the best plan for each batch size, and chooses the one to recommend.
import parallel
import ./groups { Group, of_nights }
import ./lanes { Known }
import ./nights { Night }
import ./outcome { Outcome, Rehearsal, Rows }
import ./plans { Plan, one_cycle }
import ./scenario { Scenario, Second }

// The percentage of nights that have to go well.
pub type Confidence = Int where 1 <= it <= 100

// How one plan did over all the nights.
pub data Verdict {
  plan: Plan,
  nights: Size,
  good: Size,  // nights that finished with no replica too far behind
  late: Size,
  too_far_behind: Size,
  filled: Size,
  fewest_rows: Rows,
  latest_finish: Second?,  // none if any night was late
  peak_lag: Second,
  peak_log: Int,
}

pub data Search {
  finalists: List<Verdict>,  // the best plan for each batch size
  recommended: Verdict?,
}

fn judge(scenario: Scenario, plan: Plan, rehearsal: Rehearsal) -> Verdict {
  claim result.plan == plan and result.nights == rehearsal.outcomes.size
  claim result.good == rehearsal.outcomes.count(outcome => went_well(outcome))
  claim (result.filled == 0) == never_fills(rehearsal.outcomes, scenario.log_space)

  outcomes = rehearsal.outcomes[..]
  var fewest_rows: Rows = scenario.table_rows, latest_finish: Second = 0, peak_log = 0
  for outcome in outcomes {
    fewest_rows = min(fewest_rows, outcome.progress.finished)
    peak_log = max(peak_log, outcome.peak_log)
    if outcome.finished_at is some(at) { latest_finish = max(latest_finish, at) }
  }

  late = outcomes.count(outcome => outcome.progress.remaining > 0)
  Verdict {
    plan,
    nights: outcomes.size,
    good: outcomes.count(outcome => went_well(outcome)),
    late,
    too_far_behind: outcomes.count(outcome => outcome.was_too_far_behind),
    filled: outcomes.count(outcome => outcome.peak_log >= scenario.log_space),
    fewest_rows,
    latest_finish: if late == 0 { latest_finish } else { none },
    peak_lag: rehearsal.peak_lag,
    peak_log,
  }
}

// Adds the same plan's verdict on other nights.
fn Verdict.add(edit self, other: Verdict) {
  @nights += other.nights
  @good += other.good
  @late += other.late
  @too_far_behind += other.too_far_behind
  @filled += other.filled
  @fewest_rows = min(@fewest_rows, other.fewest_rows)
  @latest_finish = match (@latest_finish, other.latest_finish) {
    (some(ours), some(theirs)) => max(ours, theirs)
    else => none
  }

  @peak_lag = max(@peak_lag, other.peak_lag)
  @peak_log = max(@peak_log, other.peak_log)
}

fn went_well(outcome: Outcome) -> Bool {
  claim result == (outcome.progress.remaining <= 0 and not outcome.was_too_far_behind)

  outcome.progress.remaining == 0 and not outcome.was_too_far_behind
}

pub fn Verdict.qualifies(self, confidence: Confidence) -> Bool {
  @filled == 0 and @good * 100 >= confidence * @nights
}

// The shares of the time, the lag limit and the log space that the worst nights used, largest
// first. For a late plan, the time is what its slowest night would have needed at the same pace.
fn Verdict.strains(self, scenario: Scenario) -> List<F64> {
  time = match @latest_finish {
    some(at) => F64(at) / F64(scenario.window.deadline())
    none => F64(scenario.table_rows) / F64(@fewest_rows)
  }

  lag = F64(@peak_lag) / F64(scenario.max_lag)
  log = F64(@peak_log) / F64(scenario.log_space)
  [time, lag, log].sorted_by(strain => -strain)
}

type Rank = (Int, Int, List<F64>)

// Lower is better. Among plans that went well as often, the best has the most room under the limit
// that it comes closest to, since the real night won't be quite like the measurements.
//
// No part of a rank falls as nights are added, and `best_of` depends on that.
fn Verdict.rank(self, scenario: Scenario) -> Rank { (@filled, @nights - @good, @strains(scenario)) }

fn recommend(scenario: Scenario, verdicts: [Verdict], confidence: Confidence) -> Verdict? {
  claim if result is some(best) { verdicts.has(best) and best.qualifies(confidence) }
  claim if result is none {
    every verdict in verdicts { not verdict.qualifies(confidence) }
  }

  verdicts
    .filter(verdict => verdict.qualifies(confidence))
    .min_by(verdict => verdict.rank(scenario))
}

spec fn never_fills(outcomes: [Outcome], log_space: Int) -> Bool {
  every outcome in outcomes { outcome.peak_log < log_space }
}

spec fn goes_well_enough(outcomes: [Outcome], confidence: Int) -> Bool {
  good = outcomes.count(outcome => went_well(outcome))
  100 * good >= confidence * outcomes.size
}

// Rehearses every plan on every night. This defines what `search` has to find.
pub fn plain_search(
  scenario: Scenario,
  plans: [Plan],
  nights: [Night],
  confidence: Confidence,
) -> Search {
  require nights.size > 0, nights.all(night => night.fits(scenario))
  claim if result.recommended is some(best) {
    outcomes = lanes.rehearse(scenario, best.plan, nights).outcomes
    never_fills(outcomes, scenario.log_space) and goes_well_enough(outcomes, confidence)
  }

  claim if result.recommended is none {
    every plan in plans {
      outcomes = lanes.rehearse(scenario, plan, nights).outcomes
      not (never_fills(outcomes, scenario.log_space) and goes_well_enough(outcomes, confidence))
    }
  }

  verdicts =
    parallel.map(plans, plan => judge(scenario, plan, lanes.rehearse(scenario, plan, nights)))
  finalists = verdicts.chunks_by(verdict => verdict.plan.batch.rows).map(alike => {
    alike.min_by(verdict => verdict.rank(scenario)) else panic("a chunk is never empty")
  })

  Search { finalists, recommended: recommend(scenario, verdicts, confidence) }
}

// A plan, with its verdict on the first few groups of nights.
type Contender { verdict: Verdict, rank: Rank, groups_done: Size }

fn Contender.new(scenario: Scenario, verdict: Verdict, groups_done: Size) -> Contender {
  Contender { verdict, rank: verdict.rank(scenario), groups_done }
}

// A verdict on no nights. It has the finish of a job that's never slowed or paused, which no night
// can beat, so a plan that sleeps too long is out before its first.
fn untried(scenario: Scenario, plan: Plan) -> Verdict {
  cycles = i128(scenario.table_rows.ceil_div(plan.batch.rows)) * one_cycle
  soonest = min(cycles / plan.pace(100), i128(scenario.window.deadline()))
  Verdict {
    ..judge(scenario, plan, Rehearsal { outcomes: [], peak_lag: 0 }),
    latest_finish: Int(soonest),
  }
}

// Gives more nights only to the plan that ranks best so far. More nights can't improve the others,
// so one that's still ahead after its last night is the best.
fn best_of(scenario: Scenario, plans: [Plan], groups: [Group]) -> Verdict {
  var contenders = plans.map(plan => Contender(scenario, untried(scenario, plan), 0))
  loop {
    at = contenders.find_min_by(contender => contender.rank) else panic("there's always a plan")
    leader = contenders[at]
    if leader.groups_done == groups.size { return leader.verdict }

    plan = leader.verdict.plan
    next = groups[leader.groups_done..].first_items(max(leader.groups_done, 1))

    // A known peak mustn't make another night look as if it had filled the disk.
    known = Known {
      lag: leader.verdict.peak_lag,
      log: min(leader.verdict.peak_log, scenario.log_space - 1),
    }

    parts = parallel.map(next, group => {
      judge(scenario, plan, lanes.rehearse_group(scenario, plan, group, known))
    })

    var verdict = copy leader.verdict
    for part in parts { verdict.add(part) }
    contenders[at] = Contender(scenario, verdict, leader.groups_done + next.size)
  }
}

pub fn race(scenario: Scenario, plans: [Plan], groups: [Group], confidence: Confidence) -> Search {
  sizes = plans.chunks_by(plan => plan.batch.rows).list()
  finalists = parallel.map(sizes, alike => best_of(scenario, alike, groups))
  Search { finalists, recommended: recommend(scenario, finalists, confidence) }
}

// Says what `race` finds, in terms of the nights that its groups stand for.
pub fn search(
  scenario: Scenario,
  plans: [Plan],
  nights: [Night],
  confidence: Confidence,
) -> Search {
  require nights.size > 0, nights.all(night => night.fits(scenario))
  tested claim same as plain_search

  race(scenario, plans, of_nights(scenario, nights), confidence)
}
