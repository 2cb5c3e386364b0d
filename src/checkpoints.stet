// How far along the job should be through the night, and when to abandon it.
import parallel
import ./groups { Group, nights_of }
import ./lanes { Tally, is_tally }
import ./model { Case }
import ./outcome { Rows }
import ./plans { Plan }
import ./scenario { PositiveSeconds, Scenario, Seconds, TableRows, Window, max_table_rows }
import ./verdicts { Record }

part proofs/checkpoints

pub data Checkpoint {
  at: PositiveSeconds,
  expected: Rows,  // on the median night
  slowest: Rows,   // on the night that had done the least by then
  abandon_below: Rows,
}

// A night that finishes early hides how much more it could have done. So its pace is taken from the
// same night with a table that's too large to finish.
spec fn endless(case: Case) -> Case {
  Case { ..case, scenario: Scenario { ..case.scenario, table_rows: max_table_rows } }
}

spec fn reach_by(case: Case, t: Int) -> Int { endless(case).batches(t) * case.plan.batch.rows }

spec fn still_to_come(case: Case, t: Int) -> Int {
  reach_by(case, case.deadline()) - reach_by(case, t)
}

spec fn is_lowest(rows: Int, all: [Int]) -> Bool {
  all.has(rows) and every each in all { rows <= each }
}

// The middle one, or the lower of the middle two.
spec fn is_median(rows: Int, all: [Int]) -> Bool {
  all.count(each => each < rows) <= (all.size - 1) / 2 < all.count(each => each <= rows)
}

// It abandons no night that goes on to finish.
pub spec fn Checkpoint.spares(self, case: Case) -> Bool {
  case.is_late() or case.rows(@at) >= @abandon_below
}

// Its figures are the model's for these nights. A job that it abandons couldn't have finished at
// any night's pace, and any other could have.
pub spec fn Checkpoint.is_true(self, cases: [Case]) -> Bool {
  rows = cases.map(case => case.rows(@at))
  is_lowest(@slowest, rows)
    and is_median(@expected, rows)
    and (every case in cases { @spares(case) })
    and (every case in cases {
      @abandon_below == 0
        or @abandon_below - 1 + still_to_come(case, @at) < case.scenario.table_rows
    })
    and any case in cases {
      @abandon_below + still_to_come(case, @at) >= case.scenario.table_rows
    }
}

// One night's rows at a checkpoint and at the deadline, had the table been too large to finish.
data Reach { by_then: Rows, by_deadline: Rows } where by_then <= by_deadline

// Whether these times come one interval apart, until the deadline cuts one short. The intervals
// count from the real opening, which was `elapsed` seconds before the times' own start.
pub spec fn keeps_interval(
  times: [Int],
  interval: PositiveSeconds,
  deadline: Int,
  elapsed: Seconds,
) -> Bool {
  gone = elapsed % interval
  (times.size - 1) * interval - gone < deadline
    and every i in 0..times.size { times[i] == min((i + 1) * interval - gone, deadline) }
}

fn moments(
  window: Window,
  interval: PositiveSeconds,
  elapsed: Seconds = 0,
) -> List<PositiveSeconds> {
  claim keeps_interval(result.map(at => Int(at)), interval, window.deadline(), elapsed)
  claim result.size > 0 and result[result.size - 1] + window.rollback == window.length
  claim every at in result { at + window.rollback <= window.length }

  var all = List<PositiveSeconds>()
  for at in interval - elapsed % interval..window.deadline() by interval { all.push(at) }
  all.push(window.deadline())
  all
}

// The fewest rows from which some night's pace would still finish the table by the deadline.
fn abandon_below(table_rows: TableRows, reaches: [Reach]) -> Rows {
  // No night that went on to finish is abandoned.
  claim every reach in reaches {
    if reach.by_deadline >= table_rows { min(reach.by_then, table_rows) >= result }
  }

  // A job that's abandoned couldn't have finished at any night's pace, and any other could have.
  claim every reach in reaches {
    result == 0 or result - 1 + (reach.by_deadline - reach.by_then) < table_rows
  }

  claim reaches.is_empty()
    or any reach in reaches { result + (reach.by_deadline - reach.by_then) >= table_rows }

  var most_to_come = 0
  for reach in reaches {
    most_to_come = max(most_to_come, reach.by_deadline - reach.by_then)
  }

  max(table_rows - most_to_come, 0)
}

fn checkpoint(at: PositiveSeconds, table_rows: TableRows, reaches: [Reach]) -> Checkpoint {
  require reaches.size > 0
  claim result.at == at and result.fits(table_rows, reaches)

  var rows = reaches.map(reach => min(reach.by_then, table_rows))
  rows.sort_by_int(count => count)
  proof middle_is_median(rows)
  Checkpoint {
    at,
    expected: rows[(rows.size - 1) / 2],
    slowest: rows[0],
    abandon_below: abandon_below(table_rows, reaches),
  }
}

// Each night's reach, from its group's tallies at the time with this index, and at the last.
fn reaches_at(
  index: Size,
  runs: [List<Tally>],
  groups: [Group],
  plan: Plan,
  scenario: ProofOnly<Scenario>,
  times: ProofOnly<List<PositiveSeconds>>,
) -> List<Reach> {
  spec long = Scenario { ..scenario, table_rows: max_table_rows }
  proved require index < times.size and times[times.size - 1] == scenario.window.deadline()
  proved require runs.size == groups.size and every g in 0..runs.size {
    runs[g].size == times.size
      and every i in 0..times.size { is_tally(runs[g][i], long, plan, groups[g], times[i]) }
  }

  claim are_reaches(
    result,
    Record { scenario, plan, nights: nights_of(groups) }.cases(),
    times[index],
  )

  var reaches = List<Reach>()
  for g, tallies in runs {
    spec earlier = nights_of(groups[..g])

    (then, last) = (tallies[index], tallies[tallies.size - 1])
    for lane in 0..groups[g].size {
      spec nights = earlier + groups[g].nights()[..lane]

      invariant are_reaches(reaches, Record { scenario, plan, nights }.cases(), times[index])

      reaches.push(Reach {
        by_then: Int(then[lane]) * plan.batch.rows,
        by_deadline: Int(last[lane]) * plan.batch.rows,
      })
    }
  }

  reaches
}

pub fn schedule(
  scenario: Scenario,
  plan: Plan,
  groups: [Group],
  interval: PositiveSeconds,
  elapsed: Seconds = 0,
) -> List<Checkpoint> {
  spec cases = Record { scenario, plan, nights: nights_of(groups) }.cases()
  require groups.size > 0

  // The last checkpoint is the deadline, and none of them cuts into the rollback time.
  claim result.size > 0
    and result[result.size - 1].at + scenario.window.rollback == scenario.window.length
  claim every each in result { each.at + scenario.window.rollback <= scenario.window.length }
  claim every each in result { each.is_true(cases) }
  claim keeps_interval(
    result.map(each => Int(each.at)),
    interval,
    scenario.window.deadline(),
    elapsed,
  )

  // At the deadline, any job that hasn't finished is abandoned.
  claim result[result.size - 1].abandon_below == scenario.table_rows

  times = moments(scenario.window, interval, elapsed)
  long = Scenario { ..scenario, table_rows: max_table_rows }
  runs = parallel.map(groups, group => lanes.tallies_at(times, long, plan, group))
  var checkpoints = List<Checkpoint>()
  for index, at in times {
    reaches = reaches_at(index, runs, groups, plan, proof_only(scenario), proof_only(times))
    each = checkpoint(at, scenario.table_rows, reaches)
    proof each.is_the_models(scenario, reaches, cases)
    checkpoints.push(each)
  }

  checkpoints
}
