// How far along the job should be through the night, and when to abandon it.
import parallel
import ./groups { Group }
import ./lanes
import ./outcome { Rows }
import ./plans { Plan }
import ./scenario { PositiveSeconds, Scenario, TableRows, Window, max_table_rows }

pub data Checkpoint {
  at: PositiveSeconds,
  expected: Rows,  // on the median night
  slowest: Rows,   // on the night that had done the least by then
  abandon_below: Rows,
}

// One night's rows at a checkpoint and at the deadline, had the table been too large to finish.
data Reach { by_then: Rows, by_deadline: Rows } where by_then <= by_deadline

fn moments(window: Window, interval: PositiveSeconds) -> List<PositiveSeconds> {
  claim result.size > 0 and result[result.size - 1] + window.rollback == window.length
  claim every at in result { at + window.rollback <= window.length }

  var all = List<PositiveSeconds>()
  for at in interval..window.deadline() by interval { all.push(at) }
  all.push(window.deadline())
  all
}

// The fewest rows from which some night's pace would still finish the table by the deadline.
fn abandon_below(table_rows: TableRows, reaches: [Reach]) -> Rows {
  // No night that went on to finish is abandoned.
  claim every reach in reaches {
    if reach.by_deadline >= table_rows { min(reach.by_then, table_rows) >= result }
  }

  // A job that's abandoned couldn't have finished at any night's pace, and any other could have.
  claim every reach in reaches {
    result == 0 or result - 1 + (reach.by_deadline - reach.by_then) < table_rows
  }

  claim reaches.is_empty()
    or any reach in reaches { result + (reach.by_deadline - reach.by_then) >= table_rows }

  var most_to_come = 0
  for reach in reaches {
    most_to_come = max(most_to_come, reach.by_deadline - reach.by_then)
  }

  max(table_rows - most_to_come, 0)
}

fn checkpoint(at: PositiveSeconds, table_rows: TableRows, reaches: [Reach]) -> Checkpoint {
  require reaches.size > 0

  var rows = reaches.map(reach => min(reach.by_then, table_rows))
  rows.sort_by_int(count => count)
  Checkpoint {
    at,
    expected: rows[(rows.size - 1) / 2],
    slowest: rows[0],
    abandon_below: abandon_below(table_rows, reaches),
  }
}

pub fn schedule(
  scenario: Scenario,
  plan: Plan,
  groups: [Group],
  interval: PositiveSeconds,
) -> List<Checkpoint> {
  require groups.size > 0

  // The last checkpoint is the deadline, and none of them cuts into the rollback time.
  claim result.size > 0
    and result[result.size - 1].at + scenario.window.rollback == scenario.window.length
  claim every each in result { each.at + scenario.window.rollback <= scenario.window.length }

  times = moments(scenario.window, interval)

  // A night that finishes early hides how much more it could have done, so these runs are given a
  // table that no night can finish. Up to the real table's size, they go just as the real ones do.
  endless = Scenario { ..scenario, table_rows: max_table_rows }
  runs = parallel.map(groups, group => lanes.tallies_at(times, endless, plan, group))
  List.filled_by(times.size, index => {
    var reaches = List<Reach>()
    for at, tallies in runs {
      for lane in 0..groups[at].size {
        reaches.push(Reach {
          by_then: Int(tallies[index][lane]) * plan.batch.rows,
          by_deadline: Int(tallies[times.size - 1][lane]) * plan.batch.rows,
        })
      }
    }

    checkpoint(times[index], scenario.table_rows, reaches)
  })
}
