// Where the job stands when it's planned again during the night. What's left is rehearsed as a
// scenario of its own, whose seconds and rows count from then.
import ./checkpoints { Checkpoint }
import ./outcome { Rows }
import ./scenario { Backlog, Scenario, Seconds, Window }
import ./units { seconds_per_day }

// The default is the opening of the window.
pub data Standing { elapsed: Seconds = 0, done: Rows = 0, backlog: Backlog = Backlog {} }

// Whether some time and some rows are left, and any marked backlog has a replica to belong to.
pub fn Standing.fits(self, scenario: Scenario) -> Bool {
  @elapsed < scenario.window.deadline()
    and @done < scenario.table_rows
    and (@backlog.marked_bytes is none or scenario.has_marks())
}

// A window that opens now and closes with the real one, for the rows that are left.
pub fn Standing.rest_of(self, scenario: Scenario) -> Scenario {
  require @fits(scenario)

  // No row is lost or counted twice.
  claim @done + result.table_rows == scenario.table_rows

  // The clock goes on, and neither the deadline, the close nor the end of the watch moves.
  claim result.window.opens == (scenario.window.opens + @elapsed) % seconds_per_day
  claim @elapsed + result.window.deadline() == scenario.window.deadline()
  claim @elapsed + result.window.length == scenario.window.length
  claim @elapsed + result.longest_watch == max(scenario.longest_watch, @elapsed)

  // The backlog is the one that was given, and nothing else changes.
  claim result == Scenario {
    ..scenario,
    table_rows: result.table_rows,
    window: result.window,
    longest_watch: result.longest_watch,
    backlog: @backlog,
  }

  Scenario {
    ..scenario,
    table_rows: scenario.table_rows - @done,
    window: Window {
      opens: (scenario.window.opens + @elapsed) % seconds_per_day,
      length: scenario.window.length - @elapsed,
      rollback: scenario.window.rollback,
    },
    longest_watch: max(scenario.longest_watch - @elapsed, 0),
    backlog: @backlog,
  }
}

// A checkpoint for the rest of the night, with its time and rows counted from the real opening.
pub fn Standing.since_opening(self, checkpoint: Checkpoint) -> Checkpoint {
  claim result.at == @elapsed + checkpoint.at
  claim result.expected == @done + checkpoint.expected
  claim result.slowest == @done + checkpoint.slowest

  // It abandons just the same jobs, and has no figure that the rows finished already meet.
  claim every rows: Rows {
    (@done + rows < result.abandon_below) == (rows < checkpoint.abandon_below)
  }

  claim result.abandon_below == 0 or result.abandon_below > @done

  Checkpoint {
    at: @elapsed + checkpoint.at,
    expected: @done + checkpoint.expected,
    slowest: @done + checkpoint.slowest,
    abandon_below: if checkpoint.abandon_below == 0 { 0 } else { @done + checkpoint.abandon_below },
  }
}
