// What comes of rehearsing a plan. The plain run and the lanes both answer in these terms.
import ./scenario { Lag, Second, TableRows }

pub type Rows = Int where it >= 0

pub type Progress { pub readonly finished: Rows, pub readonly remaining: Rows }

pub fn Progress.new(table_rows: TableRows) -> Progress {
  claim result.finished == 0 and result.remaining == table_rows

  Progress { finished: 0, remaining: table_rows }
}

// The table's last batch is short if fewer rows remain.
pub fn Progress.rewrite(edit self, rows: Rows) {
  claim @finished + @remaining == old @finished + old @remaining
  claim @finished == old @finished + min(rows, old @remaining)

  rewritten = min(rows, @remaining)
  @finished += rewritten
  @remaining -= rewritten
}

// One night under one plan. A night goes on after the log disk fills, to show how much it needed.
pub data Outcome {
  progress: Progress,  // at the deadline
  finished_at: Second?,
  peak_log: Int,  // the most log that was waiting for the slowest replica
  was_too_far_behind: Bool,
  watched_until: Second,
  has_cleared: Bool,  // whether the backlog had, by then
}

// Many nights under one plan. `peak_lag` is the furthest that any unmarked replica fell behind
// while lag counted. That stops before a night's `watched_until` if by then only marked replicas
// are being waited for.
pub data Rehearsal { outcomes: List<Outcome>, peak_lag: Lag }
