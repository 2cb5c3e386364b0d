import ./plans { Plan }
import ./samples
import ./scenario { Batch }

const verdict = Verdict {
  plan: Plan { batch: Batch { rows: 2000, micros: 1000, log: 1 }, sleep_ms: 35, pause_above: 5 },
  nights: 1000,
  good: 997,
  late: 1,
  too_far_behind: 2,
  filled: 0,
  uncleared: 0,
  fewest_rows: 900,
  latest_finish: none,
  peak_lag: 75,
  peak_log: 12_340,
}

test "a recommendation owns up to its bad nights" {
  expect recommendation(samples.small(), verdict) == """
    Recommended settings
      Batch size  2,000 rows
      Sleep       35ms before each batch
      Pause       while any replica is more than 5s behind

    They went well on 997 of 1,000 nights. At worst:
      Finish      late on 1 night, for a deadline of 23:01:40
      Lag         1m15s, for a limit of 15s
      Log         12.3kB, in a space of 100.0kB

    """
}

test "one row and one night are singular" {
  plan = Plan { ..verdict.plan, batch: Batch { ..verdict.plan.batch, rows: 1 } }
  text = recommendation(samples.small(), Verdict { ..verdict, plan, nights: 1, good: 1 })
  expect text.contains("Batch size  1 row\n") and text.contains("on 1 of 1 night.")
}

test "the warning's count is written as usual" {
  expect warning(1).contains(" on 1 night, ") and warning(1200).contains(" on 1,200 nights, ")
}

test "the timetable ends with the deadline and the rollback time" {
  checkpoints = [
    Checkpoint { at: 60, expected: 800, slowest: 600, abandon_below: 0 },
    Checkpoint { at: 100, expected: 1000, slowest: 990, abandon_below: 1000 },
  ]

  expect timetable(samples.small(), checkpoints) == """
    Checkpoints, in rows finished since 23:00
        Time  Elapsed  Expected  Slowest night  Abandon below
       23:01       1m       800            600              -
    23:01:40    1m40s     1,000            990          1,000

    Abandon the job at 23:01:40, 1m40s in, if it hasn't finished.
    That leaves 20s to roll back before the window closes at 23:02.

    """
}

test "the comparison has one line for each batch size" {
  larger = Plan { ..verdict.plan, batch: Batch { ..verdict.plan.batch, rows: 5000 } }
  verdicts = [
    verdict,
    Verdict { ..verdict, plan: larger, good: 998, late: 0, filled: 4, latest_finish: 90 },
  ]

  expect comparison(samples.small(), verdicts) == """
    Each batch size at its best: counts of nights, and then the worst figures
    Batch  Sleep  Pause  Good  Late  Behind  Disk full    Finish    Lag     Log
    2,000   35ms     5s   997     1       2          0      late  1m15s  12.3kB
    5,000   35ms     5s   998     0       2          4  23:01:30  1m15s  12.3kB

    """
}
