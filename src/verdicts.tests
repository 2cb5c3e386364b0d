import ./outcome { Progress }
import ./plain
import ./samples { calm, flat_out }

fn ended(rows: Rows, finished_at: Second?, peak_log: Int, was_too_far_behind: Bool) -> Outcome {
  var progress = Progress.new(1000)
  progress.rewrite(rows)
  Outcome {
    progress,
    finished_at,
    peak_log,
    was_too_far_behind,
    watched_until: 120,
    has_cleared: true,
  }
}

test "a verdict counts each kind of trouble, and keeps the worst of each measure" {
  outcomes = [
    ended(1000, 70, 99_999, false),
    ended(1000, 60, 100_000, true),
    ended(900, none, 5, true),
    Outcome { ..ended(950, none, 5, false), has_cleared: false },
  ]

  expect judge(samples.small(), flat_out, Rehearsal { outcomes, peak_lag: 20 }) == Verdict {
    plan: flat_out,
    nights: 4,
    good: 1,
    late: 2,
    too_far_behind: 2,
    filled: 1,
    uncleared: 1,
    fewest_rows: 900,
    latest_finish: none,
    peak_lag: 20,
    peak_log: 100_000,
  }

  finished = Rehearsal { outcomes: outcomes[..2], peak_lag: 20 }
  expect judge(samples.small(), flat_out, finished).latest_finish == 70
}

test "no night finishes sooner than an untried plan is taken to" {
  plan = Plan { ..flat_out, sleep_ms: each(0, 170, 500) }
  soonest = untried(samples.small(), plan).latest_finish else panic("it isn't late yet")
  finish = plain.rehearse(samples.small(), plan, [calm]).outcomes[0].finished_at
  expect finish is some(at) and 0 <= at - soonest <= 1
}
