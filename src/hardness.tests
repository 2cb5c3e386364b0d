import ./nights as weather
import ./plain
import ./plans { Plan }
import ./samples { flat_out }
import ./scenario { Backlog, Replica, Traffic, Window }

test "every night is listed once" (seed: Int, count: u8) {
  order = hardest_first(samples.contested(seed), seed, count)
  expect order.sorted() == List.filled_by(count, number => u32(number))
}

test "with a backlog that's too old, the first few nights include the one with the most log" {
  scenario = Scenario { ..samples.small(), backlog: Backlog { lag: 16, unmarked_bytes: 500 } }
  plan = Plan { ..flat_out, pause_above: 1 }
  outcomes = plain.rehearse(scenario, plan, weather.draw(scenario, 1, 60)).outcomes
  peaks = outcomes.map(outcome => outcome.peak_log)
  order = hardest_first(scenario, 1, 60)
  expect order.sorted() == List.filled_by(60, number => u32(number))
  expect order[..6].map(number => peaks[number]).max() == peaks.max()
}

test "with a backlog that's too old, the first few nights include the one with the most lag" (
  seed: Int,
) {
  // A marked replica has the most log, so that's no guide to the lag.
  reporting = Replica { applies_per_second: 50, slowdowns: samples.halving, ignore_lag: true }
  replicas = samples.small().replicas + [reporting]
  backlog = Backlog { lag: 16, unmarked_bytes: 4000 }
  scenario = Scenario { ..samples.small(), replicas, backlog }
  plan = Plan { ..flat_out, pause_above: 1 }
  nights = weather.draw(scenario, seed, 40)
  lags = nights.map(night => plain.rehearse(scenario, plan, [night]).peak_lag)
  expect hardest_first(scenario, seed, 40)[..5].map(number => lags[number]).max() == lags.max()
}

test "the first few nights include the one that finishes last" {
  scenario = samples.small()
  plan = Plan { ..flat_out, sleep_ms: 400 }
  outcomes = plain.rehearse(
    Scenario { ..scenario, window: Window { opens: 0, length: 120, rollback: 0 } },
    plan,
    weather.draw(scenario, 1, 60),
  ).outcomes
  finishes = outcomes.map(outcome => outcome.finished_at else 121)
  expect hardest_first(scenario, 1, 60)[..8].map(number => finishes[number]).max() == finishes.max()
}

test "with traffic that outpaces a replica, the first few nights include the one with the most log" {
  // The replica applies 210 bytes a second, or 194 on average.
  traffic = [Traffic { from: 0, log_per_second: each(205, 300) }]
  scenario = Scenario { ..samples.small(), traffic }
  plan = Plan { ..flat_out, pause_above: 1 }
  outcomes = plain.rehearse(scenario, plan, weather.draw(scenario, 1, 60)).outcomes
  peaks = outcomes.map(outcome => outcome.peak_log)
  expect hardest_first(scenario, 1, 60)[..5].map(number => peaks[number]).max() == peaks.max()
}
