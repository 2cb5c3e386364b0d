import ./groups { of_nights }
import ./nights as weather
import ./plain
import ./samples { calm, flat_out }
import ./scenario { Replica, Traffic }

// Its threshold is longer than the watch.
const never_pausing = Plan { ..flat_out, pause_above: 900 }

fn true_losses(scenario: Scenario, plan: Plan, nights: [Night]) -> Losses {
  verdict = verdicts.judge(scenario, plan, plain.rehearse(scenario, plan, nights))
  Losses { filled: verdict.filled, bad: verdict.nights - verdict.good }
}

fn sure_losses(scenario: Scenario, plan: Plan, nights: [Night], runs_job: Bool) -> Losses {
  all = of_nights(scenario, nights)
  found = forecast(scenario, [plan], all) else return Losses {}
  found.losses(scenario, plan, all, runs_job)
}

test "a loss that's sure does come" (seed: Int, choice: u8, has_marks: Bool, is_behind: Bool) {
  set_time_limit(120s)
  unmarked = samples.outpaced(samples.contested(seed), seed)
  scenario = samples.varied(unmarked, seed, has_marks, is_behind)
  plan = samples.some_plan(scenario, choice)
  nights = weather.draw(scenario, seed, 17)
  sure = sure_losses(scenario, plan, nights, runs_job: choice % 3 > 0)
  actual = true_losses(scenario, plan, nights)
  expect sure.filled <= actual.filled and sure.bad <= actual.bad
}

// The second replica falls 20 bytes further behind in each of the 600 seconds that are watched.
fn falling_behind(ignore_lag: Bool) -> Scenario {
  slowdowns = samples.halving
  Scenario {
    ..samples.small(),
    traffic: [Traffic { from: 0, log_per_second: 100 }],
    max_lag: 300,
    replicas: [
      Replica { applies_per_second: 9000, slowdowns },
      Replica { applies_per_second: 80, slowdowns, ignore_lag },
    ],
  }
}

// Losses are only foreseen with more than one group of nights.
const calm_nights = List.filled(17, calm)

test "a full disk is foreseen to the byte, from traffic alone or with the job's 10,000" {
  (runs_job, peak) = each((false, 599 * 20 + 100), (true, 10_000 + 599 * 20 + 100))
  scenario = falling_behind(ignore_lag: each(true, false))
  (tight, roomy) =
    (Scenario { ..scenario, log_space: peak }, Scenario { ..scenario, log_space: peak + 1 })
  expect sure_losses(tight, never_pausing, calm_nights, runs_job).filled == 17
  expect sure_losses(roomy, never_pausing, calm_nights, runs_job).filled == 0
}

test "lag is foreseen to the second, unless the replica is marked" {
  // By the end, it has applied the job's log and 380 seconds of traffic.
  (max_lag, ignore_lag) = (each(219, 220), each(true, false))
  scenario = Scenario { ..falling_behind(ignore_lag), max_lag }
  bad = if max_lag == 219 and not ignore_lag { 17 } else { 0 }
  expect sure_losses(scenario, never_pausing, calm_nights, runs_job: false) == Losses { bad }
  expect true_losses(scenario, never_pausing, calm_nights) == Losses { bad }
}

test "each night is foreseen with its own slowdowns" {
  scenario = Scenario { ..falling_behind(ignore_lag: true), log_space: 25_800 }
  nights = weather.draw(scenario, 1, 20).sorted_by(night => {
    -plain.rehearse(scenario, never_pausing, [night]).outcomes[0].peak_log
  })

  sure = sure_losses(scenario, never_pausing, nights, runs_job: true)
  expect sure == true_losses(scenario, never_pausing, nights) and 0 < sure.filled < 20
}
