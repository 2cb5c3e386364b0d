import ./nights as weather
import ./nights { Change }
import ./outcome { Progress }
import ./plain
import ./plans as settings
import ./samples
import ./scenario { Batch, Replica, Slowdowns }

const flat_out = Plan { batch: samples.small().measured[0], sleep_ms: 0, pause_above: 15 }
const calm = Night { changes: [] }

// It used 60% of the time, 20% of the lag limit and 10% of the log space.
const sound = Verdict {
  plan: flat_out,
  nights: 100,
  good: 100,
  late: 0,
  too_far_behind: 0,
  filled: 0,
  fewest_rows: 1000,
  latest_finish: 60,
  peak_lag: 3,
  peak_log: 10_000,
}

fn ended(rows: Rows, finished_at: Second?, peak_log: Int, was_too_far_behind: Bool) -> Outcome {
  var progress = Progress.new(1000)
  progress.rewrite(rows)
  Outcome { progress, finished_at, peak_log, was_too_far_behind }
}

test "a verdict counts each kind of trouble, and keeps the worst of each measure" {
  outcomes = [
    ended(1000, 70, 99_999, false),
    ended(1000, 60, 100_000, true),
    ended(900, none, 5, true),
    ended(950, none, 5, false),
  ]

  expect judge(samples.small(), flat_out, Rehearsal { outcomes, peak_lag: 20 }) == Verdict {
    plan: flat_out,
    nights: 4,
    good: 1,
    late: 2,
    too_far_behind: 2,
    filled: 1,
    fewest_rows: 900,
    latest_finish: none,
    peak_lag: 20,
    peak_log: 100_000,
  }

  finished = Rehearsal { outcomes: outcomes[..2], peak_lag: 20 }
  expect judge(samples.small(), flat_out, finished).latest_finish == 70
}

test "the best plan goes well most often, and then has the most room" {
  scenario = samples.small()
  quick_but_tight = Verdict { ..sound, latest_finish: 30, peak_lag: 12 }
  roomy_but_risky = Verdict { ..sound, good: 99, latest_finish: 10 }
  gentler = Verdict { ..sound, peak_lag: 2 }
  expect recommend(scenario, [quick_but_tight, roomy_but_risky, sound], 99) == sound
  expect recommend(scenario, [sound, gentler], 99) == gentler
  expect recommend(scenario, [roomy_but_risky], 99) == roomy_but_risky
  expect recommend(scenario, [roomy_but_risky], 100) is none
  expect recommend(scenario, [], 99) is none
}

test "a tie goes to the plan that's listed first" {
  twin = Verdict { ..sound, plan: Plan { ..flat_out, pause_above: 5 } }
  expect recommend(samples.small(), [twin, sound], 99) == twin
}

test "one full disk in a hundred nights rules a plan out, at any confidence" {
  // A stall of 10 seconds leaves 11 seconds of log waiting, at 210 bytes each.
  stall = Night {
    changes: [
      Change { at: 10, server: :replica(0), is_slow: true },
      Change { at: 20, server: :replica(0), is_slow: false },
    ],
  }

  nights = List.filled(99, calm) + [stall]
  slowdowns = Slowdowns { ..samples.halving, speed: 0 }
  scenario = Scenario {
    ..samples.small(),
    replicas: [Replica { applies_per_second: 9000, slowdowns }],
  }

  expect search(Scenario { ..scenario, log_space: 2310 }, [flat_out], nights, 1).recommended is none
  expect search(Scenario { ..scenario, log_space: 2311 }, [flat_out], nights, 100).recommended
    is not none
}

test "by the plain run, a plan is recommended just when one is safe" (seed: Int) {
  scenario = samples.contested(seed)
  plans = settings.candidates(scenario).first_items(8)
  nights = weather.draw(scenario, seed, 4)
  safe = plans.filter(plan => {
    outcomes = plain.rehearse(scenario, plan, nights).outcomes
    outcomes.all(outcome => outcome.peak_log < scenario.log_space)
      and outcomes.count(outcome => outcome.finished_at is none or outcome.was_too_far_behind) <= 1
  })

  match search(scenario, plans, nights, 75).recommended {
    some(best) => expect safe.has(best.plan)
    none => expect safe.is_empty()
  }
}

test "a plan that fills the disk ranks below one that goes well less often" {
  scenario = samples.small()
  expect Verdict { ..sound, good: 97 }.rank(scenario)
    < Verdict { ..sound, filled: 1 }.rank(scenario)
}

type Count = Int where 1 <= it <= 70

test "dropping plans early finds what rehearsing them all does" (seed: Int, count: Count) {
  set_time_limit(120s)
  scenario = samples.contested(seed)
  small = scenario.measured[0]
  large = Batch { rows: 2 * small.rows, micros: 2 * small.micros, log: 2 * small.log + 1 }
  plans = settings.candidates(scenario).last_items(4)
    + settings.candidates(Scenario { ..scenario, measured: [large] }).first_items(4)
  nights = weather.draw(scenario, seed, count)
  expect search(scenario, plans, nights, 75) == plain_search(scenario, plans, nights, 75)
}

test "a plan that leads until the last night can still lose" {
  // Only the quicker plan writes enough during the stall to fill the disk.
  gentle = Plan { ..flat_out, sleep_ms: 400 }
  stall = Night {
    changes: [
      Change { at: 10, server: :replica(0), is_slow: true },
      Change { at: 20, server: :replica(0), is_slow: false },
    ],
  }

  slowdowns = Slowdowns { ..samples.halving, speed: 0 }
  scenario = Scenario {
    ..samples.small(),
    log_space: 2310,
    replicas: [Replica { applies_per_second: 9000, slowdowns }],
  }

  nights = List.filled(40, calm)
  expect search(scenario, [gentle, flat_out], nights, 1).finalists[0].plan == flat_out
  expect search(scenario, [gentle, flat_out], nights + [stall], 1).finalists[0].plan == gentle
}

test "no night finishes sooner than an untried plan is taken to" {
  plan = Plan { ..flat_out, sleep_ms: each(0, 170, 500) }
  soonest = untried(samples.small(), plan).latest_finish else panic("it isn't late yet")
  finish = plain.rehearse(samples.small(), plan, [calm]).outcomes[0].finished_at
  expect finish is some(at) and 0 <= at - soonest <= 1
}
