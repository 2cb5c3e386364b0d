import ./groups
import ./nights as weather
import ./samples { calm, flat_out, slowed }
import ./scenario { Backlog, Batch, Replica, Slowdowns, Traffic, Window }

// Up to two full groups and a part of a third.
type NightCount = Int where 0 <= it <= 35

// `matches_plain_run` proves that the answers are equal. This tests, on any scenario, that the
// lanes give one. It isn't on `rehearse`, since tests would then work out the model, which is very
// slow.
pub fn rehearse_any(scenario: Scenario, plan: Plan, nights: [Night]) -> Rehearsal {
  require nights.all(night => night.fits(scenario))
  tested claim same as plain.rehearse

  rehearse(scenario, plan, nights)
}

test "the lanes match the plain run" (seed: Int, count: NightCount, choice: u8) {
  scenario = samples.contested(seed)
  plan = samples.some_plan(scenario, choice)
  nights = weather.draw(scenario, seed, count)
  expect rehearse(scenario, plan, nights) == plain.rehearse(scenario, plan, nights)
}

test "they match on nights that finish, run late, lag, fill the disk and go into overtime" {
  var finished = 0, late = 0, behind = 0, filled = 0, cleared_later = 0, never_cleared = 0
  for seed in 0..30 {
    scenario = samples.contested(seed)
    plan = samples.some_plan(scenario, seed * 7)
    nights = weather.draw(scenario, seed, 17)
    rehearsal = rehearse(scenario, plan, nights)
    expect rehearsal == plain.rehearse(scenario, plan, nights)
    for outcome in rehearsal.outcomes {
      if outcome.finished_at is none { late += 1 } else { finished += 1 }
      behind += Int(outcome.was_too_far_behind)
      filled += Int(outcome.peak_log >= scenario.log_space)
      if outcome.watched_until > scenario.horizon() {
        if outcome.watched_until < scenario.longest_watch {
          cleared_later += 1
        } else {
          never_cleared += 1
        }
      }
    }
  }

  expect [finished, late, behind, filled].all(count => count >= 50)
  expect cleared_later >= 10 and never_cleared >= 10
}

test "nothing wraps with every number at its limit" {
  set_time_limit(120s)
  most = 100_000_000_000
  rare = Slowdowns { gap: 86_400, longest: 1, speed: 100 }
  scenario = Scenario {
    table_rows: 1_000_000_000_000_000_000,
    window: Window { opens: 86_399, length: 86_400, rollback: 0 },
    measured: [Batch { rows: 1_000_000_000, micros: 1000, log: most }],
    traffic: [Traffic { from: 0, log_per_second: most }],
    log_space: Int.max_value(),
    max_lag: 86_400,
    primary_slowdowns: rare,
    replicas: [Replica { applies_per_second: 1, slowdowns: rare }],
    longest_watch: 86_400,
  }

  plan = Plan { batch: scenario.measured[0], sleep_ms: 0, pause_above: 86_400 }
  rehearsal = rehearse(scenario, plan, [calm])
  expect rehearsal.peak_lag == 172_801
  expect rehearsal.outcomes[0].peak_log == (86_400_000 + 172_801) * most - 172_800
  expect rehearsal.outcomes[0].progress.finished == 86_400_000_000_000_000

  // A day behind already, the job has one second before it pauses for good.
  behind = Scenario { ..scenario, backlog: Backlog { lag: 86_400, unmarked_bytes: 86_400 * most } }
  worst = rehearse(behind, plan, [calm])
  expect worst.peak_lag == 86_400 + 172_801
  expect worst.outcomes[0].peak_log == (86_400 + 1000 + 172_801) * most - 172_800
}

test "they match with any number of replicas" {
  count = each(4, 5, 6, 7, 70)
  replicas = List.filled_by(count, index => Replica {
    applies_per_second: 180 + 7 * ((index + 1) % count),
    slowdowns: samples.halving,
  })

  scenario = Scenario { ..samples.small(), replicas }
  plan = Plan { ..flat_out, pause_above: 5 }
  nights = weather.draw(scenario, 1, 2)
  expect rehearse(scenario, plan, nights) == plain.rehearse(scenario, plan, nights)
}

test "they match as the lag outgrows its history, and then falls again" {
  scenario = Scenario {
    ..samples.small(),
    table_rows: 20_000,
    window: Window { opens: 0, length: 2500, rollback: 0 },
    max_lag: each(15, 600),
    replicas: [
      Replica {
        applies_per_second: 400,
        slowdowns: Slowdowns { gap: 300, longest: 900, speed: 0 },
      },
    ],
  }

  plan = Plan { ..flat_out, pause_above: each(5, 300) }
  nights = weather.draw(scenario, 1, 3)
  rehearsal = rehearse(scenario, plan, nights)
  expect rehearsal == plain.rehearse(scenario, plan, nights) and rehearsal.peak_lag > 512
}

type Magnitude = Int where 12 <= it <= 24

test "they match when the log comes near the end of a narrow word, or passes it" (
  seed: Int,
  bits: Magnitude,
  choice: u8,
) {
  scenario = samples.magnified(samples.contested(seed), (1 << bits) + choice)
  plan = samples.some_plan(scenario, choice)
  nights = weather.draw(scenario, seed, 3)
  expect rehearse(scenario, plan, nights) == plain.rehearse(scenario, plan, nights)
}

test "narrow words last through any amount of log, until too much of it is waiting" {
  // Each second writes 105MB, and the replica can apply just that.
  scenario =
    samples.magnified(Scenario { ..samples.small(), table_rows: 2000, max_lag: 90 }, 500_000)
  stopped = Scenario {
    ..scenario,
    replicas: [Replica { applies_per_second: 1, slowdowns: samples.halving }],
  }

  plan = Plan { batch: scenario.measured[0], sleep_ms: 0, pause_above: 60 }
  nights = weather.draw(scenario, 1, 2)
  group = Group.of(scenario, nights)
  expect rehearse_in<u32>(scenario, plan, group, no_known_peaks)
    == plain.rehearse(scenario, plan, nights)
  expect rehearse_in<u32>(stopped, plan, group, no_known_peaks) fails TooLarge {}
  expect rehearse(stopped, plan, nights) == plain.rehearse(stopped, plan, nights)
}

test "they match on long nights, where most seconds skip the tests for lag and the job's end" (
  seed: Int,
  choice: u8,
) {
  set_time_limit(120s)
  scenario = samples.magnified(samples.leisurely(seed), 1 << (choice % 20))
  plan = samples.some_plan(scenario, choice)
  nights = weather.draw(scenario, seed, 2)
  expect rehearse(scenario, plan, nights) == plain.rehearse(scenario, plan, nights)
}

test "traffic alone can still raise a peak, or pass the lag limit, long after the job" {
  // The job is over by second 50. Then a stall leaves its length in lag, and 10 bytes a second.
  window = Window { opens: 0, length: 900, rollback: 0 }
  scenario = Scenario { ..samples.small_with_stalls(), window }
  seconds = each(15, 16, 20, 21)
  known = Known { lag: each(14, 15, 30), log: 0 }
  night = slowed(:replica(0), [(800, 800 + seconds)])
  rehearsal = rehearse_group(scenario, flat_out, Group.of(scenario, [night]), known)
  expect rehearsal.peak_lag == max(seconds, known.lag)
  expect rehearsal.outcomes[0].peak_log == max(210, 10 * (seconds + 1))
  expect rehearsal.outcomes[0].was_too_far_behind == (seconds > 15)
}

test "nothing counts against a night after its own watch, while another's goes on" {
  // The job stops at second 50, and the horizon is at 120. The replica catches up in one second.
  scenario = Scenario { ..samples.small_with_stalls(), max_lag: 19 }

  // The first clears in its last second of work, and the others at 126 and 301. Each is then
  // stalled for longer than it was before, or than any night is while it's watched.
  nights = [
    slowed(:replica(0), [(50, 600)]),
    slowed(:replica(0), [(49, 125), (126, 600)]),
    slowed(:replica(0), [(49, 300), (301, 600)]),
  ]

  rehearsal = rehearse(scenario, flat_out, nights)
  expect rehearsal == plain.rehearse(scenario, flat_out, nights) and rehearsal.peak_lag == 251
  expect rehearsal.outcomes.map(outcome => Int(outcome.watched_until)) == [120, 126, 301]
  expect rehearsal.outcomes.map(outcome => outcome.peak_log) == [700, 970, 2720]
}

test "a backlog that clears in the last second of the watch is in time" {
  // The horizon is at second 120. The replica catches up in the second after its stall.
  (longest_watch, last): (Second, Second) = each((0, 120), (300, 300))
  scenario = Scenario { ..samples.small_with_stalls(), longest_watch }
  nights = [slowed(:replica(0), [(49, last - 1)]), slowed(:replica(0), [(49, last)])]
  rehearsal = rehearse(scenario, flat_out, nights)
  expect rehearsal == plain.rehearse(scenario, flat_out, nights)
  expect rehearsal.outcomes.map(outcome => outcome.has_cleared) == [true, false]
}

// The replica has little to spare after the job, so each night clears at a time of its own.
fn lingering(seed: Int, spare: Int) -> Scenario {
  scenario = samples.contested(seed)
  speed = scenario.replicas[0].applies_per_second
  slowdowns = Slowdowns { gap: 60, longest: 20, speed: 80 }
  Scenario {
    ..scenario,
    measured: [Batch { ..scenario.measured[0], log: scenario.measured[0].log * 2 }],
    traffic: [Traffic { from: 0, log_per_second: speed * (100 - spare) / 100 }],
    replicas: [Replica { applies_per_second: speed, slowdowns }],
    longest_watch: 1500,
  }
}

type Spare = Int where 1 <= it <= 12

test "they match when the nights of a group end at different times" (
  seed: Int,
  spare: Spare,
  choice: u8,
) {
  set_time_limit(120s)
  scenario = samples.magnified(lingering(seed, spare), 1 << (choice % 24))
  plan = samples.some_plan(scenario, choice)
  drawn = groups.draw(scenario, seed, [0, 1, 2, 3, 4])[0]
  expect rehearse_group(scenario, plan, drawn, no_known_peaks)
    == plain.rehearse(scenario, plan, weather.draw(scenario, seed, 5))
}

test "they match when the replicas start behind, in either size of word" (
  seed: Int,
  choice: u8,
  is_long: Bool,
) {
  set_time_limit(120s)
  night = if is_long { samples.leisurely(seed) } else { samples.contested(seed) }
  scenario = samples.behind(samples.magnified(night, 1 << (choice % 24)), seed)
  plan = samples.some_plan(scenario, choice)
  nights = weather.draw(scenario, seed, 2)
  expect rehearse(scenario, plan, nights) == plain.rehearse(scenario, plan, nights)
}

test "they match when a backlog isn't a multiple of the other amounts, or is very old" {
  backlog = Backlog { lag: each(7, 15, 16, 55, 56, 3000), unmarked_bytes: each(1, 1050, 9001) }
  scenario = Scenario { ..samples.small(), backlog }
  plan = Plan { ..flat_out, pause_above: each(5, 2999) }
  nights = weather.draw(scenario, 1, 2)
  expect rehearse(scenario, plan, nights) == plain.rehearse(scenario, plan, nights)
}

test "they match when some replicas are marked, in either size of word" (
  seed: Int,
  choice: u8,
  is_long: Bool,
  is_behind: Bool,
) {
  set_time_limit(120s)
  night = if is_long { samples.leisurely(seed) } else { samples.contested(seed) }
  caught_up = samples.magnified(samples.with_marks(night, seed), 1 << (choice % 24))
  scenario = samples.varied(caught_up, seed, has_marks: false, is_behind: is_behind)
  plan = samples.some_plan(scenario, choice)
  nights = weather.draw(scenario, seed, 2)
  expect rehearse(scenario, plan, nights) == plain.rehearse(scenario, plan, nights)
}

test "they match wherever the only marked replica comes, or the only unmarked one" {
  (odd_one, is_marked) = (each(0, 5, 6, 7), each(true, false))
  replicas = List.filled_by(8, index => Replica {
    applies_per_second: if (index == odd_one) == is_marked { 100 } else { 180 + index },
    slowdowns: samples.halving,
    ignore_lag: (index == odd_one) == is_marked,
  })

  scenario = Scenario { ..samples.small(), replicas }
  plan = Plan { ..flat_out, pause_above: 5 }
  nights = weather.draw(scenario, 1, 2)
  expect rehearse(scenario, plan, nights) == plain.rehearse(scenario, plan, nights)
}

test "they match as the history grows, while a marked replica is further behind than it reaches" {
  stalling = Slowdowns { gap: 300, longest: 900, speed: 0 }
  scenario = Scenario {
    ..samples.small(),
    table_rows: 20_000,
    window: Window { opens: 0, length: 2500, rollback: 0 },
    replicas: [
      Replica { applies_per_second: 400, slowdowns: stalling },
      Replica { applies_per_second: 1, slowdowns: stalling, ignore_lag: true },
    ],
  }

  plan = Plan { ..flat_out, pause_above: each(5, 300) }
  nights = weather.draw(scenario, 1, 3)
  rehearsal = rehearse(scenario, plan, nights)
  expect rehearsal == plain.rehearse(scenario, plan, nights) and 512 < rehearsal.peak_lag < 2000
}
