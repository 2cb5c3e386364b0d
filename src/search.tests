import ./groups { of_nights }
import ./nights as weather
import ./nights { Change }
import ./plain
import ./plans as settings
import ./samples { calm, flat_out, slowed }
import ./scenario { Backlog, Batch }

// It used 60% of the time, 20% of the lag limit and 10% of the log space.
const sound = Verdict {
  plan: flat_out,
  nights: 100,
  good: 100,
  late: 0,
  too_far_behind: 0,
  filled: 0,
  uncleared: 0,
  fewest_rows: 1000,
  latest_finish: 60,
  peak_lag: 3,
  peak_log: 10_000,
}

// What `race` finds on these nights. Its claims leave out how it ranks plans that went well as
// often.
pub fn search(
  scenario: Scenario,
  plans: [Plan],
  nights: [Night],
  confidence: Confidence,
) -> Search {
  require nights.size > 0, nights.all(night => night.fits(scenario))
  tested claim same as plain_search

  race(scenario, plans, of_nights(scenario, nights), confidence)
}

test "the best plan goes well most often, and then has the most room" {
  scenario = samples.small()
  quick_but_tight = Verdict { ..sound, latest_finish: 30, peak_lag: 12 }
  roomy_but_risky = Verdict { ..sound, good: 99, latest_finish: 10 }
  gentler = Verdict { ..sound, peak_lag: 2 }
  expect best_safe_of(scenario, [quick_but_tight, roomy_but_risky, sound], 99) == sound
  expect best_safe_of(scenario, [sound, gentler], 99) == gentler
  expect best_safe_of(scenario, [roomy_but_risky], 99) == roomy_but_risky
  expect best_safe_of(scenario, [roomy_but_risky], 100) is none
  expect best_safe_of(scenario, [], 99) is none
}

test "a tie goes to the plan that's listed first" {
  twin = Verdict { ..sound, plan: Plan { ..flat_out, pause_above: 5 } }
  expect best_safe_of(samples.small(), [twin, sound], 99) == twin
}

test "one full disk in a hundred nights rules a plan out, at any confidence" {
  // A stall of 10 seconds leaves 11 seconds of log waiting, at 210 bytes each.
  nights = List.filled(99, calm) + [slowed(:replica(0), [(10, 20)])]
  scenario = samples.small_with_stalls()
  expect search(Scenario { ..scenario, log_space: 2310 }, [flat_out], nights, 1).best_safe is none
  expect search(Scenario { ..scenario, log_space: 2311 }, [flat_out], nights, 100).best_safe
    is not none
}

test "by the plain run, a safe plan is found just when there is one" (seed: Int) {
  scenario = samples.contested(seed)
  plans = settings.candidates(scenario).first_items(8)
  nights = weather.draw(scenario, seed, 4)
  safe = plans.filter(plan => {
    outcomes = plain.rehearse(scenario, plan, nights).outcomes
    outcomes.all(outcome => outcome.peak_log < scenario.log_space)
      and outcomes.count(outcome => outcome.finished_at is none or outcome.was_too_far_behind) <= 1
  })

  match search(scenario, plans, nights, 75).best_safe {
    some(best) => expect safe.has(best.plan)
    none => expect safe.is_empty()
  }
}

test "a plan that fills the disk ranks below one that goes well less often" {
  scenario = samples.small()
  expect rank(Verdict { ..sound, good: 97 }, scenario)
    < rank(Verdict { ..sound, filled: 1 }, scenario)
}

type Count = Int where 1 <= it <= 70

test "dropping plans early finds what rehearsing them all does" (seed: Int, count: Count) {
  set_time_limit(120s)
  scenario = samples.contested(seed)
  small = scenario.measured[0]
  large = Batch { rows: 2 * small.rows, micros: 2 * small.micros, log: 2 * small.log + 1 }
  plans = settings.candidates(scenario).last_items(4)
    + settings.candidates(Scenario { ..scenario, measured: [large] }).first_items(4)
  nights = weather.draw(scenario, seed, count)
  expect search(scenario, plans, nights, 75) == plain_search(scenario, plans, nights, 75)
}

test "a plan that leads until the last night can still lose" {
  // Only the quicker plan writes enough during the stall to fill the disk.
  gentle = Plan { ..flat_out, sleep_ms: 400 }
  stall = slowed(:replica(0), [(10, 20)])
  scenario = Scenario { ..samples.small_with_stalls(), log_space: 2310 }
  nights = List.filled(40, calm)
  expect search(scenario, [gentle, flat_out], nights, 1).finalists[0].plan == flat_out
  expect search(scenario, [gentle, flat_out], nights + [stall], 1).finalists[0].plan == gentle
}

test "one night that finishes is found, wherever it comes" {
  stuck = Night { changes: [Change { at: 0, server: :primary, is_slow: true }] }
  scenario = Scenario { ..samples.small(), table_rows: 2000 }
  var nights = List.filled(35, stuck)
  expect not ever_finishes(scenario, flat_out, of_nights(scenario, nights))

  // This one finishes in the last second.
  nights[each(0, 15, 16, 34)] = calm
  expect ever_finishes(scenario, flat_out, of_nights(scenario, nights))
}

test "the best plans are still found when the backlog spoils every night" {
  // The replica applies 3,150 bytes within the lag limit.
  backlog = Backlog { lag: each(15, 16), unmarked_bytes: each(3150, 3151, 3989, 3990, 4000) }
  scenario = Scenario { ..samples.small(), log_space: 4000, backlog }
  plans = settings.candidates(scenario).first_items(6)
  nights = weather.draw(scenario, 1, 40)
  expect search(scenario, plans, nights, 1) == plain_search(scenario, plans, nights, 1)
}
