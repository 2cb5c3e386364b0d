import ./advice { Refusal }
import ./samples
import ./scenario { Batch, Replica, Slowdowns, Traffic, Window }
import ./units { clock_text }

// Up to four full groups and a part of a fifth, so that a leader is given more nights three times.
type Count = Int where 1 <= it <= 70

// A contested night with a second batch size, and so few sleeps and thresholds that all of its
// plans can be rehearsed on every night.
fn with_two_sizes(seed: Int) -> Scenario {
  scenario = samples.contested(seed)
  small = scenario.measured[0]
  large = Batch { rows: small.rows + 1, micros: small.micros + 1000, log: 2 * small.log + 1 }
  Scenario { ..scenario, measured: [small, large], max_lag: min(scenario.max_lag, 9) }
}

// The claims leave out how plans that went well as often are ranked, so this covers that.
test "the command's search finds what rehearsing every plan on every night does" (
  seed: Int,
  nights: Count,
  confidence: Confidence,
  is_behind: Bool,
  has_marks: Bool,
  is_outpaced: Bool,
) {
  set_time_limit(120s)
  usual = with_two_sizes(seed)
  unmarked = if is_outpaced { samples.outpaced(usual, seed) } else { usual }
  scenario = samples.varied(unmarked, seed, has_marks, is_behind)
  all = weather.draw(scenario, seed, nights)
  expect decide(scenario, Request { nights, seed, confidence, interval: 7 }).search
    == search.plain_search(scenario, plans.candidates(scenario), all, confidence)
}

test "the recommended plan's figures are the plain run's, over every night" {
  set_time_limit(120s)
  var recommended = 0, with_bad_nights = 0
  for seed in 0..20 {
    scenario = samples.contested(seed)
    best = decide(scenario, Request {
      nights: 40,
      seed,
      confidence: 50,
      interval: 7,
    }).search.best_safe else continue

    replay = plain.rehearse(scenario, best.plan, weather.draw(scenario, seed, 40))
    expect best == verdicts.judge(scenario, best.plan, replay)
    recommended += 1
    with_bad_nights += Int(best.good < best.nights)
  }

  expect recommended >= 5 and with_bad_nights >= 3
}

type Level = least | middling | most

fn Level.pick(self, least: Int, middling: Int, most: Int) -> Int {
  match self {
    :least => least
    :middling => middling
    :most => most
  }
}

// The claims are about runs that end, so this looks for one that panics instead. The window is
// short to keep it quick, and test/limits.sh has the longest.
test "there's a report with each number at either end of its range" (
  levels: [Level; 10],
  seed: Int,
) {
  set_time_limit(120s)
  most_log = 100_000_000_000
  slowdowns = Slowdowns {
    gap: levels[0].pick(1, 30, 86_400),
    longest: levels[1].pick(1, 30, 86_400),
    speed: levels[2].pick(0, 50, 100),
  }

  batch = Batch {
    rows: levels[3].pick(1, 1000, 1_000_000_000),
    micros: levels[4].pick(1000, 700_000, 86_400_000_000),
    log: levels[5].pick(1, 4_000_001, most_log),
  }

  scenario = Scenario {
    table_rows: levels[6].pick(1, 100_000, 1_000_000_000_000_000_000),
    window: Window { opens: 86_399, length: 130, rollback: 10 },
    measured: [batch],
    traffic: [Traffic { from: 0, log_per_second: levels[7].pick(0, 30_000_000, most_log) }],
    log_space: levels[8].pick(1, 5_000_000_000, Int.max_value()),
    max_lag: 4,
    primary_slowdowns: slowdowns,
    replicas: [
      Replica { applies_per_second: levels[9].pick(1, 4_000_000_000, most_log), slowdowns },
    ],
    longest_watch: 300,
  }

  answered = answer(scenario, Request { nights: 2, seed, confidence: 50, interval: 60 })
  expect answered.text.contains("Recommended settings") == answered.has_plan
}

test "by the plain run, the advice to keep, change, pause or abandon comes just when it should" {
  set_time_limit(120s)
  var seen = Map<Text, Int>()
  for seed in 0..60 {
    whole = samples.contested(seed)
    standing = Standing {
      elapsed: whole.window.deadline() * (seed % 4) / 4,
      done: whole.table_rows / 3,
      backlog: samples.behind(whole, seed).backlog,
    }

    rest = standing.rest_of(whole)
    own = Plan { batch: whole.measured[0], sleep_ms: seed % 3 * 40, pause_above: 1 + seed % 40 }
    found = decide(rest, Request { nights: 3, seed, confidence: 60, interval: 7, standing, own })
    nights = weather.draw(rest, seed, 3)
    all = ([own] + plans.candidates(rest)).map(plan => {
      verdicts.judge(rest, plan, plain.rehearse(rest, plan, nights))
    })

    expect found.own == all[0]
    if all[0].qualifies(60) {
      expect found.advice.recommended() == all[0]
      seen.increment("keep")
    } else if all.any(verdict => verdict.qualifies(60)) {
      expect found.advice is :recommend(best, _) and all.has(best) and best.qualifies(60)
      seen.increment("change")
    } else {
      refusal: Refusal = if all.all(verdict => verdict.late == 3) {
        :abandon
      } else if standing.backlog.lag > whole.max_lag
          and all.any(verdict => verdict.late < 3 and verdict.plan.pause_above <= whole.max_lag) {
        :pause
      } else {
        :no_plan_under_way
      }

      expect found.advice == :refuse(refusal)
      seen.increment(refusal.name)
    }
  }

  expect seen.size == 5
}

test "every report during a night shows the deadline" (seed: Int, quarter: u8, is_behind: Bool) {
  set_time_limit(120s)
  whole = samples.contested(seed)
  window = whole.window
  standing = Standing {
    elapsed: window.deadline() * (quarter % 4) / 4,
    done: whole.table_rows / 3,
    backlog: if is_behind { samples.behind(whole, seed).backlog } else { whole.backlog },
  }

  text = answer(whole, Request { nights: 1, seed, confidence: 60, interval: 7, standing }).text
  deadline = clock_text(window.opens + window.length - window.rollback)
  expect text.contains("\n\nAbandon the job at {deadline}, ")
    != text.contains("\n\nAbandon the job now. No plan finished by {deadline} ")
}

// The nights that would be watched for longer, if the watch could go on for another second.
fn cut_short(scenario: Scenario, plan: Plan, nights: [Night]) -> Int {
  last = max(scenario.longest_watch, scenario.horizon())
  longer = plain.rehearse(Scenario { ..scenario, longest_watch: last + 1 }, plan, nights)
  longer.outcomes.count(outcome => outcome.watched_until > last)
}

test "the warning counts the nights whose watch was cut short" (
  seed: Int,
  longest_watch: u8,
  has_marks: Bool,
  has_own: Bool,
) {
  set_time_limit(120s)
  roomy = Scenario { ..samples.contested(seed), log_space: 1_000_000, longest_watch }
  scenario = samples.varied(roomy, seed, has_marks, is_behind: false)
  own = Plan { batch: scenario.measured[0], sleep_ms: 0, pause_above: 60 }
  request = Request {
    nights: 3,
    seed,
    confidence: 1,
    interval: 7,
    own: if has_own { own } else { none },
  }

  nights = weather.draw(scenario, seed, 3)
  recommended = decide(scenario, request).advice.recommended()
  count = recommended.map(best => cut_short(scenario, best.plan, nights)) else 0
  text = answer(scenario, request).text
  expect text.contains("Warning") == (count > 0)
  expect count == 0 or text.contains("Warning: the backlog never cleared on {count} night")
}
