import ./samples
import ./scenario { Replica, Window }

test "a seed repeats its nights, and another seed or night differs" {
  nights = draw(samples.small(), 7, 3)
  expect draw(samples.small(), 7, 2) == nights[..2]
  expect nights[0] != nights[1] and draw(samples.small(), 8, 3) != nights
}

test "each server's slowdowns end in turn, and none is too long" (seed: Int) {
  // With so short a gap, many slowdowns start just as the last one ends.
  busy = Slowdowns { gap: 1, longest: 4, speed: 0 }
  scenario = Scenario { ..samples.small(), primary_slowdowns: busy, longest_watch: next_stage(481) }
  night = draw(scenario, seed, 1)[0]
  for (server, longest) in [(Server.primary, 4), (:replica(0), 10)] {
    changes = night.changes.filter(change => change.server == server)
    for index, change in changes {
      expect change.is_slow == (index % 2 == 0) and change.at < scenario.longest_watch
      if not change.is_slow { expect 1 <= change.at - changes[index - 1].at <= longest }
    }
  }
}

test "each server slows down about as often as was asked" {
  // A gap and a slowdown take 100 seconds on average on the primary, and 400 on the replica.
  scenario = Scenario {
    ..samples.small(),
    window: Window { opens: 0, length: 40_000, rollback: 100 },
    primary_slowdowns: Slowdowns { gap: 70, longest: 59, speed: 50 },
    replicas: [
      Replica { applies_per_second: 1, slowdowns: Slowdowns { gap: 390, longest: 19, speed: 50 } },
    ],
  }

  starts = draw(scenario, 1, 20).flat_map(night => night.changes.filter(change => change.is_slow))
  expect 7750 <= starts.count(change => change.server is :primary) <= 8250
  expect 1850 <= starts.count(change => change.server is :replica(0)) <= 2150
}

test "a night goes on past the horizon just as it began" {
  // Nearly all of these 40,000 seconds come after the horizon.
  scenario = Scenario {
    ..samples.small(),
    primary_slowdowns: Slowdowns { gap: 70, longest: 59, speed: 50 },
    replicas: [
      Replica { applies_per_second: 1, slowdowns: Slowdowns { gap: 390, longest: 19, speed: 50 } },
    ],
    longest_watch: 40_000,
  }

  starts = draw(scenario, 1, 20).flat_map(night => {
    night.changes.filter(change => change.is_slow and change.at < 40_000)
  })

  expect 7750 <= starts.count(change => change.server is :primary) <= 8250
  expect 1850 <= starts.count(change => change.server is :replica(0)) <= 2150
}

test "a slowdown that's under way at the horizon runs its length" (seed: Int) {
  // The primary's first starts almost at once, and usually outlasts the short window.
  short = Scenario {
    ..samples.small(),
    primary_slowdowns: Slowdowns { gap: 1, longest: 1000, speed: 50 },
    longest_watch: 1100,
  }

  long = Scenario { ..short, window: Window { ..short.window, length: 1100 } }
  firsts = [short, long].map(scenario => {
    copy draw_one(scenario, seed, 0).changes.filter(change => change.server is :primary)[..2]
  })

  expect firsts[0] == firsts[1]
}

test "drawing less of a night gives the start of it, and nothing is drawn before it's needed" (
  seed: Int,
  until: u8,
) {
  scenario = samples.contested(seed)
  whole = draw_one(scenario, seed, 0).changes
  part = draw_one(scenario, seed, 0, until).changes
  expect part == whole[..part.size] and whole[part.size..].all(change => change.at >= until)
  expect part.all(change => change.at < max(scenario.horizon(), 4 * Int(until)))
}

test "a shorter watch leaves a night's slowdowns as they were" (seed: Int, watch: u8) {
  long = Scenario { ..samples.contested(seed), longest_watch: 600 }
  changes = [long, Scenario { ..long, longest_watch: watch }].map(scenario => {
    draw_one(scenario, seed, 0).changes.filter(change => change.at < watch)
  })

  expect changes[0] == changes[1]
}

test "a mark changes no server's slowdowns" (seed: Int) {
  marked = samples.with_marks(samples.contested(seed), seed)
  replicas = marked.replicas.map(replica => Replica { ..replica, ignore_lag: false })
  expect draw(marked, seed, 2) == draw(Scenario { ..marked, replicas }, seed, 2)
}

test "the replicas' speeds and backlogs don't change a night" (seed: Int) {
  scenario = samples.with_marks(samples.contested(seed), seed)
  other = samples.behind(samples.magnified(scenario, 3), seed)
  expect draw_one(other, seed, 0) == draw_one(scenario, seed, 0)
}
