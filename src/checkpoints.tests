import ./nights as weather
import ./nights { Change, Night }
import ./plain { Run }
import ./samples { calm, flat_out }

test "checkpoints come at each interval, and once at the deadline" {
  window = samples.small().window
  expect moments(window, 40) == [40, 80, 100]
  expect moments(window, 50) == [50, 100]
  expect moments(window, 3600) == [100]
}

test "later in the night they keep their times, apart from one that's now" {
  rest = Window { opens: 0, length: 80, rollback: 20 }
  expect moments(rest, 25, elapsed: 40) == [10, 35, 60]
  expect moments(rest, 40, elapsed: 40) == [40, 60]
  expect moments(rest, 3600, elapsed: 40) == [60]
}

test "checkpoints give the median night, the slowest, and what the fastest could make up" {
  // The job does 20 rows a second, or 10 while the primary is slow.
  nights = [
    calm,
    Night { changes: [Change { at: 0, server: :primary, is_slow: true }] },
    Night { changes: [Change { at: 20, server: :primary, is_slow: true }] },
  ]

  expect schedule(samples.small(), flat_out, groups.of_nights(samples.small(), nights), 30) == [
    Checkpoint { at: 30, expected: 500, slowest: 300, abandon_below: 0 },
    Checkpoint { at: 60, expected: 800, slowest: 600, abandon_below: 200 },
    Checkpoint { at: 90, expected: 1000, slowest: 900, abandon_below: 800 },
    Checkpoint { at: 100, expected: 1000, slowest: 1000, abandon_below: 1000 },
  ]
}

test "a real night that finishes passes every checkpoint, and a late one is stopped" (
  seed: Int,
  choice: u8,
) {
  scenario = samples.contested(seed)
  plan = samples.some_plan(scenario, choice)
  nights = weather.draw(scenario, seed, 5)
  checkpoints = schedule(scenario, plan, groups.of_nights(scenario, nights), 7)
  for night in nights {
    var run = Run.new(scenario, plan, night), is_abandoned = false
    for each in checkpoints {
      run.advance_to(each.at)
      expect run.progress.finished >= each.slowest
      if run.progress.finished < each.abandon_below { is_abandoned = true }
    }

    expect is_abandoned == (run.progress.remaining > 0)
  }
}

// The checkpoints by the plain run, one night at a time.
fn plain_schedule(
  scenario: Scenario,
  plan: Plan,
  nights: [Night],
  interval: PositiveSeconds,
) -> List<Checkpoint> {
  times = moments(scenario.window, interval)
  long = Scenario { ..scenario, table_rows: max_table_rows }
  runs = nights.map(night => {
    var run = Run.new(long, plan, night), rows = List<Rows>()
    for at in times {
      run.advance_to(at)
      rows.push(run.progress.finished)
    }

    rows
  })

  List.filled_by(times.size, index => {
    reaches = runs.map(rows => Reach { by_then: rows[index], by_deadline: rows[times.size - 1] })
    checkpoint(times[index], scenario.table_rows, reaches)
  })
}

test "the lanes give the plain run's checkpoints" (seed: Int, choice: u8, is_behind: Bool) {
  caught_up = samples.magnified(samples.contested(seed), 1 << (choice % 25))
  scenario = samples.varied(caught_up, seed, has_marks: false, is_behind: is_behind)
  plan = samples.some_plan(scenario, choice)
  nights = weather.draw(scenario, seed, 18)
  interval = 1 + choice % 20
  expect schedule(scenario, plan, groups.of_nights(scenario, nights), interval)
    == plain_schedule(scenario, plan, nights, interval)
}
