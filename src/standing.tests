import ./samples

const halfway = Standing { elapsed: 50, done: 400, backlog: Backlog { lag: 3, unmarked_bytes: 70 } }

test "the rest of a night opens now, and ends when the whole night does" {
  scenario = Scenario {
    ..samples.small(),
    window: Window { opens: 86_390, length: 120, rollback: 20 },
  }

  expect halfway.rest_of(scenario) == Scenario {
    ..scenario,
    table_rows: 600,
    window: Window { opens: 40, length: 70, rollback: 20 },
    longest_watch: 550,
    backlog: halfway.backlog,
  }

  expect Standing {}.rest_of(scenario) == scenario
}

test "a checkpoint counts from the real opening, and has no limit that's met already" {
  checkpoint = Checkpoint { at: 10, expected: 200, slowest: 0, abandon_below: 0 }
  expect halfway.since_opening(checkpoint)
    == Checkpoint { at: 60, expected: 600, slowest: 400, abandon_below: 0 }
  expect halfway.since_opening(Checkpoint { ..checkpoint, abandon_below: 1 }).abandon_below == 401
}
