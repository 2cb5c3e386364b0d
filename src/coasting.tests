import ./groups { of_nights }
import ./nights { Change, Night }
import ./samples
import ./scenario { Traffic }

test "the outlook takes the heaviest traffic that's still to come" {
  // The replica applies 210 bytes a second, or 105 while it's slow. The night ends at second 120.
  opens = samples.small().window.opens
  scenario = Scenario {
    ..samples.small(),
    traffic: [
      Traffic { from: opens, log_per_second: 900 },
      Traffic { from: opens + 10, log_per_second: 0 },
      Traffic { from: opens + 119, log_per_second: 200 },
      Traffic { from: opens + 120, log_per_second: 900 },
    ],
  }

  twice = [(20, true), (30, false), (40, true), (50, false)]
  nights = [twice[..], [(115, true)], []].map(changes => Night {
    changes: changes.map(((at, is_slow)) => Change { at, server: :replica(0), is_slow }),
  })

  plan = Plan { ..samples.flat_out, pause_above: 1 }
  group = of_nights(scenario, nights)[0]
  ahead = outlook(scenario, group, Cursor(), 10, [210; width], proof_only(plan))
  expect ahead.traffic == 200
  expect ahead.backlog[..3] == [10 * 95 - 10 * 10 + 10 * 95, 5 * 95, 0]
}
