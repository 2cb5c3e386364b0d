import ./nights as weather
import ./samples

// The changes that a group's timeline gives one lane.
fn changes_in(group: Group, lane: Lane, horizon: Second) -> List<Change> {
  var cursor = Cursor(), changes = List<Change>()
  while cursor.due < horizon {
    at = cursor.due
    event = group.next_event(edit cursor)
    if event.lane != lane or event.server == nobody { continue }
    changes.push(Change {
      at,
      server: if event.server == primary {
        :primary
      } else {
        :replica(event.server - first_replica)
      },
      is_slow: event.is_slow,
    })
  }

  changes
}

test "each lane gets its own night back, over long waits and with any number of replicas" {
  scenario = samples.small()
  first = Night {
    changes: [
      Change { at: 0, server: :replica(60), is_slow: true },
      Change { at: 31, server: :replica(61), is_slow: false },
      Change { at: 31, server: :replica(61), is_slow: true },
      Change { at: 119, server: :primary, is_slow: true },
    ],
  }

  second = Night { changes: [Change { at: 31, server: :replica(100_000), is_slow: true }] }
  group = of_nights(scenario, [first, second])[0]
  expect changes_in(group, 0, scenario.horizon()) == first.changes
  expect changes_in(group, each(1, 15), scenario.horizon()) == second.changes
}

fn contents(groups: [Group]) -> List<(Size, List<u16>, List<Size>)> {
  groups.map(group => (group.size, group.timeline.codes, group.timeline.far_servers))
}

test "groups that are drawn directly are those of the same nights" (seed: Int) {
  scenario = samples.contested(seed)
  numbers = List.filled_by(18, at => u32(100 - 3 * at))
  nights = numbers.map(number => weather.draw_one(scenario, seed, number))
  expect contents(draw(scenario, seed, numbers)) == contents(of_nights(scenario, nights))
}

test "a longer group has the rest of the same nights" (seed: Int, more: u8) {
  scenario = samples.contested(seed)
  until = scenario.horizon() + more
  nights = weather.draw(scenario, seed, 3)
  for group in [draw(scenario, seed, [0, 1, 2])[0], Group.of(scenario, nights)] {
    for lane, night in nights {
      expect changes_in(group.lasting(until), lane, until)
        == night.changes.filter(change => change.at < until)
    }
  }
}
