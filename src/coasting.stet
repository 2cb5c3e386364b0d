// Once the job is over and every replica has caught up, the rest of a night is normal traffic.
// Bounding what that can do takes one pass over the slowdowns, and usually shows that it's
// harmless.
import ./groups { Cursor, Group, first_replica, width }
import ./model { Case }
import ./plans { Plan }
import ./scenario { Scenario, Second }

part proofs/coasting

// One replica in one lane, which had this much log waiting when it last changed its speed.
type Queue { speed: Int, backlog: Int = 0, since: Int }

fn Queue.advance_to(edit self, moment: Int, traffic: Int) {
  @backlog = max(@backlog + (traffic - @speed) * (moment - @since), 0)
  @since = moment
}

// The heaviest traffic from `now` on, and the most log that it would leave waiting in each lane
// if it never let up. Lighter traffic leaves no more log waiting, and none that's older.
pub data Outlook { traffic: Int, backlog: [Int; width] }

fn heaviest_traffic(scenario: Scenario, now: Second) -> Int {
  claim result >= 0 and every t in now..scenario.horizon() { scenario.traffic_at(t) <= result }

  horizon = scenario.horizon()
  var traffic = 0, second: Int = now
  while second < horizon {
    invariant traffic >= 0 and second >= now

    traffic = max(traffic, scenario.traffic_at(second))
    second = scenario.traffic_lasts_until(second)
  }

  traffic
}

// `speeds` has each replica's speed in each lane, before the event at `place`.
pub fn outlook(
  scenario: Scenario,
  group: Group,
  place: Cursor,
  now: Second,
  speeds: [Int],
  plan: ProofOnly<Plan>,
) -> Outlook {
  proved require group.has_place(place) and group.passed(place) <= now <= place.due
  proved require now <= scenario.horizon() and speeds.size == scenario.replicas.size * width
  proved require every at in 0..speeds.size {
    is_slow = group.is_slow_before(place, at % width, first_replica + at / width)
    speeds[at] == scenario.replicas[at / width].speed(is_slow)
  }

  claim every k in 0..width {
    is_bounded(lane_of(scenario, plan, group, k), now, result.traffic, result.backlog[k])
  }

  horizon = scenario.horizon()
  traffic = heaviest_traffic(scenario, now)
  spec forecast = Forecast { scenario, plan, group, from: now, traffic }
  var queues = speeds.map(speed => Queue { speed, since: now })
  var backlog = [0; width], cursor = copy place
  proof forecast.starts(queues, cursor, min(cursor.due, horizon), backlog)
  while cursor.due < horizon {
    invariant forecast.has_speeds(queues, cursor) and cursor.due >= now
    invariant forecast.has_queues(queues, min(cursor.due, horizon), backlog)

    spec (earlier, earlier_backlog) = (queues, backlog)
    at = cursor.due
    event = group.next_event(edit cursor)
    if event.server >= first_replica {
      replica = event.server - first_replica
      edit queue = queues[replica * width + event.lane]
      queue.advance_to(at, traffic)
      queue.speed = scenario.replicas[replica].speed(event.is_slow)
      backlog[event.lane] = max(backlog[event.lane], queue.backlog)
    }

    proof forecast.passes_event(
      earlier,
      queues,
      earlier_backlog,
      backlog,
      cursor,
      at,
      min(cursor.due, horizon),
    )
  }

  spec so_far = backlog
  for at in 0..queues.size {
    invariant every k in 0..width { so_far[k] <= backlog[k] }

    var queue = copy queues[at]
    queue.advance_to(horizon, traffic)
    backlog[at % width] = max(backlog[at % width], queue.backlog)
    proof forecast.ends_queue(at, queues[at], so_far, backlog)
  }

  proof forecast.ends(backlog)
  Outlook { traffic, backlog }
}
