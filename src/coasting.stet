// Once the job is over and every replica has caught up, the rest of a night is normal traffic.
// Bounding what that can do takes one pass over the slowdowns, and usually shows that it's
// harmless.
import ./groups { Cursor, Group, first_replica, width }
import ./scenario { Scenario, Second }

// One replica in one lane, which had this much log waiting when it last changed its speed.
type Queue { speed: Int, backlog: Int = 0, since: Int }

fn Queue.advance_to(edit self, moment: Int, traffic: Int) {
  @backlog = max(@backlog + (traffic - @speed) * (moment - @since), 0)
  @since = moment
}

// The heaviest traffic from `now` on, and the most log that it would leave waiting in each lane
// if it never let up. Lighter traffic leaves no more log waiting, and none that's older.
pub data Outlook { traffic: Int, backlog: [Int; width] }

// `speed` gives a replica's speed in a lane, before the event at `place`.
pub fn outlook(
  scenario: Scenario,
  group: Group,
  place: Cursor,
  now: Second,
  speed: fn(Size, Size) -> Int,
) -> Outlook {
  horizon = scenario.horizon()
  var traffic = 0, second: Int = now
  while second < horizon {
    traffic = max(traffic, scenario.traffic_at(second))
    second = scenario.traffic_lasts_until(second)
  }

  var queues = List.filled_by(scenario.replicas.size * width, at => Queue {
    speed: speed(at / width, at % width),
    since: now,
  })

  var backlog = [0; width], cursor = copy place
  while cursor.due < horizon {
    at = cursor.due
    event = group.next_event(edit cursor)
    if event.server < first_replica { continue }
    replica = event.server - first_replica
    edit queue = queues[replica * width + event.lane]
    queue.advance_to(at, traffic)
    queue.speed = scenario.replicas[replica].speed(event.is_slow)
    backlog[event.lane] = max(backlog[event.lane], queue.backlog)
  }

  for at, edit queue in queues {
    queue.advance_to(horizon, traffic)
    backlog[at % width] = max(backlog[at % width], queue.backlog)
  }

  Outlook { traffic, backlog }
}
