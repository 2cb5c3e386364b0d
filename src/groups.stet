// Sixteen nights, one for each SIMD lane, with their changes merged into one compact timeline.
// A group is built once, and every plan is rehearsed on it.
import parallel
import ./nights { Change, Night }
import ./scenario { Scenario, Second }

pub const width = 16

pub type Lane = Int where 0 <= it < width

// Servers are numbered, with a number for the events that only pass the time.
pub const nobody = 0
pub const primary = 1
pub const first_replica = 2

pub data Event { lane: Lane, server: Size, is_slow: Bool }

// An event takes 16 bits: from the top, 6 for the server, 1 for its speed, 4 for the lane and 5 for
// the seconds until the next. A server numbered `far` or more is listed on the side.
const far = 63
pub const longest_wait = 31

pub type Group {
  pub readonly size: Size,  // the number of nights
  codes: List<u16>,
  far_servers: List<Size>,
}

// A place in a group's timeline. There's always another event before the horizon.
pub type Cursor { pub readonly due: Int = 0, next: Size = 0, next_far: Size = 0 }

pub fn Cursor.new() -> Cursor { Cursor {} }

// Returns the event that's due, and moves past it.
pub inline fn Group.next_event(self, edit cursor: Cursor) -> Event {
  code = Int(@codes[cursor.next])
  cursor.next += 1
  cursor.due += code & longest_wait
  var server: Size = code >> 10
  if server == far {
    server = @far_servers[cursor.next_far]
    cursor.next_far += 1
  }

  Event { lane: (code >> 5) & 15, server, is_slow: (code >> 9) & 1 == 1 }
}

fn Group.push(edit self, event: Event, wait: Size) {
  if event.server >= far { @far_servers.push(event.server) }
  fields = (min(event.server, far) << 10) | (Int(event.is_slow) << 9) | (event.lane << 5)
  var left = wait - min(wait, longest_wait)
  @codes.push(u16(fields | (wait - left)))
  while left > 0 {
    @codes.push(u16((nobody << 10) | min(left, longest_wait)))
    left -= min(left, longest_wait)
  }
}

data Timed { at: Second, event: Event }

fn timed(lane: Lane, change: Change) -> Timed {
  server = match change.server {
    :primary => primary
    :replica(index) => first_replica + index
  }

  Timed { at: change.at, event: Event { lane, server, is_slow: change.is_slow } }
}

// Spare lanes repeat the last night, so they can't set a record for lag.
pub fn Group.of(scenario: Scenario, nights: [Night]) -> Group {
  require 1 <= nights.size <= width
  claim result.size == nights.size

  horizon = scenario.horizon()
  var all: List<Timed> = [Timed { at: 0, event: Event { lane: 0, server: nobody, is_slow: false } }]
  for lane in 0..width {
    for change in nights[min(lane, nights.size - 1)].changes {
      if change.at < horizon { all.push(timed(lane, change)) }
    }
  }

  // The sort is stable, so a slowdown that starts as another ends still comes second.
  all.sort_by_int(each => each.at)
  var group = Group { size: nights.size, codes: [], far_servers: [] }
  for index, each in all {
    group.push(each.event, (all.get(index + 1)?.at else horizon) - each.at)
  }

  group
}

pub fn of_nights(scenario: Scenario, nights: [Night]) -> List<Group> {
  parallel.map(nights.chunks(width).list(), some_nights => Group.of(scenario, some_nights))
}
