// Sixteen nights, one for each SIMD lane, with their changes merged into one compact timeline.
// A group is built once, and every plan is rehearsed on it.
import parallel
import ./nights { Change, Night, each_slowdown }
import ./scenario { Scenario, Second }

pub const width = 16

pub type Lane = Int where 0 <= it < width

// Servers are numbered, with a number for the events that only pass the time.
pub const nobody = 0
pub const primary = 1
pub const first_replica = 2

pub data Event { lane: Lane, server: Size, is_slow: Bool }

// An event takes 16 bits: from the top, 6 for the server, 1 for its speed, 4 for the lane and 5 for
// the seconds until the next. A server numbered `far` or more is listed on the side.
const far = 63
pub const longest_wait = 31

pub type Group {
  pub readonly size: Size,  // the number of nights
  codes: List<u16>,
  far_servers: List<Size>,
}

// A place in a group's timeline. There's always another event before the horizon.
pub type Cursor { pub readonly due: Int = 0, next: Size = 0, next_far: Size = 0 }

pub fn Cursor.new() -> Cursor { Cursor {} }

// Returns the event that's due, and moves past it.
pub inline fn Group.next_event(self, edit cursor: Cursor) -> Event {
  code = Int(@codes[cursor.next])
  cursor.next += 1
  cursor.due += code & longest_wait
  var server: Size = code >> 10
  if server == far {
    server = @far_servers[cursor.next_far]
    cursor.next_far += 1
  }

  Event { lane: (code >> 5) & 15, server, is_slow: (code >> 9) & 1 == 1 }
}

fn Group.push(edit self, event: Event, wait: Size) {
  if event.server >= far { @far_servers.push(event.server) }
  fields = (min(event.server, far) << 10) | (Int(event.is_slow) << 9) | (event.lane << 5)
  var left = wait - min(wait, longest_wait)
  @codes.push(u16(fields | (wait - left)))
  while left > 0 {
    @codes.push(u16((nobody << 10) | min(left, longest_wait)))
    left -= min(left, longest_wait)
  }
}

// A lane's change, in one word so that it sorts quickly: from the top, its server, 1 bit for its
// speed, 4 for its lane and 18 for its second.
type Entry { bits: Int }

fn Entry.new(lane: Lane, change: Change) -> Entry {
  server = match change.server {
    :primary => primary
    :replica(index) => first_replica + index
  }

  Entry { bits: (server << 23) | (Int(change.is_slow) << 22) | (lane << 18) | change.at }
}

fn Entry.at(self) -> Size { @bits & ((1 << 18) - 1) }

fn Entry.event(self) -> Event {
  Event { lane: (@bits >> 18) & 15, server: @bits >> 23, is_slow: (@bits >> 22) & 1 == 1 }
}

// `fill` adds one night's changes to a lane, with each server's in order. Spare lanes repeat the
// last night, so they can't set a record for lag.
fn merge(size: Size, horizon: Second, fill: fn(Size, Lane, edit List<Entry>)) -> Group {
  require 1 <= size <= width
  claim result.size == size

  var entries: List<Entry> = [Entry { bits: nobody << 23 }]
  for lane in 0..width { fill(min(lane, size - 1), lane, edit entries) }

  // The sort is stable, so a slowdown that starts as another ends still comes second.
  entries.sort_by_int(entry => entry.at())
  entries.truncate(entries.partition_point(entry => entry.at() < horizon))
  var group = Group { size, codes: [], far_servers: [] }
  for index, entry in entries {
    until = if index + 1 < entries.size { entries[index + 1].at() } else { horizon }
    group.push(entry.event(), until - entry.at())
  }

  group.codes.shrink_to_fit()
  group
}

pub fn Group.of(scenario: Scenario, nights: [Night]) -> Group {
  require 1 <= nights.size <= width
  claim result.size == nights.size

  merge(nights.size, scenario.horizon(), (night, lane, edit entries) => {
    for change in nights[night].changes { entries.push(Entry(lane, change)) }
  })
}

pub fn of_nights(scenario: Scenario, nights: [Night]) -> List<Group> {
  nights.chunks(width).map(part => Group.of(scenario, part))
}

// The groups of the nights with these numbers. It never holds the nights in any larger form.
pub fn draw(scenario: Scenario, seed: Int, numbers: [u32]) -> List<Group> {
  parallel.map(
    numbers.chunks(width).list(),
    part => merge(part.size, scenario.horizon(), (night, lane, edit entries) => {
      each_slowdown(scenario, seed, part[night], (server, from, to) => {
        entries.push(Entry(lane, Change { at: from, server, is_slow: true }))
        entries.push(Entry(lane, Change { at: to, server, is_slow: false }))
      })
    }),
  )
}
