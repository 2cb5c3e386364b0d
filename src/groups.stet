// Sixteen nights, one for each SIMD lane, with their changes merged into one compact timeline.
// A group is built once, up to the horizon, and every plan is rehearsed on it. A plan that has to
// be watched for longer makes a longer one.
import parallel
import ./nights { Change, Night, Server, draw_one, drawn, is_slow }
import ./scenario { Scenario, Second }

part proofs/groups

pub const width = 16

pub type Lane = Int where 0 <= it < width

// Servers are numbered, with a number for the events that only pass the time.
pub const nobody = 0
pub const primary = 1
pub const first_replica = 2

pub data Event { lane: Lane, server: Size, is_slow: Bool }

// An event takes 16 bits: from the top, 6 for the server, 1 for its speed, 4 for the lane and 5 for
// the seconds until the next. A server numbered `far` or more is listed on the side.
const far = 63
pub const longest_wait = 31

type Timeline {
  codes: List<u16> = [],
  far_servers: List<Size> = [],
  steps: ProofOnly<List<Step>> = proof_only([]),  // what the codes stand for
}
  claim encodes(@codes, @far_servers, @steps)

// Where a group's nights come from.
type Source = given(List<Night>) | seeded(scenario: Frozen<Scenario>, seed: Int, numbers: List<u32>)

spec fn Source.nights(self) -> [Night] {
  opaque

  match self {
    :given(nights) => nights
    :seeded(scenario, seed, numbers) => numbers.map(number => drawn(scenario.value, seed, number))
  }
}

fn Source.nights_until(self, until: Second) -> List<Night> {
  claim result.size == @nights().size
  claim every i in 0..result.size { result[i].agrees(@nights()[i], until) }

  match self {
    :given(nights) => nights
    :seeded(scenario, seed, numbers) =>
      numbers.map(number => draw_one(scenario.value, seed, number, until))
  }
}

pub type Group {
  pub readonly size: Size,
  pub readonly until: Second,  // where the timeline ends
  timeline: Timeline,
  source: Source,
}
  claim 1 <= @size <= width and @size == @source.nights().size

  // In each lane, every server is slow just when it is on that lane's night.
  claim has_weather(@timeline.steps, @source.nights())

pub spec fn Group.nights(self) -> [Night] { @source.nights() }

// A lane's night, drawn at least as far as `until`.
pub fn Group.night_until(self, lane: Size, until: Second) -> Night {
  require lane < @size
  claim result.agrees(@night(lane), until)

  match @source {
    :given(nights) => nights[lane]
    :seeded(scenario, seed, numbers) => draw_one(scenario.value, seed, numbers[lane], until)
  }
}

// A place in a group's timeline. There's always another event before it ends.
pub type Cursor { pub readonly due: Int = 0, next: Size = 0, next_far: Size = 0 }

pub fn Cursor.new() -> Cursor {
  claim result.is_start()

  Cursor {}
}

// Returns the event that's due, and moves past it.
pub inline fn Group.next_event(self, edit cursor: Cursor) -> Event {
  claim if @has_place(old cursor) { @moves_past(old cursor, cursor, result) }

  code = Int(@timeline.codes[cursor.next])
  cursor.next += 1
  cursor.due += code & longest_wait
  var server: Size = code >> 10
  if server == far {
    server = @timeline.far_servers[cursor.next_far]
    cursor.next_far += 1
  }

  Event { lane: (code >> 5) & 15, server, is_slow: (code >> 9) & 1 == 1 }
}

type Wait = Int where 0 <= it <= longest_wait

fn encode(event: Event, wait: Wait) -> u16 {
  claim is_code(result, event, wait)

  u16((min(event.server, far) << 10) | (Int(event.is_slow) << 9) | (event.lane << 5) | wait)
}

fn Timeline.push_code(edit self, event: Event, wait: Wait) {
  spec before = old @steps
  claim @steps == before + [step_after(before, event, wait)]

  if event.server >= far { @far_servers.push(event.server) }
  @codes.push(encode(event, wait))
  @steps = proof_only(@steps + [step_after(@steps, event, wait)])
}

fn Timeline.push(edit self, event: Event, wait: Size) {
  spec before = old @steps
  claim adds(before, @steps, event) and end_of(@steps) == end_of(before) + wait

  var left = wait - min(wait, longest_wait)
  @push_code(event, wait - left)
  while left > 0 {
    invariant adds(before, @steps, event) and end_of(@steps) + left == end_of(before) + wait

    @push_code(Event { lane: 0, server: nobody, is_slow: false }, min(left, longest_wait))
    left -= min(left, longest_wait)
  }
}

// A lane's change, in one word so that it sorts quickly: from the top, its server, 1 bit for its
// speed, 4 for its lane and 18 for its second.
type Entry { bits: Int } where bits >= 0

fn Entry.new(lane: Lane, change: Change) -> Entry {
  claim result.at() == change.at and result.event().lane == lane
  claim result.event().server == number_of(change.server)
  claim result.event().is_slow == change.is_slow

  server = match change.server {
    :primary => primary
    :replica(index) => first_replica + index
  }

  Entry { bits: (server << 23) | (Int(change.is_slow) << 22) | (lane << 18) | change.at }
}

fn Entry.at(self) -> Size { @bits & ((1 << 18) - 1) }

fn Entry.event(self) -> Event {
  Event { lane: (@bits >> 18) & 15, server: @bits >> 23, is_slow: (@bits >> 22) & 1 == 1 }
}

fn add_lane(edit entries: List<Entry>, lane: Lane, night: Night) {
  spec before = old entries
  proved require has_lanes_below(before, lane)
  claim has_lanes_below(entries, lane + 1) and entries[0] == before[0]
  claim adds_lane(before, entries, lane, night.changes)

  for done, change in night.changes {
    invariant entries.size == before.size + done and entries[..before.size] == before
    invariant every i in 0..done {
      entries[before.size + i].at() == night.changes[i].at
        and entries[before.size + i].event().lane == lane
        and entries[before.size + i].event().server != nobody
    }

    entries.push(Entry(lane, change))
  }
}

// Every lane's changes in the order of time, after an entry that starts the clock. Spare lanes
// repeat the last night, so they can't set a record for lag.
fn merge(nights: [Night]) -> List<Entry> {
  require 1 <= nights.size <= width
  claim result.size > 0 and result[0].at() == 0 and result.sorted((a, b) => a.at() < b.at())
  claim lists_weather(result, nights, width)

  var entries: List<Entry> = [Entry { bits: nobody << 23 }]
  for lane in 0..width {
    // The entries give each lane so far its own night's weather.
    invariant lists_weather(entries, nights, lane)

    add_lane(edit entries, lane, nights[min(lane, nights.size - 1)])
  }

  // The sort is stable, so a slowdown that starts as another ends still comes second.
  spec unsorted = entries
  entries.sort_by_int(entry => entry.at())
  proof sorting_keeps_weather(entries, unsorted, nights)
  entries
}

fn Group.build(take source: Source, until: Second) -> Group {
  claim result.nights() == source.nights() and result.until == until

  nights = source.nights_until(until)
  entries = merge(nights)
  count = entries.partition_point(entry => entry.at() < until)
  var timeline = Timeline {}
  for index in 0..count {
    invariant end_of(timeline.steps) == if index < count { entries[index].at() } else { until }
    invariant follows(timeline.steps, entries[..index])

    next = if index + 1 < count { entries[index + 1].at() } else { until }
    timeline.push(entries[index].event(), next - entries[index].at())
  }

  proof late_entries_dont_count(timeline.steps, entries, count, nights)
  proof weather_is_alike(timeline.steps, nights, source.nights())
  timeline.codes.shrink_to_fit()
  Group { size: nights.size, until, timeline, source }
}

pub fn Group.of(scenario: Scenario, nights: [Night]) -> Group {
  require 1 <= nights.size <= width
  claim result.nights() == nights

  Group.build(:given(nights), scenario.horizon())
}

// The same nights, with a timeline that ends at another moment.
pub fn Group.lasting(self, until: Second) -> Group {
  claim result.nights() == @nights() and result.until == until

  Group.build(@source, until)
}

// The nights of these groups, in order.
pub spec fn nights_of(groups: [Group]) -> [Night] {
  last = groups.last() else return []
  nights_of(groups[..groups.size - 1]) + last.nights()
}

pub fn of_nights(scenario: Scenario, nights: [Night]) -> List<Group> {
  claim nights_of(result) == nights

  groups = List.filled_by(nights.size.ceil_div(width), at => {
    Group.of(scenario, nights[at * width..min(at * width + width, nights.size)])
  })

  proof groups_cover(groups, nights)
  groups
}

fn draw_group(scenario: Frozen<Scenario>, seed: Int, numbers: [u32]) -> Group {
  require 1 <= numbers.size <= width
  claim result.nights() == numbers.map(number => drawn(scenario.value, seed, number))

  Group.build(:seeded(scenario, seed, numbers), scenario.horizon())
}

// The groups of the nights with these numbers. It holds only a few nights in any larger form.
pub fn draw(scenario: Scenario, seed: Int, numbers: [u32]) -> List<Group> {
  claim nights_of(result) == numbers.map(number => drawn(scenario, seed, number))

  kept = Frozen.of(scenario)
  groups = parallel.filled_by(numbers.size.ceil_div(width), at => {
    draw_group(kept, seed, numbers[at * width..min(at * width + width, numbers.size)])
  })

  proof groups_cover(groups, numbers.map(number => drawn(scenario, seed, number)))
  groups
}
