// What a timeline's codes stand for, and why merging keeps each lane's weather.
part of groups

pub spec fn number_of(server: Server) -> Int {
  match server {
    :primary => primary
    :replica(index) => first_replica + index
  }
}

pub spec fn Group.night(self, lane: Int) -> Night { night_in(@nights(), lane) }

pub spec fn night_in(nights: [Night], lane: Int) -> Night {
  nights.get(min(lane, nights.size - 1)) else Night { changes: [] }
}

// One code's event and time, with the time of the next and the far servers up to and including it.
spec data Step { event: Event, at: Int, until: Int, far_count: Int }

spec fn end_of(steps: [Step]) -> Int {
  if steps.size == 0 { 0 } else { steps[steps.size - 1].until }
}

spec fn far_count_of(steps: [Step]) -> Int {
  if steps.size == 0 { 0 } else { steps[steps.size - 1].far_count }
}

spec fn step_after(steps: [Step], event: Event, wait: Int) -> Step {
  Step {
    event,
    at: end_of(steps),
    until: end_of(steps) + wait,
    far_count: far_count_of(steps) + Int(event.server >= far),
  }
}

spec fn is_code(code: u16, event: Event, wait: Int) -> Bool {
  Int(code) & longest_wait == wait
    and (Int(code) >> 5) & 15 == event.lane
    and ((Int(code) >> 9) & 1 == 1) == event.is_slow
    and Int(code) >> 10 == min(event.server, far)
}

spec fn encodes(codes: [u16], far_servers: [Size], steps: [Step]) -> Bool {
  codes.size == steps.size
    and far_servers.size == far_count_of(steps)
    and every i in 0..steps.size {
      step = steps[i]
      far_before = if i == 0 { 0 } else { steps[i - 1].far_count }
      step.at == (if i == 0 { 0 } else { steps[i - 1].until })
        and step.at <= step.until
        and is_code(codes[i], step.event, step.until - step.at)
        and step.far_count == far_before + Int(step.event.server >= far)
        and if step.event.server >= far {
          0 <= far_before < far_servers.size and far_servers[far_before] == step.event.server
        }
    }
}

// Whether these steps leave a server slow in a lane, if those after `t` are left out.
spec fn slow_in_steps(steps: [Step], lane: Int, server: Int, t: Int) -> Bool {
  last = steps.last() else return false
  if last.event.lane == lane and last.event.server == server and last.at <= t {
    return last.event.is_slow
  }

  slow_in_steps(steps[..steps.size - 1], lane, server, t)
}

// The same, after all of the first `count` steps.
spec fn slow_after(steps: [Step], count: Int, lane: Int, server: Int) -> Bool {
  if count <= 0 or count > steps.size { return false }
  event = steps[count - 1].event
  if event.lane == lane and event.server == server { return event.is_slow }
  slow_after(steps, count - 1, lane, server)
}

spec fn has_weather(steps: [Step], nights: [Night]) -> Bool {
  opaque

  every lane in 0..width {
    every server: Server {
      every t in 0..end_of(steps) {
        slow_in_steps(steps, lane, number_of(server), t)
          == is_slow(night_in(nights, lane).changes, server, t)
      }
    }
  }
}

pub spec fn Cursor.is_start(self) -> Bool { @due == 0 and @next == 0 and @next_far == 0 }

pub spec fn Group.has_place(self, cursor: Cursor) -> Bool {
  opaque

  cursor.next <= @timeline.steps.size
    and cursor.due == end_of(@timeline.steps[..cursor.next])
    and cursor.next_far == far_count_of(@timeline.steps[..cursor.next])
}

// The time of the last event before the cursor.
pub spec fn Group.passed(self, cursor: Cursor) -> Int {
  opaque

  @timeline.steps.get(cursor.next - 1)?.at else 0
}

// Whether the events before the cursor leave a server slow in a lane.
pub spec fn Group.is_slow_before(self, cursor: Cursor, lane: Int, server: Int) -> Bool {
  opaque

  slow_after(@timeline.steps, cursor.next, lane, server)
}

pub spec fn Group.moves_past(self, earlier: Cursor, later: Cursor, event: Event) -> Bool {
  @has_place(later)
    and @passed(later) == earlier.due
    and later.due >= earlier.due
    and every lane in 0..width {
      every server: Size {
        @is_slow_before(later, lane, server)
          == if lane == event.lane and server == event.server {
            event.is_slow
          } else {
            @is_slow_before(earlier, lane, server)
          }
      }
    }
}

pub proof fn Group.starts(self, cursor: Cursor) {
  require cursor.is_start()
  claim @has_place(cursor) and @passed(cursor) == 0 and cursor.due == 0
  claim every lane in 0..width {
    every server: Size { not @is_slow_before(cursor, lane, server) }
  }
}

proof fn steps_are_in_order(timeline: Timeline, first: Int, last: Int) {
  require 0 <= first <= last < timeline.steps.size
  decreases last
  claim timeline.steps[first].at <= timeline.steps[last].at
  claim timeline.steps[first].until <= timeline.steps[last].until

  if first < last { steps_are_in_order(timeline, first, last - 1) }
}

proof fn steps_split(steps: [Step], count: Int, size: Int, lane: Int, server: Int, t: Int) {
  require 0 <= count, 0 <= size <= steps.size
  require every i in 0..steps.size { (steps[i].at <= t) == (i < count) }
  decreases size
  claim slow_in_steps(steps[..size], lane, server, t)
    == slow_after(steps, min(count, size), lane, server)

  if size > 0 { steps_split(steps, count, size - 1, lane, server, t) }
}

// From the last event before a cursor until the one that's due, the events so far give the weather.
pub proof fn Group.tells_weather(self, cursor: Cursor, lane: Int, server: Server, t: Int) {
  require @has_place(cursor), 0 <= lane < width, 0 <= t, @passed(cursor) <= t < cursor.due
  claim @is_slow_before(cursor, lane, number_of(server)) == is_slow(@night(lane).changes, server, t)

  steps = @timeline.steps
  prove every i in 0..steps.size { (steps[i].at <= t) == (i < cursor.next) } by {
    if i < cursor.next { steps_are_in_order(@timeline, i, cursor.next - 1) }
  }

  steps_split(steps, cursor.next, steps.size, lane, number_of(server), t)
}

// The later steps add this event to the earlier ones, and otherwise only pass the time.
spec fn adds(earlier: [Step], later: [Step], event: Event) -> Bool {
  every lane in 0..width {
    every server: Server {
      every t: Int {
        slow_in_steps(later, lane, number_of(server), t)
          == if event.lane == lane and event.server == number_of(server) and end_of(earlier) <= t {
            event.is_slow
          } else {
            slow_in_steps(earlier, lane, number_of(server), t)
          }
      }
    }
  }
}

spec fn Entry.sets(self, lane: Int, server: Int, t: Int) -> Bool {
  @event().lane == lane and @event().server == server and @at() <= t
}

spec fn slow_in_entries(entries: [Entry], lane: Int, server: Int, t: Int) -> Bool {
  last = entries.last() else return false
  if last.sets(lane, server, t) { return last.event().is_slow }
  slow_in_entries(entries[..entries.size - 1], lane, server, t)
}

// The place of the entry that decides that, or -1.
spec fn decider(entries: [Entry], lane: Int, server: Int, t: Int) -> Int {
  claim -1 <= result < entries.size
  claim if result >= 0 { entries[result].sets(lane, server, t) }
  claim every i in result + 1..entries.size { not entries[i].sets(lane, server, t) }
  claim slow_in_entries(entries, lane, server, t)
    == (result >= 0 and entries[result].event().is_slow)

  last = entries.last() else return -1
  if last.sets(lane, server, t) { return entries.size - 1 }
  decider(entries[..entries.size - 1], lane, server, t)
}

// There are entries for no lane from `count` on, and each lane's are in order.
spec fn has_lanes_below(entries: [Entry], count: Int) -> Bool {
  entries.size > 0
    and (every entry in entries { entry.event().server == nobody or entry.event().lane < count })
    and every j in 0..entries.size {
      every i in 0..j {
        if entries[i].event().server != nobody
            and entries[i].event().lane == entries[j].event().lane {
          entries[i].at() <= entries[j].at()
        }
      }
    }
}

spec fn adds_lane(earlier: [Entry], later: [Entry], added: Int, changes: [Change]) -> Bool {
  every lane in 0..width {
    every server: Server {
      every t: Int {
        slow_in_entries(later, lane, number_of(server), t)
          == if lane == added {
            is_slow(changes, server, t)
          } else {
            slow_in_entries(earlier, lane, number_of(server), t)
          }
      }
    }
  }
}

spec fn lists_weather(entries: [Entry], nights: [Night], count: Int) -> Bool {
  every lane in 0..count {
    every server: Server {
      every t: Int {
        slow_in_entries(entries, lane, number_of(server), t)
          == is_slow(night_in(nights, lane).changes, server, t)
      }
    }
  }
}

proof fn last_of_ties_stays_last(
  sorted: [Entry],
  unsorted: [Entry],
  i: Int,
  j: Int,
  lane: Int,
  server: Int,
  t: Int,
) {
  require keeps_ties(sorted, unsorted, (a, b) => a.at() < b.at())
  require 0 <= i < sorted.size, sorted[i].sets(lane, server, t)
  require 0 <= j < unsorted.size, unsorted[j].sets(lane, server, t)
  require every k in i + 1..sorted.size { not sorted[k].sets(lane, server, t) }
  require every k in j + 1..unsorted.size { not unsorted[k].sets(lane, server, t) }
  require sorted[i].at() == unsorted[j].at()
  claim sorted[i] == unsorted[j]
}

proof fn sorting_keeps_decider(sorted: [Entry], unsorted: [Entry], lane: Int, server: Int, t: Int) {
  require keeps_ties(sorted, unsorted, (a, b) => a.at() < b.at())
  require sorted.sorted((a, b) => a.at() < b.at()), has_lanes_below(unsorted, width)
  require server != nobody
  claim slow_in_entries(sorted, lane, server, t) == slow_in_entries(unsorted, lane, server, t)

  i = decider(sorted, lane, server, t)
  j = decider(unsorted, lane, server, t)
  if i >= 0 { prove unsorted.has(sorted[i]) }
  if i >= 0 {
    last_of_ties_stays_last(sorted, unsorted, i, j, lane, server, t)
  }
}

proof fn sorting_keeps_weather(sorted: [Entry], unsorted: [Entry], nights: [Night]) {
  require keeps_ties(sorted, unsorted, (a, b) => a.at() < b.at())
  require sorted.sorted((a, b) => a.at() < b.at()), has_lanes_below(unsorted, width)
  require lists_weather(unsorted, nights, width)
  claim lists_weather(sorted, nights, width)

  prove every lane in 0..width {
    every server: Server {
      every t: Int {
        slow_in_entries(sorted, lane, number_of(server), t)
          == slow_in_entries(unsorted, lane, number_of(server), t)
      }
    }
  } by {
    sorting_keeps_decider(sorted, unsorted, lane, number_of(server), t)
  }
}

spec fn follows(steps: [Step], entries: [Entry]) -> Bool {
  every lane in 0..width {
    every server: Server {
      every t: Int {
        slow_in_steps(steps, lane, number_of(server), t)
          == slow_in_entries(entries, lane, number_of(server), t)
      }
    }
  }
}

proof fn drop_late_entries(entries: [Entry], count: Int, lane: Int, server: Int, t: Int) {
  require 0 <= count <= entries.size, every i in count..entries.size { entries[i].at() > t }
  decreases entries.size
  claim slow_in_entries(entries, lane, server, t)
    == slow_in_entries(entries[..count], lane, server, t)

  if count < entries.size {
    drop_late_entries(entries[..entries.size - 1], count, lane, server, t)
  }
}

proof fn late_entries_dont_count(steps: [Step], entries: [Entry], count: Int, nights: [Night]) {
  require 0 <= count <= entries.size, follows(steps, entries[..count])
  require lists_weather(entries, nights, width), end_of(steps) < 1 << 18
  require every i in count..entries.size { entries[i].at() >= end_of(steps) }
  claim has_weather(steps, nights)

  prove every lane in 0..width {
    every server: Server {
      every t in 0..end_of(steps) {
        slow_in_steps(steps, lane, number_of(server), t)
          == is_slow(night_in(nights, lane).changes, server, t)
      }
    }
  } by {
    drop_late_entries(entries, count, lane, number_of(server), t)
  }
}

proof fn weather_is_alike(steps: [Step], nights: [Night], others: [Night]) {
  require has_weather(steps, nights), nights.size == others.size, nights.size > 0
  require every i in 0..nights.size { nights[i].agrees(others[i], end_of(steps)) }
  claim has_weather(steps, others)
}

proof fn groups_cover(groups: [Group], nights: [Night]) {
  require groups.size == nights.size.ceil_div(width)
  require every at in 0..groups.size {
    groups[at].nights() == nights[at * width..min(at * width + width, nights.size)]
  }

  decreases groups.size
  claim nights_of(groups) == nights

  if groups.size > 0 {
    groups_cover(groups[..groups.size - 1], nights[..(groups.size - 1) * width])
  }
}
