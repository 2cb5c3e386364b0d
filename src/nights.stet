// The random slowdowns of each night. Every plan is rehearsed on the same nights, so that no plan
// looks better only because it was luckier.
import random
import ./scenario { Scenario, Second, Slowdowns, max_second }
import ./units { seconds_per_day }

part proofs/nights

pub type Server = primary | replica(Size)

// From this moment on, the server is slow, or is back to its usual speed.
pub data Change { at: Second, server: Server, is_slow: Bool }

// Every server starts at its usual speed.
pub data Night { changes: List<Change> }
  where every i in 1..changes.size { changes[i - 1].at <= changes[i].at }

// Whether every replica that it names is one of the scenario's.
pub fn Night.fits(self, scenario: Scenario) -> Bool {
  @changes.all(change => match change.server {
    :primary => true
    :replica(index) => index < scenario.replicas.size
  })
}

// Whether a server is slow in the second that starts at `t`: its latest change so far decides.
pub spec fn is_slow(changes: [Change], server: Server, t: Int) -> Bool {
  last = changes.last() else return false
  if last.server == server and last.at <= t { return last.is_slow }
  is_slow(changes[..changes.size - 1], server, t)
}

// Whether two nights have the same slowdowns before `until`.
pub spec fn Night.agrees(self, other: Night, until: Int) -> Bool {
  every server: Server {
    every t in 0..until {
      is_slow(@changes, server, t) == is_slow(other.changes, server, t)
    }
  }
}

// A time in which a server keeps one speed.
data Period { from: Size = 0, is_slow: Bool = false }

// Visits each period that starts before `until`, with its end, and leaves `next` at the one after.
// A slowdown is as likely to start in one second as in any other, and lasts from one second to the
// longest, with each length as likely.
inline fn draw_periods(
  slowdowns: Slowdowns,
  edit next: Period,
  until: Second,
  edit rng: random.Rng,
  visit: fn(Second, Size, Bool),
) {
  while next.from < until {
    invariant next.from >= (old next).from

    length: Size = if next.is_slow {
      rng.between(1, slowdowns.longest)
    } else {
      gap = -F64(slowdowns.gap) * (1.0 - rng.float()).ln()
      gap.round().to_int() else panic("a gap is a few times the average at most")
    }

    visit(next.from, next.from + length, next.is_slow)
    next = Period { from: next.from + length, is_slow: not next.is_slow }
  }
}

// The primary comes first, and then the replicas.
fn server_at(scenario: Scenario, place: Size) -> (Server, Slowdowns) {
  if place == 0 { return (:primary, scenario.primary_slowdowns) }
  (:replica(place - 1), scenario.replicas[place - 1].slowdowns)
}

// Visits one night's slowdowns up to the horizon, a server at a time, each with its start and end.
pub fn each_slowdown(
  scenario: Scenario,
  seed: Int,
  number: Int,
  visit: fn(Server, Second, Second),
) {
  var rng = random.stream(seed, number)
  horizon = scenario.horizon()
  for place in 0..=scenario.replicas.size {
    (server, slowdowns) = server_at(scenario, place)
    var next = Period {}
    draw_periods(slowdowns, edit next, horizon, edit rng, (from, to, is_slow) => {
      if is_slow { visit(server, from, min(to, horizon)) }
    })
  }
}

// Few nights are watched beyond the horizon, so what follows it is drawn in stages, as it's needed.
// The servers take turns with one generator, so moving a stage's end would change a seed's nights.
// That's why the last stage ends at a day, even if the watch is shorter.
pub fn next_stage(until: Second) -> Second {
  claim result > until or until >= seconds_per_day

  min(4 * until + 1, seconds_per_day)
}

// A night that has been drawn as far as `until`.
type Draft { night: Night, until: Second, rng: random.Rng, upcoming: List<Period> }
  claim every next in @upcoming { next.from >= @until }

fn Draft.new(scenario: Scenario, seed: Int, number: Int) -> Draft {
  Draft {
    night: Night { changes: [] },
    until: 0,
    rng: random.stream(seed, number),
    upcoming: List.filled(1 + scenario.replicas.size, Period {}),
  }.extended(scenario, scenario.horizon())
}

fn Draft.extended(take self, scenario: Scenario, until: Second) -> Draft {
  spec from = old @until
  require until >= @until
  claim result.until == until and result.night.agrees(old @night, from)

  var changes = take @night.changes, upcoming = take @upcoming, rng = copy @rng
  var later = List<Change>()
  for place, edit next in upcoming {
    // Nothing is added to the part of the night that was drawn before.
    invariant every change in later { change.at >= from }

    (server, slowdowns) = server_at(scenario, place)
    draw_periods(slowdowns, edit next, until, edit rng, (at, _, is_slow) => {
      if is_slow or at > 0 { later.push(Change { at, server, is_slow }) }
    })
  }

  // The sort is stable, so a slowdown that starts as another ends still comes second.
  later.sort_by_int(change => change.at)
  proof later_changes_dont_count(changes, later, from)
  changes.append(later)
  Draft { night: Night { changes }, until, rng, upcoming }
}

// The night that a seed gives this number.
pub spec fn drawn(scenario: Scenario, seed: Int, number: Int) -> Night {
  opaque

  if number < 0 or number > u32.max_value() { return Night { changes: [] } }
  try_to_start(scenario, seed, number)?.completed(scenario) else Night { changes: [] }
}

spec fn Draft.completed(self, scenario: Scenario) -> Night {
  opaque

  decreases max_second - @until
  claim @night.agrees(result, @until)

  if @until >= scenario.longest_watch { return @night }
  longer = try_next_stage(self, scenario) else return @night
  longer.completed(scenario)
}

// To a proof these are none if the call doesn't return, which gives `drawn` a value in any case.
fn try_to_start(scenario: Scenario, seed: Int, number: Int) -> Draft? {
  Draft.new(scenario, seed, number)
}

fn try_next_stage(draft: Draft, scenario: Scenario) -> Draft? {
  draft.extended(scenario, next_stage(draft.until))
}

// Draws as much of a night as it takes to get it right before `until`.
pub fn draw_one(scenario: Scenario, seed: Int, number: Int, until: Second = max_second) -> Night {
  claim if 0 <= number <= u32.max_value() { result.agrees(drawn(scenario, seed, number), until) }

  var draft = Draft.new(scenario, seed, number)
  while draft.until < min(until, scenario.longest_watch) {
    invariant if 0 <= number <= u32.max_value() {
      draft.completed(scenario) == drawn(scenario, seed, number)
    }

    draft = draft.extended(scenario, next_stage(draft.until))
  }

  draft.night
}

// Asking for more nights with the same seed keeps the earlier ones.
pub fn draw(scenario: Scenario, seed: Int, count: Size) -> List<Night> {
  List.filled_by(count, number => draw_one(scenario, seed, number))
}
