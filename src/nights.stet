// The random slowdowns of each night. Every plan is rehearsed on the same nights, so that no plan
// looks better only because it was luckier.
import random
import ./scenario { Scenario, Second, Slowdowns }

pub type Server = primary | replica(Size)

// From this moment on, the server is slow, or is back to its usual speed.
pub data Change { at: Second, server: Server, is_slow: Bool }

// Every server starts at its usual speed.
pub data Night { changes: List<Change> }
  where every i in 1..changes.size { changes[i - 1].at <= changes[i].at }

// Whether every replica that it names is one of the scenario's.
pub fn Night.fits(self, scenario: Scenario) -> Bool {
  @changes.all(change => match change.server {
    :primary => true
    :replica(index) => index < scenario.replicas.size
  })
}

// Whether a server is slow in the second that starts at `t`: its latest change so far decides.
pub spec fn is_slow(changes: [Change], server: Server, t: Int) -> Bool {
  last = changes.last() else return false
  if last.server == server and last.at <= t { return last.is_slow }
  is_slow(changes[..changes.size - 1], server, t)
}

// A slowdown is as likely to start in one second as in any other, and lasts from one second to the
// longest, with each length as likely.
inline fn draw_slowdowns(
  slowdowns: Slowdowns,
  horizon: Second,
  edit rng: random.Rng,
  visit: fn(Second, Second),
) {
  var at = 0
  while at < horizon {
    gap = -F64(slowdowns.gap) * (1.0 - rng.float()).ln()
    from = at + (gap.round().to_int() else panic("a gap is a few times the average at most"))
    if from >= horizon { return }
    at = from + rng.between(1, slowdowns.longest)
    visit(from, min(at, horizon))
  }
}

// Visits one night's slowdowns a server at a time, each with its start and its end or the horizon.
pub fn each_slowdown(
  scenario: Scenario,
  seed: Int,
  number: Int,
  visit: fn(Server, Second, Second),
) {
  var rng = random.stream(seed, number)
  horizon = scenario.horizon()
  draw_slowdowns(
    scenario.primary_slowdowns,
    horizon,
    edit rng,
    (from, to) => visit(:primary, from, to),
  )
  for index, replica in scenario.replicas {
    draw_slowdowns(
      replica.slowdowns,
      horizon,
      edit rng,
      (from, to) => visit(:replica(index), from, to),
    )
  }
}

pub fn draw_one(scenario: Scenario, seed: Int, number: Int) -> Night {
  var changes = List<Change>()
  each_slowdown(scenario, seed, number, (server, from, to) => {
    changes.push(Change { at: from, server, is_slow: true })
    if to < scenario.horizon() { changes.push(Change { at: to, server, is_slow: false }) }
  })

  // The sort is stable, so a slowdown that starts as another ends still comes second.
  changes.sort_by_int(change => change.at)
  Night { changes }
}

// Asking for more nights with the same seed keeps the earlier ones.
pub fn draw(scenario: Scenario, seed: Int, count: Size) -> List<Night> {
  List.filled_by(count, number => draw_one(scenario, seed, number))
}
