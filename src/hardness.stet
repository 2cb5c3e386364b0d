// Guesses which nights will be the hardest, mostly from their slowdowns. Rehearsing those first
// rules poor plans out early. A wrong guess costs time, and never changes an answer.
import parallel
import ./groups
import ./lanes { no_known_peaks }
import ./nights { draw_one, each_slowdown }
import ./plain
import ./plans { Plan }
import ./scenario { Replica, Scenario }

part proofs/hardness

// A night's place among those that the seed gives.
pub type NightNumber = u32

// Each is in seconds of the slowest replica's, or the primary's, usual work.
data Hardness {
  primary_loss: F32 = 0.0,
  replica_loss: F32 = 0.0,
  backlog: F32 = 0.0,  // the most that any replica builds up under a steady load
}

// That load, as a share of the slowest replica's usual speed.
const load = 0.75

fn hardness(scenario: Scenario, seed: Int, number: NightNumber) -> Hardness {
  slowest = scenario.replicas.min_by(replica => replica.applies_per_second)
    else panic("there's always a replica")
  unit = 1.0 / F64(max(slowest.applies_per_second, 1))
  var primary_seconds = 0, replica_loss = 0.0, worst_backlog = 0.0
  var backlog = 0.0, last_index = -1, last_end = 0
  each_slowdown(scenario, seed, number, (server, from, to) => {
    :replica(index) = server else {
      primary_seconds += to - from
      return
    }

    replica = scenario.replicas[index]
    (usual, slow) = (F64(replica.speed(false)) * unit, F64(replica.speed(true)) * unit)
    drained = if index == last_index { (usual - load) * F64(from - last_end) } else { backlog }
    backlog = max(backlog - drained, 0.0) + max(load - slow, 0.0) * F64(to - from)
    (last_index, last_end) = (index, to)
    worst_backlog = max(worst_backlog, backlog)
    replica_loss += max(1.0 - slow, 0.0) * F64(to - from)
  })

  Hardness {
    primary_loss: F32(primary_seconds * (100 - scenario.primary_slowdowns.speed)) / 100.0,
    replica_loss: F32(replica_loss),
    backlog: F32(worst_backlog),
  }
}

// The bits of a float that isn't negative are in the order of its size.
fn ranking<T>(all: [T], measure: fn(T) -> F32) -> List<NightNumber> {
  claim result.size == all.size
  claim every number in 0..all.size {
    any listed in result { listed == number }
  }

  var numbers = List.filled_by(all.size, number => u32(number))
  numbers.sort_by_int(number => -Int(measure(all[number]).bits()))
  numbers
}

// The plan by which nights are compared, where a guess from their slowdowns won't do.
fn yardstick(scenario: Scenario) -> Plan {
  Plan { batch: scenario.measured[0], sleep_ms: 0, pause_above: 1 }
}

// What a night adds to the backlog at worst, under one plan.
data Growth { lag: F32, log: F32 }

fn growth(scenario: Scenario, seed: Int, number: Int) -> Growth {
  run = plain.rehearse(scenario, yardstick(scenario), [draw_one(scenario, seed, number)])
  Growth {
    lag: F32(run.peak_lag - scenario.backlog.lag),
    log: F32(run.outcomes[0].peak_log - scenario.backlog.on_disk()),
  }
}

// Whether traffic alone is ever more than it applies on average, slowdowns included.
fn is_outpaced(replica: Replica, scenario: Scenario) -> Bool {
  (usual, slow) = (2 * replica.slowdowns.gap, 1 + replica.slowdowns.longest)
  average = (usual * replica.speed(false) + slow * replica.speed(true)) / (usual + slow)
  scenario.traffic.any(entry => entry.log_per_second > average)
}

// Each night's most log, in the order of their numbers.
fn peak_logs(scenario: Scenario, seed: Int, count: Size) -> List<Int> {
  drawn = groups.draw(scenario, seed, List.filled_by(count, number => u32(number)))
  rehearsals = parallel.map(drawn, group => {
    lanes.rehearse_group(scenario, yardstick(scenario), group, no_known_peaks)
  })

  rehearsals.flat_map(rehearsal => rehearsal.outcomes.map(outcome => outcome.peak_log))
}

// Which measure matters depends on the plan, so they take turns to pick the next night.
pub fn hardest_first(scenario: Scenario, seed: Int, count: Size) -> List<NightNumber> {
  // Every night is listed once.
  claim result.size == count
    and is_permutation(result.map(number => Int(number)), range_list(0, count))

  all = parallel.filled_by(count, number => hardness(scenario, seed, u32(number)))
  var rankings = parallel.filled_by(4, kind => ranking(all, night => match kind {
    0 => night.primary_loss + night.replica_loss
    1 => night.backlog
    2 => night.replica_loss
    else => night.primary_loss
  }))

  // Such a backlog gives most plans the same peaks, so none is dropped until it has met the very
  // night with the worst. Long lags are slow to rehearse, so it pays to find that night first.
  if scenario.starts_too_far_behind() {
    growths = parallel.filled_by(count, number => growth(scenario, seed, number))
    rankings.push(ranking(growths, night => night.lag))
    rankings.push(ranking(growths, night => night.log))
  } else if scenario.replicas.any(replica => is_outpaced(replica, scenario)) {
    // So does a backlog that traffic builds up, and slowdowns after the horizon add to that one.
    peaks = peak_logs(scenario, seed, count)
    rankings.push(ranking(peaks, peak => F32(peak - scenario.backlog.on_disk())))
  }

  take_turns(rankings, count)
}

fn take_turns(rankings: [List<NightNumber>], count: Size) -> List<NightNumber> {
  proved require rankings.size > 0 and rankings[0].size == count
  proved require every number in 0..count {
    any listed in rankings[0] { listed == number }
  }

  claim is_permutation(result.map(number => Int(number)), range_list(0, count))

  var order = List<NightNumber>(), is_taken = List.filled(count, false)
  for place in 0..count {
    for turn, numbers in rankings {
      invariant lists_taken(order, is_taken) and is_taken.size == count
      invariant every earlier in 0..place + min(turn, 1) {
        is_taken.get(rankings[0][earlier]) == true
      }

      if not replace(edit is_taken[numbers[place]], true) { order.push(numbers[place]) }
    }
  }

  proof has_each_once(order.map(number => Int(number)), count)
  order
}
