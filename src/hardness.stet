// Guesses which nights will be the hardest, mostly from their slowdowns. Rehearsing those first
// rules poor plans out early. A wrong guess costs time, and never changes an answer.
import parallel
import ./groups { width }
import ./lanes { no_known_peaks }
import ./nights { draw_one, each_slowdown }
import ./plain
import ./plans { Plan }
import ./scenario { Replica, Scenario }

part proofs/hardness

// A night's place among those that the seed gives.
pub type NightNumber = u32

// Each is in seconds of the slowest replica's, or the primary's, usual work.
data Hardness {
  primary_loss: F32 = 0.0,
  replica_loss: F32 = 0.0,
  backlog: F32 = 0.0,  // the most that any replica builds up under a steady load
}

type Measure = total_loss | backlog | replica_loss | primary_loss

fn Hardness.measured(self, measure: Measure) -> F32 {
  match measure {
    :total_loss => @primary_loss + @replica_loss
    :backlog => @backlog
    :replica_loss => @replica_loss
    :primary_loss => @primary_loss
  }
}

// The steady load, as a share of the slowest replica's usual speed.
const load = 0.75

fn hardness(scenario: Scenario, seed: Int, number: NightNumber) -> Hardness {
  slowest = scenario.replicas.min_by(replica => replica.applies_per_second)
    else panic("there's always a replica")
  unit = 1.0 / F64(max(slowest.applies_per_second, 1))
  var primary_seconds = 0, replica_loss = 0.0, worst_backlog = 0.0
  var backlog = 0.0, last_index = -1, last_end = 0
  each_slowdown(scenario, seed, number, (server, from, to) => {
    :replica(index) = server else {
      primary_seconds += to - from
      return
    }

    replica = scenario.replicas[index]
    (usual, slow) = (F64(replica.speed(false)) * unit, F64(replica.speed(true)) * unit)
    drained = if index == last_index { (usual - load) * F64(from - last_end) } else { backlog }
    backlog = max(backlog - drained, 0.0) + max(load - slow, 0.0) * F64(to - from)
    (last_index, last_end) = (index, to)
    worst_backlog = max(worst_backlog, backlog)
    replica_loss += max(1.0 - slow, 0.0) * F64(to - from)
  })

  Hardness {
    primary_loss: F32(primary_seconds * (100 - scenario.primary_slowdowns.speed)) / 100.0,
    replica_loss: F32(replica_loss),
    backlog: F32(worst_backlog),
  }
}

// The bits of a float that isn't negative are in the order of its size.
fn ranking<T>(all: [T], measure: fn(T) -> F32) -> List<NightNumber> {
  claim result.size == all.size
  claim every number in 0..all.size {
    any listed in result { listed == number }
  }

  var numbers = List.filled_by(all.size, number => u32(number))
  numbers.sort_by_int(number => -Int(measure(all[number]).bits()))
  numbers
}

// Whether traffic alone is ever more than it applies on average, slowdowns included.
fn is_outpaced(replica: Replica, scenario: Scenario) -> Bool {
  (usual, slow) = (2 * replica.slowdowns.gap, 1 + replica.slowdowns.longest)
  average = (usual * replica.speed(false) + slow * replica.speed(true)) / (usual + slow)
  scenario.traffic.any(entry => entry.log_per_second > average)
}

// A backlog that's too old already, or that traffic builds up, gives most plans the same peaks. So
// none is dropped until it has met the very night with the worst, which a guess would often miss.
// Such nights are slow to rehearse, so it pays to find that one first.
fn needs_rehearsal(scenario: Scenario) -> Bool {
  scenario.starts_too_far_behind()
    or scenario.replicas.any(replica => is_outpaced(replica, scenario))
}

// Ranks the nights by the peaks that they really reach, all under the same plan.
fn rehearsed_rankings(scenario: Scenario, seed: Int, count: Size) -> List<List<NightNumber>> {
  plan = Plan { batch: scenario.measured[0], sleep_ms: 0, pause_above: 1 }
  numbers = List.filled_by(count, number => u32(number))
  rehearsals = parallel.map(groups.draw(scenario, seed, numbers), group => {
    lanes.rehearse_group(scenario, plan, group, no_known_peaks)
  })

  logs = rehearsals.flat_map(rehearsal => rehearsal.outcomes.map(outcome => outcome.peak_log))
  by_log = ranking(logs, peak => F32(peak - scenario.backlog.on_disk()))
  if not scenario.starts_too_far_behind() { return [by_log] }

  // The lanes give one peak of lag for a whole group, so the plain run tells the worst group's
  // nights apart. That only pays if the lag is too high from the start.
  worst = rehearsals.find_max_by(rehearsal => rehearsal.peak_lag) else panic("there's a group")
  suspects = numbers[worst * width..].first_items(width)
  runs = parallel.map(suspects, number => {
    plain.rehearse(scenario, plan, [draw_one(scenario, seed, number)])
  })

  var lags = List.filled(count, 0)
  for at, run in runs { lags[suspects[at]] = run.peak_lag }

  [ranking(lags, lag => F32(lag)), by_log]
}

// Which measure matters depends on the plan, so they take turns to pick the next night.
pub fn hardest_first(scenario: Scenario, seed: Int, count: Size) -> List<NightNumber> {
  // Every night is listed once.
  claim result.size == count
    and is_permutation(result.map(number => Int(number)), range_list(0, count))

  all = parallel.filled_by(count, number => hardness(scenario, seed, u32(number)))
  var rankings =
    parallel.map(Measure.all, measure => ranking(all, night => night.measured(measure)))

  // The nights of one group are rehearsed together, so their order makes no difference.
  if count > width and needs_rehearsal(scenario) {
    rankings.append(rehearsed_rankings(scenario, seed, count))
  }

  take_turns(rankings, count)
}

fn take_turns(rankings: [List<NightNumber>], count: Size) -> List<NightNumber> {
  proved require rankings.size > 0 and rankings[0].size == count
  proved require every number in 0..count {
    any listed in rankings[0] { listed == number }
  }

  claim is_permutation(result.map(number => Int(number)), range_list(0, count))

  var order = List<NightNumber>(), is_taken = List.filled(count, false)
  for place in 0..count {
    for turn, numbers in rankings {
      invariant lists_taken(order, is_taken) and is_taken.size == count
      invariant every earlier in 0..place + min(turn, 1) {
        is_taken.get(rankings[0][earlier]) == true
      }

      if not replace(edit is_taken[numbers[place]], true) { order.push(numbers[place]) }
    }
  }

  proof has_each_once(order.map(number => Int(number)), count)
  order
}
