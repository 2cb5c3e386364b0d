// Why a run with an endless table says how far the real one has got.
part of checkpoints

// The two have the same speeds and traffic.
proof fn same_inputs(case: Case, replica: Int, t: Int) {
  long = endless(case)
  claim long.pace(t) == case.pace(t) and long.traffic(t) == case.traffic(t)
  claim long.speed(replica, t) == case.speed(replica, t) and long.batch_log() == case.batch_log()
  claim long.batches_needed() >= case.batches_needed()
}

spec fn has_same_replicas(case: Case, t: Int) -> Bool {
  endless(case).written(t) == case.written(t) and every replica in 0..case.replicas() {
    endless(case).applied_by(replica, t) == case.applied_by(replica, t)
  }
}

proof fn same_least(case: Case, count: Int, t: Int) {
  require 0 <= count <= case.replicas(), has_same_replicas(case, t)
  decreases count
  claim endless(case).applied_by_first(count, t) == case.applied_by_first(count, t)

  if count > 0 { same_least(case, count - 1, t) }
}

// Up to the real table's size, the endless run goes just as the real one does.
proof fn goes_alike(case: Case, t: Int) {
  decreases max(t, 0)

  long = endless(case)
  claim case.batches(t) == min(long.batches(t), case.batches_needed())
  claim long.traffic_log(t) == case.traffic_log(t)
  claim if not case.is_done(t) {
    long.turned(t) == case.turned(t)
      and long.applied(t) == case.applied(t)
      and has_same_replicas(case, t)
  }

  if t <= 0 {} else {
    goes_alike(case, t - 1)
    same_inputs(case, 0, t - 1)
    case.writes_forward(t - 1, t)
    long.writes_forward(t - 1, t)
    if not case.is_done(t - 1) {
      goes_alike(case, t - 1 - case.plan.pause_above)
      case.writes_forward(t - 1 - case.plan.pause_above, t - 1)
      prove long.must_pause(t - 1) == case.must_pause(t - 1)
    }

    if not case.is_done(t) {
      prove long.written(t) == case.written(t)

      same_least(case, case.replicas(), t)
    }
  }
}

proof fn reach_gives_rows(case: Case, t: Int) {
  claim case.rows(t) == min(reach_by(case, t), case.scenario.table_rows)

  goes_alike(case, t)
}

spec fn are_reaches(reaches: [Reach], cases: [Case], at: Int) -> Bool {
  reaches.size == cases.size and every i in 0..cases.size {
    reaches[i].by_then == reach_by(cases[i], at)
      and reaches[i].by_deadline == reach_by(cases[i], cases[i].deadline())
  }
}

// What `checkpoint` works out, in terms of the reaches alone.
spec fn Checkpoint.fits(self, table_rows: Int, reaches: [Reach]) -> Bool {
  rows = reaches.map(reach => min(reach.by_then, table_rows))
  is_lowest(@slowest, rows)
    and is_median(@expected, rows)
    and (every reach in reaches {
      if reach.by_deadline >= table_rows { min(reach.by_then, table_rows) >= @abandon_below }
    })
    and (every reach in reaches {
      @abandon_below == 0 or @abandon_below - 1 + (reach.by_deadline - reach.by_then) < table_rows
    })
    and any reach in reaches {
      @abandon_below + (reach.by_deadline - reach.by_then) >= table_rows
    }
}

proof fn middle_is_median(sorted: [Int]) {
  require sorted.size > 0, sorted.sorted((a, b) => a < b)

  middle = (sorted.size - 1) / 2
  claim is_median(sorted[middle], sorted)
}

proof fn Checkpoint.is_the_models(self, scenario: Scenario, reaches: [Reach], cases: [Case]) {
  require @fits(scenario.table_rows, reaches), are_reaches(reaches, cases, @at)
  require every case in cases { case.scenario == scenario }
  claim @is_true(cases)

  prove every i in 0..cases.size {
    cases[i].rows(@at) == min(reaches[i].by_then, scenario.table_rows)
      and cases[i].is_late() == (reaches[i].by_deadline < scenario.table_rows)
      and still_to_come(cases[i], @at) == reaches[i].by_deadline - reaches[i].by_then
  } by {
    reach_gives_rows(cases[i], cases[i].deadline())
  }
}

pub proof fn Checkpoint.is_true_in_any_order(self, cases: [Case], others: [Case]) {
  require is_permutation(cases, others), @is_true(cases)
  claim @is_true(others)

  permutation_map(cases, others, case => case.rows(@at))
  (rows, other_rows) = (cases.map(case => case.rows(@at)), others.map(case => case.rows(@at)))
  prove is_lowest(@slowest, other_rows)
}
