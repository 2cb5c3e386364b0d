// The settings that are worth rehearsing for a scenario.
import ./scenario { Batch, BatchRows, Percent, PositiveSeconds, Scenario }
import ./units { seconds_per_day }

pub type SleepMs = Int where 0 <= it <= seconds_per_day * 1000

// The job repeats one cycle: wait while any unmarked replica is more than `pause_above` behind,
// sleep, and then rewrite a batch and commit it.
pub data Plan { batch: Batch, sleep_ms: SleepMs, pause_above: PositiveSeconds }

// Cycles are counted in fixed point, since a second may hold many of them or a part of one.
pub const cycle_bits = 32
pub const one_cycle = 1 << cycle_bits

// Cycles in a second. A batch takes at least a millisecond.
pub type Pace = Int where 0 <= it <= 1000 * one_cycle

// The job's pace while the primary runs at this share of its usual speed. A slow primary stretches
// the batch, and not the sleep. Rounding up lets a cycle of exactly 3 seconds end in the third.
pub fn Plan.pace(self, speed: Percent) -> Pace {
  // A cycle's time in microseconds, and a second's cycles, are both multiplied by `speed` here.
  spec cycle_time = 100 * @batch.micros + speed * 1000 * @sleep_ms
  claim (result - 1) * cycle_time < speed * 1_000_000 * one_cycle <= result * cycle_time

  (one_cycle * 1_000_000 * speed).ceil_div(@batch.micros * 100 + @sleep_ms * 1000 * speed)
}

// The batches that it takes to finish, with a cap so that their log fits in 64 bits. No night does
// more than 1,000 a second, and the cap is one more, so that a job which can't finish never seems
// to.
pub fn Plan.capped_batches(self, scenario: Scenario) -> Int {
  min(scenario.table_rows.ceil_div(@batch.rows), 1000 * scenario.window.deadline() + 1)
}

// Each sleep is chosen so that a job that's never slowed or paused would take one of these
// percentages of the time before the deadline. 0 stands for no sleep at all.
const stretches: List<Percent> = [0, 20, 35, 50, 60, 70, 80, 85, 90, 95]

const round_thresholds: List<PositiveSeconds> = [
  1,
  5,
  15,
  30,
  60,
  120,
  300,
  900,
  1800,
  3600,
  2 * 3600,
  4 * 3600,
  8 * 3600,
  16 * 3600,
]

// The value at `rows` on the line from `below` to `above`, rounded up.
fn interpolate(below: Batch, above: Batch, rows: BatchRows, cost: fn(Batch) -> Int) -> Int {
  total = i128(cost(below)) * (above.rows - rows) + i128(cost(above)) * (rows - below.rows)
  span = above.rows - below.rows
  Int((total + span - 1) / span)
}

// Whether a batch's size is between two others', and it costs no less than the line between them.
spec fn is_between(batch: Batch, below: Batch, above: Batch) -> Bool {
  (gone, left) = (batch.rows - below.rows, above.rows - batch.rows)
  gone > 0
    and left > 0
    and (batch.micros - below.micros) * left >= (above.micros - batch.micros) * gone
    and (batch.log - below.log) * left >= (above.log - batch.log) * gone
}

// Whether a batch was measured, or takes its costs from the measurements on each side of it.
pub spec fn is_backed_by(batch: Batch, measured: [Batch]) -> Bool {
  measured.has(batch)
    or any i in 1..measured.size { is_between(batch, measured[i - 1], measured[i]) }
}

fn between(below: Batch, above: Batch, rows: BatchRows) -> Batch {
  claim result.rows == rows
  claim if below.rows < rows < above.rows { is_between(result, below, above) }

  Batch {
    rows,
    micros: interpolate(below, above, rows, batch => batch.micros),
    log: interpolate(below, above, rows, batch => batch.log),
  }
}

// A batch of any size, with its costs, or none if the size is outside the measured range.
pub fn batch_of(measured: [Batch], rows: Int) -> Batch? {
  claim if result is some(batch) { batch.rows == rows and is_backed_by(batch, measured) }
  claim if measured.size > 0 and measured[0].rows <= rows <= measured[measured.size - 1].rows {
    result is not none
  }

  index = try measured.find_where(batch => batch.rows >= rows)
  if measured[index].rows == rows { return measured[index] }
  if index == 0 { return none }
  between(measured[index - 1], measured[index], rows)
}

// The measured sizes, and the round ones between them. Nothing is guessed outside their range.
fn batches(measured: [Batch]) -> List<Batch> {
  claim every batch in measured { result.has(batch) }
  claim every batch in result { is_backed_by(batch, measured) }

  var all: List<Batch> = [measured[0]]
  for index in 1..measured.size {
    below = measured[index - 1]
    above = measured[index]
    for rows in round_sizes.filter(size => below.rows < size < above.rows) {
      all.push(between(below, above, rows))
    }

    all.push(above)
  }

  all
}

// 1, 2, 5, 10, 20, 50 and so on.
const round_sizes: List<BatchRows> = List.filled_by(28, i => [1, 2, 5][i % 3] * 10.pow(i / 3))

fn sleeps(scenario: Scenario, batch: Batch) -> List<SleepMs> {
  claim result.has(0)

  cycles = scenario.table_rows.ceil_div(batch.rows)
  var all = List<SleepMs>()
  for stretch in stretches {
    cycle_micros = scenario.window.deadline() * 10_000 * stretch / cycles
    all.push_unique(max(cycle_micros - batch.micros, 0) / 1000)
  }

  all
}

// The round ones below the lag limit, and the limit itself, which never pauses a night that goes
// well.
fn pause_thresholds(max_lag: PositiveSeconds) -> List<PositiveSeconds> {
  claim every threshold in result { threshold <= max_lag }
  claim every lag in 1..=max_lag {
    any threshold in result { lag <= threshold <= 3 * lag }
  }

  claim result.has(1)

  round_thresholds.filter(threshold => threshold < max_lag) + [max_lag]
}

fn throttles(batch: Batch, sleep_times: [SleepMs], thresholds: [PositiveSeconds]) -> List<Plan> {
  claim every plan in result { plan.batch == batch and thresholds.has(plan.pause_above) }
  claim every sleep_ms in sleep_times {
    every pause_above in thresholds { result.has(Plan { batch, sleep_ms, pause_above }) }
  }

  sleep_times.flat_map(sleep_ms => thresholds.map(pause_above => Plan {
    batch,
    sleep_ms,
    pause_above,
  }))
}

pub fn candidates(scenario: Scenario) -> List<Plan> {
  // There's always a plan to rehearse, and none waits for more lag than the limit before it pauses.
  claim result.size > 0 and every plan in result { plan.pause_above <= scenario.max_lag }

  // No plan is rehearsed as if its batches were cheaper than the measurements say.
  claim every plan in result { is_backed_by(plan.batch, scenario.measured) }

  // Every measured batch is tried with no sleep at all.
  claim every batch in scenario.measured { result.has(Plan { batch, sleep_ms: 0, pause_above: 1 }) }

  // Whatever lag within the limit it has to be allowed, it's tried with that much or a little more.
  claim every batch in scenario.measured {
    every lag in 1..=scenario.max_lag {
      any plan in result {
        plan.batch == batch and plan.sleep_ms == 0 and lag <= plan.pause_above <= 3 * lag
      }
    }
  }

  thresholds = pause_thresholds(scenario.max_lag)
  var plans = List<Plan>()
  sizes = batches(scenario.measured)
  for done, batch in sizes {
    invariant every i in 0..done {
      every pause_above in thresholds {
        plans.has(Plan { batch: sizes[i], sleep_ms: 0, pause_above })
      }
    }

    plans.append(throttles(batch, sleeps(scenario, batch), thresholds))
  }

  plans
}
