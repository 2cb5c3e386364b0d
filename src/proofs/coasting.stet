// Why an outlook bounds the rest of a night.
part of coasting

// The log that one replica would have waiting at `t`, had this traffic gone on since `from`.
spec fn queued(case: Case, replica: Int, traffic: Int, from: Int, t: Int) -> Int {
  opaque

  decreases max(t - from, 0)
  claim result >= 0

  if t <= from { return 0 }
  max(queued(case, replica, traffic, from, t - 1) + traffic - case.speed(replica, t - 1), 0)
}

pub spec fn lane_of(scenario: Scenario, plan: Plan, group: Group, lane: Int) -> Case {
  Case { scenario, plan, night: group.night(lane) }
}

// From `from` on, the traffic is no heavier than this, and would leave no more than this waiting.
pub spec fn is_bounded(case: Case, from: Int, traffic: Int, backlog: Int) -> Bool {
  opaque

  traffic >= 0
    and (every t in from..case.scenario.horizon() { case.traffic(t) <= traffic })
    and every replica in 0..case.replicas() {
      stays_within(case, replica, traffic, from, case.scenario.horizon(), backlog)
    }
}

spec fn stays_within(
  case: Case,
  replica: Int,
  traffic: Int,
  from: Int,
  to: Int,
  backlog: Int,
) -> Bool {
  every t in from..to + 1 { queued(case, replica, traffic, from, t) <= backlog }
}

// A queue is right as of its last change, and its speed is right until `until`.
spec fn Queue.follows(
  self,
  case: Case,
  replica: Int,
  traffic: Int,
  from: Int,
  until: Int,
  most: Int,
) -> Bool {
  opaque

  claim if result { from <= @since <= until }

  from <= @since <= until
    and @backlog == queued(case, replica, traffic, from, @since)
    and stays_within(case, replica, traffic, from, @since, most)
    and every t in @since..until { case.speed(replica, t) == @speed }
}

proof fn Queue.grows_steadily(self, case: Case, replica: Int, traffic: Int, from: Int, to: Int) {
  require from <= @since <= to, @backlog == queued(case, replica, traffic, from, @since)
  require every t in @since..to { case.speed(replica, t) == @speed }
  decreases to - @since

  last = queued(case, replica, traffic, from, to)
  claim last == max(@backlog + (traffic - @speed) * (to - @since), 0)
  claim every t in @since..to + 1 {
    queued(case, replica, traffic, from, t) <= max(@backlog, last)
  }

  if @since < to { @grows_steadily(case, replica, traffic, from, to - 1) }
}

// Whether it's been brought up to date or not, a queue is still right as time passes.
proof fn Queue.goes_on(
  self,
  later: Queue,
  case: Case,
  replica: Int,
  traffic: Int,
  from: Int,
  now: Int,
  until: Int,
  most: Int,
  new_most: Int,
) {
  require @follows(case, replica, traffic, from, now, most), now <= until, most <= new_most
  require every t in now..until { case.speed(replica, t) == later.speed }
  require later == self
    or (later.since == now
      and later.backlog <= new_most
      and later.backlog == max(@backlog + (traffic - @speed) * (now - @since), 0))
  claim later.follows(case, replica, traffic, from, until, new_most)

  @grows_steadily(case, replica, traffic, from, now)
}

spec data Forecast { scenario: Scenario, plan: Plan, group: Group, from: Int, traffic: Int }

spec fn Forecast.lane(self, at: Int) -> Case { lane_of(@scenario, @plan, @group, at % width) }

spec fn Forecast.has_speeds(self, queues: [Queue], cursor: Cursor) -> Bool {
  @group.has_place(cursor)
    and queues.size == @scenario.replicas.size * width
    and every at in 0..queues.size {
      is_slow = @group.is_slow_before(cursor, at % width, first_replica + at / width)
      queues[at].speed == @scenario.replicas[at / width].speed(is_slow)
    }
}

spec fn Forecast.has_queue(self, at: Int, queue: Queue, until: Int, backlog: [Int; width]) -> Bool {
  at >= 0 and queue.follows(@lane(at), at / width, @traffic, @from, until, backlog[at % width])
}

spec fn Forecast.has_queues(self, queues: [Queue], until: Int, backlog: [Int; width]) -> Bool {
  every at in 0..queues.size { @has_queue(at, queues[at], until, backlog) }
}

proof fn Forecast.knows_speed(self, queues: [Queue], cursor: Cursor, at: Int, now: Int) {
  require @has_speeds(queues, cursor), 0 <= at < queues.size, 0 <= now, @group.passed(cursor) <= now
  claim every t in now..cursor.due { @lane(at).speed(at / width, t) == queues[at].speed } by {
    @group.tells_weather(cursor, at % width, :replica(at / width), t)
  }
}

proof fn Forecast.starts(self, queues: [Queue], cursor: Cursor, until: Int, backlog: [Int; width]) {
  require @has_speeds(queues, cursor), 0 <= @from <= until <= cursor.due
  require @group.passed(cursor) <= @from, every k in 0..width { backlog[k] == 0 }
  require every queue in queues { queue.since == @from and queue.backlog == 0 }
  claim every at in 0..queues.size { @has_queue(at, queues[at], until, backlog) } by {
    @knows_speed(queues, cursor, at, @from)
  }
}

proof fn Forecast.passes_event(
  self,
  queues: [Queue],
  later: [Queue],
  backlog: [Int; width],
  later_backlog: [Int; width],
  cursor: Cursor,
  now: Int,
  until: Int,
) {
  require @has_queues(queues, now, backlog), @has_speeds(later, cursor), later.size == queues.size
  require 0 <= now <= until <= cursor.due, @group.passed(cursor) == now
  require every k in 0..width { backlog[k] <= later_backlog[k] }
  require every at in 0..queues.size {
    (before, after) = (queues[at], later[at])
    after == before
      or (after.since == now
        and after.backlog <= later_backlog[at % width]
        and after.backlog
          == max(before.backlog + (@traffic - before.speed) * (now - before.since), 0))
  }

  claim every at in 0..later.size { @has_queue(at, later[at], until, later_backlog) } by {
    @knows_speed(later, cursor, at, now)
    queues[at].goes_on(
      later[at],
      @lane(at),
      at / width,
      @traffic,
      @from,
      now,
      until,
      backlog[at % width],
      later_backlog[at % width],
    )
  }
}

spec fn Forecast.bounds_queue(self, at: Int, backlog: [Int; width]) -> Bool {
  at >= 0
    and stays_within(
      @lane(at),
      at / width,
      @traffic,
      @from,
      @scenario.horizon(),
      backlog[at % width],
    )
}

proof fn Forecast.ends_queue(
  self,
  at: Int,
  queue: Queue,
  backlog: [Int; width],
  later: [Int; width],
) {
  horizon = @scenario.horizon()

  require @has_queue(at, queue, horizon, backlog), backlog[at % width] <= later[at % width]
  require queue.backlog + (@traffic - queue.speed) * (horizon - queue.since) <= later[at % width]

  claim @bounds_queue(at, later)

  queue.grows_steadily(@lane(at), at / width, @traffic, @from, horizon)
}

proof fn Forecast.ends(self, backlog: [Int; width]) {
  require @traffic >= 0, @from >= 0
  require every t in @from..@scenario.horizon() { @scenario.traffic_at(t) <= @traffic }
  require every at in 0..@scenario.replicas.size * width { @bounds_queue(at, backlog) }
  claim every k in 0..width {
    is_bounded(lane_of(@scenario, @plan, @group, k), @from, @traffic, backlog[k])
  } by {
    case = lane_of(@scenario, @plan, @group, k)
    prove every replica in 0..case.replicas() {
      stays_within(case, replica, @traffic, @from, case.scenario.horizon(), backlog[k])
    } by {
      prove @bounds_queue(replica * width + k, backlog)
    }
  }
}

pub spec fn is_quiet_at(case: Case, t: Int) -> Bool { t >= 0 and case.is_clear(:disk, t) }

// Lighter traffic leaves no more log waiting, and none that's older.
proof fn waits_no_longer(case: Case, replica: Int, traffic: Int, from: Int, t: Int, age: Int) {
  require is_quiet_at(case, from), 0 <= replica < case.replicas(), from <= t, age >= 0, traffic >= 0
  require every second in from..t { case.traffic(second) <= traffic }
  decreases t - from
  claim case.written(t - age) - case.applied_by(replica, t)
    <= max(queued(case, replica, traffic, from, t) - traffic * age, 0)

  case.writes_forward(t - age, t)
  case.applied_is_least(from)
  if from < t {
    waits_no_longer(case, replica, traffic, from, t - 1, max(age - 1, 0))
    case.job_is_over(from, t - 1)
  }
}

proof fn stays_harmless(case: Case, from: Int, traffic: Int, backlog: Int, lag: Int, to: Int) {
  require is_quiet_at(case, from), is_bounded(case, from, traffic, backlog)
  require lag >= 0, backlog <= traffic * lag, from <= to <= case.scenario.horizon()
  decreases to - from
  claim case.peak_lag(from) <= case.peak_lag(to) <= max(case.peak_lag(from), lag)
  claim case.peak_log(from) <= case.peak_log(to) <= max(case.peak_log(from), backlog + traffic)

  if from < to {
    stays_harmless(case, from, traffic, backlog, lag, to - 1)
    prove every replica in 0..case.replicas() {
      case.written(to - lag) <= case.applied_by(replica, to)
        and case.written(to - 1) - case.applied_by(replica, to - 1) <= backlog
    } by {
      waits_no_longer(case, replica, traffic, from, to, lag)
      waits_no_longer(case, replica, traffic, from, to - 1, 0)
    }

    case.unmarked_is_least(to)
    case.applied_is_least(to - 1)
    case.lag_is_over(to, lag)
    case.job_is_over(from, to - 1)
    case.job_is_over(from, to)
  }
}

// From `from` to its end, a night does no more work, and raises no peak above these.
pub spec fn coasts(case: Case, from: Int, lag: Int, log: Int) -> Bool {
  end = case.end()
  case.batches(end) == case.batches(from)
    and (not case.is_done(from) or case.busy_until(end) == case.busy_until(from))
    and case.peak_lag(from) <= case.peak_lag(end) <= max(case.peak_lag(from), lag)
    and case.peak_log(from) <= case.peak_log(end) <= max(case.peak_log(from), log)
}

pub proof fn may_coast(case: Case, from: Int, traffic: Int, backlog: Int, lag: Int, log: Int) {
  require is_quiet_at(case, from),
    is_bounded(case, from, traffic, backlog),
    from <= case.scenario.horizon()
  require lag >= 0, backlog <= traffic * lag, backlog + traffic <= log
  claim coasts(case, from, lag, log) and case.end() == case.scenario.horizon()
  claim case.watch_end(:lag) == case.end()
    and case.has_cleared(:disk, from)
    and case.has_cleared(:disk, case.end())

  case.lag_clears_first(case.scenario.longest_watch)
  case.clears_once(:disk, from, case.end())
  stays_harmless(case, from, traffic, backlog, lag, case.end())
  case.job_is_over(from, case.end())
}
