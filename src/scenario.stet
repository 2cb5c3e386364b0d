// What the administrator knows about the job and the servers, in plain numbers. The upper limits
// here are what keeps a whole night's totals inside 64 bits.
import ./units { SecondOfDay, seconds_per_day }

pub const max_table_rows = 1_000_000_000_000_000_000
pub const max_batch_rows = 1_000_000_000
pub const max_log_bytes = 100_000_000_000

pub type TableRows = Int where 1 <= it <= max_table_rows
pub type BatchRows = Int where 1 <= it <= max_batch_rows
pub type BatchMicros = Int where 1000 <= it <= seconds_per_day * 1_000_000

// The log of one second, and of one batch.
pub type LogBytes = Int where 0 <= it <= max_log_bytes
pub type BatchLog = Int where 1 <= it <= max_log_bytes
pub type LogSpace = Int where it >= 1
pub type Percent = Int where 0 <= it <= 100
pub type Seconds = Int where 0 <= it <= seconds_per_day
pub type PositiveSeconds = Int where 1 <= it <= seconds_per_day

// A moment of the night, in seconds since the window opened.
pub const max_second = 2 * seconds_per_day + 1
pub type Second = Int where 0 <= it <= max_second

// How far behind a replica is. It may be a day behind already as the window opens.
pub type Lag = Int where 0 <= it <= max_second + seconds_per_day

pub data Window { opens: SecondOfDay, length: PositiveSeconds, rollback: Seconds }
  where rollback < length

// When an unfinished job has to be abandoned.
pub fn Window.deadline(self) -> PositiveSeconds {
  // A rollback that starts at the deadline ends just as the window closes.
  claim result + @rollback == @length

  @length - @rollback
}

pub data Batch { rows: BatchRows, micros: BatchMicros, log: BatchLog }

// The log that normal traffic writes each second, from this time of day until the next entry's.
pub data Traffic { from: SecondOfDay, log_per_second: LogBytes }

// How a server slows down at random. `gap` is the average time between slowdowns.
pub data Slowdowns { gap: PositiveSeconds, longest: PositiveSeconds, speed: Percent }

// One that's marked `ignore_lag` may fall any distance behind. Its log still takes up space.
pub data Replica { applies_per_second: LogBytes, slowdowns: Slowdowns, ignore_lag: Bool = false }

pub type MarkedBytes = Int where 0 <= it <= 1_000_000_000_000_000

// The log that's waiting as the window opens.
pub data Backlog {
  lag: Seconds = 0,                   // how far behind each unmarked replica is
  unmarked_bytes: Int = 0,            // what each of those lacks, written evenly over `lag`
  marked_bytes: MarkedBytes? = none,  // what each marked one lacks, or none if it's the same
} where min(lag, 1) <= unmarked_bytes <= lag * max_log_bytes

// What one replica has yet to apply.
pub fn Backlog.lacked_by(self, is_marked: Bool) -> Int {
  if is_marked and @marked_bytes is some(bytes) { bytes } else { @unmarked_bytes }
}

// Every replica reads the same log, so the disk holds only what the furthest behind lacks.
pub fn Backlog.on_disk(self) -> Int { max(@unmarked_bytes, @marked_bytes else 0) }

// The part of the disk's log that a replica has applied already.
pub fn Backlog.applied_by(self, is_marked: Bool) -> Int { @on_disk() - @lacked_by(is_marked) }

// The oldest part of the disk's log, which came before the unmarked replicas' lag.
pub fn Backlog.lacked_only_by_marked(self) -> Int { @on_disk() - @unmarked_bytes }

// The part of the disk's log that had been written by `t`, which is negative before the window
// opens.
pub inline fn Backlog.written_by(self, t: Int) -> Int {
  // The first k seconds of the lag hold k/lag of `unmarked_bytes`, rounded up to a byte.
  claim if -@lag < t <= 0 {
    held = result - @lacked_only_by_marked()
    (held - 1) * @lag < (@lag + t) * @unmarked_bytes <= held * @lag
  }

  claim result == @lacked_only_by_marked() + @unmarked_share(t)

  older = @lacked_only_by_marked()
  if t <= -@lag { return older }
  if t >= 0 { return older + @unmarked_bytes }

  // The whole bytes of each second go apart, so that no product overflows.
  seconds = @lag + t
  older + seconds * (@unmarked_bytes / @lag) + (seconds * (@unmarked_bytes % @lag)).ceil_div(@lag)
}

// The part of `unmarked_bytes` that had been written by `t`.
pub spec fn Backlog.unmarked_share(self, t: Int) -> Int {
  opaque

  claim 0 <= result <= @unmarked_bytes and (result == 0) == (t <= -@lag or @lag == 0)
  claim t < 0 or result == @unmarked_bytes

  if t <= -@lag {
    0
  } else if t >= 0 {
    @unmarked_bytes
  } else {
    ((@lag + t) * @unmarked_bytes).ceil_div(@lag)
  }
}

pub data Scenario {
  table_rows: TableRows,
  window: Window,
  measured: List<Batch>,  // from the smallest to the largest
  traffic: List<Traffic>,
  log_space: LogSpace,
  max_lag: PositiveSeconds,
  primary_slowdowns: Slowdowns,
  replicas: List<Replica>,
  longest_watch: Seconds,  // no backlog is waited for beyond this moment
  backlog: Backlog = Backlog {},
}
  where measured.size > 0 and traffic.size > 0 and replicas.size > 0,
    replicas.any(replica => not replica.ignore_lag),
    backlog.marked_bytes is none or replicas.any(replica => replica.ignore_lag),
    every i in 1..traffic.size { traffic[i - 1].from < traffic[i].from }

pub fn Scenario.has_marks(self) -> Bool { @replicas.any(replica => replica.ignore_lag) }

// Every night is watched until this moment, and one whose backlog hasn't cleared goes on into
// overtime. It may be after the window closes, since the last batch can put a replica too far
// behind until `max_lag` after the deadline.
pub fn Scenario.horizon(self) -> Second {
  // The whole window is watched, and so is the first moment at which the last batch is too old.
  claim result >= @window.length and result - (@window.length - @window.rollback) > @max_lag

  max(@window.length, @window.deadline() + @max_lag + 1)
}

// The backlog and the first second's traffic fill the disk, whatever the plan.
pub fn Scenario.starts_full(self) -> Bool { @backlog.on_disk() + @traffic_at(0) >= @log_space }

// Whatever the plan, an unmarked replica is too far behind already, or can't apply the backlog
// before it is.
pub fn Scenario.starts_too_far_behind(self) -> Bool {
  @backlog.lag > @max_lag or @replicas.any(replica => {
    not replica.ignore_lag and replica.applies_per_second * @max_lag < @backlog.unmarked_bytes
  })
}

// The seconds since an entry's time of day last came round, at this many seconds after a midnight.
spec fn age(entry: Traffic, seconds: Int) -> Int {
  (seconds - entry.from).floor_mod(seconds_per_day)
}

proof fn Scenario.traffic_is_in_order(self) {
  claim every j in 0..@traffic.size {
    every i in 0..j { @traffic[i].from < @traffic[j].from }
  }
}

// The log that normal traffic writes in the second that starts at this moment.
pub fn Scenario.traffic_at(self, second: Second) -> LogBytes {
  // It's that of the entry which took over most recently, by the clock.
  claim any entry in @traffic {
    result == entry.log_per_second and every other in @traffic {
      age(entry, @window.opens + second) <= age(other, @window.opens + second)
    }
  }

  proof @traffic_is_in_order()
  time_of_day = (@window.opens + second) % seconds_per_day
  started = @traffic.partition_point(entry => entry.from <= time_of_day)

  // Before the day's first entry, the last one of the day before still holds.
  @traffic[(if started == 0 { @traffic.size } else { started }) - 1].log_per_second
}

// When the next traffic entry after this moment takes over.
pub fn Scenario.traffic_lasts_until(self, second: Second) -> Size {
  claim result > second
  claim every t in second..min(result, max_second + 1) { @traffic_at(t) == @traffic_at(second) }

  proof @traffic_is_in_order()
  time_of_day = (@window.opens + second) % seconds_per_day
  started = @traffic.partition_point(entry => entry.from <= time_of_day)
  next: Int = @traffic.get(started)?.from else (@traffic[0].from + seconds_per_day)
  second + next - time_of_day
}

// The log that it applies in one second.
pub fn Replica.speed(self, is_slow: Bool) -> LogBytes {
  // It's never credited with more than its share of the measured speed, or with a byte less.
  spec percent = if is_slow { @slowdowns.speed } else { 100 }
  claim 100 * result <= percent * @applies_per_second < 100 * (result + 1)

  if is_slow { @applies_per_second * @slowdowns.speed / 100 } else { @applies_per_second }
}
