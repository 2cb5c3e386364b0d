// The scenario file. Every number's range is checked here, as it comes in.
import json { Json }
import time
import ./scenario { Batch, BatchRows, LogBytes, Percent, Replica, Scenario, Slowdowns, TableRows }
import ./scenario { Traffic, Window, max_log_bytes }
import ./units { Amount, SecondOfDay, Span, seconds_per_day }

fn is_whole_seconds(span: Span) -> Bool { span.length.micros() % 1_000_000 == 0 }

type Time = Span
  where 0s <= it.length <= 24h and is_whole_seconds(it), "must be whole seconds, up to 24h"

pub type PositiveTime = Span
  where 1s <= it.length <= 24h and is_whole_seconds(it), "must be whole seconds, from 1s to 24h"

type BatchTime = Span where 1ms <= it.length <= 24h, "must be from 1ms to 24h"
pub type ClockTime = time.TimeOfDay where it.ms == 0, "must be whole seconds"
type Log = Amount where 0 <= it.bytes <= max_log_bytes, "must be at most 100GB"
type PositiveLog = Amount where 1 <= it.bytes <= max_log_bytes, "must be from 1B to 100GB"
type Space = Amount where it.bytes >= 1, "must be more than 0"

data WindowEntry { opens: ClockTime, length: PositiveTime, rollback: Time }
  where rollback.length < length.length, "the rollback must be shorter than the window"

data BatchEntry { rows: BatchRows, time: BatchTime, log: PositiveLog }
data TrafficEntry { from: ClockTime, log_per_second: Log }
data SlowdownsEntry { gap: PositiveTime, longest: PositiveTime, speed_percent: Percent }

data ReplicaEntry {
  applies_per_second: PositiveLog,
  slowdowns: SlowdownsEntry?,
  ignore_lag: Bool = false,
}

type Batches = List<BatchEntry>
  where it.size > 0, "must not be empty",
    Set.of(it.map(batch => batch.rows)).size == it.size, "must not repeat a number of rows"

type TrafficEntries = List<TrafficEntry>
  where it.size > 0, "must not be empty",
    Set.of(it.map(entry => second_of_day(entry.from))).size == it.size, "must not repeat a time"

type Replicas = List<ReplicaEntry>
  where it.size > 0, "must not be empty",
    it.any(replica => not replica.ignore_lag), "must not all have ignore_lag"

data File {
  table_rows: TableRows,
  window: WindowEntry,
  batches: Batches,
  traffic: TrafficEntries,
  log_space: Space,
  max_lag: PositiveTime,
  primary_slowdowns: SlowdownsEntry?,
  replicas: Replicas,
}

File is Json

const usual_slowdowns = Slowdowns { gap: 3600, longest: 120, speed: 50 }

pub fn second_of_day(at: time.TimeOfDay) -> SecondOfDay { at.ms_since_midnight() / 1000 }

fn slowdowns(given: SlowdownsEntry?) -> Slowdowns {
  entry = given else return usual_slowdowns
  Slowdowns {
    gap: entry.gap.length.seconds(),
    longest: entry.longest.length.seconds(),
    speed: entry.speed_percent,
  }
}

// An unknown name is refused, so that a misspelled "slowdowns" can't pass for the usual ones.
pub fn parse(source: [u8]) -> Scenario {
  // A backlog is waited for until 24 hours after the window opened.
  claim if succeeds { result.longest_watch == 24 * 60 * 60 }

  file = json.decode_strict<File>(source)
  measured = file.batches.map(entry => Batch {
    rows: entry.rows,
    micros: entry.time.length.micros(),
    log: entry.log.bytes,
  })

  traffic = file.traffic.map(entry => Traffic {
    from: second_of_day(entry.from),
    log_per_second: entry.log_per_second.bytes,
  })

  Scenario {
    table_rows: file.table_rows,
    window: Window {
      opens: second_of_day(file.window.opens),
      length: file.window.length.length.seconds(),
      rollback: file.window.rollback.length.seconds(),
    },
    measured: measured.sorted_by(batch => batch.rows),
    traffic: traffic.sorted_by(entry => entry.from),
    log_space: file.log_space.bytes,
    max_lag: file.max_lag.length.seconds(),
    primary_slowdowns: slowdowns(file.primary_slowdowns),
    replicas: file.replicas.map(entry => Replica {
      applies_per_second: entry.applies_per_second.bytes,
      slowdowns: slowdowns(entry.slowdowns),
      ignore_lag: entry.ignore_lag,
    }),
    longest_watch: seconds_per_day,
  }
}
