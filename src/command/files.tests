// The scenario files that the command is tested on. A test varies one by building another from it.
// These types don't come from src/input.stet, so that a slip there can't change the files too.
import json { Json }

pub data File is Json {
  table_rows: Int,
  window: Window,
  batches: List<Batch>,
  traffic: List<Traffic>,
  log_space: Text,
  max_lag: Text,
  primary_slowdowns: Slowdowns?,
  replicas: List<Replica>,
}

pub data Window { opens: Text, length: Text, rollback: Text }
pub data Batch { rows: Int, time: Text, log: Text }
pub data Traffic { from: Text, log_per_second: Text }
pub data Slowdowns { gap: Text, longest: Text, speed_percent: Int }
pub data Replica { applies_per_second: Text, slowdowns: Slowdowns?, ignore_lag: Bool? }

// With these, every night is the same and can be followed by hand.
const never_slower = Slowdowns { gap: "1h", longest: "1m", speed_percent: 100 }

// One that's never slower.
pub fn replica(speed: Str, ignore_lag: Bool? = none) -> Replica {
  Replica { applies_per_second: speed, slowdowns: never_slower, ignore_lag }
}

pub fn marked(speed: Str) -> Replica { replica(speed, ignore_lag: true) }

// Each entry is a time of day, and the log of each second from then on.
pub fn traffic(entries: [(Str, Str)]) -> List<Traffic> {
  entries.map(((from, log)) => Traffic { from, log_per_second: log })
}

pub fn Replica.slowing(self, gap: Str, longest: Str, speed_percent: Int) -> Replica {
  Replica { ..self, slowdowns: Slowdowns { gap, longest, speed_percent } }
}

pub fn File.with_rollback(self, rollback: Str) -> File {
  File { ..self, window: Window { ..@window, rollback } }
}

// The same file, in which every server keeps this much of its speed while it's slow.
pub fn File.slowing_to(self, speed_percent: Int) -> File {
  File {
    ..self,
    primary_slowdowns: @primary_slowdowns.map(given => Slowdowns { ..given, speed_percent }),
    replicas: @replicas.map(replica => Replica {
      ..replica,
      slowdowns: replica.slowdowns.map(given => Slowdowns { ..given, speed_percent }),
    }),
  }
}

pub const steady_json: Str = embed "../../test/steady.json"
const morning_json: Str = embed "../../test/morning.json"
const night_json: Str = embed "../../test/night.json"

// A minute from 23:59 for 100 batches of half a second, which the replica keeps up with. No server
// is ever slower.
pub fn steady() -> File { json.decode_strict<File>(steady_json) }

// A billion rows from 23:00, in batches of either of two sizes. No server is ever slower.
pub fn night() -> File { json.decode_strict<File>(night_json) }

// The same night with only the smaller batch, and with these replicas and this disk.
pub fn billion(log_space: Str, replicas: [Replica]) -> File {
  File { ..night(), batches: [night().batches[0]], log_space, replicas }
}

// A billion rows, with a replica that's too slow for the morning's rush.
pub fn morning() -> File { json.decode_strict<File>(morning_json) }

// A minute's window from 05:59, in which the job writes 210 bytes a second and the slower replica
// applies 160.
pub fn at_dawn(table_rows: Int, log_space: Str, max_lag: Str, entries: [(Str, Str)]) -> File {
  File {
    table_rows,
    window: Window { opens: "05:59", length: "1m", rollback: "10s" },
    batches: [Batch { rows: 10, time: "1s", log: "210" }],
    traffic: traffic(entries),
    log_space,
    max_lag,
    primary_slowdowns: never_slower,
    replicas: [replica("1kB"), replica("160")],
  }
}

// Ten minutes from 01:00, whose only traffic is 96MB in the second from 01:07.
pub fn ten_minutes(replicas: [Replica]) -> File {
  File {
    table_rows: 600_000,
    window: Window { opens: "01:00", length: "10m", rollback: "2m" },
    batches: [
      Batch { rows: 10_000, time: "1s", log: "2MB" },
      Batch { rows: 20_000, time: "2s", log: "3600kB" },
    ],
    traffic: traffic([("01:07", "96MB"), ("01:07:01", "0")]),
    log_space: "50GB",
    max_lag: "15s",
    primary_slowdowns: never_slower,
    replicas,
  }
}

// The same ten minutes with no traffic, one quick replica and a small disk. Each batch is its rows,
// its time and its log.
pub fn quiet(batches: [(Int, Str, Str)]) -> File {
  File {
    ..ten_minutes([replica("40MB")]),
    batches: batches.map(((rows, time, log)) => Batch { rows, time, log }),
    traffic: traffic([("00:00", "0")]),
    log_space: "1GB",
  }
}
