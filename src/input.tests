const example: Str = embed "../examples/billion.json"

// What's said of the example once one part of it is replaced.
fn complaint(part: Str, replacement: Str) -> Text {
  _ = parse(example.replace(part, replacement)) catch e { return "{e}" }
  "accepted"
}

test "the example is read into plain numbers" {
  expect parse(example) == Scenario {
    table_rows: 1_000_000_000,
    window: Window { opens: 82_800, length: 25_200, rollback: 2700 },
    measured: [
      Batch { rows: 1000, micros: 31_000, log: 460_000 },
      Batch { rows: 10_000, micros: 125_000, log: 4_100_000 },
      Batch { rows: 100_000, micros: 1_400_000, log: 40_000_000 },
    ],
    traffic: [
      Traffic { from: 1800, log_per_second: 3_000_000 },
      Traffic { from: 10_800, log_per_second: 9_000_000 },
      Traffic { from: 13_500, log_per_second: 3_000_000 },
      Traffic { from: 19_800, log_per_second: 12_000_000 },
    ],
    log_space: 12_000_000_000,
    max_lag: 300,
    primary_slowdowns: Slowdowns { gap: 2400, longest: 600, speed: 60 },
    replicas: [
      Replica { applies_per_second: 60_000_000, slowdowns: usual_slowdowns },
      Replica { applies_per_second: 45_000_000, slowdowns: usual_slowdowns },
      Replica {
        applies_per_second: 32_000_000,
        slowdowns: Slowdowns { gap: 3600, longest: 240, speed: 25 },
      },
    ],
    longest_watch: 86_400,
  }
}

test "batches and traffic may come in any order" {
  scenario = parse(example.replace(`"rows": 1000,`, `"rows": 500000,`).replace("00:30", "22:00"))
  expect scenario.measured.map(batch => Int(batch.rows)) == [10_000, 100_000, 500_000]
  expect scenario.traffic.map(entry => Int(entry.from)) == [10_800, 13_500, 19_800, 79_200]
}

test complaint {
  `1000000000`, `0`         => `"table_rows": must be 1 to 1000000000000000000`
  `"45m"`, `"7h"`           => `"window": the rollback must be shorter than the window`
  `"45m"`, `"-1s"`          => `"window.rollback": must be whole seconds, up to 24h`
  `"45m"`, `"1.5s"`         => `"window.rollback": must be whole seconds, up to 24h`
  `"7h"`, `"25h"`           => `"window.length": must be whole seconds, from 1s to 24h`
  `"23:00"`, `"24:30"`      => `"window.opens": must be a time of day, such as 09:30`
  `"23:00"`, `"23:00:00.5"` => `"window.opens": must be whole seconds`
  `"31ms"`, `"0ms"`         => `"batches[0].time": must be from 1ms to 24h`
  `"460kB"`, `"101GB"`      => `"batches[0].log": must be from 1B to 100GB`
  `: 1000,`, `: 10000,`     => `"batches": must not repeat a number of rows`
  `"03:45"`, `"03:00:00"`   => `"traffic": must not repeat a time`
  `"12GB"`, `"0"`           => `"log_space": must be more than 0`
  `"12GB"`, `"lots"`        => `"log_space": must be a size, such as "40MB" or "1.5GiB"`
  `"12GB"`, `"0.5b"`        => `"log_space": sizes are in bytes, written with a capital B`
  `"460kB"`, `"900Gb"`      => `"batches[0].log": sizes are in bytes, written with a capital B`
  `"60MB"`, `"0"`           => `"replicas[0].applies_per_second": must be from 1B to 100GB`
  `: 25 }`, `: 101 }`       => `"replicas[2].slowdowns.speed_percent": must be 0 to 100`
  `"max_lag": "5m",`, ""    => `"max_lag": is needed`
}

test "a misspelled name or an empty list is refused" {
  expect complaint(`"slowdowns"`, `"slowdown"`).ends_with("Did you mean slowdowns?")
  for list in ["batches", "traffic", "replicas"] {
    expect complaint("\"{list}\": [", "\"{list}\": [], \"rest\": [")
      == "\"{list}\": must not be empty"
  }
}

table Multiple | bytes: Int {
  one          | 1
  k            | 1000
  ki           | 1024
  m            | 1_000_000
  mi           | 1 << 20
  g            | 1_000_000_000
  gi           | 1 << 30
}

type Count = Int where 1 <= it <= 90

test "every size in the file means the bytes that it says, or is refused by name" (
  count: Count,
  multiple: Multiple,
  is_capital: Bool,
  has_space: Bool,
) {
  prefix = if multiple is :one { "" } else { multiple.name }
  unit = if is_capital {
    prefix.first_bytes(1).upper_ascii() + prefix[min(prefix.size, 1)..]
  } else {
    prefix
  }

  size = "{count}{if has_space { " " } else { "" }}{unit}"
  for (given, field) in [
    ("4.1MB", "batches[1].log"),
    ("9MB", "traffic[1].log_per_second"),
    ("12GB", "log_space"),
    ("32MB", "replicas[2].applies_per_second"),
  ] {
    expect parse(example.replace(given, "{size}B"))
      == parse(example.replace(given, "{count * multiple.bytes}"))
    expect complaint(given, "{size}b")
      == "\"{field}\": sizes are in bytes, written with a capital B"
  }
}
