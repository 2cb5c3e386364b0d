// These tests run the real main on a simulated machine. So do those in command/, which has a file
// for each feature.
import json
import server/scenarios { CommandResult, run_command, start_command }
import ./command/files { Batch, File, Replica, Slowdowns, Window, quiet, replica, steady }
import ./command/files { steady_json, traffic }

fn with_tool(scene: fn()) {
  scenarios.run(main, autostart: false, files: [("steady.json", steady_json)], scene)
}

// Runs the command with these options, and with this text on standard input.
pub fn run_on_text(input: Str, options: Str) -> CommandResult {
  var ran = CommandResult {}
  with_tool(() => ran = run_command("- {options}", input: input))
  ran
}

pub fn run(file: File, options: Str) -> CommandResult { run_on_text(json.encode(file), options) }

// Each of these exits with 2, prints no report, and names the option.
pub fn expect_refusals(file: File, option: Str, all_args: [Str]) {
  for args in all_args {
    ran = run(file, "--nights 1 {args}")
    expect (args, ran.exit_code, ran.stdout, ran.stderr.contains(option)) == (args, 2, "", true)
  }
}

test "a plan that works is printed with its checkpoints" with scenarios {
  stdout = """
    Rehearsed 8 plans on 2 nights, from seed 1.

    Recommended settings
      Batch size  10 rows
      Sleep       none
      Pause       while any replica is more than 1s behind

    They went well on 2 of 2 nights. At worst:
      Finish      23:59:50, for a deadline of 00:00
      Lag         0s, for a limit of 4s
      Log         210B, in a space of 1.0kB

    Checkpoints, in rows finished since 23:59
        Time  Elapsed  Expected  Slowest night  Abandon below
    23:59:25      25s       500            500            300
    23:59:50      50s     1,000          1,000            800
       00:00       1m     1,000          1,000          1,000

    Abandon the job at 00:00, 1m in, if it hasn't finished.
    That leaves 1m to roll back before the window closes at 00:01.

    Each batch size at its best: counts of nights, and then the worst figures
    Batch  Sleep  Pause  Good  Late  Behind  Disk full    Finish  Lag   Log
       10    0ms     1s     2     0       0          0  23:59:50   0s  210B

    """

  with_tool(() => {
    expect run_command("steady.json --nights 2 --every 25s") == CommandResult { stdout }
  })
}

test "a longer rollback or a smaller disk leaves no plan" with scenarios {
  for (file, row) in [
    (steady().with_rollback("71s"), "0     2       0          0    late"),
    (File { ..steady(), log_space: "210" }, "2     0       0          2  23:59:50"),
  ] {
    ran = run(file, "--nights 2")
    expect ran.exit_code == 1 and ran.stdout.contains("No plan is recommended.")
    expect ran.stdout.contains(row) and not ran.stdout.contains("Checkpoints")
  }
}

test "a job that only finishes if it uses all of the lag limit is given a plan" with scenarios {
  // The job needs every second, so it can't pause. It leaves the replica 750 bytes behind, which
  // is under 4 seconds of log.
  file = File { ..steady().with_rollback("70s"), replicas: [replica("195")] }
  ran = run(file, "--nights 2")
  expect ran.exit_code == 0
  expect ran.stdout.contains("Pause       while any replica is more than 4s behind")
  expect ran.stdout.contains("Finish      23:59:50, for a deadline of 23:59:50")
  expect ran.stdout.contains("Lag         4s, for a limit of 4s")
}

test "the seed chooses the nights, and the confidence how many may go badly" with scenarios {
  // Now a server stalls for up to 5 seconds, which is sometimes more than the lag limit.
  file = File { ..steady().slowing_to(0), log_space: "1MB" }
  lenient = run(file, "--nights 20 --confidence 30")
  expect lenient.exit_code == 0
  expect run(file, "--nights 20 --confidence 30") == lenient
  expect run(file, "--nights 20").exit_code == 1

  reseeded = run(file, "--nights 20 --confidence 30 --seed 2")
  expect reseeded.stdout.cut('\n').1 != lenient.stdout.cut('\n').1
}

test "a plan that's late on some nights is recommended, if I allow that many" with scenarios {
  file = File {
    ..quiet([(10_000, "1s", "2MB")]),
    table_rows: 4_000_000,
    traffic: traffic([("00:00", "200kB")]),
    primary_slowdowns: Slowdowns { gap: "2m", longest: "1m", speed_percent: 40 },
    replicas: [replica("3MB").slowing("3m", "20s", 25)],
  }

  args = "--nights 40 --seed 7 --confidence 70 --every 3m"
  stdout = """
    Rehearsed 12 plans on 40 nights, from seed 7.

    Recommended settings
      Batch size  10,000 rows
      Sleep       none
      Pause       while any replica is more than 15s behind

    They went well on 29 of 40 nights. At worst:
      Finish      late on 9 nights, for a deadline of 01:08
      Lag         17s, for a limit of 15s
      Log         36.2MB, in a space of 1.0GB

    Checkpoints, in rows finished since 01:00
     Time  Elapsed   Expected  Slowest night  Abandon below
    01:03       3m  1,570,000      1,330,000      1,000,000
    01:06       6m  3,190,000      2,760,000      2,800,000
    01:08       8m  4,000,000      3,630,000      4,000,000

    Abandon the job at 01:08, 8m in, if it hasn't finished.
    That leaves 2m to roll back before the window closes at 01:10.

    Each batch size at its best: counts of nights, and then the worst figures
     Batch  Sleep  Pause  Good  Late  Behind  Disk full  Finish  Lag     Log
    10,000    0ms    15s    29     9       4          0    late  17s  36.2MB

    """

  expect run(file, args) == CommandResult { stdout }
}

test "a file may be in any order, use MiB and leave its slowdowns out" with scenarios {
  file = File {
    table_rows: 9_000_000,
    window: Window { opens: "23:50", length: "25m", rollback: "5m" },
    batches: [
      Batch { rows: 30_000, time: "2700ms", log: "5MiB" },
      Batch { rows: 8000, time: "900ms", log: "1.5MiB" },
    ],
    traffic: traffic([("23:55", "512KiB"), ("00:05", "128KiB")]),
    log_space: "1GiB",
    max_lag: "1m",
    primary_slowdowns: none,
    replicas: [Replica { ..replica("2.5MiB"), slowdowns: none }],
  }

  stdout = """
    Rehearsed 100 plans on 20 nights, from seed 1.

    Recommended settings
      Batch size  30,000 rows
      Sleep       none
      Pause       while any replica is more than 15s behind

    They went well on 20 of 20 nights. At worst:
      Finish      00:04:24, for a deadline of 00:10
      Lag         33s, for a limit of 1m
      Log         43.5MB, in a space of 1.1GB

    Checkpoints, in rows finished since 23:50
     Time  Elapsed   Expected  Slowest night  Abandon below
    00:00      10m  6,660,000      6,090,000      2,340,000
    00:10      20m  9,000,000      9,000,000      9,000,000

    Abandon the job at 00:10, 20m in, if it hasn't finished.
    That leaves 5m to roll back before the window closes at 00:15.

    Each batch size at its best: counts of nights, and then the worst figures
     Batch  Sleep  Pause  Good  Late  Behind  Disk full    Finish  Lag     Log
     8,000    0ms     1s    20     0       0          0  00:08:35   3s   5.2MB
    10,000    0ms     1s    20     0       0          0  00:07:40   4s   5.8MB
    20,000    0ms     5s    20     0       0          0  00:05:38  13s  17.6MB
    30,000    0ms    15s    20     0       0          0  00:04:24  33s  43.5MB

    """

  expect run(file, "--nights 20 --every 10m") == CommandResult { stdout }
}

test "bad input and bad options exit with 2" with scenarios {
  expect run(File { ..steady(), max_lag: "0s" }, "") == CommandResult {
    exit_code: 2,
    stderr: "backfill: \"max_lag\": must be whole seconds, from 1s to 24h\n",
  }

  expect run_on_text("", "").exit_code == 2
  with_tool(() => {
    expect run_command("x")
      == CommandResult { exit_code: 2, stderr: "backfill: \"x\": no such file or folder\n" }
    for option in ["--nights 0", "--confidence 0", "--confidence 101", "--every 0s"] {
      expect run_command("steady.json {option}").exit_code == 2
    }
  })
}

test "a misspelled name in the file is refused by that name" with scenarios {
  file = quiet([(10_000, "1s", "2MB"), (20_000, "2s", "4MB")])
  ran = run_on_text(json.encode(file).replace(`"slowdowns"`, `"slowdown"`), "--nights 1")
  expect ran.exit_code == 2 and ran.stdout == ""
  expect ran.stderr.contains("slowdown isn't allowed")
}

test "a size that ends in a small b is refused, since it may mean bits" with scenarios {
  for (file, field) in [
    (File { ..steady(), replicas: [replica("80Mb")] }, "replicas[0].applies_per_second"),
    (File { ..steady(), log_space: "12gb" }, "log_space"),
  ] {
    expect run(file, "--nights 1") == CommandResult {
      exit_code: 2,
      stderr: "backfill: \"{field}\": sizes are in bytes, written with a capital B\n",
    }
  }
}

test "more than a million nights is a bad option, as the help says" with scenarios {
  with_tool(() => {
    help = run_command("--help").stdout
    expect help.lines().any(line => line.contains("--nights") and line.contains("1,000,000"))
    for nights in [1_000_001, 4_294_967_295] {
      ran = run_command("steady.json --nights {nights}")
      expect ran.exit_code == 2 and ran.stdout == "" and ran.stderr.contains("--nights")
    }
  })
}

test "output that nobody reads exits with 3" with scenarios {
  with_tool(() => {
    process = start_command("steady.json --nights 1")
    process.close_output()
    expect process.wait_for_exit(1m) == 3
  })
}
