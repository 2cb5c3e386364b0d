// These tests run the real main on a simulated machine.
import server/scenarios { CommandResult, run_command, start_command }
import ./units { bytes_text }

// Slowdowns keep the full speed here, so that every night is the same and can be followed by hand:
// 100 batches of half a second, which a replica keeps up with.
const steady: Str = embed "../test/steady.json"

fn with_tool(scene: fn()) {
  scenarios.run(main, autostart: false, files: [("steady.json", steady)], scene)
}

test "a plan that works is printed with its checkpoints" with scenarios {
  stdout = """
    Rehearsed 8 plans on 2 nights, from seed 1.

    Recommended settings
      Batch size  10 rows
      Sleep       none
      Pause       while any replica is more than 1s behind

    They went well on 2 of 2 nights. At worst:
      Finish      23:59:50, for a deadline of 00:00
      Lag         0s, for a limit of 4s
      Log         210B, in a space of 1.0kB

    Checkpoints, in rows finished since 23:59
        Time  Elapsed  Expected  Slowest night  Abandon below
    23:59:25      25s       500            500            300
    23:59:50      50s     1,000          1,000            800
       00:00       1m     1,000          1,000          1,000

    Abandon the job at 00:00, 1m in, if it hasn't finished.
    That leaves 1m to roll back before the window closes at 00:01.

    Each batch size at its best: counts of nights, and then the worst figures
    Batch  Sleep  Pause  Good  Late  Behind  Disk full    Finish  Lag   Log
       10    0ms     1s     2     0       0          0  23:59:50   0s  210B

    """

  with_tool(() => {
    expect run_command("steady.json --nights 2 --every 25s") == CommandResult { stdout }
  })
}

test "a longer rollback or a smaller disk leaves no plan" with scenarios {
  with_tool(() => {
    for (part, tighter, row) in [
      (`"rollback": "1m"`, `"rollback": "71s"`, "0     2       0          0    late"),
      (`"log_space": "1kB"`, `"log_space": "210"`, "2     0       0          2  23:59:50"),
    ] {
      ran = run_command("- --nights 2", input: steady.replace(part, tighter))
      expect ran.exit_code == 1 and ran.stdout.contains("No plan is recommended.")
      expect ran.stdout.contains(row) and not ran.stdout.contains("Checkpoints")
    }
  })
}

test "a job that only finishes if it uses all of the lag limit is given a plan" with scenarios {
  // The job needs every second, so it can't pause. It leaves the replica 750 bytes behind, which
  // is under 4 seconds of log.
  input = steady
    .replace(`"rollback": "1m"`, `"rollback": "70s"`)
    .replace(`"applies_per_second": "1kB"`, `"applies_per_second": "195"`)
  with_tool(() => {
    ran = run_command("- --nights 2", input: input)
    expect ran.exit_code == 0
    expect ran.stdout.contains("Pause       while any replica is more than 4s behind")
    expect ran.stdout.contains("Finish      23:59:50, for a deadline of 23:59:50")
    expect ran.stdout.contains("Lag         4s, for a limit of 4s")
  })
}

test "the seed chooses the nights, and the confidence how many may go badly" with scenarios {
  // Now a server stalls for up to 5 seconds, which is sometimes more than the lag limit.
  input = steady.replace(": 100 }", ": 0 }").replace(`"log_space": "1kB"`, `"log_space": "1MB"`)
  with_tool(() => {
    lenient = run_command("- --nights 20 --confidence 30", input: input)
    expect lenient.exit_code == 0
    expect run_command("- --nights 20 --confidence 30", input: input) == lenient
    expect run_command("- --nights 20", input: input).exit_code == 1

    reseeded = run_command("- --nights 20 --confidence 30 --seed 2", input: input)
    expect reseeded.stdout.cut('\n').1 != lenient.stdout.cut('\n').1
  })
}

const morning: Str = embed "../test/morning.json"

test "no plan is recommended if its backlog and the morning's rush fill the disk" with scenarios {
  stdout = """
    Rehearsed 70 plans on 1 night, from seed 1.

    No plan is recommended. Each one filled the log disk on some night, or finished in time
    with no replica too far behind on fewer than 99% of nights.

    Each batch size at its best: counts of nights, and then the worst figures
     Batch  Sleep  Pause  Good  Late  Behind  Disk full  Finish     Lag     Log
    10,000   45ms    30m     0     1       0          0    late  57m48s  69.4GB

    """

  with_tool(() => {
    expect run_command("- --nights 1 --every 2h", input: morning)
      == CommandResult { exit_code: 1, stdout }
  })
}

// A minute's window from 05:59, in which the job writes 210 bytes a second and the slower replica
// applies 160. Each entry of `traffic` is a time of day and the bytes a second from then on.
fn at_dawn(rows: Int, log_space: Str, max_lag: Str, traffic: [(Str, Int)]) -> Text {
  never_slower = `{ "gap": "1h", "longest": "1m", "speed_percent": 100 }`
  entries = traffic.map(((from, log)) => "\{ \"from\": \"{from}\", \"log_per_second\": \"{log}\" }")
  """
    \{
      "table_rows": {rows},
      "window": \{ "opens": "05:59", "length": "1m", "rollback": "10s" },
      "batches": [\{ "rows": 10, "time": "1s", "log": "210" }],
      "traffic": [{entries.join(", ")}],
      "log_space": "{log_space}",
      "max_lag": "{max_lag}",
      "primary_slowdowns": {never_slower},
      "replicas": [
        \{ "applies_per_second": "1kB", "slowdowns": {never_slower} },
        \{ "applies_per_second": "160", "slowdowns": {never_slower} }
      ]
    }
    """
}

test "traffic counts until the backlog has cleared, and no later" with scenarios {
  input = at_dawn(400, "5kB", "30s", [
    ("00:00", 10),
    ("05:59:40", 150),
    ("06:01", 260),
    ("06:01:20", 10),
    ("06:05", 900),
    ("06:10", 10),
  ])
  stdout = """
    Rehearsed 16 plans on 3 nights, from seed 1.

    Recommended settings
      Batch size  10 rows
      Sleep       none
      Pause       while any replica is more than 15s behind

    They went well on 3 of 3 nights. At worst:
      Finish      05:59:40, for a deadline of 05:59:50
      Lag         23s, for a limit of 30s
      Log         3.8kB, in a space of 5.0kB

    Checkpoints, in rows finished since 05:59
        Time  Elapsed  Expected  Slowest night  Abandon below
    05:59:50      50s       400            400            400

    Abandon the job at 05:59:50, 50s in, if it hasn't finished.
    That leaves 10s to roll back before the window closes at 06:00.

    Each batch size at its best: counts of nights, and then the worst figures
    Batch  Sleep  Pause  Good  Late  Behind  Disk full    Finish  Lag    Log
       10    0ms    15s     3     0       0          0  05:59:40  23s  3.8kB

    """

  with_tool(() => {
    expect run_command("- --nights 3", input: input) == CommandResult { stdout }
  })
}

test "a replica can fall too far behind while the backlog is clearing" with scenarios {
  input =
    at_dawn(400, "1MB", "30s", [("00:00", 10), ("05:59:40", 150), ("06:01", 260), ("06:01:42", 10)])
  stdout = """
    Rehearsed 16 plans on 17 nights, from seed 1.

    No plan is recommended. Each one filled the log disk on some night, or finished in time
    with no replica too far behind on fewer than 99% of nights.

    Each batch size at its best: counts of nights, and then the worst figures
    Batch  Sleep  Pause  Good  Late  Behind  Disk full  Finish  Lag    Log
       10    0ms     5s     0    17      17          0    late  34s  5.6kB

    """

  with_tool(() => {
    expect run_command("- --nights 17", input: input) == CommandResult { exit_code: 1, stdout }
  })
}

test "a backlog that has cleared once isn't waited for again" with scenarios {
  input = at_dawn(400, "5kB", "30s", [("00:00", 10), ("06:00:15", 260), ("06:30", 10)])
  stdout = """
    Rehearsed 16 plans on 2 nights, from seed 1.

    Recommended settings
      Batch size  10 rows
      Sleep       none
      Pause       while any replica is more than 15s behind

    They went well on 2 of 2 nights. At worst:
      Finish      05:59:40, for a deadline of 05:59:50
      Lag         15s, for a limit of 30s
      Log         2.6kB, in a space of 5.0kB

    Checkpoints, in rows finished since 05:59
        Time  Elapsed  Expected  Slowest night  Abandon below
    05:59:50      50s       400            400            400

    Abandon the job at 05:59:50, 50s in, if it hasn't finished.
    That leaves 10s to roll back before the window closes at 06:00.

    Each batch size at its best: counts of nights, and then the worst figures
    Batch  Sleep  Pause  Good  Late  Behind  Disk full    Finish  Lag    Log
       10    0ms    15s     2     0       0          0  05:59:40  15s  2.6kB

    """

  with_tool(() => {
    expect run_command("- --nights 2", input: input) == CommandResult { stdout }
  })
}

test "a backlog that never clears is watched until 24 hours after the window opened"
    with scenarios {
  input = at_dawn(10, "1MB", "15m", [("00:00", 161)])
  stdout = """
    Rehearsed 80 plans on 1 night, from seed 1.

    Recommended settings
      Batch size  10 rows
      Sleep       none
      Pause       while any replica is more than 1s behind

    They went well on 1 of 1 night. At worst:
      Finish      05:59:01, for a deadline of 05:59:50
      Lag         8m58s, for a limit of 15m
      Log         86.8kB, in a space of 1.0MB

    Warning: the backlog never cleared on 1 night, so the log disk may fill later.

    Checkpoints, in rows finished since 05:59
        Time  Elapsed  Expected  Slowest night  Abandon below
    05:59:50      50s        10             10             10

    Abandon the job at 05:59:50, 50s in, if it hasn't finished.
    That leaves 10s to roll back before the window closes at 06:00.

    Each batch size at its best: counts of nights, and then the worst figures
    Batch  Sleep  Pause  Good  Late  Behind  Disk full    Finish    Lag     Log
       10    0ms     1s     1     0       0          0  05:59:01  8m58s  86.8kB

    """

  with_tool(() => {
    expect run_command("- --nights 1", input: input) == CommandResult { stdout }
  })
}

test "bad input and bad options exit with 2" with scenarios {
  with_tool(() => {
    expect run_command("x")
      == CommandResult { exit_code: 2, stderr: "backfill: \"x\": no such file or folder\n" }
    expect run_command("-", input: steady.replace(`"4s"`, `"0s"`)) == CommandResult {
      exit_code: 2,
      stderr: "backfill: \"max_lag\": must be whole seconds, from 1s to 24h\n",
    }

    expect run_command("-", input: "").exit_code == 2
    for option in ["--nights 0", "--confidence 0", "--confidence 101", "--every 0s"] {
      expect run_command("steady.json {option}").exit_code == 2
    }
  })
}

test "a size that ends in a small b is refused, since it may mean bits" with scenarios {
  with_tool(() => {
    for (name, size, field) in [
      ("applies_per_second", "80Mb", "replicas[0].applies_per_second"),
      ("log_space", "12gb", "log_space"),
    ] {
      input = steady.replace("\"{name}\": \"1kB\"", "\"{name}\": \"{size}\"")
      expect run_command("- --nights 1", input: input) == CommandResult {
        exit_code: 2,
        stderr: "backfill: \"{field}\": sizes are in bytes, written with a capital B\n",
      }
    }
  })
}

test "more than a million nights is a bad option, as the help says" with scenarios {
  with_tool(() => {
    help = run_command("--help").stdout
    expect help.lines().any(line => line.contains("--nights") and line.contains("1,000,000"))
    for nights in [1_000_001, 4_294_967_295] {
      ran = run_command("steady.json --nights {nights}")
      expect ran.exit_code == 2 and ran.stdout == "" and ran.stderr.contains("--nights")
    }
  })
}

test "output that nobody reads exits with 3" with scenarios {
  with_tool(() => {
    process = start_command("steady.json --nights 1")
    process.close_output()
    expect process.wait_for_exit(1m) == 3
  })
}

const night: Str = embed "../test/night.json"

test "the rest of a night is planned from where the job stands" with scenarios {
  args = "- --nights 2 --every 1h --at 01:10 --done 400000123"
  stdout = """
    Rehearsed 98 plans on 2 nights, from seed 1.
    From 01:10, 2h10m in, with 400,000,123 rows finished and 599,999,877 left.
    Replicas are caught up.

    Recommended settings
      Batch size  20,000 rows
      Sleep       none
      Pause       while any replica is more than 2m behind

    They went well on 2 of 2 nights. At worst:
      Finish      03:26:05, for a deadline of 05:15
      Lag         2m12s, for a limit of 5m
      Log         4.2GB, in a space of 12.0GB

    Checkpoints, in rows finished since 23:00
     Time  Elapsed       Expected  Slowest night  Abandon below
    02:00       3h    618,720,123    618,720,123              -
    03:00       4h    885,440,123    885,440,123    415,840,000
    04:00       5h  1,000,000,000  1,000,000,000    671,920,000
    05:00       6h  1,000,000,000  1,000,000,000    938,640,000
    05:15    6h15m  1,000,000,000  1,000,000,000  1,000,000,000

    Abandon the job at 05:15, 6h15m in, if it hasn't finished.
    That leaves 45m to roll back before the window closes at 06:00.

    Each batch size at its best: counts of nights, and then the worst figures
     Batch  Sleep  Pause  Good  Late  Behind  Disk full    Finish    Lag    Log
    10,000    0ms     1m     2     0       0          0  03:30:52   1m8s  2.2GB
    20,000    0ms     2m     2     0       0          0  03:26:05  2m12s  4.2GB

    """

  with_tool(() => {
    expect run_command(args, input: night) == CommandResult { stdout }
  })
}

// Each of these exits with 2, prints no report, and names the option.
fn expect_refusals(option: Str, all_args: [Str]) {
  with_tool(() => {
    for args in all_args {
      ran = run_command("- --nights 1 {args}", input: night)
      expect (args, ran.exit_code, ran.stdout, ran.stderr.contains(option)) == (args, 2, "", true)
    }
  })
}

test "a time outside the job's hours, or rows outside the table, are refused" with scenarios {
  expect_refusals("--at", [
    "--at 05:15 --done 900000000",
    "--at 22:59:59 --done 0",
    "--at 01:00:00.5 --done 0",
    "--at 2h --done 0",
    "--done 5",
  ])
  expect_refusals("--done", ["--at 01:00 --done 1000000000", "--at 01:00 --done -1", "--at 01:00"])
}

test "it can be asked from the opening until the last second, with any rows left" with scenarios {
  with_tool(() => {
    usual = run_command("steady.json --nights 2").stdout
    position = "From 23:59, 0s in, with 0 rows finished and 1,000 left.\nReplicas are caught up.\n"
    expect run_command("steady.json --nights 2 --at 23:59 --done 0").stdout
      == usual.replace("seed 1.\n", "seed 1.\n{position}")

    last = run_command("steady.json --nights 2 --at 23:59:59 --done 999")
    expect last.exit_code == 0 and last.stdout.contains("00:00, for a deadline of 00:00\n")
    expect last.stdout.contains("00:00       1m     1,000          1,000          1,000\n")
  })
}

test "the rest of a night meets the slowdowns of a window that opens then" with scenarios {
  input = steady.replace(": 100 }", ": 30 }")
  later = input
    .replace(`"opens": "23:59", "length": "2m"`, `"opens": "23:59:13", "length": "107s"`)
    .replace(`"table_rows": 1000`, `"table_rows": 700`)
  with_tool(() => {
    resumed = run_command("- --nights 20 --seed 5 --at 23:59:13 --done 300", input: input).stdout
    afresh = run_command("- --nights 20 --seed 5", input: later).stdout
    expect resumed.lines()[3..13] == afresh.lines()[1..11]
    expect resumed.lines().last_items(3) == afresh.lines().last_items(3)
  })
}

test "the 24 hours of watching count from the real opening" with scenarios {
  set_time_limit(120s)

  // A byte a second piles up for the 86,360 seconds that are left, on top of the job's 210. The
  // last second's 161 take up space before any of them are applied.
  input = at_dawn(10, "86731", "15m", [("00:00", 161)])
  with_tool(() => {
    expect run_command("- --nights 1 --at 05:59:40 --done 0", input: input).exit_code == 0
    expect run_command("- --nights 1 --at 05:59:39 --done 0", input: input).exit_code == 1
  })
}

test "log that's already waiting counts toward a full disk" with scenarios {
  input = night
    .replace(`"max_lag": "5m"`, `"max_lag": "15m"`)
    .replace(
      `{ "from": "05:30"`,
      `{ "from": "03:00", "log_per_second": "40MB" }, { "from": "03:10", "log_per_second": "3MB" },`
        + `{ "from": "05:30"`,
    )
  args = "- --nights 2 --every 1h --at 03:00 --done 800000000 --lag 4m --waiting 8GB"
  stdout = """
    Rehearsed 144 plans on 2 nights, from seed 1.
    From 03:00, 4h in, with 800,000,000 rows finished and 200,000,000 left.
    Replicas are 4m behind, with 8.0GB waiting.

    No plan is recommended. Each one filled the log disk on some night, or finished in time
    with no replica too far behind on fewer than 99% of nights.

    Abandon the job at 05:15, 6h15m in, if it hasn't finished.
    That leaves 45m to roll back before the window closes at 06:00.

    Each batch size at its best: counts of nights, and then the worst figures
     Batch  Sleep  Pause  Good  Late  Behind  Disk full    Finish    Lag     Log
    10,000    0ms     2m     2     0       0          2  04:03:21  6m40s  12.8GB
    20,000    0ms     2m     2     0       0          2  04:01:02  6m40s  12.8GB

    """

  with_tool(() => {
    expect run_command(args, input: input) == CommandResult { exit_code: 1, stdout }
  })
}

test "a lag or its log is refused if it's out of range, or lacks what goes with it" with scenarios {
  now = "--at 01:00 --done 5"
  expect_refusals("--lag", [
    "--lag 40s --waiting 1GB",
    "{now} --waiting 1GB",
    "{now} --lag 0s --waiting 1B",
    "{now} --lag 1.5s --waiting 1B",
    "{now} --lag 24h1s --waiting 1B",
  ])
  expect_refusals("--waiting", [
    "{now} --lag 40s",
    "{now} --lag 40s --waiting 0",
    "{now} --lag 40s --waiting 80Mb",
    "{now} --lag 40s --waiting lots",
    "{now} --lag 2s --waiting 200000000001",
  ])
}

test "the log that's waiting may be a byte, or 100GB for each second of lag" with scenarios {
  input = steady.replace(`"applies_per_second": "1kB"`, `"applies_per_second": "100GB"`)
  with_tool(() => {
    for (lag, waiting, shown) in [("1s", "1B", "1B"), ("2s", "200GB", "200.0GB")] {
      ran = run_command(
        "- --nights 1 --at 23:59 --done 0 --lag {lag} --waiting {waiting}",
        input: input,
      )
      expect ran.stdout.contains("Replicas are {lag} behind, with {shown} waiting.\n")
    }
  })
}

test "my own settings are kept if they're safe, though another plan is better" with scenarios {
  args = "- --nights 2 --every 2h --at 01:00 --done 380000000 --lag 40s --waiting 1.2GB"
    + " --batch 16000 --sleep 50ms --pause 45s"
  stdout = """
    Rehearsed 98 plans on 2 nights, from seed 1.
    From 01:00, 2h in, with 380,000,000 rows finished and 620,000,000 left.
    Replicas are 40s behind, with 1.2GB waiting.

    Your settings are safe, so keep them.

    Recommended settings
      Batch size  16,000 rows
      Sleep       50ms before each batch
      Pause       while any replica is more than 45s behind

    They went well on 2 of 2 nights. At worst:
      Finish      03:41:28, for a deadline of 05:15
      Lag         40s, for a limit of 5m
      Log         1.2GB, in a space of 12.0GB

    Checkpoints, in rows finished since 23:00
     Time  Elapsed       Expected  Slowest night  Abandon below
    03:00       4h    840,800,000    840,800,000    481,600,000
    05:00       6h  1,000,000,000  1,000,000,000    942,400,000
    05:15    6h15m  1,000,000,000  1,000,000,000  1,000,000,000

    Abandon the job at 05:15, 6h15m in, if it hasn't finished.
    That leaves 45m to roll back before the window closes at 06:00.

    Each batch size at its best: counts of nights, and then the worst figures
     Batch  Sleep  Pause  Good  Late  Behind  Disk full    Finish    Lag    Log
    10,000    0ms     2m     2     0       0          0  03:25:02  2m15s  4.3GB
    20,000    0ms     2m     2     0       0          0  03:22:28  2m12s  4.2GB

    """

  with_tool(() => {
    expect run_command(args, input: night) == CommandResult { stdout }
  })
}

test "if they'd be late, I see their figures and then the usual answer" with scenarios {
  args = "- --nights 2 --every 2h --at 01:00 --done 380000000 --lag 2m --waiting 3.7GB"
    + " --batch 16000 --sleep 300ms --pause 45s"
  stdout = """
    Rehearsed 98 plans on 2 nights, from seed 1.
    From 01:00, 2h in, with 380,000,000 rows finished and 620,000,000 left.
    Replicas are 2m behind, with 3.7GB waiting.

    Your settings aren't safe:
     Batch  Sleep  Pause  Good  Late  Behind  Disk full  Finish  Lag    Log
    16,000  300ms    45s     0     2       0          0    late   2m  3.7GB

    Recommended settings
      Batch size  20,000 rows
      Sleep       none
      Pause       while any replica is more than 2m behind

    They went well on 2 of 2 nights. At worst:
      Finish      03:22:28, for a deadline of 05:15
      Lag         2m12s, for a limit of 5m
      Log         4.2GB, in a space of 12.0GB

    Checkpoints, in rows finished since 23:00
     Time  Elapsed       Expected  Slowest night  Abandon below
    03:00       4h    902,800,000    902,800,000    415,840,000
    05:00       6h  1,000,000,000  1,000,000,000    934,960,000
    05:15    6h15m  1,000,000,000  1,000,000,000  1,000,000,000

    Abandon the job at 05:15, 6h15m in, if it hasn't finished.
    That leaves 45m to roll back before the window closes at 06:00.

    Each batch size at its best: counts of nights, and then the worst figures
     Batch  Sleep  Pause  Good  Late  Behind  Disk full    Finish    Lag    Log
    10,000    0ms     1m     2     0       0          0  03:27:04     2m  3.7GB
    20,000    0ms     2m     2     0       0          0  03:22:28  2m12s  4.2GB

    """

  with_tool(() => {
    expect run_command(args, input: night) == CommandResult { stdout }
  })
}

test "they can be tried before the night, with a pause above the lag limit" with scenarios {
  args = "- --nights 2 --every 3h --batch 20000 --sleep 0ms --pause 10m"
  stdout = """
    Rehearsed 98 plans on 2 nights, from seed 1.

    Your settings aren't safe:
     Batch  Sleep  Pause  Good  Late  Behind  Disk full    Finish     Lag     Log
    20,000    0ms    10m     0     0       2          2  03:11:25  13m46s  26.4GB

    Recommended settings
      Batch size  20,000 rows
      Sleep       none
      Pause       while any replica is more than 2m behind

    They went well on 2 of 2 nights. At worst:
      Finish      03:16:01, for a deadline of 05:15
      Lag         2m46s, for a limit of 5m
      Log         5.3GB, in a space of 12.0GB

    Checkpoints, in rows finished since 23:00
     Time  Elapsed       Expected  Slowest night  Abandon below
    02:00       3h    667,040,000    667,040,000    149,120,000
    05:00       6h  1,000,000,000  1,000,000,000    928,000,000
    05:15    6h15m  1,000,000,000  1,000,000,000  1,000,000,000

    Abandon the job at 05:15, 6h15m in, if it hasn't finished.
    That leaves 45m to roll back before the window closes at 06:00.

    Each batch size at its best: counts of nights, and then the worst figures
     Batch  Sleep  Pause  Good  Late  Behind  Disk full    Finish    Lag    Log
    10,000   10ms     2m     2     0       0          0  03:21:48  2m40s  5.1GB
    20,000    0ms     2m     2     0       0          0  03:16:01  2m46s  5.3GB

    """

  with_tool(() => {
    expect run_command(args, input: night) == CommandResult { stdout }
  })
}

test "my settings are kept even if no listed plan is safe" with scenarios {
  // Only a batch every second both finishes and leaves room on this disk, and no listed sleep is
  // that long.
  input = steady
    .replace(`"table_rows": 1000`, `"table_rows": 600`)
    .replace(`"log_space": "1kB"`, `"log_space": "111"`)
  with_tool(() => {
    usual = run_command("- --nights 2", input: input)
    ran = run_command("- --nights 2 --batch 10 --sleep 500ms --pause 24h", input: input)
    expect usual.exit_code == 1 and ran.exit_code == 0 and ran.stdout.contains("so keep them.")
    expect ran.stdout.lines()[0] == usual.stdout.lines()[0]
    expect ran.stdout.lines().last_items(3) == usual.stdout.lines().last_items(3)
  })
}

test "settings of my own are refused if one is out of range, or missing" with scenarios {
  expect_refusals("--batch", [
    "--batch 9999 --sleep 0ms --pause 1s",
    "--batch 20001 --sleep 0ms --pause 1s",
    "--sleep 0ms --pause 1s",
  ])
  expect_refusals("--sleep", [
    "--batch 10000 --sleep 1.5ms --pause 1s",
    "--batch 10000 --sleep=-1ms --pause 1s",
    "--batch 10000 --sleep 24h1ms --pause 1s",
    "--batch 10000 --pause 1s",
  ])
  expect_refusals("--pause", [
    "--batch 10000 --sleep 0ms --pause 0s",
    "--batch 10000 --sleep 0ms --pause 1500ms",
    "--batch 10000 --sleep 0ms --pause 24h1s",
    "--batch 10000 --sleep 0ms",
  ])
}

test "I'm told to abandon a job that no plan can finish" with scenarios {
  args =
    "- --nights 2 --every 1h --at 03:00 --done 250000000" + " --batch 20000 --sleep 0ms --pause 30s"
  stdout = """
    Rehearsed 14 plans on 2 nights, from seed 1.
    From 03:00, 4h in, with 250,000,000 rows finished and 750,000,000 left.
    Replicas are caught up.

    Your settings aren't safe:
     Batch  Sleep  Pause  Good  Late  Behind  Disk full  Finish  Lag    Log
    20,000    0ms    30s     0     2       0          0    late  33s  1.1GB

    Abandon the job now. No plan finished by 05:15 on any night.

    Each batch size at its best: counts of nights, and then the worst figures
     Batch  Sleep  Pause  Good  Late  Behind  Disk full  Finish    Lag     Log
    10,000    0ms     5m     0     2       2          0    late  5m36s  10.8GB
    20,000    0ms     5m     0     2       2          0    late  5m29s  10.5GB

    """

  with_tool(() => {
    expect run_command(args, input: night) == CommandResult { exit_code: 1, stdout }
  })
}

test "I'm told to pause a job that's too far behind but could finish" with scenarios {
  args = "- --nights 2 --every 1h --at 01:00 --done 380000000 --lag 6m --waiting 9GB"
  stdout = """
    Rehearsed 98 plans on 2 nights, from seed 1.
    From 01:00, 2h in, with 380,000,000 rows finished and 620,000,000 left.
    Replicas are 6m behind, with 9.0GB waiting.

    Pause the job, and ask again once the lag is within 5m.

    Abandon the job at 05:15, 6h15m in, if it hasn't finished.
    That leaves 45m to roll back before the window closes at 06:00.

    Each batch size at its best: counts of nights, and then the worst figures
     Batch  Sleep  Pause  Good  Late  Behind  Disk full    Finish  Lag    Log
    10,000    0ms     2m     0     0       2          0     03:30   6m  9.0GB
    20,000    0ms     1m     0     0       2          0  03:26:32   6m  9.0GB

    """

  with_tool(() => {
    expect run_command(args, input: night) == CommandResult { exit_code: 1, stdout }
  })
}

test "abandoning comes before pausing, and neither is said before the night" with scenarios {
  with_tool(() => {
    for (args, advice) in [
      ("--at 23:59:30 --done 0 --lag 5s --waiting 1B", "Abandon the job now."),
      ("--at 23:59:30 --done 900 --lag 5s --waiting 1B", "Pause the job,"),
      ("--at 23:59:30 --done 900 --lag 4s --waiting 1kB", "No plan is recommended."),
    ] {
      ran = run_command("steady.json --nights 1 {args}")
      expect ran.exit_code == 1 and ran.stdout.lines()[4].starts_with(advice)
    }

    ran = run_command("- --nights 1", input: steady.replace(`: 1000,`, `: 9000,`))
    expect ran.exit_code == 1 and ran.stdout.contains("No plan is recommended.")
  })
}

test "I'm not told to abandon a job that only my own settings finish" with scenarios {
  // There's no time to pause, and the replica takes 10 seconds to catch up.
  args = "steady.json --nights 1 --at 23:59:50 --done 800 --lag 20s --waiting 10kB"
  with_tool(() => {
    expect run_command(args).stdout.contains("Abandon the job now.")
    ran = run_command("{args} --batch 10 --sleep 0ms --pause 1m")
    expect ran.exit_code == 1 and ran.stdout.contains("No plan is recommended.")
  })
}

// Ten minutes from 01:00, whose only traffic is 96MB in the second from 01:07. Each replica is its
// speed, and the JSON of its `ignore_lag` if it has one.
fn with_replicas(replicas: [(Str, Str?)]) -> Text {
  never_slower = `{ "gap": "1h", "longest": "1m", "speed_percent": 100 }`
  entries = replicas.map(((speed, given)) => {
    mark = if given is some(value) { ", \"ignore_lag\": {value}" } else { "" }
    "\{ \"applies_per_second\": \"{speed}\", \"slowdowns\": {never_slower}{mark} }"
  })

  """
    \{
      "table_rows": 600000,
      "window": \{ "opens": "01:00", "length": "10m", "rollback": "2m" },
      "batches": [
        \{ "rows": 10000, "time": "1s", "log": "2MB" },
        \{ "rows": 20000, "time": "2s", "log": "3600kB" }
      ],
      "traffic": [
        \{ "from": "01:07", "log_per_second": "96MB" },
        \{ "from": "01:07:01", "log_per_second": "0" }
      ],
      "log_space": "50GB",
      "max_lag": "15s",
      "primary_slowdowns": {never_slower},
      "replicas": [{entries.join(", ")}]
    }
    """
}

test "the job doesn't pause for a marked replica, and its lag isn't counted" with scenarios {
  input = with_replicas([("40MB", none), ("1MB", "true")])
  stdout = """
    Rehearsed 60 plans on 2 nights, from seed 1.
    Lag is ignored on replica 2.

    Recommended settings
      Batch size  10,000 rows
      Sleep       none
      Pause       while any other replica is more than 1s behind

    They went well on 2 of 2 nights. At worst:
      Finish      01:01, for a deadline of 01:08
      Lag         2s, for a limit of 15s
      Log         96.0MB, in a space of 50.0GB

    Checkpoints, in rows finished since 01:00
     Time  Elapsed  Expected  Slowest night  Abandon below
    01:02       2m   600,000        600,000              -
    01:04       4m   600,000        600,000              -
    01:06       6m   600,000        600,000              -
    01:08       8m   600,000        600,000        600,000

    Abandon the job at 01:08, 8m in, if it hasn't finished.
    That leaves 2m to roll back before the window closes at 01:10.

    Each batch size at its best: counts of nights, and then the worst figures
     Batch  Sleep  Pause  Good  Late  Behind  Disk full  Finish  Lag     Log
    10,000    0ms     1s     2     0       0          0   01:01   2s  96.0MB
    20,000    0ms     1s     2     0       0          0   01:01   2s  96.0MB

    """

  with_tool(() => {
    expect run_command("- --nights 2 --every 2m", input: input) == CommandResult { stdout }
  })
}

test "a replica whose mark is false is held to the limit" with scenarios {
  input = with_replicas([("40MB", none), ("1MB", "false")])
  stdout = """
    Rehearsed 60 plans on 2 nights, from seed 1.

    No plan is recommended. Each one filled the log disk on some night, or finished in time
    with no replica too far behind on fewer than 99% of nights.

    Each batch size at its best: counts of nights, and then the worst figures
     Batch  Sleep  Pause  Good  Late  Behind  Disk full    Finish    Lag     Log
    10,000    0ms    15s     0     0       2          0  01:01:31  1m35s  96.0MB
    20,000    0ms    15s     0     0       2          0  01:01:30  1m35s  96.0MB

    """

  with_tool(() => {
    expect run_command("- --nights 2 --every 2m", input: input)
      == CommandResult { exit_code: 1, stdout }
  })
}

test "the job still pauses for an unmarked replica, between two marked ones" with scenarios {
  input = with_replicas([("40MB", "true"), ("1200kB", none), ("60MB", "true")])
    .replace("600000", "3000000")
    .replace("96MB", "0")
  stdout = """
    Rehearsed 36 plans on 2 nights, from seed 1.
    Lag is ignored on replicas 1 and 3.

    Recommended settings
      Batch size  20,000 rows
      Sleep       720ms before each batch
      Pause       while any other replica is more than 5s behind

    They went well on 2 of 2 nights. At worst:
      Finish      01:07:26, for a deadline of 01:08
      Lag         6s, for a limit of 15s
      Log         8.4MB, in a space of 50.0GB

    Checkpoints, in rows finished since 01:00
     Time  Elapsed   Expected  Slowest night  Abandon below
    01:03       3m  1,220,000      1,220,000      1,000,000
    01:06       6m  2,420,000      2,420,000      2,200,000
    01:08       8m  3,000,000      3,000,000      3,000,000

    Abandon the job at 01:08, 8m in, if it hasn't finished.
    That leaves 2m to roll back before the window closes at 01:10.

    Each batch size at its best: counts of nights, and then the worst figures
     Batch  Sleep  Pause  Good  Late  Behind  Disk full    Finish  Lag    Log
    10,000  440ms     5s     0     2       0          0      late   7s  8.8MB
    20,000  720ms     5s     2     0       0          0  01:07:26   6s  8.4MB

    """

  with_tool(() => {
    expect run_command("- --nights 2 --every 3m", input: input) == CommandResult { stdout }
  })
}

test "the one unmarked replica can still rule out every plan" with scenarios {
  input = with_replicas([("1MB", "true"), ("4MB", none), ("2MB", "true"), ("1500kB", "true")])
  stdout = """
    Rehearsed 60 plans on 2 nights, from seed 1.
    Lag is ignored on replicas 1, 3 and 4.

    No plan is recommended. Each one filled the log disk on some night, or finished in time
    with no replica too far behind on fewer than 99% of nights.

    Each batch size at its best: counts of nights, and then the worst figures
     Batch  Sleep  Pause  Good  Late  Behind  Disk full  Finish  Lag     Log
    10,000    0ms     1s     0     0       2          0   01:01  23s  96.0MB
    20,000    0ms     1s     0     0       2          0   01:01  23s  96.0MB

    """

  with_tool(() => {
    expect run_command("- --nights 2 --every 2m", input: input)
      == CommandResult { exit_code: 1, stdout }
  })
}

test "a mark goes for my own settings too, during the night" with scenarios {
  input = with_replicas([("40MB", none), ("1MB", "true")])
  args = "- --nights 2 --every 2m --at 01:03 --done 200000 --lag 10s --waiting 30MB"
    + " --batch 10000 --sleep 1000ms --pause 5s"
  stdout = """
    Rehearsed 60 plans on 2 nights, from seed 1.
    From 01:03, 3m in, with 200,000 rows finished and 400,000 left.
    Replicas are 10s behind, with 30.0MB waiting.
    Lag is ignored on replica 2.

    Your settings are safe, so keep them.

    Recommended settings
      Batch size  10,000 rows
      Sleep       1000ms before each batch
      Pause       while any other replica is more than 5s behind

    They went well on 2 of 2 nights. At worst:
      Finish      01:04:21, for a deadline of 01:08
      Lag         10s, for a limit of 15s
      Log         96.0MB, in a space of 50.0GB

    Checkpoints, in rows finished since 01:00
     Time  Elapsed  Expected  Slowest night  Abandon below
    01:04       4m   490,000        490,000              -
    01:06       6m   600,000        600,000              -
    01:08       8m   600,000        600,000        600,000

    Abandon the job at 01:08, 8m in, if it hasn't finished.
    That leaves 2m to roll back before the window closes at 01:10.

    Each batch size at its best: counts of nights, and then the worst figures
     Batch  Sleep  Pause  Good  Late  Behind  Disk full    Finish  Lag     Log
    10,000    0ms    15s     2     0       0          0  01:03:40  10s  96.0MB
    20,000    0ms    15s     2     0       0          0  01:03:40  10s  96.0MB

    """

  with_tool(() => {
    expect run_command(args, input: input) == CommandResult { stdout }
  })
}

test "a marked replica's log can fill the disk, even after the window has closed" with scenarios {
  // At 100kB a second, it has 48MB of my settings' log and the burst's 96MB left as the window
  // closes. Five minutes later it has 114MB, and then a second brings 100MB more.
  input = with_replicas([("40MB", none), ("100kB", "true")])
    .replace(`"traffic": [`, `"traffic": [{ "from": "01:15", "log_per_second": "100MB" },`)
    .replace(`"traffic": [`, `"traffic": [{ "from": "01:15:01", "log_per_second": "0" },`)
  args = "- --nights 1 --batch 20000 --sleep 0ms --pause 1s"
  with_tool(() => {
    full = run_command(args, input: input.replace("50GB", "200MB"))
    expect full.exit_code == 1 and full.stdout.contains("No plan is recommended.")
    expect full.stdout.lines()[5]
      == "20,000    0ms     1s     1     0       0          1   01:01   2s  214.1MB"
    expect run_command(args, input: input.replace("50GB", "215MB")).stdout.contains("keep them.")
  })
}

test "marking every replica, or mistyping a mark, is refused by name" with scenarios {
  with_tool(() => {
    for input in [
      with_replicas([("40MB", "true"), ("1MB", "true")]),
      with_replicas([("40MB", "true")]),
      with_replicas([("40MB", none), ("1MB", `"yes"`)]),
      with_replicas([("40MB", none), ("1MB", `"true"`)]),
      with_replicas([("40MB", none), ("1MB", "1")]),
      with_replicas([("40MB", none), ("1MB", "null")]),
    ] {
      ran = run_command("-", input: input)
      expect ran.exit_code == 2 and ran.stdout == "" and ran.stderr.contains("ignore_lag")
    }
  })
}

// A billion rows from 23:00, with no server ever slower. Each entry of `traffic` is a time of day
// and the log of each second from then on, and each replica is its speed and its mark.
fn billion(log_space: Str, traffic: [(Str, Str)], replicas: [(Str, Bool)]) -> Text {
  never_slower = `{ "gap": "1h", "longest": "1m", "speed_percent": 100 }`
  entries = traffic.map(((from, log)) => "\{ \"from\": \"{from}\", \"log_per_second\": \"{log}\" }")
  followers = replicas.map(((speed, mark)) => {
    "\{ \"applies_per_second\": \"{speed}\", \"slowdowns\": {never_slower}, \"ignore_lag\": {mark} }"
  })

  """
    \{
      "table_rows": 1000000000,
      "window": \{ "opens": "23:00", "length": "7h", "rollback": "45m" },
      "batches": [\{ "rows": 10000, "time": "125ms", "log": "4.1MB" }],
      "traffic": [{entries.join(", ")}],
      "log_space": "{log_space}",
      "max_lag": "5m",
      "primary_slowdowns": {never_slower},
      "replicas": [{followers.join(", ")}]
    }
    """
}

fn with_slow_reporting() -> Text {
  traffic = [("03:00", "9MB"), ("03:45", "3MB")]
  billion("500GB", traffic, [("60MB", false), ("45MB", false), ("10MB", true)])
}

test "a marked replica's backlog doesn't abandon a job that's on schedule" with scenarios {
  input = with_slow_reporting()
  args = "- --nights 2 --every 1h --at 03:00 --done 920000000 --lag 5s --waiting 100MB"
    + " --marked-waiting 315GB"
  stdout = """
    Rehearsed 70 plans on 2 nights, from seed 1.
    From 03:00, 4h in, with 920,000,000 rows finished and 80,000,000 left.
    Unmarked replicas are 5s behind, with 100.0MB waiting.
    Lag is ignored on replica 3, with 315.0GB waiting.

    Recommended settings
      Batch size  10,000 rows
      Sleep       482ms before each batch
      Pause       while any other replica is more than 1s behind

    They went well on 2 of 2 nights. At worst:
      Finish      04:20:59, for a deadline of 05:15
      Lag         5s, for a limit of 5m
      Log         330.5GB, in a space of 500.0GB

    Checkpoints, in rows finished since 23:00
     Time  Elapsed       Expected  Slowest night  Abandon below
    04:00       5h    979,250,000    979,250,000    925,860,000
    05:00       6h  1,000,000,000  1,000,000,000    985,170,000
    05:15    6h15m  1,000,000,000  1,000,000,000  1,000,000,000

    Abandon the job at 05:15, 6h15m in, if it hasn't finished.
    That leaves 45m to roll back before the window closes at 06:00.

    Each batch size at its best: counts of nights, and then the worst figures
     Batch  Sleep  Pause  Good  Late  Behind  Disk full    Finish  Lag      Log
    10,000  482ms     1s     2     0       0          0  04:20:59   5s  330.5GB

    """

  with_tool(() => {
    expect run_command(args, input: input) == CommandResult { stdout }
  })
}

test "a marked replica's backlog can fill the disk while the others are caught up" with scenarios {
  input = with_slow_reporting()
  args = "- --nights 2 --at 03:00 --done 920000000 --marked-waiting 499GB"
  stdout = """
    Rehearsed 70 plans on 2 nights, from seed 1.
    From 03:00, 4h in, with 920,000,000 rows finished and 80,000,000 left.
    Unmarked replicas are caught up.
    Lag is ignored on replica 3, with 499.0GB waiting.

    No plan is recommended. Each one filled the log disk on some night, or finished in time
    with no replica too far behind on fewer than 99% of nights.

    Abandon the job at 05:15, 6h15m in, if it hasn't finished.
    That leaves 45m to roll back before the window closes at 06:00.

    Each batch size at its best: counts of nights, and then the worst figures
     Batch  Sleep  Pause  Good  Late  Behind  Disk full    Finish  Lag      Log
    10,000  836ms     1s     2     0       0          2  05:08:08   0s  507.8GB

    """

  with_tool(() => {
    expect run_command(args, input: input) == CommandResult { exit_code: 1, stdout }
  })
}

type FewBytes = Int where 0 <= it <= 700

test "each replica starts with its own backlog, and the disk with the largest" (
  waiting: FewBytes,
  marked: FewBytes,
) with scenarios {
  // Both replicas gain on the 210 bytes that each second writes, so the first has the most log.
  // The disk is too small for any settings, so that mine are shown.
  reporting = `{ "applies_per_second": "9kB", "ignore_lag": true }`
  alone = steady
    .replace(`"log_space": "1kB"`, `"log_space": "1"`)
    .replace(`"applies_per_second": "1kB"`, `"applies_per_second": "220"`)
  both = alone.replace(`"replicas": [`, "\"replicas\": [{reporting},")
  backlog = if waiting == 0 { "" } else { " --lag 1s --waiting {waiting}" }
  args = "- --nights 1 --at 23:59:30 --done 500 --batch 10 --sleep 0ms --pause 1s{backlog}"
  with_tool(() => {
    usual = run_command(args, input: alone).stdout
    ran = run_command("{args} --marked-waiting {marked}", input: both)
    expect ran.exit_code == 1

    figures = ran.stdout.lines()[7].words().list()
    expect figures[..9] == usual.lines()[6].words().list()[..9]
    expect figures[9] == bytes_text(max(waiting, marked) + 210)
  })
}

test "a marked backlog is refused if it's out of range, or lacks --at or a mark" with scenarios {
  now = "--at 03:00 --done 920000000"
  marked = with_slow_reporting()
  unmarked = billion("200GB", [("00:30", "3MB"), ("05:30", "12MB")], [("32MB", false)])
  with_tool(() => {
    for (args, input) in [
      ("{now} --marked-waiting 1GB", unmarked),
      ("{now} --marked-waiting 0B", unmarked),
      ("--marked-waiting 1GB", marked),
      ("--lag 5s --waiting 1MB --marked-waiting 1GB", marked),
      ("{now} --marked-waiting 1000000000000001", marked),
      ("{now} --marked-waiting=-1B", marked),
      ("{now} --marked-waiting 80Mb", marked),
    ] {
      ran = run_command("- {args}", input: input)
      is_named = ran.stderr.contains("--marked-waiting")
      expect (args, ran.exit_code, ran.stdout, is_named) == (args, 2, "", true)
    }
  })
}

test "I'm not told to pause when only a plan that doesn't pause can finish" with scenarios {
  input = billion("200GB", [("00:30", "3MB"), ("05:30", "12MB")], [("32MB", false)])
  args = "- --nights 2 --at 05:00 --done 990000000 --lag 50m --waiting 100GB --batch 10000"
    + " --sleep 0ms --pause 1h"
  stdout = """
    Rehearsed 70 plans on 2 nights, from seed 1.
    From 05:00, 6h in, with 990,000,000 rows finished and 10,000,000 left.
    Replicas are 50m behind, with 100.0GB waiting.

    Your settings aren't safe:
     Batch  Sleep  Pause  Good  Late  Behind  Disk full    Finish     Lag      Log
    10,000    0ms     1h     0     0       2          0  05:02:05  52m20s  100.5GB

    No plan is recommended. Each one filled the log disk on some night, or finished in time
    with no replica too far behind on fewer than 99% of nights.

    Abandon the job at 05:15, 6h15m in, if it hasn't finished.
    That leaves 45m to roll back before the window closes at 06:00.

    Each batch size at its best: counts of nights, and then the worst figures
     Batch  Sleep  Pause  Good  Late  Behind  Disk full  Finish    Lag      Log
    10,000    0ms     1s     0     2       2          0    late  52m5s  100.0GB

    """

  with_tool(() => {
    expect run_command(args, input: input) == CommandResult { exit_code: 1, stdout }
  })
}

test "I'm warned if a marked replica's backlog never clears" with scenarios {
  input = billion("1TB", [("00:30", "3MB"), ("05:30", "12MB")], [("45MB", false), ("4MB", true)])
  args = "- --nights 2 --every 2h"
  stdout = """
    Rehearsed 49 plans on 2 nights, from seed 1.
    Lag is ignored on replica 2.

    Recommended settings
      Batch size  10,000 rows
      Sleep       none
      Pause       while any other replica is more than 1s behind

    They went well on 2 of 2 nights. At worst:
      Finish      02:28:20, for a deadline of 05:15
      Lag         0s, for a limit of 5m
      Log         939.2GB, in a space of 1.0TB

    Warning: the backlog never cleared on 2 nights, so the log disk may fill later.

    Checkpoints, in rows finished since 23:00
     Time  Elapsed       Expected  Slowest night  Abandon below
    01:00       2h    576,000,000    576,000,000              -
    03:00       4h  1,000,000,000  1,000,000,000    352,000,000
    05:00       6h  1,000,000,000  1,000,000,000    928,000,000
    05:15    6h15m  1,000,000,000  1,000,000,000  1,000,000,000

    Abandon the job at 05:15, 6h15m in, if it hasn't finished.
    That leaves 45m to roll back before the window closes at 06:00.

    Each batch size at its best: counts of nights, and then the worst figures
     Batch  Sleep  Pause  Good  Late  Behind  Disk full    Finish  Lag      Log
    10,000    0ms     1s     2     0       0          0  02:28:20   0s  939.2GB

    """

  with_tool(() => {
    expect run_command(args, input: input) == CommandResult { stdout }
  })
}

test "noon's lag doesn't count when only a marked replica is still catching up" with scenarios {
  input = billion("500GB", [("12:00", "70MB"), ("12:15", "3MB")], [("40MB", false), ("10MB", true)])
  args = "- --nights 2 --every 2h"
  stdout = """
    Rehearsed 49 plans on 2 nights, from seed 1.
    Lag is ignored on replica 2.

    Recommended settings
      Batch size  10,000 rows
      Sleep       10ms before each batch
      Pause       while any other replica is more than 1s behind

    They went well on 2 of 2 nights. At worst:
      Finish      02:45, for a deadline of 05:15
      Lag         0s, for a limit of 5m
      Log         315.5GB, in a space of 500.0GB

    Checkpoints, in rows finished since 23:00
     Time  Elapsed       Expected  Slowest night  Abandon below
    01:00       2h    533,330,000    533,330,000              -
    03:00       4h  1,000,000,000  1,000,000,000    400,000,000
    05:00       6h  1,000,000,000  1,000,000,000    933,340,000
    05:15    6h15m  1,000,000,000  1,000,000,000  1,000,000,000

    Abandon the job at 05:15, 6h15m in, if it hasn't finished.
    That leaves 45m to roll back before the window closes at 06:00.

    Each batch size at its best: counts of nights, and then the worst figures
     Batch  Sleep  Pause  Good  Late  Behind  Disk full  Finish  Lag      Log
    10,000   10ms     1s     2     0       0          0   02:45   0s  315.5GB

    """

  with_tool(() => {
    expect run_command(args, input: input) == CommandResult { stdout }
  })
}

test "lag stops counting for replicas that started further behind than the marked ones"
    with scenarios {
  traffic = [
    ("00:00", 10),
    ("05:59:40", 150),
    ("06:01", 260),
    ("06:01:42", 10),
    ("06:05", 500),
    ("06:06", 10),
  ]
  third = `{ "applies_per_second": "1kB", "ignore_lag": true,`
    + ` "slowdowns": { "gap": "1h", "longest": "1m", "speed_percent": 100 } }`
  input = at_dawn(300, "1MB", "30s", traffic)
    .replace(`"1kB",`, `"40", "ignore_lag": true,`)
    .replace("\n  ]", ", {third}]")
  args = "- --nights 17 --at 05:59:05 --done 50 --lag 31s --waiting 800B --marked-waiting 0B"
  stdout = """
    Rehearsed 28 plans on 17 nights, from seed 1.
    From 05:59:05, 5s in, with 50 rows finished and 250 left.
    Unmarked replicas are 31s behind, with 800B waiting.
    Lag is ignored on replicas 1 and 3, with 0B waiting.

    Pause the job, and ask again once the lag is within 30s.

    Abandon the job at 05:59:50, 50s in, if it hasn't finished.
    That leaves 10s to roll back before the window closes at 06:00.

    Each batch size at its best: counts of nights, and then the worst figures
    Batch  Sleep  Pause  Good  Late  Behind  Disk full    Finish  Lag     Log
       10    0ms    30s     0     0      17          0  05:59:31  31s  44.0kB

    """

  with_tool(() => {
    expect run_command(args, input: input) == CommandResult { exit_code: 1, stdout }
  })
}
