// These tests run the real main on a simulated machine.
import json
import server/scenarios { CommandResult, run_command, start_command }
import ./files { File, Replica, Window, at_dawn, billion, marked, morning, night, replica, steady }
import ./files { steady_json, ten_minutes, traffic }
import ./units { bytes_text }

fn with_tool(scene: fn()) {
  scenarios.run(main, autostart: false, files: [("steady.json", steady_json)], scene)
}

// Runs the command with these options, and with this text on standard input.
pub fn run_on_text(input: Str, options: Str) -> CommandResult {
  var ran = CommandResult {}
  with_tool(() => ran = run_command("- {options}", input: input))
  ran
}

pub fn run(file: File, options: Str) -> CommandResult { run_on_text(json.encode(file), options) }

// Each of these exits with 2, prints no report, and names the option.
pub fn expect_refusals(file: File, option: Str, all_args: [Str]) {
  for args in all_args {
    ran = run(file, "--nights 1 {args}")
    expect (args, ran.exit_code, ran.stdout, ran.stderr.contains(option)) == (args, 2, "", true)
  }
}

test "a plan that works is printed with its checkpoints" with scenarios {
  stdout = """
    Rehearsed 8 plans on 2 nights, from seed 1.

    Recommended settings
      Batch size  10 rows
      Sleep       none
      Pause       while any replica is more than 1s behind

    They went well on 2 of 2 nights. At worst:
      Finish      23:59:50, for a deadline of 00:00
      Lag         0s, for a limit of 4s
      Log         210B, in a space of 1.0kB

    Checkpoints, in rows finished since 23:59
        Time  Elapsed  Expected  Slowest night  Abandon below
    23:59:25      25s       500            500            300
    23:59:50      50s     1,000          1,000            800
       00:00       1m     1,000          1,000          1,000

    Abandon the job at 00:00, 1m in, if it hasn't finished.
    That leaves 1m to roll back before the window closes at 00:01.

    Each batch size at its best: counts of nights, and then the worst figures
    Batch  Sleep  Pause  Good  Late  Behind  Disk full    Finish  Lag   Log
       10    0ms     1s     2     0       0          0  23:59:50   0s  210B

    """

  with_tool(() => {
    expect run_command("steady.json --nights 2 --every 25s") == CommandResult { stdout }
  })
}

test "a longer rollback or a smaller disk leaves no plan" with scenarios {
  for (file, row) in [
    (steady().with_rollback("71s"), "0     2       0          0    late"),
    (File { ..steady(), log_space: "210" }, "2     0       0          2  23:59:50"),
  ] {
    ran = run(file, "--nights 2")
    expect ran.exit_code == 1 and ran.stdout.contains("No plan is recommended.")
    expect ran.stdout.contains(row) and not ran.stdout.contains("Checkpoints")
  }
}

test "a job that only finishes if it uses all of the lag limit is given a plan" with scenarios {
  // The job needs every second, so it can't pause. It leaves the replica 750 bytes behind, which
  // is under 4 seconds of log.
  file = File { ..steady().with_rollback("70s"), replicas: [replica("195")] }
  ran = run(file, "--nights 2")
  expect ran.exit_code == 0
  expect ran.stdout.contains("Pause       while any replica is more than 4s behind")
  expect ran.stdout.contains("Finish      23:59:50, for a deadline of 23:59:50")
  expect ran.stdout.contains("Lag         4s, for a limit of 4s")
}

test "the seed chooses the nights, and the confidence how many may go badly" with scenarios {
  // Now a server stalls for up to 5 seconds, which is sometimes more than the lag limit.
  file = File { ..steady().slowing_to(0), log_space: "1MB" }
  lenient = run(file, "--nights 20 --confidence 30")
  expect lenient.exit_code == 0
  expect run(file, "--nights 20 --confidence 30") == lenient
  expect run(file, "--nights 20").exit_code == 1

  reseeded = run(file, "--nights 20 --confidence 30 --seed 2")
  expect reseeded.stdout.cut('\n').1 != lenient.stdout.cut('\n').1
}

test "no plan is recommended if its backlog and the morning's rush fill the disk" with scenarios {
  stdout = """
    Rehearsed 70 plans on 1 night, from seed 1.

    No plan is recommended. Each one filled the log disk on some night, or finished in time
    with no replica too far behind on fewer than 99% of nights.

    Each batch size at its best: counts of nights, and then the worst figures
     Batch  Sleep  Pause  Good  Late  Behind  Disk full  Finish     Lag     Log
    10,000   45ms    30m     0     1       0          0    late  57m48s  69.4GB

    """

  expect run(morning(), "--nights 1 --every 2h") == CommandResult { exit_code: 1, stdout }
}

test "traffic counts until the backlog has cleared, and no later" with scenarios {
  file = at_dawn(400, "5kB", "30s", [
    ("00:00", "10"),
    ("05:59:40", "150"),
    ("06:01", "260"),
    ("06:01:20", "10"),
    ("06:05", "900"),
    ("06:10", "10"),
  ])
  stdout = """
    Rehearsed 16 plans on 3 nights, from seed 1.

    Recommended settings
      Batch size  10 rows
      Sleep       none
      Pause       while any replica is more than 15s behind

    They went well on 3 of 3 nights. At worst:
      Finish      05:59:40, for a deadline of 05:59:50
      Lag         23s, for a limit of 30s
      Log         3.8kB, in a space of 5.0kB

    Checkpoints, in rows finished since 05:59
        Time  Elapsed  Expected  Slowest night  Abandon below
    05:59:50      50s       400            400            400

    Abandon the job at 05:59:50, 50s in, if it hasn't finished.
    That leaves 10s to roll back before the window closes at 06:00.

    Each batch size at its best: counts of nights, and then the worst figures
    Batch  Sleep  Pause  Good  Late  Behind  Disk full    Finish  Lag    Log
       10    0ms    15s     3     0       0          0  05:59:40  23s  3.8kB

    """

  expect run(file, "--nights 3") == CommandResult { stdout }
}

test "a replica can fall too far behind while the backlog is clearing" with scenarios {
  file = at_dawn(400, "1MB", "30s", [
    ("00:00", "10"),
    ("05:59:40", "150"),
    ("06:01", "260"),
    ("06:01:42", "10"),
  ])
  stdout = """
    Rehearsed 16 plans on 17 nights, from seed 1.

    No plan is recommended. Each one filled the log disk on some night, or finished in time
    with no replica too far behind on fewer than 99% of nights.

    Each batch size at its best: counts of nights, and then the worst figures
    Batch  Sleep  Pause  Good  Late  Behind  Disk full  Finish  Lag    Log
       10    0ms     5s     0    17      17          0    late  34s  5.6kB

    """

  expect run(file, "--nights 17") == CommandResult { exit_code: 1, stdout }
}

test "a backlog that has cleared once isn't waited for again" with scenarios {
  file = at_dawn(400, "5kB", "30s", [("00:00", "10"), ("06:00:15", "260"), ("06:30", "10")])
  stdout = """
    Rehearsed 16 plans on 2 nights, from seed 1.

    Recommended settings
      Batch size  10 rows
      Sleep       none
      Pause       while any replica is more than 15s behind

    They went well on 2 of 2 nights. At worst:
      Finish      05:59:40, for a deadline of 05:59:50
      Lag         15s, for a limit of 30s
      Log         2.6kB, in a space of 5.0kB

    Checkpoints, in rows finished since 05:59
        Time  Elapsed  Expected  Slowest night  Abandon below
    05:59:50      50s       400            400            400

    Abandon the job at 05:59:50, 50s in, if it hasn't finished.
    That leaves 10s to roll back before the window closes at 06:00.

    Each batch size at its best: counts of nights, and then the worst figures
    Batch  Sleep  Pause  Good  Late  Behind  Disk full    Finish  Lag    Log
       10    0ms    15s     2     0       0          0  05:59:40  15s  2.6kB

    """

  expect run(file, "--nights 2") == CommandResult { stdout }
}

test "a backlog that never clears is watched until 24 hours after the window opened"
    with scenarios {
  file = at_dawn(10, "1MB", "15m", [("00:00", "161")])
  stdout = """
    Rehearsed 80 plans on 1 night, from seed 1.

    Recommended settings
      Batch size  10 rows
      Sleep       none
      Pause       while any replica is more than 1s behind

    They went well on 1 of 1 night. At worst:
      Finish      05:59:01, for a deadline of 05:59:50
      Lag         8m58s, for a limit of 15m
      Log         86.8kB, in a space of 1.0MB

    Warning: the backlog never cleared on 1 night, so the log disk may fill later.

    Checkpoints, in rows finished since 05:59
        Time  Elapsed  Expected  Slowest night  Abandon below
    05:59:50      50s        10             10             10

    Abandon the job at 05:59:50, 50s in, if it hasn't finished.
    That leaves 10s to roll back before the window closes at 06:00.

    Each batch size at its best: counts of nights, and then the worst figures
    Batch  Sleep  Pause  Good  Late  Behind  Disk full    Finish    Lag     Log
       10    0ms     1s     1     0       0          0  05:59:01  8m58s  86.8kB

    """

  expect run(file, "--nights 1") == CommandResult { stdout }
}

test "bad input and bad options exit with 2" with scenarios {
  expect run(File { ..steady(), max_lag: "0s" }, "") == CommandResult {
    exit_code: 2,
    stderr: "backfill: \"max_lag\": must be whole seconds, from 1s to 24h\n",
  }

  expect run_on_text("", "").exit_code == 2
  with_tool(() => {
    expect run_command("x")
      == CommandResult { exit_code: 2, stderr: "backfill: \"x\": no such file or folder\n" }
    for option in ["--nights 0", "--confidence 0", "--confidence 101", "--every 0s"] {
      expect run_command("steady.json {option}").exit_code == 2
    }
  })
}

test "a size that ends in a small b is refused, since it may mean bits" with scenarios {
  for (file, field) in [
    (File { ..steady(), replicas: [replica("80Mb")] }, "replicas[0].applies_per_second"),
    (File { ..steady(), log_space: "12gb" }, "log_space"),
  ] {
    expect run(file, "--nights 1") == CommandResult {
      exit_code: 2,
      stderr: "backfill: \"{field}\": sizes are in bytes, written with a capital B\n",
    }
  }
}

test "more than a million nights is a bad option, as the help says" with scenarios {
  with_tool(() => {
    help = run_command("--help").stdout
    expect help.lines().any(line => line.contains("--nights") and line.contains("1,000,000"))
    for nights in [1_000_001, 4_294_967_295] {
      ran = run_command("steady.json --nights {nights}")
      expect ran.exit_code == 2 and ran.stdout == "" and ran.stderr.contains("--nights")
    }
  })
}

test "output that nobody reads exits with 3" with scenarios {
  with_tool(() => {
    process = start_command("steady.json --nights 1")
    process.close_output()
    expect process.wait_for_exit(1m) == 3
  })
}

test "the rest of a night is planned from where the job stands" with scenarios {
  args = "--nights 2 --every 1h --at 01:10 --done 400000123"
  stdout = """
    Rehearsed 98 plans on 2 nights, from seed 1.
    From 01:10, 2h10m in, with 400,000,123 rows finished and 599,999,877 left.
    Replicas are caught up.

    Recommended settings
      Batch size  20,000 rows
      Sleep       none
      Pause       while any replica is more than 2m behind

    They went well on 2 of 2 nights. At worst:
      Finish      03:26:05, for a deadline of 05:15
      Lag         2m12s, for a limit of 5m
      Log         4.2GB, in a space of 12.0GB

    Checkpoints, in rows finished since 23:00
     Time  Elapsed       Expected  Slowest night  Abandon below
    02:00       3h    618,720,123    618,720,123              -
    03:00       4h    885,440,123    885,440,123    415,840,000
    04:00       5h  1,000,000,000  1,000,000,000    671,920,000
    05:00       6h  1,000,000,000  1,000,000,000    938,640,000
    05:15    6h15m  1,000,000,000  1,000,000,000  1,000,000,000

    Abandon the job at 05:15, 6h15m in, if it hasn't finished.
    That leaves 45m to roll back before the window closes at 06:00.

    Each batch size at its best: counts of nights, and then the worst figures
     Batch  Sleep  Pause  Good  Late  Behind  Disk full    Finish    Lag    Log
    10,000    0ms     1m     2     0       0          0  03:30:52   1m8s  2.2GB
    20,000    0ms     2m     2     0       0          0  03:26:05  2m12s  4.2GB

    """

  expect run(night(), args) == CommandResult { stdout }
}

test "a time outside the job's hours, or rows outside the table, are refused" with scenarios {
  expect_refusals(night(), "--at", [
    "--at 05:15 --done 900000000",
    "--at 22:59:59 --done 0",
    "--at 01:00:00.5 --done 0",
    "--at 2h --done 0",
    "--done 5",
  ])
  expect_refusals(night(), "--done", [
    "--at 01:00 --done 1000000000",
    "--at 01:00 --done -1",
    "--at 01:00",
  ])
}

test "it can be asked from the opening until the last second, with any rows left" with scenarios {
  usual = run(steady(), "--nights 2").stdout
  position = "From 23:59, 0s in, with 0 rows finished and 1,000 left.\nReplicas are caught up.\n"
  expect run(steady(), "--nights 2 --at 23:59 --done 0").stdout
    == usual.replace("seed 1.\n", "seed 1.\n{position}")

  last = run(steady(), "--nights 2 --at 23:59:59 --done 999")
  expect last.exit_code == 0 and last.stdout.contains("00:00, for a deadline of 00:00\n")
  expect last.stdout.contains("00:00       1m     1,000          1,000          1,000\n")
}

test "the rest of a night meets the slowdowns of a window that opens then" with scenarios {
  file = steady().slowing_to(30)
  window = Window { ..file.window, opens: "23:59:13", length: "107s" }
  later = File { ..file, window, table_rows: 700 }
  resumed = run(file, "--nights 20 --seed 5 --at 23:59:13 --done 300").stdout
  afresh = run(later, "--nights 20 --seed 5").stdout
  expect resumed.lines()[3..13] == afresh.lines()[1..11]
  expect resumed.lines().last_items(3) == afresh.lines().last_items(3)
}

test "the 24 hours of watching count from the real opening" with scenarios {
  set_time_limit(120s)

  // A byte a second piles up for the 86,360 seconds that are left, on top of the job's 210. The
  // last second's 161 take up space before any of them are applied.
  file = at_dawn(10, "86731", "15m", [("00:00", "161")])
  expect run(file, "--nights 1 --at 05:59:40 --done 0").exit_code == 0
  expect run(file, "--nights 1 --at 05:59:39 --done 0").exit_code == 1
}

test "log that's already waiting counts toward a full disk" with scenarios {
  rush = traffic([("03:00", "40MB"), ("03:10", "3MB")])
  file = File { ..night(), max_lag: "15m", traffic: night().traffic + rush }
  args = "--nights 2 --every 1h --at 03:00 --done 800000000 --lag 4m --waiting 8GB"
  stdout = """
    Rehearsed 144 plans on 2 nights, from seed 1.
    From 03:00, 4h in, with 800,000,000 rows finished and 200,000,000 left.
    Replicas are 4m behind, with 8.0GB waiting.

    No plan is recommended. Each one filled the log disk on some night, or finished in time
    with no replica too far behind on fewer than 99% of nights.

    Abandon the job at 05:15, 6h15m in, if it hasn't finished.
    That leaves 45m to roll back before the window closes at 06:00.

    Each batch size at its best: counts of nights, and then the worst figures
     Batch  Sleep  Pause  Good  Late  Behind  Disk full    Finish    Lag     Log
    10,000    0ms     2m     2     0       0          2  04:03:21  6m40s  12.8GB
    20,000    0ms     2m     2     0       0          2  04:01:02  6m40s  12.8GB

    """

  expect run(file, args) == CommandResult { exit_code: 1, stdout }
}

test "a lag or its log is refused if it's out of range, or lacks what goes with it" with scenarios {
  now = "--at 01:00 --done 5"
  expect_refusals(night(), "--lag", [
    "--lag 40s --waiting 1GB",
    "{now} --waiting 1GB",
    "{now} --lag 0s --waiting 1B",
    "{now} --lag 1.5s --waiting 1B",
    "{now} --lag 24h1s --waiting 1B",
  ])
  expect_refusals(night(), "--waiting", [
    "{now} --lag 40s",
    "{now} --lag 40s --waiting 0",
    "{now} --lag 40s --waiting 80Mb",
    "{now} --lag 40s --waiting lots",
    "{now} --lag 2s --waiting 200000000001",
  ])
}

test "the log that's waiting may be a byte, or 100GB for each second of lag" with scenarios {
  file = File { ..steady(), replicas: [replica("100GB")] }
  for (lag, waiting, shown) in [("1s", "1B", "1B"), ("2s", "200GB", "200.0GB")] {
    ran = run(file, "--nights 1 --at 23:59 --done 0 --lag {lag} --waiting {waiting}")
    expect ran.stdout.contains("Replicas are {lag} behind, with {shown} waiting.\n")
  }
}

test "my own settings are kept if they're safe, though another plan is better" with scenarios {
  args = "--nights 2 --every 2h --at 01:00 --done 380000000 --lag 40s --waiting 1.2GB"
    + " --batch 16000 --sleep 50ms --pause 45s"
  stdout = """
    Rehearsed 98 plans on 2 nights, from seed 1.
    From 01:00, 2h in, with 380,000,000 rows finished and 620,000,000 left.
    Replicas are 40s behind, with 1.2GB waiting.

    Your settings are safe, so keep them.

    Recommended settings
      Batch size  16,000 rows
      Sleep       50ms before each batch
      Pause       while any replica is more than 45s behind

    They went well on 2 of 2 nights. At worst:
      Finish      03:41:28, for a deadline of 05:15
      Lag         40s, for a limit of 5m
      Log         1.2GB, in a space of 12.0GB

    Checkpoints, in rows finished since 23:00
     Time  Elapsed       Expected  Slowest night  Abandon below
    03:00       4h    840,800,000    840,800,000    481,600,000
    05:00       6h  1,000,000,000  1,000,000,000    942,400,000
    05:15    6h15m  1,000,000,000  1,000,000,000  1,000,000,000

    Abandon the job at 05:15, 6h15m in, if it hasn't finished.
    That leaves 45m to roll back before the window closes at 06:00.

    Each batch size at its best: counts of nights, and then the worst figures
     Batch  Sleep  Pause  Good  Late  Behind  Disk full    Finish    Lag    Log
    10,000    0ms     2m     2     0       0          0  03:25:02  2m15s  4.3GB
    20,000    0ms     2m     2     0       0          0  03:22:28  2m12s  4.2GB

    """

  expect run(night(), args) == CommandResult { stdout }
}

test "if they'd be late, I see their figures and then the usual answer" with scenarios {
  args = "--nights 2 --every 2h --at 01:00 --done 380000000 --lag 2m --waiting 3.7GB"
    + " --batch 16000 --sleep 300ms --pause 45s"
  stdout = """
    Rehearsed 98 plans on 2 nights, from seed 1.
    From 01:00, 2h in, with 380,000,000 rows finished and 620,000,000 left.
    Replicas are 2m behind, with 3.7GB waiting.

    Your settings aren't safe:
     Batch  Sleep  Pause  Good  Late  Behind  Disk full  Finish  Lag    Log
    16,000  300ms    45s     0     2       0          0    late   2m  3.7GB

    Recommended settings
      Batch size  20,000 rows
      Sleep       none
      Pause       while any replica is more than 2m behind

    They went well on 2 of 2 nights. At worst:
      Finish      03:22:28, for a deadline of 05:15
      Lag         2m12s, for a limit of 5m
      Log         4.2GB, in a space of 12.0GB

    Checkpoints, in rows finished since 23:00
     Time  Elapsed       Expected  Slowest night  Abandon below
    03:00       4h    902,800,000    902,800,000    415,840,000
    05:00       6h  1,000,000,000  1,000,000,000    934,960,000
    05:15    6h15m  1,000,000,000  1,000,000,000  1,000,000,000

    Abandon the job at 05:15, 6h15m in, if it hasn't finished.
    That leaves 45m to roll back before the window closes at 06:00.

    Each batch size at its best: counts of nights, and then the worst figures
     Batch  Sleep  Pause  Good  Late  Behind  Disk full    Finish    Lag    Log
    10,000    0ms     1m     2     0       0          0  03:27:04     2m  3.7GB
    20,000    0ms     2m     2     0       0          0  03:22:28  2m12s  4.2GB

    """

  expect run(night(), args) == CommandResult { stdout }
}

test "they can be tried before the night, with a pause above the lag limit" with scenarios {
  args = "--nights 2 --every 3h --batch 20000 --sleep 0ms --pause 10m"
  stdout = """
    Rehearsed 98 plans on 2 nights, from seed 1.

    Your settings aren't safe:
     Batch  Sleep  Pause  Good  Late  Behind  Disk full    Finish     Lag     Log
    20,000    0ms    10m     0     0       2          2  03:11:25  13m46s  26.4GB

    Recommended settings
      Batch size  20,000 rows
      Sleep       none
      Pause       while any replica is more than 2m behind

    They went well on 2 of 2 nights. At worst:
      Finish      03:16:01, for a deadline of 05:15
      Lag         2m46s, for a limit of 5m
      Log         5.3GB, in a space of 12.0GB

    Checkpoints, in rows finished since 23:00
     Time  Elapsed       Expected  Slowest night  Abandon below
    02:00       3h    667,040,000    667,040,000    149,120,000
    05:00       6h  1,000,000,000  1,000,000,000    928,000,000
    05:15    6h15m  1,000,000,000  1,000,000,000  1,000,000,000

    Abandon the job at 05:15, 6h15m in, if it hasn't finished.
    That leaves 45m to roll back before the window closes at 06:00.

    Each batch size at its best: counts of nights, and then the worst figures
     Batch  Sleep  Pause  Good  Late  Behind  Disk full    Finish    Lag    Log
    10,000   10ms     2m     2     0       0          0  03:21:48  2m40s  5.1GB
    20,000    0ms     2m     2     0       0          0  03:16:01  2m46s  5.3GB

    """

  expect run(night(), args) == CommandResult { stdout }
}

test "my settings are kept even if no listed plan is safe" with scenarios {
  // Only a batch every second both finishes and leaves room on this disk, and no listed sleep is
  // that long.
  file = File { ..steady(), table_rows: 600, log_space: "111" }
  usual = run(file, "--nights 2")
  ran = run(file, "--nights 2 --batch 10 --sleep 500ms --pause 24h")
  expect usual.exit_code == 1 and ran.exit_code == 0 and ran.stdout.contains("so keep them.")
  expect ran.stdout.lines()[0] == usual.stdout.lines()[0]
  expect ran.stdout.lines().last_items(3) == usual.stdout.lines().last_items(3)
}

test "settings of my own are refused if one is out of range, or missing" with scenarios {
  expect_refusals(night(), "--batch", [
    "--batch 9999 --sleep 0ms --pause 1s",
    "--batch 20001 --sleep 0ms --pause 1s",
    "--sleep 0ms --pause 1s",
  ])
  expect_refusals(night(), "--sleep", [
    "--batch 10000 --sleep 1.5ms --pause 1s",
    "--batch 10000 --sleep=-1ms --pause 1s",
    "--batch 10000 --sleep 24h1ms --pause 1s",
    "--batch 10000 --pause 1s",
  ])
  expect_refusals(night(), "--pause", [
    "--batch 10000 --sleep 0ms --pause 0s",
    "--batch 10000 --sleep 0ms --pause 1500ms",
    "--batch 10000 --sleep 0ms --pause 24h1s",
    "--batch 10000 --sleep 0ms",
  ])
}

test "I'm told to abandon a job that no plan can finish" with scenarios {
  args = "--nights 2 --every 1h --at 03:00 --done 250000000 --batch 20000 --sleep 0ms --pause 30s"
  stdout = """
    Rehearsed 14 plans on 2 nights, from seed 1.
    From 03:00, 4h in, with 250,000,000 rows finished and 750,000,000 left.
    Replicas are caught up.

    Your settings aren't safe:
     Batch  Sleep  Pause  Good  Late  Behind  Disk full  Finish  Lag    Log
    20,000    0ms    30s     0     2       0          0    late  33s  1.1GB

    Abandon the job now. No plan finished by 05:15 on any night.

    Each batch size at its best: counts of nights, and then the worst figures
     Batch  Sleep  Pause  Good  Late  Behind  Disk full  Finish    Lag     Log
    10,000    0ms     5m     0     2       2          0    late  5m36s  10.8GB
    20,000    0ms     5m     0     2       2          0    late  5m29s  10.5GB

    """

  expect run(night(), args) == CommandResult { exit_code: 1, stdout }
}

test "I'm told to pause a job that's too far behind but could finish" with scenarios {
  args = "--nights 2 --every 1h --at 01:00 --done 380000000 --lag 6m --waiting 9GB"
  stdout = """
    Rehearsed 98 plans on 2 nights, from seed 1.
    From 01:00, 2h in, with 380,000,000 rows finished and 620,000,000 left.
    Replicas are 6m behind, with 9.0GB waiting.

    Pause the job, and ask again once the lag is within 5m.

    Abandon the job at 05:15, 6h15m in, if it hasn't finished.
    That leaves 45m to roll back before the window closes at 06:00.

    Each batch size at its best: counts of nights, and then the worst figures
     Batch  Sleep  Pause  Good  Late  Behind  Disk full    Finish  Lag    Log
    10,000    0ms     2m     0     0       2          0     03:30   6m  9.0GB
    20,000    0ms     1m     0     0       2          0  03:26:32   6m  9.0GB

    """

  expect run(night(), args) == CommandResult { exit_code: 1, stdout }
}

test "abandoning comes before pausing, and neither is said before the night" with scenarios {
  for (args, advice) in [
    ("--at 23:59:30 --done 0 --lag 5s --waiting 1B", "Abandon the job now."),
    ("--at 23:59:30 --done 900 --lag 5s --waiting 1B", "Pause the job,"),
    ("--at 23:59:30 --done 900 --lag 4s --waiting 1kB", "No plan is recommended."),
  ] {
    ran = run(steady(), "--nights 1 {args}")
    expect ran.exit_code == 1 and ran.stdout.lines()[4].starts_with(advice)
  }

  ran = run(File { ..steady(), table_rows: 9000 }, "--nights 1")
  expect ran.exit_code == 1 and ran.stdout.contains("No plan is recommended.")
}

test "I'm not told to abandon a job that only my own settings finish" with scenarios {
  // There's no time to pause, and the replica takes 10 seconds to catch up.
  args = "--nights 1 --at 23:59:50 --done 800 --lag 20s --waiting 10kB"
  expect run(steady(), args).stdout.contains("Abandon the job now.")
  ran = run(steady(), "{args} --batch 10 --sleep 0ms --pause 1m")
  expect ran.exit_code == 1 and ran.stdout.contains("No plan is recommended.")
}

test "the job doesn't pause for a marked replica, and its lag isn't counted" with scenarios {
  file = ten_minutes([replica("40MB"), marked("1MB")])
  stdout = """
    Rehearsed 60 plans on 2 nights, from seed 1.
    Lag is ignored on replica 2.

    Recommended settings
      Batch size  10,000 rows
      Sleep       none
      Pause       while any other replica is more than 1s behind

    They went well on 2 of 2 nights. At worst:
      Finish      01:01, for a deadline of 01:08
      Lag         2s, for a limit of 15s
      Log         96.0MB, in a space of 50.0GB

    Checkpoints, in rows finished since 01:00
     Time  Elapsed  Expected  Slowest night  Abandon below
    01:02       2m   600,000        600,000              -
    01:04       4m   600,000        600,000              -
    01:06       6m   600,000        600,000              -
    01:08       8m   600,000        600,000        600,000

    Abandon the job at 01:08, 8m in, if it hasn't finished.
    That leaves 2m to roll back before the window closes at 01:10.

    Each batch size at its best: counts of nights, and then the worst figures
     Batch  Sleep  Pause  Good  Late  Behind  Disk full  Finish  Lag     Log
    10,000    0ms     1s     2     0       0          0   01:01   2s  96.0MB
    20,000    0ms     1s     2     0       0          0   01:01   2s  96.0MB

    """

  expect run(file, "--nights 2 --every 2m") == CommandResult { stdout }
}

test "a replica whose mark is false is held to the limit" with scenarios {
  file = ten_minutes([replica("40MB"), replica("1MB", ignore_lag: false)])
  stdout = """
    Rehearsed 60 plans on 2 nights, from seed 1.

    No plan is recommended. Each one filled the log disk on some night, or finished in time
    with no replica too far behind on fewer than 99% of nights.

    Each batch size at its best: counts of nights, and then the worst figures
     Batch  Sleep  Pause  Good  Late  Behind  Disk full    Finish    Lag     Log
    10,000    0ms    15s     0     0       2          0  01:01:31  1m35s  96.0MB
    20,000    0ms    15s     0     0       2          0  01:01:30  1m35s  96.0MB

    """

  expect run(file, "--nights 2 --every 2m") == CommandResult { exit_code: 1, stdout }
}

test "the job still pauses for an unmarked replica, between two marked ones" with scenarios {
  file = File {
    ..ten_minutes([marked("40MB"), replica("1200kB"), marked("60MB")]),
    table_rows: 3_000_000,
    traffic: traffic([("01:07", "0"), ("01:07:01", "0")]),
  }

  stdout = """
    Rehearsed 36 plans on 2 nights, from seed 1.
    Lag is ignored on replicas 1 and 3.

    Recommended settings
      Batch size  20,000 rows
      Sleep       720ms before each batch
      Pause       while any other replica is more than 5s behind

    They went well on 2 of 2 nights. At worst:
      Finish      01:07:26, for a deadline of 01:08
      Lag         6s, for a limit of 15s
      Log         8.4MB, in a space of 50.0GB

    Checkpoints, in rows finished since 01:00
     Time  Elapsed   Expected  Slowest night  Abandon below
    01:03       3m  1,220,000      1,220,000      1,000,000
    01:06       6m  2,420,000      2,420,000      2,200,000
    01:08       8m  3,000,000      3,000,000      3,000,000

    Abandon the job at 01:08, 8m in, if it hasn't finished.
    That leaves 2m to roll back before the window closes at 01:10.

    Each batch size at its best: counts of nights, and then the worst figures
     Batch  Sleep  Pause  Good  Late  Behind  Disk full    Finish  Lag    Log
    10,000  440ms     5s     0     2       0          0      late   7s  8.8MB
    20,000  720ms     5s     2     0       0          0  01:07:26   6s  8.4MB

    """

  expect run(file, "--nights 2 --every 3m") == CommandResult { stdout }
}

test "the one unmarked replica can still rule out every plan" with scenarios {
  file = ten_minutes([marked("1MB"), replica("4MB"), marked("2MB"), marked("1500kB")])
  stdout = """
    Rehearsed 60 plans on 2 nights, from seed 1.
    Lag is ignored on replicas 1, 3 and 4.

    No plan is recommended. Each one filled the log disk on some night, or finished in time
    with no replica too far behind on fewer than 99% of nights.

    Each batch size at its best: counts of nights, and then the worst figures
     Batch  Sleep  Pause  Good  Late  Behind  Disk full  Finish  Lag     Log
    10,000    0ms     1s     0     0       2          0   01:01  23s  96.0MB
    20,000    0ms     1s     0     0       2          0   01:01  23s  96.0MB

    """

  expect run(file, "--nights 2 --every 2m") == CommandResult { exit_code: 1, stdout }
}

test "a mark goes for my own settings too, during the night" with scenarios {
  file = ten_minutes([replica("40MB"), marked("1MB")])
  args = "--nights 2 --every 2m --at 01:03 --done 200000 --lag 10s --waiting 30MB"
    + " --batch 10000 --sleep 1000ms --pause 5s"
  stdout = """
    Rehearsed 60 plans on 2 nights, from seed 1.
    From 01:03, 3m in, with 200,000 rows finished and 400,000 left.
    Replicas are 10s behind, with 30.0MB waiting.
    Lag is ignored on replica 2.

    Your settings are safe, so keep them.

    Recommended settings
      Batch size  10,000 rows
      Sleep       1000ms before each batch
      Pause       while any other replica is more than 5s behind

    They went well on 2 of 2 nights. At worst:
      Finish      01:04:21, for a deadline of 01:08
      Lag         10s, for a limit of 15s
      Log         96.0MB, in a space of 50.0GB

    Checkpoints, in rows finished since 01:00
     Time  Elapsed  Expected  Slowest night  Abandon below
    01:04       4m   490,000        490,000              -
    01:06       6m   600,000        600,000              -
    01:08       8m   600,000        600,000        600,000

    Abandon the job at 01:08, 8m in, if it hasn't finished.
    That leaves 2m to roll back before the window closes at 01:10.

    Each batch size at its best: counts of nights, and then the worst figures
     Batch  Sleep  Pause  Good  Late  Behind  Disk full    Finish  Lag     Log
    10,000    0ms    15s     2     0       0          0  01:03:40  10s  96.0MB
    20,000    0ms    15s     2     0       0          0  01:03:40  10s  96.0MB

    """

  expect run(file, args) == CommandResult { stdout }
}

test "a marked replica's log can fill the disk, even after the window has closed" with scenarios {
  // At 100kB a second, it has 48MB of my settings' log and the burst's 96MB left as the window
  // closes. Five minutes later it has 114MB, and then a second brings 100MB more.
  usual = ten_minutes([replica("40MB"), marked("100kB")])
  file = File { ..usual, traffic: traffic([("01:15:01", "0"), ("01:15", "100MB")]) + usual.traffic }
  args = "--nights 1 --batch 20000 --sleep 0ms --pause 1s"
  full = run(File { ..file, log_space: "200MB" }, args)
  expect full.exit_code == 1 and full.stdout.contains("No plan is recommended.")
  expect full.stdout.lines()[5]
    == "20,000    0ms     1s     1     0       0          1   01:01   2s  214.1MB"
  expect run(File { ..file, log_space: "215MB" }, args).stdout.contains("keep them.")
}

test "marking every replica, or mistyping a mark, is refused by name" with scenarios {
  valid = json.encode(ten_minutes([replica("40MB"), marked("1MB")]))
  mistyped = [`"yes"`, `"true"`, "1", "null"].map(mark => valid.replace("true", mark))
  all_marked = [ten_minutes([marked("40MB"), marked("1MB")]), ten_minutes([marked("40MB")])]
  for input in all_marked.map(file => json.encode(file)) + mistyped {
    ran = run_on_text(input, "")
    expect ran.exit_code == 2 and ran.stdout == "" and ran.stderr.contains("ignore_lag")
  }
}

fn with_slow_reporting() -> File {
  File {
    ..billion("500GB", [replica("60MB"), replica("45MB"), marked("10MB")]),
    traffic: traffic([("03:00", "9MB"), ("03:45", "3MB")]),
  }
}

test "a marked replica's backlog doesn't abandon a job that's on schedule" with scenarios {
  file = with_slow_reporting()
  args = "--nights 2 --every 1h --at 03:00 --done 920000000 --lag 5s --waiting 100MB"
    + " --marked-waiting 315GB"
  stdout = """
    Rehearsed 70 plans on 2 nights, from seed 1.
    From 03:00, 4h in, with 920,000,000 rows finished and 80,000,000 left.
    Unmarked replicas are 5s behind, with 100.0MB waiting.
    Lag is ignored on replica 3, with 315.0GB waiting.

    Recommended settings
      Batch size  10,000 rows
      Sleep       482ms before each batch
      Pause       while any other replica is more than 1s behind

    They went well on 2 of 2 nights. At worst:
      Finish      04:20:59, for a deadline of 05:15
      Lag         5s, for a limit of 5m
      Log         330.5GB, in a space of 500.0GB

    Checkpoints, in rows finished since 23:00
     Time  Elapsed       Expected  Slowest night  Abandon below
    04:00       5h    979,250,000    979,250,000    925,860,000
    05:00       6h  1,000,000,000  1,000,000,000    985,170,000
    05:15    6h15m  1,000,000,000  1,000,000,000  1,000,000,000

    Abandon the job at 05:15, 6h15m in, if it hasn't finished.
    That leaves 45m to roll back before the window closes at 06:00.

    Each batch size at its best: counts of nights, and then the worst figures
     Batch  Sleep  Pause  Good  Late  Behind  Disk full    Finish  Lag      Log
    10,000  482ms     1s     2     0       0          0  04:20:59   5s  330.5GB

    """

  expect run(file, args) == CommandResult { stdout }
}

test "a marked replica's backlog can fill the disk while the others are caught up" with scenarios {
  file = with_slow_reporting()
  args = "--nights 2 --at 03:00 --done 920000000 --marked-waiting 499GB"
  stdout = """
    Rehearsed 70 plans on 2 nights, from seed 1.
    From 03:00, 4h in, with 920,000,000 rows finished and 80,000,000 left.
    Unmarked replicas are caught up.
    Lag is ignored on replica 3, with 499.0GB waiting.

    No plan is recommended. Each one filled the log disk on some night, or finished in time
    with no replica too far behind on fewer than 99% of nights.

    Abandon the job at 05:15, 6h15m in, if it hasn't finished.
    That leaves 45m to roll back before the window closes at 06:00.

    Each batch size at its best: counts of nights, and then the worst figures
     Batch  Sleep  Pause  Good  Late  Behind  Disk full    Finish  Lag      Log
    10,000  836ms     1s     2     0       0          2  05:08:08   0s  507.8GB

    """

  expect run(file, args) == CommandResult { exit_code: 1, stdout }
}

type FewBytes = Int where 0 <= it <= 700

test "each replica starts with its own backlog, and the disk with the largest" (
  waiting: FewBytes,
  marked_waiting: FewBytes,
) with scenarios {
  // Both replicas gain on the 210 bytes that each second writes, so the first has the most log.
  // The disk is too small for any settings, so that mine are shown.
  reporting = Replica { ..marked("9kB"), slowdowns: none }
  alone = File { ..steady(), log_space: "1", replicas: [replica("220")] }
  both = File { ..alone, replicas: [reporting, alone.replicas[0]] }
  backlog = if waiting == 0 { "" } else { " --lag 1s --waiting {waiting}" }
  args = "--nights 1 --at 23:59:30 --done 500 --batch 10 --sleep 0ms --pause 1s{backlog}"
  usual = run(alone, args).stdout
  ran = run(both, "{args} --marked-waiting {marked_waiting}")
  expect ran.exit_code == 1

  figures = ran.stdout.lines()[7].words().list()
  expect figures[..9] == usual.lines()[6].words().list()[..9]
  expect figures[9] == bytes_text(max(waiting, marked_waiting) + 210)
}

test "a marked backlog is refused if it's out of range, or lacks --at or a mark" with scenarios {
  now = "--at 03:00 --done 920000000"
  expect_refusals(billion("200GB", [replica("32MB")]), "--marked-waiting", [
    "{now} --marked-waiting 1GB",
    "{now} --marked-waiting 0B",
  ])
  expect_refusals(with_slow_reporting(), "--marked-waiting", [
    "--marked-waiting 1GB",
    "--lag 5s --waiting 1MB --marked-waiting 1GB",
    "{now} --marked-waiting 1000000000000001",
    "{now} --marked-waiting=-1B",
    "{now} --marked-waiting 80Mb",
  ])
}

test "I'm not told to pause when only a plan that doesn't pause can finish" with scenarios {
  file = billion("200GB", [replica("32MB")])
  args = "--nights 2 --at 05:00 --done 990000000 --lag 50m --waiting 100GB --batch 10000"
    + " --sleep 0ms --pause 1h"
  stdout = """
    Rehearsed 70 plans on 2 nights, from seed 1.
    From 05:00, 6h in, with 990,000,000 rows finished and 10,000,000 left.
    Replicas are 50m behind, with 100.0GB waiting.

    Your settings aren't safe:
     Batch  Sleep  Pause  Good  Late  Behind  Disk full    Finish     Lag      Log
    10,000    0ms     1h     0     0       2          0  05:02:05  52m20s  100.5GB

    No plan is recommended. Each one filled the log disk on some night, or finished in time
    with no replica too far behind on fewer than 99% of nights.

    Abandon the job at 05:15, 6h15m in, if it hasn't finished.
    That leaves 45m to roll back before the window closes at 06:00.

    Each batch size at its best: counts of nights, and then the worst figures
     Batch  Sleep  Pause  Good  Late  Behind  Disk full  Finish    Lag      Log
    10,000    0ms     1s     0     2       2          0    late  52m5s  100.0GB

    """

  expect run(file, args) == CommandResult { exit_code: 1, stdout }
}

test "I'm warned if a marked replica's backlog never clears" with scenarios {
  file = billion("1TB", [replica("45MB"), marked("4MB")])
  args = "--nights 2 --every 2h"
  stdout = """
    Rehearsed 49 plans on 2 nights, from seed 1.
    Lag is ignored on replica 2.

    Recommended settings
      Batch size  10,000 rows
      Sleep       none
      Pause       while any other replica is more than 1s behind

    They went well on 2 of 2 nights. At worst:
      Finish      02:28:20, for a deadline of 05:15
      Lag         0s, for a limit of 5m
      Log         939.2GB, in a space of 1.0TB

    Warning: the backlog never cleared on 2 nights, so the log disk may fill later.

    Checkpoints, in rows finished since 23:00
     Time  Elapsed       Expected  Slowest night  Abandon below
    01:00       2h    576,000,000    576,000,000              -
    03:00       4h  1,000,000,000  1,000,000,000    352,000,000
    05:00       6h  1,000,000,000  1,000,000,000    928,000,000
    05:15    6h15m  1,000,000,000  1,000,000,000  1,000,000,000

    Abandon the job at 05:15, 6h15m in, if it hasn't finished.
    That leaves 45m to roll back before the window closes at 06:00.

    Each batch size at its best: counts of nights, and then the worst figures
     Batch  Sleep  Pause  Good  Late  Behind  Disk full    Finish  Lag      Log
    10,000    0ms     1s     2     0       0          0  02:28:20   0s  939.2GB

    """

  expect run(file, args) == CommandResult { stdout }
}

test "noon's lag doesn't count when only a marked replica is still catching up" with scenarios {
  file = File {
    ..billion("500GB", [replica("40MB"), marked("10MB")]),
    traffic: traffic([("12:00", "70MB"), ("12:15", "3MB")]),
  }

  args = "--nights 2 --every 2h"
  stdout = """
    Rehearsed 49 plans on 2 nights, from seed 1.
    Lag is ignored on replica 2.

    Recommended settings
      Batch size  10,000 rows
      Sleep       10ms before each batch
      Pause       while any other replica is more than 1s behind

    They went well on 2 of 2 nights. At worst:
      Finish      02:45, for a deadline of 05:15
      Lag         0s, for a limit of 5m
      Log         315.5GB, in a space of 500.0GB

    Checkpoints, in rows finished since 23:00
     Time  Elapsed       Expected  Slowest night  Abandon below
    01:00       2h    533,330,000    533,330,000              -
    03:00       4h  1,000,000,000  1,000,000,000    400,000,000
    05:00       6h  1,000,000,000  1,000,000,000    933,340,000
    05:15    6h15m  1,000,000,000  1,000,000,000  1,000,000,000

    Abandon the job at 05:15, 6h15m in, if it hasn't finished.
    That leaves 45m to roll back before the window closes at 06:00.

    Each batch size at its best: counts of nights, and then the worst figures
     Batch  Sleep  Pause  Good  Late  Behind  Disk full  Finish  Lag      Log
    10,000   10ms     1s     2     0       0          0   02:45   0s  315.5GB

    """

  expect run(file, args) == CommandResult { stdout }
}

test "lag stops counting for replicas that started further behind than the marked ones"
    with scenarios {
  entries = [
    ("00:00", "10"),
    ("05:59:40", "150"),
    ("06:01", "260"),
    ("06:01:42", "10"),
    ("06:05", "500"),
    ("06:06", "10"),
  ]
  file = File {
    ..at_dawn(300, "1MB", "30s", entries),
    replicas: [marked("40"), replica("160"), marked("1kB")],
  }

  args = "--nights 17 --at 05:59:05 --done 50 --lag 31s --waiting 800B --marked-waiting 0B"
  stdout = """
    Rehearsed 28 plans on 17 nights, from seed 1.
    From 05:59:05, 5s in, with 50 rows finished and 250 left.
    Unmarked replicas are 31s behind, with 800B waiting.
    Lag is ignored on replicas 1 and 3, with 0B waiting.

    Pause the job, and ask again once the lag is within 30s.

    Abandon the job at 05:59:50, 50s in, if it hasn't finished.
    That leaves 10s to roll back before the window closes at 06:00.

    Each batch size at its best: counts of nights, and then the worst figures
    Batch  Sleep  Pause  Good  Late  Behind  Disk full    Finish  Lag     Log
       10    0ms    30s     0     0      17          0  05:59:31  31s  44.0kB

    """

  expect run(file, args) == CommandResult { exit_code: 1, stdout }
}
