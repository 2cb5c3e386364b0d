// Planning the rest of a night, with --at, --done, --lag and --waiting.
import server/scenarios { CommandResult }
import ../main { expect_refusals, run }
import ./files { File, Window, night, replica, steady, traffic }

test "the rest of a night is planned from where the job stands" with scenarios {
  args = "--nights 2 --every 1h --at 01:10 --done 400000123"
  stdout = """
    Rehearsed 98 plans on 2 nights, from seed 1.
    From 01:10, 2h10m in, with 400,000,123 rows finished and 599,999,877 left.
    Replicas are caught up.

    Recommended settings
      Batch size  20,000 rows
      Sleep       none
      Pause       while any replica is more than 2m behind

    They went well on 2 of 2 nights. At worst:
      Finish      03:26:05, for a deadline of 05:15
      Lag         2m12s, for a limit of 5m
      Log         4.2GB, in a space of 12.0GB

    Checkpoints, in rows finished since 23:00
     Time  Elapsed       Expected  Slowest night  Abandon below
    02:00       3h    618,720,123    618,720,123              -
    03:00       4h    885,440,123    885,440,123    415,840,000
    04:00       5h  1,000,000,000  1,000,000,000    671,920,000
    05:00       6h  1,000,000,000  1,000,000,000    938,640,000
    05:15    6h15m  1,000,000,000  1,000,000,000  1,000,000,000

    Abandon the job at 05:15, 6h15m in, if it hasn't finished.
    That leaves 45m to roll back before the window closes at 06:00.

    Each batch size at its best: counts of nights, and then the worst figures
     Batch  Sleep  Pause  Good  Late  Behind  Disk full    Finish    Lag    Log
    10,000    0ms     1m     2     0       0          0  03:30:52   1m8s  2.2GB
    20,000    0ms     2m     2     0       0          0  03:26:05  2m12s  4.2GB

    """

  expect run(night(), args) == CommandResult { stdout }
}

test "it can be asked from the opening until the last second, with any rows left" with scenarios {
  usual = run(steady(), "--nights 2").stdout
  position = "From 23:59, 0s in, with 0 rows finished and 1,000 left.\nReplicas are caught up.\n"
  expect run(steady(), "--nights 2 --at 23:59 --done 0").stdout
    == usual.replace("seed 1.\n", "seed 1.\n{position}")

  last = run(steady(), "--nights 2 --at 23:59:59 --done 999")
  expect last.exit_code == 0 and last.stdout.contains("00:00, for a deadline of 00:00\n")
  expect last.stdout.contains("00:00       1m     1,000          1,000          1,000\n")
}

test "the rest of a night meets the slowdowns of a window that opens then" with scenarios {
  file = steady().slowing_to(30)
  window = Window { ..file.window, opens: "23:59:13", length: "107s" }
  later = File { ..file, window, table_rows: 700 }
  resumed = run(file, "--nights 20 --seed 5 --at 23:59:13 --done 300").stdout
  afresh = run(later, "--nights 20 --seed 5").stdout
  expect resumed.lines()[3..13] == afresh.lines()[1..11]
  expect resumed.lines().last_items(3) == afresh.lines().last_items(3)
}

test "log that's already waiting counts toward a full disk" with scenarios {
  rush = traffic([("03:00", "40MB"), ("03:10", "3MB")])
  file = File { ..night(), max_lag: "15m", traffic: night().traffic + rush }
  args = "--nights 2 --every 1h --at 03:00 --done 800000000 --lag 4m --waiting 8GB"
  stdout = """
    Rehearsed 144 plans on 2 nights, from seed 1.
    From 03:00, 4h in, with 800,000,000 rows finished and 200,000,000 left.
    Replicas are 4m behind, with 8.0GB waiting.

    No plan is recommended. Each one filled the log disk on some night, or finished in time
    with no replica too far behind on fewer than 99% of nights.

    Abandon the job at 05:15, 6h15m in, if it hasn't finished.
    That leaves 45m to roll back before the window closes at 06:00.

    Each batch size at its best: counts of nights, and then the worst figures
     Batch  Sleep  Pause  Good  Late  Behind  Disk full    Finish    Lag     Log
    10,000    0ms     2m     2     0       0          2  04:03:21  6m40s  12.8GB
    20,000    0ms     2m     2     0       0          2  04:01:02  6m40s  12.8GB

    """

  expect run(file, args) == CommandResult { exit_code: 1, stdout }
}

test "the log that's waiting may be a byte, or 100GB for each second of lag" with scenarios {
  file = File { ..steady(), replicas: [replica("100GB")] }
  for (lag, waiting, shown) in [("1s", "1B", "1B"), ("2s", "200GB", "200.0GB")] {
    ran = run(file, "--nights 1 --at 23:59 --done 0 --lag {lag} --waiting {waiting}")
    expect ran.stdout.contains("Replicas are {lag} behind, with {shown} waiting.\n")
  }
}

test "a time outside the job's hours, or rows outside the table, are refused" with scenarios {
  expect_refusals(night(), "--at", [
    "--at 05:15 --done 900000000",
    "--at 22:59:59 --done 0",
    "--at 01:00:00.5 --done 0",
    "--at 2h --done 0",
    "--done 5",
  ])
  expect_refusals(night(), "--done", [
    "--at 01:00 --done 1000000000",
    "--at 01:00 --done -1",
    "--at 01:00",
  ])
}

test "a lag or its log is refused if it's out of range, or lacks what goes with it" with scenarios {
  now = "--at 01:00 --done 5"
  expect_refusals(night(), "--lag", [
    "--lag 40s --waiting 1GB",
    "{now} --waiting 1GB",
    "{now} --lag 0s --waiting 1B",
    "{now} --lag 1.5s --waiting 1B",
    "{now} --lag 24h1s --waiting 1B",
  ])
  expect_refusals(night(), "--waiting", [
    "{now} --lag 40s",
    "{now} --lag 40s --waiting 0",
    "{now} --lag 40s --waiting 80Mb",
    "{now} --lag 40s --waiting lots",
    "{now} --lag 2s --waiting 200000000001",
  ])
}
