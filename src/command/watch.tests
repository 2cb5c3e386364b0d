// How long a night is watched, for the disk and for lag.
import server/scenarios { CommandResult }
import ../main { run }
import ./files { File, at_dawn, billion, marked, morning, quiet, replica, traffic }

test "no plan is recommended if its backlog and the morning's rush fill the disk" with scenarios {
  stdout = """
    Rehearsed 70 plans on 1 night, from seed 1.

    No plan is recommended. Each one filled the log disk on some night, or finished in time
    with no replica too far behind on fewer than 99% of nights.

    Each batch size at its best: counts of nights, and then the worst figures
     Batch  Sleep  Pause  Good  Late  Behind  Disk full  Finish     Lag     Log
    10,000   45ms    30m     0     1       0          0    late  57m48s  69.4GB

    """

  expect run(morning(), "--nights 1 --every 2h") == CommandResult { exit_code: 1, stdout }
}

test "traffic counts until the backlog has cleared, and no later" with scenarios {
  file = at_dawn(400, "5kB", "30s", [
    ("00:00", "10"),
    ("05:59:40", "150"),
    ("06:01", "260"),
    ("06:01:20", "10"),
    ("06:05", "900"),
    ("06:10", "10"),
  ])
  stdout = """
    Rehearsed 16 plans on 3 nights, from seed 1.

    Recommended settings
      Batch size  10 rows
      Sleep       none
      Pause       while any replica is more than 15s behind

    They went well on 3 of 3 nights. At worst:
      Finish      05:59:40, for a deadline of 05:59:50
      Lag         23s, for a limit of 30s
      Log         3.8kB, in a space of 5.0kB

    Checkpoints, in rows finished since 05:59
        Time  Elapsed  Expected  Slowest night  Abandon below
    05:59:50      50s       400            400            400

    Abandon the job at 05:59:50, 50s in, if it hasn't finished.
    That leaves 10s to roll back before the window closes at 06:00.

    Each batch size at its best: counts of nights, and then the worst figures
    Batch  Sleep  Pause  Good  Late  Behind  Disk full    Finish  Lag    Log
       10    0ms    15s     3     0       0          0  05:59:40  23s  3.8kB

    """

  expect run(file, "--nights 3") == CommandResult { stdout }
}

test "a replica can fall too far behind while the backlog is clearing" with scenarios {
  file = at_dawn(400, "1MB", "30s", [
    ("00:00", "10"),
    ("05:59:40", "150"),
    ("06:01", "260"),
    ("06:01:42", "10"),
  ])
  stdout = """
    Rehearsed 16 plans on 17 nights, from seed 1.

    No plan is recommended. Each one filled the log disk on some night, or finished in time
    with no replica too far behind on fewer than 99% of nights.

    Each batch size at its best: counts of nights, and then the worst figures
    Batch  Sleep  Pause  Good  Late  Behind  Disk full  Finish  Lag    Log
       10    0ms     5s     0    17      17          0    late  34s  5.6kB

    """

  expect run(file, "--nights 17") == CommandResult { exit_code: 1, stdout }
}

test "a backlog that has cleared once isn't waited for again" with scenarios {
  file = at_dawn(400, "5kB", "30s", [("00:00", "10"), ("06:00:15", "260"), ("06:30", "10")])
  stdout = """
    Rehearsed 16 plans on 2 nights, from seed 1.

    Recommended settings
      Batch size  10 rows
      Sleep       none
      Pause       while any replica is more than 15s behind

    They went well on 2 of 2 nights. At worst:
      Finish      05:59:40, for a deadline of 05:59:50
      Lag         15s, for a limit of 30s
      Log         2.6kB, in a space of 5.0kB

    Checkpoints, in rows finished since 05:59
        Time  Elapsed  Expected  Slowest night  Abandon below
    05:59:50      50s       400            400            400

    Abandon the job at 05:59:50, 50s in, if it hasn't finished.
    That leaves 10s to roll back before the window closes at 06:00.

    Each batch size at its best: counts of nights, and then the worst figures
    Batch  Sleep  Pause  Good  Late  Behind  Disk full    Finish  Lag    Log
       10    0ms    15s     2     0       0          0  05:59:40  15s  2.6kB

    """

  expect run(file, "--nights 2") == CommandResult { stdout }
}

test "a backlog that never clears is watched until 24 hours after the window opened"
    with scenarios {
  file = at_dawn(10, "1MB", "15m", [("00:00", "161")])
  stdout = """
    Rehearsed 80 plans on 1 night, from seed 1.

    Recommended settings
      Batch size  10 rows
      Sleep       none
      Pause       while any replica is more than 1s behind

    They went well on 1 of 1 night. At worst:
      Finish      05:59:01, for a deadline of 05:59:50
      Lag         8m58s, for a limit of 15m
      Log         86.8kB, in a space of 1.0MB

    Warning: the backlog never cleared on 1 night, so the log disk may fill later.

    Checkpoints, in rows finished since 05:59
        Time  Elapsed  Expected  Slowest night  Abandon below
    05:59:50      50s        10             10             10

    Abandon the job at 05:59:50, 50s in, if it hasn't finished.
    That leaves 10s to roll back before the window closes at 06:00.

    Each batch size at its best: counts of nights, and then the worst figures
    Batch  Sleep  Pause  Good  Late  Behind  Disk full    Finish    Lag     Log
       10    0ms     1s     1     0       0          0  05:59:01  8m58s  86.8kB

    """

  expect run(file, "--nights 1") == CommandResult { stdout }
}

test "the 24 hours of watching count from the real opening" with scenarios {
  set_time_limit(120s)

  // A byte a second piles up for the 86,360 seconds that are left, on top of the job's 210. The
  // last second's 161 take up space before any of them are applied.
  file = at_dawn(10, "86731", "15m", [("00:00", "161")])
  expect run(file, "--nights 1 --at 05:59:40 --done 0").exit_code == 0
  expect run(file, "--nights 1 --at 05:59:39 --done 0").exit_code == 1
}

test "I'm warned if a marked replica's backlog never clears" with scenarios {
  file = billion("1TB", [replica("45MB"), marked("4MB")])
  args = "--nights 2 --every 2h"
  stdout = """
    Rehearsed 49 plans on 2 nights, from seed 1.
    Lag is ignored on replica 2.

    Recommended settings
      Batch size  10,000 rows
      Sleep       none
      Pause       while any other replica is more than 1s behind

    They went well on 2 of 2 nights. At worst:
      Finish      02:28:20, for a deadline of 05:15
      Lag         0s, for a limit of 5m
      Log         939.2GB, in a space of 1.0TB

    Warning: the backlog never cleared on 2 nights, so the log disk may fill later.

    Checkpoints, in rows finished since 23:00
     Time  Elapsed       Expected  Slowest night  Abandon below
    01:00       2h    576,000,000    576,000,000              -
    03:00       4h  1,000,000,000  1,000,000,000    352,000,000
    05:00       6h  1,000,000,000  1,000,000,000    928,000,000
    05:15    6h15m  1,000,000,000  1,000,000,000  1,000,000,000

    Abandon the job at 05:15, 6h15m in, if it hasn't finished.
    That leaves 45m to roll back before the window closes at 06:00.

    Each batch size at its best: counts of nights, and then the worst figures
     Batch  Sleep  Pause  Good  Late  Behind  Disk full    Finish  Lag      Log
    10,000    0ms     1s     2     0       0          0  02:28:20   0s  939.2GB

    """

  expect run(file, args) == CommandResult { stdout }
}

test "the warning counts just the nights that never cleared, for my own settings too"
    with scenarios {
  file = File {
    ..quiet([(10_000, "1s", "2MB")]),
    traffic: traffic([("00:00", "1MB")]),
    log_space: "50GB",
    max_lag: "1s",
    replicas: [replica("40MB"), marked("1004kB").slowing("3h", "4m", 50)],
  }

  args = "--nights 5 --every 4m --batch 10000 --sleep 500ms --pause 10s"
  stdout = """
    Rehearsed 10 plans on 5 nights, from seed 1.
    Lag is ignored on replica 2.

    Your settings are safe, so keep them.

    Recommended settings
      Batch size  10,000 rows
      Sleep       500ms before each batch
      Pause       while any other replica is more than 10s behind

    They went well on 5 of 5 nights. At worst:
      Finish      01:01:30, for a deadline of 01:08
      Lag         0s, for a limit of 1s
      Log         344.1MB, in a space of 50.0GB

    Warning: the backlog never cleared on 3 nights, so the log disk may fill later.

    Checkpoints, in rows finished since 01:00
     Time  Elapsed  Expected  Slowest night  Abandon below
    01:04       4m   600,000        600,000              -
    01:08       8m   600,000        600,000        600,000

    Abandon the job at 01:08, 8m in, if it hasn't finished.
    That leaves 2m to roll back before the window closes at 01:10.

    Each batch size at its best: counts of nights, and then the worst figures
     Batch  Sleep  Pause  Good  Late  Behind  Disk full  Finish  Lag      Log
    10,000    0ms     1s     5     0       0          0   01:01   0s  344.1MB

    """

  expect run(file, args) == CommandResult { stdout }
}

test "noon's lag doesn't count when only a marked replica is still catching up" with scenarios {
  file = File {
    ..billion("500GB", [replica("40MB"), marked("10MB")]),
    traffic: traffic([("12:00", "70MB"), ("12:15", "3MB")]),
  }

  args = "--nights 2 --every 2h"
  stdout = """
    Rehearsed 49 plans on 2 nights, from seed 1.
    Lag is ignored on replica 2.

    Recommended settings
      Batch size  10,000 rows
      Sleep       10ms before each batch
      Pause       while any other replica is more than 1s behind

    They went well on 2 of 2 nights. At worst:
      Finish      02:45, for a deadline of 05:15
      Lag         0s, for a limit of 5m
      Log         315.5GB, in a space of 500.0GB

    Checkpoints, in rows finished since 23:00
     Time  Elapsed       Expected  Slowest night  Abandon below
    01:00       2h    533,330,000    533,330,000              -
    03:00       4h  1,000,000,000  1,000,000,000    400,000,000
    05:00       6h  1,000,000,000  1,000,000,000    933,340,000
    05:15    6h15m  1,000,000,000  1,000,000,000  1,000,000,000

    Abandon the job at 05:15, 6h15m in, if it hasn't finished.
    That leaves 45m to roll back before the window closes at 06:00.

    Each batch size at its best: counts of nights, and then the worst figures
     Batch  Sleep  Pause  Good  Late  Behind  Disk full  Finish  Lag      Log
    10,000   10ms     1s     2     0       0          0   02:45   0s  315.5GB

    """

  expect run(file, args) == CommandResult { stdout }
}

test "lag stops counting for replicas that started further behind than the marked ones"
    with scenarios {
  entries = [
    ("00:00", "10"),
    ("05:59:40", "150"),
    ("06:01", "260"),
    ("06:01:42", "10"),
    ("06:05", "500"),
    ("06:06", "10"),
  ]
  file = File {
    ..at_dawn(300, "1MB", "30s", entries),
    replicas: [marked("40"), replica("160"), marked("1kB")],
  }

  args = "--nights 17 --at 05:59:05 --done 50 --lag 31s --waiting 800B --marked-waiting 0B"
  stdout = """
    Rehearsed 28 plans on 17 nights, from seed 1.
    From 05:59:05, 5s in, with 50 rows finished and 250 left.
    Unmarked replicas are 31s behind, with 800B waiting.
    Lag is ignored on replicas 1 and 3, with 0B waiting.

    Pause the job, and ask again once the lag is within 30s.

    Abandon the job at 05:59:50, 50s in, if it hasn't finished.
    That leaves 10s to roll back before the window closes at 06:00.

    Each batch size at its best: counts of nights, and then the worst figures
    Batch  Sleep  Pause  Good  Late  Behind  Disk full    Finish  Lag     Log
       10    0ms    30s     0     0      17          0  05:59:31  31s  44.0kB

    """

  expect run(file, args) == CommandResult { exit_code: 1, stdout }
}
