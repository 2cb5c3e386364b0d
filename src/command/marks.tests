// Replicas that are marked ignore_lag.
import json
import server/scenarios { CommandResult }
import ../main { run, run_on_text }
import ./files { File, marked, quiet, replica, ten_minutes, traffic }

test "the job doesn't pause for a marked replica, and its lag isn't counted" with scenarios {
  file = ten_minutes([replica("40MB"), marked("1MB")])
  stdout = """
    Rehearsed 60 plans on 2 nights, from seed 1.
    Lag is ignored on replica 2.

    Recommended settings
      Batch size  10,000 rows
      Sleep       none
      Pause       while any other replica is more than 1s behind

    They went well on 2 of 2 nights. At worst:
      Finish      01:01, for a deadline of 01:08
      Lag         2s, for a limit of 15s
      Log         96.0MB, in a space of 50.0GB

    Checkpoints, in rows finished since 01:00
     Time  Elapsed  Expected  Slowest night  Abandon below
    01:02       2m   600,000        600,000              -
    01:04       4m   600,000        600,000              -
    01:06       6m   600,000        600,000              -
    01:08       8m   600,000        600,000        600,000

    Abandon the job at 01:08, 8m in, if it hasn't finished.
    That leaves 2m to roll back before the window closes at 01:10.

    Each batch size at its best: counts of nights, and then the worst figures
     Batch  Sleep  Pause  Good  Late  Behind  Disk full  Finish  Lag     Log
    10,000    0ms     1s     2     0       0          0   01:01   2s  96.0MB
    20,000    0ms     1s     2     0       0          0   01:01   2s  96.0MB

    """

  expect run(file, "--nights 2 --every 2m") == CommandResult { stdout }
}

test "a replica whose mark is false is held to the limit" with scenarios {
  file = ten_minutes([replica("40MB"), replica("1MB", ignore_lag: false)])
  stdout = """
    Rehearsed 60 plans on 2 nights, from seed 1.

    No plan is recommended. Each one filled the log disk on some night, or finished in time
    with no replica too far behind on fewer than 99% of nights.

    Each batch size at its best: counts of nights, and then the worst figures
     Batch  Sleep  Pause  Good  Late  Behind  Disk full    Finish    Lag     Log
    10,000    0ms    15s     0     0       2          0  01:01:31  1m35s  96.0MB
    20,000    0ms    15s     0     0       2          0  01:01:30  1m35s  96.0MB

    """

  expect run(file, "--nights 2 --every 2m") == CommandResult { exit_code: 1, stdout }
}

test "the job still pauses for an unmarked replica, between two marked ones" with scenarios {
  file = File {
    ..ten_minutes([marked("40MB"), replica("1200kB"), marked("60MB")]),
    table_rows: 3_000_000,
    traffic: traffic([("01:07", "0"), ("01:07:01", "0")]),
  }

  stdout = """
    Rehearsed 36 plans on 2 nights, from seed 1.
    Lag is ignored on replicas 1 and 3.

    Recommended settings
      Batch size  20,000 rows
      Sleep       720ms before each batch
      Pause       while any other replica is more than 5s behind

    They went well on 2 of 2 nights. At worst:
      Finish      01:07:26, for a deadline of 01:08
      Lag         6s, for a limit of 15s
      Log         8.4MB, in a space of 50.0GB

    Checkpoints, in rows finished since 01:00
     Time  Elapsed   Expected  Slowest night  Abandon below
    01:03       3m  1,220,000      1,220,000      1,000,000
    01:06       6m  2,420,000      2,420,000      2,200,000
    01:08       8m  3,000,000      3,000,000      3,000,000

    Abandon the job at 01:08, 8m in, if it hasn't finished.
    That leaves 2m to roll back before the window closes at 01:10.

    Each batch size at its best: counts of nights, and then the worst figures
     Batch  Sleep  Pause  Good  Late  Behind  Disk full    Finish  Lag    Log
    10,000  440ms     5s     0     2       0          0      late   7s  8.8MB
    20,000  720ms     5s     2     0       0          0  01:07:26   6s  8.4MB

    """

  expect run(file, "--nights 2 --every 3m") == CommandResult { stdout }
}

test "the one unmarked replica can still rule out every plan" with scenarios {
  file = ten_minutes([marked("1MB"), replica("4MB"), marked("2MB"), marked("1500kB")])
  stdout = """
    Rehearsed 60 plans on 2 nights, from seed 1.
    Lag is ignored on replicas 1, 3 and 4.

    No plan is recommended. Each one filled the log disk on some night, or finished in time
    with no replica too far behind on fewer than 99% of nights.

    Each batch size at its best: counts of nights, and then the worst figures
     Batch  Sleep  Pause  Good  Late  Behind  Disk full  Finish  Lag     Log
    10,000    0ms     1s     0     0       2          0   01:01  23s  96.0MB
    20,000    0ms     1s     0     0       2          0   01:01  23s  96.0MB

    """

  expect run(file, "--nights 2 --every 2m") == CommandResult { exit_code: 1, stdout }
}

test "a mark goes for my own settings too, during the night" with scenarios {
  file = ten_minutes([replica("40MB"), marked("1MB")])
  args = "--nights 2 --every 2m --at 01:03 --done 200000 --lag 10s --waiting 30MB"
    + " --batch 10000 --sleep 1000ms --pause 5s"
  stdout = """
    Rehearsed 60 plans on 2 nights, from seed 1.
    From 01:03, 3m in, with 200,000 rows finished and 400,000 left.
    Replicas are 10s behind, with 30.0MB waiting.
    Lag is ignored on replica 2.

    Your settings are safe, so keep them.

    Recommended settings
      Batch size  10,000 rows
      Sleep       1000ms before each batch
      Pause       while any other replica is more than 5s behind

    They went well on 2 of 2 nights. At worst:
      Finish      01:04:21, for a deadline of 01:08
      Lag         10s, for a limit of 15s
      Log         96.0MB, in a space of 50.0GB

    Checkpoints, in rows finished since 01:00
     Time  Elapsed  Expected  Slowest night  Abandon below
    01:04       4m   490,000        490,000              -
    01:06       6m   600,000        600,000              -
    01:08       8m   600,000        600,000        600,000

    Abandon the job at 01:08, 8m in, if it hasn't finished.
    That leaves 2m to roll back before the window closes at 01:10.

    Each batch size at its best: counts of nights, and then the worst figures
     Batch  Sleep  Pause  Good  Late  Behind  Disk full    Finish  Lag     Log
    10,000    0ms    15s     2     0       0          0  01:03:40  10s  96.0MB
    20,000    0ms    15s     2     0       0          0  01:03:40  10s  96.0MB

    """

  expect run(file, args) == CommandResult { stdout }
}

test "a marked replica's log can fill the disk, even after the window has closed" with scenarios {
  // At 100kB a second, it has 48MB of my settings' log and the burst's 96MB left as the window
  // closes. Five minutes later it has 114MB, and then a second brings 100MB more.
  usual = ten_minutes([replica("40MB"), marked("100kB")])
  file = File { ..usual, traffic: traffic([("01:15:01", "0"), ("01:15", "100MB")]) + usual.traffic }
  args = "--nights 1 --batch 20000 --sleep 0ms --pause 1s"
  full = run(File { ..file, log_space: "200MB" }, args)
  expect full.exit_code == 1 and full.stdout.contains("No plan is recommended.")
  expect full.stdout.lines()[5]
    == "20,000    0ms     1s     1     0       0          1   01:01   2s  214.1MB"
  expect run(File { ..file, log_space: "215MB" }, args).stdout.contains("keep them.")
}

test "a marked replica that fills the disk on a few nights rules out every plan" with scenarios {
  file = File {
    ..quiet([(10_000, "1s", "2MB")]),
    traffic: traffic([("01:00", "1MB"), ("01:30", "0")]),
    log_space: "830MB",
    max_lag: "5s",
    replicas: [replica("40MB"), marked("700kB").slowing("5m", "2m", 50)],
  }

  stdout = """
    Rehearsed 20 plans on 40 nights, from seed 1.
    Lag is ignored on replica 2.

    No plan is recommended. Each one filled the log disk on some night, or finished in time
    with no replica too far behind on fewer than 99% of nights.

    Each batch size at its best: counts of nights, and then the worst figures
     Batch  Sleep  Pause  Good  Late  Behind  Disk full  Finish  Lag      Log
    10,000    0ms     1s    40     0       0          3   01:01   0s  891.7MB

    """

  expect run(file, "--nights 40") == CommandResult { exit_code: 1, stdout }
}

test "marking every replica, or mistyping a mark, is refused by name" with scenarios {
  valid = json.encode(ten_minutes([replica("40MB"), marked("1MB")]))
  mistyped = [`"yes"`, `"true"`, "1", "null"].map(mark => valid.replace("true", mark))
  all_marked = [ten_minutes([marked("40MB"), marked("1MB")]), ten_minutes([marked("40MB")])]
  for input in all_marked.map(file => json.encode(file)) + mistyped {
    ran = run_on_text(input, "")
    expect ran.exit_code == 2 and ran.stdout == "" and ran.stderr.contains("ignore_lag")
  }
}
