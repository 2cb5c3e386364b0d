// What I'm told during the night when there's nothing to recommend.
import server/scenarios { CommandResult }
import ../main { run }
import ./files { File, billion, night, quiet, replica, steady }

test "I'm told to abandon a job that no plan can finish" with scenarios {
  args = "--nights 2 --every 1h --at 03:00 --done 250000000 --batch 20000 --sleep 0ms --pause 30s"
  stdout = """
    Rehearsed 14 plans on 2 nights, from seed 1.
    From 03:00, 4h in, with 250,000,000 rows finished and 750,000,000 left.
    Replicas are caught up.

    Your settings aren't safe:
     Batch  Sleep  Pause  Good  Late  Behind  Disk full  Finish  Lag    Log
    20,000    0ms    30s     0     2       0          0    late  33s  1.1GB

    Abandon the job now. No plan finished by 05:15 on any night.

    Each batch size at its best: counts of nights, and then the worst figures
     Batch  Sleep  Pause  Good  Late  Behind  Disk full  Finish    Lag     Log
    10,000    0ms     5m     0     2       2          0    late  5m36s  10.8GB
    20,000    0ms     5m     0     2       2          0    late  5m29s  10.5GB

    """

  expect run(night(), args) == CommandResult { exit_code: 1, stdout }
}

test "I'm not told to abandon a job that only my own settings finish" with scenarios {
  // There's no time to pause, and the replica takes 10 seconds to catch up.
  args = "--nights 1 --at 23:59:50 --done 800 --lag 20s --waiting 10kB"
  expect run(steady(), args).stdout.contains("Abandon the job now.")
  ran = run(steady(), "{args} --batch 10 --sleep 0ms --pause 1m")
  expect ran.exit_code == 1 and ran.stdout.contains("No plan is recommended.")
}

test "I'm told to pause a job that's too far behind but could finish" with scenarios {
  args = "--nights 2 --every 1h --at 01:00 --done 380000000 --lag 6m --waiting 9GB"
  stdout = """
    Rehearsed 98 plans on 2 nights, from seed 1.
    From 01:00, 2h in, with 380,000,000 rows finished and 620,000,000 left.
    Replicas are 6m behind, with 9.0GB waiting.

    Pause the job, and ask again once the lag is within 5m.

    Abandon the job at 05:15, 6h15m in, if it hasn't finished.
    That leaves 45m to roll back before the window closes at 06:00.

    Each batch size at its best: counts of nights, and then the worst figures
     Batch  Sleep  Pause  Good  Late  Behind  Disk full    Finish  Lag    Log
    10,000    0ms     2m     0     0       2          0     03:30   6m  9.0GB
    20,000    0ms     1m     0     0       2          0  03:26:32   6m  9.0GB

    """

  expect run(night(), args) == CommandResult { exit_code: 1, stdout }
}

test "I'm told to pause if only my settings finish, and they pause at the limit" with scenarios {
  file = quiet([(10_000, "3s", "2MB"), (20_000, "5s", "4MB")])
  args = "--nights 2 --at 01:07:55 --done 585000 --lag 16s --waiting 1MB"
    + " --batch 15000 --sleep 0ms --pause 15s"
  stdout = """
    Rehearsed 6 plans on 2 nights, from seed 1.
    From 01:07:55, 7m55s in, with 585,000 rows finished and 15,000 left.
    Replicas are 16s behind, with 1.0MB waiting.

    Your settings aren't safe:
     Batch  Sleep  Pause  Good  Late  Behind  Disk full  Finish  Lag    Log
    15,000    0ms    15s     0     0       2          0   01:08  16s  3.0MB

    Pause the job, and ask again once the lag is within 15s.

    Abandon the job at 01:08, 8m in, if it hasn't finished.
    That leaves 2m to roll back before the window closes at 01:10.

    Each batch size at its best: counts of nights, and then the worst figures
     Batch  Sleep  Pause  Good  Late  Behind  Disk full  Finish  Lag    Log
    10,000    0ms     1s     0     2       2          0    late  16s  2.0MB
    20,000    0ms     1s     0     2       2          0    late  16s  1.0MB

    """

  expect run(file, args) == CommandResult { exit_code: 1, stdout }
}

test "I'm not told to pause when only a plan that doesn't pause can finish" with scenarios {
  file = billion("200GB", [replica("32MB")])
  args = "--nights 2 --at 05:00 --done 990000000 --lag 50m --waiting 100GB --batch 10000"
    + " --sleep 0ms --pause 1h"
  stdout = """
    Rehearsed 70 plans on 2 nights, from seed 1.
    From 05:00, 6h in, with 990,000,000 rows finished and 10,000,000 left.
    Replicas are 50m behind, with 100.0GB waiting.

    Your settings aren't safe:
     Batch  Sleep  Pause  Good  Late  Behind  Disk full    Finish     Lag      Log
    10,000    0ms     1h     0     0       2          0  05:02:05  52m20s  100.5GB

    No plan is recommended. Each one filled the log disk on some night, or finished in time
    with no replica too far behind on fewer than 99% of nights.

    Abandon the job at 05:15, 6h15m in, if it hasn't finished.
    That leaves 45m to roll back before the window closes at 06:00.

    Each batch size at its best: counts of nights, and then the worst figures
     Batch  Sleep  Pause  Good  Late  Behind  Disk full  Finish    Lag      Log
    10,000    0ms     1s     0     2       2          0    late  52m5s  100.0GB

    """

  expect run(file, args) == CommandResult { exit_code: 1, stdout }
}

test "abandoning comes before pausing, and neither is said before the night" with scenarios {
  for (args, advice) in [
    ("--at 23:59:30 --done 0 --lag 5s --waiting 1B", "Abandon the job now."),
    ("--at 23:59:30 --done 900 --lag 5s --waiting 1B", "Pause the job,"),
    ("--at 23:59:30 --done 900 --lag 4s --waiting 1kB", "No plan is recommended."),
  ] {
    ran = run(steady(), "--nights 1 {args}")
    expect ran.exit_code == 1 and ran.stdout.lines()[4].starts_with(advice)
  }

  ran = run(File { ..steady(), table_rows: 9000 }, "--nights 1")
  expect ran.exit_code == 1 and ran.stdout.contains("No plan is recommended.")
}
