// Trying my own settings, with --batch, --sleep and --pause.
import server/scenarios { CommandResult }
import ../main { expect_refusals, run }
import ./files { File, night, quiet, steady }

test "my own settings are kept if they're safe, though another plan is better" with scenarios {
  args = "--nights 2 --every 2h --at 01:00 --done 380000000 --lag 40s --waiting 1.2GB"
    + " --batch 16000 --sleep 50ms --pause 45s"
  stdout = """
    Rehearsed 98 plans on 2 nights, from seed 1.
    From 01:00, 2h in, with 380,000,000 rows finished and 620,000,000 left.
    Replicas are 40s behind, with 1.2GB waiting.

    Your settings are safe, so keep them.

    Recommended settings
      Batch size  16,000 rows
      Sleep       50ms before each batch
      Pause       while any replica is more than 45s behind

    They went well on 2 of 2 nights. At worst:
      Finish      03:41:28, for a deadline of 05:15
      Lag         40s, for a limit of 5m
      Log         1.2GB, in a space of 12.0GB

    Checkpoints, in rows finished since 23:00
     Time  Elapsed       Expected  Slowest night  Abandon below
    03:00       4h    840,800,000    840,800,000    481,600,000
    05:00       6h  1,000,000,000  1,000,000,000    942,400,000
    05:15    6h15m  1,000,000,000  1,000,000,000  1,000,000,000

    Abandon the job at 05:15, 6h15m in, if it hasn't finished.
    That leaves 45m to roll back before the window closes at 06:00.

    Each batch size at its best: counts of nights, and then the worst figures
     Batch  Sleep  Pause  Good  Late  Behind  Disk full    Finish    Lag    Log
    10,000    0ms     2m     2     0       0          0  03:25:02  2m15s  4.3GB
    20,000    0ms     2m     2     0       0          0  03:22:28  2m12s  4.2GB

    """

  expect run(night(), args) == CommandResult { stdout }
}

test "if they'd be late, I see their figures and then the usual answer" with scenarios {
  args = "--nights 2 --every 2h --at 01:00 --done 380000000 --lag 2m --waiting 3.7GB"
    + " --batch 16000 --sleep 300ms --pause 45s"
  stdout = """
    Rehearsed 98 plans on 2 nights, from seed 1.
    From 01:00, 2h in, with 380,000,000 rows finished and 620,000,000 left.
    Replicas are 2m behind, with 3.7GB waiting.

    Your settings aren't safe:
     Batch  Sleep  Pause  Good  Late  Behind  Disk full  Finish  Lag    Log
    16,000  300ms    45s     0     2       0          0    late   2m  3.7GB

    Recommended settings
      Batch size  20,000 rows
      Sleep       none
      Pause       while any replica is more than 2m behind

    They went well on 2 of 2 nights. At worst:
      Finish      03:22:28, for a deadline of 05:15
      Lag         2m12s, for a limit of 5m
      Log         4.2GB, in a space of 12.0GB

    Checkpoints, in rows finished since 23:00
     Time  Elapsed       Expected  Slowest night  Abandon below
    03:00       4h    902,800,000    902,800,000    415,840,000
    05:00       6h  1,000,000,000  1,000,000,000    934,960,000
    05:15    6h15m  1,000,000,000  1,000,000,000  1,000,000,000

    Abandon the job at 05:15, 6h15m in, if it hasn't finished.
    That leaves 45m to roll back before the window closes at 06:00.

    Each batch size at its best: counts of nights, and then the worst figures
     Batch  Sleep  Pause  Good  Late  Behind  Disk full    Finish    Lag    Log
    10,000    0ms     1m     2     0       0          0  03:27:04     2m  3.7GB
    20,000    0ms     2m     2     0       0          0  03:22:28  2m12s  4.2GB

    """

  expect run(night(), args) == CommandResult { stdout }
}

test "they can be tried before the night, with a pause above the lag limit" with scenarios {
  args = "--nights 2 --every 3h --batch 20000 --sleep 0ms --pause 10m"
  stdout = """
    Rehearsed 98 plans on 2 nights, from seed 1.

    Your settings aren't safe:
     Batch  Sleep  Pause  Good  Late  Behind  Disk full    Finish     Lag     Log
    20,000    0ms    10m     0     0       2          2  03:11:25  13m46s  26.4GB

    Recommended settings
      Batch size  20,000 rows
      Sleep       none
      Pause       while any replica is more than 2m behind

    They went well on 2 of 2 nights. At worst:
      Finish      03:16:01, for a deadline of 05:15
      Lag         2m46s, for a limit of 5m
      Log         5.3GB, in a space of 12.0GB

    Checkpoints, in rows finished since 23:00
     Time  Elapsed       Expected  Slowest night  Abandon below
    02:00       3h    667,040,000    667,040,000    149,120,000
    05:00       6h  1,000,000,000  1,000,000,000    928,000,000
    05:15    6h15m  1,000,000,000  1,000,000,000  1,000,000,000

    Abandon the job at 05:15, 6h15m in, if it hasn't finished.
    That leaves 45m to roll back before the window closes at 06:00.

    Each batch size at its best: counts of nights, and then the worst figures
     Batch  Sleep  Pause  Good  Late  Behind  Disk full    Finish    Lag    Log
    10,000   10ms     2m     2     0       0          0  03:21:48  2m40s  5.1GB
    20,000    0ms     2m     2     0       0          0  03:16:01  2m46s  5.3GB

    """

  expect run(night(), args) == CommandResult { stdout }
}

test "my settings are kept even if no listed plan is safe" with scenarios {
  // Only a batch every second both finishes and leaves room on this disk, and no listed sleep is
  // that long.
  file = File { ..steady(), table_rows: 600, log_space: "111" }
  usual = run(file, "--nights 2")
  ran = run(file, "--nights 2 --batch 10 --sleep 500ms --pause 24h")
  expect usual.exit_code == 1 and ran.exit_code == 0 and ran.stdout.contains("so keep them.")
  expect ran.stdout.lines()[0] == usual.stdout.lines()[0]
  expect ran.stdout.lines().last_items(3) == usual.stdout.lines().last_items(3)
}

test "settings of my own are refused if one is out of range, or missing" with scenarios {
  expect_refusals(night(), "--batch", [
    "--batch 9999 --sleep 0ms --pause 1s",
    "--batch 20001 --sleep 0ms --pause 1s",
    "--sleep 0ms --pause 1s",
  ])
  expect_refusals(night(), "--sleep", [
    "--batch 10000 --sleep 1.5ms --pause 1s",
    "--batch 10000 --sleep=-1ms --pause 1s",
    "--batch 10000 --sleep 24h1ms --pause 1s",
    "--batch 10000 --pause 1s",
  ])
  expect_refusals(night(), "--pause", [
    "--batch 10000 --sleep 0ms --pause 0s",
    "--batch 10000 --sleep 0ms --pause 1500ms",
    "--batch 10000 --sleep 0ms --pause 24h1s",
    "--batch 10000 --sleep 0ms",
  ])
}

test "a batch that's one row larger than any that I measured is refused" with scenarios {
  file = quiet([(10_000, "1s", "2MB"), (20_000, "2s", "4MB")])
  expect_refusals(file, "--batch", ["--batch 20001 --sleep 0ms --pause 5s"])
}
