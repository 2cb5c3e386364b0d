// The marked replicas' own backlog, which --marked-waiting gives.
import server/scenarios { CommandResult }
import ../main { expect_refusals, run }
import ../units { bytes_text }
import ./files { File, Replica, billion, marked, quiet, replica, steady, traffic }

fn with_slow_reporting() -> File {
  File {
    ..billion("500GB", [replica("60MB"), replica("45MB"), marked("10MB")]),
    traffic: traffic([("03:00", "9MB"), ("03:45", "3MB")]),
  }
}

test "a marked replica's backlog doesn't abandon a job that's on schedule" with scenarios {
  file = with_slow_reporting()
  args = "--nights 2 --every 1h --at 03:00 --done 920000000 --lag 5s --waiting 100MB"
    + " --marked-waiting 315GB"
  stdout = """
    Rehearsed 70 plans on 2 nights, from seed 1.
    From 03:00, 4h in, with 920,000,000 rows finished and 80,000,000 left.
    Unmarked replicas are 5s behind, with 100.0MB waiting.
    Lag is ignored on replica 3, with 315.0GB waiting.

    Recommended settings
      Batch size  10,000 rows
      Sleep       482ms before each batch
      Pause       while any other replica is more than 1s behind

    They went well on 2 of 2 nights. At worst:
      Finish      04:20:59, for a deadline of 05:15
      Lag         5s, for a limit of 5m
      Log         330.5GB, in a space of 500.0GB

    Checkpoints, in rows finished since 23:00
     Time  Elapsed       Expected  Slowest night  Abandon below
    04:00       5h    979,250,000    979,250,000    925,860,000
    05:00       6h  1,000,000,000  1,000,000,000    985,170,000
    05:15    6h15m  1,000,000,000  1,000,000,000  1,000,000,000

    Abandon the job at 05:15, 6h15m in, if it hasn't finished.
    That leaves 45m to roll back before the window closes at 06:00.

    Each batch size at its best: counts of nights, and then the worst figures
     Batch  Sleep  Pause  Good  Late  Behind  Disk full    Finish  Lag      Log
    10,000  482ms     1s     2     0       0          0  04:20:59   5s  330.5GB

    """

  expect run(file, args) == CommandResult { stdout }
}

test "a marked replica's backlog can fill the disk while the others are caught up" with scenarios {
  file = with_slow_reporting()
  args = "--nights 2 --at 03:00 --done 920000000 --marked-waiting 499GB"
  stdout = """
    Rehearsed 70 plans on 2 nights, from seed 1.
    From 03:00, 4h in, with 920,000,000 rows finished and 80,000,000 left.
    Unmarked replicas are caught up.
    Lag is ignored on replica 3, with 499.0GB waiting.

    No plan is recommended. Each one filled the log disk on some night, or finished in time
    with no replica too far behind on fewer than 99% of nights.

    Abandon the job at 05:15, 6h15m in, if it hasn't finished.
    That leaves 45m to roll back before the window closes at 06:00.

    Each batch size at its best: counts of nights, and then the worst figures
     Batch  Sleep  Pause  Good  Late  Behind  Disk full    Finish  Lag      Log
    10,000  836ms     1s     2     0       0          2  05:08:08   0s  507.8GB

    """

  expect run(file, args) == CommandResult { exit_code: 1, stdout }
}

test "a marked replica may have less waiting than the others, in the last second" with scenarios {
  file = File {
    ..quiet([(10_000, "1s", "2MB"), (20_000, "2s", "4MB")]),
    replicas: [replica("40MB"), marked("1MB")],
  }

  args = "--nights 2 --at 01:07:59 --done 599999 --lag 1s --waiting 30MB --marked-waiting 5MB"
  stdout = """
    Rehearsed 6 plans on 2 nights, from seed 1.
    From 01:07:59, 7m59s in, with 599,999 rows finished and 1 left.
    Unmarked replicas are 1s behind, with 30.0MB waiting.
    Lag is ignored on replica 2, with 5.0MB waiting.

    Recommended settings
      Batch size  10,000 rows
      Sleep       none
      Pause       while any other replica is more than 1s behind

    They went well on 2 of 2 nights. At worst:
      Finish      01:08, for a deadline of 01:08
      Lag         1s, for a limit of 15s
      Log         32.0MB, in a space of 1.0GB

    Checkpoints, in rows finished since 01:00
     Time  Elapsed  Expected  Slowest night  Abandon below
    01:08       8m   600,000        600,000        600,000

    Abandon the job at 01:08, 8m in, if it hasn't finished.
    That leaves 2m to roll back before the window closes at 01:10.

    Each batch size at its best: counts of nights, and then the worst figures
     Batch  Sleep  Pause  Good  Late  Behind  Disk full  Finish  Lag     Log
    10,000    0ms     1s     2     0       0          0   01:08   1s  32.0MB
    20,000    0ms     1s     0     2       0          0    late   1s  30.0MB

    """

  expect run(file, args) == CommandResult { stdout }
}

type FewBytes = Int where 0 <= it <= 700

test "each replica starts with its own backlog, and the disk with the largest" (
  waiting: FewBytes,
  marked_waiting: FewBytes,
) with scenarios {
  // Both replicas gain on the 210 bytes that each second writes, so the first has the most log.
  // The disk is too small for any settings, so that mine are shown.
  reporting = Replica { ..marked("9kB"), slowdowns: none }
  alone = File { ..steady(), log_space: "1", replicas: [replica("220")] }
  both = File { ..alone, replicas: [reporting, alone.replicas[0]] }
  backlog = if waiting == 0 { "" } else { " --lag 1s --waiting {waiting}" }
  args = "--nights 1 --at 23:59:30 --done 500 --batch 10 --sleep 0ms --pause 1s{backlog}"
  usual = run(alone, args).stdout
  ran = run(both, "{args} --marked-waiting {marked_waiting}")
  expect ran.exit_code == 1

  figures = ran.stdout.lines()[7].words().list()
  expect figures[..9] == usual.lines()[6].words().list()[..9]
  expect figures[9] == bytes_text(max(waiting, marked_waiting) + 210)
}

test "a marked backlog is refused if it's out of range, or lacks --at or a mark" with scenarios {
  now = "--at 03:00 --done 920000000"
  expect_refusals(billion("200GB", [replica("32MB")]), "--marked-waiting", [
    "{now} --marked-waiting 1GB",
    "{now} --marked-waiting 0B",
  ])
  expect_refusals(with_slow_reporting(), "--marked-waiting", [
    "--marked-waiting 1GB",
    "--lag 5s --waiting 1MB --marked-waiting 1GB",
    "{now} --marked-waiting 1000000000000001",
    "{now} --marked-waiting=-1B",
    "{now} --marked-waiting 80Mb",
  ])
}
