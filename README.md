# Backfill Window Planner

`backfill` rehearses a large database rewrite under many batch sizes and throttles, on hundreds of
nights with random slowdowns. It recommends settings that finish in the maintenance window without
leaving replicas too far behind, and prints checkpoints that say when to abandon the job.

    stet build -o tmp/backfill
    tmp/backfill examples/billion.json

That finds the best of 245 plans for a billion rows, on 500 nights, in about 0.03s on four cores
with AVX-512. Here is part of what it prints:

    Recommended settings
      Batch size  20,000 rows
      Sleep       3ms before each batch
      Pause       while any replica is more than 30s behind

    They went well on 500 of 500 nights. At worst:
      Finish      04:00:26, for a deadline of 05:15
      Lag         3m23s, for a limit of 5m
      Log         2.4GB, in a space of 12.0GB

    Checkpoints, in rows finished since 23:00
     Time  Elapsed       Expected  Slowest night  Abandon below
    01:00       2h    378,880,000    337,780,000              -
    03:00       4h    862,300,000    801,640,000    461,400,000
    05:15    6h15m  1,000,000,000  1,000,000,000  1,000,000,000

    Abandon the job at 05:15, 6h15m in, if it hasn't finished.
    That leaves 45m to roll back before the window closes at 06:00.

The settings are for a job that repeats three steps: pause if need be, sleep, and rewrite a batch.
With fewer rows than "Slowest night", the real night is worse than any that was rehearsed. With
fewer than "Abandon below", no rehearsed night's pace from then on would meet the deadline.

| Option | Default | Meaning |
|-|-|-|
| `--nights N` | 500 | Nights to rehearse, at most 1,000,000. Time and memory grow in step with it. |
| `--confidence N` | 99 | The percentage of nights that must go well |
| `--every TIME` | 30m | The time between checkpoints. Each takes 4 bytes for every night. |
| `--seed N` | 1 | Chooses the slowdowns. The same seed gives the same report. |

It exits with 0 if it recommends a plan, 1 if none that it tried is safe, 2 for bad input and 3 if
output was lost. A panic exits with 101, and running out of memory with 102.

## The scenario
Copy [examples/billion.json](examples/billion.json), and name your file, or `-` for standard input.

| Field | Meaning |
|-|-|
| `table_rows` | The rows to rewrite |
| `window` | When it `opens`, its `length`, and the time to keep free for a `rollback` |
| `batches` | For each size that you measured under normal traffic: its `rows`, `time` and `log` |
| `traffic` | The `log_per_second` of normal traffic, `from` a time of day until the next entry's |
| `log_space` | The room for log that the slowest replica has yet to apply |
| `max_lag` | How old the oldest change that a replica lacks may be |
| `replicas` | The log that each one `applies_per_second`, and optionally its `slowdowns` |
| `primary_slowdowns` | Optional. Like `slowdowns`, it has the average `gap` between them, the `longest` one, and the `speed_percent` that's left. Both default to 1h, 2m and 50. |

Times are at most 24h, and whole seconds, except that a batch's may be as short as 1ms. MB is a
power of 1,000 and MiB a power of 1,024. Sizes are in bytes, so one that ends in a small b, such as
80Mb, is refused. So that totals fit in 64 bits, a table has at most 10^18 rows, a batch at most a
billion, and a batch or a second at most 100GB of log.

## How it chooses
It tries the measured batch sizes and the round ones between them, whose costs it interpolates. Each
gets up to ten sleeps, which spread the job over up to 95% of the time before the deadline, and
pause thresholds from 1s up to the lag limit itself. Settings between those aren't tried.

A night *goes well* if the job finishes by the deadline and no replica passes the lag limit. A plan
is *safe* if it never fills the log disk and enough nights go well. Of the safe plans, it takes the
one with the most good nights, and then the most room under its tightest limit of time, lag or log.

Every night is watched until the window closes, or the lag limit has passed since the deadline if
that's later. If the replicas haven't all caught up at some moment since the job stopped, the night
is watched on until they have, but not beyond 24 hours after the window opened. Lag and log in that
time count like any other, even where the morning's traffic caused them.

## How it's fast
[examples/hourly.json](examples/hourly.json) has 371 plans and five replicas. With `--nights 5000
--every 15m` it takes 0.10s to 0.16s and 6MB on those four cores, or twice as long with only AVX2.

- **Most plans are out after a few nights.** More nights can only make a plan's rank worse, so only
  the one that leads its batch size is given more (src/search.stet). The nights that look hardest
  go first (src/hardness.stet). Every plan in the report has been through every night.
- **One vector holds 16 nights.** Log is counted in 32 bits while the backlog fits, and otherwise
  in 64 (src/lanes.stet, src/kernel.stet).
- **A night ends early** once normal traffic can't change its outcome (src/coasting.stet).
- **The rest of the day is drawn only if it's needed.** Nights whose backlog outlasts their
  slowdowns are drawn further, and run again (src/nights.stet, src/groups.stet).

None of this changes the report. It gains least when many plans fail on about as many nights, or a
replica falls hours behind. A backlog that never clears means a whole day for every night, which
takes seconds, or longer if slowdowns come every few seconds.

## What's proved and what's tested
[src/model.stet](src/model.stet) says in formulas what a night means: the rows, the log and the lag
at each second. "On a night" below means by those formulas, for as long as the night is watched.
The main claims are on `decide` in [src/planner.stet](src/planner.stet), and the reasoning is in
src/proofs/.

Proved of the command itself, for every scenario and every option:
- The recommended plan fills the log disk on none of the nights, and goes well on as many as you
  asked for. The disk has room in every second of the window, and in every later one until the
  backlog has cleared or the 24 hours are up.
- Its batch size is one that you measured, with your costs, or lies between two of yours and is
  given no less time and log than the line between them.
- If any of the plans that it lists is safe, one is recommended, and no safe plan goes well more
  often. The list has every measured batch size with no sleep, at a threshold within a factor of
  three of any that you could choose. So you get a plan if a measured size is safe when it's run
  flat out, pausing only beyond the lag limit.
- Each of the seed's nights counts once, whatever order they're rehearsed in.
- The counts and the worst finish, lag and log that go into the report are those of the plan that
  they're given for, over all of the nights. No plan fills the disk less often than its batch size's
  line in the table, or as often with more good nights.
- "Expected" and "Slowest night" are the median and the least of the nights' rows.
- "Abandon below" stops no night that went on to finish, and stops every job that no night's pace
  could finish.
- Checkpoints come as often as you asked. The last leaves exactly the rollback time, none is later,
  and it abandons any job that hasn't finished.
- What's printed is the report of those findings. The exit code says whether it recommends a plan,
  and is 3 only if the report was lost. A scenario that can't be read exits with 2.

Proved of a rehearsal:
- The SIMD lanes and the plain run (src/plain.stet) give the same rows finished, rows remaining,
  finish, lag and log, which are the model's. That covers the 32-bit sums, the skipped tests, the
  peaks that are known from other nights, ending a night early, and drawing it in stages.
- Both watch each night for just as long as "How it chooses" says, whatever other nights need.
- Rows finished plus rows remaining equal the table's size.
- No row is rewritten after the deadline, and the job writes no log then.
- The peak of log is the most that was ever written and not yet applied by the slowest replica. A
  night is too far behind just when a replica lacked log that was older than the limit.

The proofs are about runs that reach their report. They don't rule out a panic or running out of
memory, and they take the compiler and the processor on trust.

Checked on every run that recommends a plan: it's run again on the 16 nights that look hardest, by
the lanes and by the plain run, and the command stops without a report if they differ. That's a
check on the build and the machine, since the proofs cover every night.

Only tested:
- That there is a report, even with numbers at the ends of their ranges.
- That the model is a fair account of a night. The plain run is compared with nights that were
  worked out by hand, and with a job that's acted out a batch at a time on a steady primary.
- Which plan wins among those that went well as often. The command's search is compared with one
  that rehearses every plan on every night.
- Reading the file, choosing the sleeps and in-between sizes to list, and drawing the slowdowns from
  the seed, in the window and after it.
- The report's wording: that each figure has the right label, and is rounded as it should be.

A rehearsal is only as good as its measurements. [NOTES.md](NOTES.md) says what it assumes.
