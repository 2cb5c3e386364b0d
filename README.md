# Backfill Window Planner

`backfill` rehearses a large database rewrite under many batch sizes and throttles, on hundreds of
nights with random slowdowns. It recommends settings that finish in the maintenance window without
leaving replicas too far behind, and prints checkpoints that say when to abandon the job.

    stet build -o tmp/backfill
    tmp/backfill examples/billion.json

That finds the best of 245 plans for a billion rows, on 500 nights, in about 0.03s on four cores
with AVX-512. Here is part of what it prints:

    Recommended settings
      Batch size  20,000 rows
      Sleep       3ms before each batch
      Pause       while any replica is more than 30s behind

    They went well on 500 of 500 nights. At worst:
      Finish      04:00:26, for a deadline of 05:15
      Lag         3m23s, for a limit of 5m
      Log         2.4GB, in a space of 12.0GB

    Checkpoints, in rows finished since 23:00
     Time  Elapsed       Expected  Slowest night  Abandon below
    01:00       2h    378,880,000    337,780,000              -
    03:00       4h    862,300,000    801,640,000    461,400,000
    05:15    6h15m  1,000,000,000  1,000,000,000  1,000,000,000

    Abandon the job at 05:15, 6h15m in, if it hasn't finished.
    That leaves 45m to roll back before the window closes at 06:00.

The settings are for a job that repeats three steps: pause if need be, sleep, and rewrite a batch.
With fewer rows than "Slowest night", the real night is worse than any that was rehearsed. With
fewer than "Abandon below", no rehearsed night's pace from then on would meet the deadline.

| Option | Default | Meaning |
|-|-|-|
| `--nights N` | 500 | Nights to rehearse. Time and memory grow in step with it. |
| `--confidence N` | 99 | The percentage of nights that must go well |
| `--every TIME` | 30m | The time between checkpoints |
| `--seed N` | 1 | Chooses the slowdowns. The same seed gives the same report. |

It exits with 0 if it recommends a plan, 1 if none is safe, 2 for bad input and 3 if output was lost.

## The scenario
Copy [examples/billion.json](examples/billion.json), and name your file, or `-` for standard input.

| Field | Meaning |
|-|-|
| `table_rows` | The rows to rewrite |
| `window` | When it `opens`, its `length`, and the time to keep free for a `rollback` |
| `batches` | For each size that you measured under normal traffic: its `rows`, `time` and `log` |
| `traffic` | The `log_per_second` of normal traffic, `from` a time of day until the next entry's |
| `log_space` | The room for log that the slowest replica has yet to apply |
| `max_lag` | How old the oldest change that a replica lacks may be |
| `replicas` | The log that each one `applies_per_second`, and optionally its `slowdowns` |
| `primary_slowdowns` | Optional. Like `slowdowns`, it has the average `gap` between them, the `longest` one, and the `speed_percent` that's left. Both default to 1h, 2m and 50. |

Times are at most 24h, and whole seconds, except that a batch's may be as short as 1ms. MB is a
power of 1,000 and MiB a power of 1,024. So that totals fit in 64 bits, a table has at most 10^18
rows, a batch at most a billion, and a batch or a second at most 100GB of log.

## How it chooses
It tries the measured batch sizes and the round ones between them, whose costs it interpolates. Each
gets up to ten sleeps, which spread the job over up to 95% of the time before the deadline, and pause
thresholds from 1s to 1h that are within the lag limit.

A night *goes well* if the job finishes by the deadline and no replica passes the lag limit. A plan
is *safe* if it never fills the log disk and enough nights go well. Of the safe plans, it takes the
one with the most good nights, and then the most room under its tightest limit of time, lag or log.

## How it's fast
[examples/hourly.json](examples/hourly.json) has 371 plans and five replicas. With `--nights 5000
--every 15m` it takes 0.10s to 0.16s and 6MB on those four cores, or twice as long with only AVX2.

- **Most plans are out after a few nights.** More nights can only make a plan's rank worse, so only
  the one that leads its batch size is given more (src/search.stet). The nights that look hardest
  go first (src/hardness.stet). Every plan in the report has been through every night.
- **One vector holds 16 nights.** Log is counted in 32 bits while the backlog fits, and otherwise
  in 64 (src/lanes.stet, src/kernel.stet).
- **A night ends early** once normal traffic can't change its outcome (src/coasting.stet).

None of this changes the report. It gains least when many plans fail on about as many nights, or a
replica falls hours behind.

## What's proved and what's tested
Proved:
- Rows finished plus rows remaining equal the table's size on every night, both in the SIMD lanes
  and in the plain run.
- The chosen plan is safe by its own counts of nights, and so no full disk was counted against it.
  If the best plan of any batch size is safe, one is chosen.
- A plain search, which rehearses every plan on every night, chooses a plan that's safe by the
  lanes' results for all of those nights, if there is one. The command doesn't run that search.
- The deadline plus the rollback time is the window's length. The last checkpoint is that deadline,
  and none is later.
- Given each night's progress, "Abandon below" stops no night that went on to finish, and stops
  every job that no night's pace could finish. Collecting that progress is only tested.

Checked on every run: the recommended plan is run again by the plain run on the 16 nights that look
hardest, and the command stops without a report if its results differ from the lanes'.

Only tested:
- That the command's search finds what the plain search does. That includes adding up a plan's
  counts over every night, and never dropping a plan that would have won.
- That the lanes (src/lanes.stet) match the plain run (src/plain.stet) on other plans and nights.
- That the plain run gets time, lag and log right, and does no work after the deadline. It's
  compared with nights that were worked out by hand.
- Reading the file, listing the plans, drawing the slowdowns, ranking the safe plans and printing.

A rehearsal is only as good as its measurements. [NOTES.md](NOTES.md) says what it assumes.
