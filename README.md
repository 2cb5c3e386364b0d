# Backfill Window Planner

`backfill` is for a database administrator who has to rewrite a huge table, in batches, during one
night's maintenance window. A job that goes too slowly won't finish. One that goes too fast writes
log more quickly than the replicas can apply it, so they fall behind and the log disk may fill.

You describe the job and your servers in a file. The command rehearses many batch sizes and
throttles on hundreds of simulated nights, with random slowdowns. It recommends settings that are
safe, and prints checkpoints that say how far along the job should be and when to abandon it. It
never connects to your database. Read [Limits](#limits) before you rely on it.

## Planning a night
From the top of this project, build the command and plan the example's billion rows:

    stet build -o tmp/backfill
    tmp/backfill examples/billion.json --every 2h

This is the whole report:

    Rehearsed 245 plans on 500 nights, from seed 1.

    Recommended settings
      Batch size  20,000 rows
      Sleep       3ms before each batch
      Pause       while any replica is more than 30s behind

    They went well on 500 of 500 nights. At worst:
      Finish      04:00:26, for a deadline of 05:15
      Lag         3m23s, for a limit of 5m
      Log         2.4GB, in a space of 12.0GB

    Checkpoints, in rows finished since 23:00
     Time  Elapsed       Expected  Slowest night  Abandon below
    01:00       2h    378,880,000    337,780,000              -
    03:00       4h    862,300,000    801,640,000    461,400,000
    05:00       6h  1,000,000,000  1,000,000,000    933,240,000
    05:15    6h15m  1,000,000,000  1,000,000,000  1,000,000,000

    Abandon the job at 05:15, 6h15m in, if it hasn't finished.
    That leaves 45m to roll back before the window closes at 06:00.

    Each batch size at its best: counts of nights, and then the worst figures
      Batch  Sleep  Pause  Good  Late  Behind  Disk full    Finish    Lag    Log
      1,000    0ms     5m     0   500       2          0      late  5m30s  8.2GB
      2,000    0ms     2m   432    65       3          0      late  5m58s  4.8GB
      5,000    0ms    30s   500     0       0          0  04:12:41   3m3s  2.2GB
     10,000    0ms    30s   500     0       0          0  04:00:53  3m13s  2.3GB
     20,000    3ms    30s   500     0       0          0  04:00:26  3m23s  2.4GB
     50,000    0ms    30s   500     0       0          0  04:01:51  3m18s  2.4GB
    100,000    0ms    30s   500     0       0          0  04:03:32   3m5s  2.2GB

The settings are for a job that repeats three steps: pause if need be, sleep, and rewrite a batch.
At each checkpoint, compare the rows that your job has finished. With fewer than "Slowest night",
the real night is worse than any that was rehearsed. With fewer than "Abandon below", no rehearsed
night's pace from then on would meet the deadline.

The last table shows what stands in each batch size's way. It counts the nights that went well,
were late, left a replica too far behind or filled the disk.

The command exits with 0 if it recommends a plan, 1 if none that it tried is safe, 2 for bad input
and 3 if its output was lost. A panic exits with 101, and running out of memory with 102.

## The scenario file
Copy [examples/billion.json](examples/billion.json) and put in your own measurements. Give the
command your file's name, or `-` for standard input.

| Field | Meaning |
|-|-|
| `table_rows` | The rows to rewrite |
| `window` | When it `opens`, its `length`, and the time to keep free for a `rollback` |
| `batches` | For each size that you measured under normal traffic: its `rows`, `time` and `log` |
| `traffic` | The `log_per_second` of normal traffic, `from` a time of day until the next entry's |
| `log_space` | The room for log that the slowest replica has yet to apply |
| `max_lag` | How old the oldest change that a replica lacks may be. That age is its *lag*. |
| `replicas` | The log that each one `applies_per_second`, and optionally its `slowdowns` and `ignore_lag` |
| `primary_slowdowns` | Optional. Like a replica's `slowdowns`, it has the average `gap` between them, the `longest` one, and the `speed_percent` that's left. Both default to 1h, 2m and 50. |

Times are whole seconds, except that a batch's may be as short as 1ms. MB is a power of 1,000 and
MiB a power of 1,024. Sizes are in bytes, so one that ends in a small b, such as 80Mb, is refused.

### Marked replicas
If a replica's lag doesn't matter, as with one that's only used for reports, *mark* it with
`"ignore_lag": true`. At least one replica must stay unmarked.

The job doesn't pause for a marked replica, with your own settings or any others. `max_lag` doesn't
apply to it, and its lag is in no "Lag" figure or "Behind" count. The report names the marked
replicas, numbered from 1. **A marked replica's log still takes up `log_space`,** and the night is
watched until it has caught up too. With no pause to protect it, it may need far more room: mark the
example's third replica, and none of the plans that are tried is safe within its 12GB.

## Options
| Option | Default | Meaning |
|-|-|-|
| `--nights N` | 500 | Nights to rehearse, at most 1,000,000. Time and memory grow in step with it. |
| `--confidence N` | 99 | The percentage of nights that must go well |
| `--every TIME` | 30m | The time between checkpoints. Each takes 4 bytes for every night. |
| `--seed N` | 1 | Chooses the slowdowns. The same seed gives the same report. |
| `--at HH:MM --done N` | | The time now, before the deadline, and the rows that are finished |
| `--lag TIME --waiting SIZE` | caught up | With `--at`, the worst unmarked replica's lag, and the log that it has yet to apply |
| `--marked-waiting SIZE` | as `--waiting` | With `--at` and a marked replica, the log that every marked one has yet to apply, from 0B to 1000TB |
| `--batch N --sleep TIME --pause TIME` | | Your own settings, with or without `--at` |

Options that share a row come together or not at all. A lag or a pause is whole seconds from 1s
to 24h, and a sleep is whole milliseconds up to 24h. `--waiting` is from 1B to 100GB for each
second of lag, and the batch is within the sizes that you measured.

## Asking again during the night
If the night isn't going as planned, say where the job stands and ask again. **Correct the file
first.** Here the example's third replica turns out to manage only 24MB a second:

    sed 's/"32MB"/"24MB"/' examples/billion.json > tmp/tonight.json
    tmp/backfill tmp/tonight.json --at 01:00 --done 380000000 --lag 40s --waiting 1.2GB \
      --batch 20000 --sleep 3ms --pause 30s

The report begins like this, and goes on with the checkpoints and the last table:

    Rehearsed 273 plans on 500 nights, from seed 1.
    From 01:00, 2h in, with 380,000,000 rows finished and 620,000,000 left.
    Replicas are 40s behind, with 1.2GB waiting.

    Your settings are safe, so keep them.

    Recommended settings
      Batch size  20,000 rows
      Sleep       3ms before each batch
      Pause       while any replica is more than 30s behind

    They went well on 500 of 500 nights. At worst:
      Finish      04:55:02, for a deadline of 05:15
      Lag         3m33s, for a limit of 5m
      Log         1.9GB, in a space of 12.0GB

The rest of the night is planned like a window that opens at `--at`, with the same deadline.
Checkpoints still count from the real opening. Give the replicas' figures like this:
- **`--lag` and `--waiting` are those of the unmarked replica that's furthest behind.** Every
  unmarked one starts there. Leave both out if they've all caught up.
- **`--marked-waiting` is the most that a replica marked `ignore_lag` has yet to apply.** Every
  marked one starts with that, which may be more or less than `--waiting`. If you leave it out, they
  start with `--waiting`.

The disk starts with the larger of the two amounts. So with a reporting replica that's far behind,
you might give `--lag 5s --waiting 100MB --marked-waiting 315GB`.

Your settings are kept if they're safe, even if another plan is better. If they aren't, you see
their figures and then the usual answer. With `--at` and nothing to recommend, the command exits
with 1 and says the first of these that applies. Whatever it says, the report shows your deadline.
- It says "Abandon the job now" if no plan finished on any night, yours included, whatever its lag
  or log.
- It says "Pause the job" if the lag that you gave is already over your limit, and a plan whose
  pause is at most that limit finished on some night. That plan may be yours.
- Otherwise it says "No plan is recommended".

## How it chooses
It tries the measured batch sizes and the round ones between them, whose costs it interpolates. Each
gets up to ten sleeps, which spread the job over up to 95% of the time before the deadline, and
pause thresholds from 1s up to the lag limit itself.

A night *goes well* if the job finishes by the deadline and no unmarked replica passes the lag
limit. A plan is *safe* if it never fills the log disk and enough nights go well. Of the safe plans,
it takes the one with the most good nights, and then the most room under its tightest limit of time,
lag or log.

Every night is watched until the window closes, or the lag limit has passed since the deadline if
that's later. If the replicas haven't all caught up at some moment since the job stopped, the night
is watched on until they have, but not beyond 24 hours after the window opened, even with `--at`.
Log counts for the whole watch, even where the morning's traffic caused it. Lag counts only for as
long as the night would be watched if the marked replicas weren't there.

A plan can be recommended though its backlog hadn't cleared by the end of the watch. Its "Log" may
then still be growing, so the report warns you before the checkpoints, and counts such nights.

## Limits
A rehearsal is only as good as its measurements. [NOTES.md](NOTES.md) has the finer rules that it
follows.
- **The file's speeds are believed,** however far behind you say the job is.
- **Waiting log is taken as written evenly** over the lag. After a pause most of it is old, so the
  real lag can rise well above the figure shown.
- **Only the plans in "How it chooses" are tried.** Settings between them may be safe when none of
  them is.
- **"Abandon below" goes by the recommended settings.** Others might still finish, so ask again with
  `--at` before you abandon the job early.
- **A short last batch is charged in full,** with the time and the log of a whole one. That can
  bring "Abandon the job now" in the last minutes.
- **A backlog is followed for up to 24 hours** from the window's opening. One that's still growing
  then can fill the disk later, as the report warns.
- **A higher `max_lag` can lengthen the watch.** That can change a seed's slowdowns, or take in a
  daytime rush that rules out every plan. Adding or removing a replica, even a marked one, can
  change the slowdowns too.
- **The rollback isn't rehearsed.** It takes the time that you state, however many rows were
  finished, and its own log isn't counted.
- **Clock times are wrong on a night when the clocks change.** "Elapsed" is still right.
- **Numbers have upper limits,** so that totals fit in 64 bits. A time is at most 24h, a table has
  at most 10^18 rows, a batch at most a billion, and a batch or a second at most 100GB of log.
- **Some answers take seconds.** It's slowest when many plans fail on about as many nights, or a
  replica falls hours behind. A backlog that never clears means rehearsing a whole day for every
  night, which takes longer still if slowdowns come every few seconds.

## What's proved and what's tested
The compiler proves the claims below for every scenario and option, within the limits above. They're
about the rehearsed nights, as the formulas in [src/model.stet](src/model.stet) describe them. The
main ones are in [src/promises.stet](src/promises.stet), and the reasoning is in src/proofs/. A
*tried* plan is one of those in "How it chooses".

These are proved of the advice:
- The recommended plan, which may be your own, goes well on as many nights as you asked for.
- It fills the log disk on no night, either in the window or while its backlog clears afterwards.
  Log that was already waiting counts.
- It comes with the warning just when its backlog never cleared on some night, and with their count.
- Nothing is recommended if the disk is already full, or the lag is already over your limit.
- Your own settings are recommended if they're safe. Otherwise, if any tried plan is safe, you get
  one, and no safe plan that was tried goes well more often.
- Every batch size that you measured is tried flat out: with no sleep, and pausing only beyond the
  lag limit.
- The recommended batch size is one that you measured, with your costs, or lies between two of yours
  and is given no less time and log than the straight line between them.
- With `--at`, the advice is to abandon the job now just when no tried plan, nor yours, finished on
  any night. It's to pause just when none is safe, the lag is already over the limit, and one whose
  pause is at most the limit finished on some night.
- Asking again moves neither the deadline nor the end of the 24 hours.
- Once the options are read, it exits with 0 if it recommends a plan and 1 if it doesn't. It exits
  with 2 if it refuses the scenario or an option, and with 3 only if the report was lost.

These are proved of the figures:
- A plan's counts, and its worst finish, lag and log, cover all of the nights, each counted once.
- The last table has each batch size's best tried plan: the one that fills the disk least often, and
  then has the most good nights.
- "Expected" and "Slowest night" are the median and the least of the nights' rows.
- "Abandon below" stops no night that went on to finish, and stops every job that no night's pace
  could finish. That's the pace of the recommended settings.
- Checkpoints come as often as you asked, counting from the real opening. The last leaves exactly
  the rollback time, none is later, and it abandons any job that hasn't finished.

These are proved of each night:
- The fast rehearsal, in SIMD lanes, gives the same rows, finish, lag and log as a plain run of one
  night at a time (src/plain.stet). Both give the model's answers.
- It's watched for at least as long as "How it chooses" says, whatever other nights need.
- Rows finished plus rows remaining equal the table's size, also with `--done`.
- No row is rewritten after the deadline, and the job writes no log then.
- "Log" is the most that was ever written and not yet applied by the slowest replica, marked or not.
- The job pauses just when an unmarked replica lacks log that's older than the plan's threshold.
- "Lag" is the age of the oldest log that an unmarked replica lacked, while the night would have
  been watched without the marked ones. A night is too far behind just when that's over your limit.
- Each replica starts with just the waiting log that you gave for its kind.
- With the same slowdowns, a marked replica's speed and backlog change neither the finish, the lag
  nor whether the night goes well.

The proofs are about runs that reach their report. They don't rule out a panic, a long wait or
running out of memory, and they take the compiler and the processor on trust.

One thing is also checked on every run that recommends a plan. The plan is run again on the 16
nights that look hardest, by the lanes and by the plain run, and the command stops without a report
if they differ. That's a check on the build and the machine, since the proofs cover every night.

The rest is only tested:
- Tests cover reading the file, its marks and the options, and naming what's refused.
- The code that writes the report is proved to be given the advice and the figures above. That it
  prints each one correctly is only tested, including the settings, the clock times and the time to
  abandon. So is that every report with `--at` shows the deadline.
- Tests cover the choice of sleeps and in-between batch sizes to try.
- To test which plan wins among those that went well as often, the command's search is compared with
  one that rehearses every plan on every night.
- Tests cover drawing the slowdowns from the seed. That includes that no mark, speed or backlog
  changes them, and that with `--at` they're those of a window that opens then.
- To test that the model is a fair account of a night, the plain run is compared with nights that
  were worked out by hand, and with a job that's acted out a batch at a time on a steady primary.
- Tests show that there is a report, even with numbers at the ends of their ranges.
- The scripts in slow/, which are run by hand, check how long it takes.

To check all of this, run `stet prove --thorough` and then `stet test --thorough --scripts`. Each
module's tests are beside it. Those that run the whole command are in src/main.tests and
src/command/, and the scripts in test/ run the built program.

## How it's fast
On four cores with AVX-512, the first example takes about 0.03s. Asking again takes about a second
or less, or up to about 5s with hours of lag or terabytes waiting. With a marked replica that's
hours behind, it takes under a second.

[examples/hourly.json](examples/hourly.json) has 371 plans and five replicas. With `--nights 5000
--every 15m` it takes 0.10s to 0.16s and 6MB, or twice as long with only AVX2. test/outpaced.json
has 1,536 plans and a backlog that never clears. It takes about 1s, or up to 4s with other limits.

These shortcuts make it quick, and none of them changes the report:
- **Most plans are out after a few nights.** More nights can only make a plan's rank worse, so only
  the one that leads its batch size is given more (src/search.stet). The nights that look hardest
  go first (src/hardness.stet). Every plan in the report has been through every night.
- **Losses that are sure to come are counted first.** A replica that's slower than the traffic
  spoils nights for every plan, which takes no rehearsal of each to find out (src/overload.stet).
- **One vector holds 16 nights.** Log is counted in 32 bits while the backlog fits, and otherwise
  in 64 (src/lanes.stet, src/kernel.stet).
- **A night ends early** once normal traffic can't change its outcome (src/coasting.stet).
- **The rest of the day is drawn only if it's needed.** Nights whose backlog outlasts their
  slowdowns are drawn further, and run again (src/nights.stet, src/groups.stet).
