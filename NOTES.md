# Notes

## Open questions
- **When does a night end?** Here it's when the window closes, or the lag limit has passed since the
  deadline, whichever is later, even if a replica is still behind. So a recommended plan can leave
  2GB waiting at 06:00, and a burst of traffic that adds 1.8GB then fills a 3GB disk. Watching until
  every replica has caught up would refuse that plan, but would also judge plans by the day's
  traffic.
- **Does a rollback write log?** SPEC.md gives it only a time. So that time is kept free, however
  many rows were finished, and the rollback itself isn't rehearsed. An undo that writes as much log
  as the job did needs a rehearsal of its own.
- **What frees log space?** Here the log is kept until the slowest replica has applied it, and no
  longer. Space that a server holds for archiving or checkpoints has to be left out of the input.
- **How often may a plan be late, or leave a replica too far behind?** SPEC.md only rules out a full
  disk in every trial. Here 99% of nights have to go well, unless she asks for another share.
- **Does a slow primary hold up the job's sleep?** Here a slowdown sets the pace of the whole cycle.
  That's right on average while cycles are much shorter than slowdowns. But a full stall stops a
  sleep too, so a job that mostly sleeps is rehearsed as slower than it is. Timing the sleep and the
  batch apart would be exact, and would make the lanes do more in every second.

## Rules that must always hold
1. Rows finished plus rows remaining always equal my table's size.
2. The fast rehearsal gives the same answers as a plain run of every plan, one night at a time.
3. I'm never recommended a plan that filled the log disk in any trial.
4. The deadline for abandoning the job always leaves my stated rollback time.
5. A recommended plan finished by that deadline, with no replica too far behind, on as many nights
   as I asked for. If any plan that was considered is like that, and never filled the disk, I'm
   given one. That includes any measured batch size, run flat out up to my lag limit.
6. No checkpoint tells me to abandon a night that, in rehearsal, went on to finish.
7. The figures beside a plan are that plan's, over every night that I asked for, each counted once.
8. The log that I'm shown is the most that was ever waiting, and no work is done after the deadline.

## Other rules
- A night is simulated a second at a time. The job starts as the window opens, with every replica
  caught up, and sees the lag once a second.
- A cycle's rows and log count when its batch commits. A pause lets the cycle that's under way end.
  One that's under way at the deadline is lost, and one that commits exactly then counts.
- The job's pace is rounded up to 2^-32 of a cycle a second, so a cycle can end early: by
  microseconds if cycles take seconds, and by under 2 seconds if one takes a day. After a cycle that
  should end exactly on a second, the next may go by either second's lag.
- The table's last batch may be short, but it takes the time and the log of a whole one.
- A second's log takes up space before any of it is applied, and a replica can apply it in that same
  second. A disk with no byte left is full.
- Lag exactly at the limit is allowed.
- Lag or a full disk counts against a plan even if traffic alone caused it.
- A slowdown makes the primary's batches take longer, or a replica apply less. Traffic never slows.
  Servers start at their usual speed and slow down independently. Every plan meets the same nights.
- The report's first line counts every plan that was considered. One that can no longer be its
  batch size's best isn't rehearsed on the remaining nights.
- Plans that tie on everything go to the smaller batch, then the shorter sleep, then the lower
  pause threshold.
- "Expected" is the median night, or the lower of the middle two.
- Amounts of log are shown to the nearest tenth of their unit, so the true peak may be a little
  more.
- Clock times assume that the clocks don't change that night. The window's length and the
  "Elapsed" column are right either way.
- An unknown name in the file is refused, as is a batch size or a traffic time that's listed twice.
