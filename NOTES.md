# Notes

## Open questions
None.

## Rules that must always hold
1. Rows finished plus rows remaining always equal my table's size, also when I ask during the night.
2. The fast rehearsal gives the same answers as a plain run of every plan, one night at a time,
   however long each night is watched.
3. I'm never told to keep, or to change to, settings that filled the log disk in any trial, whether
   in the window or while the backlog was still clearing afterwards. Log that was already waiting
   when I asked counts, and so does log that only a marked replica has yet to apply.
4. The deadline for abandoning the job always leaves my stated rollback time. Asking again never
   moves it, and every report with `--at` shows it.
5. A recommended plan finished by that deadline, with no unmarked replica too far behind, on as many
   nights as I asked for. If any plan that was considered is like that, and never filled the disk,
   I'm given one. That includes any measured batch size, run flat out up to my lag limit.
6. No checkpoint tells me to abandon a night that, in rehearsal, went on to finish.
7. The figures beside a plan are that plan's, over every night that I asked for, each counted once.
8. The log that I'm shown is the most that was ever waiting, and no work is done after the deadline.
9. I'm told to abandon the job now only if no plan, mine included, finished on any night. I'm told
   to pause it only if one did finish whose pause is at most my lag limit.
10. The job never pauses for a replica that's marked `ignore_lag`, and its lag is in no "Lag" figure
    or "Behind" count. Every unmarked replica is held to my lag limit, and there's at least one.
11. A mark changes no server's slowdowns, and marks have no effect on the report or the speed of a
    scenario that has none.
12. No settings whose backlog never cleared on some night are recommended without the warning.
13. A marked replica's speed and backlog never change a plan's finish, lag or good nights, and its
    log always counts against the disk.

## Other rules
- A night is simulated a second at a time. The job starts as the window opens, or at `--at`, with no
  cycle under way, and sees the lag once a second. Replicas start caught up, unless I give a backlog.
- The rest of a night has the plans, the choice and the seed's slowdowns of a window that opens at
  `--at` and closes when mine does. So no slowdown is under way at `--at`.
- The log in `--waiting` was written evenly: the first k seconds of the lag hold k/lag of it,
  rounded up to a byte. The job sees that lag in its first second, and both count in every figure.
- `--at` is the first time that the clock shows it, from the opening on. It may have whole seconds.
- Checkpoints keep their usual times, without those at or before `--at`. Their rows and elapsed times
  count from the real opening, and "Abandon below" is "-" unless it's more than `--done`.
- My own settings meet the same nights as every plan, and are safe by the same rule. They aren't in
  the count of plans or the last table. Their pause may be above my lag limit.
- A cycle's rows and log count when its batch commits. A pause lets the cycle that's under way end.
  One that's under way at the deadline is lost, and one that commits exactly then counts.
- The job's pace is rounded up to 2^-32 of a cycle a second, so a cycle can end early: by
  microseconds if cycles take seconds, and by under 2 seconds if one takes a day. After a cycle that
  should end exactly on a second, the next may go by either second's lag.
- The table's last batch may be short, but it takes the time and the log of a whole one.
- A second's log takes up space before any of it is applied, and a replica can apply it in that same
  second. A disk with no byte left is full.
- Log is freed once the slowest replica has applied it, marked or not. Space that a server holds for
  archiving or checkpoints has to be left out of the input.
- The rollback is a stated time, however many rows were finished, and isn't rehearsed.
- By default, 99% of nights must go well.
- The job stops when it finishes, or at the deadline if it hasn't. Its backlog has cleared at the
  end of the first second, from then on, that leaves no log waiting for any replica, marked or not.
  The second in which it stops counts, and a backlog that has cleared once isn't waited for again.
- Each plan on each night has its own watch. Once that has ended, later traffic doesn't count
  against it, however long another night is watched.
- Time spent waiting for a backlog is rehearsed like the rest: traffic follows the clock, slowdowns
  under way run their length, and new ones begin as usual. Its log counts in every figure, and so
  does its lag, unless only marked replicas are being waited for.
  How long a backlog is waited for doesn't change a night's slowdowns. A `max_lag` that makes every
  night's watch longer does, and so can adding or removing a replica, even a marked one.
- Lag exactly at the limit is allowed.
- Lag or a full disk counts against a plan even if traffic alone caused it.
- A slowdown makes the primary's batches take longer, or a replica apply less. Traffic never slows.
  Servers start at their usual speed and slow down independently. Every plan meets the same nights.
- A slow primary sets the pace of the whole cycle, sleep included. So a stall stops a sleep too.
- Only the settings on README.md's grid are tried, so a safe one between two of them can be missed.
- The report's first line counts every plan that was considered as "Rehearsed". One that can no
  longer be its batch size's best isn't rehearsed on the remaining nights.
- Plans that tie on everything go to the smaller batch, then the shorter sleep, then the lower
  pause threshold.
- "Expected" is the median night, or the lower of the middle two.
- Amounts of log are shown to the nearest tenth of their unit, so the true peak may be a little
  more.
- Clock times assume that the clocks don't change that night. The window's length and the
  "Elapsed" column are right either way.
- An unknown name in the file is refused, as is a batch size or a traffic time that's listed twice.
