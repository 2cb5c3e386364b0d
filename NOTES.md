# Notes

## Open questions
None.

## Rules that must always hold
1. Rows finished plus rows remaining always equal my table's size, also when I ask during the night.
2. The fast rehearsal gives the same answers as a plain run of every plan, one night at a time,
   however long each night is watched.
3. I'm never told to keep, or to change to, settings that filled the log disk in any trial, whether
   in the window or while the backlog was still clearing afterwards. Log that was already waiting
   when I asked counts, and so does log that only a marked replica has yet to apply. Settings whose
   backlog never cleared on some night are never recommended without the warning.
4. The deadline for abandoning the job always leaves my stated rollback time, and no work is done
   after it. Asking again never moves it, and every report with `--at` shows it.
5. A recommended plan finished by that deadline, with no unmarked replica too far behind, on as many
   nights as I asked for. If any plan that was considered is like that, and never filled the disk,
   I'm given one. That includes any measured batch size, run flat out up to my lag limit.
6. No checkpoint tells me to abandon a night that, in rehearsal, went on to finish.
7. The figures beside a plan are that plan's, over every night that I asked for, each counted once.
   Its log is the most that was ever waiting.
8. I'm told to abandon the job now only if no plan, mine included, finished on any night. I'm told
   to pause it only if one did finish whose pause is at most my lag limit.
9. The job never pauses for a replica that's marked `ignore_lag`, and its lag is in no "Lag" figure
   or "Behind" count. Its speed and backlog never change a plan's finish, lag or good nights, and a
   mark changes no server's slowdowns. Every unmarked replica is held to my lag limit, and there's
   at least one.

## Other rules
### The job
- A night is simulated a second at a time. The job starts as the window opens, or at `--at`, with no
  cycle under way, and sees the lag once a second. Replicas start caught up, unless I give a
  backlog.
- A cycle's rows and log count when its batch commits. A pause lets the cycle that's under way end.
  One that's under way at the deadline is lost, and one that commits exactly then counts.
- The job's pace is rounded up to 2^-32 of a cycle a second, so a cycle can end early: by
  microseconds if cycles take seconds, and by under 2 seconds if one takes a day. After a cycle that
  should end exactly on a second, the next may go by either second's lag.

### Slowdowns
- Servers start at their usual speed, also at `--at`, and slow down independently. Every plan meets
  the same nights.
- A slowdown makes a replica apply less, or the primary's batches take longer. A slow primary sets
  the pace of the whole cycle, so a stall stops a sleep too. Traffic never slows.

### Log, lag and the watch
- A second's log takes up space before any of it is applied, and a replica can apply it in that same
  second. Space that a server holds for archiving or checkpoints has to be left out of `log_space`.
- A disk with no byte left is full, but lag exactly at the limit is allowed. A full disk or too much
  lag counts against a plan even if traffic alone caused it.
- Each plan on each night has its own watch, and nothing after that counts against it. The job stops
  when it finishes, or else at the deadline. Its backlog has cleared at the end of the first second
  that leaves no log waiting, from the one in which it stops, and isn't waited for again. The wait
  is rehearsed like the rest of the night: traffic follows the clock, slowdowns under way run their
  length, and new ones begin as usual. How long it lasts doesn't change the night's slowdowns.

### Asking again
- `--at` is the first time that the clock shows it, from the opening on. It may have whole seconds.
- The first k seconds of `--lag` hold k/lag of `--waiting`, rounded up to a byte. The job sees that
  lag in its first second, and both count in every figure.
- Checkpoints keep their usual times, without those at or before `--at`. "Abandon below" is "-"
  unless it's more than `--done`.

### The choice and the report
- My own settings meet the same nights as every plan, and are safe by the same rule. They aren't in
  the count of plans or the last table. Their pause may be above my lag limit.
- Plans that tie on everything go to the smaller batch, then the shorter sleep, then the lower
  pause threshold.
- The report's first line counts every plan that was considered as "Rehearsed", even one that was
  dropped early.
- With an even number of nights, "Expected" is the lower of the middle two.
- Amounts of log are shown to the nearest tenth of their unit, so the true peak may be a little
  more.
- An unknown name in the file is refused, as is a batch size or a traffic time that's listed twice.
