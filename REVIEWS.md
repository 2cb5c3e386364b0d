# Reviews

## 2027-01-07, at b8527fe
Two bugs, neither of which recommends an unsafe plan. **The most harmful finding is the owner's
first question below,** where the program does as the ticket says.

### What I tried
- About 9,700 random scenarios without slowdowns, against a separate simulation. They had marks,
  up to nine replicas, `--at`, a backlog and my own settings. The advice, the exit code and the
  tables agreed, apart from how an exact half is rounded, as in 641.25kB.
- With random stalls, "Expected" after two hours was within 0.2% of a separate simulation's.
- About 460 scenarios with numbers at the ends of their ranges. None panicked, but I stopped 24
  after 10 or 20 seconds, without an answer.
- Odd sizes, times, marks and options. Files that were cut short, doubled, nested, linked or piped,
  a repeated name, and a full disk for the output. Each was read rightly or refused.

### Bugs
**1. A replica that's slower than normal traffic can make the answer take minutes.** With no options:

    { "table_rows": 200000000,
      "window": { "opens": "00:00", "length": "8h", "rollback": "45m" },
      "batches": [{ "rows": 100, "time": "2ms", "log": "33kB" },
                  { "rows": 1000000, "time": "5s", "log": "350MB" }],
      "traffic": [{ "from": "00:00", "log_per_second": "8.5MB" }],
      "log_space": "5GB", "max_lag": "4h",
      "replicas": [{ "applies_per_second": "20MB" }, { "applies_per_second": "6.5MB" }] }

- Right: "No plan is recommended", in seconds. README.md says that a backlog which never clears
  "takes seconds, or longer if slowdowns come every few seconds", and these come once an hour.
- Seen: that answer, after 85s on four cores with AVX-512, which is 5 minutes of processor time.
  With `"16MB"` for `"6.5MB"` it takes 0.07s. A like scenario with seven replicas took 183s.

**2. Changing `max_lag` can change a seed's slowdowns (minor).** Run examples/billion.json with
`--nights 1 --batch 20000 --sleep 3ms --pause 30s`, and again with `"max_lag": "4h"`.

- Right: the same finish. The settings are the same, and the limit only makes the watch longer.
  NOTES.md says "How long a night is watched doesn't change its slowdowns."
- Seen: the job finishes at 03:35:05 with 5m, and at 03:47:51 with 4h. So two limits can't be
  compared on the same nights. I didn't see it change whether settings were safe.

### For the owner to decide
README.md or NOTES.md names each of these gaps. The inputs are examples/billion.json with its third
replica marked `ignore_lag`, and the changes that are given.

1. **Should a marked replica's backlog be able to abandon a healthy job?** Give it 10MB a second,
   and `log_space` 500GB. The plan goes well on all 500 nights, and the slowest has 912,800,000 rows
   at 03:00. Ask then, on schedule, with the marked replica's backlog, as README.md says to:
   `--at 03:00 --done 920000000 --lag 5s --waiting 315GB`. It says **"Abandon the job now"**, since
   the other replicas are taken to lack 315GB too. With their own 100MB, it finishes by 03:22:36,
   but then the disk is taken to be nearly empty. No one figure gives a true answer.
2. **Should a plan be recommended if a marked replica never catches up?** Give it 4MB a second, and
   1TB. A plan is recommended, with "Log 960.1GB, in a space of 1.0TB" and no warning. That's just
   where the 24 hours ended. The log is still growing by 8MB a second, so on that night the disk
   would fill about 85 minutes later.
3. **Should a night be "Behind" only because it's watched for a marked replica?** Give it 12MB a
   second, and 500GB. Replace the 05:30 traffic with 70MB from 12:00 and 3MB from 12:15. Nothing is
   recommended, as the noon rush puts another replica 10m19s behind. Delete the marked replica, and
   a plan goes well on all 500 nights. The ticket says that no night is too far behind because of one.
4. **Should more sleeps be tried before saying that there's no plan?** With 15GB, nothing is
   recommended. Yet `--batch 20000 --sleep 154ms --pause 5m` is safe, on 497 of 500 nights.
5. **Should a checkpoint say to ask again before abandoning?** With 16GB, 03:00's says to abandon
   below 600,000,000 rows. Yet `--at 03:00 --done 590000000` finds settings that go well on all 500
   nights, if the replicas have caught up. A checkpoint goes by the recommended settings alone.

Two more can't be tried, since the input has no place for them. A rollback's own log isn't counted
against the disk. And on a night when the clocks go back, abandoning by the printed clock time is an
hour too late.

## 2027-01-07, a second review, at 9067b9e
No new bug. The code hasn't changed, so the two above are still open. In each case for the owner
below, the program does as README.md or NOTES.md says. **The first two are the most harmful.**

### What I tried
- 152 random scenarios with slowdowns, and up to 66 replicas. Each report was the same from the
  build before `ignore_lag` (126ff8d), on one core, and with the batches and traffic shuffled.
  Marking a replica that never lags changed only the wording. With `--at`, the last table was that
  of a window that opens then. A row of it, given as my own settings, got the same figures.
  I stopped two more, with 66 replicas, after 15s on one core.
- The choice of plan, in 106 scenarios with slowdowns and one batch size, some with marks. I ran
  every tried plan as my own settings. In the 76 with a safe one, the recommended one was the best.
- With no mark, both examples are as fast as at 126ff8d, to within 1%.
- 300 replicas, 86,400 traffic entries, 200 batch sizes, `--every 1s` and slowdowns every second each
  took under 2s. A million nights took 25s and 310MB. The slowest of 406 random scenarios, with
  replicas whose usual speed is above the traffic, took 17s. Nothing panicked.
- About 120 more spellings of sizes, times, marks and options, such as `"80Gb "`, `"23:00+02:00"`,
  `null` and numbers past 64 bits. None was misread.

### For the owner to decide
The inputs are examples/billion.json with the changes that are given, except in 7 and 11.

6. **Should it say to pause when the pause will outlast the deadline?** With `log_space` 200GB, ask
   `--at 05:00 --done 990000000 --lag 50m --waiting 100GB --batch 20000 --sleep 3ms --pause 1h`.
   It says "Pause the job, and ask again once the lag is within 5m", and the report nowhere gives
   the deadline of 05:15. But 100GB at 32MB a second takes until 05:52, so a rollback after that
   **ends at 06:37 at best, in a window that closes at 06:00.** Asking again then exits with 2.
   Without the last three options it says "Abandon the job now", since only those settings finish,
   and they do so by not pausing.
7. **Should the waiting log be taken as written evenly, when the job has been paused?** Then most of
   it is old, and the lag goes on rising after the rehearsal has it level off.

       { "table_rows": 100000000,
         "window": { "opens": "00:00", "length": "2h", "rollback": "30m" },
         "batches": [{ "rows": 10000, "time": "100ms", "log": "10MB" }],
         "traffic": [{ "from": "00:00", "log_per_second": "1MB" }],
         "log_space": "50GB", "max_lag": "5m",
         "primary_slowdowns": { "gap": "24h", "longest": "1s", "speed_percent": 100 },
         "replicas": [{ "applies_per_second": "25MB",
                        "slowdowns": { "gap": "24h", "longest": "1s", "speed_percent": 100 } }] }

   A job that began with `--batch 10000 --sleep 0ms --pause 2m` has been paused for over three minutes
   when it stands at `--at 00:06 --done 16000000 --lag 271s --waiting 7360MB`. Asked that, the program
   recommends a plan that "went well on 500 of 500 nights", with "Lag 4m55s, for a limit of 5m". Yet
   the log that's already written **takes the lag past 8 minutes, whatever the job does.** A separate
   simulation shows that, and the program gives 8m8s for those first settings from the opening.
8. **Should loosening `max_lag` be able to take a plan away?** Add traffic of 50MB from 12:00 and
   12MB from 12:15. With 5m or 6h, a plan goes well on all 500 nights. With 7h, nothing is
   recommended. The longer watch takes in the noon rush, which fills the disk by itself, eight hours
   after the job has finished. No replica is marked.
9. **How should I give a marked replica's backlog when the others have caught up?** Take question 1's
   scenario, at `--at 03:00 --done 920000000 --waiting 315GB`. It exits with 2 with no `--lag`, with
   `--lag 0s` and with `--lag 3s`. The limit of 100GB for each second of lag now ties one replica's
   log to another's lag, so the true figures are refused.
10. **Should a short last batch be able to abandon the job?** Measure just one batch, of 10,000,000
    rows, 2m and 4GB. `--at 05:14 --done 999999000` says "Abandon the job now", with a minute left
    for 1,000 rows, since they're charged the whole two minutes.
11. **Is 38s quick enough, where it's usually under one?** Mark the last replica of
    examples/hourly.json, and give it 16MB. `--nights 5000 --every 15m` takes 38s to recommend
    nothing, and with 32MB it answers in 0.3s. Unlike in bug 1, its usual speed is above the traffic.
