# Reviews

## 2027-01-07, at b8527fe
Two bugs, neither of which recommends an unsafe plan. **The most harmful finding is the owner's
first question below,** where the program does as the ticket says.

### What I tried
- About 9,700 random scenarios without slowdowns, against a separate simulation. They had marks,
  up to nine replicas, `--at`, a backlog and my own settings. The advice, the exit code and the
  tables agreed, apart from how an exact half is rounded, as in 641.25kB.
- With random stalls, "Expected" after two hours was within 0.2% of a separate simulation's.
- About 460 scenarios with numbers at the ends of their ranges. None panicked, but I stopped 24
  after 10 or 20 seconds, without an answer.
- Odd sizes, times, marks and options. Files that were cut short, doubled, nested, linked or piped,
  a repeated name, and a full disk for the output. Each was read rightly or refused.

### Bugs
**1. A replica that's slower than normal traffic can make the answer take minutes.** With no options:

    { "table_rows": 200000000,
      "window": { "opens": "00:00", "length": "8h", "rollback": "45m" },
      "batches": [{ "rows": 100, "time": "2ms", "log": "33kB" },
                  { "rows": 1000000, "time": "5s", "log": "350MB" }],
      "traffic": [{ "from": "00:00", "log_per_second": "8.5MB" }],
      "log_space": "5GB", "max_lag": "4h",
      "replicas": [{ "applies_per_second": "20MB" }, { "applies_per_second": "6.5MB" }] }

- Right: "No plan is recommended", in seconds. README.md says that a backlog which never clears
  "takes seconds, or longer if slowdowns come every few seconds", and these come once an hour.
- Seen: that answer, after 85s on four cores with AVX-512, which is 5 minutes of processor time.
  With `"16MB"` for `"6.5MB"` it takes 0.07s. A like scenario with seven replicas took 183s.

**2. Changing `max_lag` can change a seed's slowdowns (minor).** Run examples/billion.json with
`--nights 1 --batch 20000 --sleep 3ms --pause 30s`, and again with `"max_lag": "4h"`.

- Right: the same finish. The settings are the same, and the limit only makes the watch longer.
  NOTES.md says "How long a night is watched doesn't change its slowdowns."
- Seen: the job finishes at 03:35:05 with 5m, and at 03:47:51 with 4h. So two limits can't be
  compared on the same nights. I didn't see it change whether settings were safe.

### For the owner to decide
README.md or NOTES.md names each of these gaps. The inputs are examples/billion.json with its third
replica marked `ignore_lag`, and the changes that are given.

1. **Should a marked replica's backlog be able to abandon a healthy job?** Give it 10MB a second,
   and `log_space` 500GB. The plan goes well on all 500 nights, and the slowest has 912,800,000 rows
   at 03:00. Ask then, on schedule, with the marked replica's backlog, as README.md says to:
   `--at 03:00 --done 920000000 --lag 5s --waiting 315GB`. It says **"Abandon the job now"**, since
   the other replicas are taken to lack 315GB too. With their own 100MB, it finishes by 03:22:36,
   but then the disk is taken to be nearly empty. No one figure gives a true answer.
2. **Should a plan be recommended if a marked replica never catches up?** Give it 4MB a second, and
   1TB. A plan is recommended, with "Log 960.1GB, in a space of 1.0TB" and no warning. That's just
   where the 24 hours ended. The log is still growing by 8MB a second, so on that night the disk
   would fill about 85 minutes later.
3. **Should a night be "Behind" only because it's watched for a marked replica?** Give it 12MB a
   second, and 500GB. Replace the 05:30 traffic with 70MB from 12:00 and 3MB from 12:15. Nothing is
   recommended, as the noon rush puts another replica 10m19s behind. Delete the marked replica, and
   a plan goes well on all 500 nights. The ticket says that no night is too far behind because of one.
4. **Should more sleeps be tried before saying that there's no plan?** With 15GB, nothing is
   recommended. Yet `--batch 20000 --sleep 154ms --pause 5m` is safe, on 497 of 500 nights.
5. **Should a checkpoint say to ask again before abandoning?** With 16GB, 03:00's says to abandon
   below 600,000,000 rows. Yet `--at 03:00 --done 590000000` finds settings that go well on all 500
   nights, if the replicas have caught up. A checkpoint goes by the recommended settings alone.

Two more can't be tried, since the input has no place for them. A rollback's own log isn't counted
against the disk. And on a night when the clocks go back, abandoning by the printed clock time is an
hour too late.
