Rehearsed 371 plans on 5,000 nights, from seed 1.

Recommended settings
  Batch size  100,000 rows
  Sleep       none
  Pause       while any replica is more than 30s behind

They went well on 5,000 of 5,000 nights. At worst:
  Finish      04:13:12, for a deadline of 05:15
  Lag         2m40s, for a limit of 5m
  Log         1.3GB, in a space of 16.0GB

Checkpoints, in rows finished since 23:00
 Time  Elapsed       Expected  Slowest night  Abandon below
23:15      15m     50,200,000     20,400,000              -
23:30      30m     97,400,000     62,100,000              -
23:45      45m    144,000,000    110,300,000              -
00:00       1h    190,500,000    137,300,000              -
00:15    1h15m    241,100,000    179,400,000              -
00:30    1h30m    292,300,000    230,300,000              -
00:45    1h45m    343,200,000    282,000,000              -
01:00       2h    393,900,000    334,100,000     47,800,000
01:15    2h15m    448,400,000    389,900,000    104,100,000
01:30    2h30m    503,200,000    441,700,000    160,800,000
01:45    2h45m    557,600,000    490,500,000    218,800,000
02:00       3h    612,500,000    545,200,000    274,000,000
02:15    3h15m    669,100,000    601,000,000    330,500,000
02:30    3h30m    725,500,000    658,600,000    391,300,000
02:45    3h45m    782,600,000    709,300,000    450,700,000
03:00       4h    838,900,000    759,100,000    511,500,000
03:15    4h15m    887,900,000    809,900,000    562,700,000
03:30    4h30m    937,000,000    859,800,000    614,300,000
03:45    4h45m    985,600,000    907,100,000    666,300,000
04:00       5h  1,000,000,000    947,300,000    717,700,000
04:15    5h15m  1,000,000,000  1,000,000,000    775,400,000
04:30    5h30m  1,000,000,000  1,000,000,000    833,500,000
04:45    5h45m  1,000,000,000  1,000,000,000    891,500,000
05:00       6h  1,000,000,000  1,000,000,000    949,500,000
05:15    6h15m  1,000,000,000  1,000,000,000  1,000,000,000

Abandon the job at 05:15, 6h15m in, if it hasn't finished.
That leaves 45m to roll back before the window closes at 06:00.

Each batch size at its best: counts of nights, and then the worst figures
  Batch  Sleep  Pause   Good  Late  Behind  Disk full    Finish    Lag    Log
    500    0ms     1m  5,000     0       0          0  05:08:08  4m29s  2.5GB
  1,000    2ms     1m  5,000     0       0          0  04:48:28  4m25s  2.2GB
  2,000    0ms    30s  5,000     0       0          0  04:40:15  2m42s  1.3GB
  5,000    6ms    30s  5,000     0       0          0  04:26:44  2m44s  1.3GB
 10,000    0ms    30s  5,000     0       0          0  04:21:23   3m3s  1.5GB
 20,000    0ms    30s  5,000     0       0          0  04:19:59  2m58s  1.4GB
 50,000    0ms    30s  5,000     0       0          0  04:17:08  2m56s  1.4GB
100,000    0ms    30s  5,000     0       0          0  04:13:12  2m40s  1.3GB
200,000    0ms    30s  5,000     0       0          0  04:13:21  2m39s  1.3GB
