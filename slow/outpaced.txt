Rehearsed 1,536 plans on 500 nights, from seed 1.

No plan is recommended. Each one filled the log disk on some night, or finished in time
with no replica too far behind on fewer than 99% of nights.

Each batch size at its best: counts of nights, and then the worst figures
    Batch    Sleep  Pause  Good  Late  Behind  Disk full  Finish    Lag      Log
      100      8ms     5m     0   500     500        500    late  6h12s  183.7GB
      200     18ms     5m     0   500     500        500    late  6h13s  183.7GB
      500     48ms     5m     0   500     500        500    late  6h14s  183.7GB
    1,000     97ms     5m     0   500     500        500    late  6h16s  183.7GB
    2,000    197ms     5m     0   500     500        500    late  6h15s  183.7GB
    5,000    495ms     5m     0   500     500        500    late  6h15s  183.7GB
   10,000    992ms     5m     0   500     500        500    late  6h16s  183.7GB
   20,000   1986ms     5m     0   500     500        500    late  6h17s  183.7GB
   50,000   4968ms     5m     0   500     500        500    late  6h17s  183.7GB
  100,000   9938ms     5m     0   500     500        500    late  6h17s  183.7GB
  200,000  19878ms     5m     0   500     500        500    late  6h25s  183.8GB
  500,000  49699ms     5m     0   500     500        500    late  6h21s  183.8GB
1,000,000  21100ms     2m     0   500     500        500    late  6h41s  184.0GB
