Rehearsed 1,536 plans on 1 night, from seed 1.

No plan is recommended. Each one filled the log disk on some night, or finished in time
with no replica too far behind on fewer than 99% of nights.

Each batch size at its best: counts of nights, and then the worst figures
    Batch    Sleep  Pause  Good  Late  Behind  Disk full  Finish       Lag      Log
      100     10ms     5m     0     1       1          1    late  5h50m31s  178.8GB
      200     22ms     5m     0     1       1          1    late  5h50m32s  178.8GB
      500     57ms     5m     0     1       1          1    late  5h50m35s  178.8GB
    1,000    117ms     5m     0     1       1          1    late  5h50m34s  178.8GB
    2,000    236ms     5m     0     1       1          1    late  5h50m35s  178.8GB
    5,000    593ms     5m     0     1       1          1    late  5h50m35s  178.8GB
   10,000   1188ms     5m     0     1       1          1    late  5h50m35s  178.8GB
   20,000   2378ms     5m     0     1       1          1    late  5h50m35s  178.8GB
   50,000   5947ms     5m     0     1       1          1    late  5h50m37s  178.8GB
  100,000  11896ms     5m     0     1       1          1    late  5h50m39s  178.8GB
  200,000  23793ms     5m     0     1       1          1    late  5h50m39s  178.8GB
  500,000  59486ms     5m     0     1       1          1    late  5h50m48s  178.9GB
1,000,000  21100ms     2m     0     1       1          1    late  5h51m29s  179.3GB
