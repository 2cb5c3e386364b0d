{
  "table_rows": 1000000000,
  "window": { "opens": "23:00", "length": "7h", "rollback": "45m" },
  "batches": [
    { "rows": 500, "time": "9ms", "log": "260kB" },
    { "rows": 2000, "time": "28ms", "log": "950kB" },
    { "rows": 10000, "time": "115ms", "log": "4.5MB" },
    { "rows": 50000, "time": "600ms", "log": "22MB" },
    { "rows": 200000, "time": "2.9s", "log": "86MB" }
  ],
  "traffic": [
    { "from": "23:00", "log_per_second": "8MB" },
    { "from": "00:00", "log_per_second": "6MB" },
    { "from": "01:00", "log_per_second": "4MB" },
    { "from": "02:00", "log_per_second": "3MB" },
    { "from": "03:00", "log_per_second": "7MB" },
    { "from": "04:00", "log_per_second": "4MB" },
    { "from": "05:00", "log_per_second": "9MB" },
    { "from": "06:00", "log_per_second": "12MB" }
  ],
  "log_space": "16GB",
  "max_lag": "5m",
  "primary_slowdowns": { "gap": "40m", "longest": "4m", "speed_percent": 60 },
  "replicas": [
    { "applies_per_second": "60MB", "slowdowns": { "gap": "1h", "longest": "2m", "speed_percent": 50 } },
    { "applies_per_second": "52MB", "slowdowns": { "gap": "45m", "longest": "3m", "speed_percent": 50 } },
    { "applies_per_second": "45MB", "slowdowns": { "gap": "30m", "longest": "3m", "speed_percent": 40 } },
    { "applies_per_second": "38MB", "slowdowns": { "gap": "40m", "longest": "2m", "speed_percent": 50 } },
    { "applies_per_second": "32MB", "slowdowns": { "gap": "45m", "longest": "4m", "speed_percent": 25 } }
  ]
}
