{
  "table_rows": 1000000000,
  "window": { "opens": "23:00", "length": "7h", "rollback": "45m" },
  "batches": [
    { "rows": 1000, "time": "31ms", "log": "460kB" },
    { "rows": 10000, "time": "125ms", "log": "4.1MB" },
    { "rows": 100000, "time": "1.4s", "log": "40MB" }
  ],
  "traffic": [
    { "from": "00:30", "log_per_second": "3MB" },
    { "from": "03:00", "log_per_second": "9MB" },
    { "from": "03:45", "log_per_second": "3MB" },
    { "from": "05:30", "log_per_second": "12MB" }
  ],
  "log_space": "12GB",
  "max_lag": "5m",
  "primary_slowdowns": { "gap": "40m", "longest": "10m", "speed_percent": 60 },
  "replicas": [
    { "applies_per_second": "60MB" },
    { "applies_per_second": "45MB" },
    {
      "applies_per_second": "32MB",
      "slowdowns": { "gap": "1h", "longest": "4m", "speed_percent": 25 }
    }
  ]
}
