{
  "table_rows": 1000000000,
  "window": { "opens": "23:00", "length": "7h", "rollback": "45m" },
  "batches": [
    { "rows": 10000, "time": "125ms", "log": "4.1MB" },
    { "rows": 20000, "time": "250ms", "log": "8MB" }
  ],
  "traffic": [
    { "from": "00:30", "log_per_second": "3MB" },
    { "from": "05:30", "log_per_second": "12MB" }
  ],
  "log_space": "12GB",
  "max_lag": "5m",
  "primary_slowdowns": { "gap": "1h", "longest": "1m", "speed_percent": 100 },
  "replicas": [{
    "applies_per_second": "32MB",
    "slowdowns": { "gap": "1h", "longest": "1m", "speed_percent": 100 }
  }]
}
