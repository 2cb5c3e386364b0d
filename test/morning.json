{
  "table_rows": 1000000000,
  "window": { "opens": "23:00", "length": "7h", "rollback": "15m" },
  "batches": [{ "rows": 10000, "time": "125ms", "log": "4.1MB" }],
  "traffic": [
    { "from": "00:30", "log_per_second": "3MB" },
    { "from": "06:00", "log_per_second": "28MB" },
    { "from": "08:00", "log_per_second": "12MB" }
  ],
  "log_space": "80GB",
  "max_lag": "1h",
  "primary_slowdowns": { "gap": "1h", "longest": "1m", "speed_percent": 100 },
  "replicas": [{
    "applies_per_second": "20MB",
    "slowdowns": { "gap": "1h", "longest": "1m", "speed_percent": 100 }
  }]
}
