{
  "table_rows": 1000,
  "window": { "opens": "23:59", "length": "2m", "rollback": "1m" },
  "batches": [{ "rows": 10, "time": "500ms", "log": "100" }],
  "traffic": [{ "from": "00:00", "log_per_second": "10" }],
  "log_space": "1kB",
  "max_lag": "4s",
  "primary_slowdowns": { "gap": "1m", "longest": "5s", "speed_percent": 100 },
  "replicas": [{
    "applies_per_second": "1kB",
    "slowdowns": { "gap": "1m", "longest": "5s", "speed_percent": 100 }
  }]
}
