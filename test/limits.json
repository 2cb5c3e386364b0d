{
  "table_rows": 80000000000000000,
  "window": { "opens": "23:59:59", "length": "24h", "rollback": "0s" },
  "batches": [{ "rows": 1000000000, "time": "1ms", "log": "100GB" }],
  "traffic": [{ "from": "00:00", "log_per_second": "100GB" }],
  "log_space": "9000000000000000000",
  "max_lag": "24h",
  "primary_slowdowns": { "gap": "24h", "longest": "1s", "speed_percent": 100 },
  "replicas": [
    { "applies_per_second": "1", "slowdowns": { "gap": "24h", "longest": "1s", "speed_percent": 100 } }
  ]
}
