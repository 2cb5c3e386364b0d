{
  "table_rows": 200000000,
  "window": { "opens": "00:00", "length": "8h", "rollback": "45m" },
  "batches": [
    { "rows": 100, "time": "2ms", "log": "33kB" },
    { "rows": 1000000, "time": "5s", "log": "350MB" }
  ],
  "traffic": [{ "from": "00:00", "log_per_second": "8.5MB" }],
  "log_space": "5GB",
  "max_lag": "4h",
  "replicas": [{ "applies_per_second": "20MB" }, { "applies_per_second": "6.5MB" }]
}
