{
  "max_gap_days": 15,
  "release_order": "newest_first",
  "max_delay_days": 45,
  "max_shrink_percent": 25,
  "failures_to_suspend": 2,
  "failure_window_days": 365,
  "suspension_days": 90,
  "warning_days": 14
}
