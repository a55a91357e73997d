{
  "max_panel_width_cm": 42,
  "warp_threads_per_hour": 600,
  "timed_warp_cm": 160,
  "setup_minutes_per_panel": 120,
  "rows_per_hour": 110,
  "seam_cm_per_hour": 45,
  "pattern_cm2_per_hour": { "birds": 30, "zigzag": 90 },
  "color_changes_per_hour": 40
}
