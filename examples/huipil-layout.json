{
  "width_cm": 90,
  "length_cm": 130,
  "warp_threads_per_cm": 24,
  "weft_rows_per_cm": 8,
  "warp_take_up_percent": 18,
  "weft_color": "white",
  "ground_color": "white",
  "layout": { "groups": [
    { "repeat": 6, "stripes": [
      { "color": "white", "width_cm": 4.2 },
      { "color": "añil", "width_cm": 0.8 },
      { "color": "white", "width_cm": 1 },
      { "color": "red", "width_cm": 3 },
      { "color": "white", "width_cm": 1 },
      { "color": "añil", "width_cm": 0.8 },
      { "color": "white", "width_cm": 4.2 }
    ] }
  ] },
  "bands": [
    { "pattern": "birds", "colors": ["red", "añil", "gold"], "length_cm": 12, "count": 2, "strands": 3, "coverage_percent": 60 },
    { "pattern": "zigzag", "colors": ["gold"], "length_cm": 2.5, "count": 4, "strands": 2 }
  ],
  "finishing_minutes": 150
}
