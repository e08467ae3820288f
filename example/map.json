{
  "drain_minutes": 720,
  "margin": 0.30,
  "stations": [
    {"name": "border", "gauge": {"max_gap_minutes": 240, "lowest_level": 16.00, "highest_level": 26.00}},
    {"name": "ferry"},
    {"name": "bazar", "channel": [[25.299, 89.634], [25.333, 89.634], [25.333, 89.641], [25.299, 89.641]]}
  ],
  "stretches": [
    {"from": "border", "to": "ferry", "fastest_minutes": 360, "slowest_minutes": 420, "fall": 1.25},
    {"from": "ferry", "to": "bazar", "fastest_minutes": 240, "slowest_minutes": 300, "fall": 0.75}
  ],
  "embankments": [
    {"crest": [[25.333, 89.630, 22.6], [25.316, 89.630, 22.5], [25.305, 89.630, 22.5]]}
  ],
  "culverts": [
    {"from": [25.329, 89.631], "to": [25.329, 89.629], "sill": 20.2}
  ],
  "roads": [
    {"shelter": "High-School", "surface": [[25.315, 89.623, 22.0], [25.323, 89.623, 22.0], [25.327, 89.623, 20.6], [25.327, 89.603, 24.0]]}
  ]
}
