{
  "storms": {"radius_km": {"min": 2, "max": 5}, "core_mm_per_h": {"min": 60, "max": 160}, "speed_km_per_h": {"min": 100, "max": 200}, "roughness": 0},
  "sites": [
    {"name": "Clinic", "x_km": 0.1, "y_km": 0.2},
    {"name": "East", "x_km": 2.1, "y_km": 1.1},
    {"name": "West", "x_km": -1.5, "y_km": 1.5}
  ],
  "links": [
    {"name": "to-east", "from": "Clinic", "to": "East", "kind": "radio", "ghz": 38, "margin_db": 25},
    {"name": "to-west", "from": "West", "to": "Clinic", "kind": "radio", "ghz": 80, "margin_db": 30},
    {"name": "hubs", "from": "East", "to": "West", "kind": "fiber"}
  ],
  "pairs": [
    {"name": "Surgery", "primary": ["to-east"], "backup": ["to-west", "hubs"]}
  ]
}
