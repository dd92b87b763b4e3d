{
  "r001_mm_per_h": 42,
  "storms": {"radius_km": {"min": 1.5, "max": 5}, "core_mm_per_h": {"min": 50, "max": 160}, "speed_km_per_h": {"min": 40, "max": 80}, "roughness": 0},
  "area_km": 10,
  "sites": [
    {"name": "Clinic", "x_km": 0.1, "y_km": 0.2},
    {"name": "East", "x_km": 2.1, "y_km": 1.1},
    {"name": "West", "x_km": -1.5, "y_km": 1.5}
  ],
  "links": [
    {"name": "clinic-east", "from": "Clinic", "to": "East", "kind": "radio", "ghz": 38, "margin_db": 25},
    {"name": "clinic-west", "from": "West", "to": "Clinic", "kind": "radio", "ghz": 80, "margin_db": 30},
    {"name": "hubs", "from": "East", "to": "West", "kind": "fiber"}
  ],
  "pairs": [
    {"name": "Surgery", "primary": ["clinic-east"], "backup": ["hubs", "clinic-west"], "promise_percent": 99.999}
  ]
}
