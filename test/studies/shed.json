{
  "r001_mm_per_h": 99.99,
  "storms": {"radius_km": {"min": 5, "max": 5}, "core_mm_per_h": {"min": 100, "max": 100}, "speed_km_per_h": {"min": 100, "max": 100}, "roughness": 0},
  "area_km": 10,
  "sites": [
    {"name": "North", "x_km": 0, "y_km": 0.15},
    {"name": "South", "x_km": 0, "y_km": -0.15}
  ],
  "links": [
    {"name": "weak", "from": "North", "to": "South", "kind": "radio", "ghz": 80, "margin_db": 0.1},
    {"name": "frail", "from": "North", "to": "South", "kind": "radio", "ghz": 80, "margin_db": 0.2},
    {"name": "fair", "from": "North", "to": "South", "kind": "radio", "ghz": 80, "margin_db": 8}
  ],
  "pairs": [
    {"name": "Shed", "primary": ["weak"], "backup": ["frail"], "promise_percent": 0}
  ]
}
