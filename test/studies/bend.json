{
  "storms": {"radius_km": {"min": 1.5, "max": 6}, "core_mm_per_h": {"min": 60, "max": 160}, "speed_km_per_h": {"min": 100, "max": 200}, "roughness": 0},
  "area_km": 10,
  "sites": [
    {"name": "A", "x_km": 0, "y_km": 0},
    {"name": "B", "x_km": 2, "y_km": 1},
    {"name": "C", "x_km": 4, "y_km": 0}
  ],
  "links": [
    {"name": "ab1", "from": "A", "to": "B", "kind": "radio", "ghz": 38, "margin_db": 15},
    {"name": "bc1", "from": "B", "to": "C", "kind": "radio", "ghz": 38, "margin_db": 15},
    {"name": "bc2", "from": "B", "to": "C", "kind": "radio", "ghz": 38, "margin_db": 15},
    {"name": "ab2", "from": "A", "to": "B", "kind": "radio", "ghz": 38, "margin_db": 15}
  ],
  "pairs": [
    {"name": "Mill", "primary": ["bc1", "ab1"], "backup": ["ab2", "bc2"]}
  ]
}
