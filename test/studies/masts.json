{
  "storms": {"radius_km": {"min": 1.5, "max": 6}, "core_mm_per_h": {"min": 60, "max": 160}, "speed_km_per_h": {"min": 100, "max": 200}, "roughness": 0},
  "sites": [
    {"name": "A", "x_km": 0, "y_km": 0},
    {"name": "B", "x_km": 1, "y_km": 0},
    {"name": "C", "x_km": 2, "y_km": 0},
    {"name": "D", "x_km": 3, "y_km": 0}
  ],
  "links": [
    {"name": "ab80", "from": "A", "to": "B", "kind": "radio", "ghz": 80, "margin_db": 15},
    {"name": "bc80", "from": "B", "to": "C", "kind": "radio", "ghz": 80, "margin_db": 15},
    {"name": "cd80", "from": "C", "to": "D", "kind": "radio", "ghz": 80, "margin_db": 15},
    {"name": "ab38", "from": "A", "to": "B", "kind": "radio", "ghz": 38, "margin_db": 15},
    {"name": "bc38", "from": "B", "to": "C", "kind": "radio", "ghz": 38, "margin_db": 15},
    {"name": "cd38", "from": "C", "to": "D", "kind": "radio", "ghz": 38, "margin_db": 15}
  ],
  "pairs": [
    {"name": "Mill", "primary": ["ab80", "bc80", "cd80"], "backup": ["ab38", "bc38", "cd38"]}
  ]
}
