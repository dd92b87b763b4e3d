{
  "area_km": 0.5,
  "storms": {
    "radius_km": {"min": 0.6, "max": 1.2},
    "core_mm_per_h": {"min": 60, "max": 160},
    "speed_km_per_h": {"min": 400, "max": 600}
  },
  "sites": [
    {"name": "West", "x_km": -0.5, "y_km": 0},
    {"name": "North", "x_km": 0, "y_km": 0.4},
    {"name": "South", "x_km": 0, "y_km": -0.4},
    {"name": "East", "x_km": 0.5, "y_km": 0}
  ],
  "links": [
    {"name": "wn", "from": "West", "to": "North", "kind": "radio", "ghz": 38, "margin_db": 5},
    {"name": "ne", "from": "North", "to": "East", "kind": "radio", "ghz": 80, "margin_db": 12},
    {"name": "ws", "from": "West", "to": "South", "kind": "fiber"},
    {"name": "se", "from": "South", "to": "East", "kind": "radio", "ghz": 38, "margin_db": 4},
    {"name": "ns", "from": "North", "to": "South", "kind": "fiber"}
  ],
  "pairs": [
    {"name": "safe", "primary": ["wn"], "backup": ["ws", "ns"]},
    {"name": "square", "primary": ["wn", "ne"], "backup": ["ws", "se"]},
    {"name": "shared", "primary": ["wn", "ne"], "backup": ["wn", "ns", "se"]}
  ]
}
