{
  "circle": {"x_km": 1, "y_km": 0, "radius_km": 8},
  "storms": {"radius_km": {"min": 1.5, "max": 5}, "core_mm_per_h": {"min": 50, "max": 160}, "speed_km_per_h": {"min": 40, "max": 80}, "roughness": 0},
  "sites": [
    {"name": "East", "x_km": 2.1, "y_km": 1.1},
    {"name": "West", "x_km": -1.5, "y_km": 1.5}
  ],
  "links": [
    {"name": "north-duct", "from": "East", "to": "West", "kind": "fiber"},
    {"name": "south-duct", "from": "East", "to": "West", "kind": "fiber"}
  ],
  "pairs": [
    {"name": "Hubs", "primary": ["north-duct"], "backup": ["south-duct"]}
  ]
}
