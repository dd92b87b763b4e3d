{
  "r001_mm_per_h": 37.5,
  "storms": {"radius_km": {"min": 1.5, "max": 5}, "core_mm_per_h": {"min": 50, "max": 160}, "speed_km_per_h": {"min": 40, "max": 80}, "roughness": 0},
  "area_km": 10,
  "sites": [
    {"name": "Clinic", "x_km": 0.1, "y_km": 0.2},
    {"name": "East", "x_km": 2.1, "y_km": 1.1},
    {"name": "West", "x_km": -1.5, "y_km": 1.5},
    {"name": "Depot", "x_km": -0.3, "y_km": 2.6}
  ],
  "links": [
    {"name": "clinic-east", "from": "Clinic", "to": "East", "kind": "radio", "ghz": 38, "margin_db": 25},
    {"name": "clinic-west", "from": "West", "to": "Clinic", "kind": "radio", "ghz": 80, "margin_db": 30},
    {"name": "hubs", "from": "East", "to": "West", "kind": "fiber"},
    {"name": "depot-east", "from": "Depot", "to": "East", "kind": "radio", "ghz": 18, "margin_db": 40},
    {"name": "depot-west", "from": "Depot", "to": "West", "kind": "radio", "ghz": 15, "margin_db": 45},
    {"name": "depot-duct", "from": "Depot", "to": "East", "kind": "fiber"}
  ],
  "pairs": [
    {"name": "Depot", "primary": ["depot-east"], "backup": ["depot-west", "hubs"], "promise_percent": 99.9999},
    {"name": "Stores", "primary": ["depot-east"], "backup": ["depot-west", "hubs"], "promise_percent": 99.999},
    {"name": "Vault", "primary": ["depot-duct"], "backup": ["depot-east"], "promise_percent": 100},
    {"name": "Kiosk", "primary": ["clinic-east", "depot-duct"], "backup": ["clinic-east", "depot-east"], "promise_percent": 99.995}
  ]
}
