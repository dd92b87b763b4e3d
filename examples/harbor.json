{
  "storms": {
    "radius_km": {"min": 1.5, "max": 6},
    "core_mm_per_h": {"min": 30, "max": 160},
    "speed_km_per_h": {"min": 15, "max": 60},
    "heading_degrees": {"min": 20, "max": 120},
    "roughness": 0.5
  },
  "area_km": 1,
  "sites": [
    {"name": "Exchange", "x_km": 0, "y_km": 0},
    {"name": "North Hub", "x_km": 0.5, "y_km": 4},
    {"name": "Water Tower", "x_km": -3, "y_km": 2.2},
    {"name": "Grain Silo", "x_km": 3, "y_km": 1.5},
    {"name": "Ridge Mast", "x_km": -4, "y_km": -2},
    {"name": "Stadium", "x_km": 1.2, "y_km": -3},
    {"name": "Hospital", "x_km": -1.2, "y_km": -2.8},
    {"name": "Bank", "x_km": 2.6, "y_km": 3.9},
    {"name": "Port", "x_km": 5.4, "y_km": -1.8},
    {"name": "Campus", "x_km": -5.5, "y_km": 1}
  ],
  "links": [
    {"name": "exchange-hub", "from": "Exchange", "to": "North Hub", "kind": "fiber"},
    {"name": "exchange-stadium", "from": "Exchange", "to": "Stadium", "kind": "fiber"},
    {"name": "exchange-silo", "from": "Exchange", "to": "Grain Silo", "kind": "fiber"},
    {"name": "exchange-tower", "from": "Exchange", "to": "Water Tower", "kind": "fiber"},
    {"name": "bank-hub", "from": "Bank", "to": "North Hub", "kind": "radio", "ghz": 80, "margin_db": 35, "polarization": "vertical"},
    {"name": "bank-silo", "from": "Bank", "to": "Grain Silo", "kind": "radio", "ghz": 38, "margin_db": 32},
    {"name": "port-silo", "from": "Port", "to": "Grain Silo", "kind": "radio", "ghz": 23, "margin_db": 34},
    {"name": "port-stadium", "from": "Port", "to": "Stadium", "kind": "radio", "ghz": 23, "margin_db": 32, "polarization": "vertical"},
    {"name": "campus-tower", "from": "Campus", "to": "Water Tower", "kind": "radio", "ghz": 38, "margin_db": 36, "polarization": "vertical"},
    {"name": "campus-ridge", "from": "Campus", "to": "Ridge Mast", "kind": "radio", "ghz": 18, "margin_db": 30},
    {"name": "ridge-exchange", "from": "Ridge Mast", "to": "Exchange", "kind": "radio", "ghz": 23, "margin_db": 36},
    {"name": "hospital-ridge", "from": "Hospital", "to": "Ridge Mast", "kind": "radio", "ghz": 38, "margin_db": 35},
    {"name": "hospital-stadium", "from": "Hospital", "to": "Stadium", "kind": "fiber"}
  ],
  "pairs": [
    {"name": "Bank", "primary": ["bank-hub", "exchange-hub"], "backup": ["bank-silo", "exchange-silo"]},
    {"name": "Port", "primary": ["port-silo", "exchange-silo"], "backup": ["port-stadium", "exchange-stadium"]},
    {"name": "Campus", "primary": ["campus-tower", "exchange-tower"], "backup": ["campus-ridge", "ridge-exchange"]},
    {"name": "Hospital", "primary": ["hospital-stadium", "exchange-stadium"], "backup": ["hospital-ridge", "ridge-exchange"]}
  ]
}
