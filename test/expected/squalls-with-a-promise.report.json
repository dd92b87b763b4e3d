{
  "seed": 5,
  "cells": 100,
  "trial_seconds": 21014,
  "area_km": 10,
  "pairs": [
    {
      "name": "Surgery",
      "joint_seconds": 1685,
      "joint_cells": 26,
      "primary_seconds": 2583,
      "backup_seconds": 3631,
      "shared_links": [],
      "areas": [
        {
          "x_km": 0,
          "y_km": 0,
          "nearest_site": "Clinic",
          "joint_seconds": 1685,
          "causes": [
            {
              "primary_link": "to-east",
              "backup_link": "to-west",
              "joint_seconds": 1685
            }
          ]
        }
      ],
      "yearly": {
        "primary_minutes": 45.00386928745406,
        "backup_minutes": 62.93787965685299,
        "joint_minutes": 30.429701607393504,
        "low_minutes": 25.739518393878072,
        "high_minutes": 39.75753187973247,
        "storms": 26.235158402426787,
        "availability_percent": 99.9942104829514,
        "verdict": "broken"
      }
    }
  ],
  "links": [
    {
      "name": "to-west",
      "outage_seconds": 3631,
      "yearly_minutes": 62.93787965685299
    },
    {
      "name": "to-east",
      "outage_seconds": 2583,
      "yearly_minutes": 45.00386928745406
    },
    {
      "name": "hubs",
      "outage_seconds": 0,
      "yearly_minutes": 0
    }
  ],
  "wet_cells": 34
}
