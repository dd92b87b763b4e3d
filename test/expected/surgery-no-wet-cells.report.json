{
  "seed": 1,
  "cells": 3,
  "trial_seconds": 1214,
  "area_km": 10,
  "pairs": [
    {
      "name": "Surgery",
      "joint_seconds": 103,
      "joint_cells": 1,
      "primary_seconds": 283,
      "backup_seconds": 142,
      "shared_links": [],
      "areas": [
        {
          "x_km": 0,
          "y_km": 0,
          "nearest_site": "Clinic",
          "joint_seconds": 103,
          "causes": [
            {
              "primary_link": "clinic-east",
              "backup_link": "clinic-west",
              "joint_seconds": 103
            }
          ]
        }
      ],
      "yearly": null
    }
  ],
  "links": [
    {
      "name": "clinic-east",
      "outage_seconds": 283,
      "yearly_minutes": null
    },
    {
      "name": "clinic-west",
      "outage_seconds": 142,
      "yearly_minutes": null
    },
    {
      "name": "hubs",
      "outage_seconds": 0,
      "yearly_minutes": null
    }
  ],
  "wet_cells": 0
}
