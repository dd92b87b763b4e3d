{
  "seed": 2,
  "cells": 40,
  "trial_seconds": 34883,
  "area_km": 10,
  "pairs": [
    {
      "name": "Surgery",
      "joint_seconds": 757,
      "joint_cells": 4,
      "primary_seconds": 1104,
      "backup_seconds": 1422,
      "shared_links": [],
      "areas": [
        {
          "x_km": 0,
          "y_km": 0,
          "nearest_site": "Clinic",
          "joint_seconds": 757,
          "causes": [
            {
              "primary_link": "clinic-east",
              "backup_link": "clinic-west",
              "joint_seconds": 757
            }
          ]
        }
      ]
    },
    {
      "name": "School",
      "joint_seconds": 109,
      "joint_cells": 1,
      "primary_seconds": 261,
      "backup_seconds": 375,
      "shared_links": [],
      "areas": [
        {
          "x_km": 0,
          "y_km": 0,
          "nearest_site": "Clinic",
          "joint_seconds": 109,
          "causes": [
            {
              "primary_link": "school-east",
              "backup_link": "school-west",
              "joint_seconds": 109
            }
          ]
        }
      ]
    }
  ],
  "links": [
    {
      "name": "clinic-west",
      "outage_seconds": 1422
    },
    {
      "name": "clinic-east",
      "outage_seconds": 1104
    },
    {
      "name": "school-west",
      "outage_seconds": 375
    },
    {
      "name": "school-east",
      "outage_seconds": 261
    },
    {
      "name": "hubs",
      "outage_seconds": 0
    }
  ]
}
