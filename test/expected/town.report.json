{
  "seed": 1,
  "cells": 1,
  "trial_seconds": 20,
  "area_km": 0.5,
  "pairs": [
    {
      "name": "shared",
      "joint_seconds": 8,
      "joint_cells": 1,
      "primary_seconds": 8,
      "backup_seconds": 10,
      "shared_links": [
        "wn"
      ],
      "areas": [
        {
          "x_km": 0,
          "y_km": 0.5,
          "nearest_site": "North",
          "joint_seconds": 4,
          "causes": [
            {
              "primary_link": "wn",
              "backup_link": "wn",
              "joint_seconds": 4
            }
          ]
        },
        {
          "x_km": 0.5,
          "y_km": 0,
          "nearest_site": "East",
          "joint_seconds": 4,
          "causes": [
            {
              "primary_link": "ne",
              "backup_link": "se",
              "joint_seconds": 4
            }
          ]
        }
      ]
    },
    {
      "name": "square",
      "joint_seconds": 5,
      "joint_cells": 1,
      "primary_seconds": 8,
      "backup_seconds": 7,
      "shared_links": [],
      "areas": [
        {
          "x_km": 0.5,
          "y_km": 0,
          "nearest_site": "East",
          "joint_seconds": 5,
          "causes": [
            {
              "primary_link": "ne",
              "backup_link": "se",
              "joint_seconds": 5
            }
          ]
        }
      ]
    },
    {
      "name": "safe",
      "joint_seconds": 0,
      "joint_cells": 0,
      "primary_seconds": 4,
      "backup_seconds": 0,
      "shared_links": [],
      "areas": []
    }
  ],
  "links": [
    {
      "name": "ne",
      "outage_seconds": 7
    },
    {
      "name": "se",
      "outage_seconds": 7
    },
    {
      "name": "wn",
      "outage_seconds": 4
    },
    {
      "name": "ws",
      "outage_seconds": 0
    },
    {
      "name": "ns",
      "outage_seconds": 0
    }
  ]
}
