{
  "seed": 3,
  "cells": 10,
  "trial_seconds": 2722,
  "area_km": 10,
  "pairs": [
    {
      "name": "Mill",
      "joint_seconds": 1068,
      "joint_cells": 8,
      "primary_seconds": 1068,
      "backup_seconds": 1068,
      "shared_links": [],
      "areas": [
        {
          "x_km": 0,
          "y_km": 0,
          "nearest_site": "A",
          "joint_seconds": 1068,
          "causes": [
            {
              "primary_link": "bc1",
              "backup_link": "bc2",
              "joint_seconds": 496
            },
            {
              "primary_link": "ab1",
              "backup_link": "ab2",
              "joint_seconds": 456
            },
            {
              "primary_link": "ab1",
              "backup_link": "bc2",
              "joint_seconds": 116
            }
          ]
        }
      ]
    }
  ],
  "links": [
    {
      "name": "bc1",
      "outage_seconds": 826
    },
    {
      "name": "bc2",
      "outage_seconds": 826
    },
    {
      "name": "ab1",
      "outage_seconds": 674
    },
    {
      "name": "ab2",
      "outage_seconds": 674
    }
  ]
}
