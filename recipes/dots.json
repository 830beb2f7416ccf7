{
  "note": "62 dark dots, 24 px across, 34% dark",
  "palette": {
    "pigment": "#64301c",
    "ground": "#f6ead2"
  },
  "plan": {
    "width": 600,
    "height": 160,
    "seed": 2264243679,
    "warm_up": 167,
    "threshold": 341,
    "inverted": false,
    "first_patch": "anywhere",
    "cells": {
      "urge": 2289,
      "excitation": 210,
      "excitation_reach": 8,
      "lean": 0,
      "inhibition": 197,
      "inhibition_reach": 55,
      "drag": 1028,
      "drag_reach": 25,
      "tiring": 195,
      "recovery": 370,
      "stamina": 776,
      "collapse_reach": 1
    }
  }
}
