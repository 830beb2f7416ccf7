{
  "note": "97 pale tents, 31 px across, sloping 45 degrees, 71% dark",
  "palette": {
    "pigment": "#64301c",
    "ground": "#f6ead2"
  },
  "plan": {
    "width": 600,
    "height": 160,
    "seed": 2824859990,
    "warm_up": 256,
    "threshold": 100,
    "inverted": false,
    "first_patch": "anywhere",
    "cells": {
      "urge": -74,
      "excitation": 840,
      "excitation_reach": 1,
      "lean": -1,
      "inhibition": 31,
      "inhibition_reach": 48,
      "drag": 26,
      "drag_reach": 11,
      "tiring": 93,
      "recovery": 500,
      "stamina": 446,
      "collapse_reach": 14
    }
  }
}
