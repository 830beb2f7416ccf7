{
  "note": "7 dark stripes, 24 px across, sloping 51 degrees, 36% dark",
  "palette": {
    "pigment": "#64301c",
    "ground": "#f6ead2"
  },
  "plan": {
    "width": 600,
    "height": 160,
    "seed": 1857679466,
    "warm_up": 185,
    "threshold": 585,
    "inverted": false,
    "first_patch": "anywhere",
    "cells": {
      "urge": 93,
      "excitation": 313,
      "excitation_reach": 2,
      "lean": -25,
      "inhibition": 243,
      "inhibition_reach": 50,
      "drag": 27,
      "drag_reach": 2,
      "tiring": 120,
      "recovery": 196,
      "stamina": 471,
      "collapse_reach": 9
    }
  }
}
