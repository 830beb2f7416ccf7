// Pictures and plans that several modules' tests share.
import colors
import ./bands { Band }
import ./growth { Plan }
import ./ppm { Palette }
import ./ring
import ./strip { Side, Strip }

// Rows are written top first, as they're drawn, with # for pigment.
pub fn sketch(lines: [Str]) -> Strip {
  Strip { width: lines[0].size, rows: lines.map(line => line.bytes.map(c => c == '#')).reversed() }
}

// Waves of activity travel round this ring, and leave diagonal stripes.
pub const waves = Plan {
  width: 96,
  height: 40,
  seed: 1,
  warm_up: 100,
  threshold: 500,
  inverted: false,
  cells: ring.Settings {
    urge: 1140,
    excitation: 235,
    excitation_reach: 1,
    lean: 100,
    inhibition: 451,
    inhibition_reach: 15,
    drag: 391,
    drag_reach: 3,
    tiring: 500,
    recovery: 1200,
    stamina: 1000,
    collapse_reach: 0,
  },
}

// Sparse dots, which end between two of their rows.
pub const cuff = Plan {
  width: 200,
  height: 100,
  seed: 719428361,
  warm_up: 190,
  threshold: 317,
  inverted: false,
  first_patch: :anywhere,
  cells: ring.Settings {
    urge: 1110,
    excitation: 283,
    excitation_reach: 11,
    lean: 1,
    inhibition: 190,
    inhibition_reach: 45,
    drag: 1051,
    drag_reach: 25,
    tiring: 123,
    recovery: 106,
    stamina: 848,
    collapse_reach: 1,
  },
}

// Small dots, with a few plain rows after every second row of them.
pub const spaced_dots = Plan {
  width: 24,
  height: 23,
  seed: 563426103,
  warm_up: 36,
  threshold: 380,
  inverted: false,
  first_patch: :anywhere,
  cells: ring.Settings {
    urge: 1720,
    excitation: 250,
    excitation_reach: 2,
    lean: 0,
    inhibition: 104,
    inhibition_reach: 8,
    drag: 1973,
    drag_reach: 6,
    tiring: 660,
    recovery: 790,
    stamina: 444,
    collapse_reach: 1,
  },
}

// The last row is the first of three plain ones, and then the dots come back.
pub const close_dots = Plan {
  width: 24,
  height: 13,
  seed: 66827235,
  warm_up: 58,
  threshold: 346,
  inverted: false,
  first_patch: :anywhere,
  cells: ring.Settings {
    urge: 1250,
    excitation: 265,
    excitation_reach: 3,
    lean: -1,
    inhibition: 139,
    inhibition_reach: 9,
    drag: 1769,
    drag_reach: 6,
    tiring: 539,
    recovery: 736,
    stamina: 682,
    collapse_reach: 2,
  },
}

// The last row is the last that has any pigment, however long it grows.
pub const dying = Plan {
  ..spaced_dots,
  height: 54,
  seed: 382,
  warm_up: 0,
  cells: ring.Settings { ..spaced_dots.cells, inhibition_reach: 2, drag_reach: 5 },
}

// From its 32nd row on, the whole ring is pale and dark by turns.
pub const flashing = Plan {
  ..spaced_dots,
  warm_up: 0,
  cells: ring.Settings {
    ..spaced_dots.cells,
    excitation_reach: 1,
    inhibition: 60,
    drag: 500,
    drag_reach: 4,
    stamina: 0,
  },
}

// It has stretches of up to ten plain rows, some with rows of both tones, and then comes back.
pub const faltering = Plan {
  ..flashing,
  cells: ring.Settings {
    ..flashing.cells,
    excitation_reach: 4,
    inhibition: 40,
    drag: 1200,
    drag_reach: 0,
    stamina: 100,
  },
}

// Upright bars, which all run from the bottom to the top.
pub const bars = Plan {
  width: 30,
  height: 12,
  seed: 3287119633,
  warm_up: 14,
  threshold: 455,
  inverted: false,
  first_patch: :anywhere,
  cells: ring.Settings {
    urge: 576,
    excitation: 267,
    excitation_reach: 1,
    lean: 81,
    inhibition: 156,
    inhibition_reach: 7,
    drag: 146,
    drag_reach: 0,
    tiring: 5305,
    recovery: 1809,
    stamina: 1000,
    collapse_reach: 3,
  },
}

// Small dark tents. Some cross the join, and some touch at their corners.
pub const small_tents = Plan {
  width: 30,
  height: 24,
  seed: 741004759,
  warm_up: 300,
  threshold: 338,
  inverted: true,
  first_patch: :anywhere,
  cells: ring.Settings {
    urge: 390,
    excitation: 586,
    excitation_reach: 1,
    lean: 0,
    inhibition: 84,
    inhibition_reach: 12,
    drag: 76,
    drag_reach: 6,
    tiring: 1030,
    recovery: 3978,
    stamina: 605,
    collapse_reach: 3,
  },
}

// Pale dots on a dark ground. Dropping the cut ones leaves four plain rows at the bottom.
pub const pale_dots = Plan {
  width: 30,
  height: 17,
  seed: 3020223150,
  warm_up: 48,
  threshold: 4,
  inverted: true,
  first_patch: :anywhere,
  cells: ring.Settings {
    urge: 1260,
    excitation: 273,
    excitation_reach: 2,
    lean: 1,
    inhibition: 293,
    inhibition_reach: 14,
    drag: 1834,
    drag_reach: 6,
    tiring: 880,
    recovery: 1069,
    stamina: 1000,
    collapse_reach: 1,
  },
}

// A search found these dots, which have settled so that they repeat exactly every 20 pixels.
pub const even_dots = Plan {
  width: 60,
  height: 24,
  seed: 987359875,
  warm_up: 31,
  threshold: 218,
  inverted: false,
  first_patch: :anywhere,
  cells: ring.Settings {
    urge: 1613,
    excitation: 206,
    excitation_reach: 3,
    lean: 1,
    inhibition: 308,
    inhibition_reach: 13,
    drag: 1650,
    drag_reach: 6,
    tiring: 741,
    recovery: 2153,
    stamina: 767,
    collapse_reach: 0,
  },
}

// An older search saved this as dots-19d1c468. One of its cut marks is 104 rows tall.
pub const bitten_dots = Plan {
  width: 600,
  height: 160,
  seed: 1115010948,
  warm_up: 179,
  threshold: 52,
  inverted: false,
  first_patch: :anywhere,
  cells: ring.Settings {
    urge: 1123,
    excitation: 96,
    excitation_reach: 9,
    lean: -2,
    inhibition: 203,
    inhibition_reach: 56,
    drag: 2051,
    drag_reach: 23,
    tiring: 48,
    recovery: 244,
    stamina: 813,
    collapse_reach: 0,
  },
}

// Once its cut dark marks have gone, its most tent-like marks are pale.
pub const two_toned = Plan {
  width: 40,
  height: 24,
  seed: 4025508821,
  warm_up: 300,
  threshold: 63,
  inverted: true,
  first_patch: :anywhere,
  cells: ring.Settings {
    urge: -442,
    excitation: 624,
    excitation_reach: 1,
    lean: 0,
    inhibition: 17,
    inhibition_reach: 4,
    drag: 32,
    drag_reach: 2,
    tiring: 1400,
    recovery: 4116,
    stamina: 339,
    collapse_reach: 2,
  },
}

pub fn dark(rows: Side) -> Band { Band { tone: :dark, rows } }
pub fn pale(rows: Side) -> Band { Band { tone: :pale, rows } }

// A recipe's edges, as JSON, for `pale_dots`.
pub const hem = `{"drop": "pale", "bands": [{"tone": "dark", "rows": 2}, `
  + `{"tone": "pale", "rows": 1}, {"tone": "dark", "rows": 3}]}`

pub const ink_on_paper = Palette { pigment: colors.rgb(0, 0, 0), ground: colors.rgb(255, 255, 255) }

// Here y counts up from the bottom.
pub fn draw(width: Side, height: Side, is_dark: fn(Int, Int) -> Bool) -> Strip {
  Strip { width, rows: List.filled_by(height, y => List.filled_by(width, x => is_dark(x, y))) }
}
