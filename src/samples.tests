// Pictures and plans that several modules' tests share.
import colors
import ./growth { Plan }
import ./ppm { Palette }
import ./ring
import ./strip { Side, Strip }

// Rows are written top first, as they're drawn, with # for pigment.
pub fn sketch(lines: [Str]) -> Strip {
  Strip { width: lines[0].size, rows: lines.map(line => line.bytes.map(c => c == '#')).reversed() }
}

// Waves of activity travel round this ring, and leave diagonal stripes.
pub const waves = Plan {
  width: 96,
  height: 40,
  seed: 1,
  warm_up: 100,
  threshold: 500,
  inverted: false,
  cells: ring.Settings {
    urge: 1140,
    excitation: 235,
    excitation_reach: 1,
    lean: 100,
    inhibition: 451,
    inhibition_reach: 15,
    drag: 391,
    drag_reach: 3,
    tiring: 500,
    recovery: 1200,
    stamina: 1000,
    collapse_reach: 0,
  },
}

pub const ink_on_paper = Palette { pigment: colors.rgb(0, 0, 0), ground: colors.rgb(255, 255, 255) }

// Here y counts up from the bottom.
pub fn draw(width: Side, height: Side, is_dark: fn(Int, Int) -> Bool) -> Strip {
  Strip { width, rows: List.filled_by(height, y => List.filled_by(width, x => is_dark(x, y))) }
}
