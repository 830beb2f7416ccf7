// Plain bands, ruled along a field's top and bottom. They're listed from the field outward.
import ./strip { Side, Strip, Tone }

pub data Band { tone: Tone, rows: Side }

// The rows that these bands add to one edge.
pub fn thickness(bands: [Band]) -> Int { bands.sum(band => band.rows) }

pub fn around(take field: Strip, bands: [Band]) -> Strip {
  require field.rows.size + 2 * thickness(bands) <= strip.max_side

  width = field.width
  outward = bands.flat_map(band => List.filled(band.rows, List.filled(width, band.tone.is_dark)))
  var rows = outward.reversed()
  rows.append(field.rows)
  rows.append(outward)
  Strip { width, rows }
}
