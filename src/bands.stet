// Plain bands, ruled along a field's top and bottom. They're listed from the field outward.
import ./strip { Side, Strip, Tone }

pub data Band { tone: Tone, rows: Side }

// The rows that these bands add to one edge.
pub fn thickness(bands: [Band]) -> Int { bands.sum(band => band.rows) }

pub fn around(take field: Strip, bands: [Band]) -> Strip {
  require field.rows.size + 2 * thickness(bands) <= strip.max_side

  width = field.width
  outward = bands.flat_map(band => List.filled(band.rows, List.filled(width, band.tone.is_dark)))
  var rows = outward.reversed()
  rows.append(field.rows)
  rows.append(outward)
  Strip { width, rows }
}

// Bands as they're written on the command line, such as pale:5,dark:2.
pub data Listed { bands: List<Band> }

fn parse_band(text: Str) -> Band? {
  (name, digits) = text.cut(':')
  rows = try (try digits).parse_digits(10)
  Band { tone: try Tone.from_name(name), rows: try Side.of(rows) }
}

pub Listed is Shown {
  fn text(self) -> Text { @bands.map(band => "{band.tone.name}:{band.rows}").join(",") }
}

pub Listed is FromText {
  misfit = "must be like pale:5,dark:2, with bands of at least one row that fit in --height"

  fn read(text: Str) -> Listed? {
    var bands = List<Band>()
    for part in text.split(',') { bands.push(try parse_band(part)) }
    Listed { bands }
  }
}
