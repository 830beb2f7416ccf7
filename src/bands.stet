// Plain bands, ruled along a field's top and bottom. They're listed from the field outward.
import ./strip { Side, Strip, Tone }

pub data Band { tone: Tone, rows: Side }

// The rows that these bands add to one edge.
pub fn thickness(bands: [Band]) -> Int { bands.sum(band => band.rows) }

// The rows are just those of each band in turn.
spec fn shows(rows: [List<Bool>], bands: [Band]) -> Bool {
  outer = bands.last() else return rows.is_empty()
  start = rows.size - outer.rows
  start >= 0
    and shows(rows[..start], bands[..bands.size - 1])
    and every y in start..rows.size { rows[y].all(pixel => pixel == (outer.tone == :dark)) }
}

fn outward_rows(bands: [Band], width: Side) -> List<List<Bool>> {
  claim result.size == bands.sum(band => band.rows) and every row in result { row.size == width }
  claim shows(result, bands)
  claim every row in result { row.all(pixel => pixel == row[0]) }

  var rows = List<List<Bool>>()
  for band in bands {
    rows.grow_by(band.rows, List.filled(width, band.tone.is_dark))
  }

  rows
}

pub fn around(take field: Strip, bands: [Band]) -> Strip {
  proved require field.rows.size + 2 * bands.sum(band => band.rows) <= strip.max_side
  claim never panics
  claim terminates

  spec margin = bands.sum(band => band.rows)
  claim result.width == field.width and result.rows.size == field.rows.size + 2 * margin

  // Bands cover none of the field, and the two edges mirror each other.
  claim result.rows[margin..margin + field.rows.size] == field.rows
  claim shows(result.rows[margin + field.rows.size..], bands)
  claim result.rows[..margin] == result.rows[margin + field.rows.size..].reversed()

  width = field.width
  outward = outward_rows(bands, width)
  var rows = outward.reversed()
  rows.append(field.rows)
  rows.append(outward)
  Strip { width, rows }
}

pub proof fn make_no_seam(field: Strip, turned: Strip, turn: Int, bands: [Band]) {
  require strip.is_turned(field, turned, turn)
  require field.rows.size + 2 * bands.sum(band => band.rows) <= strip.max_side
  claim strip.is_turned(around(field, bands), around(turned, bands), turn)
}

// Bands as they're written on the command line, such as pale:5,dark:2.
pub data Listed { list: List<Band> = [] }

fn parse_band(text: Str) -> Band? {
  (name, digits) = text.cut(':')
  rows = try (try digits).parse_digits(10)
  Band { tone: try Tone.from_name(name), rows: try Side.of(rows) }
}

pub Listed is Shown {
  fn text(self) -> Text { @list.map(band => "{band.tone.name}:{band.rows}").join(",") }
}

pub Listed is FromText {
  misfit = "must be like pale:5,dark:2, with bands of at least one row that fit in --height"

  fn read(text: Str) -> Listed? {
    var list = List<Band>()
    for part in text.split(',') { list.push(try parse_band(part)) }
    Listed { list }
  }
}
