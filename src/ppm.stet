// Writes a strip as a binary PPM picture.
import colors { Color }
import ./strip { Strip }

pub type Dye = Color where it.alpha() == 255, "can't be transparent"
pub data Palette { pigment: Dye, ground: Dye } where pigment != ground, "needs two different colors"

fn header(picture: Strip) -> Text { "P6\n{picture.width} {picture.height()}\n255\n" }

spec fn row_bytes(row: [Bool], palette: Palette) -> [u8] {
  row.flat_map(pixel => if pixel { dye_bytes(palette.pigment) } else { dye_bytes(palette.ground) })
}

spec fn dye_bytes(dye: Dye) -> [u8] { [dye.red(), dye.green(), dye.blue()] }

// The last row's bytes come first.
spec fn raster(rows: [List<Bool>], palette: Palette) -> [u8] {
  if rows.is_empty() { [] } else { raster(rows[1..], palette) + row_bytes(rows[0], palette) }
}

// The newest row goes on top, which makes most tents point upward.
pub fn encode(picture: Strip, palette: Palette) -> List<u8> {
  claim result == header(picture).bytes + raster(picture.rows, palette)

  var bytes = header(picture).into_bytes()
  for y, row in reverse picture.rows {
    invariant bytes == header(picture).bytes + raster(picture.rows[y..], palette)

    spec above = bytes
    for x, pixel in row {
      invariant bytes == above + row_bytes(row[..x], palette)

      color = if pixel { palette.pigment } else { palette.ground }
      bytes.extend([color.red(), color.green(), color.blue()])
    }
  }

  bytes
}
