// Writes a strip as a binary PPM picture.
import colors { Color }
import ./strip { Strip }

pub type Dye = Color where it.alpha() == 255, "can't be transparent"
pub data Palette { pigment: Dye, ground: Dye } where pigment != ground, "needs two different colors"

// The newest row goes on top, which makes most tents point upward.
pub fn encode(picture: Strip, palette: Palette) -> List<u8> {
  var bytes = "P6\n{picture.width} {picture.height()}\n255\n".into_bytes()
  for row in reverse picture.rows {
    for pixel in row {
      color = if pixel { palette.pigment } else { palette.ground }
      bytes.extend([color.red(), color.green(), color.blue()])
    }
  }

  bytes
}
