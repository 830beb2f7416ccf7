// Measures a finished strip and labels its texture. It sees only the pixels, and knows nothing of
// the settings that grew them or of what the designer asked for.
import ./marks
import ./shapes { Shape, Texture }
import ./strip { Strip, Tone }

// Describes the strip's main marks: those of the shape and tone that account for it best. Their
// fit, size and angle are means by area, so specks hardly count.
pub data Reading {
  likeness: Texture,
  tone: Tone,
  count: Int,
  share: F64,  // How much of their tone's area they make up, from 0 to 1.
  fit: F64,
  size: F64,
  angle: F64,
  darkness: F64,    // The percentage of the whole strip that has pigment.
  patchiness: F64,  // 0 if pigment is spread evenly, and about 1 if half the strip has no marks.
}

const min_count = 3
const min_share = 0.6
const min_fit = 0.86  // A square fits a dot by about 0.83.

// A faint likeness can guide a search, but it doesn't earn the label.
pub fn Reading.label(self) -> Texture? {
  claim (result is not none) == (@share >= 0.6 and @fit >= 0.86)
  claim result is none or result == @likeness

  if @share >= min_share and @fit >= min_fit { @likeness } else { none }
}

// The size in whole pixels, as a listing gives it.
pub fn Reading.listed_size(self) -> Size {
  @size.round().to_int() else panic("a measured size is finite")
}

pub fn Reading.describe(self) -> Text {
  darkness = "{@darkness.to_fixed(0)}% dark"
  texture = @label() else return "no clear texture, {darkness}"
  slope = if texture == :dots { "" } else { ", sloping {@angle.to_fixed(0)} degrees" }
  "{@count} {@tone.name} {texture.name}, {@listed_size()} px across{slope}, {darkness}"
}

data Sighting { tone: Tone, is_cut: Bool, area: F64, shape: Shape? }

// A small mark that the strip's edge has cut can't be judged, so it doesn't count against a
// texture.
fn Sighting.is_offcut(self, usual_area: F64) -> Bool {
  @is_cut and @shape is none and @area <= 2.0 * usual_area
}

// Compares the pigment in eight patches, four across and two up.
fn patchiness(picture: Strip) -> F64 {
  var inked = [0; 8]
  for y, row in picture.rows {
    for quarter in 0..4 {
      part = row[row.size * quarter / 4..row.size * (quarter + 1) / 4]
      inked[2 * y / picture.height() * 4 + quarter] += part.count(pixel => pixel)
    }
  }

  total = inked.sum()
  inked.sum(patch => F64((8 * patch - total).abs())) / F64(8 * min(total, picture.area() - total))
}

fn read_as(likeness: Texture, tone: Tone, sightings: [Sighting], picture: Strip) -> Reading? {
  claim if result is some(found) {
    found.likeness == likeness
      and found.tone == tone
      and found.count >= 3
      and found.count
        == sightings.count(seen => seen.tone == tone and seen.shape?.texture == likeness)
  }

  in_tone = sightings.filter(seen => seen.tone == tone)
  var alike = List<(F64, Shape)>()
  for at, seen in in_tone {
    invariant alike.size == in_tone[..at].count(done => done.shape?.texture == likeness)

    if seen.shape is some(shape) and shape.texture == likeness { alike.push((seen.area, shape)) }
  }

  if alike.size < min_count { return none }

  area = alike.sum(((weight, _)) => weight)
  offcuts = in_tone.filter(seen => seen.is_offcut(area / F64(alike.size))).sum(seen => seen.area)
  Reading {
    likeness,
    tone,
    count: alike.size,
    // A strip that's mostly offcuts can't be labeled by the few marks that are left.
    share: area / (in_tone.sum(seen => seen.area) - min(offcuts, area)),
    fit: alike.sum(((weight, shape)) => weight * shape.fit) / area,
    size: alike.sum(((weight, shape)) => weight * shape.size) / area,
    angle: alike.sum(((weight, shape)) => weight * shape.angle) / area,
    darkness: 100.0 * F64(picture.inked_area()) / F64(picture.area()),
    patchiness: patchiness(picture),
  }
}

// Pale stripes aren't listed, since they're just the gaps between dark ones.
const kinds: [(Texture, Tone); 5] = [
  (:tents, :dark),
  (:tents, :pale),
  (:stripes, :dark),
  (:dots, :dark),
  (:dots, :pale),
]

spec fn is_main_mark(mark: marks.Mark, picture: Strip, found: Reading) -> Bool {
  mark.tone == found.tone and shapes.recognize(mark, picture.rows.size)?.texture == found.likeness
}

// Returns none if the strip isn't even faintly like any texture.
pub fn measure(picture: Strip) -> Reading? {
  // It counts just the marks of the shape and tone that it names, and there are at least three.
  claim if result is some(found) {
    found.count >= 3
      and found.count == marks.find(picture).count(mark => is_main_mark(mark, picture, found))
  }

  claim if result is some(found) {
    identical(found.darkness, 100.0 * F64(picture.inked_area()) / F64(picture.area()))
  }

  sightings = marks.find(picture).map(mark => Sighting {
    tone: mark.tone,
    is_cut: mark.is_cut(picture.height()),
    area: F64(mark.area()),
    shape: shapes.recognize(mark, picture.height()),
  })

  kinds
    .filter_map(((likeness, tone)) => read_as(likeness, tone, sightings, picture))
    .max_by(found => found.share * found.fit)
}
