// What a designer asks for, and how far a strip is from it.
import ./reading { Reading }
import ./shapes { Texture }
import ./strip { Side }

pub type MarkSize = Int where 2 <= it <= 200
pub type Darkness = Int where 5 <= it <= 95  // Past these, a strip counts as blank or solid.

pub data Request {
  texture: Texture,
  size: MarkSize,
  darkness: Darkness,
  width: Side,
  height: Side,            // Rows in the field, without any bands.
  straight: Bool = false,  // Stripes should have straight edges, and not toothed ones.
  whole: Bool = false,     // The marks that the top or bottom cuts should be dropped.
}

// Perfect bands look ruled and not grown, so the best stripes leave room for teeth on an edge.
fn Request.best_fit(self) -> F64 {
  if @texture == :stripes and not @straight { 0.88 } else { 1.0 }
}

// A perfect match is at 0. Missing the size by 10% adds 100, as does missing the darkness by 4
// points.
pub fn Request.distance(self, found: Reading) -> Int {
  size_error = (found.size - F64(@size)).abs() / min(found.size, F64(@size))
  darkness_error = (found.darkness - F64(@darkness)).abs()
  flaws = 1.0 - found.share * (1.0 - (found.fit - @best_fit()).abs())
  distance = 1000.0 * size_error + 25.0 * darkness_error + 2000.0 * flaws + 500.0 * found.patchiness
  distance.round().to_int() else panic("a measured mark has a size above 0")
}
