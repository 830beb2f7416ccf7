// Proves that the flood in `without_cut_marks` finds just the cut marks, wherever the join falls.
// Nothing in this file runs.
part of dropping

spec fn has_same_sides(picture: Strip, rows: [List<Bool>]) -> Bool {
  rows.size == picture.rows.size and every row in rows { row.size == picture.width }
}

spec fn is_dropped(picture: Strip, rows: [List<Bool>], pixel: Pixel) -> Bool {
  require has_same_sides(picture, rows)

  is_inside(picture, pixel) and rows[pixel.y][pixel.x] != picture.rows[pixel.y][pixel.x]
}

spec fn area_of(rows: [List<Bool>], tone: Tone) -> Int {
  claim result >= 0

  rows.sum(row => row.count(pixel => pixel == tone.is_dark))
}

// Only cut marks have been dropped, or are about to be.
spec fn stays_in_cut_marks(
  picture: Strip,
  tone: Tone,
  rows: [List<Bool>],
  to_visit: Deque<Pixel>,
) -> Bool {
  require has_same_sides(picture, rows)

  (every pixel: Pixel {
    if is_dropped(picture, rows, pixel) {
      is_in_cut_mark(picture, tone, pixel) and has_tone(picture, tone, pixel)
    }
  })
    and every pixel: Pixel {
      if to_visit.has(pixel) {
        0 <= pixel.x < picture.width
          and (is_in_cut_mark(picture, tone, pixel) or not has_tone(picture, tone, pixel))
      }
    }
}

// A pixel of this tone is dropped or in the queue, if it's on an edge or beside a dropped one.
spec fn misses_nothing(
  picture: Strip,
  tone: Tone,
  rows: [List<Bool>],
  to_visit: Deque<Pixel>,
) -> Bool {
  require has_same_sides(picture, rows)

  every pixel: Pixel {
    if has_tone(picture, tone, pixel)
        and not is_dropped(picture, rows, pixel)
        and not to_visit.has(pixel) {
      not is_on_edge(picture, pixel) and every next: Pixel {
        if share_a_side(pixel, next, picture.width) { not is_dropped(picture, rows, next) }
      }
    }
  }
}

proof fn cut_spreads(picture: Strip, tone: Tone, pixel: Pixel) {
  require is_in_cut_mark(picture, tone, pixel)
  claim every next: Pixel {
    if has_tone(picture, tone, next) and share_a_side(next, pixel, picture.width) {
      is_in_cut_mark(picture, tone, next)
    }
  } by {
    prove every steps: Steps {
      if reaches_edge(picture, tone, pixel, steps.count) {
        reaches_edge(picture, tone, next, Steps { count: steps.count + 1 }.count)
      }
    }
  }
}

// The flood has nowhere left to go.
spec fn has_stopped(picture: Strip, tone: Tone, rows: [List<Bool>]) -> Bool {
  has_same_sides(picture, rows) and every pixel: Pixel {
    if has_tone(picture, tone, pixel) and not is_dropped(picture, rows, pixel) {
      not is_on_edge(picture, pixel) and every next: Pixel {
        if share_a_side(pixel, next, picture.width) { not is_dropped(picture, rows, next) }
      }
    }
  }
}

proof fn flood_reaches(picture: Strip, tone: Tone, rows: [List<Bool>], steps: Int) {
  require has_stopped(picture, tone, rows)
  claim every pixel: Pixel {
    if reaches_edge(picture, tone, pixel, steps) { is_dropped(picture, rows, pixel) }
  }

  decreases max(steps, 0)

  if steps > 0 { flood_reaches(picture, tone, rows, steps - 1) }
}

proof fn flood_is_complete(picture: Strip, tone: Tone, rows: [List<Bool>]) {
  require has_stopped(picture, tone, rows)
  claim every pixel: Pixel {
    if is_in_cut_mark(picture, tone, pixel) { is_dropped(picture, rows, pixel) }
  }

  prove every steps: Steps {
    every pixel: Pixel {
      if reaches_edge(picture, tone, pixel, steps.count) { is_dropped(picture, rows, pixel) }
    }
  } by {
    flood_reaches(picture, tone, rows, steps.count)
  }
}

proof fn edges_are_clear(picture: Strip, tone: Tone, rows: [List<Bool>]) {
  require has_stopped(picture, tone, rows)
  require every pixel: Pixel {
    if is_dropped(picture, rows, pixel) { has_tone(picture, tone, pixel) }
  }

  claim every x in 0..picture.width {
    rows[0][x] != tone.is_dark and rows[rows.size - 1][x] != tone.is_dark
  } by {
    spec bottom = Pixel { x, y: 0 }
    spec top = Pixel { x, y: rows.size - 1 }
    prove is_dropped(picture, rows, bottom) == has_tone(picture, tone, bottom)
    prove is_dropped(picture, rows, top) == has_tone(picture, tone, top)
  }
}

spec fn moved(picture: Strip, pixel: Pixel, turn: Int) -> Pixel {
  require is_inside(picture, pixel), 0 <= turn <= picture.width

  Pixel { x: picture.column_after(pixel.x, turn), y: pixel.y }
}

proof fn path_turns(
  picture: Strip,
  turned: Strip,
  turn: Int,
  tone: Tone,
  pixel: Pixel,
  steps: Int,
) {
  require strip.is_turned(picture, turned, turn), reaches_edge(turned, tone, pixel, steps)
  claim reaches_edge(picture, tone, moved(picture, pixel, turn), steps)
  decreases max(steps, 0)

  if not is_on_edge(turned, pixel) {
    prove every next: Pixel {
      if share_a_side(pixel, next, picture.width) and reaches_edge(turned, tone, next, steps - 1) {
        reaches_edge(picture, tone, moved(picture, pixel, turn), steps)
      }
    } by {
      path_turns(picture, turned, turn, tone, next, steps - 1)
    }
  }
}

proof fn stays_cut(picture: Strip, turned: Strip, turn: Int, tone: Tone, pixel: Pixel) {
  require strip.is_turned(picture, turned, turn), is_inside(picture, pixel)
  claim if is_in_cut_mark(turned, tone, pixel) {
    is_in_cut_mark(picture, tone, moved(picture, pixel, turn))
  }

  prove every steps: Steps {
    if reaches_edge(turned, tone, pixel, steps.count) {
      reaches_edge(picture, tone, moved(picture, pixel, turn), steps.count)
    }
  } by {
    path_turns(picture, turned, turn, tone, pixel, steps.count)
  }
}
