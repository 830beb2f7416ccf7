# Notes

## Rules that must always hold
1. A strip's left and right sides join with no seam, at any length, whether or not its edges are
   finished.
2. A recipe always grows the same strip again, pixel for pixel and bands included, by whole-number
   arithmetic.
3. I'm never given a run that went blank or solid, and a run isn't refused just because its last row
   is plain.
4. A strip's label, size and darkness are measured from its field alone, whatever I asked for, and a
   search only gives me strips with the label that I asked for.
5. No closer match is thrown away to keep a worse one, unless it's a copy of one that's kept.
6. A search never leaves me a picture without its recipe.
7. A search never replaces or removes a file of mine.
8. With `--whole`, no mark of the listed tone touches the field's top or bottom row.
9. Dropping removes a cut mark entirely, and changes nothing else.
10. Each repeat in a long strip is the recipe's own picture, pixel for pixel, bands included.
11. A strip that's written with `--length` is exactly that wide.
12. A search never gives me a border that lost a mark over twice its listed size in height.
13. `grow` never writes to a name that ends in `.json`.
14. One search never gives me the same border twice, however it's slid.

## Other rules
- The field is the plan's rows, after any dropping and without any bands. A mark is cut if it has a
  pixel in the top or bottom grown row, whatever its shape. Its pixels connect by their sides and
  across the join, but not by their corners.
- A run has gone blank or solid if, as grown, under 5% or over 95% of it has pigment, or if an
  unbroken stretch of plain rows is a quarter of its height or more. A plain row is all one tone, and
  a stretch can have rows of both.
- If the last row is plain, its stretch includes the plain rows that would grow next, above the top.
  Those are never drawn or measured. If the last row isn't plain, nothing above it matters.
- A run that passes as grown has still gone blank or solid if its field breaks the same limits. That
  check counts no rows above the top. Bands count in neither.
- A recipe is bad if it has an unknown key or tone, a band of under one row, or a whole picture that's
  taller than 65535 rows. A null `edges` or `drop` counts as left out.
- A search with `--whole` discards a run whose field is listed in the tone that it didn't drop.
- Rule 12 counts the rows that a dropped mark spans, against the size as it's listed, in whole pixels.
  A run that breaks it is discarded before it's ranked, so rule 5 doesn't cover it.
- `find` refuses `--whole` with stripes, bands that leave no row to grow, and an empty or malformed
  `--bands`, before it makes the folder. It only saves `edges` if it has `--whole` or `--bands`.
- A recipe that was saved without `first_patch` keeps its old pixels, so rule 2 wins over rule 1. Its
  first ring always has a patch's edge at the join, so with a short `warm_up` the tone changes more
  often there. Adding `"first_patch": "anywhere"` to its plan, as `find` does, turns the same picture
  round the ring by a seeded amount.
- The newest row is drawn at the top, so that most tents point up. The top and bottom don't join.
- Size is pixels across one mark. Darkness is the share of the field that has pigment, not the shade
  of that pigment.
- Pale marks on a dark ground count, as on a marbled cone shell.
- A label needs three marks of one shape and tone, which make up 60% of that tone's area and overlap
  their ideal shapes by 86%. Small marks that the top or bottom has cut are left out of that area,
  up to the area of the marks that count.
- A label needs three stripes in a repeat, however often each crosses the picture. So narrow strips
  can miss badly: `find stripes --width 200 --darkness 20` comes out about 40% dark.
- Diagonal dashes are stripes if they're long enough. They needn't run from the bottom to the top.
- A strip has one label at most. The shape and tone with the highest share times overlap is the only
  one that can earn it, even if another is within those limits.
- Rarely, the same pattern cut at another column counts a mark more or fewer, or reads as the other
  tone. That can happen when a mark goes all the way round, or a measurement is on a limit or a tie.
- Only whole tents and dots are counted. A stripe slopes at 25 to 65 degrees, and is at least four
  times as long as it's wide. A tent's sides lean opposite ways at 33 to 75 degrees. A dot is within
  15 degrees of upright, and at most 1.35 times as long as it's wide. Each mark has at least three
  rows, and overlaps its ideal shape by 75%.
- Size and darkness are preferences. The closest matches are saved even if they're far off, and the
  listing says what they measure.
- Closeness also counts how clean the marks are, and how evenly they fill the strip. Teeth on
  stripes, or none with `--straight`, are a preference in the same way.
- Each attempt offers only its best run, so rule 5 compares the runs within an attempt, and then the
  attempts. Otherwise the results would be near copies of each other. Of two that are equally close,
  the earlier attempt's is listed first, and is the one that's kept if they're copies.
- A file's name has its recipe's checksum, so a later search adds to a folder. If a different
  recipe or picture has that name, such as one that was edited, it adds -2, -3 and so on. It does the
  same if what's there can't be read as a file, such as a folder, a dangling link or a link that leaves
  the folder. That last kind also gets a warning on standard error.
- If a search can't write one of its borders, it stops and lists nothing. Those before it stay saved.
- `grow` gives a `--length` just if the picture would start over, pixel for pixel, right after the
  strip's end. That's any multiple of the recipe's width, or of a shorter stretch that the picture
  repeats exactly. Any other length exits with 2, even if it only cuts through bare ground.
- A blank or solid run exits with 1 at any `--length` from 1 to 65535, even one that wouldn't join,
  and even if `--out` would be refused.
- The spec gives no limits. The ranges in `find --help` keep the arithmetic in range. A strip is held
  in memory, at its full length and about four bytes a pixel, while it's written. A search holds one
  for each core.
