# Notes

## Rules that must always hold
1. A strip's left and right sides join with no seam, at any length, whether or not its edges are
   finished.
2. A recipe always grows the same strip again, pixel for pixel and bands included, by whole-number
   arithmetic.
3. I'm never given a run that went blank or solid, and a run isn't refused just because its last row
   is plain.
4. A strip's label, size and darkness are measured from its field alone, whatever I asked for, and a
   search only gives me strips with the label that I asked for.
5. One search never gives me the same border twice, however it's slid. Apart from such a copy of one
   that's kept, no closer match is thrown away to keep a worse one.
6. A search never leaves me a picture without its recipe.
7. A search never replaces or removes a file of mine.
8. With `--whole`, no mark of the listed tone touches the field's top or bottom row.
9. Dropping removes a cut mark entirely, and changes nothing else.
10. A strip that's written with `--length` is exactly that wide, and each repeat in it is the recipe's
    own picture, pixel for pixel, bands included.
11. A search never gives me a border that lost a mark over twice its listed size in height.
12. `grow` never writes to a name that ends in `.json`.

## Other rules

### Growing
- A strip's top and bottom don't join.
- A run has gone blank or solid if under 5% or over 95% of it has pigment, or if an unbroken stretch of
  plain rows is a quarter of its height or more. A plain row is all one tone, and a stretch can have
  rows of both. A run is judged as it grew, and again after any dropping, and bands count in neither.
  As it grew, a stretch that reaches the last row also includes the plain rows that would grow next,
  though they're never drawn or measured. Nothing else above the top matters.
- A recipe that was saved without `first_patch` keeps its old pixels, so rule 2 wins over rule 1. Its
  first ring always has a patch's edge at the join, so with a short `warm_up` the tone changes more
  often there. Adding `"first_patch": "anywhere"` to its plan turns the same picture round the ring by
  a seeded amount.

### Marks and labels
- A mark's pixels connect by their sides and across the join, but not by their corners. It's cut if it
  has a pixel in the top or bottom grown row, whatever its shape.
- A strip has one label at most. Only the shape and tone with the highest share of area times overlap
  can earn it, by meeting README.md's limits on count, share and overlap, even if another meets them
  too. Small cut marks are left out of their tone's area, up to the area of the marks that count. A
  mark counts if it has at least three rows, overlaps its ideal shape by 75%, and is one of these:
  - A stripe slopes at 25 to 65 degrees, and is at least four times as long as it's wide. It can be a
    dash, and needn't run from the bottom to the top. It counts once in a repeat, however often it
    crosses the picture. So narrow strips can miss badly: `find stripes --width 200 --darkness 20`
    comes out about 40% dark.
  - A tent's sides lean opposite ways at 33 to 75 degrees.
  - A dot is within 15 degrees of upright, and at most 1.35 times as long as it's wide.
- Rarely, the same pattern cut at another column counts a mark more or fewer, or reads as the other
  tone. That can happen when a mark goes all the way round, or a measurement is on a limit or a tie.

### Searching
- Besides size and darkness, closeness counts how clean the marks are, how evenly they fill the strip,
  and whether stripes have the edges that were asked for.
- Rule 5 compares the runs within an attempt, and then the attempts. Of two borders that are equally
  close, the earlier attempt's is listed first, and is the one that's kept if they're copies.
- With `--whole`, a run is discarded if its field is listed in the tone that wasn't dropped, or if it
  breaks rule 11, which uses the size as it's listed, in whole pixels. That happens before it's ranked,
  so rule 5 doesn't cover it.
- A recipe only gets `edges` if its search had `--whole` or `--bands`.
- A folder, a dangling link or a link that leaves the folder takes up a name, as anything else does that
  can't be read as a file. A link that leaves the folder also gets a warning on standard error.
- If a search can't write one of its borders, it stops and lists nothing. Those before it stay saved.

### Refusals and limits
- `find` refuses `--whole` with stripes, bands that leave no row to grow, and an empty or malformed
  `--bands`, before it makes the folder.
- A recipe is bad if it has an unknown key or tone, a band of under one row, or a whole picture that's
  taller than 65535 rows. A null `edges` or `drop` counts as left out.
- `grow` exits with 1 for a blank or solid run at any `--length` from 1 to 65535, even one that wouldn't
  join, and even if `--out` would be refused.
- The spec gives no limits. The ranges in `find --help` keep the arithmetic in range. A strip is held
  in memory, at its full length and about four bytes a pixel, while it's written. A search holds one
  for each core.
