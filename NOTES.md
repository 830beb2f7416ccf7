# Notes

## Open questions
- Rules 1 and 2 conflict for a recipe that was saved without `first_patch`. Its first ring always has
  a patch's edge at the join, so with a short `warm_up` the tone changes more often there. Rule 2
  wins, and it grows as it always did. Adding `"first_patch": "anywhere"` to its plan, as `find`
  does, turns the same picture round the ring by a seeded amount.
- Is a run blank if it only ends between two rows of marks? Here it is, so `grow` refuses some edited
  heights of a healthy recipe: 51 of the 240 from 80 to 319, for one border of `find dots --darkness
  15 --width 200`. The alternative is to grow a little further and see if the pattern comes back,
  which would also change what searches find.
- Should one or two stripes in a repeat earn the label? A stripe that winds round the ring is one
  mark, however often it crosses the picture, and a label needs three. So `find stripes --width 200
  --darkness 20` gives three stripes that are about 40% dark, and `--width 100` gives one border of
  16 px stripes when 24 were wanted. The alternative is to count each crossing.
- Are rows of diagonal dashes stripes? They are here if each is four times as long as it's wide, and
  they can come first on a narrow strip, as in `find stripes --width 100 --height 2000`. The
  alternative is to require that a stripe runs from the bottom to the top.
- The spec doesn't say what size and darkness measure. Here size is pixels across one mark, and
  darkness is the share of the strip that has pigment, not the shade of that pigment.
- It doesn't say whether pale marks on a dark ground count. They do here, as on a marbled cone
  shell, since dark tents or dots can't cover most of a strip and stay apart.

## Rules that must always hold
1. A strip's left and right sides join with no seam.
2. A recipe always grows the same strip again, pixel for pixel, by whole-number arithmetic.
3. I'm never given a run that went blank or solid.
4. A strip's label, size and darkness are measured from its picture, whatever I asked for, and a
   search only gives me strips with the label that I asked for.
5. No closer match is thrown away to keep a worse one.
6. A search never leaves me a picture without its recipe.
7. A search never replaces or removes a file of mine.

## Other rules
- A run has gone blank or solid if under 5% or over 95% of it has pigment, if its last row is all one
  tone, or if rows like that go on for a quarter of its height.
- The newest row is drawn at the top, so that most tents point up. The top and bottom don't join.
- A label needs three marks of one shape and tone, which make up 60% of that tone's area and overlap
  their ideal shapes by 86%. Small marks that the top or bottom has cut are left out of that area,
  up to the area of the marks that count.
- A strip has one label at most. The shape and tone with the highest share times overlap is the only
  one that can earn it, even if another is within those limits.
- Rarely, the same pattern cut at another column counts a mark more or fewer, or reads as the other
  tone. That can happen when a mark goes all the way round, or a measurement is on a limit or a tie.
- Only whole tents and dots are counted. A stripe slopes at 25 to 65 degrees, and is at least four
  times as long as it's wide. A tent's sides lean opposite ways at 33 to 75 degrees. A dot is within
  15 degrees of upright, and at most 1.35 times as long as it's wide. Each mark has at least three
  rows, and overlaps its ideal shape by 75%.
- Size and darkness are preferences. The closest matches are saved even if they're far off, and the
  listing says what they measure.
- Closeness also counts how clean the marks are, and how evenly they fill the strip. Teeth on
  stripes, or none with `--straight`, are a preference in the same way.
- Each attempt offers only its best run, so rule 5 compares the runs within an attempt, and then the
  attempts. Otherwise the results would be near copies of each other.
- A file's name has its recipe's checksum, so a later search adds to a folder. If a different
  recipe or picture has that name, such as one that was edited, it adds -2, -3 and so on.
- If a search can't write one of its borders, it stops and lists nothing. Those before it stay saved.
- `grow` replaces the picture at `--out`, but refuses to write over the recipe that it's reading.
- The spec gives no limits. The ranges in `find --help` keep the arithmetic in range. A strip is held
  in memory, at about four bytes a pixel while it's written. A search holds one for each core.
