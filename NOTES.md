# Notes

## Open questions
- The spec doesn't say what size and darkness measure. Here size is pixels across one mark, and
  darkness is the share of the strip that has pigment, not the shade of that pigment.
- It doesn't say whether pale marks on a dark ground count. They do here, as on a marbled cone
  shell, since dark tents or dots can't cover most of a strip and stay apart.

## Rules that must always hold
1. A strip's left and right sides join with no seam.
2. A recipe always grows the same strip again, pixel for pixel, by whole-number arithmetic.
3. I'm never given a run that went blank or solid.
4. A strip's label, size and darkness are measured from its picture, whatever I asked for, and a
   search only gives me strips with the label that I asked for.
5. No closer match is thrown away to keep a worse one.
6. A search never leaves me a picture without its recipe.
