# Reviews

## 2027-01-08, at 81cc1a8 (after `grow --length`)

No bug found.

### What I tried
- `grow --length` on 3,000 varied recipes, old and new, at about 16,000 lengths, against a separate
  model of dropping, bands and repeating. Pixels and exit codes all agreed, and every refusal left
  `--out` alone. About 1,000 were written, 25 of them ending at a shorter repeat.
- 1,200 brief searches, down to 1 x 1. None panicked, and all 461 borders grew again from their
  recipes, had the listed darkness, and had clear edges with `--whole`. I also ran 42 full searches,
  at ordinary and extreme sizes and darknesses, and looked at their pictures.
- Odd lengths, colors and file names. Recipes that were cut short, doubled, piped in or had a key twice.
  `--out` as a link, a pipe, a full device, and the recipe itself under other names.
- Six searches in one folder at once, a search over edited and cut-short files, and killing `grow` as
  it wrote. No file was lost.
- Large strips: 65535 x 4000 took 2 s and 1 GB, and 15420 x 65535 took 7 s and 4 GB. I didn't run
  65535 x 65535.

### For the owner to decide
README.md or NOTES.md names each of these gaps, so none counts as a bug.

1. **Most lengths are refused.** `grow recipes/dots.json --length 601 -o trim.ppm` exits with 2, as does
   65535. A print shop's exact length has to be rounded up and cropped elsewhere. This is the open
   question in NOTES.md.
2. **`--whole` can leave a deep bite in a hem of tents.** The best match of
   `find tents --whole --darkness 70`, tents-b6d5c5cc, has a plain triangle that reaches 71 of its 160
   rows up from the bottom, where the usual gap is 14. The third match of `find tents --whole` has one
   of 76 rows. The listing gives no hint of either.
3. **Narrow stripes miss the darkness.** `find stripes --width 200 --darkness 20` gives 38% to 42%, and
   exits with 0. At the default width, `--darkness 5` gives 17%. The listing has the true figures.
4. **One bad name stops a search.** If the second picture's name is a dangling link, or a link that
   leaves the folder, `find` exits with 3 and doesn't try `-2`. The first border is saved but not listed,
   and the rest aren't saved.
5. **An old recipe with no warm-up favors the join.** Take recipes/stripes.json at 300 x 40, without
   `first_patch` and with `warm_up` 0. Over 300 seeds, its bottom five rows change tone at the join 206
   times, against 24 at an average column. `--length` repeats that at each join. At `warm_up` 100
   it's gone.
6. **Nothing warns of the memory that a huge strip needs.** At four bytes a pixel, the largest that's
   allowed needs about 16 GB.
