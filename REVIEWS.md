# Reviews

## 2027-01-08, at 81cc1a8 (after `grow --length`)

No bug found.

### What I tried
- `grow --length` on 3,000 varied recipes, old and new, at about 16,000 lengths, against a separate
  model of dropping, bands and repeating. Pixels and exit codes all agreed, and every refusal left
  `--out` alone. About 1,000 were written, 25 of them ending at a shorter repeat.
- 1,200 brief searches, down to 1 x 1. None panicked, and all 461 borders grew again from their
  recipes, had the listed darkness, and had clear edges with `--whole`. I also ran 42 full searches,
  at ordinary and extreme sizes and darknesses, and looked at their pictures.
- Odd lengths, colors and file names. Recipes that were cut short, doubled, piped in or had a key twice.
  `--out` as a link, a pipe, a full device, and the recipe itself under other names.
- Six searches in one folder at once, a search over edited and cut-short files, and killing `grow` as
  it wrote. No file was lost.
- Large strips: 65535 x 4000 took 2 s and 1 GB, and 15420 x 65535 took 7 s and 4 GB. I didn't run
  65535 x 65535.

### For the owner to decide
README.md or NOTES.md names each of these gaps, so none counts as a bug.

1. **Most lengths are refused.** `grow recipes/dots.json --length 601 -o trim.ppm` exits with 2, as does
   65535. A print shop's exact length has to be rounded up and cropped elsewhere. This is the open
   question in NOTES.md.
2. **`--whole` can leave a deep bite in a hem of tents.** The best match of
   `find tents --whole --darkness 70`, tents-b6d5c5cc, has a plain triangle that reaches 71 of its 160
   rows up from the bottom, where the usual gap is 14. The third match of `find tents --whole` has one
   of 76 rows. The listing gives no hint of either.
3. **Narrow stripes miss the darkness.** `find stripes --width 200 --darkness 20` gives 38% to 42%, and
   exits with 0. At the default width, `--darkness 5` gives 17%. The listing has the true figures.
4. **One bad name stops a search.** If the second picture's name is a dangling link, or a link that
   leaves the folder, `find` exits with 3 and doesn't try `-2`. The first border is saved but not listed,
   and the rest aren't saved.
5. **An old recipe with no warm-up favors the join.** Take recipes/stripes.json at 300 x 40, without
   `first_patch` and with `warm_up` 0. Over 300 seeds, its bottom five rows change tone at the join 206
   times, against 24 at an average column. `--length` repeats that at each join. At `warm_up` 100
   it's gone.
6. **Nothing warns of the memory that a huge strip needs.** At four bytes a pixel, the largest that's
   allowed needs about 16 GB.

## 2027-01-08, at 7e064fd (a second look)

One small bug found.

### Bug: a search can give the same border twice
- **Input:** `find stripes --straight --size 4 --width 48 --height 32 --seed 13 -o borders`
- **Right answer:** three different borders. README.md says that you get "`--keep` different borders,
  if that many were found". There were enough, since `--keep 16` saves 15 different pictures.
- **What it did:** it listed three and exited with 0, but the first two, stripes-457ba5bb.ppm and
  stripes-9e0a1c73.ppm, are the same byte for byte.

More often the copy is slid sideways, which is the same border once it repeats. With `--seed 14`, all
three are one picture, slid by 14 and 16 px. Of seeds 1 to 20, eight give a copy of either kind,
including the default seed. The widest case that I saw was
`find stripes --straight --size 8 --width 100 --seed 3`. Tents do it too, in
`find tents --whole --size 8 --width 32 --height 16 --seed 13`. I saw none among the best three
straight stripes at widths of 150, 200, 300 and 600, with ten seeds each.

### What I tried
- Labels, against a separate model of marks and shapes, on 2,605 borders from 1,500 brief searches and
  on 29 full searches. Every label, count, size, slope and darkness agreed. The model uses the same
  formulas, so I also looked at about 100 of the pictures, including 20 that earned their labels narrowly.
- The rule for blank and solid runs, at about 8,800 pairs of a recipe and a height, judged from a taller
  strip of the same run. All agreed, including 331 that end in a plain row.
- Searches on one core and on four, with `--keep` at 3 and 16. The best three were the same.
- Each setting of a recipe left out, null, and in and out of range. Recipes with a byte order mark,
  CRLF, UTF-16, deep nesting or 32,687 bands. Each was grown or refused, with no panic.
- Odd folder names, a folder that's moved or replaced during a search, and a full or closed standard
  output. `grow` keeps the permissions of a picture that it replaces.
- Large searches: 1800 x 160 took about 25 s, 600 x 1600 about 80 s, and `--size 200` about 40 s.

### For the owner to decide
No rule forbids these, so none counts as a bug.

1. **Small dots get a ragged hem too.** All three matches of `find dots --whole --size 4` have bites
   36 to 50 rows deep in the bottom edge, where the usual gap is 3 to 5. README.md only warns of such
   gaps for tents. With `warm_up` raised to 300 in those recipes, the deepest is 7 rows.
2. **`grow` writes over any recipe but the one that it's reading.** `grow a.json -o b.json` replaces
   the recipe b.json with a picture, and exits with 0. A recipe and its picture differ only in their
   endings, so it's an easy slip.
3. **The listed size can be far from most of the marks.** It's a mean by area, which neither README.md
   nor NOTES.md says. The third match of `find tents --size 200` is listed as "214 px across", and its
   three tents are 129, 130 and 257 px.
