# Notes

## Open questions

- **What is a "small stitch error"?** It's taken to be a color that lasts one stitch more or one
  fewer than it should, since that's how uneven tension shows up in the work.
- **What is "the same set of trial errors"?** The errors are placed along the yarn, and every width
  is worked from the start of the same uneven yarns. A wider scarf gets further along each of them,
  so it meets more errors in a row, as it would in real life.
- **Should the best width be the most forgiving or the best looking?** It's the most forgiving, so
  flat diamonds can rank above taller ones.
- **Should a sequence that nearly repeats within itself count as two repeats?** It doesn't. For
  `red:12 blue:12 red:12 blue:13`, the pattern is judged on all 49 stitches, so width 25 is called a
  zigzag and 37 speckle, though both show clear diamonds. Finding those would take a rule for how
  near is near enough, and rule 6 would have to allow a shift that isn't exact.
- **Is a checkerboard stripes?** It's called upright stripes, as is any scarf whose colors stack in
  every second row, even if the rows between disagree. Try `red:1 blue:1 -w 10 --turn 0`. The
  alternative is to call it speckle unless enough columns are one color.
- **Should the limits of 1,000,000 be lower?** Nothing within them is refused, though some of it
  isn't practical. A swatch takes 300 bytes of disk and 4 of memory for each stitch, so the largest
  runs out of memory. The trials visit every band that a width uses, so widths 1-3000 take nine
  times as long as 1-1000. A checkpoint may look through every color that was entered.
- **What should a checkpoint say for two colors that swap at every stitch, as in `red:1 blue:1`?**
  A stitch tight and a stitch loose are then the same place in the yarn, so nothing can tell them
  apart, as rule 5 asks. The sheet shows that you're off, and says that either correction works.
- **What should a checkpoint say if a color of one stitch is lost altogether?** That's loose, but it
  can leave the very same stitches as working tight. With `tan:2 red:1`, three tans in a row are
  either. The sheet then says tight, or none of its columns fits, so rule 5 isn't met there. None
  may fit if a clue looks back past a lone stitch that came out as two, either.
- **Do all of a yarn's colors have to draw unbroken diagonals, for rule 6?** It's taken to be at
  least two of them, so a short accent color may show as flecks among the diamonds.

## Rules that always hold

1. The colors follow my yarn stitch for stitch. No stitch is skipped or used twice, and the ones
   that I spend on a turn use up yarn without showing.
2. The vertical repeat is exact: the scarf repeats after that many rows, and after no fewer.
3. Every width is tried with the same errors, so its result doesn't depend on which other widths I
   asked about.
4. Every width that I asked about is listed once, and none is above a better one.
5. If I make no mistakes, every checkpoint matches my work. If I'm a stitch off, it tells me which
   way.
6. A width is only called diamonds if its colors really move sideways in unbroken diagonals.

## Other rules

- Row 1 starts on the first stitch entered, and a turn follows each row. The foundation chain isn't
  counted. To start partway through a color, split it, as in `red:2 blue:6 red:4`.
- Neighboring runs of one color are one band, even across the end of the sequence. Colors are the
  same if their codes are. A yarn needs two different ones, and a name can't stand for two. Capitals
  make no difference to a name, and nor does how an accent is encoded.
- The pattern is the first of these that fits. A share of stitches has to be met with each color in
  turn left out as the background.
  - Stripes, across: half of the stitches are in bands that are at least a row long, and the shift
    takes a color from one edge to the other within 6 rows.
  - Stripes, upright: the shift is 0. If each row is then all one color, it's called stripes across,
    but it still only stays in pattern while the shift is 0.
  - Speckle: a diamond would be under 12 rows tall, or under a third of the stitches would lie over
    their own band two rows below.
  - Stripes, zigzag: the width is at most two thirds of the yarn's repeat.
  - Diamonds: the rest.
- There are 100 trial scarves at each of 13 levels of unevenness, from 1% to 100%, with 50 rows
  judged in each. `--seed` chooses them, and `--rows` doesn't affect them. Tight and loose errors
  are equally common, and the first band has none.
- A row stays in pattern if the errors since the row two below leave it the same pattern, moving in
  the same direction. A width survives a level if 90% of rows do, there and at every lower level.
- Widths of one kind are ranked by the level survived, then by intact rows, then narrowest first.
  Speckle isn't tried.
- A checkpoint gives a color and a count, and the color before it if the sequence has that color
  more than once. Where tight and loose have the same color and count, each names the nearest
  earlier stitch that differs instead, as in `blue 1 of 1 with white 2 back`. If the row
  should end on a color's first stitch, tight also gives the color before it lasting a stitch too
  long, as in `red 8 of 8, or red 9`.
- Saving replaces files of the same name, and leaves others in the folder alone.
- A count, a width, a turn, `--rows` and the whole sequence are each at most 1,000,000, which keeps
  the arithmetic within 64 bits.
- It exits with 2 for a mistake in the command line, and 1 if it can't save or print.
