# Notes

## Rules that always hold

1. The colors follow my yarn stitch for stitch. No stitch is skipped or used twice, and the ones
   that I spend on a turn use up yarn without showing.
2. In either stitch, with any two turns, the vertical repeat is exact: the scarf repeats after that
   many rows, and after no fewer. In moss an odd row never lines up with an even one, so it's even.
3. In either stitch, with any two turns, every width is tried with the same errors, so its result
   doesn't depend on which other widths I asked about.
4. Every width that I asked about is listed once, and none is above a better one.
5. If I make no mistakes, every checkpoint matches my work. If I'm a stitch off, it tells me which
   way, within the limits below for colors of one stitch. That includes the rows that I reach by
   going round a shortened list.
6. A width is only called diamonds if its colors really move sideways, and at least two of them draw
   unbroken diagonals. A short accent color may show as flecks.
7. Read in order, the written rows and turns spell out my yarn with nothing skipped or doubled. Each
   row adds up to the width, and matches the planned swatch and its checkpoint. That too includes
   the rows that I reach by going round.
8. Two colors that I named apart myself are never worked as one.
9. After a save that finishes, a saved width's written rows are either new, or absent, or reported
   as old. A save that fails gives just its error, and exits with 1.
10. I can count every stitch in every swatch, whatever its color.

## Other rules

### The yarn

- Row 1 starts on the first stitch entered, and a turn follows each row. The foundation chain isn't
  counted. To start partway through a color, split it, as in `red:2 blue:6 red:4`.
- Neighboring runs of one color are one band, even across the end of the sequence. A yarn needs two
  different colors.
- A name can't stand for two colors. Capitals make no difference to it, and nor does how an accent
  is encoded. Any name before a `=` is your own, even if CSS has it too, so `gray=#808080` is
  refused beside `grey`. A CSS function such as `rgb(0,0,255)` is a bare code, and not a name. In
  the checkpoints and the written rows, a color that has two names goes by its first.
- The turn's line gives two turns only if they differ. In moss, `Worked in moss stitch.` follows
  that line wherever it appears.

### Patterns and trials

- The pattern is the first of these that fits. A share of stitches has to be met with each color in
  turn left out as the background.
  - Stripes, across: half of the stitches are in bands that are at least a row long, and the shift
    takes a color from one edge to the other within 6 rows.
  - Stripes, upright: the shift is 0. If each row is then all one color, it's called stripes across,
    but it still only stays in pattern while the shift is 0. A checkerboard is upright stripes.
  - Speckle: a diamond would be under 12 rows tall, or under a third of the stitches would lie over
    their own band two rows below.
  - Stripes, zigzag: the width is at most two thirds of the yarn's repeat.
  - Diamonds: the rest.
- An error is a color that lasts one stitch more or one fewer than it should. The errors are placed
  along the yarn, and every width is worked from the start of the same uneven yarns, so a wider
  scarf meets more of them in a row.
- There are 100 trial scarves at each of 13 levels of unevenness, from 1% to 100%, with 50 rows
  judged in each. `--seed` chooses them, and `--rows` doesn't affect them. Tight and loose errors
  are equally common, and the first band has none.
- A row stays in pattern if the errors since the row two below leave it the same pattern, moving in
  the same direction. A width survives a level if 90% of rows do, there and at every lower level.

### Checkpoints and written rows

- A checkpoint gives a color and a count, and the color before it if the sequence has that color
  more than once. Where tight and loose have the same color and count, each names the nearest
  earlier stitch that differs instead, as in `blue 1 of 1 with white 2 back`. If the row
  should end on a color's first stitch, tight also gives the color before it lasting a stitch too
  long, as in `red 8 of 8, or red 9`.
- Colors of one stitch limit what the checkpoints can tell you. If any band lasts one stitch, the
  last paragraph before the columns says to tighten up if one is missing, even if the sheet's rows
  never reach that band. `red:1 blue:3 red:1` has no such band. Losing one is loose, but can leave
  the same stitches as working tight, as three tans do in `tan:2 red:1`. The columns then say tight,
  or none of them fits. None may fit if a clue looks back past a lone stitch that came out as two,
  either. If two colors swap at every stitch, as in `red:1 blue:1`, the sheet shows that you're off,
  and says that either correction works.
- `--written` prints its rows whatever the pattern, between the verdict and any "Saved" line. Within
  a row or a turn, neighboring stitches of one color are one entry. A turn that uses no yarn is just
  `turn`, and the scarf's last row has none.
- Going round a shortened list as its closing line says always gives the full list word for word.
  The list stops after its width's repeat in the table, if that's right for all of `--rows`.
  Otherwise it goes round the fewest whole repeats that bring the yarn and the turns back to where
  they began. It does so even if a checkpoint would only lack the color before it, or if just the
  turns differ, as in `red:4 blue:1 red:4 gold:1 -w 4`. Written rows always go back to row 1, and
  checkpoints to the earliest row that will do, so a width's two lists may differ in length. A list
  that would leave out no rows has no closing line.

### Swatches and saving

- In both moss swatches a stitch is 20 pixels wide and 10 tall. Odd rows touch the right edge and
  even rows the left, and each row's spare 10 pixels are pure white.
- Every stitch is shaded, and most of it is its exact color. Dark colors, such as black, navy and
  blue, are shaded with white, and the others with black.
- Saving replaces files of the same name, and no others. Old written rows are known by the file's
  name, so they're reported even if they still match. A save stops at its first failure, so the
  folder may then have some new files and some old ones, written rows included.

### Limits and exit codes

- A count, a width, a turn, `--rows` and the whole sequence are each at most 1,000,000, which keeps
  the arithmetic within 64 bits. Nothing within that is refused, though some of it isn't practical.
  A swatch takes 4 bytes of memory and 300 of disk for each stitch, or 600 in moss, so the largest
  runs out of memory. The trials visit every band that a width uses, so widths 1-3000 take nine
  times as long as 1-1000, and a very wide range is allowed to be slow. A checkpoint may look
  through every color that was entered.
- It exits with 2 for a mistake in the command line, and 1 if it can't save or print.
