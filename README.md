# Argyle From Dyed Yarn

Some yarn is dyed in a sequence of colors that repeats. If you crochet it back and forth in rows of
just the right width, the colors fall into argyle diamonds by themselves. This program finds those
widths, and shows how much uneven tension each one can survive. It also draws the scarf, and gives
you checkpoints to keep it in pattern as you work.

## Your first scarf

Crochet through one repeat of your yarn's colors, and count how many stitches each color lasts. Say
that you get 12 navy, 6 wheat and 12 firebrick, and that you'd like a scarf 26 to 32 stitches wide.

Run `stet build` in this folder, which makes the program tmp/main. Then give it your colors in
order, the widths to try, and a folder to save in:

    $ tmp/main navy:12 wheat:6 firebrick:12 --widths 26-32 --out scarf
    Yarn: 12 navy, 6 wheat, 12 firebrick (30 stitches)
    Each turn uses 1 stitch of it.

    width  pattern           shift  repeat  survives  intact
       27  diamonds             -4      30       20%   90.2%
       28  diamonds             -2      30       20%   89.9%
       31  diamonds             +4      30       20%   89.2%
       30  diamonds             +2      30       20%   89.0%
       29  stripes, upright      0       2        1%   52.6%
       26  speckle              -6      10         -       -
       32  speckle              +6      10         -       -

    shift     stitches that the colors move sideways every two rows
    repeat    rows until the scarf repeats exactly
    survives  share of colors that can come out a stitch off, with 9 rows in 10 still in pattern
    intact    share of rows that stayed in pattern, over all the trials

    The most forgiving diamonds are at a width of 27 stitches.
    Saved the best 3 in scarf.

The table has a line for each width, with the best first. Here four widths make diamonds, and 27 is
the most forgiving of them.

### The patterns

| Pattern | What you'll see |
|-|-|
| diamonds | The colors run in diagonals both ways, and cross. This is argyle. |
| stripes, zigzag | The colors slant from edge to edge and back, without crossing. |
| stripes, upright | The colors stack in columns that run the length of the scarf. |
| stripes, across | The colors last long enough to fill rows, and lie across the scarf. |
| speckle | The colors move too far from row to row to join up. |

### The columns

- **Width** is the number of stitches in a row.
- **Shift** is how many stitches the colors move sideways every two rows, and its sign says which
  way. At a width of 28 they move 2. A smaller shift makes taller diamonds.
- **Repeat** is how many rows it takes for the scarf to look exactly the same again.
- **Survives** is how uneven your tension can be. The program works trial scarves in which some
  colors come out a stitch long or short. At 20%, one color in five can do so, and nine rows in ten
  still stay in pattern.
- **Intact** is the share of rows that stayed in pattern over all of the trials, from nearly even
  to very uneven. It decides between widths that survive as much as each other.

Speckle has no pattern to lose, so it isn't tried, and its last two columns have dashes.

### The files

With `--out`, the program saves three files for each of the best three widths. A swatch is a picture
of the scarf, in the PPM format.

| File | What it shows |
|-|-|
| `width-28.ppm` | This swatch has an even tension. Row 1 is at the bottom, worked right to left. |
| `width-28-uneven.ppm` | This one has trial errors in 20% of the colors. |
| `width-28-checkpoints.txt` | This sheet says where each row should end. |

Look at the swatches before you choose a width, since flat diamonds can rank above taller ones. Then
keep that width's checkpoints beside you. Before each turn, count the stitches that you've had from
the color on your hook. The sheet says what that count is if you're on track, a stitch tight or a
stitch loose, so you know whether to loosen or tighten up.

## Your own yarn and turns

A color is a CSS name, such as `navy`, or a code. You can also name your own, as in
`cream=#f5ecd7:4`. Put quotes around a bare code, as in `'#f5ecd7:4'`, or your shell may drop the
rest of the line.

`--turn` is how many stitches' worth of yarn your turning chain uses at each edge, and is 1 unless
you say otherwise. A wrong value changes every answer, so measure it. This command saves 120 rows of
just one width, and `--help` lists the other options:

    tmp/main navy:8 cream=#f5ecd7:4 red:8 cream:4 --turn 2 --widths 21 --rows 120 --out scarf

## Moss stitch and written rows

Most argyle is crocheted in moss stitch, with colors of two to four stitches. With `--stitch moss`,
count a single crochet and its chain as one stitch, in the colors, the width and the turn. Each row
sits in the gaps of the row below, half a stitch over, and the swatches show that. An odd row never
lines up with an even one, so the repeat is always even. The rest of the table is as in plain.

Colors that short need to move just one stitch every two rows. If they add up to an even number,
that can't happen with the same turn at both edges. `--turn 0,1` spends nothing after rows 1, 3, 5…
and one stitch after rows 2, 4, 6…, which suits a turning chain of about half a stitch. Any two
whole numbers up to 1,000,000 will do, in either stitch.

`--written` lists `--rows` rows of the table's first width, in the order that you work them. Here
and below, `...` stands for output that's left out.

    $ tmp/main navy:3 wheat:2 firebrick:4 gold:2 teal:3 --widths 12-15 \
        --stitch moss --turn 0,1 --written --rows 3
    ...
    The most forgiving diamonds are at a width of 13 stitches.

    Rows for a width of 13
    Row 1: 3 navy, 2 wheat, 4 firebrick, 2 gold, 2 teal; turn
    Row 2: 1 teal, 3 navy, 2 wheat, 4 firebrick, 2 gold, 1 teal; turn with 1 teal
    Row 3: 1 teal, 3 navy, 2 wheat, 4 firebrick, 2 gold, 1 teal

With `--out` too, each saved width gets its own rows in a fourth file, such as `width-13-rows.txt`.
If you save that width again without `--written`, the file is left as it is, and you're told:

    width-13-rows.txt is from an earlier save, and may not match. Add --written to replace it.

## A whole scarf on one page

`--one-repeat` stops the written rows and the checkpoints after one repeat, and says how to go on:

    $ tmp/main navy:3 wheat:2 firebrick:4 gold:2 teal:3 --widths 13 \
        --stitch moss --turn 0,1 --written --rows 300 --one-repeat
    ...
    Row 28: 3 navy, 2 wheat, 4 firebrick, 2 gold, 2 teal; turn with 1 teal
    Repeat rows 1 to 28 until you have 300 rows.

Each saved width goes by its own repeat, and both swatches still show all of your rows. A list that
can't be shortened, as when `--rows` is no more than one repeat, is given in full.

Go by each list's closing line, since some scarves need more rows than the table's repeat:

- The table only counts what shows. If rows look alike but are worked in opposite directions, or
  have different turns, the list goes on for as many repeats as it takes the yarn to come round.
- If row 1 ends within the first color or just after it, the first checkpoints may not hold later.
  With `red:6 blue:6 red:4 --widths 3`, the first red lasts 6 stitches and the later ones 10, so
  the checkpoints close with `Repeat rows 3 to 6`.

## Exceptions to watch for

### Enter just one repeat

If you enter two repeats that differ by a stitch, the program takes them for one long repeat, and
misses some diamonds. It judges `red:12 blue:12 red:12 blue:13` on all 49 stitches, so widths 25 and
37 aren't called diamonds, though they show some.

### A zigzag may show diamonds

A pattern's name is a guess. When colors come round twice in one repeat, a width that's called a
zigzag may show diamonds:

    $ tmp/main teal:5 gold:10 teal:9 gold:12 -w 15 --turn 2 -o scarf
    ...
    width  pattern          shift  repeat  survives  intact
       15  stripes, zigzag     -2      36       30%   91.5%
    ...
    None of these widths makes diamonds.
    Saved the best 1 in scarf.

Its swatch has a column of them. The "survives" is the zigzag's, and not the diamonds'. So with a
yarn like this, look at the swatch.

### Checkpoints allow for one stitch

The checkpoints only allow for one stitch of drift. Losing a color that lasts one stitch can read as
tight, so the sheet for such a yarn tells you to tighten up then, whatever its columns say.

### One code is one color

Colors with the same code are one color, as `gray` and `grey` are, or a name and its bare code. So a
name that you give with `=` can't have the same code as a different name, yours or CSS's. `sky=blue`
is refused beside `denim=blue` or `blue`: use one name, or different codes.

## What's proved

A proof covers every yarn and scarf, where a test only covers the cases that it tries. The points
below are proved, apart from the parts that are said to be only tested.

- **The colors.** The planned scarf takes its colors from the yarn stitch for stitch, and each turn
  uses exactly its share. The uneven scarf does the same with its trial yarn. Reading the colors
  that you type is only tested, apart from the next point.
- **Your own names.** If a yarn is accepted, no name that you gave with `=` has the same code as a
  different name. Picking out the names and telling them from bare codes are only tested, and so is
  that other yarns are accepted.
- **The repeat.** For each width, with the turns and stitch that you gave, the scarf repeats after
  the reported number of rows, however long it gets, and after no fewer. In moss, only even numbers
  count.
- **The shift.** Each row is the row two below it, moved sideways by the reported shift. That it's
  the shortest such move is only tested.
- **Diamonds.** If a width is called diamonds, its colors really move, and at least two of them show
  in stretches that are longer than the shift, so their diagonals have no gaps. A shorter color may
  still break into flecks. That a width which deserves the name gets it is only tested.
- **Stripes.** A width is called upright exactly when its shift is 0 and its color changes within a
  row. If it's called across, any change of color in its first two rows has slid off the scarf six
  rows later. Zigzags and speckle are only tested.
- **The trials.** Every width but speckle is given the same trial yarns, from their start. A trial
  yarn has the same colors and errors at the same places, however it's divided into rows. That it's
  your yarn apart from those errors, and that `--seed` chooses them, are only tested.
- **The ranking.** It has each width once, and each result comes from that width alone. Diamonds
  come before stripes, and stripes before speckle. Within each, a higher "survives" comes first,
  then a higher "intact" before rounding, and then the narrower width.
- **The checkpoints.** Each has the right color and count for the row's last stitch, for a stitch
  less of yarn (tight) and for a stitch more (loose). It's also right about how long that color
  lasts, and which came before it.
- **Tight or loose.** If you're at most a stitch off, only the right one of those three matches your
  work. The exception is two colors that swap at every stitch, where tight and loose look alike.
  This is proved for an error that came before the stitches that you count or look back over. An
  error among them is only tested, as is the "or red 7" that allows for one. If a color of one
  stitch is lost or doubled there, nothing may match, and a lost one can wrongly read as tight.
- **The written rows.** In order, the rows and turns spell out your yarn with nothing skipped or
  doubled, and neighboring entries of a row or a turn differ in color. Each row adds up to the
  width, and has the planned scarf's colors. It ends on its checkpoint's color and count, except
  that a checkpoint also counts any of that color that ran on from before the row. The printed rows
  are for the ranking's first width. That the scarf's last row has no turn is only tested.
- **One repeat.** Going round the shortened rows uses the same colors, in each row and each turn, as
  the full list does. Going round the shortened checkpoints gives the full list word for word.
  Either list stops after the reported repeat whenever that's enough to do so. How much longer it is
  otherwise is only tested, and so is the closing line.
- **What's saved.** Only the `--best` widths are saved, and each is worked out from the yarn that
  was ranked, with your `--turn` and `--stitch`. That none of them is missed, and that each file
  gets the right name and contents, are only tested.

The proofs are about what the command works out, and not how it's then worded, drawn or saved. They
don't say that it always finishes, or that a very large swatch fits in memory.

## What's only tested

- The limits between the patterns were set by eye. Each is tested on it and just past it.
- Tests check how often the trial errors come, and how "survives" and "intact" are worked out from
  the trial yarns.
- They check that moss changes nothing in the table but the repeat.
- They check that the checkpoint sheet follows `--rows` and `--one-repeat`, and that it warns of a
  color of one stitch.
- They check that old written rows are reported, and left as they are.
- They check that a stitch of any color can be counted in a swatch.
- The pictures, the saving of files and all of the text are only tested. That includes whether the
  proved answers land in the right rows and columns.

Most of these tests compare the program with a plain model that works one stitch at a time, in
src/model.tests. The tests of the whole command are in src/command. `stet prove --thorough` checks
the proofs, and `stet test --thorough --scripts` runs the tests. NOTES.md has the finer rules and
the limits on size.
