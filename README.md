# Argyle From Dyed Yarn

Finds the row widths at which a repeating multicolored yarn falls into diamonds, and shows how much
uneven tension each pattern can survive.

Build it with `stet build`. Then give it the colors of one repeat of your yarn, with how many
stitches each lasts, and the widths to try:

    $ tmp/main navy:12 wheat:6 firebrick:12 --widths 26-32 --out scarf
    Yarn: 12 navy, 6 wheat, 12 firebrick (30 stitches)
    Each turn uses 1 stitch of it.

    width  pattern           shift  repeat  survives  intact
       27  diamonds             -4      30       20%   90.2%
       28  diamonds             -2      30       20%   89.9%
       31  diamonds             +4      30       20%   89.2%
       30  diamonds             +2      30       20%   89.0%
       29  stripes, upright      0       2        1%   52.6%
       26  speckle              -6      10         -       -
       32  speckle              +6      10         -       -
    ...

At a width of 28, the colors move 2 stitches sideways every two rows, and the scarf repeats after 30
rows. One color in five can come out a stitch long or short, and nine rows in ten still stay in
pattern. A smaller shift makes taller diamonds, so look at the swatches before you choose.

With `--out`, it saves three files for each of the best three widths:

| File | What it shows |
|-|-|
| `width-28.ppm` | The scarf at an even tension, with row 1 at the bottom, worked right to left |
| `width-28-uneven.ppm` | The same with trial errors in 20% of the colors |
| `width-28-checkpoints.txt` | Where each row should end, and where it ends if you're tight or loose |

The checkpoints only allow for one stitch of drift. Losing a color that lasts one stitch can read as
tight, so the sheet for such a yarn tells you to tighten up then, whatever its columns say.

Enter just one repeat. Two that differ by a stitch count as one long one, and some of its diamonds
are then missed. A color is a CSS name or a code, or you can name your own. Put quotes around a bare
code, as in `'#f5ecd7:4'`, or your shell may drop the rest of the line.

Colors with the same code are one color, as `gray` and `grey` are, or a name and its bare code. So a
name that you give with `=` can't have the same code as a different name, yours or CSS's. `sky=blue`
is refused beside `denim=blue` or `blue`: use one name, or different codes.

`--turn` is how many stitches' worth of yarn your turning chain uses, and a wrong value changes
every answer, so measure it. This saves 120 rows of just one width, and `--help` lists the other
options:

    tmp/main navy:8 cream=#f5ecd7:4 red:8 cream:4 --turn 2 --widths 21 --rows 120 --out scarf

## A zigzag may show diamonds

A pattern's name is a guess. When colors come round twice in one repeat, a width that's called a
zigzag may show diamonds:

    $ tmp/main teal:5 gold:10 teal:9 gold:12 -w 15 --turn 2 -o scarf
    ...
    width  pattern          shift  repeat  survives  intact
       15  stripes, zigzag     -2      36       30%   91.5%
    ...
    None of these widths makes diamonds.
    Saved the best 1 in scarf.

Its swatch has a column of them. The "survives" is the zigzag's, and not the diamonds'. So with a
yarn like this, look at the swatch.

## Moss stitch and written rows

Most argyle is crocheted in moss stitch, with colors of two to four stitches. With `--stitch moss`,
count a single crochet and its chain as one stitch, in the colors, the width and the turn. Each row
sits in the gaps of the row below, half a stitch over, and the swatches show that. An odd row never
lines up with an even one, so the repeat is always even. The rest of the table is as in plain.

Colors that short need to move just one stitch every two rows. If they add up to an even number,
that can't happen with the same turn at both edges. `--turn 0,1` spends nothing after rows 1, 3, 5…
and one stitch after rows 2, 4, 6…, which suits a turning chain of about half a stitch. Any two
whole numbers up to 1,000,000 will do, in either stitch.

`--written` lists `--rows` rows of the table's first width, in the order that you work them:

    $ tmp/main navy:3 wheat:2 firebrick:4 gold:2 teal:3 --widths 12-15 \
        --stitch moss --turn 0,1 --written --rows 3
    ...
    The most forgiving diamonds are at a width of 13 stitches.

    Rows for a width of 13
    Row 1: 3 navy, 2 wheat, 4 firebrick, 2 gold, 2 teal; turn
    Row 2: 1 teal, 3 navy, 2 wheat, 4 firebrick, 2 gold, 1 teal; turn with 1 teal
    Row 3: 1 teal, 3 navy, 2 wheat, 4 firebrick, 2 gold, 1 teal

With `--out` too, each saved width gets its own rows in a fourth file, such as `width-13-rows.txt`.
If you save that width again without `--written`, the file is left as it is, and you're told:

    width-13-rows.txt is from an earlier save, and may not match. Add --written to replace it.

## A whole scarf on one page

`--one-repeat` stops the written rows and the checkpoints after one repeat, and says how to go on:

    $ tmp/main navy:3 wheat:2 firebrick:4 gold:2 teal:3 --widths 13 \
        --stitch moss --turn 0,1 --written --rows 300 --one-repeat
    ...
    Row 28: 3 navy, 2 wheat, 4 firebrick, 2 gold, 2 teal; turn with 1 teal
    Repeat rows 1 to 28 until you have 300 rows.

Each saved width goes by its own repeat, and both swatches still show all of your rows. A list that
can't be shortened, as when `--rows` is no more than one repeat, is given in full.

Go by each list's closing line, since some scarves need more rows than the table's repeat:

- The table only counts what shows. If rows look alike but are worked in opposite directions, or
  have different turns, the list goes on for as many repeats as it takes the yarn to come round.
- If row 1 ends within the first color or just after it, the first checkpoints may not hold later.
  With `red:6 blue:6 red:4 --widths 3`, the first red lasts 6 stitches and the later ones 10, so
  the checkpoints close with `Repeat rows 3 to 6`.

## What's proved

- **The colors.** The planned scarf takes its colors from the yarn stitch for stitch, and each turn
  uses exactly its share. The uneven scarf does the same with its trial yarn. Reading the colors
  that you type is only tested, apart from the next point.
- **Your own names.** If a yarn is accepted, no name that you gave with `=` has the same code as a
  different name. Picking out the names and telling them from bare codes are only tested, and so is
  that other yarns are accepted.
- **The repeat.** For each width, with the turns and stitch that you gave, the scarf repeats after
  the reported number of rows, however long it gets, and after no fewer. In moss, only even numbers
  count.
- **The shift.** Each row is the row two below it, moved sideways by the reported shift. That it's
  the shortest such move is only tested.
- **Diamonds.** If a width is called diamonds, its colors really move, and at least two of them show
  in stretches that are longer than the shift, so their diagonals have no gaps. A shorter color may
  still break into flecks. That a width which deserves the name gets it is only tested.
- **Stripes.** A width is called upright exactly when its shift is 0 and its color changes within a
  row. If it's called across, any change of color in its first two rows has slid off the scarf six
  rows later. Zigzags and speckle are only tested.
- **The trials.** Every width but speckle is given the same trial yarns, from their start. A trial
  yarn has the same colors and errors at the same places, however it's divided into rows. That it's
  your yarn apart from those errors, and that `--seed` chooses them, are only tested.
- **The ranking.** It has each width once, and each result comes from that width alone. Diamonds
  come before stripes, and stripes before speckle. Within each, a higher "survives" comes first,
  then a higher "intact" before rounding, and then the narrower width.
- **The checkpoints.** Each has the right color and count for the row's last stitch, for a stitch
  less of yarn (tight) and for a stitch more (loose). It's also right about how long that color
  lasts, and which came before it.
- **Tight or loose.** If you're at most a stitch off, only the right one of those three matches your
  work. The exception is two colors that swap at every stitch, where tight and loose look alike.
  This is proved for an error that came before the stitches that you count or look back over. An
  error among them is only tested, as is the "or red 7" that allows for one. If a color of one
  stitch is lost or doubled there, nothing may match, and a lost one can wrongly read as tight.
- **The written rows.** In order, the rows and turns spell out your yarn with nothing skipped or
  doubled, and neighboring entries of a row or a turn differ in color. Each row adds up to the
  width, and has the planned scarf's colors. It ends on its checkpoint's color and count, except
  that a checkpoint also counts any of that color that ran on from before the row. The printed rows
  are for the ranking's first width. That the scarf's last row has no turn is only tested.
- **One repeat.** Going round the shortened rows uses the same colors, in each row and each turn, as
  the full list does. Going round the shortened checkpoints gives the full list word for word.
  Either list stops after the reported repeat whenever that's enough to do so. How much longer it is
  otherwise is only tested, and so is the closing line.
- **What's saved.** Only the `--best` widths are saved, and each is worked out from the yarn that
  was ranked, with your `--turn` and `--stitch`. That none of them is missed, and that each file
  gets the right name and contents, are only tested.

The proofs are about what the command works out, and not how it's then worded, drawn or saved. They
don't say that it always finishes, or that a very large swatch fits in memory.

## What's only tested

- The limits between the patterns. They were set by eye, and each is tested on it and just past it.
- How often the trial errors come, and working out "survives" and "intact" from the trial yarns.
- That moss changes nothing in the table but the repeat.
- That the checkpoint sheet follows `--rows` and `--one-repeat`, and warns of a color of one stitch.
- That old written rows are reported, and left as they are.
- That a stitch of any color can be counted in a swatch.
- The pictures, the saving of files and all of the text, including that the proved answers land in
  the right rows and columns.

Most of these tests compare the program with a plain model that works one stitch at a time, in
src/helpers.tests and src/model.tests.
