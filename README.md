# Argyle From Dyed Yarn

Finds the row widths at which a repeating multicolored yarn falls into diamonds, and shows how much
uneven tension each pattern can survive.

Build it with `stet build`. Then give it the colors of one repeat of your yarn, with how many
stitches each lasts, and the widths to try:

    $ tmp/main navy:12 wheat:6 firebrick:12 --widths 26-32 --out scarf
    Yarn: 12 navy, 6 wheat, 12 firebrick (30 stitches)
    Each turn uses 1 stitch of it.

    width  pattern           shift  repeat  survives  intact
       27  diamonds             -4      30       20%   90.2%
       28  diamonds             -2      30       20%   89.9%
       31  diamonds             +4      30       20%   89.2%
       30  diamonds             +2      30       20%   89.0%
       29  stripes, upright      0       2        1%   52.6%
       26  speckle              -6      10         -       -
       32  speckle              +6      10         -       -
    ...

At a width of 28, the colors move 2 stitches sideways every two rows, and the scarf repeats after 30
rows. One color in five can come out a stitch long or short, and nine rows in ten still stay in
pattern. A smaller shift makes taller diamonds, so look at the swatches before you choose.

With `--out`, it saves three files for each of the best three widths:

| File | What it shows |
|-|-|
| `width-28.ppm` | The scarf at an even tension, with row 1 at the bottom, worked right to left |
| `width-28-uneven.ppm` | The same with trial errors in 20% of the colors |
| `width-28-checkpoints.txt` | Where each row should end, and where it ends if you're tight or loose |

A color is a CSS name or a code, or you can name your own. `--turn` is how many stitches' worth of
yarn your turning chain uses, and a wrong value changes every answer, so measure it. This saves 120
rows of just one width, and `--help` lists the other options:

    tmp/main navy:8 cream=#f5ecd7:4 red:8 cream:4 --turn 2 --widths 21 --rows 120 --out scarf

## What's proved

- The planned scarf takes its colors from the yarn stitch for stitch, and each turn uses exactly its
  share. Reading the colors that you type and drawing the swatch are only tested.
- The scarf repeats after the reported number of rows, however long it gets, and after no fewer.
- The ranking has each width once, and each result comes from that width and the one set of trials.
  Diamonds come before stripes, and stripes before speckle. Within each, no width is above one that
  measured better.
- A checkpoint has the color of the stitch at the row's end. Being one stitch off never gives the
  same color and count as being on track, and tight differs from loose unless that color lasts only
  one stitch.

## What's only tested

- Which pattern a width makes. The limits between the patterns were set by eye.
- The trial errors, that every width meets them at the same places in the yarn, and the measures of
  what survives them.
- The uneven swatch, the checkpoints' counts and which of them is tight or loose, and all of the
  printed text.

Most of these tests compare the program with a plain model that works one stitch at a time.
