Yarn: 3 navy, 2 wheat, 4 firebrick, 2 gold, 3 teal (14 stitches)
A turn uses 0 stitches of it after an odd row, and 1 stitch after an even row.
Worked in moss stitch.

width  pattern   shift  repeat  survives  intact
   13  diamonds     -1      28        1%   44.2%
   14  diamonds     +1      28        1%   43.0%
   12  speckle      -3      28         -       -
   15  speckle      +3      28         -       -

shift     stitches that the colors move sideways every two rows
repeat    rows until the scarf repeats exactly
survives  share of colors that can come out a stitch off, with 9 rows in 10 still in pattern
intact    share of rows that stayed in pattern, over all the trials

The most forgiving diamonds are at a width of 13 stitches.

Rows for a width of 13
Row 1: 3 navy, 2 wheat, 4 firebrick, 2 gold, 2 teal; turn
Row 2: 1 teal, 3 navy, 2 wheat, 4 firebrick, 2 gold, 1 teal; turn with 1 teal
Row 3: 1 teal, 3 navy, 2 wheat, 4 firebrick, 2 gold, 1 teal; turn
Row 4: 2 teal, 3 navy, 2 wheat, 4 firebrick, 2 gold
