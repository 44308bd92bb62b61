Yarn: 4 red, 1 blue, 4 red, 1 gold (10 stitches)
Each turn uses 1 stitch of it.

width  pattern          shift  repeat  survives  intact
    4  stripes, across      0       1        2%   57.9%

shift     stitches that the colors move sideways every two rows
repeat    rows until the scarf repeats exactly
survives  share of colors that can come out a stitch off, with 9 rows in 10 still in pattern
intact    share of rows that stayed in pattern, over all the trials

None of these widths makes diamonds.

Rows for a width of 4
Row 1: 4 red; turn with 1 blue
Row 2: 4 red; turn with 1 gold
Repeat rows 1 to 2 until you have 9 rows.
