Yarn: 9 red, 1 blue (10 stitches)
Each turn uses 1 stitch of it.

width  pattern          shift  repeat  survives  intact
    1  stripes, across     +4       1      100%  100.0%

shift     stitches that the colors move sideways every two rows
repeat    rows until the scarf repeats exactly
survives  share of colors that can come out a stitch off, with 9 rows in 10 still in pattern
intact    share of rows that stayed in pattern, over all the trials

None of these widths makes diamonds.

Rows for a width of 1
Row 1: 1 red; turn with 1 red
Repeat row 1 until you have 5 rows.
