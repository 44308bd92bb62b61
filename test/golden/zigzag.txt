Yarn: 5 teal, 10 gold, 9 teal, 12 gold (36 stitches)
Each turn uses 2 stitches of it.

width  pattern          shift  repeat  survives  intact
   15  stripes, zigzag     -2      36       30%   91.5%

shift     stitches that the colors move sideways every two rows
repeat    rows until the scarf repeats exactly
survives  share of colors that can come out a stitch off, with 9 rows in 10 still in pattern
intact    share of rows that stayed in pattern, over all the trials

None of these widths makes diamonds.
