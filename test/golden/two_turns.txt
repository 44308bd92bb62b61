Yarn: 12 navy, 6 wheat, 12 firebrick (30 stitches)
A turn uses 2 stitches of it after an odd row, and 1 stitch after an even row.

width  pattern   shift  repeat  survives  intact
   27  diamonds     -3      20       40%   94.0%
   30  diamonds     +3      20       30%   93.0%
   28  diamonds     -1      60        3%   76.3%
   26  diamonds     -5      12        3%   75.9%
   29  diamonds     +1      60        3%   75.3%
   31  diamonds     +5      12        3%   75.2%

shift     stitches that the colors move sideways every two rows
repeat    rows until the scarf repeats exactly
survives  share of colors that can come out a stitch off, with 9 rows in 10 still in pattern
intact    share of rows that stayed in pattern, over all the trials

The most forgiving diamonds are at a width of 27 stitches.
