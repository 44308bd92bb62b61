Yarn: 12 navy, 6 wheat, 12 firebrick (30 stitches)
Each turn uses 1 stitch of it.

width  pattern           shift  repeat  survives  intact
   27  diamonds             -4      30       20%   90.3%
   28  diamonds             -2      30       20%   89.8%
   31  diamonds             +4      30       20%   89.3%
   30  diamonds             +2      30       20%   89.0%
   29  stripes, upright      0       2        1%   52.3%

shift     stitches that the colors move sideways every two rows
repeat    rows until the scarf repeats exactly
survives  share of colors that can come out a stitch off, with 9 rows in 10 still in pattern
intact    share of rows that stayed in pattern, over all the trials

The most forgiving diamonds are at a width of 27 stitches.
Saved the best 2 in a/b.
