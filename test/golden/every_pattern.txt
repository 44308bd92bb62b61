Yarn: 6 red, 6 white, 6 blue (18 stitches)
Each turn uses 1 stitch of it.

width  pattern           shift  repeat  survives  intact
   16  diamonds             -2      18       15%   82.6%
   18  diamonds             +2      18       15%   81.2%
    5  stripes, across      -6       3      100%  100.0%
    6  stripes, across      -4      18      100%   98.9%
    7  stripes, zigzag      -2      18       30%   91.2%
    9  stripes, zigzag      +2      18       20%   89.0%
    8  stripes, upright      0       2        3%   60.3%
   17  stripes, upright      0       2        1%   52.5%
   10  speckle              +4      18         -       -
   11  speckle              +6       6         -       -
   12  speckle              +8      18         -       -
   13  speckle              -8      18         -       -
   14  speckle              -6       6         -       -
   15  speckle              -4      18         -       -
   19  speckle              +4      18         -       -

shift     stitches that the colors move sideways every two rows
repeat    rows until the scarf repeats exactly
survives  share of colors that can come out a stitch off, with 9 rows in 10 still in pattern
intact    share of rows that stayed in pattern, over all the trials

The most forgiving diamonds are at a width of 16 stitches.
