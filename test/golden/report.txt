Yarn: 12 navy, 6 wheat, 12 firebrick (30 stitches)
Each turn uses 1 stitch of it.

width  pattern           shift  repeat
   26  speckle              -6      10
   27  diamonds             -4      30
   28  diamonds             -2      30
   29  stripes, upright      0       2
   30  diamonds             +2      30
   31  diamonds             +4      30
   32  speckle              +6      10

shift      stitches that the colors move sideways every two rows
repeat     rows until the scarf repeats exactly
