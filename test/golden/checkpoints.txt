Checkpoints for a width of 22
Yarn: 8 navy, 4 cream, 8 red, 4 cream (24 stitches)
Each turn uses 1 stitch of it.

Start row 1 on the first stitch of the colors above. Before each turn, count how many stitches
you've had from the color on your hook, including any that went into a turn.

If you're short of the count, or still on the color before it, you're working tight and using
too little yarn: loosen up. If you're past the count, or already on the next color, you're
working loose and using too much: tighten up.

row  on track                 a stitch tight                       a stitch loose
  1  cream 2 of 4 after red   cream 1 of 4 after red               cream 3 of 4 after red
  2  cream 1 of 4 after red   red 8 of 8, or red 9                 cream 2 of 4 after red
  3  red 8 of 8               red 7 of 8                           cream 1 of 4 after red
  4  red 7 of 8               red 6 of 8                           red 8 of 8
  5  red 6 of 8               red 5 of 8                           red 7 of 8
  6  red 5 of 8               red 4 of 8                           red 6 of 8
  7  red 4 of 8               red 3 of 8                           red 5 of 8
  8  red 3 of 8               red 2 of 8                           red 4 of 8
  9  red 2 of 8               red 1 of 8                           red 3 of 8
 10  red 1 of 8               cream 4 of 4 after navy, or cream 5  red 2 of 8
 11  cream 4 of 4 after navy  cream 3 of 4 after navy              red 1 of 8
 12  cream 3 of 4 after navy  cream 2 of 4 after navy              cream 4 of 4 after navy
 13  cream 2 of 4 after navy  cream 1 of 4 after navy              cream 3 of 4 after navy
 14  cream 1 of 4 after navy  navy 8 of 8, or navy 9               cream 2 of 4 after navy
