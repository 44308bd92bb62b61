Yarn: 3 navy, 2 wheat, 4 firebrick, 2 gold, 3 teal (14 stitches)
A turn uses 0 stitches of it after an odd row, and 1 stitch after an even row.
Worked in moss stitch.

width  pattern   shift  repeat  survives  intact
   13  diamonds     -1      28        1%   44.2%

shift     stitches that the colors move sideways every two rows
repeat    rows until the scarf repeats exactly
survives  share of colors that can come out a stitch off, with 9 rows in 10 still in pattern
intact    share of rows that stayed in pattern, over all the trials

The most forgiving diamonds are at a width of 13 stitches.

Rows for a width of 13
Row 1: 3 navy, 2 wheat, 4 firebrick, 2 gold, 2 teal; turn
Row 2: 1 teal, 3 navy, 2 wheat, 4 firebrick, 2 gold, 1 teal; turn with 1 teal
Row 3: 1 teal, 3 navy, 2 wheat, 4 firebrick, 2 gold, 1 teal; turn
Row 4: 2 teal, 3 navy, 2 wheat, 4 firebrick, 2 gold; turn with 1 teal
Row 5: 2 teal, 3 navy, 2 wheat, 4 firebrick, 2 gold; turn
Row 6: 3 teal, 3 navy, 2 wheat, 4 firebrick, 1 gold; turn with 1 gold
Row 7: 3 teal, 3 navy, 2 wheat, 4 firebrick, 1 gold; turn
Row 8: 1 gold, 3 teal, 3 navy, 2 wheat, 4 firebrick; turn with 1 gold
Row 9: 1 gold, 3 teal, 3 navy, 2 wheat, 4 firebrick; turn
Row 10: 2 gold, 3 teal, 3 navy, 2 wheat, 3 firebrick; turn with 1 firebrick
Row 11: 2 gold, 3 teal, 3 navy, 2 wheat, 3 firebrick; turn
Row 12: 1 firebrick, 2 gold, 3 teal, 3 navy, 2 wheat, 2 firebrick; turn with 1 firebrick
Row 13: 1 firebrick, 2 gold, 3 teal, 3 navy, 2 wheat, 2 firebrick; turn
Row 14: 2 firebrick, 2 gold, 3 teal, 3 navy, 2 wheat, 1 firebrick; turn with 1 firebrick
Row 15: 2 firebrick, 2 gold, 3 teal, 3 navy, 2 wheat, 1 firebrick; turn
Row 16: 3 firebrick, 2 gold, 3 teal, 3 navy, 2 wheat; turn with 1 firebrick
Row 17: 3 firebrick, 2 gold, 3 teal, 3 navy, 2 wheat; turn
Row 18: 4 firebrick, 2 gold, 3 teal, 3 navy, 1 wheat; turn with 1 wheat
Row 19: 4 firebrick, 2 gold, 3 teal, 3 navy, 1 wheat; turn
Row 20: 1 wheat, 4 firebrick, 2 gold, 3 teal, 3 navy; turn with 1 wheat
Row 21: 1 wheat, 4 firebrick, 2 gold, 3 teal, 3 navy; turn
Row 22: 2 wheat, 4 firebrick, 2 gold, 3 teal, 2 navy; turn with 1 navy
Row 23: 2 wheat, 4 firebrick, 2 gold, 3 teal, 2 navy; turn
Row 24: 1 navy, 2 wheat, 4 firebrick, 2 gold, 3 teal, 1 navy; turn with 1 navy
Row 25: 1 navy, 2 wheat, 4 firebrick, 2 gold, 3 teal, 1 navy; turn
Row 26: 2 navy, 2 wheat, 4 firebrick, 2 gold, 3 teal; turn with 1 navy
Row 27: 2 navy, 2 wheat, 4 firebrick, 2 gold, 3 teal; turn
Row 28: 3 navy, 2 wheat, 4 firebrick, 2 gold, 2 teal; turn with 1 teal
Repeat rows 1 to 28 until you have 300 rows.
