#!/bin/sh
# Checks that the built program, $PROGRAM, doesn't take the product of two large sizes in time. Each
# run needs a few seconds at most, and would need many minutes if it did.
set -eu
ulimit -t 40

# A lone stitch that creeps through the turns for half of the repeat.
"$PROGRAM" red:999999 blue:1 --widths 499999 --turn 500002 > report
grep -Eq '^499999 +speckle +\+2 +1000000 ' report

# Two long colors, and many short ones.
flecks=$(yes white:1 tan:1 | head -n 20000)
"$PROGRAM" red:400000 blue:400000 $flecks --widths 20 > report
grep -q ' 20  stripes, across' report

# Many checkpoints in long colors.
"$PROGRAM" red:500000 blue:500000 --widths 1 --rows 50000 --out long > report
tail -n 1 long/width-1-checkpoints.txt | grep -q '^50000  red 99999 of 500000 '

# The most written rows, of the widest scarf with the longest turns.
"$PROGRAM" red:500000 blue:500000 --widths 1000000 --turn 1000000,999999 --stitch moss \
  --written --rows 1000000 | tail -n 1 > last
grep -qx 'Row 1000000: 499999 blue, 500000 red, 1 blue' last

# Many written rows, in a color that was entered a stitch at a time.
"$PROGRAM" $(yes red:1 | head -n 19999) blue:1 --widths 5 --turn 0 --written --rows 200000 > report
tail -n 1 report | grep -qx 'Row 200000: 4 red, 1 blue'

# One repeat of the most rows, each with a million changes of color.
"$PROGRAM" red:1 blue:1 gold:1 --widths 1000000 --turn 1000000 --written --rows 1000000 \
  --one-repeat | tail -n 1 > last
grep -qx 'Repeat rows 1 to 6 until you have 1000000 rows.' last

# Rows that all look alike, though one turn in 100,000 hides a lone stitch.
"$PROGRAM" red:199999 blue:1 --widths 1 --written --rows 150000 --one-repeat --out long > report
tail -n 1 long/width-1-rows.txt | grep -qx 'Repeat rows 1 to 100000 until you have 150000 rows.'
tail -n 1 long/width-1-checkpoints.txt | grep -q '^Repeat rows 2 to 100001 until'

# Every shape of long yarn, in rows that are narrow or wide and that stack or creep either way.
for colors in 'red:1 blue:199999' 'red:100000 blue:1 red:99999' 'red:99999 tan:1 red:99999 blue:1' \
    'red:100000 blue:100000' 'red:49999 blue:1 red:49999 blue:1'; do
  for turn in 99999 100000 100001; do
    "$PROGRAM" $colors --widths 100000 --turn $turn > report
    "$PROGRAM" $colors --widths 100000 --turn $turn,100000 --stitch moss > report
    "$PROGRAM" $colors --widths 2 --turn $((turn - 2)) > report
  done

  "$PROGRAM" $colors --widths 1 --rows 50000 --out long > report
done
