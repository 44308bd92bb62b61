#!/bin/sh
# Runs the built program, $PROGRAM, on far more than any scarf needs.
set -eu

# Every width up to a large blanket's is listed once.
"$PROGRAM" navy:12 wheat:6 firebrick:12 --widths 1-1000 > report
awk '$1 ~ /^[0-9]+$/ { print $1 }' report | sort -n > widths
seq 1000 | cmp - widths

# The longest sequence, the widest row and the longest turn, all at once.
"$PROGRAM" red:500000 blue:500000 --widths 1000000 --turn 999999 > report
grep -Eq '^1000000 +diamonds +-2 +1000000 ' report

"$PROGRAM" red:6 blue:6 --widths 12 --rows 5000 --out long > report
[ "$(wc -c < long/width-12.ppm)" -eq $((17 + 3 * 120 * 50000)) ]
tail -n 1 long/width-12-checkpoints.txt | grep -q '^5000 '

# The stitch that tells tight from loose can be a long way back.
flecks=$(yes red:1 blue:1 | head -n 5000)
"$PROGRAM" white:4 $flecks --widths 10003 --turn 2 --rows 2 --out far > report
grep -q 'with white 9998 back, or blue 2  *blue 1 of 1 with blue 9998 back$' \
  far/width-10003-checkpoints.txt
