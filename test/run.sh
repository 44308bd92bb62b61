#!/bin/sh
# Tries the built program, $PROGRAM, in an empty folder.
set -eu

"$PROGRAM" navy:12 wheat:6 firebrick:12 --widths 26-32 --out scarf > report
grep -q ' 28  diamonds' report
[ "$(ls scarf | wc -l)" -eq 9 ]
[ "$(head -n 2 scarf/width-28.ppm | tr '\n' ' ')" = 'P6 280 800 ' ]
[ "$(wc -c < scarf/width-28.ppm)" -eq $((15 + 3 * 280 * 800)) ]

"$PROGRAM" --help | grep -q usage
"$PROGRAM" --help | grep -q -- --one-repeat

code=0
"$PROGRAM" red:6 blue:6 --widths 40-20 2> error || code=$?
[ "$code" -eq 2 ]
grep -q 'must be a range' error
