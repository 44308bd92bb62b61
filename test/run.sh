#!/bin/sh
# Tries the built program, $PROGRAM, in an empty folder.
set -eu

"$PROGRAM" navy:12 wheat:6 firebrick:12 --widths 20-40 > report
grep -q ' 28  diamonds' report

"$PROGRAM" --help | grep -q usage
