#!/bin/sh
# Tries the built program, $PROGRAM, in an empty folder.
set -eu

"$PROGRAM" navy:12 wheat:6 firebrick:12 > report
grep -q '(30 stitches)' report

"$PROGRAM" --help | grep -q usage
