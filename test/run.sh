#!/bin/sh
# Runs the built program, $PROGRAM, in an empty folder.
set -e

printf 'frequency_hz,real_ohm,imag_ohm\r\n10,5,-2\r\n0,5,-2\r\n' > sweep.csv
"$PROGRAM" sweep.csv > report
grep -q '1 used, 1 left out' report
