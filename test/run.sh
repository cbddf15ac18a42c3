#!/bin/sh
# Runs the built program, $PROGRAM, in an empty folder.
set -e

printf 'frequency_hz,real_ohm,imag_ohm\r\n10,5,0\r\n20,5,0\r\n0,5,-2\r\n' > sweep.csv
"$PROGRAM" sweep.csv --gap-cm 1 --area-cm2 2 -m Rb > report
grep -q '^Conductivity: 100.0 mS/cm' report
grep -q '2 used, 1 left out' report
