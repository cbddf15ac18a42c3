#!/bin/sh
# Runs the built program, $PROGRAM, in an empty folder.
set -e

# Prints a sweep of $1 points from 20 ohms in series with an arc of 150 ohms, with a little noise.
sweep() {
  awk -v points="$1" 'BEGIN {
    printf "frequency_hz,real_ohm,minus_imag_ohm\r\n"
    for (i = 0; i < points; i++) {
      hz = 10 ^ (5 - 5 * i / points)
      x = 6.283185307 * hz * 150e-5
      gain = 1 + 0.004 * (rand() - 0.5)
      printf "%g,%g,%g\r\n", hz, gain * (20 + 150 / (1 + x * x)), gain * 150 * x / (1 + x * x)
    }
  }'
}

fit() { "$PROGRAM" "$@" --gap-cm 1 --area-cm2 2 -m Rb-CPE -m 'Rb-p(R1,C1)' -m 'Rb-p(R1-W,CPE)'; }

# A hundred times the points of a usual sweep, and every one is in the report.
sweep 5000 > long.csv
fit long.csv > report
grep -q '^Conductivity: 25.0. mS/cm$' report
grep -q '^Simplest adequate model: Rb-p(R1,C1)$' report
test "$(grep -c '^ *[0-9].*%$' report)" = 5000

# A pipe gives the same report as a file, and so does a second run.
sweep 50 > short.csv
fit short.csv > first
cat short.csv | fit - > second
cmp first second

# The low end alone can't tell the electrolyte from the electrodes.
code=0
fit short.csv --max-hz 10 > report || code=$?
test $code = 1
grep -q '^Conductivity withheld' report
if grep -q 'mS/cm' report; then exit 1; fi

# A report that couldn't be written isn't a success.
if [ -w /dev/full ]; then
  code=0
  fit short.csv > /dev/full 2> error || code=$?
  test $code = 3
fi
