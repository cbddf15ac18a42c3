#!/bin/sh
# Runs the built program, $PROGRAM, in an empty folder.
set -e

# Prints a sweep of $1 points from 20 ohms in series with an arc of 150 ohms, with a little noise.
sweep() {
  awk -v points="$1" 'BEGIN {
    printf "frequency_hz,real_ohm,minus_imag_ohm\r\n"
    for (i = 0; i < points; i++) {
      hz = 10 ^ (5 - 5 * i / points)
      x = 6.283185307 * hz * 150e-5
      gain = 1 + 0.004 * (rand() - 0.5)
      printf "%g,%g,%g\r\n", hz, gain * (20 + 150 / (1 + x * x)), gain * 150 * x / (1 + x * x)
    }
  }'
}

fit() { "$PROGRAM" "$@" --gap-cm 1 --area-cm2 2 -m Rb-CPE -m 'Rb-p(R1,C1)' -m 'Rb-p(R1-W,CPE)'; }

# A hundred times the points of a usual sweep, and every one is in the report.
sweep 5000 > long.csv
fit long.csv > report
grep -q '^Conductivity: 25.0. mS/cm$' report
grep -q '^Simplest adequate model: Rb-p(R1,C1)$' report
test "$(grep -c '^ *[0-9].*%$' report)" = 5000

# A short that's ten times as long again, and that stops just below the top of the sweep.
awk 'BEGIN {
  print "frequency_hz,real_ohm,imag_ohm"
  for (i = 0; i < 50000; i++) printf "%g,%g,0.1\n", 99900 / 10 ^ (i / 10000), 3.9 + 0.2 * rand()
}' > short.csv
fit long.csv --short short.csv > report
grep -q '^Conductivity: 31.[23]. mS/cm$' report
grep -q '^Frequencies: 4999 used, 1 left out$' report
test "$(tail -n 1 report)" = "Short's frequencies: 50000 used, 0 left out"

# Its row is one line, however many readings are left out, and each of those is still listed.
"$PROGRAM" long.csv --gap-cm 1 --area-cm2 2 -m 'Rb-p(R1,C1)' --max-hz 1000 --row long \
  > row 2> left_out
test "$(wc -l < row)" = 1
grep -q '^long,2[45]\...,"Rb-p(R1,C1)",' row
test "$(grep -c 'above --max-hz$' left_out)" = 2000

# A pipe gives the same report as a file, and so does a second run.
sweep 50 > brief.csv
fit brief.csv > first
cat brief.csv | fit - > second
cmp first second

# The low end alone can't tell the electrolyte from the electrodes.
code=0
fit brief.csv --max-hz 10 > report || code=$?
test $code = 1
grep -q '^Conductivity withheld' report
if grep -q 'mS/cm' report; then exit 1; fi

# A row has the report's conductivity, and its label byte for byte, even in Latin-1.
label=$(printf '25 \260C')
fit brief.csv --row "$label" > row
test "$(LC_ALL=C cut -d , -f 1 row)" = "$label"
test "Conductivity: $(LC_ALL=C cut -d , -f 2 row) mS/cm" = "$(head -n 1 first)"

# A report or a row that couldn't be written isn't a success.
if [ -w /dev/full ]; then
  code=0
  fit brief.csv > /dev/full 2> error || code=$?
  test $code = 3
  code=0
  fit brief.csv --row a > /dev/full 2> error || code=$?
  test $code = 3
fi
