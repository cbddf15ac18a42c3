#!/bin/sh
# Draws cells whose two arcs and finite diffusion overlap, and fits each with its own circuit. The
# sweeps are exact, so however that's spelled, the fit has to be exact too, at the cell's own Rb.
# This is a script because each fit takes a test twenty times as long as the built program.
set -e

# Writes cell.csv for the seed $1, and prints its Rb.
draw() {
  awk -v seed="$1" '
    # Not rand(), which differs from one awk to another.
    function uniform() { seed = seed * 16807 % 2147483647; return seed / 2147483647 }
    function around(typical) { return typical * 1.4 ^ (2 * uniform() - 1) }
    function invert(  size) { size = re * re + im * im; re /= size; im /= -size }
    BEGIN {
      pi = atan2(0, -1)
      for (i = 0; i < 5; i++) uniform()
      rb = around(1000); c1 = around(2e-6); r1 = around(5000); q = around(2e-6)
      ws = around(20000); tau = around(0.06); n = 0.65 + 0.1 * uniform()
      print "frequency_hz,real_ohm,imag_ohm" > "cell.csv"
      for (hz = 1e6; hz > 9; hz /= sqrt(10)) {
        w = 2 * pi * hz
        u = sqrt(2 * w * tau); decay = u < 50 ? exp(-u) : 0
        sech = 2 * decay / (1 + decay ^ 2); tanh = (1 - decay ^ 2) / (1 + decay ^ 2)
        scale = ws / (u * (1 + sech * cos(u)))
        re = r1 + scale * (tanh + sech * sin(u)); im = scale * (sech * sin(u) - tanh)
        invert(); re += q * w ^ n * cos(n * pi / 2); im += q * w ^ n * sin(n * pi / 2); invert()
        x = w * rb * c1
        printf "%.9g,%.9g,%.9g\n", hz, re + rb / (1 + x * x), im - rb * x / (1 + x * x) > "cell.csv"
      }
      print rb
    }'
}

for seed in 1 2 3 4 5 6 7 8; do
  rb=$(draw $seed)
  for model in 'p(Rb,C1)-p(R1-Ws,CPE)' 'p(Rb,C1)-p(Ws-R1,CPE)' 'p(CPE,R1-Ws)-p(C1,Rb)'; do
    "$PROGRAM" cell.csv --gap-cm 1 --area-cm2 1 -m "$model" > report || test $? = 1
    awk -v model="$model" -v rb="$rb" '
      $1 == model { is_exact = $3 == "0.00%" && $5 > 0.999 * rb && $5 < 1.001 * rb }
      END { exit !is_exact }' report || {
      echo "seed $seed has an Rb of $rb, but got:"
      head -n 5 report
      exit 1
    }
  done
done
