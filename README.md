# eisfit

Fits competing circuit models to a test cell's impedance sweep, and reports the electrolyte's
conductivity only when the sweep determines it.

`stet build` makes `tmp/main`, which needs the folder `main.foreign` beside it. It takes a C
compiler and the GNU C library, whose `cpow`, `csqrt` and `ctanh` run in a sandbox.

    $ tmp/main samples/blocking.csv --gap-cm 0.5 --area-cm2 2 -m Rb-C -m Rb-CPE -m 'p(Rb,C)-CPE'
    Conductivity: 4.996 mS/cm

    Models, which are adequate up to a misfit of 2.00%:
      model        parameters  misfit  adequate  Rb (ohm)
      Rb-C                  2  20.11%  no           52.62
      Rb-CPE                3   0.22%  yes          50.04
      p(Rb,C)-CPE           4   0.22%  yes          50.04

    Simplest adequate model: Rb-CPE
      Rb        50.04  ohm
      CPE.Q  1.994e-5  S*s^n
      CPE.n    0.8804

The report goes on with the leftover error at each frequency that was used, and the reason for each
that wasn't. The low end of the same sweep fits just as well, but gives no conductivity:

    $ tmp/main samples/blocking.csv --gap-cm 0.5 --area-cm2 2 -m Rb-CPE --max-hz 30
    Conductivity withheld: the sweep doesn't determine Rb, as Rb-CPE fits about as well with 45.98 ohm as with 48.28.

It exits with 0 if it reports a conductivity, 1 if it withholds it, 2 for bad options or input, and
3 if the report couldn't be written. `--help` lists the options.

## The sweep
A file, or `-` for standard input, with commas or tabs between cells. Its header names the columns
`frequency_hz`, `real_ohm`, and either `imag_ohm` (negative for a capacitor) or `minus_imag_ohm`.
Other columns are ignored, and so are `#` comments above the header.

Damaged, inductive and impossible readings are left out. To leave out others, such as a spike at the
mains frequency, use `--min-hz`, `--max-hz` or `--skip-line`.

## Models
A dash joins parts in series, and `p(a,b,…)` in parallel. Number the elements that would otherwise
share a name, as in `Rb-p(R1,C1)-p(R2-W,C2)`. Every model has one `Rb`.

| Element | What it is | Impedance |
|-|-|-|
| `Rb` | the electrolyte's resistance, so conductivity = gap / (area × Rb) | R |
| `R` | any other resistance | R |
| `C` | a capacitor | 1 / jωC |
| `CPE` | a constant-phase element, with n from 0 to 1 | 1 / Q(jω)ⁿ |
| `W` | semi-infinite diffusion | σ(1 − j) / √ω |
| `Ws` | finite diffusion to an absorbing boundary | R tanh(√(jωτ)) / √(jωτ) |
| `Wo` | finite diffusion to a blocking boundary | R coth(√(jωτ)) / √(jωτ) |

## When the conductivity is withheld
- **No model is adequate.** The misfit is the root mean square of |measured − fitted| / |measured|,
  and has to be at most `--max-misfit` (2%).
- **Two adequate models disagree** by more than `--tolerance` (5%) of the lower conductivity.
- **An adequate model can't pin down Rb.** It fits about as well, at 99% confidence, with an Rb
  that's off by the tolerance. Measure at higher frequencies, or drop the model if you can rule it
  out. One with a spare arc in series usually does this, since that arc could hide above the sweep.
- **The sweep is unfit to use.** It needs more different frequencies than any model has parameters,
  and no more inductive or negative readings than usable ones.

The answer is only as good as the candidates, and the cell is taken to be two parallel plates. Only
Rb is checked for being determined, so the other fitted values may not be.

## What's proved, and what's only tested
**Proved,** for any fits that the search comes up with:
- A conductivity is given exactly when some model is adequate, no two adequate models disagree
  beyond the tolerance, and no rival Rb was found for any of them.
- It's gap / (area × Rb), for an adequate model with the fewest parameters.

It's also proved that reading a sweep puts each nonblank line after the header among either the used
or the left out, exactly once.

**Checked on every run:** no fitted value is negative. The fit works with the logarithms of
resistances, so the check should never fire.

**Only tested:** the elements' formulas and the C calls, finding the best fit and its misfit, finding
a rival Rb, reading the numbers, choosing each reason for leaving a line out, refusing an unfit
sweep, and the printed report. The search uses eight starts for each parameter, and can miss the
best fit of a large model. The tests use simulated cells, and no real measurements.
