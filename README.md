# eisfit

Fits competing circuit models to a test cell's impedance sweep, and reports the electrolyte's
conductivity only when the sweep determines it.

`stet build` makes `tmp/main`, which needs the folder `main.foreign` beside it. It takes a C
compiler and the GNU C library, whose `cpow`, `csqrt` and `ctanh` run in a sandbox.

    $ tmp/main samples/blocking.csv --gap-cm 0.5 --area-cm2 2 -m Rb-C -m Rb-CPE -m 'p(Rb,C)-CPE'
    Conductivity: 4.996 mS/cm

    Models, which are adequate up to a misfit of 2.00%:
      model        parameters  misfit  adequate  Rb (ohm)
      Rb-C                  2  20.11%  no           52.62
      Rb-CPE                3   0.22%  yes          50.04
      p(Rb,C)-CPE           4   0.22%  yes          50.04

    Simplest adequate model: Rb-CPE
      Rb        50.04  ohm
      CPE.Q  1.994e-5  S*s^n
      CPE.n    0.8804

The report goes on with the leftover error at each frequency that was used, and the reason for each
that wasn't. The low end of the same sweep fits just as well, but gives no conductivity:

    $ tmp/main samples/blocking.csv --gap-cm 0.5 --area-cm2 2 -m Rb-CPE --max-hz 30
    Conductivity withheld: the sweep doesn't determine Rb, as Rb-CPE fits about as well with 45.98 ohm as with 48.28.

It exits with 0 if it reports a conductivity, 1 if it withholds it, 2 for bad options or input, and
3 if the report or the row couldn't be written. `--help` lists the options.

## The sweep
A file, or `-` for standard input, with commas or tabs between cells. Its header names the columns
`frequency_hz`, `real_ohm`, and either `imag_ohm` (negative for a capacitor) or `minus_imag_ohm`.
Other columns are ignored, and so are `#` comments above the header.

Damaged and impossible readings are left out, and so are inductive ones unless you give the leads.
To leave out others, such as a spike at the mains frequency, use `--min-hz`, `--max-hz` or
`--skip-line`, or put `#` at the very start of the line. That works in the short too, and the line
is listed as "commented out".

Give each sweep its own file. Any other line below the header that contains `frequency_hz`, in any
letter case, is left out as "a second header", and then nothing is fitted. In the short, such a line
is only listed.

## The leads
Without `--short` or `--lead-ohms`, the leads' resistance counts as electrolyte, with no warning.
Leads of 0.3 ohm make a 2 ohm cell's conductivity 13% too low. To take them out, measure the
shorted cell too:

    $ tmp/main samples/coin_cell.csv --gap-cm 0.0025 --area-cm2 2 -m Rb-C -m Rb-CPE --short samples/coin_short.csv
    Conductivity: 0.6249 mS/cm

    Leads: 0.3000 ohm, give or take 0.03000

    Models, which are adequate up to a misfit of 2.00%:
      model   parameters  misfit  adequate  Rb (ohm)
      Rb-C             3  14.76%  no           2.163
      Rb-CPE           4   0.17%  yes          2.000

    Simplest adequate model: Rb-CPE
      Rb          2.000  ohm
      CPE.Q    2.001e-5  S*s^n
      CPE.n      0.8999
      leads.L  1.049e-6  H

- `--short FILE` is a sweep in the same format. Only its real parts count, averaged at each
  frequency and interpolated in log frequency. Its lowest frequency's holds below that, and readings
  of the cell above its highest are left out. `--min-hz`, `--max-hz` and `--skip-line` don't apply
  to it. The report ends with any of its lines that were left out.
- `--lead-ohms OHMS` gives one resistance for every frequency instead.
- `--lead-error PERCENT` (10%) says how far the resistance may be off. That many ohms, at a short's
  lowest frequency, are the *doubt*. If your short is much higher at the top of the sweep, the doubt
  doesn't grow with it, so allow for that here.

Each model is then fitted in series with that resistance and with `leads.L`, an inductance of 0 to
10 µH that counts as one more parameter. Inductive readings are used, unless they're more inductive
than 10 µH and the noise can explain.

## One row for a spreadsheet
`--row LABEL` prints one line of CSV in place of the report, with no header. It works with every
other option, and the exit codes are the same. Bad options or input give no row.

| Column | What it holds |
|-|-|
| 1. label | `LABEL`, which is any text, or `''` for none |
| 2. conductivity | in mS/cm, or nothing if it's withheld |
| 3. model | the simplest adequate one, or else the closest |
| 4. Rb | that model's, in ohms |
| 5. misfit | that model's, in percent |
| 6. reason | why the conductivity is withheld, in the report's words, or nothing if it isn't |

Numbers are written as in the report. If no model was fitted, columns 3 to 5 are empty. A cell is in
double quotes only if it holds a comma, a double quote, a line feed or a carriage return.

    echo 'label,conductivity (mS/cm),model,Rb (ohm),misfit (%),reason' > study.csv
    for sweep in sweeps/*.csv; do
      tmp/main "$sweep" --gap-cm 0.5 --area-cm2 2 -m Rb-C -m Rb-CPE \
        --row "$(basename "$sweep" .csv)" >> study.csv
    done

A row with a conductivity, and one without:

    25 C,0.6249,Rb-CPE,2.000,0.17,
    cell 7,,Rb-C,53.36,16.23,no model is adequate

Any lines of the sweep or the short that were left out are listed on standard error, under the
label. To keep that list, end the loop with `done 2> left_out.txt`, but not with `2>&1`.

The label is written as you give it. So a spreadsheet may take one that starts with `=`, `+`, `-` or
`@` for a formula, unless you import that column as text.

## Models
A dash joins parts in series, and `p(a,b,…)` in parallel. Number the elements that would otherwise
share a name, as in `Rb-p(R1,C1)-p(R2-W,C2)`. Every model has one `Rb`.

| Element | What it is | Impedance |
|-|-|-|
| `Rb` | the electrolyte's resistance, so conductivity = gap / (area × Rb) | R |
| `R` | any other resistance | R |
| `C` | a capacitor | 1 / jωC |
| `CPE` | a constant-phase element, with n from 0 to 1 | 1 / Q(jω)ⁿ |
| `W` | semi-infinite diffusion | σ(1 − j) / √ω |
| `Ws` | finite diffusion to an absorbing boundary | R tanh(√(jωτ)) / √(jωτ) |
| `Wo` | finite diffusion to a blocking boundary | R coth(√(jωτ)) / √(jωτ) |

## When the conductivity is withheld
- **The sweep has a second header,** even if the two sweeps agree or `--skip-line` names that line.
  This comes before every other reason.
- **No model is adequate.** The misfit is the root mean square of |measured − fitted| / |measured|,
  and has to be at most `--max-misfit` (2%).
- **An inductive reading's real part is well below Rb.** The fit has then counted an arc as
  electrolyte. Check the header's sign and the leads, or leave that line out if it's a glitch.
- **The doubt in the leads is too much for Rb.** Either (Rb − doubt) × (1 + tolerance) < Rb, or the
  chosen model's Rb moves beyond the tolerance when it's refitted with the leads off by the doubt,
  which can happen where Rb isn't in series with the rest. Or some leads within the doubt let that
  model fit about as well, or better, with an Rb beyond the tolerance. That can happen where two
  arcs could change places, or where the doubt and the noise together reach the tolerance.
- **Two adequate models disagree** by more than `--tolerance` (5%) of the lower conductivity.
- **An adequate model can't pin down Rb.** It fits about as well, at 99% confidence, with an Rb
  that's off by the tolerance. Measure at higher frequencies, or drop the model if you can rule it
  out. One with a spare arc in series usually does this, since that arc could hide above the sweep.
  The other fit may include up to 10 µH in the leads, since they can hide an arc too.
- **The sweep is unfit to use.** It needs more different frequencies than any model has parameters,
  and no more inductive or negative readings than usable ones.

## Limits
Each of the first six can make a conductivity wrong with no warning.
- **The answer is only as good as the candidates.** If the cell has an arc at or above the top of
  the sweep, and no candidate does, its resistance can be taken for the electrolyte's. With 20 ohm
  in series with an arc of 150 whose top is at 2 MHz, measured up to 100 kHz, `-m Rb` gives the
  conductivity of 170 ohm. Adding `Rb-p(R1,C1)` withholds it. `leads.L` can hide such an arc too.
- **A sweep isn't refused just for being more inductive than any leads.** So a wrong sign can get
  through where only the foot of an arc shows. Check the header if many readings are left out as
  inductive.
- **The leads are taken to have at most 10 µH,** an error that all the readings share to be at most
  about 0.1%, and the cell to be two parallel plates.
- **Sweeps that are joined with no header between them are taken for one cell.** The answer may then
  be true of neither.
- **A file that's cut off inside its last number is believed,** as when `-2.2524e+02` is cut to
  `-2.2524e+0`.
- **One bad reading, or noise with a candidate that's slightly wrong, can move the answer beyond the
  tolerance.** The report's leftover errors may show it, but a row has none.
- **Adequate means only that the misfit is within `--max-misfit`,** and all adequate models count
  alike. So a larger model that the sweep can't rule out can block the answer, until you measure
  more or take it off the list.
- **Only Rb is checked for being determined,** so the other fitted values may not be. Nothing checks
  that the resistor you named `Rb` is the liquid's.
- **The doubt is only tried on the chosen model,** and isn't added to the models' disagreement.

## What's proved, and what's only tested
The proofs show that the verdict follows from the fits that the search finds. They don't show that
it finds every fit that matters, so **it isn't proved that a reported conductivity is right.** Nor
is it proved that a run ends with a report and not an error. Both are tested, on simulated cells and
on no real measurements.

A *rival* is a fit of the same model that's about as good, but whose Rb is off by the tolerance or
more. A *refit* fits a model again, starting from its best fit, with the leads off by the doubt.

**Reading the sweep and the short**
- Proved: each nonblank line after the header is either used or left out, exactly once. A used
  point holds its own line's numbers, from the columns that the header names and with its sign. A
  line is left out exactly when it's damaged or some other reason applies, and that reason is true
  of it.
- Proved: a line below the header that starts with `#` is never used, and is listed as commented
  out, whatever else is true of it. Any other that contains `frequency_hz` is never used either, and
  is listed as a second header.
- Proved: the doubt is `--lead-error` of the leads' resistance, and no `--min-hz`, `--max-hz` or
  `--skip-line` applies to the short.
- Only tested: opening the file, splitting its text into lines and cells, reading a number, and
  which other reason a line gets if it's damaged or several apply. Also the short's averages, its
  interpolation, and its highest and lowest frequencies.

**Fitting**
- Proved: a sweep with a second header gets no fits and no conductivity. That's the reason that's
  given, with the first such line.
- Proved: every candidate's search is given all of the used points and no others, with your leads,
  unless the sweep is unfit. Then there are no fits and no conductivity, and the reason is true.
- Proved: a model's values and leftover errors both come from the best solution that the search
  returned. The Rb that the verdict goes by is the `Rb` among those values, and the misfit is the
  root mean square of those leftovers.
- Proved: no fitted resistance is negative, whatever the leads.
- Proved: a rival is looked for in every fit, at your tolerance, and one that's found counts in the
  verdict. If there's any doubt in the leads, each model is refitted in both directions. And if it
  has no other rival, one is looked for with the leads anywhere within the doubt.
- Checked on every call: each fitted value is a number, and those that aren't resistances aren't
  negative either. The program stops if that fails.
- Only tested: the arithmetic of a fit. That's the circuit that a model's text stands for, the
  elements' formulas, the C calls, taking the leads' resistance out, the value of `leads.L`, and
  that a leftover is (measured − fitted) / |Z| for the values shown.
- Only tested: finding the best fit, finding a rival, how much worse still counts as "about as
  good", and that a refit finds how far the doubt moves Rb. So is that a fit keeps the leads within
  10 µH and their doubt. The best fit or a rival can be missed, with or without leads.

**The verdict**
- Proved: once the sweep is fitted, a conductivity is given exactly when all of these hold:
  - Some model is adequate, and no two adequate models disagree beyond the tolerance.
  - No rival was found for any adequate model, leaving the doubt aside.
  - No line that's left out as inductive has a real part well below the chosen model's Rb. The
    leads' resistance comes off that part first, and a negative result doesn't count.
  - The chosen model's Rb stays within the tolerance when the doubt is subtracted from it, and in
    both of its refits, and no rival to it was found within the doubt. This is all that's proved of
    the rule that the doubt can't move the answer too far.
- Proved: the conductivity is gap / (area × Rb), for the adequate model with the fewest parameters.
  A tie goes to the closer fit, and then to the earlier.
- Proved: a verdict that withholds it picks out what's to blame: two different adequate models that
  disagree, an adequate one with its rival Rb, such an inductive line, the doubt, or the closest
  model if none is adequate.

**The report**
- Proved: the cell, limits, candidates, leads and filters in the options are the ones that are
  used, on all of the input. The first line gives the verdict's conductivity, or else says that it's
  withheld. Unless you ask for a row or the exit code is 3, the whole report is printed, with exit
  code 0 or 1 to match.
- Proved: one table has a row for each used point, and another a row for each line that's left out,
  with its reason. A third has the short's left-out lines. The leftovers that are shown are those of
  the verdict's model, point by point.
- Only tested: parsing the options, laying rows out as text, rounding, that a fit's sections are all
  there, the leads' paragraph, the counts of used lines, the tables of models and of values, and the
  wording and names of a reason to withhold.

**The row**
- Proved: whatever the label, model or reason, it reads back as one row of six cells, by the rules
  of RFC 4180 with a line feed at the end. The first cell is the label.
- Proved: it has the same conductivity as the report's first line and no reason, or else no
  conductivity and that line's reason. Its model, Rb and misfit are those of the model that the
  report shows in full, or empty if none was fitted.
- Proved: unless the exit code is 3, standard output gets that row alone, with the report's exit
  code. Any left-out lines of the sweep or the short are sent to standard error. Nothing checks that
  they arrive.
- Only tested: that no other cell is quoted, that the label is taken from the command line
  unchanged, that bad input prints no row, and how numbers are rounded and written.

The search makes twelve random starts for each parameter, four of them partly above the sweep. A
model with six parameters or more, not counting `leads.L`, gets sixteen brief ones for each as well,
lower in the sweep or near the best fit. Then come a few from the best fit, with Rb and another
resistor exchanged or with a `Ws` or `Wo` made slow. Before a conductivity is given, a shorter
search is made with inductance in leads that you didn't give, or with those that you gave anywhere
within their doubt. **No search finds every fit,** so it can still miss the best one or a rival, and
two spellings of one circuit can then get different verdicts.

And 99% confidence isn't certainty: now and then, noise gives a conductivity that's off by more than
the tolerance, most of all in a sparse sweep, or where an arc lies above the highest frequency.
