# eisfit

This command is for battery researchers. It works out the conductivity of a liquid electrolyte from
impedance measurements of a test cell, and reports it only when those measurements determine it.

You give it the cell's dimensions, a sweep and some candidate models.
- A **sweep** is a file of the cell's impedance, measured at many frequencies.
- A **candidate model** is a circuit of resistive and capacitive elements that might explain the
  sweep. For example, `Rb-C` is a resistor in series with a capacitor.
- **`Rb`** is the resistor that stands for the electrolyte, and every model has one. The
  conductivity is the gap between the electrodes, divided by their area and by `Rb`.

The command fits each model to the sweep. A model is *adequate* if its typical error, or *misfit*,
is at most 2%. The simplest adequate model gives the conductivity. But if the sweep could as well be
explained with an `Rb` that's off by more than the *tolerance*, which is 5%, the command withholds
the conductivity and says why. You can change both percentages.

## Getting started
Run `stet build` in this folder. It makes the program `tmp/main`, and the folder `tmp/main.foreign`
that has to stay beside it. You need a C compiler and the GNU C library, whose `cpow`, `csqrt` and
`ctanh` the program runs in a sandbox. Run the examples from this folder too.

This example tries three models on a sample sweep. `CPE` is an imperfect capacitor, and `p(…)` puts
elements in parallel, as [Models](#models) explains.

```sh
tmp/main samples/blocking.csv --gap-cm 0.5 --area-cm2 2 -m Rb-C -m Rb-CPE -m 'p(Rb,C)-CPE'
```
```text
Conductivity: 4.996 mS/cm

Models, which are adequate up to a misfit of 2.00%:
  model        parameters  misfit  adequate  Rb (ohm)
  Rb-C                  2  20.11%  no           52.62
  Rb-CPE                3   0.22%  yes          50.04
  p(Rb,C)-CPE           4   0.22%  yes          50.04

Simplest adequate model: Rb-CPE
  Rb        50.04  ohm
  CPE.Q  1.994e-5  S*s^n
  CPE.n    0.8804
```

The report goes on with the leftover error at each frequency that was used, and the reason for each
that wasn't. The low end of the same sweep fits just as well, but its report gives no conductivity:

```sh
tmp/main samples/blocking.csv --gap-cm 0.5 --area-cm2 2 -m Rb-CPE --max-hz 30
```
```text
Conductivity withheld: the sweep doesn't determine Rb, as Rb-CPE fits about as well with 45.98 ohm as with 48.28.
```

The command exits with 0 if it reports a conductivity, 1 if it withholds it, 2 for bad options or
input, and 3 if its output couldn't be written. `tmp/main --help` lists the options.

## The sweep
The sweep is a text file with commas or tabs between its values. To read it from standard input,
give `-` as its name. Its header names the columns `frequency_hz`, `real_ohm`, and either `imag_ohm`
(negative for a capacitor) or `minus_imag_ohm`. Other columns are ignored, and so are `#` comments
above the header.

Damaged and impossible readings are left out, and so are inductive ones unless you give
[the leads](#the-leads). To leave out others, such as a spike at the mains frequency, use
`--min-hz`, `--max-hz` or `--skip-line`. You can also put `#` at the very start of a line, which is
then listed as "commented out".

Give each sweep its own file. Any other line below the header that contains `frequency_hz`, in any
letter case, is left out as "a second header", and then nothing is fitted.

## Models
A dash joins parts in series, and `p(a,b,…)` in parallel. Number the elements that would otherwise
share a name, as in `Rb-p(R1,C1)-p(R2-W,C2)`. A resistor in parallel with a capacitor is called an
*arc*, for its shape on a Nyquist plot.

| Element | What it is | Impedance |
|-|-|-|
| `Rb` | the electrolyte's resistance, so conductivity = gap / (area × Rb) | R |
| `R` | any other resistance | R |
| `C` | a capacitor | 1 / jωC |
| `CPE` | a constant-phase element, with n from 0 to 1 | 1 / Q(jω)ⁿ |
| `W` | semi-infinite diffusion | σ(1 − j) / √ω |
| `Ws` | finite diffusion to an absorbing boundary | R tanh(√(jωτ)) / √(jωτ) |
| `Wo` | finite diffusion to a blocking boundary | R coth(√(jωτ)) / √(jωτ) |

## The leads
The leads are the cables between the instrument and the cell. Without `--short` or `--lead-ohms`,
their resistance counts as electrolyte, with no warning. Leads of 0.3 ohm make a 2 ohm cell's
conductivity 13% too low. To take them out, also measure the cell with its electrodes shorted
together. That second sweep is called the *short*.

```sh
tmp/main samples/coin_cell.csv --gap-cm 0.0025 --area-cm2 2 -m Rb-C -m Rb-CPE \
  --short samples/coin_short.csv
```
```text
Conductivity: 0.6249 mS/cm

Leads: 0.3000 ohm, give or take 0.03000

Models, which are adequate up to a misfit of 2.00%:
  model   parameters  misfit  adequate  Rb (ohm)
  Rb-C             3  14.76%  no           2.163
  Rb-CPE           4   0.17%  yes          2.000

Simplest adequate model: Rb-CPE
  Rb          2.000  ohm
  CPE.Q    2.001e-5  S*s^n
  CPE.n      0.8999
  leads.L  1.049e-6  H
```

- `--short FILE` is a sweep in the same format. Only its real parts count, averaged at each
  frequency and interpolated in log frequency. Its lowest frequency's holds below that, and readings
  of the cell above its highest are left out. `--min-hz`, `--max-hz` and `--skip-line` don't apply
  to it, but you can comment its lines out. The report ends with any that were left out. A second
  header in the short is only listed there.
- `--lead-ohms OHMS` gives one resistance for every frequency instead.
- `--lead-error PERCENT` (10%) says how far the resistance may be off. That many ohms, at a short's
  lowest frequency, are the *doubt*. If your short is much higher at the top of the sweep, the doubt
  doesn't grow with it, so allow for that here.

Each model is then fitted in series with that resistance and with `leads.L`, an inductance of 0 to
10 µH that always counts as one more parameter. Inductive readings are used, unless they're more
inductive than 10 µH and the noise can explain.

## One row for a spreadsheet
`--row LABEL` prints one line of CSV in place of the report, with no header. It works with every
other option, and the exit codes are the same. Bad options or input give no row.

| Column | What it holds |
|-|-|
| 1. label | `LABEL`, which is any text, or `''` for none |
| 2. conductivity | in mS/cm, or nothing if it's withheld |
| 3. model | the simplest adequate one, or else the closest |
| 4. Rb | that model's, in ohms |
| 5. misfit | that model's, in percent |
| 6. reason | why the conductivity is withheld, in the report's words, or nothing if it isn't |

Numbers are written as in the report. If no model was fitted, columns 3 to 5 are empty. A cell is in
double quotes only if it holds a comma, a double quote, a line feed or a carriage return.

This loop makes a table from a folder of three sweeps, of which the last gets no conductivity:

```sh
echo 'label,conductivity (mS/cm),model,Rb (ohm),misfit (%),reason' > tmp/study.csv
for sweep in samples/study/*.csv; do
  tmp/main "$sweep" --gap-cm 0.5 --area-cm2 2 -m Rb-C -m Rb-CPE \
    --row "$(basename "$sweep" .csv)" >> tmp/study.csv
done 2> tmp/left_out.txt
cat tmp/study.csv
```
```text
label,conductivity (mS/cm),model,Rb (ohm),misfit (%),reason
25C,4.996,Rb-CPE,50.04,0.23,
40C,6.951,Rb-CPE,35.96,0.29,
60C,,Rb-CPE,19.99,28.55,no model is adequate
```

Any lines of the sweep or the short that were left out are listed on standard error, under the
label. The loop keeps that list in `tmp/left_out.txt`. Don't use `2>&1`, which would mix it into the
table.

The label is written as you give it. So a spreadsheet may take one that starts with `=`, `+`, `-` or
`@` for a formula, unless you import that column as text.

## When the conductivity is withheld
- **The sweep has a second header,** even if the two sweeps agree or `--skip-line` names that line.
  This comes before every other reason.
- **No model is adequate.** The misfit is the root mean square of |measured − fitted| / |measured|,
  and has to be at most `--max-misfit` (2%).
- **An inductive reading's real part is well below Rb.** The fit has then counted an arc as
  electrolyte. Check the header's sign and the leads, or leave that line out if it's a glitch.
- **The doubt in the leads is too much for Rb.** Either (Rb − doubt) × (1 + tolerance) < Rb, or the
  chosen model's Rb moves beyond the tolerance when it's refitted with the leads off by the doubt,
  which can happen where Rb isn't in series with the rest. Or some leads within the doubt let that
  model fit about as well, or better, with an Rb beyond the tolerance. That can happen where two
  arcs could change places, or where the doubt and the noise together reach the tolerance.
- **Two adequate models disagree** by more than `--tolerance` (5%) of the lower conductivity.
- **An adequate model can't pin down Rb.** It fits about as well, at 99% confidence, with an Rb
  that's off by the tolerance. Measure at higher frequencies, or drop the model if you can rule it
  out. One with a spare arc in series usually does this, since that arc could hide above the sweep.
  The other fit may include up to 10 µH in the leads, since they can hide an arc too.
- **The sweep is unfit to use.** It needs more different frequencies than any model has parameters,
  and no more inductive or negative readings than usable ones.

## Limits
These limits can make a conductivity wrong with no warning.
- **The answer is only as good as the candidates.** If the cell has an arc at or above the top of
  the sweep, and no candidate does, its resistance can be taken for the electrolyte's. With 20 ohm
  in series with an arc of 150 whose top is at 2 MHz, measured up to 100 kHz, `-m Rb` gives the
  conductivity of 170 ohm. Adding `Rb-p(R1,C1)` withholds it, but the command never tries a spare
  arc by itself. `leads.L` can hide such an arc too.
- **A sweep isn't refused just for being more inductive than any leads.** So a wrong sign can get
  through where only the foot of an arc shows. Check the header if many readings are left out as
  inductive.
- **The leads are taken to have at most 10 µH,** an error that all the readings share to be at most
  about 0.1%, and the cell to be two parallel plates. No option changes these.
- **Sweeps that are joined with no header between them are taken for one cell.** The answer may then
  be true of neither.
- **A file that's cut off inside its last number is believed,** as when `-2.2524e+02` is cut to
  `-2.2524e+0`.
- **One bad reading, or noise with a candidate that's slightly wrong, can move the answer beyond the
  tolerance.** The report's leftover errors may show it, but a row has none.
- **No search finds every fit.** The command starts each model from many different values, but it
  can still miss the best fit, or another that's about as good. Two spellings of one circuit can
  then get different answers.
- **99% confidence isn't certainty.** Now and then, noise gives a conductivity that's off by more
  than the tolerance, most of all in a sparse sweep, or where an arc lies above the highest
  frequency.

These say how far the checks go.
- **Adequate means only that the misfit is within `--max-misfit`,** and all adequate models count
  alike. So a larger model that the sweep can't rule out can block the answer, until you measure
  more or take it off the list.
- **Only Rb is checked for being determined,** so the other fitted values may not be. Nothing checks
  that the resistor you named `Rb` is the liquid's.
- **The doubt is only tried on the chosen model,** and isn't added to the models' disagreement.

And these can get in your way.
- **With `--row`, the error for a bad header or an empty sweep names neither the file nor the
  label.** In a loop that sweep just has no row, so check that every file got one.
- **A stray quote loses its line,** even in a column that's ignored, as with a note of `1/2" cell`.
  The line is listed as "its cells don't match the header's".
- **A quoted comment, or a line of commas, above the header is taken for the header,** and the file
  is then refused. A spreadsheet can write either when it saves a sweep.
- **Dense sweeps are slow with diffusion.** On one machine, `Rb-p(R1-W,CPE)` and `Rb-p(R1-Ws,CPE)`
  together took about 1 second for 50 points, 10 seconds for 800 and over a minute for 5,000.

## What's proved, and what's only tested
A rule is *proved* if the compiler has checked that it holds for every possible input. A rule that's
only *tested* has held for the examples that were tried.

It's proved that every line that's read is either used or listed with its reason, and that no
fitted resistance is negative. It's also proved that a conductivity comes from the simplest adequate
model, and that you get none if two adequate models disagree beyond your tolerance.

But the proofs take the fits as the search found them. They don't show that a fit's arithmetic is
right, or that the search found every fit that matters. So **it isn't proved that a reported
conductivity is right.** Nor is it proved that a run ends with a report and not an error. Both are
tested, on simulated cells whose conductivity is known, and on no real measurements.

The rest of this section gives the details. The *verdict* is the decision to give or withhold the
conductivity. A *rival* is a fit of the same model that's about as good as the best, but whose Rb is
off by the tolerance or more. A *refit* fits a model again, starting from its best fit, with the
leads off by the doubt.

### Reading the sweep and the short
- Proved: each nonblank line after the header is either used or left out, exactly once. A used
  point holds its own line's numbers, from the columns that the header names and with its sign. A
  line is left out exactly when some reason applies, and it gets the first that does, in the order
  that NOTES.md gives.
- Proved: a line below the header that starts with `#` is never used, and is listed as commented
  out, whatever else is true of it. Any other that contains `frequency_hz` is never used either, and
  is listed as a second header.
- Proved: the doubt is `--lead-error` of the leads' resistance, and no `--min-hz`, `--max-hz` or
  `--skip-line` applies to the short.
- Opening the file, splitting its text into lines and cells, and reading a number are only tested.
  So are the short's averages, its interpolation, and its highest and lowest frequencies.

### Fitting
- Proved: a sweep with a second header gets no fits and no conductivity. That's the reason that's
  given, with the first such line.
- Proved: every candidate's search is given all of the used points and no others, with your leads,
  unless the sweep is unfit. Then there are no fits and no conductivity, and the reason is true.
- Proved: a model's values and leftover errors both come from the best solution that the search
  returned. The Rb that the verdict goes by is the `Rb` among those values, and the misfit is the
  root mean square of those leftovers.
- Proved: no fitted resistance is negative, whatever the leads.
- Proved: a rival is looked for in every fit, at your tolerance, and one that's found counts in the
  verdict. If there's any doubt in the leads, each model is refitted in both directions. And if it
  has no other rival, one is looked for with the leads anywhere within the doubt.
- Checked on every call: each fitted value is a number, and those that aren't resistances aren't
  negative either. The program stops if that fails.
- The arithmetic of a fit is only tested. That's the circuit that a model's text stands for, the
  elements' formulas, the C calls, taking the leads' resistance out, the value of `leads.L`, and
  that a leftover is (measured − fitted) / |Z| for the values shown.
- The searches are only tested. That's finding the best fit, finding a rival, how much worse still
  counts as "about as good", that a refit finds how far the doubt moves Rb, and that a fit keeps the
  leads within 10 µH and their doubt. The best fit or a rival can be missed, with or without leads.

### The verdict
- Proved: once the sweep is fitted, a conductivity is given exactly when all of these hold:
  - Some model is adequate, and no two adequate models disagree beyond the tolerance.
  - No rival was found for any adequate model, leaving the doubt aside.
  - No line that's left out as inductive has a real part well below the chosen model's Rb. The
    leads' resistance comes off that part first, and a negative result doesn't count.
  - The chosen model's Rb stays within the tolerance when the doubt is subtracted from it, and in
    both of its refits, and no rival to it was found within the doubt. This is all that's proved of
    the rule that the doubt can't move the answer too far.
- Proved: the conductivity is gap / (area × Rb), for the adequate model with the fewest parameters.
  A tie goes to the closer fit, and then to the earlier.
- Proved: a verdict that withholds it picks out what's to blame: two different adequate models that
  disagree, an adequate one with its rival Rb, such an inductive line, the doubt, or the closest
  model if none is adequate.

### The report
- Proved: the cell, limits, candidates, leads and filters in the options are the ones that are
  used, on all of the input. The first line gives the verdict's conductivity, or else says that it's
  withheld. Unless you ask for a row or the exit code is 3, the whole report is printed, with exit
  code 0 or 1 to match.
- Proved: one table has a row for each used point, and another a row for each line that's left out,
  with its reason. A third has the short's left-out lines. The leftovers that are shown are those of
  the verdict's model, point by point.
- The rest is only tested. That's parsing the options, laying rows out as text, rounding, that a
  fit's sections are all there, the leads' paragraph, the counts of used lines, the tables of models
  and of values, and the wording and names of a reason to withhold.

### The row
- Proved: whatever the label, model or reason, it reads back as one row of six cells, by the rules
  of RFC 4180 with a line feed at the end. The first cell is the label.
- Proved: it has the same conductivity as the report's first line and no reason, or else no
  conductivity and that line's reason. Its model, Rb and misfit are those of the model that the
  report shows in full, or empty if none was fitted.
- Proved: unless the exit code is 3, standard output gets that row alone, with the report's exit
  code. Any left-out lines of the sweep or the short are sent to standard error. Nothing checks that
  they arrive.
- It's only tested that no other cell is quoted, that the label is taken from the command line
  unchanged, that bad input prints no row, and how numbers are rounded and written.

## Working on the code
`stet test` runs the tests, and `stet prove` checks the proofs. A change has to pass
`stet prove --thorough` and `stet test --thorough --scripts`, which take several minutes. NOTES.md
has the rules that must always hold, and the finer ones that this page leaves out.

A run goes through these modules of `src/`, in this order.

| Module | What it does |
|-|-|
| `main` | It reads the options and the files, and prints the output. |
| `sweep`, `leads`, `model` | They read the sweep, the short and the candidates. |
| `analysis` | It checks that the sweep is fit to use, and has `fit` fit each model. |
| `starts`, `search` | They choose where to start, and search for the best fit. |
| `rival`, `doubt` | They search for a rival, and refit with the leads off by the doubt. |
| `verdict` | It chooses the model, and gives or withholds the conductivity. |
| `report` | It words the report or the row. |

A module's tests are beside it. Those of the whole command are in `src/command/`, by subject, and
the scripts in `test/` run the built program.
