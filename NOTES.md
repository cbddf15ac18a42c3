# Notes

## Open questions about the spec
- **Should the noise and the doubt add up?** They do, since it's withheld if any leads within the
  doubt fit about as well with an Rb beyond the tolerance. So even in series, a doubt of 4.4% of Rb
  can withhold it at a tolerance of 5%, if the sweep leaves Rb open by the rest. Counting only a
  quite different fit would give such cells an answer.

## Rules that must always hold
1. A fitted resistance is never negative, even if the leads' is more than I measured.
2. I get no conductivity if two adequate models disagree about it by more than my tolerance.
3. I get no conductivity that my sweep doesn't determine, and none from a model that fits badly.
4. Every frequency that I measured, in the sweep or the short, is either used, or listed with the
   reason for leaving it out.
5. The model that I'm given is the simplest adequate one.
6. The conductivity is my cell's gap, divided by its area and by that model's `Rb`.
7. I get no conductivity that the doubt in my leads could move by more than my tolerance.
8. My row has a conductivity exactly when the report would, and it's the same one.
9. Whatever my label, models or reason, the row reads back as its six cells.
10. A line that I comment out is listed, and never used.
11. I get no conductivity from a sweep with a second header.

## Other rules
The owner has settled these. README.md gives the limits that they put on rule 3.
- The candidates are believed, even if none has the cell's arc. No spare arc is tried.
- A sweep isn't refused for being more inductive than any leads, unless most of it is inductive or
  an inductive reading's real part is well below Rb.
- The leads have at most 10 µH, and an error that all the readings share is at most about 0.1%.
  Neither is an option.
- A model is adequate if its root-mean-square error, with each point's error taken relative to the
  measured |Z|, is at most `--max-misfit`.
- All adequate models are "equally adequate", however many parameters they have.
- A sweep doesn't determine the conductivity if an adequate model fits about as well with an Rb
  that's off by the tolerance, even if the models agree.
- The user says which resistance is the liquid's, by naming it `Rb` in every model.

With `--lead-ohms` or `--short`:
- Each candidate is fitted in series with the leads' resistance and an inductance of 0 to 10 µH. The
  inductance counts as a parameter everywhere, and may differ in a rival fit.
- A reading is left out as inductive only if it exceeds the reactance of 10 µH by more than
  `--max-misfit` of its |Z|.
- Before such a reading is compared with Rb, the leads' resistance at its frequency comes off its
  real part. What's left shows nothing if it's negative. The noise is still that of the measured
  |Z|.
- A short's real part that's negative within noise counts as 0, and then those at one frequency are
  averaged. They're interpolated in log frequency, and the lowest's holds below it.
- A reading above the short's highest usable frequency is left out. That reason ranks just after
  `--max-hz`, so such a reading never counts as inductive or negative.
- A line of the short whose impedance is exactly zero is left out, as a sweep's is.
- The doubt is `--lead-error` of the leads' resistance, at a short's lowest usable frequency. It's
  the same number of ohms at every frequency.
- The doubt's formula withholds after "no model is adequate" and an inductive line, and before
  disagreement and rivals.
- The chosen model is also refitted with the leads off by the doubt, each way. If that moves the
  conductivity beyond the tolerance, it's withheld in the same words, after every other reason.
- It's also withheld, in those words and as late, if any leads within the doubt let the chosen model
  fit about as well as the fit that's shown, or better, with an Rb beyond the tolerance.

With `--row`:
- Left-out lines go to standard error, in the report's tables, under the row's label. Nothing goes
  there if no line is left out. If that list can't be written, the exit code doesn't change.
- The label is the next argument, whatever that is, even if it starts with a dash.
- The label is written byte for byte, even if it isn't UTF-8. One that starts with a byte-order mark
  isn't quoted for that, and one that looks like a formula isn't marked.

And the rest:
- Of two adequate models with as many parameters, the closer fit is chosen, and then the earlier.
- If no model is adequate, the closest one's values and leftover errors are shown, and marked so.
- A withheld conductivity appears nowhere in the report, though each model's Rb does.
- The same input always gives the same report.
- No point is dropped just for fitting badly.
- A reading is inductive, or has a negative real part, only if that part is more than
  `--max-misfit` of its |Z|. Less than that is taken for noise, and used.
- An inductive reading is "well below Rb" if its real part, with that much added for noise, is still
  below the chosen model's Rb by more than the tolerance. One with a negative real part never is.
- A frequency or a |Z| outside 1e-30 to 1e30 is left out, which catches instruments' overload marks.
- A frequency that's measured twice is used twice, but counts once toward having enough.
- "About as well" is judged from the best fit's own leftover errors. Errors that drift with
  frequency count as fewer measurements. No reading is trusted to better than 0.1%, and taking more
  of them doesn't change that.
- A fit whose Rb is twice the tolerance away may be worse by twice as much, and still count.
- Without `--lead-ohms` or `--short`, the leads' inductance can only withhold a conductivity. No
  value or leftover that's shown has it. A rival that has it is compared with the best fit as
  refitted with it.
- A line is commented out only if `#` is its first character, with no space or quote before it.
  That reason comes before all others, and the line is listed with `?` for its frequency.
- A second header is listed with `?` too, and that reason comes next. It needn't look like a header:
  a reading with `frequency_hz` in a column that's ignored is one.
- A line ends with LF, CR LF or CR alone.
- `--skip-line` counts every line of the sweep from 1, and refuses a line that isn't a measurement.
