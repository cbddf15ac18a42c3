# Notes

## Rules that must always hold
1. A fitted resistance is never negative, even if the leads' is more than I measured.
2. I get no conductivity if two adequate models disagree about it by more than my tolerance.
3. I get no conductivity that my sweep doesn't determine, none from a model that fits badly, and
   none from a sweep with a second header. README.md gives the limits on this rule.
4. I get no conductivity that the doubt in my leads could move by more than my tolerance.
5. The model that I'm given is the simplest adequate one, and the conductivity is my cell's gap,
   divided by its area and by that model's `Rb`.
6. Every frequency that I measured, in the sweep or the short, is either used, or listed with the
   reason for leaving it out. A line that I comment out is listed, and never used.
7. My row has a conductivity exactly when the report would, and it's the same one.
8. Whatever my label, models or reason, the row reads back as its six cells.

## Other rules
These are the ones that neither SPEC.md nor README.md gives.

### Reading the sweep and the short
- A line ends with LF, CR LF or CR alone.
- `--skip-line` counts every line of the sweep from 1, and refuses a line that isn't a measurement.
- A line that's left out gets the first of these reasons that applies: commented out, a second
  header, cells that don't match the header's, a value that isn't a number, `--skip-line`, an
  impossible frequency, `--min-hz`, `--max-hz`, above the short's highest usable frequency, an
  impossible impedance, inductive, and a negative real part. The first three show `?` for the
  frequency.
- A `#` after a space or a quote doesn't comment a line out. A second header needn't look like a
  header: a reading with `frequency_hz` in a column that's ignored is one.
- A frequency or a |Z| outside 1e-30 to 1e30 is impossible, in the short too. That catches zero, and
  instruments' overload marks.
- A reading is inductive, or has a negative real part, only if that part is more than `--max-misfit`
  of its |Z|. Less than that is taken for noise, and used. With leads, the reactance of 10 µH first
  comes off the imaginary part.
- A short's real part that's negative within noise counts as 0, before it's averaged.
- A frequency that's measured twice is used twice, but counts once toward having enough.
- No point is dropped just for fitting badly.

### Withholding the conductivity
- An inductive reading is "well below Rb" if its real part, less any leads' resistance at its
  frequency and plus `--max-misfit` of its measured |Z|, is still below the chosen model's Rb by
  more than the tolerance. It never is if that comes out negative.
- "About as well" is judged from the best fit's own leftover errors. Errors that drift with
  frequency count as fewer measurements. No reading is trusted to better than 0.1%, and taking more
  of them doesn't change that. A fit whose Rb is twice the tolerance away may be worse by twice as
  much, and still count.
- Without `--lead-ohms` or `--short`, the leads' inductance can only withhold a conductivity. No
  value or leftover that's shown has it. A rival that has it is compared with the best fit as
  refitted with it.
- The doubt is the same number of ohms at every frequency, and it adds up with the noise, since a
  rival within it only has to be about as good as the fit that's shown. If subtracting it from Rb
  withholds the conductivity, that reason comes after "no model is adequate" and an inductive line,
  and before disagreement and rivals. If only refitting does, it comes last, in the same words.

### The report and the row
- The same input always gives the same report.
- If no model is adequate, the closest one's values and leftover errors are shown, and marked so.
- A withheld conductivity appears nowhere in the report, though each model's Rb does.
- With `--row`, standard error gets the report's tables of left-out lines, or nothing if no line is
  left out. If they can't be written, the exit code doesn't change.
- The label is the next argument, even if it starts with a dash. It's written byte for byte, even if
  it isn't UTF-8, and isn't quoted for starting with a byte-order mark.
