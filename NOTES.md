# Notes

## Open questions about the spec
- **Should a model be believed if no candidate has the cell's arc?** Here it is, and that can break
  rule 3. Take 20 ohm in series with an arc of 150 whose top is at 2 MHz, measured up to 100 kHz.
  `-m Rb` alone is adequate, and gives the conductivity of 170 ohm. Adding `Rb-p(R1,C1)` withholds
  it. The other choice is always to try a spare arc, but one can hide above any sweep, so that
  would withhold nearly every answer.
- **Should a sweep be refused if it's more inductive than any leads?** Here it isn't, unless most
  of it is inductive or an inductive reading's real part is well below Rb. Refusing would catch a
  wrong sign where only the foot of an arc shows, but would also refuse real cells' inductive
  loops and instruments' artifacts, until the user left them out.
- **How good are the leads and the instrument?** Here the leads have at most 10 µH, and an error
  that all the readings share is at most about 0.1%. Beyond either, a conductivity can be wrong.
  They could be options.
- **What makes a model adequate?** The spec doesn't say. Here its root-mean-square error, with each
  point's error taken relative to the measured |Z|, is at most `--max-misfit`.
- **Which models are "equally adequate"?** Here all the adequate ones are, however many parameters
  they have. That is the cautious reading: a larger model that the sweep can't rule out can block
  the answer, until the user measures more or takes that model off the list.
- **When does a sweep "really determine" the conductivity?** Agreement between models isn't enough,
  since one model may fit just as well with a quite different resistance. Here that withholds the
  conductivity too.
- **Which resistance is the liquid's?** The user says, by naming it `Rb` in every model.

## Rules that must always hold
1. A fitted resistance is never negative.
2. I get no conductivity if two adequate models disagree about it by more than my tolerance.
3. I get no conductivity that my sweep doesn't determine, and none from a model that fits badly.
4. Every frequency that I measured is either used, or listed with the reason for leaving it out.
5. The model that I'm given is the simplest adequate one.
6. The conductivity is my cell's gap, divided by its area and by that model's `Rb`.

## Other rules
- Of two adequate models with as many parameters, the closer fit is chosen, and then the earlier.
- If no model is adequate, the closest one's values and leftover errors are shown, and marked so.
- A withheld conductivity appears nowhere in the report, though each model's Rb does.
- The same input always gives the same report.
- No point is dropped just for fitting badly.
- A reading is inductive, or has a negative real part, only if that part is more than
  `--max-misfit` of its |Z|. Less than that is taken for noise, and used.
- An inductive reading is "well below Rb" if its real part, with that much added for noise, is still
  below the chosen model's Rb by more than the tolerance. One with a negative real part never is.
- A frequency or a |Z| outside 1e-30 to 1e30 is left out, which catches instruments' overload marks.
- A frequency that's measured twice is used twice, but counts once toward having enough.
- "About as well" is judged from the best fit's own leftover errors. Errors that drift with
  frequency count as fewer measurements. No reading is trusted to better than 0.1%, and taking more
  of them doesn't change that.
- A fit whose Rb is twice the tolerance away may be worse by twice as much, and still count.
- The leads' inductance can only withhold a conductivity. No value or leftover that's shown has it.
- A line ends with LF, CR LF or CR alone.
- `--skip-line` counts every line of the file from 1, and refuses a line that isn't a measurement.
