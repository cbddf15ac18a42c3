# Notes

## Open questions about the spec
- **What makes a model adequate?** The spec doesn't say. Here its root-mean-square error, with each
  point's error taken relative to the measured |Z|, is at most `--max-misfit`.
- **Which models are "equally adequate"?** Here all the adequate ones are, however many parameters
  they have. That is the cautious reading: a larger model that the sweep can't rule out can block
  the answer, until the user measures more or takes that model off the list.
- **When does a sweep "really determine" the conductivity?** Agreement between models isn't enough,
  since one model may fit just as well with a quite different resistance. Here that withholds the
  conductivity too.
- **Which resistance is the liquid's?** The user says, by naming it `Rb` in every model.

## Rules that must always hold
1. A fitted resistance is never negative.
2. I get no conductivity if two adequate models disagree about it by more than my tolerance.
3. I get no conductivity that my sweep doesn't determine, and none from a model that fits badly.
4. Every frequency that I measured is either used, or listed with the reason for leaving it out.
5. The model that I'm given is the simplest adequate one.
6. The conductivity is my cell's gap, divided by its area and by that model's `Rb`.
