// Takes a sweep and its candidate models as far as a verdict.
import ./fit { Fit }
import ./model { Model }
import ./sweep { Sweep }
import ./target { Target }
import ./verdict { Cell, Limits, Verdict }

pub type Analysis = not_fitted(Obstacle) | fitted(List<Fit>, Verdict)

pub type Obstacle = mostly_unphysical | too_few_frequencies(needed: Size)

pub fn analyze(sweep: Sweep, models: [Model], cell: Cell, limits: Limits) -> Analysis {
  require not models.is_empty()

  // If the imaginary part has the wrong sign, all that's left is a flat stretch of the sweep. A
  // model may fit that well, and take the electrodes' resistance for the electrolyte's.
  unphysical = sweep.left_out.count(entry => entry.reason is :inductive | :negative_real)
  if unphysical > sweep.used.size { return :not_fitted(:mostly_unphysical) }

  // With too few points any model fits, so a good fit would mean nothing. The largest model isn't
  // just dropped, since it's the one that might have disagreed.
  largest = models.map(model => model.parameter_count()).max() else panic("there's a model")
  if Set.of(sweep.used.map(point => point.hz.bits())).size <= largest {
    return :not_fitted(:too_few_frequencies(largest + 1))
  }

  target = Target.new(sweep.used)
  fits = models.map(model => Fit.of(model, target, limits.tolerance))
  :fitted(fits, verdict.decide(fits, cell, limits))
}

pub fn Analysis.has_conductivity(self) -> Bool { self is :fitted(_, :determined(_, _)) }
