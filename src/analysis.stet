// Takes a sweep and its candidate models as far as a verdict.
import ./fit { Fit }
import ./model { Model }
import ./sweep { Sweep }
import ./target { Target }
import ./verdict { Cell, Limits, Verdict }

pub type Analysis = too_few_frequencies(needed: Size) | fitted(List<Fit>, Verdict)

pub fn analyze(sweep: Sweep, models: [Model], cell: Cell, limits: Limits) -> Analysis {
  require not models.is_empty()

  // With too few points any model fits, so a good fit would mean nothing. The largest model isn't
  // just dropped, since it's the one that might have disagreed.
  largest = models.map(model => model.parameter_count()).max() else panic("there's a model")
  if Set.of(sweep.used.map(point => point.hz.bits())).size <= largest {
    return :too_few_frequencies(largest + 1)
  }

  target = Target.new(sweep.used)
  fits = models.map(model => Fit.of(model, target, limits.tolerance))
  :fitted(fits, verdict.decide(fits, cell, limits))
}

pub fn Analysis.has_conductivity(self) -> Bool { self is :fitted(_, :determined(_, _)) }
