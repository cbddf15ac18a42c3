// Takes a sweep and its candidate models as far as a verdict.
import ./fit { Fit }
import ./leads { Leads }
import ./model { Model }
import ./sweep { Sweep }
import ./target { Target, count_fitted }
import ./verdict { Cell, Limits, Verdict }

pub type Analysis = not_fitted(Obstacle) | fitted(List<Fit>, Verdict)

pub type Obstacle = second_header(line: Int) | mostly_unphysical | too_few_frequencies(needed: Size)

pub fn analyze(
  sweep: Sweep,
  models: [Model],
  cell: Cell,
  limits: Limits,
  leads: Leads? = none,
) -> Analysis {
  require not models.is_empty()

  // A sweep is fitted unless it's unfit, and then the reason that's given is true.
  claim match result {
    :not_fitted(:second_header(line)) => sweep.left_out.any(
      entry => entry.reason == :second_header and entry.line == line
    ) and sweep.left_out.all(entry => entry.reason != :second_header or line <= entry.line)
    :not_fitted(:mostly_unphysical) => is_mostly_unphysical(sweep)
    :not_fitted(:too_few_frequencies(needed)) => frequency_count(sweep) < needed
      and models.any(model => needed == unknowns(model, leads) + 1)
      and models.all(model => needed > unknowns(model, leads))
    :fitted(_, _) => not is_mostly_unphysical(sweep)
      and models.all(model => frequency_count(sweep) > unknowns(model, leads))
  }

  // Readings that may be of two cells are never fitted as one, and no other reason is given first.
  claim result is :not_fitted(:second_header(_))
    or sweep.left_out.all(entry => entry.reason != :second_header)

  // Every candidate is fitted, and the verdict weighs them all by the user's cell, limits and
  // leads.
  claim if result is :fitted(fits, decided) {
    fits.size == models.size
      and (every i, fit in fits {
        fit.is_of(models[i], leads, sweep.used.size) and fit.is_consistent()
      })
      and identical(decided, verdict.decide(fits, sweep.left_out, cell, limits, leads))
  }

  // A fit reaches the verdict as it was made, with any rival that was found.
  claim if result is :fitted(fits, _) {
    every fit in fits {
      any Fit.of(_, _, _) returned made { identical(fit, made) }
    }
  }

  // Each fit is to all of the used points, and to no others, with the user's leads.
  claim before Fit.of(_, target, tolerance) {
    identical(target.points, sweep.used)
      and identical(target.leads, leads)
      and tolerance == limits.tolerance
  }

  headers = sweep.left_out.filter(entry => entry.reason is :second_header)
  if headers.min_by(entry => entry.line) is some(first) {
    return :not_fitted(:second_header(first.line))
  }

  // If the imaginary part has the wrong sign, all that's left is a flat stretch of the sweep. A
  // model may fit that well, and take the electrodes' resistance for the electrolyte's.
  unphysical =
    sweep.left_out.count(entry => entry.reason.is_inductive() or entry.reason is :negative_real)
  if unphysical > sweep.used.size { return :not_fitted(:mostly_unphysical) }

  // With too few points any model fits, so a good fit would mean nothing. The largest model isn't
  // just dropped, since it's the one that might have disagreed.
  largest = models.map(model => count_fitted(model, leads)).max() else panic("there's a model")
  if Set.of(sweep.used.map(point => point.hz.bits())).size <= largest {
    return :not_fitted(:too_few_frequencies(largest + 1))
  }

  target = Target.new(sweep.used, leads)
  fits = models.map(model => Fit.of(model, target, limits.tolerance))
  :fitted(fits, verdict.decide(fits, sweep.left_out, cell, limits, leads))
}

pub fn Analysis.has_conductivity(self) -> Bool { self is :fitted(_, :determined(_, _)) }

// The terms of the claims.

pub spec fn is_mostly_unphysical(sweep: Sweep) -> Bool {
  sweep.left_out.count(entry => entry.reason == :inductive)
      + sweep.left_out.count(entry => entry.reason == :beyond_leads)
      + sweep.left_out.count(entry => entry.reason == :negative_real)
    > sweep.used.size
}

pub spec fn unknowns(model: Model, leads: Leads?) -> Int {
  if leads is none { model.parameter_count() } else { model.parameter_count() + 1 }
}

pub spec fn frequency_count(sweep: Sweep) -> Int {
  Set.of(sweep.used.map(point => point.hz.bits())).size
}
