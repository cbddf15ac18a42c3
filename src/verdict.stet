// Chooses among the fitted models, and decides whether the conductivity may be reported.
import ./elements { Amount }
import ./fit { Fit }
import ./sweep { Magnitude }

pub data Cell { gap_cm: Magnitude, area_cm2: Magnitude }

// Both are fractions, and not percentages.
pub data Limits { max_misfit: Amount, tolerance: Amount }

// Each Size is a position in the list of fits.
pub type Verdict =
  | determined(chosen: Size, siemens_per_cm: F64)
  | none_adequate(closest: Size)
  | disputed(chosen: Size, first: Size, second: Size)
  | ambiguous(chosen: Size, culprit: Size, rival_ohms: Amount)

pub fn Limits.is_adequate(self, fit: Fit) -> Bool { fit.misfit <= @max_misfit }

fn Cell.conductivity(self, fit: Fit) -> F64 { @gap_cm / (@area_cm2 * fit.bulk_ohms) }

// Among adequate models of the same size, the closer fit wins.
fn simplest_adequate(fits: [Fit], limits: Limits) -> Size? {
  claim (result is none) == fits.all(fit => fit.misfit > limits.max_misfit)
  claim if result is some(chosen) { is_simplest_adequate(fits, limits, chosen) }

  var best: Size? = none
  for i, fit in fits {
    if not limits.is_adequate(fit) { continue }
    if best is some(chosen) and not is_preferred(fit, fits[chosen]) { continue }
    best = i
  }

  best
}

fn is_preferred(fit: Fit, other: Fit) -> Bool {
  fit.parameter_count < other.parameter_count
    or (fit.parameter_count == other.parameter_count and fit.misfit < other.misfit)
}

// Compares every pair, since two models that are each near the chosen one may be far apart.
fn find_dispute(fits: [Fit], cell: Cell, limits: Limits) -> (Size, Size)? {
  claim (result is none) == all_adequate_agree(fits, cell, limits)

  for i, first in fits {
    for j, second in fits {
      if limits.is_adequate(first)
          and limits.is_adequate(second)
          and cell.conductivity(first) > cell.conductivity(second) * (1 + limits.tolerance) {
        return (i, j)
      }
    }
  }

  none
}

pub fn decide(fits: [Fit], cell: Cell, limits: Limits) -> Verdict {
  require not fits.is_empty()

  claim (result is :determined(_, _))
    == (fits.any(fit => fit.misfit <= limits.max_misfit)
      and all_adequate_agree(fits, cell, limits)
      and fits.all(fit => fit.misfit > limits.max_misfit or fit.rival_ohms is none))

  claim match result {
    :determined(chosen, conductivity) => is_simplest_adequate(fits, limits, chosen)
      and identical(conductivity, conductivity_by(fits[chosen], cell))
    :disputed(chosen, _, _) | :ambiguous(chosen, _, _) => is_simplest_adequate(fits, limits, chosen)
    :none_adequate(_) => fits.all(fit => fit.misfit > limits.max_misfit)
  }

  // Nobody is given a number that an adequate model is too far from, in either direction.
  claim if result is :determined(_, reported) {
    every fit in fits {
      if fit.misfit <= limits.max_misfit {
        not (conductivity_by(fit, cell) > reported * (1 + limits.tolerance))
          and not (reported > conductivity_by(fit, cell) * (1 + limits.tolerance))
      }
    }
  }

  chosen = simplest_adequate(fits, limits)
    else return :none_adequate(fits.find_min_by(fit => fit.misfit) else panic("there's a fit"))

  if find_dispute(fits, cell, limits) is some((first, second)) {
    return :disputed(chosen, first, second)
  }

  for i, fit in fits {
    if limits.is_adequate(fit) and fit.rival_ohms is some(rival) {
      return :ambiguous(chosen, i, rival)
    }
  }

  :determined(chosen, cell.conductivity(fits[chosen]))
}

// The terms of the claims. They call none of the code that they judge.

spec fn conductivity_by(fit: Fit, cell: Cell) -> F64 {
  cell.gap_cm / (cell.area_cm2 * fit.bulk_ohms)
}

spec fn is_simplest_adequate(fits: [Fit], limits: Limits, chosen: Int) -> Bool {
  0 <= chosen < fits.size and fits[chosen].misfit <= limits.max_misfit and every fit in fits {
    if fit.misfit <= limits.max_misfit { fits[chosen].parameter_count <= fit.parameter_count }
  }
}

spec fn all_adequate_agree(fits: [Fit], cell: Cell, limits: Limits) -> Bool {
  every a in fits {
    every b in fits {
      if a.misfit <= limits.max_misfit and b.misfit <= limits.max_misfit {
        not (conductivity_by(a, cell) > conductivity_by(b, cell) * (1 + limits.tolerance))
      }
    }
  }
}
