// Chooses among the fitted models, and decides whether the conductivity may be reported.
import ./elements { Amount }
import ./fit { Fit }
import ./leads { Leads }
import ./sweep { LeftOut, Magnitude }

pub data Cell { gap_cm: Magnitude, area_cm2: Magnitude }

// Both are fractions, and not percentages.
pub data Limits { max_misfit: Amount, tolerance: Amount }

// Each Size is a position in the list of fits.
pub type Verdict =
  | determined(chosen: Size, siemens_per_cm: F64)
  | none_adequate(closest: Size)
  | contradicted(chosen: Size, line: Int)
  | doubtful(chosen: Size, doubt: Amount)
  | disputed(chosen: Size, first: Size, second: Size)
  | ambiguous(chosen: Size, culprit: Size, rival_ohms: Amount)

pub fn Limits.is_adequate(self, fit: Fit) -> Bool { fit.misfit <= @max_misfit }

fn Cell.conductivity(self, fit: Fit) -> F64 { @gap_cm / (@area_cm2 * fit.bulk_ohms) }

// Among adequate models of the same size, the closer fit wins.
fn simplest_adequate(fits: [Fit], limits: Limits) -> Size? {
  claim (result is none) == fits.all(fit => fit.misfit > limits.max_misfit)
  claim if result is some(chosen) { is_simplest_adequate(fits, limits, chosen) }

  var best: Size? = none
  for i, fit in fits {
    if not limits.is_adequate(fit) { continue }
    if best is some(chosen) and not is_preferred(fit, fits[chosen]) { continue }
    best = i
  }

  best
}

fn is_preferred(fit: Fit, other: Fit) -> Bool {
  fit.parameter_count < other.parameter_count
    or (fit.parameter_count == other.parameter_count and fit.misfit < other.misfit)
}

// Compares every pair, since two models that are each near the chosen one may be far apart.
fn find_dispute(fits: [Fit], cell: Cell, limits: Limits) -> (Size, Size)? {
  claim (result is none) == all_adequate_agree(fits, cell, limits)
  claim if result is some((first, second)) { are_in_dispute(fits, cell, limits, first, second) }

  for i, first in fits {
    for j, second in fits {
      if limits.is_adequate(first)
          and limits.is_adequate(second)
          and cell.conductivity(first) > cell.conductivity(second) * (1 + limits.tolerance) {
        return (i, j)
      }
    }
  }

  none
}

// The real part of an inductive reading, less the leads' resistance, is still the cell's own,
// whatever made it inductive. If that's well below Rb, the fit has counted an arc as electrolyte. A
// real part that's negative is no cell's, so it shows nothing.
fn contradicts(entry: LeftOut, fit: Fit, limits: Limits, leads: Leads?) -> Bool {
  if not entry.reason.is_inductive() { return false }

  (some(hz), some(ohms)) = (entry.hz, entry.ohms) else return false
  cell_ohms = if leads is some(known) { ohms.re - known.ohms_at(hz) } else { ohms.re }
  with_noise = cell_ohms + limits.max_misfit * ohms.abs()
  with_noise >= 0 and with_noise * (1 + limits.tolerance) < fit.bulk_ohms
}

// The doubt in the leads is too much if it could move Rb beyond the tolerance. There are two ways
// to tell, which are to subtract it from Rb and to refit the model.

// If the leads have more resistance than was thought, Rb is that much less. That moves the
// conductivity further than an error the other way does.
fn fails_doubt_subtraction(fit: Fit, doubt: Amount, limits: Limits) -> Bool {
  (fit.bulk_ohms - doubt) * (1 + limits.tolerance) < fit.bulk_ohms
}

// Unless Rb is in series with the rest, an ohm in the leads can move it by more than an ohm, or
// make quite another fit as good.
fn fails_doubt_refits(fit: Fit, limits: Limits) -> Bool {
  refits = fit.doubt_refits else return false
  factor = 1 + limits.tolerance
  refits.rival_ohms is not none or [refits.bulk_if_less, refits.bulk_if_more].any(ohms => {
    ohms * factor < fit.bulk_ohms or fit.bulk_ohms * factor < ohms
  })
}

pub fn decide(
  fits: [Fit],
  left_out: [LeftOut],
  cell: Cell,
  limits: Limits,
  leads: Leads? = none,
) -> Verdict {
  require not fits.is_empty()

  claim (result is :determined(_, _))
    == (fits.any(fit => fit.misfit <= limits.max_misfit)
      and all_adequate_agree(fits, cell, limits)
      and fits.all(fit => fit.misfit > limits.max_misfit or fit.rival_ohms is none)
      and every i, fit in fits {
        if is_simplest_adequate(fits, limits, i) {
          left_out.all(entry => not is_inductive_below(entry, fit.bulk_ohms, limits, leads))
            and not subtraction_moves_too_far(fit, limits, leads)
            and (leads is none or not refits_move_too_far(fit, limits))
        }
      })

  claim match result {
    :determined(chosen, conductivity) => is_simplest_adequate(fits, limits, chosen)
      and identical(conductivity, conductivity_by(fits[chosen], cell))
    :contradicted(chosen, _)
      | :doubtful(chosen, _)
      | :disputed(chosen, _, _)
      | :ambiguous(chosen, _, _) => is_simplest_adequate(fits, limits, chosen)
    :none_adequate(_) => fits.all(fit => fit.misfit > limits.max_misfit)
  }

  // The user drops a candidate or a line by these names, so each has to be of one that's to blame.
  claim match result {
    :determined(_, _) => true
    :none_adequate(closest) =>
      closest < fits.size and fits.all(fit => fits[closest].misfit <= fit.misfit)
    :contradicted(chosen, line) => left_out.any(entry => {
      entry.line == line and is_inductive_below(entry, fits[chosen].bulk_ohms, limits, leads)
    })
    :doubtful(chosen, doubt) => leads?.doubt == doubt
      and (subtraction_moves_too_far(fits[chosen], limits, leads)
        or refits_move_too_far(fits[chosen], limits))
    :disputed(_, first, second) => are_in_dispute(fits, cell, limits, first, second)
    :ambiguous(_, culprit, rival_ohms) => culprit < fits.size
      and fits[culprit].misfit <= limits.max_misfit
      and fits[culprit].rival_ohms == rival_ohms
  }

  // An inductive line is named before the doubt, and its subtraction before a dispute or a rival.
  claim if result is :doubtful(chosen, _) {
    left_out.all(entry => not is_inductive_below(entry, fits[chosen].bulk_ohms, limits, leads))
  }

  claim if result is :disputed(chosen, _, _) | :ambiguous(chosen, _, _) {
    not subtraction_moves_too_far(fits[chosen], limits, leads)
  }

  // The doubt's refits come after every other reason.
  claim if result is :doubtful(chosen, _)
      and not subtraction_moves_too_far(fits[chosen], limits, leads) {
    all_adequate_agree(fits, cell, limits)
      and fits.all(fit => fit.misfit > limits.max_misfit or fit.rival_ohms is none)
  }

  // Nobody is told that a model disagrees with itself.
  claim if result is :disputed(_, first, second) { first != second }

  // Nobody is given a number that an adequate model is too far from, in either direction.
  claim if result is :determined(_, reported) {
    every fit in fits {
      if fit.misfit <= limits.max_misfit {
        not (conductivity_by(fit, cell) > reported * (1 + limits.tolerance))
          and not (reported > conductivity_by(fit, cell) * (1 + limits.tolerance))
      }
    }
  }

  chosen = simplest_adequate(fits, limits)
    else return :none_adequate(fits.find_min_by(fit => fit.misfit) else panic("there's a fit"))

  if left_out.first_where(entry => contradicts(entry, fits[chosen], limits, leads)) is some(entry) {
    return :contradicted(chosen, entry.line)
  }

  if leads?.doubt is some(doubt) and fails_doubt_subtraction(fits[chosen], doubt, limits) {
    return :doubtful(chosen, doubt)
  }

  if find_dispute(fits, cell, limits) is some((first, second)) {
    proof agrees_with_itself(conductivity_by(fits[first], cell), 1 + limits.tolerance)
    return :disputed(chosen, first, second)
  }

  for i, fit in fits {
    if limits.is_adequate(fit) and fit.rival_ohms is some(rival) {
      return :ambiguous(chosen, i, rival)
    }
  }

  // This comes last, since an Rb that the sweep leaves open can drift in any refit.
  if leads?.doubt is some(doubt) and fails_doubt_refits(fits[chosen], limits) {
    return :doubtful(chosen, doubt)
  }

  :determined(chosen, cell.conductivity(fits[chosen]))
}

// The terms of the claims. They call none of the code that they judge.

spec fn conductivity_by(fit: Fit, cell: Cell) -> F64 {
  cell.gap_cm / (cell.area_cm2 * fit.bulk_ohms)
}

// Of two with as many parameters it's the closer fit, and then the earlier.
spec fn is_simplest_adequate(fits: [Fit], limits: Limits, chosen: Int) -> Bool {
  0 <= chosen < fits.size and fits[chosen].misfit <= limits.max_misfit and every i, fit in fits {
    if fit.misfit <= limits.max_misfit {
      fits[chosen].parameter_count <= fit.parameter_count
        and if fits[chosen].parameter_count == fit.parameter_count {
          fits[chosen].misfit < fit.misfit or (fits[chosen].misfit == fit.misfit and chosen <= i)
        }
    }
  }
}

spec fn is_inductive_below(entry: LeftOut, bulk_ohms: F64, limits: Limits, leads: Leads?) -> Bool {
  (:inductive | :beyond_leads, some(hz), some(ohms)) =
    (entry.reason, entry.hz, entry.ohms) else return false
  real = if leads is some(known) { ohms.re - known.ohms_at(hz) } else { ohms.re }
  highest_real = real + limits.max_misfit * ohms.re.hypot(ohms.im)
  highest_real >= 0 and bulk_ohms > highest_real * (1 + limits.tolerance)
}

spec fn subtraction_moves_too_far(fit: Fit, limits: Limits, leads: Leads?) -> Bool {
  leads is some(known) and fit.bulk_ohms > (fit.bulk_ohms - known.doubt) * (1 + limits.tolerance)
}

spec fn refits_move_too_far(fit: Fit, limits: Limits) -> Bool {
  fit.doubt_refits is some(refits)
    and (refits.rival_ohms is not none
      or are_too_far_apart(refits.bulk_if_less, fit.bulk_ohms, limits)
      or are_too_far_apart(refits.bulk_if_more, fit.bulk_ohms, limits))
}

spec fn are_too_far_apart(a: F64, b: F64, limits: Limits) -> Bool {
  a > b * (1 + limits.tolerance) or b > a * (1 + limits.tolerance)
}

spec fn are_in_dispute(fits: [Fit], cell: Cell, limits: Limits, first: Int, second: Int) -> Bool {
  0 <= first < fits.size
    and 0 <= second < fits.size
    and fits[first].misfit <= limits.max_misfit
    and fits[second].misfit <= limits.max_misfit
    and conductivity_by(fits[first], cell)
      > conductivity_by(fits[second], cell) * (1 + limits.tolerance)
}

spec fn all_adequate_agree(fits: [Fit], cell: Cell, limits: Limits) -> Bool {
  every a in fits {
    every b in fits {
      if a.misfit <= limits.max_misfit and b.misfit <= limits.max_misfit {
        not (conductivity_by(a, cell) > conductivity_by(b, cell) * (1 + limits.tolerance))
      }
    }
  }
}

// A conductivity is only negative if Rb is minus zero, and then it's infinite.
proof fn agrees_with_itself(conductivity: F64, factor: F64) {
  require factor >= 1, not (-F64.infinity() < conductivity < 0)

  claim not (conductivity > conductivity * factor)
}
