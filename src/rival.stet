// Searches for a rival: a fit of the same model that the sweep can't tell from the best, but whose
// Rb is off by the tolerance or more.
import random
import ./least_squares { Bounds, Solution }
import ./model { Model }
import ./noise
import ./search
import ./target { Target }

// The random starts for each parameter, with Rb held at each edge of the tolerance.
const held_starts = 2

// Looks for a fit that the sweep can't tell from a good one, but whose Rb differs from `level`
// by the tolerance or more, and returns that Rb's level. The first solution is the one to match.
fn find_rival(
  model: Model,
  target: Target,
  solutions: [Solution],
  level: F64,
  allowance: F64,
  tolerance: F64,
  fresh_starts: Size = held_starts,
) -> F64? {
  // No fit is passed over that the search has already found, or that's found here.
  claim if result is none {
    every other in solutions {
      if other.cost <= solutions[0].cost + allowance {
        not ((other.parameters[model.bulk] - level).abs() > tolerance.log1p())
      }
    }
  }

  claim if result is none {
    every Target.descend(_, _, _, _, _) returned held {
      not (held.cost <= solutions[0].cost + allowance)
    }
  }

  margin = tolerance.log1p()
  ceiling = solutions[0].cost + allowance
  good = solutions.filter(solution => solution.cost <= ceiling)
  if good.first_where(other => (other.parameters[model.bulk] - level).abs() > margin) is some(far) {
    return far.parameters[model.bulk]
  }

  // The starts may all have ended in the same part of a flat valley. So hold Rb at each edge of the
  // tolerance, and see whether the other elements can make up for it. That takes fresh starts
  // too, since an element that a good fit has no use for is too far out of scale to come back.
  var starts = good.map(solution => solution.parameters), rng = random.new(search.held_bulk_seed)
  for _ in 0..fresh_starts * target.parameter_count(model) {
    starts.push(target.random_start(model, edit rng, search.fast_share))
  }

  var bounds = target.bounds(model)
  for edge in [level - margin, level + margin] {
    bounds[model.bulk] = Bounds { low: edge, high: edge }
    if starts.any(start => target.descend(model, start, bounds).cost <= ceiling) { return edge }
  }

  none
}

// How much worse than this solution another may be, going by its own leftovers.
pub fn allowance_for(model: Model, target: Target, solution: Solution) -> F64 {
  noise.allowance(target.leftovers(model, solution.parameters), target.parameter_count(model))
}

pub fn rival_within_noise(
  model: Model,
  target: Target,
  solutions: [Solution],
  level: F64,
  allowance: F64,
  tolerance: F64,
  fresh_starts: Size = held_starts,
) -> F64? {
  // The allowance is for one parameter, but to hide an arc above the sweep, a fit has to give up
  // two or three that may have been fitting the noise. So twice as far off, allow twice as much.
  // That leaves an ordinary valley as it was, since there the cost has risen four times as much.
  twice_off = (1 + tolerance).powi(2) - 1
  find_rival(model, target, solutions, level, allowance, tolerance, fresh_starts)
    else find_rival(model, target, solutions, level, 2 * allowance, twice_off, fresh_starts)
}

// The leads' inductance can cancel an arc's reactance without making any reading inductive, and the
// best fit then takes that arc's resistance for the electrolyte's. Or it can spoil the true fit,
// and leave one with the arcs exchanged as the best.
pub fn rival_with_leads(
  model: Model,
  target: Target,
  solutions: [Solution],
  tolerance: F64,
) -> F64? {
  // If the user gave leads, every fit so far has had its own inductance.
  if target.leads is not none { return none }

  wired = target.with_leads()
  level = solutions[0].parameters[model.bulk]
  refitted = wired.descend(model, solutions[0].parameters, wired.bounds(model))
  allowance = allowance_for(model, wired, refitted)
  if rival_within_noise(model, wired, [refitted], level, allowance, tolerance) is some(rival) {
    return rival
  }

  // The fresh starts with Rb held have just been tried.
  fits = [refitted] + search.with_freed_leads(model, wired, solutions)
  rival_within_noise(model, wired, fits, level, allowance, tolerance, fresh_starts: 0)
}

// Looks for a rival with the leads' resistance anywhere within the doubt. It only has to be about
// as good as the fit that's reported, so that one comes first, even if others are now better.
pub fn rival_with_doubt(
  model: Model,
  target: Target,
  solutions: [Solution],
  tolerance: F64,
) -> F64? {
  doubt = try target.leads?.doubt
  if doubt == 0 { return none }

  best = solutions[0]
  level = best.parameters[model.bulk]
  allowance = allowance_for(model, target, best)
  freed = target.with_doubt(doubt)
  fits = [best] + search.with_freed_leads(model, freed, solutions)
  rival_within_noise(model, freed, fits, level, allowance, tolerance, fresh_starts: 0)
}
