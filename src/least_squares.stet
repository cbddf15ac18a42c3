// Finds a local minimum of a sum of squares within bounds, by the Levenberg-Marquardt method.
import math

// If the two ends are equal, the parameter is held there.
pub data Bounds { low: F64, high: F64 }

// The residuals at one point, and for each parameter, their derivatives.
pub data Residuals { values: List<F64>, slopes: List<List<F64>> }

// The cost is the sum of the squared residuals, and the trials are the steps that were tried.
pub data Solution { parameters: List<F64>, cost: F64, trials: Size = 0 }

// Two searches that end in the same valley may still differ a little, even if both fit exactly.
pub fn Solution.is_better_than(self, other: Solution) -> Bool { @cost * 1.001 + 1e-12 < other.cost }

pub const max_trials = 1000

// A longer step can throw an element so far out that it has no effect, and so can't come back.
const max_step = 2.0

// One small gain may only mean heavy damping, so the search ends after several in a row.
const stalls_to_finish = 5

// The damping that leaves no step worth trying, and the least that keeps the equations solvable.
const max_damping = 1e12
const min_damping = 1e-14

// The normal equations of the residuals' linear approximation.
type Normal { curvature: List<List<F64>>, descent: List<F64> }

// A parameter that's pressed against a bound is left out, or its part of each step would be cut
// off, and the other parts would then be wrong.
fn Normal.at(parameters: [F64], bounds: [Bounds], residuals: Residuals) -> Normal {
  size = parameters.size
  var descent = residuals.slopes.map(slopes => -math.dot(slopes, residuals.values))
  is_held = List.filled_by(size, i => {
    (parameters[i] <= bounds[i].low and descent[i] <= 0)
      or (parameters[i] >= bounds[i].high and descent[i] >= 0)
  })

  var curvature = List.filled(size, List.filled(size, 0.0))
  for i in 0..size {
    if is_held[i] {
      descent[i] = 0
      continue
    }

    for j in 0..=i {
      if not is_held[j] {
        curvature[i][j] = math.dot(residuals.slopes[i], residuals.slopes[j])
      }
    }
  }

  Normal { curvature, descent }
}

// Solves the damped equations by Cholesky's method, which reads only the lower triangle. Returns
// none if they need more damping, because they are singular or the step is too long.
fn Normal.step(self, damping: F64) -> List<F64>? {
  size = @descent.size
  var factor = copy @curvature, step = copy @descent
  for i in 0..size {
    for j in 0..i {
      factor[i][j] = (factor[i][j] - math.dot(factor[i][..j], factor[j][..j])) / factor[j][j]
    }

    pivot = factor[i][i] + damping - math.dot(factor[i][..i], factor[i][..i])
    if not (pivot > 0) { return none }
    factor[i][i] = pivot.sqrt()
    step[i] = (step[i] - math.dot(factor[i][..i], step[..i])) / factor[i][i]
  }

  for i in reverse 0..size {
    for j in i + 1..size { step[i] -= factor[j][i] * step[j] }
    step[i] /= factor[i][i]
  }

  if step.all(change => change.abs() <= max_step) { step } else { none }
}

fn within_bounds(parameters: [F64], bounds: [Bounds]) -> List<F64> {
  List.filled_by(parameters.size, i => parameters[i].clamp(bounds[i].low, bounds[i].high))
}

// The result's cost is never above the start's, once that has been moved within the bounds.
pub fn minimize(
  start: [F64],
  bounds: [Bounds],
  residuals_at: fn([F64]) -> Residuals,
  trial_limit: Size = max_trials,
) -> Solution {
  require start.size == bounds.size

  var parameters = within_bounds(start, bounds)
  first = residuals_at(parameters)
  var cost = math.dot(first.values, first.values)
  var normal = Normal.at(parameters, bounds, first)
  var damping = 0.01, stalls = 0, trials = 0

  while trials < trial_limit and stalls < stalls_to_finish and damping <= max_damping {
    trials += 1
    step = normal.step(damping) else {
      damping *= 4
      continue
    }

    trial = within_bounds(List.filled_by(step.size, i => parameters[i] + step[i]), bounds)
    residuals = residuals_at(trial)
    trial_cost = math.dot(residuals.values, residuals.values)
    stalls = if (cost - trial_cost).abs() <= 1e-8 * cost + 1e-20 { stalls + 1 } else { 0 }
    if trial_cost < cost {
      normal = Normal.at(trial, bounds, residuals)
      parameters = trial
      cost = trial_cost
      damping = max(damping / 5, min_damping)
    } else {
      damping *= 4
    }
  }

  Solution { parameters, cost, trials }
}
