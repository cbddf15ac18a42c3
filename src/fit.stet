// Fits one model to a sweep, from several starting points.
import random
import ./complex { Complex }
import ./elements { Amount, Value, size_at }
import ./least_squares { Bounds, Solution }
import ./model { Model, shows_bulk }
import ./noise
import ./target { Target }

pub data Fit {
  name: Text,
  parameter_count: Size,
  values: List<Value>,
  bulk_ohms: Amount,
  leftovers: List<Complex>,  // One for each point, as a fraction of its |Z|.
  misfit: Amount,            // The root mean square of the leftovers.
  rival_ohms: Amount?,       // An Rb beyond the tolerance that fits as well, if one was found.
}

const starts_per_parameter = 8

// The seed is fixed, so that the same sweep always gives the same report.
const seed = 1

// Returns where each start ended, with the best first.
fn search(model: Model, target: Target) -> List<Solution> {
  claim every solution in result { not (solution.cost < result[0].cost) }

  bounds = target.bounds(model)
  var rng = random.new(seed), solutions = List<Solution>()
  for _ in 0..starts_per_parameter * model.parameter_count() {
    solutions.push(target.descend(model, target.random_start(model, edit rng), bounds))
  }

  solutions.sort_by(solution => solution.cost)

  // Which arc is the electrolyte's is too important to leave to chance.
  for start in model.exchanges(solutions[0].parameters) {
    solution = target.descend(model, start, bounds)

    // An exchange can put an element so far out of scale that the cost overflows.
    if solution.cost.is_finite() { solutions.push(solution) }
  }

  solutions.sorted_by(solution => solution.cost)
}

// Looks for a fit that the sweep can't tell from the best one, but whose Rb is different by the
// tolerance or more, and returns that Rb.
fn find_rival(
  model: Model,
  target: Target,
  solutions: [Solution],
  allowance: F64,
  tolerance: F64,
) -> Amount? {
  best = solutions[0]
  level = best.parameters[model.bulk]
  margin = tolerance.log1p()
  ceiling = best.cost + allowance
  good = solutions.filter(solution => solution.cost <= ceiling)
  if good.first_where(other => (other.parameters[model.bulk] - level).abs() > margin) is some(far) {
    return far.parameters[model.bulk].exp()
  }

  // The starts may all have ended in the same part of a flat valley. So hold Rb at each edge of the
  // tolerance, and see whether the other elements can make up for it.
  var bounds = target.bounds(model)
  for edge in [level - margin, level + margin] {
    bounds[model.bulk] = Bounds { low: edge, high: edge }
    if good.any(start => target.descend(model, start.parameters, bounds).cost <= ceiling) {
      return edge.exp()
    }
  }

  none
}

// The tolerance is a fraction.
pub fn Fit.of(model: Model, target: Target, tolerance: Amount) -> Fit {
  require target.points.size > model.parameter_count()

  claim result.is_of(model, target.points.size)

  // The report agrees with itself: the verdict's Rb and misfit are those of what's printed.
  claim shows_bulk(result.values, result.bulk_ohms)
  claim result.misfit == root_mean_square(result.leftovers)

  // The values and the leftovers are both those of the best fit that was found.
  claim any search(_, _) returned solutions {
    identical(result.values, model.values(solutions[0].parameters, target.w0))
      and any Target.leftovers(_, _, parameters) returned leftovers {
        identical(parameters, solutions[0].parameters) and identical(leftovers, result.leftovers)
      }
  }

  solutions = search(model, target)
  best = solutions[0]
  leftovers = target.leftovers(model, best.parameters)
  squares = leftovers.sum(z => z.re * z.re + z.im * z.im)
  allowance = noise.allowance(leftovers, model.parameter_count())
  Fit {
    name: model.name,
    parameter_count: model.parameter_count(),
    values: model.values(best.parameters, target.w0),
    bulk_ohms: size_at(best.parameters[model.bulk]),
    leftovers,
    misfit: (squares / F64(leftovers.size)).sqrt(),
    rival_ohms: find_rival(model, target, solutions, allowance, tolerance),
  }
}

pub spec fn Fit.is_of(self, model: Model, point_count: Int) -> Bool {
  @name == model.name
    and @parameter_count == model.elements.sum(element => element.kind.parameter_count)
    and @leftovers.size == point_count
}

pub spec fn root_mean_square(leftovers: [Complex]) -> F64 {
  (leftovers.sum(z => z.re * z.re + z.im * z.im) / F64(leftovers.size)).sqrt()
}
