// Fits one model to a sweep, from several starting points.
import random
import ./complex { Complex }
import ./elements { Amount, Value }
import ./least_squares { Solution }
import ./model { Model }
import ./target { Target }

pub data Fit {
  name: Text,
  parameter_count: Size,
  values: List<Value>,
  bulk_ohms: Amount,
  leftovers: List<Complex>,  // One for each point, as a fraction of its |Z|.
  misfit: Amount,            // The root mean square of the leftovers.
}

const starts_per_parameter = 8

// The seed is fixed, so that the same sweep always gives the same report.
const seed = 1

// Returns where each start ended, with the best first.
fn search(model: Model, target: Target) -> List<Solution> {
  bounds = target.bounds(model)
  var rng = random.new(seed), solutions = List<Solution>()
  for _ in 0..starts_per_parameter * model.parameter_count() {
    solutions.push(target.descend(model, target.random_start(model, edit rng), bounds))
  }

  solutions.sorted_by(solution => solution.cost)
}

pub fn Fit.of(model: Model, target: Target) -> Fit {
  solutions = search(model, target)
  best = solutions[0]
  Fit {
    name: model.name,
    parameter_count: model.parameter_count(),
    values: model.values(best.parameters, target.w0),
    bulk_ohms: best.parameters[model.bulk].exp(),
    leftovers: target.leftovers(model, best.parameters),
    misfit: (best.cost / F64(target.points.size)).sqrt(),
  }
}
