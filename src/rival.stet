// Searches for a rival: a fit of the same model that the sweep can't tell from the best, but whose
// Rb is off by the tolerance or more.
import ./elements { Amount, size_at }
import ./least_squares { Bounds, Solution }
import ./model { Model }
import ./noise
import ./search
import ./starts
import ./target { Target }

// What a rival is measured against. It may cost more than `cost` by the allowance, and its Rb has
// to differ from the one at `bulk_level` by the tolerance, which is a fraction.
pub data Benchmark { cost: F64, allowance: F64, bulk_level: F64, tolerance: F64 }

// The allowance goes by the solution's own leftovers.
pub fn Benchmark.of(model: Model, target: Target, best: Solution, tolerance: F64) -> Benchmark {
  leftovers = target.leftovers(model, best.parameters)
  Benchmark {
    cost: best.cost,
    allowance: noise.allowance(leftovers, target.parameter_count(model)),
    bulk_level: best.parameters[model.bulk],
    tolerance,
  }
}

// The allowance is for one parameter, but to hide an arc above the sweep, a fit has to give up two
// or three that may have been fitting the noise. So twice as far off, allow twice as much. That
// leaves an ordinary valley as it was, since there the cost has risen four times as much.
fn Benchmark.doubled(self) -> Benchmark {
  Benchmark { ..self, allowance: 2 * @allowance, tolerance: (1 + @tolerance).powi(2) - 1 }
}

// Returns a rival's Rb, leaving aside any doubt in the leads. `solutions` has the best first.
pub fn find(model: Model, target: Target, solutions: [Solution], benchmark: Benchmark) -> Amount? {
  // An element that a good fit has no use for is too far out of scale to come back, so holding Rb
  // elsewhere takes fresh starts too.
  fresh = starts.for_held_bulk(model, target)
  find_from(model, target, solutions, benchmark, fresh)
    else find_with_stray_inductance(model, target, solutions, benchmark, fresh)
}

// Leads that the user didn't give still have inductance. It can cancel an arc's reactance without
// making any reading inductive, and the best fit then takes that arc's resistance for the
// electrolyte's. Or it can spoil the true fit, and leave one with the arcs exchanged as the best.
fn find_with_stray_inductance(
  model: Model,
  target: Target,
  solutions: [Solution],
  reported: Benchmark,
  fresh: [List<F64>],
) -> Amount? {
  // If the user gave leads, every fit so far has had its own inductance.
  if target.leads is not none { return none }

  // A rival has to be about as good as the refitted solution, but differ from the reported Rb.
  freed = target.with_stray_inductance()
  refitted = freed.descend(model, solutions[0].parameters, freed.bounds(model))
  benchmark = Benchmark {
    ..Benchmark.of(model, freed, refitted, reported.tolerance),
    bulk_level: reported.bulk_level,
  }

  if find_from(model, freed, [refitted], benchmark, fresh) is some(ohms) { return ohms }

  find_from(model, freed, [refitted] + search.with_freed_leads(model, freed, solutions), benchmark)
}

// Looks for a rival among the known solutions, and by starting from them and from any fresh starts.
pub fn find_from(
  model: Model,
  target: Target,
  known: [Solution],
  benchmark: Benchmark,
  fresh: [List<F64>] = [],
) -> Amount? {
  benchmark.find_rival(model, target, known, fresh)
    else benchmark.doubled().find_rival(model, target, known, fresh)
}

fn Benchmark.find_rival(
  self,
  model: Model,
  target: Target,
  known: [Solution],
  fresh: [List<F64>],
) -> Amount? {
  // No fit is passed over that the search has already found, or that's found here.
  claim if result is none {
    every other in known {
      if other.cost <= @cost + @allowance {
        not ((other.parameters[model.bulk] - @bulk_level).abs() > @tolerance.log1p())
      }
    }
  }

  claim if result is none {
    every Target.descend(_, _, _, _, _) returned held { not (held.cost <= @cost + @allowance) }
  }

  margin = @tolerance.log1p()
  ceiling = @cost + @allowance
  good = known.filter(solution => solution.cost <= ceiling)
  far = good.first_where(other => (other.parameters[model.bulk] - @bulk_level).abs() > margin)
  if far is some(other) { return size_at(other.parameters[model.bulk]) }

  // The good fits may all be in the same part of a flat valley. So hold Rb at each edge of the
  // tolerance, and see whether the other elements can make up for it.
  origins = good.map(solution => solution.parameters) + fresh
  var bounds = target.bounds(model)
  for edge in [@bulk_level - margin, @bulk_level + margin] {
    bounds[model.bulk] = Bounds { low: edge, high: edge }
    if origins.any(start => target.descend(model, start, bounds).cost <= ceiling) {
      return size_at(edge)
    }
  }

  none
}
