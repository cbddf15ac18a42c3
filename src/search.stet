// Searches for a model's best fit, from many starting points.
import random
import ./least_squares { Solution }
import ./model { Model }
import ./starts
import ./target { Target }

// A model with fewer parameters has few valleys, and the other starts reach them.
const min_parameters_to_scout = 6

// By this many trials, a start shows whether it's promising. The others can creep on for hundreds.
const max_scouting_trials = 50

// In a search with freer leads, a start that hasn't arrived after so many trials is only creeping.
const max_freed_trials = 100

// Returns where each start ended, with the best first.
pub fn best_fits(model: Model, target: Target) -> List<Solution> {
  claim every solution in result { not (solution.cost < result[0].cost) }

  bounds = target.bounds(model)
  var rng = random.new(starts.best_fit_seed)
  spread = starts.spread(model, target, edit rng)
  var solutions = spread.map(start => target.descend(model, start, bounds))
  solutions.sort_by(solution => solution.cost)
  if model.parameter_count() >= min_parameters_to_scout {
    scouted = scout_overlaps(model, target, solutions, edit rng)
    if scouted.is_better_than(solutions[0]) { solutions.insert(0, scouted) }
  }

  // Which arc is the electrolyte's is too important to leave to chance. And no random start has
  // a time constant that's too slow for the sweep, so such a one may not have been reached.
  best = copy solutions[0].parameters
  for start in starts.exchanges(model, best) + starts.slow_diffusions(model, target, best) {
    solution = target.descend(model, start, bounds)

    // Either change can put an element so far out of scale that the cost overflows.
    if solution.cost.is_finite() { solutions.push(solution) }
  }

  solutions.sorted_by(solution => solution.cost)
}

// Where one element alone shapes the top of the sweep, the others' features overlap below it. Few
// starts that are spread over the whole sweep have all of them there, and the right valley is
// narrow, with others close beside it.
fn scout_overlaps(
  model: Model,
  target: Target,
  earlier: [Solution],
  edit rng: random.Rng,
) -> Solution {
  // With half the trials that the earlier starts took, this takes less time than they did.
  trials = min(earlier.sum(solution => solution.trials) / earlier.size / 2, max_scouting_trials)
  low = scout(model, target, starts.low(model, target, edit rng), trials)
  center = if low.is_better_than(earlier[0]) { low } else { earlier[0] }
  near = scout(model, target, starts.near(model, target, center.parameters, edit rng), trials)
  if near.is_better_than(center) { near } else { center }
}

// Goes downhill for so many trials from each starting point, and then all the way from the lowest.
fn scout(model: Model, target: Target, origins: [List<F64>], trials: Size) -> Solution {
  require not origins.is_empty()

  bounds = target.bounds(model)
  ends = origins.map(start => target.descend(model, start, bounds, trials))
  lowest = ends.min_by(end => end.cost) else panic("there's a start")
  target.descend(model, lowest.parameters, bounds)
}

// Searches again, on a target whose leads are freer than they were for the `earlier` solutions. A
// valley that was poor then, or wasn't there at all, may now be the best. Returns the best first.
pub fn with_freed_leads(model: Model, freed: Target, earlier: [Solution]) -> List<Solution> {
  origins = one_per_valley(model, earlier).map(solution => solution.parameters)
    + starts.exchanges(model, earlier[0].parameters)
    + starts.for_freed_leads(model, freed)
  bounds = freed.bounds(model)
  ends = origins.map(start => freed.descend(model, start, bounds, max_freed_trials))
  one_per_valley(model, ends.filter(end => end.cost.is_finite()))
}

// Returns the best first. Starts that end with the same Rb and cost, to about 0.1%, are taken to be
// in the same valley.
fn one_per_valley(model: Model, solutions: [Solution]) -> List<Solution> {
  var kept = List<Solution>()
  for solution in solutions.sorted_by(each => each.cost) {
    is_known = kept.any(other => {
      not other.is_better_than(solution)
        and (other.parameters[model.bulk] - solution.parameters[model.bulk]).abs() < 0.001
    })

    if not is_known { kept.push(solution) }
  }

  kept
}
