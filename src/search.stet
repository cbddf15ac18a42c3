// Searches for a model's best fit, from many starting points.
import random
import ./least_squares { Solution }
import ./model { Model }
import ./target { Target }

// The random starts for each parameter: inside the sweep, and partly above it.
const inside_starts = 8
const fast_starts = 4

// Those that are only scouted: in the lower part of the sweep, and near the best fit.
const low_starts = 12
const nudged_starts = 4

// A model with fewer parameters has few valleys, and the other starts reach them.
const min_parameters_to_scout = 6

// By this many trials, a start shows whether it's promising. The others can creep on for hundreds.
const max_scouting_trials = 50

// Those of a second search, with freer leads: inside the sweep, and as many partly above it. One
// that hasn't arrived after so many trials is only creeping, which can take hundreds more.
const freed_starts = 2
const freed_trials = 100

// The share of the elements that are above the sweep, in a start that's partly there.
pub const fast_share = 0.6

// The seeds are fixed, so that the same sweep always gives the same report. Each search has its
// own, or it would draw the same numbers as an earlier one, and try much the same starts again.
const best_fit_seed = 1
pub const held_bulk_seed = 2
const freed_leads_seed = 3

// Returns where each start ended, with the best first.
pub fn best_fits(model: Model, target: Target) -> List<Solution> {
  claim every solution in result { not (solution.cost < result[0].cost) }

  bounds = target.bounds(model)
  var rng = random.new(best_fit_seed), solutions = List<Solution>()
  for _ in 0..inside_starts * target.parameter_count(model) {
    solutions.push(target.descend(model, target.random_start(model, edit rng), bounds))
  }

  // An element that's too fast for the sweep can pass for part of Rb, or hide Rb's own arc.
  for _ in 0..fast_starts * target.parameter_count(model) {
    solutions.push(target.descend(model, target.random_start(model, edit rng, fast_share), bounds))
  }

  solutions.sort_by(solution => solution.cost)
  if model.parameter_count() >= min_parameters_to_scout {
    scouted = scout_overlaps(model, target, solutions, edit rng)
    if scouted.is_better_than(solutions[0]) { solutions.insert(0, scouted) }
  }

  // Which arc is the electrolyte's is too important to leave to chance. And no random start has
  // a time constant that's too slow for the sweep, so such a one may not have been reached.
  best = copy solutions[0].parameters
  for start in model.exchanges(best) + target.slow_diffusions(model, best) {
    solution = target.descend(model, start, bounds)

    // Either change can put an element so far out of scale that the cost overflows.
    if solution.cost.is_finite() { solutions.push(solution) }
  }

  solutions.sorted_by(solution => solution.cost)
}

// Where one element alone shapes the top of the sweep, the others' features overlap below it. Few
// starts that are spread over the whole sweep have all of them there, and the right valley is
// narrow, with others close beside it.
fn scout_overlaps(
  model: Model,
  target: Target,
  earlier: [Solution],
  edit rng: random.Rng,
) -> Solution {
  // With half the trials that the earlier starts took, this takes less time than they did.
  trials = min(earlier.sum(solution => solution.trials) / earlier.size / 2, max_scouting_trials)
  lows = List.filled_by(low_starts * target.parameter_count(model), _ => {
    highest = rng.below(target.points.size)
    target.random_start(model, edit rng, highest: highest)
  })

  low = target.scout(model, lows, trials)
  center = if low.is_better_than(earlier[0]) { low } else { earlier[0] }
  nudges = List.filled_by(nudged_starts * target.parameter_count(model), _ => {
    model.nudged(center.parameters, edit rng)
  })

  near = target.scout(model, nudges, trials)
  if near.is_better_than(center) { near } else { center }
}

// Searches again, on a target whose leads are freer than they were for the `earlier` solutions. A
// valley that was poor then, or wasn't there at all, may now be the best. Returns the best first.
pub fn with_freed_leads(model: Model, freed: Target, earlier: [Solution]) -> List<Solution> {
  var starts = one_per_valley(model, earlier).map(solution => solution.parameters)
  starts.append(model.exchanges(earlier[0].parameters))
  var rng = random.new(freed_leads_seed)
  for _ in 0..freed_starts * freed.parameter_count(model) {
    starts.push(freed.random_start(model, edit rng))
    starts.push(freed.random_start(model, edit rng, fast_share))
  }

  bounds = freed.bounds(model)
  ends = starts.map(start => freed.descend(model, start, bounds, freed_trials))
  one_per_valley(model, ends.filter(end => end.cost.is_finite()))
}

// Returns the best first. Starts that end with the same Rb and cost, to about 0.1%, are taken to be
// in the same valley.
fn one_per_valley(model: Model, solutions: [Solution]) -> List<Solution> {
  var kept = List<Solution>()
  for solution in solutions.sorted_by(each => each.cost) {
    is_known = kept.any(other => {
      not other.is_better_than(solution)
        and (other.parameters[model.bulk] - solution.parameters[model.bulk]).abs() < 0.001
    })

    if not is_known { kept.push(solution) }
  }

  kept
}
