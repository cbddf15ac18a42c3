// Fits one model to a sweep, from several starting points.
import random
import ./complex { Complex }
import ./elements { Amount, Value, size_at }
import ./leads { Leads }
import ./least_squares { Bounds, Solution }
import ./model { Model, shows_bulk }
import ./noise
import ./target { Target }

pub data Fit {
  name: Text,
  parameter_count: Size,
  values: List<Value>,
  bulk_ohms: Amount,
  leftovers: List<Complex>,  // One for each point, as a fraction of its |Z|.
  misfit: Amount,            // The root mean square of the leftovers.
  rival_ohms: Amount?,       // An Rb beyond the tolerance that fits as well, if one was found.
  // Rb as refitted with the leads off by their doubt, each way, if there's any doubt.
  shifted_ohms: List<Amount> = [],
  // A rival's Rb, if the only one that was found needs other leads within the doubt.
  doubt_rival_ohms: Amount? = none,
}

// The random starts for each parameter: inside the sweep, partly above it, and with Rb held at each
// edge of the tolerance.
const inside_starts = 8
const fast_starts = 4
const held_starts = 2

// Those that are only scouted: in the lower part of the sweep, and near the best fit.
const low_starts = 12
const nudged_starts = 4

// A model with fewer parameters has few valleys, and the other starts reach them.
const min_parameters_to_scout = 6

// By this many trials, a start shows whether it's promising. The others can creep on for hundreds.
const max_scouting_trials = 50

// Those of a second search, with freer leads: inside the sweep, and as many partly above it. One
// that hasn't arrived after so many trials is only creeping, which can take hundreds more.
const freed_starts = 2
const freed_trials = 100

// The share of the elements that are above the sweep, in a start that's partly there.
const fast_share = 0.6

// The seed is fixed, so that the same sweep always gives the same report.
const seed = 1

// Returns where each start ended, with the best first.
fn search(model: Model, target: Target) -> List<Solution> {
  claim every solution in result { not (solution.cost < result[0].cost) }

  bounds = target.bounds(model)
  var rng = random.new(seed), solutions = List<Solution>()
  for _ in 0..inside_starts * target.parameter_count(model) {
    solutions.push(target.descend(model, target.random_start(model, edit rng), bounds))
  }

  // An element that's too fast for the sweep can pass for part of Rb, or hide Rb's own arc.
  for _ in 0..fast_starts * target.parameter_count(model) {
    solutions.push(target.descend(model, target.random_start(model, edit rng, fast_share), bounds))
  }

  solutions.sort_by(solution => solution.cost)
  if model.parameter_count() >= min_parameters_to_scout {
    scouted = scout_overlaps(model, target, solutions, edit rng)
    if scouted.is_better_than(solutions[0]) { solutions.insert(0, scouted) }
  }

  // Which arc is the electrolyte's is too important to leave to chance. And no random start has
  // a time constant that's too slow for the sweep, so such a one may not have been reached.
  best = copy solutions[0].parameters
  for start in model.exchanges(best) + target.slow_diffusions(model, best) {
    solution = target.descend(model, start, bounds)

    // Either change can put an element so far out of scale that the cost overflows.
    if solution.cost.is_finite() { solutions.push(solution) }
  }

  solutions.sorted_by(solution => solution.cost)
}

// Where one element alone shapes the top of the sweep, the others' features overlap below it. Few
// starts that are spread over the whole sweep have all of them there, and the right valley is
// narrow, with others close beside it.
fn scout_overlaps(
  model: Model,
  target: Target,
  earlier: [Solution],
  edit rng: random.Rng,
) -> Solution {
  // With half the trials that the earlier starts took, this takes less time than they did.
  trials = min(earlier.sum(solution => solution.trials) / earlier.size / 2, max_scouting_trials)
  lows = List.filled_by(low_starts * target.parameter_count(model), _ => {
    highest = rng.below(target.points.size)
    target.random_start(model, edit rng, highest: highest)
  })

  low = target.scout(model, lows, trials)
  center = if low.is_better_than(earlier[0]) { low } else { earlier[0] }
  nudges = List.filled_by(nudged_starts * target.parameter_count(model), _ => {
    model.nudged(center.parameters, edit rng)
  })

  near = target.scout(model, nudges, trials)
  if near.is_better_than(center) { near } else { center }
}

// Searches again, on a target whose leads are freer than they were for the `earlier` solutions. A
// valley that was poor then, or wasn't there at all, may now be the best. Returns the best first.
fn search_freed(model: Model, freed: Target, earlier: [Solution]) -> List<Solution> {
  var starts = one_per_valley(model, earlier).map(solution => solution.parameters)
  starts.append(model.exchanges(earlier[0].parameters))
  var rng = random.new(seed + 2)
  for _ in 0..freed_starts * freed.parameter_count(model) {
    starts.push(freed.random_start(model, edit rng))
    starts.push(freed.random_start(model, edit rng, fast_share))
  }

  bounds = freed.bounds(model)
  ends = starts.map(start => freed.descend(model, start, bounds, freed_trials))
  one_per_valley(model, ends.filter(end => end.cost.is_finite()))
}

// Returns the best first. Starts that end with the same Rb and cost, to about 0.1%, are taken to be
// in the same valley.
fn one_per_valley(model: Model, solutions: [Solution]) -> List<Solution> {
  var kept = List<Solution>()
  for solution in solutions.sorted_by(each => each.cost) {
    is_known = kept.any(other => {
      not other.is_better_than(solution)
        and (other.parameters[model.bulk] - solution.parameters[model.bulk]).abs() < 0.001
    })

    if not is_known { kept.push(solution) }
  }

  kept
}

// Looks for a fit that the sweep can't tell from a good one, but whose Rb differs from `level`
// by the tolerance or more, and returns that Rb's level. The first solution is the one to match.
fn find_rival(
  model: Model,
  target: Target,
  solutions: [Solution],
  level: F64,
  allowance: F64,
  tolerance: F64,
  fresh_starts: Size = held_starts,
) -> F64? {
  // No fit is passed over that the search has already found, or that's found here.
  claim if result is none {
    every other in solutions {
      if other.cost <= solutions[0].cost + allowance {
        not ((other.parameters[model.bulk] - level).abs() > tolerance.log1p())
      }
    }
  }

  claim if result is none {
    every Target.descend(_, _, _, _, _) returned held {
      not (held.cost <= solutions[0].cost + allowance)
    }
  }

  margin = tolerance.log1p()
  ceiling = solutions[0].cost + allowance
  good = solutions.filter(solution => solution.cost <= ceiling)
  if good.first_where(other => (other.parameters[model.bulk] - level).abs() > margin) is some(far) {
    return far.parameters[model.bulk]
  }

  // The starts may all have ended in the same part of a flat valley. So hold Rb at each edge of the
  // tolerance, and see whether the other elements can make up for it. That takes fresh starts
  // too, since an element that a good fit has no use for is too far out of scale to come back.
  var starts = good.map(solution => solution.parameters), rng = random.new(seed + 1)
  for _ in 0..fresh_starts * target.parameter_count(model) {
    starts.push(target.random_start(model, edit rng, fast_share))
  }

  var bounds = target.bounds(model)
  for edge in [level - margin, level + margin] {
    bounds[model.bulk] = Bounds { low: edge, high: edge }
    if starts.any(start => target.descend(model, start, bounds).cost <= ceiling) { return edge }
  }

  none
}

// How much worse than this solution another may be, going by its own leftovers.
fn allowance_for(model: Model, target: Target, solution: Solution) -> F64 {
  noise.allowance(target.leftovers(model, solution.parameters), target.parameter_count(model))
}

fn rival_within_noise(
  model: Model,
  target: Target,
  solutions: [Solution],
  level: F64,
  allowance: F64,
  tolerance: F64,
  fresh_starts: Size = held_starts,
) -> F64? {
  // The allowance is for one parameter, but to hide an arc above the sweep, a fit has to give up
  // two or three that may have been fitting the noise. So twice as far off, allow twice as much.
  // That leaves an ordinary valley as it was, since there the cost has risen four times as much.
  twice_off = (1 + tolerance).powi(2) - 1
  find_rival(model, target, solutions, level, allowance, tolerance, fresh_starts)
    else find_rival(model, target, solutions, level, 2 * allowance, twice_off, fresh_starts)
}

// The leads' inductance can cancel an arc's reactance without making any reading inductive, and the
// best fit then takes that arc's resistance for the electrolyte's. Or it can spoil the true fit,
// and leave one with the arcs exchanged as the best.
fn rival_with_leads(model: Model, target: Target, solutions: [Solution], tolerance: F64) -> F64? {
  // If the user gave leads, every fit so far has had its own inductance.
  if target.leads is not none { return none }

  wired = target.with_leads()
  level = solutions[0].parameters[model.bulk]
  refitted = wired.descend(model, solutions[0].parameters, wired.bounds(model))
  allowance = allowance_for(model, wired, refitted)
  if rival_within_noise(model, wired, [refitted], level, allowance, tolerance) is some(rival) {
    return rival
  }

  // The fresh starts with Rb held have just been tried.
  fits = [refitted] + search_freed(model, wired, solutions)
  rival_within_noise(model, wired, fits, level, allowance, tolerance, fresh_starts: 0)
}

// Looks for a rival with the leads' resistance anywhere within the doubt. It only has to be about
// as good as the fit that's reported, so that one comes first, even if others are now better.
fn rival_with_doubt(model: Model, target: Target, solutions: [Solution], tolerance: F64) -> F64? {
  doubt = try target.leads?.doubt
  if doubt == 0 { return none }

  best = solutions[0]
  level = best.parameters[model.bulk]
  allowance = allowance_for(model, target, best)
  freed = target.with_doubt(doubt)
  fits = [best] + search_freed(model, freed, solutions)
  rival_within_noise(model, freed, fits, level, allowance, tolerance, fresh_starts: 0)
}

// Returns the Rb that fits if the leads have this much more resistance than was thought.
fn shifted_bulk(model: Model, target: Target, best: Solution, ohms: F64) -> Amount {
  refitted = target.shifted(ohms).descend(model, best.parameters, target.bounds(model))
  size_at(refitted.parameters[model.bulk])
}

// The tolerance is a fraction.
pub fn Fit.of(model: Model, target: Target, tolerance: Amount) -> Fit {
  require target.points.size > target.parameter_count(model)

  claim result.is_of(model, target.leads, target.points.size)
  claim result.is_consistent()

  // The search is for this model alone, and on all of the points.
  claim before search(searched, against) {
    identical(searched, model) and identical(against, target)
  }

  // The values and the leftovers are both those of the best fit that was found.
  claim any search(_, _) returned solutions {
    own = model.values(solutions[0].parameters, target.w0)
    identical(result.values.first_items(own.size), own)
      and (if target.leads is none {
        result.values.size == own.size
      } else {
        result.values.size == own.size + 1 and result.values[own.size].name == "leads.L"
      })
      and any Target.leftovers(against, _, parameters) returned leftovers {
        identical(against, target)
          and identical(parameters, solutions[0].parameters)
          and identical(leftovers, result.leftovers)
      }
  }

  // A rival to this Rb is always looked for at the user's tolerance, among all that the search
  // returned, and with the allowance for the noise.
  claim any find_rival(_, against, given, around, allowed, asked, _) returned _ {
    asked == tolerance
      and identical(against, target)
      and (any noise.allowance(_, _) returned allowance { identical(allowed, allowance) })
      and size_at(around) == result.bulk_ohms
      and any search(_, _) returned solutions { identical(given, solutions) }
  }

  // Rb isn't called determined until the leads have been tried too.
  claim if result.rival_ohms is none { rival_with_leads returned none }

  // One that's found is reported.
  claim every find_rival(_, against, _, _, _, _, _) returned rival {
    ohms = rival.map(found => size_at(found))
    rival is none
      or identical(result.rival_ohms, ohms)
      or (against.max_shift > 0 and identical(result.doubt_rival_ohms, ohms))
  }

  // If there's none, one is looked for with the leads anywhere within their doubt.
  claim if result.rival_ohms is none and target.leads is some(leads) and leads.doubt > 0 {
    any find_rival(_, against, _, around, _, asked, _) returned _ {
      identical(against, target.with_doubt(leads.doubt))
        and asked == tolerance
        and size_at(around) == result.bulk_ohms
    }
  }

  // The doubt in the leads is tried in both directions, and both results are reported.
  claim if target.leads is some(leads) and leads.doubt > 0 {
    (any shifted_bulk(_, _, _, ohms) returned bulk {
      ohms == -leads.doubt and result.shifted_ohms.get(0) == bulk
    })
      and any shifted_bulk(_, _, _, ohms) returned bulk {
        ohms == leads.doubt and result.shifted_ohms.get(1) == bulk
      }
  }

  solutions = search(model, target)
  best = solutions[0]
  leftovers = target.leftovers(model, best.parameters)
  squares = leftovers.sum(z => z.re * z.re + z.im * z.im)
  level = best.parameters[model.bulk]
  allowance = allowance_for(model, target, best)
  rival = rival_within_noise(model, target, solutions, level, allowance, tolerance)
    else rival_with_leads(model, target, solutions, tolerance)
  doubt_rival = if rival is none {
    rival_with_doubt(model, target, solutions, tolerance)
  } else {
    none
  }

  shifted_ohms: List<Amount> = if target.leads?.doubt is some(doubt) and doubt > 0 {
    [shifted_bulk(model, target, best, -doubt), shifted_bulk(model, target, best, doubt)]
  } else {
    []
  }

  Fit {
    name: model.name,
    parameter_count: target.parameter_count(model),
    values: target.values(model, best.parameters),
    bulk_ohms: size_at(level),
    leftovers,
    misfit: (squares / F64(leftovers.size)).sqrt(),
    rival_ohms: rival.map(found => size_at(found)),
    shifted_ohms,
    doubt_rival_ohms: doubt_rival.map(found => size_at(found)),
  }
}

pub spec fn Fit.is_of(self, model: Model, leads: Leads?, point_count: Int) -> Bool {
  @name == model.name
    and @parameter_count
      == model.elements.sum(element => element.kind.parameter_count)
        + (if leads is none { 0 } else { 1 })
    and @leftovers.size == point_count
}

// The Rb and the misfit that the verdict goes by are those of the values and leftovers in the
// report.
pub spec fn Fit.is_consistent(self) -> Bool {
  squares = @leftovers.sum(z => z.re * z.re + z.im * z.im)
  shows_bulk(@values, @bulk_ohms) and @misfit == (squares / F64(@leftovers.size)).sqrt()
}
