// The doubt is how many ohms the leads' resistance may be off by. This module refits a model to see
// how far that moves its Rb, and the verdict decides whether that's too far.
import ./elements { Amount, size_at }
import ./least_squares { Solution }
import ./model { Model }
import ./rival { Benchmark }
import ./search
import ./target { Target }

// What came of fitting a model again, with the leads off by the doubt.
pub data Refits {
  bulk_if_less: Amount,        // Rb, if the leads have less resistance by all of the doubt.
  bulk_if_more: Amount,        // And if they have more.
  rival_ohms: Amount? = none,  // A rival's Rb, with the leads anywhere in between.
}

// Returns none if there's no doubt. A model that has a rival already isn't searched for another.
pub fn refit(
  model: Model,
  target: Target,
  solutions: [Solution],
  benchmark: Benchmark,
  has_rival: Bool,
) -> Refits? {
  doubt = try target.leads?.doubt
  if doubt == 0 { return none }

  Refits {
    bulk_if_less: refitted_bulk(model, target, solutions[0], -doubt),
    bulk_if_more: refitted_bulk(model, target, solutions[0], doubt),
    rival_ohms: if has_rival {
      none
    } else {
      rival_within(doubt, model, target, solutions, benchmark)
    },
  }
}

// Returns the Rb that fits if the leads have this much more resistance than was thought.
fn refitted_bulk(model: Model, target: Target, best: Solution, ohms: F64) -> Amount {
  refitted = target.with_leads_off_by(ohms).descend(model, best.parameters, target.bounds(model))
  size_at(refitted.parameters[model.bulk])
}

// The rival only has to be about as good as the fit that's reported, even if others are now better.
// So the noise and the doubt add up.
fn rival_within(
  doubt: Amount,
  model: Model,
  target: Target,
  solutions: [Solution],
  benchmark: Benchmark,
) -> Amount? {
  freed = target.with_leads_off_by_up_to(doubt)
  known = [solutions[0]] + search.with_freed_leads(model, freed, solutions)
  rival.find_from(model, freed, known, benchmark)
}
