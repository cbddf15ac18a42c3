// Fits one model to a sweep, and gathers all that the verdict and the report need to know of it.
import ./complex { Complex }
import ./elements { Amount, Value, size_at }
import ./leads { Leads }
import ./least_squares { Solution }
import ./model { Model, shows_bulk }
import ./noise
import ./rival { Benchmark }
import ./search
import ./target { Target }

pub data Fit {
  name: Text,
  parameter_count: Size,
  values: List<Value>,
  bulk_ohms: Amount,
  leftovers: List<Complex>,  // One for each point, as a fraction of its |Z|.
  misfit: Amount,            // The root mean square of the leftovers.
  rival_ohms: Amount?,       // An Rb beyond the tolerance that fits as well, if one was found.
  // Rb as refitted with the leads off by their doubt, each way, if there's any doubt.
  shifted_ohms: List<Amount> = [],
  // A rival's Rb, if the only one that was found needs other leads within the doubt.
  doubt_rival_ohms: Amount? = none,
}

// Returns the Rb that fits if the leads have this much more resistance than was thought.
fn shifted_bulk(model: Model, target: Target, best: Solution, ohms: F64) -> Amount {
  refitted = target.shifted(ohms).descend(model, best.parameters, target.bounds(model))
  size_at(refitted.parameters[model.bulk])
}

// The tolerance is a fraction.
pub fn Fit.of(model: Model, target: Target, tolerance: Amount) -> Fit {
  require target.points.size > target.parameter_count(model)

  claim result.is_of(model, target.leads, target.points.size)
  claim result.is_consistent()

  // The search is for this model alone, and on all of the points.
  claim before search.best_fits(searched, against) {
    identical(searched, model) and identical(against, target)
  }

  // The values and the leftovers are both those of the best fit that was found.
  claim any search.best_fits(_, _) returned solutions {
    own = model.values(solutions[0].parameters, target.w0)
    identical(result.values.first_items(own.size), own)
      and (if target.leads is none {
        result.values.size == own.size
      } else {
        result.values.size == own.size + 1 and result.values[own.size].name == "leads.L"
      })
      and any Target.leftovers(against, _, parameters) returned leftovers {
        identical(against, target)
          and identical(parameters, solutions[0].parameters)
          and identical(leftovers, result.leftovers)
      }
  }

  // A rival to this Rb is always looked for at the user's tolerance, among all that the search
  // returned, and with the allowance for the noise.
  claim any Benchmark.find_rival(benchmark, _, against, known, _) returned _ {
    benchmark.tolerance == tolerance
      and size_at(benchmark.bulk_level) == result.bulk_ohms
      and identical(against, target)
      and (any noise.allowance(_, _) returned allowed { identical(benchmark.allowance, allowed) })
      and any search.best_fits(_, _) returned solutions {
        identical(known, solutions) and identical(benchmark.cost, solutions[0].cost)
      }
  }

  // Rb isn't called determined until the inductance of leads that weren't given has been tried too.
  claim if result.rival_ohms is none { rival.find_with_stray_inductance returned none }

  // One that's found is reported.
  claim every Benchmark.find_rival(_, _, against, _, _) returned ohms {
    ohms is none
      or identical(result.rival_ohms, ohms)
      or (against.max_shift > 0 and identical(result.doubt_rival_ohms, ohms))
  }

  // If there's none, one is looked for with the leads anywhere within their doubt.
  claim if result.rival_ohms is none and target.leads is some(leads) and leads.doubt > 0 {
    any Benchmark.find_rival(benchmark, _, against, _, _) returned _ {
      identical(against, target.with_doubt(leads.doubt))
        and benchmark.tolerance == tolerance
        and size_at(benchmark.bulk_level) == result.bulk_ohms
    }
  }

  // The doubt in the leads is tried in both directions, and both results are reported.
  claim if target.leads is some(leads) and leads.doubt > 0 {
    (any shifted_bulk(_, _, _, ohms) returned bulk {
      ohms == -leads.doubt and result.shifted_ohms.get(0) == bulk
    })
      and any shifted_bulk(_, _, _, ohms) returned bulk {
        ohms == leads.doubt and result.shifted_ohms.get(1) == bulk
      }
  }

  solutions = search.best_fits(model, target)
  best = solutions[0]
  leftovers = target.leftovers(model, best.parameters)
  squares = leftovers.sum(z => z.re * z.re + z.im * z.im)
  benchmark = Benchmark.of(model, target, best, tolerance)
  rival_ohms = rival.find(model, target, solutions, benchmark)
  doubt_rival_ohms = if rival_ohms is none {
    rival.find_with_doubt(model, target, solutions, benchmark)
  } else {
    none
  }

  shifted_ohms: List<Amount> = if target.leads?.doubt is some(doubt) and doubt > 0 {
    [shifted_bulk(model, target, best, -doubt), shifted_bulk(model, target, best, doubt)]
  } else {
    []
  }

  Fit {
    name: model.name,
    parameter_count: target.parameter_count(model),
    values: target.values(model, best.parameters),
    bulk_ohms: size_at(best.parameters[model.bulk]),
    leftovers,
    misfit: (squares / F64(leftovers.size)).sqrt(),
    rival_ohms,
    shifted_ohms,
    doubt_rival_ohms,
  }
}

pub spec fn Fit.is_of(self, model: Model, leads: Leads?, point_count: Int) -> Bool {
  @name == model.name
    and @parameter_count
      == model.elements.sum(element => element.kind.parameter_count)
        + (if leads is none { 0 } else { 1 })
    and @leftovers.size == point_count
}

// The Rb and the misfit that the verdict goes by are those of the values and leftovers in the
// report.
pub spec fn Fit.is_consistent(self) -> Bool {
  squares = @leftovers.sum(z => z.re * z.re + z.im * z.im)
  shows_bulk(@values, @bulk_ohms) and @misfit == (squares / F64(@leftovers.size)).sqrt()
}
