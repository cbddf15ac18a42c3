// Fits one model to a sweep, and gathers all that the verdict and the report need to know of it.
import ./complex { Complex }
import ./doubt { Refits }
import ./elements { Amount, Value, size_at }
import ./leads { Leads }
import ./model { Model, shows_bulk }
import ./noise
import ./rival { Benchmark }
import ./search
import ./target { Target }

pub data Fit {
  name: Text,
  parameter_count: Size,
  values: List<Value>,
  bulk_ohms: Amount,
  leftovers: List<Complex>,      // One for each point, as a fraction of its |Z|.
  misfit: Amount,                // The root mean square of the leftovers.
  rival_ohms: Amount?,           // An Rb beyond the tolerance that fits as well, if one was found.
  doubt_refits: Refits? = none,  // There are none if there's no doubt in the leads.
}

// The tolerance is a fraction.
pub fn Fit.of(model: Model, target: Target, tolerance: Amount) -> Fit {
  require target.points.size > target.parameter_count(model)

  claim result.is_of(model, target.leads, target.points.size)
  claim result.is_consistent()

  // The search is for this model alone, and on all of the points.
  claim before search.best_fits(searched, against) {
    identical(searched, model) and identical(against, target)
  }

  // The values and the leftovers are both those of the best fit that was found.
  claim any search.best_fits(_, _) returned solutions {
    own = model.values(solutions[0].parameters, target.w0)
    identical(result.values.first_items(own.size), own)
      and (if target.leads is none {
        result.values.size == own.size
      } else {
        result.values.size == own.size + 1 and result.values[own.size].name == "leads.L"
      })
      and any Target.leftovers(against, _, parameters) returned leftovers {
        identical(against, target)
          and identical(parameters, solutions[0].parameters)
          and identical(leftovers, result.leftovers)
      }
  }

  // A rival to this Rb is always looked for at the user's tolerance, among all that the search
  // returned, and with the allowance for the noise.
  claim any Benchmark.find_rival(benchmark, _, against, known, _) returned _ {
    benchmark.tolerance == tolerance
      and size_at(benchmark.bulk_level) == result.bulk_ohms
      and identical(against, target)
      and (any noise.allowance(_, _) returned allowed { identical(benchmark.allowance, allowed) })
      and any search.best_fits(_, _) returned solutions {
        identical(known, solutions) and identical(benchmark.cost, solutions[0].cost)
      }
  }

  // Rb isn't called determined until the inductance of leads that weren't given has been tried too.
  claim if result.rival_ohms is none { rival.find_with_stray_inductance returned none }

  // One that's found is reported.
  claim every Benchmark.find_rival(_, _, against, _, _) returned ohms {
    ohms is none
      or identical(result.rival_ohms, ohms)
      or (against.max_ohms_off > 0 and identical(result.doubt_refits?.rival_ohms, ohms))
  }

  // If there's none, one is looked for with the leads anywhere within their doubt.
  claim if result.rival_ohms is none and target.leads is some(leads) and leads.doubt > 0 {
    any Benchmark.find_rival(benchmark, _, against, _, _) returned _ {
      identical(against, target.with_leads_off_by_up_to(leads.doubt))
        and benchmark.tolerance == tolerance
        and size_at(benchmark.bulk_level) == result.bulk_ohms
    }
  }

  // The doubt in the leads is tried in both directions, and both results are reported.
  claim if target.leads is some(leads) and leads.doubt > 0 {
    result.doubt_refits is some(refits)
      and (any doubt.refitted_bulk(_, _, _, ohms) returned bulk {
        ohms == -leads.doubt and refits.bulk_if_less == bulk
      })
      and any doubt.refitted_bulk(_, _, _, ohms) returned bulk {
        ohms == leads.doubt and refits.bulk_if_more == bulk
      }
  }

  solutions = search.best_fits(model, target)
  best = solutions[0]
  leftovers = target.leftovers(model, best.parameters)
  squares = leftovers.sum(z => z.re * z.re + z.im * z.im)
  benchmark = Benchmark.of(model, target, best, tolerance)
  rival_ohms = rival.find(model, target, solutions, benchmark)
  Fit {
    name: model.name,
    parameter_count: target.parameter_count(model),
    values: target.values(model, best.parameters),
    bulk_ohms: size_at(best.parameters[model.bulk]),
    leftovers,
    misfit: (squares / F64(leftovers.size)).sqrt(),
    rival_ohms,
    doubt_refits: doubt.refit(model, target, solutions, benchmark, rival_ohms is not none),
  }
}

pub spec fn Fit.is_of(self, model: Model, leads: Leads?, point_count: Int) -> Bool {
  @name == model.name
    and @parameter_count
      == model.elements.sum(element => element.kind.parameter_count)
        + (if leads is none { 0 } else { 1 })
    and @leftovers.size == point_count
}

// The Rb and the misfit that the verdict goes by are those of the values and leftovers in the
// report.
pub spec fn Fit.is_consistent(self) -> Bool {
  squares = @leftovers.sum(z => z.re * z.re + z.im * z.im)
  shows_bulk(@values, @bulk_ohms) and @misfit == (squares / F64(@leftovers.size)).sqrt()
}
