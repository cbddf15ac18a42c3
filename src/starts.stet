// Chooses where the searches start. A start has a value for each of the model's parameters.
import random
import ./model { Element, Model }
import ./target { Target }

// How many random starts of each kind are drawn, for each parameter of the fit.
const inside_starts = 8
const fast_starts = 4
const low_starts = 12
const nudged_starts = 4
const held_starts = 2
const freed_pairs = 2

// The seeds are fixed, so that the same sweep always gives the same report. Each search has its
// own, or it would draw the same numbers as an earlier one, and try much the same starts again.
pub const best_fit_seed = 1
const held_bulk_seed = 2
const freed_leads_seed = 3

// The share of the elements that are above the sweep, in a start that's partly there.
const fast_share = 0.6

// Returns starts inside the sweep, and then some that are partly above it. An element that's too
// fast for the sweep can pass for part of Rb, or hide Rb's own arc.
pub fn spread(model: Model, target: Target, edit rng: random.Rng) -> List<List<F64>> {
  count = target.parameter_count(model)
  inside = List.filled_by(inside_starts * count, _ => random_start(model, target, edit rng))
  fast = List.filled_by(fast_starts * count, _ => random_start(model, target, edit rng, fast_share))
  inside + fast
}

// Returns starts that each have all of their elements below some frequency of the sweep.
pub fn low(model: Model, target: Target, edit rng: random.Rng) -> List<List<F64>> {
  List.filled_by(low_starts * target.parameter_count(model), _ => {
    skipped = rng.below(target.points.size)
    random_start(model, target, edit rng, skipped_points: skipped)
  })
}

pub fn near(model: Model, target: Target, center: [F64], edit rng: random.Rng) -> List<List<F64>> {
  count = target.parameter_count(model)
  List.filled_by(nudged_starts * count, _ => nudged(model, center, edit rng))
}

// Returns starts for a rival, which are partly above the sweep. The search then holds their Rb.
pub fn for_held_bulk(model: Model, target: Target) -> List<List<F64>> {
  var rng = random.new(held_bulk_seed)
  count = target.parameter_count(model)
  List.filled_by(held_starts * count, _ => random_start(model, target, edit rng, fast_share))
}

// Returns starts for a second search, with freer leads. Of each pair, one is inside the sweep and
// the other partly above it.
pub fn for_freed_leads(model: Model, target: Target) -> List<List<F64>> {
  var rng = random.new(freed_leads_seed), starts = List<List<F64>>()
  for _ in 0..freed_pairs * target.parameter_count(model) {
    starts.push(random_start(model, target, edit rng))
    starts.push(random_start(model, target, edit rng, fast_share))
  }

  starts
}

// How far above the sweep a fast element may start, as a natural log. That's about two decades.
const fast_reach = 5.0

// Gives each element about the impedance that was measured at a frequency chosen at random, so
// that it starts out with some effect on the sweep. `fast_chance` is the chance that an element
// gets the first point's impedance instead, and at a frequency above the sweep. `skipped_points`
// says how many at the top of the sweep aren't chosen.
fn random_start(
  model: Model,
  target: Target,
  edit rng: random.Rng,
  fast_chance: F64 = 0,
  skipped_points: Size = 0,
) -> List<F64> {
  var start = List<F64>()
  for element in model.elements {
    is_fast = fast_chance > 0 and rng.float() < fast_chance
    at = if is_fast {
      0
    } else {
      skipped_points + rng.below(target.points.size - skipped_points)
    }

    level = target.points[at].ohms.abs().ln() + rng.normal() - 0.5
    log_ratio = target.ratios[at].ln() + if is_fast { rng.float() * fast_reach } else { 0.0 }
    match element.kind {
      :resistor => start.push(level)
      :capacitor => start.push(level + log_ratio)
      :warburg => start.push(level + log_ratio / 2)
      :constant_phase => {
        exponent = 0.5 + rng.float() / 2
        start.extend([level + log_ratio * exponent, exponent])
      }
      :short_warburg | :open_warburg => start.extend([level, -log_ratio])
    }
  }

  start
}

// How far a nudge typically moves a level or a time constant, as a natural log.
const nudge = 1.5

// Returns the parameters with each moved at random, apart from a CPE's exponent.
fn nudged(model: Model, parameters: [F64], edit rng: random.Rng) -> List<F64> {
  var variant = copy parameters
  for element in model.elements {
    count = if element.kind is :constant_phase { 1 } else { element.kind.parameter_count }
    for i in 0..count { variant[element.first + i] += nudge * rng.normal() }
  }

  variant
}

// Returns the parameters with Rb and another resistor exchanged, in every way: by themselves, and
// along with any two of the other elements, as when two arcs change places.
pub fn exchanges(model: Model, parameters: [F64]) -> List<List<F64>> {
  reactive = model.elements.filter(element => element.kind != :resistor)
  var variants = List<List<F64>>()
  for resistor in model.elements {
    if resistor.kind != :resistor or resistor.first == model.bulk { continue }

    var exchanged = copy parameters
    exchanged.swap(model.bulk, resistor.first)
    variants.push(exchanged)
    for i, a in reactive {
      for b in reactive[..i] {
        var variant = copy exchanged
        exchange(edit variant, a, b)
        variants.push(variant)
      }
    }
  }

  variants
}

// Trades the levels of two elements, and their shapes too if they're of one kind.
fn exchange(edit parameters: [F64], a: Element, b: Element) {
  count = if a.kind == b.kind { a.kind.parameter_count } else { 1 }
  for i in 0..count { parameters.swap(a.first + i, b.first + i) }
}

// Values of w * time constant: where finite diffusion meets its boundary, and where it's still
// within about 2% of semi-infinite.
const diffusion_ends = [1.0, 10.0]

// Returns the parameters with each finite diffusion element changed in turn, so that its boundary
// shows only at the lowest frequencies. Its impedance at high frequencies stays the same.
pub fn slow_diffusions(model: Model, target: Target, parameters: [F64]) -> List<List<F64>> {
  lowest = target.ratios.min() else panic("a target has points")
  var variants = List<List<F64>>()
  for element in model.elements {
    if element.kind is not :short_warburg | :open_warburg { continue }

    for end in diffusion_ends {
      shape = (end / lowest).ln()
      var variant = copy parameters
      variant[element.first] += (shape - parameters[element.first + 1]) / 2
      variant[element.first + 1] = shape
      variants.push(variant)
    }
  }

  variants
}
