// The used points of a sweep, in the form that the fit works with.
import math { tau }
import ./complex { Complex, one }
import ./elements { Value }
import ./leads { Leads }
import ./least_squares { Bounds, Residuals, Solution }
import ./model { Model }
import ./sweep { Point, max_lead_henries }

pub type Target {
  pub readonly points: List<Point>,
  pub readonly w0: F64,  // The angular frequency at the middle of the sweep, on a log scale.
  pub readonly leads: Leads?,
  pub readonly max_ohms_off: F64 = 0,  // How far a fit may move the leads' resistance.
  pub readonly ratios: List<F64>,  // Each point's w/w0.
  cell_ohms: List<Complex>,  // Each point's impedance, less the leads' resistance.
  weights: List<F64>,  // Each point's measured 1/|Z|, so that large ones don't drown out the rest.
  per_henry: List<F64>,  // What one henry in series would add to the weighted parts.
  per_ohm: List<F64>,  // And one ohm.
  max_henries: F64,  // The most that a fit may put down to the leads.
  levels: Bounds,
  times: Bounds,
}

// How far the search may go beyond the sweep's own impedances and times, as a natural log. That's a
// factor of about a million, where an element acts as a short or an open circuit.
const reach = 14.0

// The points are in order, from the highest frequency down. With leads, a model is fitted in series
// with their resistance, and with whatever inductance suits it best.
pub fn Target.new(points: [Point], leads: Leads? = none) -> Target {
  require not points.is_empty()

  frequencies = extent(points.map(point => point.hz.ln()))
  sizes = extent(points.map(point => point.ohms.abs().ln()))
  middle_hz = ((frequencies.low + frequencies.high) / 2).exp()
  margin = (frequencies.high - frequencies.low) / 2 + reach
  Target {
    points,
    w0: tau * middle_hz,
    leads,
    cell_ohms: points.map(point => point.ohms - one * (leads?.ohms_at(point.hz) else 0)),
    ratios: points.map(point => point.hz / middle_hz),
    weights: points.map(point => 1 / point.ohms.abs()),
    per_henry: points.flat_map(point => [0.0, tau * point.hz / point.ohms.abs()]),
    per_ohm: points.flat_map(point => [1 / point.ohms.abs(), 0.0]),
    max_henries: if leads is none { 0 } else { max_lead_henries },
    levels: Bounds { low: sizes.low - margin, high: sizes.high + margin },
    times: Bounds { low: -margin, high: margin },
  }
}

// A fit to this target gets whatever inductance suits it best, though the user gave no leads.
pub fn Target.with_stray_inductance(self) -> Target {
  Target { ..self, max_henries: max_lead_henries }
}

// The same sweep, if the leads have this much more resistance at every frequency.
pub fn Target.with_leads_off_by(self, ohms: F64) -> Target {
  Target { ..self, cell_ohms: @cell_ohms.map(z => z - one * ohms) }
}

// The same, but each fit is off by whatever suits it best, up to this much either way.
pub fn Target.with_leads_off_by_up_to(self, ohms: F64) -> Target {
  Target { ..self, max_ohms_off: ohms }
}

// Counts the parameters of a fit. The inductance of leads that the user gave is one more.
pub fn count_fitted(model: Model, leads: Leads?) -> Size {
  model.parameter_count() + if leads is none { 0 } else { 1 }
}

pub fn Target.parameter_count(self, model: Model) -> Size { count_fitted(model, @leads) }

fn extent(numbers: [F64]) -> Bounds {
  var bounds = Bounds { low: F64.infinity(), high: -F64.infinity() }
  for x in numbers {
    bounds = Bounds { low: min(bounds.low, x), high: max(bounds.high, x) }
  }

  bounds
}

pub fn Target.bounds(self, model: Model) -> List<Bounds> {
  var bounds = List<Bounds>()
  for element in model.elements {
    bounds.push(@levels)
    match element.kind {
      :resistor | :capacitor | :warburg => {}
      :constant_phase => bounds.push(Bounds { low: 0, high: 1 })
      :short_warburg | :open_warburg => bounds.push(@times)
    }
  }

  bounds
}

// Returns each point's measured impedance less the fit's, as a fraction of the measured |Z|.
pub fn Target.leftovers(self, model: Model, parameters: [F64]) -> List<Complex> {
  claim result.size == @points.size

  parts = @residuals(model, parameters).values
  List.filled_by(@points.size, i => -Complex { re: parts[2 * i], im: parts[2 * i + 1] })
}

// Returns the model's values, and then the inductance of any leads that the user gave.
pub fn Target.values(self, model: Model, parameters: [F64]) -> List<Value> {
  values = model.values(parameters, @w0)
  if @leads is none { return values }

  henries = amount_to_cancel(@bare_residuals(model, parameters).values, @per_henry)
  values + [elements.inductance("leads.L", henries.clamp(0, @max_henries))]
}

fn Target.weighted_parts(self, ohms: [Complex]) -> List<F64> {
  var parts = List.filled(2 * ohms.size, 0.0)
  for i, z in ohms {
    parts[2 * i] = z.re * @weights[i]
    parts[2 * i + 1] = z.im * @weights[i]
  }

  parts
}

// Goes downhill from one starting point.
pub fn Target.descend(
  self,
  model: Model,
  start: [F64],
  bounds: [Bounds],
  trial_limit: Size = least_squares.max_trials,
) -> Solution {
  least_squares.minimize(start, bounds, parameters => @residuals(model, parameters), trial_limit)
}

fn Target.residuals(self, model: Model, parameters: [F64]) -> Residuals {
  var residuals = @bare_residuals(model, parameters)

  // An inductance changes only the imaginary parts, and a resistance only the real ones. So the
  // best of each doesn't depend on the other.
  if @max_henries > 0 { add_best(edit residuals, @per_henry, 0, @max_henries) }
  if @max_ohms_off > 0 {
    add_best(edit residuals, @per_ohm, -@max_ohms_off, @max_ohms_off)
  }

  residuals
}

// The residuals before the fit makes any change to the leads.
fn Target.bare_residuals(self, model: Model, parameters: [F64]) -> Residuals {
  response = model.response(parameters, @ratios)
  errors = List.filled_by(@points.size, i => response.ohms[i] - @cell_ohms[i])
  Residuals {
    values: @weighted_parts(errors),
    slopes: response.slopes.map(slopes => @weighted_parts(slopes)),
  }
}

// Adds the amount of something in series that fits best, from `low` to `high`. The residuals are
// linear in it, so it needs no search.
fn add_best(edit residuals: Residuals, per_unit: [F64], low: F64, high: F64) {
  amount = amount_to_cancel(residuals.values, per_unit)
  add_amount(edit residuals.values, per_unit, amount.clamp(low, high))

  // Between its limits, it also takes up what it can of any change in a parameter.
  if low < amount < high {
    for edit slopes in residuals.slopes {
      add_amount(edit slopes, per_unit, amount_to_cancel(slopes, per_unit))
    }
  }
}

fn amount_to_cancel(parts: [F64], per_unit: [F64]) -> F64 {
  -math.dot(parts, per_unit) / math.dot(per_unit, per_unit)
}

fn add_amount(edit parts: [F64], per_unit: [F64], amount: F64) {
  for i, part in per_unit { parts[i] += part * amount }
}
