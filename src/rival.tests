import math { tau }
import random
import ./cells { Scan, capacitor, parallel, resistor }
import ./fit { Fit, fitted, with_errors }
import ./leads { Leads }
import ./sweep { Point }

test "a sweep that reaches the resistive plateau has no rival fit" {
  noise = each(0.0, 0.01)
  expect fitted("Rb-CPE", Scan { noise }.measure(w => cells.blocking(w))).rival_ohms is none

  points = Scan { decades: 7, noise }.measure(w => cells.randles(w))
  expect fitted("Rb-p(R1-W,CPE)", points).rival_ohms is none
}

test "a sweep that stops short of it fits well, but has a rival" {
  points = Scan { top_hz: 1, decades: 2, noise: each(0.0, 0.005) }.measure(w => cells.blocking(w))
  fit = fitted("Rb-CPE", points)
  expect fit.misfit < 0.01 and fit.rival_ohms is not none
}

test "Rb has a rival just when its 99% confidence interval reaches the tolerance" {
  // The tolerance is 4.76% of Rb going down, and 4.76 / 3.35 is 1.42.
  expect fitted("Rb", with_errors(0.0139)).rival_ohms is none
  expect fitted("Rb", with_errors(0.0145)).rival_ohms is some(rival)
    and rival.is_near(50 / 1.05, 1e-6)
}

test "the inductance takes a degree of freedom from the confidence interval" {
  // With a third reading that's exact, Rb is open to t * sqrt(2 / 3 / freedom) times the error.
  // That's 1.47 times with five degrees of freedom and 1.88 with four, and 4.76 / 1.88 is 2.53.
  exact = Point { line: 4, hz: 0.1, ohms: resistor(50) }
  expect fitted("Rb", with_errors(0.026) + [exact]).rival_ohms is none
  expect fitted("Rb", with_errors(0.026) + [exact], Leads.constant(0, 0)).rival_ohms is not none
  expect fitted("Rb", with_errors(0.024) + [exact], Leads.constant(0, 0)).rival_ohms is none
}

test "a rival is looked for above Rb as well as below" {
  // With Rb held any higher, the parallel resistor can make up for it, but not with Rb lower.
  (model, target) = (Model.parse("p(Rb,R1)"), Target.new(with_errors(0)))
  best = Solution { parameters: [F64(50).ln(), F64(1e5).ln()], cost: 0 }
  benchmark = Benchmark { cost: 0, allowance: 1e-6, bulk_level: F64(50).ln(), tolerance: 0.05 }
  expect find(model, target, [best], benchmark) is some(ohms) and ohms.is_near(52.5, 1e-9)
}

test "a model with another resistance that can stand in for Rb has a rival" {
  points = Scan { noise: each(0.0, 0.005) }.measure(w => cells.blocking(w))
  expect fitted(each("Rb-R1-CPE", "Rb-p(R1,C1)-CPE", "p(Rb,R1)-CPE"), points).rival_ohms is not none
}

test "a model whose arcs can change places has a rival" {
  points = Scan { decades: 6 }.measure(w => {
    parallel(resistor(100), capacitor(1e-7, w)) + parallel(resistor(400), capacitor(1e-4, w))
  })

  fit = fitted("p(Rb,C1)-p(R2,C2)", points)
  expect fit.rival_ohms is some(rival) and (rival + fit.bulk_ohms).is_near(500, 1e-3)
}

// Every random start that fitted this sweep gave Rb the large arc.
test "arcs that barely show can change places with Rb too" {
  points = Scan { top_hz: 4.9e4, decades: 6 }.measure(w => {
    parallel(resistor(1.5), capacitor(8.5e-9, w))
      + parallel(resistor(4.3), capacitor(2.6e-7, w))
      + parallel(resistor(87), capacitor(4.9e-7, w))
  })

  expect fitted("p(Rb,C)-p(R1,C1)-p(R2,C2)", points).rival_ohms is not none
}

// Each corner is where that element's impedance is about Rb, in decades above the top of the sweep.
// A resistor has none, and is given 0.
table FastCell | circuit: Str        | corners: List<F64> {
  insertion    | "Rb-p(R1-Wo,C)"     | [0, 0, 1, 1.5]
  geometric    | "p(Rb,C)-p(R1,CPE)" | [0, 2.5, 0, -1]
  thin_layer   | "Rb-CPE-Ws"         | [0, 0, 2]
}

// Draws parameters for a sweep that reaches two decades above w0.
fn FastCell.draw(self, model: Model, edit rng: random.Rng) -> List<F64> {
  var parameters = List<F64>()
  for i, element in model.elements {
    level = 4 + rng.float()
    corner = F64(10).ln() * (2 + @corners[i] + rng.float() - 0.5)
    exponent = 0.9 + rng.float() / 10
    match element.kind {
      :resistor => parameters.push(level)
      :capacitor => parameters.push(level + corner)
      :warburg => parameters.push(level + corner / 2)
      :constant_phase => parameters.extend([level + corner * exponent, exponent])
      :short_warburg | :open_warburg => parameters.extend([level, -corner])
    }
  }

  parameters
}

test "if a cell's own values fit about as well, their Rb is the one found or there's a rival" {
  set_time_limit(120s)
  (kind, draw) = (each(FastCell.all), u64(each(1..=15)))
  model = Model.parse(kind.circuit)
  var rng = random.new(draw)
  cell = kind.draw(model, edit rng)
  points = Scan { top_hz: 1e6, decades: 4, noise: 0.002, seed: draw }.measure(
    w => model.response(cell, [w / (tau * 1e4)]).ohms[0]
  )

  target = Target.new(points)
  fit = Fit.of(model, target, 0.05)
  worse_by = target.leftovers(model, cell).sum(z => z.abs().powi(2))
    - fit.leftovers.sum(z => z.abs().powi(2))
  if worse_by <= noise.allowance(fit.leftovers, fit.parameter_count) {
    expect fit.rival_ohms is not none or 1 / 1.05 < fit.bulk_ohms / cell[model.bulk].exp() < 1.05
  }
}
