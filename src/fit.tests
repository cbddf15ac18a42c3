import math { tau }
import ./cells {
  Boundary, Scan, capacitor, coin_cell, finite_diffusion, inductor, parallel, resistor,
}
import ./sweep { Point }

pub fn fitted(model: Str, points: [Point], leads: Leads? = none) -> Fit {
  Fit.of(Model.parse(model), Target.new(points, leads), 0.05)
}

// Makes up a fit to one point, for the tests of the verdict and the report.
pub fn fit_with(parameter_count: Size, misfit: Amount, bulk_ohms: Amount, name: Str = "") -> Fit {
  leftovers: List<Complex> = [Complex { re: misfit, im: 0 }]
  Fit { name, parameter_count, values: [], bulk_ohms, leftovers, misfit, rival_ohms: none }
}

fn Fit.has_values(self, expected: [F64], tolerance: F64) -> Bool {
  @values.size == expected.size
    and every i, value in @values { (value.amount / expected[i]).is_near(1, tolerance) }
}

test "an exact sweep gives back the cell's values" {
  expect fitted("Rb-CPE", Scan {}.measure(w => cells.blocking(w)))
    .has_values([50, 2e-5, 0.88], 1e-7)

  fit = fitted("Rb-p(R1-W,CPE)", Scan { decades: 7 }.measure(w => cells.randles(w)))
  expect fit.has_values([20, 150, 40, 1e-5, 0.9], 1e-7) and fit.misfit < 1e-8
}

test "Rb is found wherever the model has it" {
  points = Scan { decades: 7 }.measure(w => cells.randles(w))
  fit = fitted(each("p(R1-W,CPE)-Rb", "p(CPE,W-R1)-Rb"), points)
  expect fit.bulk_ohms.is_near(20, 1e-5) and fit.rival_ohms is none
  expect fit.values.last() is some(last) and last.name == "Rb" and last.amount == fit.bulk_ohms

  // Here it's Rb that the sweep leaves open, and the first parameter that it pins down.
  low_end = Scan { top_hz: 1, decades: 2 }.measure(w => cells.blocking(w))
  expect fitted("CPE-Rb", low_end).rival_ohms is some(rival) and rival.is_near(50 / 1.05, 1e-3)
}

test "the leftovers and the misfit follow from the values, by the textbook formulas" {
  points = Scan { noise: 0.02 }.measure(w => cells.randles(w))
  fit = fitted("p(CPE,R1)-Rb", points)
  [q, n, r1, rb] = fit.values.map(value => value.amount) else panic("the model has four values")
  var squares = 0.0
  for i, point in points {
    ohms = parallel(cells.cpe(q, n, tau * point.hz), resistor(r1)) + resistor(rb)
    leftover = (point.ohms - ohms) / point.ohms.abs()
    expect (fit.leftovers[i] - leftover).abs() < 1e-12
    squares += leftover.abs().powi(2)
  }

  expect fit.misfit.is_near((squares / 51).sqrt(), 1e-12)
}

// The values are those of Rb, R1, C and the diffusion's resistance and time constant.
fn diffusion_cell(boundary: Boundary, values: [F64], w: F64) -> Complex {
  resistor(values[0])
    + parallel(resistor(values[1]), capacitor(values[2], w))
    + finite_diffusion(boundary, values[3], values[4], w)
}

fn diffusion_model(boundary: Boundary) -> Str {
  if boundary is :absorbing { "Rb-p(R1,C)-Ws" } else { "Rb-p(R1,C)-Wo" }
}

test "an exact sweep gives back the values of finite diffusion, to either boundary" {
  boundary = each(Boundary.all)
  values = [20, 150, 1e-6, 80, each(0.01, 2.0)]
  points = Scan { decades: 7 }.measure(w => diffusion_cell(boundary, values, w))
  fit = fitted(diffusion_model(boundary), points)
  expect fit.has_values(values, 1e-6) and fit.misfit < 1e-8 and fit.rival_ohms is none
}

// For each of these, every random start ended in another valley, with a misfit of up to 1%.
test "diffusion that's as slow as the sweep's low end, or slower, is still found" {
  (boundary, top_hz, values) = each(
    (Boundary.blocking, 2.8e5, [8.06, 329, 2.46e-5, 105, 0.0908]),
    (Boundary.blocking, 4.04e5, [9.2, 417, 8.34e-5, 21.7, 0.692]),
    (Boundary.absorbing, 6.09e5, [145, 350, 9.52e-5, 31.5, 0.0974]),
    (Boundary.absorbing, 5.29e5, [12.7, 390, 6.64e-5, 16.3, 0.006]),
  )

  points = Scan { top_hz, decades: 4 }.measure(w => diffusion_cell(boundary, values, w))
  fit = fitted(diffusion_model(boundary), points)
  expect fit.misfit < 1e-8 and fit.bulk_ohms.is_near(values[0], 1e-4)
}

test "the size of the cell doesn't matter" {
  scale = each(1e-20, 1e-3, 1e9, 1e20)
  fit = fitted("Rb-CPE", Scan {}.measure(w => cells.blocking(w) * scale))
  expect fit.has_values([50 * scale, 2e-5 / scale, 0.88], 1e-7)
}

test "the misfit of the right model is the noise" {
  fit = fitted("Rb-CPE", Scan { noise: 0.005 }.measure(w => cells.blocking(w)))
  expect fit.bulk_ohms.is_near(50, 0.2)
  expect fit.misfit.is_near(0.005 * F64(2).sqrt(), 0.001)
}

test "leftovers are what was measured less what the model gives" {
  points = [
    Point { line: 2, hz: 10, ohms: Complex { re: 3, im: -4 } },
    Point { line: 3, hz: 1, ohms: Complex { re: 4, im: -3 } },
  ]

  fit = fitted("Rb", points)
  expect (fit.leftovers[0] - Complex { re: -0.1, im: -0.8 }).abs() < 1e-6
  expect fit.misfit.is_near(F64(0.51).sqrt(), 1e-6)
}

test "a sweep that a negative resistance would fit best gets one near zero" {
  points = Scan { top_hz: 1e3 }.measure(w => cells.resistor(-5) + cells.cpe(2e-5, 0.88, w))
  expect 0 <= fitted("Rb-CPE", points).bulk_ohms < 1e-3
}

test "an exponent stays from 0 to 1, though the sweep would be fitted better beyond" {
  (exponent, nearest) = each((1.2, 1.0), (-0.2, 0.0))
  fit = fitted("CPE-Rb", Scan {}.measure(w => resistor(50) + cells.cpe(2e-5, exponent, w)))
  expect fit.values[1].name == "CPE.n" and fit.values[1].amount == nearest
}

// Two readings of 50 ohms, with errors of this fraction that are imaginary and opposite. Moving Rb
// by a fraction d adds 2 d^2 to the squares, and the allowance is t^2 * 2 error^2 / 3, where t is
// about 5.8. So Rb is open to 3.35 times the error.
pub fn with_errors(error: F64) -> List<Point> {
  [
    Point { line: 2, hz: 10, ohms: Complex { re: 50, im: -50 * error } },
    Point { line: 3, hz: 1, ohms: Complex { re: 50, im: 50 * error } },
  ]
}

test "with leads, an exact sweep gives back the cell's values and then the inductance" {
  henries = each(1e-8, 1e-6, 9.9e-6)
  points = Scan { top_hz: 1e6 }.measure(w => coin_cell(henries, w))
  fit = fitted("Rb-CPE", points, Leads.constant(0.3, 0))
  expect fit.has_values([2, 2e-5, 0.9, henries], 1e-6) and fit.misfit < 1e-8
  expect fit.values[3].name == "leads.L" and fit.values[3].unit == "H"
  expect fit.parameter_count == 4 and fit.rival_ohms is none
}

test "the inductance stays from 0 to 10 microhenries, though more or less would fit better" {
  (henries, nearest) = each((-1e-6, 0.0), (1.2e-5, 1e-5))
  points = Scan { top_hz: 1e6 }.measure(w => coin_cell(henries, w))
  fit = fitted("Rb-CPE", points, Leads.constant(0.3, 0))
  expect fit.values[3].amount == nearest and fit.misfit > 0.01
}

test "with leads, the leftovers follow from the values, and are relative to the measured |Z|" {
  points = Scan { top_hz: 1e6, noise: 0.02 }.measure(w => coin_cell(2e-6, w))
  fit = fitted("Rb-C", points, Leads.constant(0.3, 0))
  [rb, c, l] = fit.values.map(value => value.amount) else panic("the fit has three values")
  for i, point in points {
    ohms = resistor(0.3 + rb) + capacitor(c, tau * point.hz) + inductor(l, tau * point.hz)
    expect (fit.leftovers[i] - (point.ohms - ohms) / point.ohms.abs()).abs() < 1e-12
  }
}

test "leads with more resistance than was measured leave Rb near zero, and not below it" {
  points = Scan { top_hz: 1e6 }.measure(w => coin_cell(1e-6, w))
  expect 0 <= fitted("Rb-CPE", points, Leads.constant(each(3.0, 30.0), 0)).bulk_ohms < 1e-3
}
