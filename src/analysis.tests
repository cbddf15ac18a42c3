// These tests simulate cells whose conductivity is known, and look only at the final answer.
import math { tau }
import random
import ./cells { Scan, capacitor, cpe, finite_diffusion, inductor, parallel, resistor }
import ./complex { Complex }
import ./sweep { Filter, Inductive, Point }

// With this cell, the conductivity is 1 / Rb.
const cell = Cell { gap_cm: 1, area_cm2: 1 }
const limits = Limits { max_misfit: 0.02, tolerance: 0.05 }

// Leaves out the readings that the command would, and analyzes the rest.
fn analyzed(points: [Point], circuits: [Str], leads: Leads? = none) -> Analysis {
  text = cells.as_csv(points)
  inductive: Inductive = if leads is none { :refused } else { :within_leads }
  measured = sweep.read(text.lines(), Filter { inductive, slack: limits.max_misfit })
  analyze(measured, circuits.map(circuit => Model.parse(circuit)), cell, limits, leads)
}

fn Analysis.conductivity(self) -> F64? {
  :fitted(_, :determined(_, reported)) = self else return none
  reported
}

fn is_right(reported: F64, true_ohms: F64) -> Bool { 1 / 1.05 < reported * true_ohms < 1.05 }

test "however little of the plateau is measured, an answer is right" {
  scan = Scan { top_hz: each(1.0, 10.0, 30.0, 100.0, 1e3, 1e5), noise: each(0.0, 0.003, 0.01) }
  points = scan.measure(w => cells.blocking(w))
  reported = analyzed(points, ["Rb-C", "Rb-CPE", "p(Rb,C)-CPE"]).conductivity()
  if reported is some(value) { expect is_right(value, 50) }
  if scan.top_hz >= 1e3 { expect reported is not none }
}

// The ideal capacitor can be adequate here, though it puts the electrodes' losses into Rb.
test "a model that's slightly wrong doesn't give a wrong answer" {
  scan = Scan { top_hz: each(10.0, 30.0, 100.0, 300.0, 1e3), decades: 2, noise: each(0.0, 0.003) }
  exponent = each(0.98, 0.99, 0.995)
  points = scan.measure(w => resistor(50) + cpe(2e-5, exponent, w))
  if analyzed(points, ["Rb-C"]).conductivity() is some(value) { expect is_right(value, 50) }
}

table Chemistry | circuit: Str {
  geometric     | "p(Rb,C)-CPE"
  randles       | "Rb-p(R1-W,CPE)"
  two_arcs      | "Rb-p(R1,CPE1)-p(R2,C2)"
  thin_layer    | "p(R1-Ws,C)-Rb"
  insertion     | "Wo-p(R1,C)-Rb"
}

fn Chemistry.ohms(self, w: F64) -> Complex {
  match self {
    :geometric => parallel(resistor(20), capacitor(1e-7, w)) + cpe(1e-3, 0.8, w)
    :randles => cells.randles(w)
    :two_arcs => resistor(20)
      + parallel(resistor(15), cpe(1e-5, 0.85, w))
      + parallel(resistor(80), capacitor(1e-3, w))
    :thin_layer => resistor(20)
      + parallel(resistor(60) + finite_diffusion(:absorbing, 90, 0.3, w), capacitor(2e-6, w))
    :insertion => resistor(20)
      + parallel(resistor(60), capacitor(2e-6, w))
      + finite_diffusion(:blocking, 90, 0.3, w)
  }
}

test "a full, noisy sweep gets its answer, beside models that are too simple" {
  chemistry = each(Chemistry.all)
  scan = Scan { top_hz: 1e6, decades: 7, noise: 0.005, seed: each(1, 2, 3) }
  points = scan.measure(w => chemistry.ohms(w))
  reported = analyzed(points, ["Rb-CPE", chemistry.circuit, "Rb-p(R1,C1)"]).conductivity()
  expect reported is some(value) and is_right(value, 20)
}

test "diffusion that's too fast for the sweep isn't taken for the electrolyte" {
  points = Scan { top_hz: 8e4, decades: 4, noise: 0.002, seed: 14 }.measure(w => {
    resistor(200)
      + parallel(resistor(90) + finite_diffusion(:blocking, 230, 8e-8, w), capacitor(1.4e-10, w))
  })

  expect analyzed(points, ["Rb-p(R1-Wo,C)"]).conductivity() is none
}

test "an electrolyte whose own arc is above the sweep isn't given the electrodes' arc" {
  points = Scan { top_hz: 1.2e5, decades: 4, noise: 0.003, seed: 1 }.measure(w => {
    parallel(resistor(190), capacitor(6e-11, w)) + parallel(resistor(330), cpe(5.7e-8, 0.97, w))
  })

  // The best fit is the true one. But with some inductance, the arcs fit about as well exchanged.
  expect analyzed(points, ["p(Rb,C)-p(R1,CPE)"]) is :fitted([fit], :ambiguous(0, 0, rival))
    and fit.bulk_ohms.is_near(190, 1)
    and rival.is_near(305, 1)
}

// 20 ohms of electrolyte and a film of 30, whose arc is far above the sweep.
fn hidden_film(w: F64) -> Complex { resistor(20) + parallel(resistor(30), capacitor(1e-12, w)) }

test "an arc that happens to fit the noise doesn't rule out one above the sweep" {
  points = Scan { noise: 0.005, seed: 38 }.measure(w => hidden_film(w) + capacitor(2e-5, w))
  expect analyzed(points, ["Rb-p(R1,C1)-C2"]).conductivity() is none
}

test "at most one in a hundred sweeps that can't determine Rb gets a conductivity" {
  set_time_limit(120s)
  is_blocking = each(true, false)
  var answers = 0
  for seed in 1..=200 {
    points = Scan { noise: 0.005, seed: u64(seed) }.measure(w => {
      if is_blocking { hidden_film(w) + capacitor(2e-5, w) } else { hidden_film(w) }
    })

    circuit = if is_blocking { "Rb-p(R1,C1)-C2" } else { "Rb-p(R1,C1)" }
    if analyzed(points, [circuit]).conductivity() is not none { answers += 1 }
  }

  expect answers <= 2
}

// The leads cancel the arc's reactance, so no reading is inductive.
test "an arc that the leads hide isn't taken for the electrolyte" {
  points = Scan { top_hz: 1e6, decades: 7, noise: 0.001 }.measure(w => {
    inductor(1.5e-6, w) + resistor(5) + parallel(resistor(34), capacitor(2e-9, w))
  })

  expect points.all(point => point.ohms.im < 0.01 * point.ohms.abs())
  expect analyzed(points, ["Rb-p(R1,C1)"]).conductivity() is none
}

test "whatever the leads' inductance, an answer is right, and a whole arc gets one" {
  set_time_limit(120s)
  seed = u64(each(1..=150))
  var rng = random.new(seed)
  henries = 1e-7 * F64(30).pow(rng.float())
  bulk_ohms = 3 * F64(10).pow(rng.float())
  arc_ohms = bulk_ohms * (0.5 + 2 * rng.float())
  arc_hz = 3e3 * F64(1000).pow(rng.float())
  points = Scan { top_hz: 1e6, noise: 0.002, seed }.measure(w => {
    inductor(henries, w)
      + resistor(bulk_ohms)
      + parallel(resistor(arc_ohms), capacitor(1 / (tau * arc_hz * arc_ohms), w))
  })

  outcome = analyzed(points, ["Rb-p(R1,C1)"])
  if outcome.conductivity() is some(value) { expect is_right(value, bulk_ohms) }

  // Long leads can bend even a whole arc so far that the model isn't adequate.
  if arc_hz <= 1e4 {
    expect outcome is :fitted(_, :determined(_, _) | :none_adequate(_))
  }
}

test "with either sign, an answer is right, however much of the sweep is flat" {
  set_time_limit(120s)
  (sign, arc_ohms, arc_hz) = (each(1.0, -1.0), each(3.0, 20.0, 150.0), each(100.0, 3e3, 3e4))
  points = Scan { decades: 7, noise: each(0.0, 0.003) }.measure(w => {
    resistor(20) + parallel(resistor(arc_ohms), capacitor(sign / (tau * arc_hz * arc_ohms), w))
  })

  circuit = each("Rb", "p(Rb,C)", "Rb-C", "Rb-p(R1,C1)")
  reported = analyzed(points, [circuit]).conductivity()
  if reported is some(value) { expect is_right(value, 20) }
  if sign > 0 and circuit == "Rb-p(R1,C1)" { expect reported is not none }
}

// Rb is under 1% of any reading here, and each reading's phase is off by 0.05 degrees.
test "more readings don't average away the instrument's own error" {
  points = Scan { top_hz: 2, decades: 1, per_decade: 500, noise: 1e-4 }.measure(w => {
    (resistor(50) + capacitor(1.5e-5, w)) * Complex { re: 1, im: 0.0009 }
  })

  expect analyzed(points, ["Rb-C"]).conductivity() is none
}

test "with readings that are all off by up to 0.1%, an answer is right, however many there are" {
  set_time_limit(120s)
  (circuit, exponent) = each(("Rb-C", 1.0), ("Rb-CPE", 0.9))
  scan = Scan {
    top_hz: each(2.0, 3.0, 5.0, 100.0),
    decades: 1,
    per_decade: each(10, 50, 300),
    noise: each(1e-4, 5e-4),
  }

  // The phase is off by the same everywhere, or by a delay, which grows with the frequency.
  (radians, growth) = (each(-0.001, 0.001), each(0, 1))
  points = scan.measure(w => {
    error = radians * (w / (tau * scan.top_hz)).powi(growth)
    (resistor(50) + cpe(2e-5, exponent, w)) * Complex { re: 1, im: error }
  })

  reported = analyzed(points, [circuit]).conductivity()
  if reported is some(value) { expect is_right(value, 50) }
  if scan.top_hz == 100 { expect reported is not none }
}

test "with the leads taken out, an answer is right, and a whole arc gets one" {
  set_time_limit(120s)
  seed = u64(each(1..=60))
  var rng = random.new(seed)
  (lead_ohms, henries) = (rng.float(), 1e-7 * F64(100).pow(rng.float()))
  bulk_ohms = F64(10).pow(rng.float())
  arc_ohms = bulk_ohms * (0.5 + 2 * rng.float())
  arc_hz = 1e3 * F64(10_000).pow(rng.float())
  points = Scan { top_hz: 1e6, noise: 0.002, seed }.measure(w => {
    resistor(lead_ohms + bulk_ohms)
      + inductor(henries, w)
      + parallel(resistor(arc_ohms), capacitor(1 / (tau * arc_hz * arc_ohms), w))
  })

  outcome = analyzed(points, ["Rb-p(R1,C1)"], Leads.constant(lead_ohms, 0))
  if outcome.conductivity() is some(reported) { expect is_right(reported, bulk_ohms) }
  if arc_hz <= 1e4 { expect outcome.has_conductivity() }
}

test "with leads and either sign, an answer is right" {
  set_time_limit(120s)
  (sign, arc_ohms, arc_hz) = (each(1.0, -1.0), each(0.5, 15.0), each(100.0, 3e3, 3e4))
  points = Scan { decades: 7, per_decade: 5, noise: 0.003 }.measure(w => {
    resistor(0.3 + 2)
      + inductor(1e-6, w)
      + parallel(resistor(arc_ohms), capacitor(sign / (tau * arc_hz * arc_ohms), w))
  })

  circuit = each("Rb", "p(Rb,C)", "Rb-p(R1,C1)")
  outcome = analyzed(points, [circuit], Leads.constant(0.3, 0))
  if outcome.conductivity() is some(reported) { expect is_right(reported, 2) }
  if sign > 0 and circuit == "Rb-p(R1,C1)" { expect outcome.has_conductivity() }
}

test "readings that are more inductive than any leads can make a sweep unfit" {
  points = Scan { top_hz: 100 }.measure(w => resistor(2) + capacitor(-1e-2, w))
  expect analyzed(points, ["Rb"], Leads.constant(0.3, 0)) is :not_fitted(:mostly_unphysical)
}

// Each has an Rb of 2 ohms.
table SmallCell | circuit: Str {
  series        | "Rb-C"
  geometric     | "p(Rb,C1)-C2"
  leaky         | "p(Rb-C1,R1)"
}

fn SmallCell.ohms(self, w: F64) -> Complex {
  match self {
    :series => resistor(2) + capacitor(1e-4, w)
    :geometric => parallel(resistor(2), capacitor(2e-6, w)) + capacitor(1e-3, w)
    :leaky => parallel(resistor(2) + capacitor(1e-4, w), resistor(1))
  }
}

test "an answer is right if the leads are off by all of their doubt, wherever Rb is" {
  set_time_limit(120s)
  (kind, error) = (each(SmallCell.all), each(0.02, 0.05, 0.07, 0.09, 0.15, 0.2, 0.3))
  true_lead_ohms = 0.5 * (1 + each(-1.0, 1.0) * error)
  points = Scan { per_decade: 4 }.measure(w => {
    resistor(true_lead_ohms) + inductor(1e-6, w) + kind.ohms(w)
  })

  outcome = analyzed(points, [kind.circuit], Leads.constant(0.5, error))

  // It may be off by just the tolerance, as it is in series with an error of 0.2.
  if outcome.conductivity() is some(reported) {
    expect max(reported * 2, 1 / (reported * 2)) <= 1.05 + 1e-12
  }

  if error == 0.02 or (kind is :series and error <= 0.15) { expect outcome.has_conductivity() }
}

// An Rb of 2 could bear a doubt of 0.03 if it were in series. Here that moves it by 8%.
test "a doubt that moves Rb by more than itself withholds the conductivity" {
  points = Scan {}.measure(w => resistor(0.3) + inductor(1e-6, w) + SmallCell.leaky.ohms(w))
  expect analyzed(points, ["p(Rb-C1,R1)"], Leads.constant(0.3, 0.1)) is :fitted(_, :doubtful(0, _))
}

// Draws a number within this factor of the typical one.
fn around(typical: F64, factor: F64, edit rng: random.Rng) -> F64 {
  typical * factor.pow(2 * rng.float() - 1)
}

// The electrolyte's arc and the electrodes'. If the CPE is nearly a capacitor, the model fits
// nearly as well with the two exchanged, and a small error in the leads can make that fit the best.
data TwoArcs { bulk_ohms: F64, farads: F64, arc_ohms: F64, q: F64, exponent: F64 = 0.97 }

fn TwoArcs.draw(self, edit rng: random.Rng) -> TwoArcs {
  TwoArcs {
    bulk_ohms: around(@bulk_ohms, 1.5, edit rng),
    farads: around(@farads, 1.5, edit rng),
    arc_ohms: around(@arc_ohms, 1.5, edit rng),
    q: around(@q, 1.5, edit rng),
    exponent: 0.94 + 0.05 * rng.float(),
  }
}

fn TwoArcs.ohms(self, w: F64) -> Complex {
  parallel(resistor(@bulk_ohms), capacitor(@farads, w))
    + parallel(resistor(@arc_ohms), cpe(@q, @exponent, w))
}

const two_arc_circuits: List<Text> = ["p(Rb,C1)-p(R1,CPE)", "p(CPE,R1)-p(C1,Rb)"]

test "with two arcs, an answer is right, whatever the inductance of leads that aren't given" {
  set_time_limit(120s)
  seed = each(1..=60)
  var rng = random.new(seed)
  arcs = TwoArcs { bulk_ohms: 50, farads: 3e-9, arc_ohms: 1000, q: 2e-8 }.draw(edit rng)
  henries = around(7e-7, 3, edit rng)
  scan = Scan {
    top_hz: 1e6,
    decades: 4,
    per_decade: 2,
    noise: 0.002 * rng.float(),
    seed: u64(seed),
  }

  points = scan.measure(w => inductor(henries, w) + arcs.ohms(w))
  if analyzed(points, [two_arc_circuits[seed % 2]]).conductivity() is some(value) {
    expect is_right(value, arcs.bulk_ohms)
  }
}

test "with two arcs, an answer is right, wherever the leads are within their doubt" {
  set_time_limit(120s)
  seed = each(1..=60)
  var rng = random.new(seed)
  arcs = TwoArcs { bulk_ohms: 6, farads: 3e-7, arc_ohms: 15, q: 1e-5 }.draw(edit rng)
  (lead_ohms, henries) = (1.8 + 0.4 * rng.float(), around(2e-7, 3, edit rng))
  scan = Scan {
    top_hz: 1e6,
    decades: 4,
    per_decade: 2,
    noise: 0.002 * rng.float(),
    seed: u64(seed),
  }

  points = scan.measure(w => resistor(lead_ohms) + inductor(henries, w) + arcs.ohms(w))
  outcome = analyzed(points, [two_arc_circuits[seed % 2]], Leads.constant(2, 0.1))
  if outcome.conductivity() is some(reported) { expect is_right(reported, arcs.bulk_ohms) }
}
