import ./complex { Complex }
import ./doubt { Refits }
import ./fit { fit_with }

const cell = Cell { gap_cm: 0.5, area_cm2: 2 }
const limits = Limits { max_misfit: 0.02, tolerance: 0.25 }

test "the simplest adequate model gives the conductivity" {
  fits = [fit_with(5, 0.001, 51), fit_with(2, 0.021, 500), fit_with(3, 0.02, 50)]
  expect decide(fits, [], cell, limits) == :determined(2, 0.005)
}

test "of two that are as simple, the closer wins, and then the earlier" {
  fits = [fit_with(3, 0.015, 51), fit_with(3, 0.01, 50), fit_with(3, 0.01, 52)]
  expect decide(fits, [], cell, limits) == :determined(1, 0.005)
}

test "with no adequate model, the closest is named" {
  expect decide([fit_with(2, 0.5, 50), fit_with(3, 0.03, 50)], [], cell, limits)
    == :none_adequate(1)
}

test "models may differ by the tolerance, and no more" {
  expect decide([fit_with(2, 0.01, 1), fit_with(3, 0.01, 1.25)], [], cell, limits)
    == :determined(0, 0.25)
  expect decide([fit_with(2, 0.01, 1), fit_with(3, 0.01, 1.2501)], [], cell, limits)
    == :disputed(0, 0, 1)
}

test "two models on either side of the chosen one can disagree" {
  fits = [fit_with(2, 0.01, 50), fit_with(3, 0.01, 60), fit_with(4, 0.01, 42)]
  expect decide(fits, [], cell, limits) == :disputed(0, 2, 1)
}

test "a rival fit matters in any adequate model, and in no other" {
  simple = fit_with(2, 0.01, 50)
  loose = Fit { ..fit_with(5, 0.01, 50), rival_ohms: 30 }
  expect decide([loose], [], cell, limits) == :ambiguous(0, 0, 30)
  expect decide([simple, loose], [], cell, limits) == :ambiguous(0, 1, 30)
  expect decide([simple, Fit { ..loose, misfit: 0.03 }], [], cell, limits) == :determined(0, 0.005)
}

fn inductive(line: Int, re: F64, im: F64) -> LeftOut {
  LeftOut { line, hz: 1e5, ohms: Complex { re, im }, reason: :inductive }
}

test "an inductive reading may be below Rb by the noise and the tolerance, and no more" {
  // Its |Z| is 50, so its real part may really be 31, and Rb a quarter more than that.
  left_out = [inductive(2, 60, 80), inductive(3, 30, 40)]
  poor = fit_with(1, 0.5, 500)
  expect decide([poor, fit_with(2, 0.01, 38.7)], left_out, cell, limits) is :determined(1, _)
  expect decide([poor, fit_with(2, 0.01, 38.8)], left_out, cell, limits) == :contradicted(1, 3)
}

test "a reading that's impossible, or that the user left out, shows nothing about Rb" {
  entry = each(inductive(2, -30, 40), LeftOut {
    ..inductive(2, 30, 40),
    reason: each(:skipped, :above_window, :below_window),
  })

  expect decide([fit_with(2, 0.01, 50)], [entry], cell, limits) == :determined(0, 0.005)
}

test "the leads' resistance comes off an inductive reading's real part, and not off its |Z|" {
  // Of its real part, 20 is the cell's. Its |Z| is 50, so that may really be 21.
  left_out = [LeftOut { ..inductive(2, 30, 40), reason: :beyond_leads }]
  leads = Leads.constant(10, 0)
  expect decide([fit_with(2, 0.01, 26.2)], left_out, cell, limits, leads) is :determined(0, _)
  expect decide([fit_with(2, 0.01, 26.3)], left_out, cell, limits, leads) == :contradicted(0, 2)

  // What's left of it here is negative.
  expect decide([fit_with(2, 0.01, 50)], left_out, cell, limits, Leads.constant(32, 0))
    is :determined(0, _)
}

test "the doubt may move the chosen model's conductivity by the tolerance, and no more" {
  // With 1 ohm less, an Rb of 5 would give a quarter more. The larger model's Rb doesn't count.
  leads = Leads.constant(4, 0.25)
  larger = fit_with(3, 0.01, 4.5)
  expect decide([larger, fit_with(2, 0.01, 5)], [], cell, limits, leads) == :determined(1, 0.05)
  expect decide([larger, fit_with(2, 0.01, each(4.999, 1.0, 0.0))], [], cell, limits, leads)
    == :doubtful(1, 1)
}

test "the doubt comes after a bad fit and an inductive line, and before a dispute and a rival" {
  (large, small) = (Leads.constant(20, 1), Leads.constant(20, 0.1))
  fits = [Fit { ..fit_with(2, 0.01, 50), rival_ohms: 30 }, fit_with(3, 0.01, 80)]
  expect decide([fit_with(2, 0.5, 50)], [], cell, limits, large) == :none_adequate(0)
  expect decide(fits, [inductive(7, 30, 40)], cell, limits, large) == :contradicted(0, 7)
  expect decide(fits, [], cell, limits, large) == :doubtful(0, 20)
  expect decide(fits, [], cell, limits, small) == :disputed(0, 0, 1)
  expect decide(fits[..1], [], cell, limits, small) == :ambiguous(0, 0, 30)
}

test "what comes off an inductive reading is the short's resistance at its own frequency" {
  // The reading is halfway up the short, where the leads have 10 ohms.
  short = sweep.read(["frequency_hz,real_ohm,imag_ohm", "1e4,1,0", "1e6,19,0"], sweep.Filter {})
  left_out = [LeftOut { ..inductive(2, 30, 40), reason: :beyond_leads }]
  leads = Leads.of_short(short, 0)
  expect decide([fit_with(2, 0.01, 26.2)], left_out, cell, limits, leads) is :determined(0, _)
  expect decide([fit_with(2, 0.01, 26.3)], left_out, cell, limits, leads) == :contradicted(0, 2)
}

fn Fit.refitted(
  self,
  bulk_if_less: Amount,
  bulk_if_more: Amount,
  rival_ohms: Amount? = none,
) -> Fit {
  Fit { ..self, doubt_refits: Refits { bulk_if_less, bulk_if_more, rival_ohms } }
}

test "a refit with the leads off by their doubt may move Rb by the tolerance, and no more" {
  (fit, leads) = (fit_with(2, 0.01, 50), Leads.constant(4, 0.25))
  expect decide([fit.refitted(62.5, 40)], [], cell, limits, leads) == :determined(0, 0.005)

  moved = fit.refitted(62.5, 39.9)
  expect decide([moved], [], cell, limits, leads) == :doubtful(0, 1)
  expect decide([fit.refitted(62.6, 40)], [], cell, limits, leads) == :doubtful(0, 1)
  expect decide([Fit { ..moved, rival_ohms: 30 }], [], cell, limits, leads) == :ambiguous(0, 0, 30)
}

test "a rival within the doubt matters in the chosen model alone, and after every other reason" {
  (fit, leads) = (fit_with(2, 0.01, 50), Leads.constant(4, 0.25))
  moved = fit.refitted(50, 50, rival_ohms: 20)
  larger = fit_with(3, 0.01, 50)
  expect decide([larger, moved], [], cell, limits, leads) == :doubtful(1, 1)
  expect decide([larger.refitted(50, 50, rival_ohms: 20), fit], [], cell, limits, leads)
    == :determined(1, 0.005)
  expect decide([Fit { ..larger, rival_ohms: 30 }, moved], [], cell, limits, leads)
    == :ambiguous(1, 0, 30)
  expect decide([fit_with(3, 0.01, 80), moved], [], cell, limits, leads) == :disputed(1, 1, 0)
}
