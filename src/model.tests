fn complaint(text: Str) -> Text {
  _ = Model.parse(text) catch e { return "{e.column}: {e.message}" }
  "none"
}

test "elements get their parameters in the order that they're written" {
  model = Model.parse(" CPE1 - p( Rb, C ) - Wo2")
  expect model.name == "CPE1-p(Rb,C)-Wo2"
  expect model.parameter_count() == 6 and model.bulk == 2
  expect model.values([0, 1, 0, 0, 0, 0], 1).map(value => value.name)
    == ["CPE1.Q", "CPE1.n", "Rb", "C", "Wo2.R", "Wo2.tau"]
}

expect complaint("R-C") == "1: name the electrolyte's resistance Rb"
expect complaint("Rb-C-C") == "6: C appears twice, so give each its own number"
expect complaint("Rb-L") == "4: expected Rb, R, C, CPE, W, Ws, Wo or p("

test "a malformed model is refused" {
  text = each("", "Rb-", "Rb C", "Rb1", "Rb-Rb", "p(Rb)", "p(Rb,C", "p(Rb,C))", "Rb-é")
  expect Model.parse(text) fails scan.ParseError { .. }
}

test "at its time constant, an arc is at its top" {
  // With w0 = 1, that's 10 ohms in series with 100 ohms and 0.01 F in parallel.
  parameters = [10.0, 100.0, 100.0].map(ohms => ohms.ln())
  ohms = Model.parse("Rb-p(R1,C1)").response(parameters, [1]).ohms[0]
  expect (ohms - Complex { re: 60, im: -50 }).abs() < 1e-12
}

test "nested branches add up as resistors do" {
  parameters = [1.0, 2.0, 6.0, 6.0, 3.0].map(ohms => ohms.ln())
  ohms = Model.parse("p(Rb-p(R1,R2,R3),R4)").response(parameters, [1]).ohms[0]
  expect ohms.re.is_near(1 / (1 / 2.2 + 1 / 3.0), 1e-12)
}

test "every derivative matches a finite difference" {
  model = Model.parse("p(Rb,C)-p(R1-Ws,CPE,W-p(R2,Wo))")
  parameters = List.filled_by(model.parameter_count(), i => 0.3 + 0.05 * F64(i))
  ratios = [each(0.01, 1.0, 50.0)]
  for i, slope in model.response(parameters, ratios).slopes {
    var above = copy parameters, below = copy parameters
    above[i] += 1e-6
    below[i] -= 1e-6
    rise = model.response(above, ratios).ohms[0] - model.response(below, ratios).ohms[0]
    expect (rise / 2e-6 - slope[0]).abs() < 1e-7
  }
}
