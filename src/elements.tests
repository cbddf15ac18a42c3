fn parameters_for(kind: Kind) -> List<F64> { [3.0, 0.7].first_items(kind.parameter_count).list() }

// The textbook formulas, in everyday units and real arithmetic, so they share nothing with the C.
fn textbook(kind: Kind, values: [F64], w: F64) -> Complex {
  match kind {
    :resistor => Complex { re: values[0], im: 0 }
    :capacitor => Complex { re: 0, im: -1 / (w * values[0]) }
    :warburg => Complex { re: 1, im: -1 } * values[0] / w.sqrt()
    :constant_phase => {
      angle = values[1] * pi / 2
      Complex { re: angle.cos(), im: -angle.sin() } / (values[0] * w.pow(values[1]))
    }
    :short_warburg | :open_warburg => {
      u = (2 * w * values[1]).sqrt()
      sign = if kind is :short_warburg { 1.0 } else { -1.0 }
      Complex { re: u.sinh() + sign * u.sin(), im: sign * u.sin() - u.sinh() } * values[0]
        / (u * (u.cosh() + sign * u.cos()))
    }
  }
}

test "each element's reported values give its impedance by the textbook formula" {
  kind = each(Kind.all)
  ratio = each(0.01, 1.0, 300.0)
  w0 = 40.0
  values = kind.values("X", parameters_for(kind), w0).map(value => F64(value.amount))
  expected = textbook(kind, values, ratio * w0)
  ohms = kind.response(parameters_for(kind), [ratio]).ohms[0]
  expect (ohms - expected).abs() < 1e-12 * expected.abs()
}

test "any level gives a resistance that isn't negative" {
  level = each(-1e300, -700.0, -1.0, 0.0, 700.0)
  expect Kind.resistor.values("R", [level], 1)[0].amount >= 0
  expect each(Kind.short_warburg, :open_warburg).values("W", [level, 0], 1)[0].amount >= 0
}
