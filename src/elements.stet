// The resistive and capacitive elements that models are made of.
//
// The fit doesn't work in ohms and farads, which span too many decades. An element's impedance is
// exp(level) * f(s, shape), where s = jw/w0 and w0 is an angular frequency in mid-sweep. The level
// and the shape, if it has one, are its *parameters*. As any level gives a positive size, the fit
// has no way to express a negative resistance.
import math { pi }
import ./complex { Complex, one }
import ./libm { Libm }

pub table Kind   | symbol: Str | parameter_count: Size {
  resistor       | "R"         | 1
  capacitor      | "C"         | 1
  constant_phase | "CPE"       | 2  // Its shape is its exponent.
  warburg        | "W"         | 1
  short_warburg  | "Ws"        | 2  // The shape of these two is ln(w0 * time constant).
  open_warburg   | "Wo"        | 2
}

// An impedance at each frequency, and for each parameter, its derivative at each frequency.
pub data Response { ohms: List<Complex>, slopes: List<List<Complex>> }

// The prover can't follow exp, so abs, which changes nothing here, shows it the sign.
pub fn size_at(level: F64) -> F64 {
  claim not (result < 0)

  level.exp().abs()
}

// `ratios` are the frequencies, as w/w0.
pub fn Kind.response(self, parameters: [F64], ratios: [F64]) -> Response {
  require parameters.size == @parameter_count

  size = size_at(parameters[0])
  s = ratios.map(ratio => Complex { re: 0, im: ratio })
  match self {
    :resistor => without_shape(s.map(_ => one * size))
    :capacitor => without_shape(s.map(z => z.reciprocal() * size))
    :warburg => without_shape(Libm.csqrt(s).map(root => root.reciprocal() * size))
    :constant_phase => constant_phase(size, parameters[1], s)
    :short_warburg => finite_warburg(size, parameters[1], s, tanh => tanh)
    :open_warburg => finite_warburg(size, parameters[1], s, tanh => tanh.reciprocal())
  }
}

// An impedance is its own derivative with respect to its level.
fn without_shape(take ohms: List<Complex>) -> Response { Response { ohms, slopes: [ohms] } }

fn constant_phase(size: F64, exponent: F64, s: [Complex]) -> Response {
  ohms = Libm.cpow(s, -exponent).map(power => power * size)
  by_exponent = List.filled_by(s.size, i => -ohms[i] * Complex { re: s[i].im.ln(), im: pi / 2 })
  Response { ohms, slopes: [ohms, by_exponent] }
}

// Diffusion across a finite layer is g(x)/x, where x = sqrt(jw * time constant). `boundary` turns
// tanh into g, which is tanh or coth. Both have the derivative 1 - g^2.
fn finite_warburg(
  size: F64,
  shape: F64,
  s: [Complex],
  boundary: fn(Complex) -> Complex,
) -> Response {
  time_constant = shape.exp()
  x = Libm.csqrt(s.map(z => z * time_constant))
  g = Libm.ctanh(x).map(boundary)
  ohms = List.filled_by(s.size, i => g[i] * x[i].reciprocal() * size)
  by_shape = List.filled_by(s.size, i => ((one - g[i] * g[i]) * size - ohms[i]) / 2)
  Response { ohms, slopes: [ohms, by_shape] }
}

pub type Amount = F64 where it >= 0

// A fitted quantity in everyday units. Every one that's reported has this type.
pub type Value { pub readonly name: Text, pub readonly amount: F64, pub readonly unit: Text }
  where not amount.is_nan()
  claim not (@amount < 0)

// Nothing tests this sign as the program runs, so it's the proof that rules out a negative one.
fn resistance(name: Str, level: F64) -> Value {
  Value { name, amount: size_at(level), unit: "ohm" }
}

// The sign of any other quantity is checked on every call, by its type.
fn quantity(name: Str, amount: Amount, unit: Str) -> Value { Value { name, amount, unit } }

pub fn inductance(name: Str, henries: Amount) -> Value { quantity(name, henries, "H") }

// Converts the parameters of the element called `name`.
pub fn Kind.values(self, name: Str, parameters: [F64], w0: F64) -> List<Value> {
  require parameters.size == @parameter_count

  claim if self is :resistor {
    result.size == 1
      and result[0].name == name
      and result[0].amount == size_at(parameters[0])
      and result[0].unit == "ohm"
  }

  // Nothing else can be mistaken for the electrolyte.
  claim if name != "Rb" { result.all(value => value.name != "Rb") }

  // No resistance is left to the check.
  claim before quantity(_, _, unit) { unit != "ohm" }

  size = size_at(parameters[0])
  match self {
    :resistor => [resistance(name, parameters[0])]
    :capacitor => [quantity(name, 1 / (size * w0), "F")]
    :warburg => [quantity(name, size * (w0 / 2).sqrt(), "ohm/s^0.5")]
    :constant_phase => [
      quantity("{name}.Q", 1 / (size * w0.pow(parameters[1])), "S*s^n"),
      quantity("{name}.n", parameters[1], ""),
    ]
    :short_warburg | :open_warburg => [
      resistance("{name}.R", parameters[0]),
      quantity("{name}.tau", parameters[1].exp() / w0, "s"),
    ]
  }
}
