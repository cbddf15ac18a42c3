// The resistive and capacitive elements that models are made of.
//
// The fit doesn't work in ohms and farads, which span too many decades. An element's impedance is
// exp(level) * f(s, shape), where s = jw/w0 and w0 is an angular frequency in mid-sweep. The level
// and the shape, if it has one, are its *parameters*. As any level gives a positive size, the fit
// has no way to express a negative resistance.
import math { pi }
import ./complex { Complex, one }
import ./libm { Libm }

pub table Kind   | symbol: Str | parameter_count: Size {
  resistor       | "R"         | 1
  capacitor      | "C"         | 1
  constant_phase | "CPE"       | 2  // Its shape is its exponent.
  warburg        | "W"         | 1
  short_warburg  | "Ws"        | 2  // The shape of these two is ln(w0 * time constant).
  open_warburg   | "Wo"        | 2
}

// An impedance at each frequency, and for each parameter, its derivative at each frequency.
pub data Response { ohms: List<Complex>, slopes: List<List<Complex>> }

// `ratios` are the frequencies, as w/w0.
pub fn Kind.response(self, parameters: [F64], ratios: [F64]) -> Response {
  require parameters.size == @parameter_count

  size = parameters[0].exp()
  s = ratios.map(ratio => Complex { re: 0, im: ratio })
  match self {
    :resistor => without_shape(s.map(_ => one * size))
    :capacitor => without_shape(s.map(z => z.reciprocal() * size))
    :warburg => without_shape(Libm.csqrt(s).map(root => root.reciprocal() * size))
    :constant_phase => constant_phase(size, parameters[1], s)
    :short_warburg => finite_warburg(size, parameters[1], s, tanh => tanh)
    :open_warburg => finite_warburg(size, parameters[1], s, tanh => tanh.reciprocal())
  }
}

// An impedance is its own derivative with respect to its level.
fn without_shape(take ohms: List<Complex>) -> Response { Response { ohms, slopes: [ohms] } }

fn constant_phase(size: F64, exponent: F64, s: [Complex]) -> Response {
  ohms = Libm.cpow(s, -exponent).map(power => power * size)
  by_exponent = List.filled_by(s.size, i => -ohms[i] * Complex { re: s[i].im.ln(), im: pi / 2 })
  Response { ohms, slopes: [ohms, by_exponent] }
}

// Diffusion across a finite layer is g(x)/x, where x = sqrt(jw * time constant). `boundary` turns
// tanh into g, which is tanh or coth. Both have the derivative 1 - g^2.
fn finite_warburg(
  size: F64,
  shape: F64,
  s: [Complex],
  boundary: fn(Complex) -> Complex,
) -> Response {
  time_constant = shape.exp()
  x = Libm.csqrt(s.map(z => z * time_constant))
  g = Libm.ctanh(x).map(boundary)
  ohms = List.filled_by(s.size, i => g[i] * x[i].reciprocal() * size)
  by_shape = List.filled_by(s.size, i => ((one - g[i] * g[i]) * size - ohms[i]) / 2)
  Response { ohms, slopes: [ohms, by_shape] }
}

pub type Amount = F64 where it >= 0

// A fitted quantity in everyday units. Every one that's reported has this type.
pub data Value { name: Text, amount: Amount, unit: Text }

// Converts the parameters of the element called `name`.
pub fn Kind.values(self, name: Str, parameters: [F64], w0: F64) -> List<Value> {
  require parameters.size == @parameter_count

  size = parameters[0].exp()
  match self {
    :resistor => [Value { name, amount: size, unit: "ohm" }]
    :capacitor => [Value { name, amount: 1 / (size * w0), unit: "F" }]
    :warburg => [Value { name, amount: size * (w0 / 2).sqrt(), unit: "ohm/s^0.5" }]
    :constant_phase => [
      Value { name: "{name}.Q", amount: 1 / (size * w0.pow(parameters[1])), unit: "S*s^n" },
      Value { name: "{name}.n", amount: parameters[1], unit: "" },
    ]
    :short_warburg | :open_warburg => [
      Value { name: "{name}.R", amount: size, unit: "ohm" },
      Value { name: "{name}.tau", amount: parameters[1].exp() / w0, unit: "s" },
    ]
  }
}
