// Simulated test cells. Their impedances come from textbook formulas, and not from the models'
// code.
import math { pi, tau }
import random
import ./complex { Complex }
import ./sweep { Point }

pub fn resistor(ohms: F64) -> Complex { Complex { re: ohms, im: 0 } }

pub fn cpe(q: F64, n: F64, w: F64) -> Complex {
  Complex { re: (n * pi / 2).cos(), im: -(n * pi / 2).sin() } / (q * w.pow(n))
}

pub fn capacitor(farads: F64, w: F64) -> Complex { Complex { re: 0, im: -1 / (w * farads) } }

pub fn inductor(henries: F64, w: F64) -> Complex { Complex { re: 0, im: w * henries } }

pub type Boundary = absorbing | blocking

// Both parts are divided by cosh, which overflows at high frequencies.
pub fn finite_diffusion(boundary: Boundary, ohms: F64, seconds: F64, w: F64) -> Complex {
  u = (2 * w * seconds).sqrt()
  ripple = (if boundary is :absorbing { 1.0 } else { -1.0 }) / u.cosh()
  Complex { re: u.tanh() + ripple * u.sin(), im: ripple * u.sin() - u.tanh() } * ohms
    / (u * (1 + ripple * u.cos()))
}

pub fn parallel(a: Complex, b: Complex) -> Complex { a * b * (a + b).reciprocal() }

// 50 ohms of liquid between electrodes that pass no direct current.
pub fn blocking(w: F64) -> Complex { resistor(50) + cpe(2e-5, 0.88, w) }

// 20 ohms of liquid, a reaction of 150 ohms and diffusion.
pub fn randles(w: F64) -> Complex {
  diffusion = Complex { re: 1, im: -1 } * 40 / w.sqrt()
  resistor(20) + parallel(resistor(150) + diffusion, cpe(1e-5, 0.9, w))
}

// 2 ohms of electrolyte, behind leads of 0.3.
pub fn coin_cell(henries: F64, w: F64) -> Complex {
  resistor(0.3) + inductor(henries, w) + resistor(2) + cpe(2e-5, 0.9, w)
}

// Noise is the standard deviation of each part, as a fraction of |Z|.
pub data Scan {
  top_hz: F64 = 1e5,
  decades: Size = 5,
  per_decade: Size = 10,
  noise: F64 = 0,
  seed: u64 = 7,
}

// Measures from the top down.
pub fn Scan.measure(self, impedance: fn(F64) -> Complex) -> List<Point> {
  var rng = random.new(@seed), points = List<Point>()
  for i in 0..=@per_decade * @decades {
    hz = @top_hz * F64(10).pow(-F64(i) / F64(@per_decade))
    exact = impedance(tau * hz)
    noise = Complex { re: rng.normal(), im: rng.normal() } * (@noise * exact.abs())
    points.push(Point { line: i + 2, hz, ohms: exact + noise })
  }

  points
}

pub fn as_csv(points: [Point]) -> Text {
  var text = "frequency_hz,real_ohm,imag_ohm\n"
  for point in points { text.add("{point.hz},{point.ohms.re},{point.ohms.im}\n") }
  text
}
