// Complex numbers, which hold impedances.

pub data Complex { re: F64, im: F64 }

pub Complex is vector

pub const one = Complex { re: 1, im: 0 }

pub fn Complex.abs(self) -> F64 { @re.hypot(@im) }

pub fn Complex.times(self, other: Complex) -> Complex {
  Complex { re: @re * other.re - @im * other.im, im: @re * other.im + @im * other.re }
}

pub fn Complex.reciprocal(self) -> Complex {
  // Scaling first keeps the squares from overflowing.
  scale = 1 / (@re.abs() + @im.abs())
  (re, im) = (@re * scale, @im * scale)
  Complex { re, im: -im } * (scale / (re * re + im * im))
}

expect Complex { re: 3, im: -4 }.abs() == 5.0
expect Complex { re: 1, im: 2 } * Complex { re: 3, im: -4 } == Complex { re: 11, im: 2 }

test "a number times its reciprocal is one, at any scale" {
  z = Complex { re: 3, im: -4 } * each(1e-200, 1.0, 1e200)
  expect (z * z.reciprocal() - one).abs() < 1e-15
}
