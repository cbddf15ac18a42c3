// These tests call the real C library, in its sandbox.

fn is_near(values: [Complex], expected: [(F64, F64)]) -> Bool {
  values.size == expected.size
    and every i, (re, im) in expected { (values[i] - Complex { re, im }).abs() < 1e-14 }
}

test "cpow raises each base to the power" {
  bases = [Complex { re: 0, im: 2 }, Complex { re: 4, im: 0 }]
  expect is_near(Libm.cpow(bases, -0.5), [(0.5, -0.5), (0.5, 0.0)])
}

test "csqrt gives the principal root, on either side of the cut" {
  values = [Complex { re: 0, im: 2 }, Complex { re: -4, im: 0 }, Complex { re: -4, im: -0.0 }]
  expect is_near(Libm.csqrt(values), [(1.0, 1.0), (0.0, 2.0), (0.0, -2.0)])
}

test "ctanh doesn't overflow for a large argument" {
  values = [Complex { re: 1, im: 1 }, Complex { re: 1e9, im: 1e9 }]
  expect is_near(Libm.ctanh(values), [(1.0839233273386946, 0.2717525853195118), (1.0, 0.0)])
}

test "an empty list crosses" { expect Libm.csqrt([]).is_empty() }
