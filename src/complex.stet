// Complex numbers, which hold impedances.

pub data Complex { re: F64, im: F64 }

pub Complex is vector

pub fn Complex.abs(self) -> F64 { @re.hypot(@im) }

expect Complex { re: 3, im: -4 }.abs() == 5.0
