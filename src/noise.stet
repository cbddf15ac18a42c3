// Works out how much worse one fit has to be than another before the sweep can tell them apart.
import ./complex { Complex }

// No instrument is trusted to better than this fraction of |Z|, however smooth its readings are.
const best_accuracy = 0.001

// Returns how far the sum of squares may rise above the best fit's, for another to fit about as
// well. `leftovers` are the best fit's, in order of frequency.
pub fn allowance(leftovers: [Complex], parameter_count: Size) -> F64 {
  // The instrument may be off in the same way at every point, and that doesn't average out.
  scatter_allowance(leftovers, parameter_count) + F64(leftovers.size) * best_accuracy.powi(2)
}

// The rise that's within a 99% confidence interval for one parameter.
fn scatter_allowance(leftovers: [Complex], parameter_count: Size) -> F64 {
  require leftovers.size > parameter_count

  freedom = F64(2 * leftovers.size - parameter_count)
  squares = lagged_products(leftovers, 0)
  variance = squares / freedom * redundancy(leftovers, squares)
  student_99(freedom).powi(2) * max(variance, best_accuracy.powi(2))
}

fn lagged_products(leftovers: [Complex], lag: Size) -> F64 {
  var total = 0.0
  for i in lag..leftovers.size {
    total += leftovers[i].re * leftovers[i - lag].re + leftovers[i].im * leftovers[i - lag].im
  }

  total
}

// How many points it takes to count as one. A model that's slightly wrong leaves errors that drift
// smoothly with frequency, and those don't average out as random ones do.
fn redundancy(leftovers: [Complex], squares: F64) -> F64 {
  neighbors = lagged_products(leftovers, 1)
  if neighbors <= 0 { 1 } else { (squares + neighbors) / (squares - neighbors) }
}

// The two-sided 99% point of Student's t, by the Cornish-Fisher series. It's within 1% from three
// degrees of freedom up.
fn student_99(freedom: F64) -> F64 {
  2.5758 + (4.9165 + (8.835 + (12.144 + 12.054 / freedom) / freedom) / freedom) / freedom
}

test "Student's t matches the printed tables" {
  (freedom, printed) = each((3.0, 5.841), (5.0, 4.032), (10.0, 3.169), (100.0, 2.626))
  expect student_99(freedom).is_near(printed, 0.01 * printed)
}

test "errors that drift allow much more than scattered ones of the same size" {
  scattered = List.filled_by(50, i => Complex { re: if i % 2 == 0 { 0.01 } else { -0.01 }, im: 0 })
  drifting = List.filled_by(50, i => Complex { re: if i < 25 { 0.01 } else { -0.01 }, im: 0 })
  expect scatter_allowance(scattered, 0).is_near(2.626 * 2.626 * 0.005 / 100, 1e-6)
  expect scatter_allowance(drifting, 0) > 30 * scatter_allowance(scattered, 0)
}

test "a perfect fit still allows for the instrument" {
  perfect = List.filled(50, Complex { re: 0, im: 0 })
  expect scatter_allowance(perfect, 0).is_near(2.626e-3 * 2.626e-3, 1e-8)
  expect allowance(perfect, 0).is_near(2.626e-3 * 2.626e-3 + 50 * 1e-3 * 1e-3, 1e-8)
}
