const wide = Bounds { low: -100, high: 100 }

// Rosenbrock's curved valley, whose lowest point is (1, 1).
fn valley(at: [F64]) -> Residuals {
  (x, y) = (at[0], at[1])
  Residuals { values: [10 * (y - x * x), 1 - x], slopes: [[-20 * x, -1], [10, 0]] }
}

fn Solution.is_at(self, x: F64, y: F64) -> Bool {
  @parameters[0].is_near(x, 1e-6) and @parameters[1].is_near(y, 1e-6)
}

test "it follows a curved valley to the bottom" (x: i8, y: i8) {
  solution = minimize([F64(x) / 10, F64(y) / 10], [wide, wide], at => valley(at))
  expect solution.is_at(1, 1) and solution.cost < 1e-15
}

test "it stops at a bound, with the other parameter at its best" {
  solution = minimize([-1.2, 1], [Bounds { low: -2, high: 0.5 }, wide], at => valley(at))
  expect solution.is_at(0.5, 0.25)
}

test "a parameter with equal bounds is held there" {
  expect minimize([0, 0], [Bounds { low: 3, high: 3 }, wide], at => valley(at)).is_at(3, 9)
}

test "two parameters that do the same job don't stop it" {
  solution = minimize([0, 0], [wide, wide], at => {
    Residuals { values: [at[0] + at[1] - 8], slopes: [[1], [1]] }
  })

  expect solution.cost < 1e-15
}

test "it doesn't step to where the residuals are undefined" {
  solution = minimize([1], [wide], at => {
    Residuals { values: [at[0].sqrt() - 0.1], slopes: [[0.5 / at[0].sqrt()]] }
  })

  expect solution.parameters[0].is_near(0.01, 1e-8)
}
