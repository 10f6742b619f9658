fn root_between(low: F64, high: F64, f: fn(F64) -> F64) -> F64 {
  find(Sample { x: low, y: f(low) }, Sample { x: high, y: f(high) }, 1e-9, x => f(x))
}

test "finds a root, however the function bends" {
  power = each(1..10)
  root = root_between(0.0, 2.0, x => 1.5 - x.powi(power))
  expect root.is_near(F64(1.5).pow(1.0 / F64(power)), 1e-7)
}

test "finds a root at the end of the bracket" { expect root_between(0.0, 2.0, x => 2.0 - x) == 2.0 }

test "a jump across zero isn't a root" {
  expect root_between(0.0, 2.0, x => if x < 0.7 { 1.0 } else { -1.0 }) fails NoConvergence { .. }
}

test "a value that isn't finite ends the search" {
  expect root_between(0.0, 2.0, x => 1.0 / x - 1.0) fails NoConvergence { .. }
  expect root_between(-2.0, 3.0, x => -x * (x * x - 1.0).sqrt()) fails NoConvergence { .. }
}

test "finds a dip between two samples, wherever it lies" {
  bottom: F64 = each(0.01, 0.7, 1.99)
  (low, high) = (Sample { x: 0.0, y: bottom.powi(2) }, Sample { x: 2.0, y: (2.0 - bottom).powi(2) })
  expect dip(low, high, x => (x - bottom).powi(2)).x.is_near(bottom, 0.001)
}
