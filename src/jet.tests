test "the derivatives are those of calculus" {
  x = Jet.variable(2.0)
  expect x * x * x == Jet { value: 8.0, slope: 12.0, curvature: 12.0 }
  expect x * x / (x * x * x) == Jet { value: 0.5, slope: -0.25, curvature: 0.25 }
  expect (x * x).ln() == Jet { value: F64(4).ln(), slope: 1.0, curvature: -0.5 }
}

// Otherwise rounding could make a level edge look like a peak, on a map of a million places.
test "rounding doesn't build up in a long sum" {
  total = sum(List.filled(100_000, Jet { value: 0.1, slope: 0.1, curvature: 0.1 }))
  expect total == Jet { value: 10_000.0, slope: 10_000.0, curvature: 10_000.0 }
}
