test "the derivatives are those of calculus" {
  x = Jet.variable(2.0)
  expect x * x * x == Jet { value: 8.0, slope: 12.0, curvature: 12.0 }
  expect x * x / (x * x * x) == Jet { value: 0.5, slope: -0.25, curvature: 0.25 }
  expect (x * x).ln() == Jet { value: F64(4).ln(), slope: 1.0, curvature: -0.5 }
}
