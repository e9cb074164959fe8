test "two different values are a deviation either side of their mean, at any size" {
  (low, high) =
    each((1.0, 5.0), (0.0, 5e-324), (-F64.max_value(), F64.max_value()), (1.0, 1.0 + F64.epsilon()))

  expect standardize([high, low]) == [1.0, -1.0]
}

expect standardize([0.1, 0.1, 0.1]) == [0.0, 0.0, 0.0]
expect standardize([]).is_empty()
