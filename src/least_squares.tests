fn line_basis(xs: [F64]) -> Basis {
  var basis = Basis()
  expect basis.add(List.filled(xs.size, 1.0))
  expect basis.add(xs)
  basis
}

test "a line through four points, worked by hand" {
  basis = line_basis([1.0, 2.0, 3.0, 4.0])
  line = basis.solve([6.0, 5.0, 7.0, 10.0])
  expect line.coefficients.map(x => x.round_to(9)) == [3.5, 1.4]
  expect line.residuals.map(x => x.round_to(9)) == [1.1, -1.3, -0.7, 0.9]
  expect basis.variance([0.0, 1.0]).is_near(0.2, 1e-12)
  expect basis.variance([1.0, 2.5]).is_near(0.25, 1e-12)
}

test "a column that's nearly constant, as timestamps are, still gives the slope" {
  line = line_basis([1e9 + 1.0, 1e9 + 2.0, 1e9 + 3.0]).solve([1.0, 3.0, 5.0])
  expect line.coefficients[1].is_near(2.0, 1e-6)
}

test "a mix of earlier columns isn't added" {
  var basis = line_basis([0.1, 0.2, 0.3, 0.4])
  expect not basis.add(each([1.3, 1.6, 1.9, 2.2], [0.0; 4]))
  expect basis.axes.size == 2
}

test "whether a column is a mix doesn't depend on its size" {
  size = each(1e-20, 1e20)
  var basis = line_basis([0.1, 0.2, 0.3, 0.4])
  expect not basis.add([1.3, 1.6, 1.9, 2.2].map(item => item * size))
  expect basis.add([1.3, 1.6, 1.9, 2.3].map(item => item * size))
}
