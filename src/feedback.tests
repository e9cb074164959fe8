import math { pi }
import ./grid
import ./neighbors { Link }
import ./rings { one_way_ring }

fn are_near(a: Jet, b: Jet) -> Bool {
  gap = a - b
  [gap.value, gap.slope, gap.curvature].all(part => part.abs() < 1e-9)
}

test "a one-way ring has the determinant and the response of a geometric series" {
  ring = one_way_ring(5)
  x = Jet.variable(each(-0.9, 0.0, 0.6))
  factors = ring.factor(x.value) else panic("the echoes fade")
  expect are_near(factors.log_determinant(), (1.0 - x * x * x * x * x).ln())
  expect are_near(ring.total_response(factors, [0.0, 3.0, 0.0, 0.0, 0.0]), 3.0 / (1.0 - x))
}

test "a grid has the determinant that its known eigenvalues give" {
  feedback = Feedback(Neighbors.mutual(42, grid.links(6, 7, :sides), :as_given))
  x = Jet.variable(each(-1.05, 0.3, 1.05))
  var expected = Jet(0)
  for i in 1..=6 {
    for j in 1..=7 {
      eigenvalue = 2.0 * (F64(i) * pi / 7.0).cos() + 2.0 * (F64(j) * pi / 8.0).cos()
      expected += (1.0 - x * (eigenvalue / feedback.weight_unit)).ln()
    }
  }

  expect feedback.factor(x.value) is some(factors) and are_near(factors.log_determinant(), expected)
}

test "there are no factors if the echoes grow, whatever the determinant's sign" {
  expect one_way_ring(each(2, 3)).factor(each(-3.0, -1.01, -1.0, 1.0, 1.01)) is none
}

test "on a two-way map, there are factors until the determinant is first 0" {
  triangle =
    Feedback(Neighbors.mutual(3, List.filled_by(3, from => Link { from, to: (from + 1) % 3 })))
  x = Jet.variable(each(-1.9, -1.0, 0.9))
  expected = ((1.0 - x) * (1.0 + x / 2.0) * (1.0 + x / 2.0)).ln()
  expect triangle.factor(x.value) is some(factors) and are_near(factors.log_determinant(), expected)

  // The determinant is positive again below -2.
  expect triangle.factor(each(-50.0, -2.01, -2.0, 1.01)) is none
}

test "along a one-way chain, any influence comes to an end" {
  chain = Feedback(Neighbors.directed(3, [Link { from: 1, to: 0 }, Link { from: 2, to: 1 }]))
  factors = chain.factor(10.0) else panic("there are no echoes")
  expect chain.total_response(factors, [1.0, 0.0, 0.0]).value == 111.0
}
