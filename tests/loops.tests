// With one-way links, the likelihood can have several peaks and dips below 0.
import moran { Link, Neighbors }

fn loop_of(weights: [Int]) -> Neighbors {
  links = List.filled_by(weights.size, from => Link {
    from,
    to: (from + 1) % weights.size,
    weight: F64(weights[from]),
  })

  Neighbors.directed(weights.size, links, :as_given)
}

test "a shallow peak is the answer if it's more likely than the edge" {
  values = [4, -1, -1, 1, -4, 4, 0, 3, -5].map(value => F64(value))
  fit = moran.fit(loop_of([3, 3, 2, 3, 2, 3, 3, 2, 3]), values, [])
  expect fit.influence.value.to_fixed(4) == "-0.2798"
  expect fit.log_likelihood.to_fixed(4) == "-20.1426"
}

test "a peak isn't the answer if the likelihood rises above it just before the edge" {
  values = [4, 0, -10, 1, -5, 4, -4].map(value => F64(value))
  expect moran.fit(loop_of([4, 1, 2, 4, 4, 4, 4]), values, []) fails :runaway_influence
}
