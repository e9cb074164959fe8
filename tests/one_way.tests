// With one-way links, the likelihood can have several peaks and dips below 0.
import moran { Link, Neighbors, Weighting }
import random { Rng }
import ./helpers/dense { Plain }
import ./helpers/fits { strength_of }
import ./helpers/maps { Sample, Spatial, loop_of }

test "a shallow peak is the answer if it's more likely than the edge" {
  values = [4, -1, -1, 1, -4, 4, 0, 3, -5].map(value => F64(value))
  fit = moran.fit(loop_of([3, 3, 2, 3, 2, 3, 3, 2, 3]), values, [])
  expect fit.influence.value.to_fixed(4) == "-0.2798"
  expect fit.log_likelihood.to_fixed(4) == "-20.1426"
}

test "a peak isn't the answer if the likelihood rises above it just before the edge" {
  values = [4, 0, -10, 1, -5, 4, -4].map(value => F64(value))
  expect moran.fit(loop_of([4, 1, 2, 4, 4, 4, 4]), values, []) fails :runaway_influence
}

// One or two loops of odd length. A few more links make shortcuts, bridges and a tail.
fn tangle(weighting: Weighting, edit rng: Rng) -> Sample {
  var ends = Set<(Int, Int)>(), size = 0
  for _ in 0..rng.between(1, 2) {
    length = 2 * rng.between(2, 5) + 1
    for at in 0..length { ends.add((size + at, size + (at + 1) % length)) }
    size += length
  }

  if rng.chance(0.3) {
    ends.add((size, 0))
    size += 1
  }

  for _ in 0..rng.below(3) { ends.add((rng.below(size), rng.below(size))) }
  links = ends.keys()
    .filter(((from, to)) => from != to)
    .map(((from, to)) => Link { from, to, weight: F64(rng.between(1, 4)) })
  maps.sample_of(size, links, weighting)
}

test "on one-way loops, the answer is the most likely influence, and beats the edge" (
  seed: u32,
  weighting: Weighting,
  model: Spatial,
) {
  var rng = random.new(seed)
  Sample { neighbors, weights } = tangle(weighting, edit rng)
  size = weights.size
  predictor = maps.noise(size, edit rng)

  edge = -(1.0 - 1e-12) / dense.radius(weights)
  (echoes, _) = dense.invert(dense.feedback(weights, edge * (1.0 - 0.6 * rng.float())))
  values = dense.times(echoes, maps.noise(size, edit rng))
  plain = Plain(weights, values, [predictor], model)
  heights = List.filled_by(120, step => plain.profile(edge * (1.0 - F64(step) / 60.0)))
  fit = moran.fit(neighbors, values, [predictor], model) catch problem {
    expect problem == :runaway_influence and heights.all(height => height <= heights[0])
    return
  }

  strength = strength_of(fit).value
  expect strength.abs() < -edge and fit.log_likelihood > heights[0] + 1e-12
  expect fit.log_likelihood.is_near(plain.profile(strength), 1e-8)
  expect heights.all(height => height <= fit.log_likelihood + 1e-9)
}

test "the edge is refused even where the likelihood levels off as it gets there" {
  values = [2.0, -3.0, 3.0, -2.0, 0.0]
  expect moran.fit(loop_of([1, 1, 1, 1, 1]), values, []) fails :runaway_influence
}

// Small whole numbers often make the likelihood at the edge as flat as it can be.
test "on equal loops, a fit is refused exactly when nothing beats the edge" (seed: u32) {
  var rng = random.new(seed)
  length = each(3, 5, 7)
  size = length * rng.between(1, 3)
  links =
    List.filled_by(size, from => Link { from, to: from / length * length + (from + 1) % length })
  Sample { neighbors, weights } = maps.sample_of(size, links, :average)
  values = List.filled_by(size, place => F64(rng.below(3) + 3 * (place % 2)))
  plain = Plain(weights, values, [], :lag)

  fit = moran.fit(neighbors, values, []) catch problem {
    expect problem == :runaway_influence
    for step in 1..100 {
      expect plain.profile(F64(step) / 50.0 - 1.0) < plain.profile(-1.0)
    }

    return
  }

  expect fit.log_likelihood > plain.profile(-1.0) + 1e-12
}

test "where influence can't come back, as down a river, it may be more than 1" {
  var rng = random.new(1), values = maps.noise(200, edit rng)
  for place in 0..100 { values[place] += 30.0 * values[place + 100] }
  links = List.filled_by(100, from => Link { from, to: from + 100 })
  expect moran.fit(Neighbors.directed(200, links), values, []).influence.value.is_near(30.0, 0.4)
}
