import moran { Link, Neighbors, Weighting }
import random
import ./helpers/maps { Matrix, sum_over }

// Moran's I, as the textbooks write it.
fn plain_score(weights: Matrix, values: [F64]) -> F64 {
  n = values.size
  z = maps.deviations(values)
  all_weight = sum_over(n, i => sum_over(n, j => weights[i][j]))
  products = sum_over(n, i => sum_over(n, j => weights[i][j] * z[i] * z[j]))
  F64(n) / all_weight * products / sum_over(n, i => z[i] * z[i])
}

test "a checkerboard scores -1, which no reshuffle matches" {
  var rng = random.new(1)
  values = List.filled_by(36, cell => F64((cell / 6 + cell % 6) % 2))
  overall = moran.overall(maps.grid(6), values, edit rng, 999)
  expect overall.score.is_near(-1.0, 1e-12)
  expect overall.p_unlike == 0.001 and overall.p_alike == 1.0 and overall.p_value() == 0.002
}

test "the score is the textbook's, in any units" (seed: u32, weighting: Weighting) {
  var rng = random.new(seed)
  size = rng.between(2, 12)
  sample = maps.random_map(size, 0.2, weighting, edit rng)
  values = maps.noise(size, edit rng)
  for unit in [1.0, -1e300, 1e-300] {
    overall = moran.overall(sample.neighbors, values.map(x => (x + 7.0) * unit), edit rng, 1)
    expect overall.score.is_near(plain_score(sample.weights, values), 1e-10)
  }
}

test "the chances are those of trying every arrangement, ties included" {
  var rng = random.new(each(0..4))
  sample = maps.random_map(6, 0.3, each(Weighting.all), edit rng)
  values = [0.1, 0.1, 0.3, 0.3, 0.3, 0.7]
  score = plain_score(sample.weights, values)
  all = maps.arrangements(values).map(order => plain_score(sample.weights, order))

  overall = moran.overall(sample.neighbors, values, edit rng)
  expect overall.expected.is_near(sum_over(720, i => all[i]) / 720.0, 1e-12)
  expect overall.p_alike.is_near(F64(all.count(other => other > score - 1e-9)) / 720.0, 0.02)
  expect overall.p_unlike.is_near(F64(all.count(other => other < score + 1e-9)) / 720.0, 0.02)
}

test "where everyone is next to everyone, every reshuffle ties" {
  var rng = random.new(1)
  overall = moran.overall(maps.grid(2, :sides_and_corners), [0.1, 0.7, 1.3, 9.9], edit rng, 99)
  expect overall.p_alike == 1.0 and overall.p_unlike == 1.0 and overall.p_value() == 1.0
}

test "the caller's random numbers decide the reshuffles" {
  var rng = random.new(1)
  values = maps.noise(16, edit rng)
  var twin = copy rng
  first = moran.overall(maps.grid(4), values, edit rng)
  expect moran.overall(maps.grid(4), values, edit twin) == first
  expect moran.overall(maps.grid(4), values, edit rng) != first
}

test "data that has no score is refused" {
  var rng = random.new(1)
  pair = Neighbors.mutual(2, [Link { from: 0, to: 1 }])
  expect moran.overall(pair, [1.0], edit rng) fails :wrong_value_count
  expect moran.overall(pair, [1.0, F64.nan()], edit rng) fails :bad_value(1)
  expect moran.overall(pair, [3.0, 3.0], edit rng) fails :no_variation
  expect moran.overall(Neighbors.mutual(0, []), [], edit rng) fails :no_variation
  expect moran.overall(Neighbors.mutual(2, []), [1.0, 2.0], edit rng) fails :no_links

  heavy = Neighbors.mutual(2, [Link { from: 0, to: 1, weight: 1e308 }], :as_given)
  expect moran.overall(heavy, [1.0, 2.0], edit rng) fails :overflow
}
