// The test of the ordinary model's residuals.
import moran { Link, Neighbors, ResidualTest, Weighting }
import random
import ./helpers/dense
import ./helpers/field { fertilizer, field, harvest }
import ./helpers/fits { summary }
import ./helpers/maps { Matrix, Sample, sum_over }

fn product(a: Matrix, b: Matrix) -> Matrix {
  a.map(row => List.filled_by(b[0].size, j => sum_over(row.size, k => row[k] * b[k][j])))
}

fn transpose(matrix: Matrix) -> Matrix {
  List.filled_by(matrix[0].size, j => matrix.map(row => row[j]))
}

fn diagonal_sum(matrix: Matrix) -> F64 { sum_over(matrix.size, i => matrix[i][i]) }

// Cliff and Ord's formulas, on full matrices.
fn textbook(weights: Matrix, columns: Matrix, values: [F64]) -> ResidualTest {
  (inverse, _) = dense.invert(product(columns, transpose(columns)))
  m = dense.feedback(product(transpose(columns), product(inverse, columns)), 1.0)
  (mw, mwt) = (product(m, weights), product(m, transpose(weights)))
  (n, freedom) = (values.size, F64(values.size - columns.size))
  factor = F64(n) / sum_over(n, i => sum_over(n, j => weights[i][j]))

  residuals = dense.times(m, values)
  lagged = dense.times(weights, residuals)
  ratio = sum_over(n, i => residuals[i] * lagged[i]) / sum_over(n, i => residuals[i].powi(2))
  expected = factor * diagonal_sum(mw) / freedom
  traces = diagonal_sum(product(mw, mwt)) + diagonal_sum(product(mw, mw)) + diagonal_sum(mw).powi(2)
  variance = factor * factor * traces / (freedom * (freedom + 2.0)) - expected * expected
  ResidualTest { score: factor * ratio, expected, deviation: variance.sqrt() }
}

test "the harvest's residuals look alike" {
  expect summary(moran.test_residuals(field(), harvest, [fertilizer]))
    == "0.5387 -0.0819 0.1829 0.0007"
}

test "the score and its moments are the textbook's" (seed: u32, weighting: Weighting) {
  var rng = random.new(seed)
  Sample { neighbors, weights } = maps.random_map(12, 0.1 + 0.5 * rng.float(), weighting, edit rng)
  values = maps.noise(12, edit rng)
  predictors = List.filled_by(rng.below(4), _ => maps.noise(12, edit rng))
  columns = dense.columns_of(weights, predictors, :ordinary)

  (found, plain) =
    (moran.test_residuals(neighbors, values, predictors), textbook(weights, columns, values))
  expect found.score.is_near(plain.score, 1e-10) and found.expected.is_near(plain.expected, 1e-10)
  expect found.deviation.powi(2).is_near(plain.deviation.powi(2), 1e-10)

  residuals = moran.fit(neighbors, values, predictors, :ordinary).residuals
  expect found.score.is_near(moran.overall(neighbors, residuals, edit rng, 1).score, 1e-12)
}

test "pure noise around a curved trend raises a false alarm about 5 times in 100" {
  set_time_limit(120s)
  trend = [(1, 0), (0, 1), (2, 0), (1, 1), (0, 2)].map(((across, down)) => {
    List.filled_by(49, cell => F64(cell % 7).powi(across) * F64(cell / 7).powi(down))
  })

  var rng = random.new(1)
  grid = maps.grid(7)
  runs = List.filled_by(1_000, _ => moran.test_residuals(grid, maps.noise(49, edit rng), trend))
  expect 30 <= runs.count(run => run.p_value() < 0.05) <= 70

  standard = runs.map(run => (run.score - run.expected) / run.deviation)
  expect (standard.sum() / 1_000.0).is_near(0.0, 0.1)
  expect (standard.map(z => z * z).sum() / 1_000.0).is_near(1.0, 0.15)
}

// On each of these, every possible set of residuals has the same score.
type Rigid = one_class | star_with_its_hub_marked | followers | one_spare_place

test "a score that can't vary has a deviation of 0 and a p-value of 1" (
  seed: u32,
  weighting: Weighting,
  kind: Rigid,
) {
  var rng = random.new(seed)
  size = rng.between(5, if kind is :one_spare_place { 9 } else { 60 })
  spokes = List.filled_by(size - 1, at => Link { from: at + 1, to: 0, weight: 0.1 + rng.float() })
  links = match kind {
    :one_class => maps.classes(1, size)
    :followers => spokes
    :star_with_its_hub_marked | :one_spare_place => maps.both_ways(spokes)
  }

  var predictors = List.filled_by(if kind is :one_spare_place { size - 2 } else { 1 }, _ => {
    maps.noise(size, edit rng).map(x => x + 1e6)
  })

  if kind is :star_with_its_hub_marked { predictors.push([1.0] + List.filled(size - 1, 0.0)) }
  neighbors = Neighbors.directed(size, links, weighting)
  found = moran.test_residuals(neighbors, maps.noise(size, edit rng), predictors)
  expect found.deviation == 0.0 and found.p_value() == 1.0
  expect found.score.is_near(found.expected, 1e-12)
}

test "a score that can only just vary is still tested" {
  var rng = random.new(1)
  values = maps.noise(8, edit rng)
  runs = [1.0, 1e-4, 1e-8].map(extra => {
    var pairs = maps.classes(1, 8).filter(link => link.from < link.to)
    pairs[0].weight += extra
    moran.test_residuals(Neighbors.mutual(8, pairs, :as_given), values, []).p_value()
  })

  expect runs[0] < 0.99 and runs.all(p_value => p_value.is_near(runs[0], 1e-5))
}

test "the units of the values and the weights don't matter" {
  var rng = random.new(1)
  (values, links) = (List.filled_by(25, _ => F64(rng.below(9))), moran.grid_links(5, 5))
  usual = moran.test_residuals(Neighbors.mutual(25, links, :as_given), values, [])

  (weight, unit) = (each(5e-324, 4e307), each(5e-324, 1e300))
  neighbors = Neighbors.mutual(25, links.map(link => Link { ..link, weight }), :as_given)
  odd = moran.test_residuals(neighbors, values.map(y => y * unit), [])
  expect odd.score.is_near(usual.score, 1e-12) and odd.p_value().is_near(usual.p_value(), 1e-12)
}
