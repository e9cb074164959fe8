import moran { Estimate, Fit, Link, Model, Neighbors, Weighting }
import random
import ./helpers/dense
import ./helpers/fits { estimates_of, expect_no_spillover, strength_of }
import ./helpers/maps { Matrix, Sample, Spatial, sum_over }
import ./helpers/studies { Study, grid_values }

test "the fit is a peak of the textbook's likelihood, whose curvature gives its errors" {
  model = each(Model.error, Model.lag, Model.durbin)
  study = studies.numbered(each(0..7), each(Weighting.all), model)
  (fit, plain) = (study.fit(model), study.plain(model))
  estimates = estimates_of(fit)
  parameters = estimates.map(estimate => estimate.value)

  expect fit.log_likelihood.is_near(plain.log_likelihood(parameters), 1e-9)
  expect dense.gradient(parameters, near => plain.log_likelihood(near)).all(x => x.abs() < 1e-4)
  for place, residual in plain.residuals(parameters) {
    expect fit.residuals[place].is_near(residual, 1e-10)
  }

  covariance = plain.covariance(parameters)
  for k, estimate in estimates {
    if k != 1 {
      expect (estimate.standard_error / covariance[k][k].sqrt()).is_near(1.0, 1e-4)
    }
  }
}

test "the ordinary model is least squares, and has no spillover" (seed: u32, weighting: Weighting) {
  study = studies.one_way(seed, weighting, :ordinary)
  (fit, plain) = (study.fit(:ordinary), study.plain(:ordinary))
  (estimates, best) = (estimates_of(fit), plain.best_at(0.0))
  expect estimates.size == best.size and fit.noise.is_near(best[1], 1e-10)
  expect fit.log_likelihood.is_near(plain.profile(0.0), 1e-9)
  for place, residual in plain.residuals(best) {
    expect fit.residuals[place].is_near(residual, 1e-10)
  }

  (inverse, _) = dense.invert(plain.columns.map(column => dense.times(plain.columns, column)))
  for k, estimate in estimates[2..] {
    expect estimate.value.is_near(best[2 + k], 1e-10)
    expect estimate.standard_error.is_near(fit.noise * inverse[k][k].sqrt(), 1e-10)
  }

  expect_no_spillover(fit)
}

// Raises a predictor by 1 at each place in turn. Returns the mean change in what the model predicts
// at that place, at all the others, and everywhere.
fn Study.experiment(self, model: Model, predictor: Size, parameters: [F64]) -> [F64; 3] {
  weights = maps.weights_of(@values.size, @links, @weighting)
  n = weights.size
  (echoes, _) =
    dense.invert(dense.feedback(weights, if model is :error { 0.0 } else { parameters[0] }))
  before = predict(echoes, dense.columns_of(weights, @predictors, model), parameters)
  var changes = [0.0; 3]
  for place in 0..n {
    var raised = copy @predictors
    raised[predictor][place] += 1.0
    for other, value in predict(echoes, dense.columns_of(weights, raised, model), parameters) {
      change = (value - before[other]) / F64(n)
      changes[if other == place { 0 } else { 1 }] += change
      changes[2] += change
    }
  }

  changes
}

fn predict(echoes: Matrix, columns: Matrix, parameters: [F64]) -> List<F64> {
  pushes = List.filled_by(echoes.size, i => {
    sum_over(columns.size, k => columns[k][i] * parameters[2 + k])
  })

  dense.times(echoes, pushes)
}

test "the effects are what happens in the fitted model when a predictor is raised" {
  model = each(Model.error, Model.lag, Model.durbin)
  study = studies.numbered(each(0..7), each(Weighting.all), model)
  fit = study.fit(model)
  parameters = estimates_of(fit).map(estimate => estimate.value)
  covariance = study.plain(model).covariance(parameters)

  for predictor, effects in fit.effects {
    for kind, estimate in [effects.direct, effects.spillover, effects.total] {
      expect estimate.value.is_near(study.experiment(model, predictor, parameters)[kind], 1e-10)

      slopes = dense.gradient(parameters, near => study.experiment(model, predictor, near)[kind])
      spread = dense.times(covariance, slopes)
      variance = sum_over(slopes.size, k => slopes[k] * spread[k])
      expect estimate.standard_error.is_near(variance.sqrt(), 1e-4 * variance.sqrt())
    }
  }
}

test "the effects are right on any map that has a fit" (
  seed: u32,
  weighting: Weighting,
  model: Spatial,
) {
  study = studies.one_way(seed, weighting, model)
  fit = study.fit(model) catch problem {
    expect problem == :runaway_influence and study.is_best_at_edge(model)
    return
  }

  study.expect_effects(model, fit)
}

test "a carryover is refused if it's most likely at the edge" {
  study = studies.one_way(4, :as_given, :error)
  expect study.is_best_at_edge(:error)
  expect study.fit(:error) fails :runaway_influence
}

fn Study.expect_effects(self, model: Model, fit: Fit) {
  if model is :error { expect_no_spillover(fit) }
  parameters = estimates_of(fit).map(estimate => estimate.value)
  expect fit.log_likelihood.is_near(@plain(model).log_likelihood(parameters), 1e-8)
  for kind, estimate in [fit.effects[1].direct, fit.effects[1].spillover, fit.effects[1].total] {
    expected = @experiment(model, 1, parameters)[kind]
    expect estimate.value.is_near(expected, 1e-8 * max(1.0, expected.abs()))
  }
}

test "a two-way map gets the most likely influence in its whole range, and the right effects" (
  seed: u32,
  weighting: Weighting,
  model: Spatial,
) {
  study = studies.two_way(seed, weighting, model, each(-1.0, 0.5, 0.99, 1.2))
  fit = study.fit(model)
  study.expect_effects(model, fit)

  plain = study.plain(model)
  (low, high) = (dense.two_way_limit(plain.weights), 1.0 / dense.radius(plain.weights))
  expect low < strength_of(fit).value < high
  for step in 1..40 {
    expect fit.log_likelihood >= plain.profile(low + (high - low) * F64(step) / 40.0) - 1e-9
  }
}

test "where influence can't come back, as down a river, it may be more than 1" {
  var rng = random.new(1), values = maps.noise(200, edit rng)
  for place in 0..100 { values[place] += 30.0 * values[place + 100] }
  links = List.filled_by(100, from => Link { from, to: from + 100 })
  expect moran.fit(Neighbors.directed(200, links), values, []).influence.value.is_near(30.0, 0.4)
}

test "the truth is within two standard errors about 95 times in 100" {
  set_time_limit(120s)
  var rng = random.new(1), influence_covered = 0, coefficient_covered = 0
  influence = each(-0.5, 0.6)
  for _ in 0..200 {
    predictor = maps.noise(100, edit rng)
    fit = moran.fit(maps.grid(10), grid_values(10, influence, predictor, edit rng), [predictor])
    influence_covered += Int(
      fit.influence.value.is_near(influence, 2.0 * fit.influence.standard_error)
    )
    coefficient = fit.effects[0].coefficient
    coefficient_covered += Int(coefficient.value.is_near(2.0, 2.0 * coefficient.standard_error))
  }

  expect 181 <= influence_covered <= 198 and 181 <= coefficient_covered <= 198
}

test "the units of the values, the predictors and the weights don't matter" {
  var rng = random.new(1)
  predictor = maps.noise(25, edit rng)
  values = grid_values(5, 0.4, predictor, edit rng)
  links = moran.grid_links(5, 5)
  usual = moran.fit(Neighbors.mutual(25, links, :as_given), values, [predictor])

  unit = each(1e-200, 1e200)
  neighbors = Neighbors.mutual(25, links.map(link => Link { ..link, weight: unit }), :as_given)
  odd = moran.fit(neighbors, values.map(y => y * unit), [predictor.map(x => x * unit)])
  expect (odd.influence.value * unit).is_near(usual.influence.value, 1e-9)
  expect odd.effects[0].coefficient.value.is_near(usual.effects[0].coefficient.value, 1e-9)
  expect (odd.noise / unit).is_near(usual.noise, 1e-9)
}

test "an island doesn't change the influence, wherever the values have their zero" {
  var rng = random.new(1)
  predictor = maps.noise(36, edit rng)
  values = grid_values(6, 0.6, predictor, edit rng)
  mainland = moran.fit(maps.grid(6), values, [predictor])
  expect mainland.isolated_offset is none

  neighbors = Neighbors.mutual(37, moran.grid_links(6, 6))
  kelvins = (values + [2.0]).map(value => value + 273.15)
  fit = moran.fit(neighbors, kelvins, [predictor + [0.0]])
  expect fit.influence.value.is_near(mainland.influence.value, 0.01)
  expect fit.isolated_offset is not none

  mark = List.filled(36, 0.0) + [1.0]
  expect moran.fit(neighbors, kelvins, [predictor + [0.0], mark]) fails :redundant_predictor(1)
}

test "a model needs no predictors" {
  var rng = random.new(1)
  fit = moran.fit(maps.grid(20), grid_values(20, 0.6, List.filled(400, 0.0), edit rng), [])
  expect fit.effects.is_empty() and fit.influence.value.is_near(0.6, 0.15)
}

test "a fit needs a place for each thing that it estimates, and no more" {
  row = Neighbors.mutual(3, moran.grid_links(1, 3))
  expect moran.fit(row, [1.0, 2.0, 4.0], []) succeeds
  expect moran.fit(row, [1.0, 2.0, 4.0], [[0.0, 1.0, 0.5]]) fails :too_few_places(4)

  // Isolated places have an intercept of their own.
  expect moran.fit(
    Neighbors.mutual(3, moran.grid_links(1, 2)),
    [1.0, 2.0, 4.0],
    [],
  ) fails :too_few_places(4)
  expect moran.fit(Neighbors.mutual(4, moran.grid_links(1, 3)), [1.0, 2.0, 4.0, 3.0], []) succeeds
}

test "the ordinary model needs one place fewer" {
  row = Neighbors.mutual(3, moran.grid_links(1, 3))
  (values, x) = ([1.0, 2.0, 4.0], [0.0, 1.0, 0.5].list())
  expect moran.fit(row, values, [x], :ordinary) succeeds
  expect moran.fit(row, values, [x], :error) fails :too_few_places(4)
  expect moran.fit(row, values, [x, x], :ordinary) fails :too_few_places(4)

  with_island = Neighbors.mutual(3, moran.grid_links(1, 2))
  expect moran.fit(with_island, values, [], :ordinary) succeeds
  expect moran.fit(with_island, values, [x], :ordinary) fails :too_few_places(4)
}

test "a model without an influence refuses bad data, but not the neighbors' values as a predictor" {
  var rng = random.new(1)
  (x, y) = (maps.noise(9, edit rng), maps.noise(9, edit rng))
  Sample { neighbors: grid, weights } = maps.sample_of(9, moran.grid_links(3, 3), :average)
  model = each(Model.ordinary, Model.error)
  expect moran.fit(grid, y[1..], [x], model) fails :wrong_value_count
  expect moran.fit(grid, y[1..] + [F64.nan()], [x], model) fails :bad_value(8)
  expect moran.fit(grid, y, [x + x], model) fails :bad_predictor(0)
  expect moran.fit(grid, [2.0; 9], [x], model) fails :no_variation
  expect moran.fit(Neighbors.mutual(9, []), y, [x], model) fails :no_links
  expect moran.fit(grid, y, [x, x.map(v => 3.0 - v)], model) fails :redundant_predictor(1)
  expect moran.fit(grid, x.map(v => 3.0 - v), [x], model) fails :no_noise
  expect moran.fit(grid, y.map(v => v * 1e200), [x.map(v => v * 1e-200)], model) fails :overflow
  expect moran.fit(grid, y, [dense.times(weights, y)], model) succeeds
}

test "a model that has no answer is refused" {
  var rng = random.new(1)
  (x, y) = (maps.noise(9, edit rng), maps.noise(9, edit rng))
  grid = maps.grid(3)
  expect moran.fit(grid, y, [x]) succeeds
  expect moran.fit(grid, y[1..], [x]) fails :wrong_value_count
  expect moran.fit(grid, y[1..] + [F64.nan()], [x]) fails :bad_value(8)
  expect moran.fit(grid, y, [x, x[1..] + [F64.nan()]]) fails :bad_predictor(1)
  expect moran.fit(grid, y, [x + x]) fails :bad_predictor(0)
  expect moran.fit(grid, y, [x, x, x, x], :durbin) fails :too_few_places(11)
  expect moran.fit(grid, [2.0; 9], [x]) fails :no_variation
  expect moran.fit(Neighbors.mutual(9, []), y, [x]) fails :no_links
  expect moran.fit(grid, y, [List.filled(9, 1.0)]) fails :redundant_predictor(0)
  expect moran.fit(grid, y, [x, x.map(v => 3.0 - v)]) fails :redundant_predictor(1)
  expect moran.fit(grid, x.map(v => 3.0 - v), [x]) fails :no_noise
  expect moran.fit(grid, y.map(v => v * 1e200), [x.map(v => v * 1e-200)]) fails :overflow

  weights = maps.sample_of(9, moran.grid_links(3, 3), :average).weights
  expect moran.fit(grid, y, [dense.times(weights, y)]) fails :redundant_neighbors
  expect moran.fit(grid, y, [dense.times(weights, x), x], :durbin) fails :redundant_predictor(1)

  stripes = List.filled_by(36, cell => F64(cell % 2) + 0.01 * rng.normal())
  links = moran.grid_links(6, 6, :sides_and_corners)
  expect moran.fit(Neighbors.directed(36, links), stripes, []) succeeds
  expect moran.fit(Neighbors.directed(36, links[1..]), stripes, []) fails :runaway_influence
}

expect Estimate { value: -3.92, standard_error: 2.0 }.p_value().is_near(0.05, 1e-5)
expect Estimate { value: 0.0, standard_error: 0.0 }.p_value() == 1.0
