// The direct and spillover effects, against raising a predictor at each place in turn.
import moran { Fit, Model, Weighting }
import ./helpers/dense
import ./helpers/fits { estimates_of, expect_no_spillover, strength_of }
import ./helpers/maps { Matrix, Spatial, sum_over }
import ./helpers/studies { Study }

// Raises a predictor by 1 at each place in turn. Returns the mean change in what the model predicts
// at that place, at all the others, and everywhere.
fn Study.experiment(self, model: Model, predictor: Size, parameters: [F64]) -> [F64; 3] {
  weights = maps.weights_of(@values.size, @links, @weighting)
  n = weights.size
  (echoes, _) =
    dense.invert(dense.feedback(weights, if model is :error { 0.0 } else { parameters[0] }))
  before = predict(echoes, dense.columns_of(weights, @predictors, model), parameters)
  var changes = [0.0; 3]
  for place in 0..n {
    var raised = copy @predictors
    raised[predictor][place] += 1.0
    for other, value in predict(echoes, dense.columns_of(weights, raised, model), parameters) {
      change = (value - before[other]) / F64(n)
      changes[if other == place { 0 } else { 1 }] += change
      changes[2] += change
    }
  }

  changes
}

fn predict(echoes: Matrix, columns: Matrix, parameters: [F64]) -> List<F64> {
  pushes = List.filled_by(echoes.size, i => {
    sum_over(columns.size, k => columns[k][i] * parameters[2 + k])
  })

  dense.times(echoes, pushes)
}

test "the effects are what happens in the fitted model when a predictor is raised" {
  model = each(Model.error, Model.lag, Model.durbin)
  study = studies.numbered(each(0..7), each(Weighting.all), model)
  fit = study.fit(model)
  parameters = estimates_of(fit).map(estimate => estimate.value)
  covariance = study.plain(model).covariance(parameters)

  for predictor, effects in fit.effects {
    for kind, estimate in [effects.direct, effects.spillover, effects.total] {
      expect estimate.value.is_near(study.experiment(model, predictor, parameters)[kind], 1e-10)

      slopes = dense.gradient(parameters, near => study.experiment(model, predictor, near)[kind])
      spread = dense.times(covariance, slopes)
      variance = sum_over(slopes.size, k => slopes[k] * spread[k])
      expect estimate.standard_error.is_near(variance.sqrt(), 1e-4 * variance.sqrt())
    }
  }
}

fn Study.expect_effects(self, model: Model, fit: Fit) {
  if model is :error { expect_no_spillover(fit) }
  parameters = estimates_of(fit).map(estimate => estimate.value)
  expect fit.log_likelihood.is_near(@plain(model).log_likelihood(parameters), 1e-8)
  for kind, estimate in [fit.effects[1].direct, fit.effects[1].spillover, fit.effects[1].total] {
    expected = @experiment(model, 1, parameters)[kind]
    expect estimate.value.is_near(expected, 1e-8 * max(1.0, expected.abs()))
  }
}

test "the effects are right on any map that has a fit" (
  seed: u32,
  weighting: Weighting,
  model: Spatial,
) {
  study = studies.one_way(seed, weighting, model)
  fit = study.fit(model) catch problem {
    expect problem == :runaway_influence and study.is_best_at_edge(model)
    return
  }

  study.expect_effects(model, fit)
}

test "a two-way map gets the most likely influence in its whole range, and the right effects" (
  seed: u32,
  weighting: Weighting,
  model: Spatial,
) {
  study = studies.two_way(seed, weighting, model, each(-1.0, 0.5, 0.99, 1.2))
  fit = study.fit(model)
  study.expect_effects(model, fit)

  plain = study.plain(model)
  (low, high) = (dense.two_way_limit(plain.weights), 1.0 / dense.radius(plain.weights))
  expect low < strength_of(fit).value < high
  for step in 1..40 {
    expect fit.log_likelihood >= plain.profile(low + (high - low) * F64(step) / 40.0) - 1e-9
  }
}
