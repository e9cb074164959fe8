// A fit's estimates and their errors, against the plain version and against a known truth.
import moran { Estimate, Link, Model, Neighbors, Weighting }
import random
import ./helpers/dense
import ./helpers/field { fertilizer, field, harvest }
import ./helpers/fits { estimates_of, expect_no_spillover, with_error }
import ./helpers/maps { show }
import ./helpers/studies { grid_values }

test "the fit is a peak of the textbook's likelihood, whose curvature gives its errors" {
  model = each(Model.error, Model.lag, Model.durbin)
  study = studies.numbered(each(0..7), each(Weighting.all), model)
  (fit, plain) = (study.fit(model), study.plain(model))
  estimates = estimates_of(fit)
  parameters = estimates.map(estimate => estimate.value)

  expect fit.log_likelihood.is_near(plain.log_likelihood(parameters), 1e-9)
  expect dense.gradient(parameters, near => plain.log_likelihood(near)).all(x => x.abs() < 1e-4)
  for place, residual in plain.residuals(parameters) {
    expect fit.residuals[place].is_near(residual, 1e-10)
  }

  covariance = plain.covariance(parameters)
  for k, estimate in estimates {
    if k != 1 {
      expect (estimate.standard_error / covariance[k][k].sqrt()).is_near(1.0, 1e-4)
    }
  }
}

test "the harvest has an ordinary fit" {
  fit = moran.fit(field(), harvest, [fertilizer], :ordinary)
  expect with_error(fit.effects[0].coefficient) == "2.2429 0.3024"
  expect show([fit.intercept.value, fit.noise, fit.log_likelihood]) == "22.4838 2.3764 -36.5524"
}

test "the ordinary model is least squares, and has no spillover" (seed: u32, weighting: Weighting) {
  study = studies.one_way(seed, weighting, :ordinary)
  (fit, plain) = (study.fit(:ordinary), study.plain(:ordinary))
  (estimates, best) = (estimates_of(fit), plain.best_at(0.0))
  expect estimates.size == best.size and fit.noise.is_near(best[1], 1e-10)
  expect fit.log_likelihood.is_near(plain.profile(0.0), 1e-9)
  for place, residual in plain.residuals(best) {
    expect fit.residuals[place].is_near(residual, 1e-10)
  }

  (inverse, _) = dense.invert(plain.columns.map(column => dense.times(plain.columns, column)))
  for k, estimate in estimates[2..] {
    expect estimate.value.is_near(best[2 + k], 1e-10)
    expect estimate.standard_error.is_near(fit.noise * inverse[k][k].sqrt(), 1e-10)
  }

  expect_no_spillover(fit)
}

test "the truth is within two standard errors about 95 times in 100" {
  set_time_limit(120s)
  var rng = random.new(1), influence_covered = 0, coefficient_covered = 0
  influence = each(-0.5, 0.6)
  for _ in 0..200 {
    predictor = maps.noise(100, edit rng)
    fit = moran.fit(maps.grid(10), grid_values(10, influence, predictor, edit rng), [predictor])
    influence_covered += Int(
      fit.influence.value.is_near(influence, 2.0 * fit.influence.standard_error)
    )
    coefficient = fit.effects[0].coefficient
    coefficient_covered += Int(coefficient.value.is_near(2.0, 2.0 * coefficient.standard_error))
  }

  expect 181 <= influence_covered <= 198 and 181 <= coefficient_covered <= 198
}

test "the units of the values, the predictors and the weights don't matter" {
  var rng = random.new(1)
  predictor = maps.noise(25, edit rng)
  values = grid_values(5, 0.4, predictor, edit rng)
  links = moran.grid_links(5, 5)
  usual = moran.fit(Neighbors.mutual(25, links, :as_given), values, [predictor])

  unit = each(1e-200, 1e200)
  neighbors = Neighbors.mutual(25, links.map(link => Link { ..link, weight: unit }), :as_given)
  odd = moran.fit(neighbors, values.map(y => y * unit), [predictor.map(x => x * unit)])
  expect (odd.influence.value * unit).is_near(usual.influence.value, 1e-9)
  expect odd.effects[0].coefficient.value.is_near(usual.effects[0].coefficient.value, 1e-9)
  expect (odd.noise / unit).is_near(usual.noise, 1e-9)
}

test "an estimate that's too small for a float is 0, with a p-value of 1" {
  (values, predictor) = (harvest.map(y => y * 1e-200), fertilizer.map(x => x * 1e200))
  effects = moran.fit(field(), values, [predictor], each(Model.all)).effects[0]
  for estimate in [effects.coefficient, effects.direct, effects.spillover, effects.total] {
    expect estimate.value == 0.0 and estimate.p_value() == 1.0
  }

  (odd, usual) =
    (moran.fit(field(), values, [predictor]), moran.fit(field(), harvest, [fertilizer]))
  expect show([odd.influence.value, usual.influence.value]) == "0.4986 0.4986"
}

test "a model needs no predictors" {
  var rng = random.new(1)
  fit = moran.fit(maps.grid(20), grid_values(20, 0.6, List.filled(400, 0.0), edit rng), [])
  expect fit.effects.is_empty() and fit.influence.value.is_near(0.6, 0.15)
}

expect Estimate { value: -3.92, standard_error: 2.0 }.p_value().is_near(0.05, 1e-5)
expect Estimate { value: 0.0, standard_error: 0.0 }.p_value() == 1.0
