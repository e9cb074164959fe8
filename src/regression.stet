// Regression with spillover, by maximum likelihood. With W as the matrix of weights, the model is
//
//     values = influence * W values + intercept + X coefficients + W X neighbor_coefficients + noise
//
// or, for the error model, `values = intercept + X coefficients + disturbances`, where
//
//     disturbances = carryover * W disturbances + noise
//
// The work is done on scaled columns and weights, and each result is put back in the caller's
// units.
import ./design { Design, check_data, intercept_column }
import ./fit { Fit, Model, exactly_zero }
import ./least_squares { Basis }
import ./neighbors { Neighbors }
import ./problem { Problem }
import ./solvers { solve_error, solve_lag, solve_ordinary }
import ./units { in_units, unscale }
import ./values { scale, vary_across }

pub fn fit(neighbors: Neighbors, values: [F64], predictors: [List<F64>], model: Model) -> Fit
    fails Problem {
  claim if succeeds { vary_across(values, neighbors.place_count()) }
  claim if succeeds {
    predictors.all(one => one.size == values.size and one.all(x => x.is_finite()))
  }

  claim if succeeds { result.is_whole(predictors.size, model) }
  claim if succeeds {
    (result.isolated_offset is not none) == neighbors.has_isolated()
  }

  claim if succeeds and model is :ordinary | :error { result.has_no_spillover() }

  check_data(neighbors, values, predictors, model)
  weight_unit = neighbors.weight_unit()
  outcome = scale(values)
  design = Design(neighbors, weight_unit, predictors, model)
  solved = match model {
    :ordinary => solve_ordinary(design.basis, outcome.items)
    :error => solve_error(design.basis, neighbors, weight_unit, outcome.items)
    :lag | :durbin => solve_lag(design.basis, neighbors, weight_unit, outcome.items)
  }

  strength = in_units(solved.strength, 0, weight_unit)
  Fit {
    influence: if model.has_influence { strength } else { exactly_zero },
    carryover: if model is :error { strength } else { none },
    intercept: in_units(solved.coefficient(intercept_column), outcome.exponent),
    isolated_offset: design.isolated.map(column => {
      in_units(solved.coefficient(column), outcome.exponent)
    }),
    effects: design.predictors.map(columns => {
      solved.effects(columns, outcome.exponent - columns.exponent, weight_unit)
    }),
    residuals: solved.residuals.map(residual => unscale(residual, outcome.exponent)),
    noise: unscale(solved.noise, outcome.exponent),
    log_likelihood: solved.log_likelihood - F64(values.size) * F64(outcome.exponent) * F64(2).ln(),
  }
}

// The ordinary model's columns. This fails whenever that model does, even by an overflow.
pub fn ordinary_basis(neighbors: Neighbors, values: [F64], predictors: [List<F64>]) -> Basis
    fails Problem {
  claim succeeds == (fit(neighbors, values, predictors, :ordinary) succeeds)
  claim if fit(neighbors, values, predictors, :ordinary) fails problem {
    fails same and same == problem
  }

  _ = fit(neighbors, values, predictors, :ordinary)
  Design(neighbors, neighbors.weight_unit(), predictors, :ordinary).basis
}
