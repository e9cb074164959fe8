// Fits each model to scaled columns and weights. Durbin is the lag model with more columns.
import math
import ./carryover
import ./design { add_lag, lag }
import ./disturbance { Disturbance }
import ./feedback { Feedback }
import ./fit { Estimate, exactly_zero }
import ./influence { Misfit }
import ./jet { Jet }
import ./least_squares { Basis, Solution, length, minus_multiple }
import ./likelihood { Peak }
import ./neighbors { Neighbors }
import ./problem { Problem }
import ./solved { Echo, Solved }

pub fn solve_ordinary(take basis: Basis, outcome: [F64]) -> Solved fails Problem {
  Solution { coefficients, residuals } = take basis.solve(outcome)
  if length(residuals) <= basis.exact_length(outcome) { fail :no_noise }

  variance = math.dot(residuals, residuals) / F64(outcome.size)
  Solved {
    basis,
    strength: exactly_zero,
    echo: none,
    coefficients: coefficients.map(coefficient => Jet(coefficient)),
    residuals,
    noise: variance.sqrt(),
    log_likelihood: likelihood.of_noise(Jet(variance), outcome.size).value,
  }
}

// Starts from the ordinary fit, and shifts it by as much as the best carryover calls for.
pub fn solve_error(basis: Basis, neighbors: Neighbors, weight_unit: F64, outcome: [F64]) -> Solved
    fails Problem {
  ordinary = solve_ordinary(basis, outcome)
  feedback = Feedback(neighbors)
  disturbance = Disturbance(
    basis,
    outcome,
    feedback.is_endless(),
    column => lag(neighbors, weight_unit, column),
  )
  peak = carryover.maximize(
    feedback,
    disturbance,
    basis.exact_length(outcome),
    basis.input_rounding(outcome),
  )

  trial = disturbance.try_at(peak.strength)
  shifts = trial.shifts.map(shift => shift.value)
  changes = basis.coefficients_of(shifts)
  slopes = basis.coefficients_of(trial.shifts.map(shift => shift.slope))
  disturbances = minus_multiple(ordinary.residuals, 1.0, basis.mix_of_axes(shifts))
  variance = trial.squares / F64(outcome.size)
  Solved {
    basis: basis.under(trial.basis),
    strength: strength_at(peak),
    echo: none,
    coefficients: List.filled_by(basis.size(), k => {
      ordinary.coefficients[k] + Jet { value: changes[k], slope: slopes[k] }
    }),
    residuals: minus_multiple(
      disturbances,
      peak.strength,
      lag(neighbors, weight_unit, disturbances),
    ),
    noise: variance.value.sqrt(),
    log_likelihood: (
      peak.factors.log_determinant() + likelihood.of_noise(variance, outcome.size)
    ).value,
  }
}

// For any influence, the best coefficients are those of `outcome - influence * lagged`. That's
// linear in the influence, so two ordinary regressions cover them all.
pub fn solve_lag(
  take basis: Basis,
  neighbors: Neighbors,
  weight_unit: F64,
  outcome: [F64],
) -> Solved fails Problem {
  check_outcome(basis, neighbors, weight_unit, outcome)
  own = basis.solve(outcome)
  next_door = basis.solve(lag(neighbors, weight_unit, outcome))
  growth = math.dot(next_door.residuals, next_door.residuals)
  least_at = math.dot(own.residuals, next_door.residuals) / growth
  closest = minus_multiple(own.residuals, least_at, next_door.residuals)

  misfit = Misfit { place_count: outcome.size, least: math.dot(closest, closest), least_at, growth }
  feedback = Feedback(neighbors)
  peak = influence.maximize(feedback, misfit, basis.input_rounding(outcome))
  strength = Jet.variable(peak.strength)
  Solved {
    strength: strength_at(peak),
    echo: Echo(neighbors, feedback, peak.factors),
    coefficients: List.filled_by(
      basis.size(),
      k => own.coefficients[k] - strength * next_door.coefficients[k],
    ),
    residuals: minus_multiple(own.residuals, peak.strength, next_door.residuals),
    noise: misfit.noise_variance(peak.strength).value.sqrt(),
    log_likelihood: peak.log_likelihood.value,
    basis,
  }
}

// The neighbors' values have to add something to the predictors, and leave something unexplained.
fn check_outcome(take basis: Basis, neighbors: Neighbors, weight_unit: F64, outcome: [F64])
    fails Problem {
  if not add_lag(edit basis, neighbors, weight_unit, outcome) { fail :redundant_neighbors }
  if not basis.add(outcome) { fail :no_noise }
}

fn strength_at(peak: Peak) -> Estimate {
  Estimate { value: peak.strength, standard_error: (-1.0 / peak.log_likelihood.curvature).sqrt() }
}
