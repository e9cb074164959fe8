// Regression with spillover, by maximum likelihood. With W as the matrix of weights, the model is
//
//     values = influence * W values + intercept + X coefficients + W X neighbor_coefficients + noise
//
// or, for the error model, `values = intercept + X coefficients + disturbances`, where
//
//     disturbances = carryover * W disturbances + noise
//
// The work is done on scaled columns and weights, and each result is put back in the caller's
// units.
import math
import ./carryover
import ./disturbance { Disturbance }
import ./feedback { Factors, Feedback }
import ./influence { Misfit }
import ./jet { Jet }
import ./least_squares { Basis, Solution, length, minus_multiple }
import ./likelihood { Peak }
import ./neighbors { Neighbors }
import ./problem { Problem }
import ./values { are_all_equal, check, scale, vary_across }

// In the `ordinary` model, a place's value depends only on its own predictors. So it does in the
// spatial `error` model, but there neighbors share some of their noise. In the spatial `lag` model,
// it depends on its neighbors' values too, and in the spatial `durbin` model, on both their values
// and their predictors.
pub table Model | has_influence: Bool {
  ordinary      | false
  error         | false
  lag           | true
  durbin        | true
}

// Counts the noise, any influence or carryover, and each intercept and coefficient.
internal fn Model.parameter_count(self, predictor_count: Size, has_isolated_offset: Bool) -> Int {
  coefficients = predictor_count * if self is :durbin { 2 } else { 1 }
  1 + Int(self is not :ordinary) + 1 + Int(has_isolated_offset) + coefficients
}

pub data Estimate { value: F64, standard_error: F64 }

// What a model rules out.
const exactly_zero = Estimate { value: 0.0, standard_error: 0.0 }

// The two-sided chance of an estimate this far from 0 if the truth were 0, for a large map.
pub fn Estimate.p_value(self) -> F64 {
  if @value == 0.0 { 1.0 } else { ((@value / @standard_error).abs() / F64(2).sqrt()).erfc() }
}

// What raising one predictor by 1 at one place does, on average over the places (LeSage and Pace).
pub data Effects {
  // The change in that place's own value, including the echo from its neighbors.
  direct: Estimate,
  // The sum of the changes at all the other places.
  spillover: Estimate,
  total: Estimate,
  coefficient: Estimate,
  // Only the Durbin model has this.
  neighbor_coefficient: Estimate?,
}

pub data Fit {
  // How much a place follows its neighbors' values, which is usually called rho.
  influence: Estimate,
  // How much a place follows its neighbors' disturbances, which is usually called lambda. Only the
  // error model has this.
  carryover: Estimate?,
  intercept: Estimate,
  // What isolated places add to the intercept. It's none if there aren't any.
  isolated_offset: Estimate?,
  // One for each predictor, in order.
  effects: List<Effects>,
  residuals: List<F64>,
  // The standard deviation of the noise.
  noise: F64,
  log_likelihood: F64,
}

pub fn fit(neighbors: Neighbors, values: [F64], predictors: [List<F64>], model: Model) -> Fit
    fails Problem {
  claim if succeeds { vary_across(values, neighbors.place_count()) }
  claim if succeeds {
    predictors.all(one => one.size == values.size and one.all(x => x.is_finite()))
  }

  claim if succeeds { result.is_whole(predictors.size, model) }
  claim if succeeds {
    (result.isolated_offset is not none) == neighbors.has_isolated()
  }

  claim if succeeds and model is :ordinary | :error { result.has_no_spillover() }

  check_data(neighbors, values, predictors, model)
  weight_unit = neighbors.weight_unit()
  outcome = scale(values)

  // With isolated places, Durbin names the predictor that the other models do, if there is one.
  if model is :durbin and neighbors.has_isolated() {
    _ = Design(neighbors, weight_unit, predictors, :ordinary)
  }

  design = Design(neighbors, weight_unit, predictors, model)
  solved = match model {
    :ordinary => solve_ordinary(design.basis, outcome.items)
    :error => solve_error(design.basis, neighbors, weight_unit, outcome.items)
    :lag | :durbin => solve_lag(design.basis, neighbors, weight_unit, outcome.items)
  }

  strength = solved.strength.in_units(0, weight_unit)
  Fit {
    influence: if model.has_influence { strength } else { exactly_zero },
    carryover: if model is :error { strength } else { none },
    intercept: solved.coefficient(intercept_column).in_units(outcome.exponent),
    isolated_offset: design.isolated.map(column => {
      solved.coefficient(column).in_units(outcome.exponent)
    }),
    effects: design.predictors.map(columns => {
      solved.effects(columns, outcome.exponent - columns.exponent, weight_unit)
    }),
    residuals: solved.residuals.map(residual => unscale(residual, outcome.exponent)),
    noise: unscale(solved.noise, outcome.exponent),
    log_likelihood: solved.log_likelihood - F64(values.size) * F64(outcome.exponent) * F64(2).ln(),
  }
}

// The ordinary model's columns. This fails whenever that model does, even by an overflow.
pub fn ordinary_basis(neighbors: Neighbors, values: [F64], predictors: [List<F64>]) -> Basis
    fails Problem {
  claim succeeds == (fit(neighbors, values, predictors, :ordinary) succeeds)
  claim if fit(neighbors, values, predictors, :ordinary) fails problem {
    fails same and same == problem
  }

  _ = fit(neighbors, values, predictors, :ordinary)
  Design(neighbors, neighbors.weight_unit(), predictors, :ordinary).basis
}

fn check_data(neighbors: Neighbors, values: [F64], predictors: [List<F64>], model: Model)
    fails Problem {
  place_count = neighbors.place_count()
  check(values, place_count)
  for index, predictor in predictors {
    if predictor.size != place_count or not predictor.all(x => x.is_finite()) {
      fail :bad_predictor(index)
    }
  }

  // Each parameter takes a place.
  needed = model.parameter_count(predictors.size, neighbors.has_isolated())
  if place_count < needed { fail :too_few_places(needed) }
  if are_all_equal(values) { fail :no_variation }
}

// Multiplies a column by W.
fn lag(neighbors: Neighbors, weight_unit: F64, column: [F64]) -> List<F64> {
  neighbors.rows.map(row => row.total / weight_unit * row.mean_of(column))
}

// Adds a column's lag to the basis, or returns false if it's a mix of what's already there.
fn add_lag(edit basis: Basis, neighbors: Neighbors, weight_unit: F64, column: [F64]) -> Bool {
  gross = lag(neighbors, weight_unit, column.map(item => item.abs()))
  basis.add_sums(lag(neighbors, weight_unit, column), gross)
}

// The neighbors' values have to add something to the predictors, and leave something unexplained.
fn check_outcome(take basis: Basis, neighbors: Neighbors, weight_unit: F64, outcome: [F64])
    fails Problem {
  if not add_lag(edit basis, neighbors, weight_unit, outcome) { fail :redundant_neighbors }
  if not basis.add(outcome) { fail :no_noise }
}

const intercept_column = 0

// Where a predictor and its lag are among the columns, and how it was scaled.
data Columns { own: Size, neighbors: Size?, exponent: Int }

type Design { basis: Basis, predictors: List<Columns>, isolated: Size? }

fn Design.new(
  neighbors: Neighbors,
  weight_unit: F64,
  predictors: [List<F64>],
  model: Model,
) -> Design fails Problem {
  claim if succeeds {
    result.predictors.size == predictors.size
      and result.predictors.all(columns => (columns.neighbors is none) == (model is not :durbin))
  }

  claim if succeeds { (result.isolated is not none) == neighbors.has_isolated() }

  var basis = Basis(), found = List<Columns>()
  if not basis.add(List.filled(neighbors.place_count(), 1.0)) { panic("there are no places") }

  // To W, an isolated place looks like one whose neighbors are all 0. Without an intercept of its
  // own, a single island with an ordinary value would drag the influence toward 0. It goes before
  // the predictors, since one that stood in for it would have effects that depend on where zero is.
  var isolated: Size? = none
  if neighbors.has_isolated() {
    isolated = basis.size()
    marks = neighbors.rows.map(row => if row.members.is_empty() { 1.0 } else { 0.0 })
    if not basis.add(marks) { panic("no place has a neighbor") }
  }

  for index, predictor in predictors {
    scaled = scale(predictor)
    var columns = Columns { own: basis.size(), neighbors: none, exponent: scaled.exponent }
    if not basis.add(scaled.items) { fail :redundant_predictor(index) }
    if model is :durbin {
      columns.neighbors = basis.size()
      if not add_lag(edit basis, neighbors, weight_unit, scaled.items) {
        fail :redundant_predictor(index)
      }
    }

    found.push(columns)
  }

  Design { basis, predictors: found, isolated }
}

type Solved {
  basis: Basis,
  // The influence or the carryover.
  strength: Estimate,
  // It's none if a change in a predictor stays where it's made.
  echo: Echo?,
  // Each one's slope says how it would change with the strength.
  coefficients: List<Jet>,
  residuals: List<F64>,
  noise: F64,
  log_likelihood: F64,
}

fn solve_ordinary(take basis: Basis, outcome: [F64]) -> Solved fails Problem {
  Solution { coefficients, residuals } = take basis.solve(outcome)
  if length(residuals) <= basis.exact_length(outcome) { fail :no_noise }

  variance = math.dot(residuals, residuals) / F64(outcome.size)
  Solved {
    basis,
    strength: exactly_zero,
    echo: none,
    coefficients: coefficients.map(coefficient => Jet(coefficient)),
    residuals,
    noise: variance.sqrt(),
    log_likelihood: likelihood.of_noise(Jet(variance), outcome.size).value,
  }
}

// Starts from the ordinary fit, and shifts it by as much as the best carryover calls for.
fn solve_error(basis: Basis, neighbors: Neighbors, weight_unit: F64, outcome: [F64]) -> Solved
    fails Problem {
  ordinary = solve_ordinary(basis, outcome)
  feedback = Feedback(neighbors)
  disturbance = Disturbance(
    basis,
    outcome,
    feedback.is_endless(),
    column => lag(neighbors, weight_unit, column),
  )
  peak = carryover.maximize(
    feedback,
    disturbance,
    basis.exact_length(outcome),
    basis.input_rounding(outcome),
  )

  trial = disturbance.try_at(peak.strength)
  shifts = trial.shifts.map(shift => shift.value)
  changes = basis.coefficients_of(shifts)
  slopes = basis.coefficients_of(trial.shifts.map(shift => shift.slope))
  disturbances = minus_multiple(ordinary.residuals, 1.0, basis.mix_of_axes(shifts))
  variance = trial.squares / F64(outcome.size)
  Solved {
    basis: basis.under(trial.basis),
    strength: strength_at(peak),
    echo: none,
    coefficients: List.filled_by(basis.size(), k => {
      ordinary.coefficients[k] + Jet { value: changes[k], slope: slopes[k] }
    }),
    residuals: minus_multiple(
      disturbances,
      peak.strength,
      lag(neighbors, weight_unit, disturbances),
    ),
    noise: variance.value.sqrt(),
    log_likelihood: (
      peak.factors.log_determinant() + likelihood.of_noise(variance, outcome.size)
    ).value,
  }
}

// For any influence, the best coefficients are those of `outcome - influence * lagged`. That's
// linear in the influence, so two ordinary regressions cover them all.
fn solve_lag(take basis: Basis, neighbors: Neighbors, weight_unit: F64, outcome: [F64]) -> Solved
    fails Problem {
  check_outcome(basis, neighbors, weight_unit, outcome)
  own = basis.solve(outcome)
  next_door = basis.solve(lag(neighbors, weight_unit, outcome))
  growth = math.dot(next_door.residuals, next_door.residuals)
  least_at = math.dot(own.residuals, next_door.residuals) / growth
  closest = minus_multiple(own.residuals, least_at, next_door.residuals)

  misfit = Misfit { place_count: outcome.size, least: math.dot(closest, closest), least_at, growth }
  feedback = Feedback(neighbors)
  peak = influence.maximize(feedback, misfit, basis.input_rounding(outcome))
  strength = Jet.variable(peak.strength)
  Solved {
    strength: strength_at(peak),
    echo: Echo(neighbors, feedback, peak.factors),
    coefficients: List.filled_by(
      basis.size(),
      k => own.coefficients[k] - strength * next_door.coefficients[k],
    ),
    residuals: minus_multiple(own.residuals, peak.strength, next_door.residuals),
    noise: misfit.noise_variance(peak.strength).value.sqrt(),
    log_likelihood: peak.log_likelihood.value,
    basis,
  }
}

fn strength_at(peak: Peak) -> Estimate {
  Estimate { value: peak.strength, standard_error: (-1.0 / peak.log_likelihood.curvature).sqrt() }
}

// Estimates a sum of some columns' coefficients, each times a factor that may depend on the
// strength. By the delta method, its error has two independent parts: the noise at a known
// strength, and the strength's own error.
fn Solved.estimate(self, terms: [(Size, Jet)]) -> Estimate {
  var sum = Jet(0), weights = List.filled(@coefficients.size, 0.0)
  for (column, factor) in terms {
    sum += factor * @coefficients[column]
    weights[column] = factor.value
  }

  from_noise = @noise * @basis.variance(weights).sqrt()
  Estimate {
    value: sum.value,
    standard_error: from_noise.hypot(sum.slope * @strength.standard_error),
  }
}

fn Solved.coefficient(self, column: Size) -> Estimate { @estimate([(column, Jet(1))]) }

// The mean diagonal entry and the mean row sum of the matrix G, which is W times the inverse of
// I - influence * W.
data Echo { at_home: Jet, everywhere: Jet }

fn Echo.new(neighbors: Neighbors, feedback: Feedback, factors: Factors) -> Echo {
  // G's trace is minus the slope of the log determinant. No estimate needs its curvature.
  log_determinant = factors.log_determinant()
  diagonal = Jet { value: -log_determinant.slope, slope: -log_determinant.curvature }

  row_sums = neighbors.rows.map(row => row.total / feedback.weight_unit)
  count = F64(row_sums.size)
  Echo { at_home: diagonal / count, everywhere: feedback.total_response(factors, row_sums) / count }
}

// A predictor's effects are the matrix coefficient * (I + influence * G) + neighbor_coefficient *
// G. This estimates a part of it, from the same parts of I and of G.
fn Solved.effect(self, columns: Columns, identity: F64, echo: Jet) -> Estimate {
  own = (columns.own, identity + Jet.variable(@strength.value) * echo)
  if columns.neighbors is some(column) {
    @estimate([own, (column, echo)])
  } else {
    @estimate([own])
  }
}

fn Solved.effects(self, columns: Columns, exponent: Int, weight_unit: F64) -> Effects
    fails Problem {
  claim if succeeds { result.are_whole(columns.neighbors is not none) }

  coefficient = @coefficient(columns.own).in_units(exponent)
  (direct, spillover, total) = if @echo is some(echo) {
    (
      @effect(columns, 1.0, echo.at_home).in_units(exponent),
      @effect(columns, 0.0, echo.everywhere - echo.at_home).in_units(exponent),
      @effect(columns, 1.0, echo.everywhere).in_units(exponent),
    )
  } else {
    (coefficient, exactly_zero, coefficient)
  }

  Effects {
    direct,
    spillover,
    total,
    coefficient,
    neighbor_coefficient: columns.neighbors.map(column => {
      @coefficient(column).in_units(exponent, weight_unit)
    }),
  }
}

// Multiplies by 2 to the power of `exponent`, and divides by `divisor`.
fn Estimate.in_units(self, exponent: Int, divisor: F64 = 1.0) -> Estimate fails Problem {
  claim if succeeds { result.is_finite() }

  (fraction, divisor_exponent) = divisor.frexp()
  Estimate {
    value: unscale(@value / fraction, exponent - divisor_exponent),
    standard_error: unscale(@standard_error / fraction, exponent - divisor_exponent),
  }
}

fn unscale(number: F64, exponent: Int) -> F64 fails Problem {
  unscaled = number.ldexp(exponent)
  if not unscaled.is_finite() { fail :overflow }
  unscaled
}

// Neighbors have no influence, and all of each predictor's effect is at its own place.
pub spec fn Fit.has_no_spillover(self) -> Bool {
  @influence.is_nothing() and @effects.all(one => {
    one.spillover.is_nothing()
      and identical(one.direct, one.coefficient)
      and identical(one.total, one.coefficient)
  })
}

spec fn Estimate.is_nothing(self) -> Bool {
  @value == 0.0 and @standard_error == 0.0 and @p_value() == 1.0
}

// Each predictor has its effects, and no estimate or standard error is infinite or NaN.
pub spec fn Fit.is_whole(self, predictor_count: Int, model: Model) -> Bool {
  @influence.is_finite()
    and (if @carryover is some(estimate) {
      model is :error and estimate.is_finite()
    } else {
      model is not :error
    })
    and @intercept.is_finite()
    and (if @isolated_offset is some(offset) { offset.is_finite() })
    and @effects.size == predictor_count
    and @effects.all(one => one.are_whole(model is :durbin))
}

spec fn Effects.are_whole(self, is_durbin: Bool) -> Bool {
  @direct.is_finite()
    and @spillover.is_finite()
    and @total.is_finite()
    and @coefficient.is_finite()
    and if @neighbor_coefficient is some(estimate) {
      is_durbin and estimate.is_finite()
    } else {
      not is_durbin
    }
}

spec fn Estimate.is_finite(self) -> Bool { @value.is_finite() and @standard_error.is_finite() }
