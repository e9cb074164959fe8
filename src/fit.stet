// The models that a caller can ask for, and what a regression returns.

// In the `ordinary` model, a place's value depends only on its own predictors. So it does in the
// spatial `error` model, but there neighbors share some of their noise. In the spatial `lag` model,
// it depends on its neighbors' values too, and in the spatial `durbin` model, on both their values
// and their predictors.
pub table Model | has_influence: Bool {
  ordinary      | false
  error         | false
  lag           | true
  durbin        | true
}

// Counts the noise, any influence or carryover, and each intercept and coefficient.
internal fn Model.parameter_count(self, predictor_count: Size, has_isolated_offset: Bool) -> Int {
  coefficients = predictor_count * if self is :durbin { 2 } else { 1 }
  1 + Int(self is not :ordinary) + 1 + Int(has_isolated_offset) + coefficients
}

pub data Estimate { value: F64, standard_error: F64 }

// What a model rules out.
pub const exactly_zero = Estimate { value: 0.0, standard_error: 0.0 }

// The two-sided chance of an estimate this far from 0 if the truth were 0, for a large map.
pub fn Estimate.p_value(self) -> F64 {
  if @value == 0.0 { 1.0 } else { ((@value / @standard_error).abs() / F64(2).sqrt()).erfc() }
}

// What raising one predictor by 1 at one place does, on average over the places (LeSage and Pace).
pub data Effects {
  // The change in that place's own value, including the echo from its neighbors.
  direct: Estimate,
  // The sum of the changes at all the other places.
  spillover: Estimate,
  total: Estimate,
  coefficient: Estimate,
  // Only the Durbin model has this.
  neighbor_coefficient: Estimate?,
}

pub data Fit {
  // How much a place follows its neighbors' values, which is usually called rho.
  influence: Estimate,
  // How much a place follows its neighbors' disturbances, which is usually called lambda. Only the
  // error model has this.
  carryover: Estimate?,
  intercept: Estimate,
  // What isolated places add to the intercept. It's none if there aren't any.
  isolated_offset: Estimate?,
  // One for each predictor, in order.
  effects: List<Effects>,
  residuals: List<F64>,
  // The standard deviation of the noise.
  noise: F64,
  log_likelihood: F64,
}

// Neighbors have no influence, and all of each predictor's effect is at its own place.
pub spec fn Fit.has_no_spillover(self) -> Bool {
  @influence.is_nothing() and @effects.all(one => {
    one.spillover.is_nothing()
      and identical(one.direct, one.coefficient)
      and identical(one.total, one.coefficient)
  })
}

spec fn Estimate.is_nothing(self) -> Bool {
  @value == 0.0 and @standard_error == 0.0 and @p_value() == 1.0
}

// Each predictor has its effects, and no estimate or standard error is infinite or NaN.
pub spec fn Fit.is_whole(self, predictor_count: Int, model: Model) -> Bool {
  @influence.is_finite()
    and (if @carryover is some(estimate) {
      model is :error and estimate.is_finite()
    } else {
      model is not :error
    })
    and @intercept.is_finite()
    and (if @isolated_offset is some(offset) { offset.is_finite() })
    and @effects.size == predictor_count
    and @effects.all(one => one.are_whole(model is :durbin))
}

internal spec fn Effects.are_whole(self, is_durbin: Bool) -> Bool {
  @direct.is_finite()
    and @spillover.is_finite()
    and @total.is_finite()
    and @coefficient.is_finite()
    and if @neighbor_coefficient is some(estimate) {
      is_durbin and estimate.is_finite()
    } else {
      not is_durbin
    }
}

internal spec fn Estimate.is_finite(self) -> Bool {
  @value.is_finite() and @standard_error.is_finite()
}
