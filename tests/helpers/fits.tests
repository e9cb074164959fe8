// Ways to read what a regression returns, whatever its model.
import moran { Estimate, Fit, ResidualTest }
import ./maps { show }

// The influence, or the error model's carryover.
pub fn strength_of(fit: Fit) -> Estimate { fit.carryover else fit.influence }

// The fit's estimates in the plain version's order. The noise has no standard error.
pub fn estimates_of(fit: Fit) -> List<Estimate> {
  var all: List<Estimate> = [
    strength_of(fit),
    Estimate { value: fit.noise, standard_error: 0.0 },
    fit.intercept,
  ]
  for effects in fit.effects {
    all.push(effects.coefficient)
    if effects.neighbor_coefficient is some(estimate) { all.push(estimate) }
  }

  if fit.isolated_offset is some(estimate) { all.push(estimate) }
  all
}

pub fn expect_no_spillover(fit: Fit) {
  for estimate in [fit.influence] + fit.effects.map(effects => effects.spillover) {
    expect estimate == Estimate { value: 0.0, standard_error: 0.0 } and estimate.p_value() == 1.0
  }

  expect fit.effects.all(one => one.direct == one.coefficient and one.total == one.coefficient)
}

pub fn with_error(estimate: Estimate) -> Text { show([estimate.value, estimate.standard_error]) }

pub fn summary(found: ResidualTest) -> Text {
  show([found.score, found.expected, found.deviation, found.p_value()])
}
