// A model that's been fitted, and the estimates and effects that follow from it.
import ./design { Columns }
import ./feedback { Factors, Feedback }
import ./fit { Effects, Estimate, exactly_zero }
import ./jet { Jet }
import ./least_squares { Basis }
import ./neighbors { Neighbors }
import ./problem { Problem }
import ./units { in_units }

// All of this is in the scaled units.
pub data Solved {
  basis: Basis,
  // The influence or the carryover.
  strength: Estimate,
  // It's none if a change in a predictor stays where it's made.
  echo: Echo?,
  // Each one's slope says how it would change with the strength.
  coefficients: List<Jet>,
  residuals: List<F64>,
  noise: F64,
  log_likelihood: F64,
}

// Estimates a sum of some columns' coefficients, each times a factor that may depend on the
// strength. By the delta method, its error has two independent parts: the noise at a known
// strength, and the strength's own error.
fn Solved.estimate(self, terms: [(Size, Jet)]) -> Estimate {
  var sum = Jet(0), weights = List.filled(@coefficients.size, 0.0)
  for (column, factor) in terms {
    sum += factor * @coefficients[column]
    weights[column] = factor.value
  }

  from_noise = @noise * @basis.variance(weights).sqrt()
  Estimate {
    value: sum.value,
    standard_error: from_noise.hypot(sum.slope * @strength.standard_error),
  }
}

pub fn Solved.coefficient(self, column: Size) -> Estimate { @estimate([(column, Jet(1))]) }

// The mean diagonal entry and the mean row sum of the matrix G, which is W times the inverse of
// I - influence * W.
pub type Echo { at_home: Jet, everywhere: Jet }

pub fn Echo.new(neighbors: Neighbors, feedback: Feedback, factors: Factors) -> Echo {
  // G's trace is minus the slope of the log determinant. No estimate needs its curvature.
  log_determinant = factors.log_determinant()
  diagonal = Jet { value: -log_determinant.slope, slope: -log_determinant.curvature }

  row_sums = neighbors.rows.map(row => row.total / feedback.weight_unit)
  count = F64(row_sums.size)
  Echo { at_home: diagonal / count, everywhere: feedback.total_response(factors, row_sums) / count }
}

// A predictor's effects are the matrix coefficient * (I + influence * G) + neighbor_coefficient *
// G. This estimates a part of it, from the same parts of I and of G.
fn Solved.effect(self, columns: Columns, identity: F64, echo: Jet) -> Estimate {
  own = (columns.own, identity + Jet.variable(@strength.value) * echo)
  if columns.neighbors is some(column) {
    @estimate([own, (column, echo)])
  } else {
    @estimate([own])
  }
}

pub fn Solved.effects(self, columns: Columns, exponent: Int, weight_unit: F64) -> Effects
    fails Problem {
  claim if succeeds { result.are_whole(columns.neighbors is not none) }

  coefficient = in_units(@coefficient(columns.own), exponent)
  (direct, spillover, total) = if @echo is some(echo) {
    (
      in_units(@effect(columns, 1.0, echo.at_home), exponent),
      in_units(@effect(columns, 0.0, echo.everywhere - echo.at_home), exponent),
      in_units(@effect(columns, 1.0, echo.everywhere), exponent),
    )
  } else {
    (coefficient, exactly_zero, coefficient)
  }

  Effects {
    direct,
    spillover,
    total,
    coefficient,
    neighbor_coefficient: columns.neighbors.map(column => {
      in_units(@coefficient(column), exponent, weight_unit)
    }),
  }
}
