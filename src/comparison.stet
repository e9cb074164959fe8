// Fits every model, and chooses among them by the Bayesian information criterion (Schwarz).
import ./neighbors { Neighbors }
import ./problem { Problem }
import ./regression { Fit, Model }
import ./residual_test { ResidualTest }

// A BIC that's within this of the lowest ties with it.
const tie = 0.000_001

pub data Rating {
  fit: Fit,
  // Each intercept and coefficient that's estimated, the noise, and any influence or carryover.
  parameter_count: Int,
  // Lower is better.
  bic: F64,
}

pub type Outcome = fitted(Rating) | refused(Problem)

pub data Candidate { model: Model, outcome: Outcome }

pub data Comparison {
  residual_test: ResidualTest,
  // The ordinary, error, lag and Durbin models, in that order.
  candidates: List<Candidate>,
  // It's none if a model was refused as exact or as runaway, since that one might be the best.
  chosen: Model?,
}

// The chosen model's fit.
pub fn Comparison.chosen_fit(self) -> Fit? {
  model = try @chosen
  candidate = try @candidates.first_where(one => one.model == model)
  if candidate.outcome is :fitted(rating) { rating.fit } else { none }
}

pub fn compare(neighbors: Neighbors, values: [F64], predictors: [List<F64>]) -> Comparison
    fails Problem {
  tested = residual_test.measure(neighbors, values, predictors)
  candidates = Model.all.map(model => Candidate {
    model,
    outcome: outcome_of(neighbors, values, predictors, model),
  })

  Comparison {
    residual_test: tested,
    chosen: choose(candidates).map(at => candidates[at].model),
    candidates,
  }
}

fn outcome_of(
  neighbors: Neighbors,
  values: [F64],
  predictors: [List<F64>],
  model: Model,
) -> Outcome {
  fit = regression.fit(neighbors, values, predictors, model) catch problem {
    return :refused(problem)
  }

  parameter_count = model.parameter_count(predictors.size, fit.isolated_offset is not none)
  bic = F64(parameter_count) * F64(values.size).ln() - 2.0 * fit.log_likelihood
  :fitted(Rating { fit, parameter_count, bic })
}

// The position of the first candidate that ties with the lowest BIC.
fn choose(candidates: [Candidate]) -> Size? {
  if candidates.any(one => one.outcome is :refused(:no_noise | :runaway_influence)) { return none }

  candidates.find_where(one => {
    one.outcome is :fitted(own)
      and not candidates.any(other => other.outcome is :fitted(rival) and own.bic > rival.bic + tie)
  })
}
