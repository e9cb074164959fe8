// Fits every model, and chooses among them by the Bayesian information criterion (Schwarz).
import ./fit { Fit, Model }
import ./neighbors { Neighbors }
import ./problem { Problem }
import ./regression
import ./residual_test { ResidualTest }

// A BIC that's within this of the lowest ties with it.
const tie = 0.000_001

pub data Rating {
  fit: Fit,
  // Each intercept and coefficient that's estimated, the noise, and any influence or carryover.
  parameter_count: Int,
  // Lower is better.
  bic: F64,
}

pub type Outcome = fitted(Rating) | refused(Problem)

pub data Candidate { model: Model, outcome: Outcome }

pub data Comparison {
  residual_test: ResidualTest,
  // The ordinary, error, lag and Durbin models, in that order.
  candidates: List<Candidate>,
  // It's none if a model was refused as exact or as runaway, since that one might be the best.
  chosen: Model?,
}

// The chosen model's fit.
pub fn Comparison.chosen_fit(self) -> Fit? {
  model = try @chosen
  candidate = try @candidates.first_where(one => one.model == model)
  if candidate.outcome is :fitted(rating) { rating.fit } else { none }
}

pub fn compare(neighbors: Neighbors, values: [F64], predictors: [List<F64>]) -> Comparison
    fails Problem {
  claim succeeds == (regression.fit(neighbors, values, predictors, :ordinary) succeeds)
  claim if regression.fit(neighbors, values, predictors, :ordinary) fails problem {
    fails same and same == problem
  }

  claim if succeeds { result.is_in_order() and result.is_well_chosen() }
  claim if succeeds {
    every candidate in result.candidates {
      match candidate.outcome {
        :fitted(rating) => regression.fit(neighbors, values, predictors, candidate.model) succeeds
          and identical(rating.fit, regression.fit(neighbors, values, predictors, candidate.model))
        :refused(problem) => regression.fit(
          neighbors, values, predictors, candidate.model,
        ) fails same and same == problem
      }
    }
  }

  tested = residual_test.measure(neighbors, values, predictors)
  candidates = Model.all.map(model => Candidate {
    model,
    outcome: outcome_of(neighbors, values, predictors, model),
  })

  with_choice(tested, candidates)
}

// This is apart from `compare` so that its proof doesn't have to look into the fits.
fn with_choice(tested: ResidualTest, take candidates: List<Candidate>) -> Comparison {
  claim identical(result.candidates, candidates)
  claim if result.is_in_order() { result.is_well_chosen() }

  Comparison {
    residual_test: tested,
    chosen: choose(candidates).map(at => candidates[at].model),
    candidates,
  }
}

fn outcome_of(
  neighbors: Neighbors,
  values: [F64],
  predictors: [List<F64>],
  model: Model,
) -> Outcome {
  fit = regression.fit(neighbors, values, predictors, model) catch problem {
    return :refused(problem)
  }

  parameter_count = model.parameter_count(predictors.size, fit.isolated_offset is not none)
  bic = F64(parameter_count) * F64(values.size).ln() - 2.0 * fit.log_likelihood
  :fitted(Rating { fit, parameter_count, bic })
}

// The position of the first candidate that ties with the lowest BIC.
fn choose(candidates: [Candidate]) -> Size? {
  if candidates.any(one => one.outcome is :refused(:no_noise | :runaway_influence)) { return none }

  candidates.find_where(one => {
    one.outcome is :fitted(own)
      and not candidates.any(other => other.outcome is :fitted(rival) and own.bic > rival.bic + tie)
  })
}

pub spec fn Comparison.is_in_order(self) -> Bool {
  @candidates.size == 4
    and @candidates[0].model is :ordinary
    and @candidates[1].model is :error
    and @candidates[2].model is :lag
    and @candidates[3].model is :durbin
}

// A model is chosen only if it has a fit, and is the first that no other clearly beats. None is if
// any is exact or runaway.
pub spec fn Comparison.is_well_chosen(self) -> Bool {
  if @candidates.any(
    one => one.outcome is :refused(:no_noise) or one.outcome is :refused(:runaway_influence)
  ) {
    @chosen is none
  } else {
    every at in 0..@candidates.size {
      (@chosen == @candidates[at].model)
        == (@is_unbeaten(at) and every earlier in 0..at { not @is_unbeaten(earlier) })
    }
  }
}

spec fn Comparison.is_unbeaten(self, at: Int) -> Bool {
  @candidates.get(at)?.outcome is some(:fitted(own)) and every other in @candidates {
    if other.outcome is :fitted(rival) { not (own.bic > rival.bic + 0.000_001) }
  }
}
