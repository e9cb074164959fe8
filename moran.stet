// Do neighbors look alike? Moran's statistic over any neighbor relation.
//
// Build `Neighbors` from links, and then call `overall` for the whole map's score, `local` for each
// place's label, `fit` for a regression with spillover, or `compare` to choose a model for it.

pub module

import random { Rng }
import ./src/comparison
import ./src/correction
import ./src/evidence
import ./src/fit
import ./src/grid
import ./src/local
import ./src/neighbors
import ./src/overall
import ./src/problem
import ./src/regression
import ./src/residual_test
import ./src/values { are_ordinary, vary_across }
import ./src/watch_list { first_stray }

pub type Problem = problem.Problem

pub type Link = neighbors.Link
pub type Weighting = neighbors.Weighting
pub type Neighbors = neighbors.Neighbors
pub type Contact = grid.Contact

// Links each cell of a grid to those that it touches. A cell's number is row * columns + column.
pub fn grid_links(rows: Size, columns: Size, contact: Contact = :sides) -> List<Link> {
  grid.links(rows, columns, contact)
}

pub type Overall = overall.Overall
pub type Reshuffles = overall.Reshuffles

// Scores the whole map by Moran's I, and tests the score against reshuffles of the values.
pub fn overall(
  relation: Neighbors,
  values: [F64],
  edit rng: Rng,
  reshuffles: Reshuffles = 9_999,
) -> Overall fails Problem {
  claim if succeeds { vary_across(values, relation.place_count()) }
  claim if vary_across(values, relation.place_count()) {
    succeeds or fails :no_links or fails :overflow
  }

  claim if succeeds { 0.0 < result.p_alike <= 1.0 and 0.0 < result.p_unlike <= 1.0 }

  overall.measure(relation, values, rng.next(), reshuffles)
}

pub type Local = local.Local
pub type LocalOptions = local.LocalOptions
pub type Place = local.Place
pub type Label = local.Label
pub type Evidence = evidence.Evidence
pub type Correction = correction.Correction
pub type Level = correction.Level

// Labels each place by comparing its neighbors with reshuffles of every value but its own. With a
// watch list, only the places on it are tested. Pick those before you look at the values.
pub fn local(
  relation: Neighbors,
  values: [F64],
  edit rng: Rng,
  options: LocalOptions = LocalOptions {},
  watch_list: [Int]? = none,
) -> Local fails Problem {
  spec are_good = values.size == relation.place_count() and values.all(x => x.is_finite())

  claim succeeds == (are_good and first_stray(watch_list, values.size) is none)
  claim if are_good and first_stray(watch_list, values.size) is some(stray) {
    fails :no_such_place(number) and number == stray
  }

  claim if succeeds { result.covers(relation) and result.is_earned(options) }
  claim if succeeds {
    result.is_about(relation, values) and result.follows_counts(options)
  }

  claim if succeeds { result.is_settled(options) }
  claim if succeeds { result.tests_just(watch_list, relation) }
  claim if succeeds { result.declares_only(watch_list) }
  claim if succeeds and watch_list is some([]) { result.cutoff == options.level }
  claim if succeeds and are_ordinary(values) { result.ranks_highs_above_lows(values) }
  claim never panics except [local.too_many_reshuffles]

  local.label_places(relation, values, edit rng, options, watch_list)
}

pub type Fit = fit.Fit
pub type Model = fit.Model
pub type Effects = fit.Effects
pub type Estimate = fit.Estimate

// Fits a regression, by default one in which neighbors influence one another. Each predictor is a
// list with a number for every place. An intercept is added for you.
pub fn fit(relation: Neighbors, values: [F64], predictors: [List<F64>], model: Model = :lag) -> Fit
    fails Problem {
  claim if succeeds { vary_across(values, relation.place_count()) }
  claim if succeeds {
    predictors.all(one => one.size == values.size and one.all(x => x.is_finite()))
  }

  claim if succeeds { result.is_whole(predictors.size, model) }
  claim if succeeds {
    (result.isolated_offset is not none)
      == any place in 0..relation.place_count() { relation.is_isolated(place) }
  }

  claim if succeeds and model is :ordinary | :error { result.has_no_spillover() }

  regression.fit(relation, values, predictors, model)
}

pub type ResidualTest = residual_test.ResidualTest

// Asks whether neighbors still look alike once the ordinary model has allowed for the predictors.
pub fn test_residuals(relation: Neighbors, values: [F64], predictors: [List<F64>]) -> ResidualTest
    fails Problem {
  claim succeeds == (fit(relation, values, predictors, :ordinary) succeeds)
  claim if fit(relation, values, predictors, :ordinary) fails problem {
    fails same and same == problem
  }

  residual_test.measure(relation, values, predictors)
}

pub type Comparison = comparison.Comparison
pub type Candidate = comparison.Candidate
pub type Outcome = comparison.Outcome
pub type Rating = comparison.Rating

// Tests the residuals, fits all four models, and chooses the one with the lowest BIC.
pub fn compare(relation: Neighbors, values: [F64], predictors: [List<F64>]) -> Comparison
    fails Problem {
  claim succeeds == (fit(relation, values, predictors, :ordinary) succeeds)
  claim if fit(relation, values, predictors, :ordinary) fails problem {
    fails same and same == problem
  }

  claim if succeeds { result.is_in_order() and result.is_well_chosen() }
  claim if succeeds {
    every candidate in result.candidates {
      match candidate.outcome {
        :fitted(rating) => fit(relation, values, predictors, candidate.model) succeeds
          and identical(rating.fit, fit(relation, values, predictors, candidate.model))
        :refused(problem) =>
          fit(relation, values, predictors, candidate.model) fails same and same == problem
      }
    }
  }

  comparison.compare(relation, values, predictors)
}
