// Comparing the models. The worked examples come first, and their numbers came with the
// requirements. The rest has to hold on any map.
import moran { Comparison, Model, Neighbors, Weighting }
import random { Rng }
import ./helpers/field { fertilizer, field, harvest }
import ./helpers/fits { summary, with_error }
import ./helpers/maps { floats, show }
import ./helpers/studies { Study }

// Each model's count of parameters and its BIC, or its refusal.
fn ratings(comparison: Comparison) -> Text {
  comparison.candidates
    .map(candidate => match candidate.outcome {
      :fitted(rating) => "{rating.parameter_count}: {rating.bic.to_fixed(2)}"
      :refused(:no_noise) => "exact"
      :refused(:runaway_influence) => "runaway"
      :refused(:redundant_predictor(_)) => "redundant"
      :refused(problem) => "{problem}"
    })
    .join(", ")
}

test "the error model is chosen for the harvest, though lag reports a spillover" {
  found = moran.compare(field(), harvest, [fertilizer])
  expect found.candidates.map(one => one.model) == [Model.ordinary, :error, :lag, :durbin]
  expect ratings(found) == "3: 81.42, 4: 71.74, 4: 73.15, 5: 71.87"
  expect found.chosen == :error
    and found.chosen_fit() is some(fit)
    and fit.effects[0].spillover.value == 0.0
  expect show([moran.fit(field(), harvest, [fertilizer]).effects[0].spillover.value]) == "1.7503"
}

test "lag may be chosen though the residuals pass their test" {
  values = floats([37, 37, 37, 39, 40, 29, 30, 32, 29, 28, 24, 26, 27, 32, 25, 25])
  found = moran.compare(field(), values, [fertilizer])
  expect ratings(found) == "3: 76.47, 4: 66.98, 4: 50.29, 5: 52.99" and found.chosen == :lag
  expect found.chosen_fit() is some(fit)
    and show([fit.effects[0].spillover.value, found.residual_test.p_value()]) == "2.3638 0.0715"
}

test "with no predictor, the error model wins a tie" {
  found = moran.compare(field(), harvest, [])
  expect ratings(found) == "2: 102.49, 3: 100.84, 3: 100.84, 3: 100.84" and found.chosen == :error
  expect found.chosen_fit()?.carryover is some(carryover) and show([carryover.value]) == "0.5606"
}

test "a one-way field with weights as given and two isolated places" {
  links = moran.grid_links(4, 4).filter(link => (link.from, link.to) != (0, 1))
  neighbors = Neighbors.directed(18, links, :as_given)
  found = moran.compare(neighbors, harvest + [40.0, 33.0], [fertilizer + [2.0, 1.0]])
  expect ratings(found) == "4: 93.79, 5: 87.69, 5: 95.81, 6: 97.00"
  expect summary(found.residual_test) == "0.4852 -0.0819 0.1894 0.0028"

  fit = found.chosen_fit() else panic("the error model is chosen")
  expect fit.carryover.map(with_error) == "0.2621 0.0448"
  expect fit.isolated_offset is some(offset)
    and show([fit.effects[0].coefficient.value, offset.value]) == "1.9042 9.7033"
}

test "the higher of two peaks is found along a row" {
  row = Neighbors.mutual(8, moran.grid_links(1, 8))
  (values, predictor) = (floats([33, 32, 40, 31, 32, 28, 39, 31]), floats([4, 4, 6, 2, 3, 3, 8, 6]))
  fit = moran.fit(row, values, [predictor], :error)
  expect fit.carryover is some(carryover)
    and show([carryover.value, fit.effects[0].coefficient.value, fit.log_likelihood])
      == "0.8131 2.7595 -17.7310"

  found = moran.compare(row, values, [predictor])
  expect found.chosen == :durbin and ratings(found).ends_with("5: 31.25")
}

fn classes() -> Neighbors { Neighbors.mutual(12, maps.classes(3, 4)) }

fn by_class(numbers: [Int]) -> List<F64> { List.filled_by(12, place => F64(numbers[place / 4])) }

test "a model with a redundant predictor is passed over" {
  values = floats([74, 62, 66, 65, 78, 69, 73, 72, 65, 66, 67, 68])
  found = moran.compare(classes(), values, [by_class([3, 10, 6])])
  expect ratings(found) == "3: 71.69, 4: 73.80, 4: 73.80, redundant" and found.chosen == :ordinary
}

test "none is chosen if a model is exact" {
  values = floats([61, 75, 68, 80, 70, 58, 79, 73, 66, 82, 64, 77])
  found = moran.compare(classes(), values, [by_class([1, 0, 0]), by_class([0, 1, 0])])
  expect found.candidates[0].outcome is :fitted(rating)
    and show([rating.fit.log_likelihood]) == "-41.1143"
  expect summary(found.residual_test) == "-0.3333 -0.3333 0.0000 1.0000"
  expect found.residual_test.deviation == 0.0 and found.residual_test.p_value() == 1.0
  expect ratings(found).ends_with(", exact, exact, redundant")
  expect found.chosen is none and found.chosen_fit() is none
}

test "none is chosen if a model runs away" {
  found = moran.compare(maps.loop_of([4, 1, 2, 4, 4, 4, 4]), floats([4, 0, -10, 1, -5, 4, -4]), [])
  expect found.candidates[1].outcome is :fitted(rating)
    and rating.fit.carryover is some(carryover)
    and show([carryover.value, rating.fit.log_likelihood]) == "-0.2167 -19.5555"
  expect ratings(found).ends_with(", runaway, runaway") and found.chosen is none
}

type Shape = two_way | one_way | without_loops

// Small whole numbers make for ties, redundant predictors and exact fits.
fn random_study(shape: Shape, weighting: Weighting, edit rng: Rng) -> Study {
  size = rng.between(4, 14)
  pairs = maps.random_pairs(size, 0.6 * rng.float(), edit rng)
  links = match shape {
    :two_way => maps.both_ways(pairs)
    :one_way => maps.both_ways(pairs).filter(_ => rng.chance(0.8))
    :without_loops => pairs
  }

  is_whole = rng.chance(0.5)
  var columns = List.filled_by(rng.between(1, 3), _ => {
    maps.noise(size, edit rng).map(x => if is_whole { x.round() } else { x })
  })

  values = columns.remove(0)
  Study { links, values, predictors: columns, weighting }
}

test "a comparison has what each model gives alone, and never chooses a refused one" (
  seed: u32,
  shape: Shape,
  weighting: Weighting,
) {
  var rng = random.new(seed)
  study = random_study(shape, weighting, edit rng)
  (neighbors, values, predictors) = (study.neighbors(), study.values, study.predictors)
  found = study.compare() catch problem {
    expect study.fit(:ordinary) fails same and same == problem
    expect moran.test_residuals(neighbors, values, predictors) fails same and same == problem
    return
  }

  expect found.residual_test == moran.test_residuals(neighbors, values, predictors)
  for candidate in found.candidates {
    model = candidate.model
    match candidate.outcome {
      :fitted(rating) => {
        expect rating.fit == study.fit(model)
        if found.chosen == model { expect found.chosen_fit() == rating.fit }
      }
      :refused(problem) => {
        expect study.fit(model) fails same and same == problem
        expect model != :ordinary and found.chosen != model
      }
    }
  }
}

fn is_no_less_likely(found: Comparison, outer: Model, inner: Model) -> Bool {
  :fitted(larger) = found.candidates[Int(outer)].outcome else return true
  :fitted(smaller) = found.candidates[Int(inner)].outcome else return true
  larger.fit.log_likelihood >= smaller.fit.log_likelihood - 1e-9
}

test "no model is less likely than one that it contains" (
  seed: u32,
  shape: Shape,
  weighting: Weighting,
) {
  var rng = random.new(seed)
  study = random_study(shape, weighting, edit rng)
  neighbors = study.neighbors()
  found = study.compare() catch _ { return }
  expect Model.all.all(model => is_no_less_likely(found, model, :ordinary))
  expect is_no_less_likely(found, :durbin, :lag)
  if weighting is :average and not study.links.any(link => neighbors.is_isolated(link.to)) {
    expect is_no_less_likely(found, :durbin, :error)
  }
}

test "an overflow in the ordinary model stops the test and the comparison" {
  var rng = random.new(1)
  values = maps.noise(9, edit rng).map(y => y * 1e200)
  predictor = maps.noise(9, edit rng).map(x => x * 1e-200)
  expect moran.test_residuals(maps.grid(3), values, [predictor]) fails :overflow
  expect moran.compare(maps.grid(3), values, [predictor]) fails :overflow
}

test "the isolated places' intercept is counted once, and no predictor can take its place" {
  var rng = random.new(1)
  neighbors = Neighbors.mutual(17, moran.grid_links(4, 4))
  (values, mark) = (maps.noise(17, edit rng), List.filled(16, 0.0) + [1.0])
  expect moran.compare(neighbors, values, [mark]) fails :redundant_predictor(0)

  found = moran.compare(neighbors, values, [])
  expect found.candidates[0].outcome is :fitted(rating) and rating.parameter_count == 3
}
