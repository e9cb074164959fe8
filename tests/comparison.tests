// What has to hold of a comparison on any map.
import moran { Comparison, Model, Neighbors, Weighting }
import random { Rng }
import ./helpers/maps
import ./helpers/studies { Study }

type Shape = two_way | one_way | without_loops

// Small whole numbers make for ties, redundant predictors and exact fits.
fn random_study(shape: Shape, weighting: Weighting, edit rng: Rng) -> Study {
  size = rng.between(4, 14)
  pairs = maps.random_pairs(size, 0.6 * rng.float(), edit rng)
  links = match shape {
    :two_way => maps.both_ways(pairs)
    :one_way => maps.both_ways(pairs).filter(_ => rng.chance(0.8))
    :without_loops => pairs
  }

  is_whole = rng.chance(0.5)
  var columns = List.filled_by(rng.between(1, 3), _ => {
    maps.noise(size, edit rng).map(x => if is_whole { x.round() } else { x })
  })

  values = columns.remove(0)
  Study { links, values, predictors: columns, weighting }
}

test "a comparison has what each model gives alone, and never chooses a refused one" (
  seed: u32,
  shape: Shape,
  weighting: Weighting,
) {
  var rng = random.new(seed)
  study = random_study(shape, weighting, edit rng)
  (neighbors, values, predictors) = (study.neighbors(), study.values, study.predictors)
  found = study.compare() catch problem {
    expect study.fit(:ordinary) fails same and same == problem
    expect moran.test_residuals(neighbors, values, predictors) fails same and same == problem
    return
  }

  expect found.residual_test == moran.test_residuals(neighbors, values, predictors)
  for candidate in found.candidates {
    model = candidate.model
    match candidate.outcome {
      :fitted(rating) => {
        expect rating.fit == study.fit(model)
        if found.chosen == model { expect found.chosen_fit() == rating.fit }
      }
      :refused(problem) => {
        expect study.fit(model) fails same and same == problem
        expect model != :ordinary and found.chosen != model
      }
    }
  }
}

fn is_no_less_likely(found: Comparison, outer: Model, inner: Model) -> Bool {
  :fitted(larger) = found.candidates[Int(outer)].outcome else return true
  :fitted(smaller) = found.candidates[Int(inner)].outcome else return true
  larger.fit.log_likelihood >= smaller.fit.log_likelihood - 1e-9
}

test "no model is less likely than one that it contains" (
  seed: u32,
  shape: Shape,
  weighting: Weighting,
) {
  var rng = random.new(seed)
  study = random_study(shape, weighting, edit rng)
  neighbors = study.neighbors()
  found = study.compare() catch _ { return }
  expect Model.all.all(model => is_no_less_likely(found, model, :ordinary))
  expect is_no_less_likely(found, :durbin, :lag)
  if weighting is :average and not study.links.any(link => neighbors.is_isolated(link.to)) {
    expect is_no_less_likely(found, :durbin, :error)
  }
}

test "an overflow in the ordinary model stops the test and the comparison" {
  var rng = random.new(1)
  values = maps.noise(9, edit rng).map(y => y * 1e200)
  predictor = maps.noise(9, edit rng).map(x => x * 1e-200)
  expect moran.test_residuals(maps.grid(3), values, [predictor]) fails :overflow
  expect moran.compare(maps.grid(3), values, [predictor]) fails :overflow
}

test "the isolated places' intercept is counted once, and no predictor can take its place" {
  var rng = random.new(1)
  neighbors = Neighbors.mutual(17, moran.grid_links(4, 4))
  (values, mark) = (maps.noise(17, edit rng), List.filled(16, 0.0) + [1.0])
  expect moran.compare(neighbors, values, [mark]) fails :redundant_predictor(0)

  found = moran.compare(neighbors, values, [])
  expect found.candidates[0].outcome is :fitted(rating) and rating.parameter_count == 3
}
