// Tiny maps full of ties, with numbers of wildly different sizes.
import moran { Link, LocalOptions, Model, Neighbors, Problem, Weighting }
import random { Rng }

const magnitudes = [0.0, 1.0, 2.0, 0.1, 1e-9, 1e9, 5e-324, 1e300]

fn awkward_numbers(count: Size, edit rng: Rng) -> List<F64> {
  kinds = rng.between(2, magnitudes.size)
  List.filled_by(count, _ => magnitudes[rng.below(kinds)])
}

test "every call gives finite numbers or a refusal" (
  seed: u32,
  weighting: Weighting,
  model: Model,
) {
  var rng = random.new(seed)
  n = rng.between(0, 9)
  weights = awkward_numbers(n * n, edit rng)
  pairs = List.filled_by(n * n, at => Link { from: at / n, to: at % n, weight: weights[at] })
  links = pairs.filter(link => link.from != link.to and rng.chance(0.4))
  neighbors = Neighbors.directed(n, links, weighting)
  values = awkward_numbers(n, edit rng)

  local = moran.local(neighbors, values, edit rng, LocalOptions { enough_matches: 1 })
  expect local.places.size == n
  for place in local.places {
    if place.evidence is some(seen) { expect seen.score.is_finite() and 0.0 < seen.p_value <= 1.0 }
  }

  overall = moran.overall(neighbors, values, edit rng, 9) catch problem {
    expect problem == if values.all(x => x == values[0]) { Problem.no_variation } else { :no_links }
    return
  }

  expect overall.score.is_finite() and 0.0 < overall.p_value() <= 1.0

  fit = moran.fit(neighbors, values, [awkward_numbers(n, edit rng)], model) catch _ { return }
  expect fit.log_likelihood.is_finite() and 0.0 <= fit.effects[0].spillover.p_value() <= 1.0
}

test "a two-way map is never refused as runaway" (seed: u32, weighting: Weighting, model: Model) {
  var rng = random.new(seed)
  n = rng.between(5, 9)
  weights = awkward_numbers(n * n, edit rng)
  pairs = List.filled_by(n * n, at => Link { from: at / n, to: at % n, weight: weights[at] })
  neighbors = Neighbors.mutual(n, pairs.filter(link => link.from < link.to), weighting)
  (values, predictor) = (awkward_numbers(n, edit rng), awkward_numbers(n, edit rng))
  fit = moran.fit(neighbors, values, [predictor], model) catch problem {
    expect problem != :runaway_influence
    return
  }

  expect fit.log_likelihood.is_finite()
}

test "a comparison gives finite numbers or a refusal" (seed: u32, weighting: Weighting) {
  var rng = random.new(seed)
  n = rng.between(5, 9)
  weights = awkward_numbers(n * n, edit rng)
  pairs = List.filled_by(n * n, at => Link { from: at / n, to: at % n, weight: weights[at] })
  neighbors =
    Neighbors.directed(n, pairs.filter(link => link.from != link.to and rng.chance(0.4)), weighting)
  (values, predictor) = (awkward_numbers(n, edit rng), awkward_numbers(n, edit rng))
  found = moran.compare(neighbors, values, [predictor]) catch _ { return }

  tested = found.residual_test
  expect [tested.score, tested.expected, tested.deviation].all(number => number.is_finite())
  expect 0.0 <= tested.p_value() <= 1.0
  for candidate in found.candidates {
    if candidate.outcome is :fitted(rating) { expect rating.bic.is_finite() }
  }
}

test "a refusal says where the trouble is" {
  expect "{Problem.repeated_link(2, 5)}" == "place 2 is linked to place 5 more than once"
  expect "{Problem.bad_value(7)}" == "the value of place 7 isn't finite"
}

test "a local score that's too large for a float is infinite, and the label is still right" {
  var rng = random.new(1)
  values = List.filled_by(100, place => F64(Int(place < 2)))
  heavy = Neighbors.directed(100, [Link { from: 0, to: 1, weight: 1e308 }], :as_given)
  place = moran.local(heavy, values, edit rng).places[0]
  expect place.label == :hot_spot and place.evidence?.score == F64.infinity()
}
