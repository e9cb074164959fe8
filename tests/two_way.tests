// On a two-way map, such as a few classes of pupils, the influence may go further below 0.
import moran { Link, Model, Neighbors, Weighting }
import random
import ./helpers/fits { strength_of }
import ./helpers/maps

const scores = [61.0, 75.0, 68.0, 80.0, 70.0, 58.0, 79.0, 73.0, 66.0, 82.0, 64.0, 77.0]
const hours: List<F64> = [2.0, 5.0, 4.0, 5.0, 4.0, 1.0, 6.0, 4.0, 3.0, 6.0, 2.0, 6.0]

fn three_classes(weighting: Weighting = :average) -> Neighbors {
  Neighbors.mutual(12, maps.classes(3, 4).filter(link => link.from < link.to), weighting)
}

test "three classes of four have a best fit where the echoes don't fade" {
  (weighting, influence) = each((Weighting.average, "-1.4352"), (Weighting.as_given, "-0.4784"))
  fit = moran.fit(three_classes(weighting), scores, [])
  expect fit.influence.value.to_fixed(4) == influence
  expect fit.intercept.value.to_fixed(2) == "173.10"
  expect fit.noise.to_fixed(4) == "4.4829"
  expect fit.log_likelihood.to_fixed(4) == "-38.2179"
  expect moran.fit(Neighbors.directed(12, maps.classes(3, 4), weighting), scores, []) == fit
}

test "the classes have effects under both models" {
  (model, expected) = each(
    (Model.durbin, "-2.4938 4.4286 0.0714 -18.6408"),
    (Model.lag, "-0.5057 3.9636 -1.4990 -24.9647"),
  )
  fit = moran.fit(three_classes(), scores, [hours], model)
  effects = fit.effects[0]
  found = [fit.influence.value, effects.direct.value, effects.spillover.value, fit.log_likelihood]
  expect found.map(number => number.to_fixed(4)).join(" ") == expected
}

test "one link that's missing or has another weight gives the classes the narrower range" {
  var links = maps.classes(3, 4)
  links[0] = Link { from: 0, to: 1, weight: each(0.0, 1.0 + F64.epsilon()) }
  expect moran.fit(Neighbors.directed(12, links), scores, []) fails :runaway_influence
}

test "classes with equal means are fitted exactly at the lower limit, and so are refused" {
  values = [1.0, 2.0, 3.0, 4.0, 4.0, 3.0, 2.0, 1.0, 0.0, 5.0, 2.0, 3.0]
  expect moran.fit(three_classes(), values, []) fails :no_noise
}

test "a grid with corners may have an influence below -1" {
  values = [9, 2, 8, 3, 1, 4, 2, 7, 8, 3, 9, 2, 2, 6, 1, 5].map(value => F64(value))
  fit = moran.fit(maps.grid(4, :sides_and_corners), values, [])
  expect fit.influence.value.to_fixed(4) == "-1.1968"
  expect fit.log_likelihood.to_fixed(4) == "-36.6937"
}

test "a study of a few classes of 30 is never refused" (
  seed: u32,
  weighting: Weighting,
  model: Model,
) {
  var rng = random.new(seed)
  count = each(3, 5)
  predictor = maps.noise(30 * count, edit rng)
  values = predictor.map(x => x + rng.normal())
  classes = Neighbors.mutual(30 * count, maps.classes(count, 30), weighting)
  fit = moran.fit(classes, values, [predictor], model)
  influence = strength_of(fit).value
  unit = if weighting is :average { 1.0 } else { 29.0 }
  expect -29.0 < influence * unit < 1.0
}

test "a two-way map gets the same fit however it's built" (
  seed: u32,
  weighting: Weighting,
  model: Model,
) {
  var rng = random.new(seed)
  pairs = maps.random_pairs(10, 0.4 + 0.6 * rng.float(), edit rng)
  var links = maps.both_ways(pairs) + [Link { from: 3, to: 4, weight: 0.0 }]
  rng.shuffle(edit links)
  (values, predictor) = (maps.noise(10, edit rng), maps.noise(10, edit rng))
  expect moran.fit(Neighbors.directed(10, links, weighting), values, [predictor], model)
    == moran.fit(Neighbors.mutual(10, pairs, weighting), values, [predictor], model)
}
