// Isolated places have an intercept of their own, and no predictor may stand in for it.
import moran { Estimate, Fit, Link, Model, Neighbors, Weighting }
import random { Rng }
import ./helpers/fits { strength_of }
import ./helpers/maps { floats, show }
import ./helpers/studies { grid_values }

const celsius = floats([10, 11, 13, 14, 15, 14, 12, 11, 13, 15, 16, 16, 13])
const width = floats([1, 1, 1, 1, 2, 2, 2, 2, 3, 3, 3, 3, 2])
const street_links = [0, 1, 2, 4, 5, 6, 8, 9, 10].map(from => Link { from, to: from + 1 })

// Three streets of four houses, and house 12, which stands alone.
fn streets(weighting: Weighting = :average) -> Neighbors {
  Neighbors.mutual(13, street_links, weighting)
}

fn plus(numbers: [F64], amount: F64) -> List<F64> { numbers.map(number => number + amount) }

test "an island doesn't change the influence, wherever the values have their zero" {
  var rng = random.new(1)
  predictor = maps.noise(36, edit rng)
  values = grid_values(6, 0.6, predictor, edit rng)
  mainland = moran.fit(maps.grid(6), values, [predictor])
  expect mainland.isolated_offset is none

  neighbors = Neighbors.mutual(37, moran.grid_links(6, 6))
  kelvins = (values + [2.0]).map(value => value + 273.15)
  fit = moran.fit(neighbors, kelvins, [predictor + [0.0]])
  expect fit.influence.value.is_near(mainland.influence.value, 0.01)
  expect fit.isolated_offset is not none

  mark = List.filled(36, 0.0) + [1.0]
  expect moran.fit(neighbors, kelvins, [predictor + [0.0], mark]) fails :redundant_predictor(1)
}

test "a lone house doesn't let Durbin tell a street's width from the neighbors'" {
  (values, widths) = (plus(celsius, each(0.0, 273.15)), plus(width, each(0.0, 10.0)))
  expect moran.fit(streets(), values, [widths], :durbin) fails :redundant_predictor(0)

  effects = moran.fit(streets(), values, [widths], :lag).effects[0]
  expect show([effects.direct.value, effects.spillover.value]) == "0.6532 0.5773"

  found = moran.compare(streets(), values, [widths])
  expect found.candidates[3].outcome is :refused(:redundant_predictor(0)) and found.chosen == :error
}

test "a predictor that only marks the lone house is refused" {
  (neighbors, values) = (streets(each(Weighting.all)), plus(celsius, each(0.0, 273.15)))
  mark = List.filled(12, 0.0) + [1.0]
  for model in Model.all {
    expect moran.fit(neighbors, values, [mark], model) fails :redundant_predictor(0)
  }

  expect moran.test_residuals(neighbors, values, [mark]) fails :redundant_predictor(0)
  expect moran.compare(neighbors, values, [mark]) fails :redundant_predictor(0)
}

test "so is one that differs from an earlier one only at the lone house" {
  (other, model) = (width[..12] + [7.0], each(Model.all))
  expect moran.fit(streets(), celsius, [width, other], model) fails :redundant_predictor(1)

  fit = moran.fit(streets(), celsius, [width], :ordinary)
  expect fit.isolated_offset is some(offset)
    and show([fit.effects[0].coefficient.value, offset.value]) == "1.5000 -0.3333"
}

test "without the lone house, Durbin names the first predictor that it can't use" {
  (neighbors, widths) = (Neighbors.mutual(12, street_links), copy width[..12])
  expect moran.fit(neighbors, celsius[..12], [widths, widths], :durbin) fails :redundant_predictor(
    0
  )
}

test "a predictor that varies along the streets has a Durbin fit" {
  predictor = plus(floats([5, 4, 4, 1, 0, 2, 2, 5, 3, 3, 0, 1, 2]), each(0.0, 10.0))
  fit = moran.fit(streets(), plus(celsius, each(0.0, 273.15)), [predictor], :durbin)
  expect show([fit.influence.value, fit.effects[0].direct.value, fit.effects[0].spillover.value])
    == "0.3796 -0.7507 -0.8118"
}

test "so does one that's the same along each street, if it differs between two lone houses" {
  neighbors = Neighbors.mutual(14, street_links)
  values = plus(celsius + [15.0], each(0.0, 273.15))
  fit = moran.fit(neighbors, values, [width + [4.0]], :durbin)
  expect show([fit.influence.value, fit.effects[0].direct.value, fit.effects[0].spillover.value])
    == "0.6465 1.0531 0.1795"
  expect moran.fit(neighbors, values, [width + [2.0]], :durbin) fails :redundant_predictor(0)
}

test "a river's source doesn't let Durbin tell a trend from the neighbors'" {
  river = Neighbors.directed(10, List.filled_by(9, to => Link { from: to + 1, to }))
  values = plus(floats([10, 12, 13, 13, 12, 13, 15, 17, 18, 18]), each(0.0, 273.15))
  trend = List.filled_by(10, place => F64(place))
  expect moran.fit(river, values, [trend], :durbin) fails :redundant_predictor(0)
  expect show([moran.fit(river, values, [trend], :lag).effects[0].spillover.value]) == "0.3180"
  expect moran.fit(river, values, [trend], :error).carryover is some(carryover)
    and show([carryover.value]) == "0.5712"
}

// Groups of four whose links stay in the group, and then a few places with no neighbors. On a
// one-way map, those may be followed.
fn groups_and_loners(group_count: Size, loner_count: Size, edit rng: Rng) -> Neighbors {
  size = 4 * group_count + loner_count
  links = maps.classes(group_count, 4)
    .filter(link => (link.from + 1) % 4 == link.to % 4 or rng.chance(0.3))
    .map(link => Link { ..link, weight: 0.1 + rng.float() })
  if rng.chance(0.5) {
    return Neighbors.mutual(size, links.map(link => Link { ..link, weight: 1.0 }))
  }

  followed = List.filled_by(loner_count, at => Link { from: at, to: size - 1 - at })
  Neighbors.directed(size, links + followed.filter(_ => rng.chance(0.3)))
}

// Which places share one number in a predictor.
type Sharing = nobody | each_group | all_groups

fn predictor_of(neighbors: Neighbors, sharing: Sharing, edit rng: Rng) -> List<F64> {
  levels = maps.noise(neighbors.place_count(), edit rng)
  do_loners_share = rng.chance(0.5)
  List.filled_by(levels.size, place => {
    if neighbors.is_isolated(place) {
      levels[if do_loners_share { levels.size - 1 } else { place }]
    } else {
      match sharing {
        :nobody => levels[place]
        :each_group => levels[place / 4]
        :all_groups => levels[0]
      }
    }
  })
}

test "with averaged weights, it doesn't matter where the values or a predictor have their zero" (
  seed: u32,
  model: Model,
) {
  var rng = random.new(seed)
  neighbors = groups_and_loners(rng.between(4, 6), rng.below(4), edit rng)
  values = maps.noise(neighbors.place_count(), edit rng)
  predictors = List.filled_by(rng.between(1, 2), _ => {
    predictor_of(neighbors, Sharing.all[rng.below(3)], edit rng)
  })

  moved_values = plus(values, 300.0 * rng.normal())
  moved_predictors = predictors.map(predictor => plus(predictor, 300.0 * rng.normal()))
  fit = moran.fit(neighbors, values, predictors, model) catch problem {
    expect moran.fit(neighbors, moved_values, moved_predictors, model) fails same
      and same == problem
    return
  }

  moved = findings(moran.fit(neighbors, moved_values, moved_predictors, model))
  for at, estimate in findings(fit) {
    expect moved[at].value.is_near(estimate.value, 1e-5 * estimate.standard_error)
    expect moved[at].standard_error.is_near(estimate.standard_error, 1e-5 * estimate.standard_error)
  }
}

fn findings(fit: Fit) -> List<Estimate> {
  [strength_of(fit)]
    + fit.effects.flat_map(effects => [effects.direct, effects.spillover, effects.total])
}
