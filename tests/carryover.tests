// The error model's likelihood can have several peaks, or none, on any kind of map.
import moran { Link, Neighbors, Weighting }
import random
import ./helpers/dense { Plain }
import ./helpers/field { fertilizer, field, harvest }
import ./helpers/fits { with_error }
import ./helpers/maps { Sample, show }
import ./helpers/studies

test "the harvest's neighbors share their noise" {
  fit = moran.fit(field(), harvest, [fertilizer], :error)
  expect fit.carryover.map(with_error) == "0.8522 0.1198"
  expect with_error(fit.effects[0].coefficient) == "1.8609 0.1724"
  expect show([fit.intercept.value, fit.noise, fit.residuals[0], fit.log_likelihood])
    == "23.3382 1.3484 0.4963 -30.3231"
}

// A second peak is likeliest with few places to spare.
test "on a small two-way map, the highest peak is returned" (seed: u32, weighting: Weighting) {
  var rng = random.new(seed)
  size = rng.between(6, 9)
  extra =
    maps.random_pairs(size, 0.5 * rng.float(), edit rng).filter(link => link.to > link.from + 1)
  Sample { neighbors, weights } =
    maps.sample_of(size, moran.grid_links(1, size) + maps.both_ways(extra), weighting)
  predictors = List.filled_by(rng.between(1, size - 4), _ => maps.noise(size, edit rng))
  values = maps.noise(size, edit rng)
  plain = Plain(weights, values, predictors, :error)

  fit = moran.fit(neighbors, values, predictors, :error)
  carryover = fit.carryover?.value else panic("the error model has one")
  (low, high) = (dense.two_way_limit(weights), 1.0 / dense.radius(weights))
  expect low < carryover < high and fit.log_likelihood.is_near(plain.profile(carryover), 1e-6)
  for step in 0..60 {
    share = 1.0 - 0.88.powi(step)
    expect max(plain.profile(share * low), plain.profile(share * high)) <= fit.log_likelihood + 1e-9
  }
}

test "a narrow peak beside the limit is found" {
  // The predictor is nearly level in each class. Only a carryover within about `blur` of 1 wipes
  // out enough of those levels for the rest of it to explain the values.
  var rng = random.new(each(0..5))
  blur = each(1e-3, 1e-5, 1e-7)
  within = [0; 4].flat_map(_ => maps.deviations(maps.noise(20, edit rng)))
  predictor = List.filled_by(80, place => F64(place / 20) + blur * within[place])
  values = within.map(value => value + 0.01 * rng.normal())
  fit = moran.fit(Neighbors.mutual(80, maps.classes(4, 20)), values, [predictor], :error)
  expect fit.carryover is some(carryover) and 0.0 < 1.0 - carryover.value < blur
  expect fit.noise < 0.02
}

test "a fit that becomes exact at either limit is refused, but not one that nearly does" (
  seed: u32,
  weighting: Weighting,
) {
  var rng = random.new(seed)

  // With two classes, the intercept and the predictor would fit any values at the lower limit.
  (count, size) = (rng.between(3, 5), rng.between(3, 12))
  is_upper = each(true, false)
  pattern = List.filled(count, size).flat_map(_ => {
    if is_upper {
      List.filled(size, rng.normal())
    } else {
      maps.deviations(maps.noise(size, edit rng))
    }
  })

  classes = Neighbors.mutual(count * size, maps.classes(count, size), weighting)
  predictor = maps.noise(count * size, edit rng)
  offset = each(0.0, 1e4)
  values = List.filled_by(count * size, at => offset + 2.0 * predictor[at] + pattern[at])
  expect moran.fit(classes, values, [predictor], :error) fails :no_noise

  blurred = values.map(value => value + 1e-4 * rng.normal())
  expect moran.fit(classes, blurred, [predictor], :error) succeeds
}

test "one class of any size is fitted exactly at the lower limit" {
  var rng = random.new(1)
  size = each(3, 10, 100)
  class = Neighbors.mutual(size, maps.classes(1, size))
  expect moran.fit(class, maps.noise(size, edit rng), [], :error) fails :no_noise
}

test "a fit that would only be exact beyond the limit is accepted" {
  // On this ring, the neighbors of this wave have 0.95 times its own values.
  ring = Neighbors.mutual(20, maps.ring(20))
  wave = List.filled_by(20, place => (F64(place) * 18.0).to_radians().sin())
  expect moran.fit(ring, wave, [], :error).carryover is some(found) and 0.9 < found.value < 1.0
}

test "a fit is exact if it gets there as a coefficient grows without bound" {
  // One pair follows another. The predictor marks the first pair, and the values the second.
  links = maps.classes(3, 2) + [Link { from: 0, to: 2 }, Link { from: 1, to: 3 }]
  pairs = Neighbors.directed(6, links, :as_given)
  marks = [0, 1].map(pair => List.filled_by(6, place => F64(Int(place / 2 == pair))))
  expect moran.fit(pairs, marks[1], [marks[0]], :error) fails :no_noise
}

test "down a river, the carryover may be far from 0" {
  var rng = random.new(1), values = maps.noise(200, edit rng)
  truth = each(-3_000.0, 30.0)
  for place in 0..100 { values[place] += truth * values[place + 100] }
  river = Neighbors.directed(200, List.filled_by(100, from => Link { from, to: from + 100 }))
  expect moran.fit(river, values, [], :error).carryover is some(found)
    and found.value.is_near(truth, 0.4)
}

test "a carryover is refused if it's most likely at the edge" {
  study = studies.one_way(4, :as_given, :error)
  expect study.is_best_at_edge(:error)
  expect study.fit(:error) fails :runaway_influence
}

test "without loops, a likelihood that levels off or is level all the way is refused as runaway" {
  followers = Neighbors.directed(5, List.filled_by(4, at => Link { from: at + 1, to: 0 }))
  expect moran.fit(followers, [3.0, 1.0, 4.0, 1.0, 5.0], [], :error) fails :runaway_influence

  // Here it rises toward -3.7141 as the carryover grows, and only touches that height at 2.
  links = maps.links_of([(1, 0), (2, 1), (3, 0), (3, 1)])
  expect moran.fit(
    Neighbors.directed(4, links),
    [0.0, 1.0, 0.0, 2.0],
    [],
    :error,
  ) fails :runaway_influence
}

test "a peak with no curvature isn't taken for a runaway" {
  links: List<Link> = [Link { from: 2, to: 1 }, Link { from: 2, to: 3 }, Link { from: 3, to: 0 }]
  fit = moran.fit(Neighbors.directed(4, links), [1.0, 0.0, 0.0, 1.0], [], :error)
  expect fit.carryover is some(found) and found.value.is_near(2.0, 0.01)
}

// Each layer follows the one before. A predictor for each makes rounding grow fast with the
// carryover.
test "on layers without loops, the answer is the most likely carryover" (
  seed: u32,
  weighting: Weighting,
) {
  var rng = random.new(seed)
  layers = rng.between(2, 4)
  size = 3 * layers
  links = maps.classes(1, size).filter(link => {
    link.from / 3 == link.to / 3 + 1 and (link.from % 3 == link.to % 3 or rng.chance(0.3))
  })

  Sample { neighbors, weights } = maps.sample_of(size, links, weighting)

  // The first layer is isolated, so the two intercepts stand for the first two layers.
  marks = List.filled_by(layers - 2, k => List.filled_by(size, at => F64(Int(at / 3 == k + 2))))
  plain = Plain(weights, maps.noise(size, edit rng), marks, :error)
  fit = moran.fit(neighbors, plain.values, marks, :error)
  for step in -40..=40 {
    expect plain.profile(F64(step) / 8.0) <= fit.log_likelihood + 1e-6
  }
}
