// Data that a regression refuses, and which problem it names.
import moran { Model, Neighbors }
import random
import ./helpers/dense
import ./helpers/maps { Sample }
import ./helpers/studies { Study }

test "a fit needs a place for each thing that it estimates, and no more" {
  row = Neighbors.mutual(3, moran.grid_links(1, 3))
  expect moran.fit(row, [1.0, 2.0, 4.0], []) succeeds
  expect moran.fit(row, [1.0, 2.0, 4.0], [[0.0, 1.0, 0.5]]) fails :too_few_places(4)

  // Isolated places have an intercept of their own.
  expect moran.fit(
    Neighbors.mutual(3, moran.grid_links(1, 2)),
    [1.0, 2.0, 4.0],
    [],
  ) fails :too_few_places(4)
  expect moran.fit(Neighbors.mutual(4, moran.grid_links(1, 3)), [1.0, 2.0, 4.0, 3.0], []) succeeds
}

test "the ordinary model needs one place fewer" {
  row = Neighbors.mutual(3, moran.grid_links(1, 3))
  (values, x) = ([1.0, 2.0, 4.0], [0.0, 1.0, 0.5].list())
  expect moran.fit(row, values, [x], :ordinary) succeeds
  expect moran.fit(row, values, [x], :error) fails :too_few_places(4)
  expect moran.fit(row, values, [x, x], :ordinary) fails :too_few_places(4)

  with_island = Neighbors.mutual(3, moran.grid_links(1, 2))
  expect moran.fit(with_island, values, [], :ordinary) succeeds
  expect moran.fit(with_island, values, [x], :ordinary) fails :too_few_places(4)
}

test "a model without an influence refuses bad data, but not the neighbors' values as a predictor" {
  var rng = random.new(1)
  (x, y) = (maps.noise(9, edit rng), maps.noise(9, edit rng))
  Sample { neighbors: grid, weights } = maps.sample_of(9, moran.grid_links(3, 3), :average)
  model = each(Model.ordinary, Model.error)
  expect moran.fit(grid, y[1..], [x], model) fails :wrong_value_count
  expect moran.fit(grid, y[1..] + [F64.nan()], [x], model) fails :bad_value(8)
  expect moran.fit(grid, y, [x + x], model) fails :bad_predictor(0)
  expect moran.fit(grid, [2.0; 9], [x], model) fails :no_variation
  expect moran.fit(Neighbors.mutual(9, []), y, [x], model) fails :no_links
  expect moran.fit(grid, y, [x, x.map(v => 3.0 - v)], model) fails :redundant_predictor(1)
  expect moran.fit(grid, x.map(v => 3.0 - v), [x], model) fails :no_noise
  expect moran.fit(grid, y.map(v => v * 1e200), [x.map(v => v * 1e-200)], model) fails :overflow
  expect moran.fit(grid, y, [dense.times(weights, y)], model) succeeds
}

test "a model that has no answer is refused" {
  var rng = random.new(1)
  (x, y) = (maps.noise(9, edit rng), maps.noise(9, edit rng))
  grid = maps.grid(3)
  expect moran.fit(grid, y, [x]) succeeds
  expect moran.fit(grid, y[1..], [x]) fails :wrong_value_count
  expect moran.fit(grid, y[1..] + [F64.nan()], [x]) fails :bad_value(8)
  expect moran.fit(grid, y, [x, x[1..] + [F64.nan()]]) fails :bad_predictor(1)
  expect moran.fit(grid, y, [x + x]) fails :bad_predictor(0)
  expect moran.fit(grid, y, [x, x, x, x], :durbin) fails :too_few_places(11)
  expect moran.fit(grid, [2.0; 9], [x]) fails :no_variation
  expect moran.fit(Neighbors.mutual(9, []), y, [x]) fails :no_links
  expect moran.fit(grid, y, [List.filled(9, 1.0)]) fails :redundant_predictor(0)
  expect moran.fit(grid, y, [x, x.map(v => 3.0 - v)]) fails :redundant_predictor(1)
  expect moran.fit(grid, x.map(v => 3.0 - v), [x]) fails :no_noise
  expect moran.fit(grid, y.map(v => v * 1e200), [x.map(v => v * 1e-200)]) fails :overflow

  weights = maps.sample_of(9, moran.grid_links(3, 3), :average).weights
  expect moran.fit(grid, y, [dense.times(weights, y)]) fails :redundant_neighbors
  expect moran.fit(grid, y, [dense.times(weights, x), x], :durbin) fails :redundant_predictor(1)

  stripes = List.filled_by(36, cell => F64(cell % 2) + 0.01 * rng.normal())
  links = moran.grid_links(6, 6, :sides_and_corners)
  expect moran.fit(Neighbors.directed(36, links), stripes, []) succeeds
  expect moran.fit(Neighbors.directed(36, links[1..]), stripes, []) fails :runaway_influence
}

test "data with several faults is refused for the first that's checked" {
  (unlinked, level) = (Neighbors.mutual(3, []), [1.0; 3])
  (short, whole) = (maps.floats([1, 2]), maps.floats([1, 2, 3]))
  expect moran.fit(unlinked, [1.0, F64.nan(), 1.0], [short], :ordinary) fails :bad_value(1)
  expect moran.fit(unlinked, level, [short], :ordinary) fails :bad_predictor(0)
  expect moran.fit(unlinked, level, [whole], :ordinary) fails :too_few_places(4)
  expect moran.fit(unlinked, level, [], :ordinary) fails :no_variation
  expect moran.fit(unlinked, [1.0, 2.0, 4.0], [], :ordinary) fails :no_links
}

test "the error and lag models may refuse the same data, each in its own words" {
  people = Study {
    links: maps.links_of([(0, 1), (2, 0), (3, 0), (3, 1), (4, 0), (5, 0)]),
    values: maps.floats([3, 3, 9, 4, 8, 8]),
  }

  (model, message) = each(
    (Model.error, "the best fit has an influence so strong that its echoes never fade"),
    (Model.lag, "the predictors already give the neighbors' values exactly"),
  )
  expect people.fit(model) fails problem and "{problem}" == message
}
