// A model with no single answer is refused, even where rounding makes it look as if it had one.
import moran { Link, Neighbors }
import random
import ./maps

test "a duration is a mix of its start and its end, however much larger they are" {
  var rng = random.new(1)
  starts = List.filled_by(400, _ => F64(1_500_000_000 + rng.below(10 * 365 * 86_400)))
  durations = List.filled_by(400, _ => F64(rng.below(600)))
  ends = List.filled_by(400, place => starts[place] + durations[place])
  (grid, values) = (maps.grid(20), maps.noise(400, edit rng))
  expect moran.fit(grid, values, [starts, ends]) succeeds
  expect moran.fit(grid, values, [durations, starts, ends]) fails :redundant_predictor(2)
  expect moran.fit(grid, values, [starts, ends, durations]) fails :redundant_predictor(2)
  expect moran.fit(grid, durations, [starts, ends]) fails :no_noise
}

test "neighbors that cancel out everywhere explain nothing" {
  // Each place on a ring is next to two of each number, and the three add up to 0.
  links = List.filled_by(180, at => Link { from: at / 3, to: (at / 3 + at % 3 + 1) % 60 })
  ring = Neighbors.mutual(60, links)
  stripes = List.filled_by(60, place => [0.1, 0.2, -0.3][place % 3])
  var rng = random.new(1)
  noise = maps.noise(60, edit rng)
  expect moran.fit(ring, noise, [stripes], :durbin) fails :redundant_predictor(0)
  expect moran.fit(ring, stripes, [noise]) fails :redundant_neighbors
}
