// A model with no single answer is refused, even where rounding makes it look as if it had one.
import math
import moran { Link, Model, Neighbors, Weighting }
import random
import ./helpers/dense
import ./helpers/maps

test "a duration is a mix of its start and its end, however much larger they are" {
  var rng = random.new(1)
  starts = List.filled_by(400, _ => F64(1_500_000_000 + rng.below(10 * 365 * 86_400)))
  durations = List.filled_by(400, _ => F64(rng.below(600)))
  ends = List.filled_by(400, place => starts[place] + durations[place])
  (grid, values) = (maps.grid(20), maps.noise(400, edit rng))
  expect moran.fit(grid, values, [starts, ends]) succeeds
  expect moran.fit(grid, values, [durations, starts, ends]) fails :redundant_predictor(2)
  expect moran.fit(grid, values, [starts, ends, durations]) fails :redundant_predictor(2)
  expect moran.fit(grid, durations, [starts, ends]) fails :no_noise
}

test "neighbors that cancel out everywhere explain nothing" {
  // Each place on a ring is next to two of each number, and the three add up to 0.
  links = List.filled_by(180, at => Link { from: at / 3, to: (at / 3 + at % 3 + 1) % 60 })
  ring = Neighbors.mutual(60, links)
  stripes = List.filled_by(60, place => [0.1, 0.2, -0.3][place % 3])
  var rng = random.new(1)
  noise = maps.noise(60, edit rng)
  expect moran.fit(ring, noise, [stripes], :durbin) fails :redundant_predictor(0)
  expect moran.fit(ring, stripes, [noise]) fails :redundant_neighbors
}

// The kinds of column that a model has, besides its intercept.
type Role = predictor | predictor_lag | values | values_lag | islands

test "any column is redundant if two predictors differ by it, and isn't if they clearly don't" (
  seed: u32,
) {
  var rng = random.new(seed)
  sample = maps.sample_of(26, moran.grid_links(5, 5), :average)
  (x, y) = (maps.noise(26, edit rng), maps.noise(26, edit rng))
  role = each(Role.all)
  column = match role {
    :predictor => x
    :predictor_lag => dense.times(sample.weights, x)
    :values => y
    :values_lag => dense.times(sample.weights, y)
    :islands => List.filled(25, 0.0) + [1.0]
  }

  // The two may be far larger than their difference, by their offset or by their spread.
  (offset, spread) = (F64(10).powi(rng.between(0, 9)), F64(10).powi(rng.between(0, 9)))
  first = List.filled_by(26, _ => offset + spread * rng.normal())
  is_exact = each(true, false)
  blur = if is_exact { 0.0 } else { 1e-9 * max(offset, spread) }
  second = List.filled_by(26, place => first[place] + column[place] + blur * rng.normal())

  model: Model = if role is :predictor_lag { :durbin } else { :lag }
  fit = moran.fit(sample.neighbors, y, [first, second, x], model) catch problem {
    expect is_exact and match role {
      :predictor | :predictor_lag => problem == :redundant_predictor(2)
      :values => problem == :no_noise
      :values_lag => problem == :redundant_neighbors
      :islands => problem == :redundant_predictor(1)
    }

    return
  }

  expect not is_exact and fit.isolated_offset is not none
}

test "a lag is redundant if its terms cancel out, and isn't if they clearly don't" (seed: u32) {
  // Each of ten places follows a team of its own, whose weighted mean is about 0.
  var rng = random.new(seed), links = List<Link>(), column = maps.noise(10, edit rng)
  is_exact = each(true, false)
  for from in 0..10 {
    weights = List.filled_by(rng.between(2, 6), _ => rng.normal().exp())
    team = maps.noise(weights.size, edit rng)
    mean = math.dot(weights, team) / weights.sum()
    for at, value in team {
      links.push(Link { from, to: column.size, weight: weights[at] })
      column.push(value - mean + if is_exact { 0.0 } else { 1e-9 * rng.normal() })
    }
  }

  teams = Neighbors.directed(column.size, links, each(Weighting.all))
  noise = maps.noise(column.size, edit rng)
  if is_exact {
    expect moran.fit(teams, noise, [column], :durbin) fails :redundant_predictor(0)
    expect moran.fit(teams, column, [noise]) fails :redundant_neighbors
  } else {
    expect moran.fit(teams, noise, [column], :durbin) succeeds
    expect moran.fit(teams, column, [noise]) succeeds
  }
}
