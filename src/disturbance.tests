import random { Rng }

// A few places, with uneven weights that add up to 1 for each.
data Sample { weights: List<List<F64>>, columns: List<List<F64>>, values: List<F64> }

// The predictors may be nearly level, which makes for narrow dips near a carryover of 1.
fn random_sample(edit rng: Rng) -> Sample {
  size = rng.between(5, 9)
  weights = List.filled_by(size, from => {
    row = List.filled_by(size, to => if to == from { 0.0 } else { rng.float().powi(8) })
    row.map(weight => weight / row.sum())
  })

  var columns = List.filled_by(rng.between(1, 3), _ => List.filled_by(size, _ => rng.normal()))
  spread = if rng.chance(0.5) { 0.0 } else { rng.float().powi(4) }
  columns[0] = columns[0].map(item => 1.0 + spread * item)
  Sample { weights, columns, values: List.filled_by(size, _ => rng.normal()) }
}

fn Sample.lag(self, column: [F64]) -> List<F64> { @weights.map(row => math.dot(row, column)) }

fn Sample.basis(self, carryover: F64) -> Basis {
  var basis = Basis()
  for column in @columns { basis.force(minus_multiple(column, carryover, @lag(column))) }
  basis
}

// Filters every place, and fits the result.
fn Sample.squares(self, carryover: F64) -> F64 {
  length(@basis(carryover).solve(minus_multiple(@values, carryover, @lag(@values))).residuals)
    .powi(2)
}

fn Sample.disturbance(self, is_endless: Bool = false) -> Disturbance {
  Disturbance(@basis(0.0), @values, is_endless, column => @lag(column))
}

test "a trial has the sum of squares of a fit on every place, and its derivatives" (seed: u32) {
  var rng = random.new(seed)
  sample = random_sample(edit rng)
  carryover = rng.float() - 0.5
  squares = sample.disturbance().try_at(carryover).squares
  [below, here, above] = [-1e-4, 0.0, 1e-4].map(step => sample.squares(carryover + step)) else {
    panic("there are three")
  }

  expect squares.value.is_near(here, 1e-12)
  expect squares.slope.is_near((above - below) / 2e-4, 1e-4)
  expect squares.curvature.is_near((above - 2.0 * here + below) / 1e-8, 1e-3)
}

test "the sum of squares is never under a floor" (seed: u32) {
  var rng = random.new(seed)
  sample = random_sample(edit rng)
  disturbance = sample.disturbance()
  trial = disturbance.try_at(4.0 * rng.float() - 2.0)
  expect disturbance.floor(trial, 1e-9) is not none

  for radius in [1.0, 0.3, 0.1, 0.01] {
    floor = disturbance.floor(trial, radius) else continue
    for step in -10..=10 {
      distance = radius * F64(step) / 10.0
      expect floor.ahead(distance) <= sample.squares(trial.carryover + distance) + 1e-10
    }
  }
}

test "a dip is found if it goes under the bar, however narrow it is" (seed: u32) {
  var rng = random.new(seed)
  sample = random_sample(edit rng)
  disturbance = sample.disturbance()
  shortest = List.filled_by(600, at => sample.squares(1.0 - 0.97.powi(at)).sqrt()).min()
    else panic("it isn't empty")

  bar = shortest + 1e-6
  expect disturbance.find_under(Jet(bar), 0.0, 1.0) is some(found)
    and sample.squares(found).sqrt() < bar + 1e-9
  expect disturbance.find_under(Jet(0.0), 0.0, 1.0) is none
}

test "rounding doesn't pass for a dip where the filter wipes out the intercept" {
  // On a ring of 8, the neighbors of this wave have its own values divided by the root of 2.
  weights = List.filled_by(8, from => {
    List.filled_by(8, to => if (from + 8 - to) % 8 is 1 | 7 { 0.5 } else { 0.0 })
  })

  phase = each(0.1, 1.0)
  values = List.filled_by(8, at => (F64(at) * math.tau / 8.0 + phase).sin())
  disturbance = Sample { weights, columns: [List.filled(8, 1.0)], values }.disturbance()
  at_limit = 2.0 - F64(2).sqrt()
  expect disturbance.find_under(Jet(at_limit * 0.999), 0.0, 1.0) is none
  expect disturbance.find_under(Jet(at_limit * 1.001), 0.0, 1.0) is not none
}

// Each place follows the leaders that come before it, so there are no loops.
fn followers(leaders: Size, column_count: Size, edit rng: Rng) -> Sample {
  weights = List.filled_by(9, from => {
    List.filled_by(9, to => if to < min(from, leaders) { 0.5 + rng.float() } else { 0.0 })
  })

  columns = List.filled_by(column_count, _ => List.filled_by(9, _ => rng.normal()))
  Sample { weights, columns, values: List.filled_by(9, _ => rng.normal()) }
}

test "the noise levels off where the trials are heading, and only if it doesn't grow" (seed: u32) {
  var rng = random.new(seed)
  (leaders, column_count) = (rng.between(1, 3), rng.between(1, 4))
  sample = followers(leaders, column_count, edit rng)
  level = sample.disturbance(is_endless: true).level()

  // It takes a column for each leader to cancel their disturbances.
  expect (level is none) == (column_count < leaders)
  if level is some(found) {
    // The noise comes to its level from above on one side, and from below on the other.
    far_out = (sample.squares(-1e8) + sample.squares(1e8)) / 2.0
    expect (found * found / far_out).is_near(1.0, 1e-3)
  }
}

test "a dip near 0 is found, however far out the search goes" (seed: u32) {
  var rng = random.new(seed)
  sample = followers(rng.between(1, 3), rng.between(1, 4), edit rng)
  (disturbance, side) = (sample.disturbance(is_endless: true), each(-1.0, 1.0))
  shortest = List.filled_by(40, at => sample.squares(side * F64(at + 1) / 4.0).sqrt()).min()
    else panic("it isn't empty")

  for digits in 1..=15 {
    end = side * F64(10).powi(digits)
    expect disturbance.find_under(Jet(shortest + 1e-6), 0.0, end) is not none
  }
}
