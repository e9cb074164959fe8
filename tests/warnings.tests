// README.md warns of these. They follow from the methods, so the answers are meant to stay.
import moran { Link, Model, Neighbors }
import random
import ./helpers/field { fertilizer, field, harvest }
import ./helpers/fits
import ./helpers/maps { Matrix, floats, show }
import ./helpers/studies { Study }

test "where classes have levels of their own, neither the spillover nor the choice is right" {
  var rng = random.new(1), links = List<Link>(), class_of = List<Int>()
  for class in 0..12 {
    (first, size) = (class_of.size, rng.between(25, 32))
    links += maps.classes(1, size)
      .map(link => Link { from: first + link.from, to: first + link.to })
    class_of.grow_by(size, class)
  }

  // No pupil has any influence on another.
  (levels, hours) = (maps.noise(12, edit rng), maps.noise(class_of.size, edit rng))
  scores = List.filled_by(hours.size, at => 3.0 * levels[class_of[at]] + hours[at] + rng.normal())
  marks: Matrix = List.filled_by(11, class => class_of.map(own => F64(Int(own == class))))
  classes = Neighbors.mutual(scores.size, links)

  with_marks = moran.fit(classes, scores, [hours] + marks).effects[0].spillover
  expect with_marks.value < -0.5 and with_marks.p_value() < 0.001
  expect moran.compare(classes, scores, [hours] + marks).chosen != Model.ordinary

  without = moran.fit(classes, scores, [hours]).effects[0].spillover
  expect without.value > 1.0 and without.p_value() < 0.001
}

test "unusual isolated places mislead the overall score, but not the test of the residuals" {
  var rng = random.new(1), misled = 0, residuals_misled = 0
  neighbors = Neighbors.mutual(500, moran.grid_links(20, 20))
  for _ in 0..20 {
    values = List.filled_by(500, place => rng.normal() - if place < 400 { 0.0 } else { 5.0 })
    misled += Int(moran.overall(neighbors, values, edit rng, 99).p_value() < 0.05)
    residuals_misled += Int(moran.test_residuals(neighbors, values, []).p_value() < 0.05)
  }

  expect misled == 20 and residuals_misled <= 3
}

test "with weights as given, a predictor's zero moves Durbin's spillover, but not the lag model's" {
  (zero, expected) = each((0.0, "0.3120 0.9626"), (273.15, "0.3120 2.7650"))
  moved = fertilizer.map(amount => amount + zero)
  fits = [Model.lag, :durbin].map(model => moran.fit(field(:as_given), harvest, [moved], model))
  expect show(fits.map(fit => fit.effects[0].spillover.value)) == expected
}

test "lag and Durbin refuse a fit that's only exact beyond the range" {
  // The influence would be 2.
  var wave = Study { links: maps.both_ways(maps.ring(6)), values: floats([2, 1, -1, -2, -1, 1]) }
  expect wave.fit(each(Model.lag, Model.durbin)) fails :no_noise
  expect show([wave.strength(:error)]) == "0.7808" and wave.compare().chosen is none

  wave.values[5] = 1.000_001
  expect show([wave.strength(:lag)]) == "0.7808" and wave.compare().chosen == :error
}

// Each place follows the one before, with an influence of about -1.5.
fn chain(size: Size) -> Study {
  values = List.filled_by(size, place => F64(place * place % 11))
  predictor = List.filled_by(size, place => {
    before = if place == 0 { 0.0 } else { values[place - 1] }
    values[place] + 1.5 * before + F64(place % 3) / 10.0
  })

  links = List.filled_by(size - 1, to => Link { from: to + 1, to })
  Study { links, values, predictors: [predictor] }
}

test "a comparison passes over a model that overflows, even the true one" {
  set_time_limit(120s)
  expect show([chain(50).strength(:lag)]) == "-1.4925" and chain(50).compare().chosen == :lag

  found = chain(5_000).compare()
  expect found.candidates[2..].all(one => one.outcome is :refused(:overflow))
  expect found.chosen == :error
}

test "rare yes-or-no values give the test of the residuals too many very small p-values" {
  set_time_limit(120s)
  var rng = random.new(1), very_small = 0
  grid = maps.grid(10)
  for _ in 0..500 {
    values = List.filled_by(100, _ => F64(Int(rng.chance(0.03))))
    if not values.has(1.0) { continue }
    very_small += Int(moran.test_residuals(grid, values, []).p_value() < 0.001)
  }

  // If the p-values were right, there would be 0.5 on average.
  expect very_small >= 4
}
