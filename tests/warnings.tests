// README.md warns of these. They follow from the methods, so the answers are meant to stay.
import moran { Link, Model, Neighbors }
import random
import ./helpers/maps { Matrix }

test "where classes have levels of their own, neither the spillover nor the choice is right" {
  var rng = random.new(1), links = List<Link>(), class_of = List<Int>()
  for class in 0..12 {
    (first, size) = (class_of.size, rng.between(25, 32))
    links += maps.classes(1, size)
      .map(link => Link { from: first + link.from, to: first + link.to })
    class_of.grow_by(size, class)
  }

  // No pupil has any influence on another.
  (levels, hours) = (maps.noise(12, edit rng), maps.noise(class_of.size, edit rng))
  scores = List.filled_by(hours.size, at => 3.0 * levels[class_of[at]] + hours[at] + rng.normal())
  marks: Matrix = List.filled_by(11, class => class_of.map(own => F64(Int(own == class))))
  classes = Neighbors.mutual(scores.size, links)

  with_marks = moran.fit(classes, scores, [hours] + marks).effects[0].spillover
  expect with_marks.value < -0.5 and with_marks.p_value() < 0.001
  expect moran.compare(classes, scores, [hours] + marks).chosen != Model.ordinary

  without = moran.fit(classes, scores, [hours]).effects[0].spillover
  expect without.value > 1.0 and without.p_value() < 0.001
}

test "unusual isolated places mislead the overall score, but not the test of the residuals" {
  var rng = random.new(1), misled = 0, residuals_misled = 0
  neighbors = Neighbors.mutual(500, moran.grid_links(20, 20))
  for _ in 0..20 {
    values = List.filled_by(500, place => rng.normal() - if place < 400 { 0.0 } else { 5.0 })
    misled += Int(moran.overall(neighbors, values, edit rng, 99).p_value() < 0.05)
    residuals_misled += Int(moran.test_residuals(neighbors, values, []).p_value() < 0.05)
  }

  expect misled == 20 and residuals_misled <= 3
}
