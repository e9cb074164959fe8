// With very little noise, the best fit can be so near a limit of the range that rounding blurs it.
import moran { Neighbors }
import random
import ./maps

test "scores that were centered in each class, and then rounded, have a best fit" {
  var rng = random.new(each(0..20))
  centered = [0; 3].flat_map(_ => maps.deviations(maps.noise(30, edit rng)))
  scores = centered.map(score => (score * 1e9).round() / 1e9)
  fit = moran.fit(Neighbors.mutual(90, maps.classes(3, 30)), scores, [])
  expect -29.0 < fit.influence.value < -28.999_999
}
