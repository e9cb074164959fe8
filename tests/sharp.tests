// With very little noise, the best fit can be so near a limit of the range that rounding blurs it.
import moran { Link, Model, Neighbors }
import random { Rng }
import ./helpers/fits { strength_of }
import ./helpers/maps

test "scores that were centered in each class, and then rounded, have a best fit" {
  var rng = random.new(each(0..20))
  centered = [0; 3].flat_map(_ => maps.deviations(maps.noise(30, edit rng)))
  scores = centered.map(score => (score * 1e9).round() / 1e9)
  fit = moran.fit(Neighbors.mutual(90, maps.classes(3, 30)), scores, [])
  expect -29.0 < fit.influence.value < -28.999_999
}

// With averaged weights, each of these has a determinant of 0 at both limits of its range.
type Groups = classes | two_way_stars | one_way_stars

fn links_of(groups: Groups, size: Size, edit rng: Rng) -> List<Link> {
  if groups is :classes { return maps.classes(3, size) }

  spokes = maps.classes(3, size)
    .filter(link => link.to % size == 0)
    .map(link => Link { ..link, weight: rng.float() + 0.1 })
  if groups is :two_way_stars { return maps.both_ways(spokes) }

  spokes + spokes.map(link => Link { from: link.to, to: link.from, weight: rng.float() + 0.1 })
}

test "a best fit is found however near it is to a limit where the determinant is 0" (seed: u32) {
  var rng = random.new(seed)
  (groups, size) = (each(Groups.all), rng.between(3, 40))
  neighbors = Neighbors.directed(3 * size, links_of(groups, size, edit rng))

  // In each group, the first place has one value and the rest have another. Together they make a
  // pattern that the limit would fit exactly. It's blurred both within the groups and between them.
  lower = if groups is :classes { 1.0 - F64(size) } else { -1.0 }
  (limit, blur) = (each(lower, 1.0), each(1e-6, 1e-8, 1e-9))
  values = List.filled_by(3 * size, place => {
    (group, member) = (F64(place / size + 1), place % size)
    pattern = group * if member == 0 { limit } else { 1.0 }
    pattern + blur * (group + F64(member % 2) + 0.5 * rng.float())
  })

  fit = moran.fit(neighbors, values, [], each(Model.lag, Model.error))
  expect 0.0 < 1.0 - strength_of(fit).value / limit < 100.0 * blur
}
