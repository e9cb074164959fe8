// Rounding never decides between a fit and the edge of its range.
import moran { Link, Neighbors }
import ./maps { floats }

fn links_of(ends: [(Int, Int)]) -> List<Link> { ends.map(((from, to)) => Link { from, to }) }

test "a carryover that's only as likely as the level far out is refused" {
  people = Neighbors.directed(6, links_of([(0, 1), (2, 0), (3, 0), (3, 1), (4, 0), (5, 0)]))
  unit = each(1.0, 0.1, 3.0, 7.0, 10.0)
  values = floats([3, 3, 9, 4, 8, 8]).map(value => value * unit)
  expect moran.fit(people, values, [], :error) fails :runaway_influence
  expect moran.compare(people, values, []).chosen is none
}

test "the rounding of kelvins doesn't pass for a peak far out" {
  links = links_of([(2, 0), (2, 1), (3, 1), (3, 2), (4, 0), (4, 1), (4, 3)])
  zero = each(0.0, 273.15)
  values = floats([2, 0, 1, 0, 2]).map(tenths => tenths * 0.1 + zero)
  expect moran.fit(Neighbors.directed(5, links), values, [], :error) fails :runaway_influence
}
