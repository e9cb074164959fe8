fn link(from: Int, to: Int, weight: F64 = 1.0) -> Link { Link { from, to, weight } }

fn Neighbors.weights(self, place: Size) -> List<(Int, F64)> {
  row = @rows[place]
  row.members.map(member => (Int(member.place), member.share * row.total))
}

test "weights are averaged, unless they're wanted as given" {
  links = [link(0, 2, 6.0), link(0, 1, 2.0)]
  expect Neighbors.directed(3, links).weights(0) == [(1, 0.25), (2, 0.75)]
  expect Neighbors.directed(3, links, :as_given).weights(0) == [(1, 2.0), (2, 6.0)]
}

test "a one-way link leaves its far end isolated, and a mutual one doesn't" {
  expect Neighbors.directed(2, [link(0, 1)]).is_isolated(1)
  expect Neighbors.mutual(2, [link(0, 1)]).weights(1) == [(0, 1.0)]
}

test "a mutual pair may be listed from both ends, with one weight" {
  expect Neighbors.mutual(2, [link(0, 1, 3.0), link(1, 0, 3.0)], :as_given).weights(0) == [(1, 3.0)]
  expect Neighbors.mutual(2, [link(0, 1, 3.0), link(1, 0, 4.0)]) fails :repeated_link(0, 1)
}

test "a weight of 0 is no link, even on the diagonal of a matrix" {
  neighbors = Neighbors.mutual(2, [link(0, 0, 0.0), link(0, 1, 0.0)])
  expect neighbors.is_isolated(0) and neighbors.is_isolated(1)
  expect neighbors.rows[0].total == 0.0
}

test "a bad link is refused by its number" {
  good = link(0, 1)
  expect Neighbors.mutual(3, [good, link(0, each(-1, 3))]) fails :unknown_place(1)
  expect Neighbors.directed(3, [good, link(each(-1, 3), 0)]) fails :unknown_place(1)
  expect Neighbors.mutual(3, [good, link(2, 2)]) fails :self_link(1)
  expect Neighbors.directed(3, [good, link(0, 2), good]) fails :repeated_link(0, 1)

  weight = each(-1.0, F64.nan(), F64.infinity())
  expect Neighbors.mutual(3, [good, link(1, 2, weight)]) fails :bad_weight(1)
}

test "weights may be in any units whose total is finite" {
  weight = each(5e-324, 1e300)
  links = [link(0, 1, weight), link(0, 2, weight)]
  expect Neighbors.directed(3, links).weights(0) == [(1, 0.5), (2, 0.5)]
  expect Neighbors.directed(3, [link(0, 1, 1e308), link(0, 2, 1e308)]) fails :overflow
}

test "a mutual link has its weight at both ends, however the pair is listed" {
  pairs = [(0, 1, 2.0), (0, 2, 6.0), (1, 2, 2.0)]
  var links = List<Link>()
  for (a, b, weight) in pairs {
    (there, back) = each((weight, 0.0), (0.0, weight), (weight, weight))
    links += [link(a, b, there), link(b, a, back)]
  }

  neighbors = Neighbors.mutual(4, links, :as_given)
  expect neighbors.weights(0) == [(1, 2.0), (2, 6.0)]
  expect neighbors.weights(1) == [(0, 2.0), (2, 2.0)]
  expect neighbors.weights(2) == [(0, 6.0), (1, 2.0)]
  expect neighbors.weights(3).is_empty()
}

test "a map is two-way if each link has a reverse of exactly its weight, as given" {
  weighting = each(Weighting.all)
  pair = [link(0, 1, 3.0), link(1, 0, 3.0)]
  expect Neighbors.mutual(3, [link(0, 1, 3.0), link(1, 2, 0.1)], weighting).is_two_way
  expect Neighbors.directed(3, pair + [link(1, 2, 0.0)], weighting).is_two_way
  expect not Neighbors.directed(3, pair + [link(1, 2)], weighting).is_two_way

  // Averaging would make each of these weights 1.
  back = each(0.0, 6.0, 3.000_000_000_000_000_4)
  expect not Neighbors.directed(2, [link(0, 1, 3.0), link(1, 0, back)], weighting).is_two_way
}
