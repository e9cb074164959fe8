// Who is next to whom, and how much each neighbor counts.
import math
import ./problem { Problem }

// Makes place `to` a neighbor of place `from`. A weight of 0 is the same as no link.
pub data Link { from: Int, to: Int, weight: F64 = 1.0 }

// With `average`, each place's weights are scaled to add up to 1 (row standardization).
pub type Weighting = average | as_given

internal data Neighbor { place: Size, share: F64 }

// A neighbor's weight is its share of `total`. The shares add up to 1, so that arithmetic on them
// is safe whatever units the weights came in.
internal data Row { members: List<Neighbor>, total: F64 }

// A checked neighbor relation, with a row for each place.
pub type Neighbors {
  internal readonly rows: List<Row>,
  // Whether every link has a reverse of exactly the same weight, as given. The rows can't tell,
  // since their shares are rounded and may be averaged.
  internal readonly is_two_way: Bool,
}
  // A neighbor is always some other place on the map, and is only counted once.
  claim every place, row in @rows { row.fits(place, @rows.size) }

// Takes each link one way only, as for "follows" or "is downstream of".
pub fn Neighbors.directed(
  place_count: Size,
  links: [Link],
  weighting: Weighting = :average,
) -> Neighbors fails Problem {
  claim if succeeds {
    result.place_count() == place_count and every place in 0..place_count {
      result.is_isolated(place) == not links.any(link => link.from == place and link.weight > 0.0)
    }
  }

  claim if succeeds {
    every from in 0..place_count {
      every to in 0..place_count { result.rows[from].has(to) == is_linked(links, from, to) }
    }
  }

  claim if succeeds { result.is_two_way == all_have_reverses(links) }

  // Bad links are refused, and good ones are accepted unless a place's weights overflow.
  claim if are_good(links, place_count) { succeeds or fails :overflow }
  claim if succeeds { are_good(links, place_count) }

  check_links(place_count, links)
  Neighbors {
    rows: by_origin(place_count, links).map(own => row_of(own, weighting)),
    is_two_way: is_two_way(links),
  }
}

// Takes each link both ways, as for "shares a border with". A pair may be listed from both of its
// ends if the two weights agree.
pub fn Neighbors.mutual(
  place_count: Size,
  links: [Link],
  weighting: Weighting = :average,
) -> Neighbors fails Problem {
  claim if succeeds {
    result.place_count() == place_count and every place in 0..place_count {
      result.is_isolated(place)
        == not links.any(link => (link.from == place or link.to == place) and link.weight > 0.0)
    }
  }

  claim if succeeds {
    every from in 0..place_count {
      every to in 0..place_count {
        result.rows[from].has(to) == (is_linked(links, from, to) or is_linked(links, to, from))
      }
    }
  }

  claim if succeeds { result.is_two_way }
  claim if are_good(links, place_count) and ends_agree(links) { succeeds or fails :overflow }
  claim if succeeds { are_good(links, place_count) and ends_agree(links) }

  Neighbors.directed(place_count, with_reverses(links), weighting)
}

pub fn Neighbors.place_count(self) -> Size { @rows.size }

// A place is isolated if it has no neighbors, even if it's a neighbor of some other place.
pub fn Neighbors.is_isolated(self, place: Size) -> Bool {
  require place < @rows.size

  @rows[place].members.is_empty()
}

internal fn Neighbors.has_isolated(self) -> Bool { @rows.any(row => row.members.is_empty()) }

// The most that one place's weights add up to.
internal fn Neighbors.weight_unit(self) -> F64 fails Problem {
  var heaviest = 0.0
  for row in @rows { heaviest = max(heaviest, row.total) }
  if heaviest == 0.0 { fail :no_links }
  heaviest
}

// The weighted mean of the neighbors' values, or 0 if there are no neighbors.
internal fn Row.mean_of(self, values: [F64]) -> F64 {
  math.sum_of(@members, member => member.share * values[member.place])
}

// A place's share of the row's weight, which is 0 if it isn't a neighbor.
internal fn Row.share_of(self, place: Size) -> F64 {
  at = @members.partition_point(member => member.place < place)
  if @members.get(at) is some(member) and member.place == place { member.share } else { 0.0 }
}

fn with_reverses(links: [Link]) -> List<Link> {
  claim every link in links { has_link(result, link) and has_link(result, link.reversed()) }
  claim every link in result { has_link(links, link) or has_link(links, link.reversed()) }
  claim if has_no_repeat(result) { has_no_repeat(links) and ends_agree(links) }
  claim if has_no_repeat(links) and ends_agree(links) { has_no_repeat(result) }

  given = Set.of(links.map(link => link.key()))
  var both_ways = copy links
  for at, link in links {
    invariant every k in links.size..both_ways.size {
      has_link(links[..at], both_ways[k].reversed())
    }

    if not given.has(link.reversed().key()) { both_ways.push(link.reversed()) }
  }

  both_ways
}

fn is_two_way(links: [Link]) -> Bool {
  claim result == all_have_reverses(links)

  given = Set.of(links.map(link => link.key()))
  links.all(link => not (link.weight > 0.0) or given.has(link.reversed().key()))
}

fn Link.key(self) -> (Int, Int, u64) { (@from, @to, @weight.bits()) }

fn Link.reversed(self) -> Link { Link { from: @to, to: @from, weight: @weight } }

fn check_links(place_count: Size, links: [Link]) fails Problem {
  claim succeeds == links.all(link => link.is_sound(place_count))

  for index, link in links {
    if not (0 <= link.from < place_count and 0 <= link.to < place_count) {
      fail :unknown_place(index)
    }

    if not link.weight.is_finite() or link.weight < 0.0 { fail :bad_weight(index) }

    // A place always looks like itself, which would pass for a likeness between neighbors.
    if link.from == link.to and link.weight > 0.0 { fail :self_link(index) }
  }
}

fn by_origin(place_count: Size, links: [Link]) -> List<List<Link>> {
  claim result.size == place_count
  claim every place in 0..place_count {
    result[place].is_empty() == not links.any(link => link.from == place and link.weight > 0.0)
  }

  claim every place in 0..place_count {
    identical(result[place], links.filter(link => link.from == place and link.weight > 0.0))
  }

  claim has_no_repeat(links) == result.all(own => own.all_distinct(link => link.to))

  var groups = List.filled(place_count, List<Link>())
  for link in links {
    if link.weight > 0.0 { groups[link.from].push(link) }
  }

  groups
}

fn row_of(links: [Link], weighting: Weighting) -> Row fails Problem {
  claim if succeeds { result.members.size == links.size }
  claim if succeeds {
    every link in links { result.has(link.to) }
  }

  claim if succeeds {
    every member in result.members { links.any(link => link.to == member.place) }
  }

  claim if succeeds { result.is_in_order() }
  claim (succeeds or fails :overflow) == links.all_distinct(link => link.to)

  // Sorting also keeps the order of the caller's links from changing any result.
  sorted = links.sorted_by(link => link.to)
  for at in 1..sorted.size {
    // A repeat might be meant to add to the weight, or to replace it.
    if sorted[at - 1].to == sorted[at].to { fail :repeated_link(sorted[at].from, sorted[at].to) }
  }

  total = math.sum_of(sorted, link => link.weight)
  if not total.is_finite() { fail :overflow }

  Row {
    members: sorted.map(link => Neighbor { place: link.to, share: link.weight / total }),
    total: if weighting is :average and not links.is_empty() { 1.0 } else { total },
  }
}

spec fn is_linked(links: [Link], from: Int, to: Int) -> Bool {
  links.any(link => link.joins(from, to))
}

spec fn Link.joins(self, from: Int, to: Int) -> Bool {
  @from == from and @to == to and @weight > 0.0
}

spec fn Row.has(self, place: Int) -> Bool { @members.any(member => member.place == place) }

internal spec fn Row.fits(self, own_place: Int, place_count: Int) -> Bool {
  @members.all(member => member.place < place_count and member.place != own_place)
    and @is_in_order()
}

spec fn Row.is_in_order(self) -> Bool {
  every at in 1..@members.size { @members[at - 1].place < @members[at].place }
}

spec fn has_link(links: [Link], wanted: Link) -> Bool { links.any(link => identical(link, wanted)) }

spec fn all_have_reverses(links: [Link]) -> Bool {
  every link in links {
    if link.weight > 0.0 {
      links.any(other => other.joins(link.to, link.from) and identical(other.weight, link.weight))
    }
  }
}

spec fn Link.is_sound(self, place_count: Int) -> Bool {
  0 <= @from < place_count
    and 0 <= @to < place_count
    and @weight.is_finite()
    and (@weight == 0.0 or (@weight > 0.0 and @from != @to))
}

spec fn are_good(links: [Link], place_count: Int) -> Bool {
  links.all(link => link.is_sound(place_count)) and has_no_repeat(links)
}

spec fn has_no_repeat(links: [Link]) -> Bool {
  every i in 0..links.size {
    every j in 0..i {
      if links[j].weight > 0.0 { not links[i].joins(links[j].from, links[j].to) }
    }
  }
}

// A pair that's listed from both of its ends has one weight.
spec fn ends_agree(links: [Link]) -> Bool {
  every a in links {
    every b in links {
      if a.weight > 0.0 and b.joins(a.to, a.from) { identical(a.weight, b.weight) }
    }
  }
}

internal proof fn fewer_neighbors_than_places(row: Row, place: Size, place_count: Size) {
  require place < place_count and row.fits(place, place_count)

  claim row.members.size < place_count

  prove every at in 0..row.members.size {
    row.members[at].place >= at + Int(row.members[at].place > place)
  }
}
