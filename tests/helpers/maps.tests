// Maps for the other tests, each with its weights as a plain matrix.
import moran { Link, Model, Neighbors, Weighting }
import random { Rng }

pub type Matrix = List<List<F64>>

// A model that has to search for how strongly a place follows its neighbors.
pub type Spatial = Model where it is not :ordinary

pub data Sample { neighbors: Neighbors, weights: Matrix }

pub fn grid(side: Size, contact: moran.Contact = :sides) -> Neighbors {
  Neighbors.mutual(side * side, moran.grid_links(side, side, contact))
}

pub fn random_map(size: Size, density: F64, weighting: Weighting, edit rng: Rng) -> Sample {
  sample_of(size, random_links(size, density, edit rng), weighting)
}

// One-way links of uneven weights. Place 0 always has a neighbor, and the others may not.
pub fn random_links(size: Size, density: F64, edit rng: Rng) -> List<Link> {
  var links = List<Link>()
  for from in 0..size {
    for to in 0..size {
      if (from, to) == (0, 1) or (from != to and rng.chance(density)) {
        links.push(Link { from, to, weight: F64(rng.between(1, 4)) })
      }
    }
  }

  rng.shuffle(edit links)
  links
}

// Links of uneven weights, each listed from one end. Places 0 and 1 are always a pair.
pub fn random_pairs(size: Size, density: F64, edit rng: Rng) -> List<Link> {
  var pairs = List<Link>()
  for to in 0..size {
    for from in 0..to {
      if to == 1 or rng.chance(density) {
        pairs.push(Link { from, to, weight: F64(rng.between(1, 4)) / 10.0 })
      }
    }
  }

  pairs
}

pub fn links_of(ends: [(Int, Int)]) -> List<Link> { ends.map(((from, to)) => Link { from, to }) }

pub fn weighted(links: [(Int, Int, Int)]) -> List<Link> {
  links.map(((from, to, weight)) => Link { from, to, weight: F64(weight) })
}

pub fn both_ways(pairs: [Link]) -> List<Link> {
  pairs.flat_map(link => [link, Link { ..link, from: link.to, to: link.from }])
}

// Links each place to the next, and the last to the first.
pub fn ring(size: Size) -> List<Link> {
  List.filled_by(size, from => Link { from, to: (from + 1) % size })
}

// A one-way ring with these weights, as given.
pub fn loop_of(weights: [Int]) -> Neighbors {
  links = List.filled_by(weights.size, from => Link {
    from,
    to: (from + 1) % weights.size,
    weight: F64(weights[from]),
  })

  Neighbors.directed(weights.size, links, :as_given)
}

// Links each pair within a class, from both ends.
pub fn classes(count: Size, size: Size) -> List<Link> {
  var links = List<Link>()
  for from in 0..count * size {
    for to in 0..count * size {
      if from != to and from / size == to / size { links.push(Link { from, to }) }
    }
  }

  links
}

pub fn sample_of(size: Size, links: [Link], weighting: Weighting) -> Sample {
  Sample {
    neighbors: Neighbors.directed(size, links, weighting),
    weights: weights_of(size, links, weighting),
  }
}

pub fn weights_of(size: Size, links: [Link], weighting: Weighting) -> Matrix {
  var weights = List.filled(size, List.filled(size, 0.0))
  for link in links { weights[link.from][link.to] = link.weight }
  for edit row in weights {
    total = sum_over(size, to => row[to])
    if weighting is :average and total > 0.0 { row = row.map(weight => weight / total) }
  }

  weights
}

pub fn floats(numbers: [Int]) -> List<F64> { numbers.map(number => F64(number)) }

pub fn show(numbers: [F64], digits: Size = 4) -> Text {
  numbers.map(number => number.to_fixed(digits)).join(" ")
}

pub fn noise(size: Size, edit rng: Rng) -> List<F64> { List.filled_by(size, _ => rng.normal()) }

pub fn sum_over(size: Size, term: fn(Int) -> F64) -> F64 {
  var total = 0.0
  for index in 0..size { total += term(index) }
  total
}

pub fn deviations(values: [F64]) -> List<F64> {
  mean = sum_over(values.size, i => values[i]) / F64(values.size)
  values.map(value => value - mean)
}

// Every order of the values.
pub fn arrangements(values: [F64]) -> Matrix {
  if values.is_empty() { return [List<F64>()] }

  var all = Matrix()
  for rest in arrangements(values[1..]) {
    for at in 0..=rest.size {
      var order = copy rest
      order.insert(at, values[0])
      all.push(order)
    }
  }

  all
}
