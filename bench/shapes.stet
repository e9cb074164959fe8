// Times `fit` on networks with hubs. Their factors are about as sparse as those of a plain row of
// places, so it fails if one takes far longer than the row.
import moran { Link, Neighbors, Weighting }
import random { Rng }
import ./timing { report, time }

const place_count = 200_000

// How the places other than the hubs are linked to each other.
type Rim = apart | in_pairs | in_a_row

// With one-way weights, a link has another weight on its way back, so the search has more to do.
type Weights = mutual | one_way(Weighting)

fn main() {
  for weights in [Weights.mutual, :one_way(:average), :one_way(:as_given)] {
    row = time_fit(moran.grid_links(1, place_count), weights)
    report("{weights}, a row", row)

    for rim in Rim.all {
      for hub_count in [1, 3] {
        took = time_fit(links_around(hub_count, rim), weights)
        report("hubs: {hub_count}, others: {rim.name}", took, limit: row * 25)
      }
    }
  }
}

// The first places are the hubs. Every other place is linked to the first, and to some of the rest.
fn links_around(hub_count: Size, rim: Rim) -> List<Link> {
  var rng = random.new(1), links = List<Link>()
  for from in hub_count..place_count {
    for to in 0..hub_count {
      if to == 0 or rng.chance(0.5) { links.push(Link { from, to }) }
    }

    if from > hub_count and (rim is :in_a_row or (rim is :in_pairs and from % 2 == 0)) {
      links.push(Link { from, to: from - 1 })
    }
  }

  links
}

fn time_fit(links: [Link], weights: Weights) -> Duration {
  var rng = random.new(2)
  values = List.filled_by(place_count, _ => rng.normal())
  time(() => moran.fit(neighbors_of(links, weights, edit rng), values, [])).took
}

fn neighbors_of(links: [Link], weights: Weights, edit rng: Rng) -> Neighbors {
  match weights {
    :mutual => Neighbors.mutual(place_count, links)
    :one_way(weighting) => {
      there = links.filter(link => link.from > link.to)
      back = there.map(link => Link { from: link.to, to: link.from, weight: 0.5 + rng.float() })
      Neighbors.directed(place_count, there + back, weighting)
    }
  }
}
