// House prices in a made-up town of 16 by 16 blocks, with an island offshore. Trees raise a block's
// price, and each block's price pulls on those next door. Can the package see that?
import moran { Estimate, Label, Link, Neighbors }
import random { Rng }

const side = 16
const place_count = side * side + 1  // The last place is the island, which has no links.

const true_influence = 0.6
const true_coefficient = 2.0

fn main() {
  var rng = random.new(2027)
  links = moran.grid_links(side, side, :sides_and_corners)
  trees = List.filled_by(place_count, place => planted(place) + 2.0 * rng.normal())
  prices = settle_prices(links, trees, edit rng)
  neighbors = Neighbors.mutual(place_count, links)

  overall = moran.overall(neighbors, prices, edit rng)
  Console.print("Moran's I is {overall.score.to_fixed(2)} (p = {overall.p_value().to_fixed(4)})\n")

  local = moran.local(neighbors, prices, edit rng)
  for row in local.places.chunks(side) {
    Console.print(row.map(place => symbol(place.label)).join(" "))
  }

  Console.print("")
  for label in Label.all {
    Console.print("{symbol(label)} {label.name}: {local.labeled(label).size}")
  }

  fit = moran.fit(neighbors, prices, [trees])
  Console.print("\nInfluence of neighbors: {show(fit.influence)} (really {true_influence})")
  Console.print("A tree adds {show(fit.effects[0].direct)} to its own block")
  Console.print("and {show(fit.effects[0].spillover)} to all the others together")
}

// There's a park in the northwest with a car lot in it, and a rail yard with a garden in it.
fn planted(place: Int) -> F64 {
  match (place / side, place % side) {
    (3, 3) => 8.0
    (1..=5, 1..=5) => 40.0
    (12, 12) => 52.0
    (10..=14, 10..=14) => 20.0
    else => 30.0
  }
}

// Applies the model over and over, until the prices stop moving.
fn settle_prices(links: [Link], trees: [F64], edit rng: Rng) -> List<F64> {
  var neighbor_counts = List.filled(place_count, 0.0)
  for link in links { neighbor_counts[link.from] += 1.0 }

  own_worth = trees.map(count => 40.0 + true_coefficient * count + 3.0 * rng.normal())
  var prices = copy own_worth
  for _ in 0..100 {
    var next = copy own_worth
    for link in links {
      next[link.from] += true_influence * prices[link.to] / neighbor_counts[link.from]
    }

    prices = next
  }

  prices
}

table symbol(label: Label) -> Str {
  :hot_spot        => "H"
  :cold_spot       => "C"
  :high_among_low  => "+"
  :low_among_high  => "-"
  :not_significant => "."
  :isolated        => "o"
  :not_tested      => "?"
}

fn show(estimate: Estimate) -> Text {
  "{estimate.value.to_fixed(2)} ± {estimate.standard_error.to_fixed(2)}"
}
