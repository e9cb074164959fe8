// Times `compare` against a lag fit on a grid, and the ordinary model and its test on a network
// with no geography, where any other model would take days. It fails if one is far too slow.
import moran { Link, Neighbors }
import random { Rng }
import ./hills { Hills }
import ./timing { report, time }

const side = 120
const network_size = 200_000

fn main() {
  var rng = random.new(1)
  time_grids(edit rng)
  time_network(edit rng)
}

fn time_grids(edit rng: Rng) {
  Hills { values, predictor } = Hills(side, edit rng)
  links = moran.grid_links(side, side, :sides_and_corners)
  for missing in [0, 1] {
    title = "a grid less {missing.with_noun("link", "links")}"
    grid = Neighbors.directed(side * side, links[missing..])
    lag = time(() => moran.fit(grid, values, [predictor])).took
    report("{title}, lag", lag)

    comparison = time(() => moran.compare(grid, values, [predictor])).took
    report("{title}, comparison", comparison, limit: lag * 10)
  }
}

fn time_network(edit rng: Rng) {
  // Each place follows one other in each fifth of the network.
  fifth = (network_size - 1) / 5
  follows = List.filled_by(5 * network_size, at => {
    Link { from: at / 5, to: (at / 5 + 1 + at % 5 * fifth + rng.below(fifth)) % network_size }
  })

  network = time(() => Neighbors.directed(network_size, follows))
  report("a network, linked", network.took)

  columns = List.filled_by(3, _ => List.filled_by(network_size, _ => rng.normal()))
  ordinary = time(() => moran.fit(network.answer, columns[0], columns[1..], :ordinary)).took
  report("a network, ordinary", ordinary)

  testing = time(() => moran.test_residuals(network.answer, columns[0], columns[1..])).took
  report("a network, ordinary and its test", ordinary + testing, limit: network.took * 25)
}
