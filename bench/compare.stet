// Times `compare` against a lag fit on a grid, and the ordinary model and its test on a network
// with no geography, where any other model would take days. It exits with 1 if one is far too slow.
import moran { Link, Neighbors }
import random

const side = 120
const network_size = 200_000

fn main() -> u8 {
  var rng = random.new(1), is_slow = false
  predictor = List.filled_by(side * side, _ => rng.normal())
  values = List.filled_by(side * side, cell => {
    3.0 * (F64(cell / side) / 5.0).sin() * (F64(cell % side) / 5.0).sin()
      + predictor[cell]
      + rng.normal()
  })

  links = moran.grid_links(side, side, :sides_and_corners)
  for missing in [0, 1] {
    grid = Neighbors.directed(side * side, links[missing..])
    lag = time(() => { _ = moran.fit(grid, values, [predictor]) })
    comparison = time(() => { _ = moran.compare(grid, values, [predictor]) })
    Console.print(
      "a grid less {missing.with_noun("link", "links")}, lag: {lag}, comparison: {comparison}"
    )
    if comparison > lag * 10 { is_slow = true }
  }

  // Each place follows one other in each fifth of the network.
  fifth = (network_size - 1) / 5
  follows = List.filled_by(5 * network_size, at => {
    Link { from: at / 5, to: (at / 5 + 1 + at % 5 * fifth + rng.below(fifth)) % network_size }
  })

  start = Clock.monotonic()
  network = Neighbors.directed(network_size, follows)
  building = Clock.monotonic() - start
  columns = List.filled_by(3, _ => List.filled_by(network_size, _ => rng.normal()))
  ordinary = time(() => { _ = moran.fit(network, columns[0], columns[1..], :ordinary) })
  testing = time(() => { _ = moran.test_residuals(network, columns[0], columns[1..]) })
  Console.print("a network, building: {building}, ordinary: {ordinary}, test: {testing}")
  u8(Int(is_slow or ordinary + testing > building * 25))
}

fn time(work: fn() fails moran.Problem) -> Duration {
  start = Clock.monotonic()
  work()
  Clock.monotonic() - start
}
