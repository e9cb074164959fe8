// Times `fit` on networks with hubs, beside a plain row of as many places. Exits with 1 if one of
// them takes far longer than the row.
import moran { Link, Neighbors }
import random

const place_count = 200_000

fn main() -> u8 {
  row = time_fit(moran.grid_links(1, place_count))
  star = time_fit(List.filled_by(place_count - 1, at => Link { from: 0, to: at + 1 }))
  Console.print("row: {row}\nstar: {star}")
  u8(Int(star > row * 20))
}

fn time_fit(links: [Link]) -> Duration {
  var rng = random.new(1)
  values = List.filled_by(place_count, _ => rng.normal())
  start = Clock.monotonic()
  _ = moran.fit(Neighbors.mutual(place_count, links), values, [])
  Clock.monotonic() - start
}
