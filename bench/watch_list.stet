// Times a watch list of three places, on grids whose values are their row numbers. It exits with 1
// if 10,000 places take a second, or if a million take far longer to label than to link.
import moran { LocalOptions, Neighbors }
import random

fn main() -> u8 {
  (_, small) = time_grid(100)
  (linking, large) = time_grid(1_000)
  u8(Int(small >= 1s or large > linking * 5))
}

// Returns how long the linking and the labeling took.
fn time_grid(side: Size) -> (Duration, Duration) {
  var rng = random.new(1), start = Clock.monotonic()
  neighbors = Neighbors.mutual(side * side, moran.grid_links(side, side))
  linking = Clock.monotonic() - start

  rows = List.filled_by(side * side, place => F64(place / side))
  watch_list = [1, side / 2, side - 2].map(row => row * side + side / 2)
  start = Clock.monotonic()
  local =
    moran.local(neighbors, rows, edit rng, LocalOptions { correction: :bonferroni }, watch_list)
  labeling = Clock.monotonic() - start

  labels = watch_list.map(place => local.places[place].label.name).join(", ")
  Console.print("{rows.size} places ({labels}), linking: {linking}, labeling: {labeling}")
  (linking, labeling)
}
