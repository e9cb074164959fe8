// Times a watch list of three places, on grids whose values are their row numbers. It fails if
// 10,000 places take a second, or if a million take far longer to label than to link.
import moran { LocalOptions, Neighbors }
import random
import ./timing { report, time }

fn main() {
  time_grid(100, _ => 1s)
  time_grid(1_000, linking => linking * 5)
}

// `limit_for` gives the labeling's limit, from how long the linking took.
fn time_grid(side: Size, limit_for: fn(Duration) -> Duration) {
  grid = time(() => Neighbors.mutual(side * side, moran.grid_links(side, side)))
  report("{side * side} places, linked", grid.took)

  var rng = random.new(1)
  rows = List.filled_by(side * side, place => F64(place / side))
  watch_list = [1, side / 2, side - 2].map(row => row * side + side / 2)
  options = LocalOptions { correction: :bonferroni }
  local = time(() => moran.local(grid.answer, rows, edit rng, options, watch_list))
  labels = watch_list.map(place => local.answer.places[place].label.name).join(", ")
  report("labeled {labels}", local.took, limit: limit_for(grid.took))
}
