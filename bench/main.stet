// Times each call on a square grid with hills and valleys. Its one argument is the grid's side.
import moran { Neighbors }
import random

fn main() -> u8 {
  side = side_argument() else {
    Log.line("usage: bench SIDE")
    return 2
  }

  var rng = random.new(1)
  predictor = List.filled_by(side * side, _ => rng.normal())
  values = List.filled_by(side * side, cell => {
    hills = 3.0 * (F64(cell / side) / 5.0).sin() * (F64(cell % side) / 5.0).sin()
    hills + predictor[cell] + rng.normal()
  })

  var start = Clock.monotonic()
  neighbors = Neighbors.mutual(side * side, moran.grid_links(side, side, :sides_and_corners))
  report(edit start, "{values.size} places")

  overall = moran.overall(neighbors, values, edit rng)
  report(edit start, "overall score {overall.score.to_fixed(6)}")

  local = moran.local(neighbors, values, edit rng)
  report(edit start, "{local.labeled(:hot_spot).size} hot spots")

  fit = moran.fit(neighbors, values, [predictor])
  report(edit start, "influence {fit.influence.value.to_fixed(6)}")
  0
}

fn side_argument() -> Size? {
  [side] = Env.args() else return none
  Size.of(try side.to_int())
}

fn report(edit start: MonotonicTime, finding: Str) {
  Console.print("{finding} in {Clock.monotonic() - start}")
  start = Clock.monotonic()
}
