// Times each call on a square grid with hills and valleys. Its one argument is the grid's side.
import moran { Neighbors }
import random
import ./hills { Hills }
import ./timing { report, time }

fn main() -> u8 {
  side = side_argument() else {
    Log.line("usage: bench SIDE")
    return 2
  }

  var rng = random.new(1)
  Hills { values, predictor } = Hills(side, edit rng)
  grid = time(() => Neighbors.mutual(side * side, moran.grid_links(side, side, :sides_and_corners)))
  report("{values.size} places", grid.took)

  overall = time(() => moran.overall(grid.answer, values, edit rng))
  report("overall score {overall.answer.score.to_fixed(6)}", overall.took)

  local = time(() => moran.local(grid.answer, values, edit rng))
  report("{local.answer.labeled(:hot_spot).size} hot spots", local.took)

  fit = time(() => moran.fit(grid.answer, values, [predictor]))
  report("influence {fit.answer.influence.value.to_fixed(6)}", fit.took)
  0
}

fn side_argument() -> Size? {
  [side] = Env.args() else return none
  Size.of(try side.to_int())
}
