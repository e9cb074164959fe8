// Values for a square grid, which have hills and valleys and also follow a predictor.
import random { Rng }

pub data Hills { values: List<F64>, predictor: List<F64> }

pub fn Hills.new(side: Size, edit rng: Rng) -> Hills {
  predictor = List.filled_by(side * side, _ => rng.normal())
  values = List.filled_by(side * side, cell => {
    height = 3.0 * (F64(cell / side) / 5.0).sin() * (F64(cell % side) / 5.0).sin()
    height + predictor[cell] + rng.normal()
  })

  Hills { values, predictor }
}
