// Checks a regression's data, and lays out the columns that explain the values.
import ./fit { Model }
import ./least_squares { Basis }
import ./neighbors { Neighbors }
import ./problem { Problem }
import ./values { Scaled, are_all_equal, check, scale }

pub const intercept_column = 0

// Where a predictor and its lag are among the columns, and how it was scaled.
pub data Columns { own: Size, neighbors: Size?, exponent: Int }

pub data Design { basis: Basis, predictors: List<Columns>, isolated: Size? }

pub fn check_data(neighbors: Neighbors, values: [F64], predictors: [List<F64>], model: Model)
    fails Problem {
  place_count = neighbors.place_count()
  check(values, place_count)
  for index, predictor in predictors {
    if predictor.size != place_count or not predictor.all(x => x.is_finite()) {
      fail :bad_predictor(index)
    }
  }

  // Each parameter takes a place.
  needed = model.parameter_count(predictors.size, neighbors.has_isolated())
  if place_count < needed { fail :too_few_places(needed) }
  if are_all_equal(values) { fail :no_variation }
}

pub fn Design.new(
  neighbors: Neighbors,
  weight_unit: F64,
  predictors: [List<F64>],
  model: Model,
) -> Design fails Problem {
  claim if succeeds {
    result.predictors.size == predictors.size
      and result.predictors.all(columns => (columns.neighbors is none) == (model is not :durbin))
  }

  claim if succeeds { (result.isolated is not none) == neighbors.has_isolated() }

  var basis = Basis()
  if not basis.add(List.filled(neighbors.place_count(), 1.0)) { panic("there are no places") }

  // To W, an isolated place looks like one whose neighbors are all 0. Without an intercept of its
  // own, a single island with an ordinary value would drag the influence toward 0. It goes before
  // the predictors, since one that stood in for it would have effects that depend on where zero is.
  var isolated: Size? = none
  if neighbors.has_isolated() {
    isolated = basis.size()
    marks = neighbors.rows.map(row => if row.members.is_empty() { 1.0 } else { 0.0 })
    if not basis.add(marks) { panic("no place has a neighbor") }
  }

  found = add_predictors(edit basis, neighbors, weight_unit, predictors, model)
  Design { basis, predictors: found, isolated }
}

// Refuses the first predictor that's a mix of the columns before it, or in Durbin, whose lag is.
// With isolated places, Durbin first names the one that the other models refuse, if there is one.
fn add_predictors(
  edit basis: Basis,
  neighbors: Neighbors,
  weight_unit: F64,
  predictors: [List<F64>],
  model: Model,
) -> List<Columns> fails Problem {
  if model is :durbin and neighbors.has_isolated() {
    var without_lags = copy basis
    for index, predictor in predictors { _ = add_own(edit without_lags, predictor, index) }
  }

  var found = List<Columns>()
  for index, predictor in predictors {
    own = basis.size()
    scaled = add_own(edit basis, predictor, index)
    var columns = Columns { own, neighbors: none, exponent: scaled.exponent }
    if model is :durbin {
      columns.neighbors = basis.size()
      if not add_lag(edit basis, neighbors, weight_unit, scaled.items) {
        fail :redundant_predictor(index)
      }
    }

    found.push(columns)
  }

  found
}

// Adds the column that a predictor has in every model, and returns it.
fn add_own(edit basis: Basis, predictor: [F64], index: Size) -> Scaled fails Problem {
  scaled = scale(predictor)
  if not basis.add(scaled.items) { fail :redundant_predictor(index) }
  scaled
}

// Multiplies a column by W.
pub fn lag(neighbors: Neighbors, weight_unit: F64, column: [F64]) -> List<F64> {
  neighbors.rows.map(row => row.total / weight_unit * row.mean_of(column))
}

// Adds a column's lag to the basis, or returns false if it's a mix of what's already there.
pub fn add_lag(edit basis: Basis, neighbors: Neighbors, weight_unit: F64, column: [F64]) -> Bool {
  gross = lag(neighbors, weight_unit, column.map(item => item.abs()))
  basis.add_sums(lag(neighbors, weight_unit, column), gross)
}
