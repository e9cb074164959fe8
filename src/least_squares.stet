// Ordinary least squares, by Gram-Schmidt.
import math

// A column counts as a mix of the others if they explain all but this much of its length.
const negligible = 1e-11

// It also does if what's left is within this much of all the terms in the mix. Those can be far
// larger than the column, as two dates are beside the time between them, and so can their rounding.
const rounding = 1e-14

// Some columns, as perpendicular `axes` of length 1. Column k is the sum of the first k + 1 axes,
// times `coordinates[k]`. In other words, it's their QR factorization.
pub type Basis {
  pub readonly axes: List<List<F64>>,
  coordinates: List<List<F64>>,
  // How long each column would be if none of its terms canceled out.
  gross_lengths: List<F64>,
}

pub data Solution { coefficients: List<F64>, residuals: List<F64> }

pub fn Basis.new() -> Basis { Basis { axes: [], coordinates: [], gross_lengths: [] } }

pub fn Basis.size(self) -> Size { @axes.size }

// Adds a column, or returns false if it's a mix of those that are already there.
pub fn Basis.add(edit self, column: [F64]) -> Bool { @add_sums(column, column) }

// The same for a column of sums. `gross` has what each would be if its terms all had one sign.
pub fn Basis.add_sums(edit self, column: [F64], gross: [F64]) -> Bool {
  (along, rest) = @project(column)
  gross_length = length(gross)
  if length(rest) <= @tolerance(column, along, gross_length) { return false }

  @push(along, rest, gross_length)
  true
}

// How far off a fit of this column may be, and still count as exact.
pub fn Basis.exact_length(self, column: [F64]) -> F64 {
  @tolerance(column, @project(column).0, length(column))
}

// What share of a column's residuals could be from the last few digits of the numbers behind them.
pub fn Basis.input_rounding(self, column: [F64]) -> F64 {
  4.0 * F64.epsilon() * @gross_of_residuals(column) / length(@project(column).1)
}

fn Basis.tolerance(self, column: [F64], along: [F64], gross_length: F64) -> F64 {
  negligible * length(column) + rounding * (gross_length + @gross_of_mix(along))
}

// How long the mix with these coordinates would be if none of its terms canceled out.
fn Basis.gross_of_mix(self, along: [F64]) -> F64 {
  math.dot(@coefficients_of(along).map(amount => amount.abs()), @gross_lengths)
}

// The same for an axis, which is a mix of the columns up to its own.
pub fn Basis.gross_of_axis(self, k: Size) -> F64 {
  @gross_of_mix(List.filled_by(@axes.size, j => F64(Int(j == k))))
}

// The same for a column's residuals.
pub fn Basis.gross_of_residuals(self, column: [F64]) -> F64 {
  length(column) + @gross_of_mix(@project(column).0)
}

// Adds a column that's known not to be a mix of the others, however close it comes.
pub fn Basis.force(edit self, column: [F64]) {
  (along, rest) = @project(column)
  @push(along, rest, length(column))
}

// A column's coordinates along the axes. It's added first, unless they already span it to the last
// digit.
pub fn Basis.coordinates_of(edit self, column: [F64]) -> List<F64> {
  (along, rest) = @project(column)
  if length(rest) <= F64.epsilon() * length(column) { return along }

  @push(along, rest, length(column))
  along + [length(rest)]
}

fn Basis.push(edit self, along: [F64], rest: [F64], gross_length: F64) {
  rest_length = length(rest)
  @axes.push(rest.map(item => item / rest_length))
  @coordinates.push(along + [rest_length])
  @gross_lengths.push(gross_length)
}

// What the columns become when a linear map turns their axes into the columns of `mapped`.
pub fn Basis.under(self, mapped: Basis) -> Basis {
  var basis = Basis()
  for along in @coordinates {
    var column = List.filled(mapped.axes[0].size, 0.0)
    for k, amount in along {
      for j, part in mapped.coordinates[k] { column[j] += amount * part }
    }

    basis.force(column)
  }

  basis
}

// Finds the mix of the columns that comes closest to `target`.
pub fn Basis.solve(self, target: [F64]) -> Solution {
  (along, residuals) = @project(target)
  Solution { coefficients: @coefficients_of(along), residuals }
}

// The mix of the columns that has these coordinates along the axes.
pub fn Basis.coefficients_of(self, along: [F64]) -> List<F64> {
  var coefficients = copy along
  for k in reverse 0..coefficients.size {
    coefficients[k] /= @coordinates[k][k]
    for j in 0..k { coefficients[j] -= @coordinates[k][j] * coefficients[k] }
  }

  coefficients
}

// The variance of a weighted sum of the coefficients, if the noise has a variance of 1.
pub fn Basis.variance(self, weights: [F64]) -> F64 {
  along = @along_with_products(weights)
  math.dot(along, along)
}

// The mix of the columns that has these dot products with them.
pub fn Basis.mix_with_products(self, products: [F64]) -> List<F64> {
  @mix_of_axes(@along_with_products(products))
}

fn Basis.along_with_products(self, products: [F64]) -> List<F64> {
  require products.size == @axes.size

  var along = List<F64>()
  for k, column in @coordinates {
    along.push((products[k] - math.dot(column[..k], along)) / column[k])
  }

  along
}

pub fn Basis.mix_of_axes(self, along: [F64]) -> List<F64> {
  var mix = List.filled(@axes[0].size, 0.0)
  for k, axis in @axes {
    for i in 0..mix.size { mix[i] += along[k] * axis[i] }
  }

  mix
}

// Splits a column into its coordinates along the axes, and what's left.
fn Basis.project(self, column: [F64]) -> (List<F64>, List<F64>) {
  var along = List.filled(@axes.size, 0.0), rest = copy column

  // One pass doesn't leave the rest perpendicular if the columns are nearly parallel.
  for _ in 0..2 {
    for k, axis in @axes {
      amount = math.dot(axis, rest)
      along[k] += amount
      for i in 0..rest.size { rest[i] -= amount * axis[i] }
    }
  }

  (along, rest)
}

pub fn length(column: [F64]) -> F64 { math.dot(column, column).sqrt() }

pub fn minus_multiple(column: [F64], amount: F64, other: [F64]) -> List<F64> {
  List.filled_by(column.size, place => column[place] - amount * other[place])
}
