// Ordinary least squares, by Gram-Schmidt.
import math

// A column counts as a mix of the others if they explain all but this much of its length.
const negligible = 1e-11

// Some columns, as perpendicular `axes` of length 1. Column k is the sum of the first k + 1 axes,
// times `coordinates[k]`. In other words, it's their QR factorization.
pub type Basis { axes: List<List<F64>>, coordinates: List<List<F64>> }

pub data Solution { coefficients: List<F64>, residuals: List<F64> }

pub fn Basis.new() -> Basis { Basis { axes: [], coordinates: [] } }

pub fn Basis.size(self) -> Size { @axes.size }

// Adds a column, or returns false if it's a mix of those that are already there.
pub fn Basis.add(edit self, column: [F64]) -> Bool {
  (along, rest) = @project(column)
  if is_negligible(rest, column) { return false }

  rest_length = length(rest)
  @axes.push(rest.map(item => item / rest_length))
  @coordinates.push(along + [rest_length])
  true
}

// Finds the mix of the columns that comes closest to `target`.
pub fn Basis.solve(self, target: [F64]) -> Solution {
  (along, residuals) = @project(target)
  var coefficients = along
  for k in reverse 0..coefficients.size {
    coefficients[k] /= @coordinates[k][k]
    for j in 0..k { coefficients[j] -= @coordinates[k][j] * coefficients[k] }
  }

  Solution { coefficients, residuals }
}

// The variance of a weighted sum of the coefficients, if the noise has a variance of 1.
pub fn Basis.variance(self, weights: [F64]) -> F64 {
  require weights.size == @axes.size

  var solved = List<F64>()
  for k, column in @coordinates {
    solved.push((weights[k] - math.dot(column[..k], solved)) / column[k])
  }

  math.dot(solved, solved)
}

// Whether `rest`, which is left over from explaining `column`, is only rounding error.
pub fn is_negligible(rest: [F64], column: [F64]) -> Bool {
  length(rest) <= negligible * length(column)
}

// Splits a column into its coordinates along the axes, and what's left.
fn Basis.project(self, column: [F64]) -> (List<F64>, List<F64>) {
  var along = List.filled(@axes.size, 0.0), rest = copy column

  // One pass doesn't leave the rest perpendicular if the columns are nearly parallel.
  for _ in 0..2 {
    for k, axis in @axes {
      amount = math.dot(axis, rest)
      along[k] += amount
      for i in 0..rest.size { rest[i] -= amount * axis[i] }
    }
  }

  (along, rest)
}

fn length(column: [F64]) -> F64 { math.dot(column, column).sqrt() }
