// The regression as the textbooks write it, with full matrices. It shares no code with the package.
import math { tau }
import moran { Model }
import ./maps { Matrix, sum_over }

pub fn times(matrix: Matrix, column: [F64]) -> List<F64> {
  matrix.map(row => sum_over(row.size, j => row[j] * column[j]))
}

// I - influence * W.
pub fn feedback(weights: Matrix, influence: F64) -> Matrix {
  List.filled_by(weights.size, i => {
    List.filled_by(weights.size, j => F64(Int(i == j)) - influence * weights[i][j])
  })
}

// Returns the inverse and the logarithm of the determinant's size, by Gauss-Jordan elimination.
pub fn invert(matrix: Matrix) -> (Matrix, F64) {
  n = matrix.size
  var rows = List.filled_by(n, i => matrix[i] + List.filled_by(n, j => F64(Int(i == j))))
  var log_determinant = 0.0
  for k in 0..n {
    largest = rows[k..].find_max_by(row => row[k].abs()) else panic("a row is left")
    rows.swap(k, k + largest)
    pivot = rows[k][k]
    log_determinant += pivot.abs().ln()
    rows[k] = rows[k].map(entry => entry / pivot)
    for i in 0..n {
      amount = if i == k { 0.0 } else { rows[i][k] }
      for j in 0..2 * n { rows[i][j] -= amount * rows[k][j] }
    }
  }

  (rows.map(row => copy row[n..]), log_determinant)
}

// The size of the largest eigenvalue, from how fast the matrix's powers grow (Gelfand's formula).
pub fn radius(matrix: Matrix) -> F64 {
  n = matrix.size
  var power = copy matrix, log_radius = 0.0
  for squarings in 0..50 {
    size = sum_over(n, i => sum_over(n, j => power[i][j].abs()))
    if size == 0.0 { return 0.0 }
    log_radius += size.ln() / F64(2).powi(squarings)
    power = List.filled_by(n, i => {
      List.filled_by(n, j => sum_over(n, k => power[i][k] * power[k][j]) / (size * size))
    })
  }

  log_radius.exp()
}

// The first influence below 0 that makes I - influence * W singular, if W's eigenvalues are real.
pub fn two_way_limit(weights: Matrix) -> F64 {
  largest = radius(weights)
  1.0 / (largest * (1.0 - radius(feedback(weights, 1.0 / largest))))
}

// The parameters are the influence, the noise's deviation, and a coefficient for each column. In
// the error model, the carryover takes the influence's place.
pub data Plain { weights: Matrix, values: List<F64>, columns: Matrix, is_error: Bool }

pub fn Plain.new(take weights: Matrix, values: [F64], predictors: Matrix, model: Model) -> Plain {
  Plain {
    columns: columns_of(weights, predictors, model),
    weights,
    values,
    is_error: model is :error,
  }
}

// The intercept, each predictor and in Durbin its lag, and then any isolated places' intercept.
pub fn columns_of(weights: Matrix, predictors: Matrix, model: Model) -> Matrix {
  var columns: Matrix = [List.filled(weights.size, 1.0)]
  for predictor in predictors {
    columns.push(predictor)
    if model is :durbin { columns.push(times(weights, predictor)) }
  }

  isolated = weights.map(row => F64(Int(row.all(weight => weight == 0.0))))
  if isolated.has(1.0) { columns.push(isolated) }
  columns
}

pub fn Plain.residuals(self, parameters: [F64]) -> List<F64> {
  own_part = times(feedback(@weights, parameters[0]), @values)
  columns = @columns_at(parameters[0])
  List.filled_by(@values.size, i => {
    own_part[i] - sum_over(columns.size, k => columns[k][i] * parameters[2 + k])
  })
}

fn Plain.columns_at(self, carryover: F64) -> Matrix {
  if @is_error {
    @columns.map(column => times(feedback(@weights, carryover), column))
  } else {
    @columns
  }
}

pub fn Plain.log_likelihood(self, parameters: [F64]) -> F64 {
  variance = parameters[1] * parameters[1]
  residuals = @residuals(parameters)
  invert(feedback(@weights, parameters[0])).1
    - sum_over(residuals.size, i => (tau * variance).ln() + residuals[i].powi(2) / variance) / 2.0
}

// The parameters with this influence, and the coefficients and the noise that are best for it.
pub fn Plain.best_at(self, influence: F64) -> List<F64> {
  own_part = times(feedback(@weights, influence), @values)
  columns = @columns_at(influence)
  products = columns.map(column => times(columns, column))
  coefficients = times(invert(products).0, times(columns, own_part))
  residuals = @residuals([influence, 0.0] + coefficients)
  noise = (sum_over(residuals.size, i => residuals[i].powi(2)) / F64(residuals.size)).sqrt()
  [influence, noise] + coefficients
}

pub fn Plain.profile(self, influence: F64) -> F64 { @log_likelihood(@best_at(influence)) }

// The inverse of the observed information.
pub fn Plain.covariance(self, parameters: [F64]) -> Matrix {
  information = List.filled_by(parameters.size, i => {
    gradient(parameters, near => -derivative(near, i, nearer => @log_likelihood(nearer)))
  })

  invert(information).0
}

pub fn gradient(point: [F64], f: fn([F64]) -> F64) -> List<F64> {
  List.filled_by(point.size, axis => derivative(point, axis, f))
}

fn derivative(point: [F64], axis: Int, f: fn([F64]) -> F64) -> F64 {
  var above = copy point, below = copy point
  above[axis] += 3e-5
  below[axis] -= 3e-5
  (f(above) - f(below)) / 6e-5
}
