// Checks the caller's numbers, and takes their units away so that squares of them can't overflow.
import math
import ./problem { Problem }

// Standardized amounts that are closer than this count as equal. Otherwise rounding would break
// ties, which are common in counts and in yes-or-no data, and make p-values too small.
pub const tie = 1e-10

pub fn check(values: [F64], place_count: Size) fails Problem {
  if values.size != place_count { fail :wrong_value_count }
  if values.find_where(value => not value.is_finite()) is some(place) { fail :bad_value(place) }
}

pub fn are_all_equal(values: [F64]) -> Bool { values.all(value => value == values[0]) }

// The original numbers are `items` times 2 to the power of `exponent`.
pub data Scaled { items: List<F64>, exponent: Int }

// Brings the largest number close to 1. Scaling by a power of two loses none of its digits.
pub fn scale(values: [F64]) -> Scaled {
  var largest = 0.0
  for value in values { largest = max(largest, value.abs()) }
  (_, exponent) = largest.frexp()
  Scaled { items: values.map(value => value.ldexp(-exponent)), exponent }
}

// Returns how many standard deviations each value is above the mean, or zeros if all are equal.
pub fn standardize(values: [F64]) -> List<F64> {
  claim result.size == values.size

  if are_all_equal(values) { return List.filled(values.size, 0.0) }

  // The second pass removes the first mean's rounding error, which matters if the spread is tiny.
  deviations = center(center(scale(values).items))
  spread = (math.dot(deviations, deviations) / F64(values.size)).sqrt()
  deviations.map(deviation => deviation / spread)
}

fn center(values: [F64]) -> List<F64> {
  mean = math.exact_sum(values) / F64(values.size)
  values.map(value => value - mean)
}
