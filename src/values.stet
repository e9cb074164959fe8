// Checks the caller's numbers, and takes their units away so that squares of them can't overflow.
import math
import ./problem { Problem }

// Standardized amounts that are closer than this count as equal. Otherwise rounding would break
// ties, which are common in counts and in yes-or-no data, and make p-values too small.
pub const tie = 1e-10

pub fn check(values: [F64], place_count: Size) fails Problem {
  if values.size != place_count { fail :wrong_value_count }
  if values.find_where(value => not value.is_finite()) is some(place) { fail :bad_value(place) }
}

pub fn are_all_equal(values: [F64]) -> Bool { values.all(value => value == values[0]) }

// The original numbers are `items` times 2 to the power of `exponent`.
pub data Scaled { items: List<F64>, exponent: Int }

// Brings the largest number close to 1. Scaling by a power of two loses none of its digits.
pub fn scale(values: [F64]) -> Scaled {
  claim if are_ordinary(values) { keeps_order(values, result.items) }

  var largest = 0.0
  for value in values {
    invariant if are_ordinary(values) { is_ordinary(largest) and largest >= 0.0 }

    largest = max(largest, value.abs())
  }

  (_, exponent) = largest.frexp()
  prove if are_ordinary(values) { -1_000 <= exponent <= 1_000 } by { ordinary_exponent(largest) }
  prove if are_ordinary(values) {
    every a in 0..values.size {
      every b in 0..values.size {
        if values[a].ldexp(-exponent) > values[b].ldexp(-exponent) { values[a] > values[b] }
      }
    }
  } by {
    scaling_keeps_order(values, -exponent)
  }

  Scaled { items: values.map(value => value.ldexp(-exponent)), exponent }
}

// Returns how many standard deviations each value is above the mean, or zeros if all are equal.
pub fn standardize(values: [F64]) -> List<F64> {
  claim result.size == values.size
  claim if are_ordinary(values) { keeps_order(values, result) }
  tested claim keeps_order(values, result)

  if are_all_equal(values) { return List.filled(values.size, 0.0) }

  // The second pass removes the first mean's rounding error, which matters if the spread is tiny.
  deviations = center(center(scale(values).items))

  // `abs` changes nothing, but the prover can't tell that a sum of squares is never -0.
  spread = (math.dot(deviations, deviations) / F64(values.size)).sqrt().abs()
  prove if are_ordinary(values) { keeps_order(values, deviations) }
  prove keeps_order(deviations, deviations.map(deviation => deviation / spread))
  deviations.map(deviation => deviation / spread)
}

fn center(values: [F64]) -> List<F64> {
  claim keeps_order(values, result)

  mean = math.exact_sum(values) / F64(values.size)
  values.map(value => value - mean)
}

// There's one finite value for each place, and they aren't all the same.
pub spec fn vary_across(values: [F64], place_count: Int) -> Bool {
  values.size == place_count
    and values.all(value => value.is_finite())
    and any at in 0..values.size { values[at] != values[0] }
}

// Rounding may make two numbers equal, but never swaps them.
pub spec fn keeps_order(before: [F64], after: [F64]) -> Bool {
  after.size == before.size and every a in 0..before.size {
    every b in 0..before.size {
      if after[a] > after[b] { before[a] > before[b] }
    }
  }
}

// The prover can't follow a scaling at the very ends of a float's range.
pub spec fn are_ordinary(values: [F64]) -> Bool { values.all(value => is_ordinary(value)) }

spec fn is_ordinary(value: F64) -> Bool { value == 0.0 or 1e-300 <= value.abs() <= 1e300 }

proof fn ordinary_exponent(value: F64) {
  require is_ordinary(value) and value >= 0.0

  claim -1_000 <= value.frexp().1 <= 1_000 by { unfold F64.frexp }
}

proof fn scaling_keeps_order(values: [F64], exponent: Int) {
  require -1_000 <= exponent <= 1_000

  claim every a in 0..values.size {
    every b in 0..values.size {
      if values[a].ldexp(exponent) > values[b].ldexp(exponent) { values[a] > values[b] }
    }
  }
}
