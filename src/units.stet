// Puts a regression's results back in the caller's units, and refuses any that's too large.
import ./fit { Estimate }
import ./problem { Problem }

// Multiplies by 2 to the power of `exponent`, and divides by `divisor`.
pub fn in_units(estimate: Estimate, exponent: Int, divisor: F64 = 1.0) -> Estimate fails Problem {
  claim if succeeds { result.is_finite() }

  (fraction, divisor_exponent) = divisor.frexp()
  Estimate {
    value: unscale(estimate.value / fraction, exponent - divisor_exponent),
    standard_error: unscale(estimate.standard_error / fraction, exponent - divisor_exponent),
  }
}

pub fn unscale(number: F64, exponent: Int) -> F64 fails Problem {
  unscaled = number.ldexp(exponent)
  if not unscaled.is_finite() { fail :overflow }
  unscaled
}
