// A number together with its first two derivatives with respect to one variable. Running a
// calculation on these gives its derivatives, with none of the error of finite differences.
import math

pub data Jet { value: F64, slope: F64 = 0.0, curvature: F64 = 0.0 }

pub Jet is vector (value as real)

pub fn Jet.variable(value: F64) -> Jet { Jet { value, slope: 1.0 } }

pub fn Jet.times(self, other: Jet) -> Jet {
  Jet {
    value: @value * other.value,
    slope: @slope * other.value + @value * other.slope,
    curvature: @curvature * other.value + 2.0 * @slope * other.slope + @value * other.curvature,
  }
}

pub fn Jet.over(self, other: Jet) -> Jet {
  value = @value / other.value
  slope = (@slope - value * other.slope) / other.value
  curvature = (@curvature - 2.0 * slope * other.slope - value * other.curvature) / other.value
  Jet { value, slope, curvature }
}

pub fn Jet.ln(self) -> Jet {
  slope = @slope / @value
  Jet { value: @value.ln(), slope, curvature: @curvature / @value - slope * slope }
}

// The value this far along the parabola that has these derivatives.
pub fn Jet.ahead(self, distance: F64) -> F64 {
  @value + distance * (@slope + distance * @curvature / 2.0)
}

// The same parabola, starting from this far along it.
pub fn Jet.moved(self, distance: F64) -> Jet {
  Jet { ..self, value: @ahead(distance), slope: @slope + distance * @curvature }
}

// The parabola's highest value within this distance, on either side.
pub fn Jet.highest_within(self, radius: F64) -> F64 {
  is_top_inside = @slope.abs() < -@curvature * radius
  @ahead(if is_top_inside { -@slope / @curvature } else { radius.copysign(@slope) })
}

// A parabola that's never under this one's square within this distance, on either side.
pub fn Jet.square_within(self, radius: F64) -> Jet {
  steepest = @slope.abs() + radius * @curvature.abs() / 2.0
  Jet { ..self * self, curvature: 2.0 * (@value * @curvature + steepest * steepest) }
}

pub fn sum(terms: [Jet]) -> Jet {
  Jet {
    value: math.exact_sum(terms.map(term => term.value)),
    slope: math.exact_sum(terms.map(term => term.slope)),
    curvature: math.exact_sum(terms.map(term => term.curvature)),
  }
}
