// Ways to read a fit, whatever its model.
import moran { Estimate, Fit }

// The influence, or the error model's carryover.
pub fn strength_of(fit: Fit) -> Estimate { fit.carryover else fit.influence }
