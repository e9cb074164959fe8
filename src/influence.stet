// Finds the lag and Durbin models' most likely influence.
//
// Their noise is convex in the influence, so there's only one peak wherever the pivots' geometric
// mean is concave. It is on a two-way map, whose eigenvalues are real, and it is above 0 on any
// map. The rest needs a survey.
import ./ceiling { Probe }
import ./feedback { Feedback }
import ./jet { Jet }
import ./likelihood { Noise, Peak, Survey }
import ./problem { Problem }

// How the sum of squared residuals depends on the influence.
pub data Misfit { place_count: Size, least: F64, least_at: F64, growth: F64 }

pub fn Misfit.noise_variance(self, influence: F64) -> Jet {
  distance = Jet.variable(influence) - @least_at
  (distance * distance * @growth + @least) / F64(@place_count)
}

pub Misfit is Noise {
  fn log_likelihood(self, influence: F64, log_determinant: Jet) -> Jet {
    log_determinant + likelihood.of_noise(@noise_variance(influence), @place_count)
  }

  fn may_exceed(self, height: F64, probe: Probe, ceiling: Jet, end: F64) -> Bool {
    // The ceiling's square is under this parabola, and the noise's variance is a parabola too.
    span = end - probe.strength
    steepest = max(ceiling.slope.abs(), (ceiling.slope + span * ceiling.curvature / 2.0).abs())
    square = Jet {
      value: 1.0,
      slope: 2.0 * ceiling.slope,
      curvature: 2.0 * (ceiling.curvature + steepest * steepest),
    }

    // To pass the height, the square has to be more than this multiple of the variance.
    variance = @noise_variance(probe.strength)
    gap = height - @log_likelihood(probe.strength, probe.log_determinant).value
    multiple = (2.0 * gap / F64(@place_count)).exp() / variance.value

    excess = square - variance * multiple
    turn = -excess.slope / excess.curvature
    [span, if 0.0 < turn / span < 1.0 { turn } else { span }].any(distance => {
      square.ahead(distance) > multiple * @noise_variance(probe.strength + distance).value
    })
  }
}

// The caller's own rounding may change the noise by `input_rounding` of its length.
pub fn maximize(feedback: Feedback, misfit: Misfit, input_rounding: F64) -> Peak fails Problem {
  reach = reach(feedback, misfit)
  if feedback.is_two_way { return likelihood.climb(feedback, misfit, 0.0, reach) }

  origin = ceiling.probe(feedback, 0.0) else panic("0 is always in range")
  var survey = Survey(misfit, origin, misfit.place_count, input_rounding)

  // Above 0 the determinant only falls, so there's a peak there only if the noise falls too.
  if misfit.least_at > 0.0 {
    above = likelihood.climb(feedback, misfit, 0.0, reach)
    survey.offer(above.strength, above.log_likelihood)
  }

  end = survey.cover(feedback, misfit, origin, -reach)
  if survey.is_runaway() { fail :runaway_influence }
  likelihood.climb(feedback, misfit, survey.best_at, -end)
}

// Returns a distance from 0 that the answer is within.
fn reach(feedback: Feedback, misfit: Misfit) -> F64 {
  // Beyond this the squared residuals are over four times what they are at 0. The determinant is
  // under 2 for each place, which can't make up for that.
  hopeless = 3.0 * (misfit.least / misfit.growth + misfit.least_at * misfit.least_at).sqrt()

  // A two-way map's range may be longer below 0, which matters if the residuals shrink that way.
  side = if feedback.is_two_way and misfit.least_at < 0.0 { -1.0 } else { 1.0 }
  likelihood.reach_toward(feedback, side, hopeless)
}
