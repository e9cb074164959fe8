// Finds the most likely influence. The coefficients and the noise that are best for a given
// influence have closed forms, so this is a search along one line.
//
// The likelihood grows with the pivots' geometric mean, divided by the noise. The noise is convex
// in the influence, so there's only one peak wherever that mean is concave. It is on a two-way map,
// whose eigenvalues are real, and it is above 0 on any map. The rest needs a survey.
import math { tau }
import ./ceiling { Probe }
import ./feedback { Factors, Feedback }
import ./jet { Jet }
import ./problem { Problem }

// The search stops when it's within this many standard errors of a peak.
const precision = 1e-7

// Rounding may seem to move a peak by this share of its influence.
const blur = 1e-12

// Two log likelihoods are tied if they differ by less than this much for each place.
const negligible = 1e-12

// What a search needs to know of a model. The error model's carryover takes the influence's part.
pub trait Noise {
  // The log likelihood of an influence, with the coefficients and the noise that are best for it.
  log_likelihood(self, influence: F64, log_determinant: Jet) -> Jet

  // Whether the ceiling lets the log likelihood pass this height, between the probe and `end`.
  may_exceed(self, height: F64, probe: Probe, ceiling: Jet, end: F64) -> Bool
}

// How the sum of squared residuals depends on the influence.
pub data Misfit { place_count: Size, least: F64, least_at: F64, growth: F64 }

pub fn Misfit.noise_variance(self, influence: F64) -> Jet {
  distance = Jet.variable(influence) - @least_at
  (distance * distance * @growth + @least) / F64(@place_count)
}

Misfit is Noise {
  fn log_likelihood(self, influence: F64, log_determinant: Jet) -> Jet {
    log_determinant + of_noise(@noise_variance(influence), @place_count)
  }

  fn may_exceed(self, height: F64, probe: Probe, ceiling: Jet, end: F64) -> Bool {
    // The ceiling's square is under this parabola, and the noise's variance is a parabola too.
    span = end - probe.influence
    steepest = max(ceiling.slope.abs(), (ceiling.slope + span * ceiling.curvature / 2.0).abs())
    square = Jet {
      value: 1.0,
      slope: 2.0 * ceiling.slope,
      curvature: 2.0 * (ceiling.curvature + steepest * steepest),
    }

    // To pass the height, the square has to be more than this multiple of the variance.
    variance = @noise_variance(probe.influence)
    gap = height - @log_likelihood(probe.influence, probe.log_determinant).value
    multiple = (2.0 * gap / F64(@place_count)).exp() / variance.value

    excess = square - variance * multiple
    turn = -excess.slope / excess.curvature
    [span, if 0.0 < turn / span < 1.0 { turn } else { span }].any(distance => {
      square.ahead(distance) > multiple * @noise_variance(probe.influence + distance).value
    })
  }
}

pub data Peak { influence: F64, log_likelihood: Jet, factors: Factors }

pub fn maximize(feedback: Feedback, misfit: Misfit, doubt: F64 = 0.0) -> Peak fails Problem {
  reach = reach(feedback, misfit)
  if feedback.is_two_way { return climb(feedback, misfit, 0.0, reach) }

  origin = ceiling.probe(feedback, 0.0) else panic("0 is always in range")
  var survey = Survey(misfit, origin, misfit.place_count, doubt)

  // Above 0 the determinant only falls, so there's a peak there only if the noise falls too.
  if misfit.least_at > 0.0 {
    above = climb(feedback, misfit, 0.0, reach)
    survey.offer(above.influence, above.log_likelihood)
  }

  end = survey.cover(feedback, misfit, origin, -reach)
  if survey.is_runaway() { fail :runaway_influence }
  climb(feedback, misfit, survey.best_at, -end)
}

// The log likelihood of independent normal noise whose mean square is its variance.
pub fn of_noise(variance: Jet, place_count: Size) -> Jet {
  ((variance * tau).ln() + 1.0) * (F64(place_count) / -2.0)
}

// Returns a distance from 0 that the answer is within.
fn reach(feedback: Feedback, misfit: Misfit) -> F64 {
  // Beyond this the squared residuals are over four times what they are at 0. The determinant is
  // under 2 for each place, which can't make up for that.
  hopeless = 3.0 * (misfit.least / misfit.growth + misfit.least_at * misfit.least_at).sqrt()

  // A two-way map's range may be longer below 0, which matters if the residuals shrink that way.
  side = if feedback.is_two_way and misfit.least_at < 0.0 { -1.0 } else { 1.0 }
  reach_toward(feedback, side, hopeless)
}

// Returns a distance from 0 that's hopeless or out of range, on the side with this sign.
pub fn reach_toward(feedback: Feedback, side: F64, hopeless: F64) -> F64 {
  // Averaged weights stop fading at 1, so the first try is often enough.
  var distance = 1.1
  while distance < hopeless and feedback.factor(side * distance) is not none { distance *= 2.0 }
  distance
}

// The most likely influence so far, and the log likelihood at any edge that wasn't ruled out.
pub type Survey {
  pub readonly best_at: F64 = 0.0,
  pub readonly best: Jet,
  at_edge: F64 = -F64.infinity(),
  pub readonly tie: F64,
}

// Influences that haven't been ruled out. With no outer probe, they go on to the edge.
type Stretch { inner: Frozen<Probe>, outer: Frozen<Probe>? }

// The caller's own rounding may change the noise by `doubt` of its length.
pub fn Survey.new(noise: any Noise, origin: Probe, place_count: Size, doubt: F64) -> Survey {
  Survey {
    best: noise.log_likelihood(0.0, origin.log_determinant),
    tie: max(negligible, doubt) * F64(place_count),
  }
}

// Whether the best is no better than the edge. A climb couldn't tell, since the edge may be level.
pub fn Survey.is_runaway(self) -> Bool { @at_edge > @best.value - @tie }

pub fn Survey.note_edge(edit self, log_likelihood: Jet) {
  @at_edge = max(@at_edge, log_likelihood.value)
}

fn Survey.offer(edit self, influence: F64, log_likelihood: Jet) {
  if log_likelihood.value > @best.value { (@best_at, @best) = (influence, log_likelihood) }
}

// Splits the range between 0 and `furthest` until no stretch of it could hold anything better than
// the best. Returns the nearest influence that was out of range, or else `furthest`.
pub fn Survey.cover(
  edit self,
  feedback: Feedback,
  noise: any Noise,
  take origin: Probe,
  furthest: F64,
) -> F64 {
  var end = furthest, stretches = Deque<Stretch>()
  stretches.push_back(Stretch { inner: Frozen.of(origin), outer: none })
  while stretches.pop_front() is some(Stretch { inner, outer }) {
    (near, far) = (inner.influence, outer?.influence else end)
    is_in_doubt = if outer is some(other) {
      noise.may_exceed(@best.value + @tie, inner, inner.ceiling_toward(feedback, other), far)
        and noise.may_exceed(@best.value + @tie, other, other.ceiling_toward(feedback, inner), near)
    } else {
      noise.may_exceed(@best.value - @tie, inner, inner.ceiling_beyond(feedback, far), far)
    }

    if not is_in_doubt { continue }

    (low, high) = (min(near, far), max(near, far))
    var influence = step_between(low, high, @best_at, @best)
    if outer is none and inner.just_short_of_edge() is some(guess) and low < guess < high {
      influence = guess
    }

    if not (low < influence < high) {
      if outer is none {
        @note_edge(noise.log_likelihood(near, inner.log_determinant))
      }
    } else if take ceiling.probe(feedback, influence) is some(probe) {
      @offer(influence, noise.log_likelihood(influence, probe.log_determinant))
      middle = Frozen.of(probe)
      stretches.push_back(Stretch { inner: middle, outer })
      stretches.push_back(Stretch { inner, outer: middle })
    } else {
      if influence.abs() < end.abs() { end = influence }
      stretches.push_back(Stretch { inner, outer: none })
    }
  }

  end
}

// Goes uphill from `start` to a peak, and fails if it's still rising at the edge of the range.
pub fn climb(feedback: Feedback, noise: any Noise, start: F64, reach: F64) -> Peak fails Problem {
  var low = -reach, high = reach, influence = start
  var latest: Peak? = none
  while low < influence < high {
    if take feedback.factor(influence) is some(factors) {
      log_likelihood = noise.log_likelihood(influence, factors.log_determinant())
      here = Peak { influence, log_likelihood, factors }
      if is_peak(influence, log_likelihood) { return here }

      latest = here
      if log_likelihood.slope > 0.0 { low = influence } else { high = influence }
      influence = step_between(low, high, influence, log_likelihood)
    } else {
      if influence < 0.0 { low = influence } else { high = influence }
      influence = (low + high) / 2.0
    }
  }

  // The range may have closed in on a peak that's too sharp for its slope to round to 0.
  last = take latest else fail :runaway_influence
  Jet { slope, curvature, .. } = last.log_likelihood
  if not (slope.abs() < -curvature * blur * last.influence.abs()) { fail :runaway_influence }
  last
}

// Newton's step from an influence, or the middle of the range if that step would be outside it.
fn step_between(low: F64, high: F64, from: F64, log_likelihood: Jet) -> F64 {
  next = from - log_likelihood.slope / log_likelihood.curvature
  if low < next < high { next } else { (low + high) / 2.0 }
}

fn is_peak(influence: F64, log_likelihood: Jet) -> Bool {
  information = -log_likelihood.curvature
  if not (information > 0.0) { return false }

  distance = log_likelihood.slope.abs() / information
  standard_errors = distance * information.sqrt()

  // With very little noise, the nearest float may be further off than `precision`. Newton's step is
  // tiny beside a determinant of 0 too, but there it's at least a whole standard error.
  standard_errors <= precision
    or (distance <= F64.epsilon() * influence.abs() and standard_errors < 0.5)
}
