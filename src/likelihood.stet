// The search for the most likely strength, which is the lag and Durbin models' influence, or the
// error model's carryover. influence.stet and carryover.stet say where each model has to look.
//
// The coefficients and the noise that are best for a given strength have closed forms, so this is a
// search along one line. The likelihood grows with the pivots' geometric mean, divided by the
// noise. A `climb` finds a nearby peak, and a `Survey` rules out any that's higher.
import math { tau }
import ./ceiling { Probe }
import ./feedback { Factors, Feedback }
import ./jet { Jet }
import ./problem { Problem }

// The search stops when it's within this many standard errors of a peak.
const precision = 1e-7

// Rounding may seem to move a peak by this share of its strength.
const peak_rounding = 1e-12

// Two log likelihoods are tied if they differ by less than this much for each place.
const negligible = 1e-12

// How far from 0 a search looks first, before it doubles that. With averaged weights most ranges
// end at 1, so one try a little further out is often enough. At 1 itself the determinant is 0 and
// the error model loses its intercept, so rounding would decide what a try there showed.
pub const first_distance = 1.1

// What a search needs to know of a model.
pub trait Noise {
  // The log likelihood of a strength, with the coefficients and the noise that are best for it.
  log_likelihood(self, strength: F64, log_determinant: Jet) -> Jet

  // Whether the ceiling lets the log likelihood pass this height, between the probe and `end`.
  may_exceed(self, height: F64, probe: Probe, ceiling: Jet, end: F64) -> Bool
}

pub data Peak { strength: F64, log_likelihood: Jet, factors: Factors }

// The log likelihood of independent normal noise whose mean square is its variance.
pub fn of_noise(variance: Jet, place_count: Size) -> Jet {
  ((variance * tau).ln() + 1.0) * (F64(place_count) / -2.0)
}

// Returns a distance from 0 that's hopeless or out of range, on the side with this sign.
pub fn reach_toward(feedback: Feedback, side: F64, hopeless: F64) -> F64 {
  var distance = first_distance
  while distance < hopeless and feedback.factor(side * distance) is not none { distance *= 2.0 }
  distance
}

// The most likely strength so far, and the log likelihood at any edge that wasn't ruled out.
pub type Survey {
  pub readonly best_at: F64 = 0.0,
  best: Jet,
  at_edge: F64 = -F64.infinity(),
  pub readonly tie: F64,
}

// Strengths that haven't been ruled out. With no outer probe, they go on to the edge.
type Stretch { inner: Frozen<Probe>, outer: Frozen<Probe>? }

// The caller's own rounding may change the noise by `input_rounding` of its length.
pub fn Survey.new(
  noise: any Noise,
  origin: Probe,
  place_count: Size,
  input_rounding: F64,
) -> Survey {
  Survey {
    best: noise.log_likelihood(0.0, origin.log_determinant),
    tie: max(negligible, input_rounding) * F64(place_count),
  }
}

// Whether the best fails to beat this log likelihood.
pub fn Survey.ties(self, height: F64) -> Bool { height > @best.value - @tie }

// Whether the best is no better than the edge. A climb couldn't tell, since the edge may be level.
pub fn Survey.is_runaway(self) -> Bool { @ties(@at_edge) }

pub fn Survey.offer(edit self, strength: F64, log_likelihood: Jet) {
  if log_likelihood.value > @best.value { (@best_at, @best) = (strength, log_likelihood) }
}

// Splits the range between 0 and `furthest` until no stretch of it could hold anything better than
// the best. Returns the nearest strength that was out of range, or else `furthest`.
pub fn Survey.cover(
  edit self,
  feedback: Feedback,
  noise: any Noise,
  take origin: Probe,
  furthest: F64,
) -> F64 {
  var end = furthest, stretches = Deque<Stretch>()
  stretches.push_back(Stretch { inner: Frozen.of(origin), outer: none })
  while stretches.pop_front() is some(Stretch { inner, outer }) {
    (near, far) = (inner.strength, outer?.strength else end)
    may_hold_better = if outer is some(other) {
      noise.may_exceed(@best.value + @tie, inner, inner.ceiling_toward(feedback, other), far)
        and noise.may_exceed(@best.value + @tie, other, other.ceiling_toward(feedback, inner), near)
    } else {
      noise.may_exceed(@best.value - @tie, inner, inner.ceiling_beyond(feedback, far), far)
    }

    if not may_hold_better { continue }

    (low, high) = (min(near, far), max(near, far))
    var strength = step_between(low, high, @best_at, @best)
    if outer is none and inner.just_short_of_edge() is some(guess) and low < guess < high {
      strength = guess
    }

    if not (low < strength < high) {
      if outer is none {
        @at_edge = max(@at_edge, noise.log_likelihood(near, inner.log_determinant).value)
      }
    } else if take ceiling.probe(feedback, strength) is some(probe) {
      @offer(strength, noise.log_likelihood(strength, probe.log_determinant))
      middle = Frozen.of(probe)
      stretches.push_back(Stretch { inner: middle, outer })
      stretches.push_back(Stretch { inner, outer: middle })
    } else {
      if strength.abs() < end.abs() { end = strength }
      stretches.push_back(Stretch { inner, outer: none })
    }
  }

  end
}

// Goes uphill from `start` to a peak, and fails if it's still rising at the edge of the range.
pub fn climb(feedback: Feedback, noise: any Noise, start: F64, reach: F64) -> Peak fails Problem {
  var low = -reach, high = reach, strength = start
  var latest: Peak? = none
  while low < strength < high {
    if take feedback.factor(strength) is some(factors) {
      log_likelihood = noise.log_likelihood(strength, factors.log_determinant())
      here = Peak { strength, log_likelihood, factors }
      if is_peak(strength, log_likelihood) { return here }

      latest = here
      if log_likelihood.slope > 0.0 { low = strength } else { high = strength }
      strength = step_between(low, high, strength, log_likelihood)
    } else {
      if strength < 0.0 { low = strength } else { high = strength }
      strength = (low + high) / 2.0
    }
  }

  // The range may have closed in on a peak that's too sharp for its slope to round to 0.
  last = take latest else fail :runaway_influence
  Jet { slope, curvature, .. } = last.log_likelihood
  if not (slope.abs() < -curvature * peak_rounding * last.strength.abs()) {
    fail :runaway_influence
  }

  last
}

// Newton's step from a strength, or the middle of the range if that step would be outside it.
fn step_between(low: F64, high: F64, from: F64, log_likelihood: Jet) -> F64 {
  next = from - log_likelihood.slope / log_likelihood.curvature
  if low < next < high { next } else { (low + high) / 2.0 }
}

fn is_peak(strength: F64, log_likelihood: Jet) -> Bool {
  information = -log_likelihood.curvature
  if not (information > 0.0) { return false }

  distance = log_likelihood.slope.abs() / information
  standard_errors = distance * information.sqrt()

  // With very little noise, the nearest float may be further off than `precision`. Newton's step is
  // tiny beside a determinant of 0 too, but there it's at least a whole standard error.
  standard_errors <= precision
    or (distance <= F64.epsilon() * strength.abs() and standard_errors < 0.5)
}
