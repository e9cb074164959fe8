// Finds the most likely influence. The coefficients and the noise that are best for a given
// influence have closed forms, so this is a search along one line.
import math { tau }
import parallel
import ./feedback { Factors, Feedback }
import ./jet { Jet }
import ./problem { Problem }

// With one-way links the likelihood can have several peaks, so the search starts by scanning this
// many intervals on each side of 0.
const scan_intervals = 8

// The search stops when it's within this many standard errors of a peak.
const precision = 1e-7

// Rounding may seem to move a peak by this share of its influence.
const blur = 1e-12

// How the sum of squared residuals depends on the influence.
pub data Misfit { place_count: Size, least: F64, least_at: F64, growth: F64 }

pub fn Misfit.noise_variance(self, influence: F64) -> Jet {
  distance = Jet.variable(influence) - @least_at
  (distance * distance * @growth + @least) / F64(@place_count)
}

pub data Peak { influence: F64, log_likelihood: Jet, factors: Factors }

// Where a climb ended: on a peak, or still rising at the edge of its range.
type Climb = peak(Peak) | edge(F64)

pub fn maximize(feedback: Feedback, misfit: Misfit) -> Peak fails Problem {
  step = reach(feedback, misfit) / F64(scan_intervals)
  points = List.filled_by(2 * scan_intervals + 1, at => F64(at - scan_intervals) * step)

  // The two ends are out of range, so uphill is inward from both.
  rises = parallel.filled_by(points.size, at => {
    at == 0 or (at < points.size - 1 and rises_at(feedback, misfit, points[at]))
  })

  var best = Climb.edge(-F64.infinity())
  for at in 1..points.size {
    if rises[at - 1] and not rises[at] {
      found = climb(feedback, misfit, points[at - 1], points[at])
      if found.height() > best.height() { best = found }
    }
  }

  :peak(peak) = take best else fail :runaway_influence
  peak
}

fn Climb.height(self) -> F64 {
  match self {
    :peak(peak) => peak.log_likelihood.value
    :edge(height) => height
  }
}

fn log_likelihood_at(misfit: Misfit, influence: F64, factors: Factors) -> Jet {
  factors.log_determinant()
    - ((misfit.noise_variance(influence) * tau).ln() + 1.0) * (F64(misfit.place_count) / 2.0)
}

// Returns a distance from 0 that the answer is within.
fn reach(feedback: Feedback, misfit: Misfit) -> F64 {
  // Beyond this the squared residuals are over four times what they are at 0. The determinant is
  // under 2 for each place, which can't make up for that.
  hopeless = 3.0 * (misfit.least / misfit.growth + misfit.least_at * misfit.least_at).sqrt()

  // A two-way map's range may be longer below 0, which matters if the residuals shrink that way.
  side = if feedback.is_two_way and misfit.least_at < 0.0 { -1.0 } else { 1.0 }

  // Averaged weights stop fading at 1, so the first try is often enough.
  var distance = 1.1
  while distance < hopeless and feedback.factor(side * distance) is not none { distance *= 2.0 }
  distance
}

fn rises_at(feedback: Feedback, misfit: Misfit, influence: F64) -> Bool {
  factors = feedback.factor(influence) else return influence < 0.0
  log_likelihood_at(misfit, influence, factors).slope > 0.0
}

// Newton's method, which falls back on halving the range whenever it would leave it.
fn climb(feedback: Feedback, misfit: Misfit, from: F64, to: F64) -> Climb {
  var low = from, high = to, influence = (from + to) / 2.0
  var latest: Peak? = none
  while low < influence < high {
    var next = influence
    if take feedback.factor(influence) is some(factors) {
      log_likelihood = log_likelihood_at(misfit, influence, factors)
      latest = Peak { influence, log_likelihood, factors }
      if is_peak(influence, log_likelihood) { break }

      next -= log_likelihood.slope / log_likelihood.curvature
      if log_likelihood.slope > 0.0 { low = influence } else { high = influence }
    } else if influence < 0.0 {
      low = influence
    } else {
      high = influence
    }

    influence = if low < next < high { next } else { (low + high) / 2.0 }
  }

  // The range may have closed in on a peak that's too sharp for its slope to round to 0.
  last = take latest else return :edge(-F64.infinity())
  Jet { value, slope, curvature } = last.log_likelihood
  is_near = slope.abs() < -curvature * blur * last.influence.abs()
  if is_near or is_peak(last.influence, last.log_likelihood) { :peak(last) } else { :edge(value) }
}

fn is_peak(influence: F64, log_likelihood: Jet) -> Bool {
  information = -log_likelihood.curvature
  if not (information > 0.0) { return false }

  distance = log_likelihood.slope.abs() / information
  standard_errors = distance * information.sqrt()

  // With very little noise, the nearest float may be further off than `precision`. Newton's step is
  // tiny beside a determinant of 0 too, but there it's at least a whole standard error.
  standard_errors <= precision
    or (distance <= F64.epsilon() * influence.abs() and standard_errors < 0.5)
}
