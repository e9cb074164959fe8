// Finds the error model's most likely carryover. Its noise isn't convex, so the likelihood can have
// several peaks on any map, and both sides of 0 get a survey.
import ./ceiling
import ./disturbance { Disturbance }
import ./feedback { Feedback }
import ./jet { Jet }
import ./likelihood { Peak, Survey }
import ./problem { Problem }

// A fit is exact if this much of its noise could be rounding, which is 1e-14 of all its terms.
const exact_blur = 0.1

// A fit counts as exact if its noise is no longer than `exact_length`. The caller's own rounding
// may change the noise by `doubt` of its length.
pub fn maximize(feedback: Feedback, disturbance: Disturbance, exact_length: F64, doubt: F64) -> Peak
    fails Problem {
  (above, below) = (reach(feedback, disturbance, 1.0), reach(feedback, disturbance, -1.0))
  if [above, -below].any(end => becomes_exact(feedback, disturbance, exact_length, end)) {
    fail :no_noise
  }

  origin = ceiling.probe(feedback, 0.0) else panic("0 is always in range")
  var survey = Survey(disturbance, origin, disturbance.place_count, doubt)

  // Without loops the determinant is always 1, and the edge is where the noise levels off.
  if disturbance.level() is some(level) {
    if level <= exact_length { fail :no_noise }

    count = disturbance.place_count
    survey.note_edge(likelihood.of_noise(Jet(level * level / F64(count)), count))
  }

  // A good peak rules out most of the other side at once, so the survey starts uphill.
  is_rising = disturbance.try_at(0.0).squares.slope < 0.0
  for end in if is_rising { [above, -below] } else { [-below, above] } {
    _ = survey.cover(feedback, disturbance, origin, end)
  }

  // If the coefficients grow without bound as the noise shrinks, rounding stops them short of it.
  if disturbance.blur(disturbance.try_at(survey.best_at)) >= exact_blur { fail :no_noise }
  if survey.is_runaway() or is_level(feedback, disturbance, survey) { fail :runaway_influence }
  polish(feedback, disturbance, survey, max(above, below))
}

// Climbs the last little way. If the peak is so flat that a climb strays, the survey's best stands.
fn polish(feedback: Feedback, disturbance: Disturbance, survey: Survey, reach: F64) -> Peak {
  {
    peak = likelihood.climb(feedback, disturbance, survey.best_at, reach)
    if is_tied(disturbance, survey, peak.influence, peak.log_likelihood) { return peak }
  } catch _ {}

  factors = feedback.factor(survey.best_at) else panic("the survey's best is in range")
  Peak { influence: survey.best_at, log_likelihood: survey.best, factors }
}

// Returns a distance from 0 that any answer on this side is within.
fn reach(feedback: Feedback, disturbance: Disturbance, side: F64) -> F64 {
  // The pivots' geometric mean is under 2, and it's at most 1 where it's concave.
  highest_mean = if ceiling.is_concave(feedback, side) { 1.0 } else { 2.0 }
  bar = Jet(highest_mean * disturbance.try_at(0.0).squares.value.sqrt())

  var hopeless = disturbance.horizon(side)
  while hopeless > 1.1
      and disturbance.find_under(bar, side * hopeless / 2.0, side * hopeless) is none {
    hopeless /= 2.0
  }

  likelihood.reach_toward(feedback, side, hopeless)
}

// Whether the noise vanishes between 0 and `end`, before the range is over. It only can where the
// determinant does, so if the first such place isn't at the limit, they're all beyond it.
fn becomes_exact(
  feedback: Feedback,
  disturbance: Disturbance,
  exact_length: F64,
  end: F64,
) -> Bool {
  var first = disturbance.find_under(Jet(exact_length), 0.0, end) else return false
  while disturbance.find_under(Jet(exact_length), 0.0, first) is some(nearer) { first = nearer }
  feedback.factor(first) is not none
}

// Where the range has no end, the likelihood may level off toward it, or be level all the way. Then
// the best that was found is tied with what's twice as far out.
fn is_level(feedback: Feedback, disturbance: Disturbance, survey: Survey) -> Bool {
  if feedback.is_two_way { return false }

  further = 2.0 * survey.best_at + F64(1.1).copysign(survey.best_at)
  factors = feedback.factor(further) else return false
  is_tied(
    disturbance,
    survey,
    further,
    disturbance.log_likelihood(further, factors.log_determinant()),
  )
}

// Whether this carryover is as likely as the best, but for rounding.
fn is_tied(disturbance: Disturbance, survey: Survey, carryover: F64, log_likelihood: Jet) -> Bool {
  rounding =
    2.0 * F64(disturbance.place_count) * disturbance.blur(disturbance.try_at(carryover)).log1p()
  log_likelihood.value + rounding > survey.best.value - survey.tie
}
