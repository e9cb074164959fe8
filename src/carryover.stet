// Finds the error model's most likely carryover. Its noise isn't convex, so the likelihood can have
// several peaks on any map, and both sides of 0 get a survey.
import ./ceiling
import ./disturbance { Disturbance }
import ./feedback { Feedback }
import ./jet { Jet }
import ./likelihood { Peak, Survey, first_distance }
import ./problem { Problem }

// A fit is exact if this much of its noise could be rounding, which is 1e-14 of all its terms.
const exact_share = 0.1

// A tie counts as another peak if it's no more than this share as far from 0 as the best.
const inward = 0.99

// A fit counts as exact if its noise is no longer than `exact_length`. The caller's own rounding
// may change the noise by `input_rounding` of its length.
pub fn maximize(
  feedback: Feedback,
  disturbance: Disturbance,
  exact_length: F64,
  input_rounding: F64,
) -> Peak fails Problem {
  (above, below) = (reach(feedback, disturbance, 1.0), reach(feedback, disturbance, -1.0))
  if [above, -below].any(end => becomes_exact(feedback, disturbance, exact_length, end)) {
    fail :no_noise
  }

  origin = ceiling.probe(feedback, 0.0) else panic("0 is always in range")
  var survey = Survey(disturbance, origin, disturbance.place_count, input_rounding)

  // Without loops the determinant is always 1, and the edge is where the noise levels off.
  level = disturbance.level()
  if level is some(length) {
    if length <= exact_length { fail :no_noise }

    count = disturbance.place_count
    survey.note_edge(likelihood.of_noise(Jet(length * length / F64(count)), count))
  }

  // A good peak rules out most of the other side at once, so the survey starts uphill.
  is_rising = disturbance.try_at(0.0).squares.slope < 0.0
  for end in if is_rising { [above, -below] } else { [-below, above] } {
    _ = survey.cover(feedback, disturbance, origin, end)
  }

  // If the coefficients grow without bound as the noise shrinks, rounding stops them short of it.
  if disturbance.rounding_share(disturbance.try_at(survey.best_at)) >= exact_share {
    fail :no_noise
  }

  if survey.is_runaway() { fail :runaway_influence }
  if level is none and looks_level(feedback, disturbance, survey) { fail :runaway_influence }
  peak = polish(feedback, disturbance, survey, survey.best_at, max(above, below))
  break_tie(feedback, disturbance, survey, peak)
}

// The shape of a map can make two peaks equally high, and then rounding decides which one the
// survey finds. So the nearest to 0 is taken, or the positive one of two that mirror each other.
fn break_tie(
  feedback: Feedback,
  disturbance: Disturbance,
  survey: Survey,
  take peak: Peak,
) -> Peak {
  trial = disturbance.try_at(peak.strength)
  slack = survey.tie / F64(disturbance.place_count) + 4.0 * disturbance.rounding_share(trial)
  bar = trial.squares.value.sqrt() * (1.0 + slack)

  // Without loops, the noise alone decides the likelihood.
  var best = peak
  while disturbance.is_endless {
    end = inward * best.strength
    other = disturbance.find_under(Jet(bar), -end, end) else break

    // With no dip between the two, that's only the shoulder of a broad peak.
    if noise_at(disturbance, (other + best.strength) / 2.0) < bar { break }
    best = polish(feedback, disturbance, survey, other, end.abs())
  }

  if best.strength < 0.0
      and noise_at(disturbance, -best.strength) < bar
      and peak_at(feedback, disturbance, -best.strength) is some(mirrored)
      and is_tied(disturbance, survey, mirrored) {
    return mirrored
  }

  best
}

fn noise_at(disturbance: Disturbance, carryover: F64) -> F64 {
  disturbance.try_at(carryover).squares.value.sqrt()
}

// Climbs the last little way. If the peak is so flat that a climb strays, its start stands.
fn polish(
  feedback: Feedback,
  disturbance: Disturbance,
  survey: Survey,
  start: F64,
  reach: F64,
) -> Peak {
  {
    peak = likelihood.climb(feedback, disturbance, start, reach)
    if is_tied(disturbance, survey, peak) { return peak }
  } catch _ {}

  peak_at(feedback, disturbance, start) else panic("the start is in range")
}

fn peak_at(feedback: Feedback, disturbance: Disturbance, carryover: F64) -> Peak? {
  factors = try feedback.factor(carryover)
  log_likelihood = disturbance.log_likelihood(carryover, factors.log_determinant())
  Peak { strength: carryover, log_likelihood, factors }
}

// Returns a distance from 0 that any answer on this side is within.
fn reach(feedback: Feedback, disturbance: Disturbance, side: F64) -> F64 {
  // The pivots' geometric mean is under 2, and it's at most 1 where it's concave.
  highest_mean = if ceiling.is_concave(feedback, side) { 1.0 } else { 2.0 }
  bar = Jet(highest_mean * disturbance.try_at(0.0).squares.value.sqrt())

  var hopeless = disturbance.horizon(side)
  while hopeless > first_distance
      and disturbance.find_under(bar, side * hopeless / 2.0, side * hopeless) is none {
    hopeless /= 2.0
  }

  likelihood.reach_toward(feedback, side, hopeless)
}

// Whether the noise vanishes between 0 and `end`, before the range is over. It only can where the
// determinant does, so if the first such place isn't at the limit, they're all beyond it.
fn becomes_exact(
  feedback: Feedback,
  disturbance: Disturbance,
  exact_length: F64,
  end: F64,
) -> Bool {
  var first = disturbance.find_under(Jet(exact_length), 0.0, end) else return false
  while disturbance.find_under(Jet(exact_length), 0.0, first) is some(nearer) { first = nearer }
  feedback.factor(first) is not none
}

// Where the range is very long, the likelihood may be level for as far as rounding lets it be seen.
// Then the best that was found is tied with what's twice as far out.
fn looks_level(feedback: Feedback, disturbance: Disturbance, survey: Survey) -> Bool {
  if feedback.is_two_way { return false }

  further = 2.0 * survey.best_at + first_distance.copysign(survey.best_at)
  peak_at(feedback, disturbance, further) is some(other) and is_tied(disturbance, survey, other)
}

// Whether this carryover is as likely as the best, but for rounding.
fn is_tied(disturbance: Disturbance, survey: Survey, other: Peak) -> Bool {
  share = disturbance.rounding_share(disturbance.try_at(other.strength))
  rounding = 2.0 * F64(disturbance.place_count) * share.log1p()
  other.log_likelihood.value + rounding > survey.best.value - survey.tie
}
