// Finds the error model's most likely carryover. Its noise isn't convex, so the likelihood can have
// several peaks on any map, and both sides of 0 get a survey.
//
// Every map takes the three steps of `maximize`. Where one kind needs more, the step asks `Shape`.
import ./ceiling
import ./disturbance { Disturbance }
import ./feedback { Feedback }
import ./jet { Jet }
import ./likelihood { Peak, Survey, first_distance }
import ./problem { Problem }

// A fit is exact if this share of its noise could be rounding, which is 1e-14 of all its terms.
const exact_share = 0.1

// A tie counts as another peak if it's no more than this share as far from 0 as the best.
const inward = 0.99

type Shape =
  // The range ends where the determinant is 0.
  | two_way
  // The range ends where the echoes stop fading, which may be further out than rounding can see.
  | one_way_loops
  // The range has no end, and the determinant is always 1. The noise may level off at this length.
  | no_loops(F64?)

type Search {
  feedback: read Feedback,
  disturbance: read Disturbance,
  shape: Shape,
  // Any answer is between these two carryovers.
  lowest: F64,
  highest: F64,
}

// A fit counts as exact if its noise is no longer than `exact_length`. The caller's own rounding
// may change the noise by `input_rounding` of its length.
pub fn maximize(
  feedback: Feedback,
  disturbance: Disturbance,
  exact_length: F64,
  input_rounding: F64,
) -> Peak fails Problem {
  search = Search(feedback, disturbance)
  survey = search.survey_unless_exact(exact_length, input_rounding) else fail :no_noise
  if search.is_runaway(survey) { fail :runaway_influence }
  search.chosen_peak(survey)
}

fn Search.new(feedback: Feedback, disturbance: Disturbance) -> Search {
  shape: Shape = if feedback.is_two_way {
    :two_way
  } else if disturbance.is_endless {
    :no_loops(disturbance.level())
  } else {
    :one_way_loops
  }

  Search {
    feedback,
    disturbance,
    shape,
    lowest: -reach(feedback, disturbance, -1.0),
    highest: reach(feedback, disturbance, 1.0),
  }
}

// Returns a distance from 0 that any answer on this side is within.
fn reach(feedback: Feedback, disturbance: Disturbance, side: F64) -> F64 {
  // The pivots' geometric mean is under 2, and it's at most 1 where it's concave.
  highest_mean = if ceiling.is_concave(feedback, side) { 1.0 } else { 2.0 }
  bar = Jet(highest_mean * disturbance.try_at(0.0).noise_length())

  // The horizon was found by doubling, so this goes back by the same steps.
  var hopeless = disturbance.horizon(side)
  while hopeless > first_distance
      and disturbance.find_under(bar, side * hopeless / 2.0, side * hopeless) is none {
    hopeless /= 2.0
  }

  likelihood.reach_toward(feedback, side, hopeless)
}

// Surveys the whole range, or returns none if the noise vanishes somewhere in it or at its edge.
fn Search.survey_unless_exact(self, exact_length: F64, input_rounding: F64) -> Survey? {
  // The likelihood then has no top for a survey to find.
  if @vanishes_toward(@highest, exact_length)
      or @vanishes_toward(@lowest, exact_length)
      or (@shape is :no_loops(some(level)) and level <= exact_length) {
    return none
  }

  origin = ceiling.probe(@feedback, 0.0) else panic("0 is always in range")
  var survey = Survey(@disturbance, origin, @disturbance.place_count, input_rounding)

  // A good peak rules out most of the other side at once, so the survey starts uphill.
  is_rising = @disturbance.try_at(0.0).squares.slope < 0.0
  for end in if is_rising { [@highest, @lowest] } else { [@lowest, @highest] } {
    _ = survey.cover(@feedback, @disturbance, origin, end)
  }

  // If the coefficients grow without bound as the noise shrinks, rounding stops them short of it.
  if @rounding_share_at(survey.best_at) >= exact_share { none } else { survey }
}

// Whether the noise vanishes between 0 and `end`, before the range is over. It only can where the
// determinant does, so if the first such place isn't at the limit, they're all beyond it.
fn Search.vanishes_toward(self, end: F64, exact_length: F64) -> Bool {
  var first = @disturbance.find_under(Jet(exact_length), 0.0, end) else return false
  while @disturbance.find_under(Jet(exact_length), 0.0, first) is some(nearer) { first = nearer }
  @feedback.factor(first) is not none
}

// Whether an edge is as likely as the best: one that the survey came to, or one beyond its sight.
fn Search.is_runaway(self, survey: Survey) -> Bool {
  survey.is_runaway() or (@height_far_out(survey.best_at) is some(height) and survey.ties(height))
}

// The log likelihood toward an edge that a survey can't get to, if the map has one.
fn Search.height_far_out(self, best_at: F64) -> F64? {
  match @shape {
    :two_way => none
    :no_loops(some(level)) => {
      count = @disturbance.place_count
      likelihood.of_noise(Jet(level * level / F64(count)), count).value
    }
    // The likelihood may be level for as far as rounding lets it be seen, so a trial twice as far
    // out stands for the edge. The extra distance keeps that apart from a best that's near 0.
    :no_loops(none) | :one_way_loops =>
      @greatest_height(try @peak_at(2.0 * best_at + first_distance.copysign(best_at)))
  }
}

// The shape of a map can make two peaks equally high, and then rounding decides which one the
// survey finds. So the nearest to 0 is taken, or the positive one of two that mirror each other.
fn Search.chosen_peak(self, survey: Survey) -> Peak {
  found = @polish(survey, survey.best_at, max(@highest, -@lowest))

  // A twin's noise is shorter than this.
  trial = @disturbance.try_at(found.strength)
  slack = survey.tie / F64(@disturbance.place_count) + 4.0 * @disturbance.rounding_share(trial)
  bar = trial.noise_length() * (1.0 + slack)

  nearest = if @shape is :no_loops(_) { @nearest_twin(survey, found, bar) } else { found }
  @positive_twin(survey, nearest.strength, bar) else nearest
}

// Without loops the noise alone decides the likelihood, so any dip under the bar is as good.
fn Search.nearest_twin(self, survey: Survey, take peak: Peak, bar: F64) -> Peak {
  var nearest = peak
  loop {
    end = inward * nearest.strength
    other = @disturbance.find_under(Jet(bar), -end, end) else return nearest

    // With no valley between the two, that's only the shoulder of a broad peak.
    if @noise_length_at((other + nearest.strength) / 2.0) < bar { return nearest }
    nearest = @polish(survey, other, end.abs())
  }
}

// The mirror image of a negative carryover, if it's as likely.
fn Search.positive_twin(self, survey: Survey, carryover: F64, bar: F64) -> Peak? {
  if not (carryover < 0.0 and @noise_length_at(-carryover) < bar) { return none }

  mirrored = try @peak_at(-carryover)
  if survey.ties(@greatest_height(mirrored)) { mirrored } else { none }
}

// Climbs the last little way. If the peak is so flat that a climb strays, its start stands.
fn Search.polish(self, survey: Survey, start: F64, reach: F64) -> Peak {
  {
    peak = likelihood.climb(@feedback, @disturbance, start, reach)
    if survey.ties(@greatest_height(peak)) { return peak }
  } catch _ {}

  @peak_at(start) else panic("the start is in range")
}

fn Search.peak_at(self, carryover: F64) -> Peak? {
  factors = try @feedback.factor(carryover)
  log_likelihood = @disturbance.log_likelihood(carryover, factors.log_determinant())
  Peak { strength: carryover, log_likelihood, factors }
}

// The most that a log likelihood could be. It counts rounding as noise, and this takes that away.
fn Search.greatest_height(self, peak: Peak) -> F64 {
  peak.log_likelihood.value
    + 2.0 * F64(@disturbance.place_count) * @rounding_share_at(peak.strength).log1p()
}

fn Search.noise_length_at(self, carryover: F64) -> F64 {
  @disturbance.try_at(carryover).noise_length()
}

fn Search.rounding_share_at(self, carryover: F64) -> F64 {
  @disturbance.rounding_share(@disturbance.try_at(carryover))
}
