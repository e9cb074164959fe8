// Labels every place as a hot spot, a cold spot, a local exception or none of those.
import random { Rng }
import ./correction { Correction, Level, is_corrected }
import ./deck { Deck }
import ./evidence { Evidence, observe, reshuffled_mean }
import ./neighbors { Neighbors, Row, fewer_neighbors_than_places }
import ./overall { Reshuffles }
import ./problem { Problem }
import ./values { check, standardize }
import ./watch_list { is_watched, mark }

// This doesn't depend on the number of cores, so that the results don't either.
const batch_count = 64

pub type Label =
  | hot_spot
  | cold_spot
  | high_among_low
  | low_among_high
  | not_significant
  | isolated
  | not_tested

pub data LocalOptions {
  level: Level = 0.05,
  correction: Correction = :false_discovery_rate,
  // A place's p-value is complete after this many matches. Its relative error is about one over
  // the square root of this.
  enough_matches: Reshuffles = 50,
  // A place that's short of matches gets this many reshuffles, and more if its label is in doubt.
  reshuffles: Reshuffles = 10_000,
}

// A place that's isolated or not tested has no evidence.
pub data Place { label: Label, evidence: Evidence? }

pub data Local {
  places: List<Place>,
  // The numbers of the places that have no neighbors, in order.
  isolated: List<Size>,
  // The level after the correction. A place is declared if its p-value is no more than this.
  cutoff: F64,
}

// The numbers of the places that have this label, in order.
pub fn Local.labeled(self, label: Label) -> List<Size> {
  claim lists_label(result, @places, label)

  numbers_labeled(@places, label)
}

pub fn label_places(
  neighbors: Neighbors,
  values: [F64],
  edit rng: Rng,
  options: LocalOptions,
  watch_list: [Int]?,
) -> Local fails Problem {
  // So the claims on `reshuffle_place` cover every reshuffle.
  claim never uses Evidence.record except [reshuffle_place]
  claim never uses Deck.deal except [reshuffled_mean]

  check(values, neighbors.place_count())
  label_watched(neighbors, values, mark(watch_list, values.size), edit rng, options)
}

// This never sees the list itself, so only which places are on it can affect the answer.
fn label_watched(
  neighbors: Neighbors,
  values: [F64],
  watched: [Bool],
  edit rng: Rng,
  options: LocalOptions,
) -> Local {
  proved require values.size == neighbors.place_count() and watched.size == values.size

  claim result.covers(neighbors) and result.is_earned(options)
  claim result.is_about(neighbors, values) and result.follows_counts(options)
  claim result.is_settled(options)
  claim every number, place in result.places {
    (place.evidence is not none) == is_tested(number, watched, neighbors)
  }

  claim never panics except [too_many_reshuffles]

  standard = standardize(values)
  setting = Setting { neighbors, standard, watched }

  // A place with no evidence is neither reshuffled nor counted in the correction.
  var all = List.filled_by(values.size, place => {
    if watched[place] { observe(place, neighbors.rows[place], standard) } else { none }
  })

  proof evidence.starts_at_one(options.enough_matches)

  // No fixed number of reshuffles gives p-values small enough for a large map. So keep doubling it
  // for the places in doubt, whose p-values fall until they're complete or they pass.
  var limit = options.reshuffles, cutoff = 0.0
  loop {
    invariant setting.are_sound(all, 0, options.enough_matches)
    invariant (cutoff == 0.0 and limit == options.reshuffles)
      or all.all(one => has_had(one, options.reshuffles, options.enough_matches))

    round = Round { seed: rng.next(), limit, cutoff, enough_matches: options.enough_matches }
    reshuffle_all(edit all, setting, round)
    found = judge(all, neighbors, options)
    cutoff = found.cutoff
    if not all.any(one => one is some(seen) and is_in_doubt(seen, cutoff, options.enough_matches)) {
      return found
    }

    limit = Size.of(2 * limit) else too_many_reshuffles()
  }
}

// It would take years to get here.
pub fn too_many_reshuffles() -> never { panic("a place is still in doubt after 2^55 reshuffles") }

// What stays the same from one round to the next.
type Setting { neighbors: read Neighbors, standard: [F64], watched: [Bool] }
  claim @standard.size == @neighbors.place_count() and @watched.size == @standard.size

// `cutoff` is the previous round's, or 0 in the first. P-values only fall, so it only rises.
data Round { seed: u64, limit: Size, cutoff: F64, enough_matches: Size }

fn is_in_doubt(seen: Evidence, cutoff: F64, enough_matches: Size) -> Bool {
  seen.p_value > cutoff and not seen.is_complete(enough_matches)
}

fn reshuffle_all(edit all: [Evidence?], setting: Setting, round: Round) {
  proved require setting.are_sound(all, 0, round.enough_matches)
  proved require all.size == setting.standard.size

  claim never panics
  claim setting.are_sound(all, 0, round.enough_matches)
  claim every place in 0..all.size { round.adds_reshuffles((old all)[place], all[place]) }

  all.parallel_chunks(all.size / batch_count + 1, (start, edit batch) => {
    reshuffle_batch(edit batch, start, setting, round)
  })
}

fn reshuffle_batch(edit batch: [Evidence?], start: Int, setting: Setting, round: Round) {
  proved require setting.are_sound(batch, start, round.enough_matches)
  proved require setting.standard.size >= 1

  claim never panics
  claim setting.are_sound(batch, start, round.enough_matches)
  claim every at in 0..batch.size { round.adds_reshuffles((old batch)[at], batch[at]) }

  (neighbors, standard) = (setting.neighbors, setting.standard)
  var rng = random.stream(round.seed, start), deck = Deck(standard.size)
  for at in 0..batch.size {
    invariant setting.are_sound(batch, start, round.enough_matches)

    edit seen = batch[at] else continue
    place = start + at
    reshuffle_place(edit seen, place, neighbors.rows[place], standard, round, edit deck, edit rng)
  }
}

fn reshuffle_place(
  edit seen: Evidence,
  place: Size,
  row: Row,
  standard: [F64],
  round: Round,
  edit deck: Deck,
  edit rng: Rng,
) {
  proved require seen.describes(place, row, standard) and seen.follows_counts(round.enough_matches)
  proved require deck.place_count() == standard.size and row.fits(place, standard.size)

  claim never panics
  claim seen.describes(place, row, standard) and seen.follows_counts(round.enough_matches)
  claim round.adds_reshuffles(old seen, seen)
  claim deck.place_count() == standard.size

  // The place that's held is the one that the evidence describes.
  claim before reshuffled_mean(held, dealt_to, dealt_from, _, _, _) {
    held == place and identical(dealt_to, row) and identical(dealt_from, standard)
  }

  // Each reshuffle is counted once, and nothing else is.
  claim before Evidence.record(_, mean, _) {
    last reshuffled_mean returned dealt and identical(dealt, mean)
  }

  claim before Evidence.record(_, _, _) {
    reshuffled_mean.calls.size == Evidence.record.calls.size + 1
  }

  claim seen.reshuffles == old seen.reshuffles + reshuffled_mean.calls.size

  proof fewer_neighbors_than_places(row, place, standard.size)
  var hand = List<Size>.filled(row.members.size, 0)
  while seen.reshuffles < round.limit and is_in_doubt(seen, round.cutoff, round.enough_matches) {
    mean = reshuffled_mean(place, row, standard, edit deck, edit hand, edit rng)
    seen.record(mean, round.enough_matches)
  }
}

fn judge(all: [Evidence?], neighbors: Neighbors, options: LocalOptions) -> Local {
  proved require all.size == neighbors.place_count()
  proved require all.all(one => if one is some(seen) { seen.p_value > 0.0 } else { true })

  claim never panics
  claim result.is_earned(options)
  claim result.places.size == all.size
  claim every place in 0..all.size { identical(result.places[place].evidence, all[place]) }

  cutoff = correction.cutoff(p_values(all), options.level, options.correction)
  places = List.filled_by(all.size, place => {
    Place {
      label: label_of(all[place], neighbors.is_isolated(place), cutoff),
      evidence: all[place],
    }
  })

  prove identical(places.map(place => place.evidence), all)
  Local { isolated: numbers_labeled(places, :isolated), places, cutoff }
}

fn p_values(all: [Evidence?]) -> List<F64> { all.filter_map(one => one?.p_value) }

// A place without neighbors is isolated whether or not it's on the watch list.
fn label_of(one: Evidence?, is_isolated: Bool, cutoff: F64) -> Label {
  seen = one else return if is_isolated { :isolated } else { :not_tested }
  if seen.p_value <= cutoff {
    quadrant(side_of(seen.deviation), side_of(seen.neighbors_deviation))
  } else {
    :not_significant
  }
}

type Side = high | low | middle

fn side_of(deviation: F64) -> Side {
  if deviation > 0.0 { :high } else if deviation < 0.0 { :low } else { :middle }
}

table quadrant(own: Side, next_door: Side) -> Label {
  :high | :high => :hot_spot
  :low  | :low  => :cold_spot
  :high | :low  => :high_among_low
  :low  | :high => :low_among_high
  _     | _     => :not_significant
}

fn numbers_labeled(places: [Place], label: Label) -> List<Size> {
  claim lists_label(result, places, label)

  var numbers = List<Size>()
  for at, place in places {
    if place.label == label { numbers.push(at) }
  }

  numbers
}

pub spec fn lists_label(numbers: [Size], places: [Place], label: Label) -> Bool {
  is_rising(numbers) and every number: Size {
    numbers.has(number) == (number < places.size and places[number].label == label)
  }
}

spec fn is_rising(numbers: [Size]) -> Bool {
  every at in 1..numbers.size { numbers[at - 1] < numbers[at] }
}

// Every place has one label, and just those without neighbors are labeled and listed as isolated.
pub spec fn Local.covers(self, neighbors: Neighbors) -> Bool {
  @places.size == neighbors.place_count()
    and @isolated.all(number => number < @places.size)
    and is_rising(@isolated)
    and every number in 0..@places.size {
      (@places[number].label is :isolated) == neighbors.is_isolated(number)
        and @isolated.has(number) == neighbors.is_isolated(number)
    }
}

// Just the watched places that have neighbors are tested. The other places with neighbors say so.
pub spec fn Local.tests_just(self, watch_list: [Int]?, neighbors: Neighbors) -> Bool {
  @places.size == neighbors.place_count() and every number, place in @places {
    (place.evidence is not none)
        == (is_watched(watch_list, number) and not neighbors.is_isolated(number))
      and (place.label is :not_tested)
        == (not is_watched(watch_list, number) and not neighbors.is_isolated(number))
  }
}

// Nothing is declared about a place that the caller didn't ask about.
pub spec fn Local.declares_only(self, watch_list: [Int]?) -> Bool {
  every number, place in @places {
    if place.label is :hot_spot | :cold_spot | :high_among_low | :low_among_high {
      is_watched(watch_list, number)
    }
  }
}

// The cutoff is corrected for all the places that were tested, and each label has met it.
pub spec fn Local.is_earned(self, options: LocalOptions) -> Bool {
  tested = @places.map(place => place.evidence).filter_map(one => one?.p_value)
  is_corrected(@cutoff, tested, options.level, options.correction)
    and every place in @places { place.fits_evidence(@cutoff) }
}

pub spec fn Place.fits_evidence(self, cutoff: F64) -> Bool {
  seen = @evidence else return @label is :isolated | :not_tested
  passes = seen.p_value <= cutoff
  (own, next_door) = (seen.deviation, seen.neighbors_deviation)
  @label is not :isolated | :not_tested
    and (@label is :hot_spot) == (passes and own > 0.0 and next_door > 0.0)
    and (@label is :cold_spot) == (passes and own < 0.0 and next_door < 0.0)
    and (@label is :high_among_low) == (passes and own > 0.0 and next_door < 0.0)
    and (@label is :low_among_high) == (passes and own < 0.0 and next_door > 0.0)
}

// Each place's evidence comes from the caller's value for it, and from those for its neighbors.
pub spec fn Local.is_about(self, neighbors: Neighbors, values: [F64]) -> Bool {
  standard = standardize(values)
  @places.size == neighbors.place_count() and every number, place in @places {
    if place.evidence is some(seen) { seen.describes(number, neighbors.rows[number], standard) }
  }
}

// No place that's called high has a value as low as one that's called low.
pub spec fn Local.ranks_highs_above_lows(self, values: [F64]) -> Bool {
  @places.size == values.size and every high in 0..values.size {
    every low in 0..values.size {
      if @places[high].label is :hot_spot | :high_among_low
          and @places[low].label is :cold_spot | :low_among_high {
        values[high] > values[low]
      }
    }
  }
}

pub spec fn Local.follows_counts(self, options: LocalOptions) -> Bool {
  every place in @places {
    if place.evidence is some(seen) { seen.follows_counts(options.enough_matches) }
  }
}

// No place is passed over for want of reshuffles, and none is declared on fewer than were asked
// for, unless its p-value is already complete.
pub spec fn Local.is_settled(self, options: LocalOptions) -> Bool {
  every place in @places {
    if place.evidence is some(seen) {
      seen.matches == options.enough_matches
        or seen.is_at_mean()
        or (seen.p_value <= @cutoff and seen.reshuffles >= options.reshuffles)
    }
  }
}

// The place is complete, or has had `least` reshuffles.
spec fn has_had(one: Evidence?, least: Size, enough_matches: Size) -> Bool {
  seen = one else return true
  seen.matches >= enough_matches or seen.is_at_mean() or seen.reshuffles >= least
}

// A round takes no reshuffles away, and the first gives every tested place its due.
spec fn Round.adds_reshuffles(self, before: Evidence?, after: Evidence?) -> Bool {
  (if @cutoff == 0.0 { has_had(after, @limit, @enough_matches) }) and every least: Size {
    if has_had(before, least, @enough_matches) { has_had(after, least, @enough_matches) }
  }
}

// These are the places that have evidence, before and after every round.
spec fn is_tested(place: Int, watched: [Bool], neighbors: Neighbors) -> Bool {
  watched[place] and not neighbors.is_isolated(place)
}

// This is the evidence so far for the places from `start` on.
spec fn Setting.are_sound(self, batch: [Evidence?], start: Int, enough_matches: Size) -> Bool {
  every at in 0..batch.size { @is_sound(batch[at], start + at, enough_matches) }
}

// The place has evidence exactly if it's tested, and that evidence is its own.
spec fn Setting.is_sound(self, one: Evidence?, place: Int, enough_matches: Size) -> Bool {
  row = @neighbors.rows.get(place) else return false
  (one is not none) == is_tested(place, @watched, @neighbors)
    and if one is some(seen) {
      seen.describes(place, row, @standard) and seen.follows_counts(enough_matches)
    }
}
