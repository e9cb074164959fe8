// One place's local Moran's I, and its p-value from reshuffles.
//
// The p-value is Besag and Clifford's (1991). It counts how many reshuffles it takes to match the
// real neighborhood a set number of times. An ordinary place gets there quickly, which leaves the
// work for the places that need a very small p-value.
import math
import random { Rng }
import ./deck { Deck, are_distinct }
import ./neighbors { Row }
import ./values { tie }

pub data Evidence {
  // How many standard deviations the place's value is above the map's mean.
  deviation: F64,
  // The same for the weighted mean of its neighbors.
  neighbors_deviation: F64,
  // Local Moran's I.
  score: F64,
  // Two-sided, and not yet corrected. If the reshuffling stopped before there were enough matches,
  // this is an upper bound.
  p_value: F64 = 1.0,
  reshuffles: Size = 0,
  // The reshuffles that took the neighbors' mean at least as far in the same direction.
  matches: Size = 0,
}

// Returns the evidence before any reshuffle, or none for an isolated place.
internal fn observe(place: Size, row: Row, standard: [F64]) -> Evidence? {
  proved require place < standard.size and row.fits(place, standard.size)

  claim never panics
  claim (result is none) == row.members.is_empty()
  claim if result is some(seen) { seen.describes(place, row, standard) }
  claim if result is some(seen) {
    seen.reshuffles == 0 and seen.matches == 0 and identical(seen.p_value, 1.0)
  }

  if row.members.is_empty() { return none }
  deviation = standard[place]
  neighbors_deviation = row.mean_of(standard)
  Evidence { deviation, neighbors_deviation, score: deviation * neighbors_deviation * row.total }
}

// Whether more reshuffles would leave the p-value as it is. A place or a neighborhood that's right
// at the mean is neither high nor low, so it keeps a p-value of 1.
internal fn Evidence.is_complete(self, enough_matches: Size) -> Bool {
  @matches >= enough_matches or @deviation.abs() <= tie or @neighbors_deviation.abs() <= tie
}

internal fn Evidence.record(edit self, reshuffled_mean: F64, enough_matches: Size) {
  proved require @follows_counts(enough_matches) and not @is_complete(enough_matches)

  claim @follows_counts(enough_matches)
  claim identical(self, Evidence {
    ..old self,
    p_value: @p_value,
    reshuffles: @reshuffles,
    matches: @matches,
  })

  claim @reshuffles == old @reshuffles + 1
  claim @matches == old @matches + Int((old self).is_matched_by(reshuffled_mean))

  excess = (reshuffled_mean - @neighbors_deviation) * @neighbors_deviation.sign()
  @reshuffles += 1
  if excess >= -tie { @matches += 1 }

  // This supposes that every reshuffle from here on would match, so it's safe to stop at any time.
  fewest_needed = F64(@reshuffles - @matches) + F64(enough_matches)
  @p_value = min(1.0, 2.0 * F64(enough_matches) / fewest_needed)
}

// The mean of a place's neighbors after one reshuffle. `hand` is scratch space.
internal fn reshuffled_mean(
  place: Size,
  row: Row,
  standard: [F64],
  edit deck: Deck,
  edit hand: [Size],
  edit rng: Rng,
) -> F64 {
  proved require deck.place_count() == standard.size
  proved require hand.size == row.members.size and hand.size < standard.size

  claim never panics
  claim not hand.has(place)
  claim are_distinct(hand) and hand.all(source => source < standard.size)
  claim identical(result, dealt_mean(row, hand, standard))
  claim deck.place_count() == standard.size

  deck.deal(place, edit hand, edit rng)
  dealt_mean(row, hand, standard)
}

fn dealt_mean(row: Row, hand: [Size], standard: [F64]) -> F64 {
  math.sum_of_pairs(row.members, hand, (member, source) => member.share * standard[source])
}

// The evidence is about this place's own value and its real neighbors' values.
internal spec fn Evidence.describes(self, place: Int, row: Row, standard: [F64]) -> Bool {
  0 <= place < standard.size
    and identical(@deviation, standard[place])
    and identical(@neighbors_deviation, row.mean_of(standard))
    and identical(@score, @deviation * @neighbors_deviation * row.total)
}

// The p-value is twice Besag and Clifford's for the counts beside it, and is never 0.
internal spec fn Evidence.follows_counts(self, enough_matches: Int) -> Bool {
  misses = @reshuffles - @matches
  @matches <= min(@reshuffles, enough_matches)
    and identical(
      @p_value,
      min(1.0, 2.0 * F64(enough_matches) / (F64(misses) + F64(enough_matches))),
    )
    and 0.0 < @p_value <= 1.0
    and if @is_at_mean() { @p_value == 1.0 }
}

internal spec fn Evidence.is_at_mean(self) -> Bool {
  -tie <= @deviation <= tie or -tie <= @neighbors_deviation <= tie
}

internal proof fn starts_at_one(enough_matches: Size) {
  require enough_matches >= 1

  claim 2.0 * F64(enough_matches) / (F64(0) + F64(enough_matches)) > 1.0
}

// A reshuffle matches if it takes the neighbors' mean as far from the map's, on the same side.
spec fn Evidence.is_matched_by(self, mean: F64) -> Bool {
  (@neighbors_deviation > 0.0 and mean - @neighbors_deviation >= -tie)
    or (@neighbors_deviation < 0.0 and mean - @neighbors_deviation <= tie)
}
