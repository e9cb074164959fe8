// Moran's I for the whole map, and how it compares with reshuffles of all the values.
import math
import parallel
import random
import ./neighbors { Neighbors }
import ./problem { Problem }
import ./values { are_all_equal, check, standardize, tie }

pub type Reshuffles = Size where it >= 1

pub data Overall {
  // Moran's I. It's above `expected` if neighbors look alike, and below it if they contrast.
  score: F64,
  // The mean score of all possible reshuffles.
  expected: F64,
  // The chance of a score this high, if values had nothing to do with places.
  p_alike: F64,
  // The chance of a score this low.
  p_unlike: F64,
}

// The two-sided p-value. Use this one unless you chose a side before you saw the data.
pub fn Overall.p_value(self) -> F64 { min(1.0, 2.0 * min(@p_alike, @p_unlike)) }

pub fn measure(neighbors: Neighbors, values: [F64], seed: u64, reshuffles: Reshuffles) -> Overall
    fails Problem {
  check(values, neighbors.place_count())
  if are_all_equal(values) { fail :no_variation }
  shares = row_shares(neighbors)
  standard = standardize(values)
  score = score_of(neighbors, shares, standard)

  reshuffled_scores = parallel.filled_by(reshuffles, index => {
    var rng = random.stream(seed, index), reshuffled = copy standard
    rng.shuffle(edit reshuffled)
    score_of(neighbors, shares, reshuffled)
  })

  Overall {
    score,
    expected: -1.0 / F64(values.size - 1),
    p_alike: chance(reshuffled_scores.count(other => other >= score - tie), reshuffles),
    p_unlike: chance(reshuffled_scores.count(other => other <= score + tie), reshuffles),
  }
}

// Each place's share of all the weight on the map.
fn row_shares(neighbors: Neighbors) -> List<F64> fails Problem {
  total = math.sum_of(neighbors.rows, row => row.total)
  if total == 0.0 { fail :no_links }
  if not total.is_finite() { fail :overflow }
  neighbors.rows.map(row => row.total / total)
}

pub fn score_of(neighbors: Neighbors, shares: [F64], standard: [F64]) -> F64 {
  var score = 0.0
  for place, row in neighbors.rows {
    score += shares[place] * standard[place] * row.mean_of(standard)
  }

  score
}

// The real map counts as one more arrangement, so a chance is never 0.
fn chance(matches: Size, reshuffles: Size) -> F64 {
  claim if matches <= reshuffles { 0.0 < result <= 1.0 }

  F64(matches + 1) / F64(reshuffles + 1)
}
