// Test a thousand places at 5%, and fifty pass by luck. This lowers the bar for a p-value to match
// the number of places tested.

// What `level` limits. With `false_discovery_rate` (Benjamini and Hochberg), it's the expected
// share of declared places that are flukes. With `bonferroni`, it's the chance of any fluke at all.
pub type Correction = false_discovery_rate | bonferroni

pub type Level = F64 where 0.0 < it < 1.0

// Returns the largest p-value at which a place may be declared.
pub fn cutoff(p_values: [F64], level: Level, correction: Correction) -> F64 {
  require p_values.all(p => not p.is_nan())

  claim is_corrected(result, p_values, level, correction)

  // Testing more places never lets one through that would have failed alone.
  claim result <= level

  shares = match correction {
    :bonferroni => 1
    :false_discovery_rate => earned_shares(p_values, level)
  }

  portion(level, shares, p_values.size)
}

// The level is split into an equal share for each place tested.
fn portion(level: F64, shares: Int, tested: Int) -> F64 {
  level * (F64(shares) / F64(max(tested, 1)))
}

fn earned_shares(p_values: [F64], level: F64) -> Int {
  require p_values.all(p => not p.is_nan())

  claim 1 <= result <= max(p_values.size, 1)
  claim is_most_earned(result, p_values, level)

  sorted = p_values.sorted()
  prove every rank in 1..=sorted.size {
    earns(rank, p_values, level) == (sorted[rank - 1] <= portion(level, rank, sorted.size))
  } by {
    count_by_rank(sorted, rank, portion(level, rank, sorted.size))
  }

  for at in reverse 1..sorted.size {
    if sorted[at] <= portion(level, at + 1, sorted.size) { return at + 1 }
  }

  1
}

// Bonferroni allows one share of the level. Benjamini and Hochberg allow k shares, for the largest
// k at which k places would pass.
pub spec fn is_corrected(bar: F64, p_values: [F64], level: F64, correction: Correction) -> Bool {
  tested = max(p_values.size, 1)
  any shares in 1..=tested {
    identical(bar, level * (F64(shares) / F64(tested)))
      and if correction is :bonferroni {
        shares == 1
      } else {
        is_most_earned(shares, p_values, level)
      }
  }
}

spec fn is_most_earned(shares: Int, p_values: [F64], level: F64) -> Bool {
  (shares == 1 or earns(shares, p_values, level))
    and every more in shares + 1..=p_values.size { not earns(more, p_values, level) }
}

spec fn earns(shares: Int, p_values: [F64], level: F64) -> Bool {
  p_values.count(p => p <= level * (F64(shares) / F64(p_values.size))) >= shares
}

proof fn count_by_rank(sorted: [F64], rank: Int, bar: F64) {
  require 1 <= rank <= sorted.size
  require every i in 0..sorted.size {
    every j in 0..=i { sorted[j] <= sorted[i] }
  }

  claim (sorted.count(p => p <= bar) >= rank) == (sorted[rank - 1] <= bar)
}
