// Moran's I of the ordinary model's residuals, with its exact moments (Cliff and Ord).
//
// Residuals can't be reshuffled, because fitting the predictors has already tied them together.
// Their score is r'Ur / r'r, where U has the mean of each link's weight and its reverse's. Under
// normal noise, r is as likely to point one way as any other that's perpendicular to the
// predictors. So the moments are those of U's eigenvalues in those directions.
import math { ExactSum }
import ./fit { Estimate }
import ./neighbors { Neighbors }
import ./overall
import ./problem { Problem }
import ./regression
import ./values { scale, standardize }

// The score can't vary if those eigenvalues differ by no more than this much of U's size.
const negligible = 1e-11

pub data ResidualTest {
  // Moran's I of the residuals.
  score: F64,
  // The score's mean, if the noise is independent and normal.
  expected: F64,
  // Its standard deviation then, which is 0 if it can't vary.
  deviation: F64,
}

// The two-sided chance of a score this far from `expected`, by the normal curve.
pub fn ResidualTest.p_value(self) -> F64 {
  claim if @deviation == 0.0 { result == 1.0 }

  if @deviation == 0.0 { return 1.0 }
  Estimate { value: @score - @expected, standard_error: @deviation }.p_value()
}

pub fn measure(neighbors: Neighbors, values: [F64], predictors: [List<F64>]) -> ResidualTest
    fails Problem {
  claim succeeds == (regression.fit(neighbors, values, predictors, :ordinary) succeeds)
  claim if regression.fit(neighbors, values, predictors, :ordinary) fails problem {
    fails same and same == problem
  }

  basis = regression.ordinary_basis(neighbors, values, predictors)
  residuals = basis.solve(scale(values).items).residuals

  // The weights' plain total may overflow, which doesn't stop the ordinary model.
  weight_unit = neighbors.weight_unit()
  total = math.sum_of(neighbors.rows, row => row.total / weight_unit)
  shares = neighbors.rows.map(row => row.total / weight_unit / total)
  entries = entries_of(neighbors, shares)

  // U's eigenvalues add up to 0 over all directions, including the predictors'.
  freedom = F64(values.size - basis.size())
  expected = -math.sum_of(basis.axes, axis => math.dot(axis, times(entries, axis))) / freedom
  diagonal = List.filled_by(values.size, at => {
    Entry { from: at, to: at, weight: -expected, reverse_weight: -expected }
  })

  squares = squares_beyond(basis.axes, entries + diagonal)
  size = math.sum_of(entries, entry => entry.weight * (entry.weight + entry.reverse_weight)) / 2.0
  ResidualTest {
    score: overall.score_of(neighbors, shares, standardize(residuals)),
    expected,
    deviation: if squares > negligible * negligible * size {
      (2.0 * squares / (freedom * (freedom + 2.0))).sqrt()
    } else {
      0.0
    },
  }
}

// These make up a symmetric matrix. Each puts half of its weight on each side of the diagonal.
data Entry { from: Size, to: Size, weight: F64, reverse_weight: F64 }

// The entries of U, whose weights add up to the number of places.
fn entries_of(neighbors: Neighbors, shares: [F64]) -> List<Entry> {
  totals = shares.map(share => share * F64(shares.size))
  var entries = List<Entry>()
  for from, row in neighbors.rows {
    for member in row.members {
      entries.push(Entry {
        from,
        to: member.place,
        weight: totals[from] * member.share,
        reverse_weight: totals[member.place] * neighbors.rows[member.place].share_of(from),
      })
    }
  }

  entries
}

fn times(entries: [Entry], column: [F64]) -> List<F64> {
  var product = List.filled(column.size, 0.0)
  for Entry { from, to, weight, .. } in entries {
    product[from] += weight * column[to] / 2.0
    product[to] += weight * column[from] / 2.0
  }

  product
}

// The sum of a matrix's squared entries, once all that involves the axes is taken out of it. That
// part is the sum of axis * partner' + partner * axis', which is too large to write out.
//
// So the square of the difference is expanded. Its terms cancel if the score can hardly vary, which
// is why they're added without rounding.
fn squares_beyond(axes: [List<F64>], entries: [Entry]) -> F64 {
  partners = axes.map(axis => partner_of(axis, axes, entries))
  var sum = ExactSum()
  for entry in entries {
    sum.add_product(entry.weight / 2.0, entry.weight)
    sum.add_product(entry.weight / 2.0, entry.reverse_weight)
  }

  for k, axis in axes {
    partner = partners[k]
    for Entry { from, to, weight, .. } in entries {
      for (a, b) in [(axis[from], partner[to]), (axis[to], partner[from])] {
        sum.add_product(-2.0 * weight, a * b)
        sum.add_product(-2.0 * weight, a.mul_add(b, -(a * b)))
      }
    }

    for j in 0..=k {
      count = if j == k { 2.0 } else { 4.0 }
      add_products(edit sum, count, long_dot(axis, axes[j]), long_dot(partner, partners[j]))
      add_products(edit sum, count, long_dot(axis, partners[j]), long_dot(partner, axes[j]))
    }
  }

  sum.value()
}

// The matrix times an axis, less half of what lies along the axes, since that's taken out twice.
fn partner_of(axis: [F64], axes: [List<F64>], entries: [Entry]) -> List<F64> {
  product = times(entries, axis)
  var partner = copy product
  for other in axes {
    amount = math.dot(other, product) / 2.0
    for at in 0..partner.size { partner[at] -= amount * other[at] }
  }

  partner
}

// A dot product with twice the usual digits, as the sum of two floats.
fn long_dot(a: [F64], b: [F64]) -> [F64; 2] {
  var sum = ExactSum()
  sum.add_dot(a, b)
  rounded = sum.value()
  sum.add(-rounded)
  [rounded, sum.value()]
}

fn add_products(edit sum: ExactSum, count: F64, firsts: [F64], seconds: [F64]) {
  for first in firsts {
    for second in seconds { sum.add_product(count * first, second) }
  }
}
