// How influence echoes around the map. If W is the matrix of weights, and each place follows its
// neighbors by an amount `strength`, then all of it comes from the matrix I - strength * W.
//
// That's factored exactly, as a sparse LU. It needs no pivoting while the echoes fade, which is
// while the strength is nearer to 0 than one over W's largest eigenvalue. On a two-way map
// the pivots are those of a symmetric matrix, so they stay positive until the determinant is 0.
import math
import ./elimination { Plan }
import ./jet { Jet }
import ./neighbors { Neighbors }
import ./problem { Problem }

// The entry below the diagonal in a step's column, and its mirror image in the step's row.
data Entries { lower: Jet = Jet(0), upper: Jet = Jet(0) }

// A link between a step and a later one. It has a weight on one side of the diagonal.
data Weight { later_step: Size, lower: F64 = 0.0, upper: F64 = 0.0 }

// Where a step appears in an earlier step's list of later ones.
data Mention { step: Size, at: Size }

pub type Feedback {
  // W is the caller's weights divided by this, so that its heaviest row adds up to 1.
  pub readonly weight_unit: F64,
  pub readonly is_two_way: Bool,
  // At most this many of W's eigenvalues aren't 0.
  pub readonly rank_limit: Size,
  // At least the sum of the squared sizes of W's eigenvalues. W's square is a sum of each place's
  // column times its row, so the products of their lengths add up to such a limit (Weyl).
  pub readonly squared_size: F64,
  plan: Plan,
  weights: List<List<Weight>>,
  mentions: List<List<Mention>>,
}

pub type Factors { pivots: List<Jet>, entries: List<List<Entries>> }

pub fn Feedback.new(neighbors: Neighbors) -> Feedback fails Problem {
  weight_unit = neighbors.weight_unit()
  plan = elimination.plan(neighbors)
  var weights = List.filled(plan.later.size, List<Weight>())
  var row_lengths = List.filled(plan.later.size, 0.0), column_lengths = copy row_lengths
  for place, row in neighbors.rows {
    for member in row.members {
      (from, to) = (plan.step_of[place], plan.step_of[member.place])
      weight = member.share * (row.total / weight_unit)
      row_lengths[from] = row_lengths[from].hypot(weight)
      column_lengths[to] = column_lengths[to].hypot(weight)
      if from < to {
        weights[from].push(Weight { later_step: to, upper: weight })
      } else {
        weights[to].push(Weight { later_step: from, lower: weight })
      }
    }
  }

  var mentions = List.filled(plan.later.size, List<Mention>())
  for step, others in plan.later {
    for at, other in others { mentions[other].push(Mention { step, at }) }
  }

  // Every link is in the row or the column of its later step.
  rank_limit = min(2 * mentions.count(earlier => not earlier.is_empty()), mentions.size)
  Feedback {
    weight_unit,
    is_two_way: neighbors.is_two_way,
    rank_limit,
    squared_size: math.dot(row_lengths, column_lengths),
    plan,
    weights,
    mentions,
  }
}

// Returns none if the strength is out of range. On a two-way map, the range ends on each side
// where the determinant is first 0. On any other, it ends where the echoes stop fading.
pub fn Feedback.factor(self, strength: F64) -> Factors? {
  // The pivots only show that echoes fade for a positive strength. It's certain between -1 and 1.
  if not @is_two_way and strength <= -1.0 and @eliminate(-strength) is none { return none }
  @eliminate(strength)
}

// Whether the range has no end that rounding would let a search reach, as on a map without loops.
pub fn Feedback.is_endless(self) -> Bool { @factor(1.0 / F64.epsilon()) is not none }

// The pivots, if they're all positive. Below 0, that doesn't show that the strength is in range.
pub fn Feedback.pivots(self, strength: F64) -> List<Jet>? { (try @eliminate(strength)).pivots }

fn Feedback.eliminate(self, strength: F64) -> Factors? {
  rate = Jet.variable(strength)
  var pivots = List<Jet>(), entries = List<List<Entries>>()
  var pending = List.filled(@weights.size, Entries {})
  for step, later in @plan.later {
    for other in later { pending[other] = Entries {} }
    for weight in @weights[step] {
      pending[weight.later_step].lower -= rate * weight.lower
      pending[weight.later_step].upper -= rate * weight.upper
    }

    var pivot = Jet(1)
    for Mention { step: earlier, at } in @mentions[step] {
      crossing = entries[earlier][at]
      pivot -= crossing.lower * crossing.upper
      subtract(edit pending, @plan.later[earlier][at + 1..], entries[earlier][at + 1..], crossing)
    }

    if not (pivot.value > 0.0) { return none }
    pivots.push(pivot)
    entries.push(later.map(other => Entries {
      ..pending[other],
      lower: pending[other].lower / pivot,
    }))
  }

  Factors { pivots, entries }
}

// Nearly all of a fit's time is spent here.
fn subtract(edit pending: [Entries], steps: [Size], entries: [Entries], crossing: Entries) {
  require steps.size == entries.size

  for at, step in steps {
    edit target = pending[step]
    target.lower -= crossing.upper * entries[at].lower
    target.upper -= crossing.lower * entries[at].upper
  }
}

pub fn Factors.log_determinant(self) -> Jet { jet.sum(@pivots.map(pivot => pivot.ln())) }

// Pushes each place by the given amount, and returns the sum of all that results, echoes included.
pub fn Feedback.total_response(self, factors: Factors, pushes: [F64]) -> Jet {
  var response = List.filled(pushes.size, Jet(0))
  for place, push in pushes { response[@plan.step_of[place]] = Jet(push) }
  for step, later in @plan.later {
    for at, other in later {
      response[other] -= factors.entries[step][at].lower * response[step]
    }
  }

  for step, later in reverse @plan.later {
    for at, other in later {
      response[step] -= factors.entries[step][at].upper * response[other]
    }

    response[step] /= factors.pivots[step]
  }

  jet.sum(response)
}
