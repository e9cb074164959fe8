import math
import random
import ./neighbors { Link, Neighbors, Weighting }
import ./rings { one_way_ring }

fn ring_likelihood(misfit: Misfit, influence: F64) -> F64 {
  squares = misfit.least + misfit.growth * (influence - misfit.least_at).powi(2)
  (1.0 - influence.powi(misfit.place_count)).ln() - F64(misfit.place_count) / 2.0 * squares.ln()
}

test "the search agrees with trying every thousandth" (seed: u32) {
  var rng = random.new(seed)
  misfit = Misfit {
    place_count: rng.between(2, 7),
    least: (2.0 * rng.normal()).exp(),
    least_at: rng.normal(),
    growth: 1.0,
  }

  tries = List.filled_by(2_001, at => F64(at - 1_000) / 1_000.0)
  best = tries.max_by(influence => ring_likelihood(misfit, influence)) else panic("it isn't empty")
  peak = maximize(one_way_ring(misfit.place_count), misfit) catch problem {
    expect problem == :runaway_influence and best == -1.0
    return
  }

  expect ring_likelihood(misfit, peak.influence) >= ring_likelihood(misfit, best) - 1e-12
}

// A one-way loop whose links all have one weight.
data Loop { length: Size, weight: F64 }

fn separate(loops: [Loop]) -> Feedback {
  var links = List<Link>()
  for Loop { length, weight } in loops {
    first = links.size
    for at in 0..length {
      links.push(Link { from: first + at, to: first + (at + 1) % length, weight })
    }
  }

  Feedback(Neighbors.directed(links.size, links, :as_given))
}

fn loops_likelihood(loops: [Loop], misfit: Misfit, influence: F64) -> F64 {
  squares = misfit.least + misfit.growth * (influence - misfit.least_at).powi(2)
  math.sum_of(loops, one => (1.0 - (influence * one.weight).powi(one.length)).ln())
    - F64(misfit.place_count) / 2.0 * squares.ln()
}

// A long odd loop makes a narrow rise at the edge. A long even one, a little lighter or heavier,
// turns that into a narrow peak.
test "the search finds the highest peak of several loops, however narrow" (seed: u32) {
  var rng = random.new(seed)
  var loops = List.filled(rng.between(1, 4), Loop {
    length: 2 * rng.between(1, 20) + 1,
    weight: 1.0 - 0.03 * rng.float(),
  })

  loops.push(Loop { length: rng.between(2, 150), weight: 1.0 })
  feedback = separate(loops)

  for _ in 0..10 {
    misfit = Misfit {
      place_count: loops.sum(one => one.length),
      least: (2.0 * rng.normal()).exp(),
      least_at: -1.0 + 0.3 * rng.normal(),
      growth: 1.0,
    }

    heights =
      List.filled_by(2_000, at => loops_likelihood(loops, misfit, F64(at - 1_000) / 1_000.0))
    peak = maximize(feedback, misfit) catch problem {
      expect problem == :runaway_influence and heights.all(height => height <= heights[0])
      continue
    }

    found = loops_likelihood(loops, misfit, peak.influence)
    expect peak.influence > -1.0 and heights.all(height => height <= found + 1e-9)
  }
}

test "a peak isn't the answer if the likelihood is higher at the edge" {
  misfit = Misfit { place_count: 3, least: 4.0, least_at: 0.2, growth: 1.0 }
  expect climb(one_way_ring(3), misfit, 0.0, 1.1).influence > 0.0
  expect maximize(one_way_ring(3), misfit) fails :runaway_influence
}

test "a very sharp peak is found, even beside the edge" {
  least_at = each(-0.999_999, -0.3, 0.0, 0.999_999)
  misfit = Misfit { place_count: 100, least: each(1e-22, 1e-16), least_at, growth: 1.0 }
  expect maximize(one_way_ring(100), misfit).influence.is_near(least_at, 1e-11)
}

test "where echoes always fade, the search reaches a peak however far off it is" {
  chain = Feedback(Neighbors.directed(2, [Link { from: 0, to: 1 }]))
  least_at = each(-1e6, -3.0, 1.2, 500.0)
  misfit = Misfit { place_count: 2, least: each(1e-6, 1.0), least_at, growth: each(1e-3, 1e3) }
  expect maximize(chain, misfit).influence.is_near(least_at, 1e-5)
}

// Each influence that a survey tries costs it an elimination or two.
port Tries {
  add()
}

data Counted { misfit: Misfit }

Counted is Noise {
  fn log_likelihood(self, influence: F64, log_determinant: Jet) -> Jet {
    Tries.add()
    @misfit.log_likelihood(influence, log_determinant)
  }

  fn may_exceed(self, height: F64, probe: Probe, ceiling: Jet, end: F64) -> Bool {
    @misfit.may_exceed(height, probe, ceiling, end)
  }
}

type Order = largest_first | smallest_first | shuffled

test "a survey gets to the edge in a few dozen tries, whatever the weights and their order" (
  seed: u32,
  weighting: Weighting,
  order: Order,
) {
  var rng = random.new(seed), links = List<Link>()
  (count, unevenness, density) = (rng.between(5, 20), 5.0 * rng.float(), 1.0 - rng.float().powi(2))
  var sizes = List.filled_by(count, _ => (unevenness * rng.normal()).exp())
  if order is not :shuffled { sizes.sort() }
  if order is :largest_first { sizes.reverse() }
  for from in 0..count {
    for to in 0..count {
      if to == (from + 1) % count or (from != to and rng.chance(density)) {
        links.push(Link { from, to, weight: sizes[from] * sizes[to] * rng.normal().exp() })
      }
    }
  }

  // The noise is least somewhere beyond the edge, so the likelihood often rises all the way to it.
  feedback = Feedback(Neighbors.directed(count, links, weighting))
  beyond = -reach_toward(feedback, -1.0, F64.infinity())
  misfit = Misfit { place_count: count, least: rng.float(), least_at: beyond, growth: 1.0 }
  origin = ceiling.probe(feedback, 0.0) else panic("0 is always in range")
  var survey = Survey(misfit, origin, count, doubt: 0.0)
  _ = survey.cover(feedback, Counted { misfit }, origin, beyond)
  expect Tries.add.calls.size <= 100
}
