import math
import random
import ./neighbors { Link, Neighbors }
import ./rings { one_way_ring }

fn ring_likelihood(misfit: Misfit, influence: F64) -> F64 {
  squares = misfit.least + misfit.growth * (influence - misfit.least_at).powi(2)
  (1.0 - influence.powi(misfit.place_count)).ln() - F64(misfit.place_count) / 2.0 * squares.ln()
}

test "the search agrees with trying every thousandth" (seed: u32) {
  var rng = random.new(seed)
  misfit = Misfit {
    place_count: rng.between(2, 7),
    least: (2.0 * rng.normal()).exp(),
    least_at: rng.normal(),
    growth: 1.0,
  }

  tries = List.filled_by(2_001, at => F64(at - 1_000) / 1_000.0)
  best = tries.max_by(influence => ring_likelihood(misfit, influence)) else panic("it isn't empty")
  peak = maximize(one_way_ring(misfit.place_count), misfit, input_rounding: 0.0) catch problem {
    expect problem == :runaway_influence and best == -1.0
    return
  }

  expect ring_likelihood(misfit, peak.strength) >= ring_likelihood(misfit, best) - 1e-12
}

// A one-way loop whose links all have one weight.
data Loop { length: Size, weight: F64 }

fn separate(loops: [Loop]) -> Feedback {
  var links = List<Link>()
  for Loop { length, weight } in loops {
    first = links.size
    for at in 0..length {
      links.push(Link { from: first + at, to: first + (at + 1) % length, weight })
    }
  }

  Feedback(Neighbors.directed(links.size, links, :as_given))
}

fn loops_likelihood(loops: [Loop], misfit: Misfit, influence: F64) -> F64 {
  squares = misfit.least + misfit.growth * (influence - misfit.least_at).powi(2)
  math.sum_of(loops, one => (1.0 - (influence * one.weight).powi(one.length)).ln())
    - F64(misfit.place_count) / 2.0 * squares.ln()
}

// A long odd loop makes a narrow rise at the edge. A long even one, a little lighter or heavier,
// turns that into a narrow peak.
test "the search finds the highest peak of several loops, however narrow" (seed: u32) {
  var rng = random.new(seed)
  var loops = List.filled(rng.between(1, 4), Loop {
    length: 2 * rng.between(1, 20) + 1,
    weight: 1.0 - 0.03 * rng.float(),
  })

  loops.push(Loop { length: rng.between(2, 150), weight: 1.0 })
  feedback = separate(loops)

  for _ in 0..10 {
    misfit = Misfit {
      place_count: loops.sum(one => one.length),
      least: (2.0 * rng.normal()).exp(),
      least_at: -1.0 + 0.3 * rng.normal(),
      growth: 1.0,
    }

    heights =
      List.filled_by(2_000, at => loops_likelihood(loops, misfit, F64(at - 1_000) / 1_000.0))
    peak = maximize(feedback, misfit, input_rounding: 0.0) catch problem {
      expect problem == :runaway_influence and heights.all(height => height <= heights[0])
      continue
    }

    found = loops_likelihood(loops, misfit, peak.strength)
    expect peak.strength > -1.0 and heights.all(height => height <= found + 1e-9)
  }
}

test "a peak isn't the answer if the likelihood is higher at the edge" {
  misfit = Misfit { place_count: 3, least: 4.0, least_at: 0.2, growth: 1.0 }
  expect likelihood.climb(one_way_ring(3), misfit, 0.0, 1.1).strength > 0.0
  expect maximize(one_way_ring(3), misfit, input_rounding: 0.0) fails :runaway_influence
}

test "a very sharp peak is found, even beside the edge" {
  least_at = each(-0.999_999, -0.3, 0.0, 0.999_999)
  misfit = Misfit { place_count: 100, least: each(1e-22, 1e-16), least_at, growth: 1.0 }
  expect maximize(one_way_ring(100), misfit, input_rounding: 0.0).strength.is_near(least_at, 1e-11)
}

test "where echoes always fade, the search reaches a peak however far off it is" {
  chain = Feedback(Neighbors.directed(2, [Link { from: 0, to: 1 }]))
  least_at = each(-1e6, -3.0, 1.2, 500.0)
  misfit = Misfit { place_count: 2, least: each(1e-6, 1.0), least_at, growth: each(1e-3, 1e3) }
  expect maximize(chain, misfit, input_rounding: 0.0).strength.is_near(least_at, 1e-5)
}
