import random
import ./influence { Misfit }
import ./neighbors { Link, Neighbors, Weighting }

// Each strength that a survey tries costs it an elimination or two.
port Tries {
  add()
}

data Counted { misfit: Misfit }

Counted is Noise {
  fn log_likelihood(self, strength: F64, log_determinant: Jet) -> Jet {
    Tries.add()
    @misfit.log_likelihood(strength, log_determinant)
  }

  fn may_exceed(self, height: F64, probe: Probe, ceiling: Jet, end: F64) -> Bool {
    @misfit.may_exceed(height, probe, ceiling, end)
  }
}

type Order = largest_first | smallest_first | shuffled

test "a survey gets to the edge in a few dozen tries, whatever the weights and their order" (
  seed: u32,
  weighting: Weighting,
  order: Order,
) {
  var rng = random.new(seed), links = List<Link>()
  (count, unevenness, density) = (rng.between(5, 20), 5.0 * rng.float(), 1.0 - rng.float().powi(2))
  var sizes = List.filled_by(count, _ => (unevenness * rng.normal()).exp())
  if order is not :shuffled { sizes.sort() }
  if order is :largest_first { sizes.reverse() }
  for from in 0..count {
    for to in 0..count {
      if to == (from + 1) % count or (from != to and rng.chance(density)) {
        links.push(Link { from, to, weight: sizes[from] * sizes[to] * rng.normal().exp() })
      }
    }
  }

  // The noise is least somewhere beyond the edge, so the likelihood often rises all the way to it.
  feedback = Feedback(Neighbors.directed(count, links, weighting))
  beyond = -reach_toward(feedback, -1.0, F64.infinity())
  misfit = Misfit { place_count: count, least: rng.float(), least_at: beyond, growth: 1.0 }
  origin = ceiling.probe(feedback, 0.0) else panic("0 is always in range")
  var survey = Survey(misfit, origin, count, input_rounding: 0.0)
  _ = survey.cover(feedback, Counted { misfit }, origin, beyond)
  expect Tries.add.calls.size <= 100
}
