import random { Rng }
import ./neighbors { Link, Neighbors, Weighting }

// A one-way ring with any number of shortcuts. The other places are only linked to and from it.
fn random_feedback(ring: Size, size: Size, weighting: Weighting, edit rng: Rng) -> Feedback {
  density = rng.float().powi(3)
  var links = List<Link>()
  for from in 0..size {
    for to in 0..size {
      is_ring = from < ring and to == (from + 1) % ring
      if is_ring or (from != to and min(from, to) < ring and rng.chance(density)) {
        links.push(Link { from, to, weight: rng.normal().exp() })
      }
    }
  }

  Feedback(Neighbors.directed(size, links, weighting))
}

fn Probe.growth_to(self, other: Probe) -> F64 {
  ((other.log_determinant.value - @log_determinant.value) / F64(@pivots.size)).exp()
}

fn Probe.is_over(self, ceiling: Jet, other: Probe) -> Bool {
  ceiling.ahead(other.influence - @influence) >= @growth_to(other) - 1e-12
}

test "the determinant is never above a ceiling" (seed: u32, weighting: Weighting) {
  var rng = random.new(seed)
  ring = rng.between(2, 12)
  feedback = random_feedback(ring, ring + each(0, 20), weighting, edit rng)
  probes =
    List.filled_by(60, at => -F64(at) * 0.033).filter_map(influence => probe(feedback, influence))
  expect probes.size > 30

  for first, inner in probes {
    last = rng.between(first, probes.size - 1)
    outer = probes[last]
    for at in first..=last {
      expect inner.is_over(inner.ceiling_beyond(feedback, outer.influence - 1e-3), probes[at])
      expect inner.is_over(inner.ceiling_toward(outer), probes[at])
      expect outer.is_over(outer.ceiling_toward(inner), probes[at])
    }

    expect probes[first..].all(other => inner.is_over(inner.ceiling_beyond(feedback, -2.0), other))
  }
}

test "a ceiling between close probes is close to the determinant" {
  var rng = random.new(each(0..10))
  feedback = random_feedback(5, 5, :average, edit rng)
  inner = probe(feedback, -0.5) else panic("the echoes fade")
  outer = probe(feedback, -0.5001) else panic("the echoes fade")

  // The gap shrinks with the cube of the span.
  expect inner.ceiling_toward(outer).ahead(-0.0001).is_near(inner.growth_to(outer), 1e-11)
  expect probe(feedback, -1.001) is none
}
