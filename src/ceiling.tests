import random { Rng }
import ./neighbors { Link, Neighbors, Weighting }
import ./rings { one_way_ring }

// A one-way ring with any number of shortcuts. The other places are only linked to and from it.
fn random_feedback(ring: Size, size: Size, weighting: Weighting, edit rng: Rng) -> Feedback {
  density = rng.float().powi(3)
  var links = List<Link>()
  for from in 0..size {
    for to in 0..size {
      is_ring = from < ring and to == (from + 1) % ring
      if is_ring or (from != to and min(from, to) < ring and rng.chance(density)) {
        links.push(Link { from, to, weight: rng.normal().exp() })
      }
    }
  }

  Feedback(Neighbors.directed(size, links, weighting))
}

fn Probe.growth_to(self, other: Probe) -> F64 {
  ((other.log_determinant.value - @log_determinant.value) / F64(@pivots.size)).exp()
}

fn Probe.is_over(self, ceiling: Jet, other: Probe) -> Bool {
  ceiling.ahead(other.strength - @strength) >= @growth_to(other) - 1e-12
}

test "the determinant is never above a ceiling" (seed: u32, weighting: Weighting) {
  var rng = random.new(seed)
  ring = rng.between(2, 12)
  feedback = random_feedback(ring, ring + each(0, 20), weighting, edit rng)
  probes =
    List.filled_by(60, at => -F64(at) * 0.033).filter_map(strength => probe(feedback, strength))
  expect probes.size > 30
  expect_ceilings(feedback, probes, -2.0, edit rng)
}

// The probes go outward from 0, toward `end`.
fn expect_ceilings(feedback: Feedback, probes: [Probe], end: F64, edit rng: Rng) {
  for first, inner in probes {
    last = rng.between(first, probes.size - 1)
    outer = probes[last]
    for at in first..=last {
      expect inner.is_over(
        inner.ceiling_beyond(feedback, outer.strength + end / 2_000.0),
        probes[at],
      )
      expect inner.is_over(inner.ceiling_toward(feedback, outer), probes[at])
      expect outer.is_over(outer.ceiling_toward(feedback, inner), probes[at])
    }

    expect probes[first..].all(other => inner.is_over(inner.ceiling_beyond(feedback, end), other))
  }
}

test "nor is it above 0, or on a two-way map" (seed: u32, weighting: Weighting) {
  var rng = random.new(seed)
  (size, (is_two_way, side)) = (rng.between(2, 12), each((false, 1.0), (true, 1.0), (true, -1.0)))
  feedback = if is_two_way {
    two_way_feedback(size, weighting, edit rng)
  } else {
    random_feedback(size, size + each(0, 20), weighting, edit rng)
  }

  // The steps are shortest on either side of 1, where many ranges end.
  probes = List
    .filled_by(60, at => side * (1.0 + (F64(at - 24) / 24.0).powi(3)))
    .filter_map(strength => probe(feedback, strength))
  expect probes.size >= 24
  expect_ceilings(feedback, probes, side * 5.0, edit rng)
}

fn two_way_feedback(size: Size, weighting: Weighting, edit rng: Rng) -> Feedback {
  (density, unevenness) = (rng.float(), rng.float())
  var links = List<Link>()
  for to in 1..size {
    for from in 0..to {
      if to == 1 or rng.chance(density) {
        links.push(Link { from, to, weight: (unevenness * rng.normal()).exp() })
      }
    }
  }

  Feedback(Neighbors.mutual(size, links, weighting))
}

test "a ceiling between close probes is close to the determinant" {
  var rng = random.new(each(0..10))
  feedback = random_feedback(5, 5, :average, edit rng)
  side = each(-1.0, 1.0)
  inner = probe(feedback, side * 0.5) else panic("the echoes fade")
  outer = probe(feedback, side * 0.5001) else panic("the echoes fade")

  // The gap shrinks with the cube of the span.
  expect inner.ceiling_toward(feedback, outer)
    .ahead(side * 0.0001)
    .is_near(inner.growth_to(outer), 1e-11)
  expect probe(feedback, side * 1.001) is none
}

test "beside a lone heaviest loop, each guess at the edge doubles the digits that are right" {
  ring = one_way_ring(5)
  expect (probe(ring, each(0.0, -0.5, 0.5)) else panic("it's in range")).just_short_of_edge()
    is none

  gap = each(1e-3, 1e-5, 1e-7)
  beside = probe(ring, gap - 1.0) else panic("it's in range")
  expect beside.just_short_of_edge() is some(guess) and 0.0 < guess + 1.0 < 5.0 * gap * gap
}
