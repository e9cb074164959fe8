// What has to hold of any watch list on any map.
import moran { Correction, Local, LocalOptions, Neighbors, Weighting }
import random { Rng }
import ./helpers/maps

data LocalCall { neighbors: Neighbors, values: List<F64>, options: LocalOptions, seed: u64 }

// Maps of over 64 places have several to a batch. The level is high so that many are declared.
fn random_call(weighting: Weighting, correction: Correction, edit rng: Rng) -> LocalCall {
  size = rng.between(2, if rng.chance(0.1) { 140 } else { 12 })
  LocalCall {
    neighbors: maps.random_map(size, 1.5 / F64(size), weighting, edit rng).neighbors,
    values: maps.noise(size, edit rng).map(x => (2.0 * x).round()),
    options: LocalOptions { level: 0.8, correction, enough_matches: 2, reshuffles: 4 },
    seed: rng.next(),
  }
}

fn LocalCall.label(self, watch_list: [Int]?) -> Local {
  var rng = random.new(@seed)
  moran.local(@neighbors, @values, edit rng, @options, watch_list)
}

fn LocalCall.random_list(self, edit rng: Rng) -> List<Int> {
  List.filled_by(rng.below(@values.size + 1), _ => rng.below(@values.size))
}

test "just the listed places are tested, with the scores that they have anyway" (
  seed: u32,
  weighting: Weighting,
  correction: Correction,
) {
  var rng = random.new(seed)
  call = random_call(weighting, correction, edit rng)
  list = call.random_list(edit rng)
  (whole, watched) = (call.label(none), call.label(list))
  expect watched.isolated == whole.isolated and watched.places.size == whole.places.size

  for number, place in watched.places {
    if whole.isolated.has(number) {
      expect place.label == :isolated and place.evidence is none
    } else if list.has(number) {
      anyway = whole.places[number].evidence else panic("it has neighbors")
      seen = place.evidence else panic("it's on the list")
      expect (seen.deviation, seen.neighbors_deviation, seen.score)
        == (anyway.deviation, anyway.neighbors_deviation, anyway.score)
    } else {
      expect place.label == :not_tested and place.evidence is none
    }
  }
}

test "order and repeats don't matter, and listing every place is giving no list" (
  seed: u32,
  weighting: Weighting,
  correction: Correction,
) {
  var rng = random.new(seed)
  call = random_call(weighting, correction, edit rng)
  list = call.random_list(edit rng)
  expect call.label(list) == call.label(Set.of(list).keys().sorted())

  var everywhere = list + List.filled_by(call.values.size, place => place)
  rng.shuffle(edit everywhere)
  expect call.label(everywhere) == call.label(none)
}

test "values off the list are still dealt to a listed place's neighbors" {
  // Only one of the other 129 values is high, and neither it nor any of the low ones is listed.
  var rng = random.new(1)
  values = List.filled_by(130, place => F64(Int(place == 70 or place == 71)))
  ring = Neighbors.directed(130, maps.ring(130))
  options = LocalOptions { enough_matches: 2_500, reshuffles: 1_000_000 }
  local = moran.local(ring, values, edit rng, options, [70])

  // That's four standard errors.
  exact = 2.0 / 129.0
  expect local.places[70].evidence is some(seen) and seen.p_value.is_near(exact, 0.08 * exact)
}

test "noise seldom has a spot on a list picked beforehand, but often on one picked afterward" {
  set_time_limit(120s)
  var rng = random.new(1), beforehand = 0, afterward = 0
  options = LocalOptions { correction: each(Correction.all), enough_matches: 5, reshuffles: 100 }
  neighbors = maps.grid(8)
  for _ in 0..300 {
    values = maps.noise(64, edit rng)
    fair = moran.local(neighbors, values, edit rng, options, [9, 13, 41, 45])
    beforehand += Int(fair.labeled(:not_significant).size < 4)

    whole = moran.local(neighbors, values, edit rng, options)
    oddest =
      whole.places.find_min_by(place => place.evidence?.p_value else 1.0) else panic("a grid")
    unfair = moran.local(neighbors, values, edit rng, options, [oddest])
    afterward += Int(unfair.labeled(:not_significant).is_empty())
  }

  // A rate of 5% gives 15 maps, with a standard deviation of 3.8.
  expect 4 <= beforehand <= 26
  expect afterward > 150
}
