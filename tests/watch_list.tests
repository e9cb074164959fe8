// Testing only the places on a watch list. The field's numbers came with the requirements.
import moran { Correction, Link, Local, LocalOptions, Neighbors, Problem, Weighting }
import random { Rng }
import ./helpers/maps

const field = [
  9.1, 9.6, 8.2, 5.3, 4.9,
  9.4, 9.9, 8.8, 4.6, 5.2,
  8.0, 8.7, 7.5, 5.0, 3.6,
  5.5, 4.8, 5.4, 3.1, 3.9,
  4.2, 5.1, 3.4, 3.8, 2.9,
]

fn label_field(watch_list: [Int]?, correction: Correction = :false_discovery_rate) -> Local {
  var rng = random.new(1)
  options = LocalOptions { correction, enough_matches: 1_000, reshuffles: 100_000 }
  moran.local(maps.grid(5), field, edit rng, options, watch_list)
}

test "a list of every place gives the answer that no list gives" {
  local = label_field(none)
  expect local.cutoff.to_fixed(4) == "0.0060"
  expect local.labeled(:hot_spot) == [6] and local.labeled(:cold_spot) == [19, 23]
  expect local.labeled(:not_significant).size == 22
  expect label_field(List.filled_by(25, at => 24 - at)) == local
}

test "places off the list aren't tested, even those that would be declared" {
  local = label_field([0, 1, 5, 6])
  expect local.cutoff == 0.05 and local.labeled(:hot_spot) == [0, 1, 5, 6]
  expect local.labeled(:not_tested).size == 21
  expect local.labeled(:not_tested).all(place => local.places[place].evidence is none)
}

test "the false discovery rate counts only the list, in any order" {
  local = label_field([23, 0, 12, 6])
  expect local.cutoff.to_fixed(4) == "0.0375"
  expect local.labeled(:hot_spot) == [0, 6] and local.labeled(:cold_spot) == [23]
  expect local.labeled(:not_significant) == [12]
  expect label_field([0, 6, 12, 23]) == local
}

test "Bonferroni's correction counts only the list" {
  local = label_field([23, 0, 12, 6], :bonferroni)
  expect local.cutoff == 0.0125
  expect local.labeled(:hot_spot) == [6] and local.labeled(:cold_spot) == [23]
  expect local.labeled(:not_significant) == [0, 12]
}

test "a place that's listed four times counts once, and is measured against the whole map" {
  local = label_field([0, 0, 0, 0], :bonferroni)
  expect local.cutoff == 0.05 and local.labeled(:hot_spot) == [0]

  seen = local.places[0].evidence else panic("it's on the list")
  expect seen.deviation.to_fixed(4) == "1.3785" and seen.neighbors_deviation.to_fixed(4) == "1.5562"
  expect 0.018 <= seen.p_value <= 0.026
}

test "an empty list tests nothing" {
  local = label_field([], each(Correction.all))
  expect local.cutoff == 0.05 and local.labeled(:not_tested).size == 25
}

test "the first number that isn't a place is refused" {
  expect label_field([3, 40, 25]) fails :no_such_place(40)
  expect "{Problem.no_such_place(40)}" == "there's no place 40, but it's on the watch list"

  stray = each(25, -1, Int.min_value(), Int.max_value())
  expect label_field([0, 24, stray, 40]) fails :no_such_place(number) and number == stray
}

test "bad values are refused before a bad list" {
  var rng = random.new(1)
  expect moran.local(maps.grid(2), [1.0], edit rng, watch_list: [9]) fails :wrong_value_count
}

test "a value off the list still has to be finite" {
  var rng = random.new(1)
  values = [1.0, 2.0, 3.0, F64.nan()]
  expect moran.local(maps.grid(2), values, edit rng, watch_list: [0]) fails :bad_value(3)
}

test "a place without neighbors is isolated on or off the list, and isn't corrected for" {
  var rng = random.new(1)
  neighbors = Neighbors.mutual(4, [Link { from: 0, to: 1 }])
  options = LocalOptions { correction: :bonferroni }
  local = moran.local(neighbors, [1.0, 2.0, 3.0, 4.0], edit rng, options, [0, 2])
  expect local.places.map(place => place.label.name).join(" ")
    == "not_significant not_tested isolated isolated"
  expect local.isolated == [2, 3] and local.cutoff == 0.05
}

test "three places of 10,000 are labeled without the rest" {
  var rng = random.new(1)
  rows = List.filled_by(10_000, place => F64(place / 100))
  options = LocalOptions { correction: :bonferroni }
  local = moran.local(maps.grid(100), rows, edit rng, options, [150, 5050, 9850])
  expect local.cutoff.to_fixed(4) == "0.0167"
  expect local.labeled(:cold_spot) == [150] and local.labeled(:hot_spot) == [9850]
  expect local.labeled(:not_significant) == [5050] and local.labeled(:not_tested).size == 9_997
}

// The arguments of `local`, but for its watch list.
data LocalCall { neighbors: Neighbors, values: List<F64>, options: LocalOptions, seed: u64 }

// Maps of over 64 places have several to a batch. The level is high so that many are declared.
fn random_call(weighting: Weighting, correction: Correction, edit rng: Rng) -> LocalCall {
  size = rng.between(2, if rng.chance(0.1) { 140 } else { 12 })
  LocalCall {
    neighbors: maps.random_map(size, 1.5 / F64(size), weighting, edit rng).neighbors,
    values: maps.noise(size, edit rng).map(x => (2.0 * x).round()),
    options: LocalOptions { level: 0.8, correction, enough_matches: 2, reshuffles: 4 },
    seed: rng.next(),
  }
}

fn LocalCall.label(self, watch_list: [Int]?) -> Local {
  var rng = random.new(@seed)
  moran.local(@neighbors, @values, edit rng, @options, watch_list)
}

fn LocalCall.random_list(self, edit rng: Rng) -> List<Int> {
  List.filled_by(rng.below(@values.size + 1), _ => rng.below(@values.size))
}

test "just the listed places are tested, with the scores that they have anyway" (
  seed: u32,
  weighting: Weighting,
  correction: Correction,
) {
  var rng = random.new(seed)
  call = random_call(weighting, correction, edit rng)
  list = call.random_list(edit rng)
  (whole, watched) = (call.label(none), call.label(list))
  expect watched.isolated == whole.isolated and watched.places.size == whole.places.size

  for number, place in watched.places {
    if whole.isolated.has(number) {
      expect place.label == :isolated and place.evidence is none
    } else if list.has(number) {
      anyway = whole.places[number].evidence else panic("it has neighbors")
      seen = place.evidence else panic("it's on the list")
      expect (seen.deviation, seen.neighbors_deviation, seen.score)
        == (anyway.deviation, anyway.neighbors_deviation, anyway.score)
    } else {
      expect place.label == :not_tested and place.evidence is none
    }
  }
}

test "order and repeats don't matter, and listing every place is giving no list" (
  seed: u32,
  weighting: Weighting,
  correction: Correction,
) {
  var rng = random.new(seed)
  call = random_call(weighting, correction, edit rng)
  list = call.random_list(edit rng)
  expect call.label(list) == call.label(Set.of(list).keys().sorted())

  var everywhere = list + List.filled_by(call.values.size, place => place)
  rng.shuffle(edit everywhere)
  expect call.label(everywhere) == call.label(none)
}

test "values off the list are still dealt to a listed place's neighbors" {
  // Only one of the other 129 values is high, and neither it nor any of the low ones is listed.
  var rng = random.new(1)
  values = List.filled_by(130, place => F64(Int(place == 70 or place == 71)))
  ring = Neighbors.directed(130, maps.ring(130))
  options = LocalOptions { enough_matches: 2_500, reshuffles: 1_000_000 }
  local = moran.local(ring, values, edit rng, options, [70])

  // That's four standard errors.
  exact = 2.0 / 129.0
  expect local.places[70].evidence is some(seen) and seen.p_value.is_near(exact, 0.08 * exact)
}

test "noise seldom has a spot on a list picked beforehand, but often on one picked afterward" {
  set_time_limit(120s)
  var rng = random.new(1), beforehand = 0, afterward = 0
  options = LocalOptions { correction: each(Correction.all), enough_matches: 5, reshuffles: 100 }
  neighbors = maps.grid(8)
  for _ in 0..300 {
    values = maps.noise(64, edit rng)
    fair = moran.local(neighbors, values, edit rng, options, [9, 13, 41, 45])
    beforehand += Int(fair.labeled(:not_significant).size < 4)

    whole = moran.local(neighbors, values, edit rng, options)
    oddest =
      whole.places.find_min_by(place => place.evidence?.p_value else 1.0) else panic("a grid")
    unfair = moran.local(neighbors, values, edit rng, options, [oddest])
    afterward += Int(unfair.labeled(:not_significant).is_empty())
  }

  // A rate of 5% gives 15 maps, with a standard deviation of 3.8.
  expect 4 <= beforehand <= 26
  expect afterward > 150
}
