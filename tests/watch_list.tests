// Testing only the places on a watch list. The field's numbers came with the requirements.
import moran { Correction, Link, Local, LocalOptions, Neighbors, Problem }
import random
import ./helpers/maps

const field = [
  9.1, 9.6, 8.2, 5.3, 4.9,
  9.4, 9.9, 8.8, 4.6, 5.2,
  8.0, 8.7, 7.5, 5.0, 3.6,
  5.5, 4.8, 5.4, 3.1, 3.9,
  4.2, 5.1, 3.4, 3.8, 2.9,
]

fn label_field(watch_list: [Int]?, correction: Correction = :false_discovery_rate) -> Local {
  var rng = random.new(1)
  options = LocalOptions { correction, enough_matches: 1_000, reshuffles: 100_000 }
  moran.local(maps.grid(5), field, edit rng, options, watch_list)
}

test "a list of every place gives the answer that no list gives" {
  local = label_field(none)
  expect local.cutoff.to_fixed(4) == "0.0060"
  expect local.labeled(:hot_spot) == [6] and local.labeled(:cold_spot) == [19, 23]
  expect local.labeled(:not_significant).size == 22
  expect label_field(List.filled_by(25, at => 24 - at)) == local
}

test "places off the list aren't tested, even those that would be declared" {
  local = label_field([0, 1, 5, 6])
  expect local.cutoff == 0.05 and local.labeled(:hot_spot) == [0, 1, 5, 6]
  expect local.labeled(:not_tested).size == 21
  expect local.labeled(:not_tested).all(place => local.places[place].evidence is none)
}

test "the false discovery rate counts only the list, in any order" {
  local = label_field([23, 0, 12, 6])
  expect local.cutoff.to_fixed(4) == "0.0375"
  expect local.labeled(:hot_spot) == [0, 6] and local.labeled(:cold_spot) == [23]
  expect local.labeled(:not_significant) == [12]
  expect label_field([0, 6, 12, 23]) == local
}

test "Bonferroni's correction counts only the list" {
  local = label_field([23, 0, 12, 6], :bonferroni)
  expect local.cutoff == 0.0125
  expect local.labeled(:hot_spot) == [6] and local.labeled(:cold_spot) == [23]
  expect local.labeled(:not_significant) == [0, 12]
}

test "a place that's listed four times counts once, and is measured against the whole map" {
  local = label_field([0, 0, 0, 0], :bonferroni)
  expect local.cutoff == 0.05 and local.labeled(:hot_spot) == [0]

  seen = local.places[0].evidence else panic("it's on the list")
  expect seen.deviation.to_fixed(4) == "1.3785" and seen.neighbors_deviation.to_fixed(4) == "1.5562"
  expect 0.018 <= seen.p_value <= 0.026
}

test "an empty list tests nothing" {
  local = label_field([], each(Correction.all))
  expect local.cutoff == 0.05 and local.labeled(:not_tested).size == 25
}

test "the first number that isn't a place is refused" {
  expect label_field([3, 40, 25]) fails :no_such_place(40)
  expect "{Problem.no_such_place(40)}" == "there's no place 40, but it's on the watch list"

  stray = each(25, -1, Int.min_value(), Int.max_value())
  expect label_field([0, 24, stray, 40]) fails :no_such_place(number) and number == stray
}

test "bad values are refused before a bad list" {
  var rng = random.new(1)
  expect moran.local(maps.grid(2), [1.0], edit rng, watch_list: [9]) fails :wrong_value_count
}

test "a value off the list still has to be finite" {
  var rng = random.new(1)
  values = [1.0, 2.0, 3.0, F64.nan()]
  expect moran.local(maps.grid(2), values, edit rng, watch_list: [0]) fails :bad_value(3)
}

test "a place without neighbors is isolated on or off the list, and isn't corrected for" {
  var rng = random.new(1)
  neighbors = Neighbors.mutual(4, [Link { from: 0, to: 1 }])
  options = LocalOptions { correction: :bonferroni }
  local = moran.local(neighbors, [1.0, 2.0, 3.0, 4.0], edit rng, options, [0, 2])
  expect local.places.map(place => place.label.name).join(" ")
    == "not_significant not_tested isolated isolated"
  expect local.isolated == [2, 3] and local.cutoff == 0.05
}

test "three places of 10,000 are labeled without the rest" {
  var rng = random.new(1)
  rows = List.filled_by(10_000, place => F64(place / 100))
  options = LocalOptions { correction: :bonferroni }
  local = moran.local(maps.grid(100), rows, edit rng, options, [150, 5050, 9850])
  expect local.cutoff.to_fixed(4) == "0.0167"
  expect local.labeled(:cold_spot) == [150] and local.labeled(:hot_spot) == [9850]
  expect local.labeled(:not_significant) == [5050] and local.labeled(:not_tested).size == 9_997
}
