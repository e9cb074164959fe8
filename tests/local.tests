import moran { Evidence, Label, Link, Local, LocalOptions, Neighbors, Weighting }
import random
import ./helpers/maps { sum_over }

fn evidence_of(local: Local, place: Size) -> Evidence {
  local.places[place].evidence else panic("the place has neighbors")
}

test "a hill, a pit and an exception in each are found" {
  var rng = random.new(1), values = maps.noise(225, edit rng)
  for row in 0..5 {
    for column in 0..5 {
      values[row * 15 + column] += 9.0
      values[224 - row * 15 - column] -= 9.0
    }
  }

  values.swap(32, 192)
  local = moran.local(maps.grid(15, :sides_and_corners), values, edit rng)
  expect local.places[16].label == :hot_spot and local.places[208].label == :cold_spot
  expect local.places[32].label == :low_among_high and local.places[192].label == :high_among_low
  expect local.places[112].label == :not_significant
}

test "each place has one label and the textbook's score" (seed: u32, weighting: Weighting) {
  var rng = random.new(seed)
  n = rng.between(2, 12)
  sample = maps.random_map(n, 0.2, weighting, edit rng)
  values = maps.noise(n, edit rng)
  local = moran.local(sample.neighbors, values, edit rng, LocalOptions { enough_matches: 5 })
  expect Label.all.flat_map(label => local.labeled(label)).sorted()
    == List.filled_by(n, i => Size(i))

  z = maps.deviations(values)
  variance = sum_over(n, i => z[i] * z[i]) / F64(n)
  for i, weights in sample.weights {
    total = sum_over(n, j => weights[j])
    expect local.isolated.has(i) == (total == 0.0)
    if total == 0.0 { continue }

    lag = sum_over(n, j => weights[j] * z[j])
    seen = evidence_of(local, i)
    expect seen.score.is_near(z[i] * lag / variance, 1e-10)
    expect seen.deviation.is_near(z[i] / variance.sqrt(), 1e-10)
    expect seen.neighbors_deviation.is_near(lag / total / variance.sqrt(), 1e-10)
  }
}

// The sums here are of whole numbers, so no rounding decides which side of the mean a place is on.
test "a label agrees with the caller's own numbers, whatever their unit and their zero" {
  set_time_limit(120s)
  (unit, zero) = each((1.0, 0.0), (5e-324, 0.0), (1e307, -4.0), (1.0, 4e15), (0.1, -1e3))
  var rng = random.new(1), found = Set<Label>()
  options = LocalOptions { level: 0.99, enough_matches: 3, reshuffles: 10 }
  for _ in 0..100 {
    n = rng.between(4, 12)
    sample = maps.random_map(n, 0.2, :as_given, edit rng)
    counts = List.filled_by(n, _ => rng.below(9))
    values = counts.map(count => (F64(count) + zero) * unit)
    above_mean = counts.map(count => F64(n * count - counts.sum()))
    for i, place in moran.local(sample.neighbors, values, edit rng, options).places {
      sides = (above_mean[i].sign(), sum_over(n, j => sample.weights[i][j] * above_mean[j]).sign())
      found.add(place.label)
      match place.label {
        :hot_spot => expect sides == (1.0, 1.0)
        :cold_spot => expect sides == (-1.0, -1.0)
        :high_among_low => expect sides == (1.0, -1.0)
        :low_among_high => expect sides == (-1.0, 1.0)
        :not_significant | :isolated => {}
        :not_tested => panic("there's no watch list")
      }
    }
  }

  expect found == Set.of(Label.all.filter(label => label != :not_tested))
}

test "a map with no links, no variation or no places still gets its labels" {
  var rng = random.new(1)
  expect moran.local(Neighbors.mutual(0, []), [], edit rng).places.is_empty()
  expect moran.local(Neighbors.mutual(1, []), [1.0], edit rng).isolated == [0]
  expect moran.local(Neighbors.mutual(2, []), [1.0, 2.0], edit rng).isolated == [0, 1]

  flat = moran.local(Neighbors.mutual(3, [Link { from: 0, to: 1 }]), [0.1, 0.1, 0.1], edit rng)
  expect flat.labeled(:not_significant) == [0, 1] and flat.isolated == [2]
}

test "missing values are refused" {
  var rng = random.new(1)
  expect moran.local(maps.grid(2), [1.0], edit rng) fails :wrong_value_count
  expect moran.local(maps.grid(2), [1.0, 2.0, F64.infinity(), 3.0], edit rng) fails :bad_value(2)
}

test "the caller's random numbers decide the local reshuffles" {
  var rng = random.new(1)
  values = maps.noise(16, edit rng)
  var twin = copy rng
  first = moran.local(maps.grid(4), values, edit rng)
  expect moran.local(maps.grid(4), values, edit twin) == first
  expect moran.local(maps.grid(4), values, edit rng) != first
}
