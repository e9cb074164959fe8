// Whether the local p-values and labels mean what they say.
import moran { Correction, Link, LocalOptions, Neighbors }
import random
import ./helpers/maps { sum_over }

test "a p-value is that of trying every arrangement which leaves the place's value alone" {
  var rng = random.new(each(0..3))
  sample = maps.random_map(6, 0.5, :average, edit rng)
  values = [0.1, 0.1, 0.2, 0.3, 0.9, 1.7]
  options = LocalOptions { enough_matches: 2_500, reshuffles: 1_000_000 }
  local = moran.local(sample.neighbors, values, edit rng, options)

  z = maps.deviations(values)
  all = maps.arrangements(z)
  for i, weights in sample.weights {
    seen = local.places[i].evidence else continue
    lag = sum_over(6, j => weights[j] * z[j])
    lags =
      all.filter(order => order[i] == z[i]).map(order => sum_over(6, j => weights[j] * order[j]))
    as_far = lags.count(other => if lag > 0.0 { other > lag - 1e-9 } else { other < lag + 1e-9 })
    exact = min(1.0, 2.0 * F64(as_far) / F64(lags.size))

    // That's four standard errors.
    expect seen.p_value.is_near(exact, 0.08 * exact)
  }
}

test "every place of a larger map holds its own value, wherever it falls in a batch" {
  set_time_limit(120s)
  var rng = random.new(1)
  ring = Neighbors.directed(130, maps.ring(130))
  options = LocalOptions { enough_matches: 200, reshuffles: 1_000_000 }
  for place in 0..130 {
    values = List.filled_by(130, at => F64(Int(at == place or at == (place + 1) % 130)))
    seen = moran.local(ring, values, edit rng, options).places[place].evidence else panic("a ring")

    // Only one of the other 129 values is high. Dealing its own too would double this.
    exact = 2.0 / 129.0
    expect seen.p_value.is_near(exact, 0.3 * exact)
  }
}

test "only amounts within 1e-10 standard deviations are ties" {
  // Place 0's neighbor is just above one other value, and the standard deviation is about 0.5.
  (gap, exact) = each((1e-11, 0.8), (1e-9, 0.4))
  var rng = random.new(1)
  neighbors = Neighbors.directed(6, [Link { from: 0, to: 1 }])
  options = LocalOptions { enough_matches: 2_500 }
  local = moran.local(neighbors, [1.0, 1.0 + gap, 1.0, 0.0, 0.0, 0.0], edit rng, options)
  expect local.places[0].evidence is some(seen) and seen.p_value.is_near(exact, 0.08 * exact)
}

test "pure noise seldom has a spot, though nearly every such map would without the correction" {
  set_time_limit(120s)
  var rng = random.new(1), corrected = 0, uncorrected = 0
  options = LocalOptions { correction: each(Correction.all), enough_matches: 5, reshuffles: 100 }
  neighbors = maps.grid(8)
  for _ in 0..300 {
    values = maps.noise(64, edit rng)
    local = moran.local(neighbors, values, edit rng, options)
    corrected += Int(local.labeled(:not_significant).size < 64)
    uncorrected += Int(local.places.any(place => place.evidence is some(e) and e.p_value <= 0.05))
  }

  // A rate of 5% gives 15 maps, with a standard deviation of 3.8.
  expect 4 <= corrected <= 26
  expect uncorrected > 250
}

test "the same neighborhood is a hot spot when it's tested alone, and not as one of thirty" {
  // Place 0's neighbors have the highest two values, which has a two-sided chance of 1 in 203.
  values = List.filled_by(30, place => if place < 3 { 1.0 } else { 0.0 })
  var rng = random.new(1), links: List<Link> = [Link { from: 0, to: 1 }, Link { from: 0, to: 2 }]
  options = LocalOptions { correction: each(Correction.all) }
  alone = moran.local(Neighbors.directed(30, links), values, edit rng, options)
  expect alone.cutoff == 0.05 and alone.labeled(:hot_spot) == [0]

  for from in 1..30 { links.push(Link { from, to: 0 }) }
  among_many = moran.local(Neighbors.directed(30, links), values, edit rng, options)
  expect among_many.cutoff.is_near(0.05 / 30.0, 1e-15) and among_many.labeled(:hot_spot).is_empty()
}

test "a lone hot spot gets as many reshuffles as the correction calls for" {
  values = List.filled_by(500, place => if place < 7 { 1.0 } else { 0.0 })

  // Place 0 is next to the six other ones. Every other place is next to a zero, which is ordinary.
  links = List.filled_by(6, at => Link { from: 0, to: at + 1 })
    + List.filled_by(499, at => Link { from: at + 1, to: if at < 250 { 400 } else { 100 } })

  var rng = random.new(1)
  options = LocalOptions { correction: each(Correction.all), reshuffles: 99, enough_matches: 10 }
  local = moran.local(Neighbors.directed(500, links), values, edit rng, options)
  expect local.labeled(:hot_spot) == [0] and local.labeled(:not_significant).size == 499
}

test "the highest neighborhood isn't a cold spot just because one giant drags the mean above it" {
  var rng = random.new(1), values = List.filled_by(200, place => if place < 4 { 1.0 } else { 0.0 })
  values[199] = 1e6
  neighbors = Neighbors.directed(200, List.filled_by(3, at => Link { from: 0, to: at + 1 }))
  expect moran.local(neighbors, values, edit rng).places[0].label == :not_significant
}

test "skewed counts on a one-way network seldom have a spot either" {
  set_time_limit(120s)
  var rng = random.new(1), with_spots = 0
  options = LocalOptions { enough_matches: 5, reshuffles: 100 }
  for _ in 0..300 {
    sample = maps.random_map(60, 0.05, :average, edit rng)
    counts = maps.noise(60, edit rng).map(x => (1.5 * x + 1.0).exp().floor())
    local = moran.local(sample.neighbors, counts, edit rng, options)
    with_spots += Int(local.labeled(:not_significant).size + local.isolated.size < 60)
  }

  expect with_spots <= 26
}
