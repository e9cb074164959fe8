// Rounding never decides between a fit and the edge of its range, or between two peaks.
import moran { Link, Model, Neighbors }
import random { Rng }
import ./helpers/dense { Plain }
import ./helpers/maps { floats, links_of, weighted }
import ./helpers/studies { Study }

test "a carryover that's only as likely as the level far out is refused" {
  people = Neighbors.directed(6, links_of([(0, 1), (2, 0), (3, 0), (3, 1), (4, 0), (5, 0)]))
  unit = each(1.0, 0.1, 3.0, 7.0, 10.0)
  values = floats([3, 3, 9, 4, 8, 8]).map(value => value * unit)
  expect moran.fit(people, values, [], :error) fails :runaway_influence
  expect moran.compare(people, values, []).chosen is none
}

test "the rounding of kelvins doesn't pass for a peak far out" {
  links = links_of([(2, 0), (2, 1), (3, 1), (3, 2), (4, 0), (4, 1), (4, 3)])
  zero = each(0.0, 273.15)
  values = floats([2, 0, 1, 0, 2]).map(tenths => tenths * 0.1 + zero)
  expect moran.fit(Neighbors.directed(5, links), values, [], :error) fails :runaway_influence
}

// The same study in other units, from other zeros, and with its places in another order. Each zero
// may be up to `furthest` of the old units away.
fn Study.restated(self, furthest: F64, edit rng: Rng) -> Study {
  var order = List.filled_by(@values.size, place => place), numbers = List.filled(order.size, 0)
  rng.shuffle(edit order)
  for number, place in order { numbers[place] = number }

  var columns = ([copy @values] + @predictors).map(column => {
    (unit, zero) = ((10.0 * rng.normal()).exp(), furthest.pow(rng.float()) - 1.0)
    order.map(place => (column[place] + zero) * unit)
  })

  Study {
    links: @links.map(link => Link { ..link, from: numbers[link.from], to: numbers[link.to] }),
    values: columns.remove(0),
    predictors: columns,
    weighting: @weighting,
  }
}

// Place 0 follows place 1, and the rest follow either or both. The two intercepts can then give
// those two any disturbances, so whatever a carryover explains, one far enough out explains as
// well.
test "where all links lead to two places, no carryover beats the edge" (seed: u32) {
  var rng = random.new(seed), links = links_of([(0, 1), (2, 0), (3, 1)])
  size = rng.between(8, 20)
  for from in 4..size {
    share = [0.0, 1.0, 0.5, rng.float()][rng.below(4)]
    links += [Link { from, to: 0, weight: share }, Link { from, to: 1, weight: 1.0 - share }]
  }

  predictors = List.filled_by(rng.below(3), _ => maps.noise(size, edit rng))
  study = Study { links, values: maps.noise(size, edit rng), predictors }
  expect study.restated(1e6, edit rng).strength(:error) fails :runaway_influence
}

// Each study's last digits were picked to make its peak exactly as likely as its lower edge.
test "on a map with loops, a tie with the edge is refused however it's stated" (seed: u32) {
  (model, study) = each(
    (
      Model.lag,
      Study {
        links: links_of([(0, 1), (1, 2), (2, 0), (3, 0), (4, 1), (5, 2)]),
        values: [1.0, 1.0, 0.0, 5.0, 6.0, 1.1035334378578774],
      },
    ),
    (
      Model.error,
      Study {
        links: weighted([(0, 1, 1), (1, 2, 4), (2, 3, 3), (3, 4, 3), (4, 0, 2)]),
        values: [
          0.7307021910558059, -0.5474040295177893, 0.46250545469821785, -0.3127702782179522,
          0.8369791758676192,
        ],
        weighting: :as_given,
      },
    ),
  )

  var rng = random.new(seed)
  expect study.restated(1e9, edit rng).strength(model) fails :runaway_influence

  // The least nudge puts the peak ahead.
  var nudged = study
  nudged.values[nudged.values.size - 1] += if model is :lag { -1e-8 } else { 1e-8 }
  expect nudged.restated(10.0, edit rng).strength(model) succeeds
}

test "a peak that beats the level is found, in any units" {
  links = weighted([(1, 0, 3), (2, 1, 4), (3, 1, 3), (4, 0, 4)])
  unit = F64(each(1..=20)) / 10.0
  values = floats([3, 2, 3, 2, 0]).map(value => value * unit)
  expect Study { links, values, weighting: :as_given }.strength(:error).to_fixed(3) == "-6.259"
}

test "of two peaks that are equally high, the nearer to 0 is returned from any zero" {
  // The other is at -4.1623.
  links = links_of([(2, 0), (2, 1), (3, 0), (3, 1), (3, 2)])
    + [4, 5, 6, 7].flat_map(from => List.filled_by(if from == 5 { 2 } else { 3 }, to => Link {
      from,
      to,
    }))

  zero = each(0.0, 100.0, 273.15, 1e6)
  values = floats([0, 1, 1, 1, 1, 0, 1, 1, 0]).map(value => value + zero)
  expect Study { links, values }.strength(:error).to_fixed(4) == "2.1623"
}

test "of two peaks that mirror each other, the positive one is returned" (seed: u32) {
  var rng = random.new(seed)
  study = Study {
    links: links_of([(0, 5), (1, 5), (2, 3), (3, 2)]),
    values: floats([1, 0, 1, 1, 0, 0]),
    predictors: [floats([1, 1, 0, 1, 0, 0])],
  }

  expect study.restated(1e6, edit rng).strength(:error).to_fixed(4) == "0.4875"
}

// Places 0, 1 and the last are isolated. Place 2 follows the first two, and the rest follow the
// first three. The likelihood often has two peaks here, and then they're equally high.
fn twin_peaks(edit rng: Rng) -> Study {
  var links = links_of([(2, 0), (2, 1)])
  size = rng.between(6, 12)
  for from in 3..size - 1 {
    links += links_of([(from, 0), (from, 1)]) + [Link { from, to: 2, weight: 3.0 * rng.float() }]
  }

  Study { links, values: maps.noise(size, edit rng) }
}

test "on a map with twin peaks, the nearer to 0 is returned however it's stated" (seed: u32) {
  var rng = random.new(seed)
  study = twin_peaks(edit rng)
  strength = study.strength(:error) catch problem {
    expect problem == :runaway_influence
    return
  }

  restated = study.restated(1e3, edit rng).strength(:error)
  expect restated.is_near(strength, 1e-3 * max(1.0, strength.abs()))

  plain = study.plain(:error)
  nearer_peaks = peak_heights(plain, min(0.98 * strength.abs(), 10.0))
  expect nearer_peaks.all(height => height < plain.profile(strength) - 1e-9)
}

// The height of each peak that a scan finds within this distance of 0.
fn peak_heights(plain: Plain, distance: F64) -> List<F64> {
  step = distance / 20.0
  heights = List.filled_by(41, at => plain.profile(F64(at - 20) * step))
  var peaks = List<F64>()
  for at in 1..40 {
    if not (heights[at - 1] < heights[at] and heights[at] > heights[at + 1]) { continue }

    var low = F64(at - 21) * step, high = F64(at - 19) * step
    for _ in 0..40 {
      (left, right) = ((2.0 * low + high) / 3.0, (low + 2.0 * high) / 3.0)
      if plain.profile(left) < plain.profile(right) { low = left } else { high = right }
    }

    peaks.push(plain.profile(low))
  }

  peaks
}

// The test of twin peaks fails on this seed, which is NOTES.md's open question. The peaks are at
// -3.6217 and 3.6218, so the first one's mirror image misses the second's height by about a tie.
test "where twin peaks all but mirror each other, the answer is one of the two" {
  var rng = random.new(3_379_248_837)
  study = twin_peaks(edit rng)
  (strength, restated) = (study.strength(:error), study.restated(1e3, edit rng).strength(:error))
  expect strength.to_fixed(4) == "-3.6217" and restated.abs().to_fixed(4) == "3.6217"

  plain = study.plain(:error)
  expect plain.profile(restated).is_near(plain.profile(strength), 1e-10)
}

test "a slight peak far out is found in kelvins too" {
  links = weighted([
    (2, 0, 4),
    (2, 1, 1),
    (3, 0, 2),
    (3, 2, 4),
    (4, 0, 1),
    (4, 1, 2),
    (4, 2, 4),
    (5, 1, 4),
    (6, 0, 1),
    (6, 2, 1),
    (8, 1, 4),
    (8, 2, 2),
  ])

  zero = each(0.0, 273.15)
  study = Study {
    links,
    values: floats([0, 1, 1, 1, 0, 0, 0, 1, 0]).map(tenths => tenths * 0.1 + zero),
    predictors: [floats([0, 1, 1, 1, 1, 1, 0, 1, 1]).map(x => x + zero)],
    weighting: :as_given,
  }

  expect study.strength(:error).to_fixed(0) == "-2307"
}

test "a peak that beats the level is returned, however little the likelihood falls beyond it" {
  ends = links_of([(1, 0), (2, 0), (2, 1), (3, 0), (4, 0), (4, 1), (5, 1), (6, 1)])
  weights = [1.84445, 0.03300, 68.82852, 0.08642, 8.43687, 8.15718, 1.57694, 67.25093]
  study = Study {
    links: List.filled_by(ends.size, at => Link { ..ends[at], weight: weights[at] }),
    values: floats([0, 0, 0, 0, 1, 0, 0]),
    weighting: :as_given,
  }

  // It's ahead by 3e-8.
  expect 5_000.0 < study.strength(:error) < 6_500.0
}
