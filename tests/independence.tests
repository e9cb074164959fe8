// A p-value only means something if each reshuffle is new. With one match wanted, a place's count
// of reshuffles is how long it waited for that match, which shows any that were repeated.
import moran { Link, LocalOptions, Neighbors }
import random { Rng }

// The rounds end after 1, 2, 4 and 8 reshuffles, and so on.
const first_match = LocalOptions { enough_matches: 1, reshuffles: 1 }

fn waits(neighbors: Neighbors, values: [F64], edit rng: Rng) -> List<Size> {
  local = moran.local(neighbors, values, edit rng, first_match)
  local.places.filter_map(place => place.evidence?.reshuffles)
}

test "a later round's reshuffles are as likely to match as the first's" {
  // One reshuffle in three gives place 0 the other high value.
  neighbors = Neighbors.directed(4, [Link { from: 0, to: 1 }])
  var rng = random.new(1)
  all = List.filled_by(6_000, _ => waits(neighbors, [1.0, 1.0, 0.0, 0.0], edit rng)[0])

  for wait in 1..=10 {
    expected = 6_000.0 * (2.0 / 3.0).powi(wait - 1) / 3.0

    // That's at least four standard deviations.
    expect F64(all.count(one => one == wait)).is_near(expected, 4.0 * expected.sqrt())
  }
}

test "one place's luck says nothing about another's" {
  set_time_limit(120s)

  // Each place is paired with one of its own kind, so about half of its reshuffles match.
  values = List.filled_by(132, place => F64(Int(place < 66)))
  pairs =
    Neighbors.mutual(132, List.filled_by(66, pair => Link { from: 2 * pair, to: 2 * pair + 1 }))
  var rng = random.new(1)
  runs = List.filled_by(400, _ => waits(pairs, values, edit rng).map(wait => wait == 1))

  for a in 0..132 {
    for b in 0..a {
      // The mean is 200, and the standard deviation is 10.
      expect 150 <= runs.count(at_once => at_once[a] == at_once[b]) <= 250
    }
  }
}
