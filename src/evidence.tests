import ./neighbors { Link, Neighbors }

test "a place's own value never reaches its neighbors" {
  row = Neighbors.directed(4, [Link { from: 1, to: 0 }, Link { from: 1, to: 3 }]).rows[1]
  var rng = random.new(1), deck = Deck(4), hand = List<Size>.filled(2, 0)
  for _ in 0..100 {
    expect reshuffled_mean(1, row, [2.0, F64.nan(), 2.0, 2.0], edit deck, edit hand, edit rng)
      == 2.0
  }
}

test "a p-value falls with each miss, and a tie is a match" {
  side = each(1.0, -1.0)
  var evidence = Evidence { deviation: 1.0, neighbors_deviation: side, score: side }
  for _ in 0..98 { evidence.record(-3.0 * side, 2) }
  expect evidence.p_value == 0.04

  evidence.record(2.0 * side, 2)
  expect not evidence.is_complete(2)

  evidence.record((1.0 - 1e-15) * side, 2)
  expect evidence.is_complete(2) and evidence.reshuffles == 100 and evidence.p_value == 0.04
}

test "a place or a neighborhood at the mean needs no reshuffles" {
  row = Neighbors.directed(3, [Link { from: 0, to: 1 }]).rows[0]
  standard = each([1e-17, 1.0, -1.0], [1.0, -1e-17, -1.0])
  expect observe(0, row, standard) is some(seen) and seen.is_complete(50) and seen.p_value == 1.0
}
