test "a full hand is every place but the held one" (seed: u32, held_places: List<u8>) {
  var rng = random.new(seed), deck = Deck(5), hand = List<Size>.filled(4, 0)
  for number in held_places {
    held = Size(number % 5)
    deck.deal(held, edit hand, edit rng)
    expect (hand + [held]).sorted() == [0, 1, 2, 3, 4]
  }
}

test "every hand is equally likely, whatever hand came before" {
  var rng = random.new(1), deck = Deck(4), hand = List<Size>.filled(2, 0)
  var counts = Map<List<Size>, Int>()
  held = each(0..4)
  deck.deal(held, edit hand, edit rng)
  for _ in 0..36_000 {
    before = copy hand
    deck.deal(held, edit hand, edit rng)
    counts.increment(before + hand)
  }

  // Each count has a mean of 1,000 and a standard deviation of 31.
  expect counts.size == 36 and counts.all((_, count) => 875 <= count <= 1125)
}
