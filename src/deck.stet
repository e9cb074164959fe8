// The local reshuffle. One place keeps its value, and all the other values change places.
//
// Only the values that land on that place's neighbors matter, so only those are dealt, and a
// reshuffle's cost doesn't grow with the map.
import random { Rng }

// There's a card for every place but one. Cards from the held place's number upward stand for the
// next place up, so one deck serves any held place without being put back in order.
pub type Deck { cards: List<Size> }
  claim every i in 0..@cards.size { @cards[i] < @cards.size }
  claim are_distinct(@cards)

pub fn Deck.new(place_count: Size) -> Deck {
  require place_count >= 1

  claim result.place_count() == place_count

  Deck { cards: List.filled_by(place_count - 1, card => Size(card)) }
}

pub fn Deck.place_count(self) -> Int { @cards.size + 1 }

// Fills `hand` with the places whose values move next to `held`. Every hand is equally likely.
pub fn Deck.deal(edit self, held: Size, edit hand: [Size], edit rng: Rng) {
  require hand.size < @place_count()

  claim every i in 0..hand.size { hand[i] != held and hand[i] < @place_count() }
  claim are_distinct(hand)
  claim @place_count() == (old self).place_count()

  for at in 0..hand.size { @cards.swap(at, at + rng.below(@cards.size - at)) }
  for at in 0..hand.size { hand[at] = @cards[at] + Int(@cards[at] >= held) }
}

pub spec fn are_distinct(numbers: [Size]) -> Bool {
  every i in 0..numbers.size {
    every j in 0..i { numbers[i] != numbers[j] }
  }
}
