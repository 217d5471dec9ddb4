import ./reference
import ./samples { Recipe }

fn count_sequences(deck: Deck) -> Int { reference.counts(deck.cards).sequence_count }

test "a riffle at most doubles the rising sequences" (recipe: Recipe, dealer: Dealer, seed: u32) {
  var rng = random.new(seed)
  deck = recipe.deck()
  riffled = dealer.riffle(deck, edit rng)
  expect riffled.cards.sorted() == deck.cards.sorted()
  expect count_sequences(riffled) <= 2 * count_sequences(deck)
}

// Three cards can be cut and interleaved in 8 ways, of which 4 leave them in order.
test "a careful riffle has the Gilbert-Shannon-Reeds odds" {
  var rng = random.new(1), counts = Map<List<Card>, Int>()
  for _ in 0..4000 {
    counts.increment(Dealer.careful.riffle(new_deck(3), edit rng).cards)
  }

  expect counts.size == 5 and not counts.has([3, 2, 1])
  for order, count in counts {
    expected = if order == [1, 2, 3] { 2000 } else { 500 }
    expect (count - expected).abs() < 100
  }
}

test "cards fall in clumps of 2, 4 or 8" {
  (dealer, clump) = each((Dealer.careful, 2.0), (Dealer.hasty, 4.0), (Dealer.lazy, 8.0))
  var rng = random.new(1)
  cards = dealer.riffle(new_deck(20_000), edit rng).cards
  var clumps = 1
  for at in 1..cards.size { clumps += Int(cards[at] != cards[at - 1] + 1) }
  expect (F64(cards.size) / F64(clumps) / clump - 1.0).abs() < 0.05
}

test "a random deck has each order about equally often" {
  var rng = random.new(1), counts = Map<List<Card>, Int>()
  for _ in 0..3000 { counts.increment(random_deck(3, edit rng).cards) }
  expect counts.size == 6 and counts.all((_, count) => (count - 500).abs() < 75)
}
