import ./deck { Card }
import ./reference
import ./samples { Recipe, all_decks, in_order }

fn size_from_counts(decks: [List<Card>]) -> Size? {
  prices = Prices.new(decks[0].size)
  var total = BitTotal.new()
  for cards in decks { total.add(prices.bits(reference.counts(cards))) }
  prices.file_size(total, decks.size)
}

test "a size from counts is the real file's" (recipe: Recipe) {
  var decks = List<List<Card>>()
  for seed in 0..8 {
    decks.push(Recipe { ..recipe, seed: recipe.seed ^ u32(seed) }.deck().cards)
    expect size_from_counts(decks) == reference.pack(decks).size
  }
}

test "a size from counts is real for decks that are too large to have their prices listed" {
  cards = in_order(max_listed + each(0, 1, 2000))
  for order in [cards.reversed(), cards[300..] + cards[..300], cards.sorted_by(card => card % 7)] {
    expect size_from_counts([order, cards]) == reference.pack([order, cards]).size
  }
}

// A size in bytes would hide an error of a few bits, so this compares the bits themselves.
fn check_bits(decks: [List<Card>]) {
  prices = Prices.new(decks[0].size)
  var total = BitTotal.new()
  for cards in decks { total.add(prices.bits(reference.counts(cards))) }
  error = prices.stream_bits(total, decks.size) - reference.stream_bits(decks)
  expect error.abs() <= F64(decks.size) * doubt_per_deck(decks[0].size)
}

test "the coder's true cost is within the doubt of the price" (recipe: Recipe) {
  cards = recipe.deck().cards
  check_bits([cards])
  check_bits([cards, cards.reversed(), cards.sorted()])
}

test "every small deck's true cost is within the doubt of its price" {
  for deck in all_decks(each(1..=5)) { check_bits([deck.cards]) }
}

// A switch that comes after many repeats gains the most from rounding.
test "a large deck's true cost is within the doubt, even if its first switch comes late" {
  cards = in_order(each(max_listed, max_listed + 1, 60_000))
  late = cards.size - each(1, 2, 40, cards.size / 2)
  check_bits([cards[..late - 1] + cards[late - 1..].reversed()])
}

test "the doubt is far under a byte, so that sizes seldom need packing" {
  expect 200_000.0 * doubt_per_deck(52) < 0.0001 and doubt_per_deck(10_000_000) < 0.06
}

// A first deck of 16 cards takes 17 bits for its size.
test "a total that's a whole number of bytes is too close to call" {
  var total = BitTotal.new()
  total.add(7.0)
  expect Prices.new(16).file_size(total, 1) is none
}

test "factorials are as precise as the doubt assumes" {
  var total = BitTotal.new()
  for n in 2..3000 {
    total.add(F64(n).log2())
    expect (log2_factorial(n) - total.sum).abs() <= 8.0 * F64.epsilon() * total.sum
  }
}
