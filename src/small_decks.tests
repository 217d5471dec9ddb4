import ./dealers
import ./reference

// The totals are compared exactly, so a single count that differs from `deal`'s would show.
fn check_totals(size: SmallSize, dealer: Dealer, seed: Int) {
  prices = Prices.new(size)
  var expected = List.filled(plan_size + 3, BitTotal.new()), expected_random = BitTotal.new()
  for index in 5..7 {
    var rng = random.stream(seed, index), deck = dealers.new_deck(size)
    for edit total in expected {
      total.add(prices.bits(reference.counts(deck.cards)))
      deck = dealer.riffle(deck, edit rng)
    }

    rng = random.stream(seed, index)
    expected_random.add(prices.bits(reference.counts(dealers.random_deck(size, edit rng).cards)))
  }

  var totals = List.filled(expected.size, BitTotal.new()), random_total = BitTotal.new()
  add_riffled(size, dealer, seed, 5, 7, prices, edit totals)
  add_random(size, seed, 5, 7, prices, edit random_total)
  expect totals == expected and random_total == expected_random
}

test "decks of every small size cost what `deal`'s decks do" {
  size = each(1..=max_size)
  check_totals(size, Dealer.all[size % 3], size)
}

test "any dealer and seed cost what `deal`'s do" (size: SmallSize, dealer: Dealer, seed: Int) {
  check_totals(size, dealer, seed)
}
