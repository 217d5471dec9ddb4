import ./deck { Deck }
import ./reference

fn check_agree(positions: Positions, deck: Deck) {
  for position, card in deck.cards { expect positions.of_card[card - 1] == position }
  expect positions.counts() == reference.counts(deck.cards)
}

test "positions follow a dealer's cards" (extra_cards: u8, dealer: Dealer, seed: u32) {
  size = Int(extra_cards) + 1
  var rng = random.new(seed), twin = random.new(seed)
  var positions = Positions.new(size), deck = dealers.new_deck(size)
  positions.put_in_order()
  for _ in 0..4 {
    check_agree(positions, deck)
    positions.riffle(dealer, edit rng)
    deck = dealer.riffle(deck, edit twin)
  }

  positions.randomize(edit rng)
  check_agree(positions, dealers.random_deck(size, edit twin))
}
