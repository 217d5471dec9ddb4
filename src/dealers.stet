// Simulated dealers.

import random { Rng }
import ./deck { Card, Deck, DeckSize }

// After each card, a dealer changes hands only if all of this many tossed coins come up heads, so
// the cards fall in clumps of 2, 4 or 8 on average. With one coin, every way to cut and interleave
// is as likely as any other, which is the Gilbert-Shannon-Reeds model of a good riffle.
pub table Dealer | coins: Int {
  careful        | 1
  hasty          | 2
  lazy           | 3
}

pub fn new_deck(size: DeckSize) -> Deck { as_deck(List.filled_by(size, i => Card(i + 1))) }

// Every order is as likely as any other.
pub fn random_deck(size: DeckSize, edit rng: Rng) -> Deck {
  var cards = copy new_deck(size).cards
  rng.shuffle(edit cards)
  as_deck(cards)
}

// The hand that each position draws from is chosen first, and the cut follows from that.
pub fn Dealer.riffle(self, deck: Deck, edit rng: Rng) -> Deck {
  hands = @choose_hands(deck.size(), edit rng)
  var next_top = 0, next_bottom = deck.size() - hands.sum(word => word.count_ones())
  as_deck(List.filled_by(deck.size(), position => {
    // The hand can't be predicted, so this uses arithmetic in place of a branch.
    from_bottom = Int((hands[position / 64] >> (position % 64)) & 1)
    card = deck.cards[next_top + from_bottom * (next_bottom - next_top)]
    next_top += 1 - from_bottom
    next_bottom += from_bottom
    card
  }))
}

// Returns a bit for each position, which is 1 if it draws from the bottom part of the cut.
pub fn Dealer.choose_hands(self, size: DeckSize, edit rng: Rng) -> List<u64> {
  var hands = List<u64>(), last_hand = rng.next() & 1
  for first in 0..size by 64 {
    word = @next_hands(edit last_hand, edit rng)
    hands.push(word & (u64.max_value() >> max(first + 64 - size, 0)))
  }

  hands
}

// Returns the bits for the 64 positions that come after one that drew from `last_hand`.
pub inline fn Dealer.next_hands(self, edit last_hand: u64, edit rng: Rng) -> u64 {
  var changes = u64.max_value()
  for _ in 0..@coins { changes &= rng.next() }

  // Each position's hand is the xor of all the changes up to it.
  var word = changes ^ last_hand
  for shift in [1, 2, 4, 8, 16, 32] { word ^= word <<% shift }
  last_hand = word >> 63
  word
}

fn as_deck(take cards: List<Card>) -> Deck {
  Deck.of(cards) catch flaw { panic("a dealer only moves cards, but {flaw}") }
}
