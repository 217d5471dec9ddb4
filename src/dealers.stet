// Simulated dealers.

import random { Rng }
import ./chain { Restorer }
import ./deck { Card, Deck, DeckSize }
import ./riffles { are_hands, bottoms, is_riffled, source }
import ./sequences { sequence_count }

// After each card, a dealer changes hands only if all of this many tossed coins come up heads, so
// the cards fall in clumps of 2, 4 or 8 on average. With one coin, every way to cut and interleave
// is as likely as any other, which is the Gilbert-Shannon-Reeds model of a good riffle.
pub table Dealer | coins: Int {
  careful        | 1
  hasty          | 2
  lazy           | 3
}

pub fn new_deck(size: DeckSize) -> Deck {
  claim result.cards.size == size and every at, card in result.cards { card == at + 1 }
  claim sequence_count(result.cards) == 1

  as_deck(List.filled_by(size, i => Card(i + 1)))
}

// Every order is as likely as any other.
pub fn random_deck(size: DeckSize, edit rng: Rng) -> Deck {
  var cards = copy new_deck(size).cards
  rng.shuffle(edit cards)
  as_deck(cards)
}

pub fn Dealer.riffled_deck(self, size: DeckSize, riffle_count: Size, edit rng: Rng) -> Deck {
  claim result.cards.size == size and sequence_count(result.cards) <= Int(2).power(riffle_count)

  var deck = new_deck(size)
  for done in 0..riffle_count {
    invariant deck.cards.size == size and sequence_count(deck.cards) <= Int(2).power(done)

    deck = @riffle(deck, edit rng)
  }

  deck
}

// Moves the last deck's cards just as a new deck's were moved to make `shuffled`.
pub fn shuffle_on(shuffled: Deck, edit restorer: Restorer) -> Deck {
  proved require restorer.is_between_decks()
  claim restorer.is_between_decks()

  var items = shuffled.numbers()
  restorer.restore(edit items)
  as_deck(items.map(item => Card(item)))
}

// The hand that each position draws from is chosen first, and the cut follows from that.
pub fn Dealer.riffle(self, deck: Deck, edit rng: Rng) -> Deck {
  claim result.cards.size == deck.cards.size
  claim sequence_count(result.cards) <= 2 * sequence_count(deck.cards)

  hands = @choose_hands(deck.size(), edit rng)
  riffled = interleave(deck, hands)
  proof riffles.a_riffle_at_most_doubles_the_sequences(deck.cards, hands, riffled.cards)
  riffled
}

pub fn interleave(deck: Deck, hands: [u64]) -> Deck {
  proved require are_hands(hands, deck.cards.size)
  claim is_riffled(deck.cards, hands, result.cards)

  spec size = deck.cards.size
  proof riffles.hands_are_counted(hands, size)
  var next_top = 0, next_bottom = deck.size() - hands.sum(word => word.count_ones())
  spec cut = next_bottom
  var cards = List.filled(deck.size(), Card(1))
  for position, edit card in cards {
    invariant next_top == position - bottoms(hands, position)
      and next_bottom == cut + bottoms(hands, position)
    invariant every at in 0..position { deck.cards.get(source(hands, size, at)) == cards[at] }

    // The hand can't be predicted, so this uses arithmetic in place of a branch.
    from_bottom = Int((hands[position / 64] >> (position % 64)) & 1)
    card = deck.cards[next_top + from_bottom * (next_bottom - next_top)]
    next_top += 1 - from_bottom
    next_bottom += from_bottom
  }

  as_deck(cards)
}

// Returns a bit for each position, which is 1 if it draws from the bottom part of the cut.
pub fn Dealer.choose_hands(self, size: DeckSize, edit rng: Rng) -> List<u64> {
  claim are_hands(result, size)

  var hands = List<u64>(), last_hand = rng.next() & 1
  for index in 0..size.ceil_div(64) {
    word = @next_hands(edit last_hand, edit rng)
    in_deck = u64.max_value() >> max(64 * index + 64 - size, 0)
    prove (word & in_deck) & ~in_deck == 0 by bits
    hands.push(word & in_deck)
  }

  hands
}

// Returns the bits for the 64 positions that come after one that drew from `last_hand`.
pub inline fn Dealer.next_hands(self, edit last_hand: u64, edit rng: Rng) -> u64 {
  var changes = u64.max_value()
  for _ in 0..@coins { changes &= rng.next() }

  // Each position's hand is the xor of all the changes up to it.
  var word = changes ^ last_hand
  for shift in [1, 2, 4, 8, 16, 32] { word ^= word <<% shift }
  last_hand = word >> 63
  word
}

fn as_deck(take cards: List<Card>) -> Deck {
  Deck.of(cards) catch flaw { panic("a dealer only moves cards, but {flaw}") }
}
