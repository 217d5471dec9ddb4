// A deck that's known to be whole.

must not panic

import bitset { BitSet }

// Cards are numbered from 1, in the order that they had before any shuffling.
pub type Card = u32 where it >= 1

// The most that a Card can number.
pub const max_cards = (1 << 32) - 1

pub type DeckSize = Int where 1 <= it <= max_cards

// The cards from 1 to some size, once each, from the top of the deck down.
pub type Deck { pub readonly cards: List<Card> }
  claim is_whole(@cards)

pub type Flaw = empty | too_large | repeated(Card) | missing(Int)

Flaw is Shown {
  fn text(self) -> LogLine {
    match self {
      :empty => "the deck has no cards"
      :too_large => "the deck has more than {max_cards} cards"
      :repeated(card) => "card {card} is repeated"
      :missing(card) => "card {card} is missing"
    }
  }
}

// n different cards, none of them above n, are all of the cards from 1 to n.
pub spec fn is_whole(cards: [u32]) -> Bool {
  1 <= cards.size <= max_cards
    and cards.all_distinct(card => card)
    and every card in cards { 1 <= card <= cards.size }
}

pub fn Deck.of(take cards: List<Card>) -> Deck fails Flaw {
  claim succeeds == is_whole(old cards)
  claim if succeeds { result.cards == old cards }

  if cards.is_empty() { fail :empty }
  if cards.size > max_cards { fail :too_large }

  // A card that's too high isn't recorded, so a huge number can't make the set grow.
  var seen = BitSet.new(), has_stray = false
  for position, card in cards {
    invariant every n: Int {
      seen.has(n) == (n <= cards.size and any i in 0..position { cards[i] == n })
    }

    if card > cards.size { has_stray = true } else if not seen.add(card) { fail :repeated(card) }
  }

  // A stray card has taken the place of another.
  if has_stray {
    var lowest = 1
    while lowest < cards.size and seen.has(lowest) { lowest += 1 }
    fail :missing(lowest)
  }

  Deck { cards }
}

pub fn Deck.size(self) -> DeckSize { @cards.size }

pub fn Deck.numbers(self) -> List<u32> { @cards.map(card => u32(card)) }

// No deck is large enough to have this position.
const nowhere = u32.max_value()

// Returns whether the cards are a whole deck. If so, `positions` has where each lies, from card 1.
pub inline fn locate(cards: [u32], edit positions: [u32]) -> Bool {
  require positions.size == cards.size
  claim result == is_whole(cards)
  claim if result {
    every at, card in cards { positions[card - 1] == at }
  }

  if cards.is_empty() or cards.size > max_cards { return false }
  positions.fill(nowhere)
  for position, card in cards {
    invariant every n in 0..cards.size {
      positions[n] == nowhere or (positions[n] < position and cards[positions[n]] == n + 1)
    }

    edit slot = positions.get(Int(card) - 1) else return false
    if slot != nowhere { return false }
    slot = u32(position)
  }

  true
}

pub proof fn no_card_is_missing(deck: Deck) {
  claim every wanted in 1..deck.cards.size + 1 {
    any card in deck.cards { card == wanted }
  }

  pigeonhole_in_range(deck.cards, card => card, 1, deck.cards.size + 1)
}
