// Follows where each card lies as a deck is shuffled, which is the quickest way to its counts.
//
// A card starts a rising sequence if it lies above the card that's one lower, and it's a repeat if
// it lies just under that card.

import random { Rng }
import ./dealers { Dealer }
import ./deck { DeckSize }
import ./file_size { Counts }

// Cards and positions are numbered from 0 here.
pub type Positions { of_card: List<u32>, scratch: List<u32> }

pub fn Positions.new(size: DeckSize) -> Positions {
  Positions { of_card: List.filled(size, u32(0)), scratch: List.filled(size, u32(0)) }
}

pub fn Positions.put_in_order(edit self) { number(edit @of_card) }

// Gives the order that `dealers.random_deck` would.
pub fn Positions.randomize(edit self, edit rng: Rng) {
  edit cards = @scratch[..]
  number(edit cards)
  rng.shuffle(edit cards)
  for position, card in cards { @of_card[card] = u32(position) }
}

// Gives the order that `Dealer.riffle` would.
pub fn Positions.riffle(edit self, dealer: Dealer, edit rng: Rng) {
  edit targets = @scratch[..]
  hands = dealer.choose_hands(targets.size, edit rng)
  var next_top = 0, next_bottom = targets.size - hands.sum(word => word.count_ones())
  for index, word in hands {
    first = 64 * index
    in_deck = u64.max_value() >> max(first + 64 - targets.size, 0)
    next_top = list_bits(~word & in_deck, first, edit targets, next_top)
    next_bottom = list_bits(word, first, edit targets, next_bottom)
  }

  for edit position in @of_card { position = targets[position] }
}

pub simd fn Positions.counts(self) -> Counts {
  var later_starts: u32 = 0, repeats: u32 = 0
  for card in 1..@of_card.size {
    later_starts += u32(@of_card[card] < @of_card[card - 1])
    repeats += u32(@of_card[card] == @of_card[card - 1] + 1)
  }

  Counts { sequence_count: Int(later_starts) + 1, repeats }
}

fn number(edit items: [u32]) {
  for i in 0..items.size { items[i] = u32(i) }
}

// Writes the set bits' positions from `at` on, and returns where they end.
inline fn list_bits(bits: u64, first: Int, edit positions: [u32], at: Int) -> Int {
  var rest = bits
  end = at + bits.count_ones()
  for edit position in positions[at..end] {
    position = u32(first + rest.trailing_zeros())
    rest &= rest -% 1
  }

  end
}
