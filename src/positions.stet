// Follows where each card lies as a deck is shuffled, which is the quickest way to its counts.
//
// A card starts a rising sequence if it lies above the card that's one lower, and it's a repeat if
// it lies just under that card.

part proofs/positions

import random { Rng }
import ./costs
import ./dealers { Dealer }
import ./deck { DeckSize, is_whole }
import ./file_size { Counts }
import ./riffles { are_hands, bottoms, cut_of, in_order, is_riffled, is_sent, riffled }
import ./sequences { label_of, labels_of, moves_of, place }
import ./word_bits { lowest_bit_is_cleared, ones }

// Cards and positions are numbered from 0 here. `cards` is the deck that they stand for.
pub type Positions {
  of_card: List<u32>,
  scratch: List<u32>,
  pub readonly cards: ProofOnly<List<u32>>,
}
  claim is_whole(@cards) and @of_card.size == @cards.size and @scratch.size == @cards.size
  claim every card in 0..@cards.size { @of_card[card] == place(@cards, card + 1) }

pub fn Positions.new(size: DeckSize) -> Positions {
  claim result.cards == in_order(size)

  Positions {
    of_card: List.filled_by(size, card => u32(card)),
    scratch: List.filled(size, u32(0)),
    cards: proof_only(in_order(size)),
  }
}

pub fn Positions.put_in_order(edit self) {
  claim @cards == in_order(old @cards.size)

  number(edit @of_card)
  @cards = proof_only(in_order(@cards.size))
}

// Gives the order that `dealers.random_deck` would.
pub fn Positions.randomize(edit self, edit rng: Rng) {
  edit cards = @scratch[..]
  number(edit cards)
  spec numbered = cards
  rng.shuffle(edit cards)
  spec dealt = cards.map(card => card +% 1)
  proof shuffled_numbers_are_a_deck(numbered, cards)
  for position, card in cards {
    invariant @of_card.size == cards.size and every at in 0..position { @of_card[cards[at]] == at }

    @of_card[card] = u32(position)
  }

  prove every card in 0..dealt.size { @of_card[card] == place(dealt, card + 1) }

  @cards = proof_only(dealt)
}

// Gives the order that `Dealer.riffle` would.
pub fn Positions.riffle(edit self, dealer: Dealer, edit rng: Rng) {
  @interleave(dealer.choose_hands(@scratch.size, edit rng))
}

// `dealers.interleave` makes the same claim, which only one order meets.
fn Positions.interleave(edit self, hands: [u64]) {
  proved require are_hands(hands, @cards.size)
  claim is_riffled(old @cards, hands, @cards)

  spec (size, cut) = (@cards.size, cut_of(hands, @cards.size))
  proof riffles.hands_are_counted(hands, size)
  proof riffles.no_hands_are_past_the_deck(hands, size, 64 * hands.size)
  edit targets = @scratch[..]
  var next_top = 0, next_bottom = targets.size - hands.sum(word => word.count_ones())
  for index, word in hands {
    invariant next_top == min(64 * index, size) - bottoms(hands, 64 * index) and next_top <= cut
    invariant next_bottom == cut + bottoms(hands, 64 * index)
    invariant are_sent(hands, size, targets, 0, next_top)
      and are_sent(hands, size, targets, cut, next_bottom)

    first = 64 * index
    in_deck = u64.max_value() >> max(first + 64 - targets.size, 0)
    spec (top, bottom) = (next_top, next_bottom)
    proof both_hands_fit(hands, size, index)
    next_top = list_bits(~word & in_deck, first, edit targets, next_top)
    prove every at in top..next_top { is_sent(hands, size, at, targets[at]) } by {
      top_card_is_sent(hands, size, index, targets[at] - first)
    }

    next_bottom = list_bits(word, first, edit targets, next_bottom)
    prove every at in bottom..next_bottom { is_sent(hands, size, at, targets[at]) } by {
      bottom_card_is_sent(hands, size, index, targets[at] - first)
    }
  }

  spec after = riffled(@cards, hands)
  proof riffles.a_riffled_deck_is_whole(@cards, hands)
  for card, edit position in @of_card {
    proof sequences.card_has_a_place(@cards, card + 1)
    proof riffles.a_card_goes_where_it_is_sent(@cards, hands, card + 1, targets[position])
    position = targets[position]
  }

  @cards = proof_only(after)
}

pub simd fn Positions.counts(self) -> Counts {
  claim result.describes(@cards)

  var later_starts: u32 = 0, repeats: u32 = 0
  for card in 1..@of_card.size {
    invariant later_starts == label_of(@cards, card) and repeats == repeats_up_to(@cards, card)

    later_starts += u32(@of_card[card] < @of_card[card - 1])
    repeats += u32(@of_card[card] == @of_card[card - 1] + 1)
  }

  proof repeats_are_counted(@cards)
  Counts { sequence_count: Int(later_starts) + 1, repeats }
}

fn number(edit items: [u32]) {
  claim every i in 0..items.size { items[i] == i }

  for i in 0..items.size { items[i] = u32(i) }
}

// Writes the set bits' positions from `at` on, and returns where they end.
inline fn list_bits(bits: u64, first: Int, edit positions: [u32], at: Int) -> Int {
  claim 0 <= at <= result <= positions.size and result == at + bits.count_ones()
  claim every i in 0..positions.size {
    if at <= i < result {
      is_listed(bits, positions[i] - first, i - at)
    } else {
      positions[i] == (old positions)[i]
    }
  }

  spec before = positions
  spec var done = 0
  var rest = bits
  end = at + bits.count_ones()
  edit listed = positions[at..end]
  for index, edit position in listed {
    invariant is_rest(bits, done, rest) and ones(bits, done) == index

    proof next_bit_is_listed(bits, done, rest)
    spec done = rest.trailing_zeros() + 1
    position = u32(first + rest.trailing_zeros())
    rest &= rest -% 1
  }

  end
}
