// Shuffles and counts decks of up to 64 cards as `Positions` does, with a whole deck in a vector.

part proofs/small_decks

import masks
import random { Rng }
import ./dealers { Dealer }
import ./deck { is_whole }
import ./file_size { BitTotal, Counts, Prices }
import ./positions { is_listed, repeats_up_to }
import ./riffles { are_hands, cut_of, in_order, is_riffled, is_sent, riffled }
import ./sequences { label_of, place }
import ./word_bits { ones }

pub const max_size = 64
pub type SmallSize = Int where 1 <= it <= max_size

// Where a riffle sends each position. The rest is room for `list_bits` to overshoot.
type Targets = [u8; 128]

// A vector can't be read quickly just after its bytes were written, so this many riffles are
// planned before any is made.
const plan_size = 16

// The position of each card, and of the card that's one higher. `cards` is the deck that they stand
// for, and the lanes past its end mean nothing.
type SmallDeck { of_card: [u8; 64], of_next: [u8; 64], cards: ProofOnly<List<u32>> }
  claim is_whole(@cards) and @cards.size <= max_size
  claim every card in 0..@cards.size { @of_card[card] == place(@cards, card + 1) }
  claim every card in 0..@cards.size - 1 { @of_next[card] == place(@cards, card + 2) }

inline fn SmallDeck.new(size: SmallSize) -> SmallDeck {
  claim result.cards == in_order(size)

  var of_card = [u8(0); 64], of_next = [u8(0); 64]
  for card in 0..64 { (of_card[card], of_next[card]) = (u8(card), u8(card + 1)) }
  SmallDeck { of_card, of_next, cards: proof_only(in_order(size)) }
}

// `dealers.interleave` makes the same claim, which only one order meets.
inline fn SmallDeck.interleave(edit self, plan: Targets, hands: ProofOnly<u64>) {
  proved require is_plan(plan, hands, @cards.size)
  claim is_riffled(old @cards, [hands], @cards)

  proof cards_follow_the_plan(@cards, plan, hands)
  var row = [u8(0); 64]
  for card in 0..64 { row[card] = plan[card] }
  for card in 0..64 { @of_card[card] = row[@of_card[card] & 63] }
  for card in 0..64 { @of_next[card] = row[@of_next[card] & 63] }

  @cards = proof_only(riffled(@cards, [hands]))
}

inline fn SmallDeck.counts(self, size: SmallSize) -> Counts {
  proved require size == @cards.size
  claim result.describes(@cards)

  has_next = (u64.max_value() >> (64 - size)) >> 1
  starts = masks.bitmask_x64(card => @of_next[card] < @of_card[card]) & has_next
  repeats = masks.bitmask_x64(card => @of_next[card] == @of_card[card] +% 1) & has_next
  proof masks_are_counted(@cards, starts, repeats, 64)
  proof word_bits.ones_are_counted(starts, 64)
  proof word_bits.ones_are_counted(repeats, 64)
  proof positions.repeats_are_counted(@cards)
  Counts { sequence_count: starts.count_ones() + 1, repeats: repeats.count_ones() }
}

// Adds what the decks from `first` to `end` cost after each number of riffles to its total.
pub simd fn add_riffled(
  size: SmallSize,
  dealer: Dealer,
  seed: Int,
  first: Int,
  end: Int,
  prices: Prices,
  edit totals: [BitTotal],
) {
  in_order_bits = prices.bits(Counts { sequence_count: 1, repeats: size - 1 })
  var plans = [[u8(0); 128]; plan_size]
  for index in first..end {
    totals[0].add(in_order_bits)

    var deck = SmallDeck.new(size), rng = random.stream(seed, index)
    for done in 1..totals.size by plan_size {
      invariant deck.cards.size == size

      edit planned = totals[done..].first_items(plan_size)
      hands = plan_riffles(size, dealer, edit rng, edit plans[..planned.size])
      for riffle, edit total in planned {
        deck.interleave(plans[riffle], proof_only(hands[riffle]))
        total.add(prices.listed_bits(deck.counts(size)))
      }
    }
  }
}

// Adds what the decks from `first` to `end` cost in the orders that `dealers.random_deck` gives.
pub simd fn add_random(
  size: SmallSize,
  seed: Int,
  first: Int,
  end: Int,
  prices: Prices,
  edit total: BitTotal,
) {
  for index in first..end {
    // Each card is one bit, and the set of those that have turned up is a word.
    var cards = [u64(0); 64], rng = random.stream(seed, index)
    for card in 0..64 { cards[card] = u64(1) << card }
    rng.shuffle(edit cards[..size])

    var seen: u64 = 0, starts: u64 = 0, repeats = 0
    for card in cards[..size] {
      starts |= card & ~(seen <<% 1)
      seen |= card
    }

    for at in 1..size { repeats += Int(cards[at] >> 1 == cards[at - 1]) }
    total.add(prices.listed_bits(Counts { sequence_count: starts.count_ones(), repeats }))
  }
}

// Returns each riffle's hands.
inline fn plan_riffles(
  size: SmallSize,
  dealer: Dealer,
  edit rng: Rng,
  edit plans: [Targets],
) -> [u64; plan_size] {
  proved require plans.size <= plan_size
  claim every riffle in 0..plans.size { is_plan(plans[riffle], result[riffle], size) }

  var hands = [u64(0); plan_size]
  for riffle in 0..plans.size {
    var last_hand = rng.next() & 1
    word = dealer.next_hands(edit last_hand, edit rng)
    proof masked_hands_fit(word, size)
    hands[riffle] = word & (u64.max_value() >> (64 - size))
  }

  for riffle, edit targets in plans {
    invariant every earlier in 0..riffle { is_plan(plans[earlier], hands[earlier], size) }

    plan_riffle(hands[riffle], size, edit targets)
  }

  hands
}

inline fn plan_riffle(hands: u64, size: SmallSize, edit targets: Targets) {
  proved require are_hands([hands], size)
  claim is_plan(targets, hands, size)

  proof both_lists_fit(hands, size)
  spec cut = size - hands.count_ones()
  list_bits(~hands, size, edit targets, 0)
  list_bits(hands, size, edit targets, size - hands.count_ones())
  prove every at in 0..cut { is_sent([hands], size, at, targets[at]) } by {
    top_card_is_sent(hands, size, targets[at])
  }

  prove every at in cut..size { is_sent([hands], size, at, targets[at]) } by {
    positions.bottom_card_is_sent([hands], size, 0, targets[at])
  }
}

// For each value of each byte of a word, the positions of its set bits, one in each byte.
const bit_positions: [[u64; 256]; 8] = list_bit_positions()

fn list_bit_positions() -> [[u64; 256]; 8] {
  var listed = [[u64(0); 256]; 8]
  for k in 0..8 {
    for byte, edit positions in listed[k] {
      for bit in reverse 0..8 {
        if (byte >> bit) & 1 == 1 { positions = (positions << 8) | u64(8 * k + bit) }
      }
    }
  }

  listed
}

// Writes the set bits' positions from `from` on, and up to 8 bytes of no meaning after them.
inline fn list_bits(bits: u64, size: SmallSize, edit positions: Targets, from: Int) {
  proved require 0 <= from <= max_size
  claim every i in 0..from { positions[i] == (old positions)[i] }
  claim every i in from..from + ones(bits, size) { is_listed(bits, positions[i], i - from) }

  spec before = positions
  var at = from
  for k in 0..8 {
    invariant at == from + ones(bits, 8 * k) and every i in 0..from { positions[i] == before[i] }
    invariant every i in from..at { is_listed(bits, positions[i], i - from) }

    // A deck of up to 56 cards, such as the usual 52, has none in the word's last byte. A smaller
    // deck could stop sooner, but a test at every byte makes the usual one slower.
    if k == 7 and size <= 56 { break }
    byte = u8.wrap(bits >> (8 * k))
    positions.store_le64(at, bit_positions[k][byte])
    proof a_byte_is_listed(bits, k)
    proof loaded_word_has_bytes(positions, at)
    at += byte.count_ones()
  }
}
