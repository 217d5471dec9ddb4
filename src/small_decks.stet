// Shuffles and counts decks of up to 64 cards as `Positions` does, with a whole deck in a vector.

import masks
import random { Rng }
import ./dealers { Dealer }
import ./file_size { BitTotal, Counts, Prices }

pub const max_size = 64
pub type SmallSize = Int where 1 <= it <= max_size

// Where a riffle sends each position. The rest is room for `list_bits` to overshoot.
type Targets = [u8; 128]

// A vector can't be read quickly just after its bytes were written, so this many riffles are
// planned before any is made.
const plan_size = 16

// Adds what the decks from `first` to `end` cost after each number of riffles to its total.
pub simd fn add_riffled(
  size: SmallSize,
  dealer: Dealer,
  seed: Int,
  first: Int,
  end: Int,
  prices: Prices,
  edit totals: [BitTotal],
) {
  in_order_bits = prices.bits(Counts { sequence_count: 1, repeats: size - 1 })
  has_next = (u64.max_value() >> (64 - size)) >> 1
  var plans = [[u8(0); 128]; plan_size]
  for index in first..end {
    totals[0].add(in_order_bits)

    // The position of each card, and of the card that's one higher.
    var of_card = [u8(0); 64], of_next = [u8(0); 64], rng = random.stream(seed, index)
    for card in 0..64 { (of_card[card], of_next[card]) = (u8(card), u8(card + 1)) }
    for done in 1..totals.size by plan_size {
      edit planned = totals[done..].first_items(plan_size)
      plan_riffles(size, dealer, edit rng, edit plans[..planned.size])
      for riffle, edit total in planned {
        var row = [u8(0); 64]
        for card in 0..64 { row[card] = plans[riffle][card] }
        for card in 0..64 { of_card[card] = row[of_card[card] & 63] }
        for card in 0..64 { of_next[card] = row[of_next[card] & 63] }

        starts = masks.bitmask_x64(card => of_next[card] < of_card[card]) & has_next
        repeats = masks.bitmask_x64(card => of_next[card] == of_card[card] +% 1) & has_next
        counts = Counts { sequence_count: starts.count_ones() + 1, repeats: repeats.count_ones() }
        total.add(prices.listed_bits(counts))
      }
    }
  }
}

// Adds what the decks from `first` to `end` cost in the orders that `dealers.random_deck` gives.
pub simd fn add_random(
  size: SmallSize,
  seed: Int,
  first: Int,
  end: Int,
  prices: Prices,
  edit total: BitTotal,
) {
  for index in first..end {
    // Each card is one bit, and the set of those that have turned up is a word.
    var cards = [u64(0); 64], rng = random.stream(seed, index)
    for card in 0..64 { cards[card] = u64(1) << card }
    rng.shuffle(edit cards[..size])

    var seen: u64 = 0, starts: u64 = 0, repeats = 0
    for card in cards[..size] {
      starts |= card & ~(seen <<% 1)
      seen |= card
    }

    for at in 1..size { repeats += Int(cards[at] >> 1 == cards[at - 1]) }
    total.add(prices.listed_bits(Counts { sequence_count: starts.count_ones(), repeats }))
  }
}

inline fn plan_riffles(size: SmallSize, dealer: Dealer, edit rng: Rng, edit plans: [Targets]) {
  var hands = [u64(0); plan_size]
  for edit word in hands[..plans.size] {
    var last_hand = rng.next() & 1
    word = dealer.next_hands(edit last_hand, edit rng) & (u64.max_value() >> (64 - size))
  }

  for riffle, edit targets in plans {
    list_bits(~hands[riffle], size, edit targets, 0)
    list_bits(hands[riffle], size, edit targets, size - hands[riffle].count_ones())
  }
}

// For each value of each byte of a word, the positions of its set bits, one in each byte.
const bit_positions: [[u64; 256]; 8] = list_bit_positions()

fn list_bit_positions() -> [[u64; 256]; 8] {
  var listed = [[u64(0); 256]; 8]
  for k in 0..8 {
    for byte, edit positions in listed[k] {
      for bit in reverse 0..8 {
        if (byte >> bit) & 1 == 1 { positions = (positions << 8) | u64(8 * k + bit) }
      }
    }
  }

  listed
}

// Writes the set bits' positions from `from` on, and up to 8 bytes of no meaning after them.
inline fn list_bits(bits: u64, size: SmallSize, edit positions: Targets, from: Int) {
  var at = from
  for k in 0..8 {
    if k == 7 and size <= 56 { break }
    byte = u8.wrap(bits >> (8 * k))
    positions.store_le64(at, bit_positions[k][byte])
    at += byte.count_ones()
  }
}
