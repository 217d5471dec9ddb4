// What a riffle is, for proofs: any cut, and any way of interleaving the two parts.

part proofs/riffles

import ./deck { is_whole }
import ./sequences { label_of, place, sequence_count }
import ./word_bits { ones }

// `hands` has a bit for each position, which is 1 if it draws from the bottom part of the cut.
pub spec fn is_bottom(hands: [u64], at: Int) -> Bool {
  0 <= at < 64 * hands.size and has_bit(hands[at / 64], at % 64)
}

// The bits of a word of hands that stand for a deck's positions.
pub spec fn in_deck(size: Int, index: Int) -> u64 {
  if 64 * index >= size { 0 } else { u64.max_value() >> max(64 * index + 64 - size, 0) }
}

pub spec fn are_hands(hands: [u64], size: Int) -> Bool {
  size >= 1
    and hands.size == (size + 63) / 64
    and every i, word in hands { word & ~in_deck(size, i) == 0 }
}

// How many of the positions before `end` draw from the bottom part.
pub spec fn bottoms(hands: [u64], end: Int) -> Int {
  claim 0 <= result <= max(end, 0)

  if end <= 0 { 0 } else { bottoms(hands, end - 1) + Int(is_bottom(hands, end - 1)) }
}

pub spec fn cut_of(hands: [u64], size: Int) -> Int { size - bottoms(hands, size) }

// Where the card that lands at a position lay before.
pub spec fn source(hands: [u64], size: Int, at: Int) -> Int {
  if is_bottom(hands, at) {
    cut_of(hands, size) + bottoms(hands, at)
  } else {
    at - bottoms(hands, at)
  }
}

pub spec fn is_riffled(before: [u32], hands: [u64], after: [u32]) -> Bool {
  after.size == before.size
    and every at in 0..after.size { before.get(source(hands, before.size, at)) == after[at] }
}

pub spec fn riffled(before: [u32], hands: [u64]) -> List<u32> {
  opaque

  claim is_riffled(before, hands, result) by {
    prove every at in 0..before.size { 0 <= source(hands, before.size, at) < before.size } by {
      each_hand_has_its_part(hands, before.size, at)
    }
  }

  range_list(0, before.size).map(at => before.get(source(hands, before.size, at)) else 0)
}

// `shuffle` has the hands of each riffle in turn.
pub spec fn riffled_on(start: [u32], shuffle: [List<u64>]) -> List<u32> {
  claim result.size == start.size

  last = shuffle.last() else return start
  riffled(riffled_on(start, shuffle[..shuffle.size - 1]), last)
}

// Whether the riffle takes the card at `from` to `to`.
pub spec fn is_sent(hands: [u64], size: Int, from: Int, to: Int) -> Bool {
  0 <= to < size and source(hands, size, to) == from
}

pub spec fn in_order(size: Int) -> List<u32> {
  opaque

  require 1 <= size < 1 << 32
  claim result.size == size and every at in 0..size { result[at] == at + 1 }

  range_list(0, size).map(at => u32.wrap(at + 1))
}

pub proof fn a_riffle_at_most_doubles_the_sequences(before: [u32], hands: [u64], after: [u32]) {
  require is_whole(before), is_whole(after), is_riffled(before, hands, after)
  claim sequence_count(after) <= 2 * sequence_count(before)

  a_cut_splits_each_sequence_once(before, hands, after, before.size)
}
