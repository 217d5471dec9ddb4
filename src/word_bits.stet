// Facts about the bits of a word, for proofs.

// How many of a word's lowest `count` bits are set.
pub spec fn ones(word: u64, count: Int) -> Int {
  claim 0 <= result <= max(count, 0)

  if count <= 0 { 0 } else { ones(word, count - 1) + Int(has_bit(word, count - 1)) }
}

proof fn one_more_bit(word: u64) {
  claim word.count_ones() == (word <<% 1).count_ones() + Int(has_bit(word, 63)) by bits
}

pub proof fn ones_are_counted(word: u64, count: Int) {
  require 1 <= count <= 64
  decreases count
  claim (word <<% (64 - count)).count_ones() == ones(word, count)

  one_more_bit(word <<% (64 - count))
  prove has_bit(word <<% (64 - count), 63) == has_bit(word, count - 1) by bits
  if count > 1 { ones_are_counted(word, count - 1) }
}

pub proof fn lowest_bit_is_cleared(word: u64, k: Int) {
  require word != 0, 0 <= k < 64

  lowest = word.trailing_zeros()
  claim lowest < 64 and has_bit(word, lowest) and (k >= lowest or not has_bit(word, k)) by bits
  claim has_bit(word & (word - 1), k) == (k > lowest and has_bit(word, k)) by bits
}

pub proof fn clear_bits_add_nothing(word: u64, from: Int, to: Int) {
  require 0 <= from <= to, every k in from..to { not has_bit(word, k) }
  decreases to
  claim ones(word, to) == ones(word, from)

  if from < to { clear_bits_add_nothing(word, from, to - 1) }
}
