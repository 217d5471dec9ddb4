part of narrow_list

spec fn bit_at(bytes: [u8], at: Int) -> Bool {
  0 <= at < 8 * bytes.size and has_bit(bytes[at / 8], at % 8)
}

spec fn has_field(bytes: [u8], start: Int, width: Int, number: u32) -> Bool {
  every k in 0..width { bit_at(bytes, start + k) == has_bit(number, k) }
}

// Whether the first `count` numbers lie one after another in the bytes.
spec fn has_fields(bytes: [u8], width: Int, numbers: [u32], count: Int) -> Bool {
  count <= numbers.size and every i in 0..count { has_field(bytes, i * width, width, numbers[i]) }
}

// Whether `word` has just the bits of the last byte that come before `end`.
spec fn is_unfinished(word: u64, bytes: [u8], end: Int) -> Bool {
  0 <= end < 8 * bytes.size and word == bytes[end / 8] and word >> (end % 8) == 0
}

spec fn field_at(bytes: [u8], start: Int, width: Int) -> u64 {
  require 0 <= start, start / 8 + 8 <= bytes.size, 0 <= width <= 32

  (bytes.load_le64(start / 8) >> (start % 8)) & ((u64(1) << width) - 1)
}

proof fn word_has_bits(bytes: [u8], at: Int, k: Int) {
  require 0 <= at, at + 8 <= bytes.size, 0 <= k < 64
  claim bit_at(bytes, 8 * at + k) == has_bit(bytes.load_le64(at), k)

  byte_has_bits(bytes.load_le64(at), k / 8, k % 8)
}

proof fn byte_has_bits(word: u64, byte: Int, bit: Int) {
  require 0 <= byte < 8, 0 <= bit < 8
  claim has_bit(byte_of(word, byte), bit) == has_bit(word, 8 * byte + bit) by bits
}

proof fn joined_word(unfinished: u64, spare: Int, number: u32, width: Int) {
  require 0 <= spare < 8, 0 <= width <= 32, unfinished >> spare == 0, u64(number) >> width == 0

  word = unfinished | (u64(number) <<% spare)
  claim every k in 0..8 { k >= spare or has_bit(word, k) == has_bit(unfinished, k) } by bits
  claim every k in 0..32 { has_bit(word, spare + k) == has_bit(number, k) } by bits
  claim word >> ((spare + width) & 56) == byte_of(word, (spare + width) / 8) by bits
  claim (word >> ((spare + width) & 56)) >> ((spare + width) % 8) == 0 by bits
}

proof fn store_adds_field(
  before: [u8],
  after: [u8],
  start: Int,
  width: Int,
  unfinished: u64,
  number: u32,
) {
  word = unfinished | (u64(number) <<% (start % 8))

  require is_unfinished(unfinished, before, start), 0 <= width <= 32, u64(number) >> width == 0
  require start / 8 + 8 <= after.size, after.size == before.size, after.load_le64(start / 8) == word
  require every at in 0..start / 8 { after[at] == before[at] }

  claim every at in 0..start { bit_at(after, at) == bit_at(before, at) } by {
    if at / 8 == start / 8 { word_has_bits(after, start / 8, at % 8) }
  }

  claim every k in 0..width { bit_at(after, start + k) == has_bit(number, k) } by {
    word_has_bits(after, start / 8, start % 8 + k)
  }

  claim is_unfinished(word >> ((start % 8 + width) & 56), after, start + width)

  joined_word(unfinished, start % 8, number, width)
}

proof fn field_reads_back(bytes: [u8], start: Int, width: Int, number: u32) {
  require 0 <= start, start / 8 + 8 <= bytes.size, 0 <= width <= 32, u64(number) >> width == 0
  require has_field(bytes, start, width, number)
  claim field_at(bytes, start, width) == number

  word = bytes.load_le64(start / 8)
  prove every k in 0..width { has_bit(word, start % 8 + k) == has_bit(number, k) } by {
    word_has_bits(bytes, start / 8, start % 8 + k)
  }
}

pub proof fn reversed_pieces_pop_in_order(pieces: [NarrowList]) {
  claim popped(pieces.reversed()) == joined(pieces)

  if pieces.last() is some(last) {
    reversed_pieces_pop_in_order(pieces[..pieces.size - 1])
    bottom_piece_pops_last(last, pieces[..pieces.size - 1].reversed())
  }
}

proof fn bottom_piece_pops_last(bottom: NarrowList, pieces: [NarrowList]) {
  claim popped([bottom] + pieces) == popped(pieces) + bottom.contents
}

pub proof fn a_piece_is_in_the_whole(pieces: [NarrowList], at: Int) {
  require 0 <= at < pieces.size
  decreases pieces.size
  claim every number in pieces[at].contents { joined(pieces).has(number) }

  if at < pieces.size - 1 { a_piece_is_in_the_whole(pieces[..pieces.size - 1], at) }
}

pub proof fn empty_pieces_add_nothing(pieces: [NarrowList]) {
  claim joined(pieces.filter(piece => piece.size > 0)) == joined(pieces)
}
