// Reads and writes card numbers, a word at a time instead of a digit at a time.

must only panic explicitly

part proofs/card_text, proofs/card_reading

import masks
import ./deck { Card, DeckSize }
import ./spelling {
  card_in, ended, is_read_from, numbers_before, numbers_in, spelled, starts_word, word_at,
}
import ./word_bits { lowest_bit_is_cleared }

// `read` may look this far past the end of what it's asked to read. It takes blocks of 64 bytes,
// and loads 8 bytes from where each word starts, which can be at the very end of a block.
pub const padding = 72

const each_byte: u64 = 0x0101_0101_0101_0101

// Adds the cards in `text[..size]`, which has to be followed by a space. It stops and returns false
// at a word that isn't a card.
pub simd fn read(text: [u8], size: Size, edit cards: List<u32>) -> Bool {
  require size + padding <= text.size
  proved require text[size].is_space()
  claim (old cards).is_prefix_of(cards)
  claim is_read_from(numbers_in(text[..size]), cards[old cards.size..], result)

  spec (line, earlier) = (text[..size], cards)
  proof spelling.words_are_found_by_their_starts(line, 0)
  first = cards.size
  var follows_digit: u64 = 0, at = 0
  while at < size {
    invariant at >= 0 and earlier.is_prefix_of(cards) and is_clean(line, 0, at)
    invariant at >= size or follows_digit == u64(at > 0 and text[at - 1].is_digit())

    // A word that runs into a stray byte may have been misread, but then this block starts again.
    invariant are_cards(line, min(at, size), cards[first..]) or not is_clean(line, at, at + 8)

    block = text[at..][..padding]
    in_text = u64.max_value() >> max(at + 64 - size, 0)
    digits = masks.bitmask_x64(k => block[k] -% '0' < 10) & in_text
    spaces = masks.bitmask_x64(k => block[k] == ' ') & in_text
    if digits | spaces != in_text and has_stray(block[..min(size - at, 64)]) {
      cards.truncate(first)
      return read_slowly(text[..size], edit cards)
    }

    var starts = digits & ~((digits <<% 1) | follows_digit)
    proof starts_are_found(line, at, digits, follows_digit)
    follows_digit = digits >> 63
    spec var done = at
    while starts != 0 {
      // `starts` has the block's words that are still to be read.
      invariant are_starts(line, at, done, starts)
      invariant are_cards(line, done, cards[first..])
        or (starts == 0 and not is_clean(line, at + 64, at + 72))

      start = starts.trailing_zeros()
      proof next_start_is_taken(line, at, done, starts)
      starts &= starts - 1
      card = short_number(block.load_le64(start))
      proof short_word_is_read(text, size, at + start, at + 64, card)
      proof next_word_is_read(line, done, at + start, cards[first..])
      spec done = at + start + 1
      if card != 0 {
        cards.push(card)
      } else {
        word = text[at + start..size].words().first() else never
        prove word == word_at(line, at + start)
        cards.push(parse_card(word) else return false)
      }
    }

    proof no_starts_are_left(line, at, done)
    at += 64
  }

  true
}

inline fn has_stray(bytes: [u8]) -> Bool {
  bytes.any(byte => not (byte.is_digit() or byte.is_space()))
}

// Returns the number that 8 bytes start with, or 0 if they're all digits. A digit has its bit 4
// set, and no space does.
inline fn short_number(bytes: u64) -> u32 {
  claim is_short_number(bytes, result)

  size_in_bits = (~bytes & (0x10 * each_byte)).trailing_zeros() - 4
  proof digits_are_measured(bytes)
  if size_in_bits > 56 { return 0 }

  // With the last digit in the top byte, neighbors are joined into 2, 4 and then 8 digits.
  ones = (bytes <<% ((64 - size_in_bits) & 63)) & (0x0f * each_byte)
  hundreds = ((ones *% (10 * 256 + 1)) >> 8) & 0x00ff_00ff_00ff_00ff
  myriads = ((hundreds *% (100 * 65_536 + 1)) >> 16) & 0x0000_ffff_0000_ffff
  number = u32((myriads *% ((10_000 << 32) + 1)) >> 32)
  proof digits_are_joined(bytes, size_in_bits / 8, ones, hundreds, myriads, number)
  number
}

fn read_slowly(text: [u8], edit cards: List<u32>) -> Bool {
  claim (old cards).is_prefix_of(cards)
  claim is_read_from(numbers_in(text), cards[old cards.size..], result)

  spec (earlier, words) = (cards, text.word_list())
  for word in text.words() {
    spec done = cards.size - earlier.size

    invariant 0 <= done <= words.size and _rest.remaining() == words[done..]
    invariant cards == earlier + numbers_in(text)[..done]

    cards.push(parse_card(word) else return false)
  }

  true
}

fn parse_card(word: [u8]) -> Card? {
  claim (result else 0) == card_in(word)

  Card.of(try word.parse_digits(10))
}

// Each number below 10,000 as four digits, with the first in the lowest byte.
const four_digits: List<u32> = List.filled_by(10_000, number => {
  var digits: u32 = 0x3030_3030
  for i, unit in [1000, 100, 10, 1] { digits += u32(number / unit % 10) << (8 * i) }
  digits
})

// Each number below 1,000 and a space, with their size in the top byte.
const short_words: List<u64> = List.filled_by(1000, number => {
  short_word(four_digits[number], 2 + Int(number >= 10) + Int(number >= 100))
})

fn short_word(digits: u32, size: Int) -> u64 {
  require 2 <= size <= 4
  claim result >> 56 == size and byte_of(result, size - 1) == ' ' by bits
  claim every k in 0..3 {
    k >= size - 1 or byte_of(result, k) == byte_of(digits, k + 5 - size)
  } by bits

  ((u64(digits) | (u64(' ') << 32)) >> (8 * (5 - size))) | (u64(size) << 56)
}

// Room for any card and a space.
const max_word_size = 11

// Text that's being put together. `bytes` is longer than the text, so words can overshoot.
pub type Page { bytes: List<u8> = [], size: Size = 0 }
  claim @size <= @bytes.size

pub fn Page.new() -> Page { Page {} }

pub fn Page.text(self) -> [u8] { @bytes[..@size] }

pub fn Page.clear(edit self) { @size = 0 }

// Adds cards from a deck of this size, with a space after each.
pub fn Page.add(edit self, cards: [u32], deck_size: DeckSize) {
  proved require every card in cards { 1 <= card <= deck_size }
  claim @text() == old @text() + spelled(cards)

  word_size = if deck_size < short_words.size { 4 } else { u64(deck_size).ilog10() + 2 }
  @bytes.grow_to(@size + word_size * cards.size + max_word_size, 0)
  edit room = @bytes[@size..]
  var at = 0
  if deck_size < short_words.size {
    for i, card in cards {
      invariant 0 <= at <= 4 * i and room[..at] == spelled(cards[..i])

      proof short_words_are_right(card)
      word = short_words[card]
      room.store_le32(at, u32.wrap(word))
      prove room[at..][..word >> 56] == decimal(card) + [' ']
      at += Int(word >> 56)
    }
  } else {
    for card in cards {
      proof words_fit(card, deck_size)
      at += write_long(card, edit room[at..][..max_word_size])
    }
  }

  @size += at
}

// Turns the last space into a line's end.
pub fn Page.end_line(edit self) {
  require @size > 0
  claim @text() == ended(old @text())

  @bytes[@size - 1] = '\n'
}

// Returns how many bytes it took.
inline fn write_long(card: u32, edit room: [u8]) -> Int {
  proved require card >= 1 and room.size == max_word_size
  claim result == decimal(card).size + 1 <= room.size and room[..result] == decimal(card) + [' ']

  low = card % 100_000_000
  digits = u64(four_digits[low / 10_000]) | (u64(four_digits[low % 10_000]) << 32)
  proof eight_digits_are_right(card, digits)
  if card == low {
    proof leading_zeros_are_dropped(card, digits)
    zeros = (digits ^ (0x30 * each_byte)).trailing_zeros() / 8
    room.store_le64(0, digits >> (8 * zeros))
    room[8 - zeros] = ' '
    return 9 - zeros
  }

  proof high_digits_come_first(card, digits)
  high = card / 100_000_000
  high_size = 1 + Int(high >= 10)
  room.store_le32(0, four_digits[high] >> (8 * (4 - high_size)))
  room.store_le64(high_size, digits)
  room[high_size + 8] = ' '
  high_size + 9
}
