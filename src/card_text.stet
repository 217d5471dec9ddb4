// Reads and writes card numbers, a word at a time instead of a digit at a time.

import hint
import masks
import ./deck { Card }

// `read` looks this far past the end of what it's asked to read.
pub const padding = 72

const each_byte: u64 = 0x0101_0101_0101_0101

// Adds the cards in `text[..size]`, which has to be followed by a space. It stops and returns false
// at a word that isn't a card.
pub simd fn read(text: [u8], size: Size, edit cards: List<u32>) -> Bool {
  require size + padding <= text.size

  first = cards.size
  var follows_digit: u64 = 0
  for at in 0..size by 64 {
    block = text[at..][..padding]
    in_text = u64.max_value() >> max(at + 64 - size, 0)
    digits = masks.bitmask_x64(k => block[k] -% '0' < 10) & in_text
    spaces = masks.bitmask_x64(k => block[k] == ' ') & in_text
    if digits | spaces != in_text and has_stray(block[..min(size - at, 64)]) {
      cards.truncate(first)
      return read_slowly(text[..size], edit cards)
    }

    var starts = digits & ~((digits <<% 1) | follows_digit)
    follows_digit = digits >> 63
    while starts != 0 {
      start = starts.trailing_zeros()
      starts &= starts - 1
      card = short_number(block.load_le64(start))
      if card != 0 {
        cards.push(card)
      } else {
        hint.cold_path()
        word = text[at + start..size].words().first() else panic("a digit starts a word")
        cards.push(parse_card(word) else return false)
      }
    }
  }

  true
}

inline fn has_stray(bytes: [u8]) -> Bool {
  bytes.any(byte => not (byte.is_digit() or byte.is_space()))
}

// Returns the number that 8 bytes start with, or 0 if they're all digits. A digit has its bit 4
// set, and no space does.
inline fn short_number(bytes: u64) -> u32 {
  size_in_bits = (~bytes & (0x10 * each_byte)).trailing_zeros() - 4
  if size_in_bits > 56 { return 0 }

  // With the last digit in the top byte, neighbors are joined into 2, 4 and then 8 digits.
  ones = (bytes <<% ((64 - size_in_bits) & 63)) & (0x0f * each_byte)
  hundreds = ((ones *% (10 * 256 + 1)) >> 8) & 0x00ff_00ff_00ff_00ff
  myriads = ((hundreds *% (100 * 65_536 + 1)) >> 16) & 0x0000_ffff_0000_ffff
  u32((myriads *% ((10_000 << 32) + 1)) >> 32)
}

fn read_slowly(text: [u8], edit cards: List<u32>) -> Bool {
  for word in text.words() { cards.push(parse_card(word) else return false) }
  true
}

fn parse_card(word: [u8]) -> Card? { Card.of(try word.parse_digits(10)) }
