part of card_text

// Whether there are only digits and spaces from `from` up to `to`.
spec fn is_clean(line: [u8], from: Int, to: Int) -> Bool {
  every at in max(from, 0)..min(to, line.size) { line[at].is_digit() or line[at].is_space() }
}

// Whether these are the cards whose words start before `end`.
spec fn are_cards(line: [u8], end: Int, cards: [u32]) -> Bool {
  cards == numbers_before(line, end) and every card in cards { card >= 1 }
}

spec fn are_digits(line: [u8], at: Int, digits: u64) -> Bool {
  every k in 0..64 {
    has_bit(digits, k) == (0 <= at + k < line.size and line[at + k].is_digit())
  }
}

// Whether `starts` has the words of the block at `at` that start from `done` on.
spec fn are_starts(line: [u8], at: Int, done: Int, starts: u64) -> Bool {
  opaque
  every k in 0..64 {
    has_bit(starts, k) == (at + k >= done and starts_word(line, at + k))
  }
}

proof fn starts_are_found(line: [u8], at: Int, digits: u64, follows_digit: u64) {
  require 0 <= at < line.size, is_clean(line, 0, at + 64), are_digits(line, at, digits)
  require follows_digit == u64(at > 0 and line[at - 1].is_digit())

  starts = digits & ~((digits <<% 1) | follows_digit)
  claim are_starts(line, at, at, starts)
  claim at + 64 >= line.size or digits >> 63 == u64(line[at + 63].is_digit())
}

proof fn next_start_is_taken(line: [u8], at: Int, done: Int, starts: u64) {
  require starts != 0, 0 <= at <= done, are_starts(line, at, done, starts)

  (next, rest) = (at + starts.trailing_zeros(), starts & (starts - 1))
  claim done <= next < at + 64 and starts_word(line, next) and are_starts(line, at, next + 1, rest)
  claim every p in done..next { not starts_word(line, p) } by {
    lowest_bit_is_cleared(starts, p - at)
  }

  claim rest == 0 or line.word_end(next) < at + 64

  prove every k in 0..64 {
    has_bit(rest, k) == (at + k > next and starts_word(line, at + k))
  } by {
    lowest_bit_is_cleared(starts, k)
  }

  if rest != 0 { lowest_bit_is_cleared(rest, 0) }
}

proof fn no_starts_are_left(line: [u8], at: Int, done: Int) {
  require 0 <= at <= done <= min(at + 64, line.size), are_starts(line, at, done, 0)

  end = min(at + 64, line.size)
  claim numbers_before(line, end) == numbers_before(line, done)

  spelling.no_words_start(line, done, end)
}

proof fn next_word_is_read(line: [u8], done: Int, start: Int, cards: [u32]) {
  require 0 <= done <= start, starts_word(line, start), are_cards(line, done, cards)
  require every p in done..start { not starts_word(line, p) }

  card = card_in(word_at(line, start))
  claim line[start..].word_list().first() == word_at(line, start)
  claim if card == 0 {
    is_read_from(numbers_in(line), cards, false)
  } else {
    are_cards(line, start + 1, cards + [card])
  }

  spelling.no_words_start(line, done, start)
  spelling.earlier_numbers_come_first(line, start + 1, line.size)
  spelling.words_are_found_by_their_starts(line, 0)
}

spec fn has_digits(bytes: u64, count: Int) -> Bool {
  every k in 0..8 { k >= count or byte_of(bytes, k).is_digit() }
}

spec fn value_of_bytes(bytes: u64, count: Int) -> Int {
  if 0 < count <= 8 {
    10 * value_of_bytes(bytes, count - 1) + byte_of(bytes, count - 1) - '0'
  } else {
    0
  }
}

spec fn is_short_number(bytes: u64, number: u32) -> Bool {
  (not has_digits(bytes, 8) or number == 0) and every size in 1..8 {
    if has_digits(bytes, size) and byte_of(bytes, size).is_space() {
      number == value_of_bytes(bytes, size)
    }
  }
}

proof fn digits_are_measured(bytes: u64) {
  size_in_bits = (~bytes & (0x10 * each_byte)).trailing_zeros() - 4
  claim size_in_bits >= 0 and (size_in_bits == 60 or size_in_bits % 8 == 0) by bits
  claim if has_digits(bytes, 8) { size_in_bits == 60 } by bits
  claim every size in 1..8 {
    if has_digits(bytes, size) and byte_of(bytes, size).is_space() { size_in_bits == 8 * size }
  } by bits
}

proof fn digits_are_aligned(bytes: u64, size: Int, k: Int) {
  require 1 <= size < 8, has_digits(bytes, size), 0 <= k < 8

  ones = (bytes <<% (64 - 8 * size)) & (0x0f * each_byte)
  claim byte_of(ones, k)
    == if k < 8 - size { 0 } else { byte_of(bytes, k + size - 8) - '0' } by bits
}

proof fn ones_are_joined(ones: u64, hundreds: u64) {
  require every k in 0..8 { byte_of(ones, k) <= 9 }
  require hundreds == ((ones *% (10 * 256 + 1)) >> 8) & 0x00ff_00ff_00ff_00ff
  claim every k in 0..4 {
    byte_of(hundreds, 2 * k) == 10 * byte_of(ones, 2 * k) + byte_of(ones, 2 * k + 1)
      and byte_of(hundreds, 2 * k + 1) == 0
  } by bits
}

proof fn hundreds_are_joined(hundreds: u64, myriads: u64) {
  require every k in 0..4 {
    byte_of(hundreds, 2 * k) <= 99 and byte_of(hundreds, 2 * k + 1) == 0
  }

  require myriads == ((hundreds *% (100 * 65_536 + 1)) >> 16) & 0x0000_ffff_0000_ffff
  claim myriads & 0xffff_ffff == 100 * byte_of(hundreds, 0) + byte_of(hundreds, 2) by bits
  claim myriads >> 32 == 100 * byte_of(hundreds, 4) + byte_of(hundreds, 6) by bits
}

proof fn myriads_are_joined(myriads: u64) {
  require myriads & 0xffff_ffff < 10_000, myriads >> 32 < 10_000
  claim (myriads *% ((10_000 << 32) + 1)) >> 32
    == 10_000 * (myriads & 0xffff_ffff) + (myriads >> 32)
}

proof fn digits_are_joined(
  bytes: u64,
  size: Int,
  ones: u64,
  hundreds: u64,
  myriads: u64,
  number: u32,
) {
  require 0 <= size < 8, ones == (bytes <<% ((64 - 8 * size) & 63)) & (0x0f * each_byte)
  require hundreds == ((ones *% (10 * 256 + 1)) >> 8) & 0x00ff_00ff_00ff_00ff
  require myriads == ((hundreds *% (100 * 65_536 + 1)) >> 16) & 0x0000_ffff_0000_ffff
  require number == (myriads *% ((10_000 << 32) + 1)) >> 32
  claim if size > 0 and has_digits(bytes, size) { number == value_of_bytes(bytes, size) }

  if size > 0 and has_digits(bytes, size) {
    prove every k in 0..8 {
      byte_of(ones, k) == if k < 8 - size { 0 } else { byte_of(bytes, k + size - 8) - '0' }
    } by {
      digits_are_aligned(bytes, size, k)
    }

    ones_are_joined(ones, hundreds)
    hundreds_are_joined(hundreds, myriads)
    myriads_are_joined(myriads)
    prove number == value_of_bytes(bytes, size) by { unfold value_of_bytes(bytes, size) 8 }
  }
}

proof fn bytes_have_the_value(text: [u8], start: Int, count: Int) {
  require 0 <= start, start + 8 <= text.size, 0 <= count <= 8
  require every at in start..start + count { text[at].is_digit() }
  decreases count
  claim value_of_bytes(text.load_le64(start), count)
    == value_of_digits(text[start..start + count], 10)

  loaded_word_has_bytes(text, start)
  if count > 0 { bytes_have_the_value(text, start, count - 1) }
}

// `short_number` is right, or gives up, unless the word runs on into a stray byte after `end`.
proof fn short_word_is_read(text: [u8], size: Int, start: Int, end: Int, card: u32) {
  require 0 <= size, size + 8 <= text.size, text[size].is_space(), starts_word(text[..size], start)
  require start < end, is_clean(text[..size], 0, end), is_short_number(text.load_le64(start), card)

  line = text[..size]
  claim card == 0
    or card == card_in(word_at(line, start))
    or (line.word_end(start) >= end and not is_clean(line, end, end + 8))

  length = line.word_end(start) - start
  loaded_word_has_bytes(text, start)
  if is_clean(line, start, start + min(length, 8)) {
    if length < 8 { bytes_have_the_value(text, start, length) }
  }
}
