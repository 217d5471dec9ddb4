part of range_decoder

spec fn interval_at(input: [u8], at: Int, offset: Int, range: Int) -> Interval {
  Interval { low: leading(input, at + 8) - offset, range, settled: at }
}

spec fn Window.interval(self, input: [u8]) -> Interval {
  interval_at(input, @next - 8, @offset, @range)
}

spec fn Window.coding(self, input: [u8], weight: Int, total: Int) -> Coding {
  Coding { interval: @interval(input), weight, total }
}

proof fn same_bits_same_byte(word: u64, k: Int, byte: u8) {
  require 0 <= k < 8
  require every i in 0..8 {
    Int(has_bit(word, 63 - 8 * k - i)) == Int(byte >> (7 - i)) % 2
  }

  claim byte_of(word, 7 - k) == byte by bits
}

proof fn peeked_byte(word: u64, input: [u8], at: Int, k: Int) {
  require at >= 0, 0 <= k < 8, bits.word_matches(word, input, 8 * at, 64)
  claim leading(input, at + k + 1) == 256 * leading(input, at + k) + byte_of(word, 7 - k)

  byte = input.get(at + k) else 0

  same_bits_same_byte(word, k, byte)
}

proof fn peeked_bytes_follow(word: u64, input: [u8], at: Int) {
  require at >= 0, bits.word_matches(word, input, 8 * at, 64)
  claim leading(input, at + 1) == (leading(input, at) << 8) + (word >> 56)
  claim leading(input, at + 2) == (leading(input, at) << 16) + (word >> 48)
  claim leading(input, at + 3) == (leading(input, at) << 24) + (word >> 40)
  claim leading(input, at + 4) == (leading(input, at) << 32) + (word >> 32)
  claim leading(input, at + 8) == (leading(input, at) << 64) + word

  peeked_byte(word, input, at, 0)
  peeked_byte(word, input, at, 1)
  peeked_byte(word, input, at, 2)
  peeked_byte(word, input, at, 3)
  peeked_byte(word, input, at, 4)
  peeked_byte(word, input, at, 5)
  peeked_byte(word, input, at, 6)
  peeked_byte(word, input, at, 7)
}

proof fn bytes_are_shifted_in(input: [u8], at: Int, offset: u64, width: u64, next: u64) {
  require at >= 0,
    offset < width,
    width >= min_width,
    bits.word_matches(next, input, 8 * (at + 8), 64)

  shift = widening(width)
  shifted = (offset <<% shift) | ((next >> 1) >> (63 - shift))
  claim interval_at(input, at + shift / 8, shifted, width <<% shift)
    == interval_at(input, at, offset, width).widened()

  peeked_bytes_follow(next, input, at + 8)
  unfold interval_at(input, at, offset, width).widened() 5
}

proof fn choice_is_read(interval: Interval, choices: Int, input: [u8]) {
  require 1 <= choices <= 1 << 32, interval.range >= min_range, interval.offset_of(input) >= 0

  step = interval.range / choices
  offset = interval.offset_of(input)
  claim step >= min_width
  claim interval.after_choice(offset / step, choices)
    == interval_at(input, interval.settled, offset % step, step).widened()
  claim every value in 0..choices {
    if interval.is_wide() and interval.after_choice(value, choices).holds(input) {
      offset / step == value
    }
  } by {
    intervals.a_choice_is_inside(interval, value, choices, input)
  }
}

proof fn flag_is_read(interval: Interval, weight: Int, total: Int, input: [u8]) {
  require 0 < weight < total <= 1 << 32, interval.range >= min_range

  share = interval.range / total * weight
  claim min_width <= share <= interval.range - min_width
  claim interval.after_flag(true, weight, total) == interval.part(0, share).widened()
  claim interval.after_flag(false, weight, total)
    == interval.part(share, interval.range - share).widened()
  claim every flag: Bool {
    if interval.is_wide() and interval.after_flag(flag, weight, total).holds(input) {
      (interval.offset_of(input) < share) == flag
    }
  } by {
    intervals.a_flag_is_inside(interval, flag, weight, total, input)
  }
}

proof fn next_move_is_read(start: Coding, written: [u32], others: Int, done: Int, input: [u8]) {
  require start.is_followed_by(written, others, input),
    0 <= done < written.size,
    0 < others < 1 << 32

  coding = start.after_moves(written[..done], others)
  move = written[done]
  flagged = coding.interval.after_flag(move == 0, coding.weight, coding.total)
  claim coding.interval.is_wide() and flagged.is_wide() and move <= others
  claim flagged.holds(input) and coding.after_move(move, others).interval.holds(input)

  intervals.moves_are_inside(start, written[..done], others, 0, input)
  intervals.moves_are_inside(start, written, others, done + 1, input)
  intervals.a_move_is_inside(coding, move, others, input)
}
