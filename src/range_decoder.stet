// Reads the events that range_encoder wrote.

must not panic

import cursor/bits
import ./divisor
import ./range_coder {
  Chance, Choices, Invalid, Others, RepeatOdds, max_total, min_range, widening,
}

// `offset` is how far into the interval the fraction lies, and `at` is how many bytes are settled.
pub type Decoder { input: [u8], at: Size, offset: u64, range: u64 }
  where at < input.size, offset < range, range >= min_range

pub fn Decoder.new(input: [u8]) -> Decoder fails Invalid {
  offset = bits.peek_at(input, 0)
  if input.is_empty() or offset == u64.max_value() { fail Invalid {} }
  Decoder { input, at: 0, offset, range: u64.max_value() }
}

pub inline fn Decoder.choice(edit self, choices: Choices) -> Int fails Invalid {
  claim if succeeds { 0 <= result < choices }

  step = divisor.quotient(@range, choices)
  value = @offset / step
  if value >= u64(choices) { fail Invalid {} }
  @narrow(@offset % step, step)
  Int(value)
}

pub inline fn Decoder.flag(edit self, chance: Chance) -> Bool fails Invalid {
  share = chance.share_of(@range)
  flag = @offset < share
  if flag { @narrow(@offset, share) } else { @narrow(@offset - share, @range - share) }
  flag
}

// Reads what `Encoder.put_moves` wrote, with the same choice of loops.
pub inline fn Decoder.read_moves(
  edit self,
  edit moves: [u32],
  others: Others,
  edit odds: RepeatOdds,
) fails Invalid {
  require odds.total + moves.size <= max_total

  if odds.total + moves.size > divisor.listed_count {
    @read_unlisted(edit moves, others, edit odds)
  } else if others == 1 {
    @read_listed_flags(edit moves, edit odds)
  } else {
    @read_listed_run(edit moves, others, edit odds)
  }
}

fn Decoder.read_listed_flags(edit self, edit moves: [u32], edit odds: RepeatOdds) fails Invalid {
  require odds.total + moves.size <= divisor.listed_count

  @read_flags(edit moves, edit odds, is_listed: true)
}

fn Decoder.read_listed_run(edit self, edit moves: [u32], others: Others, edit odds: RepeatOdds)
    fails Invalid {
  require odds.total + moves.size <= divisor.listed_count, others > 1

  @read_run(edit moves, others, edit odds, is_listed: true)
}

fn Decoder.read_unlisted(edit self, edit moves: [u32], others: Others, edit odds: RepeatOdds)
    fails Invalid {
  require odds.total + moves.size <= max_total

  if others == 1 {
    @read_flags(edit moves, edit odds, is_listed: false)
  } else {
    @read_run(edit moves, others, edit odds, is_listed: false)
  }
}

inline fn Decoder.read_flags(edit self, edit moves: [u32], edit odds: RepeatOdds, is_listed: Bool)
    fails Invalid {
  proved require odds.total + moves.size <= if is_listed { divisor.listed_count } else { max_total }

  var window = @window(), weight = odds.weight
  for i, edit move in moves {
    // The fraction stays inside a wide interval.
    invariant window.offset < window.range and window.range >= min_range

    // A repeat is never certain, so both outcomes get some of the interval.
    invariant 0 < weight < odds.total + i

    share = divisor.find_known(odds.total + i, is_listed).divide(window.range) * u64(weight)
    is_repeat = window.offset < share
    weight += Int(is_repeat)
    move = u32(not is_repeat)
    (above, rest) = (window.offset -% share, window.range - share)
    window.offset = if is_repeat { window.offset } else { above }
    window.range = if is_repeat { share } else { rest }
    window.widen(@input)
  }

  @resume(window)
  odds = RepeatOdds { weight, total: odds.total + moves.size }
}

inline fn Decoder.read_run(
  edit self,
  edit moves: [u32],
  others: Others,
  edit odds: RepeatOdds,
  is_listed: Bool,
) fails Invalid {
  proved require odds.total + moves.size <= if is_listed { divisor.listed_count } else { max_total }

  by_others = divisor.find(others)
  var window = @window(), weight = odds.weight
  for i, edit move in moves {
    invariant window.offset < window.range and window.range >= min_range
    invariant 0 < weight < odds.total + i

    share = divisor.find_known(odds.total + i, is_listed).divide(window.range) * u64(weight)
    if window.offset < share {
      weight += 1
      move = 0
      window.range = share
      window.widen(@input)
    } else {
      window.offset -= share
      window.range -= share
      window.widen_rarely(min_range, @input)
      step = by_others.divide(window.range)
      (other, remainder) = (window.offset / step, window.offset % step)
      if other >= u64(others) { fail Invalid {} }
      move = u32(other + 1)
      window.offset = remainder
      window.range = step
      window.widen(@input)
    }
  }

  @resume(window)
  odds = RepeatOdds { weight, total: odds.total + moves.size }
}

// A decoder's state inside a hot loop. `next` is the first byte that isn't in `offset` yet.
data Window { offset: u64, range: u64, next: Int }

inline fn Decoder.window(self) -> Window {
  Window { offset: @offset, range: @range, next: @at + 8 }
}

inline fn Decoder.resume(edit self, window: Window) fails Invalid {
  if window.next - 8 >= @input.size { fail Invalid {} }
  (@at, @offset, @range) = (window.next - 8, window.offset, window.range)
}

// Shifts the range up to `min_range`, with no branch for the last byte.
inline fn Window.widen(edit self, input: [u8]) fails Invalid {
  @widen_rarely(min_range >> 8, input)
  shifted = (@offset <<% 8) | byte_at(input, @next)
  @next += Int(@range < min_range)
  @offset = if @range < min_range { shifted } else { @offset }
  @range = if @range < min_range { @range <<% 8 } else { @range }
}

// Shifts the range up to `limit`, which it usually isn't under.
inline fn Window.widen_rarely(edit self, limit: u64, input: [u8]) fails Invalid {
  while @range < limit {
    @offset = (@offset <<% 8) | byte_at(input, @next)
    @range = @range <<% 8
    @next += 1
  }
}

// The 8 bytes past the end count as zeros. No encoder's output needs more.
inline fn byte_at(input: [u8], at: Int) -> u64 fails Invalid {
  if input.get(at) is some(byte) { return byte }

  if at >= input.size + 8 { fail Invalid {} }
  0
}

// Whether all that's left is the byte that the encoder ends with.
pub fn Decoder.is_at_end(self) -> Bool { @at + 1 == @input.size and @offset < min_range }

inline fn Decoder.narrow(edit self, offset: u64, width: u64) fails Invalid {
  require offset < width

  shift = widening(width)
  at = @at + shift / 8
  if at >= @input.size { fail Invalid {} }

  // This takes two shifts, since one of 64 bits isn't allowed.
  incoming = (bits.peek_at(@input, 8 * (@at + 8)) >> 1) >> (63 - shift)
  self = Decoder {
    input: @input,
    at,
    offset: (offset <<% shift) | incoming,
    range: width <<% shift,
  }
}
