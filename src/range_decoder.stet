// Reads the events that range_encoder wrote.

must not panic

import cursor/bits
import ./range_coder { Chance, Choices, Invalid, min_range, widening }

// `offset` is how far into the interval the fraction lies, and `at` is how many bytes are settled.
pub type Decoder { input: [u8], at: Size, offset: u64, range: u64 }
  where at < input.size, offset < range, range >= min_range

pub fn Decoder.new(input: [u8]) -> Decoder fails Invalid {
  offset = bits.peek_at(input, 0)
  if input.is_empty() or offset == u64.max_value() { fail Invalid {} }
  Decoder { input, at: 0, offset, range: u64.max_value() }
}

pub inline fn Decoder.choice(edit self, choices: Choices) -> Int fails Invalid {
  claim if succeeds { 0 <= result < choices }

  step = @range / u64(choices)
  value = @offset / step
  if value >= u64(choices) { fail Invalid {} }
  @narrow(@offset % step, step)
  Int(value)
}

pub inline fn Decoder.flag(edit self, chance: Chance) -> Bool fails Invalid {
  share = chance.share_of(@range)
  flag = @offset < share
  if flag { @narrow(@offset, share) } else { @narrow(@offset - share, @range - share) }
  flag
}

// Whether all that's left is the byte that the encoder ends with.
pub fn Decoder.is_at_end(self) -> Bool { @at + 1 == @input.size and @offset < min_range }

inline fn Decoder.narrow(edit self, offset: u64, width: u64) fails Invalid {
  require offset < width

  shift = widening(width)
  at = @at + shift / 8
  if at >= @input.size { fail Invalid {} }

  // This takes two shifts, since one of 64 bits isn't allowed.
  incoming = (bits.peek_at(@input, 8 * (@at + 8)) >> 1) >> (63 - shift)
  self = Decoder {
    input: @input,
    at,
    offset: (offset <<% shift) | incoming,
    range: width <<% shift,
  }
}
