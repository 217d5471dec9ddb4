// A range coder, which spends log2(1/p) bits on an event of probability p, even where that isn't a
// whole number. Whole bits would cost the same for 17 sequences as for 32, and hide the difference.
//
// The output is one long binary fraction. Each event narrows the interval that it lies in, and the
// interval's leading bytes are written out as it shrinks. Any bytes past the end count as zeros.

must not panic

import cursor/bits

// The interval is kept at least this wide, so rounding wastes under 2^-23 bits on an event.
const min_range: u64 = 1 << 56

// How many equally likely values there are to choose from.
pub type Choices = Int where 1 <= it <= 1 << 32

// The probability `weight / total`, which is never 0 or 1.
pub data Chance { weight: Int, total: Choices } where 0 < weight < total

// The part of the interval that stands for true, which comes first.
inline fn Chance.share_of(self, range: u64) -> u64 {
  require range >= min_range
  claim 0 < result < range

  range / u64(@total) * u64(@weight)
}

// How many bits, in whole bytes, to shift an interval by so that it's at least min_range wide.
inline fn widening(range: u64) -> Int {
  require range > 0
  claim 0 <= result <= 56 and range <<% result >= min_range by bits
  claim (range <<% result) >> result == range by bits

  range.leading_zeros() & 56
}

pub type Encoder { output: List<u8> = [], low: u64 = 0, range: u64 = u64.max_value() }
  where range >= min_range

pub fn Encoder.new() -> Encoder { Encoder {} }

pub inline fn Encoder.put_choice(edit self, value: Int, choices: Choices) {
  require 0 <= value < choices

  step = @range / u64(choices)
  @narrow(step * u64(value), step)
}

pub inline fn Encoder.put_flag(edit self, flag: Bool, chance: Chance) {
  share = chance.share_of(@range)
  if flag { @narrow(0, share) } else { @narrow(share, @range - share) }
}

// Ends with the one byte that puts the fraction inside the interval.
pub fn Encoder.finish(take self) -> List<u8> {
  @raise_low(min_range - 1)
  @output.push(u8(@low >> 56))
  @output
}

inline fn Encoder.narrow(edit self, offset: u64, width: u64) {
  require width > 0

  @raise_low(offset)

  // Writing all eight bytes and dropping some saves a branch that can't be predicted.
  shift = widening(width)
  settled_size = @output.size + shift / 8
  @output.put_be64(@low)
  @output.truncate(settled_size)
  @low = @low <<% shift
  @range = width <<% shift
}

// The bytes that were written are low's upper digits, so an overflow carries into them.
inline fn Encoder.raise_low(edit self, amount: u64) {
  @low = @low +% amount
  if @low >= amount { return }
  for at in reverse 0..@output.size {
    @output[at] = @output[at] +% 1
    if @output[at] != 0 { break }
  }
}

// No encoder writes these bytes for the events that were asked for.
pub data Invalid {}

// `offset` is how far into the interval the fraction lies, and `at` is how many bytes are settled.
pub type Decoder { input: [u8], at: Size, offset: u64, range: u64 }
  where at < input.size, offset < range, range >= min_range

pub fn Decoder.new(input: [u8]) -> Decoder fails Invalid {
  offset = bits.peek_at(input, 0)
  if input.is_empty() or offset == u64.max_value() { fail Invalid {} }
  Decoder { input, at: 0, offset, range: u64.max_value() }
}

pub inline fn Decoder.choice(edit self, choices: Choices) -> Int fails Invalid {
  claim if succeeds { 0 <= result < choices }

  step = @range / u64(choices)
  value = @offset / step
  if value >= u64(choices) { fail Invalid {} }
  @narrow(@offset % step, step)
  Int(value)
}

pub inline fn Decoder.flag(edit self, chance: Chance) -> Bool fails Invalid {
  share = chance.share_of(@range)
  flag = @offset < share
  if flag { @narrow(@offset, share) } else { @narrow(@offset - share, @range - share) }
  flag
}

// Whether all that's left is the byte that the encoder ends with.
pub fn Decoder.is_at_end(self) -> Bool { @at + 1 == @input.size and @offset < min_range }

inline fn Decoder.narrow(edit self, offset: u64, width: u64) fails Invalid {
  require offset < width

  shift = widening(width)
  at = @at + shift / 8
  if at >= @input.size { fail Invalid {} }

  // This takes two shifts, since one of 64 bits isn't allowed.
  incoming = (bits.peek_at(@input, 8 * (@at + 8)) >> 1) >> (63 - shift)
  self = Decoder {
    input: @input,
    at,
    offset: (offset <<% shift) | incoming,
    range: width <<% shift,
  }
}
