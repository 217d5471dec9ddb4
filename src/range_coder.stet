// A range coder, which spends log2(1/p) bits on an event of probability p, even where that isn't a
// whole number. Whole bits would cost the same for 17 sequences as for 32, and hide the difference.
//
// The output is one long binary fraction. Each event narrows the interval that it lies in, and the
// interval's leading bytes are written out as it shrinks. Any bytes past the end count as zeros.
//
// This module has what range_encoder and range_decoder share.

must not panic

// The interval is kept at least this wide, so rounding wastes under 2^-23 bits on an event.
pub const min_range: u64 = 1 << 56

// How many equally likely values there are to choose from.
pub type Choices = Int where 1 <= it <= 1 << 32

// The probability `weight / total`, which is never 0 or 1.
pub data Chance { weight: Int, total: Choices } where 0 < weight < total

// The part of the interval that stands for true, which comes first.
pub inline fn Chance.share_of(self, range: u64) -> u64 {
  require range >= min_range
  claim 0 < result < range

  range / u64(@total) * u64(@weight)
}

// How many bits, in whole bytes, to shift an interval by so that it's at least min_range wide.
pub inline fn widening(range: u64) -> Int {
  require range > 0
  claim 0 <= result <= 56 and range <<% result >= min_range by bits
  claim (range <<% result) >> result == range by bits

  range.leading_zeros() & 56
}

// How many other sequences a move can switch to.
pub type Others = Choices where it < 1 << 32

pub const max_total = (1 << 32) + 1

// The chance that a deck's next move is a repeat, which is `weight / total`. It follows Laplace's
// rule of succession, so it starts at 1/2.
pub data RepeatOdds { weight: Int = 1, total: Int = 2 } where 0 < weight < total <= max_total

// No encoder writes these bytes for the events that were asked for.
pub data Invalid {}
