// Divides by multiplying, which gives the same quotient in about a third of the time.

import hint

// The factor is 2^(64 + shift) / value, rounded up.
pub type Divisor { pub readonly value: u64, factor: u64, shift: Shift }
type Shift = Int where 0 <= it < 64

pub inline fn Divisor.new(value: u64) -> Divisor {
  require value > 1

  shift = (value - 1).bit_width() - 1
  (factor, _) = ((u64(1) << shift) - 1).div_wide(u64.max_value(), value)
  Divisor { value, factor: factor + 1, shift }
}

// The rounding makes about one guess in a thousand 1 too high. A branch for those adds no delay,
// since the processor goes ahead with the guess.
pub inline fn Divisor.divide(self, number: u64) -> u64 {
  guess = number.mul_high(@factor) >> @shift
  if number -% guess *% @value < @value { return guess }

  hint.cold_path()
  guess - 1
}

// `listed[n]` divides by n, from 2 on.
pub const listed: List<Divisor> = List.filled_by(1026, n => Divisor.new(u64(max(n, 2))))

pub inline fn find(value: Int) -> Divisor {
  require value > 1

  listed.get(value) else Divisor.new(u64(value))
}

// For a value that's only used once, so that it isn't worth a new Divisor.
pub inline fn quotient(number: u64, value: Int) -> u64 {
  require value > 0

  if 1 < value < listed.size { listed[value].divide(number) } else { number / u64(value) }
}
