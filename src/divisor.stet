// Divides by multiplying, which gives the same quotient in less than half the time.
//
// The factor is 2^(64 + shift) / value, rounded up or down. One of the two is always within
// 2^shift / value of it, and that's close enough for every 64-bit number, if 1 is added to the
// number where the factor was rounded down (Robison, "N-bit unsigned division via N-bit
// multiply-add", 2005).

pub type Divisor { factor: u64, bump: u64, shift: Shift }
type Shift = Int where 0 <= it < 64

pub inline fn Divisor.new(value: u64) -> Divisor {
  require value > 0

  shift = value.bit_width() - 1
  (factor, remainder) = ((u64(1) << shift) - 1).div_wide(u64.max_value(), value)
  rounds_down = remainder < u64(1) << shift
  Divisor { factor: factor + u64(not rounds_down), bump: u64(rounds_down), shift }
}

pub inline fn Divisor.divide(self, number: u64) -> u64 {
  (number + @bump).mul_high(@factor) >> @shift
}

// `listed[n]` divides by n + 1.
pub const listed: List<Divisor> = List.filled_by(1024, n => Divisor.new(u64(n + 1)))

pub inline fn find(value: Int) -> Divisor { listed.get(value - 1) else Divisor.new(u64(value)) }
