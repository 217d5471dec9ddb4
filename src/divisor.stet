// Divides by multiplying, which gives the same quotient in about a third of the time.

must not panic

// The factor is 2^(64 + shift) / value, rounded up.
pub type Divisor { pub readonly value: Value, factor: u64, shift: Shift }
  claim 1 << @shift < @value
  claim 0 <= @factor * @value - (1 << 64) * (1 << @shift) < @value

// Above 2^63, a remainder that's below 0 would wrap to one that looks right.
pub type Value = u64 where 1 < it <= 1 << 63
type Shift = Int where 0 <= it < 64

pub inline fn Divisor.new(value: Value) -> Divisor {
  claim result.value == value

  shift = (value - 1).bit_width() - 1
  (factor, _) = ((u64(1) << shift) - 1).div_wide(u64.max_value(), value)
  Divisor { value, factor: factor + 1, shift }
}

// The rounding makes about one guess in a thousand 1 too high. A branch for those adds no delay,
// since the processor goes ahead with the guess. An `if` would be compiled to a conditional move,
// which waits for the test, so this has a loop that runs at most once.
pub inline fn Divisor.divide(self, number: u64) -> u64 {
  claim result == number / @value

  var guess = number.mul_high(@factor) >> @shift
  proof guess_is_close(number, @value, @factor, 1 << @shift, guess)
  while number -% guess *% @value >= @value {
    // The guess is the quotient, or 1 more.
    invariant (guess - 1) * @value < number < (guess + 1) * @value

    guess -= 1
  }

  guess
}

proof fn guess_is_close(number: u64, value: u64, factor: u64, power: u64, guess: u64) {
  require value > 0, power > 0, 0 <= factor * value - (1 << 64) * power < value
  require guess == number * factor / (1 << 64) / power
  claim (guess - 1) * value < number < (guess + 1) * value

  spec scale = (1 << 64) * power

  // Multiplying through by the value turns the factor into the scale, give or take its rounding.
  prove guess * scale * value <= number * factor * value < (guess + 1) * scale * value
  prove number * scale <= number * factor * value < (number + value) * scale
}

pub const listed_count = 1026

// The Divisors of the small values, each at its own index.
pub type Listing { pub readonly by_value: List<Divisor> }
  claim @by_value.size == listed_count
  claim every value in 2..listed_count { @by_value[value].value == value }

pub const listed = Listing {
  by_value: List.filled_by(listed_count, value => Divisor.new(u64(max(value, 2)))),
}

pub inline fn find(value: Int) -> Divisor {
  require value > 1
  claim result.value == value

  find_known(value, value < listed_count)
}

// For a loop that's compiled once for listed values and once for the others, and needn't test each.
pub inline fn find_known(value: Int, is_listed: Bool) -> Divisor {
  require value > 1, value < listed_count or not is_listed
  claim result.value == value

  if is_listed { listed.by_value[value] } else { Divisor.new(u64(value)) }
}

// For a value that's only used once, so that it isn't worth a new Divisor.
pub inline fn quotient(number: u64, value: Int) -> u64 {
  require value > 0
  claim result == number / value

  if 1 < value < listed_count { listed.by_value[value].divide(number) } else { number / u64(value) }
}
