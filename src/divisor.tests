// A factor that's slightly wrong shows first on the largest numbers, on each side of a multiple.
fn check(value: u64, number: u64) {
  multiple = number.round_down(value)
  for tried in [number, multiple, multiple.saturating_sub(1)] {
    if Value.of(value) is some(allowed) {
      expect Divisor.new(allowed).divide(tried) == tried / value
    }

    if Int.of(value) is some(small) { expect quotient(tried, small) == tried / value }
  }
}

test "a divisor gives the quotient" (value: u64, number: u64) {
  check(max(value, 1), number)
  check(max(value, 1), ~number)
}

test "quotients are right for small values, and those around each power of two" {
  for value in 1..=2000 { check(u64(value), u64.max_value()) }
  for power in 2..64 {
    for step in 0..5 { check((u64(1) << power) - 2 + u64(step), u64.max_value()) }
  }
}
