// Whole numbers that are nearly equal, for proofs about the coder's rounding.
//
// A *part* is a factor of 1 + 2^-56. Factors multiply where counts of parts add, so a proof can
// follow any number of roundings without logarithms.

import ./range_coder { min_range }

pub spec fn is_at_most(x: Int, y: Int, parts: Int) -> Bool {
  opaque
  parts >= 0 and x * Int(min_range).power(parts) <= y * Int(min_range + 1).power(parts)
}

pub spec fn is_near(x: Int, y: Int, parts: Int) -> Bool {
  x > 0 and y > 0 and is_at_most(x, y, parts) and is_at_most(y, x, parts)
}

proof fn powers_are_in_order(parts: Int) {
  require parts >= 0
  decreases parts

  (low, high) = (Int(min_range).power(parts), Int(min_range + 1).power(parts))
  claim 0 < low <= high
  claim low * (min_range + parts) <= high * min_range
  claim high * (min_range - parts) <= low * min_range

  if parts > 0 { powers_are_in_order(parts - 1) }
}

proof fn at_most_by_difference(x: Int, y: Int, parts: Int) {
  require y > 0, parts >= 0, (x - y) * min_range <= y * parts
  claim is_at_most(x, y, parts)

  (low, high) = (Int(min_range).power(parts), Int(min_range + 1).power(parts))
  powers_are_in_order(parts)
  prove x * min_range * low <= y * (min_range + parts) * low
}

pub proof fn near_by_difference(x: Int, y: Int, parts: Int) {
  require x > 0, y > 0, parts >= 0
  require (x - y) * min_range <= y * parts, (y - x) * min_range <= x * parts
  claim is_near(x, y, parts)

  at_most_by_difference(x, y, parts)
}

pub proof fn products_are_in_order(a: Int, b: Int, c: Int, d: Int) {
  require 0 <= a <= b, 0 <= c <= d
  claim a * c <= b * d
}

proof fn at_most_multiplies(a: Int, b: Int, p: Int, c: Int, d: Int, q: Int) {
  require a > 0, c > 0, is_at_most(a, b, p), is_at_most(c, d, q)
  claim is_at_most(a * c, b * d, p + q)

  (low, high) = (Int(min_range), Int(min_range + 1))
  power_of_sum(low, p, q)
  power_of_sum(high, p, q)
}

pub proof fn nearness_multiplies(a: Int, b: Int, p: Int, c: Int, d: Int, q: Int) {
  require is_near(a, b, p), is_near(c, d, q)
  claim is_near(a * c, b * d, p + q)

  at_most_multiplies(a, b, p, c, d, q)
  at_most_multiplies(b, a, p, d, c, q)
}

pub proof fn a_factor_cancels(x: Int, y: Int, factor: Int, parts: Int) {
  require factor > 0, is_near(x * factor, y * factor, parts)
  claim is_near(x, y, parts)
}

pub proof fn more_parts_will_do(x: Int, y: Int, parts: Int, more: Int) {
  require is_near(x, y, parts), parts <= more
  claim is_near(x, y, more)

  near_by_difference(1, 1, more - parts)
  nearness_multiplies(x, y, parts, 1, 1, more - parts)
}

// 2^55 parts come to less than a bit.
pub proof fn parts_are_few_bits(x: Int, y: Int, parts: Int) {
  require y > 0, is_at_most(x, y, parts)
  claim parts >= 0 and x <= y * Int(2).power(parts / (1 << 55) + 1)

  parts_double_slowly(parts, 1 << 55)
}

proof fn parts_double_slowly(parts: Int, step: Int) {
  require parts >= 0, step == 1 << 55
  decreases parts

  (low, high) = (Int(min_range), Int(min_range + 1))
  claim high.power(parts) <= low.power(parts) * Int(2).power(parts / (1 << 55) + 1)

  first = min(parts, step)
  powers_are_in_order(first)
  prove high.power(first) <= 2 * low.power(first)
  if parts >= step {
    rest = parts - first
    parts_double_slowly(rest, step)
    power_of_sum(low, first, rest)
    power_of_sum(high, first, rest)
  }
}
