part of size_limit

spec fn two_to(bits: Int) -> Int {
  claim result >= 1

  Int(2).power(bits)
}

spec fn takes_at_most(before: Interval, after: Interval, bits: Int) -> Bool {
  opaque
  before.range > 0
    and after.range > 0
    and bits >= 0
    and before.range * pow256(after.settled) <= after.range * pow256(before.settled) * two_to(bits)
}

spec fn is_cheap(price: Price, bits: Int) -> Bool {
  bits >= 0 and price.top > 0 and price.bottom > 0 and price.top <= price.bottom * two_to(bits)
}

// One term of the binomial expansion of (others + 1)^n is no more than the whole.
proof fn one_term_is_less(repeats: Int, switches: Int, others: Int) {
  require repeats >= 0, switches >= 0, others >= 1
  decreases repeats + switches

  count = repeats + switches
  claim factorial(count) * others.power(switches)
    <= factorial(repeats) * factorial(switches) * (others + 1).power(count)

  if count > 0 {
    term = factorial(count - 1) * others.power(switches)
    whole = factorial(repeats) * factorial(switches) * (others + 1).power(count - 1)
    if repeats > 0 { one_term_is_less(repeats - 1, switches, others) }

    if switches > 0 {
      one_term_is_less(repeats, switches - 1, others)
      less = factorial(count - 1) * others.power(switches - 1)
      fewer = factorial(repeats) * factorial(switches - 1) * (others + 1).power(count - 1)
      prove switches * others * less <= switches * others * fewer
    }

    prove repeats * term <= whole and switches * term <= others * whole
  }
}

proof fn cheap_prices_multiply(first: Price, second: Price, p: Int, q: Int) {
  require is_cheap(first, p), is_cheap(second, q)
  claim is_cheap(first.times(second), p + q)

  power_of_sum(2, p, q)
  products_are_in_order(first.top, first.bottom * two_to(p), second.top, second.bottom * two_to(q))
}

proof fn moves_are_cheap(size: DeckSize, count: Int, repeats: Int, riffles: Size) {
  require 1 < count <= two_to(riffles), 0 <= repeats < size

  (switches, width) = (size - 1 - repeats, low_width(size) + 1)
  price = moves_price(repeats, switches, count - 1)
  claim is_cheap(price, width + riffles * (size - 1))

  shift_is_power(width)
  one_term_is_less(repeats, switches, count - 1)
  power_grows_with_base(count, two_to(riffles), size - 1)
  power_of_power(2, riffles, size - 1)
  term = Price { top: factorial(size - 1) * (count - 1).power(switches), bottom: price.bottom }
  products_are_in_order(
    price.bottom,
    price.bottom,
    count.power(size - 1),
    two_to(riffles * (size - 1)),
  )
  cheap_prices_multiply(Price { top: size }, term, width, riffles * (size - 1))
  prove price == Price { top: size }.times(term)
}

proof fn a_deck_is_cheap(size: DeckSize, count: Int, repeats: Int, riffles: Size) {
  require 1 <= count <= two_to(riffles), 0 <= repeats < size

  width = low_width(size) + 1
  claim is_cheap(deck_price(size, count, repeats), riffles * size + 2 * width)

  shift_is_power(width)
  if count > 1 {
    (moves, bits) =
      (moves_price(repeats, size - 1 - repeats, count - 1), width + riffles * (size - 1))
    moves_are_cheap(size, count, repeats, riffles)
    cheap_prices_multiply(Price { top: count }, moves, riffles, bits)
    cheap_prices_multiply(
      Price { top: size },
      Price { top: count }.times(moves),
      width,
      riffles + bits,
    )
  }
}

proof fn a_cheap_price_takes_few_bits(
  before: Interval,
  after: Interval,
  price: Price,
  bits: Int,
  parts: Int,
  more: Int,
) {
  require has_paid(before, after, price, parts), is_cheap(price, bits), parts / (1 << 55) < more
  claim takes_at_most(before, after, bits + more)

  unfold has_paid(before, after, price, parts)
  (x, y) = (before.range * pow256(after.settled), after.range * pow256(before.settled))
  rounding.parts_are_few_bits(x * price.bottom, y * price.top, parts)
  power_grows_with_exponent(2, parts / (1 << 55) + 1, more)
  power_of_sum(2, bits, more)
  products_are_in_order(y, y, price.top, price.bottom * two_to(bits))
  prove x * price.bottom <= y * two_to(bits + more) * price.bottom
}

proof fn bits_add_up(a: Interval, b: Interval, c: Interval, p: Int, q: Int) {
  require takes_at_most(a, b, p), takes_at_most(b, c, q)
  claim takes_at_most(a, c, p + q)

  unfold takes_at_most(a, b, p)
  power_of_sum(2, p, q)
  (x1, y1) = (a.range * pow256(b.settled), b.range * pow256(a.settled) * two_to(p))
  (x2, y2) = (b.range * pow256(c.settled), c.range * pow256(b.settled) * two_to(q))
  (x, y) = (a.range * pow256(c.settled), c.range * pow256(a.settled) * two_to(p + q))
  shared = b.range * pow256(b.settled)
  prove x1 * x2 == x * shared and y1 * y2 == y * shared and shared > 0
}

// The first deck's size takes up to 43 bits more than a later one's.
proof fn decks_take_their_bits(weaves: [Weave], size: DeckSize, riffles: Size) {
  require is_within(weaves, size, riffles), every weave in weaves { weave.is_valid() }
  decreases weaves.size

  bits = weaves.size * most_deck_bits(size, riffles) + 43
  claim coding_of(weaves).interval.is_wide()
  claim takes_at_most(Interval.whole(), coding_of(weaves).interval, bits)

  layout.decks_are_inside(weaves, 0, [])
  if weaves.last() is some(last) {
    earlier = weaves[..weaves.size - 1]
    (before, after) = (coding_of(earlier).interval, coding_of(weaves).interval)
    decks_take_their_bits(earlier, size, riffles)
    costs.a_deck_costs_its_price(earlier, last)

    (sizing, size_bits) =
      (size_price(size, last_size_of(earlier)), if earlier.is_empty() { 44 } else { 1 })
    (count, repeats) = (last.outline.sequence_count, repeats_in(last.moves))
    (rest, rest_bits) =
      (deck_price(size, count, repeats), riffles * size + 2 * (low_width(size) + 1))
    a_deck_is_cheap(size, count, repeats, riffles)
    cheap_prices_multiply(sizing, rest, size_bits, rest_bits)
    a_cheap_price_takes_few_bits(
      before,
      after,
      sizing.times(rest),
      size_bits + rest_bits,
      most_rounding(size),
      1 + size / (1 << 17),
    )
    if earlier.size > 0 {
      deck_bits = most_deck_bits(size, riffles)
      bits_add_up(Interval.whole(), before, after, earlier.size * deck_bits + 43, deck_bits)
    }
  }
}

proof fn bytes_are_eight_bits(count: Int) {
  require count >= 0
  decreases count
  claim pow256(count) == two_to(8 * count)

  if count > 0 { bytes_are_eight_bits(count - 1) }
}

proof fn bits_limit_the_bytes(interval: Interval, bits: Int) {
  require interval.is_wide(), takes_at_most(Interval.whole(), interval, bits)
  claim 8 * interval.settled <= bits

  bytes_are_eight_bits(interval.settled)
  if 8 * interval.settled > bits { power_grows_with_exponent(2, bits + 1, 8 * interval.settled) }
}
