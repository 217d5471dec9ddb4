part of costs

proof fn costs_multiply(
  a: Interval,
  b: Interval,
  c: Interval,
  first: Price,
  second: Price,
  p: Int,
  q: Int,
) {
  require has_paid(a, b, first, p), has_paid(b, c, second, q)
  claim has_paid(a, c, first.times(second), p + q)

  (x1, y1) = (a.range * pow256(b.settled) * first.bottom, b.range * pow256(a.settled) * first.top)
  (x2, y2) = (b.range * pow256(c.settled) * second.bottom, c.range * pow256(b.settled) * second.top)
  x = a.range * pow256(c.settled) * (first.bottom * second.bottom)
  y = c.range * pow256(a.settled) * (first.top * second.top)
  shared = b.range * pow256(b.settled)
  rounding.nearness_multiplies(x1, y1, p, x2, y2, q)
  rounding.a_factor_cancels(x, y, shared, p + q)
}

proof fn more_rounding_will_do(a: Interval, b: Interval, price: Price, parts: Int, more: Int) {
  require has_paid(a, b, price, parts), parts <= more
  claim has_paid(a, b, price, more)

  (x, y) = (a.range * pow256(b.settled) * price.bottom, b.range * pow256(a.settled) * price.top)
  rounding.more_parts_will_do(x, y, parts, more)
}

proof fn widening_is_free(interval: Interval) {
  require interval.range > 0, interval.settled >= 0
  decreases max(min_range - interval.range, 0)

  wide = interval.widened()
  claim wide.range > 0
    and interval.range * pow256(wide.settled) == wide.range * pow256(interval.settled)

  if interval.range < min_range { widening_is_free(interval.shifted()) }
}

proof fn narrowing_costs(before: Interval, offset: Int, width: Int, price: Price, parts: Int) {
  require before.is_wide(),
    width > 0,
    is_near(before.range * price.bottom, width * price.top, parts)

  after = before.part(offset, width).widened()
  claim has_paid(before, after, price, parts)

  widening_is_free(before.part(offset, width))
  scale = pow256(after.settled)
  rounding.nearness_multiplies(
    before.range * price.bottom,
    width * price.top,
    parts,
    scale,
    scale,
    0,
  )
}

// Dividing loses less than `total`, out of at least 2^56.
proof fn division_is_near(range: Int, total: Int) {
  require range >= min_range, 1 <= total <= 1 << 32
  claim is_near(range, range / total * total, 2 * total)

  kept = range / total * total
  rounding.near_by_difference(range, kept, 2 * total)
}

proof fn a_choice_costs(before: Interval, value: Int, choices: Int, most: Int) {
  require before.is_wide(), 0 <= value < choices <= most, choices <= 1 << 32
  claim has_paid(before, before.after_choice(value, choices), Price { top: choices }, 2 * most)
  claim before.after_choice(value, choices).is_wide()

  step = before.range / choices
  intervals.a_choice_stays_wide(before, value, choices)
  division_is_near(before.range, choices)
  rounding.more_parts_will_do(before.range, step * choices, 2 * choices, 2 * most)
  narrowing_costs(before, step * value, step, Price { top: choices }, 2 * most)
}

proof fn a_true_flag_costs(before: Interval, weight: Int, total: Int, most: Int) {
  require before.is_wide(), 0 < weight < total <= most, total <= 1 << 32

  price = Price { top: total, bottom: weight }
  claim has_paid(before, before.after_flag(true, weight, total), price, 2 * most)

  (kept, share) = (before.range / total * total, before.range / total * weight)
  division_is_near(before.range, total)
  rounding.near_by_difference(weight, weight, 2 * (most - total))
  rounding.nearness_multiplies(before.range, kept, 2 * total, weight, weight, 2 * (most - total))
  narrowing_costs(before, 0, share, price, 2 * most)
}

// A false flag gets all that the division lost, which matters more the less likely it is.
proof fn a_false_flag_costs(before: Interval, weight: Int, total: Int, most: Int) {
  require before.is_wide(), 0 < weight < total <= most, total <= 1 << 32

  (rest, range) = (total - weight, before.range)
  (price, parts) = (Price { top: total, bottom: rest }, most * most / rest + 1)
  claim has_paid(before, before.after_flag(false, weight, total), price, parts)

  share = range / total * weight
  gain = (range - share) * total - range * rest
  rounding.products_are_in_order(gain, rest * parts, min_range, range)
  rounding.near_by_difference(range * rest, (range - share) * total, parts)
  narrowing_costs(before, share, range - share, price, parts)
}

proof fn a_size_costs(before: Interval, size: DeckSize, last_size: DeckSize?) {
  require before.is_wide()

  (after, price) = (after_size(before, size, last_size), size_price(size, last_size))
  claim has_paid(before, after, price, 70_000 + 2 * size)

  if size == last_size {
    a_true_flag_costs(before, 255, 256, 35_000 + size)
  } else {
    top_bit = 1 << low_width(size)
    flagged = before.after_flag(false, 255, 256)
    measured = flagged.after_choice(low_width(size), 32)
    intervals.a_flag_stays_wide(before, false, 255, 256)
    a_false_flag_costs(before, 255, 256, 256)
    a_choice_costs(measured, size - top_bit, top_bit, size)
    costs_multiply(before, flagged, measured, Price { top: 256 }, Price { top: 32 }, 65_537, 64)
    costs_multiply(
      before,
      measured,
      after,
      Price { top: 256 * 32 },
      Price { top: top_bit },
      65_601,
      2 * size,
    )
    more_rounding_will_do(before, after, price, 65_601 + 2 * size, 70_000 + 2 * size)
  }
}

// The sum of `whole / k + 1`, for each k up to `count`.
spec fn harmonic(whole: Int, count: Int) -> Int {
  if count <= 0 { 0 } else { harmonic(whole, count - 1) + whole / count + 1 }
}

spec fn moves_rounding(size: Int, move_count: Int, switches: Int) -> Int {
  2 * size * move_count + harmonic(size * size, switches)
}

proof fn a_move_costs(coding: Coding, move: Int, others: Int, size: DeckSize) {
  require coding.can_take(1), 0 <= move <= others < size, coding.total <= size

  (after, rest) = (coding.after_move(move, others).interval, coding.total - coding.weight)
  claim after.is_wide()
  claim if move == 0 {
    has_paid(coding.interval, after, Price { top: coding.total, bottom: coding.weight }, 2 * size)
  } else {
    price = Price { top: coding.total * others, bottom: rest }
    has_paid(coding.interval, after, price, size * size / rest + 1 + 2 * size)
  }

  if move == 0 {
    a_true_flag_costs(coding.interval, coding.weight, coding.total, size)
  } else {
    flagged = coding.interval.after_flag(false, coding.weight, coding.total)
    a_false_flag_costs(coding.interval, coding.weight, coding.total, size)
    a_choice_costs(flagged, move - 1, others, size)
    (flag, choice) = (Price { top: coding.total, bottom: rest }, Price { top: others })
    costs_multiply(coding.interval, flagged, after, flag, choice, size * size / rest + 1, 2 * size)
  }
}

proof fn prices_grow(repeats: Int, switches: Int, others: Int) {
  require repeats >= 0, switches >= 0

  (price, total) = (moves_price(repeats, switches, others), repeats + switches + 2)
  claim moves_price(repeats + 1, switches, others)
    == price.times(Price { top: total, bottom: repeats + 1 })
  claim moves_price(repeats, switches + 1, others)
    == price.times(Price { top: total * others, bottom: switches + 1 })

  prove factorial(total) == total * factorial(total - 1)
}

proof fn moves_cost(before: Interval, moves: [u32], others: Int, size: DeckSize) {
  require before.is_wide(), all_below(moves, others + 1), 0 < others < size, moves.size < size
  decreases moves.size

  start = Coding { interval: before, weight: 1, total: 2 }
  (after, repeats) = (start.after_moves(moves, others), moves.count(move => move == 0))
  (price, switches) = (moves_price(repeats, moves.size - repeats, others), moves.size - repeats)
  claim after.weight == repeats + 1 and after.interval.is_wide()
  claim has_paid(before, after.interval, price, moves_rounding(size, moves.size, switches))

  if moves.last() is some(last) {
    earlier = moves[..moves.size - 1]
    moves_cost(before, earlier, others, size)
    coding = start.after_moves(earlier, others)
    (had_repeats, had_switches) = (coding.weight - 1, coding.total - coding.weight - 1)
    a_move_costs(coding, last, others, size)
    prices_grow(had_repeats, had_switches, others)
    paid = moves_price(had_repeats, had_switches, others)
    parts = moves_rounding(size, earlier.size, had_switches)
    if last == 0 {
      step = Price { top: coding.total, bottom: coding.weight }
      costs_multiply(before, coding.interval, after.interval, paid, step, parts, 2 * size)
    } else {
      (step, more) = (
        Price { top: coding.total * others, bottom: switches },
        size * size / switches + 1 + 2 * size,
      )
      costs_multiply(before, coding.interval, after.interval, paid, step, parts, more)
    }
  } else {
    prove price == Price { top: 1 }
  }
}

proof fn harmonic_grows(whole: Int, from: Int, to: Int) {
  require whole >= 0, 0 <= from <= to
  decreases to
  claim 0 <= harmonic(whole, to) - harmonic(whole, from) <= (to - from) * (whole / (from + 1) + 1)

  if from < to { harmonic_grows(whole, from, to - 1) }
}

proof fn labels_cost(before: Interval, weave: Weave) {
  require before.is_wide(), weave.is_valid()

  (size, count, moves) = (weave.outline.size, weave.outline.sequence_count, weave.moves)
  opened = before.after_choice(count - 1, size)
  (after, price) =
    (after_labels(opened, moves, count).interval, deck_price(size, count, repeats_in(moves)))
  most = 4 * size + moves_rounding(size, size - 1, size - 1)
  claim has_paid(before, after, price, most)

  a_choice_costs(before, count - 1, size, size)
  if count == 1 {
    more_rounding_will_do(before, after, price, 2 * size, most)
  } else {
    (first, switches) = (opened.after_choice(moves[0], count), size - 1 - repeats_in(moves))
    a_choice_costs(opened, moves[0], count, size)
    moves_cost(first, moves[1..], count - 1, size)
    (later, parts) = (
      moves_price(repeats_in(moves), switches, count - 1),
      moves_rounding(size, size - 1, switches),
    )
    costs_multiply(opened, first, after, Price { top: count }, later, 2 * size, parts)
    costs_multiply(
      before,
      opened,
      after,
      Price { top: size },
      Price { top: count }.times(later),
      2 * size,
      2 * size + parts,
    )
    harmonic_grows(size * size, switches, size - 1)
    more_rounding_will_do(before, after, price, 4 * size + parts, most)
  }
}

// Each doubling of the count adds at most `whole`.
proof fn harmonic_is_logarithmic(whole: Int, count: Int, bits: Int) {
  require whole >= 0, bits >= 0, 0 <= count < Int(2).power(bits)
  decreases bits
  claim harmonic(whole, count) <= whole * bits + count

  if count > 0 {
    half = count / 2
    harmonic_is_logarithmic(whole, half, bits - 1)
    harmonic_grows(whole, half, count)
  }
}

proof fn rounding_adds_up(size: DeckSize) {
  claim 70_000 + 6 * size + moves_rounding(size, size - 1, size - 1) <= most_rounding(size)

  harmonic_is_logarithmic(size * size, size - 1, low_width(size) + 1)
}
