part of range_encoder

// What the output and the sums up to `at` come to.
spec fn total_of(written: Int, sums: [u64], at: Int) -> Int {
  if at < 0 { return 0 }
  (if at == 0 { written } else { 256 * total_of(written, sums, at - 1) }) + (sums.get(at) else 0)
}

spec fn interval_of(output: [u8], sums: [u64], at: Int, range: Int) -> Interval {
  Interval { low: total_of(big_endian(output), sums, at), range, settled: output.size - 8 + at }
}

// Whether anything below `room` could be added to this sum, and carried up, with no overflow.
spec fn has_room(sums: [u64], at: Int, room: Int) -> Bool {
  0 <= at < sums.size
    and sums[at] + room <= 1 << 64
    and (at == 0 or has_room(sums, at - 1, (sums[at] + room + 255) / 256))
}

spec fn is_sound(output: [u8], sums: [u64], at: Int, range: Int) -> Bool {
  opaque

  claim if result {
    0 <= at < sums.size and output.size >= 8 and min_range <= range < 1 << 64
  }

  output.size >= 8
    and has_room(sums, at, range)
    and (every n in at + 1..sums.size { sums[n] == 0 })
    and interval_of(output, sums, at, range).is_wide()
}

// How many bytes it takes to widen an interval, and how wide it then is.
spec fn shifts(width: Int) -> Int {
  decreases max(min_range - width, 0)
  claim result >= 0

  if 0 < width < min_range { 1 + shifts(256 * width) } else { 0 }
}

spec fn widened(width: Int) -> Int {
  decreases max(min_range - width, 0)

  if 0 < width < min_range { widened(256 * width) } else { width }
}

proof fn shifts_are_counted(width: u64) {
  require width >= min_width
  claim widening(width) / 8 == shifts(width) and width <<% widening(width) == widened(width)
}

proof fn later_sums_dont_matter(written: Int, a: [u64], b: [u64], at: Int, more: Int, less: Int) {
  require 0 <= at < a.size, at < b.size, 0 <= less <= more, every n in 0..at + 1 { a[n] == b[n] }
  decreases at
  claim total_of(written, a, at) == total_of(written, b, at)
  claim if has_room(a, at, more) { has_room(b, at, less) }

  if at > 0 {
    later_sums_dont_matter(
      written,
      a,
      b,
      at - 1,
      (a[at] + more + 255) / 256,
      (a[at] + less + 255) / 256,
    )
  }
}

proof fn widening_keeps_room(output: [u8], sums: [u64], at: Int, width: Int) {
  require 0 < width < 1 << 64, has_room(sums, at, width), at + shifts(width) < sums.size
  require every n in at + 1..sums.size { sums[n] == 0 }
  decreases max(min_range - width, 0)
  claim has_room(sums, at + shifts(width), widened(width))
  claim interval_of(output, sums, at + shifts(width), widened(width))
    == interval_of(output, sums, at, width).widened()

  if width < min_range { widening_keeps_room(output, sums, at + 1, 256 * width) }
}

proof fn offset_is_added(output: [u8], sums: [u64], at: Int, range: Int, offset: Int, width: Int) {
  require has_room(sums, at, range), 0 <= offset, 0 < width, offset + width <= range

  after = sums.with_item_at(at, u64(sums[at] + offset))
  claim has_room(after, at, width)
  claim interval_of(output, after, at, width)
    == interval_of(output, sums, at, range).part(offset, width)

  if at > 0 {
    more = (sums[at] + range + 255) / 256
    less = (sums[at] + offset + width + 255) / 256
    later_sums_dont_matter(big_endian(output), sums, after, at - 1, more, less)
  }
}

// What each event does, in the hot loops and out of them.
proof fn narrowing(output: [u8], sums: [u64], at: Int, range: Int, offset: Int, width: Int) {
  require is_sound(output, sums, at, range), at + max_event_bytes < sums.size
  require 0 <= offset, min_width <= width, offset + width <= range

  after = sums.with_item_at(at, u64.wrap(sums[at] + offset))
  claim sums[at] + offset < 1 << 64 and shifts(width) <= max_event_bytes
  claim is_sound(output, after, at + shifts(width), widened(width))
  claim interval_of(output, after, at + shifts(width), widened(width))
    == interval_of(output, sums, at, range).part(offset, width).widened()

  offset_is_added(output, sums, at, range, offset, width)
  widening_keeps_room(output, after, at, width)
  intervals.widening_is_enough(interval_of(output, after, at, width))
}

proof fn flag_is_put(
  output: [u8],
  sums: [u64],
  at: Int,
  range: Int,
  flag: Bool,
  weight: Int,
  total: Int,
) {
  require is_sound(output, sums, at, range), at + max_event_bytes < sums.size
  require 0 < weight < total <= 1 << 32

  share = range / total * weight
  width = if flag { share } else { range - share }
  after = if flag { sums } else { sums.with_item_at(at, u64.wrap(sums[at] + share)) }
  claim min_width <= share <= range - min_width
  claim sums[at] + share < 1 << 64 and shifts(width) <= max_event_bytes
  claim is_sound(output, after, at + shifts(width), widened(width))
  claim interval_of(output, after, at + shifts(width), widened(width))
    == interval_of(output, sums, at, range).after_flag(flag, weight, total)

  narrowing(output, sums, at, range, 0, share)
  narrowing(output, sums, at, range, share, range - share)
}

proof fn choice_is_put(output: [u8], sums: [u64], at: Int, range: Int, value: Int, choices: Int) {
  require is_sound(output, sums, at, range), at + max_event_bytes < sums.size
  require 0 <= value < choices <= 1 << 32

  step = range / choices
  after = sums.with_item_at(at, u64.wrap(sums[at] + step * value))
  claim min_width <= step and sums[at] + step * value < 1 << 64 and shifts(step) <= max_event_bytes
  claim is_sound(output, after, at + shifts(step), widened(step))
  claim interval_of(output, after, at + shifts(step), widened(step))
    == interval_of(output, sums, at, range).after_choice(value, choices)

  narrowing(output, sums, at, range, step * value, step)
}

// A number with some more bytes written after it.
spec fn followed_by(number: Int, bytes: [u8]) -> Int {
  first = bytes.first() else return number
  followed_by(256 * number + first, bytes[1..])
}

proof fn following_joins(front: [u8], back: [u8]) {
  decreases back.size
  claim followed_by(big_endian(front), back) == big_endian(front + back)

  if back.first() is some(first) { following_joins(front + [first], back[1..]) }
}

proof fn following_is_larger(number: Int, size: Int, bytes: [u8]) {
  require size >= 0, number >= pow256(size)
  decreases bytes.size
  claim followed_by(number, bytes) >= pow256(size + bytes.size)

  if bytes.first() is some(first) {
    following_is_larger(256 * number + first, size + 1, bytes[1..])
  }
}

proof fn last_word_is_split(bytes: [u8]) {
  require bytes.size >= 8

  first = bytes.size - 8
  claim big_endian(bytes) == big_endian(bytes[..first]) * (1 << 64) + bytes.load_be64(first)
}

proof fn following_a_word(number: Int, bytes: [u8]) {
  require bytes.size >= 8
  claim followed_by(number, bytes)
    == followed_by(number * (1 << 64) + bytes.load_be64(0), bytes[8..])
}

// Rounding up to a multiple of `min_range`, and dropping the zeros, stays inside the interval.
proof fn last_bytes_are_dropped(interval: Interval, bytes: [u8]) {
  require interval.is_wide(), bytes.size == interval.settled + 8
  require big_endian(bytes) == interval.low + min_range - 1
  claim interval.is_ended_by(bytes[..bytes.size - 7])

  stream = bytes[..bytes.size - 7]
  intervals.leading_bytes_are_a_number(stream, stream.size)
}
