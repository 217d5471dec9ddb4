part of intervals

// No event has a chance of under 1 in 2^32.
pub const min_width = 1 << 24

pub proof fn widening_is_enough(interval: Interval) {
  require 0 < interval.range < 1 << 64, interval.settled >= 0
  require interval.low + interval.range <= pow256(interval.settled + 8)
  decreases max(min_range - interval.range, 0)
  claim interval.widened().is_wide()

  if interval.range < min_range { widening_is_enough(interval.shifted()) }
}

pub proof fn a_choice_stays_wide(interval: Interval, value: Int, choices: Int) {
  require interval.is_wide(), 0 <= value < choices <= 1 << 32
  claim interval.after_choice(value, choices).is_wide()

  step = interval.range / choices
  widening_is_enough(interval.part(step * value, step))
}

pub proof fn a_flag_stays_wide(interval: Interval, flag: Bool, weight: Int, total: Int) {
  require interval.is_wide(), 0 < weight < total <= 1 << 32
  claim interval.after_flag(flag, weight, total).is_wide()

  share = interval.range / total * weight
  widening_is_enough(interval.part(0, share))
}

pub proof fn moves_can_be_cut(start: Coding, moves: [u32], others: Int, cut: Int, end: Int) {
  require 0 <= cut <= end <= moves.size
  decreases end
  claim start.after_moves(moves[..cut], others).after_moves(moves[cut..end], others)
    == start.after_moves(moves[..end], others)

  if cut < end { moves_can_be_cut(start, moves, others, cut, end - 1) }
}

pub proof fn leading_bytes_are_a_number(stream: [u8], count: Int) {
  require 0 <= count <= stream.size
  claim leading(stream, count) == big_endian(stream[..count])
}

// An ended stream's fraction is a multiple of `min_range`, and only one of those is close enough.
pub proof fn only_one_stream_ends_it(interval: Interval, stream: [u8], other: [u8]) {
  require interval.is_ended_by(stream), interval.is_ended_by(other)
  claim stream == other

  leading_bytes_are_a_number(stream, stream.size)
  leading_bytes_are_a_number(other, other.size)
  big_endian_order(stream, other)
}

pub proof fn one_more_move(start: Coding, moves: [u32], others: Int, done: Int) {
  require 0 <= done < moves.size
  claim start.after_moves(moves[..done + 1], others)
    == start.after_moves(moves[..done], others).after_move(moves[done], others)
}

// With one other sequence, there's nothing to choose after the flag.
pub proof fn a_move_is_its_flag(coding: Coding, move: Int) {
  require coding.can_take(1), 0 <= move <= 1
  claim coding.after_move(move, 1).interval
    == coding.interval.after_flag(move == 0, coding.weight, coding.total)

  a_flag_stays_wide(coding.interval, move == 0, coding.weight, coding.total)
}

// Each event's interval lies inside the one before. So a stream that's in the last is in them all.

pub proof fn widening_is_inside(interval: Interval, stream: [u8]) {
  require interval.settled >= 0
  decreases max(min_range - interval.range, 0)
  claim if interval.widened().holds(stream) { interval.holds(stream) }

  if 0 < interval.range < min_range { widening_is_inside(interval.shifted(), stream) }
}

pub proof fn a_choice_is_inside(interval: Interval, value: Int, choices: Int, stream: [u8]) {
  require interval.is_wide(), 0 <= value < choices <= 1 << 32
  require interval.after_choice(value, choices).holds(stream)
  claim interval.holds(stream) and interval.offset_of(stream) / (interval.range / choices) == value

  step = interval.range / choices
  widening_is_inside(interval.part(step * value, step), stream)
}

pub proof fn a_flag_is_inside(
  interval: Interval,
  flag: Bool,
  weight: Int,
  total: Int,
  stream: [u8],
) {
  require interval.is_wide(), 0 < weight < total <= 1 << 32
  require interval.after_flag(flag, weight, total).holds(stream)

  share = interval.range / total * weight
  claim interval.holds(stream) and (interval.offset_of(stream) < share) == flag

  widening_is_inside(interval.part(0, share), stream)
  widening_is_inside(interval.part(share, interval.range - share), stream)
}

pub proof fn a_move_is_inside(coding: Coding, move: Int, others: Int, stream: [u8]) {
  require coding.can_take(1), 0 <= move <= others < 1 << 32

  flagged = coding.interval.after_flag(move == 0, coding.weight, coding.total)
  after = coding.after_move(move, others).interval
  claim after.is_wide()
  claim if after.holds(stream) {
    coding.interval.holds(stream)
      and flagged.holds(stream)
      and (coding.interval.offset_of(stream) < coding.interval.range / coding.total * coding.weight)
        == (move == 0)
      and (move == 0 or flagged.offset_of(stream) / (flagged.range / others) == move - 1)
  }

  a_flag_stays_wide(coding.interval, move == 0, coding.weight, coding.total)
  if after.holds(stream) {
    if move > 0 { a_choice_is_inside(flagged, move - 1, others, stream) }
    a_flag_is_inside(coding.interval, move == 0, coding.weight, coding.total, stream)
  }
}

pub proof fn moves_are_inside(start: Coding, moves: [u32], others: Int, done: Int, stream: [u8]) {
  require start.can_take(moves.size), all_below(moves, others + 1), 0 <= others < 1 << 32
  require 0 <= done <= moves.size
  decreases moves.size

  after = start.after_moves(moves, others).interval
  claim after.is_wide()
  claim if after.holds(stream) {
    start.after_moves(moves[..done], others).interval.holds(stream)
  }

  if moves.last() is some(last) {
    earlier = moves[..moves.size - 1]
    moves_are_inside(start, earlier, others, min(done, earlier.size), stream)
    a_move_is_inside(start.after_moves(earlier, others), last, others, stream)
  }
}
