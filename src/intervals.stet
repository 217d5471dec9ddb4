// The range coder in exact arithmetic. The encoder and the decoder are each proved to follow this,
// and none of it is ever run.

part proofs/intervals

import ./range_coder { RepeatOdds, max_total, min_range }
import ./sequences { all_below }

// The fractions whose first `settled + 8` bytes, as a number, are from `low` up to `low + range`.
pub spec data Interval { low: Int, range: Int, settled: Int }

pub spec fn Interval.whole() -> Interval { Interval { low: 0, range: (1 << 64) - 1, settled: 0 } }

// Whether it's as wide as the coder keeps it, and lies between 0 and 1.
pub spec fn Interval.is_wide(self) -> Bool {
  min_range <= @range < 1 << 64 and @settled >= 0 and @low + @range <= pow256(@settled + 8)
}

pub spec fn Interval.part(self, offset: Int, width: Int) -> Interval {
  Interval { low: @low + offset, range: width, settled: @settled }
}

// The same fractions, written with one more byte.
pub spec fn Interval.shifted(self) -> Interval {
  Interval { low: 256 * @low, range: 256 * @range, settled: @settled + 1 }
}

pub spec fn Interval.widened(self) -> Interval {
  decreases max(min_range - @range, 0)

  if 0 < @range < min_range { @shifted().widened() } else { self }
}

pub spec fn Interval.after_choice(self, value: Int, choices: Int) -> Interval {
  opaque
  step = @range / max(choices, 1)
  @part(step * value, step).widened()
}

// The flag is true with the probability `weight / total`.
pub spec fn Interval.after_flag(self, flag: Bool, weight: Int, total: Int) -> Interval {
  opaque
  share = @range / max(total, 1) * weight
  if flag { @part(0, share).widened() } else { @part(share, @range - share).widened() }
}

// An interval, and the odds that the next move is a repeat.
pub spec data Coding { interval: Interval, weight: Int, total: Int }

pub spec fn Interval.with_odds(self, odds: RepeatOdds) -> Coding {
  Coding { interval: self, weight: odds.weight, total: odds.total }
}

// Whether there's room in the odds for this many more moves.
pub spec fn Coding.can_take(self, count: Int) -> Bool {
  @interval.is_wide() and 0 < @weight < @total and @total + count <= max_total
}

pub spec fn Coding.after_move(self, move: Int, others: Int) -> Coding {
  flagged = @interval.after_flag(move == 0, @weight, @total)
  Coding {
    interval: if move == 0 { flagged } else { flagged.after_choice(move - 1, others) },
    weight: @weight + Int(move == 0),
    total: @total + 1,
  }
}

pub spec fn Coding.after_moves(self, moves: [u32], others: Int) -> Coding {
  claim result.total == @total + moves.size and @weight <= result.weight <= @weight + moves.size

  last = moves.last() else return self
  @after_moves(moves[..moves.size - 1], others).after_move(last, others)
}

// The number that a stream's first bytes make. Any bytes past its end count as zeros.
pub spec fn leading(stream: [u8], count: Int) -> Int {
  if count <= 0 {
    0
  } else {
    256 * leading(stream, count - 1) + (stream.get(count - 1) else 0)
  }
}

// How far into the interval a stream's fraction lies.
pub spec fn Interval.offset_of(self, stream: [u8]) -> Int { leading(stream, @settled + 8) - @low }

pub spec fn Interval.holds(self, stream: [u8]) -> Bool {
  0 <= @settled < stream.size and 0 <= @offset_of(stream) < @range
}

// A stream ends with one byte after those that are settled, and that's the lowest that will do.
pub spec fn Interval.is_ended_by(self, stream: [u8]) -> Bool {
  @holds(stream) and stream.size == @settled + 1 and @offset_of(stream) < min_range
}

// Whether a stream goes on from here with these moves.
pub spec fn Coding.is_followed_by(self, moves: [u32], others: Int, stream: [u8]) -> Bool {
  @can_take(moves.size)
    and all_below(moves, others + 1)
    and @after_moves(moves, others).interval.holds(stream)
}
