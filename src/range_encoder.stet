// Writes events, as range_coder describes.

must not panic

part proofs/range_encoder

import ./divisor
import ./intervals { Coding, Interval, min_width }
import ./range_coder { Chance, Choices, Others, RepeatOdds, max_total, min_range, widening }
import ./sequences { all_below }

// The most bytes that an event can settle, since its chance is at least 1 in 2^32.
const max_event_bytes = 4

// Moves are coded this many at a time, with up to two events each.
const max_run = 256

// A large file's sums are flushed when they stand for about this many bytes.
const flush_bytes = 1024

// The fraction is the sum of all the events' offsets into their intervals. To keep carries out of
// the hot loop, `sums[n]` collects those that came after n more bytes had settled, and `flush` adds
// them to `output`, whose last 8 bytes line up with `sums[0]`. The offsets from any point on add up
// to less than the interval's width at that point, so no sum can overflow.
pub type Encoder {
  output: List<u8> = List.filled(8, 0),
  sums: List<u64> = [0],
  at: Size = 0,
  range: u64 = u64.max_value(),
} where range >= min_range
  claim is_sound(@output, @sums, @at, @range)

pub spec fn Encoder.interval(self) -> Interval {
  claim result.is_wide() and result.range == @range

  interval_of(@output, @sums, @at, @range)
}

pub fn Encoder.new() -> Encoder {
  claim result.interval() == Interval.whole()

  Encoder {}
}

pub inline fn Encoder.put_choice(edit self, value: Int, choices: Choices) {
  require 0 <= value < choices
  claim @interval() == (old @interval()).after_choice(value, choices)

  step = divisor.quotient(@range, choices)
  @narrow(step * u64(value), step)
}

pub inline fn Encoder.put_flag(edit self, flag: Bool, chance: Chance) {
  claim @interval() == (old @interval()).after_flag(flag, chance.weight, chance.total)

  share = chance.share_of(@range)
  if flag { @narrow(0, share) } else { @narrow(share, @range - share) }
}

// For each move, puts a flag for whether it's 0, and if it isn't, a choice from 1 to `others`.
pub inline fn Encoder.put_moves(edit self, moves: [u32], others: Others, edit odds: RepeatOdds) {
  proved require all_below(moves, others + 1) and odds.total + moves.size <= max_total
  claim @coding(odds) == (old @coding(odds)).after_moves(moves, others)

  spec start = @coding(odds)
  for first in 0..moves.size by max_run {
    // Cutting the moves into runs doesn't change how they're coded.
    invariant @coding(odds) == start.after_moves(moves[..first], others)

    run = moves[first..].first_items(max_run)
    proof intervals.moves_can_be_cut(start, moves, others, first, first + run.size)
    @make_room(2 * run.size)
    if odds.total + run.size > divisor.listed_count {
      @put_unlisted(run, others, edit odds)
    } else if others == 1 {
      @put_listed_flags(run, edit odds)
    } else {
      @put_listed_run(run, others, edit odds)
    }
  }
}

pub spec fn Encoder.coding(self, odds: RepeatOdds) -> Coding { @interval().with_odds(odds) }

// Whether these moves are in range, and the odds and the sums have room for them.
spec fn Encoder.can_put(self, moves: [u32], others: Int, odds: RepeatOdds) -> Bool {
  all_below(moves, others + 1)
    and odds.total + moves.size <= max_total
    and @at + 2 * moves.size * max_event_bytes < @sums.size
}

// This and `put_listed_run` only pass the call on, but they aren't inline. So each holds the one
// copy of its loop in which `is_listed` is known to be true. Without them, every caller of the
// inline `put_moves` would get copies of its own.
fn Encoder.put_listed_flags(edit self, moves: [u32], edit odds: RepeatOdds) {
  require odds.total + moves.size <= divisor.listed_count
  proved require @can_put(moves, 1, odds)
  claim @coding(odds) == (old @coding(odds)).after_moves(moves, 1)

  @put_flags(moves, edit odds, is_listed: true)
}

fn Encoder.put_listed_run(edit self, moves: [u32], others: Others, edit odds: RepeatOdds) {
  require odds.total + moves.size <= divisor.listed_count, others > 1
  proved require @can_put(moves, others, odds)
  claim @coding(odds) == (old @coding(odds)).after_moves(moves, others)

  @put_run(moves, others, edit odds, is_listed: true)
}

// Making a Divisor takes a division, but not one that has to wait for the range.
fn Encoder.put_unlisted(edit self, moves: [u32], others: Others, edit odds: RepeatOdds) {
  proved require @can_put(moves, others, odds)
  claim @coding(odds) == (old @coding(odds)).after_moves(moves, others)

  if others == 1 {
    @put_flags(moves, edit odds, is_listed: false)
  } else {
    @put_run(moves, others, edit odds, is_listed: false)
  }
}

// With two sequences there's only one other to choose, which costs nothing. A move then takes too
// little time to hide a mispredicted branch, so this has none.
inline fn Encoder.put_flags(edit self, moves: [u32], edit odds: RepeatOdds, is_listed: Bool) {
  proved require @can_put(moves, 1, odds)
  proved require odds.total + moves.size <= divisor.listed_count or not is_listed
  claim @coding(odds) == (old @coding(odds)).after_moves(moves, 1)

  spec start = @coding(odds)
  var range = @range, at: Int = @at, weight = odds.weight
  edit sums = @sums[..]
  for i, move in moves {
    spec coding = start.after_moves(moves[..i], 1)

    invariant is_sound(@output, sums, at, range) and at <= @at + 2 * i * max_event_bytes
    invariant interval_of(@output, sums, at, range) == coding.interval and weight == coding.weight

    share = divisor.find_known(odds.total + i, is_listed).divide(range) * u64(weight)
    proof flag_is_put(@output, sums, at, range, move == 0, weight, coding.total)
    proof intervals.a_move_is_its_flag(coding, move)
    rest = range - share
    weight += Int(move == 0)
    sums[at] += if move == 0 { 0 } else { share }
    range = widen(if move == 0 { share } else { rest }, edit at)
  }

  (@range, @at) = (range, at)
  odds = RepeatOdds { weight, total: odds.total + moves.size }
}

// The time is that of the chain of steps from one range to the next. The branch on a repeat isn't
// in that chain, so the processor recovers from a wrong guess while it's still waiting.
inline fn Encoder.put_run(
  edit self,
  moves: [u32],
  others: Others,
  edit odds: RepeatOdds,
  is_listed: Bool,
) {
  proved require @can_put(moves, others, odds) and others > 1
  proved require odds.total + moves.size <= divisor.listed_count or not is_listed
  claim @coding(odds) == (old @coding(odds)).after_moves(moves, others)

  spec start = @coding(odds)
  by_others = divisor.find(others)
  var range = @range, at: Int = @at, weight = odds.weight
  edit sums = @sums[..]
  for i, move in moves {
    spec coding = start.after_moves(moves[..i], others)

    invariant is_sound(@output, sums, at, range) and at <= @at + 2 * i * max_event_bytes
    invariant interval_of(@output, sums, at, range) == coding.interval and weight == coding.weight

    share = divisor.find_known(odds.total + i, is_listed).divide(range) * u64(weight)
    proof flag_is_put(@output, sums, at, range, move == 0, weight, coding.total)
    proof intervals.one_more_move(start, moves, others, i)
    prove share == range / coding.total * weight
    if move == 0 {
      weight += 1
      range = widen(share, edit at)
    } else {
      sums[at] += share
      rest = widen_rarely(range - share, min_range, edit at)
      proof choice_is_put(@output, sums, at, rest, move - 1, others)
      step = by_others.divide(rest)
      sums[at] += step * u64(move - 1)
      range = widen(step, edit at)
    }
  }

  (@range, @at) = (range, at)
  odds = RepeatOdds { weight, total: odds.total + moves.size }
}

// Shifts a width up to `min_range`, and counts the bytes. That's seldom more than one, and a
// comparison finds that sooner than `widening` does.
inline fn widen(width: u64, edit at: Int) -> u64 {
  proved require width >= min_width
  claim result == widened(width) and at == old at + shifts(width)

  range = widen_rarely(width, min_range >> 8, edit at)
  at += Int(range < min_range)
  if range < min_range { range <<% 8 } else { range }
}

// Shifts a width up to `limit`, which it usually isn't under.
inline fn widen_rarely(width: u64, limit: u64, edit at: Int) -> u64 {
  proved require width >= min_width and limit <= min_range
  claim result >= limit and widened(result) == widened(width)
  claim at + shifts(result) == old at + shifts(width)

  var range = width
  for done in 0..max_event_bytes {
    invariant range >= min_width * pow256(done) and widened(range) == widened(width)

    if range >= limit { break }
    range = range <<% 8
    at += 1
  }

  range
}

// Ends with the one byte that puts the fraction inside the interval.
pub fn Encoder.finish(take self) -> List<u8> {
  claim (old @interval()).is_ended_by(result)

  spec interval = @interval()
  proof offset_is_added(@output, @sums, @at, @range, min_range - 1, 1)
  at = @at
  var output = take @output, sums = take @sums
  sums[at] += min_range - 1
  flush(edit output, edit sums, at)
  proof last_bytes_are_dropped(interval, output)
  output.truncate(output.size - 7)
  output
}

inline fn Encoder.narrow(edit self, offset: u64, width: u64) {
  require width > 0
  proved require width >= min_width and offset + width <= @range
  claim @interval() == (old @interval()).part(offset, width).widened()

  @make_room(1)
  proof narrowing(@output, @sums, @at, @range, offset, width)
  proof shifts_are_counted(width)
  @sums[@at] += offset
  shift = widening(width)
  @at += shift / 8
  @range = width <<% shift
}

inline fn Encoder.make_room(edit self, events: Size) {
  proved require events <= 2 * max_run
  claim @interval() == old @interval() and @at + events * max_event_bytes < @sums.size

  needed = events * max_event_bytes
  if @at + needed < @sums.size { return }

  // The room starts small, since a simulation can have thousands of tiny files under way.
  proof unfold is_sound(@output, @sums, @at, @range)
  proof later_sums_dont_matter(0, @sums, @sums, @at, @range, 1)
  flush(edit @output, edit @sums, replace(edit @at, 0))
  @sums.grow_to(needed + min(@output.size, flush_bytes), 0)
}

// Moves the sums up to `at` into the output.
fn flush(edit output: List<u8>, edit all_sums: [u64], at: Size) {
  spec total = total_of(big_endian(old output), old all_sums, at)
  proved require output.size >= 8 and has_room(all_sums, at, 1) and total < pow256(output.size + at)
  claim big_endian(output) == total and output.size == old output.size + at
  claim every n in 0..all_sums.size {
    all_sums[n] == if n <= at { 0 } else { (old all_sums)[n] }
  }

  spec (written, before) = (big_endian(output), all_sums)
  first = output.size - 8
  output.grow_by(at, 0)
  edit added = output[first + 8..]
  edit sums = all_sums[1..][..added.size]
  var sum: u64 = 0
  for n in reverse 0..added.size {
    invariant has_room(before, n, sum + 1)
    invariant followed_by(total_of(written, before, n) + sum, added[n..]) == total
    invariant every k in 0..at {
      sums[k] == if k < n { before[k + 1] } else { 0 }
    }

    sum += replace(edit sums[n], 0)
    added[n] = u8.wrap(sum)
    sum >>= 8
  }

  sum += replace(edit all_sums[0], 0)
  add_to_word(edit output, first, sum)
}

// Adds to the 8 bytes from `first` on. An overflow there carries into the bytes before.
inline fn add_to_word(edit output: [u8], first: Int, sum: u64) {
  proved require 0 <= first <= output.size - 8
  spec total = followed_by(big_endian((old output)[..first + 8]) + sum, (old output)[first + 8..])
  proved require total < pow256(output.size)
  claim big_endian(output) == total

  proof last_word_is_split(output[..first + 8])
  low = output.load_be64(first) +% sum
  output.store_be64(first, low)
  proof following_a_word(big_endian(output[..first]) + Int(low < sum), output[first..])
  proof following_joins(output[..first], output[first..])
  if low >= sum { return }
  for at in reverse 0..first {
    invariant followed_by(big_endian(output[..at]) + 1, output[at..]) == total

    // A byte that wraps to 0 passes the 1 on to the bytes in front of it.
    spec (front, back) = (output[..at], output[at + 1..])
    prove big_endian(output[..at + 1]) == 256 * big_endian(front) + output[at]
    output[at] = output[at] +% 1

    // The other bytes stay as they were.
    prove output[..at] == front and output[at..][1..] == back
    proof following_joins(output[..at], output[at..])
    if output[at] != 0 { return }
  }

  // The fraction is below 1, so the carry never gets this far.
  proof following_is_larger(1, 0, output)
}
