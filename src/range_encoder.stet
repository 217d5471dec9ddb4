// Writes events, as range_coder describes.

import ./divisor { Divisor }
import ./range_coder { Chance, Choices, Others, RepeatOdds, min_range, widening }

// The most bytes that an event can settle, since its chance is at least 1 in 2^32.
const max_event_bytes = 4

// Moves are coded this many at a time, with up to two events each.
const max_run = 256

// A large file's sums are flushed when they stand for about this many bytes.
const flush_bytes = 1024

// The fraction is the sum of all the events' offsets into their intervals. To keep carries out of
// the hot loop, `sums[n]` collects those that came after n more bytes had settled, and `flush` adds
// them to `output`, whose last 8 bytes line up with `sums[0]`. The offsets from any point on add up
// to less than the interval's width at that point, so no sum can overflow.
pub type Encoder {
  output: List<u8> = List.filled(8, 0),
  sums: List<u64> = [0],
  at: Size = 0,
  range: u64 = u64.max_value(),
} where range >= min_range

pub fn Encoder.new() -> Encoder { Encoder {} }

pub inline fn Encoder.put_choice(edit self, value: Int, choices: Choices) {
  require 0 <= value < choices

  step = divisor.quotient(@range, choices)
  @narrow(step * u64(value), step)
}

pub inline fn Encoder.put_flag(edit self, flag: Bool, chance: Chance) {
  share = chance.share_of(@range)
  if flag { @narrow(0, share) } else { @narrow(share, @range - share) }
}

// For each move, puts a flag for whether it's 0, and if it isn't, a choice from 1 to `others`.
pub inline fn Encoder.put_moves(edit self, moves: [u32], others: Others, edit odds: RepeatOdds) {
  claim odds.total == old odds.total + moves.size

  spec first_total = odds.total
  for first in 0..moves.size by max_run {
    invariant odds.total == first_total + first

    run = moves[first..].first_items(max_run)
    @make_room(2 * run.size)
    if odds.total + run.size > divisor.listed_count {
      @put_unlisted(run, others, edit odds)
    } else if others == 1 {
      @put_listed_flags(run, edit odds)
    } else {
      @put_listed_run(run, others, edit odds)
    }
  }
}

fn Encoder.put_listed_flags(edit self, moves: [u32], edit odds: RepeatOdds) {
  claim odds.total == old odds.total + moves.size

  totals = divisor.listed.by_value[odds.total..][..moves.size]
  @put_flags(moves, edit odds, i => totals[i])
}

fn Encoder.put_listed_run(edit self, moves: [u32], others: Others, edit odds: RepeatOdds) {
  claim odds.total == old odds.total + moves.size

  totals = divisor.listed.by_value[odds.total..][..moves.size]
  @put_run(moves, others, edit odds, i => totals[i])
}

// Making a Divisor takes a division, but not one that has to wait for the range.
fn Encoder.put_unlisted(edit self, moves: [u32], others: Others, edit odds: RepeatOdds) {
  claim odds.total == old odds.total + moves.size

  first = odds.total
  if others == 1 {
    @put_flags(moves, edit odds, i => Divisor.new(u64(first + i)))
  } else {
    @put_run(moves, others, edit odds, i => Divisor.new(u64(first + i)))
  }
}

// With two sequences there's only one other to choose, which costs nothing. A move then takes too
// little time to hide a mispredicted branch, so this has none.
inline fn Encoder.put_flags(
  edit self,
  moves: [u32],
  edit odds: RepeatOdds,
  total: fn(Int) -> Divisor,
) {
  var range = @range, at: Int = @at, weight = odds.weight
  edit sums = @sums[..]
  for i, move in moves {
    share = total(i).divide(range) * u64(weight)
    rest = range - share
    weight += Int(move == 0)
    sums[at] += if move == 0 { 0 } else { share }
    range = widen(if move == 0 { share } else { rest }, edit at)
  }

  (@range, @at) = (range, at)
  odds = RepeatOdds { weight, total: odds.total + moves.size }
}

// The time is that of the chain of steps from one range to the next. The branch on a repeat isn't
// in that chain, so the processor recovers from a wrong guess while it's still waiting.
inline fn Encoder.put_run(
  edit self,
  moves: [u32],
  others: Others,
  edit odds: RepeatOdds,
  total: fn(Int) -> Divisor,
) {
  by_others = divisor.find(others)
  var range = @range, at: Int = @at, weight = odds.weight
  edit sums = @sums[..]
  for i, move in moves {
    share = total(i).divide(range) * u64(weight)
    if move == 0 {
      weight += 1
      range = widen(share, edit at)
    } else {
      sums[at] += share
      step = by_others.divide(widen_rarely(range - share, min_range, edit at))
      sums[at] += step * u64(move - 1)
      range = widen(step, edit at)
    }
  }

  (@range, @at) = (range, at)
  odds = RepeatOdds { weight, total: odds.total + moves.size }
}

// Shifts a width up to `min_range`, and counts the bytes. That's seldom more than one, and a
// comparison finds that sooner than `widening` does.
inline fn widen(width: u64, edit at: Int) -> u64 {
  range = widen_rarely(width, min_range >> 8, edit at)
  at += Int(range < min_range)
  if range < min_range { range <<% 8 } else { range }
}

// Shifts a width up to `limit`, which it usually isn't under.
inline fn widen_rarely(width: u64, limit: u64, edit at: Int) -> u64 {
  var range = width
  for _ in 0..max_event_bytes {
    if range >= limit { break }
    range = range <<% 8
    at += 1
  }

  range
}

// Ends with the one byte that puts the fraction inside the interval.
pub fn Encoder.finish(take self) -> List<u8> {
  @sums[@at] += min_range - 1
  @flush()
  @output.truncate(@output.size - 7)
  @output
}

inline fn Encoder.narrow(edit self, offset: u64, width: u64) {
  require width > 0

  @make_room(1)
  @sums[@at] += offset
  shift = widening(width)
  @at += shift / 8
  @range = width <<% shift
}

inline fn Encoder.make_room(edit self, events: Size) {
  needed = events * max_event_bytes
  if @at + needed < @sums.size { return }

  // The room starts small, since a simulation can have thousands of tiny files under way.
  @flush()
  @sums.grow_to(needed + min(@output.size, flush_bytes), 0)
}

fn Encoder.flush(edit self) {
  first = @output.size - 8
  @output.grow_by(@at, 0)
  edit added = @output[first + 8..]
  edit sums = @sums[1..][..added.size]
  var sum: u64 = 0
  for n in reverse 0..added.size {
    sum += replace(edit sums[n], 0)
    added[n] = u8.wrap(sum)
    sum >>= 8
  }

  // An overflow here carries into the bytes before.
  sum += replace(edit @sums[0], 0)
  low = @output.load_be64(first) +% sum
  @output.store_be64(first, low)
  @at = 0
  if low >= sum { return }
  for at in reverse 0..first {
    @output[at] = @output[at] +% 1
    if @output[at] != 0 { break }
  }
}
