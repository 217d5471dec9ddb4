// Reads the events that range_encoder wrote.

must not panic

part proofs/range_decoder

import cursor/bits
import ./divisor
import ./intervals { Coding, Interval, leading, min_width }
import ./range_coder {
  Chance, Choices, Invalid, Others, RepeatOdds, max_total, min_range, widening,
}
import ./sequences { all_below }

// `offset` is how far into the interval the fraction lies, and `at` is how many bytes are settled.
pub type Decoder { pub readonly input: [u8], at: Size, offset: u64, range: u64 }
  where at < input.size, offset < range, range >= min_range

pub spec fn Decoder.interval(self) -> Interval { interval_at(@input, @at, @offset, @range) }

pub spec fn Decoder.coding(self, odds: RepeatOdds) -> Coding { @interval().with_odds(odds) }

pub fn Decoder.new(input: [u8]) -> Decoder fails Invalid {
  claim succeeds == Interval.whole().holds(input)
  claim if succeeds {
    result.input == input and result.interval() == Interval.whole()
  }

  offset = bits.peek_at(input, 0)
  proof peeked_bytes_follow(offset, input, 0)
  if input.is_empty() or offset == u64.max_value() { fail Invalid {} }
  Decoder { input, at: 0, offset, range: u64.max_value() }
}

pub inline fn Decoder.choice(edit self, choices: Choices) -> Int fails Invalid {
  spec before = old @interval()
  claim if succeeds { 0 <= result < choices }
  claim @input == old @input
  claim if succeeds { @interval() == before.after_choice(result, choices) }

  // Whichever value was written is the one that's read.
  claim every written in 0..choices {
    if before.is_wide() and before.after_choice(written, choices).holds(@input) {
      succeeds and result == written
    }
  }

  step = divisor.quotient(@range, choices)
  value = @offset / step
  proof choice_is_read(@interval(), choices, @input)
  if value >= u64(choices) { fail Invalid {} }
  @narrow(@offset % step, step)
  Int(value)
}

pub inline fn Decoder.flag(edit self, chance: Chance) -> Bool fails Invalid {
  spec before = old @interval()
  claim @input == old @input
  claim if succeeds {
    @interval() == before.after_flag(result, chance.weight, chance.total)
  }

  claim every written: Bool {
    if before.is_wide() and before.after_flag(written, chance.weight, chance.total).holds(@input) {
      succeeds and result == written
    }
  }

  share = chance.share_of(@range)
  flag = @offset < share
  proof flag_is_read(@interval(), chance.weight, chance.total, @input)
  if flag { @narrow(@offset, share) } else { @narrow(@offset - share, @range - share) }
  flag
}

// Whether the input has `written` next, and that's the `count` moves that are asked for.
pub spec fn Decoder.has_next(
  self,
  written: [u32],
  count: Int,
  others: Int,
  odds: RepeatOdds,
) -> Bool {
  written.size == count and @coding(odds).is_followed_by(written, others, @input)
}

fn no_moves() -> ProofOnly<List<u32>> { proof_only([]) }

// Reads what `Encoder.put_moves` wrote, with the same choice of loops. `written` can be any list,
// since only the claims see it.
pub inline fn Decoder.read_moves(
  edit self,
  edit moves: [u32],
  others: Others,
  edit odds: RepeatOdds,
  written: ProofOnly<List<u32>> = no_moves(),
) fails Invalid {
  require odds.total + moves.size <= max_total
  claim if succeeds {
    @input == old @input and @has_read(old @coding(odds), moves, others, odds)
  }

  claim if old @has_next(written, moves.size, others, odds) { succeeds and moves == written }

  if odds.total + moves.size > divisor.listed_count {
    @read_unlisted(edit moves, others, edit odds, written)
  } else if others == 1 {
    @read_listed_flags(edit moves, edit odds, written)
  } else {
    @read_listed_run(edit moves, others, edit odds, written)
  }
}

// Whether this is what `before` became by reading these moves, which are all in range.
pub spec fn Decoder.has_read(
  self,
  before: Coding,
  moves: [u32],
  others: Int,
  odds: RepeatOdds,
) -> Bool {
  all_below(moves, others + 1) and @coding(odds) == before.after_moves(moves, others)
}

// This and `read_listed_run` only pass the call on, but they aren't inline. As in the encoder, that
// makes one copy of each loop for listed divisors, and not one for every caller of `read_moves`.
fn Decoder.read_listed_flags(
  edit self,
  edit moves: [u32],
  edit odds: RepeatOdds,
  written: ProofOnly<List<u32>>,
) fails Invalid {
  require odds.total + moves.size <= divisor.listed_count
  claim if succeeds {
    @input == old @input and @has_read(old @coding(odds), moves, 1, odds)
  }

  claim if old @has_next(written, moves.size, 1, odds) { succeeds and moves == written }

  @read_flags(edit moves, edit odds, written, is_listed: true)
}

fn Decoder.read_listed_run(
  edit self,
  edit moves: [u32],
  others: Others,
  edit odds: RepeatOdds,
  written: ProofOnly<List<u32>>,
) fails Invalid {
  require odds.total + moves.size <= divisor.listed_count, others > 1
  claim if succeeds {
    @input == old @input and @has_read(old @coding(odds), moves, others, odds)
  }

  claim if old @has_next(written, moves.size, others, odds) { succeeds and moves == written }

  @read_run(edit moves, others, edit odds, written, is_listed: true)
}

fn Decoder.read_unlisted(
  edit self,
  edit moves: [u32],
  others: Others,
  edit odds: RepeatOdds,
  written: ProofOnly<List<u32>>,
) fails Invalid {
  require odds.total + moves.size <= max_total
  claim if succeeds {
    @input == old @input and @has_read(old @coding(odds), moves, others, odds)
  }

  claim if old @has_next(written, moves.size, others, odds) { succeeds and moves == written }

  if others == 1 {
    @read_flags(edit moves, edit odds, written, is_listed: false)
  } else {
    @read_run(edit moves, others, edit odds, written, is_listed: false)
  }
}

inline fn Decoder.read_flags(
  edit self,
  edit moves: [u32],
  edit odds: RepeatOdds,
  written: ProofOnly<List<u32>>,
  is_listed: Bool,
) fails Invalid {
  proved require odds.total + moves.size <= if is_listed { divisor.listed_count } else { max_total }
  claim if succeeds {
    @input == old @input and @has_read(old @coding(odds), moves, 1, odds)
  }

  claim if old @has_next(written, moves.size, 1, odds) { succeeds and moves == written }

  spec (start, is_written) = (@coding(odds), @has_next(written, moves.size, 1, odds))
  var window = @window(), weight = odds.weight
  for i, edit move in moves {
    // The fraction stays inside a wide interval.
    invariant window.offset < window.range and window.range >= min_range and window.next >= 8

    // A repeat is never certain, so both outcomes get some of the interval.
    invariant 0 < weight < odds.total + i
    invariant window.coding(@input, weight, odds.total + i) == start.after_moves(moves[..i], 1)
    invariant all_below(moves[..i], 2) and (not is_written or moves[..i] == written[..i])

    spec (done, coding) = (moves[..i], window.coding(@input, weight, odds.total + i))
    proof if is_written { next_move_is_read(start, written, 1, i, @input) }
    share = divisor.find_known(odds.total + i, is_listed).divide(window.range) * u64(weight)
    prove share == coding.interval.range / coding.total * coding.weight
    proof flag_is_read(coding.interval, coding.weight, coding.total, @input)
    is_repeat = window.offset < share
    weight += Int(is_repeat)
    move = u32(not is_repeat)
    (above, rest) = (window.offset -% share, window.range - share)
    window.offset = if is_repeat { window.offset } else { above }
    window.range = if is_repeat { share } else { rest }
    prove window.interval(@input).widened()
      == coding.interval.after_flag(is_repeat, coding.weight, coding.total)
    window.widen(@input)
    prove window.coding(@input, weight, odds.total + i + 1) == coding.after_move(move, 1) by {
      unfold window.interval(@input).after_choice(0, 1)
    }
  }

  @resume(window)
  odds = RepeatOdds { weight, total: odds.total + moves.size }
}

inline fn Decoder.read_run(
  edit self,
  edit moves: [u32],
  others: Others,
  edit odds: RepeatOdds,
  written: ProofOnly<List<u32>>,
  is_listed: Bool,
) fails Invalid {
  proved require odds.total + moves.size <= if is_listed { divisor.listed_count } else { max_total }
  proved require others > 1
  claim if succeeds {
    @input == old @input and @has_read(old @coding(odds), moves, others, odds)
  }

  claim if old @has_next(written, moves.size, others, odds) { succeeds and moves == written }

  spec (start, is_written) = (@coding(odds), @has_next(written, moves.size, others, odds))
  by_others = divisor.find(others)
  var window = @window(), weight = odds.weight
  for i, edit move in moves {
    invariant window.offset < window.range and window.range >= min_range and window.next >= 8
    invariant window.coding(@input, weight, odds.total + i) == start.after_moves(moves[..i], others)
    invariant all_below(moves[..i], others + 1) and (not is_written or moves[..i] == written[..i])

    spec (done, coding) = (moves[..i], window.coding(@input, weight, odds.total + i))
    proof if is_written { next_move_is_read(start, written, others, i, @input) }
    share = divisor.find_known(odds.total + i, is_listed).divide(window.range) * u64(weight)
    prove share == coding.interval.range / coding.total * coding.weight
    proof flag_is_read(coding.interval, coding.weight, coding.total, @input)
    if window.offset < share {
      weight += 1
      move = 0
      window.range = share
      window.widen(@input)
    } else {
      window.offset -= share
      window.range -= share
      window.widen_rarely(min_range, @input)
      prove window.interval(@input)
        == coding.interval.after_flag(false, coding.weight, coding.total)
      proof choice_is_read(window.interval(@input), others, @input)
      step = by_others.divide(window.range)
      (other, remainder) = (window.offset / step, window.offset % step)
      if other >= u64(others) { fail Invalid {} }
      move = u32(other + 1)
      window.offset = remainder
      window.range = step
      prove window.interval(@input).widened() == coding.after_move(move, others).interval
      window.widen(@input)
    }

    prove moves[..i + 1] == done + [move]
  }

  @resume(window)
  odds = RepeatOdds { weight, total: odds.total + moves.size }
}

// A decoder's state inside a hot loop. `next` is the first byte that isn't in `offset` yet.
data Window { offset: u64, range: u64, next: Int }

inline fn Decoder.window(self) -> Window {
  Window { offset: @offset, range: @range, next: @at + 8 }
}

inline fn Decoder.resume(edit self, window: Window) fails Invalid {
  if window.next - 8 >= @input.size { fail Invalid {} }
  (@at, @offset, @range) = (window.next - 8, window.offset, window.range)
}

// Shifts the range up to `min_range`, with no branch for the last byte.
inline fn Window.widen(edit self, input: [u8]) fails Invalid {
  spec wide = (old self).interval(input).widened()
  proved require @offset < @range and @next >= 8
  claim if succeeds { @offset < @range and @range >= min_range and @next >= 8 }
  claim if succeeds { @interval(input) == wide } else { not wide.holds(input) }

  @widen_rarely(min_range >> 8, input)
  shifted = (@offset <<% 8) | byte_at(input, @next)
  @next += Int(@range < min_range)
  @offset = if @range < min_range { shifted } else { @offset }
  @range = if @range < min_range { @range <<% 8 } else { @range }
}

// Shifts the range up to `limit`, which it usually isn't under.
inline fn Window.widen_rarely(edit self, limit: u64, input: [u8]) fails Invalid {
  spec wide = (old self).interval(input).widened()
  proved require @offset < @range and @next >= 8 and limit <= min_range
  claim if succeeds { @offset < @range and @range >= limit and @next >= 8 }
  claim if succeeds { @interval(input).widened() == wide } else { not wide.holds(input) }

  spec target = @interval(input).widened()
  while @range < limit {
    invariant @offset < @range and @next >= 8 and @interval(input).widened() == target

    @offset = (@offset <<% 8) | byte_at(input, @next)
    @range = @range <<% 8
    @next += 1
  }
}

// The 8 bytes past the end count as zeros. No encoder's output needs more.
inline fn byte_at(input: [u8], at: Int) -> u64 fails Invalid {
  if input.get(at) is some(byte) { return byte }

  if at >= input.size + 8 { fail Invalid {} }
  0
}

// Whether all that's left is the byte that the encoder ends with.
pub fn Decoder.is_at_end(self) -> Bool {
  claim result == @interval().is_ended_by(@input)

  @at + 1 == @input.size and @offset < min_range
}

inline fn Decoder.narrow(edit self, offset: u64, width: u64) fails Invalid {
  spec wide = interval_at(old @input, old @at, offset, width).widened()
  require offset < width
  proved require width >= min_width
  claim @input == old @input
  claim if succeeds { @interval() == wide } else { not wide.holds(@input) }

  shift = widening(width)
  at = @at + shift / 8
  proof bytes_are_shifted_in(@input, @at, offset, width, bits.peek_at(@input, 8 * (@at + 8)))
  if at >= @input.size { fail Invalid {} }

  // This takes two shifts, since one of 64 bits isn't allowed.
  incoming = (bits.peek_at(@input, 8 * (@at + 8)) >> 1) >> (63 - shift)
  self = Decoder {
    input: @input,
    at,
    offset: (offset <<% shift) | incoming,
    range: width <<% shift,
  }
}
