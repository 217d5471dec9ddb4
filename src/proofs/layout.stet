part of layout

pub proof fn moves_extend_the_coding(weaves: [Weave], moves: [u32]) {
  require weaves.size > 0

  (last, before) = (weaves[weaves.size - 1], coding_of(weaves))
  count = last.outline.sequence_count
  claim card_count(extended(weaves, moves)) == card_count(weaves)
  claim coding_of(extended(weaves, moves))
    == if count == 1 {
      before
    } else if last.moves.is_empty() {
      after_labels(before.interval, moves, count)
    } else {
      before.after_moves(moves, count - 1)
    }

  earlier = weaves[..weaves.size - 1]
  if count > 1 and last.moves.size > 0 {
    opened = after_outline(coding_of(earlier).interval, last.outline, last_size_of(earlier))
    first = Coding { interval: opened.after_choice(last.moves[0], count), weight: 1, total: 2 }
    later = (last.moves + moves)[1..]
    intervals.moves_can_be_cut(first, later, count - 1, last.moves.size - 1, later.size)
  }
}

pub proof fn size_is_inside(before: Interval, size: DeckSize, last_size: DeckSize?, stream: [u8]) {
  require before.is_wide()

  flagged = before.after_flag(size == last_size, 255, 256)
  measured = flagged.after_choice(low_width(size), 32)
  claim flagged.is_wide() and measured.is_wide() and after_size(before, size, last_size).is_wide()
  claim if after_size(before, size, last_size).holds(stream) {
    before.holds(stream) and flagged.holds(stream) and (size == last_size or measured.holds(stream))
  }

  top_bit = 1 << low_width(size)
  intervals.a_flag_stays_wide(before, size == last_size, 255, 256)
  intervals.a_choice_stays_wide(flagged, low_width(size), 32)
  if after_size(before, size, last_size).holds(stream) {
    if size != last_size {
      intervals.a_choice_is_inside(measured, size - top_bit, top_bit, stream)
    }

    intervals.a_flag_is_inside(before, size == last_size, 255, 256, stream)
  }
}

pub proof fn outline_is_inside(
  before: Interval,
  outline: Outline,
  last_size: DeckSize?,
  stream: [u8],
) {
  require before.is_wide()

  sized = after_size(before, outline.size, last_size)
  claim sized.is_wide() and after_outline(before, outline, last_size).is_wide()
  claim if after_outline(before, outline, last_size).holds(stream) {
    sized.holds(stream) and before.holds(stream)
  }

  size_is_inside(before, outline.size, last_size, stream)
  if after_outline(before, outline, last_size).holds(stream) {
    intervals.a_choice_is_inside(sized, outline.sequence_count - 1, outline.size, stream)
  }
}

pub proof fn labels_are_inside(
  before: Interval,
  moves: [u32],
  count: DeckSize,
  done: Int,
  stream: [u8],
) {
  require before.is_wide(), all_below(moves, count), 0 <= done <= moves.size < 1 << 32
  claim after_labels(before, moves, count).interval.is_wide()
  claim if after_labels(before, moves, count).interval.holds(stream) {
    before.holds(stream) and after_labels(before, moves[..done], count).interval.holds(stream)
  }

  if count > 1 and moves.size > 0 {
    first = Coding { interval: before.after_choice(moves[0], count), weight: 1, total: 2 }
    intervals.moves_are_inside(first, moves[1..], count - 1, 0, stream)
    if done > 0 {
      intervals.moves_are_inside(first, moves[1..], count - 1, done - 1, stream)
    }

    if first.interval.holds(stream) {
      intervals.a_choice_is_inside(before, moves[0], count, stream)
    }
  }
}

pub proof fn decks_are_inside(weaves: [Weave], count: Int, stream: [u8]) {
  require 0 <= count <= weaves.size, every weave in weaves { weave.is_valid() }
  decreases weaves.size
  claim coding_of(weaves).interval.is_wide()
  claim card_count(weaves[..count]) + weaves.size - count <= card_count(weaves)
  claim if coding_of(weaves).interval.holds(stream) {
    coding_of(weaves[..count]).interval.holds(stream)
  }

  if weaves.last() is some(last) {
    earlier = weaves[..weaves.size - 1]
    decks_are_inside(earlier, min(count, earlier.size), stream)
    outline_is_inside(coding_of(earlier).interval, last.outline, last_size_of(earlier), stream)
    opened = after_outline(coding_of(earlier).interval, last.outline, last_size_of(earlier))
    labels_are_inside(opened, last.moves, last.outline.sequence_count, 0, stream)
  }
}

// A file's stream lies in each interval that the packer passed through.
pub proof fn a_start_is_inside(start: [Weave], whole: [Weave], stream: [u8]) {
  require is_start_of(start, whole), every weave in whole { weave.is_valid() }
  require coding_of(whole).interval.holds(stream)
  claim coding_of(start).interval.is_wide() and coding_of(start).interval.holds(stream)
  claim card_count(start) + whole.size - start.size <= card_count(whole)

  decks_are_inside(whole, start.size, stream)
  if start.last() is some(last) {
    earlier = whole[..start.size - 1]
    decks_are_inside(earlier, 0, stream)
    opened = after_outline(coding_of(earlier).interval, last.outline, last_size_of(earlier))
    count = last.outline.sequence_count
    labels_are_inside(opened, whole[earlier.size].moves, count, last.moves.size, stream)
    labels_are_inside(opened, last.moves, count, 0, stream)
  }
}

pub proof fn next_outline_is_inside(start: [Weave], whole: [Weave], stream: [u8]) {
  require is_start_of(start, whole), every weave in whole { weave.is_valid() }
  require coding_of(whole).interval.holds(stream)
  require if start.last() is some(last) { last.moves.size == last.outline.size }

  before = coding_of(start).interval
  claim start == whole[..start.size] and before.is_wide()
  claim if whole.get(start.size) is some(next) {
    sized = after_size(before, next.outline.size, last_size_of(start))
    sized.is_wide()
      and sized.holds(stream)
      and after_outline(before, next.outline, last_size_of(start)).holds(stream)
      and card_count(start) + next.outline.size <= card_count(whole)
  }

  a_start_is_inside(start, whole, stream)
  if whole.get(start.size) is some(next) {
    a_start_is_inside(start + [Weave { outline: next.outline, moves: [] }], whole, stream)
    outline_is_inside(before, next.outline, last_size_of(start), stream)
  }
}

// The moves of `whole` that come after those of `start`.
pub spec fn next_moves(start: [Weave], whole: [Weave], count: Int) -> List<u32> {
  last = start.last() else return []
  moves = whole.get(start.size - 1)?.moves else []
  moves.slice(last.moves.size, last.moves.size + count) else []
}

pub proof fn next_moves_are_inside(start: [Weave], whole: [Weave], count: Int, stream: [u8]) {
  require start.size > 0, is_start_of(start, whole), every weave in whole { weave.is_valid() }
  require coding_of(whole).interval.holds(stream)

  (last, next) = (start[start.size - 1], next_moves(start, whole, count))

  require 0 < count <= last.outline.size - last.moves.size

  (before, sequence_count) = (coding_of(start).interval, last.outline.sequence_count)
  first = before.after_choice(next[0], sequence_count)
  claim next.size == count and all_below(next, sequence_count)
  claim is_start_of(extended(start, next), whole)
  claim before.is_wide() and coding_of(extended(start, next)).interval.holds(stream)
  claim if last.moves.is_empty() and sequence_count > 1 { first.is_wide() and first.holds(stream) }

  a_start_is_inside(start, whole, stream)
  a_start_is_inside(extended(start, next), whole, stream)
  labels_are_inside(before, next, sequence_count, 1, stream)
}
