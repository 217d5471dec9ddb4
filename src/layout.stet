// What a packed file holds, for proofs. The packer is proved to write this, and the unpacker to
// read it.
//
// The envelope holds the number of cards in all the decks, as a LEB128 varint, and then one
// range-coded stream. For each deck, that has:
//
//   a flag     whether it's the size of the deck before. If not, the size's width in bits follows,
//              and then its bits below the top one
//   a choice   the number of rising sequences, r, from 1 to the deck's size
//   then, unless r is 1:
//   a choice   the first label, out of r
//   and for each later position:
//   a flag     whether its label repeats the one before. If not, a choice of the r - 1 others
//
// The chance of a repeat is learned as the deck goes by, so a dealer who drops cards in clumps gets
// a smaller file. Learning costs at most log2(n) bits in a deck of n cards, so the labels never
// take more than n log2(r) + log2(n).
//
// A chained file holds its decks renumbered, as chain.stet describes, in just the same way.

part proofs/layout

import leb128
import ./deck { DeckSize }
import ./envelope
import ./intervals { Coding, Interval }
import ./rising { Outline, Weave }
import ./sequences { all_below }

// How many bits a size has below its top one.
pub spec fn low_width(size: DeckSize) -> Int {
  opaque

  claim 0 <= result < 32 and 1 << result <= size < 2 << result

  u64(size).bit_width() - 1
}

pub spec fn after_size(before: Interval, size: DeckSize, last_size: DeckSize?) -> Interval {
  flagged = before.after_flag(size == last_size, 255, 256)
  if size == last_size { return flagged }

  top_bit = 1 << low_width(size)
  flagged.after_choice(low_width(size), 32).after_choice(size - top_bit, top_bit)
}

pub spec fn after_outline(before: Interval, outline: Outline, last_size: DeckSize?) -> Interval {
  after_size(before, outline.size, last_size).after_choice(outline.sequence_count - 1, outline.size)
}

pub spec fn after_labels(before: Interval, moves: [u32], sequence_count: Int) -> Coding {
  if sequence_count == 1 or moves.is_empty() {
    return Coding { interval: before, weight: 1, total: 2 }
  }

  first = Coding { interval: before.after_choice(moves[0], sequence_count), weight: 1, total: 2 }
  first.after_moves(moves[1..], sequence_count - 1)
}

pub spec fn last_size_of(weaves: [Weave]) -> DeckSize? { weaves.last()?.outline.size }

// Where the coder is after these decks, the last of which may be unfinished.
pub spec fn coding_of(weaves: [Weave]) -> Coding {
  last = weaves.last() else return Coding { interval: Interval.whole(), weight: 1, total: 2 }
  earlier = weaves[..weaves.size - 1]
  opened = after_outline(coding_of(earlier).interval, last.outline, last_size_of(earlier))
  after_labels(opened, last.moves, last.outline.sequence_count)
}

pub spec fn card_count(weaves: [Weave]) -> Int {
  claim result >= weaves.size

  last = weaves.last() else return 0
  card_count(weaves[..weaves.size - 1]) + last.outline.size
}

// Whether this is the packed file of these decks.
pub spec fn is_packed(file: [u8], weaves: [Weave]) -> Bool {
  if not envelope.is_sealed(file) { return false }

  contents = envelope.contents_of(file)
  count = leb128.encoding(card_count(weaves))
  (every weave in weaves { weave.is_valid() })
    and card_count(weaves) <= 1 << 56
    and count.is_prefix_of(contents)
    and coding_of(weaves).interval.is_ended_by(contents[count.size..])
}

// The same decks, with more of the last one's moves.
pub spec fn extended(weaves: [Weave], moves: [u32]) -> List<Weave> {
  last = weaves.last() else return []
  weaves[..weaves.size - 1] + [Weave { outline: last.outline, moves: last.moves + moves }]
}

// Whether `whole` begins with these decks, the last of which may be unfinished.
pub spec fn is_start_of(weaves: [Weave], whole: [Weave]) -> Bool {
  last = weaves.last() else return true
  index = weaves.size - 1
  index < whole.size
    and weaves[..index] == whole[..index]
    and last.outline == whole[index].outline
    and last.moves.is_prefix_of(whole[index].moves)
}

// The decks and the kind settle every byte of a file, however it came to be packed.
pub proof fn decks_have_one_file(file: [u8], other: [u8], weaves: [Weave]) {
  require is_packed(file, weaves), is_packed(other, weaves)
  require envelope.kind_of(file) == envelope.kind_of(other)
  claim file == other

  start = leb128.encoding(card_count(weaves)).size
  intervals.only_one_stream_ends_it(
    coding_of(weaves).interval,
    envelope.contents_of(file)[start..],
    envelope.contents_of(other)[start..],
  )
}
