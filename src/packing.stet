// Packs decks into a file, and unpacks them. layout.stet gives the format.

must only panic explicitly

import leb128
import ./chain { Kind }
import ./deck { Deck, DeckSize, is_whole }
import ./envelope
import ./layout { coding_of, extended, is_packed, is_start_of, last_size_of }
import ./range_coder { Chance, Invalid, RepeatOdds, max_total }
import ./range_decoder { Decoder }
import ./range_encoder { Encoder }
import ./rising { FlatDecks, Outline, Weave, all_moves }
import ./sequences { all_below }

const same_size = Chance { weight: 255, total: 256 }
const max_size_width = 32

// How far a deck's moves have been coded.
pub data Progress {
  sequence_count: DeckSize = 1,
  moves_left: Size = 0,
  is_at_start: Bool = false,
  odds: RepeatOdds = RepeatOdds {},
}

inline fn Progress.new(outline: Outline) -> Progress {
  Progress { sequence_count: outline.sequence_count, moves_left: outline.size, is_at_start: true }
}

// Whether this is how far the coding has got, after these decks.
spec fn Progress.follows(self, weaves: [Weave]) -> Bool {
  last = weaves.last() else return @moves_left == 0
  @sequence_count == last.outline.sequence_count
    and @moves_left == last.outline.size - last.moves.size
    and (@sequence_count == 1 or @is_at_start == last.moves.is_empty())
    and all_below(last.moves, @sequence_count)
    and every weave in weaves[..weaves.size - 1] { weave.is_valid() }
}

// `weaves` is all that has been added. Chained decks are renumbered before they get here.
pub type Packer {
  pub readonly kind: Kind,
  encoder: Encoder = Encoder.new(),
  pub readonly progress: Progress = Progress {},
  last_size: DeckSize? = none,
  pub readonly deck_count: Size = 0,
  pub readonly card_count: Size = 0,
  pub readonly weaves: ProofOnly<List<Weave>> = proof_only([]),
}
  claim @progress.odds.total + @progress.moves_left <= max_total
  claim @encoder.coding(@progress.odds) == coding_of(@weaves) and @progress.follows(@weaves)
  claim @last_size == last_size_of(@weaves)
  claim @deck_count == @weaves.size and @card_count == layout.card_count(@weaves)

pub fn Packer.new(kind: Kind = :plain) -> Packer {
  claim result.weaves.is_empty() and result.progress.moves_left == 0 and result.kind == kind

  Packer { kind }
}

pub fn Packer.add(edit self, deck: Deck) {
  require @progress.moves_left == 0
  claim @progress.moves_left == 0
  claim @weaves.last() is some(added)
    and added.is_of(deck.cards)
    and @weaves == old @weaves + [added]

  var items = deck.numbers(), scratch = List<u32>()
  @add_cards(edit items, edit scratch)
}

// Uses `items` as scratch space too.
pub fn Packer.add_cards(edit self, edit items: [u32], edit scratch: List<u32>) {
  require @progress.moves_left == 0
  proved require is_whole(items)
  claim @progress.moves_left == 0
  claim @weaves.last() is some(added)
    and added.is_of(old items)
    and @weaves == old @weaves + [added]

  outline = rising.split(edit items, edit scratch) else never
  @start(outline)
  @add_moves(items)
}

pub fn Packer.add_flat(edit self, flat: FlatDecks, contents: ProofOnly<List<Weave>>) {
  require @progress.moves_left == 0
  proved require flat.holds(contents)
  claim @progress.moves_left == 0 and @weaves == old @weaves + contents

  spec earlier = @weaves
  var at = 0
  for i, outline in flat.outlines {
    invariant at == all_moves(contents[..i]).size and @progress.moves_left == 0
    invariant @weaves == earlier + contents[..i]

    proof rising.earlier_moves_come_first(contents, i + 1)
    @start(outline)
    @add_moves(flat.items[at..][..outline.size])
    at += outline.size
  }
}

pub inline fn Packer.start(edit self, outline: Outline) {
  require @progress.moves_left == 0
  claim @weaves == old @weaves + [Weave { outline, moves: [] }]
  claim @progress.moves_left == outline.size and @progress.sequence_count == outline.sequence_count

  Outline { size, sequence_count } = outline
  put_size(edit @encoder, size, @last_size)
  @encoder.put_choice(sequence_count - 1, size)
  @progress = Progress.new(outline)
  @last_size = size
  @card_count = Size.of(@card_count + size) else panic("2^56 cards would take years to read")
  @deck_count += 1
  @weaves = proof_only(@weaves + [Weave { outline, moves: [] }])
}

// A deck's moves can come in any number of pieces.
pub inline fn Packer.add_moves(edit self, moves: [u32]) {
  require moves.size <= @progress.moves_left
  proved require all_below(moves, @progress.sequence_count)
  claim @weaves == extended(old @weaves, moves)
  claim @progress.moves_left == old @progress.moves_left - moves.size

  proof if @weaves.size > 0 { layout.moves_extend_the_coding(@weaves, moves) }
  @weaves = proof_only(extended(@weaves, moves))
  sequence_count = @progress.sequence_count
  @progress.moves_left -= moves.size
  if sequence_count == 1 or moves.is_empty() { return }

  is_first = replace(edit @progress.is_at_start, false)
  if is_first { @encoder.put_choice(moves[0], sequence_count) }
  @encoder.put_moves(moves[Int(is_first)..], sequence_count - 1, edit @progress.odds)
}

// Returns the packed file.
pub fn Packer.finish(take self) -> List<u8> {
  require @progress.moves_left == 0
  claim is_packed(result, old @weaves) and envelope.kind_of(result) == old @kind

  var count = List<u8>(), contents = @encoder.finish()
  leb128.put(edit count, u64(@card_count))
  contents.replace_range(0, 0, count)
  envelope.seal(contents, @kind)
}

pub fn bits_per_card(file_size: Size, card_count: Size) -> F64 {
  require card_count > 0

  8.0 * F64(file_size) / F64(card_count)
}

inline fn put_size(edit encoder: Encoder, size: DeckSize, last_size: DeckSize?) {
  claim encoder.interval() == layout.after_size(old encoder.interval(), size, last_size)

  encoder.put_flag(size == last_size, same_size)
  if size == last_size { return }

  low_width = u64(size).bit_width() - 1
  encoder.put_choice(low_width, max_size_width)
  encoder.put_choice(size - (1 << low_width), 1 << low_width)
}

// `weaves` is all that has been read, and `written` is what the file is supposed to hold.
pub type Unpacker {
  decoder: Decoder,
  pub readonly progress: Progress = Progress {},
  last_size: DeckSize? = none,
  cards_left: u64,
  pub readonly weaves: ProofOnly<List<Weave>> = proof_only([]),
  pub readonly written: ProofOnly<List<Weave>>,
}
  claim @progress.odds.total + @progress.moves_left <= max_total

// Whether the file does hold `written`, and it has been read right so far.
pub spec fn Unpacker.is_on_course(self) -> Bool {
  (every weave in @written { weave.is_valid() })
    and coding_of(@written).interval.is_ended_by(@decoder.input)
    and is_start_of(@weaves, @written)
    and @decoder.coding(@progress.odds) == coding_of(@weaves)
    and @progress.follows(@weaves)
    and @last_size == last_size_of(@weaves)
    and @cards_left == layout.card_count(@written) - layout.card_count(@weaves)
}

pub fn no_weaves() -> ProofOnly<List<Weave>> { proof_only([]) }

// The whole file's checksum is tested first, so a damaged file gives no decks at all. An Unpacker
// fails with `Invalid` only if that's right and the contents aren't. `written` can be any list,
// since only the claims see it.
pub fn Unpacker.new(file: [u8], written: ProofOnly<List<Weave>> = no_weaves()) -> Unpacker {
  claim if succeeds { envelope.is_sealed(file) and result.progress.moves_left == 0 }
  claim if succeeds { result.written == written and result.weaves.is_empty() }
  claim if is_packed(file, written) { succeeds and result.is_on_course() }

  contents = envelope.open(file)
  proof if is_packed(file, written) {
    layout.a_start_is_inside([], written, contents[leb128.end(contents, 0)..])
  }

  var at = 0
  cards_left = leb128.read(contents, edit at) else fail Invalid {}
  Unpacker { decoder: Decoder.new(contents[at..]), cards_left, written }
}

// Returns none after the last deck.
pub inline fn Unpacker.start(edit self) -> Outline? fails Invalid {
  require @progress.moves_left == 0
  claim @written == old @written
  claim if succeeds and result is some(outline) {
    @weaves == old @weaves + [Weave { outline, moves: [] }]
      and @progress.moves_left == outline.size
      and @progress.sequence_count == outline.sequence_count
  }

  claim if old @is_on_course() {
    succeeds and if result is none { old @weaves == @written } else { @is_on_course() }
  }

  spec next = @written.get(@weaves.size)?.outline
  proof if @is_on_course() {
    layout.next_outline_is_inside(@weaves, @written, @decoder.input)
  }

  if @cards_left == 0 {
    if not @decoder.is_at_end() { fail Invalid {} }
    return none
  }

  size = read_size(edit @decoder, @last_size, proof_only(next?.size else 1))
  @cards_left = @cards_left.checked_sub(u64(size)) else fail Invalid {}
  @last_size = size
  outline = Outline { size, sequence_count: @decoder.choice(size) + 1 }
  @progress = Progress.new(outline)
  @weaves = proof_only(@weaves + [Weave { outline, moves: [] }])
  outline
}

// A deck's moves can be read in any number of pieces.
pub inline fn Unpacker.read_moves(edit self, edit moves: [u32]) fails Invalid {
  require 0 < moves.size <= @progress.moves_left
  claim @written == old @written and @progress.sequence_count == old @progress.sequence_count
  claim @progress.moves_left == old @progress.moves_left - moves.size
  claim if succeeds {
    all_below(moves, @progress.sequence_count) and @weaves == extended(old @weaves, moves)
  }

  claim if old @is_on_course() { succeeds and @is_on_course() }

  spec (is_on_course, next) = (@is_on_course(), layout.next_moves(@weaves, @written, moves.size))
  proof if is_on_course {
    layout.next_moves_are_inside(@weaves, @written, moves.size, @decoder.input)
    layout.moves_extend_the_coding(@weaves, next)
  }

  sequence_count = @progress.sequence_count
  @progress.moves_left -= moves.size
  if sequence_count == 1 {
    moves.fill(0)
  } else {
    is_first = replace(edit @progress.is_at_start, false)
    if is_first { moves[0] = u32(@decoder.choice(sequence_count)) }

    var odds = @progress.odds
    spec later = if is_first and next.size > 0 { next[1..] } else { next }
    @decoder.read_moves(
      edit moves[Int(is_first)..],
      sequence_count - 1,
      edit odds,
      proof_only(later),
    )
    @progress.odds = odds
  }

  prove if is_on_course { moves == next }
  @weaves = proof_only(extended(@weaves, moves))
}

inline fn read_size(
  edit decoder: Decoder,
  last_size: DeckSize?,
  written: ProofOnly<DeckSize>,
) -> DeckSize {
  spec after = layout.after_size(old decoder.interval(), written, last_size)
  claim decoder.input == old decoder.input
  claim if old decoder.interval().is_wide() and after.holds(decoder.input) {
    succeeds and result == written and decoder.interval() == after
  }

  proof if decoder.interval().is_wide() {
    layout.size_is_inside(decoder.interval(), written, last_size, decoder.input)
  }

  if decoder.flag(same_size) { return last_size else fail Invalid {} }

  top_bit = 1 << decoder.choice(max_size_width)
  top_bit + decoder.choice(top_bit)
}
