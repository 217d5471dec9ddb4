// The whole trip, from a text to a packed file and back, proved from end to end.
//
// These functions make the calls that pack_text and unpack_text make, but on one core, since a
// proof can't follow the work from core to core. The command doesn't use them. Tests check that
// it gives what they give.

import ./batches { CardPart, MoveBatch, MovePart }
import ./card_text { Page }
import ./chain { Restorer }
import ./deck { is_whole }
import ./deck_text { Checker, LinePart, Lines }
import ./envelope
import ./layout { is_packed }
import ./long_merge { Tally }
import ./long_split { Gatherer, Moves }
import ./pack_text
import ./packing { Packer, Unpacker }
import ./rising { Outline, Weave, are_weaves_of }
import ./spelling { decks_in, ended, numbers_in, spelled, text_of }
import ./unpack_text { BatchSize }
import ./sequences

// A text is packed exactly when it has a line that isn't blank, and each such line is a whole deck.
// Unpacking then gives each of those decks, in exactly its order, and nothing else.
pub fn text_comes_back(text: [u8], batch_size: BatchSize) -> List<u8>? {
  claim succeeds
    and (result is not none)
      == (not decks_in(text).is_empty() and every cards in decks_in(text) { is_whole(cards) })
  claim if succeeds and result is some(printed) {
    printed == text_of(decks_in(text)) and decks_in(printed) == decks_in(text)
  }

  lines = Lines.read(copy text, :plain)
  var checker = Checker.new(:mixed)
  checker.accept(lines) catch _ { return none }

  var packer = Packer.new()
  packer.add_weaves(lines.weaves, lines.contents)
  pack_text.check_has_decks(packer) catch _ { return none }
  proof spelling.written_decks_read_back(decks_in(text))
  unpacked(packer.finish(), batch_size, lines.contents, proof_only(decks_in(text)))
}

// So it is for one line that's read in parts, however it's cut after its spaces.
pub fn long_line_comes_back(parts: [List<u8>], batch_size: BatchSize) -> List<u8>? {
  proved require every at in 1..parts.size {
    parts[at - 1].last() is some(last) and last.is_space()
  }

  spec cards = numbers_in(line_of(parts))
  claim succeeds and (result is not none) == is_whole(cards)
  claim if succeeds and result is some(printed) { printed == text_of([cards]) }

  var checker = Checker.new(:mixed), line = Gatherer.new()
  for at, part in parts {
    invariant line.gathered() == numbers_in(line_of(parts[..at]))

    proof spelling.a_line_can_be_cut(line_of(parts[..at]), part)
    proof earlier_parts_come_first(parts, at + 1)
    checker.accept_part(LinePart.read(copy part), edit line) catch _ { return none }
  }

  var splitter = try (checker.accept_long(line) catch _ { return none })
  var packer = Packer.new(), moves = Moves.new()
  packer.start(splitter.outline)
  while splitter.next(edit moves) {
    invariant splitter.cards == cards
      and packer.progress.sequence_count == splitter.outline.sequence_count
    invariant packer.weaves == [Weave { outline: splitter.outline, moves: splitter.given }]

    packer.add_moves(moves.items)
  }

  spec written = packer.weaves
  unpacked(
    packer.finish(),
    batch_size,
    proof_only(written),
    proof_only([numbers_in(line_of(parts))]),
  )
}

// A deck that's longer than `batch_size` is unpacked in parts.
fn unpacked(
  file: [u8],
  batch_size: BatchSize,
  written: ProofOnly<List<Weave>>,
  decks: ProofOnly<List<List<u32>>>,
) -> List<u8> {
  proved require is_packed(file, written) and are_weaves_of(written, decks)
  claim succeeds and result == text_of(decks)

  var unpacker = Unpacker.new(file, written), page = Page.new(), scratch = List<u32>()
  var restorer = Restorer.new(envelope.kind_of(file))
  while unpacker.start() is some(outline) {
    invariant unpacker.is_on_course()
      and unpacker.written == written
      and unpacker.progress.moves_left == 0

    // The text so far is exactly the decks so far.
    invariant unpacker.weaves.size <= decks.size
      and page.text() == text_of(decks[..unpacker.weaves.size])

    spec index = unpacker.weaves.size - 1
    prove written[index].is_of(decks[index])
    if outline.size <= batch_size {
      var batch = MoveBatch.new(List.filled(batch_size, 0))
      batch.read(edit unpacker, outline)
      var merged = batch.merge(edit scratch)
      proof sequences.merging_undoes_splitting(decks[index], merged.decks[0])
      merged.restore(edit restorer)
      prove text_of(merged.decks) == ended(spelled(decks[index]))
      merged.write(edit page)
    } else {
      tally = tallied(edit unpacker, outline, batch_size)
      prove tally.moves == written[index].moves
      write_long(tally, edit restorer, edit page, proof_only(decks[index]))
    }
  }

  copy page.text()
}

fn tallied(edit unpacker: Unpacker, outline: Outline, batch_size: BatchSize) -> Tally {
  proved require unpacker.is_on_course() and unpacker.weaves.last() == Weave { outline, moves: [] }
  claim succeeds and unpacker.is_on_course() and unpacker.written == old unpacker.written
  claim succeeds and unpacker.progress.moves_left == 0 and result.outline == outline
  claim succeeds and unpacker.weaves == layout.extended(old unpacker.weaves, result.moves)

  spec (started, written) = (unpacker.weaves, unpacker.written)
  var tally = Tally.new(outline)
  while unpacker.progress.moves_left > 0 {
    invariant unpacker.is_on_course() and unpacker.written == written and tally.outline == outline

    buffer = List.filled(min(unpacker.progress.moves_left, batch_size), u32(0))
    _ = MovePart.read(edit unpacker, outline, buffer).add_to(edit tally)
  }

  tally
}

fn write_long(
  take tally: Tally,
  edit restorer: Restorer,
  edit page: Page,
  cards: ProofOnly<List<u32>>,
) {
  proved require Weave { outline: tally.outline, moves: tally.moves }.is_of(cards)
  claim page.text() == old page.text() + ended(spelled(cards))

  spec earlier = page.text()
  var merger = tally.merge()
  loop {
    invariant page.text()
      == earlier
        + if merger.is_done() { ended(spelled(merger.dealt)) } else { spelled(merger.dealt) }

    spec dealt = merger.dealt
    part = CardPart.next(edit merger, edit restorer) else break
    proof spelling.spelling_joins(dealt, part.cards)
    part.write(edit page)
  }

  proof sequences.merging_undoes_splitting(cards, merger.dealt)
}

spec fn line_of(parts: [List<u8>]) -> List<u8> {
  last = parts.last() else return []
  line_of(parts[..parts.size - 1]) + last
}

proof fn earlier_parts_come_first(parts: [List<u8>], count: Int) {
  require 0 <= count <= parts.size
  require every at in 1..parts.size { parts[at - 1].last() is some(last) and last.is_space() }
  decreases parts.size
  claim numbers_in(line_of(parts[..count])).is_prefix_of(numbers_in(line_of(parts)))

  if count < parts.size { earlier_parts_come_first(parts[..parts.size - 1], count) }
}
