// The whole trip, from a text to a packed file and back, proved from end to end.
//
// These functions make the calls that pack_text, unpack_text and report_text make, but on one core,
// since a proof can't follow the work from core to core. The command doesn't use them. Tests check
// that it gives what they give.

import ./batches { CardPart, MoveBatch, MovePart }
import ./card_text { Page }
import ./chain { Kind, Restorer }
import ./deck { is_whole }
import ./deck_text { LinePart, Lines }
import ./envelope
import ./layout { is_packed }
import ./long_merge { Tally }
import ./long_split { Gatherer, Moves, Splitter }
import ./old_decks
import ./pack_job { Job }
import ./pack_text
import ./packing { Packer, Unpacker }
import ./renumbering { carried, measured, restored }
import ./report_text
import ./rising { Outline, Weave, are_weaves_of }
import ./spelling { decks_in, ended, numbers_in, spelled, text_of }
import ./unpack_text { BatchSize }
import ./sequences

// A text is packed exactly when it has a line that isn't blank, and each such line is a whole deck.
// Unpacking then gives each of those decks, in exactly its order, and nothing else. That's so
// whether they're chained or not.
pub fn text_comes_back(text: [u8], kind: Kind, batch_size: BatchSize) -> List<u8>? {
  claim succeeds and (result is not none) == is_packable(text)
  claim if succeeds and result is some(printed) {
    printed == text_of(decks_in(text)) and decks_in(printed) == decks_in(text)
  }

  packer = try packed(text, kind)
  spec written = packer.weaves
  proof spelling.written_decks_read_back(decks_in(text))
  unpacked(packer.finish(), batch_size, proof_only(written), proof_only(decks_in(text)))
}

// So it is for one line that's read in parts, however it's cut after its spaces.
pub fn long_line_comes_back(parts: [List<u8>], kind: Kind, batch_size: BatchSize) -> List<u8>? {
  proved require every at in 1..parts.size {
    parts[at - 1].last() is some(last) and last.is_space()
  }

  spec cards = numbers_in(line_of(parts))
  claim succeeds and (result is not none) == is_whole(cards)
  claim if succeeds and result is some(printed) { printed == text_of([cards]) }

  var job = Job.new(:mixed, kind), line = Gatherer.new()
  for at, part in parts {
    invariant line.gathered() == numbers_in(line_of(parts[..at]))

    proof spelling.a_line_can_be_cut(line_of(parts[..at]), part)
    proof earlier_parts_come_first(parts, at + 1)
    job.checker.accept_part(LinePart.read(copy part), edit line) catch _ { return none }
  }

  splitter = try (job.checker.accept_long(line) catch _ { return none })
  var scratch = List<u32>()
  match kind {
    :plain => pack_long(splitter, edit job.packer)
    :chained => job.add_deck(splitter.into_cards(), edit scratch)
  }

  spec written = job.packer.weaves
  unpacked(
    job.packer.finish(),
    batch_size,
    proof_only(written),
    proof_only([numbers_in(line_of(parts))]),
  )
}

// The report on a packed text has each deck's size and sequences, measured from its starting order.
pub fn text_is_reported(text: [u8], kind: Kind) -> List<Outline>? {
  spec decks = decks_in(text)
  claim succeeds and (result is not none) == is_packable(text)
  claim if succeeds and result is some(outlines) {
    outlines.size == decks.size
      and every i, outline in outlines { outline.describes(measured(decks, kind)[i]) }
  }

  packer = try packed(text, kind)
  spec written = packer.weaves
  file = packer.finish()
  var unpacker = Unpacker.new(file, proof_only(written))
  var scratch: List<u32> = [0]
  var outlines = List<Outline>()
  while report_text.next_outline(edit unpacker, edit scratch) is some(outline) {
    invariant outlines.size == unpacker.weaves.size
      and every i, listed in outlines { listed == written[i].outline }

    outlines.push(outline)
  }

  outlines
}

// After any number of appends, unpacking gives each night's decks in turn, in exactly their order.
pub fn nights_come_back(nights: [List<u8>], kind: Kind, batch_size: BatchSize) -> List<u8>? {
  proved require nights.size > 0
  claim succeeds and (result is not none) == every text in nights { is_packable(text) }
  claim if succeeds and result is some(printed) { printed == text_of(decks_of(nights)) }

  packer = try packed_nightly(nights, kind)
  spec written = packer.weaves
  unpacked(packer.finish(), batch_size, proof_only(written), proof_only(decks_of(nights)))
}

// Returns the file that's built up over these nights, and the file of one text that has all their
// decks. They're the same, byte for byte.
pub fn nightly_and_at_once(nights: [List<u8>], text: [u8], kind: Kind) -> (List<u8>, List<u8>)? {
  proved require nights.size > 0 and decks_in(text) == decks_of(nights)
  claim succeeds and (result is not none) == every night in nights { is_packable(night) }
  claim if succeeds and result is some(files) { files.0 == files.1 }

  nightly = try packed_nightly(nights, kind)
  at_once = try packed(text, kind)
  spec written = nightly.weaves
  prove at_once.weaves == written
  files = (nightly.finish(), at_once.finish())
  proof layout.decks_have_one_file(files.0, files.1, written)
  files
}

fn packed(text: [u8], kind: Kind) -> Packer? {
  claim (result is not none) == is_packable(text)
  claim if result is some(packer) {
    packer.kind == kind
      and packer.progress.moves_left == 0
      and are_weaves_of(packer.weaves, measured(decks_in(text), kind))
  }

  packed_after(Job.new(:mixed, kind), text, pack_job.no_decks())
}

fn packed_after(take job: Job, text: [u8], earlier: ProofOnly<List<List<u32>>>) -> Packer? {
  proved require job.has_packed(earlier) and job.checker.rule is :mixed
  proved require job.packer.progress.moves_left == 0

  spec kind = old job.packer.kind
  claim (result is not none) == is_packable(text)
  claim if result is some(packer) {
    packer.kind == kind
      and packer.progress.moves_left == 0
      and are_weaves_of(packer.weaves, measured(earlier + decks_in(text), kind))
  }

  old_count = job.packer.deck_count
  lines = Lines.read(copy text, job.packer.kind)
  job.checker.accept(lines) catch _ { return none }
  job.add_lines(lines, earlier)
  pack_text.check_has_decks(job.packer, old_count) catch _ { return none }
  job.packer
}

// Packs the first night's text, and appends each of the others to the file from the night before.
fn packed_nightly(nights: [List<u8>], kind: Kind) -> Packer? {
  proved require nights.size > 0
  claim succeeds and (result is not none) == every text in nights { is_packable(text) }
  claim if succeeds and result is some(packer) {
    packer.kind == kind
      and packer.progress.moves_left == 0
      and are_weaves_of(packer.weaves, measured(decks_of(nights), kind))
      and every cards in decks_of(nights) { is_whole(cards) }
  }

  var packer = try packed(nights[0], kind)
  for night in 1..nights.size {
    invariant packer.kind == kind and packer.progress.moves_left == 0
    invariant are_weaves_of(packer.weaves, measured(decks_of(nights[..night]), kind))
    invariant every cards in decks_of(nights[..night]) { is_whole(cards) }

    spec (written, earlier) = (packer.weaves, decks_of(nights[..night]))
    job = old_decks.resume(
      packer.finish(),
      :mixed,
      :plain,
      proof_only(written),
      proof_only(earlier),
    )
    packer = try packed_after(job, nights[night], proof_only(earlier))
  }

  packer
}

fn pack_long(take splitter: Splitter, edit packer: Packer) {
  proved require packer.weaves.is_empty() and splitter.given.is_empty()
  claim are_weaves_of(packer.weaves, [old splitter.cards]) and packer.kind == old packer.kind

  var moves = Moves.new()
  packer.start(splitter.outline)
  while splitter.next(edit moves) {
    invariant packer.weaves == [Weave { outline: splitter.outline, moves: splitter.given }]

    packer.add_moves(moves.items)
  }
}

// A deck that's longer than `batch_size` is unpacked in parts.
fn unpacked(
  file: [u8],
  batch_size: BatchSize,
  written: ProofOnly<List<Weave>>,
  decks: ProofOnly<List<List<u32>>>,
) -> List<u8> {
  proved require is_packed(file, written) and every cards in decks { is_whole(cards) }
  proved require are_weaves_of(written, measured(decks, envelope.kind_of(file)))
  claim succeeds and result == text_of(decks)

  var unpacker = Unpacker.new(file, written), page = Page.new(), scratch = List<u32>()
  kind = envelope.kind_of(file)
  var restorer = Restorer.new(kind)
  while unpacker.start() is some(outline) {
    invariant unpacker.is_on_course()
      and unpacker.written == written
      and unpacker.progress.moves_left == 0

    // The text so far is exactly the decks so far.
    invariant unpacker.weaves.size <= decks.size
      and page.text() == text_of(decks[..unpacker.weaves.size])

    invariant restorer.kind == kind and restorer.is_between_decks()
    invariant restorer.last == carried(decks[..unpacker.weaves.size], kind)

    spec index = unpacker.weaves.size - 1
    spec positions = measured(decks, kind)[index]
    prove written[index].is_of(positions)
    proof renumbering.restoring_undoes_renumbering(decks[index], restorer.last)
    prove restored(positions, positions.size, restorer.last) == decks[index]
    if outline.size <= batch_size {
      var batch = MoveBatch.new(List.filled(batch_size, 0))
      batch.read(edit unpacker, outline)
      var merged = batch.merge(edit scratch)
      proof sequences.merging_undoes_splitting(positions, merged.decks[0])
      merged.restore(edit restorer)
      prove text_of(merged.decks) == ended(spelled(decks[index]))
      merged.write(edit page)
    } else {
      tally = tallied(edit unpacker, outline, batch_size)
      prove tally.moves == written[index].moves
      write_long(tally, edit restorer, edit page, proof_only(positions))
    }
  }

  copy page.text()
}

fn tallied(edit unpacker: Unpacker, outline: Outline, batch_size: BatchSize) -> Tally {
  proved require unpacker.is_on_course() and unpacker.weaves.last() == Weave { outline, moves: [] }
  claim succeeds and unpacker.is_on_course() and unpacker.written == old unpacker.written
  claim succeeds and unpacker.progress.moves_left == 0 and result.outline == outline
  claim succeeds and unpacker.weaves == layout.extended(old unpacker.weaves, result.moves)

  spec (started, written) = (unpacker.weaves, unpacker.written)
  var tally = Tally.new(outline)
  while unpacker.progress.moves_left > 0 {
    invariant unpacker.is_on_course() and unpacker.written == written and tally.outline == outline

    buffer = List.filled(min(unpacker.progress.moves_left, batch_size), u32(0))
    _ = MovePart.read(edit unpacker, outline, buffer).add_to(edit tally)
  }

  tally
}

fn write_long(
  take tally: Tally,
  edit restorer: Restorer,
  edit page: Page,
  positions: ProofOnly<List<u32>>,
) {
  proved require Weave { outline: tally.outline, moves: tally.moves }.is_of(positions)
  proved require restorer.is_between_decks()

  spec cards = restored(positions, positions.size, old restorer.last)
  claim page.text() == old page.text() + ended(spelled(cards))
  claim restorer.kind == old restorer.kind and restorer.is_between_decks()
  claim restorer.last == carried([cards], restorer.kind)

  spec (earlier, start) = (page.text(), restorer)
  var merger = tally.merge()
  loop {
    spec so_far = restored(merger.dealt, positions.size, start.last)

    invariant restorer.last
      == if merger.is_done() { carried([so_far], start.kind) } else { start.last }
    invariant page.text()
      == earlier + if merger.is_done() { ended(spelled(so_far)) } else { spelled(so_far) }

    part = CardPart.next(edit merger, edit restorer) else break
    proof spelling.spelling_joins(so_far, part.cards)
    part.write(edit page)
  }

  proof sequences.merging_undoes_splitting(positions, merger.dealt)
}

spec fn is_packable(text: [u8]) -> Bool {
  not decks_in(text).is_empty() and every cards in decks_in(text) { is_whole(cards) }
}

spec fn decks_of(nights: [List<u8>]) -> List<List<u32>> {
  last = nights.last() else return []
  decks_of(nights[..nights.size - 1]) + decks_in(last)
}

spec fn line_of(parts: [List<u8>]) -> List<u8> {
  last = parts.last() else return []
  line_of(parts[..parts.size - 1]) + last
}

proof fn earlier_parts_come_first(parts: [List<u8>], count: Int) {
  require 0 <= count <= parts.size
  require every at in 1..parts.size { parts[at - 1].last() is some(last) and last.is_space() }
  decreases parts.size
  claim numbers_in(line_of(parts[..count])).is_prefix_of(numbers_in(line_of(parts)))

  if count < parts.size { earlier_parts_come_first(parts[..parts.size - 1], count) }
}
