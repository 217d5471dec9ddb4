// What passes between the stages of unpacking, and each stage's work on it.
//
// A proof can't follow a value through a queue, so each of these types carries what the next stage
// relies on. That holds for any file, even a forged one.

must only panic explicitly

import ./card_text { Page }
import ./chain { Restorer }
import ./deck { is_whole }
import ./layout
import ./long_merge { Merger, Tally }
import ./packing { Unpacker }
import ./range_coder { Invalid }
import ./renumbering { carried, restored }
import ./rising { FlatDecks, Outline, Weave, all_moves }
import ./sequences { all_below, merges_to }
import ./spelling { ended, spelled, text_of }

// Several decks' moves, which fill the first `size` items of a buffer.
pub type MoveBatch {
  flat: FlatDecks,
  pub readonly size: Size = 0,
  pub readonly contents: ProofOnly<List<Weave>> = proof_only([]),
}
  claim @flat.holds(@contents) and @size == all_moves(@contents).size

pub fn MoveBatch.new(take buffer: List<u32>) -> MoveBatch {
  claim result.contents.is_empty() and result.room() == old buffer.size

  MoveBatch { flat: FlatDecks { items: buffer } }
}

pub fn MoveBatch.room(self) -> Int { @flat.items.size - @size }

// Adds the deck that the unpacker has just started.
pub inline fn MoveBatch.read(edit self, edit unpacker: Unpacker, outline: Outline) fails Invalid {
  require outline.size <= @room() and unpacker.progress.moves_left == outline.size
  proved require unpacker.progress.sequence_count == outline.sequence_count
  claim unpacker.written == old unpacker.written and unpacker.progress.moves_left == 0
  claim if old unpacker.is_on_course() { succeeds and unpacker.is_on_course() }
  claim if succeeds {
    @contents.last() is some(added)
      and added.outline == outline
      and @contents == old @contents + [added]
      and unpacker.weaves == layout.extended(old unpacker.weaves, added.moves)
      and @room() == old @room() - outline.size
  }

  unpacker.read_moves(edit @flat.items[@size..][..outline.size])
  @contents =
    proof_only(@contents + [Weave { outline, moves: @flat.items[@size..][..outline.size] }])
  @flat.outlines.push(outline)
  @size += outline.size
}

// Several whole decks, whose cards lie one after another.
pub type DeckBatch { flat: FlatDecks, pub readonly decks: ProofOnly<List<List<u32>>> }
  claim @decks.size == @flat.outlines.size and all_cards(@decks).is_prefix_of(@flat.items)
  claim every i, cards in @decks { is_whole(cards) and cards.size == @flat.outlines[i].size }

pub fn MoveBatch.merge(take self, edit scratch: List<u32>) -> DeckBatch {
  claim result.decks.size == old @contents.size
  claim every i, weave in old @contents { merges_to(weave.moves, result.decks[i]) }

  spec (contents, moves) = (@contents, @flat.items)
  spec var decks = List<List<u32>>()
  FlatDecks { outlines, items: buffer } = take @flat
  var items = buffer, at = 0
  for i, outline in outlines {
    invariant at == all_moves(contents[..i]).size and at <= items.size and decks.size == i
    invariant items[..at] == all_cards(decks) and items[at..] == moves[at..]

    // Each deck so far is whole, and is what its own moves merge to.
    invariant every k in 0..i {
      is_whole(decks[k]) and merges_to(contents[k].moves, decks[k])
    }

    proof rising.earlier_moves_come_first(contents, i + 1)
    prove items[at..][..outline.size] == contents[i].moves
    rising.merge(outline, edit items[at..][..outline.size], edit scratch)
    spec decks = decks + [items[at..][..outline.size]]
    at += outline.size
  }

  DeckBatch { flat: FlatDecks { outlines, items }, decks: proof_only(decks) }
}

pub fn DeckBatch.restore(edit self, edit restorer: Restorer) {
  proved require restorer.is_between_decks()
  claim restorer.is_between_decks() and restorer.kind == old restorer.kind
  claim @decks.size == old @decks.size
  claim restorer.last == (old restorer).last_after(@decks)
  claim every i, cards in old @decks {
    @decks[i] == restored(cards, cards.size, (old restorer).last_after(@decks[..i]))
  }

  spec (given, items, start) = (@decks, @flat.items, restorer)
  spec var decks = List<List<u32>>()
  var at = 0
  for i, outline in @flat.outlines {
    invariant at == all_cards(given[..i]).size and at <= @flat.items.size and decks.size == i
    invariant @flat.items[..at] == all_cards(decks) and @flat.items[at..] == items[at..]

    // Each deck so far was restored from the one before, as that was once it had been restored.
    invariant restorer.last == start.last_after(decks)
    invariant every k in 0..i {
      is_whole(decks[k])
        and decks[k] == restored(given[k], given[k].size, start.last_after(decks[..k]))
    }

    proof earlier_cards_come_first(given, i + 1)
    restorer.restore(edit @flat.items[at..][..outline.size])
    spec decks = decks + [@flat.items[at..][..outline.size]]
    at += outline.size
  }

  @decks = proof_only(decks)
}

pub fn DeckBatch.write(self, edit page: Page) {
  claim page.text() == old page.text() + text_of(@decks)

  spec earlier = page.text()
  var at = 0
  for i, outline in @flat.outlines {
    invariant at == all_cards(@decks[..i]).size and page.text() == earlier + text_of(@decks[..i])

    proof earlier_cards_come_first(@decks, i + 1)
    page.add(@flat.items[at..][..outline.size], outline.size)
    page.end_line()
    at += outline.size
  }
}

pub fn DeckBatch.into_buffer(take self) -> List<u32> { @flat.items }

// Some of a long deck's moves.
pub type MovePart { pub readonly outline: Outline, pub readonly moves: List<u32> }
  claim @moves.size > 0 and all_below(@moves, @outline.sequence_count)

// Fills the buffer with the next moves of the deck that the unpacker is in.
pub inline fn MovePart.read(
  edit unpacker: Unpacker,
  outline: Outline,
  take buffer: List<u32>,
) -> MovePart fails Invalid {
  require 0 < buffer.size <= unpacker.progress.moves_left
  proved require unpacker.progress.sequence_count == outline.sequence_count
  claim unpacker.progress.sequence_count == outline.sequence_count
  claim unpacker.progress.moves_left == old unpacker.progress.moves_left - old buffer.size
  claim if old unpacker.is_on_course() { succeeds and unpacker.is_on_course() }
  claim if succeeds {
    unpacker.weaves == layout.extended(old unpacker.weaves, result.moves)
  }

  unpacker.read_moves(edit buffer)
  MovePart { outline, moves: buffer }
}

// Returns the buffer.
pub fn MovePart.add_to(take self, edit tally: Tally) -> List<u32> {
  claim tally.moves == old tally.moves + old @moves and tally.outline == old tally.outline

  if @outline != tally.outline or @moves.size > tally.outline.size - tally.size {
    panic("a deck's parts come in order")
  }

  var buffer = take @moves
  tally.add(edit buffer)
  buffer
}

// Some of a long deck's cards.
pub type CardPart { outline: Outline, pub readonly cards: List<u32>, pub readonly is_last: Bool }
  claim @cards.size > 0 and every card in @cards { 1 <= card <= @outline.size }

// Whether the restorer has had all that the merger has dealt.
pub spec fn is_in_step(restorer: Restorer, merger: Merger) -> Bool {
  size = merger.outline.size
  if merger.dealt.size == size {
    restorer.is_between_decks()
  } else {
    restorer.has_had(merger.dealt, size)
  }
}

pub fn CardPart.next(edit merger: Merger, edit restorer: Restorer) -> CardPart? {
  proved require is_in_step(restorer, merger)

  spec size = (old merger).outline.size
  spec before = (old restorer).last
  claim is_in_step(restorer, merger) and restorer.kind == old restorer.kind
  claim merger.moves == old merger.moves and (result is none) == old merger.is_done()
  claim if result is some(part) {
    so_far = restored(merger.dealt, size, before)
    so_far == restored(old merger.dealt, size, before) + part.cards
      and part.is_last == merger.is_done()
      and restorer.last == if part.is_last { carried([so_far], restorer.kind) } else { before }
  } else {
    merger.dealt == old merger.dealt
      and restorer.last == before
      and merges_to(merger.moves, merger.dealt)
      and is_whole(merger.dealt)
  }

  spec given = merger.dealt
  var cards = try merger.next()
  proof if merger.is_done() {
    sequences.merging_gives_a_whole_deck(merger.moves, merger.dealt)
  }

  restorer.restore_part(edit cards, merger.outline.size, proof_only(given))
  CardPart { outline: merger.outline, cards, is_last: merger.is_done() }
}

pub fn CardPart.write(self, edit page: Page) {
  claim page.text()
    == old page.text() + if @is_last { ended(spelled(@cards)) } else { spelled(@cards) }

  page.add(@cards, @outline.size)
  if @is_last { page.end_line() }
}

spec fn all_cards(decks: [List<u32>]) -> List<u32> {
  last = decks.last() else return []
  all_cards(decks[..decks.size - 1]) + last
}

proof fn earlier_cards_come_first(decks: [List<u32>], count: Int) {
  require 0 <= count <= decks.size
  decreases decks.size
  claim all_cards(decks[..count]).is_prefix_of(all_cards(decks))

  if count < decks.size { earlier_cards_come_first(decks[..decks.size - 1], count) }
}
