// Splits a deck that arrives in pieces, as `rising.split` does a whole one.
//
// A card starts a sequence if it turns up before the card below it, so its label comes from
// counting such cards. Both passes jump about, so they work on bits, which fit in the cache.

must only panic explicitly

part proofs/long_split

import ./deck { Card, is_whole }
import ./narrow_list { NarrowList, is_highest, joined, popped }
import ./rising { Outline, lookahead }
import ./sequences { all_below, label_of, labels_of, moves_of, place }
import ./word_bits { ones, ones_are_counted }

// Among 64 consecutive cards, those that have turned up, and those that start a sequence.
data Marks { seen: u64 = 0, starts: u64 = 0 }

// The cards so far. The first `marked` pieces are in `marks`.
pub type Gatherer {
  pieces: List<NarrowList> = [],
  pub readonly size: Size = 0,
  highest: u32 = 0,
  marks: List<Marks> = [],
  marked: Size = 0,
}
  claim @size == joined(@pieces).size and is_highest(@highest, joined(@pieces))
  claim every card in joined(@pieces) { card >= 1 }
  claim @marked <= @pieces.size and are_marks(@marks, joined(@pieces[..@marked]))
  claim @marks.size <= @highest / 64 + 1
  claim @highest / 64 > @size or @marked == @pieces.size

pub spec fn Gatherer.gathered(self) -> List<u32> { joined(@pieces) }

pub fn Gatherer.new() -> Gatherer {
  claim result.gathered().is_empty()

  Gatherer {}
}

// The same cards in two forms, one to mark now and one to keep.
pub type Piece { pub readonly cards: List<u32>, kept: NarrowList }
  claim @kept.contents == @cards and every card in @cards { card >= 1 }

pub fn Piece.of(take cards: List<u32>) -> Piece {
  proved require every card in cards { card >= 1 }
  claim result.cards == old cards

  kept = NarrowList.of(cards)
  Piece { cards, kept }
}

pub fn Gatherer.add(edit self, take piece: Piece) {
  claim @gathered() == old @gathered() + old piece.cards

  spec (cards, pieces) = (joined(@pieces), @pieces)
  @size = Size.of(@size + piece.cards.size) else panic("2^56 cards would take years to read")
  @highest = max(@highest, piece.kept.highest)

  // The marks wait for enough cards, so that a stray huge number can't make them grow.
  if @highest / 64 <= @size {
    spec before = @marks
    @marks.grow_to(@highest / 64 + 1, Marks {})
    proof marks_can_grow(before, @marks, joined(pieces[..@marked]))
    for next in @marked..@pieces.size {
      invariant @marks.size == @highest / 64 + 1 and are_marks(@marks, joined(pieces[..next]))

      proof narrow_list.a_piece_is_in_the_whole(pieces, next)
      mark(@pieces[next].numbers(), edit @marks, proof_only(joined(pieces[..next])))
    }

    mark(piece.cards, edit @marks, proof_only(cards))
    @marked = @pieces.size + 1
  }

  @pieces.push(take piece.kept)
}

fn mark(cards: [u32], edit marks: [Marks], earlier: ProofOnly<List<u32>>) {
  proved require are_marks(marks, earlier) and every card in cards { 1 <= card < 64 * marks.size }
  claim are_marks(marks, earlier + cards)

  for i, card in cards {
    // The marks are those of all the cards so far, whichever piece they came in.
    invariant are_marks(marks, earlier + cards[..i])

    spec before = marks
    if cards.get(i + lookahead) is some(later) { marks.prefetch(later / 64) }
    below = card - 1
    is_start = ~(marks[below / 64].seen >> (below % 64)) & 1
    marks[card / 64].starts |= is_start << (card % 64)
    marks[card / 64].seen |= u64(1) << (card % 64)
    proof card_is_marked(before, marks, earlier + cards[..i], card)
  }
}

pub fn Gatherer.is_whole(self) -> Bool {
  claim result == is_whole(@gathered())

  proof if @marked == @pieces.size { seen_cards_are_counted(@marks, @gathered(), @marks.size) }
  proof whole_if_all_are_seen(@gathered(), @highest, 64 * @marks.size)
  @size > 0 and @highest == @size and @marks.sum(word => word.seen.count_ones()) == @size
}

pub fn Gatherer.cards(self) -> List<Card> {
  claim result == @gathered()

  var cards = List<Card>()
  for piece in @pieces { cards.append(piece.numbers().map(card => Card(card))) }

  cards
}

// The cards that start a sequence, among 64 consecutive ones, and how many lower cards do.
data Starts { bits: u64, before: u32 }

// `pieces` has those that are left, with the next at the end. `given` is the moves so far.
pub type Splitter {
  pub readonly outline: Outline,
  pieces: List<NarrowList>,
  starts: List<Starts>,
  previous: u32 = 0,
  pub readonly cards: ProofOnly<List<u32>>,
  pub readonly given: ProofOnly<List<u32>> = proof_only([]),
}
  claim is_whole(@cards) and @outline.describes(@cards) and are_starts(@starts, @cards)
  claim @given.size <= @cards.size and @given == moves_of(@cards)[..@given.size]
  claim popped(@pieces) == @cards[@given.size..] and every piece in @pieces { piece.size > 0 }
  claim @previous == if @given.is_empty() { 0 } else { labels_of(@cards)[@given.size - 1] }

pub fn Gatherer.split(take self) -> Splitter {
  proved require is_whole(@gathered())
  claim result.cards == old @gathered() and result.given.is_empty()

  spec cards = @gathered()
  var starts = List<Starts>(), sequence_count = 0
  starts.reserve_exact(@marks.size)
  for index, word in @marks {
    invariant starts.size == index and sequence_count == starts_below(cards, 64 * index)

    proof starts_are_counted(@marks, cards, index, 64)
    starts.push(Starts { bits: word.starts, before: u32(sequence_count) })
    sequence_count += word.starts.count_ones()
  }

  proof starts_give_labels(@marks, starts, cards)
  proof starts_below_is_a_label(cards, 64 * @marks.size)
  outline = Outline { size: @size, sequence_count }
  var pieces = take @pieces
  proof narrow_list.empty_pieces_add_nothing(pieces)
  pieces.retain(piece => piece.size > 0)
  proof narrow_list.reversed_pieces_pop_in_order(pieces)
  pieces.reverse()
  Splitter { outline, pieces, starts, cards: proof_only(cards) }
}

// Returns the cards that haven't been split, freeing each piece as it goes.
pub fn Splitter.into_cards(take self) -> List<u32> {
  claim result == (old @cards)[old @given.size..]

  spec all = popped(@pieces)
  var pieces = take @pieces, cards = List<u32>()
  cards.reserve_exact(@outline.size)
  while pieces.pop() is some(piece) {
    invariant cards + popped(pieces) == all

    cards.extend(piece.numbers())
  }

  cards
}

// Some of a deck's moves. They carry their limit, since a proof can't follow them to another core.
pub type Moves { pub readonly items: List<u32> = [], pub readonly sequence_count: Int = 1 }
  claim all_below(@items, @sequence_count)

pub fn Moves.new() -> Moves { Moves {} }

// Gives the next piece's moves and frees its cards, or returns false if there are no more.
pub fn Splitter.next(edit self, edit next: Moves) -> Bool {
  claim @cards == old @cards and @outline == old @outline
  claim if result {
    @given == old @given + next.items and next.sequence_count == @outline.sequence_count
  } else {
    @given == old @given and @given == moves_of(@cards)
  }

  spec done = @given.size
  piece = @pieces.pop() else return false
  var labels = piece.numbers()
  label(edit labels, @starts, @cards)
  prove labels == labels_of(@cards)[done..][..labels.size]

  next.sequence_count = @outline.sequence_count
  edit moves = next.items
  moves.grow_to(labels.size, 0)
  moves.truncate(labels.size)
  moves[0] = rising.move_between(@previous, labels[0])
  later_moves(labels, edit moves)
  proof sequences.labels_are_below_the_count(@cards)
  @previous = labels[labels.size - 1]
  @given = proof_only(@given + moves)
  true
}

// Replaces each card with its label.
fn label(edit items: [u32], starts: [Starts], cards: ProofOnly<List<u32>>) {
  proved require are_starts(starts, cards) and every item in items { 1 <= item <= cards.size }
  claim every i in 0..items.size { items[i] == label_of(cards, (old items)[i]) }

  for i in 0..items.size {
    if items.get(i + lookahead) is some(later) { starts.prefetch(later / 64) }
    word = starts[items[i] / 64]
    up_to_card = word.bits <<% (63 - items[i] % 64)
    items[i] = u32(Int(word.before) + up_to_card.count_ones() - 1)
  }
}

simd fn later_moves(labels: [u32], edit moves: [u32]) {
  require moves.size == labels.size
  claim every i in 0..moves.size {
    moves[i] == if i == 0 { (old moves)[0] } else { sequences.move_at(labels, i) }
  }

  for i in 1..labels.size { moves[i] = rising.move_between(labels[i - 1], labels[i]) }
}
