// Splits a deck that arrives in pieces, as `rising.split` does a whole one.
//
// A card starts a sequence if it turns up before the card below it, so its label comes from
// counting such cards. Both passes jump about, so they work on bits, which fit in the cache.

import ./deck { Card }
import ./narrow_list { NarrowList }
import ./rising { Outline, lookahead }

// Among 64 consecutive cards, those that have turned up, and those that start a sequence.
data Marks { seen: u64 = 0, starts: u64 = 0 }

// The cards so far, none of which is 0. The first `marked` pieces are in `marks`.
pub type Gatherer {
  pieces: List<NarrowList> = [],
  pub readonly size: Size = 0,
  highest: u32 = 0,
  marks: List<Marks> = [],
  marked: Size = 0,
}

pub fn Gatherer.new() -> Gatherer { Gatherer {} }

// The same cards in two forms, one to mark now and one to keep.
pub type Piece { cards: List<u32>, kept: NarrowList }

pub fn Piece.of(take cards: List<u32>) -> Piece {
  kept = NarrowList.of(cards)
  Piece { cards, kept }
}

pub fn Gatherer.add(edit self, take piece: Piece) {
  @size += piece.cards.size
  @highest = max(@highest, piece.kept.highest)

  // The marks wait for enough cards, so that a stray huge number can't make them grow.
  if @highest / 64 <= @size {
    @marks.grow_to(@highest / 64 + 1, Marks {})
    for waiting in @pieces[@marked..] { mark(waiting.numbers(), edit @marks) }
    mark(piece.cards, edit @marks)
    @marked = @pieces.size + 1
  }

  @pieces.push(take piece.kept)
}

fn mark(cards: [u32], edit marks: [Marks]) {
  for i, card in cards {
    if cards.get(i + lookahead) is some(later) { marks.prefetch(later / 64) }
    below = card - 1
    is_start = ~(marks[below / 64].seen >> (below % 64)) & 1
    marks[card / 64].starts |= is_start << (card % 64)
    marks[card / 64].seen |= u64(1) << (card % 64)
  }
}

pub fn Gatherer.is_whole(self) -> Bool {
  @size > 0 and @highest == @size and @marks.sum(word => word.seen.count_ones()) == @size
}

pub fn Gatherer.cards(self) -> List<Card> {
  var cards = List<Card>()
  for piece in @pieces { cards.append(piece.numbers().map(card => Card(card))) }
  cards
}

// The cards that start a sequence, among 64 consecutive ones, and how many lower cards do.
data Starts { bits: u64, before: u32 }

// `pieces` has those that are left, with the next at the end.
pub type Splitter {
  pub readonly outline: Outline,
  pieces: List<NarrowList>,
  starts: List<Starts>,
  previous: u32? = none,
}

// The deck has to be whole.
pub fn Gatherer.split(take self) -> Splitter {
  var sequence_count = 0
  starts = @marks.map(word => {
    before = u32(sequence_count)
    sequence_count += word.starts.count_ones()
    Starts { bits: word.starts, before }
  })

  outline = Outline { size: @size, sequence_count }
  var pieces = take @pieces
  pieces.retain(piece => piece.size > 0)
  pieces.reverse()
  Splitter { outline, pieces, starts }
}

// Gives the next piece's moves and frees its cards, or returns false if there are no more.
pub fn Splitter.next(edit self, edit moves: List<u32>) -> Bool {
  piece = @pieces.pop() else return false
  var labels = piece.numbers()
  label(edit labels, @starts)

  moves.grow_to(labels.size, 0)
  moves.truncate(labels.size)
  moves[0] = if @previous is some(last) { rising.move_between(last, labels[0]) } else { labels[0] }
  later_moves(labels, edit moves)
  @previous = labels.last()
  true
}

// Replaces each card with its label.
fn label(edit items: [u32], starts: [Starts]) {
  for i in 0..items.size {
    if items.get(i + lookahead) is some(later) { starts.prefetch(later / 64) }
    word = starts[items[i] / 64]
    up_to_card = word.bits <<% (63 - items[i] % 64)
    items[i] = u32(Int(word.before) + up_to_card.count_ones() - 1)
  }
}

simd fn later_moves(labels: [u32], edit moves: [u32]) {
  require moves.size == labels.size

  for i in 1..labels.size { moves[i] = rising.move_between(labels[i - 1], labels[i]) }
}
