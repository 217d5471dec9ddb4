// Splits a deck that arrives in pieces, as `rising.split` does a whole one.
//
// A card starts a sequence if it turns up before the card below it, so its label comes from
// counting such cards. Both passes jump about, so they work on bits, which fit in the cache.

import ./deck { Card }
import ./narrow_list { NarrowList }
import ./rising { Outline }

// Among 64 consecutive cards, those that have turned up, and those that start a sequence.
data Marks { seen: u64 = 0, starts: u64 = 0 }

// The cards so far, none of which is 0. The first `marked` pieces are in `marks`.
pub type Gatherer {
  pieces: List<NarrowList> = [],
  pub readonly size: Size = 0,
  highest: u32 = 0,
  marks: List<Marks> = [],
  marked: Size = 0,
}

pub fn Gatherer.new() -> Gatherer { Gatherer {} }

pub fn Gatherer.add(edit self, take piece: NarrowList) {
  @size += piece.size
  @highest = max(@highest, piece.highest)
  @pieces.push(piece)

  // The marks wait for enough cards, so that a stray huge number can't make them grow.
  if @highest / 64 > @size { return }
  @marks.grow_to(@highest / 64 + 1, Marks {})
  for waiting in @pieces[@marked..] { mark(waiting, edit @marks) }
  @marked = @pieces.size
}

fn mark(piece: NarrowList, edit marks: [Marks]) {
  piece.for_each((_, card) => {
    below = card - 1
    is_start = ~(marks[below / 64].seen >> (below % 64)) & 1
    marks[card / 64].starts |= is_start << (card % 64)
    marks[card / 64].seen |= u64(1) << (card % 64)
  })
}

pub fn Gatherer.is_whole(self) -> Bool {
  @size > 0 and @highest == @size and @marks.sum(word => word.seen.count_ones()) == @size
}

pub fn Gatherer.cards(self) -> List<Card> {
  var cards = List<Card>()
  for piece in @pieces { piece.for_each((_, card) => cards.push(Card(card))) }
  cards
}

// The cards that start a sequence, among 64 consecutive ones, and how many lower cards do.
data Starts { bits: u64, before: u32 }

// `pieces` has those that are left, with the next at the end.
pub type Splitter {
  pub readonly outline: Outline,
  pieces: List<NarrowList>,
  starts: List<Starts>,
  previous: u32? = none,
}

// The deck has to be whole.
pub fn Gatherer.split(take self) -> Splitter {
  var sequence_count = 0
  starts = @marks.map(word => {
    before = u32(sequence_count)
    sequence_count += word.starts.count_ones()
    Starts { bits: word.starts, before }
  })

  outline = Outline { size: @size, sequence_count }
  var pieces = take @pieces
  pieces.retain(piece => piece.size > 0)
  pieces.reverse()
  Splitter { outline, pieces, starts }
}

// Gives the next piece's moves and frees its cards, or returns false if there are no more.
pub fn Splitter.next(edit self, edit moves: List<u32>) -> Bool {
  piece = @pieces.pop() else return false
  moves.grow_to(piece.size, 0)
  moves.truncate(piece.size)
  label(piece, @starts, edit moves)

  var previous = moves[0]
  if @previous is some(earlier) { moves[0] = rising.move_between(earlier, previous) }
  for edit item in moves[1..] {
    next = item
    item = rising.move_between(previous, next)
    previous = next
  }

  @previous = previous
  true
}

fn label(piece: NarrowList, starts: [Starts], edit labels: [u32]) {
  piece.for_each((i, card) => {
    word = starts[card / 64]
    up_to_card = word.bits <<% (63 - card % 64)
    labels[i] = u32(Int(word.before) + up_to_card.count_ones() - 1)
  })
}
