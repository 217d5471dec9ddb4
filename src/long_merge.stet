// Merges a deck whose moves arrive in pieces, as `rising.merge` does a whole one.
//
// No card is known until every sequence has been counted, so the labels are kept until then.

import ./narrow_list { NarrowList }
import ./rising { Outline, lookahead }

// `counts` has the number of labels so far for each sequence.
pub type Tally { counts: List<u32>, pieces: List<NarrowList> = [], last_label: u32? = none }

pub fn Tally.new(outline: Outline) -> Tally {
  Tally { counts: List.filled(outline.sequence_count, 0) }
}

// Uses `moves` as scratch space.
pub fn Tally.add(edit self, edit moves: [u32]) {
  require moves.size > 0

  var label = if @last_label is some(last) { rising.label_after(last, moves[0]) } else { moves[0] }
  moves[0] = label
  for edit item in moves[1..] {
    label = rising.label_after(label, item)
    item = label
  }

  edit counts = @counts[..]
  for i, counted in moves {
    if moves.get(i + lookahead) is some(later) { counts.prefetch(later) }
    counts[counted] += 1
  }

  @pieces.push(NarrowList.of(moves))
  @last_label = label
}

// `pieces` has those that are left, with the next at the end.
pub type Merger { last_dealt: List<u32>, pieces: List<NarrowList> }

// All of the deck's moves have to have been added.
pub fn Tally.merge(take self) -> Merger {
  rising.sum_earlier(edit @counts)
  @pieces.reverse()
  Merger { last_dealt: @counts, pieces: @pieces }
}

pub fn Merger.is_done(self) -> Bool { @pieces.is_empty() }

// Returns the next piece's cards and frees its labels, or returns none if there are no more.
pub fn Merger.next(edit self) -> List<u32>? {
  var items = (try @pieces.pop()).numbers()
  edit last_dealt = @last_dealt[..]
  for i in 0..items.size {
    if items.get(i + lookahead) is some(later) { last_dealt.prefetch(later) }
    items[i] = rising.deal(edit last_dealt[items[i]])
  }

  items
}
