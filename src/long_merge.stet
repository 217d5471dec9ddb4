// Merges a deck whose moves arrive in pieces, as `rising.merge` does a whole one.
//
// No card is known until every sequence has been counted, so the labels are kept until then.

must only panic explicitly

import ./deck { is_whole }
import ./narrow_list { NarrowList, joined, popped }
import ./rising { Outline, are_counts, are_last_dealt, lookahead }
import ./sequences { all_below, card_at, label_at, labels_from, merges_to }

// `counts` has the number of labels so far for each sequence.
pub type Tally {
  pub readonly outline: Outline,
  pub readonly size: Size = 0,
  counts: List<u32>,
  pieces: List<NarrowList> = [],
  last_label: u32 = 0,
  pub readonly moves: ProofOnly<List<u32>> = proof_only([]),
}
  claim @size == @moves.size <= @outline.size and @counts.size == @outline.sequence_count
  claim joined(@pieces) == labels_from(@moves) and every piece in @pieces { piece.size > 0 }
  claim are_counts(@counts, labels_from(@moves)) and all_below(labels_from(@moves), @counts.size)
  claim all_below(@moves, @counts.size)
  claim @last_label == label_at(@moves, @size - 1) and @last_label < @counts.size

pub fn Tally.new(outline: Outline) -> Tally {
  claim result.outline == outline and result.moves.is_empty()

  Tally { outline, counts: List.filled(outline.sequence_count, 0) }
}

// Uses `moves` as scratch space.
pub fn Tally.add(edit self, edit moves: [u32]) {
  require 0 < moves.size <= @outline.size - @size
  proved require all_below(moves, @outline.sequence_count)
  claim @moves == old @moves + old moves and @outline == old @outline

  spec all_moves = @moves + moves
  spec labels = labels_from(all_moves)
  prove all_below(labels, @counts.size) by {
    sequences.small_moves_give_small_labels(all_moves, @counts.size)
  }

  var label = @last_label
  for i, edit item in moves {
    invariant label == label_at(all_moves, @size + i - 1)
    invariant every k in 0..i { moves[k] == labels[@size + k] }

    label = rising.label_after(label, item)
    item = label
  }

  edit counts = @counts[..]
  for i, counted in moves {
    invariant are_counts(counts, labels[..@size + i])
      and all_below(labels[..@size + i], counts.size)

    if moves.get(i + lookahead) is some(later) { counts.prefetch(later) }
    counts[counted] += 1
  }

  @pieces.push(NarrowList.of(moves))
  @last_label = label
  @size += moves.size
  @moves = proof_only(all_moves)
}

// `pieces` has those that are left, with the next at the end.
pub type Merger {
  pub readonly outline: Outline,
  last_dealt: List<u32>,
  pieces: List<NarrowList>,
  pub readonly moves: ProofOnly<List<u32>>,
  pub readonly dealt: ProofOnly<List<u32>> = proof_only([]),
}
  claim @dealt.size <= @moves.size and @moves.size == @outline.size
  claim popped(@pieces) == labels_from(@moves)[@dealt.size..]
  claim every piece in @pieces { piece.size > 0 }
  claim are_last_dealt(@last_dealt, labels_from(@moves), @dealt.size)
  claim all_below(labels_from(@moves), @last_dealt.size)
  claim every at in 0..@dealt.size { @dealt[at] == card_at(labels_from(@moves), at) }

pub fn Tally.merge(take self) -> Merger {
  require @size == @outline.size
  claim result.outline == old @outline and result.moves == old @moves and result.dealt.is_empty()

  proof rising.counts_sum_to_cards_below(@counts, labels_from(@moves))
  proof narrow_list.reversed_pieces_pop_in_order(@pieces)
  Tally { outline, counts, pieces, moves, .. } = take self
  var last_dealt = counts, stack = pieces
  rising.sum_earlier(edit last_dealt)
  stack.reverse()
  Merger { outline, last_dealt, pieces: stack, moves }
}

pub fn Merger.is_done(self) -> Bool {
  claim result == (@dealt.size == @outline.size)

  @pieces.is_empty()
}

// Returns the next piece's cards and frees its labels, or returns none if there are no more.
pub fn Merger.next(edit self) -> List<u32>? {
  claim @moves == old @moves and @outline == old @outline
  claim if result is some(cards) {
    @dealt == old @dealt + cards
      and cards.size > 0
      and every card in cards { 1 <= card <= @outline.size }
  } else {
    @dealt == old @dealt and merges_to(@moves, @dealt) and is_whole(@dealt)
  }

  spec (labels, done) = (labels_from(@moves), @dealt.size)
  proof if @pieces.is_empty() { sequences.merging_gives_a_whole_deck(@moves, @dealt) }
  var items = (try @pieces.pop()).numbers()
  edit last_dealt = @last_dealt[..]
  for i in 0..items.size {
    invariant done + items.size <= labels.size and are_last_dealt(last_dealt, labels, done + i)
    invariant every k in 0..i {
      items[k] == card_at(labels, done + k) and 1 <= items[k] <= labels.size
    }

    invariant every k in i..items.size { items[k] == labels[done + k] }

    proof sequences.card_is_in_deck(labels, done + i)
    if items.get(i + lookahead) is some(later) { last_dealt.prefetch(later) }
    items[i] = rising.deal(edit last_dealt[items[i]])
  }

  @dealt = proof_only(@dealt + items)
  items
}
