// A packed file in the making: the rule on its decks' sizes, where its chain has got to, and the
// decks that have been coded so far.

import ./chain { Kind, Renumberer }
import ./deck { is_whole }
import ./deck_text { Checker, Lines, SizeRule }
import ./long_split { Moves, Splitter }
import ./packing { Packer }
import ./renumbering { carried, measured }
import ./rising { are_weaves_of }

pub type Job { pub checker: Checker, renumberer: Renumberer, pub packer: Packer }

// Whether it has packed just these decks, and is ready to go on from them.
pub spec fn Job.has_packed(self, decks: [List<u32>]) -> Bool {
  are_weaves_of(@packer.weaves, measured(decks, @packer.kind))
    and @renumberer.kind == @packer.kind
    and @renumberer.last == carried(decks, @packer.kind)
}

pub fn Job.new(rule: SizeRule, kind: Kind) -> Job {
  Job { checker: Checker.new(rule), renumberer: Renumberer.new(kind), packer: Packer.new(kind) }
}

// Adds a deck to a job of either kind. `earlier` can be any list, since only the claims see it.
pub fn Job.add_deck(
  edit self,
  take cards: List<u32>,
  edit scratch: List<u32>,
  earlier: ProofOnly<List<List<u32>>> = no_decks(),
) {
  proved require is_whole(cards)
  claim @packer.kind == old @packer.kind and @packer.progress.moves_left == 0
  claim if old @has_packed(earlier) { @has_packed(earlier + [old cards]) }

  @renumberer.renumber(edit cards, edit scratch)
  @packer.add_cards(edit cards, edit scratch)
}

// Whether a deck's moves depend on that deck alone. Then they can come ready from the other cores,
// which takes less time and memory than `add_deck` does, and packs the same bytes.
fn Job.takes_ready_moves(self) -> Bool { @packer.kind is :plain }

pub fn Job.add_lines(edit self, lines: Lines, earlier: ProofOnly<List<List<u32>>> = no_decks()) {
  require @packer.progress.moves_left == 0
  proved require lines.mistake is none
  claim @packer.kind == old @packer.kind and @packer.progress.moves_left == 0
  claim if @packer.kind is :plain { @packer.weaves == old @packer.weaves + lines.contents }
  claim if @packer.kind is :chained and old @has_packed(earlier) {
    @has_packed(earlier + lines.chained_decks)
  }

  if @takes_ready_moves() { return @packer.add_flat(lines.flat, lines.contents) }

  spec had_packed = @has_packed(earlier)
  var scratch = List<u32>()
  for i, cards in lines.chained_decks {
    // The chain has gone on through the decks so far.
    invariant if had_packed { @has_packed(earlier + lines.chained_decks[..i]) }

    @add_deck(cards, edit scratch, proof_only(earlier + lines.chained_decks[..i]))
  }
}

pub fn Job.add_long(edit self, take splitter: Splitter) {
  proved require splitter.given.is_empty()

  if @takes_ready_moves() { return pack_long(splitter, edit @packer) }

  var scratch = List<u32>()
  @add_deck(splitter.into_cards(), edit scratch)
}

pub fn no_decks() -> ProofOnly<List<List<u32>>> { proof_only([]) }

// One core splits a long deck's pieces into half of these buffers, while another encodes the other
// half. They wait for each other at every swap, so with four pieces in each half they swap less
// often, and uneven pieces even out. The exact number doesn't affect the file.
const move_buffer_count = 8

fn pack_long(take splitter: Splitter, edit packer: Packer) {
  packer.start(splitter.outline)
  var buffers = List.filled(move_buffer_count, Moves.new())
  _ = buffers.pipeline(
    Int.max_value(),
    (_, edit moves) => splitter.next(edit moves),
    (_, edit moves) => {
      if moves.sequence_count != packer.progress.sequence_count {
        panic("they're this deck's moves")
      }

      packer.add_moves(moves.items)
    },
  )
}
