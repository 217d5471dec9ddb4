// Takes up a packed file where it left off, so that more decks can follow.
//
// The old decks are unpacked and packed again, one at a time. They'd have to be decoded anyway, to
// check their sizes and to find where a chain has got to.

must only panic explicitly

import ./chain { Kind, Restorer }
import ./deck { is_whole }
import ./deck_text { SizeRule }
import ./envelope
import ./layout { is_packed }
import ./pack_job { Job, no_decks }
import ./packing { Unpacker, no_weaves }
import ./renumbering { carried, measured }
import ./rising { Weave, are_weaves_of }
import ./sequences

pub type NotChained {}

// Returns a job that has packed the file's decks. It's of the file's kind, and `asked` only says
// whether that has to be chained. `written` and `decks` are what the file is supposed to hold, and
// can be any lists, since only the claims see them.
pub fn resume(
  file: [u8],
  rule: SizeRule,
  asked: Kind,
  written: ProofOnly<List<Weave>> = no_weaves(),
  decks: ProofOnly<List<List<u32>>> = no_decks(),
) -> Job {
  spec first_size = decks.first()?.size
  spec is_honest = is_packed(file, written)
    and are_weaves_of(written, measured(decks, envelope.kind_of(file)))
    and every cards in decks { is_whole(cards) }

  claim if succeeds {
    envelope.is_sealed(file)
      and result.packer.kind == envelope.kind_of(file)
      and result.packer.progress.moves_left == 0
      and result.checker.rule == rule
  }

  claim if is_honest {
    succeeds
      == ((asked is :plain or envelope.kind_of(file) is :chained)
        and every cards in decks { rule.allows(cards.size, first_size else 0) })
  }

  claim if is_honest and succeeds {
    result.has_packed(decks) and result.checker.first_size == first_size
  }

  var unpacker = Unpacker.new(file, written)
  kind = envelope.kind_of(file)
  if asked is :chained and kind is :plain { fail NotChained {} }

  var job = Job.new(rule, kind), restorer = Restorer.new(kind), scratch = List<u32>()
  while unpacker.start() is some(outline) {
    invariant unpacker.written == written and unpacker.progress.moves_left == 0
    invariant job.packer.kind == kind and job.packer.progress.moves_left == 0
    invariant job.checker.rule == rule and job.packer.deck_count == unpacker.weaves.size
    invariant restorer.kind == kind and restorer.is_between_decks()

    // The job has had exactly the decks so far.
    invariant if is_honest {
      done = decks.first_items(unpacker.weaves.size)
      unpacker.is_on_course() and job.has_packed(done) and restorer.last == carried(done, kind)
    }

    invariant if is_honest {
      job.checker.first_size == if unpacker.weaves.is_empty() { none } else { first_size }
    }

    invariant if is_honest {
      every i in 0..unpacker.weaves.size {
        i < decks.size and rule.allows(decks[i].size, first_size else 0)
      }
    }

    spec index = job.packer.deck_count
    prove if is_honest { index < decks.size and outline.size == decks[index].size }
    prove if is_honest { first_size == (job.checker.first_size else outline.size) }
    job.checker.accept_old(outline.size, job.packer.deck_count + 1)

    var items = List.filled(outline.size, u32(0))
    unpacker.read_moves(edit items)
    prove if is_honest { items == written[index].moves }
    rising.merge(outline, edit items, edit scratch)
    proof if is_honest {
      renumbering.restoring_undoes_renumbering(decks[index], restorer.last)
      sequences.merging_undoes_splitting(measured(decks, kind)[index], items)
    }

    restorer.restore(edit items)
    prove if is_honest { items == decks[index] }
    job.add_deck(items, edit scratch, proof_only(decks.first_items(index)))
  }

  job
}
