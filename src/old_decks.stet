// Takes up a packed file where it left off, so that more decks can follow.
//
// The old decks are unpacked and packed again, one at a time. They'd have to be decoded anyway, to
// check their sizes and to find where a chain has got to.

must only panic explicitly

import ./chain { Kind, Restorer }
import ./deck_text { SizeRule }
import ./envelope
import ./pack_text { Job }
import ./packing { Unpacker }
import ./rising

pub type NotChained {}

// Returns a job that has packed the file's decks. It's of the file's kind, and `asked` only says
// whether that has to be chained.
pub fn resume(file: [u8], rule: SizeRule, asked: Kind) -> Job {
  var unpacker = Unpacker.new(file)
  kind = envelope.kind_of(file)
  if asked is :chained and kind is :plain { fail NotChained {} }

  var job = Job.new(rule, kind), restorer = Restorer.new(kind), scratch = List<u32>()
  while unpacker.start() is some(outline) {
    job.checker.accept_old(outline.size, job.packer.deck_count + 1)

    var items = List.filled(outline.size, u32(0))
    unpacker.read_moves(edit items)
    rising.merge(outline, edit items, edit scratch)
    restorer.restore(edit items)
    match kind {
      :plain => job.packer.add_cards(edit items, edit scratch)
      :chained => job.add_chained(items, edit scratch)
    }
  }

  job
}
