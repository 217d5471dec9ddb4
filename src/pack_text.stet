// Packs a text of decks as it arrives.
//
// Encoding can't be shared, since each move waits for the one before. So one core at a time does
// only that, while the others read the text and split its decks. A chained deck waits for the one
// before too, so the encoding core also renumbers it and splits the result.

import cores
import ./deck_text { BadLine, LinePart, Lines }
import ./long_split { Gatherer }
import ./pack_job { Job }
import ./packing { Packer }
import ./text_input { Input }

// A line of more bytes than this is shared among the cores, and its text is never all in memory.
pub const default_long_line = 1 << 20

pub type NoDecks {}

// Adds the text's decks to any that the job already has.
//
// `next` returns more of the text, or none at its end. It's never asked again after that.
pub inline fn pack<S: Owned, E: Copy>(
  take source: S,
  next: concurrent fn(edit S) -> List<u8>? fails E | BadLine,
  take job: Job,
  long_line: Size = default_long_line,
) -> Packer fails E | BadLine | NoDecks {
  var input = Input.new(source, long_line)
  (kind, old_count) = (job.packer.kind, job.packer.deck_count)
  input.drop_byte_order_mark(next)
  loop {
    (job, input) = cores.fold_stream(
      input,
      (edit rest) => rest.next_lines(next),
      :in_order,
      job,
      (take text) => Lines.read(text, kind),
      (edit so_far, take lines) => {
        so_far.checker.accept(lines)
        so_far.add_lines(lines)
      },
    )

    if not input.is_in_long_line { break }
    var line = Gatherer.new()
    checker = job.checker
    (line, input) = cores.fold_stream(
      input,
      (edit rest) => rest.next_line_part(next),
      :in_order,
      line,
      (take text) => LinePart.read(text),
      (edit so_far, take part) => checker.accept_part(part, edit so_far),
    )

    if job.checker.accept_long(line) is some(splitter) { job.add_long(splitter) }
  }

  check_has_decks(job.packer, old_count)
  job.packer
}

// The format can hold no decks, but such a text is what a failed command leaves in a pipe.
pub fn check_has_decks(packer: Packer, old_count: Size) fails NoDecks {
  if packer.deck_count <= old_count { fail NoDecks {} }
}
