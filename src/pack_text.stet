// Packs a text of decks as it arrives.
//
// Encoding can't be shared, since each move waits for the one before. So one core at a time does
// only that, while the others read the text and split its decks.

import cores
import ./deck_text { BadLine, Checker, Lines, SizeRule }
import ./packing { Packer }

const byte_order_mark = "\u{feff}"

// `next` returns more of the text, or none at its end. It's never asked again after that.
pub inline fn pack<S: Owned, E: Copy>(
  take source: S,
  next: concurrent fn(edit S) -> List<u8>? fails E | BadLine,
  rule: SizeRule,
) -> Packer fails E | BadLine {
  var input = Input { source }
  while input.pending.size < byte_order_mark.size and input.read_more(next) {}
  if input.pending.starts_with(byte_order_mark) {
    input.pending.remove_range(0, byte_order_mark.size)
  }

  (job, _) = cores.fold_stream(
    input,
    (edit rest) => rest.next_lines(next),
    :in_order,
    Job { checker: Checker.new(rule), packer: Packer.new() },
    (take text) => Lines.read(text),
    (edit job, take lines) => {
      job.checker.accept(lines)
      job.packer.add_weaves(lines.weaves)
    },
  )

  job.packer
}

type Job { checker: Checker, packer: Packer }

type Input<S> { source: S, pending: List<u8> = [], has_ended: Bool = false }

fn Input.read_more<S, E>(edit self, next: fn(edit S) -> List<u8>? fails E) -> Bool fails E {
  if not @has_ended and next(edit @source) is some(bytes) {
    @pending.extend(bytes)
  } else {
    @has_ended = true
  }

  not @has_ended
}

// Returns some whole lines, or none at the end of the text.
fn Input.next_lines<S, E>(edit self, next: fn(edit S) -> List<u8>? fails E) -> List<u8>? fails E {
  var searched = 0
  loop {
    if @pending[searched..].find_last('\n') is some(at) { return @take_front(searched + at + 1) }
    searched = @pending.size
    if not @read_more(next) {
      return if searched > 0 { @pending.take() } else { none }
    }
  }
}

fn Input.take_front<S>(edit self, size: Size) -> List<u8> {
  rest = @pending.split_off(size)
  replace(edit @pending, rest)
}
