// Packs a text of decks as it arrives.
//
// Encoding can't be shared, since each move waits for the one before. So one core at a time does
// only that, while the others read the text and split its decks. A chained deck waits for the one
// before too, so the encoding core also renumbers it and splits the result.

import cores
import ./card_text
import ./chain { Kind, Renumberer }
import ./deck { is_whole }
import ./deck_text { BadLine, Checker, LinePart, Lines, SizeRule }
import ./long_split { Gatherer, Moves, Splitter }
import ./packing { Packer }
import ./renumbering { carried, measured }
import ./rising { are_weaves_of }

// A line of more bytes than this is shared among the cores, and its text is never all in memory.
pub const default_long_line = 1 << 20

const byte_order_mark = "\u{feff}"

pub type NoDecks {}

// Adds the text's decks to any that the job already has.
//
// `next` returns more of the text, or none at its end. It's never asked again after that.
pub inline fn pack<S: Owned, E: Copy>(
  take source: S,
  next: concurrent fn(edit S) -> List<u8>? fails E | BadLine,
  take job: Job,
  long_line: Size = default_long_line,
) -> Packer fails E | BadLine | NoDecks {
  var input = Input { source, long_line }
  (kind, old_count) = (job.packer.kind, job.packer.deck_count)
  input.drop_byte_order_mark(next)
  loop {
    (job, input) = cores.fold_stream(
      input,
      (edit rest) => rest.next_lines(next),
      :in_order,
      job,
      (take text) => Lines.read(text, kind),
      (edit so_far, take lines) => {
        so_far.checker.accept(lines)
        so_far.add_lines(lines)
      },
    )

    if not input.is_in_long_line { break }
    var line = Gatherer.new()
    checker = job.checker
    (line, input) = cores.fold_stream(
      input,
      (edit rest) => rest.next_line_part(next),
      :in_order,
      line,
      (take text) => LinePart.read(text),
      (edit so_far, take part) => checker.accept_part(part, edit so_far),
    )

    if job.checker.accept_long(line) is some(splitter) { job.add_long(splitter) }
  }

  check_has_decks(job.packer, old_count)
  job.packer
}

// The format can hold no decks, but such a text is what a failed command leaves in a pipe.
pub fn check_has_decks(packer: Packer, old_count: Size) fails NoDecks {
  if packer.deck_count <= old_count { fail NoDecks {} }
}

pub data Job { checker: Checker, renumberer: Renumberer, packer: Packer }

// Whether it has packed just these decks, as a chain.
pub spec fn Job.has_chained(self, decks: [List<u32>]) -> Bool {
  are_weaves_of(@packer.weaves, measured(decks, :chained))
    and @renumberer.last == carried(decks, :chained)
}

// The same, for a job of either kind.
pub spec fn Job.has_packed(self, decks: [List<u32>]) -> Bool {
  match @packer.kind {
    :plain => are_weaves_of(@packer.weaves, measured(decks, :plain))
    :chained => @has_chained(decks)
  }
}

pub fn Job.new(rule: SizeRule, kind: Kind) -> Job {
  Job { checker: Checker.new(rule), renumberer: Renumberer.new(), packer: Packer.new(kind) }
}

// `earlier` can be any list, since only the claims see it.
pub fn Job.add_lines(edit self, lines: Lines, earlier: ProofOnly<List<List<u32>>> = no_decks()) {
  require @packer.progress.moves_left == 0
  proved require lines.mistake is none
  claim @packer.kind == old @packer.kind and @packer.progress.moves_left == 0
  claim if @packer.kind is :plain { @packer.weaves == old @packer.weaves + lines.contents }
  claim if @packer.kind is :chained and old @has_chained(earlier) {
    @has_chained(earlier + lines.chained_decks)
  }

  match @packer.kind {
    :plain => @packer.add_flat(lines.flat, lines.contents)
    :chained => {
      spec was_chained = @has_chained(earlier)
      var scratch = List<u32>()
      for i, cards in lines.chained_decks {
        invariant if was_chained { @has_chained(earlier + lines.chained_decks[..i]) }

        @add_chained(cards, edit scratch, proof_only(earlier + lines.chained_decks[..i]))
      }
    }
  }
}

fn Job.add_long(edit self, take splitter: Splitter) {
  proved require splitter.given.is_empty()

  match @packer.kind {
    :plain => pack_long(splitter, edit @packer)
    :chained => {
      var scratch = List<u32>()
      @add_chained(splitter.into_cards(), edit scratch)
    }
  }
}

pub fn Job.add_chained(
  edit self,
  take cards: List<u32>,
  edit scratch: List<u32>,
  earlier: ProofOnly<List<List<u32>>> = no_decks(),
) {
  proved require is_whole(cards)
  claim @packer.kind == old @packer.kind and @packer.progress.moves_left == 0
  claim if old @has_chained(earlier) { @has_chained(earlier + [old cards]) }

  @renumberer.renumber(edit cards, edit scratch)
  @packer.add_cards(edit cards, edit scratch)
}

pub fn no_decks() -> ProofOnly<List<List<u32>>> { proof_only([]) }

fn pack_long(take splitter: Splitter, edit packer: Packer) {
  packer.start(splitter.outline)
  var buffers = List.filled(8, Moves.new())
  _ = buffers.pipeline(
    Int.max_value(),
    (_, edit moves) => splitter.next(edit moves),
    (_, edit moves) => {
      if moves.sequence_count != packer.progress.sequence_count {
        panic("they're this deck's moves")
      }

      packer.add_moves(moves.items)
    },
  )
}

// `pending` has been read, and not yet handed out. The rest of what was `received` has been.
type Input<S> {
  source: S,
  long_line: Size,
  pending: List<u8> = [],
  has_ended: Bool = false,
  is_in_long_line: Bool = false,
  received: ProofOnly<List<u8>> = proof_only([]),
  handed_out: ProofOnly<List<u8>> = proof_only([]),
}
  claim @received == @handed_out + @pending

// Whether all of the text has been handed out.
spec fn Input.is_drained<S>(self) -> Bool { @has_ended and @pending.is_empty() }

fn Input.drop_byte_order_mark<S, E>(edit self, next: fn(edit S) -> List<u8>? fails E) fails E {
  while @pending.size < byte_order_mark.size and @read_more(next) {}
  if @pending.starts_with(byte_order_mark) { _ = @take_front(byte_order_mark.size) }
}

// Returns some whole lines, or none at a long line or the end of the text.
fn Input.next_lines<S, E>(edit self, next: fn(edit S) -> List<u8>? fails E) -> List<u8>? fails E {
  claim if succeeds {
    if result is some(lines) {
      @handed_out == old @handed_out + lines and (lines.last() == '\n' or @is_drained())
    } else {
      @handed_out == old @handed_out and (@is_in_long_line or @is_drained())
    }
  }

  var searched = 0
  loop {
    if @pending[searched..].find_last('\n') is some(at) { return @take_front(searched + at + 1) }
    searched = @pending.size
    @is_in_long_line = searched > @long_line
    if @is_in_long_line { return none }
    if not @read_more(next) {
      return if searched > 0 { @take_front(searched) } else { none }
    }
  }
}

// A long line's parts are all kept until it ends, so tiny ones would take more memory than their
// cards do.
fn Input.min_part_size<S>(self) -> Size { @long_line / 32 }

// Returns some whole words of the long line, or none after its end.
fn Input.next_line_part<S, E>(edit self, next: fn(edit S) -> List<u8>? fails E) -> List<u8>?
    fails E {
  claim if succeeds {
    if result is some(part) {
      @handed_out == old @handed_out + part
        and ((part.last() is some(last) and last.is_space()) or @is_drained())
        and (@is_in_long_line or part.last() == '\n' or @is_drained())
        and every at in 0..part.size {
          part[at] != '\n' or (at == part.size - 1 and not @is_in_long_line)
        }
    } else {
      @handed_out == old @handed_out and not old @is_in_long_line
    }
  }

  // However the text arrives, only a line's last part can be small.
  claim if succeeds and result is some(part) {
    part.size >= @min_part_size() or not @is_in_long_line
  }

  var searched = 0
  while @is_in_long_line {
    invariant 0 <= searched <= @pending.size and every at in 0..searched { @pending[at] != '\n' }

    fresh = @pending[searched..]
    if fresh.find('\n') is some(at) {
      @is_in_long_line = false
      return @take_front(searched + at + 1)
    }

    if fresh.find_last_where(byte => byte.is_space()) is some(at) {
      size = searched + at + 1
      if size >= @min_part_size() { return @take_front(size) }
    }

    searched = @pending.size
    @is_in_long_line = @read_more(next)
    if not @is_in_long_line { return @take_front(searched) }
  }

  none
}

fn Input.read_more<S, E>(edit self, next: fn(edit S) -> List<u8>? fails E) -> Bool fails E {
  if not @has_ended and next(edit @source) is some(bytes) {
    @pending.reserve(bytes.size + card_text.padding)
    @pending.extend(bytes)
    @received = proof_only(@received + bytes)
  } else {
    @has_ended = true
  }

  not @has_ended
}

fn Input.take_front<S>(edit self, size: Size) -> List<u8> {
  @handed_out = proof_only(@handed_out + @pending[..min(size, @pending.size)])
  rest = @pending.split_off(size)
  replace(edit @pending, rest)
}
