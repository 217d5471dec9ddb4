// Buffers a text as it arrives, and hands it out in whole lines, or a long line in whole words.

import ./card_text

pub const byte_order_mark = "\u{feff}"

// `pending` has been read, and not yet handed out. The rest of what was `received` has been.
pub type Input<S> {
  source: S,
  long_line: Size,
  pending: List<u8> = [],
  has_ended: Bool = false,
  pub readonly is_in_long_line: Bool = false,
  received: ProofOnly<List<u8>> = proof_only([]),
  handed_out: ProofOnly<List<u8>> = proof_only([]),
}
  claim @received == @handed_out + @pending

// A line of more than `long_line` bytes is handed out in parts.
pub fn Input.new<S>(take source: S, long_line: Size) -> Input<S> { Input { source, long_line } }

// Whether all of the text has been handed out.
spec fn Input.is_drained<S>(self) -> Bool { @has_ended and @pending.is_empty() }

pub fn Input.drop_byte_order_mark<S, E>(edit self, next: fn(edit S) -> List<u8>? fails E) fails E {
  while @pending.size < byte_order_mark.size and @read_more(next) {}
  if @pending.starts_with(byte_order_mark) { _ = @take_front(byte_order_mark.size) }
}

// Returns some whole lines, or none at a long line or the end of the text.
pub fn Input.next_lines<S, E>(edit self, next: fn(edit S) -> List<u8>? fails E) -> List<u8>?
    fails E {
  claim if succeeds {
    if result is some(lines) {
      @handed_out == old @handed_out + lines and (lines.last() == '\n' or @is_drained())
    } else {
      @handed_out == old @handed_out and (@is_in_long_line or @is_drained())
    }
  }

  var searched = 0
  loop {
    if @pending[searched..].find_last('\n') is some(at) { return @take_front(searched + at + 1) }
    searched = @pending.size
    @is_in_long_line = searched > @long_line
    if @is_in_long_line { return none }
    if not @read_more(next) {
      return if searched > 0 { @take_front(searched) } else { none }
    }
  }
}

// A long line's parts are all kept until it ends, so tiny ones would take more memory than their
// cards do.
fn Input.min_part_size<S>(self) -> Size { @long_line / 32 }

// Returns some whole words of the long line, or none after its end.
pub fn Input.next_line_part<S, E>(edit self, next: fn(edit S) -> List<u8>? fails E) -> List<u8>?
    fails E {
  claim if succeeds {
    if result is some(part) {
      @handed_out == old @handed_out + part
        and ((part.last() is some(last) and last.is_space()) or @is_drained())
        and (@is_in_long_line or part.last() == '\n' or @is_drained())
        and every at in 0..part.size {
          part[at] != '\n' or (at == part.size - 1 and not @is_in_long_line)
        }
    } else {
      @handed_out == old @handed_out and not old @is_in_long_line
    }
  }

  // However the text arrives, only a line's last part can be small.
  claim if succeeds and result is some(part) {
    part.size >= @min_part_size() or not @is_in_long_line
  }

  var searched = 0
  while @is_in_long_line {
    invariant 0 <= searched <= @pending.size and every at in 0..searched { @pending[at] != '\n' }

    fresh = @pending[searched..]
    if fresh.find('\n') is some(at) {
      @is_in_long_line = false
      return @take_front(searched + at + 1)
    }

    if fresh.find_last_where(byte => byte.is_space()) is some(at) {
      size = searched + at + 1
      if size >= @min_part_size() { return @take_front(size) }
    }

    searched = @pending.size
    @is_in_long_line = @read_more(next)
    if not @is_in_long_line { return @take_front(searched) }
  }

  none
}

fn Input.read_more<S, E>(edit self, next: fn(edit S) -> List<u8>? fails E) -> Bool fails E {
  if not @has_ended and next(edit @source) is some(bytes) {
    @pending.reserve(bytes.size + card_text.padding)
    @pending.extend(bytes)
    @received = proof_only(@received + bytes)
  } else {
    @has_ended = true
  }

  not @has_ended
}

fn Input.take_front<S>(edit self, size: Size) -> List<u8> {
  @handed_out = proof_only(@handed_out + @pending[..min(size, @pending.size)])
  rest = @pending.split_off(size)
  replace(edit @pending, rest)
}
