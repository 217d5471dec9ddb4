// Turns a packed file back into text.
//
// Decoding can't be shared, since each move waits for the one before. So one core does only that,
// and three more merge the decks, turn them into text and write it.

import cores
import queue { Queue, Request, Response }
import ./card_text { Page }
import ./envelope { Damage }
import ./long_merge { Tally }
import ./packing { Unpacker }
import ./range_coder { Invalid }
import ./rising { Outline, Weaves }

// Decks pass between the cores in batches of up to this many cards, and longer ones in parts.
const default_batch_size = 1 << 15

// The stages that come after decoding, and how many batches may wait for each. The writer's are
// enough to keep the others busy while it syncs.
pub table Stage | backlog: Size {
  merge         | 2
  format        | 2
  write         | 12
}

// The ending follows the decks that came before it, so those are written even if it's a fault.
pub type Message = decks(Weaves) | part(Part) | text(Page) | end(Ending)
pub type Ending = done | damaged(Damage) | invalid | canceled

// Some of a long deck's moves, or after the merge, its cards.
pub data Part { outline: Outline, items: List<u32>, is_last: Bool }

// It also keeps a few used buffers, since clearing and growing new ones takes time and memory.
pub type Inboxes {
  queues: List<Queue<Message>>,
  spare_lists: List<List<u32>> = [],
  spare_pages: List<Page> = [],
}

const max_spare_lists = 4

pub fn Inboxes.new() -> Inboxes {
  Inboxes { queues: Stage.all.map(stage => Queue<Message>.new(stage.backlog)) }
}

pub fn Inboxes.handle(
  edit self,
  stage: Stage,
  take request: Request<Message>,
) -> Response<Message> {
  @queues[Int(stage)].handle(request)
}

pub fn Inboxes.keep_list(edit self, take items: List<u32>) {
  if @spare_lists.size < max_spare_lists { @spare_lists.push(items) }
}

pub fn Inboxes.keep_page(edit self, take page: Page) {
  page.clear()
  @spare_pages.push(page)
}

pub fn Inboxes.take_list(edit self) -> List<u32> { @spare_lists.pop() else [] }

pub fn Inboxes.take_page(edit self) -> Page { @spare_pages.pop() else Page.new() }

// Provide new Inboxes around each call of `unpack`.
pub locked port Mail = Inboxes { handle, keep_list, keep_page, take_list, take_page }

// `write` has to call `write_text`, from inside whatever opens the output.
pub inline fn unpack<E: Copy>(
  file: [u8],
  write: concurrent fn() fails E,
  batch_size: Size = default_batch_size,
) fails E {
  cores.each(4, core => match core {
    0 => write()
    1 => decode(file, batch_size)
    2 => merge()
    else => format()
  })
}

// Passes the text to `add` in pieces. It only returns once that's all of the text.
pub fn write_text<E>(add: fn([u8]) fails E) {
  loop {
    match take receive(:write) {
      :text(page) => {
        add(page.text())
        Mail.keep_page(page)
      }
      :decks(_) | :part(_) => panic("decks are turned into text first")
      :end(:done) => return
      :end(:damaged(damage)) => fail damage
      :end(:invalid) => fail Invalid {}
      :end(:canceled) => fail NoAnswer {}
    }
  }
}

// Returns whether the sender should go on. It shouldn't after an ending, or if the writer has
// failed, which cancels the other stages.
fn send(stage: Stage, take message: Message) -> Bool {
  is_ending = message is :end(_)
  queue.put<Message>(request => Mail.handle(stage, request), message) and not is_ending
}

fn receive(stage: Stage) -> Message {
  match queue.pop<Message>(request => Mail.handle(stage, request)) {
    :ok(message) => message
    else => :end(:canceled)
  }
}

fn decode(file: [u8], batch_size: Size) {
  var batch = Weaves {}
  ending = decode_batches(file, batch_size, edit batch) catch failure {
    match failure {
      Damage(damage) => :damaged(damage)
      Invalid(_) => :invalid
    }
  }

  _ = send(:merge, :decks(batch)) and send(:merge, :end(ending))
}

// Leaves the last decks in `batch`.
fn decode_batches(file: [u8], batch_size: Size, edit batch: Weaves) -> Ending {
  var unpacker = Unpacker.new(file), at = 0
  while unpacker.start() is some(outline) {
    if at + outline.size > batch.items.size {
      if at > 0 and not send(:merge, :decks(replace(edit batch, Weaves {}))) { return :canceled }
      at = 0
    }

    if outline.size <= batch_size {
      if at == 0 { batch.items = buffer(batch_size) }
      unpacker.read_moves(edit batch.items[at..][..outline.size])
      batch.outlines.push(outline)
      at += outline.size
    } else if not decode_long(edit unpacker, outline, batch_size) {
      return :canceled
    }
  }

  :done
}

fn decode_long(edit unpacker: Unpacker, outline: Outline, batch_size: Size) -> Bool {
  for first in 0..outline.size by batch_size {
    left = outline.size - first
    var items = buffer(min(left, batch_size))
    unpacker.read_moves(edit items)
    if not send(:merge, :part(Part { outline, items, is_last: left <= batch_size })) {
      return false
    }
  }

  true
}

fn buffer(size: Size) -> List<u32> {
  var items = Mail.take_list()
  items.grow_to(size, 0)
  items.truncate(size)
  items
}

fn merge() {
  var scratch = List<u32>(), tally: Tally? = none
  loop {
    var message = receive(:merge)
    if edit message is :part(part) {
      if not merge_part(edit part, edit tally) { return }
      continue
    }

    if edit message is :decks(batch) { merge_batch(edit batch, edit scratch) }
    if not send(:format, message) { return }
  }
}

// A long deck's cards are all sent on after its last part. Returns what `send` does.
fn merge_part(edit part: Part, edit so_far: Tally?) -> Bool {
  var tally = so_far.take() else Tally.new(part.outline)
  tally.add(edit part.items)
  if not part.is_last {
    Mail.keep_list(part.items.take())
    so_far = tally
    return true
  }

  var merger = tally.merge()
  while merger.next() is some(items) {
    cards = Part { outline: part.outline, items, is_last: merger.is_done() }
    if not send(:format, :part(cards)) { return false }
  }

  true
}

fn merge_batch(edit batch: Weaves, edit scratch: List<u32>) {
  var at = 0
  for outline in batch.outlines {
    rising.merge(outline, edit batch.items[at..][..outline.size], edit scratch)
    at += outline.size
  }
}

fn format() {
  loop {
    message: Message = match take receive(:format) {
      :decks(batch) => :text(batch_text(batch))
      :part(part) => :text(part_text(part))
      other => other
    }

    if not send(:write, message) { return }
  }
}

fn batch_text(take batch: Weaves) -> Page {
  var page = Mail.take_page(), at = 0
  for outline in batch.outlines {
    page.add(batch.items[at..][..outline.size], outline.size)
    page.end_line()
    at += outline.size
  }

  Mail.keep_list(take batch.items)
  page
}

fn part_text(part: Part) -> Page {
  var page = Mail.take_page()
  page.add(part.items, part.outline.size)
  if part.is_last { page.end_line() }
  page
}
