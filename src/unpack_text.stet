// Turns a packed file back into text.
//
// Decoding can't be shared, since each move waits for the one before. So one core does only that,
// and three more merge the decks, turn them into text and write it.

import cores
import queue { Queue, Request, Response }
import ./card_text { Page }
import ./envelope { Damage }
import ./packing { Unpacker }
import ./range_coder { Invalid }
import ./rising { Weaves }

// Decks pass between the cores in batches of about this many cards.
const default_batch_size = 1 << 15

// How many batches may wait for a stage.
const backlog = 4

// The stages that come after decoding.
pub type Stage = merge | format | write

// The ending follows the decks that came before it, so those are written even if it's a fault.
pub type Message = decks(Weaves) | text(Page) | end(Ending)
pub type Ending = done | damaged(Damage) | invalid | canceled

pub type Inboxes { queues: List<Queue<Message>> }

pub fn Inboxes.new() -> Inboxes {
  Inboxes { queues: Stage.all.map(_ => Queue<Message>.new(backlog)) }
}

pub fn Inboxes.handle(
  edit self,
  stage: Stage,
  take request: Request<Message>,
) -> Response<Message> {
  @queues[Int(stage)].handle(request)
}

// Provide new Inboxes around each call of `unpack`.
pub locked port Mail = Inboxes { handle }

// `write` has to call `write_text`, from inside whatever opens the output.
pub inline fn unpack<E: Copy>(
  file: [u8],
  write: concurrent fn() fails E,
  batch_size: Size = default_batch_size,
) fails E {
  cores.each(4, core => match core {
    0 => write()
    1 => decode(file, batch_size)
    2 => merge()
    else => format()
  })
}

// Passes the text to `add` in pieces. It only returns once that's all of the text.
pub fn write_text<E>(add: fn([u8]) fails E) {
  loop {
    match receive(:write) {
      :text(page) => add(page.text())
      :decks(_) => panic("decks are turned into text first")
      :end(:done) => return
      :end(:damaged(damage)) => fail damage
      :end(:invalid) => fail Invalid {}
      :end(:canceled) => fail NoAnswer {}
    }
  }
}

// Returns whether the sender should go on. It shouldn't after an ending, or if the writer has
// failed, which cancels the other stages.
fn send(stage: Stage, take message: Message) -> Bool {
  is_ending = message is :end(_)
  queue.put<Message>(request => Mail.handle(stage, request), message) and not is_ending
}

fn receive(stage: Stage) -> Message {
  match queue.pop<Message>(request => Mail.handle(stage, request)) {
    :ok(message) => message
    else => :end(:canceled)
  }
}

fn decode(file: [u8], batch_size: Size) {
  var batch = Weaves {}
  ending = decode_batches(file, batch_size, edit batch) catch failure {
    match failure {
      Damage(damage) => :damaged(damage)
      Invalid(_) => :invalid
    }
  }

  _ = send(:merge, :decks(batch)) and send(:merge, :end(ending))
}

// Leaves the last decks in `batch`.
fn decode_batches(file: [u8], batch_size: Size, edit batch: Weaves) -> Ending {
  var unpacker = Unpacker.new(file), at = 0
  while unpacker.start() is some(outline) {
    if at + outline.size > batch.items.size {
      full = replace(edit batch, Weaves { items: List.filled(max(batch_size, outline.size), 0) })
      if not send(:merge, :decks(full)) { return :canceled }
      at = 0
    }

    unpacker.read_moves(edit batch.items[at..][..outline.size])
    batch.outlines.push(outline)
    at += outline.size
  }

  :done
}

fn merge() {
  var scratch = List<u32>()
  loop {
    var message = receive(:merge)
    if edit message is :decks(batch) { merge_batch(edit batch, edit scratch) }
    if not send(:format, message) { return }
  }
}

fn merge_batch(edit batch: Weaves, edit scratch: List<u32>) {
  var at = 0
  for outline in batch.outlines {
    rising.merge(outline, edit batch.items[at..][..outline.size], edit scratch)
    at += outline.size
  }
}

fn format() {
  loop {
    var message = receive(:format)
    if message is :decks(batch) { message = :text(text_of(batch)) }
    if not send(:write, message) { return }
  }
}

fn text_of(batch: Weaves) -> Page {
  var page = Page.new(), at = 0
  for outline in batch.outlines {
    page.add(batch.items[at..][..outline.size], outline.size)
    page.end_line()
    at += outline.size
  }

  page
}
