// Turns a packed file back into text.
//
// Decoding can't be shared, since each move waits for the one before. So one core does only that,
// and three more merge the decks, turn them into text and write it.

must only panic explicitly

import cores
import queue { Queue, Request, Response }
import ./batches { CardPart, DeckBatch, MoveBatch, MovePart }
import ./card_text { Page }
import ./chain { Kind, Restorer }
import ./envelope { Damage }
import ./long_merge { Tally }
import ./packing { Unpacker }
import ./range_coder { Invalid }
import ./rising { Outline }

// Decks pass between the cores in batches of up to this many cards, and longer ones in parts.
const default_batch_size = 1 << 15
pub type BatchSize = Size where it >= 1

// The stages that come after decoding, and how many batches may wait for each. The writer's are
// enough to keep the others busy while it syncs.
pub table Stage | backlog: Size {
  merge         | 2
  format        | 2
  write         | 12
}

// The ending follows the decks that came before it, so those are written even if it's a fault.
pub type Message =
  | moves(MoveBatch)
  | move_part(MovePart)
  | decks(DeckBatch)
  | card_part(CardPart)
  | text(Page)
  | end(Ending)

pub type Ending = done | damaged(Damage) | invalid | canceled

// It also keeps a few used buffers, since clearing and growing new ones takes time and memory.
pub type Inboxes {
  queues: List<Queue<Message>>,
  spare_lists: List<List<u32>> = [],
  spare_pages: List<Page> = [],
}
  claim @queues.size == Stage.all.size

const max_spare_lists = 4

pub fn Inboxes.new() -> Inboxes {
  Inboxes { queues: Stage.all.map(stage => Queue<Message>.new(stage.backlog)) }
}

pub fn Inboxes.handle(
  edit self,
  stage: Stage,
  take request: Request<Message>,
) -> Response<Message> {
  @queues[Int(stage)].handle(request)
}

pub fn Inboxes.keep_list(edit self, take items: List<u32>) {
  if @spare_lists.size < max_spare_lists { @spare_lists.push(items) }
}

pub fn Inboxes.keep_page(edit self, take page: Page) {
  page.clear()
  @spare_pages.push(page)
}

pub fn Inboxes.take_list(edit self) -> List<u32> { @spare_lists.pop() else [] }

pub fn Inboxes.take_page(edit self) -> Page { @spare_pages.pop() else Page.new() }

// Provide new Inboxes around each call of `unpack`.
pub locked port Mail = Inboxes { handle, keep_list, keep_page, take_list, take_page }

// `write` has to call `write_text`, from inside whatever opens the output.
pub inline fn unpack<E: Copy>(
  file: [u8],
  write: concurrent fn() fails E,
  batch_size: BatchSize = default_batch_size,
) fails E {
  cores.each(4, core => match core {
    0 => write()
    1 => decode(file, batch_size)
    2 => merge(envelope.kind_of(file))
    else => format()
  })
}

// Passes the text to `add` in pieces. It only returns once that's all of the text.
pub fn write_text<E>(add: fn([u8]) fails E) {
  loop {
    match take receive(:write) {
      :text(page) => {
        add(page.text())
        Mail.keep_page(page)
      }
      :moves(_) | :move_part(_) | :decks(_) | :card_part(_) =>
        panic("decks are turned into text first")
      :end(:done) => return
      :end(:damaged(damage)) => fail damage
      :end(:invalid) => fail Invalid {}
      :end(:canceled) => fail NoAnswer {}
    }
  }
}

// Returns whether the sender should go on. It shouldn't after an ending, or if the writer has
// failed, which cancels the other stages.
fn send(stage: Stage, take message: Message) -> Bool {
  is_ending = message is :end(_)
  queue.put<Message>(request => Mail.handle(stage, request), message) and not is_ending
}

fn receive(stage: Stage) -> Message {
  match queue.pop<Message>(request => Mail.handle(stage, request)) {
    :ok(message) => message
    else => :end(:canceled)
  }
}

fn decode(file: [u8], batch_size: BatchSize) {
  var batch = MoveBatch.new([])
  ending = decode_batches(file, batch_size, edit batch) catch failure {
    match failure {
      Damage(damage) => :damaged(damage)
      Invalid(_) => :invalid
    }
  }

  _ = send(:merge, :moves(batch)) and send(:merge, :end(ending))
}

// Leaves the last decks in `batch`.
fn decode_batches(file: [u8], batch_size: BatchSize, edit batch: MoveBatch) -> Ending {
  var unpacker = Unpacker.new(file)
  while unpacker.start() is some(outline) {
    if outline.size > batch.room() {
      full = replace(edit batch, MoveBatch.new([]))
      if full.size > 0 and not send(:merge, :moves(full)) { return :canceled }
      if outline.size > batch_size {
        if not decode_long(edit unpacker, outline, batch_size) { return :canceled }
        continue
      }

      batch = MoveBatch.new(buffer(batch_size))
    }

    batch.read(edit unpacker, outline)
  }

  :done
}

fn decode_long(edit unpacker: Unpacker, outline: Outline, batch_size: BatchSize) -> Bool {
  proved require unpacker.progress.sequence_count == outline.sequence_count
  claim if succeeds and result { unpacker.progress.moves_left == 0 }

  while unpacker.progress.moves_left > 0 {
    part =
      MovePart.read(edit unpacker, outline, buffer(min(unpacker.progress.moves_left, batch_size)))
    if not send(:merge, :move_part(part)) { return false }
  }

  true
}

fn buffer(size: Size) -> List<u32> {
  claim result.size == size

  var items = Mail.take_list()
  items.grow_to(size, 0)
  items.truncate(size)
  items
}

// No deck gets here unless the decoder has opened the file, so its kind can be trusted.
fn merge(kind: Kind) {
  var scratch = List<u32>(), tally: Tally? = none, restorer = Restorer.new(kind)
  loop {
    invariant restorer.is_between_decks()

    is_wanted = match take receive(:merge) {
      :moves(batch) => {
        var decks = batch.merge(edit scratch)
        decks.restore(edit restorer)
        send(:format, :decks(decks))
      }
      :move_part(part) => merge_part(part, edit tally, edit restorer)
      other => send(:format, other)
    }

    if not is_wanted { return }
  }
}

// A long deck's cards are all sent on after its last part. Returns what `send` does.
fn merge_part(take part: MovePart, edit so_far: Tally?, edit restorer: Restorer) -> Bool {
  proved require restorer.is_between_decks()
  claim if result { restorer.is_between_decks() }

  var tally = so_far.take() else Tally.new(part.outline)
  Mail.keep_list(part.add_to(edit tally))
  if tally.size < tally.outline.size {
    so_far = tally
    return true
  }

  var merger = tally.merge()
  while CardPart.next(edit merger, edit restorer) is some(cards) {
    if not send(:format, :card_part(cards)) { return false }
  }

  true
}

fn format() {
  loop {
    message: Message = match take receive(:format) {
      :decks(batch) => :text(batch_text(batch))
      :card_part(part) => :text(part_text(part))
      other => other
    }

    if not send(:write, message) { return }
  }
}

fn batch_text(take batch: DeckBatch) -> Page {
  var page = Mail.take_page()
  batch.write(edit page)
  Mail.keep_list(batch.into_buffer())
  page
}

fn part_text(part: CardPart) -> Page {
  var page = Mail.take_page()
  part.write(edit page)
  page
}
