// Says how well each deck in a packed file was shuffled.

must only panic explicitly

import ./deck { DeckSize }
import ./packing { Unpacker }
import ./range_coder { Invalid }
import ./renumbering { is_whole_or_empty, renumbered, starting_order }
import ./riffles { riffled_on }
import ./rising { Outline }

// Moves are decoded this many at a time, so a huge deck takes no more memory than a small one.
const part_size = 1 << 12

// Passes the report to `add` a line at a time, or passes nothing if the file is refused.
pub fn write<E>(file: [u8], add: fn([u8]) fails E) {
  // A small file can hold more decks than memory can, so it's read twice in place of keeping them.
  each_outline(file, _ => {})

  add("deck cards sequences riffles\n")
  var number = 0
  each_outline(file, outline => {
    Outline { size, sequence_count } = outline
    number += 1
    add("{number} {size} {sequence_count} {fewest_riffles(sequence_count)}\n")
  })
}

// A riffle at most doubles the sequences, so this is the least k for which 2^k is that many.
pub fn fewest_riffles(sequence_count: DeckSize) -> Int {
  claim result >= 0 and sequence_count <= Int(2).power(result)
  claim every riffles: Size {
    if sequence_count <= Int(2).power(riffles) { result <= riffles }
  }

  u64(sequence_count - 1).bit_width()
}

fn each_outline<E>(file: [u8], visit: fn(Outline) fails E) {
  var unpacker = Unpacker.new(file), scratch = List.filled(part_size, u32(0))
  while next_outline(edit unpacker, edit scratch) is some(outline) { visit(outline) }
}

// Reads a whole deck, since the next can't be found without its moves. Returns none after the last.
pub fn next_outline(edit unpacker: Unpacker, edit scratch: [u32]) -> Outline? fails Invalid {
  require unpacker.progress.moves_left == 0 and scratch.size > 0
  claim unpacker.written == old unpacker.written and scratch.size == old scratch.size
  claim if succeeds { unpacker.progress.moves_left == 0 }
  claim if old unpacker.is_on_course() {
    succeeds
      and result == unpacker.written.get(old unpacker.weaves.size)?.outline
      and if result is not none {
        unpacker.is_on_course() and unpacker.weaves.size == old unpacker.weaves.size + 1
      }
  }

  outline = try unpacker.start()
  while unpacker.progress.moves_left > 0 {
    unpacker.read_moves(edit scratch[..min(unpacker.progress.moves_left, scratch.size)])
  }

  outline
}

// No deck is credited with more riffles than it was given, whatever order it started from.
pub proof fn no_riffle_is_invented(outline: Outline, before: [u32], shuffle: [List<u64>]) {
  cards = riffled_on(starting_order(outline.size, before), shuffle)

  require is_whole_or_empty(before), outline.describes(renumbered(cards, before))

  claim fewest_riffles(outline.sequence_count) <= shuffle.size

  renumbering.riffles_count_from_the_start(outline.size, before, shuffle)
}
