// Splits a deck into its rising sequences, and weaves them back together.
//
// A rising sequence is a longest run of consecutive cards that lie in order, whatever is between
// them. The deck 1 4 2 5 3 has two: 1 2 3 and 4 5. They're labeled from 0, lowest cards first, so
// its positions have the labels 0 1 0 1 0, and those are enough to rebuild it.
//
// What's packed is each position's *move*. The first is its label. A later one is 0 if the label
// repeats the one before, and otherwise counts from 1 through the other labels.
//
// A deck's cards and its moves take turns in one slice, so that a deck needs no memory of its own.

import ./deck { DeckSize, is_whole }

pub data Outline { size: DeckSize, sequence_count: DeckSize } where sequence_count <= size

// Several decks, whose moves or cards lie one after another in `items`.
pub data Weaves { outlines: List<Outline> = [], items: List<u32> = [] }

// A huge deck's tables don't fit in the cache, so their entries are fetched this many cards early.
pub const lookahead = 32

pub inline fn move_between(previous: u32, label: u32) -> u32 {
  if label == previous { 0 } else { label + u32(label < previous) }
}

pub inline fn label_after(previous: u32, move: u32) -> u32 {
  other = move - u32(move <= previous and move != 0)
  if move == 0 { previous } else { other }
}

// Replaces a deck's cards with its moves. Changes nothing and returns none if it isn't whole.
pub fn split(edit items: [u32], edit scratch: List<u32>) -> Outline? {
  claim (result is not none) == is_whole(old items)
  tested claim if result is some(outline) { merged(outline, items) == old items }
  claim if result is none { items == old items }

  scratch.grow_to(items.size, 0)
  edit by_card = scratch[..items.size]
  if not deck.locate(items, edit by_card) { return none }

  // A card starts a sequence if it turns up before the card below it.
  var label: u32 = 0, last_position: u32 = 0
  for edit slot in by_card {
    label += u32(slot < last_position)
    last_position = replace(edit slot, label)
  }

  var previous = by_card[items[0] - 1]
  items[0] = previous
  for edit item in items[1..] {
    next = by_card[item - 1]
    item = move_between(previous, next)
    previous = next
  }

  Outline { size: items.size, sequence_count: Int(label) + 1 }
}

// Replaces a deck's moves with its cards. Any labels give a whole deck, since each sequence begins
// where the one before it ends, and deals its cards in order.
pub fn merge(outline: Outline, edit items: [u32], edit scratch: List<u32>) {
  require items.size == outline.size

  scratch.grow_to(outline.sequence_count, 0)
  edit last_dealt = scratch[..outline.sequence_count]
  last_dealt.fill(0)

  var label = items[0]
  last_dealt[label] = 1
  for edit item in items[1..] {
    label = label_after(label, item)
    item = label
    last_dealt[label] += 1
  }

  sum_earlier(edit last_dealt)
  for edit item in items { item = deal(edit last_dealt[item]) }
}

// Turns each sequence's size into the number of cards below it.
pub fn sum_earlier(edit counts: [u32]) {
  var cards_below: u32 = 0
  for edit slot in counts { cards_below += replace(edit slot, cards_below) }
}

// Returns a sequence's next card.
pub inline fn deal(edit last_dealt: u32) -> u32 {
  last_dealt += 1
  last_dealt
}

spec fn merged(outline: Outline, moves: [u32]) -> List<u32> {
  var items = copy moves, scratch = List<u32>()
  merge(outline, edit items, edit scratch)
  items
}
