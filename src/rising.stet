// Splits a deck into its rising sequences, and weaves them back together.
//
// A rising sequence is a longest run of consecutive cards that lie in order, whatever is between
// them. The deck 1 4 2 5 3 has two: 1 2 3 and 4 5. They're labeled from 0, lowest cards first, so
// its positions have the labels 0 1 0 1 0, and those are enough to rebuild it.
//
// What's packed is each position's *move*. The first is its label. A later one is 0 if the label
// repeats the one before, and otherwise counts from 1 through the other labels.
//
// A deck's cards and its moves take turns in one slice, so that a deck needs no memory of its own.

must only panic explicitly

import ./deck { DeckSize, is_whole, max_cards }
import ./sequences {
  all_below, card_at, count_below, count_equal, label_of, labels_from, labels_of, merges_to,
  moves_of, next_label, place, sequence_count,
}

pub data Outline { size: DeckSize, sequence_count: DeckSize } where sequence_count <= size

// All that's packed of one deck.
pub spec data Weave { outline: Outline, moves: List<u32> }

pub spec fn Weave.is_valid(self) -> Bool {
  @moves.size == @outline.size and all_below(@moves, @outline.sequence_count)
}

pub spec fn Weave.is_of(self, cards: [u32]) -> Bool {
  is_whole(cards) and @outline.describes(cards) and @moves == moves_of(cards)
}

pub spec fn are_weaves_of(weaves: [Weave], decks: [List<u32>]) -> Bool {
  weaves.size == decks.size and every i, weave in weaves { weave.is_of(decks[i]) }
}

// Several decks, whose moves or cards lie one after another in `items`.
pub data FlatDecks { outlines: List<Outline> = [], items: List<u32> = [] }

pub spec fn FlatDecks.holds(self, weaves: [Weave]) -> Bool {
  weaves.size == @outlines.size
    and all_moves(weaves).is_prefix_of(@items)
    and every i, weave in weaves { weave.outline == @outlines[i] and weave.is_valid() }
}

pub spec fn all_moves(weaves: [Weave]) -> List<u32> {
  last = weaves.last() else return []
  all_moves(weaves[..weaves.size - 1]) + last.moves
}

pub proof fn earlier_moves_come_first(weaves: [Weave], count: Int) {
  require 0 <= count <= weaves.size
  decreases weaves.size
  claim all_moves(weaves[..count]).is_prefix_of(all_moves(weaves))

  if count < weaves.size { earlier_moves_come_first(weaves[..weaves.size - 1], count) }
}

// A huge deck's tables don't fit in the cache, so their entries are fetched this many cards early.
pub const lookahead = 32

pub inline fn move_between(previous: u32, label: u32) -> u32 {
  if label == previous { 0 } else { label + u32(label < previous) }
}

pub inline fn label_after(previous: u32, move: u32) -> u32 {
  claim result == next_label(previous, move)

  other = move - u32(move <= previous and move != 0)
  if move == 0 { previous } else { other }
}

// Replaces a deck's cards with its moves. Changes nothing and returns none if it isn't whole.
pub fn split(edit items: [u32], edit scratch: List<u32>) -> Outline? {
  claim (result is not none) == is_whole(old items)
  claim if result is some(outline) {
    outline.describes(old items) and items == moves_of(old items)
  }

  claim if result is some(outline) { all_below(items, outline.sequence_count) }
  claim if result is none { items == old items }

  spec cards = items
  scratch.grow_to(items.size, 0)
  edit by_card = scratch[..items.size]
  if not deck.locate(items, edit by_card) { return none }
  prove every n in 0..cards.size { by_card[n] == place(cards, n + 1) } by {
    sequences.card_has_a_place(cards, n + 1)
  }

  // A card starts a sequence if it turns up before the card below it.
  var label: u32 = 0, last_position: u32 = 0
  for below, edit slot in by_card {
    invariant label == label_of(cards, below)
    invariant last_position == if below == 0 { 0 } else { place(cards, below) }
    invariant every n in 0..below { by_card[n] == label_of(cards, n + 1) }

    label += u32(slot < last_position)
    last_position = replace(edit slot, label)
  }

  var previous = by_card[items[0] - 1]
  items[0] = previous
  for at in 1..items.size {
    invariant previous == labels_of(cards)[at - 1]
    invariant every i in 0..at { items[i] == moves_of(cards)[i] }

    next = by_card[items[at] - 1]
    items[at] = move_between(previous, next)
    previous = next
  }

  proof sequences.labels_are_below_the_count(cards)
  Outline { size: items.size, sequence_count: Int(label) + 1 }
}

// Replaces a deck's moves with its cards. Any labels give a whole deck, since each sequence begins
// where the one before it ends, and deals its cards in order.
pub fn merge(outline: Outline, edit items: [u32], edit scratch: List<u32>) {
  require items.size == outline.size
  proved require all_below(items, outline.sequence_count)
  claim merges_to(old items, items) and is_whole(items)

  spec moves = items
  spec labels = labels_from(items)
  proof sequences.small_moves_give_small_labels(moves, outline.sequence_count)
  scratch.grow_to(outline.sequence_count, 0)
  edit last_dealt = scratch[..outline.sequence_count]
  last_dealt.fill(0)

  var label = items[0]
  last_dealt[label] = 1
  for at in 1..items.size {
    invariant label == labels[at - 1]
    invariant every i in 0..at { items[i] == labels[i] }
    invariant every i in at..moves.size { items[i] == moves[i] }
    invariant are_counts(last_dealt, labels[..at])

    label = label_after(label, items[at])
    items[at] = label
    last_dealt[label] += 1
  }

  proof counts_sum_to_cards_below(last_dealt, labels)
  sum_earlier(edit last_dealt)
  for at, edit item in items {
    invariant every i in 0..at { items[i] == card_at(labels, i) }
    invariant every i in at..moves.size { items[i] == labels[i] }
    invariant are_last_dealt(last_dealt, labels, at)

    proof sequences.card_is_in_deck(labels, at)
    prove last_dealt[item] + 1 == card_at(labels, at) <= max_cards
    item = deal(edit last_dealt[item])
  }

  proof sequences.merging_gives_a_whole_deck(moves, items)
}

// Turns each sequence's size into the number of cards below it.
pub fn sum_earlier(edit counts: [u32]) {
  proved require every n in 0..counts.size + 1 { counts[..n].sum() <= max_cards }
  claim every n in 0..counts.size { counts[n] == (old counts)[..n].sum() }

  var cards_below: u32 = 0
  for edit slot in counts { cards_below += replace(edit slot, cards_below) }
}

// Returns a sequence's next card.
pub inline fn deal(edit last_dealt: u32) -> u32 {
  last_dealt += 1
  last_dealt
}

pub spec fn Outline.describes(self, cards: [u32]) -> Bool {
  @size == cards.size and @sequence_count == sequence_count(cards)
}

// Whether `counts` has how often each label occurs.
pub spec fn are_counts(counts: [u32], labels: [u32]) -> Bool {
  every label in 0..counts.size { counts[label] == count_equal(labels, label) }
}

// Whether `last_dealt` has the card before each sequence's next, once `done` cards are dealt.
pub spec fn are_last_dealt(last_dealt: [u32], labels: [u32], done: Int) -> Bool {
  0 <= done <= labels.size and every label in 0..last_dealt.size {
    last_dealt[label] == count_below(labels, label) + count_equal(labels[..done], label)
  }
}

pub proof fn counts_sum_to_cards_below(counts: [u32], labels: [u32]) {
  require are_counts(counts, labels)
  claim every label in 0..counts.size + 1 { counts[..label].sum() == count_below(labels, label) }
}
