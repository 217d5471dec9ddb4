// What a deck's rising sequences are, in the simplest terms. The claims of the code that splits,
// merges and shuffles decks are written in these words, and none of this is ever run.

part proofs/sequences

import ./deck { is_whole, max_cards }

// Where a card lies, counting from the top.
pub spec fn place(cards: [u32], card: Int) -> Int {
  opaque

  claim 0 <= result <= cards.size and (result == cards.size or cards[result] == card)
  claim every at in 0..result { cards[at] != card }

  cards.find_where(other => other == card) else cards.size
}

// A card starts a new sequence if it lies above the card that's one lower.
pub spec fn label_of(cards: [u32], card: Int) -> Int {
  decreases card
  claim 0 <= result < max(card, 1)

  if card <= 1 { return 0 }
  label_of(cards, card - 1) + Int(place(cards, card) < place(cards, card - 1))
}

pub spec fn sequence_count(cards: [u32]) -> Int { label_of(cards, cards.size) + 1 }

pub spec fn labels_of(cards: [u32]) -> List<u32> {
  opaque

  claim result.size == cards.size
  claim every at in 0..cards.size { result[at] == label_of(cards, cards[at]) }

  cards.map(card => u32(label_of(cards, card)))
}

// The first move is a label. A later one is 0 for a repeat, or counts through the other labels.
pub spec fn move_at(labels: [u32], at: Int) -> u32 {
  require 0 <= at < labels.size

  if at == 0 or labels[at] > labels[at - 1] { return labels[at] }
  if labels[at] == labels[at - 1] { 0 } else { labels[at] + 1 }
}

pub spec fn moves_from(labels: [u32]) -> List<u32> {
  opaque

  claim result.size == labels.size
  claim every at in 0..labels.size { result[at] == move_at(labels, at) }

  range_list(0, labels.size).map(at => if 0 <= at < labels.size { move_at(labels, at) } else { 0 })
}

pub spec fn next_label(previous: u32, move: u32) -> u32 {
  if move == 0 { previous } else if move > previous { move } else { move - 1 }
}

// The first move acts as if it followed the label 0.
pub spec fn label_at(moves: [u32], at: Int) -> u32 {
  decreases at + 1

  if 0 <= at < moves.size { next_label(label_at(moves, at - 1), moves[at]) } else { 0 }
}

pub spec fn labels_from(moves: [u32]) -> List<u32> {
  opaque

  claim result.size == moves.size
  claim every at in 0..moves.size { result[at] == label_at(moves, at) }

  range_list(0, moves.size).map(at => label_at(moves, at))
}

pub spec fn count_below(labels: [u32], label: Int) -> Int { labels.count(other => other < label) }

pub spec fn count_equal(labels: [u32], label: Int) -> Int { labels.count(other => other == label) }

// The lowest cards go to the positions that are labeled 0, in order, the next to 1, and so on.
pub spec fn card_at(labels: [u32], at: Int) -> Int {
  require 0 <= at < labels.size

  count_below(labels, labels[at]) + count_equal(labels[..at], labels[at]) + 1
}

// Whether these are the cards that the labels stand for.
pub spec fn is_woven(labels: [u32], cards: [u32]) -> Bool {
  cards.size == labels.size and every at in 0..cards.size { cards[at] == card_at(labels, at) }
}

pub spec fn moves_of(cards: [u32]) -> List<u32> { moves_from(labels_of(cards)) }

pub spec fn merges_to(moves: [u32], cards: [u32]) -> Bool { is_woven(labels_from(moves), cards) }

pub spec fn all_below(numbers: [u32], limit: Int) -> Bool {
  every at in 0..numbers.size { numbers[at] < limit }
}

// A deck's moves merge to that deck, and to no other.
pub proof fn merging_undoes_splitting(cards: [u32], merged: [u32]) {
  require is_whole(cards)
  claim merges_to(moves_of(cards), merged) == (merged == cards)

  labels_come_back(labels_of(cards))
  prove every at in 0..cards.size { card_at(labels_of(cards), at) == cards[at] } by {
    rank_is_at_least(cards, cards[at])
    rank_is_at_most(cards, cards[at])
  }
}

// Any moves at all, even forged ones, merge to a whole deck.
pub proof fn merging_gives_a_whole_deck(moves: [u32], cards: [u32]) {
  require 1 <= moves.size <= max_cards, merges_to(moves, cards)
  claim is_whole(cards)

  labels = labels_from(moves)

  prove every a in 0..cards.size {
    every b in 0..a { cards[a] != cards[b] }
  } by {
    cards_are_in_order(labels, a, b)
    cards_are_in_order(labels, b, a)
  }
}

// Every label, and every move, is below its deck's number of sequences.
pub proof fn labels_are_below_the_count(cards: [u32]) {
  require is_whole(cards)
  claim all_below(labels_of(cards), sequence_count(cards))
  claim all_below(moves_of(cards), sequence_count(cards))

  // Labels rise with the cards, and the count is one more than the highest card's.
  prove every at in 0..cards.size { labels_of(cards)[at] < sequence_count(cards) } by {
    labels_rise(cards, cards[at], cards.size)
  }
}
