part of sequences

pub proof fn card_has_a_place(cards: [u32], card: Int) {
  require is_whole(cards), 1 <= card <= cards.size
  claim place(cards, card) < cards.size and cards[place(cards, card)] == card

  pigeonhole_in_range(cards, other => other, 1, cards.size + 1)
}

pub proof fn labels_rise(cards: [u32], low: Int, high: Int) {
  require low <= high
  decreases high - low
  claim label_of(cards, low) <= label_of(cards, high)

  if low < high { labels_rise(cards, low, high - 1) }
}

pub proof fn labels_come_back(labels: [u32]) {
  claim labels_from(moves_from(labels)) == labels

  prove every at in 0..labels.size { label_at(moves_from(labels), at) == labels[at] }
}

// A position counts itself, so a later one with the same label has counted more.
proof fn later_counts_more(labels: [u32], at: Int, end: Int) {
  require 0 <= at < end <= labels.size
  decreases end
  claim count_equal(labels[..at], labels[at]) < count_equal(labels[..end], labels[at])

  if end > at + 1 { later_counts_more(labels, at, end - 1) }
}

pub proof fn card_is_in_deck(labels: [u32], at: Int) {
  require 0 <= at < labels.size
  claim 1 <= card_at(labels, at) <= count_below(labels, labels[at] + 1) <= labels.size
}

proof fn cards_are_in_order(labels: [u32], a: Int, b: Int) {
  require 0 <= a < labels.size, 0 <= b < labels.size
  claim if labels[a] < labels[b] or (labels[a] == labels[b] and a < b) {
    card_at(labels, a) < card_at(labels, b)
  }

  card_is_in_deck(labels, a)
  if a < b { later_counts_more(labels, a, b) }
}

// The card that merging puts where this one lay. That rises with the card, and stays within the
// deck, so it can only be the card itself.
spec fn rank(cards: [u32], card: Int) -> Int {
  at = place(cards, card)
  if at < cards.size { card_at(labels_of(cards), at) } else { 0 }
}

proof fn rank_rises(cards: [u32], card: Int) {
  require is_whole(cards), 1 <= card <= cards.size
  claim 1 <= rank(cards, card) <= cards.size
  claim card == 1 or rank(cards, card - 1) < rank(cards, card)

  card_has_a_place(cards, card)
  card_is_in_deck(labels_of(cards), place(cards, card))
  if card > 1 {
    cards_are_in_order(labels_of(cards), place(cards, card - 1), place(cards, card))
  }
}

proof fn rank_is_at_least(cards: [u32], card: Int) {
  require is_whole(cards), 1 <= card <= cards.size
  decreases card
  claim rank(cards, card) >= card

  rank_rises(cards, card)
  if card > 1 { rank_is_at_least(cards, card - 1) }
}

proof fn rank_is_at_most(cards: [u32], card: Int) {
  require is_whole(cards), 1 <= card <= cards.size
  decreases cards.size - card
  claim rank(cards, card) <= card

  if card < cards.size {
    rank_rises(cards, card + 1)
    rank_is_at_most(cards, card + 1)
  }
}

pub proof fn small_moves_give_small_labels(moves: [u32], count: Int) {
  require all_below(moves, count)
  claim all_below(labels_from(moves), count)
}
