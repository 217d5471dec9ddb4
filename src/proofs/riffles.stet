part of riffles

pub proof fn a_new_deck_is_one_sequence(cards: [u32], card: Int) {
  require is_whole(cards),
    1 <= card <= cards.size,
    every at in 0..cards.size { cards[at] == at + 1 }
  decreases card
  claim label_of(cards, card) == 0

  if card > 1 { a_new_deck_is_one_sequence(cards, card - 1) }
}

pub proof fn both_hands_move_on(hands: [u64], from: Int, to: Int) {
  require 0 <= from <= to
  decreases to
  claim 0 <= bottoms(hands, to) - bottoms(hands, from) <= to - from

  if from < to { both_hands_move_on(hands, from, to - 1) }
}

pub proof fn each_hand_has_its_part(hands: [u64], size: Int, at: Int) {
  require 0 <= at < size
  claim 0 <= source(hands, size, at) < size
  claim (source(hands, size, at) >= cut_of(hands, size)) == is_bottom(hands, at)

  both_hands_move_on(hands, at + 1, size)
}

pub proof fn each_hand_keeps_its_order(hands: [u64], size: Int, a: Int, b: Int) {
  require 0 <= a, 0 <= b
  claim if a < b and is_bottom(hands, a) == is_bottom(hands, b) {
    source(hands, size, a) < source(hands, size, b)
  }
}

pub proof fn a_card_comes_from_its_place(before: [u32], hands: [u64], after: [u32], card: Int) {
  require is_whole(before),
    is_whole(after),
    is_riffled(before, hands, after),
    1 <= card <= before.size
  claim place(after, card) < after.size
  claim source(hands, before.size, place(after, card)) == place(before, card)

  sequences.card_has_a_place(after, card)
}

// A sequence can only gain a break where it crosses from the top part to the bottom one.
proof fn a_cut_splits_each_sequence_once(before: [u32], hands: [u64], after: [u32], card: Int) {
  require is_whole(before),
    is_whole(after),
    is_riffled(before, hands, after),
    1 <= card <= before.size
  decreases card
  claim label_of(after, card)
    <= 2 * label_of(before, card) + Int(place(before, card) >= cut_of(hands, before.size))

  if card > 1 {
    a_cut_splits_each_sequence_once(before, hands, after, card - 1)
    a_card_comes_from_its_place(before, hands, after, card)
    each_hand_has_its_part(hands, before.size, place(after, card))
    each_hand_has_its_part(hands, before.size, place(after, card - 1))
    each_hand_keeps_its_order(hands, before.size, place(after, card), place(after, card - 1))
  }
}

pub proof fn a_word_is_counted(hands: [u64], index: Int, count: Int) {
  require 0 <= index < hands.size, 0 <= count <= 64
  decreases count
  claim bottoms(hands, 64 * index + count) == bottoms(hands, 64 * index) + ones(hands[index], count)

  if count > 0 { a_word_is_counted(hands, index, count - 1) }
}

proof fn words_are_counted(hands: [u64], count: Int) {
  require 0 <= count <= hands.size
  decreases count
  claim hands[..count].sum(word => word.count_ones()) == bottoms(hands, 64 * count)

  if count > 0 {
    words_are_counted(hands, count - 1)
    a_word_is_counted(hands, count - 1, 64)
  }
}

pub proof fn no_hands_are_past_the_deck(hands: [u64], size: Int, end: Int) {
  require are_hands(hands, size), size <= end
  decreases end
  claim bottoms(hands, end) == bottoms(hands, size) and not is_bottom(hands, end)

  if size < end { no_hands_are_past_the_deck(hands, size, end - 1) }
}

pub proof fn hands_are_counted(hands: [u64], size: Int) {
  require are_hands(hands, size)
  claim hands.sum(word => word.count_ones()) == bottoms(hands, size)

  words_are_counted(hands, hands.size)
  no_hands_are_past_the_deck(hands, size, 64 * hands.size)
}

pub proof fn a_riffled_deck_is_whole(before: [u32], hands: [u64]) {
  require is_whole(before)

  after = riffled(before, hands)
  claim is_whole(after)

  prove every a in 0..after.size {
    every b in 0..a { after[a] != after[b] }
  } by {
    each_hand_has_its_part(hands, before.size, a)
    each_hand_has_its_part(hands, before.size, b)
    each_hand_keeps_its_order(hands, before.size, b, a)
  }
}

pub proof fn a_card_goes_where_it_is_sent(before: [u32], hands: [u64], card: Int, to: Int) {
  require is_whole(before),
    1 <= card <= before.size,
    is_sent(hands, before.size, place(before, card), to)
  claim place(riffled(before, hands), card) == to

  a_riffled_deck_is_whole(before, hands)
}
