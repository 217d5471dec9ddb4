part of positions

proof fn shuffled_numbers_are_a_deck(numbered: [u32], shuffled: [u32]) {
  require 1 <= numbered.size < 1 << 32, every i in 0..numbered.size { numbered[i] == i }
  require is_permutation(shuffled, numbered)
  claim shuffled.all_distinct(card => card) and every card in shuffled { card < shuffled.size }
  claim is_whole(shuffled.map(card => card +% 1))
}

// Whether bit `k` is set, and `rank` lower ones are.
pub spec fn is_listed(bits: u64, k: Int, rank: Int) -> Bool {
  has_bit(bits, k) and ones(bits, k) == rank
}

// Whether `rest` is the bits from `done` on.
spec fn is_rest(bits: u64, done: Int, rest: u64) -> Bool {
  0 <= done <= 64 and every k in 0..64 { has_bit(rest, k) == (k >= done and has_bit(bits, k)) }
}

proof fn next_bit_is_listed(bits: u64, done: Int, rest: u64) {
  require is_rest(bits, done, rest), ones(bits, done) < bits.count_ones()

  next = rest.trailing_zeros()
  claim is_listed(bits, next, ones(bits, done)) and is_rest(bits, next + 1, rest & (rest -% 1))

  word_bits.ones_are_counted(bits, 64)
  if rest == 0 {
    word_bits.clear_bits_add_nothing(bits, done, 64)
  } else {
    prove every k in done..next { not has_bit(bits, k) }
    word_bits.clear_bits_add_nothing(bits, done, next)
    prove every k in 0..64 {
      has_bit(rest & (rest - 1), k) == (k > next and has_bit(bits, k))
    } by {
      lowest_bit_is_cleared(rest, k)
    }
  }
}

spec fn are_sent(hands: [u64], size: Int, targets: [u32], from: Int, to: Int) -> Bool {
  0 <= from <= to <= targets.size and every at in from..to { is_sent(hands, size, at, targets[at]) }
}

spec fn tops(hands: [u64], size: Int, index: Int) -> u64 {
  ~(hands.get(index) else 0) & riffles.in_deck(size, index)
}

proof fn bit_of_tops(word: u64, past: Int, k: Int) {
  require 0 <= past < 64, 0 <= k < 64
  claim has_bit(~word & (u64.max_value() >> past), k)
    == (k + past < 64 and not has_bit(word, k)) by bits
}

proof fn tops_are_the_others(hands: [u64], size: Int, index: Int, count: Int) {
  require are_hands(hands, size), 0 <= index < hands.size, 0 <= count <= 64
  decreases count
  claim ones(tops(hands, size, index), count)
    == min(count, size - 64 * index) - ones(hands[index], count)

  if count > 0 {
    tops_are_the_others(hands, size, index, count - 1)
    bit_of_tops(hands[index], max(64 * index + 64 - size, 0), count - 1)
    if 64 * index + count > size {
      riffles.no_hands_are_past_the_deck(hands, size, 64 * index + count - 1)
    }
  }
}

proof fn both_hands_fit(hands: [u64], size: Int, index: Int) {
  require are_hands(hands, size), 0 <= index < hands.size

  (first, end) = (64 * index, 64 * index + 64)
  claim bottoms(hands, end) == bottoms(hands, first) + hands[index].count_ones()
  claim tops(hands, size, index).count_ones() == min(end, size) - first - hands[index].count_ones()
  claim min(end, size) - bottoms(hands, end) <= cut_of(hands, size)

  riffles.a_word_is_counted(hands, index, 64)
  tops_are_the_others(hands, size, index, 64)
  word_bits.ones_are_counted(hands[index], 64)
  word_bits.ones_are_counted(tops(hands, size, index), 64)
  if end <= size {
    riffles.both_hands_move_on(hands, end, size)
  } else {
    riffles.no_hands_are_past_the_deck(hands, size, end)
  }
}

proof fn top_card_is_sent(hands: [u64], size: Int, index: Int, k: Int) {
  require are_hands(hands, size), 0 <= index < hands.size, has_bit(tops(hands, size, index), k)

  first = 64 * index
  claim is_sent(
    hands,
    size,
    first - bottoms(hands, first) + ones(tops(hands, size, index), k),
    first + k,
  )

  bit_of_tops(hands[index], max(first + 64 - size, 0), k)
  tops_are_the_others(hands, size, index, k)
  riffles.a_word_is_counted(hands, index, k)
}

pub proof fn bottom_card_is_sent(hands: [u64], size: Int, index: Int, k: Int) {
  require are_hands(hands, size), 0 <= index < hands.size, has_bit(hands[index], k)

  first = 64 * index
  claim is_sent(
    hands,
    size,
    cut_of(hands, size) + bottoms(hands, first) + ones(hands[index], k),
    first + k,
  )

  riffles.a_word_is_counted(hands, index, k)
  if first + k >= size { riffles.no_hands_are_past_the_deck(hands, size, first + k) }
}

// How many of the cards up to this one lie just under the card that's one lower.
pub spec fn repeats_up_to(cards: [u32], card: Int) -> Int {
  if card <= 1 { return 0 }
  repeats_up_to(cards, card - 1) + Int(place(cards, card) == place(cards, card - 1) + 1)
}

// The same, among the positions before `end`.
spec fn repeats_before(cards: [u32], card: Int, end: Int) -> Int {
  if end <= 1 or end > cards.size { return 0 }
  repeats_before(cards, card, end - 1)
    + Int(cards[end - 1] == cards[end - 2] + 1 and cards[end - 1] <= card)
}

proof fn both_ways_agree(cards: [u32], card: Int) {
  require is_whole(cards), 0 <= card <= cards.size
  decreases card
  claim repeats_up_to(cards, card) == repeats_before(cards, card, cards.size)

  if card > 0 {
    both_ways_agree(cards, card - 1)
    sequences.card_has_a_place(cards, card)
  }
}

proof fn a_repeat_follows_its_card(cards: [u32], at: Int) {
  require is_whole(cards), 1 <= at < cards.size
  claim (moves_of(cards)[at] == 0) == (cards[at] == cards[at - 1] + 1)

  labels = labels_of(cards)
  sequences.merging_undoes_splitting(cards, cards)
  sequences.labels_come_back(labels)
}

proof fn repeats_are_moves(cards: [u32], end: Int) {
  require is_whole(cards), 1 <= end <= cards.size
  decreases end
  claim repeats_before(cards, cards.size, end) == moves_of(cards)[1..end].count(move => move == 0)

  if end > 1 {
    repeats_are_moves(cards, end - 1)
    a_repeat_follows_its_card(cards, end - 1)
  }
}

pub proof fn repeats_are_counted(cards: [u32]) {
  require is_whole(cards)
  claim repeats_up_to(cards, cards.size) == costs.repeats_in(moves_of(cards))

  both_ways_agree(cards, cards.size)
  repeats_are_moves(cards, cards.size)
}
