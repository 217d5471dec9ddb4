part of long_split

spec fn is_seen(cards: [u32], card: Int) -> Bool { place(cards, card) < cards.size }

// A card that hasn't turned up yet counts as lying below all that have.
spec fn is_start(cards: [u32], card: Int) -> Bool { place(cards, card) < place(cards, card - 1) }

spec fn is_marked(marks: [Marks], cards: [u32], card: Int) -> Bool {
  0 <= card < 64 * marks.size
    and has_bit(marks[card / 64].seen, card % 64) == is_seen(cards, card)
    and has_bit(marks[card / 64].starts, card % 64) == is_start(cards, card)
}

spec fn are_marks(marks: [Marks], cards: [u32]) -> Bool {
  opaque
  (every card in cards { 1 <= card < 64 * marks.size })
    and every card in 0..64 * marks.size { is_marked(marks, cards, card) }
}

proof fn marks_can_grow(before: [Marks], after: [Marks], cards: [u32]) {
  require are_marks(before, cards), before.size <= after.size
  require every i in 0..after.size {
    after[i] == if i < before.size { before[i] } else { Marks {} }
  }

  claim are_marks(after, cards)
}

proof fn card_is_marked(before: [Marks], after: [Marks], cards: [u32], card: u32) {
  require are_marks(before, cards), 1 <= card < 64 * before.size

  word = before[card / 64]
  flag = u64(not has_bit(before[(card - 1) / 64].seen, (card - 1) % 64))

  require after == before.with_item_at(card / 64, Marks {
    seen: word.seen | (u64(1) <<% (card % 64)),
    starts: word.starts | (flag <<% (card % 64)),
  })

  claim are_marks(after, cards + [card])

  prove is_marked(before, cards, card - 1)
}

spec fn seen_below(cards: [u32], limit: Int) -> Int {
  if limit <= 0 {
    0
  } else {
    seen_below(cards, limit - 1) + Int(is_seen(cards, limit - 1))
  }
}

spec fn starts_below(cards: [u32], limit: Int) -> Int {
  claim 0 <= result <= max(limit, 0)

  if limit <= 0 {
    0
  } else {
    starts_below(cards, limit - 1) + Int(is_start(cards, limit - 1))
  }
}

proof fn marks_are_counted(marks: [Marks], cards: [u32], index: Int, count: Int) {
  require are_marks(marks, cards), 0 <= index < marks.size, 0 <= count <= 64
  decreases count
  claim seen_below(cards, 64 * index + count)
    == seen_below(cards, 64 * index) + ones(marks[index].seen, count)
  claim starts_below(cards, 64 * index + count)
    == starts_below(cards, 64 * index) + ones(marks[index].starts, count)

  if count > 0 {
    marks_are_counted(marks, cards, index, count - 1)
    prove is_marked(marks, cards, 64 * index + count - 1)
  }
}

proof fn seen_cards_are_counted(marks: [Marks], cards: [u32], count: Int) {
  require are_marks(marks, cards), 0 <= count <= marks.size
  decreases count
  claim marks[..count].sum(word => word.seen.count_ones()) == seen_below(cards, 64 * count)

  if count > 0 {
    seen_cards_are_counted(marks, cards, count - 1)
    marks_are_counted(marks, cards, count - 1, 64)
    ones_are_counted(marks[count - 1].seen, 64)
  }
}

proof fn starts_are_counted(marks: [Marks], cards: [u32], index: Int, count: Int) {
  require are_marks(marks, cards), 0 <= index < marks.size, 1 <= count <= 64
  claim starts_below(cards, 64 * index + count)
    == starts_below(cards, 64 * index) + (marks[index].starts <<% (64 - count)).count_ones()

  marks_are_counted(marks, cards, index, count)
  ones_are_counted(marks[index].starts, count)
}

proof fn all_seen_if_counted(cards: [u32], limit: Int) {
  require limit >= 1, every card in cards { 1 <= card <= cards.size }
  decreases limit

  most = min(limit - 1, cards.size)
  claim seen_below(cards, limit) <= most
  claim (seen_below(cards, limit) == most) == every card in 1..most + 1 { is_seen(cards, card) }

  if limit > 1 { all_seen_if_counted(cards, limit - 1) }
}

// n cards from 1 to n are all different just when each of those numbers is among them.
proof fn whole_if_all_are_seen(cards: [u32], highest: u32, limit: Int) {
  require is_highest(highest, cards), every card in cards { card >= 1 }
  claim if is_whole(cards) { highest == cards.size }
  claim if 0 < cards.size and highest == cards.size and highest < limit {
    is_whole(cards) == (seen_below(cards, limit) == cards.size)
  }

  if is_whole(cards) { sequences.card_has_a_place(cards, cards.size) }

  if 0 < cards.size and highest == cards.size and highest < limit {
    all_seen_if_counted(cards, limit)
    if seen_below(cards, limit) == cards.size {
      wanted = range_list(1, cards.size + 1)
      prove every card in wanted { is_seen(cards, card) and cards.has(u32.wrap(card)) }
      pigeonhole(wanted, card => u32.wrap(card), cards)
    }
  }
}

// Card 1 always starts a sequence, so a card's label is one less than the starts up to it.
proof fn starts_below_is_a_label(cards: [u32], limit: Int) {
  require is_whole(cards), limit >= 2
  decreases limit
  claim starts_below(cards, limit) == label_of(cards, min(limit - 1, cards.size)) + 1

  if limit > 2 {
    starts_below_is_a_label(cards, limit - 1)
  } else {
    sequences.card_has_a_place(cards, 1)
  }
}

spec fn starts_up_to(starts: [Starts], card: Int) -> Int {
  word = starts.get(card / 64) else return 0
  if card < 0 { 0 } else { word.before + (word.bits <<% (63 - card % 64)).count_ones() }
}

spec fn are_starts(starts: [Starts], cards: [u32]) -> Bool {
  every card in 1..cards.size + 1 { starts_up_to(starts, card) == label_of(cards, card) + 1 }
}

proof fn starts_give_labels(marks: [Marks], starts: [Starts], cards: [u32]) {
  require is_whole(cards), are_marks(marks, cards), starts.size == marks.size
  require every i in 0..starts.size {
    starts[i].bits == marks[i].starts and starts[i].before == starts_below(cards, 64 * i)
  }

  claim cards.size < 64 * marks.size
  claim every card in 1..cards.size + 1 {
    starts_up_to(starts, card) == label_of(cards, card) + 1
  } by {
    starts_are_counted(marks, cards, card / 64, card % 64 + 1)
    starts_below_is_a_label(cards, card + 1)
  }

  sequences.card_has_a_place(cards, cards.size)
}
