part of small_decks

spec fn is_plan(plan: Targets, hands: u64, size: Int) -> Bool {
  size <= max_size and every at in 0..size { is_sent([hands], size, at, plan[at]) }
}

proof fn cards_follow_the_plan(cards: [u32], plan: Targets, hands: u64) {
  require is_whole(cards), is_plan(plan, hands, cards.size)
  claim is_whole(riffled(cards, [hands]))
  claim every card in 1..cards.size + 1 {
    place(cards, card) < cards.size
      and place(riffled(cards, [hands]), card) == plan[place(cards, card)]
  } by {
    sequences.card_has_a_place(cards, card)
  }

  riffles.a_riffled_deck_is_whole(cards, [hands])
}

proof fn masks_are_counted(cards: [u32], starts: u64, repeats: u64, count: Int) {
  require cards.size >= 1, 0 <= count <= 64
  require every k in 0..64 {
    has_bit(starts, k) == (k < cards.size - 1 and place(cards, k + 2) < place(cards, k + 1))
      and has_bit(repeats, k)
        == (k < cards.size - 1 and place(cards, k + 2) == place(cards, k + 1) + 1)
  }

  decreases count
  claim ones(starts, count) == label_of(cards, min(count + 1, cards.size))
  claim ones(repeats, count) == repeats_up_to(cards, min(count + 1, cards.size))

  if count > 0 { masks_are_counted(cards, starts, repeats, count - 1) }
}

proof fn masked_hands_fit(word: u64, size: SmallSize) {
  mask = u64.max_value() >> (64 - size)
  claim are_hands([word & mask], size)
}

proof fn ones_grow(word: u64, from: Int, to: Int) {
  require 0 <= from <= to
  decreases to
  claim ones(word, from) <= ones(word, to)

  if from < to { ones_grow(word, from, to - 1) }
}

proof fn flipped_bits_are_the_others(word: u64, count: Int) {
  require 0 <= count <= 64
  decreases count
  claim ones(~word, count) == count - ones(word, count)

  if count > 0 { flipped_bits_are_the_others(word, count - 1) }
}

proof fn both_lists_fit(hands: u64, size: SmallSize) {
  require are_hands([hands], size)
  claim ones(hands, size) == hands.count_ones() and ones(~hands, size) == size - hands.count_ones()
  claim cut_of([hands], size) == size - hands.count_ones()

  riffles.hands_are_counted([hands], size)
  riffles.a_word_is_counted([hands], 0, size)
  flipped_bits_are_the_others(hands, size)
}

proof fn top_card_is_sent(hands: u64, size: SmallSize, k: Int) {
  require has_bit(~hands, k), ones(~hands, k) < ones(~hands, size)
  claim is_sent([hands], size, ones(~hands, k), k)

  if k >= size { ones_grow(~hands, size, k) }
  flipped_bits_are_the_others(hands, k)
  riffles.a_word_is_counted([hands], 0, k)
  prove not has_bit(hands, k) by bits
}

// The prover tries every entry of the table, and needn't follow how it's made.
fn is_right(table: [[u64; 256]; 8]) -> Bool {
  every k in 0..8 {
    every byte in 0..256 {
      every rank in 0..8 { is_entry_right(table[k][byte], k, u8(byte), rank) }
    }
  }
}

fn is_entry_right(entry: u64, k: Int, byte: u8, rank: Int) -> Bool {
  require 0 <= k < 8, 0 <= rank < 8

  bit = Int(u8.wrap(entry >> (8 * rank))) - 8 * k
  rank >= byte.count_ones()
    or (0 <= bit < 8 and (byte >> bit) & 1 == 1 and low_ones(byte, bit) == rank)
}

fn low_ones(byte: u8, count: Int) -> Int {
  require 0 <= count <= 8

  (u64(byte) & ((u64(1) << count) - 1)).count_ones()
}

proof fn a_byte_is_counted(bits: u64, k: Int, count: Int) {
  require 0 <= k < 8, 0 <= count <= 8
  decreases count

  byte = byte_of(bits, k)
  claim ones(bits, 8 * k + count) == ones(bits, 8 * k) + low_ones(byte, count)
  claim count == 8 or has_bit(bits, 8 * k + count) == ((byte >> count) & 1 == 1) by bits

  if count > 0 {
    a_byte_is_counted(bits, k, count - 1)
    prove low_ones(byte, count)
      == low_ones(byte, count - 1) + Int((byte >> (count - 1)) & 1 == 1) by bits
  }
}

proof fn an_entry_is_right(k: Int, byte: u8, rank: Int) {
  require 0 <= k < 8, 0 <= rank < 8
  claim is_entry_right(bit_positions[k][byte], k, byte, rank)

  prove is_right(bit_positions)
}

proof fn a_byte_is_listed(bits: u64, k: Int) {
  require 0 <= k < 8

  byte = byte_of(bits, k)
  entry = bit_positions[k][byte]
  claim byte.count_ones() <= 8 and ones(bits, 8 * k + 8) == ones(bits, 8 * k) + byte.count_ones()
  claim every rank in 0..min(byte.count_ones(), 8) {
    is_listed(bits, byte_of(entry, rank), ones(bits, 8 * k) + rank)
  } by {
    an_entry_is_right(k, byte, rank)
    a_byte_is_counted(bits, k, byte_of(entry, rank) - 8 * k)
  }

  a_byte_is_counted(bits, k, 8)
}
