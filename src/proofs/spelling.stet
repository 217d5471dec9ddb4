part of spelling

// So a line that's written in pieces is the same.
pub proof fn spelling_joins(front: [u32], back: [u32]) {
  decreases back.size
  claim spelled(front + back) == spelled(front) + spelled(back)

  if back.size > 0 { spelling_joins(front, back[..back.size - 1]) }
}

pub spec fn starts_word(line: [u8], at: Int) -> Bool {
  0 <= at < line.size and not line[at].is_space() and (at == 0 or line[at - 1].is_space())
}

pub spec fn word_at(line: [u8], at: Int) -> [u8] {
  if 0 <= at <= line.size { line[at..line.word_end(at)] } else { [] }
}

// The numbers of the words that start before `end`.
pub spec fn numbers_before(line: [u8], end: Int) -> List<u32> {
  if end <= 0 { return [] }

  earlier = numbers_before(line, end - 1)
  if starts_word(line, end - 1) { earlier + [card_in(word_at(line, end - 1))] } else { earlier }
}

pub proof fn no_words_start(line: [u8], from: Int, to: Int) {
  require 0 <= from <= to, every at in from..to { not starts_word(line, at) }
  decreases to
  claim numbers_before(line, to) == numbers_before(line, from)

  if from < to { no_words_start(line, from, to - 1) }
}

pub proof fn earlier_numbers_come_first(line: [u8], from: Int, to: Int) {
  require 0 <= from <= to
  decreases to
  claim numbers_before(line, from).is_prefix_of(numbers_before(line, to))

  if from < to { earlier_numbers_come_first(line, from, to - 1) }
}

pub proof fn words_are_found_by_their_starts(line: [u8], from: Int) {
  require 0 <= from <= line.size, from == 0 or from == line.size or line[from].is_space()
  decreases line.size - from
  claim numbers_before(line, line.size) == numbers_before(line, from) + numbers_in(line[from..])

  start = line.word_start(from)
  no_words_start(line, from, start)
  if start < line.size {
    end = line.word_end(start)
    no_words_start(line, start + 1, end)
    words_are_found_by_their_starts(line, end)
  }
}

proof fn a_written_card_reads_back(card: u32) {
  claim numbers_in(decimal(card)) == [card] and not decimal(card).has('\n')

  number_reads_back(card, 0)
}

proof fn written_cards_read_back(cards: [u32]) {
  decreases cards.size
  claim numbers_in(spelled(cards)) == cards and not spelled(cards).has('\n')

  if cards.last() is some(last) {
    written_cards_read_back(cards[..cards.size - 1])
    a_written_card_reads_back(last)
  }
}

proof fn a_written_line_reads_back(cards: [u32]) {
  require cards.size > 0
  claim decks_in(ended(spelled(cards))) == [cards]

  written_cards_read_back(cards)
}
