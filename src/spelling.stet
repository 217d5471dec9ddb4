// How decks are written as text, for proofs. card_text is proved to write and read just this.

part proofs/spelling

// Each card's number, with a space after it.
pub spec fn spelled(cards: [u32]) -> List<u8> {
  claim result.size >= 2 * cards.size and (cards.is_empty() or result[result.size - 1] == ' ')

  last = cards.last() else return []
  spelled(cards[..cards.size - 1]) + decimal(last) + [' ']
}

// The same text, with a line's end in place of its last byte.
pub spec fn ended(text: [u8]) -> List<u8> { text[..max(text.size - 1, 0)] + ['\n'] }

// Each deck on a line of its own.
pub spec fn text_of(decks: [List<u32>]) -> List<u8> {
  last = decks.last() else return []
  text_of(decks[..decks.size - 1]) + ended(spelled(last))
}

// The card that a word names, or 0 if it isn't one.
pub spec fn card_in(word: [u8]) -> u32 {
  if word.parse_digits(10) is some(number) and 0 <= number < 1 << 32 { u32(number) } else { 0 }
}

pub spec fn numbers_in(line: [u8]) -> List<u32> { line.word_list().map(word => card_in(word)) }

// Whether `cards` is the numbers up to the first 0, and `is_good` says that there's no 0.
pub spec fn is_read_from(numbers: [u32], cards: [u32], is_good: Bool) -> Bool {
  cards.is_prefix_of(numbers)
    and (every card in cards { card >= 1 })
    and if is_good { cards.size == numbers.size } else { numbers.get(cards.size) == 0 }
}

// The numbers on each line that isn't blank.
pub spec fn decks_in(text: [u8]) -> List<List<u32>> {
  decreases text.size

  end = text.find_or_end('\n')
  later = if end < text.size { decks_in(text[end + 1..]) } else { [] }
  if numbers_in(text[..end]).is_empty() { later } else { [numbers_in(text[..end])] + later }
}

// A line can be read in parts, if it's cut after spaces.
pub proof fn a_line_can_be_cut(front: [u8], back: [u8]) {
  require front.is_empty()
    or back.is_empty()
    or front[front.size - 1].is_space()
    or back[0].is_space()
  decreases front.size
  claim numbers_in(front + back) == numbers_in(front) + numbers_in(back)

  start = front.word_start(0)
  if start < front.size {
    end = front.word_end(start)
    a_line_can_be_cut(front[end..], back)
  }
}

// So can a text, if it's cut after lines' ends.
pub proof fn a_text_can_be_cut(front: [u8], back: [u8]) {
  require front.is_empty() or front[front.size - 1] == '\n'
  decreases front.size
  claim decks_in(front + back) == decks_in(front) + decks_in(back)

  if front.size > 0 {
    end = front.find_or_end('\n')
    a_text_can_be_cut(front[end + 1..], back)
  }
}

pub proof fn written_decks_read_back(decks: [List<u32>]) {
  require every cards in decks { cards.size > 0 }
  decreases decks.size
  claim decks_in(text_of(decks)) == decks

  if decks.last() is some(last) {
    written_decks_read_back(decks[..decks.size - 1])
    a_written_line_reads_back(last)
    a_text_can_be_cut(text_of(decks[..decks.size - 1]), ended(spelled(last)))
  }
}
