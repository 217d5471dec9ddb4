// How decks are written as text, for proofs. card_text is proved to write and read just this.

part proofs/spelling

// Each card's number, with a space after it.
pub spec fn spelled(cards: [u32]) -> List<u8> {
  claim result.size >= 2 * cards.size and (cards.is_empty() or result[result.size - 1] == ' ')

  last = cards.last() else return []
  spelled(cards[..cards.size - 1]) + decimal(last) + [' ']
}

// The same text, with a line's end in place of its last byte.
pub spec fn ended(text: [u8]) -> List<u8> { text[..max(text.size - 1, 0)] + ['\n'] }

// Each deck on a line of its own.
pub spec fn text_of(decks: [List<u32>]) -> List<u8> {
  last = decks.last() else return []
  text_of(decks[..decks.size - 1]) + ended(spelled(last))
}

// The card that a word names, or 0 if it isn't one.
pub spec fn card_in(word: [u8]) -> u32 {
  if word.parse_digits(10) is some(number) and 0 <= number < 1 << 32 { u32(number) } else { 0 }
}

pub spec fn numbers_in(line: [u8]) -> List<u32> { line.word_list().map(word => card_in(word)) }

// Whether `cards` is the numbers up to the first 0, and `is_good` says that there's no 0.
pub spec fn is_read_from(numbers: [u32], cards: [u32], is_good: Bool) -> Bool {
  cards.is_prefix_of(numbers)
    and (every card in cards { card >= 1 })
    and if is_good { cards.size == numbers.size } else { numbers.get(cards.size) == 0 }
}
