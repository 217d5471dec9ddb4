// How decks are written as text, for proofs. card_text is proved to write and read just this.

part proofs/spelling

// Each card's number, with a space after it.
pub spec fn spelled(cards: [u32]) -> List<u8> {
  claim result.size >= 2 * cards.size and (cards.is_empty() or result[result.size - 1] == ' ')

  last = cards.last() else return []
  spelled(cards[..cards.size - 1]) + decimal(last) + [' ']
}

// The same text, with a line's end in place of its last byte.
pub spec fn ended(text: [u8]) -> List<u8> { text[..max(text.size - 1, 0)] + ['\n'] }

// Each deck on a line of its own.
pub spec fn text_of(decks: [List<u32>]) -> List<u8> {
  last = decks.last() else return []
  text_of(decks[..decks.size - 1]) + ended(spelled(last))
}
