// Decks as text: one on each line, as card numbers with spaces between them.

import ./deck { Card, Deck, DeckSize }

// The sizes that a file's decks may have. Only this can show that a deck has lost its highest card,
// since what's left is a whole deck that's one smaller.
pub type SizeRule = exactly(DeckSize) | like_the_first | mixed

pub type Mistake =
  | not_a_card(position: Int)
  | flawed(deck.Flaw)
  | wrong_size(size: DeckSize, expected: DeckSize)
  | unlike_the_first(size: DeckSize, first: DeckSize)

pub data BadLine { line_number: Int, mistake: Mistake }

BadLine is Shown {
  fn text(self) -> LogLine {
    reason: LogLine = match @mistake {
      :not_a_card(position) => "item {position} isn't a card number from 1 to {deck.max_cards}"
      :flawed(flaw) => "{flaw}"
      :wrong_size(size, expected) => "the deck's size is {size}, and should be {expected}"
      :unlike_the_first(size, first) =>
        "the deck's size is {size}, but the first deck's is {first} (--mixed allows that)"
    }

    "line {@line_number}: {reason}"
  }
}

pub type Parser { rule: SizeRule, first_size: DeckSize? = none, line_number: Int = 0 }

pub fn Parser.new(rule: SizeRule) -> Parser { Parser { rule } }

// Takes a file's lines in order. Returns none for a blank one.
pub fn Parser.parse(edit self, line: [u8]) -> Deck? fails BadLine {
  @line_number += 1
  var cards = List<Card>()
  for word in line.words() {
    card = parse_card(word) else fail @bad_line(:not_a_card(cards.size + 1))
    cards.push(card)
  }

  if cards.is_empty() { return none }
  parsed = Deck.of(cards) catch flaw { fail @bad_line(:flawed(flaw)) }
  size = parsed.size()
  first = @first_size else size
  match @rule {
    :exactly(expected) => if size != expected { fail @bad_line(:wrong_size(size, expected)) }
    :like_the_first => if size != first { fail @bad_line(:unlike_the_first(size, first)) }
    :mixed => {}
  }

  @first_size = first
  parsed
}

fn Parser.bad_line(self, mistake: Mistake) -> BadLine {
  BadLine { line_number: @line_number, mistake }
}

fn parse_card(word: [u8]) -> Card? { Card.of(try word.parse_digits(10)) }

const piece_size = 1 << 16

// Writes a deck's line in pieces, so that a huge deck's text is never all in memory.
pub fn write<E>(deck: Deck, add: fn([u8]) fails E) {
  var piece = List<u8>()
  for position, card in deck.cards {
    if piece.size >= piece_size {
      add(piece)
      piece.clear()
    }

    piece.extend_number(card, 10)
    piece.push(if position + 1 < deck.size() { ' ' } else { '\n' })
  }

  add(piece)
}
