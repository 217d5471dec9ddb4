// Decks as text: one on each line, as card numbers with spaces between them.

must only panic explicitly

import ./card_text { Page }
import ./chain { Kind }
import ./deck { Card, Deck, DeckSize, is_whole }
import ./long_split { Gatherer, Piece, Splitter }
import ./rising { FlatDecks, Weave, all_moves, are_weaves_of }
import ./spelling { decks_in, is_read_from, numbers_in }

// The sizes that a file's decks may have. Only this can show that a deck has lost its highest card,
// since what's left is a whole deck that's one smaller.
pub type SizeRule = exactly(DeckSize) | like_the_first | mixed

pub spec fn SizeRule.allows(self, size: Int, first_size: Int) -> Bool {
  match self {
    :exactly(expected) => size == expected
    :like_the_first => size == first_size
    :mixed => true
  }
}

pub type Mistake =
  | not_a_card(position: Int)
  | flawed(deck.Flaw)
  | wrong_size(size: DeckSize, expected: DeckSize)
  | unlike_the_first(size: DeckSize, first: DeckSize)

fn Mistake.reason(self) -> LogLine {
  match self {
    :not_a_card(position) => "item {position} isn't a card number from 1 to {deck.max_cards}"
    :flawed(flaw) => "{flaw}"
    :wrong_size(size, expected) => "the deck's size is {size}, and should be {expected}"
    :unlike_the_first(size, first) =>
      "the deck's size is {size}, but the first deck's is {first} (--mixed allows that)"
  }
}

pub data BadLine { line_number: Int, mistake: Mistake }

BadLine is Shown {
  fn text(self) -> LogLine { "line {@line_number}: {@mistake.reason()}" }
}

// A deck in the file that's being added to, numbered from 1.
pub data BadOldDeck { number: Int, mistake: Mistake }

BadOldDeck is Shown {
  fn text(self) -> LogLine { "deck {@number} of the packed file: {@mistake.reason()}" }
}

// What some of a file's lines hold, as far as the first that isn't a deck. This much needs nothing
// from the lines before, so any core can work it out. Its lines are numbered from 1.
//
// A chained deck is checked like any other, but its moves depend on the deck before. So its cards
// are kept in `chained_decks`, as they were written.
pub type Lines {
  pub readonly flat: FlatDecks = FlatDecks {},
  pub readonly chained_decks: List<List<u32>> = [],
  deck_lines: List<Size> = [],
  count: Size = 0,
  pub readonly mistake: Mistake? = none,
  pub readonly contents: ProofOnly<List<Weave>> = proof_only([]),
}
  claim @flat.holds(@contents) and @deck_lines.size == @contents.size
  claim @mistake is not none or @flat.items == all_moves(@contents)
  claim @mistake is not none or every cards in @chained_decks { is_whole(cards) }

pub fn Lines.read(take text: List<u8>, kind: Kind) -> Lines {
  spec decks = decks_in(old text)
  claim (result.mistake is none) == every cards in decks { is_whole(cards) }
  claim if result.mistake is none { are_weaves_of(result.contents, decks) }
  claim if result.mistake is none and kind is :chained { result.chained_decks == decks }

  spec given = text
  spec var done = List<List<u32>>()
  size = text.size
  text.grow_by(card_text.padding, '\n')

  var lines = Lines {}, scratch = List<u32>(), at = 0
  lines.flat.items.reserve_exact(size / 2 + 1)
  while at < size and lines.mistake is none {
    invariant 0 <= at <= size + 1 and decks_in(given) == done + decks_in(given[min(at, size)..])
    invariant if lines.mistake is none {
      are_weaves_of(lines.contents, done) and (kind is :plain or lines.chained_decks == done)
    } else {
      done.last() is some(cards) and not is_whole(cards)
    }

    line_size = text[at..].find_or_end('\n')
    spec cards = numbers_in(given[at..][..line_size])
    spec done = if cards.is_empty() { done } else { done + [cards] }
    lines.count += 1
    lines.add(text[at..], line_size, kind, edit scratch)
    at += line_size + 1
  }

  lines
}

inline fn Lines.add(edit self, text: [u8], size: Size, kind: Kind, edit scratch: List<u32>) {
  proved require @mistake is none and size + card_text.padding <= text.size and text[size] == '\n'

  spec cards = numbers_in(text[..size])
  claim (@mistake is none) == (cards.is_empty() or is_whole(cards))
  claim if @mistake is none and not cards.is_empty() {
    @contents.last() is some(added) and added.is_of(cards) and @contents == old @contents + [added]
  } else {
    @contents == old @contents
  }

  claim if @mistake is none and kind is :chained {
    @chained_decks
      == if cards.is_empty() { old @chained_decks } else { old @chained_decks + [cards] }
  }

  edit items = @flat.items
  first = items.size
  if not card_text.read(text, size, edit items) {
    @mistake = :not_a_card(items.size - first + 1)
    return
  }

  if kind is :chained and items.size > first { @chained_decks.push(items[first..]) }
  if rising.split(edit items[first..], edit scratch) is some(outline) {
    @contents = proof_only(@contents + [Weave { outline, moves: items[first..] }])
    @flat.outlines.push(outline)
    @deck_lines.push(@count)
  } else if items.size > first {
    @mistake = :flawed(flaw_of(items[first..].map(item => Card(item))))
  }
}

// The cards in a part of one long line, as far as the first word that isn't a card.
pub type LinePart { pub readonly cards: Piece, pub readonly has_bad_word: Bool }

pub fn LinePart.read(take text: List<u8>) -> LinePart {
  claim is_read_from(numbers_in(old text), result.cards.cards, not result.has_bad_word)

  size = text.size
  text.grow_by(card_text.padding, '\n')

  var cards = List<u32>()
  cards.reserve_exact(size / 2 + 1)
  has_bad_word = not card_text.read(text, size, edit cards)
  LinePart { cards: Piece.of(cards), has_bad_word }
}

// Names what's wrong with cards that a quicker check has refused.
fn flaw_of(take cards: List<Card>) -> deck.Flaw {
  _ = Deck.of(cards) catch flaw { return flaw }
  panic("a whole deck was refused")
}

// Follows a file's lines in order, to number them and to compare the decks' sizes.
pub type Checker {
  pub readonly rule: SizeRule,
  pub readonly first_size: DeckSize? = none,
  line_count: Size = 0,
}
  claim every method {
    @rule == old @rule and (old @first_size is none or @first_size == old @first_size)
  }

pub fn Checker.new(rule: SizeRule) -> Checker { Checker { rule } }

// A deck that's already packed comes before the text, and isn't one of its lines.
pub fn Checker.accept_old(edit self, size: DeckSize, number: Int) fails BadOldDeck {
  spec first = old @first_size else size
  claim succeeds == @rule.allows(size, first)
  claim if succeeds { @first_size == first }

  if @size_mistake(size) is some(mistake) { fail BadOldDeck { number, mistake } }
  @first_size = @first_size else size
}

pub fn Checker.accept(edit self, lines: Lines) fails BadLine {
  spec outlines = lines.flat.outlines
  spec first = old @first_size else outlines.first()?.size
  claim succeeds
    == (lines.mistake is none
      and every outline in outlines { @rule.allows(outline.size, first else 0) })
  claim if succeeds { @first_size == first }

  spec before = self
  spec first_size = @first_size else outlines.first()?.size
  for i, outline in lines.flat.outlines {
    invariant @rule == before.rule
      and @first_size == if i == 0 { before.first_size } else { first_size }

    @accept_size(outline.size, lines.deck_lines[i])
  }

  if lines.mistake is some(mistake) { fail @bad_line(lines.count, mistake) }
  @line_count = Size.of(@line_count + lines.count) else panic("2^56 lines would take years to read")
}

pub fn Checker.accept_part(self, take part: LinePart, edit line: Gatherer) fails BadLine {
  claim line.gathered() == old line.gathered() + old part.cards.cards
  claim fails == old part.has_bad_word

  line.add(take part.cards)
  if part.has_bad_word { fail @bad_line(1, :not_a_card(line.size + 1)) }
}

// Ends a line that came in parts. Returns none if it was blank.
pub fn Checker.accept_long(edit self, take line: Gatherer) -> Splitter? fails BadLine {
  spec cards = old line.gathered()
  spec first = old @first_size else cards.size
  claim succeeds == (cards.is_empty() or (is_whole(cards) and @rule.allows(cards.size, first)))
  claim if succeeds {
    if result is some(splitter) {
      splitter.cards == cards and splitter.given.is_empty() and @first_size == first
    } else {
      cards.is_empty() and @first_size == old @first_size
    }
  }

  if line.size == 0 {
    @line_count += 1
    return none
  }

  if not line.is_whole() { fail @bad_line(1, :flawed(flaw_of(line.cards()))) }
  @accept_size(line.size, 1)
  @line_count += 1
  line.split()
}

// `line` counts from the last that was accepted.
fn Checker.bad_line(self, line: Size, mistake: Mistake) -> BadLine {
  BadLine { line_number: @line_count + line, mistake }
}

inline fn Checker.accept_size(edit self, size: DeckSize, line: Size) fails BadLine {
  if @size_mistake(size) is some(mistake) { fail @bad_line(line, mistake) }
  @first_size = @first_size else size
}

fn Checker.size_mistake(self, size: DeckSize) -> Mistake? {
  first = @first_size else size
  match @rule {
    :exactly(expected) if size != expected => :wrong_size(size, expected)
    :like_the_first if size != first => :unlike_the_first(size, first)
    :exactly(_) | :like_the_first | :mixed => none
  }
}

const piece_size = 1 << 13

// Writes a deck's line in pieces, so that a huge deck's text is never all in memory.
pub fn write<E>(deck: Deck, add: fn([u8]) fails E) {
  var page = Page.new()
  for first in 0..deck.size() by piece_size {
    page.clear()
    page.add(deck.cards[first..].first_items(piece_size).map(card => u32(card)), deck.size())
    if first + piece_size >= deck.size() { page.end_line() }
    add(page.text())
  }
}
