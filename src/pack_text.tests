import random { Rng }
import ./chain { Kind }
import ./deck_text { Mistake, SizeRule }
import ./reference
import ./samples { Session, in_order, line_of }
import ./text_input { byte_order_mark }

// A text that arrives in pieces of up to `max_piece` bytes.
type Trickle {
  text: List<u8>,
  max_piece: Size,
  at: Size = 0,
  rng: Rng = random.new(1),
  has_ended: Bool = false,
}

fn Trickle.next(edit self) -> List<u8>? {
  if @has_ended { panic("a terminal would wait for more") }
  @has_ended = @at == @text.size
  if @has_ended { return none }
  piece = copy @text[@at..].first_items(@rng.between(1, @max_piece))
  @at += piece.size
  piece
}

fn packed(text: [u8], rule: SizeRule, max_piece: Size, long_line: Size, kind: Kind) -> List<u8> {
  job = Job.new(rule, kind)
  pack(Trickle { text, max_piece }, (edit source) => source.next(), job, long_line).finish()
}

// It's tried as each kind, with every line counting as long, with none, and with some.
fn check_text(text: [u8], rule: SizeRule, max_piece: Size) {
  for long_line in [0, 100, default_long_line] {
    for kind in Kind.all { check_limit(text, rule, max_piece, long_line, kind) }
  }
}

fn check_limit(text: [u8], rule: SizeRule, max_piece: Size, long_line: Size, kind: Kind) {
  decks = reference.parse(text, rule) catch expected {
    _ = packed(text, rule, max_piece, long_line, kind) catch BadLine(bad_line) {
      expect bad_line == expected
      return
    }

    panic("a bad text was packed")
  }

  if decks.is_empty() {
    expect packed(text, rule, max_piece, long_line, kind) fails NoDecks {}
  } else {
    expect packed(text, rule, max_piece, long_line, kind) == reference.pack(decks, kind)
  }
}

// Mostly decks of one size, with now and then a mistake of each kind, and untidy spacing.
fn any_text(size: Size, seed: u32) -> List<u8> {
  var rng = random.new(seed), text = List<u8>()
  if rng.chance(0.2) { text.extend(byte_order_mark) }
  for _ in 0..rng.below(7) {
    var words = in_order(if rng.chance(0.1) { rng.below(60) } else { size }).map(card => "{card}")
    for _ in 0..rng.below(words.size + 1) {
      words.swap(rng.below(words.size), rng.below(words.size))
    }

    while rng.chance(0.1) and not words.is_empty() {
      words[rng.below(words.size)] = ["1", "2", "0", "x", "{size + 1}", "4294967295"][rng.below(6)]
    }

    text.extend(words.join([" ", " ", "\t 0"][rng.below(3)]))
    text.extend(["\n", "\n", "\r\n", " \n\n"][rng.below(4)])
  }

  if rng.chance(0.3) { text.pop() }
  text
}

test "any text packs, or is refused, as by the reference version" (size: u8, piece: u8, seed: u32) {
  deck_size = Int(size % 80) + 1
  rule = [SizeRule.like_the_first, :mixed, :exactly(deck_size)][seed % 3]
  check_text(any_text(deck_size, seed), rule, Int(piece) + 1)
}

test "a chain goes on across blank lines, and from short lines to long" (
  session: Session,
  pads: u8,
) {
  var text = ""
  for i, cards in session.decks() {
    padding = " ".repeat(1500 * Int((pads >> (i % 8)) & 1))
    text.add(line_of(cards) + padding + "\n" + padding + "\n")
  }

  check_limit(text, :mixed, max_piece: 200, long_line: 1200, kind: :chained)
}

test "only a whole byte-order mark at the very start is dropped" {
  text: List<u8> = each(
    concat([byte_order_mark]),
    concat([byte_order_mark, "1"]),
    concat([byte_order_mark, byte_order_mark, "1"]),
    concat(["1\n", byte_order_mark, "1"]),
    [0xef, 0xbb],
  )

  check_text(text, :mixed, each(1, 100))
}

test "blank lines of any length are no decks, and don't hide one" {
  blank = each("", "\n", " \t\r\n\n ", " ".repeat(300), " ".repeat(300) + "\n\n")
  (text, max_piece) = (each("", byte_order_mark) + blank, each(1, 100))
  expect packed(text, :like_the_first, max_piece, each(0, 100), each(Kind.all)) fails NoDecks {}
  check_text("{text}\n2 1\n{blank}", :like_the_first, max_piece)
}

test "a wrong size is reported before a mistake on a later line" {
  expect packed(
    "1 2\n\n1\nx\n",
    :like_the_first,
    each(1, 100),
    each(0, 100),
    each(Kind.all),
  ) fails BadLine { line_number: 3, mistake: Mistake.unlike_the_first(1, 2) }
}

// Each part is kept until the line ends, and takes about 60 bytes besides its cards.
test "a long line that arrives a card at a time is kept in few parts" {
  text = concat([line_of(in_order(200_000))])
  var input = Input.new(Trickle { text, max_piece: 7 }, default_long_line)
  expect input.next_lines((edit source) => source.next()) is none and input.is_in_long_line

  var part_count = 0
  while input.next_line_part((edit source) => source.next()) is not none { part_count += 1 }
  expect part_count <= 100
}

test "a long line that arrives a card at a time packs as by the reference version" {
  cards = in_order(2000).sorted_by(card => card % 7)
  text = concat([line_of(cards), each("", " ", "\n1")])
  check_limit(text, :mixed, max_piece: 7, long_line: 3200, kind: each(Kind.all))
}
