import ./samples { Recipe, in_order, line_of }

fn parse_all(text: Str, rule: SizeRule = :like_the_first) -> List<List<u32>> {
  var checker = Checker.new(rule), decks = List<List<u32>>(), scratch = List<u32>(), at = 0
  lines = Lines.read(copy text.bytes, :plain)
  checker.accept(lines)
  for outline in lines.flat.outlines {
    var items = copy lines.flat.items[at..][..outline.size]
    rising.merge(outline, edit items, edit scratch)
    decks.push(items)
    at += outline.size
  }

  decks
}

fn text_of(deck: Deck) -> List<u8> {
  var text = List<u8>()
  write(deck, piece => text.extend(piece))
  text
}

test "spacing and blank lines don't matter" {
  expect parse_all("2 1 3\n\n \t\n\t1  03\t2 \r\n") == [[2, 1, 3], [1, 3, 2]]
}

test "anything but a card number is refused" {
  word = each("0", "-2", "+2", "2.0", "2,", "two", "4294967298", "99999999999999999999999")
  expect parse_all("\n1 {word} 3") fails BadLine { line_number: 2, mistake: :not_a_card(2) }
}

test "a missing or repeated card is refused" {
  expect parse_all("1 2\n2 2") fails BadLine { line_number: 2, mistake: :flawed(:repeated(2)) }
  expect parse_all("1 3", :mixed) fails BadLine { line_number: 1, mistake: :flawed(:missing(2)) }
}

test "a deck that's lost its highest card is caught by its size" {
  expect parse_all("1 2 3\n2 1") fails BadLine { line_number: 2, mistake: :unlike_the_first(2, 3) }
  expect parse_all("2 1\n1 2 3") fails BadLine { line_number: 2, mistake: :unlike_the_first(3, 2) }
  expect parse_all("2 1", :exactly(3)) fails BadLine { line_number: 1, mistake: :wrong_size(2, 3) }
  expect parse_all("2 1", :exactly(2)) == [[2, 1]]
  expect parse_all("1 2 3\n2 1", :mixed) == [[1, 2, 3], [2, 1]]
}

test "what's written reads back" (recipe: Recipe) {
  expect parse_all(text_of(recipe.deck()).utf8_lossy()) == [recipe.deck().numbers()]
}

test "a line of several pieces is written whole" {
  cards = in_order(15_000)
  expect text_of(Deck.of(cards)) == (line_of(cards) + "\n").bytes
}
