import ./samples { Recipe }

fn check_cards(cards: [u32], piece_size: Int) {
  var gatherer = Gatherer.new(), expected = copy cards, scratch = List<u32>()
  gatherer.add(Piece.of([]))
  for piece in cards.chunks(piece_size) { gatherer.add(Piece.of(piece)) }
  expect gatherer.cards() == cards.map(card => Card(card))

  outline = rising.split(edit expected, edit scratch)
  expect gatherer.is_whole() == (outline is not none)
  if outline is none { return }

  var splitter = gatherer.split(), moves = List<u32>(), piece = Moves.new()
  while splitter.next(edit piece) { moves.extend(piece.items) }
  expect splitter.outline == outline and moves == expected
}

test "a deck splits the same in pieces" (recipe: Recipe, piece_size: u8) {
  check_cards(recipe.deck().numbers(), Int(piece_size) + 1)
}

test "a deck that ends at the edge of a word of bits splits the same in pieces" {
  extra_cards = u8(each(62, 63, 64, 126, 127, 128))
  check_cards(
    Recipe { extra_cards, swaps: each(0, 200), is_reversed: true, seed: 1 }.deck().numbers(),
    1,
  )
}

test "a changed card is noticed" (recipe: Recipe, at: u8, card: Card) {
  var cards = recipe.deck().numbers()
  for changed in [u32(card), u32(1 + Int(card) % cards.size)] {
    cards[Int(at) % cards.size] = changed
    check_cards(cards, 7)
  }
}

test "a stray huge number takes no room" {
  var gatherer = Gatherer.new()
  gatherer.add(Piece.of([1, u32.max_value()]))
  expect gatherer.marks.is_empty() and not gatherer.is_whole()
}
