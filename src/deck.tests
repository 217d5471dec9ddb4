test "a whole deck keeps its order" {
  expect Deck.of([1]).cards == [1]
  expect Deck.of([3, 1, 2]).cards == [3, 1, 2]
}

test "a flaw names the card" {
  expect Deck.of([]) fails :empty
  expect Deck.of([1, 2, 2]) fails :repeated(2)
  expect Deck.of([1, 4, 2]) fails :missing(3)
  expect Deck.of([2]) fails :missing(1)
  expect Deck.of([1, max_cards, 3]) fails :missing(2)
}

type LowCard = Card where it <= 5

test "a deck is accepted just when it sorts to 1, 2, 3 and so on" (low: List<LowCard>) {
  cards = low.map(card => Card(card))
  deck = Deck.of(cards) catch flaw {
    match flaw {
      :empty => expect cards.is_empty()
      :too_large => panic("no test has that many cards")
      :repeated(card) => expect cards.count(other => other == card) > 1
      :missing(card) => expect 1 <= card <= cards.size and cards.all(other => other != card)
    }

    return
  }

  expect deck.cards.sorted() == List.filled_by(cards.size, i => Card(i + 1))
}
