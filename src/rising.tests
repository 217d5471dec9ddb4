import ./samples { Recipe, all_decks }

// Goes through the deck again and again, picking out the next card each time that it's reached.
// Each pass picks out one rising sequence.
fn plain_split(cards: [Card]) -> Weave {
  var labels = List.filled(cards.size, u32(0)), wanted = 1, passes = 0
  while wanted <= cards.size {
    for position, card in cards {
      if card == wanted {
        labels[position] = u32(passes)
        wanted += 1
      }
    }

    passes += 1
  }

  Weave { sequence_count: passes, labels }
}

test "sequences, worked by hand" {
  expect split(Deck.of([1, 4, 2, 5, 3])) == Weave { sequence_count: 2, labels: [0, 1, 0, 1, 0] }
  expect split(Deck.of([1, 2, 3])) == Weave { sequence_count: 1, labels: [0, 0, 0] }
  expect split(Deck.of([3, 2, 1])) == Weave { sequence_count: 3, labels: [2, 1, 0] }
}

fn check_deck(deck: Deck) {
  weave = split(deck)
  expect weave == plain_split(deck.cards)
  expect merge(weave).cards == deck.cards
}

test "every small deck splits as the plain version does, and merges back" {
  for size in 1..=6 {
    for deck in all_decks(size) { check_deck(deck) }
  }
}

test "so does a generated deck" (recipe: Recipe) { check_deck(recipe.deck()) }

test "so does a deck that ends at the edge of a word of bits" {
  extra_cards = u8(each(62, 63, 64, 126, 127, 128))
  check_deck(Recipe { extra_cards, swaps: each(0, 200), is_reversed: true, seed: 1 }.deck())
}

test "labels that no split would give still merge into a whole deck" {
  expect merge(Weave { sequence_count: 3, labels: [0, 2, 2, 0] }).cards == [1, 3, 4, 2]
}
