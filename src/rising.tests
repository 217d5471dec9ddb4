import ./deck { Card, Deck }
import ./samples { Recipe, all_decks }

data Labeling { sequence_count: Int, labels: List<u32> }

// Goes through the deck again and again, picking out the next card each time that it's reached.
// Each pass picks out one rising sequence.
fn split_by_passes(cards: [Card]) -> Labeling {
  var labels = List.filled(cards.size, u32(0)), wanted = 1, passes = 0
  while wanted <= cards.size {
    for position, card in cards {
      if card == wanted {
        labels[position] = u32(passes)
        wanted += 1
      }
    }

    passes += 1
  }

  Labeling { sequence_count: passes, labels }
}

fn moves_from_labels(labeling: Labeling) -> List<u32> {
  List.filled_by(labeling.labels.size, at => {
    if at == 0 { return labeling.labels[0] }
    (previous, label) = (labeling.labels[at - 1], labeling.labels[at])
    if label == previous { 0 } else if label > previous { label } else { label + 1 }
  })
}

test "sequences, worked by hand" {
  expect split_by_passes([1, 4, 2, 5, 3]) == Labeling { sequence_count: 2, labels: [0, 1, 0, 1, 0] }
  expect split_by_passes([1, 2, 3]) == Labeling { sequence_count: 1, labels: [0, 0, 0] }
  expect split_by_passes([3, 2, 1]) == Labeling { sequence_count: 3, labels: [2, 1, 0] }

  var items: List<u32> = [4, 2, 3, 1], scratch = List<u32>()
  expect split(edit items, edit scratch) == Outline { size: 4, sequence_count: 3 }
  expect items == [2, 2, 0, 1]
}

// The scratch list starts with what an earlier deck might have left there.
fn check_deck(deck: Deck) {
  labeling = split_by_passes(deck.cards)
  outline = Outline { size: deck.size(), sequence_count: labeling.sequence_count }
  var items = deck.numbers(), scratch: List<u32> = [3, 1, 4]
  expect split(edit items, edit scratch) == outline
  expect items == moves_from_labels(labeling)
  merge(outline, edit items, edit scratch)
  expect items == deck.numbers()
}

test "every small deck splits as it does by passes, and merges back" {
  for size in 1..=6 {
    for deck in all_decks(size) { check_deck(deck) }
  }
}

test "a generated deck splits and merges back" (recipe: Recipe) { check_deck(recipe.deck()) }

test "a deck that ends at the edge of a word of bits splits and merges back" {
  extra_cards = u8(each(62, 63, 64, 126, 127, 128))
  check_deck(Recipe { extra_cards, swaps: each(0, 200), is_reversed: true, seed: 1 }.deck())
}

test "a deck that isn't whole is left alone" {
  cards: List<u32> = each([], [0], [2], [1, 1], [2, 2], [1, 3], [0, 1], [2, 1, u32.max_value()])
  var items = copy cards, scratch = List<u32>()
  expect split(edit items, edit scratch) is none and items == cards
}

test "labels that no split would give still merge into a whole deck" {
  var items = moves_from_labels(Labeling { sequence_count: 3, labels: [0, 2, 2, 0] })
  var scratch = List<u32>()
  merge(Outline { size: 4, sequence_count: 3 }, edit items, edit scratch)
  expect items == [1, 3, 4, 2]
}
