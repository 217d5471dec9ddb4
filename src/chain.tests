import ./deck { Card }
import ./reference
import ./samples { Session }

fn numbers(cards: [Card]) -> List<u32> { cards.map(card => u32(card)) }

test "renumbering, worked by hand" {
  expect reference.renumber([[1, 4, 2, 5, 3], [2, 1, 5, 4, 3]])
    == [[1, 4, 2, 5, 3], [3, 1, 4, 2, 5]]

  // A change of size starts again, even if an earlier deck had the new size.
  expect reference.renumber([[2, 1], [2, 1], [1], [2, 1], [2, 1]])
    == [[2, 1], [1, 2], [1], [2, 1], [1, 2]]
}

test "restoring undoes renumbering, in parts of any size" (session: Session, part: u8) {
  (decks, part_size) = (session.decks(), Int(part) + 1)
  var restorer = Restorer.new(:chained)
  for i, cards in reference.renumber(decks) {
    var items = numbers(cards)
    for first in 0..cards.size by part_size {
      end = min(first + part_size, cards.size)
      restorer.restore_part(edit items[first..end], cards.size, proof_only(cards[..first]))
    }

    expect items == numbers(decks[i])
  }
}

test "plain decks are left as they are" (session: Session) {
  var renumberer = Renumberer.new(:plain), restorer = Restorer.new(:plain), scratch = List<u32>()
  for cards in session.decks() {
    var items = numbers(cards)
    renumberer.renumber(edit items, edit scratch)
    expect items == numbers(cards)
    restorer.restore(edit items)
    expect items == numbers(cards)
  }
}
