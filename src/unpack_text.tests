import ./deck { Card }
import ./reference
import ./samples { FewRecipes, Recipe, Session, forge, line_of }
import ./unpacking { Outcome }

fn reference_outcome(file: [u8]) -> Outcome {
  var decks = List<List<Card>>(), outcome = Outcome {}
  reference.unpack(file, edit decks) catch failure {
    match failure {
      Damage(damage) => outcome.damage = damage
      Invalid(_) => outcome.is_invalid = true
    }
  }

  for cards in decks { outcome.text.extend(line_of(cards) + "\n") }

  outcome
}

// With small batches, some of the decks count as long.
fn check_text(decks: [List<Card>], kind: Kind, batch_size: u8, at: u16, flip: u8) {
  file = reference.pack(decks, kind)
  for tried in [file, forge(file, at, flip)] {
    expect unpacking.run(tried, Int(batch_size) + 1) == reference_outcome(tried)
  }
}

test "the text is the reference version's" (
  recipes: FewRecipes,
  batch_size: u8,
  at: u16,
  flip: u8,
) {
  check_text(recipes.map(recipe => recipe.deck().cards), :plain, batch_size, at, flip)
}

test "a chained file's text is the reference version's" (
  session: Session,
  batch_size: u8,
  at: u16,
  flip: u8,
) {
  check_text(session.decks(), :chained, batch_size, at, flip)
  outcome = unpacking.run(reference.pack(session.decks(), :chained), Int(batch_size) + 1)
  expect reference.parse(outcome.text, :mixed) == session.decks()
}

fn many_decks() -> List<u8> {
  reference.pack(List.filled_by(30, i => {
    Recipe { extra_cards: u8(i % 7), swaps: 3, is_reversed: false, seed: u32(i) }.deck().cards
  }))
}

test "it doesn't matter which stage runs ahead" {
  file = many_decks()
  expected = reference_outcome(file)
  simulate(only: [], () => expect unpacking.run(file, 4) == expected)
}

type Refused {}

test "the other stages stop if the writer fails" with Mail = Inboxes.new() {
  file = many_decks()
  expect unpack(file, () => write_text(_ => fail Refused {}), 4) fails Refused {}
}
