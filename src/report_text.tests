import random
import ./chain { Kind }
import ./dealers { Dealer }
import ./deck { Card }
import ./reference
import ./samples { Recipe, Session, forge, in_order }
import ./unpacking

fn reported(file: [u8]) -> Text {
  var text = List<u8>()
  write(file, line => text.extend(line))
  text.utf8_lossy()
}

test "the fewest riffles rise just after each power of two" {
  expect [1, 2, 3, 4, 5].map(count => fewest_riffles(count)) == [0, 1, 2, 2, 3]
  expect fewest_riffles(deck.max_cards) == 32
  for riffles in 0..32 {
    expect fewest_riffles(1 << riffles) == riffles
    expect fewest_riffles((1 << riffles) + 1) == riffles + 1
  }
}

test "the report is the reference version's" (session: Session) {
  decks = session.decks()
  expect reported(reference.pack(decks)) == reference.report(decks)
  expect reported(reference.pack(decks, :chained)) == reference.report(reference.renumber(decks))
}

test "the report is the reference version's for decks that are decoded in parts" {
  cards = in_order(part_size + each(-1, 0, 1, part_size))
  decks: List<List<Card>> = [cards.reversed(), cards, cards.sorted_by(card => card % 7), [2, 1]]
  expect reported(reference.pack(decks)) == reference.report(decks)
}

test "no deck is credited with more riffles than it had" (start: Recipe, dealer: Dealer, k: u8) {
  var deck = start.deck(), rng = random.new(start.seed)
  for _ in 0..k % 8 { deck = dealer.riffle(deck, edit rng) }
  text = reported(reference.pack([start.deck().cards, deck.cards], :chained))
  expect text.words().last()?.to_int() is some(credited) and credited <= k % 8
}

test "a forged file is refused just when unpack refuses it" (session: Session, at: u16, flip: u8) {
  kind = Kind.all[at % 2]
  forged = forge(reference.pack(session.decks(), kind), at, flip)
  outcome = unpacking.run(forged, 100)
  if outcome.is_invalid {
    expect write(forged, _ => panic("a line got out")) fails Invalid {}
  } else {
    var line_count = 0
    write(forged, _ => line_count += 1)
    expect line_count == 1 + reference.parse(outcome.text, :mixed).size
  }
}
