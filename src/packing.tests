import ./deck { Card }
import ./reference
import ./samples { FewRecipes, Recipe, all_decks, forge, in_order }
import ./unpacking

fn pack(decks: [Deck]) -> List<u8> {
  var packer = Packer.new()
  for deck in decks { packer.add(deck) }
  packer.finish()
}

// Passes each deck to `visit`, from the text that the command would print, and then fails if that
// would.
fn unpack(file: [u8], visit: fn(Deck)) {
  outcome = unpacking.run(file, 100)
  for cards in reference.parse(outcome.text, :mixed) { visit(Deck.of(cards)) }
  if outcome.damage is some(damage) { fail damage }
  if outcome.is_invalid { fail Invalid {} }
}

fn unpacked(file: [u8]) -> List<List<Card>> {
  var decks = List<List<Card>>()
  unpack(file, deck => decks.push(deck.cards))
  decks
}

fn check_round_trip(decks: [Deck]) {
  (file, orders) = (pack(decks), decks.map(deck => deck.cards))
  expect file == reference.pack(orders)
  expect unpacked(file) == orders
}

fn sample_file() -> List<u8> {
  pack([Deck.of([1, 4, 2, 5, 3]), Deck.of([5, 4, 1, 2, 3]), Deck.of([1]), Deck.of([2, 3, 1])])
}

test "a file of no decks comes back" { check_round_trip([]) }

test "every small deck comes back, alone and among the others" {
  decks = [1, 2, 3, 4, 5].flat_map(size => all_decks(size))
  for deck in decks { check_round_trip([deck]) }
  check_round_trip(decks)
}

test "generated decks come back" (recipes: FewRecipes) {
  check_round_trip(recipes.map(recipe => recipe.deck()))
}

test "a size of any width comes back" {
  size = (1 << each(1..=32)) - each(0, 1)
  if size > deck.max_cards { return }
  var encoder = Encoder.new()
  put_size(edit encoder, size, none)
  encoded = encoder.finish()
  var decoder = Decoder.new(encoded)
  expect read_size(edit decoder, none, proof_only(size)) == size
}

// If this fails, files that people have already packed can't be read. Give the format a new
// version.
test "the format hasn't changed" {
  expect sample_file() == envelope.seal([0x0e, 0xff, 0x12, 0x95, 0x5f, 0x4f, 0xd4, 0xf2, 0x10])
}

test "a deck costs at most log2(r) bits a card, and 2 log2(n) besides" (recipe: Recipe) {
  deck = recipe.deck()
  size = F64(deck.size())
  limit = size * F64(reference.counts(deck.cards).sequence_count).log2() + 2.0 * size.log2()

  // Eight more copies take as many bytes as one takes bits. The card count may grow by a byte.
  bits = pack(List.filled(9, deck)).size - pack([deck]).size
  expect F64(bits) <= limit + 2.0
}

test "a deck that's only been cut is nearly free" {
  cards = in_order(5000)
  expect pack([Deck.of(cards[2000..] + cards[..2000])]).size <= pack([]).size + 8
}

test "a file that's cut anywhere, or has any bit flipped, gives no decks" {
  file = sample_file()
  for at in 0..file.size {
    expect unpack(file[..at], _ => panic("a deck got out")) fails envelope.Damage(:cut_short)
    for bit in 0..8 {
      var damaged = copy file
      damaged[at] ^= u8(1) << bit
      expect unpack(damaged, _ => panic("a deck got out")) fails envelope.Damage(_)
    }
  }
}

test "contents that don't add up are refused, even with a right checksum" {
  file = sample_file()
  stream = copy envelope.open(file)[1..]
  expect unpacked(envelope.seal(concat([[14], stream]))).size == 4
  for card_count in [0, 10, 13, 15] {
    expect unpacked(envelope.seal(concat([[u8(card_count)], stream]))) fails Invalid {}
  }

  expect unpacked(envelope.seal(concat([[14], stream, [0]]))) fails Invalid {}
  expect unpacked(envelope.seal([])) fails Invalid {}
  expect unpacked(envelope.seal([0])) fails Invalid {}
  expect unpacked(envelope.seal([1, 0])) fails Invalid {}  // "The same size", with none before.
}

test "forged labels give whole decks or a refusal" (card_count: u8, size: u8, noise: List<u8>) {
  var encoder = Encoder.new(), contents = List<u8>()
  put_size(edit encoder, Int(size) + 1, none)
  for byte in noise { encoder.put_choice(byte, 256) }
  leb128.put(edit contents, card_count)
  contents.append(encoder.finish())

  var cards_seen = 0
  unpack(envelope.seal(contents), deck => {
    expect deck.cards.sorted() == in_order(deck.size())
    cards_seen += deck.size()
  }) catch Invalid(_) {
    return
  }

  expect cards_seen == card_count
}

test "a forged file gives what the reference version gives" (
  recipes: FewRecipes,
  at: u16,
  flip: u8,
) {
  forged = forge(pack(recipes.map(recipe => recipe.deck())), at, flip)
  var decks = List<List<Card>>(), expected = List<List<Card>>()
  reference.unpack(forged, edit expected) catch Invalid(_) {
    expect unpack(forged, deck => decks.push(deck.cards)) fails Invalid {}
    expect decks == expected
    return
  }

  expect unpacked(forged) == expected
}
