// Decks, texts and forged files for the tests of other modules.
import random
import ./deck { Card, Deck }
import ./envelope

pub fn in_order(size: Size) -> List<Card> { List.filled_by(size, i => Card(i + 1)) }

// Enough to generate any deck of up to 256 cards, from sorted to well mixed.
pub data Recipe { extra_cards: u8, swaps: u8, is_reversed: Bool, seed: u32 }

pub fn Recipe.deck(self) -> Deck {
  var cards = in_order(Int(@extra_cards) + 1), rng = random.new(@seed)
  if @is_reversed { cards.reverse() }
  for _ in 0..@swaps { cards.swap(rng.below(cards.size), rng.below(cards.size)) }
  Deck.of(cards)
}

pub type FewRecipes = List<Recipe> where it.size <= 4

type FewResizes = List<Bool> where it.size <= 5

// Enough to generate a few decks, each the size of the one before unless it's resized. There are
// only two sizes, so an earlier one can come back.
pub data Session { first: Recipe, other_extra_cards: u8, resizes: FewResizes }

pub fn Session.decks(self) -> List<List<Card>> {
  var recipe = @first, other = @other_extra_cards
  var decks: List<List<Card>> = [recipe.deck().cards]
  for is_resized in @resizes {
    if is_resized { swap(edit recipe.extra_cards, edit other) }
    recipe.seed = recipe.seed +% 1
    decks.push(recipe.deck().cards)
  }

  decks
}

// Every order of the cards from 1 to `size`.
pub fn all_decks(size: Size) -> List<Deck> {
  var orders: List<List<Card>> = [[]]
  for card in in_order(size) {
    orders = orders.flat_map(order => {
      List.filled_by(order.size + 1, at => order[..at] + [card] + order[at..])
    })
  }

  orders.map(order => Deck.of(order))
}

// The cards as a line of text, without the line's end.
pub fn line_of(cards: [u32]) -> Text { cards.map(card => "{card}").join(" ") }

// A line for each deck, with no line end after the last.
pub fn lines_of(decks: [List<Card>]) -> Text { decks.map(cards => line_of(cards)).join("\n") }

// Flips bits in one byte of a packed file's contents, after the first, and gives the file a right
// checksum. That gives other labels, and usually a refusal further on.
pub fn forge(file: [u8], at: u16, flip: u8) -> List<u8> {
  var contents = copy envelope.open(file)
  contents[contents.size - 1 - Int(at) % (contents.size - 1)] ^= flip
  envelope.seal(contents, envelope.kind_of(file))
}
