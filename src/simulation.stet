// Deals many decks, and compares the sizes of their packed files.

import parallel
import random
import unicode
import ./dealers { Dealer }
import ./deck { Deck, DeckSize }
import ./packing { Packer }

pub type DeckCount = Int where it >= 1

// Each deck has its own stream of random numbers, so it doesn't matter in what order the work is
// done: a deck that's riffled four times is the one that was riffled three times, and once more.
pub data Batch { deck_size: DeckSize, deck_count: DeckCount, seed: Int }

pub type Shuffle = riffled(dealer: Dealer, riffles: Size) | random

pub fn Batch.deal<E>(self, shuffle: Shuffle, visit: fn(Deck) fails E) {
  for index in 0..@deck_count {
    var rng = random.stream(@seed, index)
    match shuffle {
      :random => visit(dealers.random_deck(@deck_size, edit rng))
      :riffled(dealer, riffles) => {
        var deck = dealers.new_deck(@deck_size)
        for _ in 0..riffles { deck = dealer.riffle(deck, edit rng) }
        visit(deck)
      }
    }
  }
}

fn Batch.random_file_size(self) -> Size {
  var packer = Packer.new()
  @deal(:random, deck => packer.add(deck))
  packer.finish().size
}

// Returns the file's size after 0 riffles, 1 riffle and so on. Each deck is packed on its way to
// the next riffle, since dealing afresh for each file would repeat the earlier ones.
fn Batch.file_sizes(self, dealer: Dealer, max_riffles: Size) -> List<Size> {
  var packers = List.filled(max_riffles + 1, Packer.new())
  for index in 0..@deck_count {
    var rng = random.stream(@seed, index), deck = dealers.new_deck(@deck_size)
    for riffles in 0..=max_riffles {
      if riffles > 0 { deck = dealer.riffle(deck, edit rng) }
      packers[riffles].add(deck)
    }
  }

  var sizes = List<Size>()
  for packer in take packers { sizes.push(packer.finish().size) }
  sizes
}

// Returns a table with a row for each number of riffles, and a column for each dealer.
pub fn Batch.report(self, max_riffles: Size) -> Text {
  (columns, random_size) = parallel.both_complete(
    () => parallel.map(Dealer.all, dealer => @file_sizes(dealer, max_riffles)),
    () => @random_file_size(),
  )

  var rows = List<List<Text>>(), header: List<Text> = ["riffles"]
  for dealer in Dealer.all { header.push(dealer.name) }
  header.push("random")
  rows.push(header)
  for riffles in 0..=max_riffles {
    var row: List<Text> = ["{riffles}"]
    for sizes in columns { row.push(@cell(sizes[riffles])) }
    row.push(@cell(random_size))
    rows.push(row)
  }

  decks = "{@deck_count.with_noun("deck", "decks")} of {@deck_size.with_noun("card", "cards")}"
  "File sizes for {decks}, in bytes (and bits a card)\n\n"
    + unicode.format_table(rows, header.map(_ => unicode.Align.right))
}

fn Batch.cell(self, file_size: Size) -> Text {
  bits = packing.bits_per_card(file_size, @deck_size * @deck_count)
  "{file_size.with_commas()} ({bits.to_fixed(2)})"
}
