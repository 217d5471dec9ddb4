// Deals many decks, and compares the sizes of their packed files.

import parallel
import random
import unicode
import ./chain { Restorer }
import ./dealers { Dealer }
import ./deck { Deck, DeckSize }
import ./file_size { BitTotal, Prices }
import ./packing { Packer }
import ./positions { Positions }
import ./small_decks

pub type DeckCount = Int where it >= 1

// A table has a row for 0 riffles too, and its number of rows has to be a Size.
pub type MaxRiffles = Size where it < 1 << 56

// Each deck has its own stream of random numbers, so it doesn't matter in what order the work is
// done: a deck that's riffled four times is the one that was riffled three times, and once more.
pub data Experiment { deck_size: DeckSize, deck_count: DeckCount, seed: Int }

pub type Shuffle = riffled(dealer: Dealer, riffles: Size) | random

pub fn Experiment.deal<E>(self, shuffle: Shuffle, visit: fn(Deck) fails E) {
  for index in 0..@deck_count {
    var rng = random.stream(@seed, index)
    match shuffle {
      :random => visit(dealers.random_deck(@deck_size, edit rng))
      :riffled(dealer, riffles) => visit(dealer.riffled_deck(@deck_size, riffles, edit rng))
    }
  }
}

// Makes the same shuffles as `deal`, but each goes on from the deck before.
pub fn Experiment.deal_chained<E>(self, shuffle: Shuffle, visit: fn(Deck) fails E) {
  var restorer = Restorer.new(:chained)
  @deal(shuffle, deck => visit(dealers.shuffle_on(deck, edit restorer)))
}

// The decks are shared among the cores in this many parts.
const part_count = 64

// Returns the sizes of `file_count` files. `add_decks` adds what some of the decks cost to each
// file's total. A size is none if the counts leave it in doubt.
inline fn Experiment.sizes_from_counts(
  self,
  file_count: Size,
  add_decks: pure fn(Prices, Int, Int, edit [BitTotal]),
) -> List<Size?> {
  prices = Prices.new(@deck_size)
  part_size = @deck_count.ceil_div(part_count)
  totals = parallel.fold(
    @deck_count.ceil_div(part_size),
    part_count,
    List.filled(file_count, BitTotal.new()),
    (edit totals, part) => {
      first = part * part_size
      add_decks(prices, first, first + min(part_size, @deck_count - first), edit totals)
    },
    (edit totals, take later) => for file, total in later { totals[file].add_total(total) },
  )

  totals.map(total => prices.file_size(total, @deck_count))
}

fn Experiment.random_file_size(self) -> Size {
  sizes = @sizes_from_counts(1, (prices, first, end, edit totals) => {
    if @deck_size <= small_decks.max_size {
      return small_decks.add_random(@deck_size, @seed, first, end, prices, edit totals[0])
    }

    var positions = Positions.new(@deck_size)
    for index in first..end {
      var rng = random.stream(@seed, index)
      positions.randomize(edit rng)
      totals[0].add(prices.bits(positions.counts()))
    }
  })

  sizes[0] else @packed_random_size()
}

fn Experiment.packed_random_size(self) -> Size {
  var packer = Packer.new()
  @deal(:random, deck => packer.add(deck))
  packer.finish().size
}

// Returns the file's size after 0 riffles, 1 riffle and so on. Each deck is counted on its way to
// the next riffle, since dealing afresh for each file would repeat the earlier ones.
fn Experiment.file_sizes(self, dealer: Dealer, max_riffles: MaxRiffles) -> List<Size> {
  sizes = @sizes_from_counts(max_riffles + 1, (prices, first, end, edit totals) => {
    if @deck_size <= small_decks.max_size {
      return small_decks.add_riffled(@deck_size, dealer, @seed, first, end, prices, edit totals)
    }

    var positions = Positions.new(@deck_size)
    for index in first..end {
      var rng = random.stream(@seed, index)
      positions.put_in_order()
      for riffles, edit total in totals {
        if riffles > 0 { positions.riffle(dealer, edit rng) }
        total.add(prices.bits(positions.counts()))
      }
    }
  })

  @pack_missing(dealer, sizes)
}

// Fills in each size that's none, by really packing that file.
fn Experiment.pack_missing(self, dealer: Dealer, sizes: [Size?]) -> List<Size> {
  last = sizes.find_last_where(size => size is none) else return sizes.filter_map(size => size)
  var packers = Map<Int, Packer>()
  for index in 0..@deck_count {
    var rng = random.stream(@seed, index), deck = dealers.new_deck(@deck_size)
    for riffles in 0..=last {
      if riffles > 0 { deck = dealer.riffle(deck, edit rng) }
      if sizes[riffles] is none {
        packers.get_or_insert_by(riffles, () => Packer.new()).add(deck)
      }
    }
  }

  List.filled_by(sizes.size, riffles => {
    sizes[riffles] else (packers.swap_remove(riffles) else panic("it was packed")).finish().size
  })
}

// Returns a table with a row for each number of riffles, and a column for each dealer.
pub fn Experiment.size_table(self, max_riffles: MaxRiffles) -> Text {
  (columns, random_size) = parallel.both_complete(
    () => parallel.map(Dealer.all, dealer => @file_sizes(dealer, max_riffles)),
    () => @random_file_size(),
  )

  var rows = List<List<Text>>(), header: List<Text> = ["riffles"]
  for dealer in Dealer.all { header.push(dealer.name) }
  header.push("random")
  rows.push(header)
  for riffles in 0..=max_riffles {
    var row: List<Text> = ["{riffles}"]
    for sizes in columns { row.push(@cell(sizes[riffles])) }
    row.push(@cell(random_size))
    rows.push(row)
  }

  decks = "{@deck_count.with_noun("deck", "decks")} of {@deck_size.with_noun("card", "cards")}"
  "File sizes for {decks}, in bytes (and bits a card)\n\n"
    + unicode.format_table(rows, header.map(_ => unicode.Align.right))
}

fn Experiment.cell(self, file_size: Size) -> Text {
  bits = packing.bits_per_card(file_size, @deck_size * @deck_count)
  "{file_size.with_commas()} ({bits.to_fixed(2)})"
}
