import ./deck { Card }
import ./reference

const experiment = Experiment { deck_size: 52, deck_count: 60, seed: 1 }

fn bits(file_size: Size) -> F64 { packing.bits_per_card(file_size, 52 * 60) }

// The 0.3 is 2 log2(52) bits for each deck and the envelope, spread over the cards.
test "each riffle costs at most about a bit a card" {
  sizes = experiment.file_sizes(each(Dealer.all), 4)
  for riffles, size in sizes { expect bits(size) <= F64(riffles) + 0.3 }
}

test "a careful dealer's files grow, and level off at a random deck's size" {
  sizes = experiment.file_sizes(:careful, 10)
  random_bits = bits(experiment.random_file_size())
  for riffles in 1..=4 { expect bits(sizes[riffles]) > bits(sizes[riffles - 1]) + 0.8 }
  for riffles in 9..=10 { expect (bits(sizes[riffles]) - random_bits).abs() < 0.1 }

  // Nothing can beat log2(52!) / 52, which is 4.34.
  expect 4.34 < random_bits < 5.1
}

test "less care gives a smaller file" {
  [careful, hasty, lazy] = Dealer.all.map(dealer => experiment.file_sizes(dealer, 3)) else {
    panic("there are three dealers")
  }

  for riffles in 1..=3 { expect careful[riffles] > hasty[riffles] > lazy[riffles] }
}

fn Experiment.real_size(self, shuffle: Shuffle) -> Size {
  var decks = List<List<Card>>()
  @deal(shuffle, deck => decks.push(deck.cards))
  reference.pack(decks).size
}

test "sizes are real at the edges of a vector, and over several plans of riffles" {
  tried = Experiment { deck_size: each(8, 56, 57, 63, 64, 65), deck_count: 3, seed: 1 }
  sizes = tried.file_sizes(:lazy, 33)
  for riffles in [1, 16, 17, 32, 33] {
    expect sizes[riffles] == tried.real_size(:riffled(:lazy, riffles))
  }

  expect tried.file_sizes(:lazy, 0) == sizes[..1]
  expect tried.random_file_size() == tried.real_size(:random)
}

fn check_sizes(tried: Experiment, dealer: Dealer) {
  real_sizes = List.filled_by(5, riffles => tried.real_size(:riffled(dealer, riffles)))
  expect tried.file_sizes(dealer, 4) == real_sizes
  expect tried.random_file_size() == tried.real_size(:random)

  // Only huge decks leave a size in doubt, so the ways of settling one are called directly.
  expect tried.packed_random_size() == tried.real_size(:random)
  expect tried.pack_missing(dealer, [none, 7, none, none, 9])
    == [real_sizes[0], 7, real_sizes[2], real_sizes[3], 9]
}

test "the sizes are those of real files" (cards: u8, decks: u8, dealer: Dealer, seed: Int) {
  check_sizes(
    Experiment { deck_size: Int(cards) + 1, deck_count: Int(decks % 4) + 1, seed },
    dealer,
  )
}

test "sizes are real with several decks in each part" {
  check_sizes(Experiment { deck_size: 5, deck_count: 2 * part_count + 1, seed: 1 }, :hasty)
}

test "sizes are real for one tiny deck" {
  deck_size = each(1..=4)
  for seed in 0..20 {
    check_sizes(Experiment { deck_size, deck_count: 1, seed }, :careful)
  }
}
