const batch = Batch { deck_size: 52, deck_count: 60, seed: 1 }

fn bits(file_size: Size) -> F64 { packing.bits_per_card(file_size, 52 * 60) }

// The 0.3 is 2 log2(52) bits for each deck and the envelope, spread over the cards.
test "each riffle costs at most about a bit a card" {
  sizes = batch.file_sizes(each(Dealer.all), 4)
  for riffles, size in sizes { expect bits(size) <= F64(riffles) + 0.3 }
}

test "a careful dealer's files grow, and level off at a random deck's size" {
  sizes = batch.file_sizes(:careful, 10)
  random_bits = bits(batch.random_file_size())
  for riffles in 1..=4 { expect bits(sizes[riffles]) > bits(sizes[riffles - 1]) + 0.8 }
  for riffles in 9..=10 { expect (bits(sizes[riffles]) - random_bits).abs() < 0.1 }

  // Nothing can beat log2(52!) / 52, which is 4.34.
  expect 4.34 < random_bits < 5.1
}

test "less care gives a smaller file" {
  [careful, hasty, lazy] = Dealer.all.map(dealer => batch.file_sizes(dealer, 3)) else {
    panic("there are three dealers")
  }

  for riffles in 1..=3 { expect careful[riffles] > hasty[riffles] > lazy[riffles] }
}
