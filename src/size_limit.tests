import ./deck_text
import ./pack_job { Job }
import ./whole_text

// README.md gives these figures: 14 bits for each deck of 52, and 32 bytes for the file.
test "the limit is close to what a careful dealer's decks take" {
  riffles = each(1, 2, 3)
  limit = (100 * (52 * riffles + 14) + 256) / 8
  expect limit - 100 <= dealt_file_size(:careful, 52, riffles, 100, 1) <= limit
}

test "a chain's later decks keep to the limit, even if it starts from a random one" {
  (riffles, dealer) = (each(0, 1, 2, 3), each(Dealer.all))
  var rng = random.new(1), deck = dealers.random_deck(52, edit rng), text = List<u8>()
  deck_text.write(deck, line => text.extend(line))
  first_size = chained_size(text)
  for _ in 0..100 {
    for _ in 0..riffles { deck = dealer.riffle(deck, edit rng) }
    deck_text.write(deck, line => text.extend(line))
  }

  expect 8 * (chained_size(text) - first_size) <= 100 * (52 * riffles + 14)
}

fn chained_size(text: [u8]) -> Size {
  whole_text.pack(text, Job.new(:like_the_first, :chained)).size
}
