// README.md gives these figures: 14 bits for each deck of 52, and 32 bytes for the file.
test "the limit is close to what a careful dealer's decks take" {
  riffles = each(1, 2, 3)
  limit = (100 * (52 * riffles + 14) + 256) / 8
  expect limit - 100 <= dealt_file_size(:careful, 52, riffles, 100, 1) <= limit
}
