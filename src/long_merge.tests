import ./samples { Recipe }

test "a deck merges back from pieces" (recipe: Recipe, piece_size: u8) {
  var moves = recipe.deck().numbers(), scratch = List<u32>(), cards = List<u32>()
  var tally = Tally.new(rising.split(edit moves, edit scratch) else panic("it's whole"))
  for piece in moves.chunks(Int(piece_size) + 1) {
    var items = copy piece
    tally.add(edit items)
  }

  var merger = tally.merge()
  while not merger.is_done() { cards.append(merger.next() else panic("it isn't done")) }
  expect cards == recipe.deck().numbers() and merger.next() is none
}
