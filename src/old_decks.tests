import ./deck { Card }
import ./deck_text { BadLine, BadOldDeck }
import ./envelope { Damage }
import ./pack_text { NoDecks }
import ./range_coder { Invalid }
import ./reference
import ./samples { Session, forge, lines_of }
import ./whole_text

fn appended(file: [u8], text: [u8], rule: SizeRule = :mixed, asked: Kind = :plain) -> List<u8> {
  whole_text.pack(text, resume(file, rule, asked))
}

test "however the decks are shared among nights, the file is the same" (
  session: Session,
  kind: Kind,
  night_ends: u8,
  are_lines_long: Bool,
) {
  decks = session.decks()
  var file = reference.pack([], kind), done = 0
  for end in 1..=decks.size {
    if end < decks.size and (night_ends >> end) & 1 == 0 { continue }

    long_line = if are_lines_long { 0 } else { 1 << 20 }
    file = whole_text.pack(lines_of(decks[done..end]), resume(file, :mixed, :plain), long_line)
    done = end
    expect file == reference.pack(decks[..done], kind)
  }
}

test "a file keeps its kind, and only a chained one can be asked to be chained" {
  (before, after): (List<List<Card>>, List<List<Card>>) = ([[2, 3, 1]], [[2, 3, 1], [3, 1, 2]])
  expect appended(reference.pack(before), "3 1 2") == reference.pack(after)
  expect appended(reference.pack(before, :chained), "3 1 2", asked: each(Kind.all))
    == reference.pack(after, :chained)
  expect appended(reference.pack(before), "3 1 2", asked: :chained) fails NotChained {}
}

test "the rule on sizes covers the old and new decks together" (session: Session, cut: u8) {
  (decks, kind) = (session.decks(), each(Kind.all))
  rule = each(SizeRule.like_the_first, :exactly(decks[decks.size - 1].size))
  old_count = Int(cut) % decks.size
  (file, text) = (reference.pack(decks[..old_count], kind), lines_of(decks[old_count..]))
  _ = reference.parse(lines_of(decks), rule) catch expected {
    BadLine { line_number: number, mistake } = expected
    _ = appended(file, text, rule) catch failure {
      match failure {
        BadLine(line) => expect line == BadLine { line_number: number - old_count, mistake }
        BadOldDeck(bad) => expect number <= old_count and bad == BadOldDeck { number, mistake }
        else => panic("only a size is wrong")
      }

      return
    }

    panic("a deck of the wrong size was packed")
  }

  expect appended(file, text, rule) == reference.pack(decks, kind)
}

test "old decks don't make up for a text with none" {
  expect appended(reference.pack([[2, 1]], each(Kind.all)), each("", "\n \n")) fails NoDecks {}
}

// Forged labels needn't be those of the deck's own rising sequences.
test "a forged file is refused, or goes on from the decks that it unpacks to" (
  session: Session,
  kind: Kind,
  at: u16,
  flip: u8,
) {
  forged = forge(reference.pack(session.decks(), kind), at, flip)
  var decks = List<List<Card>>()
  reference.unpack(forged, edit decks) catch Invalid(_) {
    expect appended(forged, "2 1") fails Invalid {}
    return
  }

  expect appended(forged, "2 1") == reference.pack(decks + [[2, 1]], kind)
}

test "damage is found before anything else is believed" {
  file = reference.pack([[2, 1], [1]], each(Kind.all))
  for at in 0..file.size {
    expect appended(file[..at], "1", :exactly(1), :chained) fails Damage(:cut_short)
    expect appended(
      file[..at] + [file[at] ^ 3] + file[at + 1..],
      "1",
      :exactly(1),
      :chained,
    ) fails Damage(_)
  }
}
