import ./samples { Recipe, Session }
import ./unpacking
import ./whole_text

// What the command's own stages give, on several cores.
fn on_cores(text: [u8], kind: Kind, long_line: Size, batch_size: BatchSize) -> List<u8>? {
  file = whole_text.pack(text, Job.new(:mixed, kind), long_line) catch _ { return none }
  unpacking.run(file, batch_size).text
}

fn words_of(recipe: Recipe) -> List<Text> { recipe.deck().cards.map(card => "{card} ") }

test "a text comes back tidied, or not at all" {
  kind = each(Kind.all)
  expect text_comes_back("2  01 3\r\n\n1", kind, each(1, 2, 100)) == copy "2 1 3\n1\n".bytes
  expect text_comes_back(each("1 1", "1\n2", "1 x", "", " \n"), kind, 100) is none
  expect long_line_comes_back(["2 ", "  ", "01 3"], kind, each(1, 2, 100)) == copy "2 1 3\n".bytes
  expect long_line_comes_back(["2 ", "2"], kind, 100) is none
}

test "the command's stages give the same" (first: Recipe, second: Recipe, batch: u8, extra: Bool) {
  batch_size = Int(batch) + 1
  words = words_of(first) + if extra { ["1"] } else { [] }
  line = words.join("")
  text = line + "\n" + words_of(second).join("") + "\n" + words_of(second).reversed().join("")
  parts = words.chunks(7).map(some_words => copy some_words.join("").bytes)
  for kind in Kind.all {
    expect text_comes_back(text, kind, batch_size) == on_cores(text, kind, 1 << 20, batch_size)
    expect long_line_comes_back(parts, kind, batch_size) == on_cores(line, kind, 0, batch_size)
  }
}

test "the command's report lists the same outlines" (session: Session, kind: Kind) {
  text = samples.lines_of(session.decks())
  var expected = "deck cards sequences riffles\n", printed = List<u8>()
  for i, outline in text_is_reported(text, kind) else panic("its decks are whole") {
    Outline { size, sequence_count } = outline
    expected.add("{i + 1} {size} {sequence_count} {report_text.fewest_riffles(sequence_count)}\n")
  }

  report_text.write(whole_text.pack(text, Job.new(:mixed, kind)), line => printed.extend(line))
  expect printed == expected.bytes
}

test "several nights' texts come back as one, or not at all" {
  kind = each(Kind.all)
  expect nights_come_back(["2 3 1", "2 3 1\n\n1", "2 1"], kind, each(1, 100))
    == copy "2 3 1\n2 3 1\n1\n2 1\n".bytes
  expect nights_come_back(["2 3 1", each("1 1", " \n"), "2 1"], kind, 100) is none
}

test "a file that's built up over several nights is the command's for all their decks" {
  (text, kind) = ("2 3 1\n2 3 1\n1\n2 1", each(Kind.all))
  file = whole_text.pack(text, Job.new(:mixed, kind))
  expect nightly_and_at_once(["2 3 1", "2 3 1\n\n1", "2 1"], text, kind) == (file, file)
}
