// The reference version of packing and unpacking, which is slow and simple: one deck, one label and
// one division at a time. The program has to give the same answers, byte for byte. Don't share code
// between the two.
import leb128
import cursor/bits
import ./chain { Kind }
import ./deck { Card, Deck }
import ./deck_text { BadLine, Mistake, SizeRule }
import ./envelope
import ./file_size { Counts }
import ./range_coder { Invalid }

const min_range: u64 = 1 << 56

pub fn parse(text: [u8], rule: SizeRule) -> List<List<Card>> fails BadLine {
  var decks = List<List<Card>>(), line_number = 0
  for line in (text.strip_prefix("\u{feff}") else text).split('\n') {
    line_number += 1
    cards = parse_line(line, rule, decks) catch mistake { fail BadLine { line_number, mistake } }
    if not cards.is_empty() { decks.push(cards) }
  }

  decks
}

fn parse_line(line: [u8], rule: SizeRule, earlier: [List<Card>]) -> List<Card> fails Mistake {
  var cards = List<Card>()
  for word in line.words() {
    cards.push(Card.of(word.parse_digits(10) else 0) else fail :not_a_card(cards.size + 1))
  }

  if cards.is_empty() { return [] }
  size = (Deck.of(cards) catch flaw { fail :flawed(flaw) }).size()
  first = earlier.first()?.size else size
  if rule is :exactly(expected) and size != expected { fail :wrong_size(size, expected) }
  if rule is :like_the_first and size != first { fail :unlike_the_first(size, first) }
  cards
}

// Replaces each card by its position in its deck's starting order. That's the deck just before, as
// written, or 1 to n for the first deck and after a change of size.
pub fn renumber(decks: [List<Card>]) -> List<List<Card>> {
  List.filled_by(decks.size, i => {
    start = starting_order(decks[..i], decks[i].size)
    decks[i].map(card => Card((start.find(card) else panic("both decks are whole")) + 1))
  })
}

fn starting_order(earlier: [List<Card>], size: Size) -> List<Card> {
  if earlier.last() is some(last) and last.size == size { return last }
  List.filled_by(size, i => Card(i + 1))
}

// Returns the number of rising sequences, and each position's label.
pub fn split(cards: [Card]) -> (Int, List<Int>) {
  var position_of = List.filled(cards.size + 1, 0), label_of = List.filled(cards.size + 1, 0)
  for position, card in cards { position_of[card] = position }
  for card in 2..=cards.size {
    label_of[card] = label_of[card - 1] + Int(position_of[card] < position_of[card - 1])
  }

  (label_of[cards.size] + 1, cards.map(card => label_of[card]))
}

pub fn counts(cards: [Card]) -> Counts {
  (sequence_count, labels) = split(cards)
  var repeats = 0
  for at in 1..labels.size { repeats += Int(labels[at] == labels[at - 1]) }
  Counts { sequence_count, repeats }
}

pub fn report(decks: [List<Card>]) -> Text {
  var text = "deck cards sequences riffles\n"
  for i, cards in decks {
    (sequence_count, _) = split(cards)
    var riffles = 0
    while Int(2).pow(riffles) < sequence_count { riffles += 1 }
    text.add("{i + 1} {cards.size} {sequence_count} {riffles}\n")
  }

  text
}

// The lowest cards go to the positions that are labeled 0, in order, the next to 1, and so on.
pub fn merge(labels: [Int]) -> List<Card> {
  var cards = List.filled(labels.size, Card(1))
  for rank, position in labels.sorted_indexes((a, b) => a < b) { cards[position] = Card(rank + 1) }
  cards
}

pub type Encoder { output: List<u8> = [], low: u64 = 0, range: u64 = u64.max_value() }

pub fn Encoder.new() -> Encoder { Encoder {} }

pub fn Encoder.put_choice(edit self, value: Int, choices: Int) {
  step = @range / u64(choices)
  @narrow(step * u64(value), step)
}

pub fn Encoder.put_flag(edit self, flag: Bool, weight: Int, total: Int) {
  share = @range / u64(total) * u64(weight)
  if flag { @narrow(0, share) } else { @narrow(share, @range - share) }
}

pub fn Encoder.finish(take self) -> List<u8> {
  @narrow(min_range - 1, min_range)
  @output.push(u8(@low >> 56))
  @output
}

fn Encoder.narrow(edit self, offset: u64, width: u64) {
  @low = @low +% offset
  if @low < offset {
    for at in reverse 0..@output.size {
      @output[at] = @output[at] +% 1
      if @output[at] != 0 { break }
    }
  }

  @range = width
  while @range < min_range {
    @output.push(u8(@low >> 56))
    @low = @low <<% 8
    @range = @range << 8
  }
}

// The information in the decks' events, before it's rounded up to whole bytes.
pub fn stream_bits(decks: [List<Card>]) -> F64 {
  encoder = encode(decks)
  F64(8 * encoder.output.size) - (F64(encoder.range) / F64(u64.max_value())).log2()
}

fn encode(decks: [List<Card>]) -> Encoder {
  var encoder = Encoder.new(), last_size = 0
  for cards in decks {
    encoder.put_flag(cards.size == last_size, 255, 256)
    if cards.size != last_size {
      low_width = u64(cards.size).bit_width() - 1
      encoder.put_choice(low_width, 32)
      encoder.put_choice(cards.size - (1 << low_width), 1 << low_width)
    }

    last_size = cards.size
    (sequence_count, labels) = split(cards)
    encoder.put_choice(sequence_count - 1, cards.size)
    if sequence_count == 1 { continue }

    encoder.put_choice(labels[0], sequence_count)
    var repeats = 0
    for position in 1..labels.size {
      (previous, label) = (labels[position - 1], labels[position])
      encoder.put_flag(label == previous, repeats + 1, position + 1)
      if label == previous {
        repeats += 1
      } else {
        encoder.put_choice(label - Int(label > previous), sequence_count - 1)
      }
    }
  }

  encoder
}

pub fn pack(decks: [List<Card>], kind: Kind = :plain) -> List<u8> {
  var contents = List<u8>()
  leb128.put(edit contents, u64(decks.sum(cards => cards.size)))
  encoder = if kind is :chained { encode(renumber(decks)) } else { encode(decks) }
  contents.append(encoder.finish())
  envelope.seal(contents, kind)
}

type Decoder { input: [u8], at: Size = 0, offset: u64, range: u64 = u64.max_value() }

fn Decoder.choice(edit self, choices: Int) -> Int {
  step = @range / u64(choices)
  value = @offset / step
  if value >= u64(choices) { fail Invalid {} }
  @narrow(@offset % step, step)
  Int(value)
}

fn Decoder.flag(edit self, weight: Int, total: Int) -> Bool {
  share = @range / u64(total) * u64(weight)
  flag = @offset < share
  if flag { @narrow(@offset, share) } else { @narrow(@offset - share, @range - share) }
  flag
}

fn Decoder.narrow(edit self, offset: u64, width: u64) {
  @offset = offset
  @range = width
  while @range < min_range {
    @offset = (@offset << 8) | u64(@input.get(@at + 8) else 0)
    @range = @range << 8
    @at += 1
  }

  if @at >= @input.size { fail Invalid {} }
}

fn Decoder.labels(edit self, size: Int) -> List<Int> {
  sequence_count = @choice(size) + 1
  if sequence_count == 1 { return List.filled(size, 0) }

  var label = @choice(sequence_count), repeats = 0
  var labels: List<Int> = [label]
  for position in 1..size {
    if @flag(repeats + 1, position + 1) {
      repeats += 1
    } else {
      other = @choice(sequence_count - 1)
      label = other + Int(other >= label)
    }

    labels.push(label)
  }

  labels
}

// If this fails, `decks` has the ones that came before the failure.
pub fn unpack(file: [u8], edit decks: List<List<Card>>) {
  contents = envelope.open(file)
  var at = 0, size = 0
  var cards_left = leb128.read(contents, edit at) else fail Invalid {}
  var decoder = Decoder { input: contents[at..], offset: bits.peek_at(contents[at..], 0) }
  if at == contents.size or decoder.offset == u64.max_value() { fail Invalid {} }

  while cards_left > 0 {
    if not decoder.flag(255, 256) {
      top_bit = 1 << decoder.choice(32)
      size = top_bit + decoder.choice(top_bit)
    }

    if size == 0 { fail Invalid {} }
    cards_left = cards_left.checked_sub(u64(size)) else fail Invalid {}
    var cards = merge(decoder.labels(size))
    if file[3] == 2 {
      start = starting_order(decks, size)
      cards = cards.map(position => start[position - 1])
    }

    decks.push(cards)
  }

  if decoder.at + 1 != decoder.input.size or decoder.offset >= min_range { fail Invalid {} }
}
