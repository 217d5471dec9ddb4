import random
import ./samples { line_of }

// Words of every length, and some that aren't cards, at every place in a block.
fn any_text(seed: u32) -> List<u8> {
  var rng = random.new(seed), text = List<u8>()
  bad_words = ["0", "00000000", "-2", "2,", "x", "4294967296", "1\u{b}2", "\u{0}", "é", ":", "/"]
  odd_words = ["4294967295", "99999999", "10000000", "0000007", "00000007", "0".repeat(70) + "7"]
  for _ in 0..rng.below(80) {
    if rng.chance(0.1) { text.extend(["\t", "\r", "\u{c}", "   "][rng.below(4)]) }
    if rng.chance(0.01) {
      text.extend(bad_words[rng.below(bad_words.size)])
    } else if rng.chance(0.05) {
      text.extend(odd_words[rng.below(odd_words.size)])
    } else {
      text.extend("{rng.between(1, 10.pow(rng.between(1, 9)))}")
    }

    text.push(if rng.chance(0.05) { '\t' } else { ' ' })
  }

  if rng.chance(0.5) { text.pop() }
  text
}

// What comes after the text's last space mustn't matter.
fn check_read(text: [u8], after: u8) {
  var expected: List<u32> = [9], is_good = true
  for word in text.words() {
    if word.parse_digits(10) is some(number) and 1 <= number <= u32.max_value() {
      expected.push(u32(number))
    } else {
      is_good = false
      break
    }
  }

  var cards: List<u32> = [9]
  expect read(concat([text, "\n", List.filled(padding, after)]), text.size, edit cards) == is_good
  expect cards == expected
}

test "cards are read as they would be word by word" (seed: u32, after: u8) {
  check_read(any_text(seed), after)
}

test "every byte is read rightly on each side of a block's edge" {
  for byte in 0..256 {
    for spaces in 60..=64 {
      check_read(concat([" ".repeat(spaces), "12", [u8(byte)], "3"]), '7')
    }
  }
}

fn check_write(cards: [u32], deck_size: DeckSize) {
  var page = Page.new()
  page.add([1], 1)
  page.add(cards, deck_size)
  page.end_line()
  expect page.text() == (line_of([1] + cards) + "\n").bytes
}

test "cards are written as numbers are" (cards: List<Card>) {
  check_write(cards.map(card => u32(card)), deck.max_cards)
}

test "cards are written rightly around each power of ten" {
  for power in 1..=9 {
    round = 10.pow(power)
    for highest in round - 1..=round + 1 {
      check_write([u32(highest), 1, u32(highest - 1)], highest)
    }
  }

  check_write([u32.max_value(), 1_000_000_007], deck.max_cards)
  check_write(List.filled_by(999, i => u32(i + 1)), 999)
}
