part of card_text

// The digit that's `place` places from the right.
spec fn digit_at(number: Int, place: Int) -> Int {
  decreases place
  require number >= 0
  claim 0 <= result <= 9

  if place <= 0 { number % 10 } else { digit_at(number / 10, place - 1) }
}

proof fn decimal_has_digits(number: Int, place: Int) {
  require number >= 1, place >= 0
  decreases number

  size = decimal(number).size
  claim if place < size {
    decimal(number)[size - 1 - place] == '0' + digit_at(number, place)
  }

  claim if place == size - 1 { digit_at(number, place) != 0 }
  claim if place >= size { digit_at(number, place) == 0 }

  if number >= 10 and place > 0 { decimal_has_digits(number / 10, place - 1) }
  if number < 10 and place > 0 { zero_has_no_digits(place - 1) }
}

proof fn zero_has_no_digits(place: Int) { claim digit_at(0, place) == 0 }

proof fn decimal_size(number: Int) {
  require 0 <= number < 1 << 32
  claim decimal(number).size
    == 1
      + Int(number >= 10)
      + Int(number >= 100)
      + Int(number >= 1000)
      + Int(number >= 10_000)
      + Int(number >= 100_000)
      + Int(number >= 1_000_000)
      + Int(number >= 10_000_000)
      + Int(number >= 100_000_000)
      + Int(number >= 1_000_000_000)
}

proof fn words_fit(card: Int, deck_size: DeckSize) {
  require 1 <= card <= deck_size
  claim decimal(card).size <= u64(deck_size).ilog10() + 1 <= 10

  decimal_size(card)
}

proof fn four_digits_are_right(number: Int) {
  require 0 <= number < 10_000
  claim four_digits[number]
    == 0x3030_3030
      + number / 1000
      + 0x100 * (number / 100 % 10)
      + 0x1_0000 * (number / 10 % 10)
      + 0x100_0000 * (number % 10)
}

proof fn short_words_are_right(card: Int) {
  require 0 <= card < 1000

  word = short_words[card]
  claim word >> 56 == decimal(card).size + 1 <= 4
  claim every k in 0..decimal(card).size + 1 { byte_of(word, k) == (decimal(card) + [' '])[k] }

  decimal_size(card)
  four_digits_are_right(card)
  digits = four_digits[card]
  prove word == short_word(digits, decimal(card).size + 1)
}

proof fn eight_digits_are_right(card: u32, digits: u64) {
  low = card % 100_000_000

  require digits == u64(four_digits[low / 10_000]) | (u64(four_digits[low % 10_000]) << 32)

  claim every k in 0..8 { byte_of(digits, k) == '0' + digit_at(card, 7 - k) } by { cases k }

  four_digits_are_right(low / 10_000)
  four_digits_are_right(low % 10_000)
}

proof fn zeros_are_counted(digits: u64, zeros: Int) {
  require 0 <= zeros < 8, byte_of(digits, zeros) != '0'
  require every k in 0..8 { k >= zeros or byte_of(digits, k) == '0' }
  claim (digits ^ (0x30 * each_byte)).trailing_zeros() / 8 == zeros by bits
}

proof fn leading_zeros_are_dropped(card: u32, digits: u64) {
  require 1 <= card < 100_000_000,
    every k in 0..8 { byte_of(digits, k) == '0' + digit_at(card, 7 - k) }

  zeros = 8 - decimal(card).size
  claim 0 <= zeros < 8 and (digits ^ (0x30 * each_byte)).trailing_zeros() / 8 == zeros
  claim every k in 0..8 - zeros { byte_of(digits >> (8 * zeros), k) == decimal(card)[k] } by {
    decimal_has_digits(card, 7 - zeros - k)
  }

  decimal_size(card)
  zeros_are_counted(digits, zeros)
}

proof fn high_digits_come_first(card: u32, digits: u64) {
  require card >= 100_000_000, every k in 0..8 { byte_of(digits, k) == '0' + digit_at(card, 7 - k) }

  high = card / 100_000_000
  size = 1 + Int(high >= 10)
  claim decimal(card).size == size + 8
  claim every k in 0..size {
    byte_of(four_digits[high] >> (8 * (4 - size)), k) == decimal(card)[k]
  } by {
    decimal_has_digits(card, size + 7 - k)
  }

  claim every k in 0..8 { byte_of(digits, k) == decimal(card)[size + k] } by {
    decimal_has_digits(card, 7 - k)
  }

  decimal_size(card)
  four_digits_are_right(high)
  prove digit_at(card, 8) == high % 10
  prove digit_at(card, 9) == high / 10
}
