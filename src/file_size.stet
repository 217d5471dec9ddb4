// Works out the size of a packed file without packing it.
//
// The range coder spends log2(1/p) bits on each event. A deck's chances multiply to the same
// product in whatever order its repeats come, so its cost follows from two counts. Only the coder's
// rounding depends on the order, and that's far too small to change the size, unless the total is
// next to a whole number of bytes. Then this gives no answer, and the decks have to be packed.

import leb128
import math
import ./costs
import ./deck { DeckSize }
import ./envelope
import ./sequences

// A repeat is a position that draws from the same rising sequence as the one before it.
pub data Counts { sequence_count: Int, repeats: Int }

// Whether these are the counts that set the price of this deck in a real file.
pub spec fn Counts.describes(self, cards: [u32]) -> Bool {
  @sequence_count == sequences.sequence_count(cards)
    and @repeats == costs.repeats_in(sequences.moves_of(cards))
}

// What the decks of one size cost. Those of a small size have it worked out in advance.
pub type Prices { size: DeckSize, by_sequences: List<SequencePrice>, by_repeats: List<F64> }

// The bits that a deck takes once, and for each position that switches to another sequence.
data SequencePrice { once: F64, per_switch: F64 }

const max_listed = 1024

pub fn Prices.new(size: DeckSize) -> Prices {
  listed = if size <= max_listed { size } else { 0 }
  Prices {
    size,
    by_sequences: List.filled_by(listed, i => sequence_price(size, i + 1)),
    by_repeats: List.filled_by(listed, repeats => flag_bits(size, repeats)),
  }
}

// All that a deck takes, apart from its size.
pub inline fn Prices.bits(self, counts: Counts) -> F64 {
  if @size <= max_listed { return @listed_bits(counts) }
  sequence_price(@size, counts.sequence_count).bits(@size, counts)
    + flag_bits(@size, counts.repeats)
}

// The same for a size of up to `max_listed`, with no calls to slow the caller's loop.
pub inline fn Prices.listed_bits(self, counts: Counts) -> F64 {
  @by_sequences[counts.sequence_count - 1].bits(@size, counts) + @by_repeats[counts.repeats]
}

inline fn SequencePrice.bits(self, size: DeckSize, counts: Counts) -> F64 {
  @once + @per_switch * F64(size - 1 - counts.repeats)
}

fn sequence_price(size: DeckSize, sequence_count: Int) -> SequencePrice {
  SequencePrice {
    once: F64(size).log2() + F64(sequence_count).log2(),
    per_switch: F64(max(sequence_count - 1, 1)).log2(),
  }
}

// The repeats have the weights 1, 2, 3 and so on, and so do the switches, out of totals that go
// from 2 to the size. A deck with no switches is in order, and has no flags.
fn flag_bits(size: DeckSize, repeats: Int) -> F64 {
  switches = size - 1 - repeats
  if switches == 0 { return 0.0 }
  log2_factorial(size) - log2_factorial(repeats) - log2_factorial(switches)
}

// From 100 on, the next term of Stirling's series is too small for a float to hold.
fn log2_factorial(n: Int) -> F64 {
  if n < 100 {
    var product = 1.0
    for factor in 2..=n { product *= F64(factor) }
    return product.log2()
  }

  x = F64(n)
  series = 1.0 / (12.0 * x) - 1.0 / (360.0 * x.powi(3)) + 1.0 / (1260.0 * x.powi(5))
  x * x.log2() + 0.5 * (math.tau * x).log2() + (series - x) / F64(2.0).ln()
}

// A Kahan sum, so that its error doesn't grow with the number of decks.
pub type BitTotal { sum: F64 = 0.0, excess: F64 = 0.0 }

pub fn BitTotal.new() -> BitTotal { BitTotal {} }

pub inline fn BitTotal.add(edit self, bits: F64) {
  owed = bits - @excess
  sum = @sum + owed
  @excess = (sum - @sum) - owed
  @sum = sum
}

pub fn BitTotal.add_total(edit self, other: BitTotal) { @add(other.sum) }

// Returns the size of a file whose decks have that total, or none if it's too close to call.
pub fn Prices.file_size(self, total: BitTotal, deck_count: Int) -> Size? {
  (card_count, bits) = (@size * deck_count, @stream_bits(total, deck_count))
  doubt = F64(deck_count) * doubt_per_deck(@size)
  stream_size = ((bits - doubt) / 8.0).ceil()
  if stream_size != ((bits + doubt) / 8.0).ceil() { return none }

  var count_bytes = List<u8>()
  leb128.put(edit count_bytes, u64(card_count))
  Size.of(envelope.overhead + count_bytes.size + try stream_size.to_int())
}

// Adds what the decks' sizes take.
fn Prices.stream_bits(self, total: BitTotal, deck_count: Int) -> F64 {
  first_size_bits = 8.0 + 5.0 + F64(u64(@size).bit_width() - 1)
  same_size_bits = (1.0 + 1.0 / F64(255)).log2()
  first_size_bits + F64(deck_count - 1) * same_size_bits + total.sum
}

// A part is a factor of 1 + 2^-56, which is under 2^-56 / ln(2) bits.
const bits_per_part = 1.45 / F64(1 << 56)

// How many bits a deck's true cost may be from its price. The floats are about n log2(n) at most,
// and this allows them 256 times their precision.
fn doubt_per_deck(size: DeckSize) -> F64 {
  n = F64(size)
  floats = (n * n.log2() + 16.0) * 256.0 * F64.epsilon()
  F64(rounding_parts(size)) * bits_per_part + floats
}

// `costs.a_deck_costs_its_price` proves that the coder's rounding is within this many parts.
fn rounding_parts(size: DeckSize) -> i128 {
  claim result == costs.most_rounding(size)

  i128(size) * i128(size) * i128(u64(size).bit_width() + 3) + (1 << 17)
}
